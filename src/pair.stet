// A customer's two feet, which get shoes of one size.
import ./length { Length }

pub type Side = left | right
pub data Pair { left: Length, right: Length }

// Returns none if the feet are exactly as long.
pub fn Pair.shorter(self) -> (Side, Length)? {
  if @left == @right { return none }
  if @left.mm.is_below(@right.mm) { (:left, @left) } else { (:right, @right) }
}

pub fn Pair.longer(self) -> Length {
  if @shorter() is some((:left, _)) { @right } else { @left }
}
