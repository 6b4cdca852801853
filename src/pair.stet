// A customer's two feet, which get shoes of one size.
import ./fraction { Fraction }
import ./length { Length }
import ./scale { Scale }
import ./sizes { Fit }

pub type Side = left | right
pub data Pair { left: Length, right: Length }

// Returns none if the feet are exactly as long.
pub fn Pair.shorter(self) -> (Side, Length)? {
  if @left == @right { return none }
  if @left.mm.is_below(@right.mm) { (:left, @left) } else { (:right, @right) }
}

pub fn Pair.longer(self) -> Length {
  if @shorter() is some((:left, _)) { @right } else { @left }
}

pub type PairFit =
  | as_longer(Fit)  // This is what the longer foot gets alone.
  | shorter_is_off(side: Side, smallest: Fraction)

// The longer foot decides, unless that would give a size to a foot that's more than 5 mm outside
// the scale.
pub fn Pair.fit(self, scale: Scale) -> PairFit {
  fit = scale.fit(@longer())
  if fit is :too_short(_) | :too_long(_) { return :as_longer(fit) }
  if @shorter() is some((side, length))
      and scale.fit(length) is :too_short(smallest)
      and scale.warning_for(smallest, length) is not none {
    return :shorter_is_off(side, smallest)
  }

  :as_longer(fit)
}
