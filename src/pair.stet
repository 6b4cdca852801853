// A customer's two feet, which get shoes of one size.
import ./choices { Fit }
import ./fraction { Fraction, at_most }
import ./length { Length }
import ./scale { Scale }

pub type Side = left | right
pub data Pair { left: Length, right: Length }

spec fn Pair.foot(self, side: Side) -> Length {
  if side is :left { @left } else { @right }
}

// Returns none if the feet are exactly as long.
pub fn Pair.shorter(self) -> (Side, Length)? {
  claim match result {
    some((:left, length)) => length == @left and not at_most(@right.mm, @left.mm)
    some((:right, length)) => length == @right and not at_most(@left.mm, @right.mm)
    none => @left.mm.equals(@right.mm.value())
  }

  proof fraction.equal_by_value(@left.mm, @right.mm)
  if @left == @right { return none }
  if @left.mm.is_below(@right.mm) { (:left, @left) } else { (:right, @right) }
}

pub fn Pair.longer(self) -> Length {
  claim result == @left or result == @right
  claim at_most(@left.mm, result.mm) and at_most(@right.mm, result.mm)

  if @shorter() is some((:left, _)) { @right } else { @left }
}

pub type PairFit =
  | as_longer(Fit)  // This is what the longer foot gets alone.
  | shorter_is_off(side: Side, smallest: Fraction)

// The longer foot decides, unless that would give a size to a foot that's more than 5 mm outside
// the scale.
pub fn Pair.fit(self, scale: Scale) -> PairFit {
  claim match result {
    :as_longer(fit) => fit == scale.fit(@longer())
    :shorter_is_off(side, _) =>
      scale.is_well_outside(@foot(side)) and scale.fit(@longer()) is :nearest(_) | :tie(_, _)
  }

  // Neither foot is given a size on a scale that it's more than 5 mm outside.
  claim if scale.is_well_outside(@left) or scale.is_well_outside(@right) {
    result is not :as_longer(:nearest(_) | :tie(_, _))
  }

  // Whichever foot is shorter, it can only be well above the scale if the longer is too.
  proof scale.longer_is_further_above(@left, @right)
  proof scale.longer_is_further_above(@right, @left)
  fit = scale.fit(@longer())
  if fit is :too_low(_) | :too_high(_) { return :as_longer(fit) }
  if @shorter() is some((side, length)) and scale.is_well_below(length) {
    return :shorter_is_off(side, scale.sizes.smallest())
  }

  :as_longer(fit)
}

// Swapping the feet can only change which of them is named. A width goes by the size and the girth.
pub proof fn swapping_keeps_the_sizes(feet: Pair, swapped: Pair, scale: Scale) {
  require swapped.left == feet.right, swapped.right == feet.left
  claim feet.longer() == swapped.longer()
  claim if feet.fit(scale) returns fit {
    if swapped.fit(scale) returns other {
      match fit {
        :as_longer(_) => other == fit
        :shorter_is_off(_, _) => other is :shorter_is_off(_, _)
      }
    }
  }

  fraction.equal_by_value(feet.left.mm, feet.right.mm)
}
