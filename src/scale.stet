// A sizing scale, which ties size numbers to the lengths of feet.
import ./fraction { Fraction }
import ./length { Length, Unit }
import ./sizes { Fit, Sizes }
import ./widths { Band }

pub data Scale {
  name: Text,
  unit: Unit,
  start_size: Fraction,
  start_last: Length,  // The length of the last at `start_size`.
  step: Length,        // How much longer the last is for each whole size.
  toe_room: Length,    // How much longer the last is than the foot.
  sizes: Sizes,
  bands: List<Band>,
} where step.mm.is_positive()

// Returns the foot that a size is made for.
pub fn Scale.foot_for(self, size: Fraction) -> Length {
  last = @start_last.mm.plus(size.minus(@start_size).times(@step.mm))
  Length { mm: last.minus(@toe_room.mm) }
}

// Returns the size that this foot would take if every size were on offer.
pub fn Scale.exact_size(self, foot: Length) -> Fraction {
  last = foot.mm.plus(@toe_room.mm)
  @start_size.plus(last.minus(@start_last.mm).over(@step.mm))
}

pub fn Scale.fit(self, foot: Length) -> Fit { @sizes.fit(@exact_size(foot)) }
