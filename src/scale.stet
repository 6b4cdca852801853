// A sizing scale, which ties size numbers to the lengths of feet.
import ./fraction { Fraction }
import ./length { Length }
import ./ratio { Ratio }
import ./sizes { Fit, Sizes }
import ./widths { Band }

pub data Scale {
  name: Text,
  start_size: Fraction,
  start_last: Length,  // The length of the last at `start_size`.
  step: Length,        // How much longer the last is for each whole size.
  toe_room: Length,    // How much longer the last is than the foot.
  sizes: Sizes,
  bands: List<Band>,
} where step.mm.is_positive()

// The last grows by a step for each size past the start, and the foot is that less the toe room.
spec fn Scale.foot_mm(self, size: Ratio) -> Ratio {
  growth = size.minus(@start_size.value()).times(@step.mm.value())
  @start_last.mm.value().plus(growth).minus(@toe_room.mm.value())
}

// Works back from a size to its foot.
proof fn Scale.undo_sizing(self, size: Ratio, foot: Ratio) {
  require size.equals(
    @start_size.value()
      .plus(foot.plus(@toe_room.mm.value()).minus(@start_last.mm.value()).over(@step.mm.value()))
  )
  claim foot.equals(@foot_mm(size))

  (start, step) = (@start_size.value(), @step.mm.value())
  last = foot.plus(@toe_room.mm.value())
  growth = last.minus(@start_last.mm.value())

  // Each step undoes one operation, from the outermost inward.
  ratio.undo_sum(size, start, growth.over(step))
  ratio.undo_quotient(size.minus(start), growth, step)
  ratio.undo_difference(size.minus(start).times(step), last, @start_last.mm.value())
  ratio.undo_sum(
    @start_last.mm.value().plus(size.minus(start).times(step)),
    foot,
    @toe_room.mm.value(),
  )
}

// Returns the foot that a size is made for.
pub fn Scale.foot_for(self, size: Fraction) -> Length {
  claim result.mm.equals(@foot_mm(size.value()))

  last = @start_last.mm.plus(size.minus(@start_size).times(@step.mm))
  Length { mm: last.minus(@toe_room.mm) }
}

// Returns the size that this foot would take if every size were on offer.
pub fn Scale.exact_size(self, foot: Length) -> Fraction {
  // A shoe of this size would be made for exactly this foot.
  claim foot.mm.equals(@foot_mm(result.value()))

  last = foot.mm.plus(@toe_room.mm)
  size = @start_size.plus(last.minus(@start_last.mm).over(@step.mm))
  proof @undo_sizing(size.value(), foot.mm.value())
  size
}

pub fn Scale.fit(self, foot: Length) -> Fit { @sizes.fit(@exact_size(foot)) }
