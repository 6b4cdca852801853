// Graded fittings, which have one girth each at one size, and all grow alike from size to size.
import ./fraction { Fraction }
import ./length { Length }
import ./runs { Run }
import ./sizes { Sizes }
import ./widths { Girth, Width }

const tolerance_mm = 5  // A fitting that's further than this from a girth doesn't fit it.

pub data Fittings {
  base_size: Fraction,
  labels: Map<Fraction, Text>,  // Each fitting's label, by its girth in millimeters at `base_size`.
  step: Length,                 // How much every girth grows for each whole size.
} where labels.size > 0, step.mm.is_positive()

fn Fittings.growth_to(self, size: Fraction) -> Fraction { size.minus(@base_size).times(@step.mm) }

// Returns the label of a fitting whose girth isn't above 0 in this size, if there is one.
pub fn Fittings.vanished_in(self, size: Fraction) -> Text? {
  growth = @growth_to(size)
  for base, label in @labels {
    if not base.plus(growth).is_positive() { return label }
  }

  none
}

fn Fittings.label_of(self, base: Fraction) -> Text {
  @labels.get(base) else panic("only a fitting's girth is chosen")
}

// Chooses the fitting for a girth in a size.
pub fn Fittings.choose(self, size: Fraction, girth: Length) -> Width {
  // The girth is taken back to the base size. There the nearest, a tie and the reach of the ends
  // are found among the fittings' girths just as they are among a scale's sizes.
  exact = girth.mm.minus(@growth_to(size))
  tolerance = Fraction(tolerance_mm)
  girths = Sizes { runs: @labels.keys().map(base => Run.only(base)) }
  match girths.fit(exact, tolerance) {
    :too_short(_) => :too_narrow
    :too_long(_) => :too_wide
    :size(base) | :tie(base, _) if tolerance.is_below(exact.distance(base)) => :between_widths
    :size(base) => :named(@label_of(base))
    :tie(narrower, wider) => :tie(@label_of(narrower), @label_of(wider))
  }
}

pub fn Fittings.girth_of(self, size: Fraction, label: Str) -> Girth {
  for base, other in @labels {
    if other == label { return :one(Length { mm: base.plus(@growth_to(size)) }) }
  }

  :no_such_width(@labels.values())
}
