// The sizes that a scale offers, and the choice of the nearest. This works on size numbers alone.
import ./fraction { Fraction }
import ./runs { Run }

pub type Fit =
  | size(Fraction)
  | tie(smaller: Fraction, larger: Fraction)
  | too_short(smallest: Fraction)
  | too_long(largest: Fraction)

// All the sizes of some runs, which may be in any order, and may overlap.
pub data Sizes { runs: List<Run> } where runs.size > 0

fn Sizes.at_or_below(self, exact: Fraction) -> Fraction? {
  var best: Fraction? = none
  for run in @runs {
    size = run.at_or_below(exact) else continue
    if best is some(found) and size.is_at_most(found) { continue }
    best = size
  }

  best
}

fn Sizes.at_or_above(self, exact: Fraction) -> Fraction? {
  var best: Fraction? = none
  for run in @runs {
    size = run.at_or_above(exact) else continue
    if best is some(found) and found.is_at_most(size) { continue }
    best = size
  }

  best
}

pub fn Sizes.has(self, size: Fraction) -> Bool {
  @at_or_below(size) is some(below) and size.is_at_most(below)
}

fn Sizes.reaches(self, exact: Fraction) -> Bool { @runs.any(run => run.reaches(exact)) }

fn nearer(exact: Fraction, below: Fraction, above: Fraction) -> Fit {
  if above.is_at_most(below) { return :size(below) }
  order = exact.minus(below).compare(above.minus(exact))
  if order < 0 { :size(below) } else if order > 0 { :size(above) } else { :tie(below, above) }
}

// Chooses the size for a foot whose size, with nothing rounded, would be `exact`.
pub fn Sizes.fit(self, exact: Fraction) -> Fit {
  match (@at_or_below(exact), @at_or_above(exact)) {
    (some(below), some(above)) => nearer(exact, below, above)
    (none, some(smallest)) => if @reaches(exact) { :size(smallest) } else { :too_short(smallest) }
    (some(largest), none) => if @reaches(exact) { :size(largest) } else { :too_long(largest) }
    (none, none) => panic("a scale has at least one size")
  }
}
