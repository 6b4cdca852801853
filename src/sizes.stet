// The sizes that a scale offers, and the choice of the nearest. This works on size numbers alone.
import big { Integer }
import ./fraction { Fraction }

// Evenly spaced sizes, such as 3 to 12 by 1/2. They aren't listed, so a run may be of any length.
pub type Run { first: Fraction, last: Fraction, interval: Fraction }
  claim @interval.is_positive()

// Returns none unless counting up from `first` by `interval` lands on `last`.
pub fn Run.of(first: Fraction, last: Fraction, interval: Fraction) -> Run? {
  if not interval.is_positive() or last.is_below(first) { return none }
  run = Run { first, last, interval }
  if run.size_at(run.index_at_or_below(last)).is_below(last) { none } else { run }
}

// Indexes count intervals from the first size, and go on past both ends of the run.
fn Run.size_at(self, index: Integer) -> Fraction {
  @first.plus(@interval.times(Fraction.whole(index)))
}

fn Run.index_at_or_below(self, exact: Fraction) -> Integer {
  exact.minus(@first).over(@interval).floor()
}

fn Run.at_or_below(self, exact: Fraction) -> Fraction? {
  if exact.is_below(@first) { return none }
  if @last.is_at_most(exact) { return @last }
  @size_at(@index_at_or_below(exact))
}

fn Run.at_or_above(self, exact: Fraction) -> Fraction? {
  if @last.is_below(exact) { return none }
  if exact.is_at_most(@first) { return @first }
  index = @index_at_or_below(exact)
  below = @size_at(index)
  if below.is_below(exact) { @size_at(index.add(Integer.from_int(1))) } else { below }
}

// Each size of a run serves half an interval on both sides of it, and so do those at its ends.
fn Run.reaches(self, exact: Fraction) -> Bool {
  margin = @interval.times(Fraction(1, 2))
  @first.minus(exact).is_at_most(margin) and exact.minus(@last).is_at_most(margin)
}

pub type Fit =
  | size(Fraction)
  | tie(smaller: Fraction, larger: Fraction)
  | too_short(smallest: Fraction)
  | too_long(largest: Fraction)

// All the sizes of some runs, which may be in any order, and may overlap.
pub data Sizes { runs: List<Run> } where runs.size > 0

fn Sizes.at_or_below(self, exact: Fraction) -> Fraction? {
  var best: Fraction? = none
  for run in @runs {
    size = run.at_or_below(exact) else continue
    if best is some(found) and size.is_at_most(found) { continue }
    best = size
  }

  best
}

fn Sizes.at_or_above(self, exact: Fraction) -> Fraction? {
  var best: Fraction? = none
  for run in @runs {
    size = run.at_or_above(exact) else continue
    if best is some(found) and found.is_at_most(size) { continue }
    best = size
  }

  best
}

pub fn Sizes.has(self, size: Fraction) -> Bool {
  @at_or_below(size) is some(below) and size.is_at_most(below)
}

fn Sizes.reaches(self, exact: Fraction) -> Bool { @runs.any(run => run.reaches(exact)) }

fn nearer(exact: Fraction, below: Fraction, above: Fraction) -> Fit {
  if above.is_at_most(below) { return :size(below) }
  order = exact.minus(below).compare(above.minus(exact))
  if order < 0 { :size(below) } else if order > 0 { :size(above) } else { :tie(below, above) }
}

// Chooses the size for a foot whose size, with nothing rounded, would be `exact`.
pub fn Sizes.fit(self, exact: Fraction) -> Fit {
  match (@at_or_below(exact), @at_or_above(exact)) {
    (some(below), some(above)) => nearer(exact, below, above)
    (none, some(smallest)) => if @reaches(exact) { :size(smallest) } else { :too_short(smallest) }
    (some(largest), none) => if @reaches(exact) { :size(largest) } else { :too_long(largest) }
    (none, none) => panic("a scale has at least one size")
  }
}
