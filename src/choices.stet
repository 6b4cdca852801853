// Finds the nearest of some numbers that are on offer. They may be a scale's sizes or its fittings'
// girths, so nothing here has a unit.
import ./fraction { Fraction, at_most }
import ./ratio { Ratio }
import ./runs { Run }

pub type Fit =
  | nearest(Fraction)
  | tie(smaller: Fraction, larger: Fraction)
  | too_low(smallest: Fraction)
  | too_high(largest: Fraction)

// All the numbers of some runs, which may be in any order, and may overlap.
pub data Choices { runs: List<Run> } where runs.size > 0

pub spec fn Choices.offers(self, choice: Fraction) -> Bool {
  any run in @runs { run.offers(choice) }
}

pub spec fn distance(a: Fraction, b: Fraction) -> Ratio { a.value().distance(b.value()) }

// Whether `choice` is strictly nearer to `exact` than `other` is.
spec fn is_nearer(exact: Fraction, choice: Fraction, other: Fraction) -> Bool {
  not distance(exact, other).at_most(distance(exact, choice))
}

spec fn is_same(a: Fraction, b: Fraction) -> Bool { at_most(a, b) and at_most(b, a) }

// The smaller and the larger choice that a fit names, which are the same unless it's a tie.
pub spec fn named_choices(fit: Fit) -> (Fraction, Fraction) {
  match fit {
    :nearest(choice) | :too_low(choice) | :too_high(choice) => (choice, choice)
    :tie(smaller, larger) => (smaller, larger)
  }
}

// Whether the fit either names `other`, or is strictly nearer to `exact` than `other` is.
pub spec fn names_or_beats(fit: Fit, exact: Fraction, other: Fraction) -> Bool {
  match fit {
    :nearest(choice) | :too_low(choice) | :too_high(choice) =>
      is_same(other, choice) or is_nearer(exact, choice, other)
    :tie(smaller, larger) =>
      is_same(other, smaller) or is_same(other, larger) or is_nearer(exact, smaller, other)
  }
}

// Whether `exact` is at most `max_reach` from `end`, and at most half as far as any other choice
// is.
pub spec fn Choices.is_in_reach(self, end: Fraction, exact: Fraction, max_reach: Fraction) -> Bool {
  distance(exact, end).at_most(max_reach.value()) and every other: Fraction {
    if @offers(other) and other != end { is_within_half(exact, end, other) }
  }
}

pub spec fn is_within_half(exact: Fraction, end: Fraction, other: Fraction) -> Bool {
  distance(exact, end).times(ratio.whole(2)).at_most(distance(end, other))
}

pub spec fn Choices.are_all_above(self, exact: Fraction) -> Bool {
  every choice: Fraction {
    if @offers(choice) { not at_most(choice, exact) }
  }
}

pub spec fn Choices.are_all_below(self, exact: Fraction) -> Bool {
  every choice: Fraction {
    if @offers(choice) { not at_most(exact, choice) }
  }
}

// On one side of `exact`, a choice that's further out is further away.
proof fn further_out(exact: Fraction, choice: Fraction, other: Fraction) {
  about is_nearer(exact, choice, other)
  claim if at_most(choice, exact) and not at_most(choice, other) { is_nearer(exact, choice, other) }
  claim if at_most(exact, choice) and not at_most(other, choice) { is_nearer(exact, choice, other) }
}

proof fn same_distance(exact: Fraction, a: Fraction, b: Fraction) {
  require is_same(a, b)
  claim distance(exact, a).equals(distance(exact, b))
}

// A choice that isn't between `below` and `above` is further away than the nearer of those two.
proof fn outside_neighbors(exact: Fraction, below: Fraction, above: Fraction, other: Fraction) {
  require at_most(below, exact), at_most(exact, above)
  require at_most(other, below) or at_most(above, other)
  claim if at_most(above, below) or is_nearer(exact, below, above) {
    is_same(other, below) or is_nearer(exact, below, other)
  }

  claim if is_nearer(exact, above, below) {
    is_same(other, above) or is_nearer(exact, above, other)
  }

  claim if not is_nearer(exact, above, below) {
    is_same(other, below) or is_same(other, above) or is_nearer(exact, below, other)
  }

  further_out(exact, below, other)
  further_out(exact, above, other)
  if is_same(other, above) { same_distance(exact, other, above) }
}

proof fn outside_clearance(exact: Fraction, end: Fraction, low: Fraction, high: Fraction) {
  spec clearance = distance(exact, end).times(ratio.whole(2))

  require low.equals(end.value().minus(clearance)), high.equals(end.value().plus(clearance))

  claim at_most(low, end) and at_most(end, high)
  claim every other: Fraction { (other == end) == is_same(other, end) } by {
    fraction.equal_by_value(other, end)
  }

  claim every other: Fraction {
    is_within_half(exact, end, other) == (at_most(other, low) or at_most(high, other))
  } by {
    ratio.outside_radius(end.value(), clearance, low.value(), high.value(), other.value())
  }
}

fn Choices.at_or_below(self, exact: Fraction) -> Fraction? {
  claim if result is some(found) { @offers(found) and at_most(found, exact) }
  claim every choice: Fraction {
    if @offers(choice) and at_most(choice, exact) {
      result is some(found) and at_most(choice, found)
    }
  }

  var best: Fraction? = none
  for at, run in @runs {
    invariant every done in @runs[..at] {
      every choice: Fraction {
        if done.offers(choice) and at_most(choice, exact) {
          best is some(found) and at_most(choice, found)
        }
      }
    }

    choice = run.at_or_below(exact) else continue
    if best is some(found) and choice.is_at_most(found) { continue }
    best = choice
  }

  best
}

fn Choices.at_or_above(self, exact: Fraction) -> Fraction? {
  claim if result is some(found) { @offers(found) and at_most(exact, found) }
  claim every choice: Fraction {
    if @offers(choice) and at_most(exact, choice) {
      result is some(found) and at_most(found, choice)
    }
  }

  var best: Fraction? = none
  for at, run in @runs {
    invariant every done in @runs[..at] {
      every choice: Fraction {
        if done.offers(choice) and at_most(exact, choice) {
          best is some(found) and at_most(found, choice)
        }
      }
    }

    choice = run.at_or_above(exact) else continue
    if best is some(found) and found.is_at_most(choice) { continue }
    best = choice
  }

  best
}

pub fn Choices.smallest(self) -> Fraction {
  claim @offers(result)
  claim every choice: Fraction {
    if @offers(choice) { at_most(result, choice) }
  }

  var smallest = @runs[0].first()
  for at, run in @runs {
    invariant @offers(smallest) and every done in @runs[..at] {
      every choice: Fraction {
        if done.offers(choice) { at_most(smallest, choice) }
      }
    }

    if run.first().is_below(smallest) { smallest = run.first() }
  }

  smallest
}

pub fn Choices.has(self, choice: Fraction) -> Bool {
  claim result == @offers(choice)

  @runs.any(run => run.has(choice))
}

fn Choices.has_between(self, low: Fraction, high: Fraction) -> Bool {
  claim result == any choice: Fraction {
    @offers(choice) and not at_most(choice, low) and not at_most(high, choice)
  }

  @runs.any(run => run.has_between(low, high))
}

// An end reaches half as far as its neighbor is, so no choice may be nearer than twice the
// overhang.
fn Choices.reaches(self, end: Fraction, exact: Fraction, max_reach: Fraction) -> Bool {
  claim result == @is_in_reach(end, exact, max_reach)

  overhang = exact.distance(end)
  spec limit = max_reach.value()
  proof ratio.same_order(overhang.value(), limit, distance(exact, end), limit)
  if max_reach.is_below(overhang) { return false }

  clearance = overhang.times(Fraction(2))
  (low, high) = (end.minus(clearance), end.plus(clearance))
  proof outside_clearance(exact, end, low, high)
  not @has_between(low, end) and not @has_between(end, high)
}

fn nearer(exact: Fraction, below: Fraction, above: Fraction) -> Fit {
  proved require at_most(below, exact) and at_most(exact, above)
  claim result
    == if at_most(above, below) or is_nearer(exact, below, above) {
      Fit.nearest(below)
    } else if is_nearer(exact, above, below) {
      Fit.nearest(above)
    } else {
      Fit.tie(below, above)
    }

  if above.is_at_most(below) { return :nearest(below) }
  down = exact.minus(below)
  up = above.minus(exact)
  proof ratio.same_order(down.value(), up.value(), distance(exact, below), distance(exact, above))
  order = down.compare(up)
  if order < 0 { :nearest(below) } else if order > 0 { :nearest(above) } else { :tie(below, above) }
}

// Finds the choice that's nearest to `exact`, or two that tie. The smallest and the largest reach
// outward by at most `max_reach`.
pub fn Choices.fit(self, exact: Fraction, max_reach: Fraction) -> Fit {
  claim match result {
    :nearest(choice) | :too_low(choice) | :too_high(choice) => @offers(choice)
    :tie(smaller, larger) => @offers(smaller) and @offers(larger)
  }

  claim every other: Fraction {
    if @offers(other) { names_or_beats(result, exact, other) }
  }

  claim if result is :tie(smaller, larger) {
    not at_most(larger, smaller) and distance(exact, smaller).equals(distance(exact, larger))
  }

  claim if @offers(exact) { result == :nearest(exact) }

  // A number that's past an end is refused, unless that end reaches it.
  claim match result {
    :nearest(choice) => if @are_all_above(exact) or @are_all_below(exact) {
      @is_in_reach(choice, exact, max_reach)
    }
    :tie(smaller, larger) => at_most(smaller, exact) and at_most(exact, larger)
    :too_low(smallest) => @are_all_above(exact) and not @is_in_reach(smallest, exact, max_reach)
    :too_high(largest) => @are_all_below(exact) and not @is_in_reach(largest, exact, max_reach)
  }

  match (@at_or_below(exact), @at_or_above(exact)) {
    (some(below), some(above)) => {
      fit = nearer(exact, below, above)
      proof fraction.equal_by_value(below, exact)
      prove every other: Fraction {
        if @offers(other) { names_or_beats(fit, exact, other) }
      } by {
        outside_neighbors(exact, below, above, other)
      }

      fit
    }
    (none, some(smallest)) => if @reaches(smallest, exact, max_reach) {
      :nearest(smallest)
    } else {
      :too_low(smallest)
    }
    (some(largest), none) => if @reaches(largest, exact, max_reach) {
      :nearest(largest)
    } else {
      :too_high(largest)
    }
    (none, none) => panic("there's at least one choice")
  }
}
