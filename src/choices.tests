import ./tests/shorthand { run }

const far = Fraction(100)  // With this `max_reach`, only its neighbor limits an end.

// Half sizes from 3 to 12, and then whole sizes to 15.
fn fit(exact: Fraction, max_reach: Fraction = far) -> Fit {
  halves = run(Fraction(3), Fraction(12), Fraction(1, 2))
  Choices { runs: [halves, run(Fraction(13), Fraction(15))] }.fit(exact, max_reach)
}

expect Run.of(Fraction(3), Fraction(25, 2), Fraction(1)) is none
expect Run.of(Fraction(3), Fraction(2), Fraction(1)) is none
expect Run.of(Fraction(3), Fraction(3), Fraction(0)) is none

test "only the exact midpoint is a tie" {
  hair = Fraction(1, Int.max_value())
  expect fit(Fraction(33, 4)) == :tie(Fraction(8), Fraction(17, 2))
  expect fit(Fraction(33, 4).minus(hair)) == :nearest(Fraction(8))
  expect fit(Fraction(33, 4).plus(hair)) == :nearest(Fraction(17, 2))
}

test "a half size is a size where it's offered, and a tie where it isn't" {
  expect fit(Fraction(23, 2)) == :nearest(Fraction(23, 2))
  expect fit(Fraction(25, 2)) == :tie(Fraction(12), Fraction(13))
}

test "an end size reaches half as far as its neighbor is, and no further" {
  expect fit(Fraction(275, 100)) == :nearest(Fraction(3))
  expect fit(Fraction(274, 100)) == :too_low(Fraction(3))
  expect fit(Fraction(1550, 100)) == :nearest(Fraction(15))
  expect fit(Fraction(1551, 100)) == :too_high(Fraction(15))
}

test "an end size reaches no further than its limit" {
  limit = Fraction(1, 10)
  expect fit(Fraction(290, 100), limit) == :nearest(Fraction(3))
  expect fit(Fraction(289, 100), limit) == :too_low(Fraction(3))
  expect fit(Fraction(1510, 100), limit) == :nearest(Fraction(15))
  expect fit(Fraction(1511, 100), limit) == :too_high(Fraction(15))
}

test "a coarse run inside a scale doesn't stretch its ends" {
  halves = run(Fraction(20), Fraction(30), Fraction(1, 2))
  sizes = Choices { runs: [halves, run(Fraction(21), Fraction(29), Fraction(8))] }
  expect sizes.fit(Fraction(17), far) == :too_low(Fraction(20))
  expect sizes.fit(Fraction(33), far) == :too_high(Fraction(30))
}

test "a run may have more sizes than could be listed" {
  sizes = Choices { runs: [run(Fraction(0), Fraction(Int.max_value()), Fraction(1, 1_000_000))] }
  expect sizes.fit(Fraction(1, 3), far) == :nearest(Fraction(333_333, 1_000_000))
  expect sizes.fit(Fraction(-1, 2_000_000), far) == :nearest(Fraction(0))
  expect sizes.fit(Fraction(-1, 1_999_999), far) == :too_low(Fraction(0))
}

// The model counts in twelfths of a size, and looks at every size on offer.
type Small = Int where 0 <= it <= 8
data ModelRun { first: Small, interval: Small, extra_sizes: Small } where interval > 0

fn twelfths(count: Int) -> Fraction { Fraction(count, 12) }

test "matches a search of every size" (one: ModelRun, others: List<ModelRun>, max_reach: Small) {
  var runs = List<Run>(), offered = List<Int>()
  for model in [one] + others.first_items(2) {
    first = model.first * 6
    interval = model.interval * 2
    last = first + model.extra_sizes * interval
    runs.push(run(twelfths(first), twelfths(last), twelfths(interval)))
    for size in first..=last by interval { offered.push_unique(size) }
  }

  offered.sort()
  (smallest, largest) = (offered[0], offered[offered.size - 1])
  var lowest = smallest - max_reach, highest = largest + max_reach
  if offered.size > 1 {
    lowest = max(lowest, smallest - (offered[1] - smallest) / 2)
    highest = min(highest, largest + (largest - offered[offered.size - 2]) / 2)
  }

  sizes = Choices { runs }
  expect sizes.smallest() == twelfths(smallest)

  // No end reaches further than 8 twelfths.
  for exact in smallest - 10..=largest + 10 {
    least = offered.map(size => (size - exact).abs()).min() else panic("there are sizes")
    nearest = offered.filter(size => (size - exact).abs() == least).sorted().map(twelfths)
    expected: Fit = match nearest {
      [smaller, larger] => :tie(smaller, larger)
      [size] if exact < lowest => :too_low(size)
      [size] if exact > highest => :too_high(size)
      else => :nearest(nearest[0])
    }

    expect sizes.fit(twelfths(exact), twelfths(max_reach)) == expected
    expect sizes.has(twelfths(exact)) == offered.has(exact)
  }
}
