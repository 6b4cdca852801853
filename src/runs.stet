// Runs of evenly spaced numbers, such as the sizes 3 to 12 by 1/2.
import big { Integer }
import ./fraction { Fraction, at_most }
import ./ratio { Ratio }

// The numbers `first + index * interval`, for every whole index.
type Grid { first: Fraction, interval: Fraction }
  claim @interval.value().top > 0

spec fn Grid.point(self, index: Int) -> Ratio {
  @first.value().plus(@interval.value().times(ratio.whole(index)))
}

// How many intervals a number is above the first, which needn't be a whole count.
spec fn Grid.position(self, number: Ratio) -> Ratio {
  number.minus(@first.value()).over(@interval.value())
}

spec fn Grid.index_of(self, number: Fraction) -> Int { @position(number.value()).floor() }

spec fn Grid.has(self, number: Fraction) -> Bool { number.equals(@point(@index_of(number))) }

proof fn Grid.point_order(self, index: Int, number: Ratio) {
  claim @point(index).at_most(number) == ratio.whole(index).at_most(@position(number))
  claim number.at_most(@point(index)) == @position(number).at_most(ratio.whole(index))
}

proof fn Grid.index_order(self, index: Int, number: Fraction) {
  claim ratio.whole(index).at_most(@position(number.value())) == (index <= @index_of(number))

  ratio.floor_order(index, @position(number.value()))
}

// A number on the grid compares with any number as their indexes do.
proof fn Grid.keeps_order(self, number: Fraction, index: Int, other: Fraction) {
  require number.equals(@point(index))
  claim at_most(number, other) == (index <= @index_of(other))

  @point_order(index, other.value())
  @index_order(index, other)
}

proof fn Grid.index_of_point(self, number: Fraction, index: Int) {
  require number.equals(@point(index))
  claim @index_of(number) == index

  @point_order(index, number.value())
}

fn Grid.number_at(self, index: Integer) -> Fraction {
  claim result.equals(@point(index.value()))

  @first.plus(@interval.times(Fraction.whole(index)))
}

fn Grid.index_at_or_below(self, exact: Fraction) -> Integer {
  claim result.value() == @index_of(exact)

  position = exact.minus(@first).over(@interval)
  proof ratio.same_floor(position.value(), @position(exact.value()))
  position.floor()
}

fn Grid.at_or_below(self, exact: Fraction) -> Fraction {
  claim @has(result) and at_most(result, exact)
  claim every number: Fraction {
    if @has(number) and at_most(number, exact) { at_most(number, result) }
  } by {
    @keeps_order(number, @index_of(number), exact)
  }

  below = @number_at(@index_at_or_below(exact))
  proof @index_of_point(below, @index_of(exact))
  below
}

fn Grid.above(self, exact: Fraction) -> Fraction {
  claim @has(result) and not at_most(result, exact)
  claim every number: Fraction {
    if @has(number) and not at_most(number, exact) { at_most(result, number) }
  }

  above = @number_at(@index_at_or_below(exact).add(Integer.from_int(1)))
  spec next = @index_of(exact) + 1
  proof @index_of_point(above, next)
  proof @keeps_order(above, next, exact)
  above
}

fn Grid.at_or_above(self, exact: Fraction) -> Fraction {
  claim @has(result) and at_most(exact, result)
  claim every number: Fraction {
    if @has(number) and at_most(exact, number) { at_most(result, number) }
  }

  below = @at_or_below(exact)
  if exact.is_at_most(below) { below } else { @above(exact) }
}

// The numbers aren't listed, so a run may be of any length.
pub type Run { grid: Grid, last: Fraction }
  claim at_most(@grid.first, @last) and @grid.has(@last)

pub spec fn Run.offers(self, number: Fraction) -> Bool {
  @grid.has(number) and at_most(@grid.first, number) and at_most(number, @last)
}

spec data Steps { count: Int } where count >= 0

// Whether counting up from `first` by `interval` comes to `number`.
spec fn counts_to(first: Fraction, interval: Fraction, number: Fraction) -> Bool {
  any steps: Steps {
    number.equals(first.value().plus(interval.value().times(ratio.whole(steps.count))))
  }
}

proof fn Grid.has_by_counting(self, number: Fraction) {
  claim counts_to(@first, @interval, number) == (@has(number) and at_most(@first, number))

  @index_of_point(@first, 0)
  @keeps_order(@first, 0, number)
  prove every steps: Steps {
    if number.equals(@point(steps.count)) { @has(number) and at_most(@first, number) }
  } by {
    @index_of_point(number, steps.count)
  }

  if @has(number) and at_most(@first, number) {
    @counted(number, Steps { count: @index_of(number) })
  }
}

proof fn Grid.counted(self, number: Fraction, steps: Steps) {
  require number.equals(@point(steps.count))
  claim counts_to(@first, @interval, number)
}

// Returns none unless counting up from `first` by `interval` lands on `last`.
pub fn Run.of(first: Fraction, last: Fraction, interval: Fraction) -> Run? {
  claim if result is some(run) {
    run.grid.first == first and run.grid.interval == interval and run.last == last
  }

  // Every valid range is accepted, and offers just the numbers that are counted on the way.
  claim (result is not none) == (interval.value().top > 0 and counts_to(first, interval, last))
  claim if result is some(run) {
    every number: Fraction {
      run.offers(number) == (counts_to(first, interval, number) and at_most(number, last))
    }
  }

  if not interval.is_positive() { return none }
  grid = Grid { first, interval }
  prove every number: Fraction {
    counts_to(first, interval, number) == (grid.has(number) and at_most(first, number))
  } by {
    grid.has_by_counting(number)
  }

  landing = grid.at_or_below(last)
  proof fraction.equal_by_value(landing, last)
  if last.is_below(first) or landing != last { none } else { Run { grid, last } }
}

pub fn Run.only(number: Fraction) -> Run {
  claim every other: Fraction { result.offers(other) == (other == number) } by {
    fraction.equal_by_value(other, number)
  }

  grid = Grid { first: number, interval: Fraction(1) }
  proof grid.index_of_point(number, 0)
  Run { grid, last: number }
}

pub fn Run.first(self) -> Fraction {
  claim @offers(result)
  claim every number: Fraction {
    if @offers(number) { at_most(result, number) }
  }

  proof @grid.index_of_point(@grid.first, 0)
  @grid.first
}

pub fn Run.at_or_below(self, exact: Fraction) -> Fraction? {
  claim if result is some(found) { @offers(found) and at_most(found, exact) }
  claim every number: Fraction {
    if @offers(number) and at_most(number, exact) {
      result is some(found) and at_most(number, found)
    }
  }

  proof @grid.index_of_point(@grid.first, 0)
  if exact.is_below(@grid.first) { return none }
  if @last.is_at_most(exact) { @last } else { @grid.at_or_below(exact) }
}

pub fn Run.at_or_above(self, exact: Fraction) -> Fraction? {
  claim if result is some(found) { @offers(found) and at_most(exact, found) }
  claim every number: Fraction {
    if @offers(number) and at_most(exact, number) {
      result is some(found) and at_most(found, number)
    }
  }

  proof @grid.index_of_point(@grid.first, 0)
  if @last.is_below(exact) { return none }
  if exact.is_at_most(@grid.first) { @grid.first } else { @grid.at_or_above(exact) }
}

pub fn Run.has(self, number: Fraction) -> Bool {
  claim result == @offers(number)

  below = @at_or_below(number) else return false
  proof fraction.equal_by_value(below, number)
  below == number
}

// Whether the run has a number that's above `low` and below `high`.
pub fn Run.has_between(self, low: Fraction, high: Fraction) -> Bool {
  claim result == any number: Fraction {
    @offers(number) and not at_most(number, low) and not at_most(high, number)
  }

  proof @grid.index_of_point(@grid.first, 0)
  if @last.is_at_most(low) { return false }
  next = if low.is_below(@grid.first) { @grid.first } else { @grid.above(low) }
  next.is_below(high)
}
