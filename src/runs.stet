// Runs of evenly spaced sizes, such as 3 to 12 by 1/2.
import big { Integer }
import ./fraction { Fraction, at_most }
import ./ratio { Ratio }

// The numbers `first + index * interval`, for every whole index.
type Grid { first: Fraction, interval: Fraction }
  claim @interval.value().top > 0

spec fn Grid.point(self, index: Int) -> Ratio {
  @first.value().plus(@interval.value().times(ratio.whole(index)))
}

// How many intervals a number is above the first, which needn't be a whole count.
spec fn Grid.position(self, number: Ratio) -> Ratio {
  number.minus(@first.value()).over(@interval.value())
}

spec fn Grid.index_of(self, number: Fraction) -> Int { @position(number.value()).floor() }

spec fn Grid.has(self, size: Fraction) -> Bool { size.equals(@point(@index_of(size))) }

proof fn Grid.point_order(self, index: Int, number: Ratio) {
  claim @point(index).at_most(number) == ratio.whole(index).at_most(@position(number))
  claim number.at_most(@point(index)) == @position(number).at_most(ratio.whole(index))
}

proof fn Grid.index_order(self, index: Int, number: Fraction) {
  claim ratio.whole(index).at_most(@position(number.value())) == (index <= @index_of(number))

  ratio.floor_order(index, @position(number.value()))
}

// A size on the grid compares with any number as their indexes do.
proof fn Grid.keeps_order(self, size: Fraction, index: Int, other: Fraction) {
  require size.equals(@point(index))
  claim at_most(size, other) == (index <= @index_of(other))

  @point_order(index, other.value())
  @index_order(index, other)
}

proof fn Grid.index_of_point(self, size: Fraction, index: Int) {
  require size.equals(@point(index))
  claim @index_of(size) == index

  @point_order(index, size.value())
}

fn Grid.size_at(self, index: Integer) -> Fraction {
  claim result.equals(@point(index.value()))

  @first.plus(@interval.times(Fraction.whole(index)))
}

fn Grid.index_at_or_below(self, exact: Fraction) -> Integer {
  claim result.value() == @index_of(exact)

  position = exact.minus(@first).over(@interval)
  proof ratio.same_floor(position.value(), @position(exact.value()))
  position.floor()
}

fn Grid.at_or_below(self, exact: Fraction) -> Fraction {
  claim @has(result) and at_most(result, exact)
  claim every size: Fraction {
    if @has(size) and at_most(size, exact) { at_most(size, result) }
  } by {
    @keeps_order(size, @index_of(size), exact)
  }

  below = @size_at(@index_at_or_below(exact))
  proof @index_of_point(below, @index_of(exact))
  below
}

fn Grid.above(self, exact: Fraction) -> Fraction {
  claim @has(result) and not at_most(result, exact)
  claim every size: Fraction {
    if @has(size) and not at_most(size, exact) { at_most(result, size) }
  }

  above = @size_at(@index_at_or_below(exact).add(Integer.from_int(1)))
  spec next = @index_of(exact) + 1
  proof @index_of_point(above, next)
  proof @keeps_order(above, next, exact)
  above
}

fn Grid.at_or_above(self, exact: Fraction) -> Fraction {
  claim @has(result) and at_most(exact, result)
  claim every size: Fraction {
    if @has(size) and at_most(exact, size) { at_most(result, size) }
  }

  below = @at_or_below(exact)
  if exact.is_at_most(below) { below } else { @above(exact) }
}

// The sizes aren't listed, so a run may be of any length.
pub type Run { grid: Grid, last: Fraction }
  claim at_most(@grid.first, @last) and @grid.has(@last)

pub spec fn Run.offers(self, size: Fraction) -> Bool {
  @grid.has(size) and at_most(@grid.first, size) and at_most(size, @last)
}

spec data Steps { count: Int } where count >= 0

// Whether counting up from `first` by `interval` comes to `size`.
spec fn counts_to(first: Fraction, interval: Fraction, size: Fraction) -> Bool {
  any steps: Steps {
    size.equals(first.value().plus(interval.value().times(ratio.whole(steps.count))))
  }
}

proof fn Grid.has_by_counting(self, size: Fraction) {
  claim counts_to(@first, @interval, size) == (@has(size) and at_most(@first, size))

  @index_of_point(@first, 0)
  @keeps_order(@first, 0, size)
  prove every steps: Steps {
    if size.equals(@point(steps.count)) { @has(size) and at_most(@first, size) }
  } by {
    @index_of_point(size, steps.count)
  }

  if @has(size) and at_most(@first, size) { @counted(size, Steps { count: @index_of(size) }) }
}

proof fn Grid.counted(self, size: Fraction, steps: Steps) {
  require size.equals(@point(steps.count))
  claim counts_to(@first, @interval, size)
}

// Returns none unless counting up from `first` by `interval` lands on `last`.
pub fn Run.of(first: Fraction, last: Fraction, interval: Fraction) -> Run? {
  claim if result is some(run) {
    run.grid.first == first and run.grid.interval == interval and run.last == last
  }

  // Every valid range is accepted, and offers just the sizes that are counted on the way.
  claim (result is not none) == (interval.value().top > 0 and counts_to(first, interval, last))
  claim if result is some(run) {
    every size: Fraction {
      run.offers(size) == (counts_to(first, interval, size) and at_most(size, last))
    }
  }

  if not interval.is_positive() { return none }
  grid = Grid { first, interval }
  prove every size: Fraction {
    counts_to(first, interval, size) == (grid.has(size) and at_most(first, size))
  } by {
    grid.has_by_counting(size)
  }

  landing = grid.at_or_below(last)
  proof fraction.equal_by_value(landing, last)
  if last.is_below(first) or landing != last { none } else { Run { grid, last } }
}

pub fn Run.only(size: Fraction) -> Run {
  claim every other: Fraction { result.offers(other) == (other == size) } by {
    fraction.equal_by_value(other, size)
  }

  grid = Grid { first: size, interval: Fraction(1) }
  proof grid.index_of_point(size, 0)
  Run { grid, last: size }
}

pub fn Run.first(self) -> Fraction {
  claim @offers(result)
  claim every size: Fraction {
    if @offers(size) { at_most(result, size) }
  }

  proof @grid.index_of_point(@grid.first, 0)
  @grid.first
}

pub fn Run.at_or_below(self, exact: Fraction) -> Fraction? {
  claim if result is some(found) { @offers(found) and at_most(found, exact) }
  claim every size: Fraction {
    if @offers(size) and at_most(size, exact) { result is some(found) and at_most(size, found) }
  }

  proof @grid.index_of_point(@grid.first, 0)
  if exact.is_below(@grid.first) { return none }
  if @last.is_at_most(exact) { @last } else { @grid.at_or_below(exact) }
}

pub fn Run.at_or_above(self, exact: Fraction) -> Fraction? {
  claim if result is some(found) { @offers(found) and at_most(exact, found) }
  claim every size: Fraction {
    if @offers(size) and at_most(exact, size) { result is some(found) and at_most(found, size) }
  }

  proof @grid.index_of_point(@grid.first, 0)
  if @last.is_below(exact) { return none }
  if exact.is_at_most(@grid.first) { @grid.first } else { @grid.at_or_above(exact) }
}

pub fn Run.has(self, size: Fraction) -> Bool {
  claim result == @offers(size)

  below = @at_or_below(size) else return false
  proof fraction.equal_by_value(below, size)
  below == size
}

// Whether the run has a size that's above `low` and below `high`.
pub fn Run.has_between(self, low: Fraction, high: Fraction) -> Bool {
  claim result == any size: Fraction {
    @offers(size) and not at_most(size, low) and not at_most(high, size)
  }

  proof @grid.index_of_point(@grid.first, 0)
  if @last.is_at_most(low) { return false }
  next = if low.is_below(@grid.first) { @grid.first } else { @grid.above(low) }
  next.is_below(high)
}
