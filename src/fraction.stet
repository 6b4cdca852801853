// Exact fractions of any size.
import big { Integer }
import ./factors
import ./ratio { Ratio }

// It's kept in lowest terms, so `==` compares values.
pub type Fraction { pub readonly numerator: Integer, pub readonly denominator: Integer }
  claim @denominator.value() > 0
  claim Ratio { top: @numerator.value(), bottom: @denominator.value() }.is_lowest()

pub spec fn Fraction.value(self) -> Ratio {
  Ratio { top: @numerator.value(), bottom: @denominator.value() }
}

pub spec fn Fraction.equals(self, other: Ratio) -> Bool { @value().equals(other) }
pub spec fn at_most(a: Fraction, b: Fraction) -> Bool { a.value().at_most(b.value()) }

pub proof fn order_is_transitive(a: Fraction, b: Fraction, c: Fraction) {
  about at_most(a, b), at_most(b, c)
  claim if at_most(a, b) and at_most(b, c) { at_most(a, c) }
}

// A number can be kept in only one way, so it's always printed the same way too.
pub proof fn equal_by_value(a: Fraction, b: Fraction) {
  claim (a == b) == a.equals(b.value())

  a.numerator.equals_by_value(b.numerator)
  a.denominator.equals_by_value(b.denominator)
}

// Divides by a number that goes in exactly.
fn without_factor(number: Integer, factor: Integer) -> Integer {
  proved require factor.value() > 0 and number.value() % factor.value() == 0
  claim result.value() * factor.value() == number.value()

  division = number.div_rem_floor(factor) else panic("a common factor isn't 0")
  division.quotient
}

// Returns none unless the denominator is above 0.
pub fn Fraction.of(numerator: Integer, denominator: Integer) -> Fraction? {
  claim (result is none) == (denominator.value() <= 0)
  claim if result is some(made) {
    made.equals(Ratio { top: numerator.value(), bottom: denominator.value() })
  }

  if denominator.compare(Integer.from_int(0)) <= 0 { return none }
  lowest_terms(numerator, denominator)
}

fn lowest_terms(numerator: Integer, denominator: Integer) -> Fraction {
  proved require denominator.value() > 0
  claim result.equals(Ratio { top: numerator.value(), bottom: denominator.value() })

  factor = factors.greatest_common(numerator.magnitude, denominator.magnitude).to_integer()
  proof factors.is_common(numerator.value(), denominator.value())
  top = without_factor(numerator, factor)
  bottom = without_factor(denominator, factor)
  proof factors.reduces_fully(
    Ratio { top: numerator.value(), bottom: denominator.value() },
    factor.value(),
    Ratio { top: top.value(), bottom: bottom.value() },
  )
  Fraction { numerator: top, denominator: bottom }
}

pub fn Fraction.whole(number: Integer) -> Fraction {
  claim result.value() == ratio.whole(number.value())

  Fraction { numerator: number, denominator: Integer.from_int(1) }
}

pub fn Fraction.new(numerator: Int, denominator: Int = 1) -> Fraction {
  require denominator > 0
  claim result.equals(Ratio { top: numerator, bottom: denominator })

  lowest_terms(Integer.from_int(numerator), Integer.from_int(denominator))
}

pub fn Fraction.plus(self, other: Fraction) -> Fraction {
  claim result.equals(@value().plus(other.value()))
  claim every x: Ratio, y: Ratio {
    if @equals(x) and other.equals(y) { result.equals(x.plus(y)) }
  } by {
    ratio.same_sum(result.value(), @value(), other.value(), x, y)
  }

  lowest_terms(
    @numerator.mul(other.denominator).add(other.numerator.mul(@denominator)),
    @denominator.mul(other.denominator),
  )
}

pub fn Fraction.minus(self, other: Fraction) -> Fraction {
  claim result.equals(@value().minus(other.value()))
  claim every x: Ratio, y: Ratio {
    if @equals(x) and other.equals(y) { result.equals(x.minus(y)) }
  } by {
    ratio.same_difference(result.value(), @value(), other.value(), x, y)
  }

  lowest_terms(
    @numerator.mul(other.denominator).sub(other.numerator.mul(@denominator)),
    @denominator.mul(other.denominator),
  )
}

pub fn Fraction.times(self, other: Fraction) -> Fraction {
  claim result.equals(@value().times(other.value()))
  claim every x: Ratio, y: Ratio {
    if @equals(x) and other.equals(y) { result.equals(x.times(y)) }
  } by {
    ratio.same_product(result.value(), @value(), other.value(), x, y)
  }

  lowest_terms(@numerator.mul(other.numerator), @denominator.mul(other.denominator))
}

pub fn Fraction.over(self, divisor: Fraction) -> Fraction {
  require divisor.is_positive()
  claim result.equals(@value().over(divisor.value()))
  claim every x: Ratio, y: Ratio {
    if @equals(x) and divisor.equals(y) and y.top > 0 { result.equals(x.over(y)) }
  } by {
    ratio.same_quotient(result.value(), @value(), divisor.value(), x, y)
  }

  lowest_terms(@numerator.mul(divisor.denominator), @denominator.mul(divisor.numerator))
}

pub fn Fraction.distance(self, other: Fraction) -> Fraction {
  claim result.equals(@value().distance(other.value()))

  if other.is_at_most(self) { @minus(other) } else { other.minus(self) }
}

// Returns the largest whole number that isn't above this one.
pub fn Fraction.floor(self) -> Integer {
  claim result.value() == @value().floor()

  division = @numerator.div_rem_floor(@denominator) else panic("a denominator isn't 0")
  division.quotient
}

// Returns -1, 0 or 1, as this is less than, equal to or greater than `other`.
pub fn Fraction.compare(self, other: Fraction) -> Int {
  claim (result < 0) == not at_most(other, self)
  claim (result > 0) == not at_most(self, other)

  @numerator.mul(other.denominator).compare(other.numerator.mul(@denominator))
}

pub fn Fraction.is_below(self, other: Fraction) -> Bool {
  claim result == not at_most(other, self)

  @compare(other) < 0
}

pub fn Fraction.is_at_most(self, other: Fraction) -> Bool {
  claim result == at_most(self, other)

  @compare(other) <= 0
}

pub fn Fraction.is_positive(self) -> Bool {
  claim result == (@value().top > 0)

  @numerator.compare(Integer.from_int(0)) > 0
}

pub fn Fraction.is_negative(self) -> Bool {
  claim result == (@value().top < 0)

  @numerator.compare(Integer.from_int(0)) < 0
}
