type Denominator = Int where 1 <= it <= 1000

expect Fraction(2, 6) == Fraction(1, 3)
expect Fraction(0, 6) == Fraction(0)
expect Fraction.of(Integer.from_int(1), Integer.from_int(0)) is none
expect Fraction(7, 2).floor() == Integer.from_int(3)
expect Fraction(-7, 2).floor() == Integer.from_int(-4)

test "thirds never drift" {
  var total = Fraction(0)
  for _ in 0..3000 { total = total.plus(Fraction(1, 3)) }
  expect total == Fraction(1000)
}

test "numbers may outgrow a machine word" {
  huge = Fraction(Int.max_value(), 3)
  expect huge.times(huge).times(huge).over(huge).over(huge) == huge
}

test "arithmetic follows the school rules" (a: i16, b: Denominator, c: i16, d: Denominator) {
  left = Fraction(a, b)
  right = Fraction(c, d)
  expect left.plus(right) == Fraction(a * d + c * b, b * d)
  expect left.minus(right) == Fraction(a * d - c * b, b * d)
  expect left.times(right) == Fraction(Int(a) * c, b * d)
  expect left.compare(right) == (a * d - c * b).sign()
  expect left.is_positive() == (a > 0) and left.is_negative() == (a < 0)
  if c > 0 { expect left.over(right) == Fraction(a * d, b * c) }
}

test "a number is kept the same way however it's written" (a: i16, b: Denominator, seed: u64) {
  factor = Integer.from_int(7).add(big.Nat.from_u64(seed).to_integer()).pow(each(1, 3))
  made = Fraction.of(factor.mul_int(a), factor.mul_int(b)) else panic("the denominator is above 0")
  expect made.numerator.to_int() == a / b.gcd(a)
  expect made.denominator.to_int() == b / b.gcd(a)
}
