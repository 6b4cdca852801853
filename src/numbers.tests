type Denominator = Int where 1 <= it <= 1000

pub fn all_signs() -> List<Text> { fraction_signs.map(((sign, _)) => sign) }

expect parse(each("8.5", "8.500", "17/2", "8 1/2", " 8  2/4 ", "8½", "8 ½")) == Fraction(17, 2)
expect parse(each(".5", "0.5", "½")) == Fraction(1, 2)
expect parse("-1 1/3") == Fraction(-4, 3)
expect parse("0.333") == Fraction(333, 1000)

test "each fraction sign has its own value" {
  signs = "½⅓⅔¼¾⅙⅚⅛⅜⅝⅞".char_list()
  for at, twenty_fourths in [12, 8, 16, 6, 18, 4, 20, 3, 9, 15, 21] {
    expect parse("1{signs[at]}") == Fraction(24 + twenty_fourths, 24)
  }
}

test "what isn't plainly one number is refused" {
  expect parse(each("", ".", "8.", "8,5", "1/0", "8 3/2", "8 1", "8.5 1/2", "1/2/3")) is none
  expect parse(each("1.2.3", "1e3", "--1", "8 -1/2", "8-1/2", "½8", "½½", "eight")) is none
  expect parse(each("8 2/2", "8 1/2 1/4", "8 1/0")) is none
}

expect mixed(Fraction(25, 3)) == "8 1/3"
expect mixed(Fraction(2, 3)) == "2/3"
expect mixed(Fraction(0)) == "0"
expect mixed(Fraction(-3, 2)) == "-1 1/2"
expect decimal_or_mixed(Fraction(53, 2)) == "26.5"
expect decimal_or_mixed(Fraction(1, 16)) == "0.0625"
expect decimal_or_mixed(Fraction(270)) == "270"
expect decimal_or_mixed(Fraction(80, 3)) == "26 2/3"

test "what's written reads back as the same number" (numerator: Int, denominator: Denominator) {
  number = Fraction(numerator, denominator)
  expect parse(mixed(number)) == number
  expect parse(decimal_or_mixed(number)) == number
}

test "any text is refused, or is a number that reads back" (text: Text) {
  if parse(text) is some(number) { expect parse(mixed(number)) == number }
}
