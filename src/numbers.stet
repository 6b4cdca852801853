// Reads and writes fractions the way that size charts do.
import big { Integer, Nat }
import system
import ./fraction { Fraction }

// Charts often use these, and they come along when a chart is pasted.
const fraction_signs: List<(Text, Text)> = [
  ("½", "1/2"),
  ("⅓", "1/3"),
  ("⅔", "2/3"),
  ("¼", "1/4"),
  ("¾", "3/4"),
  ("⅙", "1/6"),
  ("⅚", "5/6"),
  ("⅛", "1/8"),
  ("⅜", "3/8"),
  ("⅝", "5/8"),
  ("⅞", "7/8"),
]

fn parse_digits(text: Str) -> Integer? {
  (try Nat.parse_decimal(text, system.no_limit)).to_integer()
}

fn power_of_ten(exponent: Size) -> Integer { Integer.from_int(10).pow(exponent) }

// Reads "8", "8.5" or ".5".
fn parse_decimal(text: Str) -> Fraction? {
  (whole, some(places)) = text.cut('.') else return Fraction.whole(try parse_digits(text))
  if places.is_empty() { return none }
  Fraction.of(try parse_digits("{whole}{places}"), power_of_ten(places.size))
}

// Reads "17/2".
fn parse_ratio(text: Str) -> Fraction? {
  (numerator, denominator) = text.cut('/')
  Fraction.of(try parse_digits(numerator), try parse_digits(try denominator))
}

fn parse_unsigned(text: Str) -> Fraction? {
  match text.words().list() {
    [word] => parse_ratio(word) else parse_decimal(word)
    [whole, ratio] => {
      part = try parse_ratio(ratio)
      if not part.is_below(Fraction(1)) { return none }
      Fraction.whole(try parse_digits(whole)).plus(part)
    }
    else => none
  }
}

// Reads a number such as "8", "8.5", "17/2", "8 1/2" or "8½", which may have a minus sign.
pub fn parse(text: Str) -> Fraction? {
  var plain: Text = text.trim()
  if not text.is_ascii() {
    for (sign, ratio) in fraction_signs { plain = plain.replace(sign, " {ratio} ") }
  }

  magnitude = plain.strip_prefix("-") else return parse_unsigned(plain)
  Fraction(0).minus(try parse_unsigned(magnitude))
}

pub fn starts_with_fraction_sign(text: Str) -> Bool {
  fraction_signs.any(((sign, _)) => text.starts_with(sign))
}

// Whether the text is a number such as "17/2" or "-1/2", with no whole number before its fraction.
pub fn is_bare_ratio(text: Str) -> Bool {
  text.has('/') and parse_ratio(text.trim().trim_prefix("-").trim()) is not none
}

// Writes a whole number and a proper fraction, as in "8 1/2", leaving out either if it's 0.
pub fn mixed(number: Fraction) -> Text {
  if number.is_negative() { return "-{mixed(Fraction(0).minus(number))}" }
  whole = number.floor()
  part = number.minus(Fraction.whole(whole))
  if not part.is_positive() { return "{whole}" }
  ratio = "{part.numerator}/{part.denominator}"
  if whole.is_zero() { ratio } else { "{whole} {ratio}" }
}

// Writes a decimal, as in "26.5", or a mixed number if no decimal is exact.
pub fn decimal_or_mixed(number: Fraction) -> Text {
  if number.is_negative() { return "-{decimal_or_mixed(Fraction(0).minus(number))}" }

  // A decimal that ends has no more places than its denominator has bits.
  places = Size(number.denominator.magnitude.bit_length())
  shifted = number.times(Fraction.whole(power_of_ten(places)))
  if shifted.denominator != Integer.from_int(1) { return mixed(number) }

  digits = "{shifted.numerator}".pad_start(places + 1, '0')
  point = digits.size - places
  var end = digits.size
  while end > point and digits[end - 1] == '0' { end -= 1 }
  if end == point { digits[..point] } else { "{digits[..point]}.{digits[point..end]}" }
}
