// Lengths, and the units that they're written in.
import ./fraction { Fraction }
import ./numbers
import ./ratio { Ratio }

// A size that's further than this from a foot doesn't fit it, and nor does a fitting that's further
// than this from a girth. That's one limit. The claims state their own 5 mm, so that a slip here
// can't change them.
pub const tolerance_mm = 5

// An inch is exactly 25.4 mm, by definition.
pub table Unit | symbol: Str | tenths_of_mm: Int {
  millimeter   | "mm"        | 10
  centimeter   | "cm"        | 100
  inch         | "in"        | 254
}

pub fn Unit.from_symbol(symbol: Str) -> Unit? {
  Unit.all.first_where(unit => unit.symbol == symbol)
}

// The units' definitions, stated apart from the table so that a slip there can't change the claims.
spec fn mm_in(unit: Unit) -> Ratio {
  match unit {
    :millimeter => ratio.whole(1)
    :centimeter => ratio.whole(10)
    :inch => Ratio { top: 127, bottom: 5 }
  }
}

fn Unit.mm(self) -> Fraction {
  claim result.equals(mm_in(self))

  Fraction(@tenths_of_mm, 10)
}

// Every length is kept in millimeters, so that units can't be mixed up.
pub data Length { mm: Fraction }

pub fn Length.new(amount: Fraction, unit: Unit) -> Length {
  claim result.mm.equals(amount.value().times(mm_in(unit)))

  Length { mm: amount.times(unit.mm()) }
}

fn Length.amount_in(self, unit: Unit) -> Fraction {
  claim result.equals(@mm.value().over(mm_in(unit)))

  @mm.over(unit.mm())
}

// Nothing is lost on the way to millimeters and back.
pub proof fn unit_round_trip(amount: Fraction, unit: Unit) {
  claim Length(amount, unit).amount_in(unit) == amount

  fraction.equal_by_value(Length(amount, unit).amount_in(unit), amount)
}

// A text that has been split into the unit that it ends with, if any, and the amount before that.
pub data Written { text: Str, amount: Str, unit: Unit? }

pub fn Written.new(untrimmed: Str) -> Written {
  text = untrimmed.trim()
  for unit in Unit.all {
    if text.strip_suffix(unit.symbol) is some(amount) { return Written { text, amount, unit } }
  }

  Written { text, amount: text, unit: none }
}

// A bare number needs a `default_unit`.
pub fn Written.length(self, default_unit: Unit?) -> Length? {
  Length(try numbers.parse(@amount), try (@unit else default_unit))
}

// Reads a length such as "26.5cm" or "10 1/3 in".
pub fn Length.parse(text: Str) -> Length? { Written(text).length(none) }

pub fn Length.text_in(self, unit: Unit) -> Text {
  amount = @amount_in(unit)
  number = if unit is :inch { numbers.mixed(amount) } else { numbers.decimal_or_mixed(amount) }
  "{number} {unit.symbol}"
}
