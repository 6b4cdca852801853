expect Length.parse(each("254mm", "25.4 cm", "10in", " 10 in ")) == Length { mm: Fraction(254) }
expect Length.parse("1/3 in") == Length { mm: Fraction(127, 15) }
expect Length.parse(each("265", "mm", "265 m", "265 mm mm", "10 ft")) is none

test "a length's own unit wins over the default" {
  expect Written("2").length(:centimeter) == Length { mm: Fraction(20) }
  expect Written("2 mm").length(:centimeter) == Length { mm: Fraction(2) }
}

expect Length(Fraction(265), :millimeter).text_in(:centimeter) == "26.5 cm"
expect Length(Fraction(265), :millimeter).text_in(:inch) == "10 55/127 in"

test "a length is the same in every unit" (thirds: i32, given: Unit, shown: Unit) {
  length = Length(Fraction(thirds, 3), given)
  expect Length.parse(length.text_in(shown)) == length
}

test "a third of an inch, taken three times, is exactly an inch" {
  third = Length(Fraction(1, 3), :inch).mm
  expect third.plus(third).plus(third) == Length(Fraction(1), :inch).mm
}

type Places = Int where 1 <= it <= 9
type Denominator = Int where 1 <= it <= 1000

// The round trip above would pass if reading and writing shared a mistake, so this spells out the
// text themselves.
test "a written length is read exactly" (
  whole: u16,
  part: u32,
  places: Places,
  bottom: Denominator,
) {
  (symbol, tenths): (Str, Int) = each(("mm", 10), (" cm", 100), ("in", 254))
  scale = Int(10).pow(places)
  (digits, top) = (part % scale, part % bottom)
  expect Length.parse("{whole}.{digits.zero_pad(places)}{symbol}")?.mm
    == Fraction((whole * scale + digits) * tenths, scale * 10)
  expect Length.parse("{whole} {top}/{bottom}{symbol}")?.mm
    == Fraction((whole * bottom + top) * tenths, bottom * 10)
  expect Length.parse("{part}/{bottom}{symbol}")?.mm == Fraction(part * tenths, bottom * 10)
}
