expect Length.parse(each("254mm", "25.4 cm", "10in", " 10 in ")) == Length { mm: Fraction(254) }
expect Length.parse("1/3 in") == Length { mm: Fraction(127, 15) }
expect Length.parse(each("265", "mm", "265 m", "265 mm mm", "10 ft")) is none

test "a length's own unit wins over the default" {
  expect Length.parse("2", :centimeter) == Length { mm: Fraction(20) }
  expect Length.parse("2 mm", :centimeter) == Length { mm: Fraction(2) }
}

expect Length(Fraction(265), :millimeter).text_in(:centimeter) == "26.5 cm"
expect Length(Fraction(265), :millimeter).text_in(:inch) == "10 55/127 in"

test "a length is the same in every unit" (thirds: i32, given: Unit, shown: Unit) {
  length = Length(Fraction(thirds, 3), given)
  expect Length.parse(length.text_in(shown)) == length
}
