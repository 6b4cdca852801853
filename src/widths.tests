fn span(low: Int, high: Int) -> Span { Span { low: Fraction(low), high: Fraction(high) } }
fn girth(mm: Int) -> Length { Length { mm: Fraction(mm) } }

fn chart() -> List<Band> {
  [
    Band { sizes: span(8, 8), girths_mm: span(250, 255), label: "G" },
    Band { sizes: span(8, 8), girths_mm: span(230, 240), label: "E" },
    Band { sizes: span(8, 8), girths_mm: span(240, 245), label: "F" },
    Band { sizes: span(9, 10), girths_mm: span(260, 260), label: "F" },
  ]
}

test "a width is named inside its range, with both ends included" {
  expect look_up(chart(), Fraction(8), girth(each(250, 252, 255))) == :named("G")
  expect look_up(chart(), Fraction(each(18, 19, 20), 2), girth(260)) == :named("F")
}

test "each refusal has its own reason" {
  expect look_up([], Fraction(8), girth(235)) == :no_table
  expect look_up([], Fraction(8), none) == :no_table
  expect look_up(chart(), Fraction(8), none) == :no_girth
  expect look_up(chart(), Fraction(8), girth(229)) == :too_narrow
  expect look_up(chart(), Fraction(8), girth(247)) == :between_widths
  expect look_up(chart(), Fraction(8), girth(260)) == :too_wide
  expect look_up(chart(), Fraction(8), girth(240)) == :ambiguous(["E", "F"])
}

test "a half size doesn't borrow the row of a neighbor" {
  expect look_up(chart(), Fraction(17, 2), girth(235)) == :size_not_in_table
}

test "two cells that agree aren't ambiguous" {
  expect look_up(chart() + chart(), Fraction(8), girth(235)) == :named("E")
}
