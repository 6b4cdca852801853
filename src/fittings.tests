import ./tests/shorthand { mm }

// These girths are for size 8, and grow by 6 mm a size.
fn graded(girths: [(Int, Text)]) -> Fittings {
  labels = Map.of(girths, ((girth, label)) => (Fraction(girth), label))
  Fittings { base_size: Fraction(8), labels, step: mm(6) }
}

fn chart() -> Fittings { graded([(236, "F"), (260, "H"), (230, "E"), (246, "G")]) }

// Returns the widths in size 8 for a girth, and for those a hair below and above it.
fn around(fittings: Fittings, girth: Int) -> List<Width> {
  [-1, 0, 1].map(hairs => {
    near = Fraction(girth).plus(Fraction(hairs, Int.max_value()))
    fittings.choose(Fraction(8), Length { mm: near })
  })
}

test "a girth grows with the size, and in proportion for part of one" {
  expect chart().choose(Fraction(9), mm(236)) == :named("E")
  expect chart().choose(Fraction(15, 2), mm(230)) == :tie("E", "F")
  expect chart().choose(Fraction(25, 3), mm(235)) == :tie("E", "F")
}

test "only the exact midpoint is a tie, even 5 mm from both fittings" {
  expect around(chart(), 233) == [:named("E"), :tie("E", "F"), :named("F")]
  expect around(chart(), 241) == [:named("F"), :tie("F", "G"), :named("G")]
}

test "a girth that's more than 5 mm from both neighbors is in a gap, even midway" {
  expect around(chart(), 251) == [:named("G"), :named("G"), :between_widths]
  expect around(chart(), 253).all(width => width == :between_widths)
  expect around(chart(), 255) == [:between_widths, :named("H"), :named("H")]
}

test "an end fitting reaches halfway to its neighbor, and 5 mm at most" {
  expect around(chart(), 227) == [:too_narrow, :named("E"), :named("E")]
  expect around(chart(), 265) == [:named("H"), :named("H"), :too_wide]
}

test "an only fitting reaches 5 mm each way" {
  expect around(graded([(240, "M")]), 235) == [:too_narrow, :named("M"), :named("M")]
  expect around(graded([(240, "M")]), 245) == [:named("M"), :named("M"), :too_wide]
}

test "a label gives its fitting's girth in the size" {
  expect chart().girth_of(Fraction(15, 2), "G") == :one(mm(243))
  expect chart().girth_of(Fraction(8), "g") == :no_such_width(["F", "H", "E", "G"])
}

// The model counts in half millimeters, and sorts the girths that the fittings have in the size.
fn model(unsorted: [(Int, Text)], girth: Int) -> Width {
  row = unsorted.sorted()
  last = row.size - 1
  reach_down = if last == 0 { 10 } else { min(10, (row[1].0 - row[0].0) / 2) }
  reach_up = if last == 0 { 10 } else { min(10, (row[last].0 - row[last - 1].0) / 2) }
  if girth < row[0].0 - reach_down { return :too_narrow }
  if girth > row[last].0 + reach_up { return :too_wide }

  least = row.map(fitting => (fitting.0 - girth).abs()).min() else panic("there are fittings")
  if least > 10 { return :between_widths }
  match row.filter(fitting => (fitting.0 - girth).abs() == least) {
    [only] => :named(only.1)
    [narrower, wider] => :tie(narrower.1, wider.1)
    else => panic("the girths differ")
  }
}

type Offset = Int where 0 <= it <= 25

test "every girth matches the model" (one: Offset, others: List<Offset>, half_size: Offset) {
  offsets = Set.of([one] + others.first_items(3)).keys()
  fittings = graded(offsets.map(offset => (230 + offset, Text("W{offset}"))))
  row = offsets.map(offset => (2 * (230 + offset) + 6 * (half_size - 16), Text("W{offset}")))
  narrowest = 460 + 6 * (half_size - 16)
  for girth in narrowest - 12..=narrowest + 62 {
    expect fittings.choose(Fraction(half_size, 2), mm(girth, 2)) == model(row, girth)
  }
}
