import ./tests/shorthand { mm }

fn span(low: Int, high: Int) -> Span { Span { low: Fraction(low), high: Fraction(high) } }

fn chart() -> List<Band> {
  [
    Band { sizes: span(8, 8), girths_mm: span(250, 255), label: "G" },
    Band { sizes: span(8, 8), girths_mm: span(230, 240), label: "E" },
    Band { sizes: span(8, 8), girths_mm: span(240, 245), label: "F" },
    Band { sizes: span(9, 10), girths_mm: span(260, 260), label: "F" },
  ]
}

test "a width is named inside its range, with both ends included" {
  expect look_up(chart(), Fraction(8), mm(each(250, 252, 255))) == :named("G")
  expect look_up(chart(), Fraction(each(18, 19, 20), 2), mm(260)) == :named("F")
}

test "each refusal has its own reason" {
  expect look_up([], Fraction(8), mm(235)) == :no_table
  expect look_up([], Fraction(8), none) == :no_table
  expect look_up(chart(), Fraction(8), none) == :no_girth
  expect look_up(chart(), Fraction(8), mm(229)) == :too_narrow
  expect look_up(chart(), Fraction(8), mm(247)) == :between_widths
  expect look_up(chart(), Fraction(8), mm(260)) == :too_wide
  expect look_up(chart(), Fraction(8), mm(240)) == :ambiguous(["E", "F"])
}

test "a half size doesn't borrow the row of a neighbor" {
  expect look_up(chart(), Fraction(17, 2), mm(235)) == :size_not_in_table
}

test "two cells that agree aren't ambiguous" {
  expect look_up(chart() + chart(), Fraction(8), mm(235)) == :named("E")
}

// With so few values, generated cells often overlap, touch or leave a gap.
type Few = Int where 0 <= it <= 3
type Label = narrow | medium | wide
data Cell { size: Few, extra_sizes: Few, low: Few, extra_girths: Few, label: Label }

fn Cell.sizes(self) -> List<Int> { List.filled_by(@extra_sizes + 1, at => @size + at) }
fn Cell.girths(self) -> List<Int> { List.filled_by(@extra_girths + 1, at => 2 * @low + at) }

// The model lists every size and girth of each cell.
fn model(cells: [Cell], size: Int, girth: Int?) -> Width {
  if cells.is_empty() { return :no_table }
  row = cells.filter(cell => cell.sizes().has(size))
  if row.is_empty() { return :size_not_in_table }
  measured = girth else return :no_girth

  var labels = List<Text>()
  for cell in row {
    if cell.girths().has(measured) { labels.push_unique(cell.label.name) }
  }

  if labels.size > 1 { return :ambiguous(labels) }
  if labels is [label] { return :named(label) }

  listed = row.flat_map(cell => cell.girths()).sorted()
  if measured < listed[0] { return :too_narrow }
  if measured > listed[listed.size - 1] { :too_wide } else { :between_widths }
}

fn bands_of(cells: [Cell]) -> List<Band> {
  cells.map(cell => Band {
    sizes: span(cell.size, cell.size + cell.extra_sizes),
    girths_mm: span(2 * cell.low, 2 * cell.low + cell.extra_girths),
    label: cell.label.name,
  })
}

test "every size and girth of a small table matches the model" (generated: List<Cell>) {
  cells = generated.first_items(5)
  bands = bands_of(cells)
  for size in -1..=7 {
    expect look_up(bands, Fraction(size), none) == model(cells, size, none)
    for girth in -1..=10 {
      expect look_up(bands, Fraction(size), mm(girth)) == model(cells, size, girth)
    }
  }
}

test "a label has one girth only if that's all it covers in the size" (generated: List<Cell>) {
  cells = generated.first_items(5)
  for size in -1..=7 {
    row = cells.filter(cell => cell.sizes().has(size))
    for label in Label.all {
      covered = Set.of(row.filter(cell => cell.label == label).flat_map(cell => cell.girths()))
      expected: Girth = match covered.keys() {
        [] => :no_such_width(Set.of(row.map(cell => Text(cell.label.name))).keys())
        [girth] => :one(mm(girth))
        else => :several
      }

      expect girth_of(bands_of(cells), Fraction(size), label.name) == expected
    }
  }
}
