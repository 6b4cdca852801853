const valid = """
  [UK]
  unit = in
  start = size 0 at 8 1/3
  step = 1/3
  toe room = 15 mm
  sizes = 3 to 12 by 1/2; 13 to 14; 16
  widths 8 to 8½ = F: 9 to 9.5; extra wide: 250 to 260 mm
  """

fn run(first: Int, last: Int, interval: Fraction) -> Run {
  Run.of(Fraction(first), Fraction(last), interval) else panic("the test's run is valid")
}

fn band(low_mm: Fraction, high_mm: Fraction, label: Str) -> Band {
  row = Span { low: Fraction(8), high: Fraction(17, 2) }
  Band { sizes: row, girths_mm: Span { low: low_mm, high: high_mm }, label }
}

test "every part of a scale is read" {
  runs: List<Run> = [run(3, 12, Fraction(1, 2)), run(13, 14, Fraction(1)), run(16, 16, Fraction(1))]
  expected = Scale {
    name: "UK",
    start_size: Fraction(0),
    start_last: Length { mm: Fraction(635, 3) },
    step: Length { mm: Fraction(127, 15) },
    toe_room: Length { mm: Fraction(15) },
    sizes: Sizes { runs },
    bands: [
      band(Fraction(2286, 10), Fraction(2413, 10), "F"),
      band(Fraction(250), Fraction(260), "extra wide"),
    ],
  }

  expect parse(valid) == [expected]
}

test "a scale's lines may be in any order" {
  expect parse(valid.replace("unit = in\n", "") + "\nunit = in") == parse(valid)
}

test "a unit at either end of a range is for both" {
  expect parse(valid.replace("250 to 260 mm", each("250 mm to 260", "25 cm to 260 mm")))
    == parse(valid)
}

// Returns the mistake that's reported after an edit of the valid file.
fn after(before: Str, edited: Str) -> Text {
  _ = parse(valid.replace(before, edited)) catch e { return "{e.line}: {e.message}" }
  "accepted"
}

test "each mistake is reported with its line" {
  expect after("= in", "= ft") == "2: the unit has to be mm, cm or in"
  expect after("size 0 at ", "").starts_with("3: expected a size and the length of its last")
  expect after("step = 1/3", "") == "1: UK has no 'step' line"
  expect after("step = 1/3", "step = 0") == "4: the step has to be above 0"
  expect after("step = 1/3", "step = 1/3\nstep = 1") == "5: UK already has a 'step' line"
  expect after("toe room", "toeroom").starts_with("5: unknown key 'toeroom'")
  expect after("15 mm", "-15 mm") == "5: a length can't be negative"
  expect after("15 mm", "1,5 cm")
    == "5: expected a length such as 8 1/3 or 15 mm, but found '1,5 cm'"
  expect after("by 1/2", "by 2") == "6: counting from 3 by 2 doesn't land on 12"
  expect after("by 1/2", "by 0") == "6: counting from 3 by 0 doesn't land on 12"
  expect after("13 to 14", "14 to 13") == "6: a range has to go from low to high"
  expect after("; 16", ", 16") == "6: expected a number such as 8, 8.5 or 8 1/2, but found '14, 16'"
  expect after("9 to 9.5", "9.5 to 9") == "7: a range has to go from low to high"
  expect after("F:", each("F", ":")).starts_with("7: expected a label and its girths")
  expect after("260 mm", "260 mm\n[uk]") == "8: there's already a scale named uk"
}

test "a damaged file is read, or is refused at one of its lines" (position: u16, byte: u8?) {
  var damaged = copy valid.bytes
  at = Int(position) % damaged.size
  if byte is some(changed) { damaged[at] = changed } else { damaged.truncate(at) }
  text = damaged.utf8_lossy()
  _ = parse(text) catch e {
    expect 1 <= e.line <= text.lines().size
    return
  }
}
