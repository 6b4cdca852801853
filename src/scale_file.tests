import ./length { Length }
import ./runs { Run }
import ./tests/model_reader
import ./tests/shorthand { mm, run }
import ./widths { Span }

const valid = """
  [UK]
  unit = in
  start = size 0 at 8 1/3
  step = 1/3
  toe room = 15 mm
  sizes = 3 to 12 by 1/2; 13 to 14; 16
  widths 8 to 8½ = F: 9 to 9.5; extra wide: 250 to 260 mm
  """

fn band(low_mm: Fraction, high_mm: Fraction, label: Str) -> Band {
  row = Span { low: Fraction(8), high: Fraction(17, 2) }
  Band { sizes: row, girths_mm: Span { low: low_mm, high: high_mm }, label }
}

test "every part of a scale is read" {
  runs: List<Run> = [
    run(Fraction(3), Fraction(12), Fraction(1, 2)),
    run(Fraction(13), Fraction(14)),
    run(Fraction(16), Fraction(16)),
  ]
  expected = Scale {
    name: "UK",
    start_size: Fraction(0),
    start_last: mm(635, 3),
    step: mm(127, 15),
    toe_room: mm(15),
    sizes: Choices { runs },
    bands: [
      band(Fraction(2286, 10), Fraction(2413, 10), "F"),
      band(Fraction(250), Fraction(260), "extra wide"),
    ],
  }

  expect parse(valid) == [expected]
}

test "a scale's lines may be in any order" {
  expect parse(valid.replace("unit = in\n", "") + "\nunit = in") == parse(valid)
}

test "a unit at either end of a range is for both" {
  expect parse(valid.replace("250 to 260 mm", each("250 mm to 260", "25 cm to 260 mm")))
    == parse(valid)
}

fn outcome(text: Str) -> Text {
  _ = parse(text) catch e { return "{e.line}: {e.message}" }
  "accepted"
}

// Returns the mistake that's reported after an edit of a valid file.
fn after(text: Str, before: Str, edited: Str) -> Text { outcome(text.replace(before, edited)) }

test "each mistake is reported with its line" {
  expect after(valid, "= in", "= ft") == "2: the unit has to be mm, cm or in"
  expect after(valid, "size 0 at ", "").starts_with("3: expected a size and the length of its last")
  expect after(valid, "step = 1/3", "") == "1: UK has no 'step' line"
  expect after(valid, "step = 1/3", "step = 0") == "4: the step has to be above 0"
  expect after(valid, "step = 1/3", "step = 1/3\nstep = 1") == "5: UK already has a 'step' line"
  expect after(valid, "toe room", "toeroom").starts_with("5: unknown key 'toeroom'")
  expect after(valid, "15 mm", "-15 mm") == "5: a length can't be negative"
  expect after(valid, "15 mm", "1,5 cm")
    == "5: expected a length such as 8 1/3 or 15 mm, but found '1,5 cm'"
  expect after(valid, "by 1/2", "by 2") == "6: counting from 3 by 2 doesn't land on 12"
  expect after(valid, "by 1/2", "by 0") == "6: counting from 3 by 0 doesn't land on 12"
  expect after(valid, "13 to 14", "14 to 13") == "6: a range has to go from low to high"
  expect after(valid, "; 16", ", 16")
    == "6: expected a number such as 8, 8.5 or 8 1/2, but found '14, 16'"
  expect after(valid, "9 to 9.5", "9.5 to 9") == "7: a range has to go from low to high"
  expect after(valid, "F:", each("F", ":")).starts_with("7: expected a label and its girths")
  expect after(valid, "F:", each("E 8-9, F:", "E 230mm F:", "E ½ F:"))
    .contains("has a number inside it")
  expect after(valid, "= F:", "== F:").starts_with("7: a label can't have '=' in it")
  expect after(valid, "260 mm", "260 mm\n[uk]") == "8: there's already a scale named uk"
}

const graded = valid + "\nfittings 2½ = F: 9 1/4; extra wide: 25 cm; E: 9\ngirth step = 1/4"

test "fittings are read in any order, and needn't be for a size on offer" {
  labels: List<(Fraction, Text)> = [
    (Fraction(2286, 10), "E"),
    (Fraction(23495, 100), "F"),
    (Fraction(250), "extra wide"),
  ]
  step = mm(635, 100)
  expected = Fittings { base_size: Fraction(5, 2), labels: Map.of_pairs(labels), step }
  expect parse(graded) == [Scale { ..parse(valid)[0], fittings: expected }]
}

test "the two lines of fittings come together, and each once" {
  expect after(graded, "girth step", "#") == "8: UK has no 'girth step' line to go with this one"
  expect after(graded, "fittings", "#") == "9: UK has no 'fittings' line to go with this one"
  expect outcome(graded + "\nfittings {each("2½", "9")} = G: 10")
    == "10: UK already has a 'fittings' line"
  expect outcome(graded + "\ngirth step = 1/4") == "10: UK already has a 'girth step' line"
  expect after(graded, "fittings 2½", "fittings")
    == "8: unknown key 'fittings': expected unit, start, step, toe room, sizes, widths SIZE, "
      + "fittings SIZE or girth step"
}

test "fittings have no ranges" {
  expect after(graded, "2½", "2 to 3")
    == "8: expected a number such as 8, 8.5 or 8 1/2, but found '2 to 3'"
  expect after(graded, "E: 9", "E: 9 to 9")
    == "8: expected a length such as 8 1/3 or 15 mm, but found '9 to 9'"
  expect after(graded, "= 1/4", "= 1/4 to 1/2")
    == "9: expected a length such as 8 1/3 or 15 mm, but found '1/4 to 1/2'"
}

test "each fitting has a label and a girth of its own" {
  expect after(graded, "E:", "F:") == "8: there's already a fitting named F"
  expect after(graded, "E:", "\u{e8}: 8; e\u{300}:") == "8: there's already a fitting named \u{e8}"
  expect after(graded, "E:", "f:") == "accepted"
  expect after(graded, "25 cm", "228.6 mm") == "8: extra wide and E have the same girth"
  expect after(graded, "E: 9", each("E 9", ": 9", ""))
    == "8: expected a label and its one girth, as in 'E: 230'"
  expect after(graded, "wide: 25 cm;", "wide 25 cm,").contains("has a number inside it")
}

test "a fitting's girth and the girth step are above 0" {
  expect after(graded, "E: 9", "E: 0") == "8: the girth of E has to be above 0"
  expect after(graded, "E: 9", "E: -9") == "8: a length can't be negative"
  expect after(graded, "= 1/4", "= 0") == "9: the girth step has to be above 0"
  expect after(graded, "= 1/4", "= -1/4") == "9: a length can't be negative"
}

test "a fitting's girth is above 0 in every size on offer, even one that has a row" {
  // E loses a quarter of an inch for each size below 2 1/2, and so has no girth left at -33 1/2.
  expect after(graded, "; 16", "; -33.4") == "accepted"
  expect after(graded, "; 16", "; -33.5") == "8: the girth of E isn't above 0 in size -33 1/2"
  expect after(graded, "; 16", "; -34 to 0\nwidths -34 to 0 = E: 1")
    == "9: the girth of E isn't above 0 in size -34"
}

test "a scale's mistakes are found in the order of its keys, and not of its lines" {
  var lines = graded.lines().map(line => Text(line))
  for at in reverse 1..lines.size {
    lines[at].add(" x")
    expect outcome(lines.join("\n")).starts_with("{at + 1}: ")
    upside_down = [lines[0]] + lines[1..].reversed()
    expect outcome(upside_down.join("\n")).starts_with("{lines.size - at + 1}: ")
  }

  expect outcome(lines.join("\n") + "\nheel = 1").starts_with("10: unknown key 'heel'")
}

// Labels as charts have them. Some are numbers, or look like girths.
table ChartLabel | written: Str {
  letter         | "E"
  counted        | "4E"
  number         | "7"
  mixed_number   | "6 1/2"
  half_letter    | "F 1/2"
  half_sign      | "G½"
  words          | "very extra wide"
  explained      | "Men 2E (wide)"
  either         | "B/C, slim"
}

table ChartGirths | written: Str | low_mm: Int | high_mm: Int {
  single          | "10"         | 254         | 254
  sign            | "17½ cm"     | 175         | 175
  with_unit       | "240mm"      | 240         | 240
  decimal         | "23.5cm"     | 235         | 235
  range           | "5 to 10"    | 127         | 254
}

data ChartCell { label: ChartLabel, girths: ChartGirths }

fn ChartCell.band(self, size: Int) -> Band {
  Band {
    sizes: Span { low: Fraction(size), high: Fraction(size) },
    girths_mm: Span { low: Fraction(@girths.low_mm), high: Fraction(@girths.high_mm) },
    label: @label.written,
  }
}

// Writes a scale whose rows for sizes 8 and 9 have two cells each, with these marks between parts.
fn chart(cells: [ChartCell; 4], marks: [Text]) -> Text {
  var parts = List<Text>()
  for at, cell in cells {
    if at % 2 == 0 { parts.push("widths {8 + at / 2}") }
    parts.append([cell.label.written, cell.girths.written])
  }

  var text = valid.cut_text("widths").0 + parts[0]
  for at, mark in marks { text.add(mark + parts[at + 1]) }
  text
}

const right_marks: List<Text> = [" = ", ": ", "; ", ": ", "\n", " = ", ": ", "; ", ": "]
const any_mark: List<Text> = [" ", ", ", "; ", ": ", " = ", "\n", "；", "：", "＝"]

// The model reader knows only what was written. This knows what was meant, so it can catch a layout
// that's too loose.
test "slips of punctuation never change a table unnoticed" (cells: [ChartCell; 4]) {
  meant = List.filled_by(4, at => cells[at].band(8 + at / 2))
  expect parse(chart(cells, right_marks))[0].bands == meant

  for second in 0..right_marks.size {
    for first in 0..second {
      for first_mark in any_mark {
        for second_mark in any_mark {
          var marks = copy right_marks
          marks[first] = first_mark
          marks[second] = second_mark
          scales = parse(chart(cells, marks)) catch e {
            expect e.line >= 7  // That's where the rows start.
            continue
          }

          expect scales[0].bands.map(band => band.label) == meant.map(band => band.label)
          expect scales[0].bands == meant
        }
      }
    }
  }
}

// Writes a scale whose line 7 is this line of widths or fittings. Its girths hardly shrink, so that
// no fitting is refused for having none left in the smallest size.
fn scale_with(line: Str, unit: Unit = :inch) -> Text {
  step = if line.starts_with("fittings") { "\ngirth step = 1/1000" } else { "" }
  valid.cut_text("widths").0.replace("= in", "= {unit.symbol}") + line + step
}

test "of two mistakes in a line, the same one is always reported" {
  (line, found): (Str, Str) = each(
    ("widths 9 to 1/2 = E", "'1/2' has no whole number"),
    ("widths x = E", "expected a number"),
    ("widths 8 = E: x to 1/2", "'1/2' has no whole number"),
    ("widths 8 = E=: 9 to 8", "a range has to go from low to high"),
    ("widths 8 = E=: 9; F", "a label can't have '='"),
    ("widths 8 = E: 229; F: 235 mm; G", "expected a label and its girths"),
    ("fittings 1/2 to 3 = E", "'1/2' has no whole number"),
    ("fittings 8 = E=: 9 to 1/2", "'1/2' has no whole number"),
    ("fittings 8 = E=: x", "a label can't have '='"),
    ("fittings 8 = E: 9; E: 0", "the girth of E has to be above 0"),
    ("fittings 8 = E: 9; E: 9; F", "there's already a fitting named E"),
  )
  expect outcome(scale_with(line)).starts_with("7: {found}")
}

// With so few girths, one is often just twice another.
type Inches = Int where 0 <= it <= 9

data DrawnGirth { inches: Inches, unit: Unit? }
data DrawnCell { low: DrawnGirth, high: DrawnGirth } where low.inches <= high.inches

fn DrawnGirth.text(self, implied: Unit) -> Text {
  unit = @unit else implied
  numbers.decimal_or_mixed(Fraction(254 * @inches, unit.tenths_of_mm)) + (@unit?.symbol else "")
}

fn DrawnCell.text(self, scale_unit: Unit) -> Text {
  implied = @low.unit else @high.unit else scale_unit
  if @low == @high { @low.text(implied) } else { "{@low.text(implied)} to {@high.text(implied)}" }
}

fn expect_units_judged(key: Str, cells: [DrawnCell], unit: Unit) {
  written = List.filled_by(cells.size, at => "W{at}: {cells[at].text(unit)}").join("; ")
  ends = cells.map(cell => cell.low) + cells.map(cell => cell.high)
  is_in_doubt = cells.any(cell => cell.low.unit is none and cell.high.unit is none)
    and ends.any(end => end.unit is some(named) and named != unit)
    and ends.any(large => ends.any(small => large.inches > 2 * small.inches))

  expect outcome(scale_with("{key} 8 = {written}", unit)).starts_with(
    if is_in_doubt { "7: a girth with no unit is read as '{unit.symbol}'" } else { "accepted" }
  )
}

test "a row is refused just when its units are in doubt" (cells: [DrawnCell; 3]) {
  expect_units_judged("widths", cells[..each(1..4)], each(Unit.all))
}

test "fittings are refused just when their units are in doubt" (units: [Unit?; 3]) {
  inches: [Inches; 3] = each([4, 6, 8], [4, 6, 9], [9, 4, 6], [6, 9, 4], [8, 4, 5])
  cells = List.filled_by(3, at => {
    girth = DrawnGirth { inches: inches[at], unit: units[at] }
    DrawnCell { low: girth, high: girth }
  })

  expect_units_judged("fittings", cells, each(Unit.all))
}

test "mixed units may give a girth that's exactly twice another, and no more" {
  key = each("widths", "fittings")
  expect outcome(scale_with("{key} 8 = E: 5; F: 254 mm")) == "accepted"
  expect outcome(scale_with("{key} 8 = E: 5; F: 254.001 mm")).starts_with("7: a girth with no unit")
}

test "a label that ends like a unit isn't one" {
  expect outcome(scale_with("widths 8 = thin to slim: 9; F: 25", :centimeter)) == "accepted"
}

// Each place where a line of widths or fittings has a number, which stands for N.
const number_places = [
  "widths N = E: 9",
  "widths -N = E: 9",
  "widths - N to 10 = E: 9",
  "widths 0 to N = E: 9",
  "widths 8 = E: N",
  "widths 8 = E: 9 cm; F: Ncm",
  "widths 8 = E: N in to 999",
  "widths 8 = E: 0 to N mm",
  "fittings N = E: 9",
  "fittings -N = E: 9",
  "fittings 8 = E: N",
  "fittings 8 = E: 10; F: Nin",
]

type Eighths = Int where 1 <= it <= 7

test "a lost space never changes a table unnoticed" (whole: Inches, eighths: Eighths) {
  text = scale_with(each(number_places))
  meant = parse(text.replace("N", "{whole}.{125 * eighths}"))
  sign = "⅛¼⅜½⅝¾⅞".char_list()[eighths - 1]
  expect parse(text.replace("N", "{whole} {eighths}/8")) == meant
  expect parse(text.replace("N", "{whole}{sign}".trim_prefix("0"))) == meant

  slip = each("{whole}{eighths}/8", "{eighths}/8")
  expect outcome(text.replace("N", slip)).starts_with("7: ")
  expect outcome(text.replace("N", slip)).contains("{slip}' has no whole number before")
}

test "a label is kept, unless it has a full-width mark anywhere in it" (drawn: ChartLabel) {
  label: Str = each(drawn.written, "E230 F", "F 9¼,G", "３Ｅ（幅広）")
  text = scale_with("{each("widths", "fittings")} 8 = A: 9; LABEL: 10")
  expect parse(text.replace("LABEL", label))[0].girth_of(Fraction(8), label) == :one(mm(254))

  mark = each("：", "；", "＝")
  chars = label.char_list().map(char => "{char}")
  for at in 0..=chars.size {
    expect outcome(text.replace("LABEL", chars[..at].join("") + mark + chars[at..].join("")))
      .starts_with("7: a label can't have the full-width '{mark}' in it")
  }
}

// Expects the very scales that the model reads, or a refusal at a line that it can't read either.
fn expect_as_model(text: Str) {
  reading = model_reader.read_file(text)
  scales = parse(text) catch e {
    expect 1 <= e.line <= text.lines().size
    expect reading.bad_lines.has(e.line)
    return
  }

  expect reading == model_reader.Reading { scales }
}

// A second scale lets damage merge two of them, and a second row lets it lose one. One slip can
// give two fittings the same label or girth, or leave one with no girth in the smallest size.
const two_scales = """
  {valid}
  [UK2] # Made up
  Widths 9 = A: 23 to 24; B: 250mm to 255; A: 26
  sizes = -1 to 9
  toe room = 0
  start = size 1 at 2 in
  step = .5
  girth step = 2
  unit = cm
  widths 9 = C: 27
  Fittings 9 = A: 27; AA: 21; 7: 217mm
  """

test "the model reads the files that are about to be damaged" {
  expect model_reader.read_file(two_scales).scales.map(scale => scale.bands.size) == [2, 4]
  expect model_reader.read_file(two_scales).scales[1].fittings?.labels.size == 3
  expect_as_model(each(valid, graded, two_scales))
}

const typos = [
  "", " ", "\n", "\r", "#", ";", ":", "=", "[", "]", "-", ".", ",", "/", "0", "7", "½", "x",
]

test "every slip of one character is read as the model reads it" {
  chars = two_scales.char_list().map(char => "{char}")
  typo = each(typos)
  for at in 0..chars.size {
    before = chars[..at].join("")
    expect_as_model(before + typo + chars[at..].join(""))
    expect_as_model(before + typo + chars[at + 1..].join(""))
  }
}

test "a line that's dropped, repeated or moved is read as the model reads it" {
  lines = two_scales.lines()
  is_repeated = each(true, false)
  for at, line in lines {
    var others = copy lines
    others.remove(at)
    expect_as_model(others.join("\n"))
    for place in 0..lines.size {
      var edited = copy (if is_repeated { lines } else { others })
      edited.insert(place, line)
      expect_as_model(edited.join("\n"))
    }
  }
}

test "a word that's dropped or changed is read as the model reads it" {
  words = two_scales.split_text(" ")
  word = each("", "to", "by", "at", "size", "widths", "mm", "in", "1/2", "9 to", "to 9", "by 1")
  for at in 0..words.size {
    var edited = copy words
    edited[at] = word
    expect_as_model(edited.join(" "))
  }
}

data Damage { position: u16, byte: u8? }

test "a damaged file is read as the model reads it" (first: Damage, more: List<Damage>) {
  var damaged = copy each(valid, graded, two_scales).bytes
  for damage in [first] + more.first_items(2) {
    if damaged.is_empty() { return }
    at = Int(damage.position) % damaged.size
    if damage.byte is some(changed) { damaged[at] = changed } else { damaged.truncate(at) }
    expect_as_model(damaged.utf8_lossy())
  }
}
