// Reads the user's file of scales. README.md describes its layout.
import unicode
import ./fittings { Fittings }
import ./fraction { Fraction }
import ./length { Length, Unit, split_unit }
import ./numbers
import ./runs { Run }
import ./scale { Scale, name_key }
import ./scale_file/keys { Key }
import ./sections { Entry, Mistake, Section }
import ./sizes { Sizes }
import ./widths { Band, Span }

fn mistake(entry: Entry, message: Str) -> Mistake { Mistake { line: entry.line, message } }

fn read_number(entry: Entry, text: Str) -> Fraction {
  numbers.parse(text)
    else fail mistake(entry, "expected a number such as 8, 8.5 or 8 1/2, but found '{text.trim()}'")
}

fn read_length(entry: Entry, text: Str, unit: Unit) -> Length {
  length = Length.parse(text, unit)
    else fail mistake(entry, "expected a length such as 8 1/3 or 15 mm, but found '{text.trim()}'")

  if length.mm.is_negative() { fail mistake(entry, "a length can't be negative") }
  length
}

// Returns the two ends of "3 to 12". A single value is both ends.
fn range_ends(text: Str) -> (Str, Str) {
  (low, high) = text.cut_text(" to ")
  (low, high else low)
}

fn ordered_span(entry: Entry, low: Fraction, high: Fraction) -> Span {
  if high.is_below(low) { fail mistake(entry, "a range has to go from low to high") }
  Span { low, high }
}

// In a table's size or girth, "91/4" has likely lost a space, and "7/8" is likely two sizes.
fn check_slashes(entry: Entry, text: Str) {
  (low, high) = range_ends(text)
  for end in [low, high] {
    number = split_unit(end).0.trim()
    if numbers.is_bare_ratio(number) {
      fail mistake(
        entry,
        "'{number}' has no whole number before its fraction: write a number as in "
          + "'9 1/4' or '0 1/2', and a row for several sizes as in 'widths 7 to 8'",
      )
    }
  }
}

fn read_size_span(entry: Entry, text: Str) -> Span {
  (low, high) = range_ends(text)
  ordered_span(entry, read_number(entry, low), read_number(entry, high))
}

// In "230 to 240 mm", the unit is meant for both ends, and so it is in "230 mm to 240".
fn read_girth_span(entry: Entry, text: Str, scale_unit: Unit) -> Span {
  check_slashes(entry, text)
  (low, high) = range_ends(text)
  unit = split_unit(high).1 else split_unit(low).1 else scale_unit
  ordered_span(entry, read_length(entry, low, unit).mm, read_length(entry, high, unit).mm)
}

// Reads "size 0 at 8 1/3".
fn read_start(entry: Entry, unit: Unit) -> (Fraction, Length) {
  some((size, some(last))) = entry.value.strip_prefix("size ")?.cut_text(" at ")
    else fail mistake(entry, "expected a size and the length of its last, as in 'size 0 at 8 1/3'")

  (read_number(entry, size), read_length(entry, last, unit))
}

fn read_step(entry: Entry, unit: Unit) -> Length {
  step = read_length(entry, entry.value, unit)
  if not step.mm.is_positive() { fail mistake(entry, "the {entry.key} has to be above 0") }
  step
}

// Reads "3 to 12 by 1/2", "13 to 15" or "16".
fn read_run(entry: Entry, text: Str) -> Run {
  (range, written_interval) = text.cut_text(" by ")
  span = read_size_span(entry, range)
  interval = read_number(entry, written_interval else "1")
  Run.of(span.low, span.high, interval) else {
    (first, last) = (numbers.mixed(span.low), numbers.mixed(span.high))
    fail mistake(entry, "counting from {first} by {numbers.mixed(interval)} doesn't land on {last}")
  }
}

spec fn part_count(entry: Entry) -> Int { entry.value.text_parts(";").size }

fn read_sizes(entry: Entry) -> Sizes {
  claim if succeeds { result.runs.size == part_count(entry) }

  Sizes { runs: entry.value.split_text(";").map(text => read_run(entry, text)) }
}

// Whether a word could be from a girth, as "230", "9½," and "23-24cm" could, but "4E" couldn't.
fn is_figure(word: Str) -> Bool {
  letters = word.chars.filter(char => unicode.is_letter(char)).map(char => "{char}").join("")
  word.chars.any(char => numbers.parse("{char}") is not none)
    and (letters.is_empty() or Unit.from_symbol(letters) is not none)
}

// A label is whatever comes before a colon, so it would take in a row or a cell that has lost its
// punctuation. A row would bring its '=', and a cell would put its girth between two labels.
fn read_label(entry: Entry, text: Str) -> Text {
  label = text.trim()
  if label.has('=') {
    fail mistake(entry, "a label can't have '=' in it: give each row of widths its own line")
  }

  if label.chars.first_where(char => char is '：' | '；' | '＝') is some(mark) {
    fail mistake(
      entry,
      "a label can't have the full-width '{mark}' in it: "
        + "use plain punctuation, as in 'E: 230; F: 240'",
    )
  }

  words = label.words().list()
  if words.size > 2 and words[1..words.size - 1].any(word => is_figure(word)) {
    fail mistake(
      entry,
      "'{label}' has a number inside it, so it can't be one label: "
        + "write each width as in 'E: 230 to 239; F: 240 to 249'",
    )
  }

  unicode.nfc(label)  // An accent can be typed in two ways, and labels are compared with `==`.
}

// Returns the units that a cell such as "E: 9 in to 240 mm" names.
fn units_in(cell: Str) -> List<Unit> {
  (low, high) = range_ends(cell.cut(':').1 else return [])
  [low, high].filter_map(end => split_unit(end).1)
}

// A chart may give a line's unit just once, as in "E: 229; F: 235 mm", but a cell with no unit is
// read in the scale's. That shows as girths which no one size could have.
fn check_units(entry: Entry, girths_mm: [Fraction], scale_unit: Unit) {
  named = entry.value.split(';').map(cell => units_in(cell))
  if named.any(units => units.is_empty())
      and named.any(units => units.any(unit => unit != scale_unit))
      and widths.are_far_apart(girths_mm) {
    fail mistake(
      entry,
      "a girth with no unit is read as '{scale_unit.symbol}', which makes this line's largest more "
        + "than twice its smallest: write the unit in every cell, as in 'E: 229 mm; F: 235 mm'",
    )
  }
}

// Reads a row such as "widths 8 = E: 230 to 239; F: 240 to 249".
fn read_bands(entry: Entry, unit: Unit) -> List<Band> {
  claim if succeeds { result.size == part_count(entry) }

  written_sizes = Key.widths.size_in(entry)
  check_slashes(entry, written_sizes)
  size_span = read_size_span(entry, written_sizes)
  bands = entry.value.split_text(";").map(cell => {
    if cell.cut(':') is (label, some(girths)) and not label.is_blank() {
      Band {
        sizes: size_span,
        girths_mm: read_girth_span(entry, girths, unit),
        label: read_label(entry, label),
      }
    } else {
      fail mistake(entry, "expected a label and its girths, as in 'E: 230 to 239'")
    }
  })

  check_units(entry, bands.flat_map(band => [band.girths_mm.low, band.girths_mm.high]), unit)
  bands
}

fn read_fitting(entry: Entry, cell: Str, unit: Unit) -> (Text, Length) {
  if cell.cut(':') is (label, some(girth)) and not label.is_blank() {
    check_slashes(entry, girth)
    return (read_label(entry, label), read_length(entry, girth, unit))
  }

  fail mistake(entry, "expected a label and its one girth, as in 'E: 230'")
}

// Reads the cells of a line such as "fittings 8 = E: 9; F: 9 1/4", as labels by their girths.
fn read_girths(entry: Entry, unit: Unit) -> Map<Fraction, Text> {
  claim if succeeds { result.size == part_count(entry) }

  var labels = Map<Fraction, Text>(), seen = Set<Text>()
  for at, cell in entry.value.split_text(";") {
    invariant labels.size == at

    (label, girth) = read_fitting(entry, cell, unit)
    if not girth.mm.is_positive() {
      fail mistake(entry, "the girth of {label} has to be above 0")
    }

    if not seen.add(label) {
      fail mistake(entry, "there's already a fitting named {label}")
    }

    if labels.get(girth.mm) is some(other) {
      fail mistake(entry, "{other} and {label} have the same girth")
    }

    labels[girth.mm] = label
  }

  check_units(entry, labels.keys(), unit)
  labels
}

// Girths grow with the size, so they're above 0 in every size if they are in the smallest.
fn check_girths(row: Entry, graded: Fittings, offered: Sizes) {
  claim succeeds == every size: Fraction {
    if offered.offers(size) { graded.are_above_0(size) }
  }

  smallest = offered.smallest()
  if graded.vanished_in(smallest) is some(label) {
    fail mistake(row, "the girth of {label} isn't above 0 in size {numbers.mixed(smallest)}")
  }

  prove every size: Fraction {
    if offered.offers(size) { graded.are_above_0(size) }
  } by {
    graded.stay_above_0(smallest, size)
  }
}

// A scale has one `fittings` line and one `girth step` line, or neither.
fn read_fittings(section: Section, unit: Unit, offered: Sizes) -> Fittings? {
  claim if succeeds { are_fittings_read(section, result) }

  rows = section.entries.filter(entry => Key.fittings.matches(entry))
  steps = section.entries.filter(entry => Key.girth_step.matches(entry))
  name = section.name
  match (rows, steps) {
    ([], []) => none
    ([row], [step]) => {
      written_size = Key.fittings.size_in(row)
      check_slashes(row, written_size)
      base_size = read_number(row, written_size)
      graded = Fittings { base_size, labels: read_girths(row, unit), step: read_step(step, unit) }
      check_girths(row, graded, offered)
      graded
    }
    ([row], []) => fail mistake(row, "{name} has no 'girth step' line to go with this one")
    ([], [step]) => fail mistake(step, "{name} has no 'fittings' line to go with this one")
    ([_, repeat, ..], _) => fail mistake(repeat, "{name} already has a 'fittings' line")
    (_, [_, repeat, ..]) => fail mistake(repeat, "{name} already has a 'girth step' line")
  }
}

fn only_entry(section: Section, key: Key) -> Entry {
  proved require not key.has_size
  claim succeeds == (section.entries.count(other => other.key == key.text) == 1)
  claim if succeeds {
    result.key == key.text and every entry in section.entries {
      if entry.key == key.text { entry == result }
    }
  }

  match section.entries.filter(entry => key.matches(entry)) {
    [] => fail Mistake { line: section.line, message: "{section.name} has no '{key.text}' line" }
    [entry] => entry
    [_, repeat, ..] => fail mistake(repeat, "{section.name} already has a '{key.text}' line")
  }
}

// The claims spell out the keys, apart from the table, so that a slip there can't change them.
spec fn is_required(key: Str) -> Bool { key is "unit" | "start" | "step" | "toe room" | "sizes" }

fn check_keys(section: Section) {
  claim succeeds == every entry in section.entries {
    is_required(entry.key)
      or entry.key.starts_with("widths ")
      or entry.key.starts_with("fittings ")
      or entry.key == "girth step"
  }

  for entry in section.entries {
    if not Key.all.any(key => key.matches(entry)) {
      fail mistake(entry, "unknown key '{entry.key}': expected {keys.listed()}")
    }
  }
}

spec fn cell_count(entries: [Entry]) -> Int {
  entries.sum(entry => if entry.key.starts_with("widths ") { part_count(entry) } else { 0 })
}

// Whether there's one line of fittings, with a fitting for each cell, and one girth step, or
// neither.
spec fn are_fittings_read(section: Section, graded: Fittings?) -> Bool {
  expected = if graded is none { 0 } else { 1 }
  section.entries.count(entry => entry.key.starts_with("fittings ")) == expected
    and section.entries.count(entry => entry.key == "girth step") == expected
    and every entry in section.entries {
      if entry.key.starts_with("fittings ") {
        graded is some(found) and found.labels.size == part_count(entry)
      }
    }
}

// Whether each line is a row of widths or the only one with a known key, and the scale has a band
// for each cell of those rows and a run for each range of sizes.
spec fn is_all_read(section: Section, scale: Scale) -> Bool {
  scale.name == section.name
    and scale.bands.size == cell_count(section.entries)
    and are_fittings_read(section, scale.fittings)
    and every entry in section.entries {
      (entry.key.starts_with("widths ")
          or entry.key.starts_with("fittings ")
          or entry.key == "girth step"
          or (is_required(entry.key)
            and section.entries.count(other => other.key == entry.key) == 1))
        and if entry.key == "sizes" { scale.sizes.runs.size == part_count(entry) }
    }
}

fn read_scale(section: Section) -> Scale {
  claim if succeeds { is_all_read(section, result) }

  check_keys(section)
  unit_entry = only_entry(section, :unit)
  unit = Unit.from_symbol(unit_entry.value)
    else fail mistake(unit_entry, "the unit has to be mm, cm or in")

  (start_size, start_last) = read_start(only_entry(section, :start), unit)
  step = read_step(only_entry(section, :step), unit)
  room_entry = only_entry(section, :toe_room)
  toe_room = read_length(room_entry, room_entry.value, unit)
  offered = read_sizes(only_entry(section, :sizes))

  var bands = List<Band>()
  for at, entry in section.entries {
    invariant bands.size == cell_count(section.entries[..at])

    if Key.widths.matches(entry) { bands.append(read_bands(entry, unit)) }
  }

  Scale {
    name: section.name,
    start_size,
    start_last,
    step,
    toe_room,
    sizes: offered,
    bands,
    fittings: read_fittings(section, unit, offered),
  }
}

// Returns the scales in the file's order, or fails with a Mistake.
pub fn parse(text: Str) -> List<Scale> {
  claim if succeeds {
    sections.parse(text) returns found
      and result.size == found.size
      and every at, section in found { is_all_read(section, result[at]) }
  }

  var scales = List<Scale>(), names = Set<Text>()
  found_sections = sections.parse(text)
  for done, section in found_sections {
    invariant scales.size == done
      and every at, scale in scales { is_all_read(found_sections[at], scale) }

    if not names.add(name_key(section.name)) {
      fail Mistake { line: section.line, message: "there's already a scale named {section.name}" }
    }

    scales.push(read_scale(section))
  }

  scales
}
