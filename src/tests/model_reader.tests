// A second reader for the file of scales, which says what the real one should make of any text. It
// follows README.md, and uses none of the real reader's code: it matches whole words, and knows a
// number by its shape.
import big { Integer }
import unicode
import ../choices { Choices }
import ../fittings { Fittings }
import ../fraction { Fraction }
import ../length { Length }
import ../runs { Run }
import ../scale { Scale }
import ../widths { Band, Span }

// The scales only count if there are no bad lines.
pub data Reading { scales: List<Scale> = [], bad_lines: List<Int> = [] }

data Line { number: Int, key: List<Text>, value: Text }
data Block { number: Int, name: Text, lines: List<Line> = [] }

fn words(text: Str) -> List<Text> { text.words().map(word => Text(word)) }

const signs = "½⅓⅔¼¾⅙⅚⅛⅜⅝⅞"
const sign_twenty_fourths = [12, 8, 16, 6, 18, 4, 20, 3, 9, 15, 21]

fn digits(text: Str) -> Fraction {
  Fraction.whole(Integer.parse_decimal(text) else panic("these are digits"))
}

fn number(written: [Text]) -> Fraction? {
  text = written.join(" ")
  var shape = "", runs = List<Text>()
  for char in text.trim_prefix("-").chars {
    if signs.char_list().find(char) is some(at) {
      shape.add(" 9/9 ")
      runs.append(["{sign_twenty_fourths[at]}", "24"])
    } else if not char.is_digit() {
      shape.push_char(char)
    } else if shape.ends_with("9") {
      runs[runs.size - 1].push_char(char)
    } else {
      shape.add("9")
      runs.push("{char}")
    }
  }

  parts = runs.map(run => digits(run))
  magnitude = match words(shape).join(" ") {
    "9" => parts[0]
    ".9" | "9.9" => digits(runs.join("")).over(digits("1" + "0".repeat(runs[runs.size - 1].size)))
    "9/9" if parts[1].is_positive() => parts[0].over(parts[1])
    "9 9/9" if parts[1].is_below(parts[2]) => parts[0].plus(parts[1].over(parts[2]))
    else => return none
  }

  if text.starts_with("-") { magnitude.times(Fraction(-1)) } else { magnitude }
}

table mm_per(symbol: Str) -> Fraction? {
  "mm" => Fraction(1)
  "cm" => Fraction(10)
  "in" => Fraction(127, 5)
  else => none
}

fn own_unit(written: [Text]) -> Fraction? { mm_per(written.join(" ").last_bytes(2)) }

fn length(written: [Text], unit: Fraction) -> Length? {
  text = written.join(" ")
  amount = try number(words(if own_unit(written) is none { text } else { text[..text.size - 2] }))
  if amount.is_negative() { return none }
  Length { mm: amount.times(own_unit(written) else unit) }
}

// Returns the words on each side of `word`. If it isn't there, both sides are all the words.
fn sides(written: [Text], word: Str) -> (List<Text>, List<Text>) {
  at = written.find_where(other => other == word) else return (copy written, copy written)
  (copy written[..at], copy written[at + 1..])
}

fn span(low: Fraction, high: Fraction) -> Span? {
  if high.is_below(low) { none } else { Span { low, high } }
}

fn size_span(written: [Text]) -> Span? {
  (low, high) = sides(written, "to")
  span(try number(low), try number(high))
}

fn run(written: [Text]) -> Run? {
  (range, interval) = sides(written, "by")
  ends = try size_span(range)
  Run.of(ends.low, ends.high, if written.has("by") { try number(interval) } else { Fraction(1) })
}

fn is_figure(word: Str) -> Bool {
  var letters = "", has_number = false
  for char in word.chars {
    if unicode.is_letter(char) { letters.push_char(char) }
    if char is '0'..='9' or signs.char_list().has(char) { has_number = true }
  }

  has_number and ["", "mm", "cm", "in"].any(unit => unit == letters)
}

fn is_label(written: Str) -> Bool {
  parts = words(written)
  for at, word in parts {
    if word.contains("=") or (0 < at < parts.size - 1 and is_figure(word)) { return false }
  }

  not written.is_blank() and ["：", "；", "＝"].all(mark => not written.contains(mark))
}

// Whether each slash in a number or a range is in a word that follows a whole number.
fn are_slashes_clear(written: [Text]) -> Bool {
  for at, word in written {
    follows_digit = at > 0 and written[at - 1].bytes.last() is some('0'..='9')
    if word.has('/') and not follows_digit { return false }
  }

  true
}

fn band(row: [Text], cell: Str, scale_unit: Fraction) -> Band? {
  [label, girths] = cell.split(':').list() else return none
  if not (is_label(label) and are_slashes_clear(row) and are_slashes_clear(words(girths))) {
    return none
  }

  (low, high) = sides(words(girths), "to")
  unit = own_unit(low) else own_unit(high) else scale_unit
  girths_mm = try span(try length(low, unit)?.mm, try length(high, unit)?.mm)
  Band { sizes: try size_span(row), girths_mm, label: unicode.nfc(label.trim()) }
}

fn fitting(cell: Str, scale_unit: Fraction) -> (Fraction, Text)? {
  [label, written] = cell.split(':').list() else return none
  girth = try length(words(written), scale_unit)
  if is_label(label) and girth.mm.is_positive() and are_slashes_clear(words(written)) {
    (girth.mm, unicode.nfc(label.trim()))
  } else {
    none
  }
}

// Whether a line has no cell that may have been meant in another cell's unit.
fn are_units_clear(value: Str, girths: [Fraction], scale_unit: Fraction) -> Bool {
  named = value.split(';').map(cell => {
    (low, high) = sides(words(cell.split(':').list()[1]), "to")
    [own_unit(low), own_unit(high)].filter_map(unit => unit)
  })

  named.all(units => not units.is_empty())
    or named.all(units => units.all(unit => unit == scale_unit))
    or girths.all(girth => girths.all(other => girth.is_at_most(other.plus(other))))
}

fn are_distinct(cells: [(Fraction, Text)]) -> Bool {
  cells.all(cell => cells.count(other => other.0 == cell.0 or other.1 == cell.1) == 1)
}

fn have_girths(graded: Fittings, runs: [Run]) -> Bool {
  runs.all(run => {
    loss = graded.base_size.minus(run.first()).times(graded.step.mm)
    graded.labels.keys().all(girth => loss.is_below(girth))
  })
}

// Returns what `read_part` makes of each part of a list, or none unless it can read them all.
fn each_part<T>(value: Str, read_part: fn(Str) -> T?) -> List<T>? {
  var items = List<T>()
  for part in value.split(';') { items.push(try read_part(part)) }
  items
}

fn Reading.add_scale(edit self, block: Block) {
  unit = block.lines.first_where(line => line.key == ["unit"]).map(line => line.value) else ""
  mm = mm_per(unit) else Fraction(1)
  var seen = Set<Text>(), bands = List<Band>(), runs: List<Run>? = none
  var size: Fraction? = none, last: Length? = none, step: Length? = none, room: Length? = none
  var base: Fraction? = none, cells: List<(Fraction, Text)>? = none, girth_step: Length? = none
  var fittings_at = 0, girth_step_at = 0

  for line in block.lines {
    written = words(line.value)
    is_good = match line.key {
      ["widths", _, ..] => {
        row = each_part(line.value, cell => band(line.key[1..], cell, mm))
        bands.append(row else [])
        girths = (row else []).flat_map(cell => [cell.girths_mm.low, cell.girths_mm.high])
        row is not none and are_units_clear(line.value, girths, mm)
      }
      ["fittings", _, ..] if fittings_at > 0 => false
      ["fittings", _, ..] => {
        fittings_at = line.number
        if are_slashes_clear(line.key[1..]) { base = number(line.key[1..]) }
        cells = each_part(line.value, cell => fitting(cell, mm))
        base is not none
          and cells is some(found)
          and are_distinct(found)
          and are_units_clear(line.value, found.map(cell => cell.0), mm)
      }
      _ if not seen.add(line.key.join(" ")) => false
      ["girth", "step"] => {
        girth_step_at = line.number
        girth_step = length(written, mm)
        if girth_step is some(found) and not found.mm.is_positive() { girth_step = none }
        girth_step is not none
      }
      ["unit"] => mm_per(line.value) is not none
      ["start"] if written.has("at") and written[0] == "size" => {
        (before, after) = sides(written[1..], "at")
        size = number(before)
        last = length(after, mm)
        size is not none and last is not none
      }
      ["step"] => {
        step = length(written, mm)
        step is some(found) and found.mm.is_positive()
      }
      ["toe", "room"] => {
        room = length(written, mm)
        room is not none
      }
      ["sizes"] => {
        runs = each_part(line.value, part => run(words(part)))
        runs is not none
      }
      else => false
    }

    if not is_good { @bad_lines.push(line.number) }
  }

  if not ["unit", "start", "step", "toe room", "sizes"].all(key => seen.has(key)) {
    @bad_lines.push(block.number)
  }

  if (fittings_at > 0) != (girth_step_at > 0) { @bad_lines.push(max(fittings_at, girth_step_at)) }

  var graded: Fittings? = none
  if (base, cells, girth_step, runs) is (some(base_size), some(pairs), some(growth), some(all)) {
    found = Fittings { base_size, labels: Map.of_pairs(pairs), step: growth }
    if have_girths(found, all) { graded = found } else { @bad_lines.push(fittings_at) }
  }

  if @bad_lines.is_empty()
      and (size, last, step, room, runs)
        is (some(start_size), some(start_last), some(growth), some(toe_room), some(all)) {
    sizes = Choices { runs: all }
    @scales.push(Scale {
      name: block.name,
      start_size,
      start_last,
      step: growth,
      toe_room,
      sizes,
      bands,
      fittings: graded,
    })
  }
}

fn letters_of(name: Str) -> Text {
  unicode.name_key(unicode.nfc(name).replace("İ", "i").replace("ı", "i"))
}

const other_breaks = ["\r", "\u{b}", "\u{c}", "\u{85}", "\u{2028}", "\u{2029}"]

pub fn read_file(text: Str) -> Reading {
  var reading = Reading {}, blocks = List<Block>()
  for at, written in text.trim_prefix("\u{feff}").lines() {
    spaced = written.char_list().map(char => if char.is_space() { " " } else { "{char}" }).join("")
    content = words(spaced.split('#').list()[0]).join(" ")
    if other_breaks.any(other => unicode.trim(written).contains(other)) {
      reading.bad_lines.push(at + 1)
    } else if content.starts_with("[") and content.ends_with("]") {
      name = content[1..content.size - 1].trim()
      is_taken = blocks.any(block => letters_of(block.name) == letters_of(name))
      if name.is_empty() or is_taken { reading.bad_lines.push(at + 1) }
      blocks.push(Block { number: at + 1, name })
    } else if content.find('=') is some(equals) and not blocks.is_empty() {
      key = words(unicode.lower(content[..equals]))
      blocks[blocks.size - 1].lines.push(Line {
        number: at + 1,
        key,
        value: content[equals + 1..].trim(),
      })
    } else if not content.is_empty() {
      reading.bad_lines.push(at + 1)
    }
  }

  for block in blocks { reading.add_scale(block) }
  reading
}
