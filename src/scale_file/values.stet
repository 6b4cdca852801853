// Reads the values in a scale's lines: numbers, lengths, ranges and lists of sizes.
import ../choices { Choices }
import ../fraction { Fraction }
import ../length { Length, Unit, Written }
import ../numbers
import ../runs { Run }
import ../sections { Entry, mistake }
import ../widths { Span }

pub fn read_number(entry: Entry, text: Str) -> Fraction {
  numbers.parse(text)
    else fail mistake(entry, "expected a number such as 8, 8.5 or 8 1/2, but found '{text.trim()}'")
}

pub fn read_length(entry: Entry, written: Written, unit: Unit) -> Length {
  length = written.length(unit)
    else fail mistake(entry, "expected a length such as 8 1/3 or 15 mm, but found '{written.text}'")

  if length.mm.is_negative() { fail mistake(entry, "a length can't be negative") }
  length
}

// A text such as "9 to 240 mm", cut into its ends. A single value is both ends.
pub data Range { whole: Written, low: Written, high: Written }

pub fn Range.new(text: Str) -> Range {
  whole = Written(text)
  (low, some(high)) = text.cut_text(" to ") else return Range { whole, low: whole, high: whole }
  Range { whole, low: Written(low), high: Written(high) }
}

fn ordered_span(entry: Entry, low: Fraction, high: Fraction) -> Span {
  if high.is_below(low) { fail mistake(entry, "a range has to go from low to high") }
  Span { low, high }
}

pub fn read_size_span(entry: Entry, range: Range) -> Span {
  ordered_span(entry, read_number(entry, range.low.text), read_number(entry, range.high.text))
}

// In "230 to 240 mm", the unit is meant for both ends, and so it is in "230 mm to 240".
pub fn read_girth_span(entry: Entry, range: Range, scale_unit: Unit) -> Span {
  unit = range.high.unit else range.low.unit else scale_unit
  low = read_length(entry, range.low, unit)
  ordered_span(entry, low.mm, read_length(entry, range.high, unit).mm)
}

// Reads "size 0 at 8 1/3".
pub fn read_start(entry: Entry, unit: Unit) -> (Fraction, Length) {
  some((size, some(last))) = entry.value.strip_prefix("size ")?.cut_text(" at ")
    else fail mistake(entry, "expected a size and the length of its last, as in 'size 0 at 8 1/3'")

  (read_number(entry, size), read_length(entry, Written(last), unit))
}

pub fn read_step(entry: Entry, unit: Unit) -> Length {
  step = read_length(entry, Written(entry.value), unit)
  if not step.mm.is_positive() { fail mistake(entry, "the {entry.key} has to be above 0") }
  step
}

// Reads "3 to 12 by 1/2", "13 to 15" or "16".
fn read_run(entry: Entry, text: Str) -> Run {
  (range, written_interval) = text.cut_text(" by ")
  span = read_size_span(entry, Range(range))
  interval = read_number(entry, written_interval else "1")
  Run.of(span.low, span.high, interval) else {
    (first, last) = (numbers.mixed(span.low), numbers.mixed(span.high))
    fail mistake(entry, "counting from {first} by {numbers.mixed(interval)} doesn't land on {last}")
  }
}

pub spec fn part_count(entry: Entry) -> Int { entry.value.text_parts(";").size }

pub fn read_sizes(entry: Entry) -> Choices {
  claim if succeeds { result.runs.size == part_count(entry) }

  Choices { runs: entry.value.split_text(";").map(text => read_run(entry, text)) }
}
