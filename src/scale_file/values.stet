// Reads the values in a scale's lines: numbers, lengths, ranges and lists of sizes.
import ../fraction { Fraction }
import ../length { Length, Unit }
import ../numbers
import ../runs { Run }
import ../sections { Entry, mistake }
import ../sizes { Sizes }
import ../widths { Span }

pub fn read_number(entry: Entry, text: Str) -> Fraction {
  numbers.parse(text)
    else fail mistake(entry, "expected a number such as 8, 8.5 or 8 1/2, but found '{text.trim()}'")
}

pub fn read_length(entry: Entry, text: Str, unit: Unit) -> Length {
  length = Length.parse(text, unit)
    else fail mistake(entry, "expected a length such as 8 1/3 or 15 mm, but found '{text.trim()}'")

  if length.mm.is_negative() { fail mistake(entry, "a length can't be negative") }
  length
}

// Returns the two ends of "3 to 12". A single value is both ends.
pub fn range_ends(text: Str) -> (Str, Str) {
  (low, high) = text.cut_text(" to ")
  (low, high else low)
}

pub fn ordered_span(entry: Entry, low: Fraction, high: Fraction) -> Span {
  if high.is_below(low) { fail mistake(entry, "a range has to go from low to high") }
  Span { low, high }
}

pub fn read_size_span(entry: Entry, text: Str) -> Span {
  (low, high) = range_ends(text)
  ordered_span(entry, read_number(entry, low), read_number(entry, high))
}

// Reads "size 0 at 8 1/3".
pub fn read_start(entry: Entry, unit: Unit) -> (Fraction, Length) {
  some((size, some(last))) = entry.value.strip_prefix("size ")?.cut_text(" at ")
    else fail mistake(entry, "expected a size and the length of its last, as in 'size 0 at 8 1/3'")

  (read_number(entry, size), read_length(entry, last, unit))
}

pub fn read_step(entry: Entry, unit: Unit) -> Length {
  step = read_length(entry, entry.value, unit)
  if not step.mm.is_positive() { fail mistake(entry, "the {entry.key} has to be above 0") }
  step
}

// Reads "3 to 12 by 1/2", "13 to 15" or "16".
fn read_run(entry: Entry, text: Str) -> Run {
  (range, written_interval) = text.cut_text(" by ")
  span = read_size_span(entry, range)
  interval = read_number(entry, written_interval else "1")
  Run.of(span.low, span.high, interval) else {
    (first, last) = (numbers.mixed(span.low), numbers.mixed(span.high))
    fail mistake(entry, "counting from {first} by {numbers.mixed(interval)} doesn't land on {last}")
  }
}

pub spec fn part_count(entry: Entry) -> Int { entry.value.text_parts(";").size }

pub fn read_sizes(entry: Entry) -> Sizes {
  claim if succeeds { result.runs.size == part_count(entry) }

  Sizes { runs: entry.value.split_text(";").map(text => read_run(entry, text)) }
}
