// Refuses the slips in a pasted chart that would otherwise be read as something that wasn't meant.
import unicode
import ../fraction { Fraction, at_most }
import ../length { Unit }
import ../numbers
import ../ratio
import ../sections { Entry, mistake }
import ./values { Range }

// In a table's size or girth, "91/4" has likely lost a space, and "7/8" is likely two sizes.
pub fn check_slashes(entry: Entry, range: Range) {
  for end in [range.low, range.high] {
    number = end.amount.trim()
    if numbers.is_bare_ratio(number) {
      fail mistake(
        entry,
        "'{number}' has no whole number before its fraction: write a number as in "
          + "'9 1/4' or '0 1/2', and a row for several sizes as in 'widths 7 to 8'",
      )
    }
  }
}

// Whether a word could be from a girth, as "230", "9½," and "23-24cm" could, but "4E" couldn't.
fn is_figure(word: Str) -> Bool {
  letters = word.chars.filter(char => unicode.is_letter(char)).map(char => "{char}").join("")
  word.chars.any(char => numbers.parse("{char}") is not none)
    and (letters.is_empty() or Unit.from_symbol(letters) is not none)
}

// A label is whatever comes before a colon, so it would take in a row or a cell that has lost its
// punctuation. A row would bring its '=', and a cell would put its girth between two labels.
pub fn check_label(entry: Entry, label: Str) {
  if label.has('=') {
    fail mistake(entry, "a label can't have '=' in it: give each row of widths its own line")
  }

  if label.chars.first_where(char => char is '：' | '；' | '＝') is some(mark) {
    fail mistake(
      entry,
      "a label can't have the full-width '{mark}' in it: "
        + "use plain punctuation, as in 'E: 230; F: 240'",
    )
  }

  words = label.words().list()
  if words.size > 2 and words[1..words.size - 1].any(word => is_figure(word)) {
    fail mistake(
      entry,
      "'{label}' has a number inside it, so it can't be one label: "
        + "write each width as in 'E: 230 to 239; F: 240 to 249'",
    )
  }
}

spec fn is_over_twice(large: Fraction, small: Fraction) -> Bool {
  not large.value().at_most(small.value().times(ratio.whole(2)))
}

fn are_far_apart(girths_mm: [Fraction]) -> Bool {
  claim result == any large in girths_mm {
    any small in girths_mm { is_over_twice(large, small) }
  }

  var smallest = girths_mm.first() else return false
  for at, girth in girths_mm {
    invariant girths_mm.has(smallest) and every done in girths_mm[..at] { at_most(smallest, done) }

    if girth.is_below(smallest) { smallest = girth }
  }

  limit = smallest.times(Fraction(2))
  prove every large: Fraction { is_over_twice(large, smallest) == not at_most(large, limit) } by {
    ratio.same_order(
      large.value(),
      limit.value(),
      large.value(),
      smallest.value().times(ratio.whole(2)),
    )
  }

  prove every large: Fraction, small: Fraction {
    if at_most(smallest, small) and is_over_twice(large, small) { is_over_twice(large, smallest) }
  }

  girths_mm.any(girth => limit.is_below(girth))
}

fn has_no_unit(range: Range) -> Bool { range.low.unit is none and range.high.unit is none }

fn has_other_unit(range: Range, scale_unit: Unit) -> Bool {
  [range.low, range.high].any(end => end.unit is some(unit) and unit != scale_unit)
}

// A chart may give a line's unit just once, as in "E: 229; F: 235 mm", but a cell with no unit is
// read in the scale's. That shows as girths which no one size could have.
pub fn check_units(entry: Entry, written: [Range], girths_mm: [Fraction], scale_unit: Unit) {
  if written.any(range => has_no_unit(range))
      and written.any(range => has_other_unit(range, scale_unit))
      and are_far_apart(girths_mm) {
    fail mistake(
      entry,
      "a girth with no unit is read as '{scale_unit.symbol}', which makes this line's largest more "
        + "than twice its smallest: write the unit in every cell, as in 'E: 229 mm; F: 235 mm'",
    )
  }
}
