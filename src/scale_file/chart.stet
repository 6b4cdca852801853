// Reads the lines of a maker's chart, `widths` and `fittings`, whose cells are between semicolons.
import unicode
import ../fraction { Fraction }
import ../length { Length, Unit }
import ../sections { Entry, mistake }
import ../widths { Band, Span }
import ./keys { Key }
import ./slips
import ./values { Range, part_count, read_girth_span, read_length, read_number, read_size_span }

// A cell such as "E: 230 to 239 mm", cut into its parts, which haven't been read or checked yet.
data Cell { label: Str, girths: Range }

fn cut_cell(text: Str) -> Cell? {
  (label, girths) = text.cut(':')
  if label.is_blank() { return none }
  Cell { label: label.trim(), girths: Range(try girths) }
}

fn read_label(entry: Entry, label: Str) -> Text {
  slips.check_label(entry, label)
  unicode.nfc(label)  // An accent can be typed in two ways, and labels are compared with `==`.
}

fn read_widths_cell(entry: Entry, cell: Cell, sizes: Span, unit: Unit) -> Band {
  slips.check_slashes(entry, cell.girths)
  girths_mm = read_girth_span(entry, cell.girths, unit)
  Band { sizes, girths_mm, label: read_label(entry, cell.label) }
}

// Reads a line such as "widths 8 = E: 230 to 239; F: 240 to 249".
pub fn read_widths_line(entry: Entry, unit: Unit) -> List<Band> {
  claim if succeeds { result.size == part_count(entry) }

  written_sizes = Range(Key.widths.size_in(entry))
  slips.check_slashes(entry, written_sizes)
  sizes = read_size_span(entry, written_sizes)

  var bands = List<Band>(), written_girths = List<Range>()
  for text in entry.value.split_text(";") {
    cell = cut_cell(text)
      else fail mistake(entry, "expected a label and its girths, as in 'E: 230 to 239'")

    bands.push(read_widths_cell(entry, cell, sizes, unit))
    written_girths.push(cell.girths)
  }

  girths_mm = bands.flat_map(band => [band.girths_mm.low, band.girths_mm.high])
  slips.check_units(entry, written_girths, girths_mm, unit)
  bands
}

// A fitting has one girth, so a range is refused as a whole, for not being a length.
fn read_fittings_cell(entry: Entry, cell: Cell, unit: Unit) -> (Text, Length) {
  slips.check_slashes(entry, cell.girths)
  (read_label(entry, cell.label), read_length(entry, cell.girths.whole, unit))
}

// Reads the cells of a line such as "fittings 8 = E: 9; F: 9 1/4", as labels by their girths.
pub fn read_fittings_line(entry: Entry, unit: Unit) -> Map<Fraction, Text> {
  claim if succeeds { result.size == part_count(entry) }

  var labels = Map<Fraction, Text>(), seen = Set<Text>(), written_girths = List<Range>()
  for at, text in entry.value.split_text(";") {
    invariant labels.size == at

    cell =
      cut_cell(text) else fail mistake(entry, "expected a label and its one girth, as in 'E: 230'")

    (label, girth) = read_fittings_cell(entry, cell, unit)
    if not girth.mm.is_positive() {
      fail mistake(entry, "the girth of {label} has to be above 0")
    }

    if not seen.add(label) {
      fail mistake(entry, "there's already a fitting named {label}")
    }

    if labels.get(girth.mm) is some(other) {
      fail mistake(entry, "{other} and {label} have the same girth")
    }

    labels[girth.mm] = label
    written_girths.push(cell.girths)
  }

  slips.check_units(entry, written_girths, labels.keys(), unit)
  labels
}

// Reads the size that a `fittings` line gives its girths for.
pub fn read_base_size(entry: Entry) -> Fraction {
  written = Range(Key.fittings.size_in(entry))
  slips.check_slashes(entry, written)
  read_number(entry, written.whole.text)
}
