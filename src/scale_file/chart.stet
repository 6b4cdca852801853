// Reads the lines of a maker's chart, `widths` and `fittings`, whose cells are between semicolons.
import unicode
import ../fraction { Fraction }
import ../length { Length, Unit, split_unit }
import ../sections { Entry, mistake }
import ../widths { Band, Span }
import ./keys { Key }
import ./slips
import ./values { ordered_span, part_count, range_ends, read_length, read_number, read_size_span }

fn read_label(entry: Entry, text: Str) -> Text {
  label = text.trim()
  slips.check_label(entry, label)
  unicode.nfc(label)  // An accent can be typed in two ways, and labels are compared with `==`.
}

// In "230 to 240 mm", the unit is meant for both ends, and so it is in "230 mm to 240".
fn read_girth_span(entry: Entry, text: Str, scale_unit: Unit) -> Span {
  slips.check_slashes(entry, text)
  (low, high) = range_ends(text)
  unit = split_unit(high).1 else split_unit(low).1 else scale_unit
  ordered_span(entry, read_length(entry, low, unit).mm, read_length(entry, high, unit).mm)
}

// Reads a row such as "widths 8 = E: 230 to 239; F: 240 to 249".
pub fn read_widths_line(entry: Entry, unit: Unit) -> List<Band> {
  claim if succeeds { result.size == part_count(entry) }

  written_sizes = Key.widths.size_in(entry)
  slips.check_slashes(entry, written_sizes)
  size_span = read_size_span(entry, written_sizes)
  bands = entry.value.split_text(";").map(cell => {
    if cell.cut(':') is (label, some(girths)) and not label.is_blank() {
      Band {
        sizes: size_span,
        girths_mm: read_girth_span(entry, girths, unit),
        label: read_label(entry, label),
      }
    } else {
      fail mistake(entry, "expected a label and its girths, as in 'E: 230 to 239'")
    }
  })

  slips.check_units(entry, bands.flat_map(band => [band.girths_mm.low, band.girths_mm.high]), unit)
  bands
}

fn read_fitting_cell(entry: Entry, cell: Str, unit: Unit) -> (Text, Length) {
  if cell.cut(':') is (label, some(girth)) and not label.is_blank() {
    slips.check_slashes(entry, girth)
    return (read_label(entry, label), read_length(entry, girth, unit))
  }

  fail mistake(entry, "expected a label and its one girth, as in 'E: 230'")
}

// Reads the cells of a line such as "fittings 8 = E: 9; F: 9 1/4", as labels by their girths.
pub fn read_fittings_line(entry: Entry, unit: Unit) -> Map<Fraction, Text> {
  claim if succeeds { result.size == part_count(entry) }

  var labels = Map<Fraction, Text>(), seen = Set<Text>()
  for at, cell in entry.value.split_text(";") {
    invariant labels.size == at

    (label, girth) = read_fitting_cell(entry, cell, unit)
    if not girth.mm.is_positive() {
      fail mistake(entry, "the girth of {label} has to be above 0")
    }

    if not seen.add(label) {
      fail mistake(entry, "there's already a fitting named {label}")
    }

    if labels.get(girth.mm) is some(other) {
      fail mistake(entry, "{other} and {label} have the same girth")
    }

    labels[girth.mm] = label
  }

  slips.check_units(entry, labels.keys(), unit)
  labels
}

// Reads the size that a `fittings` line gives its girths for.
pub fn read_base_size(entry: Entry) -> Fraction {
  written = Key.fittings.size_in(entry)
  slips.check_slashes(entry, written)
  read_number(entry, written)
}
