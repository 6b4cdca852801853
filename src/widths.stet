// Turns a size and a girth into a width label, but only where the table says so.
import ./fraction { Fraction }
import ./length { Length }

// A range that includes both of its ends.
pub data Span { low: Fraction, high: Fraction }

fn Span.has(self, value: Fraction) -> Bool { @low.is_at_most(value) and value.is_at_most(@high) }

// One cell of a width table.
pub data Band { sizes: Span, girths_mm: Span, label: Text }

pub type Width =
  | named(Text)
  | no_table
  | size_not_in_table
  | no_girth
  | too_narrow
  | too_wide
  | between_widths
  | ambiguous(labels: List<Text>)

fn labels_for(bands: [Band], size: Fraction, girth: Length) -> List<Text> {
  var labels = Set<Text>()
  for band in bands {
    if band.sizes.has(size) and band.girths_mm.has(girth.mm) { labels.add(band.label) }
  }

  labels.keys()
}

fn why_uncovered(bands: [Band], size: Fraction, girth: Length) -> Width {
  row = bands.filter(band => band.sizes.has(size))
  if row.all(band => girth.mm.is_below(band.girths_mm.low)) { return :too_narrow }
  if row.all(band => band.girths_mm.high.is_below(girth.mm)) { return :too_wide }
  :between_widths
}

// A gap in the table is reported ahead of a missing girth, since measuring wouldn't help then.
pub fn look_up(bands: [Band], size: Fraction, girth: Length?) -> Width {
  if bands.is_empty() { return :no_table }
  if not bands.any(band => band.sizes.has(size)) { return :size_not_in_table }
  measured = girth else return :no_girth
  labels = labels_for(bands, size, measured)
  match labels {
    [] => why_uncovered(bands, size, measured)
    [label] => :named(label)
    else => :ambiguous(labels)
  }
}
