// The rows of a width table, which give a size's label for a girth, or its girth for a label, but
// only where they say so.
import ./fraction { Fraction, at_most }
import ./length { Length }

// A range that includes both of its ends.
pub data Span { low: Fraction, high: Fraction } where low.is_at_most(high)

fn Span.has(self, value: Fraction) -> Bool {
  claim result == (at_most(@low, value) and at_most(value, @high))

  @low.is_at_most(value) and value.is_at_most(@high)
}

// One cell of a width table.
pub data Band { sizes: Span, girths_mm: Span, label: Text }

pub type Width =
  | named(Text)
  | tie(narrower: Text, wider: Text)  // Only fittings can tie.
  | no_table
  | size_not_in_table
  | no_girth
  | too_narrow
  | too_wide
  | between_widths
  | ambiguous(labels: List<Text>)

spec fn is_for_size(band: Band, size: Fraction) -> Bool {
  at_most(band.sizes.low, size) and at_most(size, band.sizes.high)
}

spec fn covers(band: Band, size: Fraction, girth: Length) -> Bool {
  is_for_size(band, size)
    and at_most(band.girths_mm.low, girth.mm)
    and at_most(girth.mm, band.girths_mm.high)
}

// Whether the table has this label for the size and the girth.
spec fn gives(bands: [Band], size: Fraction, girth: Length, label: Str) -> Bool {
  any band in bands { covers(band, size, girth) and band.label == label }
}

pub spec fn has_row(bands: [Band], size: Fraction) -> Bool {
  any band in bands { is_for_size(band, size) }
}

// Whether this size has a width that starts above the girth.
spec fn has_wider(bands: [Band], size: Fraction, girth: Length) -> Bool {
  any band in bands {
    is_for_size(band, size) and not at_most(band.girths_mm.low, girth.mm)
  }
}

// Whether this size has a width that ends below the girth.
spec fn has_narrower(bands: [Band], size: Fraction, girth: Length) -> Bool {
  any band in bands {
    is_for_size(band, size) and not at_most(girth.mm, band.girths_mm.high)
  }
}

pub fn covers_size(bands: [Band], size: Fraction) -> Bool {
  claim result == has_row(bands, size)

  bands.any(band => band.sizes.has(size))
}

fn labels_for(bands: [Band], size: Fraction, girth: Length) -> List<Text> {
  claim every label in result { gives(bands, size, girth, label) }
  claim every band in bands {
    if covers(band, size, girth) { result.has(band.label) }
  }

  claim if result.size > 1 { result[0] != result[1] }

  var labels = Set<Text>()
  for at, band in bands {
    invariant every label in labels { gives(bands, size, girth, label) }
    invariant every done in bands[..at] {
      if covers(done, size, girth) { labels.has(done.label) }
    }

    if band.sizes.has(size) and band.girths_mm.has(girth.mm) { labels.add(band.label) }
  }

  labels.keys()
}

fn why_uncovered(bands: [Band], size: Fraction, girth: Length) -> Width {
  row = bands.filter(band => band.sizes.has(size))
  if row.all(band => girth.mm.is_below(band.girths_mm.low)) { return :too_narrow }
  if row.all(band => band.girths_mm.high.is_below(girth.mm)) { return :too_wide }
  :between_widths
}

// A gap in the table is reported ahead of a missing girth, since measuring wouldn't help then.
pub fn look_up(bands: [Band], size: Fraction, girth: Length?) -> Width {
  // A width is only named if the table gives it, and gives no other.
  claim if result is :named(label) {
    girth is some(given) and gives(bands, size, given, label) and every band in bands {
      if covers(band, size, given) { band.label == label }
    }
  }

  // Where the table covers the case, a width is only withheld because it gives two.
  claim if girth is some(given) and any band in bands { covers(band, size, given) } {
    result is :named(_) | :ambiguous(_)
  }

  claim if result is :ambiguous(labels) {
    girth is some(given)
      and labels.size > 1
      and labels[0] != labels[1]
      and (every label in labels { gives(bands, size, given, label) })
      and every band in bands {
        if covers(band, size, given) { labels.has(band.label) }
      }
  }

  claim result is not :tie(_, _)

  // Each reason is true. The last three are only given when no width covers the girth, as above.
  claim (result is :no_table) == bands.is_empty()
  claim (result is :size_not_in_table) == (not bands.is_empty() and not has_row(bands, size))
  claim (result is :no_girth) == (has_row(bands, size) and girth is none)
  claim if result is :too_narrow {
    girth is some(given) and has_wider(bands, size, given) and not has_narrower(bands, size, given)
  }

  claim if result is :too_wide {
    girth is some(given) and has_narrower(bands, size, given) and not has_wider(bands, size, given)
  }

  claim if result is :between_widths {
    girth is some(given) and has_narrower(bands, size, given) and has_wider(bands, size, given)
  }

  if bands.is_empty() { return :no_table }
  if not covers_size(bands, size) { return :size_not_in_table }
  measured = girth else return :no_girth
  labels = labels_for(bands, size, measured)
  match labels {
    [] => why_uncovered(bands, size, measured)
    [label] => :named(label)
    else => :ambiguous(labels)
  }
}

// What a size has for a label.
pub type Girth = one(Length) | several | no_such_width(labels: List<Text>)

pub spec fn has_label(bands: [Band], size: Fraction, label: Str) -> Bool {
  any band in bands { is_for_size(band, size) and band.label == label }
}

// Whether the size has this label, and its rows give it this girth and no other.
pub spec fn is_only_girth(bands: [Band], size: Fraction, label: Str, girth: Length) -> Bool {
  has_label(bands, size, label) and every band in bands {
    if is_for_size(band, size) and band.label == label {
      band.girths_mm.low == girth.mm and band.girths_mm.high == girth.mm
    }
  }
}

pub fn girth_of(bands: [Band], size: Fraction, label: Str) -> Girth {
  claim if result is :one(girth) { is_only_girth(bands, size, label, girth) }
  claim every girth: Length {
    if is_only_girth(bands, size, label, girth) { result == :one(girth) }
  }

  claim (result is :no_such_width(_)) == not has_label(bands, size, label)

  row = bands.filter(band => band.sizes.has(size))
  first = row.first_where(band => band.label == label)
    else return :no_such_width(Set.of(row.map(band => band.label)).keys())

  mm = first.girths_mm.low
  only = Span { low: mm, high: mm }
  if row.any(band => band.label == label and band.girths_mm != only) { return :several }
  :one(Length { mm })
}
