// Lays out the results.
import printf
import unicode
import ./fraction { Fraction }
import ./length { Length }
import ./numbers { mixed }
import ./pair { Pair }
import ./scale { Scale, Warning }

pub data Foot { length: Length, girth: Length? }

fn width_text(scale: Scale, size: Fraction, girth: Length?) -> Text {
  match scale.width_for(size, girth) {
    :named(label) => label
    :tie(narrower, wider) => "{narrower} or {wider} (tie)"
    :no_table => "none: this scale has no width table"
    :size_not_in_table => "none: the table has no row for size {mixed(size)}"
    :no_girth => "none: no girth was given"
    :too_narrow => "none: the girth is below every width in size {mixed(size)}"
    :too_wide => "none: the girth is above every width in size {mixed(size)}"
    :between_widths => "none: the girth falls in a gap between widths in size {mixed(size)}"
    :ambiguous(labels) => "none: the table gives {labels.join(" and ")} for this girth"
  }
}

fn warning_text(warning: Warning) -> Text {
  match warning {
    :too_small(amount) => "{amount.text_in(:millimeter)} too small"
    :too_big(amount) => "{amount.text_in(:millimeter)} too big"
  }
}

// A warning that names no foot is for the one that the pair is sized for.
fn size_text(scale: Scale, size: Fraction, feet: Pair, is_tie: Bool) -> Text {
  var notes: List<Text> = if is_tie { ["tie"] } else { [] }
  if scale.warning_for(size, feet.longer()) is some(warning) { notes.push(warning_text(warning)) }
  if feet.shorter() is some((side, length)) and scale.warning_for(size, length) is some(warning) {
    notes.push("{warning_text(warning)} for the {side.name} foot")
  }

  if notes.is_empty() { mixed(size) } else { "{mixed(size)} ({notes.join(", ")})" }
}

fn size_and_width(
  scale: Scale,
  size: Fraction,
  feet: Pair,
  girth: Length?,
  is_tie: Bool = false,
) -> (Text, Text) {
  (size_text(scale, size, feet, is_tie), width_text(scale, size, girth))
}

// A tie takes two rows, since each of its sizes has a width of its own.
fn rows_for(scale: Scale, feet: Pair, girth: Length?) -> List<List<Text>> {
  cells: List<(Text, Text)> = match feet.fit(scale) {
    :as_longer(:size(size)) => [size_and_width(scale, size, feet, girth)]
    :as_longer(:tie(smaller, larger)) => [
      size_and_width(scale, smaller, feet, girth, is_tie: true),
      size_and_width(scale, larger, feet, girth, is_tie: true),
    ]
    :as_longer(:too_short(smallest)) => [
      ("too short: sizes start at {mixed(smallest)}", "none: no size fits"),
    ]
    :as_longer(:too_long(largest)) => [
      ("too long: sizes end at {mixed(largest)}", "none: no size fits"),
    ]
    :shorter_is_off(side, smallest) => [
      ("too short: sizes start at {mixed(smallest)} (the {side.name} foot)", "none: no size fits"),
    ]
  }

  exact = mixed(scale.exact_size(feet.longer()))
  cells.map(((size, width)) => [scale.name, size, exact, width])
}

fn length_text(length: Length) -> Text { "{length.text_in(:millimeter)} ({length.text_in(:inch)})" }

// Says which size is being converted, and then sizes the foot that it's made for.
pub fn conversion(
  source: Scale,
  size: Fraction,
  width: Text?,
  targets: [Scale],
  foot: Foot,
) -> Text {
  proved require source.sizes.offers(size)
  proved require foot.length.mm.equals(source.foot_mm(size.value()))
  proved require if width is some(label) {
    foot.girth is some(girth) and source.has_girth(size, label, girth)
  }

  claim before sizes_for(scales, sized) { scales == targets and sized == foot }

  var origin = "{source.name} {mixed(size)}"
  if width is some(label) { origin.add(", width {label}") }
  "From: {printf.replace_control_chars(origin)}\n{sizes_for(targets, foot)}"
}

// Describes the foot, and gives its size on each scale, which is that of two feet of its length.
pub fn sizes_for(scales: [Scale], foot: Foot) -> Text {
  feet = Pair { left: foot.length, right: foot.length }
  with_sizes("Foot length: {length_text(foot.length)}\n", scales, feet, foot.girth)
}

// Describes both feet, and gives the pair's size on each scale.
pub fn sizes_for_pair(scales: [Scale], feet: Pair, girth: Length?) -> Text {
  sized_for = match feet.shorter() {
    some((:left, _)) => "the right foot"
    some((:right, _)) => "the left foot"
    none => "both feet"
  }

  heading = """
    Left foot: {length_text(feet.left)}
    Right foot: {length_text(feet.right)}
    Sized for: {sized_for}

    """
  with_sizes(heading, scales, feet, girth)
}

// Adds the girth and the table to the lines that describe the feet.
fn with_sizes(take heading: Text, scales: [Scale], feet: Pair, girth: Length?) -> Text {
  if girth is some(given) { heading.add("Girth: {length_text(given)}\n") }

  var rows: List<List<Text>> = [["Scale", "Size", "Exact size", "Width"]]
  for scale in scales { rows.append(rows_for(scale, feet, girth)) }
  "{heading}\n{unicode.format_table(rows, [])}"
}
