// Lays out the results.
import printf
import unicode
import ./fraction { Fraction }
import ./length { Length }
import ./measurements { Feet, Measurements }
import ./numbers { mixed }
import ./pair { Pair }
import ./scale { Scale, Warning }

fn width_text(scale: Scale, size: Fraction, girth: Length?) -> Text {
  match scale.width_for(size, girth) {
    :named(label) => label
    :tie(narrower, wider) => "{narrower} or {wider} (tie)"
    :no_table => "none: this scale has no width table"
    :size_not_in_table => "none: the table has no row for size {mixed(size)}"
    :no_girth => "none: no girth was given"
    :too_narrow => "none: the girth is below every width in size {mixed(size)}"
    :too_wide => "none: the girth is above every width in size {mixed(size)}"
    :between_widths => "none: the girth falls in a gap between widths in size {mixed(size)}"
    :ambiguous(labels) => "none: the table gives {labels.join(" and ")} for this girth"
  }
}

fn warning_text(warning: Warning) -> Text {
  match warning {
    :too_small(amount) => "{amount.text_in(:millimeter)} too small"
    :too_big(amount) => "{amount.text_in(:millimeter)} too big"
  }
}

// A warning that names no foot is for the one that the pair is sized for.
fn size_text(scale: Scale, size: Fraction, feet: Pair, is_tie: Bool) -> Text {
  var notes: List<Text> = if is_tie { ["tie"] } else { [] }
  if scale.warning_for(size, feet.longer()) is some(warning) { notes.push(warning_text(warning)) }
  if feet.shorter() is some((side, length)) and scale.warning_for(size, length) is some(warning) {
    notes.push("{warning_text(warning)} for the {side.name} foot")
  }

  if notes.is_empty() { mixed(size) } else { "{mixed(size)} ({notes.join(", ")})" }
}

// The size or the two sizes that a scale gives, or why it gives none.
type Answer = sizes(List<Fraction>) | no_size(reason: Text)

fn too_short(smallest: Fraction) -> Text { "too short: sizes start at {mixed(smallest)}" }

fn answer_for(scale: Scale, feet: Pair) -> Answer {
  match feet.fit(scale) {
    :as_longer(:nearest(size)) => :sizes([size])
    :as_longer(:tie(smaller, larger)) => :sizes([smaller, larger])
    :as_longer(:too_high(largest)) => :no_size("too long: sizes end at {mixed(largest)}")
    :as_longer(:too_low(smallest)) => :no_size(too_short(smallest))
    :shorter_is_off(side, smallest) => :no_size("{too_short(smallest)} (the {side.name} foot)")
  }
}

// A tie takes two rows, since each of its sizes has a width of its own.
fn rows_for(scale: Scale, measured: Measurements) -> List<List<Text>> {
  feet = measured.feet.as_pair()
  exact = mixed(scale.exact_size(feet.longer()))
  match answer_for(scale, feet) {
    :no_size(reason) => [[scale.name, reason, exact, "none: no size fits"]]
    :sizes(sizes) => sizes.map(size => {
      size_cell = size_text(scale, size, feet, is_tie: sizes.size > 1)
      [scale.name, size_cell, exact, width_text(scale, size, measured.girth)]
    })
  }
}

fn length_text(length: Length) -> Text { "{length.text_in(:millimeter)} ({length.text_in(:inch)})" }

fn feet_text(feet: Feet) -> Text {
  match feet {
    :one(length) => "Foot length: {length_text(length)}\n"
    :two(pair) => {
      sized_for = match pair.shorter() {
        some((:left, _)) => "the right foot"
        some((:right, _)) => "the left foot"
        none => "both feet"
      }

      """
        Left foot: {length_text(pair.left)}
        Right foot: {length_text(pair.right)}
        Sized for: {sized_for}

        """
    }
  }
}

// Repeats the measurements, and gives their size on each scale.
pub fn sizes_for(scales: [Scale], measured: Measurements) -> Text {
  var heading = feet_text(measured.feet)
  if measured.girth is some(girth) { heading.add("Girth: {length_text(girth)}\n") }

  var rows: List<List<Text>> = [["Scale", "Size", "Exact size", "Width"]]
  for scale in scales { rows.append(rows_for(scale, measured)) }
  "{heading}\n{unicode.format_table(rows, [])}"
}

// Says which size is being converted, and then sizes the foot that it's made for.
pub fn conversion(
  source: Scale,
  size: Fraction,
  width: Text?,
  targets: [Scale],
  measured: Measurements,
) -> Text {
  proved require source.sizes.offers(size)
  proved require measured.feet is :one(foot) and foot.mm.equals(source.foot_mm(size.value()))
  proved require if width is some(label) {
    measured.girth is some(girth) and source.has_girth(size, label, girth)
  }

  claim before sizes_for(scales, sized) { scales == targets and sized == measured }

  var origin = "{source.name} {mixed(size)}"
  if width is some(label) { origin.add(", width {label}") }
  "From: {printf.replace_control_chars(origin)}\n{sizes_for(targets, measured)}"
}
