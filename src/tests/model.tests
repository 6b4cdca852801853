// A slow model of a scale, which says what the commands should print for it. It has no fractions.
// It counts sizes in halves, and lengths in ticks of 1/240 mm, and it looks at every size on offer.
import ../length { Length }
import ./shorthand

pub const ticks_per_mm = 240
pub const five_mm = 5 * ticks_per_mm

pub table ModelUnit | ticks_per_twelfth: Int {
  mm                | 20
  cm                | 200
  inch              | 508
}

pub type Small = Int where 0 <= it <= 12

pub data ModelScale {
  unit: ModelUnit,
  first_size: Small,
  start_offset: Small,
  last_offset: Small,
  step_offset: Small,
  room_twelfths: Small,
  extra_sizes: Small,
  has_halves: Bool,
}

// The offsets keep each scale near a real one, so that two of them often overlap.
fn ModelScale.twelfths(self, about_mm: Int, offset: Int) -> Int {
  about_mm * ticks_per_mm / @unit.ticks_per_twelfth + offset
}

fn ModelScale.start_halves(self) -> Int { 2 * @first_size + @start_offset }
fn ModelScale.last_twelfths(self) -> Int { @twelfths(260, @last_offset) }
fn ModelScale.step_twelfths(self) -> Int { @twelfths(5, @step_offset) }

fn ModelScale.interval(self) -> Int {
  if @has_halves { 1 } else { 2 }
}

pub fn ModelScale.offered(self) -> List<Int> {
  List.filled_by(@extra_sizes + 1, at => 2 * (@first_size + 1) + at * @interval())
}

pub fn ModelScale.foot_ticks(self, halves: Int) -> Int {
  growth = (halves - @start_halves()) * @step_twelfths()
  (2 * (@last_twelfths() - @room_twelfths) + growth) * @unit.ticks_per_twelfth / 2
}

pub fn ModelScale.half_gap_ticks(self) -> Int { (@foot_ticks(@interval()) - @foot_ticks(0)) / 2 }

fn ModelScale.reach_ticks(self) -> Int {
  if @extra_sizes == 0 { five_mm } else { min(@half_gap_ticks(), five_mm) }
}

fn with_whole(top: Int, bottom: Int) -> Text { "{top / bottom} {top % bottom}/{bottom}" }

// Each size has a width of its own for a girth of 240 mm, so a width from the wrong row would show.
pub fn ModelScale.text(self, name: Str) -> Text {
  offered = @offered()
  rows = offered.map(halves => "widths {with_whole(halves, 2)} = {name}{halves}: 24 cm\n")
  """
    [{name}]
    unit = {if @unit is :inch { "in" } else { @unit.name }}
    start = size {@start_halves()}/2 at {@last_twelfths()}/12
    step = {@step_twelfths()}/12
    toe room = {@room_twelfths}/12
    sizes = {offered[0]}/2 to {offered[offered.size - 1]}/2 by {@interval()}/2
    {rows.join("")}
    """
}

pub fn size_text(halves: Int) -> Text {
  if halves % 2 == 0 { "{halves / 2}" } else { "{halves / 2} 1/2" }
}

// Returns the scale, the size and the width of each row that this foot should get, alone or in a
// pair with a `shorter` one, which has a side and a length.
pub fn ModelScale.rows(self, name: Str, foot: Int, shorter: (Text, Int)? = none) -> List<Text> {
  offered = @offered()
  (smallest, largest) = (offered[0], offered[offered.size - 1])
  if foot < @foot_ticks(smallest) - @reach_ticks() {
    return ["{name}|too short: sizes start at {size_text(smallest)}|none: no size fits"]
  }

  if foot > @foot_ticks(largest) + @reach_ticks() {
    return ["{name}|too long: sizes end at {size_text(largest)}|none: no size fits"]
  }

  if shorter is some((side, ticks)) and ticks < @foot_ticks(smallest) - five_mm {
    reason = "too short: sizes start at {size_text(smallest)} (the {side} foot)"
    return ["{name}|{reason}|none: no size fits"]
  }

  least = offered.map(halves => (@foot_ticks(halves) - foot).abs()).min()
  nearest = offered.filter(halves => (@foot_ticks(halves) - foot).abs() == least)
  nearest.map(halves => {
    notes = mark(nearest.size > 1, @foot_ticks(halves), foot, shorter)
    "{name}|{size_text(halves)}{notes}|{name}{halves}"
  })
}

// The warning for a size that's made for a foot `excess` ticks longer than the one that gets it.
fn warning(excess: Int) -> Text? {
  if excess.abs() <= five_mm { return none }
  way = if excess > 0 { "big" } else { "small" }
  "{length_of(excess.abs()).text_in(:millimeter)} too {way}"
}

// What follows a size that's made for a foot of `made_for` ticks.
fn mark(is_tie: Bool, made_for: Int, foot: Int, shorter: (Text, Int)?) -> Text {
  var notes: List<Text> = if is_tie { ["tie"] } else { [] }
  if warning(made_for - foot) is some(note) { notes.push(note) }
  if shorter is some((side, ticks)) and warning(made_for - ticks) is some(note) {
    notes.push("{note} for the {side} foot")
  }

  if notes.is_empty() { "" } else { " ({notes.join(", ")})" }
}

pub fn length_of(ticks: Int) -> Length { shorthand.mm(ticks, ticks_per_mm) }

// A scale with three fittings in place of its rows. Girths are in twelfths of the scale's unit.
pub data GradedModel {
  scale: ModelScale,
  base_halves: Small,
  step_offset: Small,
  gap_offset: Small,
}

fn GradedModel.step(self) -> Int { 1 + @step_offset / 4 }
fn GradedModel.girth(self, at: Int) -> Int { @scale.twelfths(240, at * (1 + @gap_offset)) }

pub fn GradedModel.girth_ticks(self, at: Int, halves: Int) -> Int {
  (2 * @girth(at) + (halves - @base_halves) * @step()) * @scale.unit.ticks_per_twelfth / 2
}

pub fn GradedModel.text(self, name: Str) -> Text {
  cells = [1, 2, 0].map(at => "W{at}: {with_whole(@girth(at), 12)}").join("; ")
  @scale.text(name).cut_text("widths").0
    + "fittings {with_whole(@base_halves, 2)} = {cells}\ngirth step = {@step()}/12\n"
}
