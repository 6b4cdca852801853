// Assembles the scales from the sections of the user's file. README.md describes its layout, and
// the modules in scale_file/ read what's in a line.
import ./choices { Choices }
import ./fittings { Fittings }
import ./fraction { Fraction }
import ./length { Unit, Written }
import ./numbers
import ./scale { Scale, name_key }
import ./scale_file/chart
import ./scale_file/keys { Key }
import ./scale_file/values { part_count, read_length, read_sizes, read_start, read_step }
import ./sections { Entry, Mistake, Section, mistake }
import ./widths { Band }

// Girths grow with the size, so they're above 0 in every size if they are in the smallest.
fn check_girths(row: Entry, graded: Fittings, offered: Choices) {
  claim succeeds == every size: Fraction {
    if offered.offers(size) { graded.are_above_0(size) }
  }

  smallest = offered.smallest()
  if graded.vanished_in(smallest) is some(label) {
    fail mistake(row, "the girth of {label} isn't above 0 in size {numbers.mixed(smallest)}")
  }

  prove every size: Fraction {
    if offered.offers(size) { graded.are_above_0(size) }
  } by {
    graded.stay_above_0(smallest, size)
  }
}

// A scale has one `fittings` line and one `girth step` line, or neither.
fn read_section_fittings(section: Section, unit: Unit, offered: Choices) -> Fittings? {
  claim if succeeds { are_fittings_read(section, result) }

  rows = section.entries.filter(entry => Key.fittings.matches(entry))
  steps = section.entries.filter(entry => Key.girth_step.matches(entry))
  name = section.name
  match (rows, steps) {
    ([], []) => none
    ([row], [step]) => {
      graded = Fittings {
        base_size: chart.read_base_size(row),
        labels: chart.read_fittings_line(row, unit),
        step: read_step(step, unit),
      }

      check_girths(row, graded, offered)
      graded
    }
    ([row], []) => fail mistake(row, "{name} has no 'girth step' line to go with this one")
    ([], [step]) => fail mistake(step, "{name} has no 'fittings' line to go with this one")
    ([_, repeat, ..], _) => fail mistake(repeat, "{name} already has a 'fittings' line")
    (_, [_, repeat, ..]) => fail mistake(repeat, "{name} already has a 'girth step' line")
  }
}

fn only_entry(section: Section, key: Key) -> Entry {
  proved require not key.has_size
  claim succeeds == (section.entries.count(other => other.key == key.text) == 1)
  claim if succeeds {
    result.key == key.text and every entry in section.entries {
      if entry.key == key.text { entry == result }
    }
  }

  match section.entries.filter(entry => key.matches(entry)) {
    [] => fail Mistake { line: section.line, message: "{section.name} has no '{key.text}' line" }
    [entry] => entry
    [_, repeat, ..] => fail mistake(repeat, "{section.name} already has a '{key.text}' line")
  }
}

// The claims spell out the keys, apart from the table, so that a slip there can't change them.
spec fn is_required(key: Str) -> Bool { key is "unit" | "start" | "step" | "toe room" | "sizes" }

fn check_keys(section: Section) {
  claim succeeds == every entry in section.entries {
    is_required(entry.key)
      or entry.key.starts_with("widths ")
      or entry.key.starts_with("fittings ")
      or entry.key == "girth step"
  }

  for entry in section.entries {
    if not Key.all.any(key => key.matches(entry)) {
      fail mistake(entry, "unknown key '{entry.key}': expected {keys.listed()}")
    }
  }
}

spec fn cell_count(entries: [Entry]) -> Int {
  entries.sum(entry => if entry.key.starts_with("widths ") { part_count(entry) } else { 0 })
}

// Whether there's one line of fittings, with a fitting for each cell, and one girth step, or
// neither.
spec fn are_fittings_read(section: Section, graded: Fittings?) -> Bool {
  expected = if graded is none { 0 } else { 1 }
  section.entries.count(entry => entry.key.starts_with("fittings ")) == expected
    and section.entries.count(entry => entry.key == "girth step") == expected
    and every entry in section.entries {
      if entry.key.starts_with("fittings ") {
        graded is some(found) and found.labels.size == part_count(entry)
      }
    }
}

// Whether each line is a row of widths or the only one with a known key, and the scale has a band
// for each cell of those rows and a run for each range of sizes.
spec fn is_all_read(section: Section, scale: Scale) -> Bool {
  scale.name == section.name
    and scale.bands.size == cell_count(section.entries)
    and are_fittings_read(section, scale.fittings)
    and every entry in section.entries {
      (entry.key.starts_with("widths ")
          or entry.key.starts_with("fittings ")
          or entry.key == "girth step"
          or (is_required(entry.key)
            and section.entries.count(other => other.key == entry.key) == 1))
        and if entry.key == "sizes" { scale.sizes.runs.size == part_count(entry) }
    }
}

fn read_scale(section: Section) -> Scale {
  claim if succeeds { is_all_read(section, result) }

  check_keys(section)
  unit_entry = only_entry(section, :unit)
  unit = Unit.from_symbol(unit_entry.value)
    else fail mistake(unit_entry, "the unit has to be mm, cm or in")

  (start_size, start_last) = read_start(only_entry(section, :start), unit)
  step = read_step(only_entry(section, :step), unit)
  room_entry = only_entry(section, :toe_room)
  toe_room = read_length(room_entry, Written(room_entry.value), unit)
  offered = read_sizes(only_entry(section, :sizes))

  var bands = List<Band>()
  for at, entry in section.entries {
    invariant bands.size == cell_count(section.entries[..at])

    if Key.widths.matches(entry) { bands.append(chart.read_widths_line(entry, unit)) }
  }

  Scale {
    name: section.name,
    start_size,
    start_last,
    step,
    toe_room,
    sizes: offered,
    bands,
    fittings: read_section_fittings(section, unit, offered),
  }
}

// Returns the scales in the file's order, or fails with a Mistake.
pub fn parse(text: Str) -> List<Scale> {
  claim if succeeds {
    sections.parse(text) returns found
      and result.size == found.size
      and every at, section in found { is_all_read(section, result[at]) }
  }

  var scales = List<Scale>(), names = Set<Text>()
  found_sections = sections.parse(text)
  for done, section in found_sections {
    invariant scales.size == done
      and every at, scale in scales { is_all_read(found_sections[at], scale) }

    if not names.add(name_key(section.name)) {
      fail Mistake { line: section.line, message: "there's already a scale named {section.name}" }
    }

    scales.push(read_scale(section))
  }

  scales
}
