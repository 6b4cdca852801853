// Runs both commands on generated scales, and compares what they print with the model.
import server/scenarios { CommandResult, run_command, write_file }
import ../main { run_on, with_tool }
import ./model { GradedModel, ModelScale, Small, five_mm, length_of, size_text, ticks_per_mm }

// Runs a command, checks the heading that it prints, and returns its rows. They have the model's
// columns, which leave out the exact size.
fn printed_rows(command: Str, is_right_heading: fn(Str) -> Bool) -> List<Text> {
  ended = run_command(command)
  expect ended.exit_code == 0 and ended.stderr == ""
  (heading, some(rest)) = ended.stdout.cut_text("\n\n") else panic("a blank line ends the heading")
  expect is_right_heading(heading)
  rest.lines()[1..].map(line => {
    cells = line.split_text("  ").filter(cell => not cell.is_empty()).map(cell => cell.trim())
    "{cells[0]}|{cells[1]}|{cells[3]}"
  })
}

fn foot_rows(command: Str, foot: Int) -> List<Text> {
  length = "Foot length: {length_of(foot).text_in(:millimeter)} ("
  printed_rows("{command} --girth 240mm --scales mine", heading => heading.contains(length))
}

fn pair_rows(left: Int, right: Int, longer_side: Str) -> List<Text> {
  command = "foot {left}/{ticks_per_mm}mm {right}/{10 * ticks_per_mm}cm -g 240mm -s mine"
  printed_rows(command, heading => heading.lines()[2] == "Sized for: the {longer_side} foot")
}

test "a conversion matches the model" (a: ModelScale, b: ModelScale, pick: Small) with scenarios {
  halves = a.offered()[pick % a.offered().size]
  foot = a.foot_ticks(halves)
  with_tool(() => {
    write_file("mine", a.text("A") + b.text("B"))
    expect foot_rows(each("convert {halves}/2 A", "convert {halves}/2 A B"), foot)
      == b.rows("B", foot)
    expect foot_rows("convert {halves}/2 A A", foot) == ["A|{size_text(halves)}|A{halves}"]
  })
}

test "a foot near a midpoint, or 5 mm from a size, matches the model" (
  a: ModelScale,
  b: ModelScale,
  pick: Small,
) with scenarios {
  offset = each(-1, 1) * each(a.half_gap_ticks(), five_mm)
  edge = a.foot_ticks(a.offered()[pick % a.offered().size]) + offset
  with_tool(() => {
    write_file("mine", a.text("A") + b.text("B"))
    for foot in edge - 1..=edge + 1 {
      expect foot_rows("foot {foot}/{ticks_per_mm}mm", foot)
        == a.rows("A", foot) + b.rows("B", foot)
    }
  })
}

test "a pair matches the model, either way round" (a: ModelScale, b: ModelScale, pick: Small)
    with scenarios {
  made_for = a.foot_ticks(a.offered()[pick % a.offered().size])
  longer = made_for + a.half_gap_ticks() + each(0, 1)

  // The shorter foot is just under the longer, or 5 mm under a size, or 5 mm under the scale.
  edge = each(longer - 1, made_for - five_mm, a.foot_ticks(a.offered()[0]) - five_mm)
  with_tool(() => {
    write_file("mine", a.text("A") + b.text("B"))
    for shorter in edge - 1..=edge {
      expect pair_rows(shorter, longer, "right")
        == a.rows("A", longer, ("left", shorter)) + b.rows("B", longer, ("left", shorter))
      expect pair_rows(longer, shorter, "left")
        == a.rows("A", longer, ("right", shorter)) + b.rows("B", longer, ("right", shorter))
    }
  })
}

test "a width converts as its girth does, and to itself on its own scale" (
  a: GradedModel,
  b: GradedModel,
  pick: Small,
) with scenarios {
  halves = a.scale.offered()[pick % a.scale.offered().size]
  at = each(0..3)
  with_tool(() => {
    by_width = run_on([a.text("A"), b.text("B")], "convert {halves}/2 A --width W{at}")
    by_girth = run_command("convert {halves}/2 A -g {a.girth_ticks(at, halves)}/{ticks_per_mm}mm")
    (origin, some(rest)) = by_girth.stdout.cut('\n') else panic("a conversion has several lines")
    expect by_width == CommandResult { stdout: "{origin}, width W{at}\n{rest}" }
    expect run_command("convert {halves}/2 A A --width W{at}").stdout.ends_with("  W{at}\n")
  })
}
