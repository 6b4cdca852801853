// What the user is told of a file that can't be used, or that has a slip in it.
import server/scenarios { CommandResult, run_command, write_file }
import ../main { refusal, run_on, with_tool }
import ./samples { graded_uk, shipped }

fn units_refusal(line: Int) -> CommandResult {
  refusal(
    1,
    "scales.txt:{line}: a girth with no unit is read as 'in', which makes this line's largest more "
      + "than twice its smallest: write the unit in every cell, as in 'E: 229 mm; F: 235 mm'",
  )
}

fn slash_refusal(line: Int, written: Str) -> CommandResult {
  refusal(
    1,
    "scales.txt:{line}: '{written}' has no whole number before its fraction: write a number as in "
      + "'9 1/4' or '0 1/2', and a row for several sizes as in 'widths 7 to 8'",
  )
}

test "a file of scales that can't be used gives no sizes" with scenarios {
  with_tool(() => {
    expect run_command("foot 26cm -s mine")
      == refusal(1, "mine: no such file or folder (name your file of scales with --scales)")
    expect run_command("foot 26cm -s .") == refusal(1, ".: it's a folder")
    write_file("mine", "# Nothing yet\n")
    expect run_command("foot 26cm -s mine") == refusal(1, "mine: there are no scales in this file")
    write_file("mine", shipped.replace("unit = cm", "unit = m"))
    expect run_command("foot 26cm -s mine")
      == refusal(1, "mine:29: the unit has to be mm, cm or in")
  })
}

test "a file that isn't UTF-8 is refused at its line, and not guessed at" with scenarios {
  with_tool(() => {
    write_file("mine", concat([shipped, "widths 45 = tr", [u8(0xe8)], "s large: 260"]))
    expect run_command("foot 26cm -s mine")
      == refusal(1, "mine:51: this line isn't UTF-8 text: save the file as UTF-8")
  })
}

test "fittings without a girth step give no sizes" with scenarios {
  with_tool(() => {
    expect run_on([graded_uk().replace("girth step = 1/4\n", "")], "foot 265mm")
      == refusal(1, "scales.txt:7: UK has no 'girth step' line to go with this one")
  })
}

test "a cell that lost its punctuation isn't taken for part of the next label" with scenarios {
  with_tool(() => {
    write_file("mine", shipped.replace("narrow: 232 to 239;", "narrow 232 to 239,"))
    expect run_command("foot 265mm -g 235mm -s mine") == refusal(
      1,
      "mine:49: 'narrow 232 to 239, medium' has a number inside it, so it can't be one label: "
        + "write each width as in 'E: 230 to 239; F: 240 to 249'",
    )
  })
}

test "a second row on one line doesn't lend its widths to the first" with scenarios {
  with_tool(() => {
    write_file("mine", shipped.replace("\nwidths 42", "; widths 42"))
    expect run_command("convert 41 Example Example -g 254mm -s mine")
      == refusal(1, "mine:48: a label can't have '=' in it: give each row of widths its own line")
  })
}

test "a cell with full-width punctuation isn't taken for part of the next label" with scenarios {
  with_tool(() => {
    expect run_on([graded_uk("E: 9; F：9¼； G: 9½")], "convert 8 UK UK --girth 9.18in") == refusal(
      1,
      "scales.txt:7: a label can't have the full-width '：' in it: "
        + "use plain punctuation, as in 'E: 230; F: 240'",
    )
  })
}

test "a unit that's written once in a line doesn't leave the rest in inches" with scenarios {
  command = "convert 8 UK UK --girth 236mm"
  with_tool(() => {
    expect run_on([graded_uk("E: 229; F: 235; G: 241 mm")], command) == units_refusal(7)
    expect run_on([graded_uk("E: 229 mm; F: 235 mm; G: 241 mm")], command).stdout.ends_with("  F\n")
  })
}

test "a row's mixed units are judged by both ends of its ranges" with scenarios {
  scale = graded_uk() + "widths 8 = E: 5 to 9; F: 229 to 254.1 mm\n"
  with_tool(() => {
    expect run_on([scale], "convert 8 UK UK --girth 240mm") == units_refusal(9)
  })
}

test "a girth that lost its space isn't taken for another fraction" with scenarios {
  with_tool(() => {
    expect run_on([graded_uk("E: 9; F: 91/4; G: 9 1/2")], "convert 8 UK UK --girth 9.35in")
      == slash_refusal(7, "91/4")
  })
}

test "a row for sizes 7/8 isn't taken for a fraction of a size" with scenarios {
  with_tool(() => {
    expect run_on([graded_uk() + "widths 7/8 = E: 9 1/4\n"], "convert 8 UK UK --girth 9.25in")
      == slash_refusal(9, "7/8")
  })
}

test "labels, other lines and arguments may have a fraction with no whole number" with scenarios {
  scale = graded_uk().cut_text("fittings").0.replace("8 1/3", "25/3") + """
    widths 8 1/2 = E: 5 to 9; F 1/2: 229 to 254 mm
    widths 0 1/2 to 2 = E: 0 to 7 1/4; F: 7½ to 20 in
    widths 9 = E: 0 to 9 in; F: 229 to 999 mm
    """
  expected = """
    From: UK 8 1/2
    Foot length: 266.7 mm (10 1/2 in)
    Girth: 234.95 mm (9 1/4 in)

    Scale  Size   Exact size  Width
    UK     8 1/2  8 1/2       F 1/2

    """
  with_tool(() => {
    expect run_on([scale], "convert 17/2 UK UK --girth 37/4in")
      == CommandResult { stdout: expected }
  })
}
