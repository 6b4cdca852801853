// Converting a width, with --width.
import server/scenarios { CommandResult, run_command }
import ../main { refusal, run_on, with_tool }
import ./samples { graded_eu, graded_uk }

test "a width is converted by way of its girth, and the last one given counts" with scenarios {
  expected = """
    From: UK 8 1/2, width F
    Foot length: 266.7 mm (10 1/2 in)
    Girth: 238.125 mm (9 3/8 in)

    Scale  Size  Exact size  Width
    EU     42    42 1/200    7

    """
  with_tool(() => {
    widths = each("--width F", "--width G --width F")
    expect run_on([graded_uk(), graded_eu()], "convert '8 1/2' UK EU {widths}")
      == CommandResult { stdout: expected }
  })
}

test "a width in a size's rows is converted if it has just one girth" with scenarios {
  expected = """
    From: UK 9, width F
    Foot length: 270 14/15 mm (10 2/3 in)
    Girth: 246 mm (9 87/127 in)

    Scale  Size  Exact size  Width
    EU     43    42 16/25    7

    """
  cells = each("F: 246 mm; G: 250 to 256 mm", "F: 246 to 246 mm\nwidths 9 to 10 = F: 24.6 cm")
  with_tool(() => {
    expect run_on([graded_uk() + "widths 9 = {cells}\n", graded_eu()], "convert 9 UK --width F")
      == CommandResult { stdout: expected }
  })
}

test "a width that's a range, or several girths, doesn't say which foot is meant" with scenarios {
  cells = each("F: 246 mm; G: 250 to 256 mm", "G: 10; G: 11", "G: 10\nwidths 8 to 9 = G: 10 to 11")
  with_tool(() => {
    expect run_on([graded_uk() + "widths 9 = {cells}\n", graded_eu()], "convert 9 UK --width G")
      == refusal(2, "G has more than one girth in UK 9: give the one that you mean with --girth")
  })
}

test "a row's girth of 0 is refused, as it is with --girth" with scenarios {
  with_tool(() => {
    expect run_on([graded_uk() + "widths 9 = F: 0\n", graded_eu()], "convert 9 UK --width F")
      == refusal(2, "the girth of F in UK 9 has to be above 0")
  })
}

test "a label that the size doesn't have is refused, with those that it has" with scenarios {
  with_tool(() => {
    expect run_command("convert 8 UK --width F")
      == refusal(2, "UK 8 has no width 'F', or any other")
    expect run_on(
      [graded_uk() + "widths 9 = F: 9; G: 10; F: 11\n", graded_eu()],
      "convert 9 UK --width E",
    ) == refusal(2, "UK 9 has no width 'E'. It has: F; G")
    expect run_command("convert 8 UK --width f")
      == refusal(2, "UK 8 has no width 'f'. It has: E; F; G")
    expect run_command("convert 14 UK --width F") == refusal(2, "UK has no size 14")
  })
}

test "a label is matched as it is in the file, and is safe to print" with scenarios {
  scales: List<Text> = [graded_uk() + "widths 9 = tr\u{e8}s large: 10; E\u{1b}: 9\n", graded_eu()]
  with_tool(() => {
    expect run_on(scales, "convert 9 UK --width ' tre\u{300}s\u{a0} large'").stdout
      .starts_with("From: UK 9, width tr\u{e8}s large\n")
    expect run_command("convert 9 UK --width E\u{1b}").stdout
      .starts_with("From: UK 9, width E\u{fffd}\n")
    expect not run_command("convert 9 UK --width E").stderr.contains("\u{1b}")
  })
}

test "--width is in the help, and can't go with --girth or foot" with scenarios {
  with_tool(() => {
    expect run_command(each("--help", "convert --help")).stdout.contains("--width LABEL")
    expect run_on([graded_uk(), graded_eu()], "convert 8 UK --width F --girth 240mm")
      == refusal(2, "give --width or --girth, but not both")
    expect run_command("foot 26cm --width F") == refusal(2, "--width is only for convert")
  })
}
