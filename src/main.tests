// These tests run the real main on a simulated machine, with the scales that come with it.
import server/scenarios { CommandResult, run_command, write_file }

const shipped: Str = embed "../scales.txt"

pub fn with_tool(scene: fn()) {
  scenarios.run(main, autostart: false, files: [("scales.txt", shipped)], scene)
}

fn refusal(exit_code: Int, message: Str) -> CommandResult {
  CommandResult { exit_code, stderr: "lasts: {message}\n" }
}

test "a foot is sized on every scale" with scenarios {
  expected = """
    Foot length: 265 mm (10 55/127 in)
    Girth: 242 mm (9 67/127 in)

    Scale       Size          Exact size  Width
    UK          8 1/2         8 38/127    none: this scale has no width table
    US-men      9 1/2         9 38/127    none: this scale has no width table
    US-women    10 1/2        10 38/127   none: this scale has no width table
    EU          41 1/2 (tie)  41 3/4      none: this scale has no width table
    EU          42 (tie)      41 3/4      none: this scale has no width table
    Mondopoint  265           265         none: this scale has no width table
    Example     42            42          medium

    """
  with_tool(() => {
    expect run_command("foot 26.5cm --girth 242mm") == CommandResult { stdout: expected }
    expect run_command("-g 24.2cm foot '10 55/127 in'") == CommandResult { stdout: expected }
    expect run_command("foot 265mm").stdout.ends_with("42          none: no girth was given\n")
  })
}

test "a measurement needs a unit, and has to be above 0" with scenarios {
  with_tool(() => {
    expect run_command("foot 26") == refusal(
      2,
      "the length has to be a number with mm, cm or in, such as 26.5cm, but it's '26'",
    )
    expect run_command("foot 0mm") == refusal(2, "the length has to be above 0")
    expect run_command("foot 26cm --girth -1in") == refusal(2, "the girth has to be above 0")
  })
}

test "a file of scales that can't be used gives no sizes" with scenarios {
  with_tool(() => {
    expect run_command("foot 26cm -s mine")
      == refusal(1, "mine: no such file or folder (name your file of scales with --scales)")
    expect run_command("foot 26cm -s .") == refusal(1, ".: it's a folder")
    write_file("mine", "# Nothing yet\n")
    expect run_command("foot 26cm -s mine") == refusal(1, "mine: there are no scales in this file")
    write_file("mine", shipped.replace("unit = cm", "unit = m"))
    expect run_command("foot 26cm -s mine")
      == refusal(1, "mine:29: the unit has to be mm, cm or in")
  })
}

test "a size is converted to all the other scales" with scenarios {
  expected = """
    From: EU 42
    Foot length: 266 2/3 mm (10 190/381 in)

    Scale       Size    Exact size  Width
    UK          8 1/2   8 63/127    none: this scale has no width table
    US-men      9 1/2   9 63/127    none: this scale has no width table
    US-women    10 1/2  10 63/127   none: this scale has no width table
    Mondopoint  265     266 2/3     none: this scale has no width table
    Example     42      42 1/4      none: no girth was given

    """
  with_tool(() => {
    expect run_command("convert 42 eu") == CommandResult { stdout: expected }
  })
}

test "a conversion to one scale may have a width, or be a tie" with scenarios {
  expected = """
    From: EU 41 1/2
    Foot length: 263 1/3 mm (10 140/381 in)
    Girth: 238 mm (9 47/127 in)

    Scale    Size  Exact size  Width
    Example  42    41 3/4      narrow

    """
  with_tool(() => {
    expect run_command("convert 41½ EU Example -g 238mm") == CommandResult { stdout: expected }
    expect run_command("convert 42 Example EU").stdout.ends_with("""
      EU     41 1/2 (tie)  41 3/4      none: this scale has no width table
      EU     42 (tie)      41 3/4      none: this scale has no width table

      """)
  })
}

test "a conversion needs a scale that's in the file, and a size that it offers" with scenarios {
  names = "UK, US-men, US-women, EU, Mondopoint, Example"
  with_tool(() => {
    expect run_command(each("convert 8 JP", "convert 8 UK JP"))
      == refusal(2, "there's no scale named 'JP'. The file has: {names}")
    expect run_command("convert 13.5 UK") == refusal(2, "UK has no size 13 1/2")
    expect run_command("convert UK 8")
      == refusal(2, "there's no scale named '8'. The file has: {names}")
    expect run_command("convert 8E UK")
      == refusal(2, "the size has to be a number such as 8.5, but it's '8E'")
  })
}

test "a conversion that the file makes meaningless is refused" with scenarios {
  with_tool(() => {
    write_file(
      "mine",
      "[A]\nunit = cm\nstart = size 0 at 0\nstep = 1\ntoe room = 1\nsizes = 1 to 9",
    )
    expect run_command("convert 1 A A -s mine")
      == refusal(1, "A leaves no room for a foot in size 1")
    expect run_command("convert 5 A -s mine") == refusal(1, "there's no other scale to convert to")
  })
}

test "a scale is named in full" with scenarios {
  with_tool(() => {
    expect run_command("convert 8 US").stderr.starts_with("lasts: there's no scale named 'US'.")
  })
}

test "an invisible character makes a name a different one" with scenarios {
  scales: List<Text> = [mm_scale("A\u{200b}", "250"), mm_scale("A", "260")]
  with_tool(() => {
    expect run_on(scales, "convert 250 A\u{200b}").exit_code == 0
    expect run_on(scales, "convert 250 A") == refusal(2, "A has no size 250")
  })
}

test "arguments may be pasted with no-break spaces" with scenarios {
  with_tool(() => {
    write_file("scales.txt", shipped.replace("US-men", "US men"))
    plain = run_command("convert '8 1/2' 'US men' -g '9 1/2 in'")
    expect plain.stdout.starts_with("From: US men 8 1/2\n")
    expect run_command("convert '8\u{a0}1/2' 'US\u{a0}men' -g '9\u{a0}1/2\u{a0}in'") == plain
  })
}

test "a control character in the file doesn't reach the terminal" with scenarios {
  with_tool(() => {
    write_file("scales.txt", shipped.replace("UK", "U\u{1b}K"))
    printed = run_command("convert 8 U\u{1b}K U\u{1b}K").stdout
    expect printed.count("U\u{fffd}K") == 2 and not printed.contains("\u{1b}")
  })
}

test "a command line that's incomplete or unknown gives no sizes" with scenarios {
  with_tool(() => {
    ended = run_command(
      each(
        "",
        "foot",
        "convert 8",
        "foot 263mm 264mm 265mm",
        "foot 1mm 2mm 3mm 4mm",
        "foot 26cm --width E",
        "foot 26cm 24cm --width E",
      )
    )
    expect ended.exit_code == 2 and ended.stdout == ""
  })
}

test "a file that isn't UTF-8 is refused at its line, and not guessed at" with scenarios {
  with_tool(() => {
    write_file("mine", concat([shipped, "widths 45 = tr", [u8(0xe8)], "s large: 260"]))
    expect run_command("foot 26cm -s mine")
      == refusal(1, "mine:51: this line isn't UTF-8 text: save the file as UTF-8")
  })
}

test "a cell that lost its punctuation isn't taken for part of the next label" with scenarios {
  with_tool(() => {
    write_file("mine", shipped.replace("narrow: 232 to 239;", "narrow 232 to 239,"))
    expect run_command("foot 265mm -g 235mm -s mine") == refusal(
      1,
      "mine:49: 'narrow 232 to 239, medium' has a number inside it, so it can't be one label: "
        + "write each width as in 'E: 230 to 239; F: 240 to 249'",
    )
  })
}

test "a second row on one line doesn't lend its widths to the first" with scenarios {
  with_tool(() => {
    write_file("mine", shipped.replace("\nwidths 42", "; widths 42"))
    expect run_command("convert 41 Example Example -g 254mm -s mine")
      == refusal(1, "mine:48: a label can't have '=' in it: give each row of widths its own line")
  })
}

fn eu_scale(sizes: Str) -> Text {
  "[EU]\nunit = cm\nstart = size 0 at 0\nstep = 2/3\ntoe room = 1 1/3\nsizes = {sizes}\n"
}

// A size here is the foot's length in millimeters.
fn mm_scale(name: Str, sizes: Str) -> Text {
  "[{name}]\nunit = mm\nstart = size 0 at 0\nstep = 1\ntoe room = 0\nsizes = {sizes}\n"
}

pub fn run_on(scales: [Text], command: Str) -> CommandResult {
  write_file("scales.txt", scales.join("\n"))
  run_command(command)
}

test "a wide interval doesn't stretch a scale" with scenarios {
  expected = """
    Foot length: 300 mm (11 103/127 in)

    Scale  Size                       Exact size  Width
    EU     too long: sizes end at 30  47          none: no size fits

    """
  with_tool(() => {
    expect run_on([eu_scale("30 by 100")], "foot 300mm") == CommandResult { stdout: expected }
  })
}

test "an end reaches halfway to its neighbor, however the sizes are written" with scenarios {
  scales: List<Text> = [
    mm_scale("Range", "240 to 260 by 5"),
    mm_scale("List", "240; 245; 250; 255; 260"),
    mm_scale("Mixed", "245 to 255 by 10; 240 to 260 by 10; 260"),
  ]
  reached = """
    Foot length: 262.5 mm (10 85/254 in)

    Scale  Size  Exact size  Width
    Range  260   262 1/2     none: this scale has no width table
    List   260   262 1/2     none: this scale has no width table
    Mixed  260   262 1/2     none: this scale has no width table

    """
  missed = """
    Foot length: 237.4 mm (9 44/127 in)

    Scale  Size                           Exact size  Width
    Range  too short: sizes start at 240  237 2/5     none: no size fits
    List   too short: sizes start at 240  237 2/5     none: no size fits
    Mixed  too short: sizes start at 240  237 2/5     none: no size fits

    """
  with_tool(() => {
    expect run_on(scales, "foot 262.5mm") == CommandResult { stdout: reached }
    expect run_on(scales, "foot 237.4mm") == CommandResult { stdout: missed }
  })
}

test "an only size reaches 5 mm, and no end reaches further" with scenarios {
  scales: List<Text> = [
    mm_scale("Only", "250"),
    mm_scale("Shorter", "249.9"),
    mm_scale("Sparse", "260; 300"),
    mm_scale("Longer", "260.1 to 300.1 by 40"),
  ]
  expected = """
    Foot length: 255 mm (10 5/127 in)

    Scale    Size                                Exact size  Width
    Only     250                                 255         none: this scale has no width table
    Shorter  too long: sizes end at 249 9/10     255         none: no size fits
    Sparse   260                                 255         none: this scale has no width table
    Longer   too short: sizes start at 260 1/10  255         none: no size fits

    """
  with_tool(() => {
    expect run_on(scales, "foot 255mm") == CommandResult { stdout: expected }
  })
}

fn eu_with_a_gap() -> Text {
  eu_scale("18 to 24; 40 to 46")
    + "widths 24 = M: 150 to 160 mm\nwidths 40 = narrow: 200 to 220 mm\n"
}

test "a foot in a wide gap is told how far its size is from it" with scenarios {
  expected = """
    Foot length: 190 mm (7 61/127 in)

    Scale  Size                      Exact size  Width
    EU     24 (43 1/3 mm too small)  30 1/2      none: no girth was given

    """
  with_tool(() => {
    expect run_on([eu_with_a_gap()], "foot 190mm") == CommandResult { stdout: expected }
  })
}

test "a size that's just 5 mm from the foot has no warning" with scenarios {
  scales: List<Text> = [
    mm_scale("Five", "250; 280"),
    mm_scale("Over", "230; 260.1"),
    mm_scale("Tens", "240 to 270 by 10"),
  ]
  expected = """
    Foot length: 255 mm (10 5/127 in)

    Scale  Size                       Exact size  Width
    Five   250                        255         none: this scale has no width table
    Over   260 1/10 (5.1 mm too big)  255         none: this scale has no width table
    Tens   250 (tie)                  255         none: this scale has no width table
    Tens   260 (tie)                  255         none: this scale has no width table

    """
  with_tool(() => {
    expect run_on(scales, "foot 255mm") == CommandResult { stdout: expected }
  })
}

test "a conversion to a distant tie warns of both sizes, and gives their widths" with scenarios {
  scales: List<Text> = [mm_scale("Mondopoint", "100 to 320 by 5"), eu_with_a_gap()]
  expected = """
    From: Mondopoint 200
    Foot length: 200 mm (7 111/127 in)
    Girth: 205 mm (8 9/127 in)

    Scale  Size                           Exact size  Width
    EU     24 (tie, 53 1/3 mm too small)  32          none: the girth is above every width in size 24
    EU     40 (tie, 53 1/3 mm too big)    32          narrow

    """
  with_tool(() => {
    expect run_on(scales, "convert 200 Mondopoint EU --girth 205mm")
      == CommandResult { stdout: expected }
  })
}

const graded_uk = """
  [UK]
  unit = in
  start = size 0 at 8 1/3
  step = 1/3
  toe room = 2/3
  sizes = 1 to 13 by 1/2
  fittings 8 = E: 9; F: 9 1/4; G: 9 1/2
  girth step = 1/4

  """

fn graded_eu() -> Text {
  eu_scale("36 to 48") + "fittings 42 = 8: 24.5; 6: 235 mm; 7: 24\ngirth step = 5 mm\n"
}

fn graded_mm_scale(name: Str, fittings_line: Str) -> Text {
  mm_scale(name, "240 to 280 by 5") + "fittings {fittings_line}\ngirth step = 0.8\n"
}

test "a foot gets the nearest fitting in its size, if it has a girth" with scenarios {
  expected = """
    Foot length: 266.7 mm (10 1/2 in)
    Girth: 243 mm (9 72/127 in)

    Scale  Size   Exact size  Width
    UK     8 1/2  8 1/2       G
    EU     42     42 1/200    8

    """
  with_tool(() => {
    expect run_on([graded_uk, graded_eu()], "foot 266.7mm --girth 243mm")
      == CommandResult { stdout: expected }
    expect run_command("convert 8.5 UK --girth 243mm").stdout.ends_with("42 1/200    8\n")
    expect run_command("foot 266.7mm").stdout.count("none: no girth was given\n") == 2
  })
}

test "each size of a tie may have a tie of fittings" with scenarios {
  expected = """
    Foot length: 270 mm (10 80/127 in)
    Girth: 242.5 mm (9 139/254 in)

    Scale  Size      Exact size  Width
    UK     9         8 113/127   F
    EU     42 (tie)  42 1/2      7 or 8 (tie)
    EU     43 (tie)  42 1/2      6 or 7 (tie)

    """
  with_tool(() => {
    expect run_on([graded_uk, graded_eu()], "foot 270mm --girth 242.5mm")
      == CommandResult { stdout: expected }
  })
}

test "a girth that's out of the fittings' reach is told why" with scenarios {
  scales: List<Text> = [
    graded_mm_scale("Edge", "260 = E: 243; F: 249"),
    graded_mm_scale("Past", "260 = E: 243.1; F: 249.1"),
    graded_mm_scale("Only", "250 = M: 227"),
    graded_mm_scale("Capped", "260 = E: 214.9; G: 234.9"),
    graded_mm_scale("Gap", "260 = E: 234.9; G: 245.1"),
    graded_mm_scale("Tens", "262 = G: 246.6; E: 236.6"),
  ]
  expected = """
    Foot length: 260 mm (10 30/127 in)
    Girth: 240 mm (9 57/127 in)

    Scale   Size  Exact size  Width
    Edge    260   260         E
    Past    260   260         none: the girth is below every width in size 260
    Only    260   260         M
    Capped  260   260         none: the girth is above every width in size 260
    Gap     260   260         none: the girth falls in a gap between widths in size 260
    Tens    260   260         E or G (tie)

    """
  with_tool(() => {
    expect run_on(scales, "foot 260mm --girth 240mm") == CommandResult { stdout: expected }
  })
}

test "a size that has a row goes by it alone, even where it names no width" with scenarios {
  scales: List<Text> = [
    graded_mm_scale("Own", "260 = E: 234; F: 240") + "widths 260 = wide: 238 to 244\n",
    graded_mm_scale("Narrow", "260 = E: 234; F: 240") + "widths 260 = E: 230 to 236\n",
  ]
  expected = """
    Foot length: 262.5 mm (10 85/254 in)
    Girth: 243 mm (9 72/127 in)

    Scale   Size       Exact size  Width
    Own     260 (tie)  262 1/2     wide
    Own     265 (tie)  262 1/2     F
    Narrow  260 (tie)  262 1/2     none: the girth is above every width in size 260
    Narrow  265 (tie)  262 1/2     F

    """
  with_tool(() => {
    expect run_on(scales, "foot 262.5mm --girth 243mm") == CommandResult { stdout: expected }
    expect run_command("foot 262.5mm").stdout.count("none: no girth was given\n") == 4
  })
}

test "fittings without a girth step give no sizes" with scenarios {
  with_tool(() => {
    expect run_on([graded_uk.replace("girth step = 1/4\n", "")], "foot 265mm")
      == refusal(1, "scales.txt:7: UK has no 'girth step' line to go with this one")
  })
}

test "a width is converted by way of its girth, and the last one given counts" with scenarios {
  expected = """
    From: UK 8 1/2, width F
    Foot length: 266.7 mm (10 1/2 in)
    Girth: 238.125 mm (9 3/8 in)

    Scale  Size  Exact size  Width
    EU     42    42 1/200    7

    """
  with_tool(() => {
    widths = each("--width F", "--width G --width F")
    expect run_on([graded_uk, graded_eu()], "convert '8 1/2' UK EU {widths}")
      == CommandResult { stdout: expected }
  })
}

fn uk_with_row(cells: Str) -> List<Text> { ["{graded_uk}widths 9 = {cells}\n", graded_eu()] }

test "a width in a size's rows is converted if it has just one girth" with scenarios {
  expected = """
    From: UK 9, width F
    Foot length: 270 14/15 mm (10 2/3 in)
    Girth: 246 mm (9 87/127 in)

    Scale  Size  Exact size  Width
    EU     43    42 16/25    7

    """
  cells = each("F: 246 mm; G: 250 to 256 mm", "F: 246 to 246 mm\nwidths 9 to 10 = F: 24.6 cm")
  with_tool(() => {
    expect run_on(uk_with_row(cells), "convert 9 UK --width F")
      == CommandResult { stdout: expected }
  })
}

test "a width that's a range, or several girths, doesn't say which foot is meant" with scenarios {
  cells = each("F: 246 mm; G: 250 to 256 mm", "G: 10; G: 11", "G: 10\nwidths 8 to 9 = G: 10 to 11")
  with_tool(() => {
    expect run_on(uk_with_row(cells), "convert 9 UK --width G")
      == refusal(2, "G has more than one girth in UK 9: give the one that you mean with --girth")
  })
}

test "a row's girth of 0 is refused, as it is with --girth" with scenarios {
  with_tool(() => {
    expect run_on(uk_with_row("F: 0"), "convert 9 UK --width F")
      == refusal(2, "the girth of F in UK 9 has to be above 0")
  })
}

test "a label that the size doesn't have is refused, with those that it has" with scenarios {
  with_tool(() => {
    expect run_command("convert 8 UK --width F")
      == refusal(2, "UK 8 has no width 'F', or any other")
    expect run_on(uk_with_row("F: 9; G: 10; F: 11"), "convert 9 UK --width E")
      == refusal(2, "UK 9 has no width 'E'. It has: F; G")
    expect run_command("convert 8 UK --width f")
      == refusal(2, "UK 8 has no width 'f'. It has: E; F; G")
    expect run_command("convert 14 UK --width F") == refusal(2, "UK has no size 14")
  })
}

test "a label is matched as it is in the file, and is safe to print" with scenarios {
  scales = uk_with_row("tr\u{e8}s large: 10; E\u{1b}: 9")
  with_tool(() => {
    expect run_on(scales, "convert 9 UK --width ' tre\u{300}s\u{a0} large'").stdout
      .starts_with("From: UK 9, width tr\u{e8}s large\n")
    expect run_command("convert 9 UK --width E\u{1b}").stdout
      .starts_with("From: UK 9, width E\u{fffd}\n")
    expect not run_command("convert 9 UK --width E").stderr.contains("\u{1b}")
  })
}

test "--width is in the help, and can't go with --girth or foot" with scenarios {
  with_tool(() => {
    expect run_command(each("--help", "convert --help")).stdout.contains("--width LABEL")
    expect run_on([graded_uk, graded_eu()], "convert 8 UK --width F --girth 240mm")
      == refusal(2, "give --width or --girth, but not both")
    expect run_command("foot 26cm --width F") == refusal(2, "--width is only for convert")
  })
}

test "a pair is sized for the right foot if that's longer" with scenarios {
  expected = """
    Left foot: 263 mm (10 45/127 in)
    Right foot: 265 mm (10 55/127 in)
    Sized for: the right foot

    Scale  Size   Exact size  Width
    UK     8 1/2  8 38/127    none: no girth was given
    EU     42     41 3/4      none: no girth was given

    """
  with_tool(() => {
    expect run_on([graded_uk, graded_eu()], "foot 263mm 26.5cm")
      == CommandResult { stdout: expected }
  })
}

test "a pair is sized for the left foot if that's longer, and has one girth" with scenarios {
  expected = """
    Left foot: 272 mm (10 90/127 in)
    Right foot: 270 mm (10 80/127 in)
    Sized for: the left foot
    Girth: 243 mm (9 72/127 in)

    Scale  Size  Exact size  Width
    UK     9     9 16/127    F
    EU     43    42 4/5      7

    """
  with_tool(() => {
    expect run_on([graded_uk, graded_eu()], "foot 272mm 270mm --girth 243mm")
      == CommandResult { stdout: expected }
  })
}

test "a pair is sized for both feet if they're as long, in whatever units" with scenarios {
  expected = """
    Left foot: 266.7 mm (10 1/2 in)
    Right foot: 266.7 mm (10 1/2 in)
    Sized for: both feet

    Scale  Size   Exact size  Width
    UK     8 1/2  8 1/2       none: no girth was given
    EU     42     42 1/200    none: no girth was given

    """
  with_tool(() => {
    expect run_on([graded_uk, graded_eu()], "foot '10 1/2 in' 266.7mm")
      == CommandResult { stdout: expected }
  })
}

test "the longer foot decides a tie" with scenarios {
  expected = """
    Left foot: 264 7/12 mm (10 5/12 in)
    Right foot: 263 mm (10 45/127 in)
    Sized for: the left foot
    Girth: 240 mm (9 57/127 in)

    Scale  Size         Exact size  Width
    UK     8 (tie)      8 1/4       G
    UK     8 1/2 (tie)  8 1/4       F
    EU     42           41 11/16    7

    """
  with_tool(() => {
    expect run_on([graded_uk, graded_eu()], "foot '10 5/12 in' 263mm --girth 240mm")
      == CommandResult { stdout: expected }
  })
}

test "a pair is off a scale if its longer foot is" with scenarios {
  expected = """
    Left foot: 306 mm (12 6/127 in)
    Right foot: 308 mm (12 16/127 in)
    Sized for: the right foot

    Scale  Size                       Exact size  Width
    UK     too long: sizes end at 13  13 48/127   none: no size fits
    EU     48                         48 1/5      none: no girth was given

    """
  with_tool(() => {
    expect run_on([graded_uk, graded_eu()], "foot 306mm 308mm")
      == CommandResult { stdout: expected }
  })
}

test "each length of a pair needs a unit, and has to be above 0, the left first" with scenarios {
  needs_unit = "length has to be a number with mm, cm or in, such as 26.5cm, but it's"
  with_tool(() => {
    expect run_command(each("foot 10 1/2in", "foot 10 0mm"))
      == refusal(2, "the left foot's {needs_unit} '10'")
    expect run_command("foot 265mm 263") == refusal(2, "the right foot's {needs_unit} '263'")
    expect run_command("foot 265mm 0mm") == refusal(2, "the right foot's length has to be above 0")
    expect run_command("foot -1mm 263") == refusal(2, "the left foot's length has to be above 0")
  })
}

test "the second length is in the help" with scenarios {
  with_tool(() => {
    help = run_command(each("--help", "foot --help")).stdout
    expect help.contains("LENGTH [RIGHT]") and help.contains("a length such as 26.5cm")
    expect help.contains("the left foot's length and then the right's")
  })
}

// The UK scale with another line of fittings, which is line 7.
fn uk_with_fittings(cells: Str) -> List<Text> {
  [graded_uk.replace("E: 9; F: 9 1/4; G: 9 1/2", cells)]
}

test "a unit that's written once in a line doesn't leave the rest in inches" with scenarios {
  command = "convert 8 UK UK --girth 236mm"
  with_tool(() => {
    expect run_on(uk_with_fittings("E: 229; F: 235; G: 241 mm"), command) == refusal(
      1,
      "scales.txt:7: a girth with no unit is read as 'in', which makes this line's largest more "
        + "than twice its smallest: write the unit in every cell, as in 'E: 229 mm; F: 235 mm'",
    )
    expect run_on(uk_with_fittings("E: 229 mm; F: 235 mm; G: 241 mm"), command).stdout
      .ends_with("  F\n")
  })
}

fn slash_refusal(line: Int, written: Str) -> CommandResult {
  refusal(
    1,
    "scales.txt:{line}: '{written}' has no whole number before its fraction: write a number as in "
      + "'9 1/4' or '0 1/2', and a row for several sizes as in 'widths 7 to 8'",
  )
}

test "a girth that lost its space isn't taken for another fraction" with scenarios {
  with_tool(() => {
    expect run_on(uk_with_fittings("E: 9; F: 91/4; G: 9 1/2"), "convert 8 UK UK --girth 9.35in")
      == slash_refusal(7, "91/4")
  })
}

test "a row for sizes 7/8 isn't taken for a fraction of a size" with scenarios {
  with_tool(() => {
    expect run_on(["{graded_uk}widths 7/8 = E: 9 1/4\n"], "convert 8 UK UK --girth 9.25in")
      == slash_refusal(9, "7/8")
  })
}

test "labels, other lines and arguments may have a fraction with no whole number" with scenarios {
  scale = graded_uk.cut_text("fittings").0.replace("8 1/3", "25/3") + """
    widths 8 1/2 = E: 5 to 9; F 1/2: 229 to 254 mm
    widths 0 1/2 to 2 = E: 0 to 7 1/4; F: 7½ to 20 in
    widths 9 = E: 0 to 9 in; F: 229 to 999 mm
    """
  expected = """
    From: UK 8 1/2
    Foot length: 266.7 mm (10 1/2 in)
    Girth: 234.95 mm (9 1/4 in)

    Scale  Size   Exact size  Width
    UK     8 1/2  8 1/2       F 1/2

    """
  with_tool(() => {
    expect run_on([scale], "convert 17/2 UK UK --girth 37/4in")
      == CommandResult { stdout: expected }
  })
}

test "a cell with full-width punctuation isn't taken for part of the next label" with scenarios {
  with_tool(() => {
    expect run_on(uk_with_fittings("E: 9; F：9¼； G: 9½"), "convert 8 UK UK --girth 9.18in")
      == refusal(
        1,
        "scales.txt:7: a label can't have the full-width '：' in it: "
          + "use plain punctuation, as in 'E: 230; F: 240'",
      )
  })
}

fn uk_with_sizes(sizes: Str) -> Text { graded_uk.cut_text("sizes").0 + "sizes = {sizes}\n" }

test "a size that starts with -½ isn't taken for an option" with scenarios {
  expected = """
    From: UK -1/2
    Foot length: 190.5 mm (7 1/2 in)

    Scale  Size  Exact size  Width
    UK     -1/2  -1/2        none: this scale has no width table

    """
  with_tool(() => {
    expect run_on([uk_with_sizes("-½ to 13 by ½")], "convert -½ UK UK")
      == CommandResult { stdout: expected }
  })
}

test "a length that starts with -½ is refused as that foot's" with scenarios {
  with_tool(() => {
    expect run_command("foot 26cm -½in") == refusal(2, "the right foot's length has to be above 0")
    expect run_command(each("foot -½in 26cm", "foot 0mm -½in"))
      == refusal(2, "the left foot's length has to be above 0")
  })
}

test "a mistyped option is named, even where a number could stand" with scenarios {
  option = each("-x", "--grith", "--½")
  with_tool(() => {
    ended = run_command(each("foot {option}", "foot 26cm {option}", "convert {option} UK UK"))
    expect ended.exit_code == 2 and ended.stdout == ""
    expect ended.stderr.contains("unknown option") and ended.stderr.contains(option)
  })
}

// Each place where a command has a number, which stands for N, among options of each form.
const number_places = [
  "convert N UK UK",
  "-sscales.txt convert -g240mm N UK UK",
  "convert -- N UK UK",
  "foot Nin --scales scales.txt",
  "foot Nin 26cm",
  "foot 26cm Nin -s missing",
  "foot 26cm Nin --girth=240mm",
  "foot 26cm -g Nin",
  "foot 1mm 2mm Nin",
]

test "a fraction sign gets the same answer as a slash, wherever it is" with scenarios {
  at = each(0..11)
  sign = "½⅓⅔¼¾⅙⅚⅛⅜⅝⅞".char_list()[at]
  twenty_fourths = [12, 8, 16, 6, 18, 4, 20, 3, 9, 15, 21][at]
  with_tool(() => {
    write_file("scales.txt", uk_with_sizes("-11 to 13 by 1/24"))
    for command in number_places {
      for start in ["", "-", "10 ", "-10 "] {
        expect run_command(command.replace("N", "{start.trim()}{sign}"))
          == run_command(command.replace("N", "'{start}{twenty_fourths}/24'"))
      }
    }
  })
}

test "any other argument that starts with -½ is taken as it was typed" with scenarios {
  scales: List<Text> = [mm_scale("-½", "250") + "widths 250 = -½: 230; - ½: 240"]
  with_tool(() => {
    expect run_on(scales, "convert 250 -½ -½ --width -½ -s scales.txt").stdout.ends_with("  -½\n")
    expect run_command("convert --width='- ½' -- 250 -½ -½").stdout.ends_with("  - ½\n")
    expect run_command("foot -½x").stderr.ends_with("but it's '-½x'\n")
    expect run_command("-½") == refusal(2, "unknown option \"-½\" (see --help)")
    expect run_command("foot 26cm -s -½") == refusal(
      2,
      "--scales: for a file whose name looks like an option, write ./NAME (see --help)",
    )
  })
}

test "Turkish names ignore case, and are printed as the file has them" with scenarios {
  scales: List<Text> = [
    uk_with_sizes("1 to 13 by 1/2").replace("UK", "İngiliz"),
    eu_scale("36 to 44").replace("EU", "Kadın"),
  ]
  expected = """
    From: Kadın 40
    Foot length: 253 1/3 mm (9 371/381 in)

    Scale    Size  Exact size  Width
    İngiliz  7     6 117/127   none: this scale has no width table

    """
  with_tool(() => {
    expect run_on(scales, "convert 40 KADIN ingiliz") == CommandResult { stdout: expected }
  })
}

test "labels and keys still tell the Turkish letters apart" with scenarios {
  with_tool(() => {
    expect run_on(uk_with_fittings("ı: 9; I: 9 1/4; İ: 9 1/2"), "convert 8 UK UK --width i")
      == refusal(2, "UK 8 has no width 'i'. It has: ı; I; İ")
    expect run_on([graded_uk.replace("unit", each("UNİT", "unıt"))], "foot 26cm").stderr
      .starts_with("lasts: scales.txt:2: unknown key")
  })
}

// Each word is a way to write its line's letter.
const spellings = [
  "i I ı İ I\u{307} i\u{307}",
  "î Î ı\u{302} İ\u{302}",
  "ị İ\u{323}",
  "z Z",
  "ż Z\u{307}",
]

test "two names are one just when they have the same letters" with scenarios {
  letter = each(spellings)
  name = "N-kN".replace("N", each(letter.words().list()))
  with_tool(() => {
    for other_letter in spellings {
      for spelling in other_letter.words() {
        other = "N-KN".replace("N", spelling)
        found = run_on([mm_scale(name, "250")], "convert 250 {other} {other}")
        both = run_on([mm_scale(name, "250"), mm_scale(other, "250")], "convert 250 {other}")
        if other_letter == letter {
          expect found.stdout.starts_with("From: {name} 250\n")
          expect both == refusal(1, "scales.txt:8: there's already a scale named {other}")
        } else {
          expect found == refusal(2, "there's no scale named '{other}'. The file has: {name}")
          expect both.stdout.starts_with("From: {other} 250\n")
        }
      }
    }
  })
}
