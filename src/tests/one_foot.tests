// What one foot gets: its size, at the ends of a scale and in its gaps, and its width from rows.
import server/scenarios { CommandResult, run_command }
import ../main { run_on, with_tool }
import ./samples { eu_scale, eu_with_a_gap, mm_scale }

test "a foot is sized on every scale" with scenarios {
  expected = """
    Foot length: 265 mm (10 55/127 in)
    Girth: 242 mm (9 67/127 in)

    Scale       Size          Exact size  Width
    UK          8 1/2         8 38/127    none: this scale has no width table
    US-men      9 1/2         9 38/127    none: this scale has no width table
    US-women    10 1/2        10 38/127   none: this scale has no width table
    EU          41 1/2 (tie)  41 3/4      none: this scale has no width table
    EU          42 (tie)      41 3/4      none: this scale has no width table
    Mondopoint  265           265         none: this scale has no width table
    Example     42            42          medium

    """
  with_tool(() => {
    expect run_command("foot 26.5cm --girth 242mm") == CommandResult { stdout: expected }
    expect run_command("-g 24.2cm foot '10 55/127 in'") == CommandResult { stdout: expected }
    expect run_command("foot 265mm").stdout.ends_with("42          none: no girth was given\n")
  })
}

test "a wide interval doesn't stretch a scale" with scenarios {
  expected = """
    Foot length: 300 mm (11 103/127 in)

    Scale  Size                       Exact size  Width
    EU     too long: sizes end at 30  47          none: no size fits

    """
  with_tool(() => {
    expect run_on([eu_scale("30 by 100")], "foot 300mm") == CommandResult { stdout: expected }
  })
}

test "an end reaches halfway to its neighbor, however the sizes are written" with scenarios {
  scales: List<Text> = [
    mm_scale("Range", "240 to 260 by 5"),
    mm_scale("List", "240; 245; 250; 255; 260"),
    mm_scale("Mixed", "245 to 255 by 10; 240 to 260 by 10; 260"),
  ]
  reached = """
    Foot length: 262.5 mm (10 85/254 in)

    Scale  Size  Exact size  Width
    Range  260   262 1/2     none: this scale has no width table
    List   260   262 1/2     none: this scale has no width table
    Mixed  260   262 1/2     none: this scale has no width table

    """
  missed = """
    Foot length: 237.4 mm (9 44/127 in)

    Scale  Size                           Exact size  Width
    Range  too short: sizes start at 240  237 2/5     none: no size fits
    List   too short: sizes start at 240  237 2/5     none: no size fits
    Mixed  too short: sizes start at 240  237 2/5     none: no size fits

    """
  with_tool(() => {
    expect run_on(scales, "foot 262.5mm") == CommandResult { stdout: reached }
    expect run_on(scales, "foot 237.4mm") == CommandResult { stdout: missed }
  })
}

test "an only size reaches 5 mm, and no end reaches further" with scenarios {
  scales: List<Text> = [
    mm_scale("Only", "250"),
    mm_scale("Shorter", "249.9"),
    mm_scale("Sparse", "260; 300"),
    mm_scale("Longer", "260.1 to 300.1 by 40"),
  ]
  expected = """
    Foot length: 255 mm (10 5/127 in)

    Scale    Size                                Exact size  Width
    Only     250                                 255         none: this scale has no width table
    Shorter  too long: sizes end at 249 9/10     255         none: no size fits
    Sparse   260                                 255         none: this scale has no width table
    Longer   too short: sizes start at 260 1/10  255         none: no size fits

    """
  with_tool(() => {
    expect run_on(scales, "foot 255mm") == CommandResult { stdout: expected }
  })
}

test "a foot in a wide gap is told how far its size is from it" with scenarios {
  expected = """
    Foot length: 190 mm (7 61/127 in)

    Scale  Size                      Exact size  Width
    EU     24 (43 1/3 mm too small)  30 1/2      none: no girth was given

    """
  with_tool(() => {
    expect run_on([eu_with_a_gap()], "foot 190mm") == CommandResult { stdout: expected }
  })
}

test "a size that's just 5 mm from the foot has no warning" with scenarios {
  scales: List<Text> = [
    mm_scale("Five", "250; 280"),
    mm_scale("Over", "230; 260.1"),
    mm_scale("Tens", "240 to 270 by 10"),
  ]
  expected = """
    Foot length: 255 mm (10 5/127 in)

    Scale  Size                       Exact size  Width
    Five   250                        255         none: this scale has no width table
    Over   260 1/10 (5.1 mm too big)  255         none: this scale has no width table
    Tens   250 (tie)                  255         none: this scale has no width table
    Tens   260 (tie)                  255         none: this scale has no width table

    """
  with_tool(() => {
    expect run_on(scales, "foot 255mm") == CommandResult { stdout: expected }
  })
}

test "rows that name no width say why, and the last girth given counts" with scenarios {
  sizes = "250 to 270 by 5"
  scales: List<Text> = [
    mm_scale("Shared", sizes) + "widths 260 = E: 234 to 240; F: 240 to 246  # one end in common\n",
    mm_scale("Between", sizes) + "widths 260 = E: 234 to 239; F: 241 to 246\n",
    mm_scale("Below", sizes) + "widths 260 = F: 240.1\n",
    mm_scale("Other", sizes) + "Widths 255 = F: 238 to 244\n",
  ]
  expected = """
    Foot length: 260 mm (10 30/127 in)
    Girth: 240 mm (9 57/127 in)

    Scale    Size  Exact size  Width
    Shared   260   260         none: the table gives E and F for this girth
    Between  260   260         none: the girth falls in a gap between widths in size 260
    Below    260   260         none: the girth is below every width in size 260
    Other    260   260         none: the table has no row for size 260

    """
  with_tool(() => {
    expect run_on([scales.join("\n").replace("\n", "\r\n")], "-g 235mm foot 26cm --girth 24cm")
      == CommandResult { stdout: expected }
  })
}
