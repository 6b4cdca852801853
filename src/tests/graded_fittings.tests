// The fitting that a girth gets.
import server/scenarios { CommandResult, run_command }
import ../main { run_on, with_tool }
import ./samples { graded_eu, graded_mm_scale, graded_uk }

test "a foot gets the nearest fitting in its size, if it has a girth" with scenarios {
  expected = """
    Foot length: 266.7 mm (10 1/2 in)
    Girth: 243 mm (9 72/127 in)

    Scale  Size   Exact size  Width
    UK     8 1/2  8 1/2       G
    EU     42     42 1/200    8

    """
  with_tool(() => {
    expect run_on([graded_uk(), graded_eu()], "foot 266.7mm --girth 243mm")
      == CommandResult { stdout: expected }
    expect run_command("convert 8.5 UK --girth 243mm").stdout.ends_with("42 1/200    8\n")
    expect run_command("foot 266.7mm").stdout.count("none: no girth was given\n") == 2
  })
}

test "each size of a tie may have a tie of fittings" with scenarios {
  expected = """
    Foot length: 270 mm (10 80/127 in)
    Girth: 242.5 mm (9 139/254 in)

    Scale  Size      Exact size  Width
    UK     9         8 113/127   F
    EU     42 (tie)  42 1/2      7 or 8 (tie)
    EU     43 (tie)  42 1/2      6 or 7 (tie)

    """
  with_tool(() => {
    expect run_on([graded_uk(), graded_eu()], "foot 270mm --girth 242.5mm")
      == CommandResult { stdout: expected }
  })
}

test "a girth that's out of the fittings' reach is told why" with scenarios {
  scales: List<Text> = [
    graded_mm_scale("Edge", "260 = E: 243; F: 249"),
    graded_mm_scale("Past", "260 = E: 243.1; F: 249.1"),
    graded_mm_scale("Only", "250 = M: 227"),
    graded_mm_scale("Capped", "260 = E: 214.9; G: 234.9"),
    graded_mm_scale("Gap", "260 = E: 234.9; G: 245.1"),
    graded_mm_scale("Tens", "262 = G: 246.6; E: 236.6"),
  ]
  expected = """
    Foot length: 260 mm (10 30/127 in)
    Girth: 240 mm (9 57/127 in)

    Scale   Size  Exact size  Width
    Edge    260   260         E
    Past    260   260         none: the girth is below every width in size 260
    Only    260   260         M
    Capped  260   260         none: the girth is above every width in size 260
    Gap     260   260         none: the girth falls in a gap between widths in size 260
    Tens    260   260         E or G (tie)

    """
  with_tool(() => {
    expect run_on(scales, "foot 260mm --girth 240mm") == CommandResult { stdout: expected }
  })
}

test "a size that has a row goes by it alone, even where it names no width" with scenarios {
  scales: List<Text> = [
    graded_mm_scale("Own", "260 = E: 234; F: 240") + "widths 260 = wide: 238 to 244\n",
    graded_mm_scale("Narrow", "260 = E: 234; F: 240") + "widths 260 = E: 230 to 236\n",
  ]
  expected = """
    Foot length: 262.5 mm (10 85/254 in)
    Girth: 243 mm (9 72/127 in)

    Scale   Size       Exact size  Width
    Own     260 (tie)  262 1/2     wide
    Own     265 (tie)  262 1/2     F
    Narrow  260 (tie)  262 1/2     none: the girth is above every width in size 260
    Narrow  265 (tie)  262 1/2     F

    """
  with_tool(() => {
    expect run_on(scales, "foot 262.5mm --girth 243mm") == CommandResult { stdout: expected }
    expect run_command("foot 262.5mm").stdout.count("none: no girth was given\n") == 4
  })
}
