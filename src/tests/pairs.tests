// Sizing a pair of feet.
import server/scenarios { CommandResult, run_command }
import ../main { refusal, run_on, with_tool }
import ./samples { graded_eu, graded_uk, mm_scale }

test "a pair is sized for the right foot if that's longer" with scenarios {
  expected = """
    Left foot: 263 mm (10 45/127 in)
    Right foot: 265 mm (10 55/127 in)
    Sized for: the right foot

    Scale  Size   Exact size  Width
    UK     8 1/2  8 38/127    none: no girth was given
    EU     42     41 3/4      none: no girth was given

    """
  with_tool(() => {
    expect run_on([graded_uk(), graded_eu()], "foot 263mm 26.5cm")
      == CommandResult { stdout: expected }
  })
}

test "a pair is sized for the left foot if that's longer, and has one girth" with scenarios {
  expected = """
    Left foot: 272 mm (10 90/127 in)
    Right foot: 270 mm (10 80/127 in)
    Sized for: the left foot
    Girth: 243 mm (9 72/127 in)

    Scale  Size  Exact size  Width
    UK     9     9 16/127    F
    EU     43    42 4/5      7

    """
  with_tool(() => {
    expect run_on([graded_uk(), graded_eu()], "foot 272mm 270mm --girth 243mm")
      == CommandResult { stdout: expected }
  })
}

test "a pair is sized for both feet if they're as long, in whatever units" with scenarios {
  expected = """
    Left foot: 266.7 mm (10 1/2 in)
    Right foot: 266.7 mm (10 1/2 in)
    Sized for: both feet

    Scale  Size   Exact size  Width
    UK     8 1/2  8 1/2       none: no girth was given
    EU     42     42 1/200    none: no girth was given

    """
  with_tool(() => {
    expect run_on([graded_uk(), graded_eu()], "foot '10 1/2 in' 266.7mm")
      == CommandResult { stdout: expected }
  })
}

test "the longer foot decides a tie" with scenarios {
  expected = """
    Left foot: 264 7/12 mm (10 5/12 in)
    Right foot: 263 mm (10 45/127 in)
    Sized for: the left foot
    Girth: 240 mm (9 57/127 in)

    Scale  Size         Exact size  Width
    UK     8 (tie)      8 1/4       G
    UK     8 1/2 (tie)  8 1/4       F
    EU     42           41 11/16    7

    """
  with_tool(() => {
    expect run_on([graded_uk(), graded_eu()], "foot '10 5/12 in' 263mm --girth 240mm")
      == CommandResult { stdout: expected }
  })
}

test "a pair is off a scale if its longer foot is" with scenarios {
  expected = """
    Left foot: 306 mm (12 6/127 in)
    Right foot: 308 mm (12 16/127 in)
    Sized for: the right foot

    Scale  Size                       Exact size  Width
    UK     too long: sizes end at 13  13 48/127   none: no size fits
    EU     48                         48 1/5      none: no girth was given

    """
  with_tool(() => {
    expect run_on([graded_uk(), graded_eu()], "foot 306mm 308mm")
      == CommandResult { stdout: expected }
  })
}

test "each length of a pair needs a unit, and has to be above 0, the left first" with scenarios {
  needs_unit = "length has to be a number with mm, cm or in, such as 26.5cm, but it's"
  with_tool(() => {
    expect run_command(each("foot 10 1/2in", "foot 10 0mm"))
      == refusal(2, "the left foot's {needs_unit} '10'")
    expect run_command("foot 265mm 263") == refusal(2, "the right foot's {needs_unit} '263'")
    expect run_command("foot 265mm 0mm") == refusal(2, "the right foot's length has to be above 0")
    expect run_command("foot -1mm 263") == refusal(2, "the left foot's length has to be above 0")
  })
}

test "the shorter foot is named in its warning, or where it's well below a scale" with scenarios {
  scales: List<Text> = [
    mm_scale("Tie", "254 to 266 by 6"),
    mm_scale("Five", "256 to 260 by 4"),
    mm_scale("Past", "256.1; 260"),
    mm_scale("Gap", "245; 280"),
    mm_scale("High", "270 to 280"),
  ]
  left_is_shorter = """
    Left foot: 251 mm (9 112/127 in)
    Right foot: 257 mm (10 15/127 in)
    Sized for: the right foot

    Scale  Size                                                     Exact size  Width
    Tie    254 (tie)                                                257         none: this scale has no width table
    Tie    260 (tie, 9 mm too big for the left foot)                257         none: this scale has no width table
    Five   256                                                      257         none: this scale has no width table
    Past   too short: sizes start at 256 1/10 (the left foot)       257         none: no size fits
    Gap    245 (12 mm too small, 6 mm too small for the left foot)  257         none: this scale has no width table
    High   too short: sizes start at 270                            257         none: no size fits

    """
  right_is_shorter = """
    Left foot: 257 mm (10 15/127 in)
    Right foot: 251 mm (9 112/127 in)
    Sized for: the left foot

    Scale  Size                                                      Exact size  Width
    Tie    254 (tie)                                                 257         none: this scale has no width table
    Tie    260 (tie, 9 mm too big for the right foot)                257         none: this scale has no width table
    Five   256                                                       257         none: this scale has no width table
    Past   too short: sizes start at 256 1/10 (the right foot)       257         none: no size fits
    Gap    245 (12 mm too small, 6 mm too small for the right foot)  257         none: this scale has no width table
    High   too short: sizes start at 270                             257         none: no size fits

    """
  with_tool(() => {
    expect run_on(scales, "foot 251mm 257mm") == CommandResult { stdout: left_is_shorter }
    expect run_on(scales, "foot 25.7cm 251mm") == CommandResult { stdout: right_is_shorter }
  })
}
