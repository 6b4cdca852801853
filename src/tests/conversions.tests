// Converting a size from one scale to others.
import server/scenarios { CommandResult, run_command, write_file }
import ../main { refusal, run_on, with_tool }
import ./samples { eu_with_a_gap, mm_scale }

test "a size is converted to all the other scales" with scenarios {
  expected = """
    From: EU 42
    Foot length: 266 2/3 mm (10 190/381 in)

    Scale       Size    Exact size  Width
    UK          8 1/2   8 63/127    none: this scale has no width table
    US-men      9 1/2   9 63/127    none: this scale has no width table
    US-women    10 1/2  10 63/127   none: this scale has no width table
    Mondopoint  265     266 2/3     none: this scale has no width table
    Example     42      42 1/4      none: no girth was given

    """
  with_tool(() => {
    expect run_command("convert 42 eu") == CommandResult { stdout: expected }
  })
}

test "a conversion to one scale may have a width, or be a tie" with scenarios {
  expected = """
    From: EU 41 1/2
    Foot length: 263 1/3 mm (10 140/381 in)
    Girth: 238 mm (9 47/127 in)

    Scale    Size  Exact size  Width
    Example  42    41 3/4      narrow

    """
  with_tool(() => {
    expect run_command("convert 41½ EU Example -g 238mm") == CommandResult { stdout: expected }
    expect run_command("convert 42 Example EU").stdout.ends_with("""
      EU     41 1/2 (tie)  41 3/4      none: this scale has no width table
      EU     42 (tie)      41 3/4      none: this scale has no width table

      """)
  })
}

test "a conversion needs a scale that's in the file, and a size that it offers" with scenarios {
  names = "UK, US-men, US-women, EU, Mondopoint, Example"
  with_tool(() => {
    expect run_command(each("convert 8 JP", "convert 8 UK JP"))
      == refusal(2, "there's no scale named 'JP'. The file has: {names}")
    expect run_command("convert 13.5 UK") == refusal(2, "UK has no size 13 1/2")
    expect run_command("convert UK 8")
      == refusal(2, "there's no scale named '8'. The file has: {names}")
    expect run_command("convert 8E UK")
      == refusal(2, "the size has to be a number such as 8.5, but it's '8E'")
  })
}

test "a conversion that the file makes meaningless is refused" with scenarios {
  with_tool(() => {
    write_file(
      "mine",
      "[A]\nunit = cm\nstart = size 0 at 0\nstep = 1\ntoe room = 1\nsizes = 1 to 9",
    )
    expect run_command("convert 1 A A -s mine")
      == refusal(1, "A leaves no room for a foot in size 1")
    expect run_command("convert 5 A -s mine") == refusal(1, "there's no other scale to convert to")
  })
}

test "a conversion to a distant tie warns of both sizes, and gives their widths" with scenarios {
  scales: List<Text> = [mm_scale("Mondopoint", "100 to 320 by 5"), eu_with_a_gap()]
  expected = """
    From: Mondopoint 200
    Foot length: 200 mm (7 111/127 in)
    Girth: 205 mm (8 9/127 in)

    Scale  Size                           Exact size  Width
    EU     24 (tie, 53 1/3 mm too small)  32          none: the girth is above every width in size 24
    EU     40 (tie, 53 1/3 mm too big)    32          narrow

    """
  with_tool(() => {
    expect run_on(scales, "convert 200 Mondopoint EU --girth 205mm")
      == CommandResult { stdout: expected }
  })
}
