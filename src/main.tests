// These tests run the real main on a simulated machine, with the scales that come with it.
import server/scenarios { CommandResult, run_command, write_file }

const shipped: Str = embed "../scales.txt"

fn with_tool(scene: fn()) {
  scenarios.run(main, autostart: false, files: [("scales.txt", shipped)], scene)
}

fn refusal(exit_code: Int, message: Str) -> CommandResult {
  CommandResult { exit_code, stderr: "lasts: {message}\n" }
}

test "a foot is sized on every scale" with scenarios {
  expected = """
    Foot length: 265 mm (10 55/127 in)
    Girth: 242 mm (9 67/127 in)

    Scale       Size          Exact size  Width
    UK          8 1/2         8 38/127    none: this scale has no width table
    US-men      9 1/2         9 38/127    none: this scale has no width table
    US-women    10 1/2        10 38/127   none: this scale has no width table
    EU          41 1/2 (tie)  41 3/4      none: this scale has no width table
    EU          42 (tie)      41 3/4      none: this scale has no width table
    Mondopoint  265           265         none: this scale has no width table
    Example     42            42          medium

    """
  with_tool(() => {
    expect run_command("foot 26.5cm --girth 242mm") == CommandResult { stdout: expected }
    expect run_command("-g 24.2cm foot '10 55/127 in'") == CommandResult { stdout: expected }
    expect run_command("foot 265mm").stdout.ends_with("42          none: no girth was given\n")
  })
}

test "a measurement needs a unit, and has to be above 0" with scenarios {
  with_tool(() => {
    expect run_command("foot 26") == refusal(
      2,
      "the length has to be a number with mm, cm or in, such as 26.5cm, but it's '26'",
    )
    expect run_command("foot 0mm") == refusal(2, "the length has to be above 0")
    expect run_command("foot 26cm --girth -1in") == refusal(2, "the girth has to be above 0")
  })
}

test "a file of scales that can't be used gives no sizes" with scenarios {
  with_tool(() => {
    expect run_command("foot 26cm -s mine")
      == refusal(1, "mine: no such file or folder (name your file of scales with --scales)")
    write_file("mine", "# Nothing yet\n")
    expect run_command("foot 26cm -s mine") == refusal(1, "mine: there are no scales in this file")
    write_file("mine", shipped.replace("unit = cm", "unit = m"))
    expect run_command("foot 26cm -s mine")
      == refusal(1, "mine:29: the unit has to be mm, cm or in")
  })
}

test "a size is converted to all the other scales" with scenarios {
  expected = """
    From: EU 42
    Foot length: 266 2/3 mm (10 190/381 in)

    Scale       Size    Exact size  Width
    UK          8 1/2   8 63/127    none: this scale has no width table
    US-men      9 1/2   9 63/127    none: this scale has no width table
    US-women    10 1/2  10 63/127   none: this scale has no width table
    Mondopoint  265     266 2/3     none: this scale has no width table
    Example     42      42 1/4      none: no girth was given

    """
  with_tool(() => {
    expect run_command("convert 42 eu") == CommandResult { stdout: expected }
  })
}

test "a conversion to one scale may have a width, or be a tie" with scenarios {
  expected = """
    From: EU 41 1/2
    Foot length: 263 1/3 mm (10 140/381 in)
    Girth: 238 mm (9 47/127 in)

    Scale    Size  Exact size  Width
    Example  42    41 3/4      narrow

    """
  with_tool(() => {
    expect run_command("convert 41½ EU Example -g 238mm") == CommandResult { stdout: expected }
    expect run_command("convert 42 Example EU").stdout.ends_with("""
      EU     41 1/2 (tie)  41 3/4      none: this scale has no width table
      EU     42 (tie)      41 3/4      none: this scale has no width table

      """)
  })
}

test "a conversion needs a scale that's in the file, and a size that it offers" with scenarios {
  names = "UK, US-men, US-women, EU, Mondopoint, Example"
  with_tool(() => {
    expect run_command(each("convert 8 JP", "convert 8 UK JP"))
      == refusal(2, "there's no scale named 'JP'. The file has: {names}")
    expect run_command("convert 13.5 UK") == refusal(2, "UK has no size 13 1/2")
    expect run_command("convert UK 8")
      == refusal(2, "there's no scale named '8'. The file has: {names}")
    expect run_command("convert 8E UK")
      == refusal(2, "the size has to be a number such as 8.5, but it's '8E'")
  })
}

test "a conversion that the file makes meaningless is refused" with scenarios {
  with_tool(() => {
    write_file(
      "mine",
      "[A]\nunit = cm\nstart = size 0 at 0\nstep = 1\ntoe room = 1\nsizes = 1 to 9",
    )
    expect run_command("convert 1 A A -s mine")
      == refusal(1, "A leaves no room for a foot in size 1")
    expect run_command("convert 5 A -s mine") == refusal(1, "there's no other scale to convert to")
  })
}
