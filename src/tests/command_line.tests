// Reading the command line: its help, its measurements, and numbers that look like options.
import server/scenarios { CommandResult, run_command, write_file }
import ../main { refusal, run_on, with_tool }
import ./samples { graded_uk, mm_scale, shipped, uk_scale }

// Each place where a command has a number, which stands for N, among options of each form.
const number_places = [
  "convert N UK UK",
  "-sscales.txt convert -g240mm N UK UK",
  "convert -- N UK UK",
  "foot Nin --scales scales.txt",
  "foot Nin 26cm",
  "foot 26cm Nin -s missing",
  "foot 26cm Nin --girth=240mm",
  "foot 26cm -g Nin",
  "foot 1mm 2mm Nin",
]

test "a command line that's incomplete or unknown gives no sizes" with scenarios {
  with_tool(() => {
    ended = run_command(
      each(
        "",
        "foot",
        "convert 8",
        "foot 263mm 264mm 265mm",
        "foot 1mm 2mm 3mm 4mm",
        "foot 26cm --width E",
        "foot 26cm 24cm --width E",
      )
    )
    expect ended.exit_code == 2 and ended.stdout == ""
  })
}

test "a mistyped option is named, even where a number could stand" with scenarios {
  option = each("-x", "--grith", "--½")
  with_tool(() => {
    ended = run_command(each("foot {option}", "foot 26cm {option}", "convert {option} UK UK"))
    expect ended.exit_code == 2 and ended.stdout == ""
    expect ended.stderr.contains("unknown option") and ended.stderr.contains(option)
  })
}

test "the second length is in the help" with scenarios {
  with_tool(() => {
    help = run_command(each("--help", "foot --help")).stdout
    expect help.contains("LENGTH [RIGHT]") and help.contains("a length such as 26.5cm")
    expect help.contains("the left foot's length and then the right's")
  })
}

test "a measurement needs a unit, and has to be above 0" with scenarios {
  with_tool(() => {
    expect run_command("foot 26") == refusal(
      2,
      "the length has to be a number with mm, cm or in, such as 26.5cm, but it's '26'",
    )
    expect run_command("foot 0mm") == refusal(2, "the length has to be above 0")
    expect run_command("foot 26cm --girth -1in") == refusal(2, "the girth has to be above 0")
  })
}

test "arguments may be pasted with no-break spaces" with scenarios {
  with_tool(() => {
    write_file("scales.txt", shipped.replace("US-men", "US men"))
    plain = run_command("convert '8 1/2' 'US men' -g '9 1/2 in'")
    expect plain.stdout.starts_with("From: US men 8 1/2\n")
    expect run_command("convert '8\u{a0}1/2' 'US\u{a0}men' -g '9\u{a0}1/2\u{a0}in'") == plain
  })
}

test "a size that starts with -½ isn't taken for an option" with scenarios {
  expected = """
    From: UK -1/2
    Foot length: 190.5 mm (7 1/2 in)

    Scale  Size  Exact size  Width
    UK     -1/2  -1/2        none: this scale has no width table

    """
  with_tool(() => {
    expect run_on([uk_scale("-½ to 13 by ½")], "convert -½ UK UK")
      == CommandResult { stdout: expected }
  })
}

test "a length that starts with -½ is refused as that foot's" with scenarios {
  with_tool(() => {
    expect run_command("foot 26cm -½in") == refusal(2, "the right foot's length has to be above 0")
    expect run_command(each("foot -½in 26cm", "foot 0mm -½in"))
      == refusal(2, "the left foot's length has to be above 0")
  })
}

test "a fraction sign gets the same answer as a slash, wherever it is" with scenarios {
  at = each(0..11)
  sign = "½⅓⅔¼¾⅙⅚⅛⅜⅝⅞".char_list()[at]
  twenty_fourths = [12, 8, 16, 6, 18, 4, 20, 3, 9, 15, 21][at]
  with_tool(() => {
    write_file("scales.txt", uk_scale("-11 to 13 by 1/24"))
    for command in number_places {
      for start in ["", "-", "10 ", "-10 "] {
        expect run_command(command.replace("N", "{start.trim()}{sign}"))
          == run_command(command.replace("N", "'{start}{twenty_fourths}/24'"))
      }
    }
  })
}

test "any other argument that starts with -½ is taken as it was typed" with scenarios {
  scales: List<Text> = [mm_scale("-½", "250") + "widths 250 = -½: 230; - ½: 240"]
  with_tool(() => {
    expect run_on(scales, "convert 250 -½ -½ --width -½ -s scales.txt").stdout.ends_with("  -½\n")
    expect run_command("convert --width='- ½' -- 250 -½ -½").stdout.ends_with("  - ½\n")
    expect run_command("foot -½x").stderr.ends_with("but it's '-½x'\n")
    expect run_command("-½") == refusal(2, "unknown option \"-½\" (see --help)")
    expect run_command("foot 26cm -s -½") == refusal(
      2,
      "--scales: for a file whose name looks like an option, write ./NAME (see --help)",
    )
  })
}

test "a number that starts with a minus and a sign may go with --scales" with scenarios {
  scale = graded_uk().replace("1 to 13 by 1/2", "-½ to 13 by ½")
  expected = """
    From: UK -1/2, width F
    Foot length: 190.5 mm (7 1/2 in)
    Girth: 180.975 mm (7 1/8 in)

    Scale  Size  Exact size  Width
    UK     -1/2  -1/2        F

    """
  with_tool(() => {
    write_file("charts/mine.txt", scale)
    write_file("mine.txt", scale)
    expect run_command("convert -½ UK UK --width F --scales charts/mine.txt")
      == CommandResult { stdout: expected }
    expect run_command("foot 26cm -¾in --scales mine.txt")
      == refusal(2, "the right foot's length has to be above 0")
    expect run_command("convert 8 UK UK --width f --scales mine.txt")
      == refusal(2, "UK 8 has no width 'f'. It has: E; F; G")
  })
}

test "the options are judged first, then the file, and then the operands" with scenarios {
  scales: List<Text> = [mm_scale("Kadın", "250 to 270 by 5"), mm_scale("KADIN", "250 to 270 by 5")]
  with_tool(() => {
    expect run_on(scales, "foot 26 -g 24 --width F") == refusal(2, "--width is only for convert")
    expect run_command("convert 8E JP -g 24 --width F")
      == refusal(2, "give --width or --girth, but not both")
    expect run_command("foot -1mm -g 0mm -s -") == refusal(2, "the girth has to be above 0")
    expect run_command(each("foot 26", "foot -½in", "foot 26 0mm -s scales.txt", "convert 8E JP"))
      == refusal(1, "scales.txt:8: there's already a scale named KADIN")
  })
}

test "with --scales, feet with a minus are judged ahead of the file" with scenarios {
  with_tool(() => {
    expect run_command("foot {each("-1mm", "-½in")} -s missing")
      == refusal(2, "the length has to be above 0")
    expect run_command("foot 0mm -½in -s missing")
      == refusal(2, "the left foot's length has to be above 0")
  })
}
