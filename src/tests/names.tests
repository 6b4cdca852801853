// Which spellings of a scale's name count as one, and how a name is printed.
import server/scenarios { CommandResult, run_command, write_file }
import ../main { refusal, run_on, with_tool }
import ./samples { eu_scale, graded_uk, mm_scale, shipped, uk_scale }

// Each word is a way to write its line's letter.
const spellings = [
  "i I ı İ I\u{307} i\u{307}",
  "î Î ı\u{302} İ\u{302}",
  "ị İ\u{323}",
  "z Z",
  "ż Z\u{307}",
]

test "a scale is named in full" with scenarios {
  with_tool(() => {
    expect run_command("convert 8 US").stderr.starts_with("lasts: there's no scale named 'US'.")
  })
}

test "an invisible character makes a name a different one" with scenarios {
  scales: List<Text> = [mm_scale("A\u{200b}", "250"), mm_scale("A", "260")]
  with_tool(() => {
    expect run_on(scales, "convert 250 A\u{200b}").exit_code == 0
    expect run_on(scales, "convert 250 A") == refusal(2, "A has no size 250")
  })
}

test "a control character in the file doesn't reach the terminal" with scenarios {
  with_tool(() => {
    write_file("scales.txt", shipped.replace("UK", "U\u{1b}K"))
    printed = run_command("convert 8 U\u{1b}K U\u{1b}K").stdout
    expect printed.count("U\u{fffd}K") == 2 and not printed.contains("\u{1b}")
  })
}

test "Turkish names ignore case, and are printed as the file has them" with scenarios {
  scales: List<Text> = [
    uk_scale("1 to 13 by 1/2").replace("UK", "İngiliz"),
    eu_scale("36 to 44").replace("EU", "Kadın"),
  ]
  expected = """
    From: Kadın 40
    Foot length: 253 1/3 mm (9 371/381 in)

    Scale    Size  Exact size  Width
    İngiliz  7     6 117/127   none: this scale has no width table

    """
  with_tool(() => {
    expect run_on(scales, "convert 40 KADIN ingiliz") == CommandResult { stdout: expected }
  })
}

test "labels and keys still tell the Turkish letters apart" with scenarios {
  with_tool(() => {
    expect run_on([graded_uk("ı: 9; I: 9 1/4; İ: 9 1/2")], "convert 8 UK UK --width i")
      == refusal(2, "UK 8 has no width 'i'. It has: ı; I; İ")
    expect run_on([graded_uk().replace("unit", each("UNİT", "unıt"))], "foot 26cm").stderr
      .starts_with("lasts: scales.txt:2: unknown key")
  })
}

test "two names are one just when they have the same letters" with scenarios {
  letter = each(spellings)
  name = "N-kN".replace("N", each(letter.words().list()))
  with_tool(() => {
    for other_letter in spellings {
      for spelling in other_letter.words() {
        other = "N-KN".replace("N", spelling)
        found = run_on([mm_scale(name, "250")], "convert 250 {other} {other}")
        both = run_on([mm_scale(name, "250"), mm_scale(other, "250")], "convert 250 {other}")
        if other_letter == letter {
          expect found.stdout.starts_with("From: {name} 250\n")
          expect both == refusal(1, "scales.txt:8: there's already a scale named {other}")
        } else {
          expect found == refusal(2, "there's no scale named '{other}'. The file has: {name}")
          expect both.stdout.starts_with("From: {other} 250\n")
        }
      }
    }
  })
}
