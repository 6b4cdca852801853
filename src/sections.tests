test "comments, blank lines, odd spaces and a byte-order mark are ignored" {
  text = "\u{feff}# Sizes\r\n\r\n[ US  men ]\r\n\tToe Room=1\u{a0}1/3  # of a size\r\n[EU]"
  entry = Entry { line: 4, key: "toe room", value: "1 1/3" }
  expect parse(text)
    == [Section { line: 3, name: "US men", entries: [entry] }, Section { line: 5, name: "EU" }]
}

expect parse("\nunit = mm") fails Mistake { line: 2, .. }
expect parse(each("[UK]\nunit mm", "[UK]\n[EU", "[UK]\n[ ]")) fails Mistake { line: 2, .. }

test "a line can't hide behind a line break of another kind" {
  line_break = each("\r", "\u{b}", "\u{c}", "\u{85}", "\u{2028}", "\u{2029}")
  expect parse("[UK]\n{each("# Note", "step = 1")}{line_break}widths 8 = E: 9") fails Mistake {
    line: 2,
    ..,
  }

  // At either end of a line, it hides nothing.
  expect parse("{line_break}[UK] # Note {line_break} \n") == [Section { line: 1, name: "UK" }]
}

test "the first line that isn't UTF-8 is pointed out" (before: Text, after: List<u8>) {
  expect decode(before) == before

  // This is "½" as some Windows programs save it.
  damaged = concat(["[UK]\n", before, [u8(0xbd)], after])
  _ = decode(damaged) catch e {
    expect e.line == before.count("\n") + 2
    return
  }

  panic("the damaged text was accepted")
}
