test "comments, blank lines, odd spaces and a byte-order mark are ignored" {
  text = "\u{feff}# Sizes\r\n\r\n[ US  men ]\r\n\tToe Room=1\u{a0}1/3  # of a size\r\n[EU]"
  entry = Entry { line: 4, key: "toe room", value: "1 1/3" }
  expect parse(text)
    == [Section { line: 3, name: "US men", entries: [entry] }, Section { line: 5, name: "EU" }]
}

expect parse("\nunit = mm") fails Mistake { line: 2, .. }
expect parse(each("[UK]\nunit mm", "[UK]\n[EU", "[UK]\n[ ]")) fails Mistake { line: 2, .. }
