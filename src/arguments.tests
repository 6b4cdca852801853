import system { FakeEnv }

with Env = FakeEnv { arguments: ["--help"], trusts_arguments: true }

// Returns the words that declare T's options in its help, such as "-g", "--girth" and "GIRTH".
fn option_words<T: cli.Cli + Owned>() -> List<Text> {
  _ = cli.read<T>("lasts", prints_help: false) catch e {
    lines = e.help.map(line => "{line}").filter(line => line.starts_with("  -"))
    return lines.flat_map(line => {
      line.trim().cut_text("  ").0.replace(",", "").words().map(word => Text(word))
    })
  }

  panic("the arguments ask for help")
}

test "the second reading has just the options, and a flag for each fraction sign" {
  expect option_words<Options>().has("--scales")
  expected = option_words<Options>() + numbers.all_signs().map(sign => "-{sign}")
  expect option_words<SecondReading>().sorted() == expected.sorted()
}
