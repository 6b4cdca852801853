// Runs the examples in README.md. Each is an indented block that starts with "$ " and a command.
import server/scenarios { CommandResult, read_file, run_command, write_file }
import ../main { with_tool }

const readme: Str = embed "../../README.md"
const sample_files = embed "../../samples/"

test "every example in README.md runs as it's shown" with scenarios {
  examples = readme.split_text("\n    $ ")[1..].map(rest => {
    lines = rest.lines()
    end = lines[1..].find_where(line => not line.is_empty() and not line.starts_with("    "))
    shown = lines[1..][..end else lines.size - 1].map(line => line.trim_prefix("    "))
    (Text(lines[0]), "{shown.join("\n").trim_end()}\n")
  })

  expect not examples.is_empty()
  with_tool(() => {
    for (name, contents) in sample_files { write_file("samples/{name}", contents) }
    for (command, shown) in examples {
      if command.strip_prefix("cat ") is some(path) {
        expect read_file(path) == shown
      } else {
        expect run_command(command.trim_prefix("out/lasts ")) == CommandResult { stdout: shown }
      }
    }
  })
}
