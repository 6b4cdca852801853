// Splits a file into `[name]` sections of `key = value` lines, without judging what they mean.
import unicode

pub data Mistake { line: Int, message: Text }
pub data Entry { line: Int, key: Text, value: Text }
pub data Section { line: Int, name: Text, entries: List<Entry> = [] }

pub fn mistake(entry: Entry, message: Str) -> Mistake { Mistake { line: entry.line, message } }

// Returns a file's text, or fails at the first line that isn't UTF-8.
pub fn decode(contents: [u8]) -> Str {
  contents.utf8() else {
    index = contents.split('\n').list().find_where(line => line.utf8() is none)
      else panic("lines of UTF-8 join into UTF-8")

    fail Mistake { line: index + 1, message: "this line isn't UTF-8 text: save the file as UTF-8" }
  }
}

// Text that's pasted from a chart often has tabs and no-break spaces, which become plain ones.
pub fn with_plain_spaces(text: Str) -> Text {
  var plain = ""
  for char in text.chars {
    plain.push_char(if char.is_space() { ' ' } else { char })
  }

  plain.words().list().join(" ")
}

// Many editors start a new line at these too, so what follows one may look like a line of its own.
fn has_inner_break(line: Str) -> Bool {
  unicode.trim(line).chars.any(char => char is '\u{b}'..='\r' | '\u{85}' | '\u{2028}' | '\u{2029}')
}

fn content_of(line: Str) -> Text { with_plain_spaces(line.cut('#').0) }

// Counts each section's heading and its entries.
pub spec fn line_count(sections: [Section]) -> Int {
  sections.sum(section => 1 + section.entries.size)
}

pub fn parse(text: Str) -> List<Section> {
  // No line is skipped, unless it's blank or a comment.
  claim if succeeds {
    line_count(result)
      == text.trim_prefix("\u{feff}").lines().count(line => not content_of(line).is_empty())
  }

  var sections = List<Section>()
  lines = text.trim_prefix("\u{feff}").lines()
  for index, written in lines {
    invariant line_count(sections) == lines[..index].count(line => not content_of(line).is_empty())

    line = index + 1
    if has_inner_break(written) {
      fail Mistake { line, message: "this line has an unusual line break in it: retype that break" }
    }

    content = content_of(written)
    if content.is_empty() { continue }

    if content.strip_prefix("[")?.strip_suffix("]") is some(name) {
      if name.is_blank() { fail Mistake { line, message: "a scale needs a name" } }
      sections.push(Section { line, name: name.trim() })
      continue
    }

    (key, some(value)) = content.cut('=')
      else fail Mistake { line, message: "expected '[scale name]' or 'key = value'" }

    edit section = sections.last()
      else fail Mistake { line, message: "expected a '[scale name]' line before this one" }

    section.entries.push(Entry { line, key: unicode.lower(key.trim()), value: value.trim() })
  }

  sections
}
