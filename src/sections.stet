// Splits a file into `[name]` sections of `key = value` lines, without judging what they mean.
import unicode

pub data Mistake { line: Int, message: Text }
pub data Entry { line: Int, key: Text, value: Text }
pub data Section { line: Int, name: Text, entries: List<Entry> = [] }

// Text that's pasted from a chart often has tabs and no-break spaces, which become plain ones.
pub fn with_plain_spaces(text: Str) -> Text {
  var plain = ""
  for char in text.chars {
    plain.push_char(if char.is_space() { ' ' } else { char })
  }

  plain.words().list().join(" ")
}

// Many editors start a new line at these too, so what follows one may look like a line of its own.
fn has_inner_break(line: Str) -> Bool {
  unicode.trim(line).chars.any(char => char is '\u{b}'..='\r' | '\u{85}' | '\u{2028}' | '\u{2029}')
}

pub fn parse(text: Str) -> List<Section> {
  var sections = List<Section>()
  for index, written in text.trim_prefix("\u{feff}").lines() {
    line = index + 1
    if has_inner_break(written) {
      fail Mistake { line, message: "this line has an unusual line break in it: retype that break" }
    }

    content = with_plain_spaces(written.cut('#').0)
    if content.is_empty() { continue }

    if content.strip_prefix("[")?.strip_suffix("]") is some(name) {
      if name.is_blank() { fail Mistake { line, message: "a scale needs a name" } }
      sections.push(Section { line, name: name.trim() })
      continue
    }

    (key, some(value)) = content.cut('=')
      else fail Mistake { line, message: "expected '[scale name]' or 'key = value'" }

    edit section = sections.last()
      else fail Mistake { line, message: "expected a '[scale name]' line before this one" }

    section.entries.push(Entry { line, key: unicode.lower(key.trim()), value: value.trim() })
  }

  sections
}
