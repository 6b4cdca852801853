// The keys that a scale's lines may have.
import ../sections { Entry }

// A key that has a size starts with its text and goes on to name that size, as "widths 8" does.
pub table Key | text: Str    | has_size: Bool {
  unit        | "unit"       | false
  start       | "start"      | false
  step        | "step"       | false
  toe_room    | "toe room"   | false
  sizes       | "sizes"      | false
  widths      | "widths "    | true
  fittings    | "fittings "  | true
  girth_step  | "girth step" | false
}

pub fn Key.matches(self, entry: Entry) -> Bool {
  if @has_size { entry.key.starts_with(@text) } else { entry.key == @text }
}

// Returns the "8 to 9" of "widths 8 to 9".
pub fn Key.size_in(self, entry: Entry) -> Str { entry.key.trim_prefix(@text) }

// Lists the keys for a message.
pub fn listed() -> Text {
  names = Key.all.map(key => if key.has_size { "{key.text}SIZE" } else { "{key.text}" })
  last = names.size - 1
  "{names[..last].join(", ")} or {names[last]}"
}
