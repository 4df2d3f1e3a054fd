// The name of a variety, a marker or a sample, or a label.
import unicode
import ./visible { as_seen }

pub type Name {
  pub readonly seen: Text,     // for people, and for matching
  pub readonly written: Text,  // for the report, whose rows are joined to the files by name
}

pub fn Name.new(cell: Str) -> Name { Name { seen: as_seen(cell), written: as_written(cell) } }

// Two names are the same if they look it, in any case.
pub fn Name.key(self) -> Text { unicode.name_key(@seen) }

// The report may be going to a terminal, which a name mustn't send commands to.
fn as_written(cell: Str) -> Text {
  var written = ""
  for char in unicode.trim(cell).replace("\r\n", "\n").chars {
    written.push_char(match char {
      // These are part of Arabic and Hebrew spelling, and turn no more text than a letter does.
      '\u{61c}' | '\u{200e}' | '\u{200f}' => char
      _ if char.is_unsafe_to_print() => if char.is_space() { ' ' } else { '\u{fffd}' }
      else => char
    })
  }

  written
}
