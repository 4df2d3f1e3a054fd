// Reads text as a person sees it, since what's pasted into a table brings more than that along.
import unicode

// Returns one spelling for texts that look the same. It has no invisible characters, no spaces at
// its ends and single ones inside, plain dashes, and accents that are joined to their letters.
pub fn as_seen(text: Str) -> Text {
  // Nearly all of a large table's cells are like this.
  if text.bytes.all(byte => byte is '!'..='~') { return text }

  var shown = ""
  for char in text.chars {
    if not unicode.is_default_ignorable(char) {
      shown.push_char(if is_dash(char) { '-' } else { char })
    }
  }

  unicode.nfc(unicode.words(shown).join(" "))
}

// The typeset hyphens and dashes, and the minus sign.
fn is_dash(char: Char) -> Bool { char is '\u{2010}'..='\u{2015}' | '\u{2212}' }

test "what can be seen is kept" {
  text = each("", "A/G", "Öland 2", "R r", "コシヒカリー", "m²")
  expect as_seen(text) == text
}
