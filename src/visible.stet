// Reads text as a person sees it, since what's pasted into a table brings more than that along.
import unicode

// Returns one spelling for texts that look the same. It has no invisible characters, no spaces at
// its ends and single ones inside, plain signs, and accents that are joined to their letters.
pub fn as_seen(text: Str) -> Text {
  // Nearly all of a large table's cells are like this.
  if text.bytes.all(byte => byte is '!'..='~') { return text }

  var shown = ""
  for char in text.chars {
    if not unicode.is_default_ignorable(char) { shown.push_char(plain_sign(char)) }
  }

  unicode.nfc(unicode.words(shown).join(" "))
}

fn plain_sign(char: Char) -> Char {
  match char {
    '\u{fe62}' | '\u{ff0b}' => '+'  // the small and the wide plus
    '\u{2212}' => '-'               // the minus sign, which Unicode classes as a symbol
    _ if unicode.category(char) is :dash_punctuation => '-'
    else => char
  }
}
