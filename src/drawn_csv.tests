// The ways that a lab might write its cells and its CSV, which drawn tables and sheets share.
import random { Rng }

pub fn pick<T: Copy>(edit rng: Rng, choices: [T]) -> T { choices[rng.below(choices.size)] }

pub fn in_any_case(edit rng: Rng, word: Str) -> Text {
  pick(edit rng, [Text(word), word.lower_ascii(), word.upper_ascii()])
}

// The minus sign, and then all of Unicode 17's dash punctuation.
pub const dashes = "\u{2212}-\u{58a}\u{5be}\u{1400}\u{1806}\u{2010}\u{2011}\u{2012}\u{2013}\u{2014}"
  + "\u{2015}\u{2e17}\u{2e1a}\u{2e3a}\u{2e3b}\u{2e40}\u{2e5d}\u{301c}\u{3030}\u{30a0}\u{fe31}"
  + "\u{fe32}\u{fe58}\u{fe63}\u{ff0d}\u{10d6e}\u{10ead}"

pub const pluses = "+\u{fe62}\u{ff0b}"

// Other ways to write a character, which look the same in a spreadsheet.
table disguises(char: Char) -> List<Text> {
  ' '  => ["  ", "\u{a0}", "\u{2009}", "\n", " \r\n"]
  '-'  => dashes.char_list().map(dash => "{dash}")
  '+'  => pluses.char_list().map(plus => "{plus}")
  'é'  => ["e\u{301}"]
  'Ö'  => ["O\u{308}"]
  else => ["{char}"]
}

const unseen: List<Text> = [
  "",
  "",
  "",
  "\u{200b}",
  "\u{200c}",
  "\u{feff}",
  "\u{200e}",
  "\u{2060}",
  "\u{ad}",
]

// Writes a cell as it might be if it was pasted from a web page or a paper.
fn disguise(edit rng: Rng, cell: Str) -> Text {
  var text = pick(edit rng, unseen)
  for char in cell.chars {
    text.add(pick(edit rng, disguises(char)))
    text.add(pick(edit rng, unseen))
  }

  text
}

pub fn disguise_some(edit rng: Rng, rows: [List<Text>]) -> List<List<Text>> {
  rows.map(row => row.map(cell => if rng.below(4) == 0 { disguise(edit rng, cell) } else { cell }))
}

fn write_cell(cell: Str, separator: Str) -> Text {
  if cell.contains(separator) or cell.has('\n') { "\"{cell}\"" } else { cell }
}

pub fn write_csv(edit rng: Rng, rows: [List<Text>], separator: Str) -> Text {
  line_end = pick(edit rng, ["\n", "\r\n"])
  lines = rows.map(row => row.map(cell => write_cell(cell, separator)).join(separator))
  endings: List<Text> = ["", line_end, "{line_end}{separator.repeat(rows[0].size - 1)}{line_end}"]
  lines.join(line_end) + pick(edit rng, endings)
}
