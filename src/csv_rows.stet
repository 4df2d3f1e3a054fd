// Reads CSV that has a header, and a name at the start of each row.
import csv
import ./name { Name }
import ./visible { as_seen }

// Why a table or a sheet is refused.
pub data BadFile { message: Text }

fn problem_at(line: Size, reason: Str) -> BadFile { BadFile { message: "line {line}: {reason}" } }

// `key` is that of its first cell, and `headings` are its others.
pub data Header { line: Size, key: Text, headings: List<Name> }

// `cells` are those after the name, one for each heading once `check_rows` has passed.
pub data Row { line: Size, name: Name, cells: List<Text> }

pub fn Header.problem(self, reason: Str) -> BadFile { problem_at(@line, reason) }
pub fn Row.problem(self, reason: Str) -> BadFile { problem_at(@line, reason) }

// Bars also divide alleles, so they only divide cells if nothing else divides every row alike.
pub fn find_separator(text: Str) -> csv.Separator {
  guess = csv.guess_separator(text)
  if guess != '|' { return guess }
  other = csv.guess_separator(text.replace("|", "/"))
  found = read(text, other, cell => cell) catch _ { return guess }
  (header, rows) = found else return other
  count = header.headings.size
  if count > 0 and rows.all(row => row.cells.size == count) { other } else { guess }
}

// Leaves out rows of empty cells, which spreadsheets often add at the end, and returns none if
// there's no other. `spell` makes each of a row's `cells` from what's written there. It's called
// here, a row at a time, since going down the columns later makes a large table slower to load.
pub fn read(text: Str, separator: csv.Separator, spell: fn(Str) -> Text) -> (Header, List<Row>)? {
  var reader = csv.reader(text, separator), header: Header? = none, rows = List<Row>()
  loop {
    has_row = reader.next() catch e {
      // A line that can't be split never reaches `check_rows`, but may be a second header too.
      if header is some(first) and name_at(text, separator, e.line) is some(name) {
        first.refuse_repeat(e.line, name.key())
      }

      fail problem_at(e.line, "{e.kind.message()}")
    }

    if not has_row { return (try take header, rows) }
    (line, name, written) = (reader.line, Name(reader.row[0]), reader.row[1..])
    if name.seen.is_empty() and written.all(cell => as_seen(cell).is_empty()) { continue }
    if header is none {
      header = Header { line, key: name.key(), headings: written.map(cell => Name(cell)) }
    } else {
      rows.push(Row { line, name, cells: written.map(cell => spell(cell)) })
    }
  }
}

// Reads a line's name as if the line began a file. A file that was joined on may bring a byte order
// mark, which anywhere but at the start makes a stray of a quote after it.
fn name_at(text: Str, separator: csv.Separator, line: Size) -> Name? {
  rest = text.split('\n').list()[line - 1..].join("\n")
  var reader = csv.reader(rest, separator)
  has_row = reader.next() catch _ { false }
  if has_row { Name(reader.row[0]) } else { none }
}

const repeated_header = "the header is repeated"

// A later line that starts as the header does is a second header. It's refused, since the rows
// under it may have their columns in another order.
fn Header.refuse_repeat(self, line: Size, name_key: Str) {
  if name_key == @key { fail problem_at(line, repeated_header) }
}

pub fn check_header(header: Header) {
  var seen = Set<Text>()
  for at, name in header.headings {
    if name.seen.is_empty() { fail header.problem("column {at + 2} has no marker name") }
    if not seen.add(name.key()) { fail header.problem("{name.seen} is listed twice") }
  }
}

// A short row is refused and not padded with blanks, since its cells may have slipped a column.
pub fn check_rows(header: Header, rows: [Row], noun: Str) {
  var seen = Set<Text>()
  for row in rows {
    key = row.name.key()
    if key.is_empty() {
      also = if header.key.is_empty() { ", or {repeated_header}" } else { "" }
      fail row.problem("the {noun} has no name{also}")
    }

    header.refuse_repeat(row.line, key)
    if not seen.add(key) { fail row.problem("{row.name.seen} is listed twice") }
    if row.cells.size != header.headings.size {
      fail row.problem("expected {header.headings.size + 1} cells, but found {row.cells.size + 1}")
    }
  }
}
