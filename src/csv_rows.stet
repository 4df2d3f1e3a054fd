// Reads CSV that has a header, and a name at the start of each row.
import csv
import ./name { Name }
import ./visible { as_seen }

// Why a table or a sheet is refused.
pub data BadFile { message: Text }

// `cells` are those after the name, as they look. Those that may be names are in `names` too: all
// of the header's, and any other row's first, which may be a label.
pub data Row { line: Size, name: Name, cells: List<Text>, names: List<Name> }

pub fn Row.problem(self, reason: Str) -> BadFile { BadFile { message: "line {@line}: {reason}" } }

// Bars also divide alleles, so they only divide cells if nothing else divides every row alike.
pub fn find_separator(text: Str) -> csv.Separator {
  guess = csv.guess_separator(text)
  if guess != '|' { return guess }
  other = csv.guess_separator(text.replace("|", "/"))
  rows = read(text, other) catch _ { return guess }
  if rows.all(row => not row.cells.is_empty() and row.cells.size == rows[0].cells.size) {
    other
  } else {
    guess
  }
}

// Leaves out rows of empty cells, which spreadsheets often add at the end.
pub fn read(text: Str, separator: csv.Separator) -> List<Row> {
  var reader = csv.reader(text, separator), rows = List<Row>()
  loop {
    has_row = reader.next() catch e {
      // A joined file may bring a byte order mark, which makes a stray of a quote after it.
      rest = text.split('\n').list()[e.line - 1..].join("\n")
      if rows.first() is some(header) and starts_with_header(rest, separator, header) {
        fail BadFile { message: "line {e.line}: {repeated_header}" }
      }

      fail BadFile { message: "line {e.line}: {e.kind.message()}" }
    }

    if not has_row { return rows }
    (name, written) = (Name(reader.row[0]), reader.row[1..])
    cells = written.map(cell => as_seen(cell))
    if name.seen.is_empty() and cells.all(cell => cell.is_empty()) { continue }
    names = written.first_items(if rows.is_empty() { written.size } else { 1 })
    rows.push(Row { line: reader.line, name, cells, names: names.map(cell => Name(cell)) })
  }
}

const repeated_header = "the header is repeated"

fn starts_with_header(text: Str, separator: csv.Separator, header: Row) -> Bool {
  var reader = csv.reader(text, separator)
  has_row = reader.next() catch _ { false }
  has_row and Name(reader.row[0]).key() == header.name.key()
}

pub fn check_header(header: Row) {
  var seen = Set<Text>()
  for at, name in header.names {
    if name.seen.is_empty() { fail header.problem("column {at + 2} has no marker name") }
    if not seen.add(name.key()) { fail header.problem("{name.seen} is listed twice") }
  }
}

// A short row is refused and not padded with blanks, since its cells may have slipped a column.
// A second header is refused, since the rows under it may have their columns in another order.
pub fn check_rows(header: Row, rows: [Row], noun: Str) {
  (header_key, cell_count) = (header.name.key(), header.cells.size)
  var seen = Set<Text>()
  for row in rows {
    key = row.name.key()
    if key.is_empty() {
      also = if header_key.is_empty() { ", or {repeated_header}" } else { "" }
      fail row.problem("the {noun} has no name{also}")
    }

    if key == header_key { fail row.problem(repeated_header) }
    if not seen.add(key) { fail row.problem("{row.name.seen} is listed twice") }
    if row.cells.size != cell_count {
      fail row.problem("expected {cell_count + 1} cells, but found {row.cells.size + 1}")
    }
  }
}
