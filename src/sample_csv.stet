// Reads a sheet of samples from CSV. README.md describes the layout.
import ./csv_rows { BadFile, Header, Row }
import ./name { Name }
import ./reference { Reference }
import ./sample { Label, NamedSample, Sample }
import ./visible { as_seen }

pub fn parse(text: Str, known: Reference) -> List<NamedSample> {
  // The cells stay as they're written, since the report may have to spell a label that way.
  (header, rows) = csv_rows.read(text, csv_rows.find_separator(text), cell => cell)
    else fail BadFile { message: "the sheet is empty" }
  csv_rows.check_header(header)
  columns = read_columns(header, known)
  csv_rows.check_rows(header, rows, "sample")
  if rows.is_empty() { fail header.problem("no samples follow the header") }

  varieties = positions(known.varieties.map(variety => variety.name))
  rows.map(row => NamedSample {
    name: row.name,
    entered: read_sample(row, columns, known, varieties),
  })
}

// Its keys are those of `Name.key`, so that a name is found in any case.
fn positions(names: [Name]) -> Map<Text, Size> {
  var found = Map<Text, Size>()
  for at, name in names { found[name.key()] = at }
  found
}

type Column = label | marker(Size)

fn read_columns(header: Header, known: Reference) -> List<Column> {
  markers = positions(known.markers.map(marker => marker.name))
  var columns = List<Column>()
  for at, heading in header.headings {
    key = heading.key()
    if at == 0 and key == "label" {
      columns.push(:label)
    } else {
      marker =
        markers.get(key) else fail header.problem("{heading.seen} isn't a marker in the table")
      columns.push(:marker(marker))
    }
  }

  columns
}

// A cell is read by the table's scoring alone, so no other sample can change what it means.
fn read_sample(
  row: Row,
  columns: [Column],
  known: Reference,
  varieties: Map<Text, Size>,
) -> Sample {
  var entered = Sample(known.markers)
  for at, cell in row.cells {
    match columns[at] {
      :label => entered.set_label(read_label(Name(cell), varieties))
      :marker(marker) => if known.markers[marker].scoring.read(as_seen(cell)) is some(written) {
        entered.record_written(marker, known.markers[marker].values, written)
      }
    }
  }

  entered
}

fn read_label(name: Name, varieties: Map<Text, Size>) -> Label? {
  if name.seen.is_empty() { return none }
  if varieties.get(name.key()) is some(at) { :listed(at) } else { :unlisted(name) }
}
