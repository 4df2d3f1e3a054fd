// Reads a reference table from CSV. README.md describes the layout.
import unicode
import ./csv_rows { BadFile, Row }
import ./genotype { Scoring }
import ./reference { Amount, Cost, Marker, Reference, Value, Variety }
import ./visible { as_seen }

// Only the first word counts, so "Cost per test" has the costs, and "Costa" is a variety.
fn is_costs(row: Row) -> Bool {
  (word, _) = unicode.split_prefix_where(
    row.name.seen,
    char => unicode.is_letter(char) or unicode.is_digit(char),
  )
  unicode.name_key(word) is "cost" | "costs"
}

pub fn parse(text: Str) -> Reference {
  separator = csv_rows.find_separator(text)
  var (header, rows) = csv_rows.read(text, separator, cell => as_seen(cell))
    else fail BadFile { message: "the table is empty" }
  if header.headings.is_empty() { fail header.problem("the header names no markers") }
  csv_rows.check_header(header)
  csv_rows.check_rows(header, rows, "variety")

  var markers = header.headings.map(name => Marker { name, cost: 1, values: [] })
  if rows.find_where(row => is_costs(row)) is some(at) {
    read_costs(edit markers, rows.remove(at), has_decimal_comma: separator == ';')
  }

  if rows.first_where(row => is_costs(row)) is some(second) {
    fail second.problem("the costs are given twice")
  }

  if rows.is_empty() { fail BadFile { message: "the table has no varieties" } }
  varieties = read_varieties(edit markers, rows)
  Reference { markers, varieties }
}

fn read_costs(edit markers: List<Marker>, row: Row, has_decimal_comma: Bool) {
  for at, cell in row.cells {
    edit marker = markers[at]
    if cell.equals_no_case_ascii("unavailable") {
      marker.cost = none
      continue
    }

    if has_decimal_comma and may_be_thousands(cell) {
      fail row.problem(
        "the cost of {marker.name.seen} is ambiguous: write {cell} as {cell.replace(".", "")} if "
          + "the point marks thousands, or as {cell.replace(".", ",")} if it marks decimals"
      )
    }

    number = if has_decimal_comma { cell.replace(",", ".") } else { cell }
    marker.cost = read_cost(number) else fail row.problem(
      "the cost of {marker.name.seen} must be 0 or more, with up to 4 decimals, or \"unavailable\""
    )
  }
}

// Those who write a decimal comma may write 1200 as 1.200.
fn may_be_thousands(cost: Str) -> Bool {
  (before, some(after)) = cost.cut('.') else return false
  1 <= before.size <= 3
    and before[0] != '0'
    and after.size == 3
    and (before + after).bytes.all(byte => byte.is_digit())
}

fn read_cost(text: Str) -> Cost? { Cost.of(try Amount.read(text)) }

// Also gives each marker the values that its column has, and how they're scored.
fn read_varieties(edit markers: List<Marker>, rows: [Row]) -> List<Variety> {
  var varieties = rows.map(row => Variety { name: row.name, profile: [] })
  for column in 0..markers.size {
    seen = rows.map(row => row.cells[column])
    scoring = Scoring(seen)
    (values, cells) = number_values(seen.map(cell => scoring.read(cell)))
    for at, cell in cells { varieties[at].profile.push(cell) }
    markers[column].values = values
    markers[column].scoring = scoring
  }

  varieties
}

// Returns a column's values, and each of its cells as a position among them.
fn number_values(genotypes: [Text?]) -> (List<Text>, List<Value?>) {
  claim result.1.size == genotypes.size
  claim every at, cell in result.1 {
    if cell is some(value) {
      value < result.0.size and genotypes[at] == result.0[value]
    } else {
      genotypes[at] is none
    }
  }

  // So two cells never differ in number alone.
  claim every a in 0..genotypes.size {
    every b in 0..genotypes.size {
      (result.1[a] == result.1[b]) == (genotypes[a] == genotypes[b])
    }
  }

  values = distinct_values(genotypes)
  var positions = Map<Text, Value>()
  for at, value in values {
    invariant every text, position in positions { position < at and values[position] == text }

    positions[value] = at
  }

  cells = genotypes.map(cell => cell.map(text => positions[text]))
  (values, cells)
}

fn distinct_values(genotypes: [Text?]) -> List<Text> {
  var values = Set.of(genotypes.filter_map(cell => cell)).keys()
  values.sort_by(value => genotype.order(value))
  values
}
