// Draws a reference table, and writes it as CSV in one of the ways that a lab might.
import random { Rng }
import ./drawn_csv { disguise_some, in_any_case, pick, write_csv }

// A cost is in tenths. `values` are those that the column has, in the order that they're offered.
pub data DrawnMarker {
  name: Text,
  tenths: Int?,
  values: List<Text>,
  kind: Kind,
  cells: List<Written>,
}

pub data DrawnVariety { name: Text, cells: List<Text?> }

// `text` is the file, and the rest is what it means. `spellings` has each name as it is there.
pub data DrawnTable {
  text: Text,
  markers: List<DrawnMarker>,
  varieties: List<DrawnVariety>,
  spellings: Map<Text, Text>,
}

// Each kind of marker has three values. Their spellings are between bars, with the plain one first.
// Any slash may be written as another divider.
pub data Kind { values: List<Text>, is_bases: Bool = false }

const kinds: List<Kind> = [
  Kind { values: ["A|A/A| A |AA", "A/G|G/A|G / A|AG|GA", "G|G/G|GG"], is_bases: true },
  Kind { values: ["ATG|ATG/ATG", "C/GTA|GTA/C", "GTA"], is_bases: true },
  Kind { values: ["98|98/98|98.0", "104|104/104|104.00/104", "104/110|110/104|110.0/104/110"] },
  Kind { values: ["-90|-90.0", "0|0/0|0.0", "0/9|9/0|9.0/0.000"] },
  Kind { values: ["9|9.0", "9.3", "9.30"] },
  Kind { values: ["R|R/R", "R/r|r/R", "r|r/r"] },
  Kind { values: ["N|N/N", "N/Y|Y/N", "NN"] },
  Kind { values: ["+|+/+", "+/-|-/+", "-|-/-"] },
  Kind { values: ["doré", "pale red", "red-brown"] },
]

const blank_words: List<Text> = [
  "", " ", "?", ".", "--", "---", "NA", "NaN", "-9", "-9.0", "NoCall", "No Call",
]

const unknown_bases: List<Text> = ["N", "NN", "AN", "NG", "ANT"]
const names: List<Text> = ["Ash", "Red, late", "Öland", "Costa", "NA", "Elm; dwarf", "174", "Yew"]

// A cell as it's written, and its value.
pub data Written { spelling: Text, value: Text? }

fn with_any_divider(edit rng: Rng, genotype: Str) -> Text {
  genotype.replace("/", pick(edit rng, ["/", "|", ":"]))
}

// A blank may stand for the whole genotype, or for either or both of its alleles.
fn draw_blank(edit rng: Rng, is_among_bases: Bool) -> Text {
  blank = if is_among_bases and rng.below(2) == 0 {
    pick(edit rng, unknown_bases)
  } else {
    in_any_case(edit rng, pick(edit rng, blank_words))
  }

  allele = pick(edit rng, ["G", "98"])
  match rng.below(8) {
    0 => with_any_divider(edit rng, "{blank}/{allele}")
    1 => with_any_divider(edit rng, "{allele}/{blank}")
    2 => with_any_divider(edit rng, "{blank}/{blank}")
    3 => in_any_case(edit rng, pick(edit rng, ["N/A", "#N/A"]))
    else => blank
  }
}

// Some columns are mostly blank or have one value, so that ties and look-alikes are common.
fn draw_column(edit rng: Rng, kind: Kind, size: Size) -> List<Written> {
  blank_percent = pick(edit rng, [0, 20, 20, 60])
  choices = kind.values.last_items(pick(edit rng, [1, 2, 3, 3]))
  are_blank = List.filled_by(size, _ => rng.below(100) < blank_percent)
  var cells = List<Written>()
  for is_blank in are_blank {
    spellings = pick(edit rng, choices).split('|').map(each => Text(each))
    cells.push(
      if is_blank {
        Written {
          spelling: draw_blank(edit rng, kind.is_bases and are_blank.has(false)),
          value: none,
        }
      } else {
        spelling = pick(edit rng, spellings)
        Written { spelling: with_any_divider(edit rng, spelling), value: spellings[0] }
      }
    )
  }

  // Without a plus in its column, a dash is one more way to write a blank.
  if not cells.any(cell => cell.spelling.has('+')) {
    for edit cell in cells {
      if cell.value == "-" { cell.value = none }
    }
  }

  cells
}

// Draws a sample's cell for this column. It may have a value that the column lacks, and that
// mustn't change how any other cell is read.
pub fn draw_result(edit rng: Rng, marker: DrawnMarker) -> Written {
  spellings =
    pick(edit rng, marker.kind.values + ["Q", "7/12|12/7"]).split('|').map(each => Text(each))
  if rng.below(4) == 0 {
    is_among_bases = marker.kind.is_bases and not marker.values.is_empty()
    return Written { spelling: draw_blank(edit rng, is_among_bases), value: none }
  }

  is_blank = spellings[0] is "-" | "+/-" and not marker.cells.any(cell => cell.spelling.has('+'))
  Written {
    spelling: with_any_divider(edit rng, pick(edit rng, spellings)),
    value: if is_blank { none } else { spellings[0] },
  }
}

fn cost_cell(tenths: Int?, point: Str) -> Text {
  amount = tenths else return "unavailable"
  "{amount / 10}{point}{amount % 10}0"
}

pub fn draw_table(edit rng: Rng) -> DrawnTable {
  has_costs = rng.below(5) > 0
  var varieties =
    names.first_items(1 + rng.below(names.size)).map(name => DrawnVariety { name, cells: [] })
  var rows: List<List<Text>> = varieties.map(variety => [variety.name])
  var markers = List<DrawnMarker>()
  for column in 0..1 + rng.below(6) {
    kind = pick(edit rng, kinds)
    cells = draw_column(edit rng, kind, varieties.size)
    for at, cell in cells {
      rows[at].push(cell.spelling)
      varieties[at].cells.push(cell.value)
    }

    prices: List<Int?> = [none, 0, 5, 10, 10, 20, 100]
    values = kind.values.map(spellings => Text(spellings.cut('|').0))
    markers.push(DrawnMarker {
      name: "M-{column}",
      tenths: if has_costs { pick(edit rng, prices) } else { 10 },
      values: values.filter(value => cells.any(cell => cell.value == value)),
      kind,
      cells,
    })
  }

  separator = pick(edit rng, [",", ";", "\t"])
  if has_costs {
    point = if separator == ";" { pick(edit rng, [".", ","]) } else { "." }
    var costs: List<Text> = [
      pick(edit rng, ["cost", "Costs (EUR)", "Cost per test", "COSTS/sample"]),
    ]
    costs += markers.map(marker => cost_cell(marker.tenths, point))
    rows.insert(rng.below(rows.size + 1), costs)
  }

  var header: List<Text> = [pick(edit rng, ["variety", "", "\u{feff}Sorte"])]
  header += markers.map(marker => marker.name)
  rows.insert(0, header)
  written = disguise_some(edit rng, rows)
  var spellings = Map<Text, Text>()
  for at, name in rows[0] { spellings[name] = written[0][at] }
  for at in 1..rows.size { spellings[rows[at][0]] = written[at][0] }
  DrawnTable { text: write_csv(edit rng, written, separator), markers, varieties, spellings }
}
