// Draws a reference table, and writes it as CSV in one of the ways that a lab might.
import random { Rng }

// A cost is in tenths. `values` are those that the column has, in the order that they're offered.
pub data Assay { name: Text, tenths: Int?, values: List<Text>, kind: Kind, cells: List<Written> }
pub data Line { name: Text, cells: List<Text?> }

// `text` is the file, and the rest is what it means. `spellings` has each name as it is there.
pub data Sheet { text: Text, assays: List<Assay>, lines: List<Line>, spellings: Map<Text, Text> }

// Each kind of marker has three values. Their spellings are between bars, with the plain one first.
// Any slash may be written as another divider.
pub data Kind { values: List<Text>, is_bases: Bool = false }

const kinds: List<Kind> = [
  Kind { values: ["A|A/A| A |AA", "A/G|G/A|G / A|AG|GA", "G|G/G|GG"], is_bases: true },
  Kind { values: ["ATG|ATG/ATG", "C/GTA|GTA/C", "GTA"], is_bases: true },
  Kind { values: ["98|98/98|98.0", "104|104/104|104.00/104", "104/110|110/104|110.0/104/110"] },
  Kind { values: ["-90|-90.0", "0|0/0|0.0", "0/9|9/0|9.0/0.000"] },
  Kind { values: ["9|9.0", "9.3", "9.30"] },
  Kind { values: ["R|R/R", "R/r|r/R", "r|r/r"] },
  Kind { values: ["N|N/N", "N/Y|Y/N", "NN"] },
  Kind { values: ["+|+/+", "+/-|-/+", "-|-/-"] },
  Kind { values: ["doré", "pale red", "red-brown"] },
]

const blank_words: List<Text> = [
  "", " ", "?", ".", "--", "---", "NA", "NaN", "-9", "-9.0", "NoCall", "No Call",
]

const unknown_bases: List<Text> = ["N", "NN", "AN", "NG", "ANT"]
const names: List<Text> = ["Ash", "Red, late", "Öland", "Costa", "NA", "Elm; dwarf", "174", "Yew"]

pub fn pick<T: Copy>(edit rng: Rng, choices: [T]) -> T { choices[rng.below(choices.size)] }

// A cell as it's written, and its value.
pub data Written { spelling: Text, value: Text? }

pub fn in_any_case(edit rng: Rng, word: Str) -> Text {
  pick(edit rng, [Text(word), word.lower_ascii(), word.upper_ascii()])
}

fn with_any_divider(edit rng: Rng, genotype: Str) -> Text {
  genotype.replace("/", pick(edit rng, ["/", "|", ":"]))
}

// A blank may stand for the whole genotype, or for either or both of its alleles.
fn draw_blank(edit rng: Rng, is_among_bases: Bool) -> Text {
  blank = if is_among_bases and rng.below(2) == 0 {
    pick(edit rng, unknown_bases)
  } else {
    in_any_case(edit rng, pick(edit rng, blank_words))
  }

  allele = pick(edit rng, ["G", "98"])
  match rng.below(8) {
    0 => with_any_divider(edit rng, "{blank}/{allele}")
    1 => with_any_divider(edit rng, "{allele}/{blank}")
    2 => with_any_divider(edit rng, "{blank}/{blank}")
    3 => in_any_case(edit rng, pick(edit rng, ["N/A", "#N/A"]))
    else => blank
  }
}

// Some columns are mostly blank or have one value, so that ties and look-alikes are common.
fn draw_column(edit rng: Rng, kind: Kind, size: Size) -> List<Written> {
  blank_percent = pick(edit rng, [0, 20, 20, 60])
  choices = kind.values.last_items(pick(edit rng, [1, 2, 3, 3]))
  are_blank = List.filled_by(size, _ => rng.below(100) < blank_percent)
  var cells = List<Written>()
  for is_blank in are_blank {
    spellings = pick(edit rng, choices).split('|').map(each => Text(each))
    cells.push(
      if is_blank {
        Written {
          spelling: draw_blank(edit rng, kind.is_bases and are_blank.has(false)),
          value: none,
        }
      } else {
        spelling = pick(edit rng, spellings)
        Written { spelling: with_any_divider(edit rng, spelling), value: spellings[0] }
      }
    )
  }

  // Without a plus in its column, a dash is one more way to write a blank.
  if not cells.any(cell => cell.spelling.has('+')) {
    for edit cell in cells {
      if cell.value == "-" { cell.value = none }
    }
  }

  cells
}

// Draws a sample's cell for this column. It may have a value that the column lacks, and that
// mustn't change how any other cell is read.
pub fn draw_result(edit rng: Rng, assay: Assay) -> Written {
  spellings =
    pick(edit rng, assay.kind.values + ["Q", "7/12|12/7"]).split('|').map(each => Text(each))
  if rng.below(4) == 0 {
    is_among_bases = assay.kind.is_bases and not assay.values.is_empty()
    return Written { spelling: draw_blank(edit rng, is_among_bases), value: none }
  }

  is_blank = spellings[0] is "-" | "+/-" and not assay.cells.any(cell => cell.spelling.has('+'))
  Written {
    spelling: with_any_divider(edit rng, pick(edit rng, spellings)),
    value: if is_blank { none } else { spellings[0] },
  }
}

fn cost_cell(tenths: Int?, point: Str) -> Text {
  amount = tenths else return "unavailable"
  "{amount / 10}{point}{amount % 10}0"
}

pub fn draw_sheet(edit rng: Rng) -> Sheet {
  has_costs = rng.below(5) > 0
  var lines = names.first_items(1 + rng.below(names.size)).map(name => Line { name, cells: [] })
  var rows: List<List<Text>> = lines.map(line => [line.name]), assays = List<Assay>()
  for column in 0..1 + rng.below(6) {
    kind = pick(edit rng, kinds)
    cells = draw_column(edit rng, kind, lines.size)
    for at, cell in cells {
      rows[at].push(cell.spelling)
      lines[at].cells.push(cell.value)
    }

    prices: List<Int?> = [none, 0, 5, 10, 10, 20, 100]
    values = kind.values.map(spellings => Text(spellings.cut('|').0))
    assays.push(Assay {
      name: "M-{column}",
      tenths: if has_costs { pick(edit rng, prices) } else { 10 },
      values: values.filter(value => cells.any(cell => cell.value == value)),
      kind,
      cells,
    })
  }

  separator = pick(edit rng, [",", ";", "\t"])
  if has_costs {
    point = if separator == ";" { pick(edit rng, [".", ","]) } else { "." }
    var costs: List<Text> = [
      pick(edit rng, ["cost", "Costs (EUR)", "Cost per test", "COSTS/sample"]),
    ]
    costs += assays.map(assay => cost_cell(assay.tenths, point))
    rows.insert(rng.below(rows.size + 1), costs)
  }

  var header: List<Text> = [pick(edit rng, ["variety", "", "\u{feff}Sorte"])]
  header += assays.map(assay => assay.name)
  rows.insert(0, header)
  written = disguise_some(edit rng, rows)
  var spellings = Map<Text, Text>()
  for at, name in rows[0] { spellings[name] = written[0][at] }
  for at in 1..rows.size { spellings[rows[at][0]] = written[at][0] }
  Sheet { text: write_csv(edit rng, written, separator), assays, lines, spellings }
}

// The minus sign, and then all of Unicode 17's dash punctuation.
pub const dashes = "\u{2212}-\u{58a}\u{5be}\u{1400}\u{1806}\u{2010}\u{2011}\u{2012}\u{2013}\u{2014}"
  + "\u{2015}\u{2e17}\u{2e1a}\u{2e3a}\u{2e3b}\u{2e40}\u{2e5d}\u{301c}\u{3030}\u{30a0}\u{fe31}"
  + "\u{fe32}\u{fe58}\u{fe63}\u{ff0d}\u{10d6e}\u{10ead}"

pub const pluses = "+\u{fe62}\u{ff0b}"

// Other ways to write a character, which look the same in a spreadsheet.
table disguises(char: Char) -> List<Text> {
  ' '  => ["  ", "\u{a0}", "\u{2009}", "\n", " \r\n"]
  '-'  => dashes.char_list().map(dash => "{dash}")
  '+'  => pluses.char_list().map(plus => "{plus}")
  'é'  => ["e\u{301}"]
  'Ö'  => ["O\u{308}"]
  else => ["{char}"]
}

const unseen: List<Text> = [
  "",
  "",
  "",
  "\u{200b}",
  "\u{200c}",
  "\u{feff}",
  "\u{200e}",
  "\u{2060}",
  "\u{ad}",
]

// Writes a cell as it might be if it was pasted from a web page or a paper.
fn disguise(edit rng: Rng, cell: Str) -> Text {
  var text = pick(edit rng, unseen)
  for char in cell.chars {
    text.add(pick(edit rng, disguises(char)))
    text.add(pick(edit rng, unseen))
  }

  text
}

pub fn disguise_some(edit rng: Rng, rows: [List<Text>]) -> List<List<Text>> {
  rows.map(row => row.map(cell => if rng.below(4) == 0 { disguise(edit rng, cell) } else { cell }))
}

fn write_cell(cell: Str, separator: Str) -> Text {
  if cell.contains(separator) or cell.has('\n') { "\"{cell}\"" } else { cell }
}

pub fn write_csv(edit rng: Rng, rows: [List<Text>], separator: Str) -> Text {
  line_end = pick(edit rng, ["\n", "\r\n"])
  lines = rows.map(row => row.map(cell => write_cell(cell, separator)).join(separator))
  endings: List<Text> = ["", line_end, "{line_end}{separator.repeat(rows[0].size - 1)}{line_end}"]
  lines.join(line_end) + pick(edit rng, endings)
}
