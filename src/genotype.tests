import random

fn read_column(cells: [Text]) -> List<Text?> {
  scoring = Scoring(cells)
  cells.map(cell => scoring.read(cell))
}

test "the order and the repeats of alleles don't matter, but their case does" {
  expect read_column(["G\u{a0}/\u{a0}A"]) == ["A/G"]
  expect read_column(["G/A", " A / G ", "A/A", "A", "a"]) == ["A/G", "A/G", "A", "A", "a"]
}

test "the usual ways to write missing data are blanks" {
  cell = each("", " ", "\u{a0}", "?", "NA", "n/a", "#N/A", "./.", "-", "--", "-/-", "A/?", "180/")
  expect read_column([cell]) == [none]
}

test "a dash is a result where there's also a plus" {
  expect read_column(["+", "-", "", "-/+"]) == ["+", "-", none, "+/-"]
}

test "a plus that's part of a longer value doesn't make a dash a result" {
  expect read_column(["2+12", "-"]) == ["2+12", none]
}

test "one cell of bases, even the last, makes N an unknown base" {
  cell = each("N", "NN", "N/N", "AN", "G/N", "N/R")
  expect read_column([cell, "R", each("T", "A/G", "ATG")])[0] is none
}

test "N is a result where no cell has only bases" {
  expect read_column(["N", each("", "NA", "a", "AN", "A/R", "A/?")])[0] == "N"
}

test "a word with an N in it isn't an unknown base" {
  expect read_column(["A", "GREEN", "Nn", "n"]) == ["A", "GREEN", "Nn", "n"]
}

test "the dose of an allele doesn't matter" {
  expect read_column(["A/A/A/G", "A|G|G|G", "G:A"]) == ["A/G", "A/G", "A/G"]
}

// The rest draws columns, in which one cell may change how all the others are read.

type Base = a | c | g | t

fn Base.letter(self) -> Text { @name.upper_ascii() }

test "bare pairs are two alleles, until any one cell isn't a blank or one or two bases" (
  pairs: List<(Base, Base)>,
  row: u8,
) {
  bare = pairs.map(((first, second)) => first.letter() + second.letter())
  divided = pairs.map(((first, second)) => "{first.letter()}/{second.letter()}")
  at = row % (pairs.size + 1)
  for (others, expected) in [
    (["", "-", "NN", "ATN", "No Call", "T", "C : T"], read_column(divided)),
    (["ATG", "A/AT", "AT/AT", "A/A/G", "R", "ag", "0"], bare.map(pair => some(pair))),
  ] {
    for other in others {
      var cells = copy bare
      cells.insert(at, other)
      var read = read_column(cells)
      read.remove(at)
      expect read == expected
    }
  }
}

// Each of these decides something about its column, or depends on it.
const telling_cells: List<Text> = [
  "A", "AA", "GA", "A|G", "A/AT", "ATG", "N", "NN", "AN", "G:N", "R", "+", "-", "-|+", "", "-9",
]

test "the order of the rows never changes how a cell is read" (choices: List<u8>, seed: u32) {
  cells = choices.map(choice => telling_cells[choice % telling_cells.size])
  var rng = random.new(seed), rows = List.filled_by(cells.size, at => at)
  rng.shuffle(edit rows)
  in_order = read_column(cells)
  expect read_column(rows.map(at => cells[at])) == rows.map(at => in_order[at])
}

test "a cell from elsewhere is read by the column's rules, and doesn't change them" {
  cells = ["GA", "TT", "R", "98", "é", "AB", "NN", "-", "+"]
  expect cells.map(cell => Scoring(["AA", "AG"]).read(cell))
    == ["A/G", "T", "R", "98", "é", "AB", none, none, "+"]
  expect cells.map(cell => Scoring(["+", "-"]).read(cell))
    == ["GA", "TT", "R", "98", "é", "AB", "NN", "-", "+"]
}

type Zeros = Int where 1 <= it <= 20

test "any whole number is the same with a point and zeros, in a table or a sheet" (
  size: Int,
  other: u8,
  zeros: Zeros,
) {
  plain = ["{size}", "{size}/{other}", "{other} : {size}"]
  point = ".{"0".repeat(zeros)}"
  exported = ["{size}{point}", "{size}{point}/{other}", "{other}{point} : {size}{point}"]
  expect read_column(exported) == read_column(plain)
  expect exported.map(cell => Scoring(plain).read(cell)) == read_column(plain)
}

test "every other number stays as it's written" (size: u8, zeros: Zeros) {
  tail = "0".repeat(zeros)
  cells = [
    "{size}{tail}",
    "{tail}{size}",
    "{size}.3{tail}",
    "{size}.{tail}3",
    "{size}.",
    ".{tail}",
    "-.{tail}",
    "{size}.1.{tail}",
    "v{size}.{tail}",
    "{size},{tail}",
  ]
  expect read_column(cells) == cells.map(cell => some(cell))
}
