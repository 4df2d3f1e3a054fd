// How a cell of the reference table is spelled.
import unicode

// What spreadsheets and genotyping programs write where they have no data.
const blank_spellings: List<Text> = ["", "?", ".", "--", "na", "n/a", "#n/a"]

fn is_blank(text: Str) -> Bool {
  blank_spellings.any(spelling => text.equals_no_case_ascii(spelling))
}

fn alleles_of(cell: Str) -> List<Text> { cell.split('/').map(part => Text(unicode.trim(part))) }

// Fragment sizes are sorted as numbers, so that 98 comes before 104.
fn allele_order(allele: Str) -> (Int, Str) { (allele.to_int() else Int.max_value(), allele) }

// A key that sorts genotypes by their first allele, and then by their next.
pub fn order(genotype: Str) -> List<(Int, Str)> { genotype.split('/').map(allele_order) }

// Returns one spelling for all the ways to write a genotype, or none for a blank. A genotype that's
// only half known is a blank too, since its missing half could be anything.
fn normalize(cell: Str, is_dash_blank: Bool) -> Text? {
  if is_blank(unicode.trim(cell)) { return none }
  var alleles = alleles_of(cell)
  if alleles.any(allele => is_blank(allele) or (is_dash_blank and allele == "-")) { return none }
  alleles.sort_by(allele => allele_order(allele))
  alleles.dedup()
  alleles.join("/")
}

// Reads one marker's cells. A dash is a blank, unless the marker is scored as + and -.
pub fn read_column(cells: [Text]) -> List<Text?> {
  has_plus = cells.any(cell => cell.has('+') and alleles_of(cell).has("+"))
  cells.map(cell => normalize(cell, is_dash_blank: not has_plus))
}

test "the order and the repeats of alleles don't matter, but their case does" {
  expect read_column(["G\u{a0}/\u{a0}A"]) == ["A/G"]
  expect read_column(["G/A", " A / G ", "A/A", "A", "a"]) == ["A/G", "A/G", "A", "A", "a"]
}

test "the usual ways to write missing data are blanks" {
  cell = each("", " ", "\u{a0}", "?", "NA", "n/a", "#N/A", "./.", "-", "--", "-/-", "A/?", "180/")
  expect read_column([cell]) == [none]
}

test "a dash is a result where there's also a plus" {
  expect read_column(["+", "-", "", "-/+"]) == ["+", "-", none, "+/-"]
}

test "a plus that's part of a longer value doesn't make a dash a result" {
  expect read_column(["2+12", "-"]) == ["2+12", none]
}
