// How a cell of the reference table, or of a sheet of samples, is spelled.
import unicode

// What spreadsheets and genotyping programs write where they have no data.
// 0 isn't one of them, since it's often a real score.
const blank_spellings: List<Text> = [
  "", "?", ".", "--", "---", "-9", "na", "n/a", "#n/a", "nan", "nocall", "no call",
]

fn is_blank(text: Str) -> Bool {
  blank_spellings.any(spelling => text.equals_no_case_ascii(spelling))
}

fn is_base(letter: u8) -> Bool { letter is 'A' | 'C' | 'G' | 'T' }

fn is_bases(allele: Str) -> Bool { not allele.is_empty() and allele.bytes.all(is_base) }

fn has_unknown_base(allele: Str) -> Bool {
  allele.has('N') and allele.bytes.all(letter => letter == 'N' or is_base(letter))
}

const dividers = ascii_set("/|:")

// Many programs export 174 as 174.0.
fn without_zero_fraction(allele: Str) -> Str {
  if not allele.ends_with("0") { return allele }
  (whole, some(fraction)) = allele.cut('.') else return allele
  digits = whole.strip_prefix("-") else whole.trim_prefix("+")
  is_whole = not digits.is_empty() and digits.bytes.all(byte => byte.is_digit())
  if is_whole and fraction.bytes.all(byte => byte == '0') { whole } else { allele }
}

fn alleles_of(cell: Str) -> List<Str> {
  cell.split_in(dividers).map(part => without_zero_fraction(unicode.trim(part)))
}

fn is_one_or_two_bases(alleles: [Str]) -> Bool {
  alleles.all(is_bases) and alleles.sum(allele => allele.size) <= 2
}

// Fragment sizes are sorted as numbers, so that 98 comes before 104.
fn allele_order(allele: Str) -> (Int, Str) { (allele.to_int() else Int.max_value(), allele) }

// A key that sorts genotypes by their first allele, and then by their next.
pub fn order(genotype: Str) -> List<(Int, Str)> { genotype.split('/').map(allele_order) }

// What the cells of a column in the table show about how its marker is scored.
pub data Scoring { has_plus: Bool = false, has_bases: Bool = false, is_in_pairs: Bool = false }

// AG is two alleles, unless a longer or a different value in the column shows that it may be one.
pub fn Scoring.new(cells: [Text]) -> Scoring {
  blanks = Scoring {
    has_plus: cells.any(cell => cell.has('+') and alleles_of(cell).has("+")),
    has_bases: cells.any(cell => alleles_of(cell).all(is_bases)),
  }

  is_in_pairs = cells.all(cell => known_alleles(cell, blanks).map(is_one_or_two_bases) else true)
  Scoring { ..blanks, is_in_pairs }
}

// A dash is a result where the marker is scored as + and -, and so is N where it isn't in bases.
fn Scoring.is_unknown(self, allele: Str) -> Bool {
  is_blank(allele) or (allele == "-" and not @has_plus) or (@has_bases and has_unknown_base(allele))
}

// Returns none for a blank. A genotype that's only half known is a blank too, since its missing
// half could be anything.
fn known_alleles(cell: Str, scoring: Scoring) -> List<Str>? {
  if is_blank(unicode.trim(cell)) { return none }
  alleles = alleles_of(cell)
  if alleles.any(allele => scoring.is_unknown(allele)) { none } else { alleles }
}

// Returns one spelling for all the ways to write a genotype.
fn normalize(take alleles: List<Str>, is_in_pairs: Bool) -> Text {
  if is_in_pairs and alleles is [pair] and pair.size == 2 and is_bases(pair) {
    alleles = [pair[..1], pair[1..]]
  }

  alleles.sort_by(allele => allele_order(allele))
  alleles.dedup()
  alleles.join("/")
}

// Returns a cell's value, or none for a blank. The cell needn't be one of the column's own.
pub fn Scoring.read(self, cell: Str) -> Text? {
  known_alleles(cell, self).map(alleles => normalize(alleles, @is_in_pairs))
}
