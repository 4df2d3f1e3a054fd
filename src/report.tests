import ./allowance { Percent }
import ./worlds { miscalled_csv, report_rows, three_trees }

test "a lone match through a blank, a result from another lab, and a dash with no plus beside it" {
  expect report_rows("sample;label;M1;M2;M3;M5\nA;Fir;TT;;;\nB;Elm;;180;;A\nC;Oak;;;-;") == [
    "A,1,Fir,possible,M3,Fir,,Ash; Oak; Elm; Yew",
    "B,2,Elm,confirmed,,Elm,,Ash; Oak; Yew; Fir",
    "C,1,Oak,possible,M1,Oak; Elm; Yew,,Ash; Fir",
  ]
}

test "a look-alike is named, even if it's also a near miss" {
  expect report_rows("sample,label,M1\nS1,Ash,A", "variety,M1,M2\nAsh,,C\nOak,G,C\nElm,G,T")
    == ["S1,1,Ash,possible,M2,Ash,Oak,Oak; Elm"]
}

test "a table's only variety is confirmed by a result, and not without one" {
  table = "variety,M1\nAsh,A"
  expect report_rows("sample,label,M1\nS1,Ash,A", table) == ["S1,1,Ash,confirmed,,Ash,,"]
  expect report_rows("sample,label,M1\nS1,Ash,", table) == ["S1,0,Ash,possible,,Ash,,"]
}

test "a row with only a name matches every sample, and keeps a label from being confirmed" {
  expect report_rows("sample,label,M1,M2\nS1,Ash,A,A", "{three_trees}\nYew,,")
    == ["S1,2,Ash,possible,,Ash; Yew,Oak; Elm,Oak; Elm"]
}

test "each sample tolerates a share of its own results, rounded down" {
  var rows: List<Text> = [
    "S1,5,Ash,doubtful,M1; M3,Oak,,Ash; Fir",
    "S2,4,Ash,contradicted,,Oak,,",
    "S3,5,Ash,confirmed,,Ash,,Fir; Oak",
    "S4,5,Elm,doubtful,M2; M4,,,Oak; Elm; Fir",
    "S5,5,Yew,contradicted,,Ash,,Fir; Oak",
  ]
  expect report_rows(miscalled_csv, percent: 40) == rows
  rows[1] = "S2,4,Ash,doubtful,M1; M3,Oak,,Ash; Fir"
  expect report_rows(miscalled_csv, percent: 59) == rows
  expect report_rows(miscalled_csv, percent: 60)[0] == "S1,5,Ash,doubtful,M1; M3,Oak,,Ash; Fir; Elm"
  expect report_rows(miscalled_csv, percent: 100)[4]
    == "S5,5,Yew,doubtful,M1; M2; M3; M4; M5,Ash,,Fir; Oak; Elm; Yew"
}

test "one conflict is tolerated without a share, and with one that rounds down to 0" {
  percent: Percent? = each(none, 1, 19, 20)
  expect report_rows(miscalled_csv, percent: percent) == [
    "S1,5,Ash,contradicted,,Oak,,",
    "S2,4,Ash,contradicted,,Oak,,",
    "S3,5,Ash,confirmed,,Ash,,Fir",
    "S4,5,Elm,contradicted,,,,",
    "S5,5,Yew,contradicted,,Ash,,Fir",
  ]
}

fn first_markers(count: Size) -> List<Text> { List.filled_by(count, at => "M{at + 1}") }

// Ash is A at all of 150 markers, and Oak is G. Each sample is labeled Ash, and has a count of
// results, of which a count at the start are G.
fn panel_rows(samples: [(Size, Size)], percent: Percent) -> List<Text> {
  markers = first_markers(150).join(",")
  var sheet = "sample,label,{markers}"
  for at, (results, wrong) in samples {
    cells = ",G".repeat(wrong) + ",A".repeat(results - wrong) + ",".repeat(150 - results)
    sheet.add("\nS{at + 1},Ash{cells}")
  }

  report_rows(sheet, "variety,{markers}\nAsh{",A".repeat(150)}\nOak{",G".repeat(150)}", percent)
}

test "a blank isn't among the results that the share is taken of" {
  expect panel_rows([(150, 3), (149, 3)], percent: 2)
    == ["S1,150,Ash,doubtful,M1; M2; M3,,,Ash", "S2,149,Ash,contradicted,,,,"]
}

test "29% of 100 results is exactly 29, and all of those markers are named" {
  expect panel_rows([(100, 29), (100, 30)], percent: 29)
    == ["S1,100,Ash,doubtful,{first_markers(29).join("; ")},,,Ash", "S2,100,Ash,contradicted,,,,"]
}

test "a sample with few results tolerates one mistake, whatever the sample before it did" {
  expect panel_rows([(150, 0), (49, 2), (49, 1), (0, 0)], percent: 2) == [
    "S1,150,Ash,confirmed,,Ash,,",
    "S2,49,Ash,contradicted,,,,",
    "S3,49,Ash,doubtful,M1,,,Ash",
    "S4,0,Ash,possible,M1,Ash; Oak,,",
  ]
}

test "samples and unknown labels are spelled as in the sheet, and the rest as in the table" {
  last = each("Lot 4", "Lot\u{200c}4")
  sheet = "sample,label,SNP-1,M2\nLot 1–2,k-12,A,C\nLot  3,K–99,G,T\n{last},Oak,A,T"
  expect report_rows(sheet, "variety,SNP–1,M2\nK–12,A,C\nOak,G,T") == [
    "Lot 1–2,2,K–12,confirmed,,K–12,,",
    "Lot  3,2,K–99,not in table,,Oak,,",
    "{last},2,Oak,doubtful,SNP–1,,,K–12; Oak",
  ]
}

test "a name loses only the spaces at its ends, and what would upset a terminal" {
  (given, written) = each(
    (" \u{a0}\ta\u{a0}b\u{3000}\n", "a\u{a0}b"),
    ("a\tb\nc\r\nd\re\u{85}f\u{2028}g", "a b c d e f g"),
    ("a \t\n\nb", "a    b"),
    ("e\u{301}\u{200d}\u{200e}\u{200f}\u{61c}", "e\u{301}\u{200d}\u{200e}\u{200f}\u{61c}"),
    ("a\x1b\x7f\u{9b}\u{202e}\u{2067}b", "a{"\u{fffd}".repeat(5)}b"),
  )
  table = "variety,\"{given}\"\n\"{given}\",A\nOak,G"
  expect report_rows("sample,label\n\"{given}\",\"{given}\"", table)
    == ["{written},0,{written},possible,{written},{written}; Oak,,"]
  expect report_rows("sample,label\nS1,\"{given}\"", "variety,M1\nOak,G")
    == ["S1,0,{written},not in table,,Oak,,"]
}

test "a name is quoted where needed, and can't send commands to the terminal" {
  expect report_rows("sample,label\n\"6\"\" pot\",\x1b[2J", "variety,M1\n\"Ash, late\",A")
    == ["\"6\"\" pot\",0,\u{fffd}[2J,not in table,,\"Ash, late\",,"]
}

test "a name that a spreadsheet may take for a formula is kept as it is" {
  expect report_rows("sample,label,M1\n=1+1,=Ash,A", "variety,M1\n=Ash,A")
    == ["=1+1,1,=Ash,confirmed,,=Ash,,"]
}
