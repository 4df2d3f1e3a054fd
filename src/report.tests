import ./worlds { app_with_sheet, orchard_csv, table_of }

fn rows_for(sheet: Str, table: Str = orchard_csv) -> List<Text> {
  write(app_with_sheet(sheet, table_of(table))).lines()[1..].map(line => Text(line))
}

test "a lone match through a blank, a result from another lab, and a dash with no plus beside it" {
  expect rows_for("sample;label;M1;M2;M3;M5\nA;Fir;TT;;;\nB;Elm;;180;;A\nC;Oak;;;-;") == [
    "A,1,Fir,possible,M3,Fir,,Ash; Oak; Elm; Yew",
    "B,2,Elm,confirmed,,Elm,,Ash; Oak; Yew; Fir",
    "C,1,Oak,possible,M1,Oak; Elm; Yew,,Ash; Fir",
  ]
}

test "a look-alike is named, even if it's also a near miss" {
  expect rows_for("sample,label,M1\nS1,Ash,A", "variety,M1,M2\nAsh,,C\nOak,G,C\nElm,G,T")
    == ["S1,1,Ash,possible,M2,Ash,Oak,Oak; Elm"]
}

test "a table's only variety is confirmed by a result, and not without one" {
  table = "variety,M1\nAsh,A"
  expect rows_for("sample,label,M1\nS1,Ash,A", table) == ["S1,1,Ash,confirmed,,Ash,,"]
  expect rows_for("sample,label,M1\nS1,Ash,", table) == ["S1,0,Ash,possible,,Ash,,"]
}

test "a name is quoted where needed, and can't send commands to the terminal" {
  expect rows_for("sample,label\n\"6\"\" pot\",\x1b[2J", "variety,M1\n\"Ash, late\",A")
    == ["\"6\"\" pot\",0,\u{fffd}[2J,not in table,,\"Ash, late\",,"]
}

const wheat: [u8] = embed "../examples/wheat.csv"
const plate: [u8] = embed "../examples/plate.csv"

test "the example in README.md runs" {
  expect rows_for(plate.utf8_lossy(), wheat.utf8_lossy()) == [
    "Lot 1,5,Dunlin,confirmed,,Dunlin,,",
    "Lot 2,4,Lapwing,possible,SNP-4A,Amber Ridge; Barrow; Lapwing,,",
    "Lot 3,5,Juniper,doubtful,SNP-3D,,,Juniper",
    "Lot 4,5,Barrow,contradicted,,Eskdale; Fenwick,,",
  ]
}
