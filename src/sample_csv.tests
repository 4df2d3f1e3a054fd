import ./worlds { orchard, sample_of, table_of }

fn refusal(text: Str) -> Text {
  _ = parse(text, orchard()) catch e { return e.message }
  "accepted"
}

fn labels_in(text: Str, known: Reference = orchard()) -> List<Label?> {
  parse(text, known).map(each => each.entered.label)
}

test "a sheet has any of the table's markers, in any order and case" {
  expect parse("sample;m3;M1\nS1;-;GA\ncost;;NN\n;;\n", orchard()) == [
    NamedSample { name: Name("S1"), entered: sample_of(orchard(), "M1=A/G M3=-") },
    NamedSample { name: Name("cost"), entered: sample_of(orchard(), "") },
  ]
}

test "a label matches in any case, and only an empty one is none" {
  expect labels_in("sample,LABEL\nS1,oAK\nS2, \nS3,Pine\nS4,NA")
    == [:listed(1), none, :unlisted(Name("Pine")), :unlisted(Name("NA"))]
  expect labels_in("sample\nS1") == [none]
}

test "a marker that's called label is one only after the second column" {
  known = table_of("v,M1,Label\nAsh,A,C")
  expect labels_in("sample,label\nS1,Ash", known) == [:listed(0)]
  expect parse("sample,M1,label\nS1,,C", known)[0].entered == sample_of(known, "Label=C")
}

test "a value that no variety has is another value, and keeps its spelling" {
  entered = parse("sample,M1,M2\nS1,TC,174", orchard())[0].entered
  expect entered.results == sample_of(orchard(), "M1=new M2=174").results
  expect entered.other_values == ["C/T", none, none, none, none]
}

test "the table alone decides what N, a dash and a bare pair mean" {
  known = table_of("v,M1,M2,M3,M4\nAsh,Y,174,AG,+/?\nElm,N,180,ATG,-")
  entered = parse("sample,M1,M2,M3,M4\nS1,N,-,GA,-\nS2,A,+,AG,", known)[0].entered
  expect entered.results == sample_of(known, "M1=N M3=new M4=-").results
  expect entered.other_values[2] == "GA"
}

test "a sheet that can't be trusted is refused, with the reason" {
  expect refusal("") == "the sheet is empty"
  expect refusal("sample,M1") == "line 1: no samples follow the header"
  expect refusal("sample,M9\nS1,A") == "line 1: M9 isn't a marker in the table"
  expect refusal("sample,M1,label\nS1,A,Ash") == "line 1: label isn't a marker in the table"
  expect refusal("sample,M1,m1\nS1,A,A") == "line 1: m1 is listed twice"
  expect refusal("sample,label,Label\nS1,Ash,Ash") == "line 1: Label is listed twice"
  expect refusal("sample,M1,\nS1,A,") == "line 1: column 3 has no marker name"
  expect refusal("sample,M1\nS1,A\n\ns1,G") == "line 4: s1 is listed twice"
  expect refusal("sample,M1\nLot 1–2,A\nLot 1-2,G") == "line 3: Lot 1-2 is listed twice"
  expect refusal("sample,M1\n ,A") == "line 2: the sample has no name"
  expect refusal("sample,M1\n\"S1,A") == "line 2: a quote isn't closed"
}

test "a row with the wrong number of cells is refused, whatever divides them" {
  separator = each(",", ";", "\t")
  (row, found) = each(("S1", 1), ("S1,A", 2), ("S1,Ash,A,G", 4))
  expect refusal("sample,label,M1\n{row}".replace(",", separator))
    == "line 2: expected 3 cells, but found {found}"
}

test "under a header of one cell, a comma that isn't quoted is refused, as it may hide a result" {
  expect refusal("sample\nS1\nLot 6, bag 2") == "line 3: expected 1 cells, but found 2"
  expect parse("sample\nS1\n\"Lot 6, bag 2\"", orchard())[1].name.seen == "Lot 6, bag 2"
}
