// Examples of what labs write in their cells, followed to the screen, the summary or the report.
import ./driver { down, roomy, terminal_after }
import ./wording
import ./worlds { app_of, report_rows }

// Returns the rows of a marker's picker, each with a value and the matches that it would leave.
fn offered(table: Str, marker: Str = "M1") -> List<Text> {
  shown = terminal_after("/{marker}\r", app_of(table), roomy).rows("Pick one")
  shown[2..shown.size - 1]
}

fn summary_after(table: Str, keys: Str) -> List<Text> {
  wording.summary(terminal_after(keys, app_of(table), roomy).screen.app)
}

test "a failed call among bases doesn't count against its variety" {
  table = "variety,M1\nAsh,NN\nOak,AA\nElm,GG\nFir,---\nYew,NaN\nBox,AN"
  expect offered(table) == ["A 5", "G 5", "another value 4"]
  lines = summary_after(table, "\r\r")
  expect lines.filter(line => line.starts_with("Match: "))
    == ["Match: Ash", "Match: Oak", "Match: Fir", "Match: Yew", "Match: Box"]
  expect lines.any(line => line.starts_with("Near miss: Elm."))
}

test "a failed call among fragment sizes is a blank, but 0 is a value" {
  table = "variety,M1\nAsh,174/180\nOak,-9/-9\nElm,174/-9\nFir,No Call\nYew,0"
  expect offered(table) == ["0 4", "174/180 4", "another value 3"]
  lines = summary_after(table, "\r{down}\r")
  expect lines[0] == "No available marker can separate these: Ash, Oak, Elm, Fir."
  expect lines.last_items(2)
    == ["Look-alike: Yew", "Near miss: Yew. It conflicts at M1 (has 0, sample has 174/180)."]
}

test "a size is offered once, with no point, however it was exported" {
  expect offered("variety,M1\nAsh,174.0\nOak,174\nElm,180.00\nYew,-9.0")
    == ["174 3", "180 2", "another value 1"]
}

test "one genotype doesn't separate varieties by how it's written" {
  table = "variety,M1\nAsh,AG\nOak,GA\nElm,A:G\nYew,G|A\nFir,AA\nBox,A/A"
  expect offered(table) == ["A 2", "A/G 4", "another value 0"]
  lines = summary_after(table, "\r{down}\r")
  expect lines[0] == "No available marker can separate these: Ash, Oak, Elm, Yew."
  expect not lines.any(line => line.starts_with("Look-alike:"))
}

test "each column decides for itself what its letters mean" {
  table = "variety,M1,M2,M3,M4,M5\nAsh,Y,NN,A,AA,A\nOak,N,Nn,AT,AB,R\nElm,N,nn,A/AT,BB,N"
  expect offered(table, "M1") == ["N 2", "Y 1", "another value 0"]
  expect offered(table, "M2") == ["NN 1", "Nn 1", "nn 1", "another value 0"]
  expect offered(table, "M3") == ["A 1", "A/AT 1", "AT 1", "another value 0"]
  expect offered(table, "M4") == ["AA 1", "AB 1", "BB 1", "another value 0"]
  expect offered(table, "M5") == ["A 2", "R 2", "another value 1"]
}

test "a size with a point and only zeros is that size, and other numbers stay as written" {
  table = "variety,M1,M2\nAsh,174.0,98.0/104.0\nOak,174,104/98\nElm,180.00,9.3\nYew,-9.0,9"
  sheet = """
    sample,label,M1,M2
    S1,Oak,174,98/104
    S2,Elm,180,9.3
    S3,Yew,-9.0,9.0
    4.0,Oak,174,098/104
    """
  expect report_rows(sheet, table) == [
    "S1,2,Oak,possible,,Ash; Oak,,Yew",
    "S2,2,Elm,confirmed,,Elm,,Yew",
    "S3,1,Yew,confirmed,,Yew,,Ash; Oak; Elm",
    "4.0,2,Oak,doubtful,M2,,,Ash; Oak; Yew",
  ]
}

test "a leading zero is kept, and so is a point with nothing after it" {
  table = "variety,M1\nAsh,098.0\nOak,98\nElm,98."
  expect report_rows("sample,label,M1\nS1,Ash,098\nS2,Ash,98.0\nS3,Elm,98.", table) == [
    "S1,1,Ash,confirmed,,Ash,,Oak; Elm",
    "S2,1,Ash,doubtful,M1,Oak,,Ash; Elm",
    "S3,1,Elm,confirmed,,Elm,,Ash; Oak",
  ]
}

fn rows_with_dash(dash: Str) -> List<Text> {
  report_rows(
    "sample,label,M1,M2\nS1,Ash,A,C\nS2,Oak,G,{dash}",
    "variety,M1,M2\nAsh,{dash},{dash}\nOak,G,T\nElm,A,C",
  )
}

test "a wide, small or long dash is a blank, but the letter that looks like one is a value" {
  expect rows_with_dash(each("\u{ff0d}", "\u{fe63}", "\u{fe58}", "\u{2e3a}"))
    == ["S1,2,Ash,possible,,Ash; Elm,Oak,", "S2,1,Oak,possible,,Ash; Oak,Elm,Elm"]
  expect rows_with_dash("\u{30fc}")[0] == "S1,2,Ash,contradicted,,Elm,,"
}

test "a marker that's scored with wide signs keeps both results, and K-12 finds a wide dash" {
  rows =
    report_rows("sample,label,M1\nS1,Oak,－\nS2,K-12,+\nS3,Oak,-", "variety,M1\nK－12,＋\nOak,－")
  expect rows == [
    "S1,1,Oak,confirmed,,Oak,,K－12", "S2,1,K－12,confirmed,,K－12,,Oak",
    "S3,1,Oak,confirmed,,Oak,,K－12",
  ]
}
