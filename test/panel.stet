// Runs the built program, PROGRAM, with --tolerance on 384 samples and a panel of 300 markers.
import exec
import io
import ./harness { large_table, sheet_from }

// The samples are tested at every marker, and each has up to 7 miscalls, which no variety has.
fn main() {
  program = Env.get("PROGRAM") else panic("PROGRAM isn't set")
  table = large_table(10_000, 300, _ => true)
  io.save("table.csv", table)
  lines = sheet_from(table, 384, 300).lines()
  var sheet = Text(lines[0]), expected = List<Text>()
  for at, line in lines[1..] {
    var cells = line.split(',').list()
    called = List.filled_by(300, marker => marker + 2).filter(column => cells[column] != "")
    miscalls = at % 8
    for column in called[..miscalls] { cells[column] = "T" }
    sheet.add("\n{cells.join(",")}")
    is_tolerated = miscalls * 50 <= called.size
    standing = if miscalls == 0 {
      "confirmed"
    } else if is_tolerated {
      "doubtful"
    } else {
      "contradicted"
    }

    expected.push("S{at},{called.size},V{at},{standing},")
  }

  io.save("panel.csv", sheet)
  report = exec.output("{program} --tolerance 2% --report table.csv panel.csv", timeout: 2m)
  rows = report.lines()[1..]
  if rows.size != expected.size { panic("the report at 2% has {rows.size} rows") }
  for at, row in rows {
    if not row.starts_with(expected[at]) { panic("expected {expected[at]} but found {row}") }
  }
}
