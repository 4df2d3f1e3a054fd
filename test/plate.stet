// Runs the built program, PROGRAM, on a plate of 384 samples and a gene bank's table.
import exec
import io
import ./harness { large_table, operate, sheet_from }

fn main() {
  program = Env.get("PROGRAM") else panic("PROGRAM isn't set")
  table = large_table(10_000, 300, _ => true)
  io.save("table.csv", table)
  io.save("sheet.csv", sheet_from(table, 384, 24))
  report = exec.output("{program} table.csv sheet.csv --report", timeout: 2m)
  rows = report.lines()[1..]
  if rows.size != 384 { panic("the report has {rows.size} rows") }
  for at, row in rows {
    cells = row.split(',').list()
    if cells[0] != "S{at}" or cells[2] != "V{at}" or cells[3] is not "confirmed" | "possible" {
      panic("a true label is reported as {row}")
    }
  }

  // The list keeps up with a key that's held down. The summaries take longer than a signal leaves
  // for one sample, and none is lost.
  to_the_last = "s{"\x1b[B".repeat(100)}\x1b[F\r"
  steps: [(Str, Str)] = [("", "Sample: S0"), (to_the_last, "Sample: S383")]
  printed = operate("{program} table.csv sheet.csv", steps, is_killed: true)
  if printed.count("\nLabel V") != 384 { panic("some summaries weren't printed") }
}
