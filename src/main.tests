// These tests run the real main on a fake terminal. Time is simulated, so waiting takes no time.
import sockets { FakeSignals }
import system { FakeDisk, FakeEnv, FakeLog, FakeStdin, FakeStdout }
import unix { FakeTerminal }
import ./driver { down }
import ./worlds { five_labels, miscalled_csv, orchard_csv, standings_csv, three_trees, two_ambers }

fn disk_with_table() -> FakeDisk {
  var disk = FakeDisk.new()
  disk.files["trees.csv"] = copy "variety,M1\nAsh,A\nElm,B\n".bytes
  disk
}

with Env = FakeEnv { vars: Map(), arguments: ["trees.csv"] },
  Fs, Disk = disk_with_table(),
  Log = FakeLog.new(),
  Signals = FakeSignals.new(),
  Stdin = FakeStdin { input: [], stays_open: true },
  Stdout, Console = FakeStdout.new(),
  Terminal = FakeTerminal.new()

test "q quits, and the terminal is put back" {
  // If the q were lost, the program would rightly keep running.
  run_as_written()
  Stdin.after(2s, "q")
  expect main() == 0 and Terminal.mode is :normal
  expect Stdout.out.contains("2 of 2 varieties match.")
}

test "without a result, there's no summary" {
  run_as_written()
  Stdin.after(1s, each("q", "\r\r\tdq", "\t\tlq"))
  expect main() == 0 and not Stdout.out.contains("Match: ")
}

test "a sample that n has cleared has no summary" {
  run_as_written()
  Fs.files["trees.csv"] = copy two_ambers.bytes
  Stdin.after(1s, "\r\r")
  Stdin.after(2s, "nyq")
  expect main() == 0 and Stdout.out.contains("Only") and not Stdout.out.contains("Match: ")
}

test "Ctrl-C isn't a success" {
  run_as_written()
  Stdin.after(1s, "\x03")
  expect main() == 130
}

test "the terminal is put back after SIGTERM" {
  run_as_written()  // If the signal were lost, the program would rightly keep running.
  Signals.after(1s, :term)
  _ = main()
  expect Terminal.mode is :normal and Signals.exit_signal == :term
}

test "a missing terminal is reported" {
  Terminal.attached = false
  expect main() == 1 and Log.lines.any(line => line.contains("can't use the terminal"))
}

test "a faulty table is reported before the screen opens" {
  Fs.files["trees.csv"] = copy "variety,M1\nAsh,A\nAsh,B\n".bytes
  expect main() == 1 and Stdout.out.is_empty()
  expect Log.lines == ["which-variety: line 3: Ash is listed twice"]
}

test "a table that could be refused for two reasons always gets the same message" {
  (table, problem) = each(
    ("variety,M1\ncost,cheap\nAsh,A\nash,G", "line 4: ash is listed twice"),
    (",M1\nAsh,A\n,G", "line 3: the variety has no name, or the header is repeated"),
    ("variety,M1\nAsh,A\nash,G\nvariety,M1", "line 3: ash is listed twice"),
    ("variety,M1\nAsh,A\nash,G\n\u{feff}\"variety\",M1", "line 4: the header is repeated"),
    ("variety,M1\nAsh,A\nash,G\n\"Oak,A", "line 4: a quote isn't closed"),
  )
  Fs.files["trees.csv"] = copy table.bytes
  expect main() == 1 and Log.lines == ["which-variety: {problem}"]
}

test "a cost that may or may not be in thousands is refused, with both ways to write it" {
  (cost, whole, decimal) = each(("1.200", "1200", "1,200"), ("12.500", "12500", "12,500"))
  Fs.files["trees.csv"] = copy "variety;M1;M2\ncost;{cost};50\nAsh;A;C\nOak;G;T\n".bytes
  Stdin.after(1s, "q")
  expect main() == 1 and Stdout.out.is_empty()
  expect Log.lines == [
    "which-variety: line 2: the cost of M1 is ambiguous: write {cost} as {whole} if the point "
      + "marks thousands, or as {decimal} if it marks decimals",
  ]
}

test "a table that isn't UTF-8 is refused, and not read with its names garbled" {
  Fs.files["trees.csv"] = concat(["variety,M1\n", [0xd6], "land,A\n"])
  expect main() == 1 and Stdout.out.is_empty() and Log.lines.any(line => line.contains("UTF-8"))
}

test "a missing table is reported" {
  Fs.files.clear()
  expect main() == 1 and Log.lines.any(line => line.contains("no such file"))
}

test "the findings are printed at the end, even after Ctrl-C" {
  run_as_written()
  Stdin.after(1s, "\r\r")
  Stdin.after(2s, each("q", "\x03"))
  _ = main()
  summary = """
    Only Ash matches. 1 near miss remains.
    Result: M1 = A
    Match: Ash
    Near miss: Elm. It conflicts at M1 (has B, sample has A).
    """
  expect Stdout.out.ends_with("{summary}\n")
}

test "a long summary is printed whole, even after SIGTERM" {
  run_as_written()
  names = List.filled_by(40, at => "V{at}")
  Fs.files["trees.csv"] = copy "variety,M1\n{names.join(",A\n")},A\n".bytes
  Stdin.after(1s, "\r\r")
  Signals.after(2s, :term)
  _ = main()
  expect Stdout.out.ends_with("Result: M1 = A\nMatch: {names.join("\nMatch: ")}\n")
}

test "a name can't send commands to the terminal" {
  run_as_written()
  Fs.files["trees.csv"] = copy "variety,M1\nAsh\x1b]0;owned\x07,A\n".bytes
  Stdin.after(1s, "\r\r")
  Stdin.after(2s, "q")
  expect main() == 0 and Stdout.out.contains("owned") and not Stdout.out.contains("\x1b]0;")
}

fn give_sheet(sheet: Str, table: Str = orchard_csv) {
  Fs.files["trees.csv"] = copy table.bytes
  Fs.files["plate.csv"] = copy sheet.bytes
  Env.arguments = ["trees.csv", "plate.csv"]
}

test "each sample's summary is printed in order, whichever is open, and even after Ctrl-C" {
  run_as_written()
  give_sheet("sample,label,M1,M2,M3\nS1,Oak,R,174,-\nS2,Elm,NN,,")
  (keys, exit_code) = each(("q", 0), ("s{down}\rq", 0), ("\x03", 130))
  Stdin.after(1s, keys)
  expect main() == exit_code
  summary = """
    Sample: S1
    No variety matches. A result may be mistaken, or the table incomplete.
    Label Oak: doubtful. Test next: M1.
    Result: M1 = R
    Result: M2 = 174
    Result: M3 = -
    Unavailable: M5
    Near miss: Oak. It conflicts at M1 (has A/G, sample has R).
    Sample: S2
    No results.
    """
  expect Stdout.out.ends_with("{summary}\n")
}

test "the summaries have what was changed on the screen" {
  run_as_written()
  give_sheet("sample,M1\nS1,A\nS2,", table: "variety,M1\nAsh,A")
  Stdin.after(1s, "\tds{down}\r\r\r\t\tlq")
  expect main() == 0
  expect Stdout.out.ends_with(
    "Sample: S1\nNo results.\n"
      + "Sample: S2\nOnly Ash matches.\nLabel Ash: confirmed.\nResult: M1 = A\nMatch: Ash\n"
  )
}

test "a label that l has replaced leaves no trace in its sample's summary" {
  run_as_written()
  give_sheet(five_labels, table: three_trees)
  Stdin.after(1s, "s{down.repeat(3)}\r\t\tlq")
  expect main() == 0
  printed = Stdout.out.utf8_lossy()
  (_, some(rest)) = printed.cut_text("\nSample: S4\n") else panic("S4 has no summary")
  summary = rest.cut_text("Sample: S5").0
  expect summary.contains("\nLabel Elm: confirmed.\n") and not summary.contains("Oak")
}

test "a marker that was made unavailable is so in every summary that has no result for it" {
  run_as_written()
  give_sheet("sample,label,M1,M2\nS1,Ash,A,\nS2,Oak,A,G", table: three_trees)
  Stdin.after(1s, "xs{down}\r\t{down}dq")
  expect main() == 0
  printed = Stdout.out.utf8_lossy()
  (first, some(second)) = printed.cut_text("\nSample: S2\n") else panic("S2 has no summary")
  expect first.contains("\nUnavailable: M2\n") and second.contains("\nUnavailable: M2\n")
}

test "a faulty sheet is reported with its name, and nothing else is printed" {
  (sheet, problem) = each(
    ("sample,M9\nS1,A", "line 1: M9 isn't a marker in the table"),
    ("sample,M1,m1\nS1,A,A", "line 1: m1 is listed twice"),
    ("sample,M1\nS1,A\ns1,G", "line 3: s1 is listed twice"),
    ("sample,label,M1\nS1,A", "line 2: expected 3 cells, but found 2"),
    ("sample,M1", "line 1: no samples follow the header"),
  )
  give_sheet(sheet)
  if each(false, true) { Env.arguments.push("--report") }
  expect main() == 1 and Stdout.out.is_empty()
  expect Log.lines == ["which-variety: plate.csv: {problem}"]
}

test "an unknown marker is reported before any fault in a sheet's rows" {
  give_sheet(each("sample,M9", "sample,M9\nS1,A\nS1,A"), table: three_trees)
  expect main() == 1
  expect Log.lines == ["which-variety: plate.csv: line 1: M9 isn't a marker in the table"]
}

test "a missing sheet is reported" {
  Env.arguments.push("plate.csv")
  expect main() == 1 and Log.lines == ["which-variety: \"plate.csv\": no such file or folder"]
}

test "the report has a row for each sample, in the sheet's order, and needs no terminal" {
  run_as_written()
  report = """
    sample,results,label,standing,test next,matches,look-alikes,near misses
    S1,3,Ash,confirmed,,Ash,,Fir
    S2,3,Ash,contradicted,,Oak,,
    S3,3,Oak,doubtful,M3,,,Ash; Oak; Fir
    S4,3,Elm,possible,,Elm; Yew,,
    S5,1,Ash,possible,M2,Ash; Fir,,Oak; Elm; Yew
    "Lot 6, bag 2",2,Pine,not in table,,Fir,,Ash
    S7,3,,,,,,
    """
  var given = standings_csv.lines(), expected = report.lines()
  if each(false, true) {
    given[1..].reverse()
    expected[1..].reverse()
  }

  give_sheet(given.join("\n"))
  Env.arguments.push("--report")
  Terminal.attached = false
  expect main() == 0 and Stdout.out == "{expected.join("\n")}\n" and Log.lines.is_empty()
}

test "a report with no sheet is a wrong argument" {
  Env.arguments.push("--report")
  expect main() == 2 and Stdout.out.is_empty()
  expect Log.lines.any(line => line.contains("--report needs a sheet"))
}

test "--tolerance sets the share of each sample's results that the report tolerates" {
  run_as_written()
  give_sheet(miscalled_csv)
  options =
    each("--report --tolerance 40%", "--tolerance=40% --report", "--report --tolerance 040%")
  for word in options.words() { Env.arguments.push(word) }
  report = """
    sample,results,label,standing,test next,matches,look-alikes,near misses
    S1,5,Ash,doubtful,M1; M3,Oak,,Ash; Fir
    S2,4,Ash,contradicted,,Oak,,
    S3,5,Ash,confirmed,,Ash,,Fir; Oak
    S4,5,Elm,doubtful,M2; M4,,,Oak; Elm; Fir
    S5,5,Yew,contradicted,,Ash,,Fir; Oak
    """
  expect main() == 0 and Stdout.out == "{report}\n" and Log.lines.is_empty()
}

test "a tolerance that isn't a whole percentage from 1 to 100 is a wrong argument" {
  give_sheet(miscalled_csv)
  value = each(
    "2",
    "2.5%",
    "101%",
    "-1%",
    "%",
    "two%",
    "0%",
    "+2%",
    "2%%",
    "2 %",
    " 2%",
    "%2",
    "",
    "18446744073709551618%",
  )
  Env.arguments += ["--report", "--tolerance", value]
  expect main() == 2 and Stdout.out.is_empty()
  expect Log.lines.any(line => line.contains("a whole percentage from 1% to 100%"))
}

test "a tolerance with no report is a wrong argument" {
  if each(true, false) { give_sheet(miscalled_csv) }
  Env.arguments += ["--tolerance", "40%"]
  expect main() == 2 and Stdout.out.is_empty()
  expect Log.lines.any(line => line.contains("--tolerance needs --report"))
}

test "two plates that were joined into one sheet are refused" {
  header = each(
    "sample,label,M2,M1",
    "Sample,label,M1,M2",
    "\u{feff}sample,label,M2,M1",
    "\u{feff}\"sample\",\"label\",\"M2\",\"M1\"",
  )
  give_sheet("sample,label,M1,M2\nS1,Ash,A,A\n{header}\nS2,Oak,A,G", table: three_trees)
  if each(true, false) { Env.arguments.push("--report") }
  Stdin.after(1s, "q")
  expect main() == 1 and Stdout.out.is_empty()
  expect Log.lines == ["which-variety: plate.csv: line 3: the header is repeated"]
}

test "two tables that were joined are refused" {
  Fs.files["trees.csv"] = copy "{three_trees}\nVARIETY,M2,M1\nYew,A,G".bytes
  Stdin.after(1s, "q")
  expect main() == 1 and Stdout.out.is_empty()
  expect Log.lines == ["which-variety: line 5: the header is repeated"]
}
