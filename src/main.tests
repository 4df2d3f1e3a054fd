// These tests run the real main on a fake terminal. Time is simulated, so waiting takes no time.
import sockets { FakeSignals }
import system { FakeDisk, FakeEnv, FakeLog, FakeStdin, FakeStdout }
import unix { FakeTerminal }

fn disk_with_table() -> FakeDisk {
  var disk = FakeDisk.new()
  disk.files["trees.csv"] = copy "variety,M1\nAsh,A\nElm,B\n".bytes
  disk
}

with Env = FakeEnv { vars: Map(), arguments: ["trees.csv"] },
  Fs, Disk = disk_with_table(),
  Log = FakeLog.new(),
  Signals = FakeSignals.new(),
  Stdin = FakeStdin { input: [], stays_open: true },
  Stdout, Console = FakeStdout.new(),
  Terminal = FakeTerminal.new()

test "q quits, and the terminal is put back" {
  // If the q were lost, the program would rightly keep running.
  run_as_written()
  Stdin.after(2s, "q")
  expect main() == 0 and Terminal.mode is :normal
  expect Stdout.out.contains("2 of 2 varieties match.")
}

test "without a result, there's no summary" {
  run_as_written()
  Stdin.after(1s, each("q", "\r\r\tdq", "\t\tlq"))
  expect main() == 0 and not Stdout.out.contains("Match: ")
}

test "Ctrl-C isn't a success" {
  run_as_written()
  Stdin.after(1s, "\x03")
  expect main() == 130
}

test "the terminal is put back after SIGTERM" {
  run_as_written()  // If the signal were lost, the program would rightly keep running.
  Signals.after(1s, :term)
  _ = main()
  expect Terminal.mode is :normal and Signals.exit_signal == :term
}

test "it says so if there's no terminal" {
  Terminal.attached = false
  expect main() == 1 and Log.lines.any(line => line.contains("can't use the terminal"))
}

test "a faulty table is reported before the screen opens" {
  Fs.files["trees.csv"] = copy "variety,M1\nAsh,A\nAsh,B\n".bytes
  expect main() == 1 and Stdout.out.is_empty()
  expect Log.lines == ["which-variety: line 3: Ash is listed twice"]
}

test "a cost that may or may not be in thousands is refused, with both ways to write it" {
  (cost, whole, decimal) = each(("1.200", "1200", "1,200"), ("12.500", "12500", "12,500"))
  Fs.files["trees.csv"] = copy "variety;M1;M2\ncost;{cost};50\nAsh;A;C\nOak;G;T\n".bytes
  Stdin.after(1s, "q")
  expect main() == 1 and Stdout.out.is_empty()
  expect Log.lines == [
    "which-variety: line 2: the cost of M1 is ambiguous: write {cost} as {whole} if the point "
      + "marks thousands, or as {decimal} if it marks decimals",
  ]
}

test "a table that isn't UTF-8 is refused, and not read with its names garbled" {
  Fs.files["trees.csv"] = concat(["variety,M1\n", [0xd6], "land,A\n"])
  expect main() == 1 and Stdout.out.is_empty() and Log.lines.any(line => line.contains("UTF-8"))
}

test "a missing table is reported" {
  Fs.files.clear()
  expect main() == 1 and Log.lines.any(line => line.contains("no such file"))
}

test "the findings are printed at the end, even after Ctrl-C" {
  run_as_written()
  Stdin.after(1s, "\r\r")
  Stdin.after(2s, each("q", "\x03"))
  _ = main()
  summary = """
    Only Ash matches. 1 near miss remains.
    Result: M1 = A
    Match: Ash
    Near miss: Elm. It conflicts at M1 (has B, sample has A).
    """
  expect Stdout.out.ends_with("{summary}\n")
}

test "a long summary is printed whole, even after SIGTERM" {
  run_as_written()
  names = List.filled_by(40, at => "V{at}")
  Fs.files["trees.csv"] = copy "variety,M1\n{names.join(",A\n")},A\n".bytes
  Stdin.after(1s, "\r\r")
  Signals.after(2s, :term)
  _ = main()
  expect Stdout.out.ends_with("Result: M1 = A\nMatch: {names.join("\nMatch: ")}\n")
}

test "a name can't send commands to the terminal" {
  run_as_written()
  Fs.files["trees.csv"] = copy "variety,M1\nAsh\x1b]0;owned\x07,A\n".bytes
  Stdin.after(1s, "\r\r")
  Stdin.after(2s, "q")
  expect main() == 0 and Stdout.out.contains("owned") and not Stdout.out.contains("\x1b]0;")
}
