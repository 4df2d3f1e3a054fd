// Types into the built program, PROGRAM, on a terminal of its own, and checks what it draws.
import exec
import io
import net
import random
import settings
import tasks
import extra/tui

// Plays the program's output on `screen`, which is a terminal emulator, until that shows `text`.
fn wait_for(terminal: net.Conn, edit screen: tui.Pane, text: Str) {
  tasks.limit_waits(
    10s,
    () => while not screen.frame(0).text().contains(text) {
      output = terminal.next() catch _ { none }
      _ = screen.push(output else panic("it didn't show {text}, but {screen.frame(0).text()}"))
    },
  )
}

// Each step has the keys to type, and the text to wait for after them.
fn identify(table: Str, steps: [(Str, Str)]) {
  program = settings.program("PROGRAM") else panic("PROGRAM isn't set")
  options = exec.Start {
    input: :terminal,
    output: :terminal,
    rows: 24,
    columns: 80,
    input_permit: exec.any_input(),
  }

  io.save("table.csv", table)
  :started(child) = exec.start("{program} table.csv", options) else panic("it didn't start")
  terminal = Exec.stream(child, :input) else panic("it has no terminal")
  var screen = tui.Pane.new(80, 24, 0)
  for (keys, text) in steps {
    terminal.add(keys.bytes)
    wait_for(terminal, edit screen, text)
  }

  terminal.add("q".bytes)

  // Read to the end, since it can't end while the terminal's buffer is full.
  while tasks.limit_waits(10s, () => terminal.next()) is not none {}
  if not exec.wait_for_end(child) is :exited(0) { panic("it didn't end cleanly") }
}

fn large_table(varieties: Size, markers: Size, can_run: fn(Size) -> Bool) -> Text {
  cells = ["A", "G", "A/G", ""]
  var rng = random.new(1), table = "variety"
  for marker in 0..markers { table.add(",M{marker}") }
  table.add("\ncost")
  for marker in 0..markers {
    table.add(if can_run(marker) { ",1" } else { ",unavailable" })
  }

  for variety in 0..varieties {
    table.add("\nV{variety}")
    for _ in 0..markers { table.add(",{cells[rng.below(cells.size)]}") }
  }

  table
}

// Only the last marker separates one half of the varieties from the other.
fn two_ties(varieties: Size, markers: Size) -> Text {
  var table = "variety"
  for marker in 0..markers { table.add(",M{marker}") }
  for variety in 0..varieties {
    last = if variety % 2 == 0 { "AG" } else { "GG" }
    table.add("\nV{variety}{",AA".repeat(markers - 1)},{last}")
  }

  table
}

fn main() {
  identify("variety,M1\nAsh,A\nElm,B\n", [
    ("", "2 of 2 varieties match."),
    ("\r\r", "Only Ash matches."),
  ])

  // This is the size of a gene bank's collection.
  identify(large_table(10_000, 300, _ => true), [
    ("", "10000 of 10000 varieties match."),
    ("\r\r", "Results: 1"),
    ("/V9999\r", "Closest rivals"),
    ("\x1b", "Next test"),
  ])

  // The summary looks for a large tie's look-alikes, and the program still ends promptly.
  identify(two_ties(10_000, 300), [
    ("", "Next test"),
    ("\r\r", "No available marker can separate these: V0, V2, V4, V6 and 4996 more."),
  ])

  // The list keeps up with a key that's held down, whichever of the markers the lab can run.
  for (first, end) in [(0, 0), (0, 8), (280, 300), (0, 300)] {
    identify(large_table(10_000, 300, marker => first <= marker < end), [
      ("", "Next test"),
      ("\t\t{"\x1b[B".repeat(100)}\r", "╭ V100 ─"),
      ("\x1b", "Next test"),
    ])
  }
}
