// What the scripts share: a terminal to type into, a large table, and a sheet for it.
import exec
import net
import random
import tasks
import extra/tui

// Plays the program's output on `screen`, which is a terminal emulator, until that shows `text`.
fn wait_for(terminal: net.Conn, edit screen: tui.Pane, text: Str) {
  tasks.limit_waits(
    10s,
    () => while not screen.frame(0).text().contains(text) {
      output = terminal.next() catch _ { none }
      _ = screen.push(output else panic("it didn't show {text}, but {screen.frame(0).text()}"))
    },
  )
}

// Each step has the keys to type, and the text to wait for after them. Then it's ended by q or by
// SIGTERM, and this returns what it printed after that.
pub fn operate(command: Command, steps: [(Str, Str)], is_killed: Bool = false) -> Text {
  options = exec.Start {
    input: :terminal,
    output: :terminal,
    rows: 24,
    columns: 80,
    input_permit: exec.any_input(),
  }

  :started(child) = exec.start(command, options) else panic("it didn't start")
  terminal = Exec.stream(child, :input) else panic("it has no terminal")
  var screen = tui.Pane.new(80, 24, 0)
  for (keys, text) in steps {
    terminal.add(keys.bytes)
    wait_for(terminal, edit screen, text)
  }

  if is_killed { _ = Exec.signal(child, :term, false) } else { terminal.add("q".bytes) }

  // Read to the end, since it can't end while the terminal's buffer is full.
  var printed = List<u8>()
  while tasks.limit_waits(10s, () => terminal.next()) is some(output) { printed.extend(output) }
  if (exec.wait_for_end(child) is :exited(0)) == is_killed { panic("it didn't end as it should") }
  printed.utf8_lossy()
}

pub fn large_table(varieties: Size, markers: Size, can_run: fn(Size) -> Bool) -> Text {
  cells = ["A", "G", "A/G", ""]
  var rng = random.new(1), table = "variety"
  for marker in 0..markers { table.add(",M{marker}") }
  table.add("\ncost")
  for marker in 0..markers {
    table.add(if can_run(marker) { ",1" } else { ",unavailable" })
  }

  for variety in 0..varieties {
    table.add("\nV{variety}")
    for _ in 0..markers { table.add(",{cells[rng.below(cells.size)]}") }
  }

  table
}

// The samples are the table's first varieties, rightly labeled, and tested at its first markers.
pub fn sheet_from(table: Str, samples: Size, markers: Size) -> Text {
  rows = table.lines()
    .first_items(samples + 2)
    .map(line => line.split(',').list()[1..=markers].join(","))
  var sheet = "sample,label,{rows[0]}"
  for at, cells in rows[2..] { sheet.add("\nS{at},V{at},{cells}") }
  sheet
}
