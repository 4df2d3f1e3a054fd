// Types into the built program, PROGRAM, on a terminal of its own, and checks what it draws.
import io
import settings
import ./harness { large_table, operate }

fn identify(table: Str, steps: [(Str, Str)]) {
  program = settings.program("PROGRAM") else panic("PROGRAM isn't set")
  io.save("table.csv", table)
  _ = operate("{program} table.csv", steps)
}

// Only the last marker separates one half of the varieties from the other.
fn two_ties(varieties: Size, markers: Size) -> Text {
  var table = "variety"
  for marker in 0..markers { table.add(",M{marker}") }
  for variety in 0..varieties {
    last = if variety % 2 == 0 { "AG" } else { "GG" }
    table.add("\nV{variety}{",AA".repeat(markers - 1)},{last}")
  }

  table
}

fn main() {
  identify("variety,M1\nAsh,A\nElm,B\n", [
    ("", "2 of 2 varieties match."),
    ("\r\r", "Only Ash matches."),
  ])

  // This is the size of a gene bank's collection.
  identify(large_table(10_000, 300, _ => true), [
    ("", "10000 of 10000 varieties match."),
    ("\r\r", "Results: 1"),
    ("/V9999\r", "Closest rivals"),
    ("\x1b", "Next test"),
  ])

  // The summary looks for a large tie's look-alikes, and the program still ends promptly.
  identify(two_ties(10_000, 300), [
    ("", "Next test"),
    ("\r\r", "No available marker can separate these: V0, V2, V4, V6 and 4996 more."),
  ])

  // The list keeps up with a key that's held down, whichever of the markers the lab can run.
  for (first, end) in [(0, 0), (0, 8), (280, 300), (0, 300)] {
    identify(large_table(10_000, 300, marker => first <= marker < end), [
      ("", "Next test"),
      ("\t\t{"\x1b[B".repeat(100)}r", "╭ Selected row ─"),
      ("q\r", "╭ V100 ─"),
      ("\x1b", "Next test"),
    ])
  }
}
