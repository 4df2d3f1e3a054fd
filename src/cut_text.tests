// Lists whose rows don't fit: what's shown in part is marked, and can be read whole by r.
import extra/term_ui as ui
import extra/tui
import ./view { Screen }
import ./worlds { app_with_sheet, table_of }

const down = "\x1b[B"
const escape = "\x1b"

data Terminal { screen: Screen, session: ui.Session }

fn Terminal.new(table: Str, sheet: Str, size: (Int, Int) = (80, 24)) -> Terminal {
  Terminal { screen: Screen(app_with_sheet(sheet, table_of(table))), session: ui.Session.new(size) }
}

fn Terminal.press(edit self, keys: Str) -> tui.Frame {
  @session.send_keys(keys, uses_alt: false)
  @session.render((edit provider) => with ui.View = edit provider { view.show(edit @screen) })
}

fn squeezed(text: Str) -> Text { text.replace("│", " ").words().list().join(" ") }

fn Terminal.selected(edit self) -> Text { squeezed(ui.highlighted_text(@press(""))) }

// Returns what r shows, and goes back.
fn Terminal.read(edit self) -> Text {
  before = copy @screen.app
  shown = squeezed(@press("r").text())
  _ = @press(escape)
  expect @screen.app == before
  shown
}

const marker = "Triticum_aestivum_chr3B_scaffold_pos_"
const variety = "Triticum aestivum Chinese Spring accession "

fn long_names() -> Terminal {
  markers = List.filled_by(6, at => "{marker}{at + 1}")
  var table = "variety,{markers.join(",")}\n{variety}1{",G".repeat(6)}"
  for number in 2..=6 {
    table.add("\n{variety}{number}{",174/180/196/204".repeat(6)}")
  }

  Terminal(
    table,
    "sample,label,{markers[..4].join(",")}\nS1,{variety}1{",174/180/196/204".repeat(4)}",
  )
}

test "under a long headline and label, each test and result is marked as cut, and can be read" {
  var terminal = long_names()
  _ = terminal.press("+++")
  for number in 5..=6 {
    expect terminal.selected() == "Triticum_aestivum_chr3B… 1 near misses"
    expect terminal.read().contains("{marker}{number}")
    _ = terminal.press(down)
  }

  _ = terminal.press("\t")
  for number in 1..=4 {
    expect terminal.selected() == "Triticum_aest… 174/180/196/2…"
    expect terminal.read().contains("{marker}{number} Result 174/180/196/204")
    _ = terminal.press(down)
  }
}

test "remarks that are longer than the list are marked as cut, and can be read" {
  var table = "variety,SNP-1A,SNP-2B,SNP-3D,SNP-4A"
  for number in 1..=6 { table.add("\n{variety}{number},A,A,A,A") }
  var terminal = Terminal("{table}\nAsh,G,G,G,G", "sample,SNP-1A,SNP-2B,SNP-3D,SNP-4A\nS1,G,G,G,G")
  _ = terminal.press("\t\t{down}")
  expect terminal.selected().ends_with("…")
  expect terminal.read().contains("accession 5 and 1 more")
}
