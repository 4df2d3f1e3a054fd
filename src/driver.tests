// Runs the screen with no real terminal, so that a test can press keys and read what's shown.
import extra/term_ui as ui
import extra/tui
import ./app { App }
import ./reference { Reference }
import ./view { Screen }
import ./worlds { grove }

pub const up = "\x1b[A"
pub const down = "\x1b[B"
pub const page_up = "\x1b[5~"
pub const page_down = "\x1b[6~"
pub const home = "\x1b[H"
pub const end = "\x1b[F"
pub const delete = "\x1b[3~"
pub const escape = "\x1b"

// Columns and rows. On this one, no drawn table is wrapped or scrolled. The longest line has four
// conflicts and a warning about blanks, in some 240 columns.
pub const roomy: (Int, Int) = (260, 38)

// `frame` is what was drawn last.
pub data Terminal { screen: Screen, session: ui.Session, frame: tui.Frame }

pub fn Terminal.new(take state: App, size: (Int, Int) = (80, 24)) -> Terminal {
  var terminal = Terminal {
    screen: Screen(state),
    session: ui.Session.new(size),
    frame: tui.Frame.new(size),
  }

  terminal.draw()
  terminal
}

// Also handles the events that have been sent to the session.
pub fn Terminal.draw(edit self) {
  @frame =
    @session.render((edit provider) => with ui.View = edit provider { view.show(edit @screen) })
}

pub fn Terminal.press(edit self, keys: Str) {
  @session.send_keys(keys, uses_alt: false)
  @draw()
}

// Makes each run of spaces into one, and keeps the lines apart.
fn squeezed(text: Str) -> Text {
  text.lines().map(line => line.words().list().join(" ")).join("\n")
}

pub fn Terminal.text(self) -> Text { squeezed(@frame.text()) }

// Returns the row that Enter would act on.
pub fn Terminal.selected(self) -> Text { squeezed(ui.highlighted_text(@frame)) }

// Returns the lines above the first box.
pub fn Terminal.top_lines(self) -> List<Text> {
  (above, some(_)) = @text().cut_text("\n╭") else panic("there's no box")
  above.split('\n').map(line => Text(line))
}

// Returns the rows in the box with this title, squeezed.
pub fn Terminal.rows(self, title: Str) -> List<Text> { @rows_under("╭ {title} ─") }

pub fn Terminal.rows_under(self, corner: Str) -> List<Text> {
  screen = @frame.text()
  lines = screen.lines()
  top = lines.find_where(line => line.contains(corner)) else panic("no {corner} in {screen}")
  left = lines[top].cut_text(corner).0.char_count()
  var rows = List<Text>()
  for line in lines[top + 1..] {
    chars = line.char_list()
    if chars[left] == '╰' { break }
    var row = ""
    for char in chars[left + 1..] {
      if char == '│' { break }
      row.push_char(char)
    }

    if not row.is_blank() { rows.push(squeezed(row)) }
  }

  rows
}

// These are for a test that presses all of its keys at once.

pub fn terminal_after(keys: Str, take state: App, size: (Int, Int) = (80, 24)) -> Terminal {
  var terminal = Terminal(state, size)
  terminal.press(keys)
  terminal
}

pub fn screen_after(keys: Str, known: Reference = grove()) -> Text {
  terminal_after(keys, App(known)).text()
}

pub fn selected_after(keys: Str, known: Reference = grove()) -> Text {
  terminal_after(keys, App(known)).selected()
}
