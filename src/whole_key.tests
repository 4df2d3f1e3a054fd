// Follows drawn tables from their CSV text to the screen and the summary, through drawn actions.
import random { Rng }
import extra/term_ui as ui
import ./app { App }
import ./model { Model, unlisted }
import ./sheets { draw_sheet }
import ./view { Screen }
import ./wording
import ./worlds { table_of }

const down = "\x1b[B"
const home = "\x1b[H"

// `lines` is what the screen shows, which is large enough that nothing is cut or scrolled.
data Terminal { screen: Screen, session: ui.Session, lines: List<Text> = [] }

fn Terminal.new(table: Str) -> Terminal {
  var terminal = Terminal {
    screen: Screen(App(table_of(table))),
    session: ui.Session.new((200, 32)),
  }

  terminal.press("")
  terminal
}

fn Terminal.press(edit self, keys: Str) {
  @session.send_keys(keys, uses_alt: false)
  frame =
    @session.render((edit provider) => with ui.View = edit provider { view.show(edit @screen) })
  @lines = frame.text().lines().map(line => Text(line))
}

fn Terminal.select(edit self, list: Str, row: Int) {
  for _ in 0..3 {
    if @session.focused_name() != list { @press("\t") }
  }

  expect @session.focused_name() == list
  @press(home + down.repeat(row))
}

// Returns the rows below the first in the box with this title, with each run of spaces made into
// one.
fn Terminal.rows(self, title: Str) -> List<Text> {
  corner = "╭ {title} ─"
  top = @lines.find_where(line => line.contains(corner))
    else panic("no {title} in {@lines.join("\n")}")
  left = @lines[top].cut_text(corner).0.char_count()
  var rows = List<Text>()
  for line in @lines[top + 2..] {
    chars = line.char_list()
    if chars[left] == '╰' { break }
    var row = ""
    for char in chars[left + 1..] {
      if char == '│' { break }
      row.push_char(char)
    }

    if not row.is_blank() { rows.push(row.words().list().join(" ")) }
  }

  rows
}

fn check_main_screen(terminal: Terminal, model: Model) {
  expect terminal.lines[0].trim() == model.headline()
  expect terminal.rows("Next test, best first") == model.test_rows()
  expect terminal.rows("Results: {model.tested().size}") == model.result_rows()
  expect terminal.rows(model.candidates_title()) == model.candidate_rows()
  expect wording.summary(terminal.screen.app) == model.summary()
}

// Picks a result in the dialog that has just been opened.
fn pick_result(edit terminal: Terminal, edit model: Model, edit rng: Rng, marker: Int) {
  choices = model.sheet.assays[marker].values + [Text(unlisted)]
  row = min(rng.below(choices.size), rng.below(choices.size))
  terminal.press("{home}{down.repeat(row)}\r")
  model.results[marker] = choices[row]
}

// Selects one of these items in a list on the main screen, and returns it.
fn select_any(edit terminal: Terminal, edit rng: Rng, list: Str, items: [Int]) -> Int? {
  if items.is_empty() { return none }
  row = rng.below(items.size)
  terminal.select(list, row)
  items[row]
}

type Action = enter | find | change | delete | toggle | loosen | tighten | start_again

// Entering is the commonest, so that samples get far enough to have a verdict.
const actions: List<Action> = [:enter, :enter, :enter, :enter, :enter, :enter] + Action.all

fn act(edit terminal: Terminal, edit model: Model, edit rng: Rng) {
  match actions[rng.below(actions.size)] {
    :enter => if select_any(edit terminal, edit rng, "tests", model.tests()) is some(marker) {
      terminal.press("\r")
      pick_result(edit terminal, edit model, edit rng, marker)
    }
    :find => {
      marker = rng.below(model.results.size)
      terminal.press("/{model.marker_name(marker)}\r")
      pick_result(edit terminal, edit model, edit rng, marker)
    }
    :change => if select_any(edit terminal, edit rng, "results", model.tested()) is some(marker) {
      terminal.press("\r")
      pick_result(edit terminal, edit model, edit rng, marker)
    }
    :delete => if select_any(edit terminal, edit rng, "results", model.tested()) is some(marker) {
      terminal.press("d")
      model.results[marker] = none
    }
    :toggle => if select_any(edit terminal, edit rng, "tests", model.tests()) is some(marker) {
      terminal.press("x")
      if model.sheet.assays[marker].tenths is not none {
        model.can_run[marker] = not model.can_run[marker]
      }
    }
    :loosen => {
      terminal.press("+")
      model.tolerance = min(model.tolerance + 1, model.results.size)
    }
    :tighten => {
      terminal.press("-")
      model.tolerance = max(model.tolerance - 1, 1)
    }
    :start_again => {
      terminal.press("ny")
      model.results = model.results.map(_ => none)
    }
  }
}

test "the screen and the summary are the model's after every action" (seed: u32) {
  set_time_limit(120s)
  var rng = random.new(seed)
  var model = Model(draw_sheet(edit rng)), terminal = Terminal(model.sheet.text)
  check_main_screen(terminal, model)
  for _ in 0..16 {
    act(edit terminal, edit model, edit rng)
    check_main_screen(terminal, model)
  }
}
