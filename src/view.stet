// The main screen, and what each key does there.
import extra/term_ui as ui
import extra/tui { Color, Run, Style }
import ./app { App }
import ./comparison { Comparison }
import ./dialog { Outcome }
import ./finder { Finder }
import ./label_view
import ./look
import ./picker { Picker }
import ./row_list { RowList }
import ./sample_list { SampleList }
import ./verdict { Verdict }
import ./wording

type Dialog =
  | closed
  | picking(Picker)
  | comparing(Comparison)
  | finding(Finder)
  | listing_samples(SampleList)
  | confirming_new_sample

pub type Screen {
  pub readonly app: App,
  tests: RowList = RowList.starting_at(0),
  results: RowList = RowList.starting_at(0),
  candidates: RowList = RowList.starting_at(0),
  dialog: Dialog = :closed,
}

pub fn Screen.new(take app: App) -> Screen { Screen { app } }

table verdict_color(verdict: Verdict) -> Color {
  :undecided                    => :usual
  :only(_)                      => :green
  :tied or :through_blank(_, _) => :yellow
  :no_match                     => :red
}

pub fn show(edit screen: Screen) {
  style = Style { color: verdict_color(screen.app.findings.verdict), bold: true }
  ui.column(padding: (1, 0), () => {
    if screen.app.has_sheet() { ui.text(wording.sample_heading(screen.app)) }
    ui.text(wording.headline(screen.app), style: style)
    label_view.line(screen.app)
  })

  ui.row(height: :weighted(3), () => {
    tests_panel(edit screen)
    results_panel(edit screen)
  })

  candidates_panel(edit screen)
  general_keys(edit screen)
  show_dialog(edit screen)
}

fn general_keys(edit screen: Screen) {
  if ui.is_pressed(:char('+')) { screen.app.set_tolerance(screen.app.tolerance + 1) }
  if ui.is_pressed(:char('-')) { screen.app.set_tolerance(screen.app.tolerance - 1) }
  if ui.is_pressed(:char('/'), help: "find") {
    screen.dialog = :finding(Finder(screen.app.known.value))
  }

  if screen.app.has_sheet() {
    if ui.is_pressed(:char('s'), help: "samples") {
      screen.dialog = :listing_samples(SampleList(screen.app))
    }
  } else if ui.is_pressed(:char('n'), help: "new sample") {
    screen.dialog = :confirming_new_sample
  }

  if ui.is_pressed(:char('q'), help: "quit") { ui.quit() }

  // A dialog lists its own keys.
  ui.row(height: :fixed(1), gap: 2, () => if screen.dialog is :closed {
    ui.styled_text(
      [
        Run { text: "tab", style: Style { bold: true } },
        Run { text: " next list", style: look.muted },
      ],
      wraps: false,
    )
    ui.key_help()
  })
}

fn show_dialog(edit screen: Screen) {
  match edit screen.dialog {
    :closed => {}
    :confirming_new_sample => match confirm_new_sample(screen.app) {
      :open => {}
      :canceled => screen.dialog = :closed
      :chosen(_) => {
        screen.app.start_new_sample()
        screen.start_from_the_top()
      }
    }
    :comparing(opened) => if opened.show(edit screen.app) is :canceled { screen.dialog = :closed }
    :finding(search) => match search.show(screen.app.known.value) {
      :open => {}
      :canceled => screen.dialog = :closed
      :chosen(:marker(at)) => screen.dialog = :picking(Picker(screen.app, at))
      :chosen(:variety(at)) => screen.dialog = :comparing(Comparison(screen.app, at))
    }
    :listing_samples(list) => match list.show(screen.app) {
      :open => {}
      :canceled => screen.dialog = :closed
      :chosen(at) => {
        screen.app.open_sample(at)
        screen.start_from_the_top()
      }
    }
    :picking(picker) => match picker.show(screen.app.known.value) {
      :open => {}
      :canceled => screen.dialog = :closed
      :chosen(value) => {
        screen.app.record(picker.marker, value)
        screen.scroll_to_best()
        screen.dialog = :closed
      }
    }
  }
}

fn confirm_new_sample(state: App) -> Outcome<()> {
  var outcome: Outcome<()> = :open
  also = if state.entered.label is none { "" } else { ", and the label" }
  ui.dialog("new sample", "Clear every result{also}?", () => {
    if ui.is_pressed(:char('y'), help: "clear") { outcome = :chosen(()) }
    if ui.is_pressed(:escape, help: "keep") or ui.is_pressed(:char('n')) { outcome = :canceled }
    ui.key_help()
  })

  outcome
}

fn Screen.start_from_the_top(edit self) {
  self = Screen(@app)
  ui.focus("tests")
}

// A change reorders both lists, so the rows that were selected no longer mean anything.
fn Screen.scroll_to_best(edit self) { (@tests.selected, @candidates.selected) = (0, 0) }

const test_columns = [
  ui.TableColumn { title: "Marker", width: :at_most(24) },
  ui.TableColumn { title: "Cost", width: :fit, align: :right },
  ui.TableColumn { title: "Tells apart" },
]

// Unavailable markers are listed below the ranked ones, since a result may come from another lab.
fn tests_panel(edit screen: Screen) {
  state = screen.app
  ranked = state.findings.suggestions
  markers = ranked.map(suggestion => suggestion.marker) + state.lab.unavailable(state.entered)
  ui.panel("Next test, best first", width: :weighted(3), () => {
    screen.tests.show("tests", test_columns, markers.size, (row, column) => {
      if row < ranked.size { return test_cell(state, row, column) }
      cells = [state.known.markers[markers[row]].name.seen, "", "unavailable"]
      Run { text: cells[column], style: look.muted }
    })

    marker = markers.get(screen.tests.selected) else return
    if ui.is_pressed(:enter, help: "result") { screen.dialog = :picking(Picker(state, marker)) }
    if state.known.markers[marker].cost is none { return }
    toggle_help = if state.lab.can_run[marker] { "unavailable" } else { "available" }
    if ui.is_pressed(:char('x'), help: toggle_help) { screen.app.toggle_available(marker) }
  })
}

fn test_cell(state: App, row: Size, column: Size) -> Run {
  suggestion = state.findings.suggestions[row]
  text = match column {
    0 => state.known.markers[suggestion.marker].name.seen
    1 => wording.price(suggestion.cost)
    else => wording.benefit(state, suggestion)
  }

  Run { text, style: Style { dim: suggestion.pairs == 0 and suggestion.checks == 0 } }
}

const result_columns = [
  ui.TableColumn { title: "Marker" },
  ui.TableColumn { title: "Result", width: :at_most(14) },
]

fn results_panel(edit screen: Screen) {
  tested = screen.app.entered.tested()
  ui.panel("Results: {tested.size}", width: :weighted(2), () => {
    screen.results.show("results", result_columns, tested.size, (row, column) => {
      result_cell(screen.app, tested[row], column)
    })

    marker = tested.get(screen.results.selected) else return
    if ui.is_pressed(:enter, help: "change") {
      screen.dialog = :picking(Picker(screen.app, marker))
    }

    if ui.is_pressed(:char('d'), help: "delete") or ui.is_pressed(:delete) {
      screen.app.record(marker, none)
      screen.scroll_to_best()
    }
  })
}

fn result_cell(state: App, at: Size, column: Size) -> Run {
  text = if column == 0 { state.known.markers[at].name.seen } else { wording.sample_at(state, at) }
  Run { text }
}

const candidate_columns = [
  look.fit_column,
  ui.TableColumn { title: "Variety", width: :at_most(40) },
  ui.TableColumn { title: "Remarks" },
]

fn candidates_panel(edit screen: Screen) {
  state = screen.app
  found = state.findings.candidates
  counts =
    "{found.matches.size} matching, {found.near_misses.size} near, {found.ruled_out.size} out"
  mistakes = state.tolerance.with_noun("mistake", "mistakes")
  ui.panel("Candidates: {counts}. Tolerating {mistakes} (+/-)", height: :weighted(5), () => {
    count = state.known.varieties.size
    screen.candidates.show("candidates", candidate_columns, count, (row, column) => {
      candidate_cell(state, row, column)
    })

    (variety, _) = found.at_row(screen.candidates.selected)
    if ui.is_pressed(:enter, help: "open") {
      screen.dialog = :comparing(Comparison(state, variety))
    }

    label_view.key(edit screen.app, variety)
  })
}

fn candidate_cell(state: App, row: Size, column: Size) -> Run {
  (variety, fit) = state.findings.candidates.at_row(row)
  style = Style { dim: fit is :ruled_out }
  match column {
    0 => look.fit_cell(fit)
    1 => Run { text: state.known.varieties[variety].name.seen, style }
    else => Run { text: wording.remarks(state, variety), style }
  }
}
