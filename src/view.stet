// The main screen, and what each key does there.
import extra/term_ui as ui
import extra/tui { Color, Style }
import ./app { App }
import ./look
import ./verdict { Verdict }
import ./wording

pub type Screen { pub readonly app: App, candidate_row: Size = 0 }

pub fn Screen.new(take app: App) -> Screen { Screen { app } }

table verdict_color(verdict: Verdict) -> Color {
  :undecided                  => :usual
  :only(_)                    => :green
  :tied or :unconfirmed(_, _) => :yellow
  :no_match                   => :red
}

pub fn show(edit screen: Screen) {
  style = Style { color: verdict_color(screen.app.findings.verdict), bold: true }
  ui.column(padding: (1, 0), () => ui.text(wording.headline(screen.app), style: style))
  candidates_panel(edit screen)
  if ui.is_pressed(:char('q'), help: "quit") { ui.quit() }
  ui.key_help()
}

const candidate_columns = [
  look.standing_column,
  ui.TableColumn { title: "Variety", width: :at_most(40) },
  ui.TableColumn { title: "Remarks" },
]

fn candidates_panel(edit screen: Screen) {
  state = screen.app
  found = state.findings.candidates
  counts =
    "{found.matches.size} matching, {found.near_misses.size} near, {found.ruled_out.size} out"
  ui.panel("Candidates: {counts}", height: :weighted(3), () => {
    count = state.known.varieties.size
    screen.candidate_row = ui.table_list(
      "candidates",
      candidate_columns,
      count,
      screen.candidate_row,
      (row, column) => {
        (variety, standing) = found.at_row(row)
        style = Style { dim: standing is :ruled_out }
        match column {
          0 => look.standing_label(standing)
          1 => ui.label(state.known.varieties[variety].name, style: style)
          else => ui.text(wording.remarks(state, variety), style: style)
        }
      },
    )
  })
}
