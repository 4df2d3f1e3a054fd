// The label's line and its key, which the main screen and an opened variety both have.
import extra/term_ui as ui
import extra/tui { Color, Style }
import ./app { App }
import ./labels { LabelStanding }
import ./wording

pub table color(standing: LabelStanding) -> Color {
  :confirmed                 => :green
  :possible                  => :usual
  :doubtful or :not_in_table => :yellow
  :contradicted              => :red
}

pub fn line(state: App) {
  checked = state.findings.label_check else return
  ui.text(wording.label_line(state, checked), style: Style { color: color(checked.standing) })
}

pub fn key(edit state: App, variety: Size) {
  help = if state.entered.label == :listed(variety) { "unlabel" } else { "label" }
  if ui.is_pressed(:char('l'), help: help) { state.toggle_label(variety) }
}
