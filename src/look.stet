// The colors and small widgets that the screens share.
import extra/term_ui as ui
import extra/tui { Run, Style }
import ./candidates { Fit }

pub const muted = Style { dim: true }

table describe(fit: Fit) -> (Str, Style) {
  :matching  => ("● match", Style { color: :green })
  :near_miss => ("○ near miss", Style { color: :yellow })
  :ruled_out => ("· ruled out", muted)
}

pub const fit_column = ui.TableColumn { title: "Fit", width: :fixed(12) }

pub fn fit_cell(fit: Fit) -> Run {
  (text, style) = describe(fit)
  Run { text, style }
}
