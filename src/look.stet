// The colors and small widgets that the screens share.
import extra/term_ui as ui
import extra/tui { Run, Style }
import ./candidates { Standing }

pub const muted = Style { dim: true }

table describe(standing: Standing) -> (Str, Style) {
  :matching  => ("● match", Style { color: :green })
  :near_miss => ("○ near miss", Style { color: :yellow })
  :ruled_out => ("· ruled out", muted)
}

pub const standing_column = ui.TableColumn { title: "Fit", width: :fixed(12) }

pub fn standing_cell(standing: Standing) -> Run {
  (text, style) = describe(standing)
  Run { text, style }
}
