// The dialog that lists a sheet's samples.
import extra/term_ui as ui
import extra/tui { Run, Style }
import ./app { App }
import ./dialog { Outcome, is_back_pressed }
import ./label_view
import ./row_list { RowList }
import ./wording

pub type SampleList { rows: RowList }

pub fn SampleList.new(state: App) -> SampleList {
  SampleList { rows: RowList.starting_at(state.open_at) }
}

const columns = [
  ui.TableColumn { title: "Sample" },
  ui.TableColumn { title: "Label" },
  ui.TableColumn { title: "Standing", width: :fixed(12) },
  ui.TableColumn { title: "Matches", width: :fixed(7), align: :right },
]

pub fn SampleList.show(edit self, state: App) -> Outcome<Size> {
  var outcome: Outcome<Size> = :open
  ui.dialog("samples", "Samples", width: :fill, height: :fill, () => {
    @rows.show("samples", columns, state.sample_count(), (row, column) => cell(state, row, column))
    if ui.is_pressed(:enter, help: "open") { outcome = :chosen(@rows.selected) }
    if is_back_pressed() { outcome = :canceled }
    ui.key_help()
  })

  outcome
}

fn cell(state: App, row: Size, column: Size) -> Run {
  shown = state.overview(row)
  match column {
    0 => Run { text: state.sample_name(row).seen }
    1 if shown.label is some(label) => Run { text: wording.label_name(state, label).seen }
    2 if shown.standing is some(standing) => Run {
      text: standing.words,
      style: Style { color: label_view.color(standing) },
    }
    3 => Run { text: "{shown.match_count}" }
    else => Run { text: "" }
  }
}
