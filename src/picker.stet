// The dialog in which a marker's result is picked.
import extra/term_ui as ui
import extra/tui { Run, Style }
import ./app { App }
import ./dialog { Outcome }
import ./next_test { left_by_each_value }
import ./reference { Marker, Reference, Value }
import ./row_list { RowList }
import ./wording

// `remaining` has how many of the matches would be left by each of the marker's values, and last by
// a value that no variety has. An earlier result for this marker is left out of those counts.
pub type Picker { pub readonly marker: Size, values: RowList, remaining: List<Size> }

pub fn Picker.new(state: App, marker: Size) -> Picker {
  var untested = copy state
  if state.entered.results[marker] is not none { untested.record(marker, none) }
  matches = untested.findings.candidates.matches
  Picker {
    marker,
    values: RowList.starting_at(state.entered.results[marker] else 0),
    remaining: left_by_each_value(state.known.value, marker, matches),
  }
}

// What the dialog's width leaves beside the counts.
const value_width = 32

const columns = [
  ui.TableColumn { title: "Result" },
  ui.TableColumn { title: "Matches left", width: :fixed(12), align: :right },
]

const max_list_height = 13

// The headings and "another value" have a line each.
fn list_height(marker: Marker) -> Size {
  values = marker.values.first_items(max_list_height)
  min(2 + values.sum(text => tui.wrap([Run { text }], value_width).size), max_list_height)
}

pub fn Picker.show(edit self, known: Reference) -> Outcome<Value> {
  var outcome: Outcome<Value> = :open
  marker = known.markers[@marker]
  ui.dialog("picker", "Pick one", () => {
    ui.text("Result for {marker.name.seen}", style: Style { bold: true })
    ui.column(height: :fixed(list_height(marker)), () => {
      @values.show("values", columns, @remaining.size, (value, column) => Run {
        text: if column == 0 { wording.value_name(marker, value) } else { "{@remaining[value]}" },
      })
    })

    if ui.is_pressed(:enter, help: "record") { outcome = :chosen(@values.selected) }
    if ui.is_pressed(:escape, help: "cancel") { outcome = :canceled }
    ui.key_help()
  })

  outcome
}
