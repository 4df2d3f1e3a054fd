// The dialog in which a marker's result is picked.
import extra/term_ui as ui
import extra/tui { Style }
import ./app { App }
import ./next_test { tally }
import ./reference { Value }
import ./wording

// `remaining` has how many of the matches would be left by each of the marker's values, and last by
// a value that no variety has. An earlier result for this marker is left out of those counts.
pub type Picker { marker: Size, selected: Value, remaining: List<Size> }

pub fn Picker.new(state: App, marker: Size) -> Picker {
  var untested = copy state
  if state.entered.results[marker] is not none { untested.record(marker, none) }
  matches = untested.findings.candidates.matches
  counts = tally(state.known.value, marker, matches)
  blanks = matches.size - counts.sum()
  Picker {
    marker,
    selected: state.entered.results[marker] else 0,
    remaining: (counts + [0]).map(count => count + blanks),
  }
}

const columns = [
  ui.TableColumn { title: "Result" },
  ui.TableColumn { title: "Matches left", width: :fixed(12), align: :right },
]

pub type Outcome = open | canceled | recorded

pub fn Picker.show(edit self, edit state: App) -> Outcome {
  var outcome = Outcome.open
  known = copy state.known
  marker = known.markers[@marker]
  ui.dialog("picker", "Pick one", () => {
    ui.text("Result for {marker.name.seen}", style: Style { bold: true })
    @selected = ui.table_list(
      "values",
      columns,
      @remaining.size,
      @selected,
      height: :at_most(13),
      (value, column) => {
        match column {
          0 => ui.text(wording.value_name(marker, value))
          else => ui.text("{@remaining[value]}", align: :right)
        }
      },
    )
    if ui.is_pressed(:enter, help: "record") {
      state.record(@marker, @selected)
      outcome = :recorded
    }

    if ui.is_pressed(:escape, help: "cancel") { outcome = :canceled }
    ui.key_help()
  })

  outcome
}
