// The report on a sheet: CSV, with a row for each sample.
import csv
import ./allowance { Allowance }
import ./app { App }
import ./wording

const header: List<Text> = [
  "sample", "results", "label", "standing", "test next", "matches", "look-alikes", "near misses",
]

pub fn write(state: App, allowance: Allowance? = none) -> Text {
  require state.has_sheet()

  var out = csv.Writer.for_programs(',', line_ending: :lf)
  out.write_row(header)
  state.for_each_sample(allowance, opened => out.write_row(row(opened)))
  out.take_text()
}

fn row(state: App) -> List<Text> {
  found = state.findings.candidates
  sample = state.sample_name(state.open_at)
  [sample.written, "{state.entered.tested().size}"] + label_cells(state) + [
    names(state, found.matches),
    names(state, state.look_alikes_of_matches()),
    names(state, found.near_misses),
  ]
}

fn label_cells(state: App) -> List<Text> {
  checked = state.findings.label_check else return ["", "", ""]
  [
    wording.label_name(state, checked.label).written,
    checked.standing.words,
    checked.test_next.map(at => state.known.markers[at].name.written).join("; "),
  ]
}

fn names(state: App, varieties: [Size]) -> Text {
  varieties.map(at => state.known.varieties[at].name.written).join("; ")
}
