import ./worlds { app_with_sheet, orchard, standings_csv, sample_of }

fn overviews(state: App) -> List<(LabelStanding?, Size)> {
  List
    .filled_by(state.sample_count(), at => state.overview(at))
    .map(each => (each.standing, each.match_count))
}

test "a sample's overview is the same whichever sample is open" {
  var state = app_with_sheet(standings_csv)
  state.open_sample(each(0..7))
  expect overviews(state) == [
    (:confirmed, 1),
    (:contradicted, 1),
    (:doubtful, 0),
    (:possible, 2),
    (:possible, 2),
    (:not_in_table, 1),
    (none, 0),
  ]
}

test "each sample keeps its own results and label, and shares the lab's settings" {
  var state = app_with_sheet(standings_csv)
  state.record(2, none)
  state.toggle_label(1)
  state.toggle_available(3)
  state.set_tolerance(2)
  before = copy state.findings
  state.open_sample(1)
  expect state.entered.results == sample_of(orchard(), "M1=A/G M2=174 M3=-").results
  expect state.lab.unavailable(state.entered) == [3, 4]
  expect overviews(state)[..2] == [(:doubtful, 1), (:doubtful, 1)]
  state.open_sample(0)
  expect state.findings == before and state.entered.label == :listed(1)
}
