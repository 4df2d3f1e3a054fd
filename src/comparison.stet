// The dialog for an opened variety: its closest rivals, and what separates it from each.
import unicode
import extra/term_ui as ui
import extra/tui { Run, Style }
import ./app { App }
import ./dialog { Outcome, is_back_pressed }
import ./label_view
import ./look
import ./profile { differences }
import ./rivals { Rival }
import ./row_list { RowList }
import ./wording

pub type Comparison {
  variety: Size,
  closest: Frozen<List<Rival>>,
  rival_rows: RowList = RowList.starting_at(0),
  marker_rows: RowList = RowList.starting_at(0),
}

pub fn Comparison.new(state: App, variety: Size) -> Comparison {
  conflicts = state.findings.candidates.conflicts
  closest = rivals.closest(state.known.varieties, state.entered, state.lab, conflicts, variety)
  Comparison { variety, closest: Frozen.of(closest) }
}

// It stays open when l changes the label.
pub fn Comparison.show(edit self, edit state: App) -> Outcome<()> {
  var outcome: Outcome<()> = :open
  title = state.known.varieties[@variety].name.seen
  ui.dialog("comparison", title, width: :fill, height: :fill, () => {
    ui.text(wording.conflicts_line(state, @variety))
    label_view.line(state)
    ui.panel("Closest rivals", () => @rival_list(state))
    if @closest.value.get(@rival_rows.selected)?.variety is some(rival) {
      name = state.known.varieties[rival].name.seen
      ui.panel("What separates it from {name}", height: :fill, () => @marker_list(state, rival))
    }

    label_view.key(edit state, @variety)
    if is_back_pressed() { outcome = :canceled }
    ui.key_help()
  })

  outcome
}

const rival_columns = [
  look.fit_column,
  ui.TableColumn { title: "Rival", width: :at_most(40) },
  ui.TableColumn { title: "Separated by" },
]

fn Comparison.rival_list(edit self, state: App) {
  closest = @closest.value
  before = @rival_rows.selected
  @rival_rows.show("rivals", rival_columns, closest.size, (row, column) => {
    rival = closest[row]
    match column {
      0 => look.fit_cell(state.findings.candidates.fit(rival.variety))
      1 => Run { text: state.known.varieties[rival.variety].name.seen }
      _ if rival.separators == 0 => Run { text: "no available marker" }
      else => Run { text: rival.separators.with_noun("available marker", "available markers") }
    }
  })

  if @rival_rows.selected != before { @marker_rows.selected = 0 }
}

// A heading can't wrap, and has room for this much at 80 columns.
const heading_width = 16

// Two names that were cut might look the same, so a long one gives way to its role.
fn heading(name: Str, role: Str) -> Text {
  if unicode.display_width(name) <= heading_width { name } else { role }
}

fn Comparison.marker_list(edit self, state: App, rival: Size) {
  ours = state.known.varieties[@variety]
  theirs = state.known.varieties[rival]
  separating = differences(ours.profile, theirs.profile)
  if separating.is_empty() {
    return ui.text("Nothing. They agree at every marker where the table has a value for both.")
  }

  columns = [
    ui.TableColumn { title: "Marker" },
    ui.TableColumn { title: heading(ours.name.seen, "This variety") },
    ui.TableColumn { title: heading(theirs.name.seen, "Rival") },
    ui.TableColumn { title: "Sample", width: :fixed(22) },
  ]
  @marker_rows.show("markers", columns, separating.size, (row, column) => {
    at = separating[row]
    marker = state.known.markers[at]
    text = match column {
      0 => marker.name.seen
      1 => wording.value_name(marker, ours.profile[at])
      2 => wording.value_name(marker, theirs.profile[at])
      else => wording.sample_at(state, at)
    }

    Run { text, style: Style { dim: not state.lab.is_available(state.entered, at) } }
  })
}
