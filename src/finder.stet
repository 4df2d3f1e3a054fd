// The dialog that finds a marker or a variety by name, such as the variety on the sample's label.
import text_search
import extra/term_ui as ui
import ./dialog { Outcome }
import ./look
import ./reference { Reference }
import ./visible { as_seen }

pub type Item = marker(Size) | variety(Size)

pub type Finder { query: Text = "", found: Frozen<List<Item>>, row: Size = 0 }

pub fn Finder.new(known: Reference) -> Finder { Finder { found: Frozen.of(search(known, "")) } }

fn name_of(known: Reference, item: Item) -> Str {
  match item {
    :marker(at) => known.markers[at].name.seen
    :variety(at) => known.varieties[at].name.seen
  }
}

// A name that's typed in full comes first, so that Enter takes M1 and not M10.
fn search(known: Reference, query: Str) -> List<Item> {
  var items = List.filled_by(known.markers.size, at => Item.marker(at))
  items += List.filled_by(known.varieties.size, at => Item.variety(at))
  items.retain(item => text_search.contains(name_of(known, item), query))
  items.sort_by(item => not text_search.equals_no_case(name_of(known, item), query))
  items
}

pub fn Finder.show(edit self, known: Reference) -> Outcome<Item> {
  var outcome: Outcome<Item> = :open
  ui.dialog("finder", "Find a marker or a variety", height: :fixed(14), () => {
    is_submitted = ui.text_input("query", edit @query, placeholder: "Type part of its name")
    if ui.has_changed("typed", @query) {
      (@found, @row) = (Frozen.of(search(known, as_seen(@query))), 0)
    }

    found = @found.value
    @row =
      ui.list("found", found.size, @row, takes_focus: false, row => item_row(known, found[row]))
    if is_submitted and found.get(@row) is some(item) { outcome = :chosen(item) }
    if ui.is_pressed(:escape, help: "cancel") { outcome = :canceled }
    ui.key_help()
  })

  outcome
}

fn item_row(known: Reference, item: Item) {
  ui.row(gap: 1, () => {
    ui.text(name_of(known, item), width: :fill)
    ui.label(if item is :marker(_) { "marker" } else { "variety" }, style: look.muted)
  })
}
