// Long names and values. They wrap, and what still doesn't fit is marked and can be read by r.
import random { Rng }
import extra/tui
import ./app { App }
import ./drawn_csv { pick }
import ./driver {
  Terminal, down, end, escape, home, page_down, page_up, screen_after, selected_after,
  terminal_after, up,
}
import ./wording
import ./worlds { app_of, app_with_sheet, long_named_sheet, table_of, two_ambers }

test "long names wrap, and don't push a look-alike off the screen" {
  first = "Lincolnshire-Red-Winter-Landrace"
  known = table_of("v,M1\n{first},A\n{first}-B,A\n{first}-C,A")
  shown = screen_after("", known)
  expect shown.cut_text("╭").0.words().list().join(" ")
    == "No available marker can separate these: {first}, {first}-B, {first}-C."
  expect selected_after("\t\t", known).replace("\n", "").contains("{first}-C")
}

test "markers and values that differ only at their ends can be told apart" {
  known = table_of("""
    v,wsnp_Ex_c10657_17376448,wsnp_Ex_c10657_17376086
    Ash,174/180/192/204/210,A
    Elm,174/180/192/204/216,G
    """)
  expect selected_after("\r\r\r\r\t", known).contains("448")
  expect selected_after("\t\t\r\t", known).contains("448")
  expect selected_after("\t\t\r\t", known).contains("216")
}

// All of a table's markers, varieties and values start with this, and end in a letter of their own.
data Stem { size: StemSize, gap: StemSize }
type StemSize = Int where 0 <= it <= 44

fn Stem.text(self) -> Text {
  List.filled_by(@size, at => Text(if at == @gap and at > 0 { " " } else { "x" })).join("")
}

test "whatever she chooses between can be read to its end" (
  marker: Stem,
  variety: Stem,
  value: Stem,
) {
  (m, v, a) = (marker.text(), variety.text(), value.text())
  known = table_of("v,{m}α,{m}β\n{v}γ,{a}ε,{a}η\n{v}δ,{a}ζ,{a}θ")
  for (keys, endings) in [
    ("", "α"),
    (down, "β"),
    ("x{down}", "α"),
    ("\r", "ε"),
    ("\r{down}", "ζ"),
    ("\r\r\r\r\t", "αε"),
    ("\r\r\r\r\t{down}", "βη"),
    ("\t\t", "γ"),
    ("\t\t{down}", "δ"),
    ("\t\t\r", "δ"),
    ("\t\t\r\t", "αεζ"),
    ("\r\r\r\r\t\t\r\t{down}", "βηθ"),
  ] {
    row = selected_after(keys, known)
    expect endings.char_list().all(ending => row.contains("{ending}")) and not row.contains("…")
  }

  // Nor is anything cut in the picker, in the finder, or in the headings of two varieties.
  expect not screen_after("\r", known).contains("…") and not screen_after("/", known).contains("…")
  headings = screen_after("\t\t\r", known).lines().filter(line => line.contains("Sample"))
  expect headings.size == 1 and not headings[0].contains("…")
}

test "a compared variety whose name is over 16 columns is headed by its role" {
  known = table_of(two_ambers)
  expect screen_after("\t\t\r", known).contains("Marker Amber Ridge Late Rival Sample")
  expect screen_after("\t\t{down}\r", known).contains("Marker This variety Amber Ridge Late Sample")
}

test "a sample's long name and label can be read to their ends at 80 by 24" {
  shown = terminal_after(each("", "s"), app_with_sheet(long_named_sheet())).text()
  expect shown.contains("α") and shown.contains("β") and not shown.contains("…")
}

// Text that has to be cut.

// Joins wrapped lines into one, and drops the borders beside them.
fn unwrapped(text: Str) -> Text { text.replace("│", " ").words().list().join(" ") }

// The lines of a dialog that fills the screen, without its border and its keys.
fn body_of(frame: tui.Frame) -> List<Text> {
  frame.text().lines()[1..frame.rows - 2].map(line => line.replace("┃", " "))
}

// Returns what r shows, scrolling to its end, and goes back.
fn read_selected(edit terminal: Terminal) -> Text {
  before = copy terminal.screen.app
  terminal.press("r")
  var seen = body_of(terminal.frame), shown = seen.join(" ")
  loop {
    terminal.press(down)
    scrolled = body_of(terminal.frame)
    if scrolled == seen { break }
    shown.add(" {scrolled[scrolled.size - 1]}")
    seen = scrolled
  }

  terminal.press(escape)
  expect terminal.screen.app == before
  unwrapped(shown)
}

const long_marker = "Triticum_aestivum_chr3B_scaffold_pos_"
const long_variety = "Triticum aestivum Chinese Spring accession "

fn long_names() -> App {
  markers = List.filled_by(6, at => "{long_marker}{at + 1}")
  var table = "variety,{markers.join(",")}\n{long_variety}1{",G".repeat(6)}"
  for number in 2..=6 {
    table.add("\n{long_variety}{number}{",174/180/196/204".repeat(6)}")
  }

  app_of(
    table,
    "sample,label,{markers[..4].join(",")}\nS1,{long_variety}1{",174/180/196/204".repeat(4)}",
  )
}

test "under a long headline and label, each test and result is marked as cut, and can be read" {
  var terminal = Terminal(long_names())
  terminal.press("+++")
  for number in 5..=6 {
    expect terminal.selected() == "Triticum_aestivum_chr3B… 1 near misses"
    expect read_selected(edit terminal).contains("{long_marker}{number}")
    terminal.press(down)
  }

  terminal.press("\t")
  for number in 1..=4 {
    expect terminal.selected() == "Triticum_aest… 174/180/196/2…"
    expect read_selected(edit terminal).contains("{long_marker}{number} Result 174/180/196/204")
    terminal.press(down)
  }
}

test "remarks that are longer than the list are marked as cut, and can be read" {
  var table = "variety,SNP-1A,SNP-2B,SNP-3D,SNP-4A"
  for number in 1..=6 { table.add("\n{long_variety}{number},A,A,A,A") }
  var terminal =
    Terminal(app_of("{table}\nAsh,G,G,G,G", "sample,SNP-1A,SNP-2B,SNP-3D,SNP-4A\nS1,G,G,G,G"))
  terminal.press("\t\t{down}")
  expect terminal.selected().ends_with("…")
  expect read_selected(edit terminal).contains("accession 5 and 1 more")
}

test "an opened variety's lists mark what they cut, and r reads it" {
  (rival, value) = ("Oak".repeat(150), "174".repeat(100))
  var terminal = Terminal(app_of("variety,M1\nAsh,A\n{rival},{value}", "sample\nS1"))
  terminal.press("/ash\r")
  for whole in [rival, value] {
    expect terminal.selected().ends_with("…")
      and read_selected(edit terminal).replace(" ", "").contains(whole)
    terminal.press("\t")
  }
}

test "the list of samples marks what it cuts, and r reads it" {
  name = "lot ".repeat(200)
  var terminal = Terminal(app_of("variety,M1\nAsh,A", "sample\n{name}1\n{name}2"))
  terminal.press("s{down}")
  expect terminal.selected().ends_with("…") and read_selected(edit terminal).contains("{name}2")
}

test "the picker marks what it cuts, and r reads it" {
  genotype = "174/180/196/204/" + List.filled_by(16, at => "{300 + at}").join("/")
  rows = List.filled_by(6, at => "V{at},{genotype}/40{at}")
  var terminal = Terminal(app_of("variety,M1\nAsh,98\n{rows.join("\n")}", "sample\nS1"))
  terminal.press("\r")
  shown = terminal.text()
  expect shown.count("174/") == 4 and shown.count("/40") == 3 and shown.count("…") == 1
  terminal.press("{end}{up}")
  expect read_selected(edit terminal).replace(" ", "").contains("{genotype}/405")
}

// The rest draws names, screens and keys, and checks every row that each list shows.

// One of the three lists, with the whole text of each cell, under its headings.
data Listed { name: Text, title: Text, headings: List<Text>, rows: List<List<Text>> }

fn lists_of(state: App) -> List<Listed> {
  names = state.known.markers.map(each => each.name.seen)
  var tests = List<List<Text>>(), results = List<List<Text>>(), candidates = List<List<Text>>()
  for each in state.findings.suggestions {
    tests.push([names[each.marker], wording.price(each.cost), wording.benefit(state, each)])
  }

  for at in state.lab.unavailable(state.entered) { tests.push([names[at], "", "unavailable"]) }
  for at in state.entered.tested() { results.push([names[at], wording.sample_at(state, at)]) }
  for row in 0..state.known.varieties.size {
    (at, fit) = state.findings.candidates.at_row(row)
    words: Text = match fit {
      :matching => "● match"
      :near_miss => "○ near miss"
      :ruled_out => "· ruled out"
    }

    candidates.push([words, state.known.varieties[at].name.seen, wording.remarks(state, at)])
  }

  [
    Listed {
      name: "tests",
      title: "Next test",
      headings: ["Marker", "Cost", "Tells apart"],
      rows: tests,
    },
    Listed { name: "results", title: "Results: ", headings: ["Marker", "Result"], rows: results },
    Listed {
      name: "candidates",
      title: "Candidates: ",
      headings: ["Fit", "Variety", "Remarks"],
      rows: candidates,
    },
  ]
}

// Lines may break anywhere, so texts are compared without their spaces, borders and scrollbars.
fn packed(text: Str) -> Text {
  text.replace("│", "").replace("┃", "").words().list().join("")
}

fn between(line: Str, left: Int, right: Int) -> Text {
  var part = "", column = 0
  for char in line.chars {
    if left <= column < right { part.push_char(char) }
    column += tui.display_width("{char}")
  }

  part
}

fn column_of(line: Str, text: Str) -> Int { tui.display_width(line.cut_text(text).0) }

// Returns all that's under each heading, or nothing if the list has no room for a row.
fn columns_shown(frame: tui.Frame, list: Listed) -> List<Text> {
  screen = frame.text()
  lines = screen.lines()
  top = lines.find_where(line => line.contains("╭ {list.title}")) else return []
  left = column_of(lines[top], "╭ {list.title}")
  right = left + column_of(between(lines[top], left, frame.columns), "╮")
  box = lines[top + 1..].map(line => between(line, left, right))
  inside = box.first_items(box.find_where(line => not line.starts_with("│")) else box.size)
  if inside.size < 2 { return [] }
  edges = list.headings.map(heading => column_of(inside[0], heading)) + [right - left]
  List.filled_by(list.headings.size, at => {
    packed(inside[1..].map(line => between(line, edges[at], edges[at + 1])).join(""))
  })
}

// The column has these rows' cells whole, except that the last may be a start that ends in ….
fn has_cells(shown: Str, rows: [List<Text>], column: Size) -> Bool {
  cells = rows.map(row => packed(row[column]))
  whole = cells.join("")
  start = shown.strip_suffix("…") else return shown == whole
  whole.starts_with(start) and whole.size - cells[cells.size - 1].size <= start.size < whole.size
}

fn shows_only_its_rows(frame: tui.Frame, list: Listed) -> Bool {
  shown = columns_shown(frame, list)
  if shown.is_empty() or list.rows.is_empty() { return true }
  for first in 0..list.rows.size {
    for last in first..list.rows.size {
      columns = List.filled_by(shown.size, at => at)
      if columns.all(at => has_cells(shown[at], list.rows[first..=last], at)) { return true }
    }
  }

  false
}

// The number at its end sets it apart from the others.
fn draw_name(edit rng: Rng, longest: Size, number: Size) -> Text {
  letters = pick(edit rng, ["ab", "abcdefgh ", "abc_-", "小麦a"]).char_list()
  var name = "x"
  for _ in 0..rng.below(longest) { name.push_char(pick(edit rng, letters)) }
  "{name}{number}"
}

fn draw_terminal(edit rng: Rng) -> Terminal {
  longest = pick(edit rng, [8, 30, 60, 150])
  markers = List.filled_by(1 + rng.below(9), at => draw_name(edit rng, longest, at))
  values = List.filled_by(2, at => draw_name(edit rng, longest, at))
  varieties = List.filled_by(1 + rng.below(12), at => draw_name(edit rng, longest, at))
  var table = "variety,{markers.join(",")}"
  for name in varieties {
    table.add("\n{name},{markers.map(_ => pick(edit rng, values)).join(",")}")
  }

  results = markers.map(_ => pick(edit rng, values + ["", ""]))
  sheet = "sample,label,{markers.join(",")}\nS1,{varieties[0]},{results.join(",")}"
  Terminal(app_of(table, sheet), draw_size(edit rng))
}

fn draw_size(edit rng: Rng) -> (Int, Int) {
  if rng.below(2) == 0 { (80, 24) } else { (80 + rng.below(60), 24 + rng.below(20)) }
}

const moves: List<Text> = [
  "\t",
  "\t",
  down,
  down,
  up,
  page_up,
  page_down,
  home,
  end,
  "+",
  "-",
  "x",
  "d",
]

test "each list shows whole cells, or starts that end in …, and r shows a row whole" (seed: u32) {
  set_time_limit(120s)
  var rng = random.new(seed)
  var terminal = draw_terminal(edit rng)
  for _ in 0..12 {
    if rng.below(6) == 0 { terminal.session.resize(draw_size(edit rng)) }
    terminal.press(pick(edit rng, moves))
    frame = terminal.frame
    lists = lists_of(terminal.screen.app)
    for list in lists { expect shows_only_its_rows(frame, list) }

    // It's the row that's highlighted, if there's room for that.
    focused = lists.first_where(list => list.name == terminal.session.focused_name())
      else panic("a list has the focus")
    if focused.rows.is_empty() { continue }
    highlighted = unwrapped(terminal.selected())
    expect highlighted.is_empty() == columns_shown(frame, focused).is_empty()
    read = packed(read_selected(edit terminal))
    first_word = highlighted.cut(' ').0.trim_suffix("…")
    expect focused.rows.any(
      row => row[0].starts_with(first_word) and row.all(cell => read.contains(packed(cell)))
    )
  }
}
