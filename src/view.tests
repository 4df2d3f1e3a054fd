import ./driver {
  Terminal, delete, down, end, escape, home, page_down, page_up, screen_after, selected_after,
  terminal_after,
}
import ./reference { Reference, Value }
import ./worlds {
  World, app_of, app_with_sheet, five_labels, grove, long_named_sheet, orchard, standings_csv,
  table_of, three_trees, two_ambers,
}

fn results_after(keys: Str) -> List<Value?> {
  terminal_after(keys, App(grove())).screen.app.entered.results
}

test "every variety starts as a match, and look-alikes name each other" {
  shown = screen_after("")
  expect shown.contains("5 of 5 varieties match.")
  expect shown.contains("● match Birch inseparable from Beech")
  expect shown.contains("● match Beech inseparable from Birch")
}

test "a large tie is counted in the headline, and listed in full below" {
  shown = screen_after("", table_of("v,M1\nV1,A\nV2,A\nV3,A\nV4,A\nV5,A\nV6,"))
  expect shown.contains("No available marker can separate these: V1, V2, V3, V4 and 2 more.")
  expect shown.count("● match") == 6
}

test "the tests are listed best first, with their costs" {
  rows = screen_after("").lines()[3..6].map(line => Text(line))
  expect rows[0].contains("M1 1 6 of 10 pairs")
  expect rows[1].contains("M2 1 4 of 10 pairs")
  expect rows[2].contains("M3 10 9 of 10 pairs")
}

test "a result narrows the candidates, and a near miss names the result to doubt" {
  shown = screen_after("\r\r")
  expect shown.contains("3 of 5 varieties match.") and shown.contains("M1 A")
  expect shown.contains("○ near miss Cedar conflicts at M1")
}

test "taking the suggested tests ends in one match, or in a tie" {
  expect screen_after("\r\r\r\r").contains("Only Ash matches. 4 near misses remain.")
  expect screen_after("\r\r\r\r").contains("M3 10 near misses")
  expect screen_after("\r\r\r{down}\r").contains("can separate these: Birch, Beech.")
}

test "the picker counts a blank among those that each result would leave" {
  shown = screen_after("{down}\r")
  expect shown.contains("Result for M2")
  expect shown.contains("C 3") and shown.contains("D 3") and shown.contains("another value 1")
}

test "a match that rests on a blank says so" {
  expect screen_after("{down}\r{down}{down}\r").contains("Only Elm matches. It's blank at 1 tested")
  shown = screen_after("\r{down}\r", table_of("v,M1\nAsh,\nElm,B"))
  expect shown.contains("No available marker can separate Ash") and not shown.contains("Only")
}

test "a result can be canceled, changed or deleted" {
  expect screen_after("\r{escape}") == screen_after("")
  expect screen_after("\r\r\t\r").contains("B 2")
  expect screen_after("\r\r\t\r{down}\r") == screen_after("\r{down}\r\t")
  expect screen_after("\r\r\td") == screen_after("\t")
}

test "changing or deleting acts on the selected result, and on no other" {
  entered = "/m1\r\r/m2\r\r/m3\r\r\t"
  expect results_after(entered) == [0, 0, 0]
  expect results_after("{entered}{down}\r{down}\r") == [0, 1, 0]
  expect results_after("{entered}{down}{down}\r{down}\r") == [0, 0, 1]
  expect results_after("{entered}{down}{each("d", delete)}") == [0, none, 0]
  expect results_after("{entered}{down}{down}d") == [0, 0, none]
}

test "the screen is the same whichever result is entered first" {
  known = table_of("v,M1,M2\nAsh,A,A\nElm,B,B\nOak,A,B\nYew,B,A")
  expect screen_after("\r\r\r{down}\r", known) == screen_after("{down}\r{down}\r\r\r", known)
}

test "with no match, the near misses are still listed" {
  shown = screen_after("\r{down}{down}\r")
  expect shown.contains("No variety matches.") and shown.count("○ near miss") == 5
}

test "opening a variety shows what separates it from each rival" {
  shown = screen_after("\t\t\r")
  expect shown.contains("● match Birch 2 available markers")
  expect shown.contains("What separates it from Birch") and not shown.contains("M1")
  expect shown.contains("M2 C D untested, costs 1") and shown.contains("M3 X Y untested, costs 10")
  expect screen_after("\t\t\r{down}").contains("M1 A B untested")
  expect screen_after("\t\t\r{each(escape, "q")}") == screen_after("\t\t")
}

test "every marker that separates two varieties can be scrolled to" {
  names = List.filled_by(30, at => "K{at}")
  known = table_of("v,{names.join(",")}\nAsh{",A".repeat(30)}\nElm{",B".repeat(30)}")
  for at, name in names {
    expect screen_after("\t\t\r\t{down.repeat(at)}", known).contains("{name} A B untested")
  }
}

test "each rival is labeled by how it fits the results" {
  shown = screen_after("/m1\r\r/m2\r{down}\r/birch\r")
  expect shown.contains("● match Beech") and shown.contains("· ruled out Cedar")
  expect shown.contains("○ near miss Ash") and shown.contains("○ near miss Elm")
}

test "an opened near miss shows the result that it conflicts with" {
  shown = screen_after("\r\r\t\t{down.repeat(3)}\r")
  expect shown.contains("It conflicts at M1 (has B, sample has A).")
  expect shown.contains("Marker Cedar Ash Sample") and shown.contains("M1 B A A")
}

test "an opened look-alike has nothing to separate it" {
  shown = screen_after("\t\t{down}\r")
  expect shown.contains("Beech no available marker") and shown.contains("Nothing. They agree")
}

test "a marker that would separate look-alikes is shown as unavailable, and a blank isn't shown" {
  shown = screen_after("\t\t\r", table_of("v,M1,M2\ncost,unavailable,1\nAsh,A,\nElm,B,B"))
  expect shown.contains("Elm no available marker") and shown.contains("M1 A B unavailable")
  expect not shown.contains("M2")
}

test "the only variety in a table can be opened" {
  expect screen_after("\t\t\r", table_of("v,M1\nAsh,A")).contains("It conflicts with no result.")
}

test "an unavailable marker drops to the end, and no longer separates varieties" {
  shown = screen_after("\r{down}\rx")
  expect shown.contains("No available marker can separate these: Cedar, Elm.")
  expect shown.lines()[4].contains("M3 unavailable")
  expect shown.contains("x unavailable")
    and screen_after("\r{down}\rx{down}").contains("x available")
  expect screen_after("\r{down}\rx{down}x").contains("2 of 5 varieties match.")
}

test "a marker that the table calls unavailable stays so" {
  known = table_of("v,M1\ncost,unavailable\nAsh,A\nElm,B")
  expect screen_after("x", known) == screen_after("", known)
}

test "an unavailable marker can still be given a result" {
  expect screen_after("\r{down}\rx{down}\r\r").contains("Only Elm matches.")
}

test "+ and - change the tolerance, from one mistake up to one for each marker" {
  expect screen_after("\r\r\r{down}\r").contains("2 matching, 2 near, 1 out. Tolerating 1 mistake")
  expect screen_after("\r\r\r{down}\r+").contains("2 matching, 3 near, 0 out. Tolerating 2")
  expect screen_after("+++++").contains("Tolerating 3 mistakes")
  expect screen_after("+---") == screen_after("")
}

test "a new sample clears the results after y, and keeps the lab's settings" {
  expect screen_after("x+\r\rny") == screen_after("x+")
  expect selected_after("\r\r\t\tny") == "M1 1 6 of 10 pairs"
  expect screen_after("\r\rn{each(escape, "n")}") == screen_after("\r\r")
}

test "finding a variety opens it, and finding a marker asks for its result" {
  expect screen_after("/ced\r").contains("Marker Cedar Elm Sample")
  expect screen_after("/b{down}\r").contains("What separates it from Birch")
  expect screen_after("/ ced \r") == screen_after("/ced\r")
  expect screen_after("/{down}m\r").contains("Result for M1")
  expect screen_after("/m3\r\r").contains("Only Elm matches.")
  expect screen_after("/m1\r", table_of("v,M10,M1\nAsh,A,A")).contains("Result for M1 ")
}

test "a name is found whether it's typed as it looks, or as the table has it" {
  name = "Red\u{a0}Fife\u{2013}\u{200c}2"
  shown = screen_after("/{each(name, "Red Fife-2")}\r", table_of("v,M1\nAsh,A\n{name},B"))
  expect shown.contains("Marker Red Fife-2 Ash Sample")
}

test "a search that finds nothing does nothing" {
  expect screen_after("/quince\r{escape}") == screen_after("")
}

test "q does nothing in the picker or at the question that n asks, and is typed into the finder" {
  for keys in ["\r", "n", "/"] {
    var terminal = terminal_after(keys, app_of(two_ambers))
    before = terminal.text()
    terminal.press("q")
    expect not terminal.session.has_quit()
    if keys == "/" {
      expect terminal.rows("Find a marker or a variety")[0] == "q"
    } else {
      expect terminal.text() == before
    }
  }
}

test "l makes a selected or opened variety the label, and leaves the ranked tests as they are" {
  shown = screen_after("\t\tl", orchard()).lines().map(line => Text(line))
  expect shown[1] == "Label Ash: possible. Test next: M1." and shown[4].starts_with("│M3 ")
  for after in ["", escape] {
    expect screen_after("\t\tl/fir\rl{after}", orchard())
      .contains("Label Fir: possible. Test next: M3.")
    expect not screen_after("\t\tl/fir\rll{after}", orchard()).contains("Label ")
  }
}

test "l works in both lists of an opened variety, and never labels its rival" {
  expect screen_after("/fir\r{each(down, "\t")}l", orchard()).contains("Label Fir:")
}

test "taking a label back, or starting a new sample, leaves no trace of it" {
  expect screen_after("\t\tll") == screen_after("\t\t")
  expect screen_after("\t\tln").contains("Clear every result, and the label?")
  expect screen_after("\t\tlny") == screen_after("")
}

fn sheet_after(keys: Str, sheet: Str = standings_csv) -> Text {
  terminal_after(keys, app_with_sheet(sheet)).text()
}

fn opening(row: Size) -> Text { "s{home}{down.repeat(row)}\r" }

test "a sheet starts on its first sample, and s lists them all" {
  expect sheet_after("")
    .starts_with("Sample: S1\nOnly Ash matches. 1 near miss remains.\nLabel Ash: confirmed.\n")
  expect sheet_after("s").lines()[1..9].map(line => Text(line.replace("│", "").trim())) == [
    "Sample Label Standing Matches",
    "S1 Ash confirmed 1",
    "S2 Ash contradicted 1",
    "S3 Oak doubtful 0",
    "S4 Elm possible 2",
    "S5 Ash possible 2",
    "Lot 6, bag 2 Pine not in table 1",
    "S7 0",
  ]
  expect sheet_after("s{down}{each(escape, "q")}") == sheet_after("")
}

test "each sample keeps its results, and they share the tolerance and the unavailable markers" {
  var keys = opening(4)
  expect sheet_after(keys).contains("\nLabel Ash: possible. Test next: M2.\n")
  keys += "x"
  expect sheet_after(keys).contains("\nLabel Ash: possible.\n")
  keys += "/M2\r\r"
  expect sheet_after(keys).contains("\nLabel Ash: confirmed.\n")
  keys += "+{opening(1)}"
  expect sheet_after(keys).contains("\nLabel Ash: doubtful. Test next: M1, M3.\n")
  expect sheet_after("{keys}s").contains("S5 Ash confirmed 1")
  shown = sheet_after(keys + opening(4))
  expect shown.contains("Results: 2") and shown.contains("M2 174") and shown.contains("M3 +")
}

test "a marker that's made unavailable for one sample counts for another, until its result goes" {
  sheet = "sample,label,M1,M2\nS1,Ash,A,\nS2,Oak,A,G"
  var terminal = terminal_after("x", app_of(three_trees, sheet))
  expect terminal.top_lines().last() == "Label Ash: possible."
  terminal.press(opening(1))
  expect terminal.top_lines().last() == "Label Oak: confirmed."
  terminal.press("\t{down}d")
  expect terminal.top_lines()
    == ["Sample: S2", "No available marker can separate these: Ash, Oak.", "Label Oak: possible."]
  expect terminal.rows("Next test, best first")[1..] == ["M2 unavailable"]
}

test "a doubtful label's line names four markers to repeat, and counts the rest" {
  table = "variety,M1,M2,M3,M4,M5\nAsh,A,A,A,A,A\nOak,G,G,G,G,G"
  var terminal =
    terminal_after("+++", app_of(table, "sample,label,M1,M2,M3,M4,M5\nS1,Ash,G,G,G,G,G"))
  expect terminal.top_lines().last() == "Label Ash: contradicted."
  terminal.press("+")
  expect terminal.top_lines().last() == "Label Ash: doubtful. Test next: M1, M2, M3, M4 and 1 more."
}

test "the list of samples starts at the open one, and can be scrolled to its last" {
  sheet = "sample,label\n" + List.filled_by(384, at => "S{at},Ash").join("\n")
  expect terminal_after("s{end}\rs", app_with_sheet(sheet)).selected() == "S383 Ash possible 5"
}

test "a value that no variety has is shown as itself, until another result is picked" {
  sheet = "sample,M1\nS1,R\nS2,Y"
  expect sheet_after(each("", "\t\r{escape}", "/M2\r\r", opening(1) + opening(0)), sheet)
    .contains("M1 R")
  expect sheet_after("/ash\r", sheet).contains("(has A, sample has R)")
  expect sheet_after("/ash\r{down}", sheet).contains("M1 A A/G R")
  expect sheet_after(each("\t\r\r", "\td/M1\r{end}\r"), sheet).contains("M1 another value")
}

test "n is only offered without a sheet, and s only with one" {
  expect sheet_after("ny") == sheet_after("") and screen_after("s") == screen_after("")
}

test "with a sheet, all keys are shown at 80 by 24" {
  (keys, own) = each(
    ("", "enter result x unavailable"),
    ("\t", "enter change d delete"),
    ("\t\t", "enter open l label"),
    ("\t\tl", "enter open l unlabel"),
  )
  expect sheet_after(keys, long_named_sheet()).lines()[23]
    == "tab next list r read {own} / find s samples q quit"
}

// Each of its 30 varieties has its own value at each of its 30 markers.
fn long_table() -> Reference {
  rows = List.filled_by(30, at => "V{at}" + ",{at}".repeat(30))
  table_of("v,{List.filled_by(30, at => "M{at}").join(",")}\n{rows.join("\n")}")
}

test "a list that's longer than the screen can be scrolled to its last row" {
  known = long_table()
  expect selected_after(end, known) == "M29 1 435 of 435 pairs"
  expect selected_after("\r{end}", known) == "another value 0"
  expect selected_after("{"\r\r".repeat(30)}\t{end}", known) == "M29 0"
  expect selected_after("\t\t{end}", known) == "● match V29"
  expect selected_after("\t\t\r{end}", known) == "● match V29 30 available markers"
  expect selected_after("\t\t\r{end}\t{end}", known) == "M29 0 29 untested, costs 1"
  expect screen_after("/{down.repeat(59)}\r", known).contains("Marker V29 V0 Sample")
}

test "the page keys, the wheel and a click move the selection, and stop at the list's ends" {
  (wheel_up, wheel_down) = ("\x1b[<64;10;15M", "\x1b[<65;10;15M")
  (keys, variety) = each(
    ("\t\t{page_down}", "V10"),
    ("\t\t{page_down.repeat(4)}", "V29"),
    ("\t\t{end}{page_up}", "V19"),
    ("\t\t{down}{page_up}", "V0"),
    ("\t\t{wheel_down}{wheel_down}{wheel_up}", "V1"),
    ("\x1b[<0;10;18M", "V6"),
    ("\t\t{end}\x1b[<0;10;12M", "V19"),
  )
  expect selected_after(keys, long_table()) == "● match {variety}"
}

test "while a row is being read, the list's keys do nothing, and then it's as it was" {
  keys = "\r\r{each("", "\t", "\t\t")}{down}"
  expect screen_after("{keys}r\rdxl+n{down}{each(escape, "q")}") == screen_after(keys)
  expect selected_after("{keys}r{end}{escape}") == selected_after(keys)
  expect screen_after("\tr") == screen_after("\t")
}

test "another rival's markers are shown from the first" {
  expect screen_after("\t\t\r\t{end}\t{down}", long_table()).contains("M0 0 2 untested")
}

test "after a change, the best test and the best candidate are selected again" {
  known = long_table()
  scrolled = "\r\r{end}\t\t{end}\t"
  (change, back_to_tests) =
    each(("\r\r", ""), ("\t\r{down}\r", "\t\t"), ("\td", "\t\t"), ("\tny", ""))
  keys = "{scrolled}{change}{back_to_tests}"
  expect selected_after(keys, known) == selected_after("{keys}{home}", known)
  expect selected_after("{keys}\t\t", known) == selected_after("{keys}\t\t{home}", known)
}

test "a result that's being changed starts at its present value" {
  expect selected_after("\r{down}\r\t\r") == "B 2"
}

test "an opened variety's conflicts wrap" {
  shown = screen_after("{"\r\r".repeat(5)}/v1\r", long_table())
  expect shown.contains("and 1 more.")
}

fn headline_color(keys: Str, known: Reference = grove()) -> Color? {
  frame = terminal_after(keys, App(known)).frame
  frame.runs()[0].first_where(run => not run.text.is_blank())?.style.color
}

test "only a winner is announced in green" {
  expect headline_color("") == :usual and headline_color("\r\r\r\r") == :green
  expect headline_color("\r\r\r{down}\r") == :yellow
  expect headline_color("\r{down}\r", table_of("v,M1\nAsh,\nElm,B")) == :yellow
  expect headline_color("\r{down}{down}\r") == :red
}

fn color_of(text: Str, terminal: Terminal) -> Color? {
  terminal.frame.runs()
    .flat_map(line => line)
    .first_where(run => run.text.contains(text))?.style.color
}

test "each standing has its color, in the label's line and in the list of samples" {
  (row, standing, color) = each(
    (0, "confirmed", Color.green),
    (1, "possible", Color.usual),
    (2, "doubtful", Color.yellow),
    (3, "contradicted", Color.red),
    (4, "not in table", Color.yellow),
  )
  state = app_of(three_trees, five_labels)
  expect color_of(": {standing}.", terminal_after(opening(row), state)) == color
  expect color_of(standing, terminal_after("s", state)) == color
}

type Extent = Int where 1 <= it <= 100

test "no keys or clicks, at any size, lose a variety" (
  world: World,
  choices: [u8; 30],
  size: (Extent, Extent),
) {
  set_time_limit(120s)
  var terminal = Terminal(App(world.reference()), size)
  for choice in choices {
    events = terminal.session.active_events().filter(event => event is not :key(:char('q'), _))
    terminal.session.send_event(events[choice % events.size])
    terminal.draw()
    found = terminal.screen.app.findings.candidates
    listed = List.filled_by(world.rows().size, row => found.at_row(row).0)
    expect Set.of(listed).size == world.rows().size
  }
}
