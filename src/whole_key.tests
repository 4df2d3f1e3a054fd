// Follows tables from their CSV text to the screen and the summary. Drawn tables and actions come
// first, and then examples of what labs write.
import csv
import random { Rng }
import ./allowance { Allowance }
import ./driver { Terminal, down, escape, home, roomy, terminal_after }
import ./model { Model }
import ./drawn_sheets { draw_sheet }
import ./report
import ./drawn_tables { draw_table }
import ./wording
import ./worlds { app_of }

fn Terminal.select(edit self, list: Str, row: Int) {
  for _ in 0..3 {
    if @session.focused_name() != list { @press("\t") }
  }

  expect @session.focused_name() == list
  @press(home + down.repeat(row))
}

fn check_main_screen(terminal: Terminal, model: Model) {
  expect terminal.top_lines() == model.top_lines()
  expect terminal.rows("Next test, best first")[1..] == model.test_rows()
  expect terminal.rows("Results: {model.tested().size}")[1..] == model.result_rows()
  expect terminal.rows(model.candidates_title())[1..] == model.candidate_rows()
  expect wording.summary(terminal.screen.app) == model.summary()
}

// Picks a result in the dialog that has just been opened.
fn pick_result(edit terminal: Terminal, edit model: Model, edit rng: Rng, marker: Int) {
  choices = model.choices(marker)
  shown = terminal.rows("Pick one")
  expect shown[0] == "Result for {model.marker_name(marker)}"
  expect shown[2..shown.size - 1] == model.choice_rows(marker)
  row = min(rng.below(choices.size), rng.below(choices.size))
  terminal.press("{home}{down.repeat(row)}\r")
  model.results[marker] = choices[row]
}

// Goes through the rivals of the variety that has just been opened, and then closes it.
fn check_comparison(edit terminal: Terminal, model: Model, opened: Int) {
  top = [model.conflicts_line(opened)] + model.label_lines()
  expect terminal.rows(model.name(opened))[..top.size] == top
  expect terminal.rows(model.name(opened))[top.size].starts_with("╭ Closest rivals")
  expect terminal.rows("Closest rivals")[1..] == model.rival_rows(opened)
  for rival in model.rivals(opened) {
    expect terminal.rows("What separates it from {model.name(rival)}")
      == model.separator_rows(opened, rival)
    terminal.press(down)
  }

  terminal.press(escape)
}

// Selects one of these items in a list on the main screen, and returns it.
fn select_any(edit terminal: Terminal, edit rng: Rng, list: Str, items: [Int]) -> Int? {
  if items.is_empty() { return none }
  row = rng.below(items.size)
  terminal.select(list, row)
  items[row]
}

type Action =
  | enter
  | find
  | change
  | delete
  | toggle
  | open
  | label
  | loosen
  | tighten
  | start_again

// Entering is the commonest, so that samples get far enough to have a verdict.
const actions: List<Action> = [:enter, :enter, :enter, :enter, :enter, :enter] + Action.all

fn act(edit terminal: Terminal, edit model: Model, edit rng: Rng) {
  match actions[rng.below(actions.size)] {
    :enter => if select_any(edit terminal, edit rng, "tests", model.tests()) is some(marker) {
      terminal.press("\r")
      pick_result(edit terminal, edit model, edit rng, marker)
    }
    :find => {
      marker = rng.below(model.results.size)
      terminal.press("/{model.marker_name(marker)}\r")
      pick_result(edit terminal, edit model, edit rng, marker)
    }
    :change => if select_any(edit terminal, edit rng, "results", model.tested()) is some(marker) {
      terminal.press("\r")
      pick_result(edit terminal, edit model, edit rng, marker)
    }
    :delete => if select_any(edit terminal, edit rng, "results", model.tested()) is some(marker) {
      terminal.press("d")
      model.results[marker] = none
    }
    :toggle => if select_any(edit terminal, edit rng, "tests", model.tests()) is some(marker) {
      terminal.press("x")
      if model.table.markers[marker].tenths is not none {
        model.can_run[marker] = not model.can_run[marker]
      }
    }
    :open => if select_any(edit terminal, edit rng, "candidates", model.candidates())
        is some(variety) {
      terminal.press("\r")
      if rng.below(2) == 0 {
        terminal.press("l")
        model.toggle_label(variety)
      }

      check_comparison(edit terminal, model, variety)
    }
    :label => if select_any(edit terminal, edit rng, "candidates", model.candidates())
        is some(variety) {
      terminal.press("l")
      model.toggle_label(variety)
    }
    :loosen => {
      terminal.press("+")
      model.tolerance = min(model.tolerance + 1, model.results.size)
    }
    :tighten => {
      terminal.press("-")
      model.tolerance = max(model.tolerance - 1, 1)
    }
    :start_again => {
      terminal.press("ny")
      if not model.samples.is_empty() { return }
      (model.results, model.label) = (model.results.map(_ => none), none)
    }
  }
}

test "the screen and the summary are the model's after every action" (seed: u32) {
  set_time_limit(120s)
  var rng = random.new(seed)
  var model = Model(draw_table(edit rng)), terminal = Terminal(app_of(model.table.text), roomy)
  check_main_screen(terminal, model)
  for _ in 0..16 {
    act(edit terminal, edit model, edit rng)
    check_main_screen(terminal, model)
  }
}

test "with a sheet, so are the list of samples and all that's printed at the end" (seed: u32) {
  set_time_limit(120s)
  var rng = random.new(seed)
  table = draw_table(edit rng)
  sheet = draw_sheet(edit rng, table)
  var model = Model.with_sheet(table, sheet.samples)
  var terminal = Terminal(app_of(table.text, sheet.text), roomy)
  check_main_screen(terminal, model)
  for _ in 0..4 {
    for _ in 0..3 {
      act(edit terminal, edit model, edit rng)
      check_main_screen(terminal, model)
    }

    terminal.press("s")
    expect terminal.rows("Samples")[1..=sheet.samples.size] == model.sample_rows()
    row = rng.below(sheet.samples.size)
    terminal.press("{home}{down.repeat(row)}\r")
    model = model.after_opening(row)
    check_main_screen(terminal, model)
  }

  var printed = List<Text>()
  terminal.screen.app.for_each_sample(opened => printed += wording.closing_lines(opened))
  expect printed == model.sheet_summary()
}

test "however a sheet is spelled, its report is the model's" (seed: u32) {
  set_time_limit(120s)
  var rng = random.new(seed)
  table = draw_table(edit rng)
  sheet = draw_sheet(edit rng, table)
  written = report.write(app_of(table.text, sheet.text))
  expect csv.rows(written, ',')[1..] == Model.with_sheet(table, sheet.samples).report_rows()
}

test "so is its report at any percentage" (seed: u32) {
  set_time_limit(120s)
  var rng = random.new(seed)
  table = draw_table(edit rng)
  sheet = draw_sheet(edit rng, table)
  percent = 1 + rng.below(100)
  written = report.write(app_of(table.text, sheet.text), Allowance { percent })
  expect csv.rows(written, ',')[1..] == Model.with_sheet(table, sheet.samples).report_rows(percent)
}

// This asks the model for no answers, so it would catch a mistake that the model shared.
test "raising the percentage keeps a row's matches, look-alikes, near misses and confirmation" (
  seed: u32,
) {
  set_time_limit(120s)
  var rng = random.new(seed)
  table = draw_table(edit rng)
  state = app_of(table.text, draw_sheet(edit rng, table).text)
  var before = csv.rows(report.write(state), ',')
  for percent in [1, 34, 50, 67, 99, 100] {
    after = csv.rows(report.write(state, Allowance { percent }), ',')
    expect after.size == before.size
    for at, row in after {
      was = before[at]
      expect row[5..=6] == was[5..=6] and (row[3] == "confirmed") == (was[3] == "confirmed")
      expect row[7].starts_with(was[7])  // The nearest come first, so new ones follow.
    }

    before = after
  }
}

// This asks the model for no answers, so it would catch a mistake that the model shared.
test "a sample from a sheet has the candidates that picking its results by hand gives" (seed: u32) {
  set_time_limit(120s)
  var rng = random.new(seed)
  table = draw_table(edit rng)
  sheet = draw_sheet(edit rng, table)
  row = rng.below(sheet.samples.size)
  var from_sheet = Terminal(app_of(table.text, sheet.text), roomy)
  var by_hand = Terminal(app_of(table.text), roomy)
  from_sheet.press("s{down.repeat(row)}\r")
  for marker, drawn in table.markers {
    found = sheet.samples[row].results[marker] else continue
    choice = drawn.values.find_where(value => value == found) else drawn.values.size
    by_hand.press("/{drawn.name}\r{down.repeat(choice)}\r")
  }

  expect from_sheet.rows_under("╭ Candidates: ") == by_hand.rows_under("╭ Candidates: ")
}

// This asks the model for no answers, so it would catch a mistake that the model shared.
test "a variety's own results, in any order, leave it a match, or a near miss if one is wrong" (
  seed: u32,
) {
  set_time_limit(120s)
  var rng = random.new(seed)
  table = draw_table(edit rng)
  truth = table.varieties[rng.below(table.varieties.size)]
  mistaken = rng.below(2 * table.markers.size)  // Half of the samples have no mistake.

  // Where the table is blank, the sample may show anything.
  var entries = List<Text>()
  for marker, drawn in table.markers {
    right_row = drawn.values.find_where(value => value == truth.cells[marker])
    row = if marker != mistaken and right_row is some(at) {
      at
    } else {
      rng.below(drawn.values.size + 1)
    }

    entries.push("/{drawn.name}\r{down.repeat(row)}\r")
  }

  var terminal = Terminal(app_of(table.text), roomy)
  var reordered = Terminal(app_of(table.text), roomy)
  for keys in entries {
    terminal.press(keys)
    shown = terminal.rows_under("╭ Candidates: ")
    is_match = shown.any(row => row.starts_with("● match {truth.name}"))
    is_near = shown.any(row => row.starts_with("○ near miss {truth.name}"))
    expect is_match or (is_near and mistaken < table.markers.size)
  }

  rng.shuffle(edit entries)
  reordered.press(entries.join(""))
  expect reordered.frame.text() == terminal.frame.text()
}

// Returns the rows of a marker's picker, each with a value and the matches that it would leave.
fn offered(table: Str, marker: Str = "M1") -> List<Text> {
  shown = terminal_after("/{marker}\r", app_of(table), roomy).rows("Pick one")
  shown[2..shown.size - 1]
}

fn summary_after(table: Str, keys: Str) -> List<Text> {
  wording.summary(terminal_after(keys, app_of(table), roomy).screen.app)
}

test "a failed call among bases doesn't count against its variety" {
  table = "variety,M1\nAsh,NN\nOak,AA\nElm,GG\nFir,---\nYew,NaN\nBox,AN"
  expect offered(table) == ["A 5", "G 5", "another value 4"]
  lines = summary_after(table, "\r\r")
  expect lines.filter(line => line.starts_with("Match: "))
    == ["Match: Ash", "Match: Oak", "Match: Fir", "Match: Yew", "Match: Box"]
  expect lines.any(line => line.starts_with("Near miss: Elm."))
}

test "a failed call among fragment sizes is a blank, but 0 is a value" {
  table = "variety,M1\nAsh,174/180\nOak,-9/-9\nElm,174/-9\nFir,No Call\nYew,0"
  expect offered(table) == ["0 4", "174/180 4", "another value 3"]
  lines = summary_after(table, "\r{down}\r")
  expect lines[0] == "No available marker can separate these: Ash, Oak, Elm, Fir."
  expect lines.last_items(2)
    == ["Look-alike: Yew", "Near miss: Yew. It conflicts at M1 (has 0, sample has 174/180)."]
}

test "a size is offered once, with no point, however it was exported" {
  expect offered("variety,M1\nAsh,174.0\nOak,174\nElm,180.00\nYew,-9.0")
    == ["174 3", "180 2", "another value 1"]
}

test "one genotype doesn't separate varieties by how it's written" {
  table = "variety,M1\nAsh,AG\nOak,GA\nElm,A:G\nYew,G|A\nFir,AA\nBox,A/A"
  expect offered(table) == ["A 2", "A/G 4", "another value 0"]
  lines = summary_after(table, "\r{down}\r")
  expect lines[0] == "No available marker can separate these: Ash, Oak, Elm, Yew."
  expect not lines.any(line => line.starts_with("Look-alike:"))
}

test "each column decides for itself what its letters mean" {
  table = "variety,M1,M2,M3,M4,M5\nAsh,Y,NN,A,AA,A\nOak,N,Nn,AT,AB,R\nElm,N,nn,A/AT,BB,N"
  expect offered(table, "M1") == ["N 2", "Y 1", "another value 0"]
  expect offered(table, "M2") == ["NN 1", "Nn 1", "nn 1", "another value 0"]
  expect offered(table, "M3") == ["A 1", "A/AT 1", "AT 1", "another value 0"]
  expect offered(table, "M4") == ["AA 1", "AB 1", "BB 1", "another value 0"]
  expect offered(table, "M5") == ["A 2", "R 2", "another value 1"]
}

test "the row of costs may say what they are for, and Costa and Price are varieties" {
  terminal = Terminal(
    app_of("variety,M1,M2\n{each("Cost per test", "COSTS/sample")},9,2\nCosta,A,C\nPrice,G,T"),
    roomy,
  )
  expect terminal.top_lines()[0] == "2 of 2 varieties match."
  expect terminal.rows("Next test, best first")[1..] == ["M2 2 1 of 1 pair", "M1 9 1 of 1 pair"]
}

test "a cost that can only be read one way is ranked by that" {
  (separator, cost, ranked) = each(
    (";", "1200", ["M2 50", "M1 1200"]),
    (";", "1,200", ["M1 1.2", "M2 50"]),
    (";", "1.20", ["M1 1.2", "M2 50"]),
    (";", "0.125", ["M1 0.125", "M2 50"]),
    (",", "1.200", ["M1 1.2", "M2 50"]),
    ("\t", "1.200", ["M1 1.2", "M2 50"]),
  )
  terminal = Terminal(
    app_of("variety;M1;M2\ncost;{cost};50\nAsh;A;C\nOak;G;T".replace(";", separator)),
    roomy,
  )
  expect terminal.rows("Next test, best first")[1..] == ranked.map(row => "{row} 1 of 1 pair")
}
