// Follows tables from their CSV text to the screen and the summary. The tables, the sheets and the
// actions are drawn.
import csv
import random { Rng }
import ./allowance { Allowance }
import ./driver { Terminal, down, escape, home, roomy }
import ./model { Model }
import ./drawn_sheets { draw_sheet }
import ./report
import ./drawn_tables { draw_table }
import ./wording
import ./worlds { app_of }

fn Terminal.select(edit self, list: Str, row: Int) {
  for _ in 0..3 {
    if @session.focused_name() != list { @press("\t") }
  }

  expect @session.focused_name() == list
  @press(home + down.repeat(row))
}

fn check_main_screen(terminal: Terminal, model: Model) {
  expect terminal.top_lines() == model.top_lines()
  expect terminal.rows("Next test, best first")[1..] == model.test_rows()
  expect terminal.rows("Results: {model.tested().size}")[1..] == model.result_rows()
  expect terminal.rows(model.candidates_title())[1..] == model.candidate_rows()
  expect wording.summary(terminal.screen.app) == model.summary()
}

// Picks a result in the dialog that has just been opened.
fn pick_result(edit terminal: Terminal, edit model: Model, edit rng: Rng, marker: Int) {
  choices = model.choices(marker)
  shown = terminal.rows("Pick one")
  expect shown[0] == "Result for {model.marker_name(marker)}"
  expect shown[2..shown.size - 1] == model.choice_rows(marker)
  row = min(rng.below(choices.size), rng.below(choices.size))
  terminal.press("{home}{down.repeat(row)}\r")
  model.results[marker] = choices[row]
}

// Goes through the rivals of the variety that has just been opened, and then closes it.
fn check_comparison(edit terminal: Terminal, model: Model, opened: Int) {
  top = [model.conflicts_line(opened)] + model.label_lines()
  expect terminal.rows(model.name(opened))[..top.size] == top
  expect terminal.rows(model.name(opened))[top.size].starts_with("╭ Closest rivals")
  expect terminal.rows("Closest rivals")[1..] == model.rival_rows(opened)
  for rival in model.rivals(opened) {
    expect terminal.rows("What separates it from {model.name(rival)}")
      == model.separator_rows(opened, rival)
    terminal.press(down)
  }

  terminal.press(escape)
}

// Selects one of these items in a list on the main screen, and returns it.
fn select_any(edit terminal: Terminal, edit rng: Rng, list: Str, items: [Int]) -> Int? {
  if items.is_empty() { return none }
  row = rng.below(items.size)
  terminal.select(list, row)
  items[row]
}

type Action =
  | enter
  | find
  | change
  | delete
  | toggle
  | open
  | label
  | loosen
  | tighten
  | start_again

// Entering is the commonest, so that samples get far enough to have a verdict.
const actions: List<Action> = [:enter, :enter, :enter, :enter, :enter, :enter] + Action.all

fn act(edit terminal: Terminal, edit model: Model, edit rng: Rng) {
  match actions[rng.below(actions.size)] {
    :enter => if select_any(edit terminal, edit rng, "tests", model.tests()) is some(marker) {
      terminal.press("\r")
      pick_result(edit terminal, edit model, edit rng, marker)
    }
    :find => {
      marker = rng.below(model.results.size)
      terminal.press("/{model.marker_name(marker)}\r")
      pick_result(edit terminal, edit model, edit rng, marker)
    }
    :change => if select_any(edit terminal, edit rng, "results", model.tested()) is some(marker) {
      terminal.press("\r")
      pick_result(edit terminal, edit model, edit rng, marker)
    }
    :delete => if select_any(edit terminal, edit rng, "results", model.tested()) is some(marker) {
      terminal.press("d")
      model.results[marker] = none
    }
    :toggle => if select_any(edit terminal, edit rng, "tests", model.tests()) is some(marker) {
      terminal.press("x")
      if model.table.markers[marker].tenths is not none {
        model.can_run[marker] = not model.can_run[marker]
      }
    }
    :open => if select_any(edit terminal, edit rng, "candidates", model.candidates())
        is some(variety) {
      terminal.press("\r")
      if rng.below(2) == 0 {
        terminal.press("l")
        model.toggle_label(variety)
      }

      check_comparison(edit terminal, model, variety)
    }
    :label => if select_any(edit terminal, edit rng, "candidates", model.candidates())
        is some(variety) {
      terminal.press("l")
      model.toggle_label(variety)
    }
    :loosen => {
      terminal.press("+")
      model.tolerance = min(model.tolerance + 1, model.results.size)
    }
    :tighten => {
      terminal.press("-")
      model.tolerance = max(model.tolerance - 1, 1)
    }
    :start_again => {
      terminal.press("ny")
      if not model.samples.is_empty() { return }
      (model.results, model.label) = (model.results.map(_ => none), none)
    }
  }
}

test "the screen and the summary are the model's after every action" (seed: u32) {
  set_time_limit(120s)
  var rng = random.new(seed)
  var model = Model(draw_table(edit rng)), terminal = Terminal(app_of(model.table.text), roomy)
  check_main_screen(terminal, model)
  for _ in 0..16 {
    act(edit terminal, edit model, edit rng)
    check_main_screen(terminal, model)
  }
}

test "a sheet's screens, list of samples and printed summaries are the model's" (seed: u32) {
  set_time_limit(120s)
  var rng = random.new(seed)
  table = draw_table(edit rng)
  sheet = draw_sheet(edit rng, table)
  var model = Model.with_sheet(table, sheet.samples)
  var terminal = Terminal(app_of(table.text, sheet.text), roomy)
  check_main_screen(terminal, model)
  for _ in 0..4 {
    for _ in 0..3 {
      act(edit terminal, edit model, edit rng)
      check_main_screen(terminal, model)
    }

    terminal.press("s")
    expect terminal.rows("Samples")[1..=sheet.samples.size] == model.sample_rows()
    row = rng.below(sheet.samples.size)
    terminal.press("{home}{down.repeat(row)}\r")
    model = model.after_opening(row)
    check_main_screen(terminal, model)
  }

  var printed = List<Text>()
  terminal.screen.app.for_each_sample(opened => printed += wording.closing_lines(opened))
  expect printed == model.sheet_summary()
}

test "however a sheet is spelled, its report is the model's" (seed: u32) {
  set_time_limit(120s)
  var rng = random.new(seed)
  table = draw_table(edit rng)
  sheet = draw_sheet(edit rng, table)
  written = report.write(app_of(table.text, sheet.text))
  expect csv.rows(written, ',')[1..] == Model.with_sheet(table, sheet.samples).report_rows()
}

test "at any percentage, a sheet's report is the model's" (seed: u32) {
  set_time_limit(120s)
  var rng = random.new(seed)
  table = draw_table(edit rng)
  sheet = draw_sheet(edit rng, table)
  percent = 1 + rng.below(100)
  written = report.write(app_of(table.text, sheet.text), Allowance { percent })
  expect csv.rows(written, ',')[1..] == Model.with_sheet(table, sheet.samples).report_rows(percent)
}

// This asks the model for no answers, so it would catch a mistake that the model shared.
test "raising the percentage keeps a row's matches, look-alikes, near misses and confirmation" (
  seed: u32,
) {
  set_time_limit(120s)
  var rng = random.new(seed)
  table = draw_table(edit rng)
  state = app_of(table.text, draw_sheet(edit rng, table).text)
  var before = csv.rows(report.write(state), ',')
  for percent in [1, 34, 50, 67, 99, 100] {
    after = csv.rows(report.write(state, Allowance { percent }), ',')
    expect after.size == before.size
    for at, row in after {
      was = before[at]
      expect row[5..=6] == was[5..=6] and (row[3] == "confirmed") == (was[3] == "confirmed")
      expect row[7].starts_with(was[7])  // The nearest come first, so new ones follow.
    }

    before = after
  }
}

// This asks the model for no answers, so it would catch a mistake that the model shared.
test "a sample from a sheet has the candidates that picking its results by hand gives" (seed: u32) {
  set_time_limit(120s)
  var rng = random.new(seed)
  table = draw_table(edit rng)
  sheet = draw_sheet(edit rng, table)
  row = rng.below(sheet.samples.size)
  var from_sheet = Terminal(app_of(table.text, sheet.text), roomy)
  var by_hand = Terminal(app_of(table.text), roomy)
  from_sheet.press("s{down.repeat(row)}\r")
  for marker, drawn in table.markers {
    found = sheet.samples[row].results[marker] else continue
    choice = drawn.values.find_where(value => value == found) else drawn.values.size
    by_hand.press("/{drawn.name}\r{down.repeat(choice)}\r")
  }

  expect from_sheet.rows_under("╭ Candidates: ") == by_hand.rows_under("╭ Candidates: ")
}

// This asks the model for no answers, so it would catch a mistake that the model shared.
test "a variety's own results, in any order, leave it a match, or a near miss if one is wrong" (
  seed: u32,
) {
  set_time_limit(120s)
  var rng = random.new(seed)
  table = draw_table(edit rng)
  truth = table.varieties[rng.below(table.varieties.size)]
  mistaken = rng.below(2 * table.markers.size)  // Half of the samples have no mistake.

  // Where the table is blank, the sample may show anything.
  var entries = List<Text>()
  for marker, drawn in table.markers {
    right_row = drawn.values.find_where(value => value == truth.cells[marker])
    row = if marker != mistaken and right_row is some(at) {
      at
    } else {
      rng.below(drawn.values.size + 1)
    }

    entries.push("/{drawn.name}\r{down.repeat(row)}\r")
  }

  var terminal = Terminal(app_of(table.text), roomy)
  var reordered = Terminal(app_of(table.text), roomy)
  for keys in entries {
    terminal.press(keys)
    shown = terminal.rows_under("╭ Candidates: ")
    is_match = shown.any(row => row.starts_with("● match {truth.name}"))
    is_near = shown.any(row => row.starts_with("○ near miss {truth.name}"))
    expect is_match or (is_near and mistaken < table.markers.size)
  }

  rng.shuffle(edit entries)
  reordered.press(entries.join(""))
  expect reordered.frame.text() == terminal.frame.text()
}
