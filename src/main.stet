// Loads a reference table and any sheet of samples, and runs the identification key on the
// terminal.
import cli
import io
import printf
import screen_io { ScreenIo }
import system
import terminal
import extra/term_ui as ui
import ./allowance { Allowance }
import ./app { App }
import ./csv_rows { BadFile }
import ./reference_csv
import ./report
import ./sample_csv
import ./view { Screen }
import ./wording

// Narrows down a sample's crop variety from its marker results.
data Options {
  table: cli.File,        // a CSV file with a row for each variety and a column for each marker
  sheet: cli.File?,       // a CSV file with a row for each sample, and its label and results
  report: Bool,           // print a CSV row for each sample, and don't use the terminal
  tolerance: Allowance?,  // in the report, tolerate this share of each sample's results, as in 2%
}
  where sheet is not none or not report, "--report needs a sheet",
    report or tolerance is none, "--tolerance needs --report"

Options is cli.Cli {
  table as "TABLE", sheet as "SHEET", tolerance as "--tolerance P%"
}

// How long the program has to finish after a signal such as SIGTERM. It still has each sample's
// summary to work out and print.
fn time_to_stop(state: App) -> Duration { 5s + 1s * state.sample_count() }

// Takes over the terminal, runs the view until it ends, and then puts the terminal back.
fn run_on_screen(edit state: Screen) -> ui.Ending {
  grace = time_to_stop(state.app)
  (ending, received) = terminal.full_screen(grace, screen => with ScreenIo = screen.io() {
    ui.run(edit state, (edit draft, edit provider) => with ui.View = edit provider {
      view.show(edit draft)
    })
  })

  // If a signal stopped the program, it exits by that signal once main has returned.
  if received is some(signal) { Signals.exit_with_signal(signal) }
  ending
}

fn load(options: Options) -> App {
  known = reference_csv.parse(io.read_text(options.table.path()))
  sheet = options.sheet else return App(known)
  text = io.read_text(sheet.path())
  samples = sample_csv.parse(text, known) catch e {
    fail BadFile { message: "{sheet.text()}: {e.message}" }
  }

  App.with_sheet(known, samples)
}

fn main() -> u8 {
  options = cli.read<Options>("which-variety") catch e { return cli.report(e) }
  loaded = load(options) catch e {
    return match e {
      io.Error(unread) => io.report(1, "which-variety: {unread}")
      BadFile(bad) => io.report(1, "which-variety: {system.unquoted_line(bad.message)}")
    }
  }

  if options.report {
    io.write_stdout(report.write(loaded, options.tolerance)) catch e {
      return io.report(1, "which-variety: {e}")
    }

    return 0
  }

  var state = Screen(loaded)
  ending = run_on_screen(edit state) catch e {
    return io.report(1, "which-variety: can't use the terminal: {e}")
  }

  // Nothing is saved, so the work is left in the terminal, however the program ended.
  state.app.for_each_sample(opened => {
    for line in wording.closing_lines(opened) { Console.print(printf.replace_control_chars(line)) }
  })

  match ending {
    :quit => 0
    :interrupted => 130  // as a shell reports Ctrl-C
  }
}
