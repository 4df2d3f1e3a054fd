// How every dialog ends. Its `show` returns an Outcome, and its caller closes it and acts on any
// choice.
import extra/term_ui as ui

// A dialog with nothing to choose between has an `Outcome<()>`.
pub type Outcome<Choice> = open | canceled | chosen(Choice)

// For a dialog that fills the screen. The smaller ones ask for something, and q doesn't close them.
pub fn is_back_pressed() -> Bool {
  ui.is_pressed(:escape, help: "back") or ui.is_pressed(:char('q'))
}
