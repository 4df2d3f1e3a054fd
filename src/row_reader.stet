// The dialog that shows a list's selected row whole.
import extra/term_ui as ui
import extra/tui { Run, Style }
import ./dialog { Outcome, is_back_pressed }

pub fn show(row: Size, columns: [ui.TableColumn], cell: fn(Size, Size) -> Run) -> Outcome<()> {
  var outcome: Outcome<()> = :open
  ui.dialog("reader", "Selected row", width: :fill, height: :fill, () => {
    ui.scroll(
      "text",
      () => for at, column in columns {
        text = cell(row, at).text
        if text.is_empty() { continue }
        ui.text(column.title, style: Style { bold: true })
        ui.text(text)
      },
    )

    if is_back_pressed() { outcome = :canceled }
    ui.key_help()
  })

  outcome
}
