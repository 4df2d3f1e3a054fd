// A list with columns, whose cells wrap. `ui.table_list` scrolls by lines, so either of its edges
// can cut a cell with no mark. This scrolls by rows, and marks the one row that it may have to cut.
import extra/term_ui as ui
import extra/tui { Constraint, Run, Style }
import ./row_reader

pub type RowList {
  pub selected: Size = 0,
  top: Size = 0,
  // For each column, the widest text that has been near the selection, so that it never narrows.
  widest: List<Size> = [],
  is_reading: Bool = false,
}

pub fn RowList.starting_at(selected: Size) -> RowList { RowList { selected } }

// `cell` gives the text in a row and a column. Afterwards `selected` is below `count`, or is 0.
pub fn RowList.show(
  edit self,
  name: Str,
  columns: [ui.TableColumn],
  count: Size,
  cell: fn(Size, Size) -> Run,
) {
  @selected = min(@selected, max(count - 1, 0))
  ui.control(name, width: :fill, height: :fill, has_focus => ui.with_size((width, height) => {
    room = max(height - 1, 0)  // The headings take a line.
    @measure(columns, count, room, cell)
    widths = @column_widths(columns, width)
    rows = @rows_in_view(count, room, row => wrap_row(row, widths, cell))
    headings(columns, widths)
    ui.row(height: :fill, () => {
      ui.column(width: :fill, () => for row in rows { @show_row(row, columns, widths, has_focus) })
      scrollbar(@top, rows.size, count, room)
    })

    ui.on_event(event => @move(event, count, page: max(rows.size - 1, 1)))
  }))

  if count > 0 and ui.is_pressed(:char('r'), help: "read") { @is_reading = true }
  if @is_reading {
    @is_reading = row_reader.show(@selected, columns, cell) is :open
  }
}

fn RowList.move(edit self, event: tui.Event, count: Size, page: Size) -> Bool {
  wanted = match event {
    :key(:up, :plain) | :mouse(tui.MouseEvent { act: :scroll_up, .. }) => @selected - 1
    :key(:down, :plain) | :mouse(tui.MouseEvent { act: :scroll_down, .. }) => @selected + 1
    :key(:page_up, :plain) => @selected - page
    :key(:page_down, :plain) => @selected + page
    :key(:home, :plain) => 0
    :key(:end, :plain) => count - 1
    else => return false
  }

  @selected = max(min(wanted, count - 1), 0)
  true
}

// Any row that's in view is within `room` of the selected one.
fn RowList.measure(
  edit self,
  columns: [ui.TableColumn],
  count: Size,
  room: Size,
  cell: fn(Size, Size) -> Run,
) {
  @widest.grow_to(columns.size, 0)
  for at, column in columns {
    if column.width is not :fit | :at_most(_) { continue }
    for row in max(@selected - room, 0)..min(@selected + room, count) {
      @widest[at] = max(@widest[at], tui.display_width(cell(row, at).text))
    }
  }
}

// So that a very wide cost can't push the next column out of sight.
const min_fill_width = 8

fn RowList.column_widths(self, columns: [ui.TableColumn], width: Size) -> List<Size> {
  constraints = List.filled_by(columns.size, at => {
    title = tui.display_width(columns[at].title)
    widest = max(@widest[at], title)
    match columns[at].width {
      :fixed(size) => Constraint { basis: size, shrink: 0 }
      :fit => Constraint { basis: widest, shrink: 0 }
      :at_most(size) => Constraint { basis: min(widest, size), min_size: title }
      else => Constraint { basis: 0, min_size: min_fill_width, grow: 1 }
    }
  })

  // Each column is followed by a gap, or by the scrollbar.
  tui.split(constraints, max(width - columns.size, 0)).map(segment => segment.size)
}

data Cell { lines: List<Text>, style: Style }

// `height` is the number of lines that are shown, which is fewer than a cell has if that's cut.
data Row { at: Size, cells: List<Cell>, height: Size }

fn wrap_row(at: Size, widths: [Size], cell: fn(Size, Size) -> Run) -> Row {
  cells = List.filled_by(widths.size, column => {
    run = cell(at, column)
    lines = tui.wrap([run], widths[column]).map(line => line.map(part => part.text).join(""))
    Cell { lines, style: run.style }
  })

  Row { at, cells, height: max(cells.map(each => each.lines.size).max() else 1, 1) }
}

// Scrolls as little as keeps the selected row in view. Only the last of these rows can be cut.
fn RowList.rows_in_view(edit self, count: Size, room: Size, wrap: fn(Size) -> Row) -> List<Row> {
  if count == 0 or room == 0 { return [] }
  var rows: List<Row> = [wrap(@selected)]
  var used = rows[0].height
  add_rows_above(edit rows, edit used, room, @top, wrap)
  for at in @selected + 1..count {
    if used >= room { break }
    rows.push(wrap(at))
    used += rows[rows.size - 1].height
  }

  // There's still room only if the list has ended.
  add_rows_above(edit rows, edit used, room, 0, wrap)
  if used > room { rows[rows.size - 1].height -= used - room }
  @top = rows[0].at
  rows
}

fn add_rows_above(
  edit rows: List<Row>,
  edit used: Size,
  room: Size,
  top: Size,
  wrap: fn(Size) -> Row,
) {
  while rows[0].at > top and used < room {
    above = wrap(rows[0].at - 1)
    if used + above.height > room { return }
    used += above.height
    rows.insert(0, above)
  }
}

// If the lines don't all fit, the last that does ends in an ellipsis.
fn Cell.text_within(self, width: Size, height: Size) -> Text {
  var shown = copy @lines.first_items(height)
  if @lines.size > height {
    shown[height - 1] = tui.truncate(@lines[height - 1..].join(""), width)
  }

  shown.map(line => line.trim_end()).join("\n")
}

fn headings(columns: [ui.TableColumn], widths: [Size]) {
  ui.row(
    height: :fixed(1),
    gap: 1,
    style: Style { bold: true },
    () => for at, column in columns {
      ui.label(column.title, align: column.align, width: :fixed(widths[at]))
    },
  )
}

fn RowList.show_row(
  edit self,
  row: Row,
  columns: [ui.TableColumn],
  widths: [Size],
  has_focus: Bool,
) {
  highlight = if has_focus { ui.theme().selection } else { ui.theme().inactive_selection }
  style = if row.at == @selected { highlight } else { Style {} }
  ui.row(height: :fixed(row.height), gap: 1, style: style, () => {
    for at, cell in row.cells {
      text = cell.text_within(widths[at], row.height)
      ui.text(text, style: cell.style, align: columns[at].align, width: :fixed(widths[at]))
    }

    if ui.is_clicked() { @selected = row.at }
  })
}

fn scrollbar(top: Size, shown: Size, count: Size, room: Size) {
  var bar = ""
  if 0 < shown < count {
    size = max(room * shown / count, 1)
    bar = "\n".repeat((room - size) * top / (count - shown)) + "┃\n".repeat(size - 1) + "┃"
  }

  ui.text(bar, style: ui.theme().muted, width: :fixed(1))
}
