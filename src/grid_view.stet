// Draws the part of the grid that fits on the screen.
import unicode
import extra/tui { Frame, Style }
import ./app { App, Position }
import ./layout
import ./totals { Summary }

const heading_style = Style { color: :cyan }
const typing_style = Style { color: :cyan, reverse: true, bold: true }
const rule_style = Style { dim: true }

// A column has a space before its numbers, and room for two marks after them.
const column_padding = 3
const min_number_width = 6
const max_heading_width = 16

// The room that a screen has for the grid.
pub data Room {
  // The width of the row titles.
  title_width: Size,
  // The width of all the columns.
  width: Size,
  // How many lines the column headings take, not counting the rule under them.
  heading_lines: Size,
  rows: Size,
}

pub fn Room.of(app: App, width: Size, height: Size) -> Room {
  title_width = (width / 3).clamp(0, 40)
  heading_lines = max(app.grid.layout.columns.size, 1)
  rows = max(height - heading_lines - 1, 1)
  Room { title_width, width: max(width - title_width - 1, 0), heading_lines, rows }
}

// Returns the scroll position that shows the cursor, and is nearest to the current one.
pub fn scroll_to_cursor(app: App, room: Room) -> Position {
  top = min(app.scroll.row, max(app.grid.rows.size - room.rows, 0))
  row = top.clamp(max(app.cursor.row - room.rows + 1, 0), app.cursor.row)

  var column = app.cursor.column, used = column_width(app, app.cursor.column)
  while column > app.scroll.column and used + column_width(app, column - 1) <= room.width {
    column -= 1
    used += column_width(app, column)
  }

  Position { row, column }
}

// No figure is negative, so a column's widest number is its total, in the first row.
fn column_width(app: App, column: Size) -> Size {
  header = app.grid.columns[column]
  digits = app.book.totals.get(header.scope).units.with_commas().size
  heading = header.path.map(group => tui.display_width(app.names.describe(group))).max() else 0
  max(max(digits, min_number_width), min(heading, max_heading_width)) + column_padding
}

pub fn draw(edit frame: Frame, app: App, room: Room) {
  end_row = min(app.scroll.row + room.rows, app.grid.rows.size)
  draw_titles(edit frame, app, room, end_row)

  var x = room.title_width + 1, column = app.scroll.column
  while column < app.grid.columns.size {
    // Only the first column is ever squeezed. Any other is left out if it doesn't fit.
    wanted = column_width(app, column)
    if x + wanted > frame.columns and column > app.scroll.column { break }
    width = min(wanted, room.width)
    draw_heading(edit frame, app, column, x, width)
    for row in app.scroll.row..end_row {
      draw_cell(edit frame, app, Position { row, column }, x, line_of(app, room, row), width)
    }

    x += width
    column += 1
  }

  if app.scroll.column > 0 {
    frame.put(room.title_width + 1, room.heading_lines, "◀", Style {})
  }

  if column < app.grid.columns.size {
    frame.put(frame.columns - 1, room.heading_lines, "▶", Style {})
  }
}

fn line_of(app: App, room: Room, row: Size) -> Int { room.heading_lines + 1 + row - app.scroll.row }

// Draws the row titles, and the rules that set them and the headings apart.
fn draw_titles(edit frame: Frame, app: App, room: Room, end_row: Size) {
  for line in 0..line_of(app, room, end_row) { frame.put(room.title_width, line, "│", rule_style) }
  rule = "─".repeat(room.title_width) + "┼" + "─".repeat(room.width)
  frame.put(0, room.heading_lines, rule, rule_style)

  corner = layout.describe(app.grid.layout.rows)
  frame.put(0, room.heading_lines - 1, tui.truncate(" {corner}", room.title_width), rule_style)

  for row in app.scroll.row..end_row {
    header = app.grid.rows[row]
    name = if header.path.last() is some(group) { app.names.describe(group) } else { "Total" }
    title = tui.truncate(" " + "  ".repeat(header.path.size) + name, room.title_width)
    is_total = app.grid.is_total_row(row)
    style = Style { ..heading_style, bold: is_total, reverse: row == app.cursor.row }
    frame.put(0, line_of(app, room, row), title, style)
  }
}

// A heading has a line for each grouping. A group is named over the first of its columns in view.
fn draw_heading(edit frame: Frame, app: App, column: Size, x: Size, width: Size) {
  path = app.grid.columns[column].path

  // With no groupings, the only column has no parts and no group to be named by. So its heading is
  // a total's, though its cells aren't bold.
  is_total = app.grid.is_total_column(column) or path.is_empty()
  var lines = path.map(group => app.names.describe(group))
  if is_total { lines.push("Total") }

  text_width = max(width - column_padding, 0)
  for line, name in lines {
    if line < path.size - 1 and column > app.scroll.column { continue }
    is_current = column == app.cursor.column and line == lines.size - 1
    text = unicode.pad_start(tui.truncate(name, text_width), text_width)
    frame.put(x, line, " {text}  ", Style { ..heading_style, bold: is_total, reverse: is_current })
  }
}

fn draw_cell(edit frame: Frame, app: App, at: Position, x: Size, line: Int, width: Size) {
  text_width = max(width - column_padding, 0)
  is_current = at == app.cursor
  scope = app.scope_at(at) else {
    empty = unicode.pad_start("·", text_width)
    return frame.put(x, line, " {empty}  ", Style { dim: not is_current, reverse: is_current })
  }

  if is_current and app.mode is :typing(typed) {
    text = unicode.pad_start(unicode.truncate_start(typed, text_width), text_width)
    return frame.put(x, line, " {text}  ", typing_style)
  }

  summary = app.book.totals.get(scope)
  is_total = app.grid.is_total_row(at.row) or app.grid.is_total_column(at.column)
  style = Style { ..cell_style(summary, is_current), bold: is_total }
  marks = change_mark(summary) + lock_mark(summary)
  frame.put(x, line, " {number(summary.units, text_width)}{marks}", style)
}

fn cell_style(summary: Summary, is_current: Bool) -> Style {
  if is_current { return Style { reverse: true } }
  if summary.just_changed > 0 { return Style { color: :black, background: :yellow } }
  if summary.unsaved > 0 { return Style { color: :yellow } }
  if summary.frozen == summary.figures { Style { color: :magenta } } else { Style {} }
}

// The marks say what the colors do, for a terminal that has none.
fn change_mark(summary: Summary) -> Str {
  if summary.units > summary.saved_units { return "▲" }
  if summary.units < summary.saved_units { return "▼" }
  if summary.unsaved > 0 { "~" } else { " " }
}

fn lock_mark(summary: Summary) -> Str {
  if summary.frozen == summary.figures { "■" } else if summary.frozen > 0 { "□" } else { " " }
}

// A number that was cut short would read as a smaller one, so it's shown whole or not at all.
fn number(units: Int, width: Size) -> Text {
  digits = units.with_commas()
  if digits.size <= width { digits.pad_start(width) } else { "#".repeat(width) }
}
