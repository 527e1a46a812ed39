// Divides the middle of the screen among the grid, the details of a cell and a long message.
// Drawing goes by this, and so does paging.
import ./app { App }
import ./grid_view { Room }
import ./labels
import ./messages { Notice }
import ./scope { grand_total }

// The size of what lies between the title bar and the notice's line.
pub data Extent { width: Size = 0, height: Size = 0 }

// These run from top to bottom, with a separator under the grid.
pub data Panes {
  grid: Room,
  // The lines that describe the cursor's cell.
  details: List<Text>,
  // What the notice's own line has no room for.
  message_start: List<Text>,
}

pub fn Panes.of(app: App, notice: Notice?, extent: Extent) -> Panes {
  Extent { width, height } = extent
  message_start = lines_above_notice(app, notice, width)

  // Each line after the first costs the grid a row, and it needs one for the cursor.
  most_rows = Room.of(app, width, max(height - 2, 0)).rows
  most_lines = min(labels.max_lines, most_rows - message_start.size)
  details: List<Text> = if most_lines > 0 {
    labels.wrap(cell_details(app), width, most_lines, indent: " ")
  } else {
    []
  }

  grid = Room.of(app, width, max(height - 1 - details.size - message_start.size, 0))
  Panes { grid, details, message_start }
}

fn lines_above_notice(app: App, notice: Notice?, columns: Size) -> List<Text> {
  some(:changed(change, drift)) = notice else return []
  var lines = messages.change_lines(change, drift, app.names.value, columns)
  _ = lines.pop()
  lines
}

fn cell_details(app: App) -> Text {
  scope = app.scope_at(app.cursor) else return messages.no_figures
  summary = app.book.totals.get(scope)
  name = if scope == grand_total { "Grand total" } else { app.names.describe(scope) }
  was = if summary.units == summary.saved_units {
    ""
  } else {
    " (was {summary.saved_units.with_commas()})"
  }

  var facts: List<Text> = [
    "{name}: {summary.units.with_commas()}{was}",
    "last year {summary.last_year.with_commas()}",
    summary.figures.with_noun("figure", "figures"),
  ]
  if app.book.plan.locks.has(scope) {
    facts.push("locked")
  } else if summary.frozen > 0 {
    facts.push("{summary.frozen.with_commas()} frozen")
  }

  facts.join(" · ")
}
