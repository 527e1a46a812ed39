// What the screen shows, and what each key does.
import extra/term_ui as ui
import extra/tui { Style }
import ./app { App }
import ./grid_view { Room }
import ./scope { grand_total }

// This runs again after every key, so change the state only inside a handler, such as
// `if ui.is_pressed(…)`.
pub fn show(edit app: App, file_name: Str) {
  title_bar(file_name)
  ui.with_size((width, height) => grid_area(edit app, Room.of(app, width, height)))
  ui.separator()
  ui.label(" {cell_details(app)}")
  if ui.is_pressed(:char('q'), help: "quit") { ui.quit() }
  ui.key_help()
}

fn title_bar(file_name: Str) {
  ui.row(gap: 2, padding: (1, 0), style: Style { reverse: true }, () => {
    ui.label(file_name, style: Style { bold: true }, width: :fill)
  })
}

fn grid_area(edit app: App, room: Room) {
  if ui.is_pressed(:up) { app.move(-1, 0) }
  if ui.is_pressed(:down) { app.move(1, 0) }
  if ui.is_pressed(:left) { app.move(0, -1) }
  if ui.is_pressed(:right) { app.move(0, 1) }
  if ui.is_pressed(:page_up) { app.move(-room.rows, 0) }
  if ui.is_pressed(:page_down) { app.move(room.rows, 0) }
  if ui.is_pressed(:home) { app.move(0, -app.grid.columns.size) }
  if ui.is_pressed(:end) { app.move(0, app.grid.columns.size) }
  if ui.is_pressed(:char('t')) { app.move(-app.grid.rows.size, 0) }
  if ui.is_pressed(:char('b')) { app.move(app.grid.rows.size, 0) }

  // This gives the same answer in every pass, so it needn't be in a handler.
  app.scroll = grid_view.scroll_to_cursor(app, room)
  ui.canvas((edit frame) => grid_view.draw(edit frame, app, room))
}

fn cell_details(app: App) -> Text {
  scope = app.scope_at(app.cursor) else return "There are no figures here."
  summary = app.totals.get(scope)
  name = if scope == grand_total { "Grand total" } else { app.names.describe(scope) }
  facts = [
    "{name}: {summary.units.with_commas()}",
    "last year {summary.last_year.with_commas()}",
    summary.figures.with_noun("figure", "figures"),
  ]
  facts.join(" · ")
}
