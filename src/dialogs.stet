// The boxes that open over the grid.
import extra/term_ui as ui
import ./app { App }

const max_list_rows = 10

// A lock may have been made in another view, so this is the one place that shows them all.
pub fn locks(edit app: App, selected: Size) {
  scopes = app.book.plan.locks.keys()
  ui.dialog("locks", "Locks", width: :fixed(60), () => {
    if scopes.is_empty() {
      ui.label("Nothing is locked.")
    } else {
      height: ui.Length = :fixed(min(scopes.size, max_list_rows))
      chosen = ui.list("locks", scopes.size, selected, height: height, i => ui.row(gap: 1, () => {
        ui.label(app.names.describe(scopes[i]), width: :fill)
        ui.label(app.book.totals.get(scopes[i]).units.with_commas())
      }))

      app.mode = :listing_locks(chosen)
      if ui.is_pressed(:char('u'), help: "unlock") { app.unlock(scopes[chosen]) }
    }

    if ui.is_pressed(:escape, help: "close") { app.mode = :browsing }
    ui.separator()
    ui.key_help()
  })
}
