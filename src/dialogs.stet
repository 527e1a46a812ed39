// The boxes that open over the grid.
import extra/term_ui as ui
import ./app { App }
import ./labels
import ./layout
import ./saving

const max_list_rows = 10

const help_lines = [
  ("Arrows", "move, as do Page Up, Page Down, Home and End"),
  ("Tab", "move right, or left with Shift-Tab"),
  ("t  b", "go to the top or the bottom"),
  ("0-9  Enter", "type over the cell. Enter accepts, and Esc cancels"),
  ("", "Arrows, Page Up, Page Down, Home, End, Tab and"),
  ("", "Shift-Tab accept it too, and then move"),
  ("p", "spread by current sizes, or by last year's pattern"),
  ("k", "keep months or regions in proportion when rounding"),
  ("l  u  L", "lock the cell, unlock it, or list all the locks"),
  ("g", "choose the groupings of the rows and columns"),
  ("x", "swap the rows and columns"),
  ("r", "put the cell's figures back as they were saved"),
  ("z  y", "undo or redo"),
  ("s  q", "save or quit"),
  ("", ""),
  ("▲  ▼", "higher or lower than when it was saved"),
  ("~", "the same total, but its figures have changed"),
  ("■  □", "wholly or partly frozen by a lock"),
  ("·", "no figures"),
]

pub fn help(edit app: App) {
  ui.dialog("help", "Keys and marks", width: :fixed(68), () => {
    for (keys, meaning) in help_lines {
      ui.row(() => {
        ui.label(keys, style: ui.theme().focus, width: :fixed(12))
        ui.label(meaning)
      })
    }

    footer(edit app)
  })
}

// The grid behind this follows each change.
pub fn groupings(edit app: App, selected: Size) {
  choices = app.groupings()
  current = app.grid.layout
  ui.dialog("groupings", "Rows and columns", width: :fixed(54), () => {
    ui.label("Rows:    {layout.describe(current.rows)}")
    ui.label("Columns: {layout.describe(current.columns)}")
    ui.separator()
    chosen = ui.list("groupings", choices.size, selected, height: :fixed(choices.size), i => {
      place = if current.rows.has(choices[i]) {
        "in the rows"
      } else if current.columns.has(choices[i]) {
        "in the columns"
      } else {
        "added up"
      }

      ui.label("{choices[i].title.pad_end(12)}{place}")
    })

    app.mode = :grouping(chosen)
    if ui.is_pressed(:char('r'), help: "rows") { app.regroup(choices[chosen], :in_rows) }
    if ui.is_pressed(:char('c'), help: "columns") { app.regroup(choices[chosen], :in_columns) }
    if ui.is_pressed(:char('a'), help: "add up") { app.regroup(choices[chosen], :added_up) }
    footer(edit app)
  })
}

fn footer(edit app: App) {
  if ui.is_pressed(:escape, help: "close") or ui.is_pressed(:enter) { app.mode = :browsing }
  ui.separator()
  ui.key_help()
}

// A lock may have been made in another view, so this is the one place that shows them all.
pub fn locks(edit app: App, selected: Size) {
  scopes = app.book.plan.locks.keys()
  ui.dialog("locks", "Locks", width: :fixed(60), () => {
    if scopes.is_empty() {
      ui.label("Nothing is locked.")
    } else {
      chosen = ui.list("locks", scopes.size, selected, height: :at_most(max_list_rows), i => {
        name = app.names.describe(scopes[i])
        total = app.book.totals.get(scopes[i]).units.with_commas()
        if i == selected {
          selected_lock(name, total)
        } else {
          beside_total(total, () => ui.label(name, width: :fill))
        }
      })

      app.mode = :listing_locks(chosen)
      if ui.is_pressed(:char('u'), help: "unlock") { app.unlock(scopes[chosen]) }
    }

    footer(edit app)
  })
}

fn beside_total(total: Str, draw_name: fn()) {
  ui.row(gap: 1, () => {
    draw_name()
    labels.with_numbers(total, width: :fixed(total.size))
  })
}

fn selected_lock(name: Str, total: Str) {
  ui.with_size(height: :fit, (columns, _) => {
    // The total is wrapped with the name, so that the last line has room for it.
    var lines = labels.wrap("{name} {total}", columns)
    last = lines.pop() else panic("there's always a line")
    for line in lines { labels.with_numbers(line) }
    beside_total(total, () => labels.with_numbers(last.trim_suffix(total).trim_suffix(" ")))
  })
}

pub fn confirm_replace(edit app: App, path: Path) {
  ui.dialog("replace", "Replace the file?", gap: 1, () => {
    ui.text(
      "{path.display()} holds something other than the forecast that you opened or last saved. Replacing it loses that."
    )
    if ui.is_pressed(:char('r'), help: "replace") {
      _ = saving.save(edit app, path, may_replace: true)
    }

    if ui.is_pressed(:escape, help: "don't save") { app.mode = :browsing }
    ui.key_help()
  })
}

pub fn confirm_quit(edit app: App, path: Path) {
  ui.dialog("quit", "Quit?", width: :fixed(54), gap: 1, () => {
    ui.text("Your changes haven't been saved.")
    if ui.is_pressed(:char('s'), help: "save and quit") and saving.save(edit app, path) {
      ui.quit()
    }

    if ui.is_pressed(:char('d'), help: "discard") { ui.quit() }
    if ui.is_pressed(:escape, help: "keep editing") { app.mode = :browsing }
    ui.key_help()
  })
}
