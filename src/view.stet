// What the screen shows. keys.stet says what each key does.
import extra/term_ui as ui
import extra/tui { Style }
import ./app { App }
import ./dialogs
import ./grid_view
import ./keys { KeyMemory }
import ./labels
import ./messages
import ./panes { Extent, Panes }
import ./saving

const done_style = Style { color: :green }

// `path` is where the forecast is saved.
//
// This runs again after every key, so change the state only inside a handler, such as
// `if ui.is_pressed(…)`.
pub fn show(edit app: App, edit memory: KeyMemory, path: Path) {
  // It quits only if nothing is unsaved, or it has just saved, or the user chose to discard.
  claim before ui.quit() {
    last App.has_unsaved_changes returned false
      or last saving.save returned true
      or (last ui.is_pressed(key, _, _) returned true and key == :char('d'))
  }

  claim never uses ui.quit except [keys.command_keys, dialogs.confirm_quit]

  // It saves only to `path`, and over someone else's work only if the user chose to replace it.
  claim before saving.save(_, to, may_replace) {
    identical(to, path)
      and (not may_replace or (last ui.is_pressed(key, _, _) returned true and key == :char('r')))
  }

  keys.handle(edit app, edit memory, path)
  title_bar(app, path.display())
  ui.with_size((width, height) => {
    extent = Extent { width, height }
    if app.mode is :browsing { memory.browsing_extent = extent }
    grid_and_details(edit app, extent)
  })

  notice_line(app)

  // A dialog lists its own keys.
  ui.row(padding: (1, 0), () => if app.mode.is_on_grid() { ui.key_help() } else { ui.label("") })
  match app.mode {
    :browsing | :typing(_) => {}
    :grouping(selected) => dialogs.groupings(edit app, selected)
    :listing_locks(selected) => dialogs.locks(edit app, selected)
    :confirming_replace => dialogs.confirm_replace(edit app, path)
    :confirming_quit => dialogs.confirm_quit(edit app, path)
    :reading_help => dialogs.help(edit app)
  }
}

fn title_bar(app: App, file_name: Str) {
  ui.row(gap: 2, padding: (1, 0), style: Style { reverse: true }, () => {
    ui.label(file_name, style: Style { bold: true }, width: :fill)

    // On a narrow screen, the other labels are cut and this one isn't.
    unsaved = "Unsaved changes"
    if app.has_unsaved_changes() { ui.label(unsaved, width: :fixed(unsaved.size)) }
    ui.label("Spread by {app.pattern.title}, keeping {app.keeping.name}")
  })
}

fn grid_and_details(edit app: App, extent: Extent) {
  panes = Panes.of(app, app.notice, extent)

  // This gives the same answer in every pass, so it needn't be in a handler.
  app.scroll = grid_view.scroll_to_cursor(app, panes.grid)
  ui.canvas((edit frame) => grid_view.draw(edit frame, app, panes.grid))
  ui.separator()

  // An entry takes as many lines as the details, so that starting one doesn't scroll the grid.
  ui.column(height: :fixed(panes.details.size), () => if app.mode is :typing(_) {
    entry_line(edit app)
  } else {
    for line in panes.details { labels.with_numbers(line) }
  })

  for line in panes.message_start { labels.with_numbers(line, style: done_style) }
}

fn entry_line(edit app: App) {
  :typing(typed) = app.mode else return
  var text = typed
  ui.row(gap: 1, padding: (1, 0), () => {
    ui.label("New value:")
    ui.autofocus("entry")
    _ = ui.text_input("entry", edit text)
    app.mode = :typing(text)
  })
}

fn notice_line(app: App) {
  match app.notice {
    none if not app.mode.is_on_grid() => ui.label("")
    none => ui.label(" Type a number over any cell, and press Enter.", style: Style { dim: true })
    some(:done(text)) => labels.with_numbers(" {text}", style: done_style)
    some(:changed(change, drift)) => ui.with_size(height: :fixed(1), (columns, _) => {
      lines = messages.change_lines(change, drift, app.names.value, columns)
      labels.with_numbers(lines[lines.size - 1], style: done_style)
    })
    some(:refused(text)) => labels.with_numbers(" {text}", style: Style { color: :red, bold: true })
  }
}
