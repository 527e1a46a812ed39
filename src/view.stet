// What the screen shows, and what each key does.
import extra/term_ui as ui
import extra/tui { Style }
import ./app { App, BeforeEscape }
import ./dialogs
import ./grid { Grid }
import ./grid_view
import ./labels
import ./messages
import ./panes { Extent, Panes }
import ./saving

const done_style = Style { color: :green }

// `path` is where the forecast is saved.
//
// This runs again after every key, so change the state only inside a handler, such as
// `if ui.is_pressed(…)`.
pub fn show(edit app: App, path: Path) {
  // It quits only if nothing is unsaved, or it has just saved, or the user chose to discard.
  claim before ui.quit() {
    last App.has_unsaved_changes returned false
      or last saving.save returned true
      or (last ui.is_pressed(key, _, _) returned true and key == :char('d'))
  }

  claim never uses ui.quit except [command_keys, dialogs.confirm_quit]

  // It saves only to `path`, and over someone else's work only if the user chose to replace it.
  claim before saving.save(_, to, may_replace) {
    identical(to, path)
      and (not may_replace or (last ui.is_pressed(key, _, _) returned true and key == :char('r')))
  }

  now = ui.elapsed()
  ui.intercept_keys(event => {
    // The library ends the program at a Ctrl-C that's passed on, so there must be nothing to lose.
    claim if event is :key(:char('c'), :ctrl) and not result {
      not app.has_unsaved_changes() and app.mode is not :typing(_)
    }

    take_escape_for_alt(edit app, event, now)
    app.cleared_notice = app.notice.take()  // A notice lasts until the next key.

    if event is not :key(:char('c'), :ctrl) { return false }
    match app.mode {
      :typing(_) => app.mode = :browsing
      _ if app.has_unsaved_changes() => app.mode = :confirming_quit
      else => return false
    }

    true
  })

  entry_keys(edit app)
  title_bar(app, path.display())
  ui.with_size((width, height) => grid_and_details(edit app, Extent { width, height }))
  notice_line(app)
  if app.mode is :browsing { command_keys(edit app, path) }

  // A dialog lists its own keys.
  ui.row(padding: (1, 0), () => if app.mode.is_on_grid() { ui.key_help() } else { ui.label("") })
  match app.mode {
    :browsing | :typing(_) => {}
    :grouping(selected) => dialogs.groupings(edit app, selected)
    :listing_locks(selected) => dialogs.locks(edit app, selected)
    :confirming_replace => dialogs.confirm_replace(edit app, path)
    :confirming_quit => dialogs.confirm_quit(edit app, path)
    :reading_help => dialogs.help(edit app)
  }
}

// Many terminals send Alt as an Esc before the key. So if an Esc arrived together with a key that
// moves or accepts, this takes back what it did. The library's `uses_alt` would join an Esc to any
// quick key, and an entry that was meant to be canceled would stay open.
fn take_escape_for_alt(edit app: App, event: tui.Event, now: Duration) {
  if app.before_escape.take() is some(before)
      and before.time == now
      and (is_enter(event) or motion_for(event, app.grid) is not none) {
    (app.mode, app.notice) = (before.mode, before.notice)
  }

  if event is :key(:escape, :plain) and app.mode.is_on_grid() {
    app.before_escape = BeforeEscape { time: now, mode: app.mode, notice: app.notice }
  }
}

fn title_bar(app: App, file_name: Str) {
  ui.row(gap: 2, padding: (1, 0), style: Style { reverse: true }, () => {
    ui.label(file_name, style: Style { bold: true }, width: :fill)

    // On a narrow screen, the other labels are cut and this one isn't.
    unsaved = "Unsaved changes"
    if app.has_unsaved_changes() { ui.label(unsaved, width: :fixed(unsaved.size)) }
    ui.label("Spread by {app.pattern.title}, keeping {app.keeping.name}")
  })
}

fn grid_and_details(edit app: App, extent: Extent) {
  if app.mode is :browsing { app.browsing_extent = extent }
  if app.mode.is_on_grid() { cursor_keys(edit app) }
  panes = Panes.of(app, app.notice, extent)

  // This gives the same answer in every pass, so it needn't be in a handler.
  app.scroll = grid_view.scroll_to_cursor(app, panes.grid)
  ui.canvas((edit frame) => grid_view.draw(edit frame, app, panes.grid))
  ui.separator()

  // An entry takes as many lines as the details, so that starting one doesn't scroll the grid.
  ui.column(height: :fixed(panes.details.size), () => if app.mode is :typing(_) {
    entry_line(edit app)
  } else {
    for line in panes.details { labels.with_numbers(line) }
  })

  for line in panes.message_start { labels.with_numbers(line, style: done_style) }
}

fn cursor_keys(edit app: App) {
  // These are intercepted, or the entry's input would take some, and Tab would move the focus.
  ui.intercept_keys(event => {
    motion = motion_for(event, app.grid) else return false
    enter_and_move(edit app, motion)
    true
  })

  // In an entry, a letter is text.
  if app.mode is not :browsing { return }
  if ui.is_pressed(:char('t')) { app.move(-app.grid.rows.size, 0) }
  if ui.is_pressed(:char('b')) { app.move(app.grid.rows.size, 0) }
}

type Motion = rows(Int) | columns(Int) | page(direction: Int)

// A key moves whatever is held with it. If an entry ignored one, the next number would join it.
fn motion_for(event: tui.Event, grid: Grid) -> Motion? {
  :key(key, mods) = event else return none
  match key {
    :up => :rows(-1)
    :down => :rows(1)
    :left => :columns(-1)
    :right => :columns(1)
    :tab => :columns(if mods.has_shift { -1 } else { 1 })
    :page_up => :page(-1)
    :page_down => :page(1)
    :home => :columns(-grid.columns.size)
    :end => :columns(grid.columns.size)
    else => none
  }
}

fn enter_and_move(edit app: App, motion: Motion) {
  // An open entry is accepted as it was typed, for the cell where it was typed.
  claim if old app.mode is :typing(_) { App.enter.calls.size == 1 and app.mode is :browsing }
  claim before App.enter(at, typed) { identical(at, old app) and old app.mode == :typing(typed) }
  claim if app.notice is some(:refused(_)) { app.cursor == old app.cursor }

  if app.mode is :typing(typed) { app.enter(typed) }
  if app.notice is some(:refused(_)) { return }
  match motion {
    :rows(count) => app.move(count, 0)
    :columns(count) => app.move(0, count)
    :page(direction) => {
      from = app.cursor.row
      app.move(direction * page_size(app), 0)

      // The new cell's details or a message may leave fewer rows in view, and none may be passed
      // unseen.
      while (app.cursor.row - from).abs() > page_size(app) { app.move(-direction, 0) }
    }
  }
}

fn page_size(app: App) -> Size {
  Panes.of(app, app.notice else app.cleared_notice, app.browsing_extent).grid.rows
}

fn command_keys(edit app: App, path: Path) {
  // No key loses work without a question first.
  claim before ui.quit() { last App.has_unsaved_changes returned false }
  claim before saving.save(_, _, may_replace) { not may_replace }

  if ui.is_pressed(:enter) { app.mode = :typing("") }
  if ui.is_pressed(:char('p'), help: "pattern") { app.switch_pattern() }
  if ui.is_pressed(:char('k')) { app.switch_keeping() }
  if ui.is_pressed(:char('l'), help: "lock") { app.lock_cell() }
  if ui.is_pressed(:char('u')) { app.unlock_cell() }
  if ui.is_pressed(:char('L')) { app.mode = :listing_locks(0) }
  if ui.is_pressed(:char('g'), help: "group") { app.mode = :grouping(0) }
  if ui.is_pressed(:char('x'), help: "swap") { app.swap_axes() }
  if ui.is_pressed(:char('r')) { app.put_back() }
  if ui.is_pressed(:char('z'), help: "undo") { app.undo() }
  if ui.is_pressed(:char('y')) { app.redo() }
  if ui.is_pressed(:char('s'), help: "save") { _ = saving.save(edit app, path) }
  if ui.is_pressed(:char('?'), help: "help") { app.mode = :reading_help }
  if ui.is_pressed(:char('q'), help: "quit") {
    if app.has_unsaved_changes() { app.mode = :confirming_quit } else { ui.quit() }
  }

  // Any other text starts an entry. If some were ignored, -5 would be taken for 5, or *2 for 2.
  ui.on_event(event => {
    match event {
      :key(:char(char), :plain) => app.mode = :typing("{char}")
      :paste(text) => app.mode = :typing(on_one_line(text))
      else => return false
    }

    true
  })
}

fn on_one_line(pasted: Str) -> Text { pasted.words().list().join(" ") }

// These are intercepted, since the entry's input knows only a plain Enter, and inserts a paste.
fn entry_keys(edit app: App) {
  ui.intercept_keys(event => {
    :typing(typed) = app.mode else return false
    match event {
      :paste(text) => app.mode = :typing(on_one_line(text))
      _ if is_enter(event) => app.enter(typed)
      else => return false
    }

    true
  })
}

// Ctrl-J is a line feed.
fn is_enter(event: tui.Event) -> Bool {
  event is :key(key, mods) and (key is :enter or (key is :char('j' | 'J') and mods.has_ctrl))
}

fn entry_line(edit app: App) {
  :typing(typed) = app.mode else return
  var text = typed
  ui.row(gap: 1, padding: (1, 0), () => {
    ui.label("New value:")
    ui.autofocus("entry")
    _ = ui.text_input("entry", edit text)
    app.mode = :typing(text)
  })

  if ui.is_pressed(:escape, help: "cancel") { app.mode = :browsing }
}

fn notice_line(app: App) {
  match app.notice {
    none if not app.mode.is_on_grid() => ui.label("")
    none => ui.label(" Type a number over any cell, and press Enter.", style: Style { dim: true })
    some(:done(text)) => labels.with_numbers(" {text}", style: done_style)
    some(:changed(change, drift)) => ui.with_size(height: :fixed(1), (columns, _) => {
      lines = messages.change_lines(change, drift, app.names.value, columns)
      labels.with_numbers(lines[lines.size - 1], style: done_style)
    })
    some(:refused(text)) => labels.with_numbers(" {text}", style: Style { color: :red, bold: true })
  }
}
