// What each key does, apart from a dialog's own keys, which are in dialogs.stet.
import extra/term_ui as ui
import extra/tui
import ./app { App, Mode }
import ./grid { Grid }
import ./messages { Notice }
import ./panes { Extent, Panes }
import ./saving

// What a key has to know about the keys and the screen before it. No command of App sees this.
pub type KeyMemory {
  // Pages are measured by this, since an entry's shorter list of keys can leave the grid more room.
  // view.stet sets it, as only drawing finds out the size.
  pub browsing_extent: Extent = Extent {},
  // What the latest key cleared. If that took two lines, fewer rows were in view to page by.
  cleared_notice: Notice? = none,
  // This is set if the latest key was Esc, which may turn out to be the Alt of the next one.
  before_escape: BeforeEscape? = none,
}

pub fn KeyMemory.new() -> KeyMemory { KeyMemory {} }

// How things stood when an Esc arrived. `time` counts from the start of the run.
data BeforeEscape { time: Duration, mode: Mode, notice: Notice? }

// A key goes to each of these in turn, until one takes it:
// 1. `take_escape_for_alt`, which sees every key and takes none, and then `ctrl_c_key`.
// 2. `entry_key`, if an entry is open.
// 3. `moving_key`, unless a dialog is open.
// 4. Whatever is open. That's a dialog, or the entry's input in view.stet, which takes text and
//    editing keys and leaves Esc to cancel it. If nothing is, it's `command_keys`.
//
// The first three are intercepted, which puts them before any widget. Otherwise the entry's input
// would take the arrows, insert a paste and know only a plain Enter, and Tab would move the focus.
pub fn handle(edit app: App, edit memory: KeyMemory, path: Path) {
  now = ui.elapsed()
  ui.intercept_keys(event => {
    // The library ends the program at a Ctrl-C that's passed on, so there must be nothing to lose.
    claim if event is :key(:char('c'), :ctrl) and not result {
      not app.has_unsaved_changes() and app.mode is not :typing(_)
    }

    take_escape_for_alt(edit app, edit memory, event, now)
    memory.cleared_notice = app.notice.take()  // A notice lasts until the next key.
    ctrl_c_key(edit app, event)
  })

  ui.intercept_keys(event => entry_key(edit app, event))
  if app.mode.is_on_grid() {
    ui.intercept_keys(event => moving_key(edit app, memory, event))
  }

  match app.mode {
    :browsing => command_keys(edit app, path)
    :typing(_) => if ui.is_pressed(:escape, help: "cancel") { app.mode = :browsing }
    else => {}
  }
}

// Many terminals send Alt as an Esc before the key. So if an Esc arrived together with a key that
// moves or accepts, this takes back what it did. The library's `uses_alt` would join an Esc to any
// quick key, and an entry that was meant to be canceled would stay open.
//
// Careful: `before.time == now` relies on term_ui giving the same `elapsed()` to keys that arrive
// together, which it doesn't document. If that changed, Alt-Enter would cancel an entry. Only
// test/run.stet would show it, since the other tests run on a simulated clock.
fn take_escape_for_alt(edit app: App, edit memory: KeyMemory, event: tui.Event, now: Duration) {
  if memory.before_escape.take() is some(before)
      and before.time == now
      and (is_enter(event) or motion_for(event, app.grid) is not none) {
    (app.mode, app.notice) = (before.mode, before.notice)
  }

  if event is :key(:escape, :plain) and app.mode.is_on_grid() {
    memory.before_escape = BeforeEscape { time: now, mode: app.mode, notice: app.notice }
  }
}

// This and the next two return whether they took the key.
fn ctrl_c_key(edit app: App, event: tui.Event) -> Bool {
  if event is not :key(:char('c'), :ctrl) { return false }
  match app.mode {
    :typing(_) => app.mode = :browsing
    _ if app.has_unsaved_changes() => app.mode = :confirming_quit
    else => return false
  }

  true
}

fn entry_key(edit app: App, event: tui.Event) -> Bool {
  :typing(typed) = app.mode else return false
  match event {
    :paste(text) => app.mode = :typing(on_one_line(text))
    _ if is_enter(event) => app.enter(typed)
    else => return false
  }

  true
}

fn moving_key(edit app: App, memory: KeyMemory, event: tui.Event) -> Bool {
  motion = motion_for(event, app.grid) else return false
  enter_and_move(edit app, memory, motion)
  true
}

fn command_keys(edit app: App, path: Path) {
  // In an entry, a letter is text.
  proved require app.mode is :browsing

  // No key loses work without a question first.
  claim before ui.quit() { last App.has_unsaved_changes returned false }
  claim before saving.save(_, _, may_replace) { not may_replace }

  if ui.is_pressed(:char('t')) { app.move(-app.grid.rows.size, 0) }
  if ui.is_pressed(:char('b')) { app.move(app.grid.rows.size, 0) }
  if ui.is_pressed(:enter) { app.mode = :typing("") }
  if ui.is_pressed(:char('p'), help: "pattern") { app.switch_pattern() }
  if ui.is_pressed(:char('k')) { app.switch_keeping() }
  if ui.is_pressed(:char('l'), help: "lock") { app.lock_cell() }
  if ui.is_pressed(:char('u')) { app.unlock_cell() }
  if ui.is_pressed(:char('L')) { app.mode = :listing_locks(0) }
  if ui.is_pressed(:char('g'), help: "group") { app.mode = :grouping(0) }
  if ui.is_pressed(:char('x'), help: "swap") { app.swap_axes() }
  if ui.is_pressed(:char('r')) { app.put_back() }
  if ui.is_pressed(:char('z'), help: "undo") { app.undo() }
  if ui.is_pressed(:char('y')) { app.redo() }
  if ui.is_pressed(:char('s'), help: "save") { _ = saving.save(edit app, path) }
  if ui.is_pressed(:char('?'), help: "help") { app.mode = :reading_help }
  if ui.is_pressed(:char('q'), help: "quit") {
    if app.has_unsaved_changes() { app.mode = :confirming_quit } else { ui.quit() }
  }

  // Any other text starts an entry. If some were ignored, -5 would be taken for 5, or *2 for 2.
  ui.on_event(event => {
    match event {
      :key(:char(char), :plain) => app.mode = :typing("{char}")
      :paste(text) => app.mode = :typing(on_one_line(text))
      else => return false
    }

    true
  })
}

fn on_one_line(pasted: Str) -> Text { pasted.words().list().join(" ") }

// Ctrl-J is a line feed.
fn is_enter(event: tui.Event) -> Bool {
  event is :key(key, mods) and (key is :enter or (key is :char('j' | 'J') and mods.has_ctrl))
}

type Motion = rows(Int) | columns(Int) | page(direction: Int)

// A key moves whatever is held with it. If an entry ignored one, the next number would join it.
fn motion_for(event: tui.Event, grid: Grid) -> Motion? {
  :key(key, mods) = event else return none
  match key {
    :up => :rows(-1)
    :down => :rows(1)
    :left => :columns(-1)
    :right => :columns(1)
    :tab => :columns(if mods.has_shift { -1 } else { 1 })
    :page_up => :page(-1)
    :page_down => :page(1)
    :home => :columns(-grid.columns.size)
    :end => :columns(grid.columns.size)
    else => none
  }
}

fn enter_and_move(edit app: App, memory: KeyMemory, motion: Motion) {
  // An open entry is accepted as it was typed, for the cell where it was typed.
  claim if old app.mode is :typing(_) { App.enter.calls.size == 1 and app.mode is :browsing }
  claim before App.enter(at, typed) { identical(at, old app) and old app.mode == :typing(typed) }
  claim if app.notice is some(:refused(_)) { app.cursor == old app.cursor }

  if app.mode is :typing(typed) { app.enter(typed) }
  if app.notice is some(:refused(_)) { return }
  match motion {
    :rows(count) => app.move(count, 0)
    :columns(count) => app.move(0, count)
    :page(direction) => {
      from = app.cursor.row
      app.move(direction * page_size(app, memory), 0)

      // The new cell's details or a message may leave fewer rows in view, and none may be passed
      // unseen.
      while (app.cursor.row - from).abs() > page_size(app, memory) { app.move(-direction, 0) }
    }
  }
}

fn page_size(app: App, memory: KeyMemory) -> Size {
  Panes.of(app, app.notice else memory.cleared_notice, memory.browsing_extent).grid.rows
}
