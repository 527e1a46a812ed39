// The program's state, and what each command does to it. This module doesn't draw or word anything.
import io
import ./forecast_file { Forecast }
import ./grid { Grid, Header }
import ./keeping { Keeping }
import ./layout { Destination, Grouping, Layout }
import ./messages { Notice }
import ./names { Names }
import ./plan { Pattern }
import ./scope { Place, Scope, grand_total }
import ./typed_number { parse_units }
import ./workbook { Workbook, is_step }

// A row and a column of the grid.
pub data Position { row: Size = 0, column: Size = 0 }

// What the keys are going to.
pub type Mode =
  | browsing
  | typing(Text)
  | grouping(selected: Size)
  | listing_locks(selected: Size)
  | confirming_replace
  | confirming_quit
  | reading_help

// Whether no dialog is open.
pub fn Mode.is_on_grid(self) -> Bool { self is :browsing | :typing(_) }

// The state is copied for each key, so all that's large in it is Frozen.
pub type App {
  pub readonly names: Frozen<Names>,
  // The file as it was last read or saved.
  pub readonly file_text: Frozen<Text>,
  // Whether a save has failed since then. If so, the file may hold what that save was writing.
  pub readonly has_failed_save: Bool = false,
  // Whether the permissions of the file that was opened kept anyone from reading it.
  pub readonly is_private: Bool,
  pub readonly book: Workbook,
  pub readonly grid: Grid,
  pub readonly cursor: Position = Position {},
  // The cell at the top left of the screen.
  pub scroll: Position = Position {},
  pub readonly pattern: Pattern = :current,
  pub readonly keeping: Keeping = :months,
  pub mode: Mode = :browsing,
  pub notice: Notice? = none,
}
  // No command, present or future, changes a figure that's beneath a lock.
  claim every method { is_step(old @book.plan, @book.plan) }
  // Nothing changes a figure or a lock on the side.
  claim every method except [enter, put_back, undo, redo] {
    @book.plan.units == old @book.plan.units
  }
  claim every method except [lock_cell, unlock_cell, unlock, undo, redo] {
    @book.plan.locks == old @book.plan.locks
  }
  claim every method except [mark_saved] {
    identical(@book.saved, old @book.saved) and @file_text == old @file_text
  }
  claim every method except [mark_saved, mark_not_saved] {
    @has_failed_save == old @has_failed_save
  }
  claim every method { @is_private == old @is_private }
  // Nor does any other command touch what can be undone.
  claim every method except [
    enter,
    put_back,
    lock_cell,
    unlock_cell,
    unlock,
    undo,
    redo,
    mark_saved,
  ] { identical(@book, old @book) }

pub fn App.new(forecast: Forecast, is_private: Bool) -> App {
  claim identical(result.book.plan, forecast.plan) and identical(result.book.saved, forecast.plan)
  claim result.file_text.value == forecast.text and not result.has_failed_save
  claim result.is_private == is_private

  layout = Layout.usual(has_categories: not forecast.names.categories.is_empty())
  App {
    names: Frozen.of(forecast.names),
    file_text: Frozen.of(forecast.text),
    is_private,
    book: Workbook.new(forecast.plan),
    grid: Grid.of(forecast.plan.places.value, layout),
  }
}

// Returns the total that a cell shows, or none if there are no figures beneath it.
pub fn App.scope_at(self, at: Position) -> Scope? {
  require at.row < @grid.rows.size, at.column < @grid.columns.size
  spec row = @grid.rows[at.row].scope
  spec column = @grid.columns[at.column].scope
  claim (result is not none)
    == @book.plan.places.any(place => row.covers(place) and column.covers(place))
  claim if result is some(scope) {
    every place: Place {
      scope.covers(place) == (row.covers(place) and column.covers(place))
    }
  }

  scope = try @grid.cell(at.row, at.column)
  if @book.totals.get(scope).figures > 0 { scope } else { none }
}

// Moves the cursor, which stops at the edges of the grid.
pub fn App.move(edit self, rows: Int, columns: Int) {
  // An open entry would follow the cursor to another cell.
  proved require @mode is not :typing(_)

  @cursor = Position {
    row: (@cursor.row + rows).clamp(0, @grid.rows.size - 1),
    column: (@cursor.column + columns).clamp(0, @grid.columns.size - 1),
  }
}

pub fn App.swap_axes(edit self) {
  claim identical(@book, old @book) and identical(@grid, (old @grid).swapped())
  claim @cursor.row == old @cursor.column and @cursor.column == old @cursor.row

  @grid = @grid.swapped()
  @cursor = Position { row: @cursor.column, column: @cursor.row }
  @scroll = Position {}
}

// The groupings that this forecast has.
pub fn App.groupings(self) -> List<Grouping> {
  Grouping.all.filter(grouping => grouping is not :category or not @names.categories.is_empty())
}

// The cursor goes to the narrowest total that includes the one that it was on.
pub fn App.regroup(edit self, grouping: Grouping, to: Destination) {
  claim identical(@book, old @book)
  claim @grid.layout == (old @grid).layout.moved(grouping, to)

  scope = @scope_at(@cursor) else grand_total
  @grid = Grid.of(@book.plan.places.value, @grid.layout.moved(grouping, to))
  @cursor = Position {
    row: narrowest(@grid.rows.value, scope),
    column: narrowest(@grid.columns.value, scope),
  }

  @scroll = Position {}
}

fn narrowest(axis: [Header], scope: Scope) -> Size {
  axis.find_last_where(header => header.scope.contains(scope)) else panic("the total includes all")
}

pub fn App.switch_pattern(edit self) {
  @pattern = match @pattern {
    :current => :last_year
    :last_year => :current
  }
}

pub fn App.switch_keeping(edit self) {
  @keeping = match @keeping {
    :months => :regions
    :regions => :months
  }
}

// Types over the cell under the cursor.
pub fn App.enter(edit self, typed: Str) {
  spec before = old self
  claim if not typed.is_blank()
      and before.scope_at(before.cursor) is some(scope)
      and parse_units(typed.trim()) is some(target)
      and before.book.plan.can_absorb(scope, target) {
    @book.plan.is_edit_of(before.book.plan, scope, target, before.pattern, before.keeping)
      and @book.plan.units
        == before.book.plan.units_after(scope, target, before.pattern, before.keeping)
      and @book.follows(before.book)
      and (@notice == before.notice or @notice is some(:changed(_, _)))
  } else {
    identical(@book, before.book) and (typed.is_blank() or @notice is some(:refused(_)))
  }

  @mode = :browsing
  if typed.is_blank() { return }
  scope = @scope_at(@cursor) else return @refuse(messages.no_figures)
  target = parse_units(typed.trim()) else return @refuse(messages.not_a_number())

  total_before = @book.totals.get(scope)
  plan_before = @book.plan
  outcome = @book.set_total(scope, target, @pattern, @keeping) catch reason {
    return @refuse(messages.refusal(reason))
  }

  if target == total_before.units { return }

  how = messages.how_spread(outcome.basis, @pattern, plan_before, @book.plan)
  @notice = :changed(messages.entered(total_before, target, how), outcome.drift)
}

// Gives the figures beneath the cursor's cell their saved values, apart from any that are frozen.
pub fn App.put_back(edit self) {
  spec earlier = old @book
  spec saved = earlier.saved.units.value
  spec cell = (old self).scope_at(old @cursor)
  claim if cell is some(scope) and earlier.plan.can_put_back(scope, saved) {
    @book.plan.is_put_back_of(earlier.plan, scope, saved)
  } else {
    identical(@book, earlier)
  }

  claim @book.follows(earlier) and @cursor == old @cursor
  claim never uses files

  // No work outside the cell is lost, and no figure gets a value that wasn't saved.
  claim every i, place in earlier.plan.places.value {
    @book.plan.units[i] == earlier.plan.units[i]
      or (cell is some(scope) and scope.covers(place) and @book.plan.units[i] == saved[i])
  }

  // If the screen says that it was done, there's a step for undo to take back, and otherwise none.
  claim (@notice is some(:changed(_, _))) == (@book.plan != earlier.plan)

  scope = @scope_at(@cursor) else return @refuse(messages.no_figures)
  total_before = @book.totals.get(scope)
  if total_before.unsaved == 0 { return @refuse(messages.nothing_to_put_back) }

  plan_before = @book.plan
  @book.put_back(scope) catch reason { return @refuse(messages.refusal(reason)) }
  if @book.plan == plan_before { return @refuse(messages.all_changes_frozen) }

  @notice = :changed(messages.put_back(total_before, @book.totals.get(scope)), none)
}

pub fn App.lock_cell(edit self) {
  spec cell = (old self).scope_at(old @cursor)
  claim @book.follows(old @book)
  claim every scope: Scope {
    @book.plan.locks.has(scope) == (cell == scope or (old @book).plan.locks.has(scope))
  }

  scope = @scope_at(@cursor) else return @refuse(messages.no_figures)
  if @book.plan.locks.has(scope) { return @refuse(messages.already_locked) }

  @book.lock(scope)
  @notice = :done(messages.locked(@names.describe(scope)))
}

pub fn App.unlock_cell(edit self) {
  spec cell = (old self).scope_at(old @cursor)
  claim @book.follows(old @book)
  claim every scope: Scope {
    @book.plan.locks.has(scope) == (cell != scope and (old @book).plan.locks.has(scope))
  }

  scope = @scope_at(@cursor) else return @refuse(messages.no_figures)
  if @book.plan.locks.has(scope) { return @unlock(scope) }
  if @book.totals.get(scope).frozen == 0 { return @refuse(messages.not_locked) }

  // A part can't be freed by itself, since that would break the lock on its total.
  above = @book.plan.locks.keys().first_where(lock => lock.contains(scope))
    else return @refuse(messages.no_lock_of_its_own)
  @refuse(messages.frozen_by(@names.describe(above)))
}

pub fn App.unlock(edit self, scope: Scope) {
  claim @book.follows(old @book)
  claim every other: Scope {
    @book.plan.locks.has(other) == (other != scope and (old @book).plan.locks.has(other))
  }

  @book.unlock(scope)
  @notice = :done(messages.unlocked(@names.describe(scope), @book.totals.get(scope).frozen))
}

pub fn App.undo(edit self) {
  claim if (old @book).can_undo() {
    @book.is_one_step_before(old @book)
  } else {
    identical(@book, old @book)
  }

  @notice = if @book.undo() { :done(messages.undone) } else { :refused(messages.nothing_to_undo) }
}

pub fn App.redo(edit self) {
  claim if (old @book).can_redo() {
    (old @book).is_one_step_before(@book)
  } else {
    identical(@book, old @book)
  }

  @notice = if @book.redo() { :done(messages.redone) } else { :refused(messages.nothing_to_redo) }
}

pub fn App.mark_saved(edit self, take file_text: Text) {
  @file_text = Frozen.of(file_text)
  @has_failed_save = false
  @book.mark_saved()
  @notice = :done(messages.saved)
}

pub fn App.mark_not_saved(edit self, problem: io.Error) {
  @has_failed_save = true
  @refuse(messages.not_saved(problem))
}

// Whether there's a reason to ask before quitting.
pub fn App.has_unsaved_changes(self) -> Bool {
  claim result
    == (@has_failed_save
      or @book.plan.units.value != @book.saved.units.value
      or @book.plan.locks != @book.saved.locks)

  @has_failed_save or @book.differs_from_saved()
}

fn App.refuse(edit self, reason: Str) { @notice = :refused(reason) }
