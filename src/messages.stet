// The words of every message about what a command did, or why it did nothing.
import io
import ./labels
import ./names { Names }
import ./plan { Basis, Pattern, Plan, Refusal, max_total }
import ./rounding { Drift }
import ./totals { Summary }

// What the last command did, or why it did nothing. A change of figures may take two lines, so its
// drift is worded only once `change_lines` knows how wide the screen is.
pub type Notice = done(Text) | changed(change: Text, drift: Drift?) | refused(Text)

pub const no_figures = "There are no figures here."

pub fn not_a_number() -> Text {
  "Refused: type a whole number from 0 to {max_total.with_commas()}."
}

pub fn refusal(reason: Refusal) -> Text {
  match reason {
    :all_frozen => "Refused: every figure here is frozen by a lock."
    :below_frozen(frozen) => "Refused: the frozen figures alone add up to {frozen.with_commas()}."
    :too_large => "Refused: the grand total can't pass {max_total.with_commas()}."
  }
}

// `how` is from `how_spread`. It's left out if just one figure was free to take the difference.
pub fn entered(before: Summary, target: Int, how: Str) -> Text {
  change = from_to(before.units, target)
  if before.figures - before.frozen == 1 { "{change}." } else { "{change}, {how}." }
}

fn from_to(before: Int, after: Int) -> Text { "{before.with_commas()} → {after.with_commas()}" }

pub fn how_spread(basis: Basis, asked: Pattern, before: Plan, after: Plan) -> Str {
  var has_moved_sold = false, has_moved_unsold = false
  for i, sold in before.last_year.value {
    if after.units[i] == before.units[i] { continue }
    if sold > 0 { has_moved_sold = true } else { has_moved_unsold = true }
  }

  // Last year's pattern moves a figure that didn't sell only once it has emptied the others.
  if basis is :last_year and has_moved_unsold {
    if has_moved_sold {
      return "spread by last year's pattern, and then by current sizes"
    }

    return "spread by current sizes, as all that sold last year are at 0"
  }

  match (basis, asked) {
    (:current, :current) => "spread by current sizes"
    (:current, :last_year) => "spread by current sizes, as last year's are all zero"
    (:last_year, :last_year) => "spread by last year's pattern"
    (:last_year, :current) => "spread by last year's pattern, as the current sizes are all zero"
    (:even, _) => "spread evenly, as both patterns are all zero"
  }
}

// Returns one line or two, which hold a change and then how far rounding left a total off.
pub fn change_lines(change: Str, drift: Drift?, names: Names, columns: Size) -> List<Text> {
  Drift { total, tenths, is_above } = drift else return labels.wrap(change, columns, 2, indent: " ")
  subject = "Rounding left {names.describe(total)}"
  distance = "{Int(tenths / 10).with_commas()}.{tenths % 10}"
  side = if is_above { "above" } else { "below" }
  labels.wrap_sentences(change, subject, " {distance} {side} its share.", columns, indent: " ")
}

pub const nothing_to_put_back = "There's nothing to put back here."
pub const all_changes_frozen = "Refused: every changed figure here is frozen by a lock."

pub fn put_back(before: Summary, after: Summary) -> Text {
  rest = if after.unsaved > 0 {
    " Locks still freeze {after.unsaved.with_noun("changed figure")}."
  } else {
    ""
  }

  "Put back {after.just_changed.with_noun("figure")}: {from_to(before.units, after.units)}.{rest}"
}

pub const already_locked = "This is already locked. Press u to unlock it."
pub const not_locked = "This isn't locked."
pub const no_lock_of_its_own = "This has no lock of its own. Press L to see the locks."

pub fn locked(name: Str) -> Text { "Locked {name}." }

pub fn frozen_by(lock_name: Str) -> Text {
  "This is frozen by the lock on {lock_name}. Press L to see the locks."
}

pub fn unlocked(name: Str, still_frozen: Int) -> Text {
  if still_frozen == 0 { return "Unlocked {name}." }
  "Unlocked {name}. Other locks still freeze {still_frozen.with_commas()} of its figures."
}

pub const undone = "Undone."
pub const nothing_to_undo = "There's nothing to undo."
pub const redone = "Redone."
pub const nothing_to_redo = "There's nothing to redo."

pub const saved = "Saved."

// The reason comes first, since a long path would push it off the screen.
pub fn not_saved(problem: io.Error) -> Text { "Not saved: {problem.reason}: {problem.path}" }
