// A plan that's being edited, with its totals kept up to date.
import ./plan { Basis, Pattern, Plan, Units }
import ./scope { Scope, grand_total }
import ./totals { Totals }

pub type Workbook {
  pub readonly plan: Plan,
  pub readonly totals: Frozen<Totals>,
  // The plan as the file has it.
  saved: Plan,
  // Locks are steps too. So undo removes a lock before it reaches an edit that came before it.
  past: List<Plan> = [],
  undone: List<Plan> = [],
}
  // No total is ever out of date.
  claim every scope: Scope { @totals.get(scope).units == @plan.total(scope) }

pub fn Workbook.new(take plan: Plan) -> Workbook {
  totals = Frozen.of(Totals.of(plan, plan.units.value, plan.units.value))
  Workbook { plan, totals, saved: plan }
}

pub fn Workbook.set_total(edit self, scope: Scope, target: Units, pattern: Pattern) -> Basis {
  claim if succeeds { @totals.get(scope).units == target } else { identical(self, old self) }

  var plan = @plan
  basis = plan.set_total(scope, target, pattern)
  @take_step(plan)
  basis
}

pub fn Workbook.lock(edit self, scope: Scope) {
  var plan = @plan
  plan.lock(scope)
  @take_step(plan)
}

pub fn Workbook.unlock(edit self, scope: Scope) {
  var plan = @plan
  plan.unlock(scope)
  @take_step(plan)
}

pub fn Workbook.has_unsaved_changes(self) -> Bool {
  @totals.get(grand_total).unsaved > 0 or @plan.locks != @saved.locks
}

pub fn Workbook.mark_saved(edit self) {
  @saved = @plan
  @show(@plan)
}

// Returns false if there's nothing to undo.
pub fn Workbook.undo(edit self) -> Bool {
  earlier = @past.pop() else return false
  @undone.push(@plan)
  @show(earlier)
  true
}

// Returns false if there's nothing to redo.
pub fn Workbook.redo(edit self) -> Bool {
  later = @undone.pop() else return false
  @past.push(@plan)
  @show(later)
  true
}

fn Workbook.take_step(edit self, take plan: Plan) {
  if plan == @plan { return }
  @past.push(@plan)
  @undone.clear()
  @show(plan)
}

fn Workbook.show(edit self, take plan: Plan) {
  @totals = Frozen.of(Totals.of(plan, @saved.units.value, @plan.units.value))
  @plan = plan
}
