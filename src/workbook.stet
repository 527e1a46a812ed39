// A plan that's being edited, with its totals kept up to date.
import ./plan { Basis, Pattern, Plan, Units }
import ./scope { Scope, grand_total }
import ./totals { Totals }

pub type Workbook {
  pub readonly plan: Plan,
  pub readonly totals: Frozen<Totals>,
  // The plan as the file has it.
  pub readonly saved: Plan,
  // Locks are steps too. So undo removes a lock before it reaches an edit that came before it.
  past: List<Plan> = [],
  undone: List<Plan> = [],
}
  // No total is ever out of date.
  claim every scope: Scope { @totals.get(scope).units == @plan.total(scope) }
  claim @saved.places.size == @plan.places.size and @totals.describe(@plan, @saved.units.value)
  claim every version in @past + @undone { version.places.size == @plan.places.size }
  // A step lights exactly the figures that it changed, and only a save counts anything as saved.
  claim every method except [mark_saved] {
    identical(@saved, old @saved)
      and (identical(@plan, old @plan) and identical(@totals, old @totals)
        or @totals.light_changes_since(old @plan.units.value, @plan))
  }

pub fn Workbook.new(take plan: Plan) -> Workbook {
  claim identical(result.plan, plan) and identical(result.saved, plan)
  claim every scope: Scope { result.totals.get(scope).just_changed == 0 }

  Workbook { plan, totals: totals_for(plan, saved: plan, previous: plan), saved: plan }
}

pub fn Workbook.set_total(edit self, scope: Scope, target: Units, pattern: Pattern) -> Basis {
  claim if succeeds { @totals.get(scope).units == target } else { identical(self, old self) }

  var plan = @plan
  basis = plan.set_total(scope, target, pattern)
  @take_step(plan)
  basis
}

pub fn Workbook.lock(edit self, scope: Scope) {
  var plan = @plan
  plan.lock(scope)
  @take_step(plan)
}

pub fn Workbook.unlock(edit self, scope: Scope) {
  var plan = @plan
  plan.unlock(scope)
  @take_step(plan)
}

pub fn Workbook.has_unsaved_changes(self) -> Bool {
  claim result == (@plan.units.value != @saved.units.value or @plan.locks != @saved.locks)

  @totals.get(grand_total).unsaved > 0 or @plan.locks != @saved.locks
}

pub fn Workbook.mark_saved(edit self) {
  claim identical(@plan, old @plan) and identical(@saved, @plan)
  claim every scope: Scope { @totals.get(scope).just_changed == 0 }

  @saved = @plan
  @totals = totals_for(@plan, @saved, previous: @plan)
}

// Returns false if there's nothing to undo.
pub fn Workbook.undo(edit self) -> Bool {
  earlier = @past.pop() else return false
  @undone.push(@plan)
  @show(earlier)
  true
}

// Returns false if there's nothing to redo.
pub fn Workbook.redo(edit self) -> Bool {
  later = @undone.pop() else return false
  @past.push(@plan)
  @show(later)
  true
}

fn Workbook.take_step(edit self, take plan: Plan) {
  proved require plan.places.size == @plan.places.size

  if plan == @plan { return }
  @past.push(@plan)
  @undone.clear()
  @show(plan)
}

fn Workbook.show(edit self, take plan: Plan) {
  proved require plan.places.size == @plan.places.size

  @totals = totals_for(plan, @saved, previous: @plan)
  @plan = plan
}

fn totals_for(plan: Plan, saved: Plan, previous: Plan) -> Frozen<Totals> {
  Frozen.of(Totals.of(plan, saved.units.value, previous.units.value))
}
