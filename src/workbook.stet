// A plan that's being edited, with its totals kept up to date.
import ./keeping { Keeping }
import ./plan { Outcome, Pattern, Plan, Units, keeps_frozen_figures }
import ./scope { Scope, grand_total }
import ./totals { Totals, unsaved_means_different }

pub type Workbook {
  pub readonly plan: Plan,
  pub readonly totals: Frozen<Totals>,
  // The plan as it was last opened or successfully saved.
  pub readonly saved: Plan,
  // Locks are steps too. So undo removes a lock before it reaches an edit that came before it.
  past: List<Plan> = [],
  undone: List<Plan> = [],
}
  // No total is ever out of date.
  claim every scope: Scope { @totals.get(scope).units == @plan.total(scope) }
  claim @saved.places.size == @plan.places.size and @totals.are_right_for(@plan, @saved.units.value)
  claim leads_to(@past, @plan) and leads_to(@undone, @plan)
  // No method, not even undo or redo, changes a figure that's beneath a lock before it or after it.
  claim every method { is_step(old @plan, @plan) }
  // A step lights exactly the figures that it changed, and only a save counts anything as saved.
  claim every method except [mark_saved] {
    identical(@saved, old @saved)
      and (identical(@plan, old @plan) and identical(@totals, old @totals)
        or @totals.light_changes_since(old @plan.units.value, @plan))
  }

// Whether one plan can follow another. It's the same in both directions, so a step can be undone.
pub spec fn is_step(from: Plan, to: Plan) -> Bool {
  keeps_frozen_figures(from, to)
    and keeps_frozen_figures(to, from)
    and to.last_year.value == from.last_year.value
}

// Whether each version is one step from the next, and the last is one step from `plan`.
spec fn leads_to(versions: [Plan], plan: Plan) -> Bool {
  (every i in 1..versions.size { is_step(versions[i - 1], versions[i]) })
    and (versions.is_empty() or is_step(versions[versions.size - 1], plan))
}

// Whether undo would go back to the plan of `before`, with its history and nothing to redo. A step
// that changes nothing isn't kept.
pub spec fn Workbook.follows(self, before: Workbook) -> Bool {
  if @plan == before.plan { return identical(self, before) }
  identical(@past, before.past + [before.plan]) and @undone.is_empty()
}

// Whether this is what undoing a step of `later` gives, so that redoing it gives `later` back.
pub spec fn Workbook.is_one_step_before(self, later: Workbook) -> Bool {
  identical(later.past, @past + [@plan]) and identical(@undone, later.undone + [later.plan])
}

pub spec fn Workbook.can_undo(self) -> Bool { not @past.is_empty() }
pub spec fn Workbook.can_redo(self) -> Bool { not @undone.is_empty() }

pub fn Workbook.new(take plan: Plan) -> Workbook {
  claim identical(result.plan, plan) and identical(result.saved, plan)
  claim not result.can_undo() and not result.can_redo()
  claim every scope: Scope { result.totals.get(scope).just_changed == 0 }

  Workbook { plan, totals: totals_for(plan, saved: plan, previous: plan), saved: plan }
}

pub fn Workbook.set_total(
  edit self,
  scope: Scope,
  target: Units,
  pattern: Pattern,
  keeping: Keeping,
) -> Outcome {
  spec before = old @plan
  claim succeeds == before.can_absorb(scope, target)
  claim if succeeds {
    @plan.is_edit_of(before, scope, target, pattern, keeping)
      and result.basis == before.basis_for(scope, pattern)
  }

  claim @plan.units == before.units_after(scope, target, pattern, keeping)
  claim if succeeds { @totals.get(scope).units == target } else { identical(self, old self) }
  claim @follows(old self)

  var plan = @plan
  outcome = plan.set_total(scope, target, pattern, keeping)
  @take_step(plan)
  outcome
}

pub fn Workbook.put_back(edit self, scope: Scope) {
  claim succeeds == (old @plan).can_put_back(scope, @saved.units.value)
  claim if succeeds {
    @plan.is_put_back_of(old @plan, scope, @saved.units.value)
  } else {
    identical(self, old self)
  }

  claim @follows(old self)

  var plan = @plan
  plan.put_back(scope, @saved.units.value)
  @take_step(plan)
}

pub fn Workbook.lock(edit self, scope: Scope) {
  claim @follows(old self) and @plan.units == old @plan.units
  claim every other: Scope {
    @plan.locks.has(other) == (other == scope or (old @plan).locks.has(other))
  }

  var plan = @plan
  plan.lock(scope)
  @take_step(plan)
}

pub fn Workbook.unlock(edit self, scope: Scope) {
  claim @follows(old self) and @plan.units == old @plan.units
  claim every other: Scope {
    @plan.locks.has(other) == (other != scope and (old @plan).locks.has(other))
  }

  var plan = @plan
  plan.unlock(scope)
  @take_step(plan)
}

pub fn Workbook.differs_from_saved(self) -> Bool {
  claim result == (@plan.units.value != @saved.units.value or @plan.locks != @saved.locks)

  // The search needs this step to get from the count to the lists.
  proof unsaved_means_different(@totals.value, @plan, @saved.units.value)
  @totals.get(grand_total).unsaved > 0 or @plan.locks != @saved.locks
}

pub fn Workbook.mark_saved(edit self) {
  claim identical(@plan, old @plan) and identical(@saved, @plan)
  claim identical(@past, old @past) and identical(@undone, old @undone)
  claim every scope: Scope { @totals.get(scope).just_changed == 0 }

  @saved = @plan
  @totals = totals_for(@plan, @saved, previous: @plan)
}

// Returns false if there's nothing to undo.
pub fn Workbook.undo(edit self) -> Bool {
  claim result == (old self).can_undo()
  claim if result { @is_one_step_before(old self) } else { identical(self, old self) }

  earlier = @past.pop() else return false
  @totals = totals_for(earlier, @saved, previous: @plan)
  @undone.push(replace(edit @plan, earlier))
  true
}

// Returns false if there's nothing to redo.
pub fn Workbook.redo(edit self) -> Bool {
  claim result == (old self).can_redo()
  claim if result { (old self).is_one_step_before(self) } else { identical(self, old self) }

  later = @undone.pop() else return false
  @totals = totals_for(later, @saved, previous: @plan)
  @past.push(replace(edit @plan, later))
  true
}

fn Workbook.take_step(edit self, take plan: Plan) {
  proved require is_step(@plan, plan)
  claim @plan == plan and @follows(old self)

  if plan == @plan { return }
  @totals = totals_for(plan, @saved, previous: @plan)
  @past.push(replace(edit @plan, plan))
  @undone.clear()
}

fn totals_for(plan: Plan, saved: Plan, previous: Plan) -> Frozen<Totals> {
  Frozen.of(Totals.of(plan, saved.units.value, previous.units.value))
}
