// Every total of a plan, worked out once for all views.
import ./plan { Plan, Units }
import ./scope { Scope, grand_total }

// What the figures beneath a total add up to.
pub data Summary {
  units: Int = 0,
  last_year: Int = 0,
  figures: Int = 0,
  // How many of the figures are beneath a lock.
  frozen: Int = 0,
  saved_units: Int = 0,
  // How many of the figures differ from the saved ones. They may still add up to the same.
  unsaved: Int = 0,
  // How many of the figures the latest step changed.
  just_changed: Int = 0,
}

pub type Totals { by_scope: Map<Scope, Summary> }

// A total with no figures beneath it has a summary of zeros.
pub fn Totals.get(self, scope: Scope) -> Summary { summary_of(@by_scope, scope) }

fn summary_of(by_scope: Map<Scope, Summary>, scope: Scope) -> Summary {
  by_scope.get(scope) else Summary {}
}

// Whether a summary is right for the first `count` figures, leaving aside `just_changed`.
spec fn Summary.is_right_for(self, scope: Scope, plan: Plan, saved: [Units], count: Int) -> Bool {
  places = plan.places.value
  if count < 0 or count > min(places.size, saved.size) { return false }
  all = range_list(0, count)
  @units == all.sum(i => if scope.covers(places[i]) { plan.units[i] } else { 0 })
    and @last_year == all.sum(i => if scope.covers(places[i]) { plan.last_year[i] } else { 0 })
    and @saved_units == all.sum(i => if scope.covers(places[i]) { saved[i] } else { 0 })
    and @figures == all.count(i => scope.covers(places[i]))
    and @frozen == all.count(i => scope.covers(places[i]) and plan.is_under_lock(places[i]))
    and @unsaved == count_changes(scope, plan, saved, count)
}

// How many of the first `count` figures are beneath a total, and differ from `before`.
spec fn count_changes(scope: Scope, plan: Plan, before: [Units], count: Int) -> Int {
  range_list(0, min(count, min(plan.places.size, before.size)))
    .count(i => scope.covers(plan.places[i]) and plan.units[i] != before[i])
}

// Whether every total has the right sums, and counts the right figures as frozen and as unsaved.
pub spec fn Totals.are_right_for(self, plan: Plan, saved: [Units]) -> Bool {
  every scope: Scope {
    @get(scope).is_right_for(scope, plan, saved, plan.places.size)
  }
}

// Whether the figures that light a total up are exactly those that differ from `previous`.
pub spec fn Totals.light_changes_since(self, previous: [Units], plan: Plan) -> Bool {
  every scope: Scope {
    @get(scope).just_changed == count_changes(scope, plan, previous, plan.places.size)
  }
}

// The grand total counts a figure as unsaved exactly when the two lists differ.
pub proof fn unsaved_means_different(totals: Totals, plan: Plan, saved: [Units]) {
  require saved.size == plan.places.size, totals.are_right_for(plan, saved)
  claim (totals.get(grand_total).unsaved > 0) == (plan.units.value != saved)

  // These spell out the count, which the search doesn't always find by itself.
  prove totals.get(grand_total).unsaved
    == range_list(0, saved.size).count(i => plan.units[i] != saved[i])
  prove (totals.get(grand_total).unsaved > 0)
    == any i in 0..saved.size { plan.units[i] != saved[i] }
}

// `saved` and `previous` are the plan's units as they were last saved, and before the latest step.
pub fn Totals.of(plan: Plan, saved: [Units], previous: [Units]) -> Totals {
  claim every scope: Scope { result.get(scope).units == plan.total(scope) }
  claim result.are_right_for(plan, saved) and result.light_changes_since(previous, plan)

  var by_scope = Map<Scope, Summary>()
  for at, place in plan.places.value {
    invariant every scope: Scope {
      summary_of(by_scope, scope).is_right_for(scope, plan, saved, at)
        and summary_of(by_scope, scope).just_changed == count_changes(scope, plan, previous, at)
    }

    figure = Summary {
      units: plan.units[at],
      last_year: plan.last_year[at],
      figures: 1,
      frozen: one_if(plan.is_frozen(place)),
      saved_units: saved[at],
      unsaved: one_if(plan.units[at] != saved[at]),
      just_changed: one_if(plan.units[at] != previous[at]),
    }

    add_to_each(edit by_scope, place.scopes(), figure)
  }

  Totals { by_scope }
}

fn one_if(condition: Bool) -> Int {
  if condition { 1 } else { 0 }
}

spec fn Summary.is_sum_of(self, a: Summary, b: Summary) -> Bool {
  @units == a.units + b.units
    and @last_year == a.last_year + b.last_year
    and @figures == a.figures + b.figures
    and @frozen == a.frozen + b.frozen
    and @saved_units == a.saved_units + b.saved_units
    and @unsaved == a.unsaved + b.unsaved
    and @just_changed == a.just_changed + b.just_changed
}

fn add_to_each(edit by_scope: Map<Scope, Summary>, scopes: [Scope], figure: Summary) {
  proved require every i in 0..scopes.size {
    every j in 0..i { scopes[i] != scopes[j] }
  }

  claim every scope: Scope {
    added = if scopes.has(scope) { figure } else { Summary {} }
    summary_of(by_scope, scope).is_sum_of(summary_of(old by_scope, scope), added)
  }

  for at, each_scope in scopes {
    invariant every scope: Scope {
      added = if scopes[..at].has(scope) { figure } else { Summary {} }
      summary_of(by_scope, scope).is_sum_of(summary_of(old by_scope, scope), added)
    }

    edit summary = by_scope.get_or_insert(each_scope, Summary {})
    summary.units += figure.units
    summary.last_year += figure.last_year
    summary.figures += figure.figures
    summary.frozen += figure.frozen
    summary.saved_units += figure.saved_units
    summary.unsaved += figure.unsaved
    summary.just_changed += figure.just_changed
  }
}
