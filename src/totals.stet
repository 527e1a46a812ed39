// Every total of a plan, worked out once for all views.
import ./plan { Plan, Units }
import ./scope { Scope }

// What the figures beneath a total add up to.
pub data Summary {
  units: Int = 0,
  last_year: Int = 0,
  figures: Int = 0,
  // How many of the figures are beneath a lock.
  frozen: Int = 0,
  saved_units: Int = 0,
  // How many of the figures differ from the saved ones. They may still add up to the same.
  unsaved: Int = 0,
  // How many of the figures the latest step changed.
  just_changed: Int = 0,
}

pub type Totals { by_scope: Map<Scope, Summary> }

// A total with no figures beneath it has a summary of zeros.
pub fn Totals.get(self, scope: Scope) -> Summary { summary_of(@by_scope, scope) }

fn summary_of(by_scope: Map<Scope, Summary>, scope: Scope) -> Summary {
  by_scope.get(scope) else Summary {}
}

// `saved` and `previous` are the plan's units as they were last saved, and before the latest step.
pub fn Totals.of(plan: Plan, saved: [Units], previous: [Units]) -> Totals {
  claim every scope: Scope { result.get(scope).units == plan.total(scope) }

  var by_scope = Map<Scope, Summary>()
  for at, place in plan.places.value {
    invariant every scope: Scope {
      summary_of(by_scope, scope).units
        == range_list(0, at).sum(i => if scope.covers(plan.places[i]) { plan.units[i] } else { 0 })
    }

    figure = Summary {
      units: plan.units[at],
      last_year: plan.last_year[at],
      figures: 1,
      frozen: one_if(plan.is_frozen(place)),
      saved_units: saved[at],
      unsaved: one_if(plan.units[at] != saved[at]),
      just_changed: one_if(plan.units[at] != previous[at]),
    }

    add_to_each(edit by_scope, place.scopes(), figure)
  }

  Totals { by_scope }
}

fn one_if(condition: Bool) -> Int {
  if condition { 1 } else { 0 }
}

fn add_to_each(edit by_scope: Map<Scope, Summary>, scopes: [Scope], figure: Summary) {
  proved require every i in 0..scopes.size {
    every j in 0..i { scopes[i] != scopes[j] }
  }

  claim every scope: Scope {
    summary_of(by_scope, scope).units
      == summary_of(old by_scope, scope).units + if scopes.has(scope) { figure.units } else { 0 }
  }

  for at, each_scope in scopes {
    invariant every scope: Scope {
      summary_of(by_scope, scope).units
        == summary_of(old by_scope, scope).units
          + if scopes[..at].has(scope) { figure.units } else { 0 }
    }

    edit summary = by_scope.get_or_insert(each_scope, Summary {})
    summary.units += figure.units
    summary.last_year += figure.last_year
    summary.figures += figure.figures
    summary.frozen += figure.frozen
    summary.saved_units += figure.saved_units
    summary.unsaved += figure.unsaved
    summary.just_changed += figure.just_changed
  }
}
