// Every total of a plan, worked out once for all views.
import ./plan { Plan }
import ./scope { Scope }

// What the figures beneath a total add up to.
pub data Summary {
  units: Int = 0,
  last_year: Int = 0,
  figures: Int = 0,
  // How many of the figures are beneath a lock.
  frozen: Int = 0,
}

pub type Totals { by_scope: Map<Scope, Summary> }

// A total with no figures beneath it has a summary of zeros.
pub fn Totals.get(self, scope: Scope) -> Summary { summary_of(@by_scope, scope) }

fn summary_of(by_scope: Map<Scope, Summary>, scope: Scope) -> Summary {
  by_scope.get(scope) else Summary {}
}

pub fn Totals.of(plan: Plan) -> Totals {
  claim every scope: Scope { result.get(scope).units == plan.total(scope) }

  var by_scope = Map<Scope, Summary>()
  for at, place in plan.places.value {
    invariant every scope: Scope {
      summary_of(by_scope, scope).units
        == range_list(0, at).sum(i => if scope.covers(plan.places[i]) { plan.units[i] } else { 0 })
    }

    figure = Summary {
      units: plan.units[at],
      last_year: plan.last_year[at],
      figures: 1,
      frozen: one_if(plan.is_frozen(place)),
    }

    add_to_each(edit by_scope, place.scopes(), figure)
  }

  Totals { by_scope }
}

fn one_if(condition: Bool) -> Int {
  if condition { 1 } else { 0 }
}

fn add_to_each(edit by_scope: Map<Scope, Summary>, scopes: [Scope], figure: Summary) {
  proved require every i in 0..scopes.size {
    every j in 0..i { scopes[i] != scopes[j] }
  }

  claim every scope: Scope {
    summary_of(by_scope, scope).units
      == summary_of(old by_scope, scope).units + if scopes.has(scope) { figure.units } else { 0 }
  }

  for at, each_scope in scopes {
    invariant every scope: Scope {
      summary_of(by_scope, scope).units
        == summary_of(old by_scope, scope).units
          + if scopes[..at].has(scope) { figure.units } else { 0 }
    }

    edit summary = by_scope.get_or_insert(each_scope, Summary {})
    summary.units += figure.units
    summary.last_year += figure.last_year
    summary.figures += figure.figures
    summary.frozen += figure.frozen
  }
}
