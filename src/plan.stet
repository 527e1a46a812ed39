// The detailed forecast. Totals aren't stored here, since they're always worked out from it.
must only panic explicitly

part editing, putting_back, proofs/editing

import ./keeping { Keeping }
import ./rounding { Drift, Fractions }
import ./scope { Place, Scope }
import ./spread { is_fair_spread, spread }

pub type Units = Int where it >= 0

// The most that a forecast can add up to, which is what 64 bits hold.
pub const max_total = Int.max_value()

// The lists have an item for each figure. They're shared between copies of a Plan, so that it's
// cheap to keep an earlier version.
pub type Plan {
  pub readonly places: Frozen<List<Place>>,
  pub readonly units: Frozen<List<Units>>,
  pub readonly last_year: Frozen<List<Units>>,
  // The totals that are locked. Locks may overlap, so removing one needn't free all beneath it.
  pub readonly locks: Frozen<Set<Scope>>,
}
  claim @units.size == @places.size and @last_year.size == @places.size
  claim @units.sum() <= max_total and @last_year.sum() <= max_total
  // No method, present or future, changes a figure that's beneath a lock.
  claim every method { keeps_frozen_figures(old self, self) }

pub spec fn keeps_frozen_figures(before: Plan, after: Plan) -> Bool {
  after.places.value == before.places.value and every i in 0..before.places.size {
    if before.is_under_lock(before.places[i]) { after.units[i] == before.units[i] }
  }
}

pub data Figure { place: Place, units: Units, last_year: Units }

// Returns none if the forecast or last year's sales add up to more than `max_total`.
pub fn Plan.of(figures: [Figure]) -> Plan? {
  claim (result is not none)
    == (figures.sum(figure => figure.units) <= max_total
      and figures.sum(figure => figure.last_year) <= max_total)
  claim if result is some(plan) {
    plan.locks.is_empty() and plan.places.size == figures.size and every i in 0..figures.size {
      figures[i]
        == Figure { place: plan.places[i], units: plan.units[i], last_year: plan.last_year[i] }
    }
  }

  units = figures.map(figure => figure.units)
  last_year = figures.map(figure => figure.last_year)
  if not fits(units) or not fits(last_year) { return none }

  Plan {
    places: Frozen.of(figures.map(figure => figure.place)),
    units: Frozen.of(units),
    last_year: Frozen.of(last_year),
    locks: Frozen.of(Set()),
  }
}

// What a total means: the sum of the figures beneath it.
pub spec fn Plan.total(self, scope: Scope) -> Int { total_of(@places.value, @units.value, scope) }

spec fn total_of(places: [Place], units: [Units], scope: Scope) -> Int {
  range_list(0, min(places.size, units.size))
    .sum(i => if scope.covers(places[i]) { units[i] } else { 0 })
}

pub spec fn Plan.is_under_lock(self, place: Place) -> Bool {
  any lock in @locks.value { lock.covers(place) }
}

// This takes the same time however many locks there are.
pub fn Plan.is_frozen(self, place: Place) -> Bool {
  claim result == @is_under_lock(place)

  not @locks.is_empty() and place.scopes().any(scope => @locks.has(scope))
}

pub fn Plan.lock(edit self, scope: Scope) {
  claim every other: Scope {
    @locks.has(other) == (other == scope or (old @locks).has(other))
  }

  claim @units == old @units

  _ = @locks.edit_value(locks => locks.add(scope))
}

pub fn Plan.unlock(edit self, scope: Scope) {
  claim every other: Scope {
    @locks.has(other) == (other != scope and (old @locks).has(other))
  }

  claim @units == old @units

  @locks.edit_value(locks => locks.retain(lock => lock != scope))
}

fn fits(values: [Units]) -> Bool {
  claim result == (values.sum() <= max_total)

  var total: i128 = 0
  for value in values { total += value }
  total <= max_total
}
