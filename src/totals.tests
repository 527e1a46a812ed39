import ./samples { Row, Spot, cargo, march, north, plan_of, road, shop, totals_of }

test "totals add up the figures beneath them" {
  totals = totals_of(shop().plan)
  expect totals.get(Scope {})
    == Summary { figures: 8, units: 1045, last_year: 110, saved_units: 1045 }
  expect totals.get(road).units == 1000 and totals.get(north).units == 315
  expect totals.get(Scope { ..cargo, period: march.period }).units == 10
  expect totals.get(Scope { goods: :category(1), area: :region(1) }).figures == 0
}

test "each total agrees with a plain sum" (rows: List<Row>, spot: Spot) {
  plan = plan_of(rows)
  totals = totals_of(plan)
  for scope in spot.place().scopes() {
    var expected = Summary {}
    for at, place in plan.places.value {
      if not scope.covers(place) { continue }
      expected.figures += 1
      expected.units += plan.units[at]
      expected.saved_units += plan.units[at]
      expected.last_year += plan.last_year[at]
    }

    expect totals.get(scope) == expected
  }
}

test "a figure beneath two locks is counted as frozen once" {
  var plan = shop().plan
  plan.lock(road)
  plan.lock(north)
  totals = totals_of(plan)
  expect totals.get(Scope {}).frozen == 7 and totals.get(cargo).frozen == 1
}

test "changed figures are counted, even if they add up to the same" {
  plan = shop().plan
  saved: List<Units> = [200, 100, 300, 400, 10, 30, 5, 0]
  previous: List<Units> = [100, 200, 300, 400, 10, 30, 6, 0]
  totals = Totals.of(plan, saved, previous)
  expect totals.get(road) is Summary { saved_units: 1000, unsaved: 2, just_changed: 0, .. }
  expect totals.get(march) is Summary { saved_units: 515, unsaved: 1, just_changed: 1, .. }
}
