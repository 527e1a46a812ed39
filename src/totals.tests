import ./samples { Row, Spot, cargo, march, north, plan_of, road, shop }

test "totals add up the figures beneath them" {
  totals = Totals.of(shop().plan)
  expect totals.get(Scope {}) == Summary { figures: 8, units: 1045, last_year: 110 }
  expect totals.get(road).units == 1000 and totals.get(north).units == 315
  expect totals.get(Scope { ..cargo, period: march.period }).units == 10
  expect totals.get(Scope { goods: :category(1), area: :region(1) }).figures == 0
}

test "each total agrees with a plain sum" (rows: List<Row>, spot: Spot) {
  plan = plan_of(rows)
  totals = Totals.of(plan)
  for scope in spot.place().scopes() {
    var expected = Summary {}
    for at, place in plan.places.value {
      if not scope.covers(place) { continue }
      expected.figures += 1
      expected.units += plan.units[at]
      expected.last_year += plan.last_year[at]
    }

    expect totals.get(scope) == expected
  }
}

test "a figure beneath two locks is counted as frozen once" {
  var plan = shop().plan
  plan.lock(road)
  plan.lock(north)
  totals = Totals.of(plan)
  expect totals.get(Scope {}).frozen == 7 and totals.get(cargo).frozen == 1
}
