import ./samples { cargo, march, north, road, shop }

fn frozen_flags(plan: Plan) -> List<Bool> { plan.places.map(place => plan.is_frozen(place)) }

test "a lock freezes everything beneath it" {
  var plan = shop().plan
  plan.lock(road)
  expect frozen_flags(plan) == [true, true, true, true, false, false, false, false]
}

test "removing a lock leaves frozen what another lock covers" {
  var plan = shop().plan
  plan.lock(road)
  plan.lock(north)
  plan.unlock(road)
  expect frozen_flags(plan) == [true, true, false, false, true, false, true, true]
}

test "a total is spread by current sizes" {
  var plan = shop().plan
  expect plan.set_total(road, 1100, :current, :months).basis == :current
  expect plan.units.value == [110, 220, 330, 440, 10, 30, 5, 0]
}

test "a total is spread by last year's pattern" {
  var plan = shop().plan
  expect plan.set_total(road, 1100, :last_year, :months).basis == :last_year
  expect plan.units.value == [110, 230, 310, 450, 10, 30, 5, 0]
}

test "the free figures absorb all of the difference" {
  var plan = shop().plan
  plan.lock(north)
  _ = plan.set_total(road, 1070, :current, :months)
  expect plan.units.value == [100, 200, 330, 440, 10, 30, 5, 0]
}

test "a total can go down to what's frozen beneath it, and no further" {
  var plan = shop().plan
  plan.lock(north)
  expect plan.set_total(road, 299, each(Pattern.all), :months) fails :below_frozen(300)
  expect plan.units == shop().plan.units
  _ = plan.set_total(road, 300, each(Pattern.all), :months)
  expect plan.units.value == [100, 200, 0, 0, 10, 30, 5, 0]
}

test "a total whose figures are all frozen can't be changed" {
  var plan = shop().plan
  plan.lock(road)
  expect plan.set_total(
    Scope { ..road, period: march.period },
    each(0, 399, 401),
    :current,
    :months,
  ) fails :all_frozen
  _ = plan.set_total(road, 1000, :current, :months)
  expect plan.units == shop().plan.units
}

test "a new product has no last year, so it follows its current sizes" {
  var plan = shop().plan
  expect plan.set_total(cargo, 80, :last_year, :months).basis == :current
  expect plan.units[4..6] == [20, 60]
}

test "a total of zero follows last year, or else is spread evenly" {
  var plan = shop().plan
  _ = plan.set_total(Scope {}, 0, :current, :months)
  expect plan.set_total(road, 10, :current, :months).basis == :last_year
  expect plan.set_total(cargo, 5, each(Pattern.all), :months).basis == :even
  expect plan.units.value == [1, 3, 1, 5, 3, 2, 0, 0]
}

test "the grand total can reach the largest number, and not pass it" {
  var plan = shop().plan
  expect plan.set_total(road, max_total - 44, :current, :months) fails :too_large
  _ = plan.set_total(road, max_total - 45, each(Pattern.all), :months)
  expect plan.units.sum() == max_total
}
