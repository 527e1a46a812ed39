import ./samples { north, road, shop }

fn frozen_flags(plan: Plan) -> List<Bool> { plan.places.map(place => plan.is_frozen(place)) }

test "a lock freezes everything beneath it" {
  var plan = shop().plan
  plan.lock(road)
  expect frozen_flags(plan) == [true, true, true, true, false, false, false, false]
}

test "removing a lock leaves frozen what another lock covers" {
  var plan = shop().plan
  plan.lock(road)
  plan.lock(north)
  plan.unlock(road)
  expect frozen_flags(plan) == [true, true, false, false, true, false, true, true]
}
