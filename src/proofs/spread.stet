// Why `spread` is fair when sizes run out.
part of spread

// Whether the remaining lists have zeros for just the sizes that this rate would take below zero.
spec fn drops_exhausted(
  rate: Rate,
  sizes: [Units],
  weights: [Units],
  remaining_sizes: [Units],
  remaining_weights: [Units],
) -> Bool {
  weights.size == sizes.size
    and remaining_sizes.size == sizes.size
    and remaining_weights.size == sizes.size
    and every i in 0..sizes.size {
      if sizes[i] * rate.weight + rate.units * weights[i] < 0 {
        remaining_sizes[i] == 0 and remaining_weights[i] == 0
      } else {
        remaining_sizes[i] == sizes[i] and remaining_weights[i] == weights[i]
      }
    }
}

// Stopping at zero adds to the total exactly when some size would have gone below it.
proof fn exact_shares_add_up(sizes: [Units], weights: [Units], rate: Rate) {
  require weights.size == sizes.size

  spec unstopped = sizes.sum() * rate.weight + rate.units * weights.sum()
  claim rate.total(sizes, weights) >= unstopped
  claim (rate.total(sizes, weights) == unstopped)
    == every i in 0..sizes.size { sizes[i] * rate.weight + rate.units * weights[i] >= 0 }

  if sizes.size > 0 {
    n = sizes.size - 1
    exact_shares_add_up(sizes[..n], weights[..n], rate)
    prove rate.total(sizes, weights)
      == rate.total(sizes[..n], weights[..n]) + rate.level(sizes[n], weights[n])
  }
}

proof fn weightless_sizes_stay(sizes: [Units], weights: [Units], rate: Rate) {
  require weights.size == sizes.size, rate.weight > 0
  claim rate.total(sizes, weights) >= weightless(sizes, weights) * rate.weight

  if sizes.size > 0 {
    n = sizes.size - 1
    weightless_sizes_stay(sizes[..n], weights[..n], rate)
    prove rate.total(sizes, weights)
      == rate.total(sizes[..n], weights[..n]) + rate.level(sizes[n], weights[n])
    prove weightless(sizes, weights)
      == weightless(sizes[..n], weights[..n]) + if weights[n] == 0 { sizes[n] } else { 0 }
  }
}

proof fn slower_leaves_more(sizes: [Units], weights: [Units], slow: Rate, fast: Rate) {
  require weights.size == sizes.size, slow.weight > 0, fast.weight > 0
  require slow.units * fast.weight >= fast.units * slow.weight
  claim slow.total(sizes, weights) * fast.weight >= fast.total(sizes, weights) * slow.weight

  if sizes.size > 0 {
    n = sizes.size - 1
    slower_leaves_more(sizes[..n], weights[..n], slow, fast)
    slower_leaves_higher(sizes[n], weights[n], slow, fast)
    prove slow.total(sizes, weights)
      == slow.total(sizes[..n], weights[..n]) + slow.level(sizes[n], weights[n])
    prove fast.total(sizes, weights)
      == fast.total(sizes[..n], weights[..n]) + fast.level(sizes[n], weights[n])
  }
}

proof fn slower_leaves_higher(size: Int, weight: Int, slow: Rate, fast: Rate) {
  require weight >= 0, slow.weight > 0, fast.weight > 0
  require slow.units * fast.weight >= fast.units * slow.weight
  claim slow.level(size, weight) * fast.weight >= fast.level(size, weight) * slow.weight

  prove slow.units * fast.weight * weight >= fast.units * slow.weight * weight
}

proof fn exact_size_fits(size: Int, weight: Int, whole: Int, difference: Int) {
  require 0 <= weight <= whole, size <= max_total, size + difference <= max_total
  claim size * whole + difference * weight <= max_total * whole
}

proof fn plain_shares_are_fair(sizes: [Units], weights: [Units], target: Int, exact: Fractions) {
  spec rate = Rate { units: target - sizes.sum(), weight: weights.sum() }

  require weights.size == sizes.size, rate.weight > 0
  require none_runs_out(sizes, weights, rate.units), is_plain_spread(sizes, weights, target, exact)

  claim is_fair_spread(sizes, weights, target, exact)

  exact_shares_add_up(sizes, weights, rate)
  weightless_sizes_stay(sizes, weights, rate)
}

// The sizes that are left have to take more of the cut, so their rate is faster than the first one.
// Those that ran out at the first rate have then run out at the final one too.
proof fn dropping_exhausted_is_fair(
  sizes: [Units],
  weights: [Units],
  remaining_sizes: [Units],
  remaining_weights: [Units],
  target: Int,
  exact: Fractions,
) {
  spec first = Rate { units: target - sizes.sum(), weight: weights.sum() }

  require first.weight > 0,
    drops_exhausted(first, sizes, weights, remaining_sizes, remaining_weights)
  require not none_runs_out(sizes, weights, first.units)
  require is_fair_spread(remaining_sizes, remaining_weights, target, exact)

  claim is_fair_spread(sizes, weights, target, exact)

  prove weightless(remaining_sizes, remaining_weights) == weightless(sizes, weights)
  exact_shares_add_up(sizes, weights, first)

  // The first rate leaves too much, since the sizes that ran out couldn't take their shares.
  prove first.total(remaining_sizes, remaining_weights) > target * first.weight
  prove every last: Rate {
    if is_spread_at(last, remaining_sizes, remaining_weights, target, exact) {
      is_spread_at(last, sizes, weights, target, exact)
    }
  } by {
    if last.units * first.weight >= first.units * last.weight {
      slower_leaves_more(remaining_sizes, remaining_weights, last, first)
    }

    // So the final rate is the faster one.
    prove last.units * first.weight < first.units * last.weight
    prove every i in 0..sizes.size {
      last.level(remaining_sizes[i], remaining_weights[i]) == last.level(sizes[i], weights[i])
    }

    prove last.total(remaining_sizes, remaining_weights) == last.total(sizes, weights)
  }
}
