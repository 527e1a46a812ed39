// Shares a change in a total among its whole-number parts.
must only panic explicitly

part proofs/spread

import ./plan { Units, max_total }
import ./rounding { Fractions, Rounded }

type Whole = Decimal(0)

// Returns the sizes changed to add up to `target`, each by a share of the difference that's in
// proportion to its weight. A size that would go below zero stops there, and the others share the
// rest of the cut. If only sizes with no weight are left, they share it in proportion to their
// size.
pub fn spread(sizes: [Units], weights: [Units], target: Units) -> Rounded {
  proved require weights.size == sizes.size
  proved require sizes.sum() <= max_total and weights.sum() <= max_total
  proved require weights.sum() > 0 or target <= sizes.sum()
  spec exact = result.exact()
  claim result.units.size == sizes.size and result.units.sum() == target
  claim result.is_close() and result.errors.sum() == 0

  // Nothing moves against the change, and nothing rises without a weight.
  claim every i in 0..sizes.size {
    (target < sizes.sum() or exact.scaled[i] >= sizes[i] * exact.scale)
      and ((target > sizes.sum() and weights[i] > 0) or exact.scaled[i] <= sizes[i] * exact.scale)
  }

  // Unlike the whole rule below, this gives the scale. Proving a cut with no weights needs that.
  claim if target != sizes.sum()
      and weights.sum() > 0
      and none_runs_out(sizes, weights, target - sizes.sum()) {
    is_plain_spread(sizes, weights, target, exact)
  }

  claim is_fair_spread(sizes, weights, target, exact)

  difference = target - sizes.sum()
  if difference == 0 {
    proof exact_shares_add_up(sizes, weights, Rate { units: 0, weight: 1 })
    return Rounded { units: copy sizes, errors: List.filled(sizes.size, 0), scale: 1 }
  }

  whole = weights.sum()
  if whole == 0 { return spread(sizes, sizes, target) }

  // Each round at least halves the weight that's left or the cut that it can't place, so this goes
  // no more than a few hundred calls deep. Testing rounded shares could take a round for each size.
  if without_exhausted(sizes, weights, difference) is some((remaining_sizes, remaining_weights)) {
    rounded = spread(remaining_sizes, remaining_weights, target)
    proof dropping_exhausted_is_fair(
      sizes,
      weights,
      remaining_sizes,
      remaining_weights,
      target,
      rounded.exact(),
    )
    return rounded
  }

  shares = Whole.units(difference).split_by_weights(weights) else panic("there's a weight")
  var units = List<Units>(), errors = List<Int>()
  for i, size in sizes {
    invariant units.size == i and errors.size == i
    invariant every j in 0..i { units[j] == sizes[j] + shares[j].units }
    invariant every j in 0..i {
      errors[j] == shares[j].units * whole - difference * weights[j]
    }

    invariant errors.sum()
      == shares[..i].sum(share => share.units) * whole - difference * weights[..i].sum()
    invariant units.sum() == sizes[..i].sum() + shares[..i].sum(share => share.units)

    units.push(size + shares[i].units)
    errors.push(Int(i128(shares[i].units) * whole - i128(difference) * weights[i]))
  }

  prove every i in 0..sizes.size {
    -whole < errors[i] < whole and 0 <= units[i] * whole - errors[i] <= max_total * whole
  } by {
    prove sizes[i] <= sizes.sum() and weights[i] <= whole
    exact_size_fits(sizes[i], weights[i], whole, difference)
    prove units[i] * whole - errors[i] == sizes[i] * whole + difference * weights[i]
  }

  prove errors.sum() == 0
  rounded = Rounded { units, errors, scale: whole }
  proof plain_shares_are_fair(sizes, weights, target, rounded.exact())
  rounded
}

// So many units for so much weight. It's negative in a cut.
pub spec data Rate { units: Int, weight: Int }

// Where a size ends up at this rate, stopping at zero. It's scaled by `@weight` to keep it whole.
spec fn Rate.level(self, size: Int, weight: Int) -> Int { max(size * @weight + @units * weight, 0) }

spec fn Rate.total(self, sizes: [Int], weights: [Int]) -> Int {
  range_list(0, min(sizes.size, weights.size)).sum(i => @level(sizes[i], weights[i]))
}

// Whether these are the levels at this rate, and add up to the target.
spec fn is_spread_at(
  rate: Rate,
  sizes: [Int],
  weights: [Int],
  target: Int,
  exact: Fractions,
) -> Bool {
  rate.weight > 0
    and exact.scale == rate.weight
    and weights.size == sizes.size
    and exact.scaled.size == sizes.size
    and rate.total(sizes, weights) == target * rate.weight
    and every i in 0..sizes.size { exact.scaled[i] == rate.level(sizes[i], weights[i]) }
}

// Whether each size has moved by exactly its weight's share of the difference.
spec fn is_plain_spread(sizes: [Int], weights: [Int], target: Int, exact: Fractions) -> Bool {
  weights.size == sizes.size
    and exact.scaled.size == sizes.size
    and exact.scale == weights.sum()
    and every i in 0..sizes.size {
      exact.scaled[i] == sizes[i] * weights.sum() + (target - sizes.sum()) * weights[i]
    }
}

// How much of the total is in sizes that have no weight.
spec fn weightless(sizes: [Int], weights: [Int]) -> Int {
  range_list(0, min(sizes.size, weights.size)).sum(i => if weights[i] == 0 { sizes[i] } else { 0 })
}

// The whole rule for a spread's exact values, however many sizes run out. Every size moves at one
// rate for each unit of its weight, and stops at zero. If emptying all that have a weight isn't
// enough, the others share what's left in proportion to their sizes.
pub spec fn is_fair_spread(sizes: [Int], weights: [Int], target: Int, exact: Fractions) -> Bool {
  if weights.size != sizes.size or exact.scaled.size != sizes.size { return false }
  rest = weightless(sizes, weights)
  if target >= rest {
    return any rate: Rate { is_spread_at(rate, sizes, weights, target, exact) }
  }

  exact.scale == rest and every i in 0..sizes.size {
    exact.scaled[i] == if weights[i] == 0 { target * sizes[i] } else { 0 }
  }
}

// Whether every size can take its exact share of the difference without going below zero.
spec fn none_runs_out(sizes: [Units], weights: [Units], difference: Int) -> Bool {
  every i in 0..min(sizes.size, weights.size) {
    sizes[i] * weights.sum() + difference * weights[i] >= 0
  }
}

// Returns the sizes and weights with zeros for each size that's less than its exact share of a cut,
// or none if there's no such size.
fn without_exhausted(
  sizes: [Units],
  weights: [Units],
  difference: Int,
) -> (List<Units>, List<Units>)? {
  proved require weights.size == sizes.size and 0 < weights.sum() <= max_total
  claim (result is none) == none_runs_out(sizes, weights, difference)
  claim if result is some((remaining_sizes, remaining_weights)) {
    difference < 0
      and remaining_sizes.size == sizes.size
      and remaining_weights.size == sizes.size
      and sizes.sum() + difference <= remaining_sizes.sum() <= sizes.sum()
      and remaining_weights.sum() <= weights.sum()
      and every i in 0..sizes.size { remaining_sizes[i] <= sizes[i] }
  }

  claim if result is some((remaining_sizes, remaining_weights)) {
    drops_exhausted(
      Rate { units: difference, weight: weights.sum() },
      sizes,
      weights,
      remaining_sizes,
      remaining_weights,
    )
  }

  if difference >= 0 { return none }
  whole = weights.sum()
  var remaining_sizes = List<Units>(), remaining_weights = List<Units>(), has_run_out = false
  for i, size in sizes {
    invariant every j in 0..i { remaining_sizes[j] <= sizes[j] }
    invariant remaining_sizes.sum() <= sizes[..i].sum()
      and remaining_weights.sum() <= weights[..i].sum()
    invariant (sizes[..i].sum() - remaining_sizes.sum()) * whole + difference * weights[..i].sum()
      <= 0
    invariant has_run_out == any j in 0..i { sizes[j] * whole + difference * weights[j] < 0 }

    runs_out = i128(size) * whole + i128(difference) * weights[i] < 0
    remaining_sizes.push(if runs_out { 0 } else { size })
    remaining_weights.push(if runs_out { 0 } else { weights[i] })
    if runs_out { has_run_out = true }
  }

  if has_run_out { (remaining_sizes, remaining_weights) } else { none }
}
