// Why what's true of a spread is still true once it's put back among the other figures.
part of plan

spec fn lists_weights(plan: Plan, scope: Scope, basis: Basis, weights: [Units]) -> Bool {
  weights.size == plan.places.size
    and every i in 0..weights.size { weights[i] == plan.weight(scope, basis, i) }
}

// Whether `units` has the spread sizes for the free figures, which are the only ones with a size.
spec fn is_merged(plan: Plan, scope: Scope, spread_sizes: [Units], units: [Units]) -> Bool {
  spread_sizes.size == plan.places.size
    and units.size == plan.places.size
    and every i in 0..units.size {
      if plan.is_free(scope, i) {
        units[i] == spread_sizes[i]
      } else {
        units[i] == plan.units[i] and spread_sizes[i] == 0
      }
    }
}

proof fn merging_moves_totals(
  plan: Plan,
  scope: Scope,
  sizes: [Units],
  spread_sizes: [Units],
  units: [Units],
) {
  require lists_weights(plan, scope, :current, sizes), is_merged(plan, scope, spread_sizes, units)

  spec difference = spread_sizes.sum() - sizes.sum()
  claim units.sum() == plan.units.sum() + difference
  claim total_of(plan.places.value, units, scope) == plan.total(scope) + difference
}

proof fn merging_keeps_shares(
  plan: Plan,
  scope: Scope,
  basis: Basis,
  keeping: Keeping,
  sizes: [Units],
  weights: [Units],
  exact: Fractions,
  spread_sizes: [Units],
  units: [Units],
) {
  require lists_weights(plan, scope, :current, sizes), lists_weights(plan, scope, basis, weights)
  require is_merged(plan, scope, spread_sizes, units),
    sizes.sum() == plan.whole_weight(scope, :current)

  spec difference = spread_sizes.sum() - sizes.sum()

  require is_fair_spread(sizes, weights, spread_sizes.sum(), exact), exact.round_to(spread_sizes)
  require exact.are_totals_kept(plan.places.value, spread_sizes, keeping)
  require if difference == 0 { spread_sizes == sizes }

  claim plan.is_shared_fairly(units, scope, basis, difference, keeping)

  spec all = range_list(0, plan.places.size)
  prove all.map(i => if plan.is_free(scope, i) { units[i] } else { 0 }) == spread_sizes
}

// Rounding an exact value never takes it past a whole number, such as the size that it came from.
proof fn rounding_passes_no_size(exact: Fractions, sizes: [Units], after: [Units]) {
  require exact.round_to(after), sizes.size == after.size
  claim every i in 0..sizes.size {
    (exact.scaled[i] < sizes[i] * exact.scale or after[i] >= sizes[i])
      and (exact.scaled[i] > sizes[i] * exact.scale or after[i] <= sizes[i])
  }
}
