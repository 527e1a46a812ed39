// Typing over a total.
part of plan

// What the user asks for a difference to be spread by.
pub table Pattern | title: Str {
  current         | "current sizes"
  last_year       | "last year's pattern"
}

// What it was spread by. That's the user's pattern unless it's all zeros.
pub type Basis = current | last_year | even

// How an edit went.
pub data Outcome { basis: Basis, drift: Drift? = none }

pub type Refusal =
  // Every figure beneath the total is frozen.
  | all_frozen
  // The frozen figures alone add up to this, which is more than was typed.
  | below_frozen(Units)
  // The grand total would pass `max_total`.
  | too_large

// Whether an edit of this total may change a figure.
spec fn Plan.is_free(self, scope: Scope, i: Int) -> Bool {
  0 <= i < @places.size and scope.covers(@places[i]) and not @is_under_lock(@places[i])
}

// The part of a total that's beneath a lock.
spec fn Plan.frozen_total(self, scope: Scope) -> Int {
  range_list(0, @places.size)
    .sum(i => if scope.covers(@places[i]) and @is_under_lock(@places[i]) { @units[i] } else { 0 })
}

// Whether the figures that aren't frozen can make a total equal the target, with none below zero.
pub spec fn Plan.can_absorb(self, scope: Scope, target: Units) -> Bool {
  target == @total(scope)
    or (target >= @frozen_total(scope)
      and @units.sum() - @total(scope) + target <= max_total
      and any i in 0..@places.size { @is_free(scope, i) })
}

// How much a figure counts when a difference is spread.
spec fn Plan.weight(self, scope: Scope, basis: Basis, i: Int) -> Int {
  if not @is_free(scope, i) { return 0 }
  match basis {
    :current => @units[i]
    :last_year => @last_year[i]
    :even => 1
  }
}

spec fn Plan.whole_weight(self, scope: Scope, basis: Basis) -> Int {
  range_list(0, @places.size).sum(i => @weight(scope, basis, i))
}

// The pattern that was asked for comes first, then the other, and then an even spread.
pub spec fn Plan.basis_for(self, scope: Scope, pattern: Pattern) -> Basis {
  has_current = @whole_weight(scope, :current) > 0
  has_last_year = @whole_weight(scope, :last_year) > 0
  match pattern {
    :current => if has_current { :current } else if has_last_year { :last_year } else { :even }
    :last_year => if has_last_year { :last_year } else if has_current { :current } else { :even }
  }
}

// Whether the free figures share the difference in proportion to their weights, with any that run
// out stopping at zero, and whether each of them and each kept total is then within a unit of its
// exact value. The other figures count as zeros.
spec fn Plan.is_shared_fairly(
  self,
  after: [Units],
  scope: Scope,
  basis: Basis,
  difference: Int,
  keeping: Keeping,
) -> Bool {
  all = range_list(0, @places.size)
  if difference == 0 { return after == @units.value }
  if after.size != @places.size { return false }
  sizes = all.map(i => @weight(scope, :current, i))
  weights = all.map(i => @weight(scope, basis, i))
  free_after = all.map(i => if @is_free(scope, i) { after[i] } else { 0 })
  any exact: Fractions {
    is_fair_spread(sizes, weights, @whole_weight(scope, :current) + difference, exact)
      and exact.round_to(free_after)
      and exact.are_totals_kept(@places.value, free_after, keeping)
  }
}

// Whether this is what typing over a total of `before` has to give.
pub spec fn Plan.is_edit_of(
  self,
  before: Plan,
  scope: Scope,
  target: Units,
  pattern: Pattern,
  keeping: Keeping,
) -> Bool {
  difference = target - before.total(scope)
  basis = before.basis_for(scope, pattern)
  @total(scope) == target
    and identical((@places, @last_year, @locks), (before.places, before.last_year, before.locks))
    and (every i in 0..@places.size { before.is_free(scope, i) or @units[i] == before.units[i] })
    and before.is_shared_fairly(@units.value, scope, basis, difference, keeping)
    // Raising a total lowers no figure, and lowering one raises none.
    and every i in 0..@places.size {
      if difference >= 0 { @units[i] >= before.units[i] } else { @units[i] <= before.units[i] }
    }
}

// Makes a total equal the target, by spreading the difference over the free figures beneath it.
pub fn Plan.set_total(
  edit self,
  scope: Scope,
  target: Units,
  pattern: Pattern,
  keeping: Keeping,
) -> Outcome {
  spec before = old self
  claim succeeds == before.can_absorb(scope, target)
  claim if succeeds {
    @is_edit_of(before, scope, target, pattern, keeping)
  } else {
    identical(self, before)
  }

  claim if succeeds { result.basis == before.basis_for(scope, pattern) }

  is_free = @free_figures(scope)
  (frozen, free) = @frozen_and_free(scope, is_free)
  basis = @choose_basis(scope, pattern, is_free)
  if target == frozen + free { return Outcome { basis } }
  if not is_free.has(true) { fail Refusal.all_frozen }
  if target < frozen { fail Refusal.below_frozen(frozen) }
  if target - frozen > max_total - (@units.sum() - free) { fail Refusal.too_large }

  (units, drift) = @spread_over(scope, is_free, basis, target - frozen, keeping)
  @units = Frozen.of(units)
  Outcome { basis, drift }
}

// Claims name this to say that an edit's figures depend on nothing else, such as the view.
pub fn Plan.units_after(
  self,
  scope: Scope,
  target: Units,
  pattern: Pattern,
  keeping: Keeping,
) -> Frozen<List<Units>> {
  var plan = copy self
  _ = plan.set_total(scope, target, pattern, keeping) catch _ {}
  plan.units
}

spec fn Plan.marks_free(self, scope: Scope, is_free: [Bool]) -> Bool {
  is_free.size == @places.size and every i in 0..is_free.size { is_free[i] == @is_free(scope, i) }
}

fn Plan.free_figures(self, scope: Scope) -> List<Bool> {
  claim @marks_free(scope, result)

  @places.map(place => scope.covers(place) and not @is_frozen(place))
}

// Returns how much of a total is frozen, and how much is free.
fn Plan.frozen_and_free(self, scope: Scope, is_free: [Bool]) -> (Units, Units) {
  proved require @marks_free(scope, is_free)
  claim result.0 == @frozen_total(scope) and result.1 == @whole_weight(scope, :current)
  claim result.0 + result.1 == @total(scope) and @total(scope) <= @units.sum()

  var frozen: Units = 0, free: Units = 0
  for i, place in @places.value {
    invariant frozen + free <= @units[..i].sum()

    if is_free[i] { free += @units[i] } else if scope.covers(place) { frozen += @units[i] }
  }

  (frozen, free)
}

fn Plan.choose_basis(self, scope: Scope, pattern: Pattern, is_free: [Bool]) -> Basis {
  proved require @marks_free(scope, is_free)
  claim result == @basis_for(scope, pattern)
  claim if is_free.has(true) { @whole_weight(scope, result) > 0 }

  has_current = @weights(scope, :current, is_free).sum() > 0
  has_last_year = @weights(scope, :last_year, is_free).sum() > 0
  if has_last_year and (pattern is :last_year or not has_current) { return :last_year }
  if has_current { :current } else { :even }
}

// Returns a weight for every figure of the plan, which is zero unless it's free.
fn Plan.weights(self, scope: Scope, basis: Basis, is_free: [Bool]) -> List<Units> {
  proved require @marks_free(scope, is_free)
  claim result.size == @places.size
  claim every i in 0..result.size { result[i] == @weight(scope, basis, i) }
  claim result.sum() == @whole_weight(scope, basis) and result.sum() <= max_total

  var weights = List<Units>()
  for i in 0..@places.size {
    weight: Units = match basis {
      :current => @units[i]
      :last_year => @last_year[i]
      :even => 1
    }

    weights.push(if is_free[i] { weight } else { 0 })
  }

  weights
}

// Returns all the plan's units, with the free ones changed to add up to `free_target`, and any
// drift that rounding them left.
fn Plan.spread_over(
  self,
  scope: Scope,
  is_free: [Bool],
  basis: Basis,
  free_target: Units,
  keeping: Keeping,
) -> (List<Units>, Drift?) {
  proved require @marks_free(scope, is_free) and @whole_weight(scope, basis) > 0
  spec difference = free_target - @whole_weight(scope, :current)
  spec after = result.0
  claim after.size == @places.size and after.sum() == @units.sum() + difference
  claim total_of(@places.value, after, scope) == @total(scope) + difference
  claim every i in 0..after.size { @is_free(scope, i) or after[i] == @units[i] }
  claim every i in 0..after.size {
    if difference >= 0 { after[i] >= @units[i] } else { after[i] <= @units[i] }
  }

  claim @is_shared_fairly(after, scope, basis, difference, keeping)

  sizes = @weights(scope, :current, is_free)
  weights = @weights(scope, basis, is_free)
  var rounded = spread(sizes, weights, free_target)
  spec exact = rounded.exact()
  rounded.balance(@places.value, keeping)
  proof rounding_passes_no_size(exact, sizes, rounded.units)
  var units = List<Units>()
  for i in 0..@places.size {
    units.push(if is_free[i] { rounded.units[i] } else { @units[i] })
  }

  proof merging_moves_totals(self, scope, sizes, rounded.units, units)
  proof merging_keeps_shares(
    self, scope, basis, keeping, sizes, weights, exact, rounded.units, units,
  )
  (units, rounded.drift(@places.value, keeping))
}
