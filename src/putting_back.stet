// Putting the figures beneath a total back to their saved values.
part of plan

// What putting a total back leaves a figure at.
spec fn Plan.put_back_value(self, scope: Scope, saved: [Units], i: Int) -> Int {
  if i < 0 or i >= min(@places.size, saved.size) { return 0 }
  if @is_free(scope, i) { saved[i] } else { @units[i] }
}

// Whether the grand total would still fit.
pub spec fn Plan.can_put_back(self, scope: Scope, saved: [Units]) -> Bool {
  range_list(0, @places.size).sum(i => @put_back_value(scope, saved, i)) <= max_total
}

// Whether this is what putting a total of `before` back has to give.
pub spec fn Plan.is_put_back_of(self, before: Plan, scope: Scope, saved: [Units]) -> Bool {
  identical((@places, @last_year, @locks), (before.places, before.last_year, before.locks))
    and every i in 0..@places.size { @units[i] == before.put_back_value(scope, saved, i) }
}

// Gives each free figure beneath a total its saved value.
pub fn Plan.put_back(edit self, scope: Scope, saved: [Units]) {
  proved require saved.size == @places.size
  claim succeeds == (old self).can_put_back(scope, saved)
  claim if succeeds { @is_put_back_of(old self, scope, saved) } else { identical(self, old self) }

  is_free = @free_figures(scope)
  units = List.filled_by(@places.size, i => if is_free[i] { saved[i] } else { @units[i] })

  // Other figures may have grown since the save, into the room that these gave up.
  if not fits(units) { fail Refusal.too_large }
  @units = Frozen.of(units)
}
