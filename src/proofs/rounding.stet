// Why adding up the figures' errors tells whether the totals are kept.
part of rounding

// The sum of the errors beneath a total, among the first `count` figures.
spec fn Rounded.error_of(self, total: Scope, places: [Place], count: Int) -> Int {
  range_list(0, min(count, min(places.size, @errors.size)))
    .sum(i => if total.covers(places[i]) { @errors[i] } else { 0 })
}

// Whether `errors` has that sum for each kept total, and nothing for any other.
spec fn Rounded.are_errors(
  self,
  errors: Map<Scope, i128>,
  places: [Place],
  keeping: Keeping,
  count: Int,
) -> Bool {
  every total: Scope {
    (errors.get(total) else 0)
      == if keeping.keeps(total) { @error_of(total, places, count) } else { 0 }
  }
}

// Whether so many Ints could add up to this. No list is long enough for that to overflow an i128.
spec fn is_sum_of_ints(sum: Int, count: Int) -> Bool {
  count * Int.min_value() <= sum <= count * Int.max_value()
}

proof fn errors_tell_what_is_kept(rounded: Rounded, places: [Place], keeping: Keeping) {
  require rounded.units.size == places.size, rounded.errors.size == places.size
  claim rounded.exact().are_totals_kept(places, rounded.units, keeping) == every total: Scope {
    if keeping.keeps(total) {
      -rounded.scale < rounded.error_of(total, places, places.size) < rounded.scale
    }
  }
}
