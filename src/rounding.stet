// Whole figures, and the exact values that they were rounded from.
must only panic explicitly

part proofs/rounding

import ./balancing
import ./keeping { Keeping }
import ./plan { Units, max_total }
import ./scope { Place, Scope, grand_total }

// Figure `i` is `errors[i] / scale` above its exact value, or below it if that's negative.
pub data Rounded { units: List<Units>, errors: List<Int>, scale: Int }

// Fractions, each of which is multiplied by `scale` to keep it whole.
pub spec data Fractions { scaled: List<Int>, scale: Int }

pub spec fn Rounded.exact(self) -> Fractions {
  all = range_list(0, min(@units.size, @errors.size))
  Fractions { scaled: all.map(i => @units[i] * @scale - @errors[i]), scale: @scale }
}

// Whether each figure is less than one unit from an exact value that a figure could have.
pub spec fn Rounded.is_close(self) -> Bool {
  @scale > 0 and @errors.size == @units.size and every i in 0..@units.size {
    -@scale < @errors[i] < @scale and 0 <= @units[i] * @scale - @errors[i] <= max_total * @scale
  }
}

// Whether `units` has each of these values rounded up or down.
pub spec fn Fractions.round_to(self, units: [Int]) -> Bool {
  @scale > 0 and units.size == @scaled.size and every i in 0..units.size {
    (units[i] - 1) * @scale < @scaled[i] < (units[i] + 1) * @scale
  }
}

// Whether each kept total of `units` is less than one unit from the sum of these values beneath it.
pub spec fn Fractions.are_totals_kept(
  self,
  places: [Place],
  units: [Int],
  keeping: Keeping,
) -> Bool {
  all = range_list(0, min(places.size, min(units.size, @scaled.size)))
  every total: Scope {
    error = all.sum(i => if total.covers(places[i]) { units[i] * @scale - @scaled[i] } else { 0 })
    if keeping.keeps(total) { -@scale < error < @scale }
  }
}

// Rounds some figures the other way, if that's needed to bring every kept total within a unit of
// its exact value.
pub fn Rounded.balance(edit self, places: [Place], keeping: Keeping) {
  proved require @is_close() and places.size == @units.size and @errors.sum() == 0
  spec before = old self
  claim @is_close() and @units.size == places.size and @units.sum() == before.units.sum()
  claim @exact() == before.exact() and @exact().round_to(@units)
  claim @exact().are_totals_kept(places, @units, keeping)
  claim if before.exact().are_totals_kept(places, before.units, keeping) { self == before }

  errors = @kept_errors(places, keeping)
  if @are_small(errors) { return }
  for i in balancing.figures_to_flip(places, self, errors, keeping) {
    invariant @is_close() and @units.size == places.size and @exact() == before.exact()

    if i >= places.size { panic("only figures are flipped") }
    @flip(i)
  }

  // The search isn't proved, so the claims rest on this check.
  if not @are_small(@kept_errors(places, keeping)) { panic("some rounding keeps every total") }
  proof errors_tell_what_is_kept(self, places, keeping)
  prove @error_of(grand_total, places, places.size) == @errors.sum()
  prove -@scale < @errors.sum() < @scale
}

fn Rounded.flip(edit self, i: Size) {
  proved require @is_close() and i < @units.size
  claim @is_close() and @exact() == (old self).exact()
  claim @units.size == (old @units).size and @scale == old @scale
  claim @errors.sum() - (old @errors).sum() == (@units.sum() - (old @units).sum()) * @scale

  step = -@errors[i].sign()
  @units[i] += step
  @errors[i] += step * @scale
}

// Adds up the errors beneath each kept total. One whose figures are all exact is left out.
fn Rounded.kept_errors(self, places: [Place], keeping: Keeping) -> Map<Scope, i128> {
  proved require places.size == @errors.size
  claim @are_errors(result, places, keeping, places.size)

  var errors = Map<Scope, i128>()
  for i, error in @errors {
    invariant @are_errors(errors, places, keeping, i)
    invariant every total: Scope { is_sum_of_ints(errors.get(total) else 0, i) }

    if error != 0 {
      add_to_each(edit errors, keeping.totals_over(places[i]), error)
    }
  }

  errors
}

fn add_to_each(edit errors: Map<Scope, i128>, totals: [Scope], error: Int) {
  proved require every i in 0..totals.size {
    every j in 0..i { totals[i] != totals[j] }
  }

  proved require every total: Scope { is_sum_of_ints(errors.get(total) else 0, 1 << 56) }
  claim every total: Scope {
    (errors.get(total) else 0)
      == ((old errors).get(total) else 0) + if totals.has(total) { error } else { 0 }
  }

  for at, each_total in totals {
    invariant every total: Scope {
      (errors.get(total) else 0)
        == ((old errors).get(total) else 0) + if totals[..at].has(total) { error } else { 0 }
    }

    errors.get_or_insert(each_total, 0) += error
  }
}

fn Rounded.are_small(self, errors: Map<Scope, i128>) -> Bool {
  proved require @scale > 0
  claim result == every total: Scope { -@scale < (errors.get(total) else 0) < @scale }

  errors.all((_, error) => -i128(@scale) < error < @scale)
}

// A total that rounding left a unit or more from its exact value, and by how many tenths of a unit.
pub data Drift { total: Scope, tenths: i128, is_above: Bool }

// Returns the region or the month that's furthest off, of whichever isn't kept, or none if they're
// all within a unit. In a tie, that's the first region in the file, or the earliest month.
pub fn Rounded.drift(self, places: [Place], keeping: Keeping) -> Drift? {
  proved require @is_close() and places.size == @units.size

  var errors = Map<Size, i128>()
  for i, error in @errors {
    invariant every key: Size { is_sum_of_ints(errors.get(key) else 0, i) }

    number = if keeping is :months { places[i].region } else { places[i].month }
    if error != 0 { errors.get_or_insert(number, 0) += error }
  }

  entries = errors.entry_list()
  furthest = try entries.max_by(entry => (entry.value.abs(), -entry.key))
  distance = furthest.value.abs()
  if distance < @scale { return none }

  total = match keeping {
    :months => Scope { area: :region(furthest.key) }
    :regions => Scope { period: :month(furthest.key) }
  }

  tenths =
    distance.mul_div(10, @scale, :half_up) else panic("it's less than a unit for each figure")
  Drift { total, tenths, is_above: furthest.value > 0 }
}
