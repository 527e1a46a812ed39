// Whole figures, and the exact values that they were rounded from.
must only panic explicitly

import ./plan { Units, max_total }
import ./spread { is_fair_share }

// Figure `i` is `errors[i] / scale` above its exact value, or below it if that's negative.
pub data Rounded { units: List<Units>, errors: List<Int>, scale: Int }

// Fractions, each of which is multiplied by `scale` to keep it whole.
pub spec data Fractions { scaled: List<Int>, scale: Int }

pub spec fn Rounded.exact(self) -> Fractions {
  all = range_list(0, min(@units.size, @errors.size))
  Fractions { scaled: all.map(i => @units[i] * @scale - @errors[i]), scale: @scale }
}

// Whether each figure is less than one unit from an exact value that a figure could have.
pub spec fn Rounded.is_close(self) -> Bool {
  @scale > 0 and @errors.size == @units.size and every i in 0..@units.size {
    -@scale < @errors[i] < @scale and 0 <= @units[i] * @scale - @errors[i] <= max_total * @scale
  }
}

// Whether `units` has each of these values rounded up or down.
pub spec fn Fractions.round_to(self, units: [Int]) -> Bool {
  @scale > 0
    and units.size == @scaled.size
    and every i in 0..units.size { is_fair_share(units[i], @scaled[i], 1, @scale) }
}
