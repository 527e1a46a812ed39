import ./plain_model { plain_spread }

test "the difference is shared in proportion to the weights" {
  expect spread([10, 30], [10, 30], 60).units == [15, 45]
  expect spread([10, 30], [10, 30], 20).units == [5, 15]
  expect spread([10, 30], [3, 1], 60).units == [25, 35]
}

test "the odd units go to the largest remainders, and then to the first" {
  expect spread([1, 5, 2], [1, 5, 2], 9).units == [1, 6, 2]
  expect spread([5, 5, 5], [1, 1, 1], 17).units == [6, 6, 5]
  expect spread([5, 5, 5], [1, 1, 1], 13).units == [4, 4, 5]
}

test "a size stops at zero, and the others share the rest" {
  expect spread([2, 50, 50], [6, 3, 1], 60).units == [0, 20, 40]
  expect spread([2, 10, 30], [1, 0, 0], 20).units == [0, 5, 15]
  expect spread([2, 10, 30], [1, 5, 0], 0).units == [0, 0, 0]
}

test "each size comes with how far it is from its exact value" {
  expect spread([5, 5, 5], [1, 1, 1], 17)
    == Rounded { units: [6, 6, 5], errors: [1, 1, -2], scale: 3 }

  // The first size stops at zero, and the others are 7.5 each.
  expect spread([1, 10, 10], [1, 1, 1], 15)
    == Rounded { units: [0, 7, 8], errors: [0, -1, 1], scale: 2 }
}

test "the largest numbers are shared exactly" {
  half = max_total / 2
  expect spread([1, 1], [half, half], max_total).units == [half + 1, half]
  expect spread([half, half], [half + 1, half], 2).units == [1, 1]
}

test "many empty sizes don't take a round each" {
  var sizes = List.filled(50_000, Units(0))
  sizes.push(9)
  expect spread(sizes, List.filled(sizes.size, Units(1)), 8).units.last() == 8
}

// Lowers all the sizes together, at speeds given by their weights, until they add up to the target.
fn drained(sizes: [Units], weights: [Units], target: Int) -> List<F64> {
  var low = 0.0, high = 1000.0, levels = List<F64>()
  for _ in 0..60 {
    time = (low + high) / 2.0
    levels = List.filled_by(sizes.size, i => max(F64(sizes[i]) - time * F64(weights[i]), 0.0))
    if levels.sum() > F64(target) { low = time } else { high = time }
  }

  levels
}

test "a cut leaves each size within a unit of where steady draining would" (
  parts: List<(u8, u8)>,
  remaining: u8,
) {
  sizes = parts.map(((size, _)) => Units(size))
  weights: List<Units> = parts.map(((_, weight)) => Units(weight) + 1)
  target = sizes.sum() * remaining / 255
  after = spread(sizes, weights, target).units
  expect after.sum() == target
  for i, level in drained(sizes, weights, target) { expect (F64(after[i]) - level).abs() < 1.0 }
}

test "every small spread, with zeros and ties, is exactly the plain one" {
  for code in 0..4.pow(6) {
    digits = List.filled_by(6, i => code / 4.pow(i) % 4)
    sizes = digits[..3].map(digit => Units(digit * digit))
    weights = digits[3..].map(digit => Units(digit))
    for target in 0..=sizes.sum() + (if weights.sum() > 0 { 4 } else { 0 }) {
      expect spread(sizes, weights, target).units == plain_spread(sizes, weights, target)
    }
  }
}

test "a cut is exactly the plain one, when some sizes have no weight" (
  parts: List<(u8, u8?)>,
  remaining: u8,
) {
  sizes = parts.map(((size, _)) => Units(size))
  weights = parts.map(((_, weight)) => Units(weight else 0))
  target = sizes.sum() * remaining / 255
  expect spread(sizes, weights, target).units == plain_spread(sizes, weights, target)
}
