import random
import ./samples { Row, plan_of }
import ./spread { spread }

const january = 2027 * 12

// The ticket's list of kept totals, spelled out apart from the program's. A key is a kind of total
// and the numbers that tell it from the others of its kind.
fn kept_keys(place: Place, keeping: Keeping) -> List<(Text, Int, Int)> {
  Place { category, product, region, month } = place
  var keys: List<(Text, Int, Int)> = [
    ("all", 0, 0),
    ("category", category, 0),
    ("product", product, 0),
    ("product in a region", product, region),
    ("region in a month", region, month),
  ]
  match keeping {
    :months =>
      keys.extend([("year", month / 12, 0), ("quarter", month / 3, 0), ("month", month, 0)])
    :regions => keys.extend([
      ("region", region, 0),
      ("region in a year", region, month / 12),
      ("region in a quarter", region, month / 3),
    ])
  }

  keys
}

// Whether `after` is within a unit of scaling `sizes` to the target, in each figure and kept total.
fn is_in_proportion(places: [Place], sizes: [Units], after: [Units], keeping: Keeping) -> Bool {
  whole = i128(sizes.sum())
  target = i128(after.sum())
  var errors = Map<(Text, Int, Int), i128>()
  for i, place in places {
    error = after[i] * whole - sizes[i] * target
    if error.abs() >= whole { return false }
    for key in kept_keys(place, keeping) { errors.get_or_insert(key, 0) += error }
  }

  errors.all((_, error) => error.abs() < whole)
}

fn expect_kept(places: [Place], sizes: [Units], target: Units, keeping: Keeping) {
  plain = spread(sizes, sizes, target)
  var rounded = copy plain
  rounded.keep_totals(places, keeping)
  expect rounded.units.sum() == target and is_in_proportion(places, sizes, rounded.units, keeping)
  if is_in_proportion(places, sizes, plain.units, keeping) { expect rounded == plain }
}

test "odd units that pile up in one product are moved to another" {
  places =
    List.filled_by(4, i => Place { category: 0, product: i / 2, region: 0, month: january + i % 2 })
  var rounded = spread([1, 1, 1, 1], [1, 1, 1, 1], 6)
  expect rounded.units == [2, 2, 1, 1]
  rounded.keep_totals(places, each(Keeping.all))
  expect rounded.units == [2, 1, 1, 2] or rounded.units == [1, 2, 2, 1]
}

test "every kept total is within a unit, up to the largest numbers" (
  rows: [Row; 24],
  target: Units,
  keeping: Keeping,
) {
  plan = plan_of(rows)
  if plan.units.sum() == 0 { return }
  for scale in [1, max_total / plan.units.sum()] {
    expect_kept(plan.places.value, plan.units.map(units => Units(units * scale)), target, keeping)
  }
}

test "every kept total is within a unit, with any rows missing from a small grid of equal figures" {
  grid = List.filled_by(8, i => Place {
    category: 0,
    product: i / 4,
    region: i / 2 % 2,
    month: january + i % 2,
  })

  for present in 1..256 {
    places = range(8).filter(i => ((present >> i) & 1) == 1).map(i => grid[i])
    for target in 0..=2 * places.size {
      for keeping in Keeping.all {
        expect_kept(places, List.filled(places.size, Units(1)), target, keeping)
      }
    }
  }
}

fn range(size: Size) -> List<Size> { List.filled_by(size, i => i) }

// Generated lists are too short for a total to be many units off, or for a change to travel far.
test "every kept total is within a unit, in forecasts of hundreds of figures over three years" {
  var rng = random.new(each(0..40))
  (present_in, largest) = (1 + rng.below(8), 1 + rng.below(5))
  var places = List<Place>()
  for i in 0..12 * 5 * 30 {
    product = i / 150
    if rng.below(present_in) > 0 { continue }
    places.push(Place {
      category: product % 3,
      product,
      region: i / 30 % 5,
      month: january + i % 30,
    })
  }

  if rng.below(2) == 0 { rng.shuffle(edit places) }
  sizes = places.map(_ => Units(1 + rng.below(largest)))
  expect_kept(places, sizes, rng.below(2 * sizes.sum()), each(Keeping.all))
}

// Each figure is in a region and a month, and is so many hundredths above its exact value.
fn drift_of(figures: [(Int, Int, Int)], keeping: Keeping) -> Drift? {
  places = figures.map(((region, month, _)) => Place { category: 0, product: 0, region, month })
  errors = figures.map(((_, _, error)) => error)
  Rounded { units: List.filled(figures.size, 1), errors, scale: 100 }.drift(places, keeping)
}

test "a drift is a whole unit or more, and is given to the nearest tenth" {
  expect drift_of([(0, 0, 50), (0, 1, 49)], :months) is none
  (error, tenths) = each((50, 10), (74, 12), (75, 13), (99, 15))
  sign = each(1, -1)
  expect drift_of([(0, 0, sign * 50), (0, 1, sign * error)], :months)
    == Drift { total: Scope { area: :region(0) }, tenths, is_above: sign > 0 }
}

test "the drift is the furthest, and in a tie the first region or the earliest month" {
  tie = [(2, 7, 60), (2, 7, 60), (1, 5, -60), (1, 5, -60), (3, 6, 60), (3, 6, 60), (0, 4, 99)]
  expect drift_of(tie, :months)?.total == Scope { area: :region(1) }
  expect drift_of(tie, :regions)?.total == Scope { period: :month(5) }

  // These look alike to one decimal place.
  close = [(0, 0, 60), (0, 0, 60), (1, 1, -60), (1, 1, -61)]
  expect drift_of(close, :months)?.total == Scope { area: :region(1) }
  expect drift_of(close, :regions)?.total == Scope { period: :month(1) }
}
