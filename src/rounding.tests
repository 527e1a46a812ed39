import random
import system { FakeDisk }
import ./keyboard { down, right }
import ./samples { Row, bike_shop_text, plan_of }
import ./screen { Screen }
import ./spread { spread }

with Fs, Disk, FileInfo, FileControl = FakeDisk.new()

const january = 2027 * 12

// The kept totals that README.md lists under Rounding, spelled out apart from the program's. A key
// is a kind of total and the numbers that tell it from the others of its kind.
fn kept_keys(place: Place, keeping: Keeping) -> List<(Text, Int, Int)> {
  Place { category, product, region, month } = place
  var keys: List<(Text, Int, Int)> = [
    ("all", 0, 0),
    ("category", category, 0),
    ("product", product, 0),
    ("product in a region", product, region),
    ("region in a month", region, month),
  ]
  match keeping {
    :months =>
      keys.extend([("year", month / 12, 0), ("quarter", month / 3, 0), ("month", month, 0)])
    :regions => keys.extend([
      ("region", region, 0),
      ("region in a year", region, month / 12),
      ("region in a quarter", region, month / 3),
    ])
  }

  keys
}

// Whether `after` is within a unit of scaling `sizes` to the target, in each figure and kept total.
fn is_in_proportion(places: [Place], sizes: [Units], after: [Units], keeping: Keeping) -> Bool {
  whole = i128(sizes.sum())
  target = i128(after.sum())
  var errors = Map<(Text, Int, Int), i128>()
  for i, place in places {
    error = after[i] * whole - sizes[i] * target
    if error.abs() >= whole { return false }
    for key in kept_keys(place, keeping) { errors.get_or_insert(key, 0) += error }
  }

  errors.all((_, error) => error.abs() < whole)
}

fn expect_kept(places: [Place], sizes: [Units], target: Units, keeping: Keeping) {
  plain = spread(sizes, sizes, target)
  var rounded = copy plain
  rounded.balance(places, keeping)
  expect rounded.units.sum() == target and is_in_proportion(places, sizes, rounded.units, keeping)
  if is_in_proportion(places, sizes, plain.units, keeping) { expect rounded == plain }
}

test "odd units that pile up in one product are moved to another" {
  places =
    List.filled_by(4, i => Place { category: 0, product: i / 2, region: 0, month: january + i % 2 })
  var rounded = spread([1, 1, 1, 1], [1, 1, 1, 1], 6)
  expect rounded.units == [2, 2, 1, 1]
  rounded.balance(places, each(Keeping.all))
  expect rounded.units == [2, 1, 1, 2] or rounded.units == [1, 2, 2, 1]
}

test "every kept total is within a unit, up to the largest numbers" (
  rows: [Row; 24],
  target: Units,
  keeping: Keeping,
) {
  plan = plan_of(rows)
  if plan.units.sum() == 0 { return }
  for scale in [1, max_total / plan.units.sum()] {
    expect_kept(plan.places.value, plan.units.map(units => Units(units * scale)), target, keeping)
  }
}

test "every kept total is within a unit, with any rows missing from a small grid of equal figures" {
  grid = List.filled_by(8, i => Place {
    category: 0,
    product: i / 4,
    region: i / 2 % 2,
    month: january + i % 2,
  })

  for present in 1..256 {
    places = range(8).filter(i => ((present >> i) & 1) == 1).map(i => grid[i])
    for target in 0..=2 * places.size {
      for keeping in Keeping.all {
        expect_kept(places, List.filled(places.size, Units(1)), target, keeping)
      }
    }
  }
}

fn range(size: Size) -> List<Size> { List.filled_by(size, i => i) }

// Generated lists are too short for a total to be many units off, or for a change to travel far.
test "every kept total is within a unit, in forecasts of hundreds of figures over three years" {
  var rng = random.new(each(0..40))
  (present_in, largest) = (1 + rng.below(8), 1 + rng.below(5))
  var places = List<Place>()
  for i in 0..12 * 5 * 30 {
    product = i / 150
    if rng.below(present_in) > 0 { continue }
    places.push(Place {
      category: product % 3,
      product,
      region: i / 30 % 5,
      month: january + i % 30,
    })
  }

  if rng.below(2) == 0 { rng.shuffle(edit places) }
  sizes = places.map(_ => Units(1 + rng.below(largest)))
  expect_kept(places, sizes, rng.below(2 * sizes.sum()), each(Keeping.all))
}

// Each figure is in a region and a month, and is so many hundredths above its exact value.
fn drift_of(figures: [(Int, Int, Int)], keeping: Keeping) -> Drift? {
  places = figures.map(((region, month, _)) => Place { category: 0, product: 0, region, month })
  errors = figures.map(((_, _, error)) => error)
  Rounded { units: List.filled(figures.size, 1), errors, scale: 100 }.drift(places, keeping)
}

test "a drift is a whole unit or more, and is given to the nearest tenth" {
  expect drift_of([(0, 0, 50), (0, 1, 49)], :months) is none
  (error, tenths) = each((50, 10), (74, 12), (75, 13), (99, 15))
  sign = each(1, -1)
  expect drift_of([(0, 0, sign * 50), (0, 1, sign * error)], :months)
    == Drift { total: Scope { area: :region(0) }, tenths, is_above: sign > 0 }
}

test "the drift is the furthest, and in a tie the first region or the earliest month" {
  tie = [(2, 7, 60), (2, 7, 60), (1, 5, -60), (1, 5, -60), (3, 6, 60), (3, 6, 60), (0, 4, 99)]
  expect drift_of(tie, :months)?.total == Scope { area: :region(1) }
  expect drift_of(tie, :regions)?.total == Scope { period: :month(5) }

  // These look alike to one decimal place.
  close = [(0, 0, 60), (0, 0, 60), (1, 1, -60), (1, 1, -61)]
  expect drift_of(close, :months)?.total == Scope { area: :region(1) }
  expect drift_of(close, :regions)?.total == Scope { period: :month(1) }
}

// 960 figures of 2, for 20 products in four regions.
fn equal_file() -> Text {
  var text = "category,product,region,month,units,last_year\n"
  for product in 1..=20 {
    for region in ["North", "South", "East", "West"] {
      for month in 1..=12 {
        text.add("All,P{product},{region},2027-{month.zero_pad(2)},2,2\n")
      }
    }
  }

  text
}

// Whether each total is the lower bound at its position, or one more.
fn are_just_above(totals: [Int], bounds: [Int]) -> Bool {
  totals.size == bounds.size
    and List.filled_by(totals.size, i => totals[i] - bounds[i]).all(over => over is 0 | 1)
}

test "equal products rise alike" {
  var screen = Screen.in_memory(equal_file())
  expect screen.press(each("", "k") + "2112\r")
    .contains("\n1,920 → 2,112, spread by current sizes.\n")
  expect screen.units().all(units => units is 2 | 3)
  expect screen.totals_by([:product]).sorted() == List.filled(8, 105) + List.filled(12, 106)
  expect screen.totals_by([:product, :region]).all(total => total is 26 | 27)
  expect screen.totals_by([:region, :month]) == List.filled(48, 44)
  expect screen.totals_by([:month]) == List.filled(12, 176)
  expect screen.totals_by([:region]) == List.filled(4, 528)
}

test "totals are kept around a lock" {
  var screen = Screen.in_memory(equal_file())
  _ = screen.frame(down + down + "lt2110\r")
  expect screen.units()[..48] == List.filled(48, 2)
  expect screen.totals_by([:product]) == [96] + List.filled(19, 106)
  expect screen.totals_by([:month]).sorted() == [175, 175] + List.filled(10, 176)

  _ = screen.frame("zk2110\r")
  expect screen.totals_by([:product]) == [96] + List.filled(19, 106)
  expect screen.totals_by([:region]).sorted() == [527, 527, 528, 528]
}

test "a deep cut leaves each of the bike shop's products its share" {
  var screen = Screen.in_memory(bike_shop_text)
  _ = screen.frame("100\r")
  expect screen.totals_by([:category])[0] is 34 | 35
  expect are_just_above(screen.totals_by([:product]), [17, 13, 2, 38, 26])
  expect screen.totals_by([:quarter])[3] is 24 | 25

  _ = screen.frame("zk100\r")
  expect are_just_above(screen.totals_by([:product]), [17, 13, 2, 38, 26])
  expect are_just_above(screen.totals_by([:region]), [32, 45, 21])
}

test "totals are kept when some figures stop at zero" {
  var screen = Screen.in_memory("""
    product,region,month,units,last_year
    A,North,2027-01,1,10
    A,North,2027-02,1,10
    B,North,2027-01,10,10
    B,North,2027-02,10,10
    C,North,2027-01,10,10
    C,North,2027-02,10,10
    """)
  _ = screen.frame("p30\r")
  expect screen.totals_by([:product]) == [0, 15, 15] and screen.totals_by([:month]) == [15, 15]
}

test "odd units go to the largest remainders if that keeps every total" {
  var screen = Screen.in_memory(bike_shop_text)
  expect screen.press(each("", "k") + down.repeat(3) + right + "312\r").contains("310 → 312")
  expect screen.units()[..3] == [90, 101, 121]
}

// Presses the keys in a new run on the bike shop, and returns the file that it then saves.
fn bike_shop_after(keys: Str) -> List<u8> {
  var screen = Screen.on_disk(bike_shop_text)
  expect screen.press(keys + "s").contains("Saved.") and screen.units().sum() == 100
  Fs.files["shop.csv"]
}

test "an entry gives the same file in another layout, and when it's redone after k" {
  run_as_written()
  regions_by_products = "g" + ["a", "c", "r", "a", "a", "a"].join(down) + "\r"
  expect bike_shop_after(each(regions_by_products + "x100\r", "100\rzky"))
    == bike_shop_after("100\r")
}

test "k only switches what's kept, until the run ends" {
  var screen = Screen.on_disk(bike_shop_text)
  expect screen.press("").lines()[0].ends_with("Spread by current sizes, keeping months")
  expect screen.press("k").lines()[0] == "shop.csv Spread by current sizes, keeping regions"
  expect screen.press("z").contains("There's nothing to undo.")
  text = screen.press("5k\r")
  expect text.contains("Refused: type a whole number") and text.contains("keeping regions")
  _ = screen.frame("q")
  expect screen.session.has_quit()
  var next_run = Screen.from_disk()
  expect next_run.press("").contains("keeping months")
    and next_run.press("kk").contains("keeping months")
}
