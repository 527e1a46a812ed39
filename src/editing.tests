import system { FakeDisk }
import ./keyboard { down, right }
import ./samples { cargo, march, north, road, shop, shop_text }
import ./screen { Screen }

with Fs, Disk, FileInfo, FileControl = FakeDisk.new()

test "a total is spread by current sizes" {
  var plan = shop().plan
  expect plan.set_total(road, 1100, :current, :months).basis == :current
  expect plan.units.value == [110, 220, 330, 440, 10, 30, 5, 0]
}

test "a total is spread by last year's pattern" {
  var plan = shop().plan
  expect plan.set_total(road, 1100, :last_year, :months).basis == :last_year
  expect plan.units.value == [110, 230, 310, 450, 10, 30, 5, 0]
}

test "the free figures absorb all of the difference" {
  var plan = shop().plan
  plan.lock(north)
  _ = plan.set_total(road, 1070, :current, :months)
  expect plan.units.value == [100, 200, 330, 440, 10, 30, 5, 0]
}

test "a total can go down to what's frozen beneath it, and no further" {
  var plan = shop().plan
  plan.lock(north)
  expect plan.set_total(road, 299, each(Pattern.all), :months) fails :below_frozen(300)
  expect plan.units == shop().plan.units
  _ = plan.set_total(road, 300, each(Pattern.all), :months)
  expect plan.units.value == [100, 200, 0, 0, 10, 30, 5, 0]
}

test "a total whose figures are all frozen can't be changed" {
  var plan = shop().plan
  plan.lock(road)
  expect plan.set_total(
    Scope { ..road, period: march.period },
    each(0, 399, 401),
    :current,
    :months,
  ) fails :all_frozen
  _ = plan.set_total(road, 1000, :current, :months)
  expect plan.units == shop().plan.units
}

test "a new product has no last year, so it follows its current sizes" {
  var plan = shop().plan
  expect plan.set_total(cargo, 80, :last_year, :months).basis == :current
  expect plan.units[4..6] == [20, 60]
}

test "a total of zero follows last year, or else is spread evenly" {
  var plan = shop().plan
  _ = plan.set_total(Scope {}, 0, :current, :months)
  expect plan.set_total(road, 10, :current, :months).basis == :last_year
  expect plan.set_total(cargo, 5, each(Pattern.all), :months).basis == :even
  expect plan.units.value == [1, 3, 1, 5, 3, 2, 0, 0]
}

test "the grand total can reach the largest number, and not pass it" {
  var plan = shop().plan
  expect plan.set_total(road, max_total - 44, :current, :months) fails :too_large
  _ = plan.set_total(road, max_total - 45, each(Pattern.all), :months)
  expect plan.units.sum() == max_total
}

test "typing over a total changes its parts and the totals above it" {
  var screen = Screen.in_memory(shop_text)
  expect screen.press(down + down + "1,100").contains("Road │ 1,100 400 400")
  text = screen.press("\r")
  expect text.contains("1,000 → 1,100, spread by current sizes.") and text.contains("Total │ 1,145")
  expect screen.units() == [110, 220, 330, 440, 10, 30, 5, 0]
  expect not screen.press(down).contains("→")
}

test "p switches to last year's pattern, and back" {
  var screen = Screen.in_memory(shop_text)
  expect screen.press("p").contains("Spread by last year's pattern")
  expect screen.press(down + down + "\r1100\r").contains("spread by last year's pattern.")
  expect screen.press(down.repeat(3) + "80\r")
    .contains("by current sizes, as last year's are all zero")
  expect screen.units() == [110, 230, 310, 450, 20, 60, 5, 0]
  expect screen.press("p").contains("Spread by current sizes")
}

test "an empty cell can't be typed over" {
  var screen = Screen.in_memory(shop_text)
  _ = screen.press(down.repeat(7) + right + "5\r")
  expect screen.app.notice == :refused("There are no figures here.")
}

test "an edit that would overflow the grand total is refused" {
  var screen = Screen.in_memory(shop_text)
  expect screen.press(down + "{Int.max_value()}\r").contains("the grand total can't pass")
  expect screen.app.book.plan.units == shop().plan.units
}

test "the largest grand total can be added up, drawn, saved and cut again" {
  var screen = Screen.in_memory(shop_text)
  largest = Int.max_value().with_commas()
  expect screen.press(each("", "p") + largest + "\rs").contains("Total │ {largest}")
  expect Screen.from_disk().units() == screen.units() and screen.units().sum() == Int.max_value()
  expect screen.press("p1\r").contains("Grand total: 1 (was {largest})")
}
