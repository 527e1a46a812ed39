// Locking and unlocking, and what a lock freezes.
import system { FakeDisk }
import ./app { Position }
import ./disk { read_shop_file }
import ./keyboard { down, escape, home, right, up }
import ./plan { Plan }
import ./samples { bike_shop_text, north, road, shop, shop_text }
import ./scope { Scope }
import ./screen { Screen, to_first_figure }

with Fs, Disk, FileInfo, FileControl = FakeDisk.new()

fn frozen_flags(plan: Plan) -> List<Bool> { plan.places.map(place => plan.is_frozen(place)) }

test "a lock freezes everything beneath it" {
  var plan = shop().plan
  plan.lock(road)
  expect frozen_flags(plan) == [true, true, true, true, false, false, false, false]
}

test "removing a lock leaves frozen what another lock covers" {
  var plan = shop().plan
  plan.lock(road)
  plan.lock(north)
  plan.unlock(road)
  expect frozen_flags(plan) == [true, true, false, false, true, false, true, true]
}

test "an empty cell can't be locked or unlocked" {
  var screen = Screen.in_memory(shop_text)
  _ = screen.press(down.repeat(7) + right + each("l", "u"))
  expect screen.app.notice == :refused("There are no figures here.")
  expect screen.app.book.plan.locks.is_empty()
}

test "a lock is marked on every cell that it freezes, wholly or in part" {
  var screen = Screen.in_memory(shop_text)
  text = screen.press(down + down + right + "l")
  expect text.contains("Locked Road, Q1 2027.") and text.contains("2 figures · locked")
  expect text.contains("Road │ 1,000 □ 400 ■ 400 ■ 600 600\n")
  expect text.contains("North │ 300 □ 100 ■ 100 ■ 200 200\n")
  expect not screen.press("u").contains("■")
}

test "an edit goes around a lock, or is refused" {
  var screen = Screen.in_memory(shop_text)
  expect screen.press(down + down + right + "l5\r").contains("every figure here is frozen")
  expect screen.press(home + "399\r").contains("the frozen figures alone add up to 400.")
  expect screen.app.book.plan.units == shop().plan.units
  _ = screen.press("700\r")
  expect screen.units() == [100, 100, 300, 200, 10, 30, 5, 0]
}

test "the example in README.md gives the figures that it shows" {
  run_as_written()
  var screen = Screen.on_disk(bike_shop_text)
  screen.path = "my-plan.csv"
  expect screen.totals_by([:category])[0] == 9225 and screen.units().sum() == 26_915
  expect screen.totals_by([:product])[..3] == [4825, 3620, 780]
  expect screen.press(down + down + "l").contains("Locked Road bike.")
  expect screen.press(up + "10000\r").contains("\n9,225 → 10,000, spread by current sizes.\n")
  expect screen.totals_by([:product])[..3] == [4825, 4258, 917] and screen.units().sum() == 27_690
  expect screen.press("s").contains("Saved.") and read_shop_file() == bike_shop_text
  expect Fs.files["my-plan.csv"].contains("Bikes,Road bike,North,2027-01,90,57,product\n")
}

test "a part of a locked total can't be unlocked" {
  var screen = Screen.in_memory(shop_text)
  expect screen.press(down + "l" + down + "u").contains("frozen by the lock on Bikes.")
  expect screen.press("lu").contains("Unlocked Road. Other locks still freeze 4 of its figures.")
  expect screen.press("tu").contains("This has no lock of its own.")
  expect screen.press("bu").contains("This isn't locked.")
}

test "a lock can be removed from the list of locks" {
  var screen = Screen.in_memory(shop_text)
  expect screen.press("L").contains("Nothing is locked.")
  text = screen.press(escape + down + "l" + down + right + "lL")
  expect text.contains("Bikes 1,040") and text.contains("Road, Q1 2027 400")
  _ = screen.press(down + "u")
  expect screen.app.book.plan.locks.keys() == [Scope { goods: :category(0) }]
  expect screen.press("uu").contains("Nothing is locked.")
}

test "locking a total twice is one step" {
  var screen = Screen.in_memory(bike_shop_text)
  expect screen.press(down + down + "ll").contains("This is already locked. Press u to unlock it.")
  expect screen.press(up).contains("96 figures · 36 frozen\n")
  expect screen.press("z").contains("Undone.") and screen.app.book.plan.locks.is_empty()
  expect screen.press("z").contains("There's nothing to undo.")
}

test "typing the value that a locked figure has isn't refused, and isn't a step" {
  var screen = Screen.in_memory(bike_shop_text)
  _ = screen.frame(to_first_figure + "l" + down + "130\rz")
  text = screen.press(up + "90" + down)
  expect text.contains("Road bike, South, Jan 2027: 125 ·") and not text.contains("Refused")
  expect screen.press("y").contains("Redone.") and screen.north_and_south() == (90, 130)
}

test "Enter only closes the list of locks, and an unlock there can be undone" {
  var screen = Screen.in_memory(bike_shop_text)
  expect not screen.press(down + down + "ltLu\r").contains("Unsaved changes")
  expect screen.app.mode is :browsing and screen.app.cursor == Position {}
  text = screen.press("z")
  expect text.contains("168 figures · 36 frozen\n") and text.contains("Unsaved changes")
}

test "a lock that one row names freezes all beneath it, and is saved on each of those rows" {
  run_as_written()
  var screen = Screen.on_disk("""
    product,region,month,units,locks
    A,North,2027-01,10,quarter+product
    A,South,2027-02,20,
    A,North,2027-04,30,
    """)
  text = screen.press("")
  expect text.contains("3 figures · 2 frozen\n") and not text.contains("Unsaved changes")
  expect screen.press("90\r").contains("\n60 → 90.\n")
  expect screen.press("s").contains("Saved.")
  expect read_shop_file().lines()[1..] == [
    "A,North,2027-01,10,product+quarter",
    "A,South,2027-02,20,product+quarter",
    "A,North,2027-04,60,",
  ]
}
