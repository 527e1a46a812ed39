import system { FakeDisk }
import ./app { Position }
import ./disk { write_shop_file }
import ./keyboard { down, home, left, right }
import ./samples { bike_shop_text, cargo, north, road, shop, shop_text }
import ./screen { Screen, has_marks, regrouping_keys, to_first_figure, to_first_quarter, words_in }

with Fs, Disk, FileInfo, FileControl = FakeDisk.new()

test "only the free figures beneath a total are put back" {
  var plan = shop().plan
  _ = plan.set_total(Scope {}, 2090, :current, :months)
  plan.lock(north)
  plan.put_back(road, shop().plan.units.value)
  expect plan.units.value == [200, 400, 300, 400, 20, 60, 10, 0]
}

test "a put-back can take the grand total to the largest number, and not past it" {
  var plan = shop().plan
  _ = plan.set_total(road, 0, :current, :months)
  _ = plan.set_total(cargo, max_total - 1004, :current, :months)
  before = plan
  expect plan.put_back(road, shop().plan.units.value) fails :too_large
  expect plan == before

  _ = plan.set_total(cargo, max_total - 1005, :current, :months)
  plan.put_back(road, shop().plan.units.value)
  expect plan.units[..4] == [100, 200, 300, 400] and plan.units.sum() == max_total
}

test "r puts a total's figures back, and then nothing is unsaved" {
  var screen = Screen.in_memory(bike_shop_text)
  original = screen.units()
  _ = screen.frame(to_first_quarter + "400\r")
  expect screen.units()[..3] == [116, 129, 155]

  text = screen.press("r")
  expect text.contains("\nPut back 3 figures: 400 → 310.\n") and screen.units() == original
  expect words_in(screen.frame(""), :black, :yellow).ends_with(" 90 100 120")
  expect screen.app.cursor == Position { row: 3, column: 1 }
  expect not has_marks(text) and not text.contains("Unsaved changes")
  _ = screen.frame("q")
  expect screen.session.has_quit()
}

test "a put-back keeps the other work and is one step, whatever p and k have chosen" {
  var screen = Screen.in_memory(bike_shop_text)
  _ = screen.frame("53830\r" + down + down)
  doubled = screen.units()
  text = screen.press(each("", "p", "k", "pk") + "r")
  expect text.contains("\nPut back 36 figures: 9,650 → 4,825.\n")
  expect text.contains("Bikes │ 13,625▲") and text.contains("Total │ 49,005▲")
  expect screen.press("z").contains("Total │ 53,830▲") and screen.units() == doubled
  expect screen.press("y").contains("Total │ 49,005▲")
}

test "r puts back figures that add up to the same total" {
  var screen = Screen.in_memory(bike_shop_text)
  expect screen.press(to_first_figure + "100" + right + "90" + left + left).contains("310~")
  expect screen.press("r").contains("\nPut back 2 figures: 310 → 310.\n")
  expect screen.units()[..3] == [90, 100, 120]
}

test "r goes back to the latest save, even after undo has gone past it" {
  run_as_written()
  var screen = Screen.on_disk(bike_shop_text)
  expect screen.press(to_first_figure + "95\rs99\rr").contains("\nPut back 1 figure: 99 → 95.\n")
  _ = screen.frame("zzz")
  expect screen.units()[0] == 90
  expect screen.press("r").contains("\nPut back 1 figure: 90 → 95.\n")
  expect screen.press("y").contains("There's nothing to redo.") and screen.units()[0] == 95
}

test "r isn't a step if there's nothing to put back, or no figure" {
  var screen = Screen.in_memory(bike_shop_text)
  expect screen.press(to_first_figure + "95\rzr").contains("\nThere's nothing to put back here.\n")
  expect screen.press("y").contains("Redone.") and screen.units()[0] == 95

  _ = screen.frame(regrouping_keys(:region, :in_columns) + "t" + home)
  while not screen.names_at(screen.app.cursor).has("Cargo bike") { _ = screen.frame(down) }
  while not screen.names_at(screen.app.cursor).has("West") { _ = screen.frame(right) }
  _ = screen.frame("r")
  expect screen.app.notice == :refused("There are no figures here.") and screen.units()[0] == 95
}

test "r works in another layout, and in the groupings dialog it only chooses the rows" {
  run_as_written()
  var screen = Screen.on_disk(bike_shop_text)
  _ = screen.frame("53830\r")
  doubled = screen.units()
  _ = screen.frame("g" + ["a", "a", "r", "a", "c", "a"].join(down) + "\r")
  expect screen.units() == doubled

  text = screen.press("b" + right + right + "r")
  expect text.contains("West, Q2 2027: 1,590")
  expect text.contains("\nPut back 12 figures: 3,180 → 1,590.\n")
    and text.contains("West │ 10,210▲")
  expect text.contains("Total │ 52,240▲") and screen.totals_by([:quarter])[1] == 12_990

  expect screen.press("s").contains("Saved.")
  var expected = bike_shop_text.lines().map(line => "{line}"), untouched = 0
  for edit row in expected[1..] {
    var cells = row.split(',').map(cell => "{cell}")
    if cells[2] == "West" and cells[3] is "2027-04" | "2027-05" | "2027-06" {
      untouched += 1
    } else {
      cells[4] = "{2 * (cells[4].to_int() else panic("units are whole"))}"
      row = cells.join(",")
    }
  }

  expect untouched == 12 and expected.size == 1 + 12 + 156
  expect Fs.files["shop.csv"] == expected.join("\n") + "\n"
}

test "r brings back the figures of a total that was cut to zero" {
  var screen = Screen.in_memory(bike_shop_text)
  original = screen.units()
  while screen.names_at(screen.app.cursor).last() != "Helmet" { _ = screen.frame(down) }
  expect screen.press("0\rr").contains("\nPut back 36 figures: 0 → 10,450.\n")
  expect screen.units() == original
}

test "in an entry, r is text" {
  var screen = Screen.in_memory(bike_shop_text)
  expect screen.press(to_first_figure + "95\r5r\r").contains("Refused: type a whole number")
  expect screen.units()[0] == 95
}

test "r goes around a lock, and is refused if all that changed is frozen" {
  var screen = Screen.in_memory(bike_shop_text)
  text = screen.press(to_first_quarter + "400\r" + right + "l" + left + "r")
  expect text.contains("\nPut back 2 figures: 400 → 336. Locks still freeze 1 changed figure.\n")
  expect screen.units()[..3] == [116, 100, 120]

  before = screen.app.book
  expect screen.press(each("", right, "t" + home) + "r")
    .contains("\nRefused: every changed figure here is frozen by a lock.\n")
  expect screen.app.book == before
}

test "a lock over figures that haven't changed makes no difference to r, and stays" {
  var screen = Screen.in_memory(bike_shop_text)
  text = screen.press(to_first_figure + "l" + left + "400\rr")
  expect text.contains("\nPut back 2 figures: 400 → 310.\n") and text.contains("Unsaved changes")
  expect screen.press(right + "r").contains("There's nothing to put back here.")
  expect screen.app.book.plan.locks.size == 1
}

test "a put-back that would overflow the grand total is refused" {
  var screen = Screen.in_memory(shop_text)
  _ = screen.frame(down + "0\rb{Int.max_value()}\r")
  before = screen.app.book
  expect before.plan.units.sum() == Int.max_value()
  expect screen.press("t" + down + "r").contains("the grand total can't pass")
  expect screen.app.book == before

  // All together they fit. Bell's April has been 0 throughout.
  expect screen.press("tr").contains("Put back 7 figures: {Int.max_value().with_commas()} → 1,045.")
}

test "a put-back's count has commas, and its message takes a second line if it needs one" {
  rows = List.filled_by(1200, product => "P{product},North,2027-01,1000\n")
  var screen = Screen.in_memory("product,region,month,units\n" + rows.join(""), (40, 24))
  expect screen.press("2400000\rr").contains("\nPut back 1,200 figures:\n2,400,000 → 1,200,000.\n")
}

test "r goes back to the last save that succeeded, whatever the file holds now" {
  run_as_written()
  var screen = Screen.on_disk(bike_shop_text)
  Fs.syncs_before_failure = 1  // The new file is synced, and its folder isn't.
  expect screen.press("53830\rs").contains("Not saved")
  text = screen.press("r")
  expect text.contains("53,830 → 26,915.") and text.contains("Unsaved changes")
  expect Screen.from_disk().units().sum() == 53_830
}

test "in a dialog, r puts nothing back" {
  run_as_written()
  var screen = Screen.in_memory(shop_text)
  write_shop_file("theirs")
  _ = screen.frame("2090\r" + each("g", "L", "?", "q", "s") + "r")
  expect screen.units().sum() == 2090
}
