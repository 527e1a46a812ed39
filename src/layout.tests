import system { FakeDisk }
import ./app { Position }
import ./disk { read_shop_file }
import ./keyboard { down, end, escape, left, right }
import ./samples { bike_shop_text, shop_text }
import ./screen { Screen, regrouping_keys }

with Fs, Disk, FileInfo, FileControl = FakeDisk.new()

test "x swaps the rows and columns, and the cursor stays on its total" {
  var screen = Screen.in_memory(shop_text)
  before = screen.press(down + down + right)
  text = screen.press("x")
  expect text.contains("Q1 2027 │ 415 410 400 100 300\n") and text.contains("Road, Q1 2027: 400")
  expect screen.press("x") == before
}

test "g chooses the groupings, and locks and edits carry over" {
  var screen = Screen.in_memory(shop_text)
  _ = screen.press(down + down + "lga" + down + "c" + down.repeat(3) + "a" + down + "a")
  text = screen.press(escape)
  expect text.contains("Region │ Total Road Cargo Bell\n")
  expect text.contains("South │ 730 □ 700 ■ 30 ·\n")
  expect screen.press("b740\r").contains("South │ 740▲□ 700 ■ 40▲ ·\n")
}

test "categories aren't offered for a file that has none" {
  var screen = Screen.in_memory("product,region,month,units\nA,N,2027-01,1")
  text = screen.press("g")
  expect text.contains("Product in the rows") and not text.contains("Category")
}

test "after regrouping, the cursor is on the narrowest total that includes its cell" {
  var screen = Screen.in_memory(shop_text)
  _ = screen.press(down.repeat(4) + end + "g" + down + "a")
  expect screen.press(escape).contains("Bikes, South, Apr 2027: 430")
}

test "with every grouping added up, the grid is one cell that can be typed over" {
  run_as_written()
  var screen = Screen.on_disk(bike_shop_text)
  doubled = screen.units().map(units => 2 * units)
  text = screen.press(Grouping.all.map(grouping => regrouping_keys(grouping, :added_up)).join(""))
  expect text.lines()[1] == "│ Total" and text.lines()[3..5] == ["Total │ 26,915", ""]

  // The heading is bold, and the row's title and its cell aren't.
  rows = screen.frame("").runs()
  expect rows[1].any(run => run.style.bold and run.text.contains("Total"))
  expect not rows[3].any(run => run.style.bold)

  expect screen.press("53830" + down).contains("\n26,915 → 53,830, spread by current sizes.\n")
  expect screen.app.cursor == Position {} and screen.press("s").contains("Saved.")
  expect Screen.from_disk().units() == doubled and doubled.size == 168
}

test "years hold their quarters and months in calendar order, and can be locked" {
  run_as_written()
  var screen = Screen.on_disk("""
    product,region,month,units
    A,North,2028-01,30
    A,North,2027-12,10
    A,North,2027-09,20
    """)

  // Year is the third grouping here, since there are no categories.
  _ = screen.frame("g" + down + down + "c\r")
  expect screen.app.grid.columns.map(column => screen.app.names.describe(column.scope)) == [
    "the grand total", "2027", "Q3 2027", "Sep 2027", "Q4 2027", "Dec 2027", "2028", "Q1 2028",
    "Jan 2028",
  ]
  expect screen.press(right + "l" + left + "90\rs").contains("Saved.")
  expect read_shop_file().lines() == [
    "product,region,month,units,locks",
    "A,North,2028-01,60,",
    "A,North,2027-12,10,year",
    "A,North,2027-09,20,year",
  ]
}
