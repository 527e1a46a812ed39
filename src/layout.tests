import system { FakeDisk }
import ./keyboard { down, end, escape, right }
import ./samples { shop_text }
import ./screen { Screen }

with Fs, Disk, FileInfo, FileControl = FakeDisk.new()

test "x swaps the rows and columns, and the cursor stays on its total" {
  var screen = Screen.in_memory(shop_text)
  before = screen.press(down + down + right)
  text = screen.press("x")
  expect text.contains("Q1 2027 │ 415 410 400 100 300\n") and text.contains("Road, Q1 2027: 400")
  expect screen.press("x") == before
}

test "g chooses the groupings, and locks and edits carry over" {
  var screen = Screen.in_memory(shop_text)
  _ = screen.press(down + down + "lga" + down + "c" + down.repeat(3) + "a" + down + "a")
  text = screen.press(escape)
  expect text.contains("Region │ Total Road Cargo Bell\n")
  expect text.contains("South │ 730 □ 700 ■ 30 ·\n")
  expect screen.press("b740\r").contains("South │ 740▲□ 700 ■ 40▲ ·\n")
}

test "categories aren't offered for a file that has none" {
  var screen = Screen.in_memory("product,region,month,units\nA,N,2027-01,1")
  text = screen.press("g")
  expect text.contains("Product in the rows") and not text.contains("Category")
}

test "after regrouping, the cursor is on the narrowest total that includes its cell" {
  var screen = Screen.in_memory(shop_text)
  _ = screen.press(down.repeat(4) + end + "g" + down + "a")
  expect screen.press(escape).contains("Bikes, South, Apr 2027: 430")
}
