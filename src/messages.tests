// What an entry's message says, and how it fits on the screen.
import system { FakeDisk }
import extra/term_ui as ui
import ./keyboard { down, page_down }
import ./samples { Below8, Columns, NamePart, baltics, medium_bike, name_from, shop_text }
import ./scope { Scope }
import ./screen { Screen }

with Fs, Disk, FileInfo, FileControl = FakeDisk.new()

// No rounding of these to 6 keeps both the months and the regions.
fn crossed_file(north: Str = "North") -> Text {
  """
    product,region,month,units
    A,{north},2027-01,1
    A,South,2027-02,1
    B,{north},2027-02,1
    B,South,2027-01,1
    """
}

fn side_of_share(total: Int) -> Str {
  expect total is 2 | 4
  if total == 4 { "above" } else { "below" }
}

test "the message names the region or the month that rounding left a unit off" {
  var screen = Screen.in_memory(crossed_file())
  by_months = screen.press("6\r")
  expect screen.totals_by([:product]) == [3, 3] and screen.totals_by([:month]) == [3, 3]
  north = side_of_share(screen.totals_by([:region])[0])
  expect by_months.contains(
    "\n4 → 6, spread by current sizes. Rounding left North 1.0 {north} its share.\n"
  )

  by_regions = screen.press("zk6\r")
  expect screen.totals_by([:product]) == [3, 3] and screen.totals_by([:region]) == [3, 3]
  january = side_of_share(screen.totals_by([:month])[0])
  expect by_regions.contains(". Rounding left Jan 2027 1.0 {january} its share.\n")
}

test "a long message takes a second line, and a long name is cut before the number is lost" {
  var screen = Screen.in_memory(crossed_file(baltics))
  lines = screen.press("6\r").lines()
  side = side_of_share(screen.totals_by([:region])[0])
  expect lines[20].starts_with("Grand total: 6") and lines[23].ends_with("q quit")
  expect lines[21..23]
    == ["4 → 6, spread by current sizes.", "Rounding left {baltics} 1.0 {side} its share."]

  screen = Screen.in_memory(crossed_file(medium_bike.replace(",", "")))
  expect screen.press("6\r")
    .replace("\n", " ")
    .contains("Rounding left {medium_bike.replace(",", "")} 1.0 {side} its share.")

  screen = Screen.in_memory(crossed_file("m".repeat(200)))
  expect screen.press("6\r").lines()[21..23]
    == ["4 → 6, spread by current sizes. Rounding left", "{"m".repeat(57)}… 1.0 {side} its share."]
}

test "a message that says nothing of rounding takes a second line too, if it needs one" {
  var screen = Screen.in_memory(shop_text, (45, 24))
  expect screen.press("p20\r")
    .contains("\n1,045 → 20, spread by last year's pattern,\nand then by current sizes.\n")
}

test "whatever the name, a message keeps its change and its number, and the cursor stays in view" (
  parts: List<NamePart>,
  columns: Columns,
  extra_rows: Below8,
  has_fallback: Bool,
) {
  // This is the shortest screen that has a row of the grid, and any width's list of keys.
  rows = (if columns >= 80 { 9 } else if columns >= 45 { 10 } else { 11 }) + extra_rows
  name = name_from(parts)
  var screen = Screen.in_memory(crossed_file("\"{name}\""), (columns, rows))
  frame = screen.frame((if has_fallback { "p" } else { "" }) + "6" + page_down)
  side = side_of_share(screen.totals_by([:region])[0])
  cell = screen.app.book.totals.get(screen.app.scope_at(screen.app.cursor) else Scope {}).units
  expect ui.highlighted_text(frame).lines().last()?.contains("{cell}") == true

  text = screen.press("").replace("\n", " ")
  change = "4 → 6, spread by current sizes{if has_fallback { ", as last year's are all zero" } else { "" }}."
  expect text.contains(" 1.0 {side} its share.") and text.contains("4 → 6, spread by current")
  if columns >= 80 { expect text.contains("{change} Rounding left") }
}

test "the screen says when a total of zero can't follow the chosen pattern" {
  var screen = Screen.in_memory(shop_text)
  expect screen.press("0\r" + down + down + "10\r").contains("as the current sizes are all zero.")
  expect screen.press(down.repeat(3) + "5\r").contains("spread evenly, as both patterns are")
}

test "the screen says when a cut goes beyond what last year's pattern can take" {
  var screen = Screen.in_memory(shop_text)
  expect screen.press("p40\r").contains("1,045 → 40, spread by last year's pattern.")
  expect screen.press("z20\r").contains("spread by last year's pattern, and then by current sizes.")
  expect screen.press("8\r")
    .contains("spread by current sizes, as all that sold last year are at 0.")
  expect screen.units() == [0, 0, 0, 0, 2, 6, 0, 0]
}
