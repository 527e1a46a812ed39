// What the screen shows: the grid, the details, the title bar and the marks.
import system { FakeDisk }
import ./app { Position }
import ./keyboard { down, end, escape, home, page_down, page_up, right, up }
import ./samples {
  Columns, NamePart, baltics, file_naming, large_bike, look_alikes_file, medium_bike, name_from,
  shop_text,
}
import ./screen { Screen, has_marks, to_first_figure, words_in }

with Fs, Disk, FileInfo, FileControl = FakeDisk.new()

test "the first screen has products down the side and months across the top" {
  var screen = Screen.in_memory(shop_text, (100, 24))
  expect screen.press("").lines()[1..8] == [
    "│ Total Q1 2027 Q2 2027",
    "Category›Product›Region │ Total Mar 2027 Total Apr 2027",
    "─".repeat(33) + "┼" + "─".repeat(66),
    "Total │ 1,045 415 415 630 630",
    "Bikes │ 1,040 410 410 630 630",
    "Road │ 1,000 400 400 600 600",
    "North │ 300 100 100 200 200",
  ]
}

test "the cell under the cursor is described" {
  var screen = Screen.in_memory(shop_text)
  expect screen.press("").contains("Grand total: 1,045 · last year 110 · 8 figures")
  expect screen.press(down + down + right).contains("Road, Q1 2027: 400 · last year 20 · 2 figures")
  expect screen.press(down.repeat(5)).contains("There are no figures here.")
}

test "the grid scrolls to keep the cursor in view" {
  var screen = Screen.in_memory(shop_text, (45, 12))
  expect not screen.press("").contains("Bell") and screen.press("").contains("▶")
  text = screen.press(page_down.repeat(4) + end)
  expect screen.app.cursor == Position { row: 10, column: 4 }
  expect text.contains("Bell │ 0 0") and text.contains("◀") and not text.contains("▶")
  expect screen.press("t").contains("Total │ 630 630")
}

test "the headings scroll with their columns" {
  var screen = Screen.in_memory(shop_text, (45, 12))
  expect screen.press(right.repeat(3)).lines()[1..3]
    == ["│ Q1 2027 Q2 2027", "Category›Prod…│ Mar 2027 Total"]
  expect screen.press("").contains("Total │ 415 630\n")
}

test "a number that doesn't fit isn't shown in part" {
  var screen = Screen.in_memory("product,region,month,units\nA,N,2027-01,{10.pow(18)}", (30, 12))
  expect screen.press("").contains("Total │ ################\n")
}

test "a name that fills three lines doesn't leave part of a number under the grid" {
  row = "{"m".repeat(196)},Europe and Middle East,2027-01,1234567"
  var screen = Screen.in_memory("product,region,month,units\n{row}")
  expect screen.press("b" + end).contains("Jan 2027: ####…")
}

test "the details tell apart names that begin alike" {
  var screen = Screen.in_memory(look_alikes_file())
  expect screen.press(to_first_figure).lines()[20..22]
    == ["{medium_bike},", "{baltics}, Jan 2027: 1,200 · last year 1,100 · 1 figure"]
}

test "the list of locks tells apart names that begin alike" {
  var screen = Screen.in_memory(look_alikes_file())
  first = ui.highlighted_text(screen.frame(to_first_figure + "l" + down.repeat(3) + "ltL"))
  medium_lock = screen.app.book.plan.locks.keys()[0]
  second = ui.highlighted_text(screen.frame(down))
  for (selected, product) in [(first, medium_bike), (second, large_bike)] {
    expect selected.words().list().join(" ").contains("{product}, {baltics}, Jan 2027 1,200")
  }

  _ = screen.frame("u")
  expect screen.app.book.plan.locks.keys() == [medium_lock]
}

fn numbers_in(text: Str) -> List<Text> {
  others = ascii_set_where(c => c is not ('0'..='9' | ','))
  ascii = text.char_list().map(char => if Int(char) < 128 { "{char}" } else { " " }).join("")
  runs = ascii.split_in(others).map(run => "{run.trim_chars(",")}")
  runs.filter(run => not run.is_empty())
}

fn without_spaces(text: Str) -> Text { text.words().list().join("") }

// Checks the lines that show `whole`, where a line has room for so many columns.
fn expect_wrapped(lines: [Str], whole: Str, columns: Int) {
  expect 1 <= lines.size <= 3
  for line in lines {
    expect numbers_in(line).all(number => numbers_in(whole).has(number))
  }

  // This counts a tab at its widest.
  width = tui.display_width(whole.replace("\t", " ".repeat(8)))
  if width <= columns { expect lines.size == 1 }
  shown = without_spaces(lines.join(""))
  if shown == without_spaces(whole) { return }

  // It's cut only if three lines are too few. Two of them may end early, before a number.
  (kept, rest) = shown.cut_text("…")
  expect rest is not none and lines.size == 3 and width > 3 * columns - 2 * "65,535,".size
  expect without_spaces(whole).starts_with(kept.trim_end_chars("#"))
}

// Returns the lines between the rule under the grid and the notice.
fn details_in(frame: tui.Frame) -> List<Text> {
  lines = frame.text().lines()
  rule = lines.find_last_where(line => line.starts_with("─")) else panic("there's a rule")
  notice =
    lines.find_last_where(line => line.contains("Type a number")) else panic("there's a hint")
  lines[rule + 1..notice].map(line => "{line}")
}

test "whatever the names, the details and the selected lock are whole if three lines can hold them" (
  product_parts: [NamePart; 12],
  region_parts: List<NamePart>,
  columns: Columns,
) {
  product = name_from(product_parts)
  region = name_from(region_parts)
  name = "{product}, {region}, Jan 2027"
  var screen = Screen.in_memory(file_naming([product], [region]), (columns, 24))
  details = details_in(screen.frame(to_first_figure))
  expect_wrapped(
    details.map(line => line[..]),
    "{name}: 1,200 · last year 1,100 · 1 figure",
    columns - 1,
  )

  // The title bar, a column's heading and the cursor's row are highlighted too.
  selected = ui.highlighted_text(screen.frame("ltL")).lines()[3..].map(line => "{line}")
  expect selected.last()?.words().list().last() == "1,200"
  expect_wrapped(selected.map(line => line[..]), "{name} 1,200", min(columns, 60) - 5)
}

test "a lock's name that fills three lines leaves its total, and no part of a number" {
  var screen = Screen.in_memory(file_naming(["m".repeat(148)], ["N"]), (80, 24))
  expect screen.press(to_first_figure + "lL").contains("m, N, Jan #… 1,200")
}

test "however few lines there are, long details leave the cursor's cell in view" {
  // These are the shortest screens that have a row of the grid.
  (columns, rows) = each((45, 10), (80, 9))
  var screen = Screen.in_memory(look_alikes_file(), (columns, rows + each(0..4)))
  _ = screen.frame(right + right + down + down)
  for key in [down, down, down, down, down, up, page_up, page_down, "b"] {
    expect ui.highlighted_text(screen.frame(key)).lines().last()?.contains("00") == true
    expect ui.highlighted_text(screen.frame("77")).lines().last()?.contains("77") == true
    _ = screen.frame(escape)
  }
}

test "however many locks and few lines there are, the selected lock is in view" {
  regions = ["Northern Europe and Iceland", baltics, "Iberia", "Alps"]
  var screen = Screen.in_memory(
    file_naming([medium_bike, large_bike], regions.map(r => r)),
    (80, each(6, 9, 13, 24)),
  )
  _ = screen.frame(right + right + ("l" + down).repeat(12) + "L")
  locks = screen.app.book.plan.locks.keys()
  for (key, at) in List.filled_by(11, i => (down, i + 1)) + [(home, 0), (end, 11), (up, 10)] {
    words =
      screen.press(key).lines().map(line => line.split_text("│").list().reversed().get(1) else "")
    total = screen.app.book.totals.get(locks[at]).units.with_commas()
    expect without_spaces(words.join("").replace("┃", ""))
      .contains(without_spaces(screen.app.names.describe(locks[at]) + total))
  }
}

test "however narrow the screen is, each number on it is one that a wide screen shows" {
  keys = each("", "987654321\r", "-\r", "blt1\r", "lL")
  text = "product,region,month,units\nA,N,2027-01,5\n自\t車,N,2027-01,7654321"
  var screen = Screen.in_memory(text, (200, 24))
  whole = numbers_in(screen.press(each("", "b") + keys))
  for width in 0..90 {
    screen.session.resize((width, 24))
    for number in numbers_in(screen.press("")) { expect whole.has(number) }
  }
}

test "any size of screen can be drawn" {
  var screen = Screen.in_memory(shop_text, (each(0, 1, 5, 20, 300), each(0, 1, 4, 8, 100)))
  _ = screen.press("b" + end)
  expect screen.app.cursor == Position { row: 10, column: 4 }
}

test "the longest title fits on 80 columns, even beside a long path" {
  var screen = Screen.in_memory(shop_text)
  screen.path = each("shop.csv", "shared-drive/sales-and-marketing/forecasts/2027/shop.csv")
  expect screen.press("pkl")
    .lines()[0]
    .ends_with(" Unsaved changes Spread by last year's pattern, keeping regions")
}

test "the longer title doesn't crowd out the mark of unsaved changes on a narrow screen" {
  var screen = Screen.in_memory(shop_text, (each(30, 45, 60), 24))
  expect screen.press(each("", "pk") + "l").lines()[0].contains("Unsaved changes")
}

test "the latest change lights up, and earlier ones stay colored" {
  var screen = Screen.in_memory(shop_text)
  expect words_in(screen.frame(""), :black, :yellow) == ""

  // Road in the north in March, under the cursor, and all the totals above it.
  first = screen.frame(down.repeat(3) + right + right + "101\r")
  lit = "1,046▲ 416▲ 416▲ 1,041▲ 411▲ 411▲ 1,001▲ 401▲ 401▲ 301▲ 101▲"
  expect words_in(first, :black, :yellow) == lit and words_in(first, :yellow, :usual) == ""
  expect first.text().contains("Road, North, Mar 2027: 101 (was 100)")

  second = screen.frame(down + "299\r")
  expect words_in(second, :black, :yellow)
    == "1,045~ 415~ 415~ 1,040~ 410~ 410~ 1,000~ 400~ 400~ 699▼ 299▼"
  expect words_in(second, :yellow, :usual) == "301▲ 101▲ 101▲"
}

test "only the cells that are wholly frozen have the color of a lock" {
  var screen = Screen.in_memory(shop_text)
  frame = screen.frame(down.repeat(3) + right + "lt")
  expect words_in(frame, :magenta, :usual) == "100 ■ 100 ■"
}

test "a figure that's typed back to what it was isn't marked" {
  var screen = Screen.in_memory(shop_text)
  text = screen.press(down.repeat(3) + right + "7\r100\r")
  expect not has_marks(text)
}
