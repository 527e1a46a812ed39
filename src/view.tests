import system { FakeDisk }
import ./app { Position }
import ./keyboard {
  ctrl_j, down, end, escape, held, held_char, home, left, moving_keys, page_down, page_up, pasted,
  right, shift_tab, tab, up,
}
import ./samples {
  Below10, Columns, NamePart, baltics, bike_shop_text, file_naming, large_bike, look_alikes_file,
  medium_bike, name_from, shop, shop_text,
}
import ./screen { Screen, first_figure, has_marks, to_first_figure, words_in }

with Fs, Disk, FileInfo, FileControl = FakeDisk.new()

test "the first screen has products down the side and months across the top" {
  var screen = Screen.in_memory(shop_text, (100, 24))
  expect screen.press("").lines()[1..8] == [
    "│ Total Q1 2027 Q2 2027",
    "Category›Product›Region │ Total Mar 2027 Total Apr 2027",
    "─".repeat(33) + "┼" + "─".repeat(66),
    "Total │ 1,045 415 415 630 630",
    "Bikes │ 1,040 410 410 630 630",
    "Road │ 1,000 400 400 600 600",
    "North │ 300 100 100 200 200",
  ]
}

test "the cell under the cursor is described" {
  var screen = Screen.in_memory(shop_text)
  expect screen.press("").contains("Grand total: 1,045 · last year 110 · 8 figures")
  expect screen.press(down + down + right).contains("Road, Q1 2027: 400 · last year 20 · 2 figures")
  expect screen.press(down.repeat(5)).contains("There are no figures here.")
}

test "the grid scrolls to keep the cursor in view" {
  var screen = Screen.in_memory(shop_text, (45, 12))
  expect not screen.press("").contains("Bell") and screen.press("").contains("▶")
  text = screen.press(page_down.repeat(4) + end)
  expect screen.app.cursor == Position { row: 10, column: 4 }
  expect text.contains("Bell │ 0 0") and text.contains("◀") and not text.contains("▶")
  expect screen.press("t").contains("Total │ 630 630")
}

test "Up, Left and Page Up go back the way that Down, Right and Page Down came" {
  var screen = Screen.in_memory(shop_text, (80, 12))
  (there, back) = each((down, up), (right, left), (page_down, page_up))
  _ = screen.press(down + right + there)
  expect screen.app.cursor != Position { row: 1, column: 1 }
  _ = screen.press(back)
  expect screen.app.cursor == Position { row: 1, column: 1 }
}

test "Tab and Shift-Tab move one cell across, and stop at the edges" {
  var screen = Screen.in_memory(shop_text)
  for column in [1, 2, 3, 4, 4] {
    _ = screen.frame(tab)
    expect screen.app.cursor == Position { column }
  }

  for column in [3, 2, 1, 0, 0] {
    _ = screen.frame(shift_tab)
    expect screen.app.cursor == Position { column }
  }
}

test "no key moves the cursor behind a dialog" {
  var screen = Screen.in_memory(shop_text)
  _ = screen.frame(down + right + "l" + each("g", "L", "?", "q") + moving_keys[each(0..10)])
  expect screen.app.cursor == Position { row: 1, column: 1 }
}

test "the headings scroll with their columns" {
  var screen = Screen.in_memory(shop_text, (45, 12))
  expect screen.press(right.repeat(3)).lines()[1..3]
    == ["│ Q1 2027 Q2 2027", "Category›Prod…│ Mar 2027 Total"]
  expect screen.press("").contains("Total │ 415 630\n")
}

test "a number that doesn't fit isn't shown in part" {
  var screen = Screen.in_memory("product,region,month,units\nA,N,2027-01,{10.pow(18)}", (30, 12))
  expect screen.press("").contains("Total │ ################\n")
}

test "a name that fills three lines doesn't leave part of a number under the grid" {
  row = "{"m".repeat(196)},Europe and Middle East,2027-01,1234567"
  var screen = Screen.in_memory("product,region,month,units\n{row}")
  expect screen.press("b" + end).contains("Jan 2027: ####…")
}

test "the details tell apart names that begin alike" {
  var screen = Screen.in_memory(look_alikes_file())
  expect screen.press(to_first_figure).lines()[20..22]
    == ["{medium_bike},", "{baltics}, Jan 2027: 1,200 · last year 1,100 · 1 figure"]
}

test "the list of locks tells apart names that begin alike" {
  var screen = Screen.in_memory(look_alikes_file())
  first = ui.highlighted_text(screen.frame(to_first_figure + "l" + down.repeat(3) + "ltL"))
  medium_lock = screen.app.book.plan.locks.keys()[0]
  second = ui.highlighted_text(screen.frame(down))
  for (selected, product) in [(first, medium_bike), (second, large_bike)] {
    expect selected.words().list().join(" ").contains("{product}, {baltics}, Jan 2027 1,200")
  }

  _ = screen.frame("u")
  expect screen.app.book.plan.locks.keys() == [medium_lock]
}

fn numbers_in(text: Str) -> List<Text> {
  others = ascii_set_where(c => c is not ('0'..='9' | ','))
  ascii = text.char_list().map(char => if Int(char) < 128 { "{char}" } else { " " }).join("")
  runs = ascii.split_in(others).map(run => "{run.trim_chars(",")}")
  runs.filter(run => not run.is_empty())
}

fn without_spaces(text: Str) -> Text { text.words().list().join("") }

// Checks the lines that show `whole`, where a line has room for so many columns.
fn expect_wrapped(lines: [Str], whole: Str, columns: Int) {
  expect 1 <= lines.size <= 3
  for line in lines {
    expect numbers_in(line).all(number => numbers_in(whole).has(number))
  }

  // This counts a tab at its widest.
  width = tui.display_width(whole.replace("\t", " ".repeat(8)))
  if width <= columns { expect lines.size == 1 }
  shown = without_spaces(lines.join(""))
  if shown == without_spaces(whole) { return }

  // It's cut only if three lines are too few. Two of them may end early, before a number.
  (kept, rest) = shown.cut_text("…")
  expect rest is not none and lines.size == 3 and width > 3 * columns - 2 * "65,535,".size
  expect without_spaces(whole).starts_with(kept.trim_end_chars("#"))
}

// Returns the lines between the rule under the grid and the notice.
fn details_in(frame: tui.Frame) -> List<Text> {
  lines = frame.text().lines()
  rule = lines.find_last_where(line => line.starts_with("─")) else panic("there's a rule")
  notice =
    lines.find_last_where(line => line.contains("Type a number")) else panic("there's a hint")
  lines[rule + 1..notice].map(line => "{line}")
}

test "whatever the names, the details and the selected lock are whole if three lines can hold them" (
  product_parts: [NamePart; 12],
  region_parts: List<NamePart>,
  columns: Columns,
) {
  product = name_from(product_parts)
  region = name_from(region_parts)
  name = "{product}, {region}, Jan 2027"
  var screen = Screen.in_memory(file_naming([product], [region]), (columns, 24))
  details = details_in(screen.frame(to_first_figure))
  expect_wrapped(
    details.map(line => line[..]),
    "{name}: 1,200 · last year 1,100 · 1 figure",
    columns - 1,
  )

  // The title bar, a column's heading and the cursor's row are highlighted too.
  selected = ui.highlighted_text(screen.frame("ltL")).lines()[3..].map(line => "{line}")
  expect selected.last()?.words().list().last() == "1,200"
  expect_wrapped(selected.map(line => line[..]), "{name} 1,200", min(columns, 60) - 5)
}

test "a lock's name that fills three lines leaves its total, and no part of a number" {
  var screen = Screen.in_memory(file_naming(["m".repeat(148)], ["N"]), (80, 24))
  expect screen.press(to_first_figure + "lL").contains("m, N, Jan #… 1,200")
}

test "however few lines there are, long details leave the cursor's cell in view" {
  // These are the shortest screens that have a row of the grid.
  (columns, rows) = each((45, 10), (80, 9))
  var screen = Screen.in_memory(look_alikes_file(), (columns, rows + each(0..4)))
  _ = screen.frame(right + right + down + down)
  for key in [down, down, down, down, down, up, page_up, page_down, "b"] {
    expect ui.highlighted_text(screen.frame(key)).lines().last()?.contains("00") == true
    expect ui.highlighted_text(screen.frame("77")).lines().last()?.contains("77") == true
    _ = screen.frame(escape)
  }
}

test "however many locks and few lines there are, the selected lock is in view" {
  regions = ["Northern Europe and Iceland", baltics, "Iberia", "Alps"]
  var screen = Screen.in_memory(
    file_naming([medium_bike, large_bike], regions.map(r => r)),
    (80, each(6, 9, 13, 24)),
  )
  _ = screen.frame(right + right + ("l" + down).repeat(12) + "L")
  locks = screen.app.book.plan.locks.keys()
  for (key, at) in List.filled_by(11, i => (down, i + 1)) + [(home, 0), (end, 11), (up, 10)] {
    words =
      screen.press(key).lines().map(line => line.split_text("│").list().reversed().get(1) else "")
    total = screen.app.book.totals.get(locks[at]).units.with_commas()
    expect without_spaces(words.join("").replace("┃", ""))
      .contains(without_spaces(screen.app.names.describe(locks[at]) + total))
  }
}

test "paging passes no row unseen, though the details change in height" {
  var screen = Screen.in_memory(
    file_naming([medium_bike, "B", large_bike, "D"], [baltics, "N"]),
    (45, each(11..16)),
  )
  (start, key) = each(("t", page_down), ("b", page_up))
  var seen = Set<Int>(), keys = "{start}"
  for _ in screen.app.grid.rows.value {
    in_view = screen.press(keys).lines().count(line => line.contains("│")) - 2
    for below in 0..in_view { seen.add(screen.app.scroll.row + below) }
    keys = key
  }

  expect seen.size == screen.app.grid.rows.size
}

test "however narrow the screen is, each number on it is one that a wide screen shows" {
  keys = each("", "987654321\r", "-\r", "blt1\r", "lL")
  text = "product,region,month,units\nA,N,2027-01,5\n自\t車,N,2027-01,7654321"
  var screen = Screen.in_memory(text, (200, 24))
  whole = numbers_in(screen.press(each("", "b") + keys))
  for width in 0..90 {
    screen.session.resize((width, 24))
    for number in numbers_in(screen.press("")) { expect whole.has(number) }
  }
}

test "any size of screen can be drawn" {
  var screen = Screen.in_memory(shop_text, (each(0, 1, 5, 20, 300), each(0, 1, 4, 8, 100)))
  _ = screen.press("b" + end)
  expect screen.app.cursor == Position { row: 10, column: 4 }
}

test "what isn't a whole number is refused" {
  var screen = Screen.in_memory(shop_text)
  expect screen.press(each("-5", "+5", ".5", "12.5", "1,5", "5q") + "\r")
    .contains("Refused: type a whole number")
  expect screen.app.book.plan.units == shop().plan.units and not screen.session.has_quit()
}

test "what's typed or pasted before the first digit isn't dropped" {
  var screen = Screen.in_memory(shop_text)
  expect screen.press(each("*2", "/2", "−500", pasted("-") + "5") + "\r")
    .contains("Refused: type a whole number")
  expect screen.app.book.plan.units == shop().plan.units
}

test "a number can be pasted over a cell" {
  var screen = Screen.in_memory(shop_text)
  expect screen.press(each(pasted("1,200\r\n"), pasted("12") + "00") + "\r").contains("→ 1,200,")
}

test "an entry holds its last paste and all that was typed since, unless its first key is a command" (
  pieces: List<(Char, Bool)>,
) {
  var screen = Screen.in_memory(shop_text), expected = ""
  for (char, is_pasted) in pieces {
    if char.is_unsafe_to_print() or char.is_space() { continue }
    if expected.is_empty() and not is_pasted and "tbpkluLgxrzys?q".contains("{char}") { continue }
    if is_pasted { expected = "" }
    expected.push_char(char)
    _ = screen.frame(if is_pasted { pasted("{char}") } else { "{char}" })
    expect screen.app.mode == :typing(expected)
  }
}

test "a paste gives the same entry as on the grid, whatever the entry held and wherever its caret was" (
  typed: u16,
  pieces: List<NamePart>,
) {
  paste = pasted(each("", "{typed}\r\n", name_from(pieces)))
  var fresh = Screen.in_memory(shop_text), screen = Screen.in_memory(shop_text)
  _ = fresh.frame(paste)

  // Ctrl-A and Ctrl-B move the caret.
  _ = screen.frame("{typed}" + each("", "\x01", "\x02") + paste)
  expect screen.app.mode is :typing(_) and screen.app.mode == fresh.app.mode
}

test "an entry that's canceled or left blank changes nothing" {
  var screen = Screen.in_memory(shop_text)
  _ = screen.press(each("5" + escape, "\r\r"))
  expect screen.app.mode is :browsing and screen.app.book.plan.units == shop().plan.units
}

test "Down ends an entry, and each entry is a step to undo" {
  var screen = Screen.in_memory(bike_shop_text)
  text = screen.press(to_first_figure + "100" + down + "200\r")
  expect text.contains("Road bike, South, Jan 2027: 200 (was 125)")
  expect screen.units()[0] == 100 and screen.units().sum() == 27_000
  expect screen.press("z").contains("Road bike, South, Jan 2027: 125 ·")
  expect screen.units()[0] == 100 and screen.units().sum() == 26_925
}

test "Right, Tab and Shift-Tab end an entry, and its message stays" {
  var screen = Screen.in_memory(bike_shop_text)
  text = screen.press(to_first_figure + "100" + right + "110" + tab + "130" + shift_tab)
  expect text.contains("340▲ 100▲ 110▲ 130▲") and screen.units().sum() == 26_945
  expect text.contains("Road bike, North, Feb 2027: 110") and text.contains("\n120 → 130.\n")

  before = screen.units()
  expect screen.press("\r" + down).contains("Road bike, South, Feb 2027: 140")
  expect screen.units() == before and screen.app.mode is :browsing
}

test "a refused entry closes, and the cursor stays on its cell" {
  var screen = Screen.in_memory(bike_shop_text)
  expect screen.press(to_first_figure + "l100" + down)
    .contains("Refused: every figure here is frozen by a lock.")
  expect screen.units()[0] == 90 and screen.app.cursor == first_figure
  expect screen.app.mode is :browsing
  expect screen.press("u*2" + tab).contains("Refused: type a whole number")
  expect screen.units()[0] == 90 and screen.app.cursor == first_figure
  expect screen.app.mode is :browsing
}

test "a key ends an entry even at the edge of the grid" {
  var screen = Screen.in_memory(bike_shop_text)
  expect screen.press("30000" + up).contains("Grand total: 30,000")
  _ = screen.press("28000" + end)
  expect screen.units().sum() == 28_000
  expect screen.app.cursor == Position { row: 0, column: screen.app.grid.columns.size - 1 }
}

test "a page is as long from an entry as from the grid, though the list of keys is shorter" {
  var screen = Screen.in_memory(shop_text, (60, 12))
  _ = screen.press(each("", "\r", "5") + page_down + each("", "\r") + page_down)
  expect screen.app.cursor.row == 6
}

test "Backspace takes back the last character of an entry" {
  var screen = Screen.in_memory(shop_text)
  expect screen.press("20905\x7f" + down).contains("1,045 → 2,090")
}

test "Down ends an entry even with Shift, Ctrl or Alt" {
  var screen = Screen.in_memory(bike_shop_text)
  mods: tui.Mods = each(:shift, :ctrl, :alt)
  _ = screen.frame(to_first_figure + "95" + held(down, mods) + "130\r")
  expect screen.north_and_south() == (95, 130) and screen.units().sum() == 26_925

  _ = screen.frame(held(up, :shift))
  expect screen.app.cursor == first_figure
  expect screen.press("1,2" + held(down, :shift)).contains("Refused: type a whole number")
  expect screen.app.cursor == first_figure and screen.north_and_south() == (95, 130)
}

test "Ctrl-J, Shift-Enter and Ctrl-Enter accept an entry" {
  var screen = Screen.in_memory(bike_shop_text)
  key = each("{ctrl_j}", held_char('\r', :shift), held_char('\r', :ctrl))
  _ = screen.frame(to_first_figure + "95" + key + "130\r")
  expect screen.north_and_south() == (130, 125)
  _ = screen.frame("z")
  expect screen.north_and_south() == (95, 125)
}

test "Alt-Enter and Alt-Down accept an entry, on a terminal that sends Alt as Esc" {
  var screen = Screen.in_memory(bike_shop_text)
  _ = screen.frame(to_first_figure + "95")
  _ = screen.frame(escape + each("\r", ctrl_j, down, tab))
  expect screen.north_and_south() == (95, 125) and screen.app.mode is :browsing
}

test "Esc cancels an entry if the next key comes later, or doesn't move or accept" {
  var screen = Screen.in_memory(bike_shop_text)
  _ = screen.frame(to_first_figure + "95")
  _ = screen.frame(escape + each("", "b", "k" + down))
  _ = screen.frame(each("\r", down))
  expect screen.north_and_south() == (90, 125)
}

test "Esc closes a dialog, however soon a key that moves follows it" {
  var screen = Screen.in_memory(shop_text)
  _ = screen.frame("l" + each("g", "L", "?", "q") + escape + down)
  expect screen.app.mode is :browsing and screen.app.cursor == Position { row: 1 }
}

test "a paste replaces what the entry holds" {
  var screen = Screen.in_memory(bike_shop_text)
  line_break = each("\n", "\r", "\r\n")
  _ = screen.frame(to_first_figure + pasted("12{line_break}") + pasted("34{line_break}") + "\r")
  expect screen.units()[0] == 34 and screen.units().sum() == 26_859
  _ = screen.frame("7" + pasted("56") + "\r")
  expect screen.units()[0] == 56
  expect screen.press(each("", "7") + pasted("12{line_break}34") + "\r")
    .contains("Refused: type a whole number")
  expect screen.units()[0] == 56
}

type Entry = number(u16) | empty | not_a_number | over_a_lock(u8)

fn Entry.keys(self) -> Text {
  match self {
    :number(units) => "{units}"
    :empty => "\r"
    :not_a_number => "*2"
    :over_a_lock(units) => "l{units}"
  }
}

test "a key that moves accepts an entry as Enter does, and then moves unless it was refused" (
  steps: [(Entry, Below10); 12],
  has_long_names: Bool,
  is_narrow: Bool,
) {
  // With long names, or on a narrow screen, an entry can change how many rows are in view.
  size = (if is_narrow { 45 } else { 80 }, 12)
  var screen = Screen.in_memory(if has_long_names { look_alikes_file() } else { shop_text }, size)
  var with_enter = screen.twin(size)
  for (entry, key) in steps {
    cell = with_enter.app.cursor
    _ = with_enter.frame(entry.keys() + "\r")
    expect with_enter.app.cursor == cell
    notice = with_enter.app.notice
    if notice is not some(:refused(_)) { _ = with_enter.frame(moving_keys[key]) }

    _ = screen.frame(entry.keys() + moving_keys[key])
    expect screen.app.mode is :browsing and screen.app.notice == notice
    expect screen.app.cursor == with_enter.app.cursor and screen.app.book == with_enter.app.book
  }
}

// Pairs each key that moves with what's sent for it when these keys are held.
fn moving_keys_with(mods: tui.Mods) -> List<(Text, Text)> {
  moving_keys[..8].map(key => ("{key}", held(key, mods)))
    + [("{if mods.has_shift { shift_tab } else { tab }}", held_char('\t', mods))]
}

fn Screen.expect_same_as(self, other: Screen) {
  expect @app.mode is :browsing and @app.notice == other.app.notice
  expect @app.cursor == other.app.cursor and @app.book == other.app.book
}

test "whatever is held, a key that moves or accepts does just what it does alone" {
  mods = each(tui.Mods.all)
  entry = each(none, Entry.number(95), Entry.empty, Entry.not_a_number, Entry.over_a_lock(5))
  var keys = moving_keys_with(mods)
  if entry is not none {
    keys.push(("\r", held_char('\r', mods)))
    if mods.has_ctrl { keys.push(("\r", held_char('j', mods))) }
  }

  // Many terminals send Alt as an Esc before the key.
  if each(false, true) { keys = keys.map(((key, sent)) => (key, escape + sent)) }

  var start = Screen.in_memory(shop_text, (80, 12))
  _ = start.frame(to_first_figure + (entry?.keys() else ""))
  for (key, key_with_mods) in keys {
    var alone = start.twin((80, 12))
    var screen = start.twin((80, 12))
    _ = alone.frame(key)
    _ = screen.frame(key_with_mods)
    screen.expect_same_as(alone)
  }
}

test "a page is a row shorter while a message takes two lines, so no row is passed unseen" {
  // On this screen every cell's details take one line, and four rows are in view.
  var screen = Screen.in_memory(bike_shop_text)
  screen.session.resize((80, 12))
  first = screen.press(down.repeat(3) + "0\r1000000" + each("", "\r"))
  key = each("{page_down}", escape + page_down)
  expect (first + screen.press(key)).contains("pattern,\nas the current sizes are all zero.")
  expect screen.app.cursor.row == 6 and screen.app.scroll.row <= 4
}

test "the longest title fits on 80 columns, even beside a long path" {
  var screen = Screen.in_memory(shop_text)
  screen.path = each("shop.csv", "shared-drive/sales-and-marketing/forecasts/2027/shop.csv")
  expect screen.press("pkl")
    .lines()[0]
    .ends_with(" Unsaved changes Spread by last year's pattern, keeping regions")
}

test "the longer title doesn't crowd out the mark of unsaved changes on a narrow screen" {
  var screen = Screen.in_memory(shop_text, (each(30, 45, 60), 24))
  expect screen.press(each("", "pk") + "l").lines()[0].contains("Unsaved changes")
}

test "the latest change lights up, and earlier ones stay colored" {
  var screen = Screen.in_memory(shop_text)
  expect words_in(screen.frame(""), :black, :yellow) == ""

  // Road in the north in March, under the cursor, and all the totals above it.
  first = screen.frame(down.repeat(3) + right + right + "101\r")
  lit = "1,046▲ 416▲ 416▲ 1,041▲ 411▲ 411▲ 1,001▲ 401▲ 401▲ 301▲ 101▲"
  expect words_in(first, :black, :yellow) == lit and words_in(first, :yellow, :usual) == ""
  expect first.text().contains("Road, North, Mar 2027: 101 (was 100)")

  second = screen.frame(down + "299\r")
  expect words_in(second, :black, :yellow)
    == "1,045~ 415~ 415~ 1,040~ 410~ 410~ 1,000~ 400~ 400~ 699▼ 299▼"
  expect words_in(second, :yellow, :usual) == "301▲ 101▲ 101▲"
}

test "only the cells that are wholly frozen have the color of a lock" {
  var screen = Screen.in_memory(shop_text)
  frame = screen.frame(down.repeat(3) + right + "lt")
  expect words_in(frame, :magenta, :usual) == "100 ■ 100 ■"
}

test "a figure that's typed back to what it was isn't marked" {
  var screen = Screen.in_memory(shop_text)
  text = screen.press(down.repeat(3) + right + "7\r100\r")
  expect not has_marks(text)
}

test "? lists the keys and marks" {
  var screen = Screen.in_memory(shop_text)
  text = screen.press("?")
  expect text.contains("z y undo or redo") and text.contains("move right, or left with Shift-Tab")
  expect text.contains("k keep months or regions in proportion when rounding")
  expect text.contains("r put the cell's figures back as they were saved")
  expect text.contains("Keys and marks")
    and text.contains("Arrows move")
    and text.contains("· no figures")
  expect text.contains("accept it too, and then move") and text.contains("escape close")
  expect not screen.press(escape).contains("Keys and marks")
}

test "whatever keys are pressed, only an entry, r, undo or redo changes a figure" (
  choices: List<u8>,
) {
  keys: List<tui.Key> = [:up, :down, :left, :right, :page_up, :page_down, :home, :end, :tab]
  moves = keys.map(key => tui.Event.key(key, :plain)) + [tui.Event.key(:tab, :shift)]
  var screen = Screen.in_memory(shop_text, (60, 14))
  _ = screen.frame("")
  for choice in choices.first_items(40) {
    // The session doesn't list the keys that `on_event` or `intercept_keys` takes.
    var events = screen.session.active_events() + moves
    for char in "0123456789-+.,".chars { events.push(:key(:char(char), :plain)) }
    event = events[choice % events.size]
    before = screen.units()
    ends_entry = screen.app.mode is :typing(_) and moves.has(event)
    screen.session.send_event(event)
    _ = screen.frame("")
    expect screen.units() == before
      or ends_entry
      or event is :key(:enter | :char('r' | 'z' | 'y'), _)
  }
}
