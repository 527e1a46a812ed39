// The keys that move, and those that start, fill and end an entry. Each command is tested with its
// own subject, as in locks.tests and putting_back.tests.
import system { FakeDisk }
import ./app { Position }
import ./keyboard {
  ctrl_j, down, end, escape, held, held_char, left, moving_keys, page_down, page_up, pasted, right,
  shift_tab, tab, up,
}
import ./samples {
  Below10, NamePart, baltics, bike_shop_text, file_naming, large_bike, look_alikes_file,
  medium_bike, name_from, shop, shop_text,
}
import ./screen { Screen, first_figure, to_first_figure }

with Fs, Disk, FileInfo, FileControl = FakeDisk.new()

test "Up, Left and Page Up go back the way that Down, Right and Page Down came" {
  var screen = Screen.in_memory(shop_text, (80, 12))
  (there, back) = each((down, up), (right, left), (page_down, page_up))
  _ = screen.press(down + right + there)
  expect screen.app.cursor != Position { row: 1, column: 1 }
  _ = screen.press(back)
  expect screen.app.cursor == Position { row: 1, column: 1 }
}

test "Tab and Shift-Tab move one cell across, and stop at the edges" {
  var screen = Screen.in_memory(shop_text)
  for column in [1, 2, 3, 4, 4] {
    _ = screen.frame(tab)
    expect screen.app.cursor == Position { column }
  }

  for column in [3, 2, 1, 0, 0] {
    _ = screen.frame(shift_tab)
    expect screen.app.cursor == Position { column }
  }
}

test "no key moves the cursor behind a dialog" {
  var screen = Screen.in_memory(shop_text)
  _ = screen.frame(down + right + "l" + each("g", "L", "?", "q") + moving_keys[each(0..10)])
  expect screen.app.cursor == Position { row: 1, column: 1 }
}

test "paging passes no row unseen, though the details change in height" {
  var screen = Screen.in_memory(
    file_naming([medium_bike, "B", large_bike, "D"], [baltics, "N"]),
    (45, each(11..16)),
  )
  (start, key) = each(("t", page_down), ("b", page_up))
  var seen = Set<Int>(), keys = "{start}"
  for _ in screen.app.grid.rows.value {
    in_view = screen.press(keys).lines().count(line => line.contains("│")) - 2
    for below in 0..in_view { seen.add(screen.app.scroll.row + below) }
    keys = key
  }

  expect seen.size == screen.app.grid.rows.size
}

test "a page is as long from an entry as from the grid, though the list of keys is shorter" {
  var screen = Screen.in_memory(shop_text, (60, 12))
  _ = screen.press(each("", "\r", "5") + page_down + each("", "\r") + page_down)
  expect screen.app.cursor.row == 6
}

test "a page is a row shorter while a message takes two lines, so no row is passed unseen" {
  // On this screen every cell's details take one line, and four rows are in view.
  var screen = Screen.in_memory(bike_shop_text)
  screen.session.resize((80, 12))
  first = screen.press(down.repeat(3) + "0\r1000000" + each("", "\r"))
  key = each("{page_down}", escape + page_down)
  expect (first + screen.press(key)).contains("pattern,\nas the current sizes are all zero.")
  expect screen.app.cursor.row == 6 and screen.app.scroll.row <= 4
}

test "what isn't a whole number is refused" {
  var screen = Screen.in_memory(shop_text)
  expect screen.press(each("-5", "+5", ".5", "12.5", "1,5", "5q") + "\r")
    .contains("Refused: type a whole number")
  expect screen.app.book.plan.units == shop().plan.units and not screen.session.has_quit()
}

test "what's typed or pasted before the first digit isn't dropped" {
  var screen = Screen.in_memory(shop_text)
  expect screen.press(each("*2", "/2", "−500", pasted("-") + "5") + "\r")
    .contains("Refused: type a whole number")
  expect screen.app.book.plan.units == shop().plan.units
}

test "a number can be pasted over a cell" {
  var screen = Screen.in_memory(shop_text)
  expect screen.press(each(pasted("1,200\r\n"), pasted("12") + "00") + "\r").contains("→ 1,200,")
}

test "an entry holds its last paste and all that was typed since, unless its first key is a command" (
  pieces: List<(Char, Bool)>,
) {
  var screen = Screen.in_memory(shop_text), expected = ""
  for (char, is_pasted) in pieces {
    if char.is_unsafe_to_print() or char.is_space() { continue }
    if expected.is_empty() and not is_pasted and "tbpkluLgxrzys?q".contains("{char}") { continue }
    if is_pasted { expected = "" }
    expected.push_char(char)
    _ = screen.frame(if is_pasted { pasted("{char}") } else { "{char}" })
    expect screen.app.mode == :typing(expected)
  }
}

test "a paste gives the same entry as on the grid, whatever the entry held and wherever its caret was" (
  typed: u16,
  pieces: List<NamePart>,
) {
  paste = pasted(each("", "{typed}\r\n", name_from(pieces)))
  var fresh = Screen.in_memory(shop_text), screen = Screen.in_memory(shop_text)
  _ = fresh.frame(paste)

  // Ctrl-A and Ctrl-B move the caret.
  _ = screen.frame("{typed}" + each("", "\x01", "\x02") + paste)
  expect screen.app.mode is :typing(_) and screen.app.mode == fresh.app.mode
}

test "an entry that's canceled or left blank changes nothing" {
  var screen = Screen.in_memory(shop_text)
  _ = screen.press(each("5" + escape, "\r\r"))
  expect screen.app.mode is :browsing and screen.app.book.plan.units == shop().plan.units
}

test "Down ends an entry, and each entry is a step to undo" {
  var screen = Screen.in_memory(bike_shop_text)
  text = screen.press(to_first_figure + "100" + down + "200\r")
  expect text.contains("Road bike, South, Jan 2027: 200 (was 125)")
  expect screen.units()[0] == 100 and screen.units().sum() == 27_000
  expect screen.press("z").contains("Road bike, South, Jan 2027: 125 ·")
  expect screen.units()[0] == 100 and screen.units().sum() == 26_925
}

test "Right, Tab and Shift-Tab end an entry, and its message stays" {
  var screen = Screen.in_memory(bike_shop_text)
  text = screen.press(to_first_figure + "100" + right + "110" + tab + "130" + shift_tab)
  expect text.contains("340▲ 100▲ 110▲ 130▲") and screen.units().sum() == 26_945
  expect text.contains("Road bike, North, Feb 2027: 110") and text.contains("\n120 → 130.\n")

  before = screen.units()
  expect screen.press("\r" + down).contains("Road bike, South, Feb 2027: 140")
  expect screen.units() == before and screen.app.mode is :browsing
}

test "a refused entry closes, and the cursor stays on its cell" {
  var screen = Screen.in_memory(bike_shop_text)
  expect screen.press(to_first_figure + "l100" + down)
    .contains("Refused: every figure here is frozen by a lock.")
  expect screen.units()[0] == 90 and screen.app.cursor == first_figure
  expect screen.app.mode is :browsing
  expect screen.press("u*2" + tab).contains("Refused: type a whole number")
  expect screen.units()[0] == 90 and screen.app.cursor == first_figure
  expect screen.app.mode is :browsing
}

test "a key ends an entry even at the edge of the grid" {
  var screen = Screen.in_memory(bike_shop_text)
  expect screen.press("30000" + up).contains("Grand total: 30,000")
  _ = screen.press("28000" + end)
  expect screen.units().sum() == 28_000
  expect screen.app.cursor == Position { row: 0, column: screen.app.grid.columns.size - 1 }
}

test "Backspace takes back the last character of an entry" {
  var screen = Screen.in_memory(shop_text)
  expect screen.press("20905\x7f" + down).contains("1,045 → 2,090")
}

test "a paste replaces what the entry holds" {
  var screen = Screen.in_memory(bike_shop_text)
  line_break = each("\n", "\r", "\r\n")
  _ = screen.frame(to_first_figure + pasted("12{line_break}") + pasted("34{line_break}") + "\r")
  expect screen.units()[0] == 34 and screen.units().sum() == 26_859
  _ = screen.frame("7" + pasted("56") + "\r")
  expect screen.units()[0] == 56
  expect screen.press(each("", "7") + pasted("12{line_break}34") + "\r")
    .contains("Refused: type a whole number")
  expect screen.units()[0] == 56
}

test "Down ends an entry even with Shift, Ctrl or Alt" {
  var screen = Screen.in_memory(bike_shop_text)
  mods: tui.Mods = each(:shift, :ctrl, :alt)
  _ = screen.frame(to_first_figure + "95" + held(down, mods) + "130\r")
  expect screen.north_and_south() == (95, 130) and screen.units().sum() == 26_925

  _ = screen.frame(held(up, :shift))
  expect screen.app.cursor == first_figure
  expect screen.press("1,2" + held(down, :shift)).contains("Refused: type a whole number")
  expect screen.app.cursor == first_figure and screen.north_and_south() == (95, 130)
}

test "Ctrl-J, Shift-Enter and Ctrl-Enter accept an entry" {
  var screen = Screen.in_memory(bike_shop_text)
  key = each("{ctrl_j}", held_char('\r', :shift), held_char('\r', :ctrl))
  _ = screen.frame(to_first_figure + "95" + key + "130\r")
  expect screen.north_and_south() == (130, 125)
  _ = screen.frame("z")
  expect screen.north_and_south() == (95, 125)
}

test "Alt-Enter and Alt-Down accept an entry, on a terminal that sends Alt as Esc" {
  var screen = Screen.in_memory(bike_shop_text)
  _ = screen.frame(to_first_figure + "95")
  _ = screen.frame(escape + each("\r", ctrl_j, down, tab))
  expect screen.north_and_south() == (95, 125) and screen.app.mode is :browsing
}

test "Esc cancels an entry if the next key comes later, or doesn't move or accept" {
  var screen = Screen.in_memory(bike_shop_text)
  _ = screen.frame(to_first_figure + "95")
  _ = screen.frame(escape + each("", "b", "k" + down))
  _ = screen.frame(each("\r", down))
  expect screen.north_and_south() == (90, 125)
}

test "Esc closes a dialog, however soon a key that moves follows it" {
  var screen = Screen.in_memory(shop_text)
  _ = screen.frame("l" + each("g", "L", "?", "q") + escape + down)
  expect screen.app.mode is :browsing and screen.app.cursor == Position { row: 1 }
}

type Entry = number(u16) | empty | not_a_number | over_a_lock(u8)

fn Entry.keys(self) -> Text {
  match self {
    :number(units) => "{units}"
    :empty => "\r"
    :not_a_number => "*2"
    :over_a_lock(units) => "l{units}"
  }
}

test "a key that moves accepts an entry as Enter does, and then moves unless it was refused" (
  steps: [(Entry, Below10); 12],
  has_long_names: Bool,
  is_narrow: Bool,
) {
  // With long names, or on a narrow screen, an entry can change how many rows are in view.
  size = (if is_narrow { 45 } else { 80 }, 12)
  var screen = Screen.in_memory(if has_long_names { look_alikes_file() } else { shop_text }, size)
  var with_enter = screen.twin(size)
  for (entry, key) in steps {
    cell = with_enter.app.cursor
    _ = with_enter.frame(entry.keys() + "\r")
    expect with_enter.app.cursor == cell
    notice = with_enter.app.notice
    if notice is not some(:refused(_)) { _ = with_enter.frame(moving_keys[key]) }

    _ = screen.frame(entry.keys() + moving_keys[key])
    expect screen.app.mode is :browsing and screen.app.notice == notice
    expect screen.app.cursor == with_enter.app.cursor and screen.app.book == with_enter.app.book
  }
}

// Pairs each key that moves with what's sent for it when these keys are held.
fn moving_keys_with(mods: tui.Mods) -> List<(Text, Text)> {
  moving_keys[..8].map(key => ("{key}", held(key, mods)))
    + [("{if mods.has_shift { shift_tab } else { tab }}", held_char('\t', mods))]
}

fn Screen.expect_same_as(self, other: Screen) {
  expect @app.mode is :browsing and @app.notice == other.app.notice
  expect @app.cursor == other.app.cursor and @app.book == other.app.book
}

test "whatever is held, a key that moves or accepts does just what it does alone" {
  mods = each(tui.Mods.all)
  entry = each(none, Entry.number(95), Entry.empty, Entry.not_a_number, Entry.over_a_lock(5))
  var keys = moving_keys_with(mods)
  if entry is not none {
    keys.push(("\r", held_char('\r', mods)))
    if mods.has_ctrl { keys.push(("\r", held_char('j', mods))) }
  }

  // Many terminals send Alt as an Esc before the key.
  if each(false, true) { keys = keys.map(((key, sent)) => (key, escape + sent)) }

  var start = Screen.in_memory(shop_text, (80, 12))
  _ = start.frame(to_first_figure + (entry?.keys() else ""))
  for (key, key_with_mods) in keys {
    var alone = start.twin((80, 12))
    var screen = start.twin((80, 12))
    _ = alone.frame(key)
    _ = screen.frame(key_with_mods)
    screen.expect_same_as(alone)
  }
}

test "? lists the keys and marks" {
  var screen = Screen.in_memory(shop_text)
  text = screen.press("?")
  expect text.contains("z y undo or redo") and text.contains("move right, or left with Shift-Tab")
  expect text.contains("k keep months or regions in proportion when rounding")
  expect text.contains("r put the cell's figures back as they were saved")
  expect text.contains("Keys and marks")
    and text.contains("Arrows move")
    and text.contains("· no figures")
  expect text.contains("accept it too, and then move") and text.contains("escape close")
  expect not screen.press(escape).contains("Keys and marks")
}

test "whatever keys are pressed, only an entry, r, undo or redo changes a figure" (
  choices: List<u8>,
) {
  keys: List<tui.Key> = [:up, :down, :left, :right, :page_up, :page_down, :home, :end, :tab]
  moves = keys.map(key => tui.Event.key(key, :plain)) + [tui.Event.key(:tab, :shift)]
  var screen = Screen.in_memory(shop_text, (60, 14))
  _ = screen.frame("")
  for choice in choices.first_items(40) {
    // The session doesn't list the keys that `on_event` or `intercept_keys` takes.
    var events = screen.session.active_events() + moves
    for char in "0123456789-+.,".chars { events.push(:key(:char(char), :plain)) }
    event = events[choice % events.size]
    before = screen.units()
    ends_entry = screen.app.mode is :typing(_) and moves.has(event)
    screen.session.send_event(event)
    _ = screen.frame("")
    expect screen.units() == before
      or ends_entry
      or event is :key(:enter | :char('r' | 'z' | 'y'), _)
  }
}
