// When q and Ctrl-C ask first, and when they end the program.
import system { FakeDisk }
import extra/tui
import ./disk { write_shop_file }
import ./keyboard { ctrl_c, down, escape, held_char, moving_keys }
import ./samples { Below8, Below10, bike_shop_text, shop_text }
import ./screen { Screen, to_first_figure }

with Fs, Disk, FileInfo, FileControl = FakeDisk.new()

test "quitting with unsaved changes asks first" {
  var screen = Screen.in_memory(shop_text)
  expect screen.press("2090\r" + each("q", ctrl_c, "12{ctrl_c}{ctrl_c}", "g{ctrl_c}"))
    .contains("haven't been saved")
  expect not screen.press(escape).contains("Quit?") and not screen.session.has_quit()
  answer = each("s", "d")
  _ = screen.press("q" + answer)
  expect screen.session.has_quit() and Fs.files.has("shop.csv") == (answer == "s")
}

test "at the question about quitting, Ctrl-C does nothing, and d discards" {
  var screen = Screen.on_disk(bike_shop_text)
  question = screen.press("30000\rq")
  expect question.contains("Quit?")
  expect screen.press(ctrl_c.repeat(3)) == question and not screen.session.has_quit()
  expect screen.press(escape).contains("Grand total: 30,000")
  expect screen.press(ctrl_c.repeat(2)) == question and not screen.session.has_quit()
  _ = screen.frame("d")
  expect screen.session.has_quit() and Fs.files["shop.csv"] == bike_shop_text
}

test "in an entry, Ctrl-C only cancels it" {
  var screen = Screen.in_memory(bike_shop_text)
  _ = screen.frame(to_first_figure + "95" + ctrl_c)
  expect screen.app.mode is :browsing and not screen.session.has_quit()
  expect screen.north_and_south() == (90, 125)

  expect not screen.press("95" + down + "130" + ctrl_c).contains("Quit?")
  expect screen.app.mode is :browsing and screen.north_and_south() == (95, 125)
  expect screen.press(ctrl_c).contains("Quit?") and not screen.session.has_quit()
}

test "whatever is open, no key ends the program with unsaved work, except d at the question" {
  run_as_written()
  var start = Screen.in_memory(shop_text)
  write_shop_file("theirs")  // So no save succeeds without a second key.
  opening = each(
    "5",
    "\r",
    "l",
    "l5",
    "lg",
    "lL",
    "l?",
    "ls",
    "lq",
    "l{ctrl_c}",
    "lg{ctrl_c}",
    "ls{ctrl_c}",
  )
  _ = start.frame(opening)

  // A screen can be too small to show what's open.
  size = each((80, 24), (1, 1))
  keys = List.filled_by(128, code => "{Char(u8(code))}")
    + moving_keys.map(key => "{key}")
    + tui.Mods.all.map(mods => held_char('c', mods))
  for key in keys {
    var screen = start.twin(size)
    _ = screen.frame(key)
    expect screen.session.has_quit() == (key == "d" and start.app.mode is :confirming_quit)
  }
}

test "save and quit doesn't quit if the save fails" {
  var screen = Screen.in_memory(shop_text)
  Fs.free_bytes = 0
  expect screen.press("2090\rqs").contains("Not saved") and not screen.session.has_quit()
}

test "save and quit stays open if it had to ask about replacing the file" {
  run_as_written()
  var screen = Screen.on_disk(bike_shop_text)
  _ = screen.frame("30000\r")
  write_shop_file(bike_shop_text + "\n")
  expect screen.press("qs").contains("Replace the file?")
  expect screen.press("r").contains("Saved.") and not screen.session.has_quit()
  _ = screen.frame("q")
  expect screen.session.has_quit() and Screen.from_disk().units().sum() == 30_000
}

test "after a save to a missing folder, Ctrl-C and q ask, even if the work is undone" {
  var screen = Screen.on_disk(bike_shop_text)
  screen.path = "gone/plan.csv"
  expect screen.press("30000\rsz{ctrl_c}").contains("Quit?") and not screen.session.has_quit()
  expect screen.press(escape + "q").contains("Quit?") and not screen.session.has_quit()
  _ = screen.press("d")
  expect screen.session.has_quit()
}

test "declining to replace a file isn't a failed save" {
  run_as_written()
  var screen = Screen.in_memory(shop_text)
  write_shop_file("theirs")
  expect screen.press("2090\rs").contains("Replace the file?")
  expect not screen.press(escape + "z").contains("Unsaved changes")
  _ = screen.press("q")
  expect screen.session.has_quit()
}

// A failing save lets so many changes to the disk through, and fails the next.
type SavingStep = type_over(u8) | lock | undo | save(failing_at: Below8?, replaces: Bool)

test "whichever step of a save fails, the program quits unasked only if the file is as on the screen" (
  steps: [SavingStep; 8],
  undoes_all: Bool,
  uses_ctrl_c: Bool,
  power_cut: Below10,
) {
  run_as_written()  // The steps choose the faults.
  write_shop_file(shop_text)
  var screen = Screen.from_disk((100, 20))
  for step in steps {
    match step {
      :type_over(units) => _ = screen.frame("{units}\r")
      :lock => _ = screen.frame("l")
      :undo => _ = screen.frame("z")
      :save(failing_at, replaces) => {
        Fs.failing_changes = if failing_at is some(count) { [count] } else { [] }
        if screen.press("s").contains("Replace the file?") {
          _ = screen.frame(if replaces { "r" } else { escape })
        }

        Fs.failing_changes = []
      }
    }
  }

  if undoes_all { _ = screen.frame("z".repeat(steps.size)) }
  is_marked = screen.press("").contains("Unsaved changes")
  expect screen.press(if uses_ctrl_c { ctrl_c } else { "q" }).contains("Quit?") == is_marked
  expect screen.session.has_quit() == not is_marked
  if is_marked { return }

  expect Screen.from_disk().app.book.plan == screen.app.book.plan
  Disk.restart(power_cut)
  expect Screen.from_disk().app.book.plan == screen.app.book.plan
}
