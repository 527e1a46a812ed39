import sim
import system { FakeDisk }
import tasks
import ./disk { mode_of, write_shop_file }
import ./keyboard { escape }
import ./samples { bike_shop_text, shop, shop_text }
import ./screen { Screen }

with Fs, Disk, FileInfo, FileControl = FakeDisk.new()

test "s saves, and then nothing is marked as changed" {
  var screen = Screen.in_memory(shop_text)
  expect screen.press("2090\r").contains("Unsaved changes")
  text = screen.press("s")
  expect text.contains("Saved.") and not text.contains("Unsaved") and not text.contains("▲")
  expect Fs.files["shop.csv"].contains("Bikes,Road,North,2027-03,200,10\n")
  expect screen.press("z").contains("1,045▼")
}

test "a lock is a change to save" {
  var screen = Screen.in_memory(shop_text)
  expect screen.press("l").contains("Unsaved changes")
  expect not screen.press("u").contains("Unsaved changes")
}

test "a file that someone else has changed is replaced only if the user says so" {
  var screen = Screen.in_memory(shop_text)
  write_shop_file("theirs")
  expect screen.press("2090\rs").contains("Replace the file?")
  expect screen.press(escape).contains("Unsaved changes") and Fs.files["shop.csv"] == "theirs"
  expect screen.press("sr").contains("Saved.") and Fs.files["shop.csv"].starts_with("category,")
}

test "a save that fails says so, and can be tried again" {
  var screen = Screen.in_memory(shop_text)
  Fs.free_bytes = 0
  text = screen.press("2090\rs")
  expect text.contains("Not saved") and text.contains("Unsaved changes")
  Fs.free_bytes = 1 << 20
  expect screen.press("s").contains("Saved.")
}

test "a save fails while its folder is gone, and succeeds once it's back" {
  run_as_written()
  var screen = Screen.in_memory(shop_text)
  screen.path = "sub/x.csv"
  expect screen.press("2090\rs").contains("Not saved")
  io.make_folders("sub")
  expect screen.press("s").contains("Saved.") and Fs.files.has("sub/x.csv")
}

test "a save that fails says why, even if its path is long" {
  var screen = Screen.in_memory(shop_text)
  screen.path = "shared-drive/sales-and-marketing/forecasts/2027/regional-planning/shop.csv"
  expect screen.press("s").contains("no such file or folder")
}

test "the reason for a failed save is on the screen, whatever the path" (length: u8) {
  run_as_written()  // Another fault would give another reason.
  var screen = Screen.in_memory(shop_text)
  name = "x".repeat(length / 2 + 1)
  is_full = each(false, true)
  screen.path = if is_full { "./{name}" } else { "gone/{name}" }
  if is_full { Fs.free_bytes = 0 }
  reason: system.FsError = if is_full { :full } else { :missing }
  expect screen.press(each("s", "lqs")).contains("{reason}")
}

test "a save that fails at its last step leaves the work unsaved, even if it's undone" {
  run_as_written()
  var screen = Screen.on_disk(bike_shop_text)
  Fs.syncs_before_failure = 1  // The new file is synced, and its folder isn't.
  expect screen.press("30000\rs").contains("Not saved")
    and Screen.from_disk().units().sum() == 30_000
  text = screen.press("z")
  expect text.contains("Grand total: 26,915 ·") and text.contains("Unsaved changes")
  expect not text.contains("▼") and not text.contains("~")
  expect screen.press("q").contains("Quit?") and not screen.session.has_quit()

  Fs.syncs_before_failure = none
  expect screen.press(escape + "s").contains("Replace the file?")
  expect screen.press(escape).contains("Unsaved changes")
  expect screen.press("sr").contains("Saved.") and Screen.from_disk().units().sum() == 26_915
  _ = screen.press("q")
  expect screen.session.has_quit()
}

// Opens the shop, types over its grand total and saves.
fn edit_and_save(typed: Str, path: Path = "shop.csv", is_private: Bool = false) -> Bool {
  var app = App.new(shop(), is_private)
  app.enter(typed)
  save(edit app, path)
}

fn saved_total(name: Str = "shop.csv") -> Int {
  forecast_file.parse(Fs.files[name].utf8_lossy()).plan.units.sum()
}

test "of two people who save at once, one is asked before anything is lost" {
  write_shop_file(shop_text)
  saved = tasks.map(["1000", "2000"], typed => edit_and_save(typed))
  expect saved.count(is_saved => is_saved) == 1
  expect saved_total() == if saved[0] { 1000 } else { 2000 }
}

test "whatever fails, the file has the old forecast or the new one" {
  write_shop_file(shop_text)
  is_saved = simulate(() => sim.with_crashes(() => edit_and_save("2090")))
  Disk.restart(Sim.below(9))
  expect saved_total() == 2090 or (not is_saved and Fs.files["shop.csv"] == shop_text)
}

test "of two people who create a file at once, one is asked, and the other's permissions hold" {
  is_private = [true, each(false, true)]
  saved = tasks.map([0, 1], i => edit_and_save("{1000 + i}", "new.csv", is_private[i]))
  expect saved.count(is_saved => is_saved) == 1
  first = if saved[0] { 0 } else { 1 }
  expect saved_total("new.csv") == 1000 + first
  expect mode_of("new.csv") == if is_private[first] { 0o600 } else { 0o644 }
}

test "whatever fails, a new private file is whole and private, or isn't there" {
  is_saved = simulate(() => sim.with_crashes(() => edit_and_save("2090", "new.csv", true)))
  Disk.restart(Sim.below(9))
  if not is_saved and not Fs.files.has("new.csv") { return }
  expect saved_total("new.csv") == 2090 and mode_of("new.csv") == 0o600
}
