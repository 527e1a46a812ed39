import sim
import system { FakeDisk }
import tasks
import ./disk { mode_of, write_shop_file }
import ./samples { shop, shop_text }

with Fs, Disk, FileInfo, FileControl = FakeDisk.new()

// Opens the shop, types over its grand total and saves.
fn edit_and_save(typed: Str, path: Path = "shop.csv", is_private: Bool = false) -> Bool {
  var app = App.new(shop(), is_private)
  app.enter(typed)
  save(edit app, path)
}

fn saved_total(name: Str = "shop.csv") -> Int {
  forecast_file.parse(Fs.files[name].utf8_lossy()).plan.units.sum()
}

test "of two people who save at once, one is asked before anything is lost" {
  write_shop_file(shop_text)
  saved = tasks.map(["1000", "2000"], typed => edit_and_save(typed))
  expect saved.count(is_saved => is_saved) == 1
  expect saved_total() == if saved[0] { 1000 } else { 2000 }
}

test "whatever fails, the file has the old forecast or the new one" {
  write_shop_file(shop_text)
  is_saved = simulate(() => sim.with_crashes(() => edit_and_save("2090")))
  Disk.restart(Sim.below(9))
  expect saved_total() == 2090 or (not is_saved and Fs.files["shop.csv"] == shop_text)
}

test "of two people who create a file at once, one is asked, and the other's permissions hold" {
  is_private = [true, each(false, true)]
  saved = tasks.map([0, 1], i => edit_and_save("{1000 + i}", "new.csv", is_private[i]))
  expect saved.count(is_saved => is_saved) == 1
  first = if saved[0] { 0 } else { 1 }
  expect saved_total("new.csv") == 1000 + first
  expect mode_of("new.csv") == if is_private[first] { 0o600 } else { 0o644 }
}

test "whatever fails, a new private file is whole and private, or isn't there" {
  is_saved = simulate(() => sim.with_crashes(() => edit_and_save("2090", "new.csv", true)))
  Disk.restart(Sim.below(9))
  if not is_saved and not Fs.files.has("new.csv") { return }
  expect saved_total("new.csv") == 2090 and mode_of("new.csv") == 0o600
}
