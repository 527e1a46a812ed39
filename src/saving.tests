import sim
import system { FakeDisk }
import tasks
import ./samples { shop, shop_text }

fn disk_with_shop() -> FakeDisk {
  var disk = FakeDisk.new()
  disk.files["shop.csv"] = copy shop_text.bytes
  disk
}

with Fs, Disk, FileInfo, FileControl = disk_with_shop()

// Opens the shop, types over its grand total and saves.
fn edit_and_save(typed: Str) -> Bool {
  var app = App.new(shop())
  app.enter(typed)
  save(edit app, "shop.csv")
}

fn saved_total() -> Int {
  forecast_file.parse(Fs.files["shop.csv"].utf8_lossy()).plan.units.sum()
}

test "of two people who save at once, one is asked before anything is lost" {
  saved = tasks.map(["1000", "2000"], typed => edit_and_save(typed))
  expect saved.count(is_saved => is_saved) == 1
  expect saved_total() == if saved[0] { 1000 } else { 2000 }
}

test "whatever fails, the file has the old forecast or the new one" {
  is_saved = simulate(() => sim.with_crashes(() => edit_and_save("2090")))
  Disk.restart(Sim.below(9))
  expect saved_total() == 2090 or (not is_saved and Fs.files["shop.csv"] == shop_text)
}
