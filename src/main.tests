// These tests run the real main on a fake terminal. Time is simulated, so waiting takes no time.
import file_details
import sockets { FakeSignals }
import system { FakeDisk, FakeEnv, FakeLog, FakeStdin, FakeStdout }
import tasks
import unix { FakeTerminal }
import ./disk { mode_of, write_shop_file }
import ./keyboard { ctrl_c, escape }
import ./samples { bike_shop_text, shop_text }

fn disk_with_shop() -> FakeDisk {
  var disk = FakeDisk.new()
  disk.files["shop.csv"] = copy shop_text.bytes
  disk
}

with Env = FakeEnv { vars: Map(), arguments: ["shop.csv"] },
  Fs, Disk, FileInfo, FileControl = disk_with_shop(),
  Log = FakeLog.new(),
  Signals = FakeSignals.new(),
  Stdin = FakeStdin { input: [], stays_open: true },
  Stdout, Console = FakeStdout.new(),
  Terminal = FakeTerminal.new()

test "q quits, and the terminal is put back" {
  // If the q were lost, the program would rightly keep running.
  run_as_written()
  Stdin.after(1s, "q")
  expect main() == 0 and Terminal.mode is :normal
  expect Stdout.out.contains("Grand total: 1,045")
}

test "Ctrl-C isn't a success" {
  run_as_written()
  Stdin.after(1s, ctrl_c)
  expect main() == 130
}

test "Ctrl-C cancels an entry, and another one quits" {
  run_as_written()
  Stdin.after(1s, "95{ctrl_c}")
  Stdin.after(2s, "z")
  Stdin.after(3s, ctrl_c)
  expect main() == 130 and Stdout.out.contains("nothing to undo")
}

test "the terminal is put back after SIGTERM" {
  run_as_written()  // If the signal were lost, the program would rightly keep running.
  Signals.after(1s, :term)
  _ = main()
  expect Terminal.mode is :normal and Signals.exit_signal == :term
}

test "it says so if there's no terminal" {
  Terminal.attached = false
  expect main() == 1 and Log.lines.any(line => line.contains("can't use the terminal"))
}

test "it says what's wrong with a file" {
  write_shop_file("product,region,month,units\nA,N,2027-01,1.5")
  expect main() == 1
  expect Log.lines[0].starts_with(`sales-totals: shop.csv: line 2: units is "1.5"`)
}

test "it refuses a file that has a total row" {
  run_as_written()
  write_shop_file("{shop_text}Bikes,Road,Total,2027-03,400,20")
  Stdin.after(1s, "q")
  expect main() == 1 and Stdout.out.is_empty()
  expect Log.lines
    == [`sales-totals: shop.csv: line 10: region is "Total", so remove total rows from the file`]
}

test "it says so if the file is missing" {
  Fs.files.clear()
  expect main() == 1 and Log.lines == [`sales-totals: "shop.csv": no such file or folder`]
}

test "edits and locks are still there in the next run" {
  run_as_written()
  write_shop_file("\u{feff}{shop_text}")
  Stdin.after(1s, "2090\rlsq")
  expect main() == 0 and Fs.files["shop.csv"].starts_with("\u{feff}category")
  Stdin.after(1s, "5\r")
  Stdin.after(2s, "q")
  expect main() == 0 and Stdout.out.contains("every figure here is frozen")
  expect load("shop.csv").plan.units.sum() == 2090
}

test "q is a success after a save has replaced a file that changed" {
  run_as_written()
  write_shop_file(bike_shop_text)
  Stdin.after(2s, "30000\rqsrq")
  (code, _) = tasks.all(
    () => main(),
    () => {
      _ = tasks.sleep(1s)
      io.save("shop.csv", bike_shop_text + "\n")
    },
  )

  expect code == 0 and load("shop.csv").plan.units.sum() == 30_000
}

test "--out leaves the original alone" {
  run_as_written()
  Env.arguments = ["shop.csv", "--out", "new.csv"]
  Stdin.after(1s, "2090\rsq")
  expect main() == 0 and Fs.files["shop.csv"] == shop_text
  expect load("new.csv").plan.units.sum() == 2090
}

test "Alt-Enter accepts an entry, and Esc and then Enter doesn't" {
  run_as_written()
  Stdin.after(1s, "2090")
  Stdin.after(2s, "{escape}\r")
  Stdin.after(3s, "5{escape}")
  Stdin.after(3.1s, "\r\rsq")
  expect main() == 0 and load("shop.csv").plan.units.sum() == 2090
}

test "it doesn't start if --out is in a missing folder, or is a folder" {
  run_as_written()
  (out, reason) = each(("nodir/x.csv", "no such file or folder"), (".", "it's a folder"))
  Env.arguments = ["shop.csv", "--out", out]
  Stdin.after(1s, "q")
  expect main() == 1 and Stdout.out.is_empty() and Fs.changes_tried == 0
  expect Log.lines == ["sales-totals: can't save to \"{out}\": {reason}"]
}

test "--out creates nothing until a save" {
  run_as_written()
  Env.arguments = ["shop.csv", "--out", "plan.csv"]
  Stdin.after(1s, "q")
  expect main() == 0 and Fs.changes_tried == 0 and Fs.files.keys() == ["shop.csv"]
}

test "on a sound disk, it starts just if --out can be saved to, however that's spelled" {
  run_as_written()
  io.make_folders("sub")
  file_details.make_symlink("sub", "link")
  names = ["sub", "link", "nodir", "shop.csv", ".", ".."]
  out = each("", "sub/", "link/", "nodir/", "shop.csv/") + each(names) + each("", "/", "/x.csv")
  Env.arguments = ["shop.csv", "--out", out]
  Stdin.after(1s, "q")
  changes = Fs.changes_tried
  code = main()
  expect Fs.changes_tried == changes

  var can_save = true
  io.save(system.any_path(out), "x") catch _ { can_save = false }
  expect (code, Log.lines.size) == if can_save { (0, 0) } else { (1, 1) }
}

test "a folder that can't be looked into is left for the save to find" {
  run_as_written()
  io.make_folders("sub")
  file_details.chmod("sub", 0)
  Env.arguments = ["shop.csv", "--out", "sub/x.csv"]
  Stdin.after(1s, "s")
  Stdin.after(2s, "qd")
  expect main() == 0 and Stdout.out.contains("Not saved")
}

// Opens shop.csv, changes it and saves it as plan.csv, which it replaces if it has to.
fn save_as_plan() {
  Env.arguments = ["shop.csv", "--out", "plan.csv"]
  Stdin.after(1s, if Fs.files.has("plan.csv") { "2090\rsrq" } else { "2090\rsq" })
  expect main() == 0 and load("plan.csv").plan.units.sum() == 2090
}

test "a private forecast is saved to a private file" {
  run_as_written()
  (opened, created) = each((0o600, 0o600), (0o640, 0o600), (0o644, 0o644))
  file_details.chmod("shop.csv", opened)
  save_as_plan()
  expect mode_of("plan.csv") == created
}

test "a file that's already there keeps its permissions" {
  run_as_written()
  file_details.chmod("shop.csv", each(0o600, 0o644))
  io.save("plan.csv", "theirs")
  mode = each(0o664, 0o640, 0o600)
  file_details.chmod("plan.csv", mode)
  save_as_plan()
  expect mode_of("plan.csv") == mode
}

test "whatever the opened file's mode, a new file is the owner's alone unless all could read that" {
  run_as_written()
  Fs.ignores_modes = true
  (owner, group, others) = (each(0, 4, 7), each(0, 3, 4, 6), each(0, 3, 4, 6))
  file_details.chmod("shop.csv", owner * 64 + group * 8 + others)
  if each(false, true) {
    io.rename("shop.csv", "linked.csv")
    file_details.make_symlink("linked.csv", "shop.csv")
  }

  Fs.default_umask = 0o002
  save_as_plan()
  expect mode_of("plan.csv")
    == if owner >= 4 and group >= 4 and others >= 4 { 0o664 } else { 0o600 }
}

test "a private file that's removed while it's open is saved as a private one" {
  run_as_written()
  file_details.chmod("shop.csv", 0o600)
  Stdin.after(2s, "2090\rsq")
  (code, _) = tasks.all(
    () => main(),
    () => {
      _ = tasks.sleep(1s)
      io.remove("shop.csv")
    },
  )

  expect code == 0 and mode_of("shop.csv") == 0o600
}

test "at no step of a save is a private forecast in a file that others can read" {
  run_as_written()
  file_details.chmod("shop.csv", 0o600)
  changes = Fs.changes_tried
  Fs.snapshot_at = each(0..20)
  save_as_plan()
  expect Fs.changes_tried - changes < 20
  with Fs, Disk, FileInfo, FileControl = Fs.at_snapshot() {
    for entry in io.list(".") {
      expect entry.stat.size == 0 or mode_of("./{entry.name}") == 0o600
    }
  }
}
