// Plays generated sessions of keys on the screen, and compares them with plain_model.tests.
import system { FakeDisk }
import ./app { Position }
import ./disk { write_shop_file }
import ./keyboard { down, home, moving_keys, right }
import ./layout { Destination, Grouping }
import ./plain_model { Model, PlainFigure, Version, names_in }
import ./samples { Below4, Below8, Below10, Below24 }
import ./screen { Screen, regrouping_keys, words_in }

with Fs, Disk, FileInfo, FileControl = FakeDisk.new()

// These are spelled out, so that the model doesn't share the program's arithmetic on months.
const calendar = [
  ("2026-12", "Dec 2026", "Q4 2026", "2026"),
  ("2027-01", "Jan 2027", "Q1 2027", "2027"),
  ("2027-03", "Mar 2027", "Q1 2027", "2027"),
  ("2027-04", "Apr 2027", "Q2 2027", "2027"),
]

const goods = [("Bikes", "Road"), ("Parts", "Bell"), ("Bikes", "Cargo")]

// A row of the file. None stands for zero, which makes zeros common.
data Line { place: Below24, units: u8?, last_year: u8? }

type Action =
  | type_over(u16)
  | scale(percent: u8)
  | put_back
  | lock
  | unlock
  | switch_pattern
  | switch_keeping
  | swap
  | regroup(Grouping, Destination)
  | undo
  | redo
  | save
  | fail_to_save
  | quit_and_reopen

// Each action is taken on a cell that's so many rows down and columns across. An entry ends with
// one of the `moving_keys`, or else with Enter.
data Turn { row: Below8, column: Below8, action: Action, moving_key: Below10? = none }

const screen_size = (100, 20)

// Writes shop.csv, and returns a model of it.
fn write_forecast(lines: [Line]) -> Model {
  var text = "category,product,region,month,units,last_year\n", seen = Set<Int>()
  var figures = List<PlainFigure>(), units = List<Int>()
  for line in lines {
    if not seen.add(line.place) { continue }
    (category, product) = goods[line.place % 3]
    region = ["North", "South"][line.place % 2]
    (date, month, quarter, year) = calendar[line.place / 6]
    text.add("{category},{product},{region},{date},{line.units else 0},{line.last_year else 0}\n")
    figures.push(PlainFigure {
      names: [category, product, region, month, quarter, year],
      last_year: line.last_year else 0,
    })

    units.push(line.units else 0)
  }

  write_shop_file(text)
  Model(figures, calendar.map(names => "{names.1}"), Version { units, locks: Set() })
}

// Checks the number, the marks and the color of each cell in view.
fn Screen.expect_shows(edit self, model: Model) {
  frame = @frame("")
  expect @units() == model.now().units
  expect frame.text().contains("Unsaved changes") == model.is_unsaved()

  lines = frame.text().lines().filter_map(line => line.cut_text("│").1)
  rows = lines[max(@app.grid.layout.columns.size, 1)..]
  var lit = List<Text>(), yellow = List<Text>()
  for below, line in rows {
    words = line.words().list()
    var cells = List<Text>()
    for across in 0..words.count(word => word != "■" and word != "□") {
      at = Position { row: @app.scroll.row + below, column: @app.scroll.column + across }
      parts = model.beneath(@names_at(at))
      cell = model.cell_text(parts)
      cells.push(cell)
      if at == @app.cursor { continue }
      if model.has_changed(parts, model.previous) {
        lit.push(cell)
      } else if model.has_changed(parts, model.saved.units) {
        yellow.push(cell)
      }
    }

    expect not cells.is_empty() and words.join(" ") == cells.join(" ")
  }

  expect not rows.is_empty()
  expect words_in(frame, :black, :yellow) == lit.join(" ")
  expect words_in(frame, :yellow, :usual) == yellow.join(" ")
}

fn take_turn(edit screen: Screen, edit model: Model, turn: Turn) {
  text = screen.press("t" + home + down.repeat(turn.row) + right.repeat(turn.column))
  names = screen.names_at(screen.app.cursor)
  parts = model.beneath(names)

  // The line under the grid names the same figures as the row and the column do.
  total = text.lines().first_where(line => line.contains(" · last year"))?.cut(':').0
  expect if total is some(name) { model.beneath(names_in(name)) == parts } else { parts.is_empty() }

  ending = if turn.moving_key is some(key) { moving_keys[key] } else { "\r" }
  match turn.action {
    :type_over(target) => expect_entry(edit screen, edit model, names, target, ending)
    :scale(percent) => {
      target = parts.sum(i => model.now().units[i]) * percent / 100
      expect_entry(edit screen, edit model, names, target, ending)
    }
    :put_back => {
      cursor = screen.app.cursor
      expect screen.press("r").contains("\n{model.put_back(names)}\n")
      expect screen.app.cursor == cursor
    }
    :lock | :unlock => {
      _ = screen.frame(if turn.action is :lock { "l" } else { "u" })
      if total is some(name) { model.set_lock(name, turn.action is :lock) }
    }
    :switch_pattern => {
      _ = screen.frame("p")
      model.uses_last_year = not model.uses_last_year
    }
    :switch_keeping => {
      model.keeps_regions = not model.keeps_regions
      expect screen.press("k").contains("keeping regions") == model.keeps_regions
    }
    :swap => _ = screen.frame("x")
    :regroup(grouping, to) => _ = screen.frame(regrouping_keys(grouping, to))
    :undo | :redo => {
      _ = screen.frame(if turn.action is :undo { "z" } else { "y" })
      model.go(if turn.action is :undo { -1 } else { 1 })
    }
    :save => {
      expect screen.press("s").contains("Saved.")
      model.save()
    }
    :fail_to_save => {
      path = replace(edit screen.path, "gone/shop.csv")
      expect screen.press("s").contains("Not saved")
      screen.path = path
      model.has_failed_to_save = true
    }
    :quit_and_reopen => {
      _ = screen.frame("q")
      expect screen.session.has_quit() == not model.is_unsaved()
      screen = Screen.from_disk(screen_size)
      model = Model(model.figures, model.months, model.saved)
    }
  }

  screen.expect_shows(model)
}

fn expect_entry(edit screen: Screen, edit model: Model, names: [Text], target: Int, ending: Str) {
  shown = screen.press("{target}{ending}").replace("\n", " ")
  expect (screen.app.notice is some(:refused(_)))
    == not model.type_over(names, target, screen.units())

  said = if screen.app.notice is some(:changed(text, _)) {
    text.cut_text("spread ").1 else ""
  } else {
    ""
  }

  expect said.cut_text(", as ").0.trim_suffix(".") == model.followed.join(", and then ")
  expect shown.contains(model.remark) and shown.contains("Rounding") == not model.remark.is_empty()
}

// The arrays make every run a long one. Generated lists were too short to meet a change of pattern.
test "whatever is done, the screen and the file agree with a plain model" (
  lines: [Line; 16],
  turns: [Turn; 24],
) {
  set_time_limit(120s)
  run_as_written()  // The tests of saving try a disk that fails.
  var model = write_forecast(lines), screen = Screen.from_disk(screen_size)
  for turn in turns { take_turn(edit screen, edit model, turn) }

  // What's saved at the end is what the next run shows.
  for action in [Action.save, :quit_and_reopen] {
    take_turn(edit screen, edit model, Turn { row: 0, column: 0, action })
  }
}

// Few turns of the test above find both changed figures and a lock beneath their cell.
test "put-backs among changes and locks agree with the plain model, and can be undone" (
  lines: [Line; 16],
  move: (Grouping, Destination),
  target: u16,
  rounds: [(Below8, Below8, Below4, Below4); 4],
) {
  set_time_limit(120s)
  run_as_written()
  var model = write_forecast(lines), screen = Screen.from_disk(screen_size)
  for action in [Action.regroup(move.0, move.1), :type_over(target)] {
    take_turn(edit screen, edit model, Turn { row: 0, column: 0, action })
  }

  for (lock_row, lock_column, row, column) in rounds {
    take_turn(edit screen, edit model, Turn { row: lock_row, column: lock_column, action: :lock })
    for action in [Action.put_back, :undo] {
      take_turn(edit screen, edit model, Turn { row, column, action })
    }
  }
}

// Moves to the last cell that has exactly these figures, and returns false if there's none.
fn Screen.go_to_figures(edit self, model: Model, parts: [Int]) -> Bool {
  for row in reverse 0..@app.grid.rows.size {
    for column in reverse 0..@app.grid.columns.size {
      if model.beneath(@names_at(Position { row, column })) != parts { continue }
      _ = @frame("t" + home + down.repeat(row) + right.repeat(column))
      return true
    }
  }

  false
}

test "an entry gives the same figures in every view, in any cell that has the same figures" (
  lines: [Line; 24],
  moves: [(Grouping, Destination); 4],
  has_lock: Bool,
  uses_last_year: Bool,
  keeps_regions: Bool,
  is_swapped: Bool,
  target: u16,
) {
  run_as_written()
  model = write_forecast(lines)
  var usual = Screen.from_disk(screen_size), other = Screen.from_disk(screen_size)
  for (is_chosen, keys) in [(has_lock, "blt"), (uses_last_year, "p"), (keeps_regions, "k")] {
    if not is_chosen { continue }
    _ = usual.frame(keys)
    _ = other.frame(keys)
  }

  if is_swapped { _ = other.frame("x") }
  for (grouping, to) in moves { _ = other.frame(regrouping_keys(grouping, to)) }

  // These are the grand total, a category, a product and that product's first quarter.
  for keys in ["", down, down, right] {
    _ = usual.frame(keys)
    if not other.go_to_figures(model, model.beneath(usual.names_at(usual.app.cursor))) { continue }
    _ = usual.frame("{target}\r")
    _ = other.frame("{target}\r")
    expect other.units() == usual.units() and other.app.notice == usual.app.notice
  }
}
