import system { FakeDisk }
import ./samples { Below24, Row, Spot, plan_of, shop_text }
import ./scope { Place }
import ./screen { Screen }

with Fs, Disk, FileInfo, FileControl = FakeDisk.new()

// One of the totals above a place.
data Cell { spot: Spot, choice: Below24 }

fn Cell.scope(self) -> Scope { @spot.place().scopes()[@choice] }

type Step =
  | type_over(Cell, u16, Pattern, Keeping)
  | put_back(Cell)
  | lock(Cell)
  | unlock(u8)
  | undo
  | redo

// What the user can see of a workbook.
data Snapshot { units: List<Units>, locks: Set<Scope> }

fn snapshot(book: Workbook) -> Snapshot {
  Snapshot { units: book.plan.units.value, locks: book.plan.locks.value }
}

fn sum_where(plan: Plan, is_counted: fn(Place) -> Bool) -> Int {
  var total = 0
  for i, place in plan.places.value {
    if is_counted(place) { total += plan.units[i] }
  }

  total
}

fn expect_edit(
  edit book: Workbook,
  scope: Scope,
  target: Units,
  pattern: Pattern,
  keeping: Keeping,
) {
  before = book.plan
  locks = before.locks.keys()
  frozen = sum_where(before, place => scope.covers(place) and locks.any(lock => lock.covers(place)))
  has_free =
    before.places.any(place => scope.covers(place) and not locks.any(lock => lock.covers(place)))
  is_possible = target == frozen or (has_free and target > frozen)

  _ = book.set_total(scope, target, pattern, keeping) catch _ {
    expect not is_possible and book.plan == before
    return
  }

  expect is_possible and sum_where(book.plan, place => scope.covers(place)) == target
  for i, place in before.places.value {
    if not scope.covers(place) or locks.any(lock => lock.covers(place)) {
      expect book.plan.units[i] == before.units[i]
    }
  }
}

fn expect_put_back(edit book: Workbook, scope: Scope, saved: [Units]) {
  before = book.plan
  book.put_back(scope)
  expect book.plan.locks == before.locks
  for i, place in before.places.value {
    is_free = scope.covers(place) and not before.locks.any(lock => lock.covers(place))
    expect book.plan.units[i] == if is_free { saved[i] } else { before.units[i] }
  }
}

test "any run of steps respects the locks, and can be undone" (rows: List<Row>, steps: List<Step>) {
  var book = Workbook.new(plan_of(rows))
  var versions: List<Snapshot> = [snapshot(book)], at = 0
  for step in steps {
    match step {
      :type_over(cell, target, pattern, keeping) =>
        expect_edit(edit book, cell.scope(), target, pattern, keeping)
      :put_back(cell) => expect_put_back(edit book, cell.scope(), versions[0].units)
      :lock(cell) => book.lock(cell.scope())
      :unlock(choice) => {
        locks = book.plan.locks.keys()
        if not locks.is_empty() { book.unlock(locks[choice % locks.size]) }
      }
      :undo => {
        expect book.undo() == (at > 0)
        at = max(at - 1, 0)
      }
      :redo => {
        expect book.redo() == (at < versions.size - 1)
        at = min(at + 1, versions.size - 1)
      }
    }

    if step is not (:undo | :redo) and snapshot(book) != versions[at] {
      at += 1
      versions.truncate(at)
      versions.push(snapshot(book))
    }

    expect snapshot(book) == versions[at]
    expect book.totals.get(Scope {}).units == book.plan.units.sum()
  }
}

test "z undoes a step at a time, and y redoes it" {
  var screen = Screen.in_memory(shop_text)
  expect screen.press("z").contains("There's nothing to undo.")
  expect screen.press("2090\rl").contains("Total │ 2,090▲■")
  expect screen.press("z").contains("Total │ 2,090▲ ")
  expect screen.press("z").contains("Total │ 1,045 415")
  expect screen.press("yy").contains("Total │ 2,090▲■")
  expect screen.press("zz5\ry").contains("There's nothing to redo.")
}
