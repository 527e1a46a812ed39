import ./layout { Destination }
import ./samples { Row, plan_of, shop, totals_of }
import ./totals { Totals }

fn titles(groupings: [Grouping]) -> List<Text> {
  forecast = shop()
  headers(forecast.plan.places.value, groupings)
    .map(header => forecast.names.describe(header.scope))
}

test "each total comes just before its parts" {
  expect titles([]) == ["the grand total"]
  expect titles([:region, :category])
    == ["the grand total", "North", "Bikes, North", "Parts, North", "South", "Bikes, South"]
}

test "months are in calendar order, whatever the order of the file" {
  places = [14, 2, 11].map(month => Place { category: 0, product: 0, region: 0, month })
  periods = headers(places, [:year, :month]).map(header => header.scope.period)
  expect periods == [:all, :year(0), :month(2), :month(11), :year(1), :month(14)]
}

// Returns the positions of the headers that are one level below this one.
fn parts_of(axis: [Header], at: Size) -> List<Size> {
  var parts = List<Size>()
  for below in at + 1..axis.size {
    if axis[below].path.size <= axis[at].path.size { break }
    if axis[below].path.size == axis[at].path.size + 1 { parts.push(below) }
  }

  parts
}

fn shown(grid: Grid, totals: Totals, row: Size, column: Size) -> Int {
  if grid.cell(row, column) is some(scope) { totals.get(scope).units } else { 0 }
}

fn expect_adds_up(grid: Grid, totals: Totals) {
  for row, header in grid.rows.value {
    rows = parts_of(grid.rows.value, row)
    for column in 0..grid.columns.size {
      total = shown(grid, totals, row, column)
      if header.path.size < grid.layout.rows.size {
        expect total == rows.sum(part => shown(grid, totals, part, column))
      }

      if grid.columns[column].path.size < grid.layout.columns.size {
        columns = parts_of(grid.columns.value, column)
        expect total == columns.sum(part => shown(grid, totals, row, part))
      }
    }
  }
}

test "every total is the sum of the rows below it and the columns beside it" (
  rows: List<Row>,
  has_categories: Bool,
) {
  plan = plan_of(rows)
  expect_adds_up(Grid.of(plan.places.value, Layout.usual(has_categories)), totals_of(plan))
}

test "every layout adds up, swapped or not" (
  rows: List<Row>,
  moves: List<(Grouping, Destination)>,
) {
  plan = plan_of(rows)
  var layout = Layout { rows: [], columns: [] }
  for (grouping, to) in moves { layout = layout.moved(grouping, to) }
  grid = Grid.of(plan.places.value, layout)
  expect_adds_up(grid, totals_of(plan))
  expect_adds_up(grid.swapped(), totals_of(plan))
}
