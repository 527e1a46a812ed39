// The rows and columns of a view. A grid holds no figures, and only says what each cell stands for.
import ./layout { Grouping, Layout }
import ./scope { Place, Scope, grand_total }

// A row or a column.
pub data Header {
  scope: Scope,
  // The groups that it's in, from the outermost. The total of the whole axis has none.
  path: List<Scope>,
}

pub type Grid {
  pub readonly layout: Layout,
  pub readonly rows: Frozen<List<Header>>,
  pub readonly columns: Frozen<List<Header>>,
}

pub fn Grid.of(places: [Place], take layout: Layout) -> Grid {
  claim result.layout == layout

  rows = Frozen.of(headers(places, layout.rows))
  columns = Frozen.of(headers(places, layout.columns))
  Grid { layout, rows, columns }
}

// Returns the total that a cell shows, or none if its row and column rule each other out.
pub fn Grid.cell(self, row: Size, column: Size) -> Scope? {
  require row < @rows.size, column < @columns.size
  claim every place: Place {
    (result is some(cell) and cell.covers(place))
      == (@rows[row].scope.covers(place) and @columns[column].scope.covers(place))
  }

  @rows[row].scope.crossing(@columns[column].scope)
}

// Whether a row is a total, with its parts in the rows after it.
pub fn Grid.is_total_row(self, row: Size) -> Bool { @rows[row].has_parts(@layout.rows) }

pub fn Grid.is_total_column(self, column: Size) -> Bool {
  @columns[column].has_parts(@layout.columns)
}

fn Header.has_parts(self, groupings: [Grouping]) -> Bool { @path.size < groupings.size }

pub fn Grid.swapped(self) -> Grid {
  claim result.rows == @columns and result.columns == @rows

  layout = Layout { rows: copy @layout.columns, columns: copy @layout.rows }
  Grid { layout, rows: @columns, columns: @rows }
}

pub proof fn swapping_keeps_each_cell(grid: Grid, row: Size, column: Size) {
  require row < grid.rows.size, column < grid.columns.size
  claim grid.swapped().cell(column, row) == grid.cell(row, column)
}

// Returns a header for each group that has figures, with every total just before its parts.
fn headers(places: [Place], groupings: [Grouping]) -> List<Header> {
  var ranked: List<(List<Size>, Header)> = [([], Header { scope: grand_total, path: [] })]
  var seen = Set<Scope>()
  for place in places {
    var scope = grand_total
    for depth, grouping in groupings {
      scope = grouping.narrow(scope, place)
      if seen.has(scope) { continue }
      seen.add(scope)
      path = groupings[..depth + 1].map(level => level.group_of(place))
      ranked.push((path.map(rank), Header { scope, path }))
    }
  }

  ranked.sort_by(entry => entry.0[..])
  ranked.map(entry => entry.1)
}

// Returns where a group comes among the others of its kind. Names keep the order of the file.
fn rank(group: Scope) -> Size {
  match (group.goods, group.area, group.period) {
    (:category(number) | :product(_, number), _, _) => number
    (_, :region(number), _) => number
    (_, _, :year(number) | :quarter(number) | :month(number)) => number
    (:all, :all, :all) => panic("the grand total isn't a group")
  }
}
