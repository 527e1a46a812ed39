// The program's state, and what each command does to it. This module doesn't draw anything.
import ./forecast_file { Forecast }
import ./grid { Grid }
import ./layout { Layout }
import ./names { Names }
import ./plan { Plan }
import ./scope { Scope }
import ./totals { Totals }

// A row and a column of the grid.
pub data Position { row: Size = 0, column: Size = 0 }

// The state is copied for each key, so all that's large in it is Frozen.
pub type App {
  pub readonly names: Frozen<Names>,
  pub readonly plan: Plan,
  pub readonly totals: Frozen<Totals>,
  pub readonly grid: Grid,
  pub readonly cursor: Position = Position {},
  // The cell at the top left of the screen.
  pub scroll: Position = Position {},
}

pub fn App.new(forecast: Forecast) -> App {
  layout = Layout.usual(has_categories: not forecast.names.categories.is_empty())
  App {
    names: Frozen.of(forecast.names),
    plan: forecast.plan,
    totals: Frozen.of(Totals.of(forecast.plan)),
    grid: Grid.of(forecast.plan.places.value, layout),
  }
}

// Returns the total that a cell shows, or none if there are no figures beneath it.
pub fn App.scope_at(self, at: Position) -> Scope? {
  scope = try @grid.cell(at.row, at.column)
  if @totals.get(scope).figures > 0 { scope } else { none }
}

// Moves the cursor, which stops at the edges of the grid.
pub fn App.move(edit self, rows: Int, columns: Int) {
  @cursor = Position {
    row: (@cursor.row + rows).clamp(0, @grid.rows.size - 1),
    column: (@cursor.column + columns).clamp(0, @grid.columns.size - 1),
  }
}
