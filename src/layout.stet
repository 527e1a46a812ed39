// Which groupings form the rows and the columns.
import ./scope { Place, Scope }

type Dimension = goods | area | period

// Within a dimension, the broader groupings come first.
pub table Grouping | title: Str | dimension: Dimension {
  category         | "Category" | :goods
  product          | "Product"  | :goods
  region           | "Region"   | :area
  year             | "Year"     | :period
  quarter          | "Quarter"  | :period
  month            | "Month"    | :period
}

// Returns the group that a place is in, such as its quarter.
pub fn Grouping.group_of(self, place: Place) -> Scope {
  claim result.covers(place)

  groups = place.groups()
  match self {
    :category => Scope { goods: groups.category }
    :product => Scope { goods: groups.product }
    :region => Scope { area: groups.region }
    :year => Scope { period: groups.year }
    :quarter => Scope { period: groups.quarter }
    :month => Scope { period: groups.month }
  }
}

// Returns the part of a total that's in the same group as a place beneath it.
pub fn Grouping.narrow(self, scope: Scope, place: Place) -> Scope {
  require scope.covers(place)

  scope.crossing(@group_of(place)) else panic("both cover the place")
}

// Each list runs from the outermost grouping to the innermost. The others are added up.
pub data Layout { rows: List<Grouping>, columns: List<Grouping> }

pub fn Layout.usual(has_categories: Bool) -> Layout {
  rows: List<Grouping> = if has_categories {
    [:category, :product, :region]
  } else {
    [:product, :region]
  }

  Layout { rows, columns: [:quarter, :month] }
}

// Where a grouping goes. One that's added up doesn't appear in the grid.
pub type Destination = in_rows | in_columns | added_up

// Returns the layout with a grouping moved to the inside of the rows or columns, or out of both.
pub fn Layout.moved(self, grouping: Grouping, to: Destination) -> Layout {
  var rows = @rows.filter(other => other != grouping)
  var columns = @columns.filter(other => other != grouping)
  match to {
    :in_rows => nest(edit rows, grouping)
    :in_columns => nest(edit columns, grouping)
    :added_up => {}
  }

  Layout { rows, columns }
}

// A grouping stays outside the narrower ones of its dimension, since a month has no quarters in it.
fn nest(edit axis: List<Grouping>, grouping: Grouping) {
  narrower =
    axis.find_where(other => other.dimension == grouping.dimension and Int(other) > Int(grouping))
  axis.insert(narrower else axis.size, grouping)
}

// Returns a line such as "Quarter›Month".
pub fn describe(axis: [Grouping]) -> Text { axis.map(grouping => grouping.title).join("›") }

test "a grouping moves to the inside of an axis, but not inside a narrower one" {
  layout = Layout { rows: [:product, :region], columns: [:month] }
  expect layout.moved(:product, :in_rows).rows == [:region, :product]
  expect layout.moved(:region, :in_columns)
    == Layout { rows: [:product], columns: [:month, :region] }
  expect layout.moved(:category, :in_rows).rows == [:category, :product, :region]
  expect layout.moved(:month, :added_up).columns == []
}
