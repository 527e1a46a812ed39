// Which groupings form the rows and the columns.
import ./scope { Place, Scope }

type Dimension = goods | area | period

// Within a dimension, the broader groupings come first.
pub table Grouping | title: Str | dimension: Dimension {
  category         | "Category" | :goods
  product          | "Product"  | :goods
  region           | "Region"   | :area
  year             | "Year"     | :period
  quarter          | "Quarter"  | :period
  month            | "Month"    | :period
}

// Returns the group that a place is in, such as its quarter.
pub fn Grouping.group_of(self, place: Place) -> Scope {
  claim result.covers(place)

  match self {
    :category => Scope { goods: :category(place.category) }
    :product => Scope { goods: :product(place.category, place.product) }
    :region => Scope { area: :region(place.region) }
    :year => Scope { period: :year(place.month / 12) }
    :quarter => Scope { period: :quarter(place.month / 3) }
    :month => Scope { period: :month(place.month) }
  }
}

// Returns where a place's group comes among the others. Names keep the order of the file.
pub fn Grouping.rank(self, place: Place) -> Size {
  match self {
    :category => place.category
    :product => place.product
    :region => place.region
    :year => place.month / 12
    :quarter => place.month / 3
    :month => place.month
  }
}

// Each list runs from the outermost grouping to the innermost. The others are added up.
pub data Layout { rows: List<Grouping>, columns: List<Grouping> }

pub fn Layout.usual(has_categories: Bool) -> Layout {
  rows: List<Grouping> = if has_categories {
    [:category, :product, :region]
  } else {
    [:product, :region]
  }

  Layout { rows, columns: [:quarter, :month] }
}
