// What people call the categories, products, regions and periods.
import time
import ./scope { Area, Goods, Period, Scope }

// Each list is indexed by the numbers in a Place. A file with no categories has none here.
pub data Names { categories: List<Text>, products: List<Text>, regions: List<Text> }

// Returns a total's full name, such as "Bikes, North, Q2 2027".
pub fn Names.describe(self, scope: Scope) -> Text {
  parts = [@goods(scope.goods), @area(scope.area), period(scope.period)]
  named = parts.filter(part => not part.is_empty())
  if named.is_empty() { "the grand total" } else { named.join(", ") }
}

fn Names.goods(self, goods: Goods) -> Text {
  match goods {
    :all => ""
    :category(category) => @categories[category]
    :product(_, product) => @products[product]
  }
}

fn Names.area(self, area: Area) -> Text {
  match area {
    :all => ""
    :region(region) => @regions[region]
  }
}

fn period(span: Period) -> Text {
  match span {
    :all => ""
    :year(year) => "{year}"
    :quarter(quarter) => "Q{quarter % 4 + 1} {quarter / 4}"
    :month(month) => "{time.month_names[month % 12].first_bytes(3)} {month / 12}"
  }
}

test "a total is named by the parts that narrow it" {
  names = Names { categories: ["Bikes"], products: ["Road"], regions: ["North"] }
  expect names.describe(Scope {}) == "the grand total"
  expect names.describe(Scope { goods: :category(0), period: :quarter(8109) }) == "Bikes, Q2 2027"
  figure = Scope { goods: :product(0, 0), area: :region(0), period: :month(2027 * 12 + 11) }
  expect names.describe(figure) == "Road, North, Dec 2027"
}
