// Where a figure belongs, and which figures a total stands for.
//
// Categories, products and regions are numbered in the order that the file first names them.
// Months are counted from January of the year 0, and quarters likewise.

// Where one figure belongs.
pub data Place { category: Size, product: Size, region: Size, month: Size }

pub type Goods = all | category(Size) | product(category: Size, product: Size)
pub type Area = all | region(Size)
pub type Period = all | year(Size) | quarter(Size) | month(Size)

// What a total stands for, such as all bikes in the north in the second quarter. A single figure
// has one too. A scope knows nothing of rows and columns, so it means the same in every view.
pub data Scope { goods: Goods = :all, area: Area = :all, period: Period = :all }

pub const grand_total = Scope {}

// The groups that a place belongs to.
pub data Groups {
  category: Goods,
  product: Goods,
  region: Area,
  year: Period,
  quarter: Period,
  month: Period,
}

// Every total over a place is built from these. `Scope.covers` doesn't use them, so that claims can
// check them against it.
pub fn Place.groups(self) -> Groups {
  Groups {
    category: :category(@category),
    product: :product(@category, @product),
    region: :region(@region),
    year: :year(@month / 12),
    quarter: :quarter(@month / 3),
    month: :month(@month),
  }
}

// A year is twelve months in a row, and a quarter is three.
spec fn Period.spans(self, month: Int) -> Bool {
  match self {
    :all => true
    :year(year) => 12 * year <= month <= 12 * year + 11
    :quarter(quarter) => 3 * quarter <= month <= 3 * quarter + 2
    :month(only) => month == only
  }
}

// Whether a figure at this place is beneath the total.
pub fn Scope.covers(self, place: Place) -> Bool {
  // Every other claim rests on this function, so its meaning is stated again in other terms.
  claim result
    == ((@goods is :all
        or @goods == :category(place.category)
        or @goods == :product(place.category, place.product))
      and (@area is :all or @area == :region(place.region))
      and @period.spans(place.month))

  has_goods = match @goods {
    :all => true
    :category(category) => place.category == category
    :product(category, product) => place.category == category and place.product == product
  }

  has_area = match @area {
    :all => true
    :region(region) => place.region == region
  }

  has_period = match @period {
    :all => true
    :year(year) => place.month / 12 == year
    :quarter(quarter) => place.month / 3 == quarter
    :month(month) => place.month == month
  }

  has_goods and has_area and has_period
}

fn Goods.contains(self, other: Goods) -> Bool {
  match (self, other) {
    (:all, _) => true
    (:category(outer), :product(inner, _)) => outer == inner
    else => self == other
  }
}

fn Area.contains(self, other: Area) -> Bool { self is :all or self == other }

fn Period.contains(self, other: Period) -> Bool {
  match (self, other) {
    (:all, _) => true
    (:year(year), :quarter(quarter)) => quarter / 4 == year
    (:year(year), :month(month)) => month / 12 == year
    (:quarter(quarter), :month(month)) => month / 3 == quarter
    else => self == other
  }
}

// Whether `other` is this total or a part of it.
pub fn Scope.contains(self, other: Scope) -> Bool {
  claim if result {
    every place: Place {
      if other.covers(place) { @covers(place) }
    }
  }

  @goods.contains(other.goods) and @area.contains(other.area) and @period.contains(other.period)
}

// Returns the cell where a row and a column cross, or none if they can have no figure in common,
// as with January and the second quarter.
pub fn Scope.crossing(self, other: Scope) -> Scope? {
  claim every place: Place {
    (result is some(cell) and cell.covers(place)) == (@covers(place) and other.covers(place))
  }

  goods = if @goods.contains(other.goods) { other.goods } else { @goods }
  area = if @area.contains(other.area) { other.area } else { @area }
  period = if @period.contains(other.period) { other.period } else { @period }
  cell = Scope { goods, area, period }
  if other.contains(cell) { cell } else { none }
}

pub proof fn crossing_ignores_order(row: Scope, column: Scope) {
  claim row.crossing(column) == column.crossing(row)
}

// Returns every total that a figure at this place counts toward, including the figure itself.
pub fn Place.scopes(self) -> [Scope; 24] {
  claim every scope: Scope { result.has(scope) == scope.covers(self) }
  claim every i in 0..24 {
    every j in 0..i { result[i] != result[j] }
  }

  Groups { category, product, region, year, quarter, month } = @groups()
  goods: [Goods; 3] = [:all, category, product]
  areas: [Area; 2] = [:all, region]
  periods: [Period; 4] = [:all, year, quarter, month]
  var scopes = [grand_total; 24]
  for i in 0..24 {
    scopes[i] = Scope { goods: goods[i / 8], area: areas[i / 4 % 2], period: periods[i % 4] }
  }

  scopes
}
