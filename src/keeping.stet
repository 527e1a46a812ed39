// Which totals an entry keeps within a unit of their exact values.
must only panic explicitly

import ./scope { Groups, Place, Scope, grand_total }

// Products are always kept, but months and regions can't always both be kept with them.
pub type Keeping = months | regions

// The grand total is among them, since its exact value is whole and it has to add up.
pub spec fn Keeping.keeps(self, total: Scope) -> Bool {
  match (total.goods, total.area, total.period) {
    (_, :all, :all) => true
    (:product(_, _), :region(_), :all) | (:all, :region(_), :month(_)) => true
    (:all, :all, _) => self is :months
    (:all, :region(_), _) => self is :regions
    else => false
  }
}

// Returns the kept totals that lead down to a figure through its product, from the widest.
pub fn totals_by_goods(place: Place) -> [Scope; 3] {
  Groups { category, product, region, .. } = place.groups()
  [Scope { goods: category }, Scope { goods: product }, Scope { goods: product, area: region }]
}

// Returns the kept totals that lead down to a figure through its month, from the widest.
pub fn Keeping.totals_by_time(self, place: Place) -> [Scope; 4] {
  Groups { region, year, quarter, month, .. } = place.groups()
  match self {
    :months => [
      Scope { period: year },
      Scope { period: quarter },
      Scope { period: month },
      Scope { area: region, period: month },
    ]
    :regions => [
      Scope { area: region },
      Scope { area: region, period: year },
      Scope { area: region, period: quarter },
      Scope { area: region, period: month },
    ]
  }
}

// Returns every kept total that a figure at this place counts toward.
pub fn Keeping.totals_over(self, place: Place) -> [Scope; 8] {
  claim every total: Scope { result.has(total) == (@keeps(total) and total.covers(place)) }
  claim every i in 0..8 {
    every j in 0..i { result[i] != result[j] }
  }

  goods = totals_by_goods(place)
  time = @totals_by_time(place)
  [grand_total, goods[0], goods[1], goods[2], time[0], time[1], time[2], time[3]]
}
