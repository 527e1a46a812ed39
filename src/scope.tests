const may_2027 = 2027 * 12 + 4
const place = Place { category: 1, product: 5, region: 2, month: may_2027 }

test "a month is in its own quarter and year, and no other" {
  expect Scope { period: :quarter(2027 * 4 + 1) }.covers(place)
  expect Scope { period: :year(2027) }.covers(place)
  expect not Scope { period: :quarter(2027 * 4 + each(0, 2)) }.covers(place)
  expect not Scope { period: :year(each(2026, 2028)) }.covers(place)
}

test "a row and a column cross at the narrower part of each" {
  row = Scope { goods: :category(1), period: :month(may_2027) }
  column = Scope { goods: :product(1, 5), area: :region(2), period: :year(2027) }
  expect row.crossing(column) == Scope { ..column, period: :month(may_2027) }
}

test "a product doesn't cross another category" {
  expect Scope { goods: :product(1, 5) }.crossing(Scope { goods: :category(0) }) is none
}

test "a figure counts toward 24 different totals" {
  expect Set.of(place.scopes()).size == 24 and place.scopes().all(scope => scope.covers(place))
}
