fn sold_in(net_sold: Int, days_available: Size) -> Selling {
  Selling { net_sold, days_available, weight: days_available * 100 }
}

test "a size that sold out fast has more demand than one that sold as many slowly" {
  expect daily_rates([[sold_in(10, 10), sold_in(10, 40)]], 2, 7) == [[1.0, 0.25]]
}

test "a size that a store never had sells like the chain's, at that store's pace" {
  rates = daily_rates([[sold_in(15, 10), Selling {}], [sold_in(3, 10), sold_in(5, 10)]], 2, 7)

  // At the chain's rate the first store would have sold 9, so its pace is (15 + 1) / (9 + 1).
  expect rates[0] == [1.5, 0.5 * 1.6]
}

test "one lucky day isn't taken for a trend" {
  rates = daily_rates([[sold_in(1, 1)], [sold_in(9, 99)]], 1, 7)
  expect 0.1 < rates[0][0] < 0.35
}

test "there's no demand at a store that never had the style, or that only took returns" {
  rates = daily_rates([[Selling {}], [sold_in(-3, 20)], [sold_in(20, 20)]], 1, 7)
  expect rates == [[0.0], [0.0], [1.0]]
  expect daily_rates([[Selling {}]], 1, 7) == [[0.0]] and daily_rates([], 1, 7).is_empty()
}

test "every rate is a number, and a week's history stands on its own" (pairs: [[(i8, u8); 2]]) {
  stores = pairs.map(items => items.map(((sold, days)) => sold_in(sold, days)))
  for store, rates in daily_rates(stores, 2, 7) {
    for item, rate in rates {
      expect 0.0 <= rate < F64.infinity()
      (sold, days) = pairs[store][item]
      if days >= 7 and sold >= 0 { expect rate == F64(sold) / F64(days) }
    }
  }
}

test "a store that had the style only on days at 0 has still had it" {
  rates = daily_rates([[Selling { days_available: 5 }], [Selling {}], [sold_in(20, 10)]], 1, 7)
  expect rates == [[2.0], [0.0], [2.0]]
}

test "every rate is a number under any forecast" (pairs: [[(i8, u8, u8); 2]], enough: EnoughDays) {
  stores = pairs.map(items => items.map(((net_sold, days, percent)) => {
    Selling { net_sold, days_available: days, weight: Int(days) * percent }
  }))

  expect daily_rates(stores, 2, enough)
    .all(rates => rates.all(rate => 0.0 <= rate < F64.infinity()))
}
