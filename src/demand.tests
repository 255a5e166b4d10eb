fn sold_in(net_sold: Int, days_available: Size) -> Selling {
  Selling { net_sold, days_available, weight: days_available * 100 }
}

// The rates of a chain that has no other stores.
fn whole_chain(stores: [List<Selling>], item_count: Size, enough: EnoughDays) -> List<List<F64>> {
  daily_rates(stores, List.filled(item_count, Combined {}), enough)
}

test "a size that sold out fast has more demand than one that sold as many slowly" {
  expect whole_chain([[sold_in(10, 10), sold_in(10, 40)]], 2, 7) == [[1.0, 0.25]]
}

test "a size that a store never had sells like the chain's, at that store's pace" {
  rates = whole_chain([[sold_in(15, 10), Selling {}], [sold_in(3, 10), sold_in(5, 10)]], 2, 7)

  // At the chain's rate the first store would have sold 9, so its pace is (15 + 1) / (9 + 1).
  expect rates[0] == [1.5, 0.5 * 1.6]
}

test "one lucky day isn't taken for a trend" {
  rates = whole_chain([[sold_in(1, 1)], [sold_in(9, 99)]], 1, 7)
  expect 0.1 < rates[0][0] < 0.35
}

test "there's no demand at a store that never had the style, or that only took returns" {
  rates = whole_chain([[Selling {}], [sold_in(-3, 20)], [sold_in(20, 20)]], 1, 7)
  expect rates == [[0.0], [0.0], [1.0]]
  expect whole_chain([[Selling {}]], 1, 7) == [[0.0]] and whole_chain([], 1, 7).is_empty()
}

test "every rate is a number, and a week's history stands on its own" (pairs: [[(i8, u8); 2]]) {
  stores = pairs.map(items => items.map(((sold, days)) => sold_in(sold, days)))
  for store, rates in whole_chain(stores, 2, 7) {
    for item, rate in rates {
      expect 0.0 <= rate < F64.infinity()
      (sold, days) = pairs[store][item]
      if days >= 7 and sold >= 0 { expect rate == F64(sold) / F64(days) }
    }
  }
}

test "a store that had the style only on days at 0 has still had it" {
  rates = whole_chain([[Selling { days_available: 5 }], [Selling {}], [sold_in(20, 10)]], 1, 7)
  expect rates == [[2.0], [0.0], [2.0]]
}

test "every rate is a number under any forecast" (pairs: [[(i8, u8, u8); 2]], enough: EnoughDays) {
  stores = pairs.map(items => items.map(((net_sold, days, percent)) => {
    Selling { net_sold, days_available: days, weight: Int(days) * percent }
  }))

  expect whole_chain(stores, 2, enough)
    .all(rates => rates.all(rate => 0.0 <= rate < F64.infinity()))
}

test "a store's rates are the same if the others' figures are combined" (pairs: [(i8, u8); 4]) {
  [own, second, third, fourth] =
    pairs.map(((sold, days)) => sold_in(sold, days)) else panic("there are four")
  others = [second, third, fourth]
  elsewhere = Combined {
    sold: others.sum(each => max(each.net_sold, 0)),
    weight: others.sum(each => each.weight),
  }

  expect daily_rates([[own]], [elsewhere], 120)[0]
    == whole_chain([[own], [second], [third], [fourth]], 1, 120)[0]
}
