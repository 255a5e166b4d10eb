// Estimates how many pieces of each item a store would sell in a day, if it had them.

// How one item has sold at one store.
pub data Selling { net_sold: Int = 0, days_available: Size = 0 }

// An item that a store has had for this many days is judged on that store's sales alone.
const enough_days = 7

// Takes a list of items for each store, and returns their rates in the same shape.
pub fn daily_rates(stores: [List<Selling>], item_count: Size) -> List<List<F64>> {
  chain_rates = List.filled_by(item_count, item => {
    days = stores.sum(items => items[item].days_available)
    if days == 0 { 0.0 } else { stores.sum(items => items[item].sold()) / F64(days) }
  })

  stores.map(items => {
    pace = store_pace(items, chain_rates)
    List.filled_by(item_count, item => daily_rate(items[item], chain_rates[item] * pace))
  })
}

// A store can take back more than it sold, since pieces are bought at one and returned to another.
fn Selling.sold(self) -> F64 { F64(max(@net_sold, 0)) }

// One sale on an item's only day isn't a sale a day. So the days that it's short of a week are
// filled in at the usual rate, which is also all there is to go on for a size that was never there.
fn daily_rate(selling: Selling, usual_rate: F64) -> F64 {
  missing_days = max(enough_days - selling.days_available, 0)
  (selling.sold() + F64(missing_days) * usual_rate) / F64(selling.days_available + missing_days)
}

// How fast a store sells the style, where 1 is as fast as the chain sells the same items. A store
// that has never had the style is given no demand for it.
fn store_pace(items: [Selling], chain_rates: [F64]) -> F64 {
  if items.all(selling => selling.days_available == 0) { return 0.0 }

  // Both start at one piece, so that a store with little history stays near the chain's pace.
  var sold = 1.0, usual = 1.0
  for item, selling in items {
    sold += selling.sold()
    usual += chain_rates[item] * F64(selling.days_available)
  }

  sold / usual
}
