// Estimates how many pieces of each item a store would sell in an ordinary day, if it had them.
// trends.usual_sales has the chain's rate and a store's pace in SQL, so change those together.
import sql { Row }
import ./curves { Weight, ordinary_days }
import ./forecasts { EnoughDays }

// How one item has sold at one store. `weight` is that of the days on which it was available.
pub data Selling { net_sold: Int = 0, days_available: Size = 0, weight: Weight = 0 }

// How one item has sold at several stores together. One that took back more than it sold adds
// nothing to `sold`.
pub data Combined is Row { sold: Size = 0, weight: Weight = 0 }

// Takes a list of items for each store, and returns their rates in the same shape. `elsewhere` has
// each item's figures for the rest of the chain, which is all that a store's demand needs of it.
pub fn daily_rates(
  stores: [List<Selling>],
  elsewhere: [Combined],
  enough_days: EnoughDays,
) -> List<List<F64>> {
  item_count = elsewhere.size
  chain_rates = List.filled_by(item_count, item => {
    sold = stores.sum(items => items[item].sold()) + F64(elsewhere[item].sold)
    weight = stores.sum(items => items[item].weight) + elsewhere[item].weight
    if weight == 0 { 0.0 } else { sold / ordinary_days(weight) }
  })

  stores.map(items => {
    pace = store_pace(items, chain_rates)
    List.filled_by(
      item_count,
      item => daily_rate(items[item], chain_rates[item] * pace, enough_days),
    )
  })
}

// A store can take back more than it sold, since pieces are bought at one and returned to another.
fn Selling.sold(self) -> F64 { F64(max(@net_sold, 0)) }

// One sale on an item's only day isn't a sale a day. So the days that it's short of enough are
// filled in at the usual rate, which is also all there is to go on for a size that was never there.
fn daily_rate(selling: Selling, usual_rate: F64, enough_days: EnoughDays) -> F64 {
  missing = max(enough_days * curves.ordinary - selling.weight, 0)
  (selling.sold() + ordinary_days(missing) * usual_rate) / ordinary_days(selling.weight + missing)
}

// How fast a store sells the style, where 1 is as fast as the chain sells the same items. A store
// that has never had the style is given no demand for it.
fn store_pace(items: [Selling], chain_rates: [F64]) -> F64 {
  if items.all(selling => selling.days_available == 0) { return 0.0 }

  // Both start at one piece, so that a store with little history stays near the chain's pace.
  var sold = 1.0, usual = 1.0
  for item, selling in items {
    sold += selling.sold()
    usual += chain_rates[item] * ordinary_days(selling.weight)
  }

  sold / usual
}
