// Reads one style's stock across the chain, and estimates each store's demand for it.
import time { Date }
import server/db { Tx }
import server/http
import ./access
import ./demand { Selling }
import ./ledger { StockRow }
import ./styles { Style }
import ./values { Pieces }

// For a route that makes a survey, which reads up to 200,000 rows.
pub const route_options = http.Options { cpu: 2s }

pub data ItemSurvey { on_hand: Pieces, selling: Selling, daily_demand: F64 }

// Returns every item of the style, in the order of `Range.item`, for each store that has ever had
// any. The stores are in order of their ids.
pub fn of_style(edit tx: Tx, style: Style, today: Date) -> Map<Int, List<ItemSurvey>> {
  range = style.range.value
  count = range.item_count()
  rows = tx.all<StockRow>(
    "select * from {access.chain_stock()} where style_id = {style.id} order by store_id"
  )

  var stores = Map<Int, List<ItemSurvey>>()
  for row in rows {
    item = range.item(row.color, row.size) else panic("stock is only recorded for a style's items")
    edit items = stores.get_or_insert_by(row.store_id, () => never_stocked(count))
    items[item].on_hand = row.summary.on_hand
    items[item].selling = Selling {
      net_sold: row.summary.net_sold,
      days_available: row.summary.days_available_by(today),
    }
  }

  rates = demand.daily_rates(stores.map((_, items) => items.map(item => item.selling)), count)
  for index, store_id in stores.keys() {
    edit items = stores.get(store_id) else panic("that's one of its keys")
    for item, rate in rates[index] { items[item].daily_demand = rate }
  }

  stores
}

pub fn never_stocked(item_count: Size) -> List<ItemSurvey> {
  List.filled(item_count, ItemSurvey { on_hand: 0, selling: Selling {}, daily_demand: 0.0 })
}
