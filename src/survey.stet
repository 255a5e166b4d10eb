// Reads one style's stock across the chain, and estimates each store's demand for it.
import error
import sql
import time { Date }
import server/db { Tx }
import server/http
import server/slots
import ./access { AtStore }
import ./demand { Selling }
import ./history { Summary }
import ./ledger { StockRow }
import ./styles { Range, Style }
import ./values { Pieces }

// For a route that makes a survey, which reads up to 200,000 rows.
pub const route_options = http.Options { cpu: 2s }

// Each holds a connection to the database, so this leaves most of those for the tills.
const max_looks_at_once = 3

// This leaves out a row's spells, which grow with its history.
const stock_columns: Sql =
  "store_id, style_id, color, size, on_hand, net_sold, days_available, last_day"

pub data ItemSurvey { on_hand: Pieces, selling: Selling, daily_demand: F64 }

// Returns every item of the style, in the order of `Range.item`, for each store that has ever had
// any. The stores are in order of their ids.
pub fn of_style(edit tx: Tx, style: Style, today: Date) -> Map<Int, List<ItemSurvey>> {
  rows = tx.all<StockRow>(
    "select {stock_columns} from {access.chain_stock()} where style_id = {style.id} order by store_id"
  )

  of_rows(style.range.value, rows, today)
}

// One store's part of a survey. Any of its staff may ask for this, so callers take turns.
pub fn of_store(at: AtStore, style_id: Int, today: Date) -> (Range, List<ItemSurvey>) {
  (style, rows) = slots.run_when_free("looks", () => max_looks_at_once, 25s, () => {
    db.snapshot(tx => {
      (error.found(styles.find(edit tx, style_id)), rows_for(at, edit tx, style_id, today))
    })
  })
    else fail error.new(429, "Too many stores are looking at their stock. Try again.", code: "busy")

  range = style.range.value
  items =
    of_rows(range, rows, today).swap_remove(at.store_id) else never_stocked(range.item_count())
  (range, items)
}

// A store's demand depends only on the others' total sales and days. So this returns its own rows,
// and those totals as the rows of a store 0.
fn rows_for(at: AtStore, edit tx: Tx, style_id: Int, today: Date) -> List<StockRow> {
  stock = access.chain_stock().where("style_id = {style_id}")
  tx.all<StockRow>("select {stock_columns} from {stock} where store_id = {at.store_id}")
    + tx.all<StockRow>("""
      select 0 as store_id, style_id, color, size, 0 as on_hand, max(last_day) as last_day,
        sum(greatest(net_sold, 0))::bigint as net_sold,
        sum(days_available
          + case when on_hand > 0 then greatest({today}::date - last_day, 0) else 0 end
        )::bigint as days_available
      from {stock} where store_id <> {at.store_id} group by style_id, color, size
      """)
}

fn of_rows(range: Range, rows: [StockRow], today: Date) -> Map<Int, List<ItemSurvey>> {
  // No store is left out, and each item has the stock, sales and days of its own row.
  claim is_survey_of(result, range, rows, today)

  count = range.item_count()
  var stores = Map<Int, List<ItemSurvey>>()
  for at, row in rows {
    invariant is_survey_of(stores, range, rows[..at], today)

    item = range.item(row.color, row.size) else panic("stock is only recorded for a style's items")
    prove every other in 0..count {
      is_row_of(row, range, row.store_id, other) == (other == item)
    } by {
      styles.items_differ(range, other, item)
    }

    edit items = stores.get_or_insert_by(row.store_id, () => never_stocked(count))
    items[item].on_hand = row.summary.on_hand
    items[item].selling = Selling {
      net_sold: row.summary.net_sold,
      days_available: row.summary.days_available_by(today),
    }
  }

  rates = demand.daily_rates(stores.map((_, items) => items.map(item => item.selling)), count)
  for index, store_id in stores.keys() {
    invariant is_survey_of(stores, range, rows, today)

    edit items = stores.get(store_id) else panic("that's one of its keys")
    for item, rate in rates[index] { items[item].daily_demand = rate }
  }

  stores
}

fn never_stocked(item_count: Size) -> List<ItemSurvey> {
  List.filled(item_count, ItemSurvey { on_hand: 0, selling: Selling {}, daily_demand: 0.0 })
}

spec fn is_survey_of(
  stores: Map<Int, List<ItemSurvey>>,
  range: Range,
  rows: [StockRow],
  today: Date,
) -> Bool {
  (every row in rows { stores.has(row.store_id) }) and every store_id, items in stores {
    items.size == range.colors.size * range.sizes.size and every item, found in items {
      (any row in rows {
        is_row_of(row, range, store_id, item) and has_figures(found, row.summary, today)
      })
        or (found.on_hand == 0
          and found.selling == Selling {}
          and every row in rows { not is_row_of(row, range, store_id, item) })
    }
  }
}

spec fn is_row_of(row: StockRow, range: Range, store_id: Int, item: Size) -> Bool {
  row.store_id == store_id and row.color == range.color_of(item) and row.size == range.size_of(item)
}

spec fn has_figures(found: ItemSurvey, summary: Summary, today: Date) -> Bool {
  found.on_hand == summary.on_hand
    and found.selling.net_sold == summary.net_sold
    and found.selling.days_available == summary.days_available_by(today)
}
