// Reads one style's stock across the chain, and estimates each store's demand for it.
import sql { Row }
import time { Date }
import server/db { Tx }
import ./access { AtStore }
import ./availability
import ./curves { Step, Weight }
import ./demand { Combined, Selling }
import ./forecasts { EnoughDays, Forecast }
import ./history { Summary }
import ./styles { Range, Style }
import ./values { Pieces }

// This leaves out a row's spells, which grow with its history.
const stock_columns: Sql = "store_id, color, size, on_hand, net_sold, days_available, last_day"

data WeighedRow is Row { store_id: Int, color: Text, size: Text, summary: Summary, weight: Weight }
data CombinedRow is Row { color: Text, size: Text, figures: Combined }

pub data ItemSurvey { on_hand: Pieces, selling: Selling, daily_demand: F64 }

// Returns every item of the style, in the order of `Range.item`, for each store that has ever had
// any, or `only` for some of those. The stores are in order of their ids.
pub fn of_style(
  edit tx: Tx,
  style: Style,
  forecast: Forecast,
  today: Date,
  only: List<Int>?,
) -> Map<Int, List<ItemSurvey>> {
  (rows, other_stores) = read_rows(edit tx, style.id, forecast.curve, today, only)
  range = style.range.value
  of_rows(range, rows, by_item(range, other_stores), forecast.enough_days, today)
}

// One store's part of a survey, which is all that its staff may see.
pub fn of_store(
  at: AtStore,
  edit tx: Tx,
  style: Style,
  forecast: Forecast,
  today: Date,
) -> List<ItemSurvey> {
  of_style(edit tx, style, forecast, today, [at.store_id]).swap_remove(at.store_id)
    else never_stocked(style.range.value.item_count())
}

// Returns the rows of the stores that are wanted, and each item's figures for the others combined.
fn read_rows(
  edit tx: Tx,
  style_id: Int,
  curve: [Step],
  today: Date,
  only: List<Int>?,
) -> (List<WeighedRow>, List<CombinedRow>) {
  stock = access.chain_stock().where("style_id = {style_id}")
  weight = availability.weight_by(edit tx, stock, curve, today)
  wanted = if only is some(ids) { stock.where("store_id = any({ids})") } else { copy stock }
  rows =
    tx.all<WeighedRow>("select {stock_columns}, {weight} as weight from {wanted} order by store_id")

  store_ids = only else return (rows, [])
  other_stores = tx.all<CombinedRow>("""
    select color, size, sum(greatest(net_sold, 0))::bigint as sold, sum({weight})::bigint as weight
    from {stock} where store_id <> all({store_ids}) group by color, size
    """)
  (rows, other_stores)
}

// Puts the rows in the order of the style's items.
fn by_item(range: Range, rows: [CombinedRow]) -> List<Combined> {
  // Each item has the figures of its own row, or none if it has no row.
  claim is_by_item(result, range, rows)

  count = range.item_count()
  var items = List.filled(count, Combined {})
  for at, row in rows {
    invariant is_by_item(items, range, rows[..at])

    item = range.item(row.color, row.size) else panic("stock is only recorded for a style's items")
    prove every other in 0..count { is_about(row, range, other) == (other == item) }

    items[item] = row.figures
  }

  items
}

fn of_rows(
  range: Range,
  rows: [WeighedRow],
  elsewhere: [Combined],
  enough_days: EnoughDays,
  today: Date,
) -> Map<Int, List<ItemSurvey>> {
  // No store is left out, and each item has the stock, sales and days of its own row.
  claim is_survey_of(result, range, rows, today)

  count = range.item_count()
  var stores = Map<Int, List<ItemSurvey>>()
  for at, row in rows {
    invariant is_survey_of(stores, range, rows[..at], today)

    item = range.item(row.color, row.size) else panic("stock is only recorded for a style's items")
    prove every other in 0..count {
      is_row_of(row, range, row.store_id, other) == (other == item)
    } by {
      styles.items_differ(range, other, item)
    }

    edit items = stores.get_or_insert_by(row.store_id, () => never_stocked(count))
    items[item].on_hand = row.summary.on_hand
    items[item].selling = Selling {
      net_sold: row.summary.net_sold,
      days_available: row.summary.days_available_by(today),
      weight: row.weight,
    }
  }

  rates = demand.daily_rates(
    stores.map((_, items) => items.map(item => item.selling)),
    elsewhere,
    enough_days,
  )
  for index, store_id in stores.keys() {
    invariant is_survey_of(stores, range, rows, today)

    edit items = stores.get(store_id) else panic("that's one of its keys")
    for item, rate in rates[index] { items[item].daily_demand = rate }
  }

  stores
}

fn never_stocked(item_count: Size) -> List<ItemSurvey> {
  List.filled(item_count, ItemSurvey { on_hand: 0, selling: Selling {}, daily_demand: 0.0 })
}

spec fn is_survey_of(
  stores: Map<Int, List<ItemSurvey>>,
  range: Range,
  rows: [WeighedRow],
  today: Date,
) -> Bool {
  (every row in rows { stores.has(row.store_id) }) and every store_id, items in stores {
    items.size == range.colors.size * range.sizes.size and every item, found in items {
      (any row in rows {
        is_row_of(row, range, store_id, item)
          and has_figures(found, row.summary, today)
          and found.selling.weight == row.weight
      })
        or (found.on_hand == 0
          and found.selling == Selling {}
          and every row in rows { not is_row_of(row, range, store_id, item) })
    }
  }
}

spec fn is_row_of(row: WeighedRow, range: Range, store_id: Int, item: Size) -> Bool {
  row.store_id == store_id and row.color == range.color_of(item) and row.size == range.size_of(item)
}

spec fn has_figures(found: ItemSurvey, summary: Summary, today: Date) -> Bool {
  found.on_hand == summary.on_hand
    and found.selling.net_sold == summary.net_sold
    and found.selling.days_available == summary.days_available_by(today)
}

spec fn is_by_item(items: [Combined], range: Range, rows: [CombinedRow]) -> Bool {
  items.size == range.colors.size * range.sizes.size and every item, found in items {
    (any row in rows { is_about(row, range, item) and found == row.figures })
      or (found == Combined {} and every row in rows { not is_about(row, range, item) })
  }
}

spec fn is_about(row: CombinedRow, range: Range, item: Size) -> Bool {
  row.color == range.color_of(item) and row.size == range.size_of(item)
}
