// Translates between what's in the database and the Market that the rules and the planner work on.
import sql { Row }
import time { Date }
import server/db { Tx }
import ./access { Merchandiser }
import ./ledger { Line }
import ./proposal { Market }
import ./stores { Store }
import ./styles { Range, Style }
import ./survey
import ./transfer { Activity, Forecast, Parcel, Shop, Slot, per_piece }
import ./values { max_pieces }

// Has a shop for each store that has ever had the style.
pub fn load(merchandiser: Merchandiser, edit tx: Tx, style: Style, today: Date) -> Market {
  (range, terms) = (style.range.value, style.terms.value)
  surveys = survey.of_style(edit tx, style, today)
  activities = load_activities(merchandiser, edit tx, style.id)
  is_core = List.filled_by(range.item_count(), item => range.is_core(item))
  days_left = max(time.days_between(today, terms.season_ends), 0)

  var shops = List<Shop>()
  for store in tx.all<Store>("select * from {access.all_stores(merchandiser)} order by id") {
    items = surveys.get(store.id) else continue
    details = store.details.value
    late_days = max(days_left - details.transit_days, 0)
    slots = List.filled_by(items.size, item => Slot {
      is_core: is_core[item],
      on_hand: items[item].on_hand,
      demand: forecast(items[item].daily_demand, days_left),
      late_demand: forecast(items[item].daily_demand, late_days),
    })

    shops.push(Shop {
      store_id: store.id,
      parcel_cents: details.parcel_cents,
      piece_cents: details.piece_cents,
      slots,
      activity: activities.get(store.id) else :idle,
    })
  }

  // What a piece cost to buy is spent whether it sells or not, so it plays no part.
  Market {
    piece_margin: terms.price_cents - terms.leftover_cents,
    size_count: range.sizes.size,
    shops,
  }
}

// Demand beyond what a store can hold is left out, since no transfer could meet it.
fn forecast(daily_demand: F64, days: Size) -> Forecast {
  (daily_demand * F64(days * per_piece)).round().to_int_clamped(0, max_pieces * per_piece)
}

data UnderWay is Row { from_store_id: Int, to_store_id: Int, is_sent: Bool }

fn load_activities(merchandiser: Merchandiser, edit tx: Tx, style_id: Int) -> Map<Int, Activity> {
  under_way = tx.all<UnderWay>("""
    select from_store_id, to_store_id, status = 'sent' as is_sent
    from {access.all_transfers(merchandiser)}
    where style_id = {style_id} and status in ('approved', 'sent')
    """)

  var activities = Map<Int, Activity>()
  for each in under_way {
    if not each.is_sent { activities[each.from_store_id] = :sending }
  }

  for each in under_way { activities[each.to_store_id] = :expecting }
  activities
}

// The parcel's lines, in the order of the style's colors and sizes.
pub fn lines_of(range: Range, parcel: Parcel) -> List<Line> {
  var lines = List<Line>()
  for item, quantity in parcel {
    if quantity > 0 {
      lines.push(Line { color: range.color_of(item), size: range.size_of(item), quantity })
    }
  }

  lines
}

pub fn parcel_of(range: Range, lines: [Line]) -> Parcel {
  var parcel: Parcel = List.filled(range.item_count(), 0)
  for line in lines {
    item = range.item(line.color, line.size) else panic("a transfer has only its style's items")
    parcel[item] = line.quantity
  }

  parcel
}

// Finds a store that was in an earlier market for the same style.
pub fn position_of(market: Market, store_id: Int) -> Size {
  market.shops.find_where(shop => shop.store_id == store_id)
    else panic("a store's rows of stock are never deleted")
}
