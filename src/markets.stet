// Translates between what's in the database and the Market that the rules and the planner work on.
import sql { Row }
import time { Date }
import server/db { Tx }
import ./access { Merchandiser }
import ./ledger { Line }
import ./proposal { Market }
import ./stores { Store }
import ./styles { Range, Style }
import ./survey
import ./transfer { Activity, Forecast, Parcel, Shop, Slot, per_piece }
import ./values { Pieces, max_pieces }

// Has a shop for each store that has ever had the style.
pub fn load(merchandiser: Merchandiser, edit tx: Tx, style: Style, today: Date) -> Market {
  (range, terms) = (style.range.value, style.terms.value)
  surveys = survey.of_style(edit tx, style, today)
  activities = load_activities(merchandiser, edit tx, style.id)
  is_core = List.filled_by(range.item_count(), item => range.is_core(item))
  days_left = max(time.days_between(today, terms.season_ends), 0)

  var shops = List<Shop>()
  for store in tx.all<Store>("select * from {access.all_stores(merchandiser)} order by id") {
    items = surveys.get(store.id) else continue
    details = store.details.value
    late_days = max(days_left - details.transit_days, 0)
    slots = List.filled_by(items.size, item => Slot {
      is_core: is_core[item],
      on_hand: items[item].on_hand,
      demand: forecast(items[item].daily_demand, days_left),
      late_demand: forecast(items[item].daily_demand, late_days),
    })

    shops.push(Shop {
      store_id: store.id,
      parcel_cents: details.parcel_cents,
      piece_cents: details.piece_cents,
      slots,
      activity: activities.get(store.id) else :idle,
    })
  }

  // What a piece cost to buy is spent whether it sells or not, so it plays no part.
  Market {
    piece_margin: terms.price_cents - terms.leftover_cents,
    size_count: range.sizes.size,
    shops,
  }
}

// Demand beyond what a store can hold is left out, since no transfer could meet it.
fn forecast(daily_demand: F64, days: Size) -> Forecast {
  (daily_demand * F64(days * per_piece)).round().to_int_clamped(0, max_pieces * per_piece)
}

data UnderWay is Row { from_store_id: Int, to_store_id: Int, is_sent: Bool }

fn load_activities(merchandiser: Merchandiser, edit tx: Tx, style_id: Int) -> Map<Int, Activity> {
  under_way = tx.all<UnderWay>("""
    select from_store_id, to_store_id, status = 'sent' as is_sent
    from {access.all_transfers(merchandiser)}
    where style_id = {style_id} and status in ('approved', 'sent')
    """)

  var activities = Map<Int, Activity>()
  for each in under_way {
    if not each.is_sent { activities[each.from_store_id] = :sending }
  }

  for each in under_way { activities[each.to_store_id] = :expecting }
  activities
}

// The parcel's lines, in the order of the style's colors and sizes.
pub fn lines_of(range: Range, parcel: Parcel) -> List<Line> {
  require parcel.size == range.item_count()
  claim is_listed(range, parcel, result)

  var lines = List<Line>()
  for item, quantity in parcel {
    invariant every line in lines { range.colors.has(line.color) and range.sizes.has(line.size) }
    invariant every each, count in parcel {
      quantity_in(lines, range.color_of(each), range.size_of(each))
        == if each < item { count } else { 0 }
    }

    prove every each in 0..parcel.size {
      (range.color_of(each) == range.color_of(item) and range.size_of(each) == range.size_of(item))
        == (each == item)
    } by {
      styles.items_differ(range, each, item)
    }

    if quantity > 0 {
      lines.push(Line { color: range.color_of(item), size: range.size_of(item), quantity })
    }
  }

  lines
}

pub fn parcel_of(range: Range, lines: [Line]) -> Parcel {
  claim is_listed(range, result, lines)

  var parcel: Parcel = List.filled(range.item_count(), 0)
  for at, line in lines {
    invariant parcel.size == range.colors.size * range.sizes.size
    invariant every done in lines[..at] {
      range.colors.has(done.color) and range.sizes.has(done.size)
    }

    invariant every each, count in parcel {
      quantity_in(lines[..at], range.color_of(each), range.size_of(each)) == count
    }

    item = range.item(line.color, line.size) else panic("a transfer has only its style's items")
    prove every each in 0..parcel.size {
      (range.color_of(each) == range.color_of(item) and range.size_of(each) == range.size_of(item))
        == (each == item)
    } by {
      styles.items_differ(range, each, item)
    }

    parcel[item] += line.quantity
  }

  parcel
}

// Whether the lines have as many of each color and size as the parcel does, and nothing else.
pub spec fn is_listed(range: Range, parcel: [Pieces], lines: [Line]) -> Bool {
  parcel.size == range.colors.size * range.sizes.size
    and (every line in lines { range.colors.has(line.color) and range.sizes.has(line.size) })
    and every item, count in parcel {
      quantity_in(lines, range.color_of(item), range.size_of(item)) == count
    }
}

spec fn quantity_in(lines: [Line], color: Str, size: Str) -> Int {
  lines.sum(line => if line.color == color and line.size == size { line.quantity } else { 0 })
}

// Finds a store that was in an earlier market for the same style.
pub fn position_of(market: Market, store_id: Int) -> Size {
  claim result < market.shops.size and market.shops[result].store_id == store_id

  market.shops.find_where(shop => shop.store_id == store_id)
    else panic("a store's rows of stock are never deleted")
}
