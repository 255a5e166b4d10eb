// Builds the Market that the rules and the planner work on, from what's in the database.
import time { Date }
import server/db { Tx }
import ./access { Merchandiser }
import ./bars
import ./curves { Step, Weight }
import ./forecasts
import ./parcels { Expected }
import ./proposal { Market }
import ./stores { Store }
import ./styles { Style }
import ./survey { ItemSurvey }
import ./transfer { Activity, Demand, Shop, Slot, per_piece }
import ./values { max_pieces }

// Has a shop for each store that has ever had the style, or `only` for some of those.
pub fn load(
  merchandiser: Merchandiser,
  edit tx: Tx,
  style: Style,
  today: Date,
  only: List<Int>? = none,
) -> Market {
  forecast = forecasts.of_style(edit tx, style.id)
  surveys = survey.of_style(edit tx, style, forecast, today, only)
  expected = parcels.all_expected(merchandiser, edit tx, style.id)
  stores = tx.all<Store>("select * from {access.all_stores(merchandiser)} order by id")
  given_up = bars.stores_that_gave_up(merchandiser, edit tx, style.id)
  assemble(style, forecast.curve, today, stores, surveys, expected, given_up)
}

fn assemble(
  style: Style,
  curve: [Step],
  today: Date,
  stores: [Store],
  surveys: Map<Int, List<ItemSurvey>>,
  expected: [Expected],
  given_up: Set<Int>,
) -> Market {
  claim result.piece_margin == style.terms.value.price_cents - style.terms.value.leftover_cents
  claim result.size_count == style.range.value.sizes.size

  // No store that has had the style is left out, and each shop has its own store's figures.
  claim every store in stores {
    if surveys.has(store.id) {
      any shop in result.shops { shop.store_id == store.id }
    }
  }

  claim every shop in result.shops {
    shop.activity == activity_of(shop.store_id, expected) and any store in stores {
      surveys.get(store.id) is some(items) and is_shop_of(shop, store, items, style, curve, today)
    }
  }

  // A store can receive exactly when it hasn't given up the style, and has a net sale of some item.
  claim every shop in result.shops {
    surveys.get(shop.store_id) is some(items)
      and shop.can_receive
        == (not given_up.has(shop.store_id) and any item in items { item.selling.net_sold > 0 })
  }

  (range, terms) = (style.range.value, style.terms.value)
  activities = activities_in(expected)
  is_core = List.filled_by(range.item_count(), item => range.is_core(item))
  (tomorrow, end) = (today.day_number() + 1, terms.season_ends.day_number() + 1)
  days_left = curves.weight(curve, tomorrow, end)

  var shops = List<Shop>()
  for store in stores {
    items = surveys.get(store.id) else continue
    details = store.details.value
    late_days = curves.weight(curve, tomorrow + details.transit_days, end)
    slots = List.filled_by(items.size, item => Slot {
      is_core: is_core[item],
      on_hand: items[item].on_hand,
      demand: demand_over(items[item].daily_demand, days_left),
      late_demand: demand_over(items[item].daily_demand, late_days),
    })

    shops.push(Shop {
      store_id: store.id,
      parcel_cents: details.parcel_cents,
      piece_cents: details.piece_cents,
      slots,
      activity: activities.get(store.id) else :idle,
      can_receive: not given_up.has(store.id) and items.any(item => item.selling.net_sold > 0),
    })
  }

  // What a piece cost to buy is spent whether it sells or not, so it plays no part.
  Market {
    piece_margin: terms.price_cents - terms.leftover_cents,
    size_count: range.sizes.size,
    shops,
  }
}

// Demand beyond what a store can hold is left out, since no transfer could meet it.
fn demand_over(daily_demand: F64, days: Weight) -> Demand {
  (daily_demand * F64(days * per_piece / curves.ordinary)).round()
    .to_int_clamped(0, max_pieces * per_piece)
}

fn activities_in(expected: [Expected]) -> Map<Int, Activity> {
  claim every store_id: Int {
    (result.get(store_id) else :idle) == activity_of(store_id, expected)
  }

  var activities = Map<Int, Activity>()
  for at, each in expected {
    invariant every store_id: Int {
      (activities.get(store_id) else :idle)
        == if is_sending(store_id, expected[..at]) { Activity.sending } else { :idle }
    }

    if each.is_unsent { activities[each.from_store_id] = :sending }
  }

  for at, each in expected {
    invariant every store_id: Int {
      (activities.get(store_id) else :idle)
        == if is_expecting(store_id, expected[..at]) {
          Activity.expecting
        } else if is_sending(store_id, expected) {
          :sending
        } else {
          :idle
        }
    }

    activities[each.to_store_id] = :expecting
  }

  activities
}

// Selling runs from tomorrow to the season's last day, and a parcel misses its days in transit.
spec fn is_shop_of(
  shop: Shop,
  store: Store,
  items: [ItemSurvey],
  style: Style,
  curve: [Step],
  today: Date,
) -> Bool {
  (range, details) = (style.range.value, store.details.value)
  (tomorrow, end) = (today.day_number() + 1, style.terms.value.season_ends.day_number() + 1)
  shop.store_id == store.id
    and shop.parcel_cents == details.parcel_cents
    and shop.piece_cents == details.piece_cents
    and shop.slots.size == items.size
    and every item, slot in shop.slots {
      slot.is_core == range.core_sizes.has(range.sizes[item % range.sizes.size])
        and slot.on_hand == items[item].on_hand
        and slot.arriving == 0
        and slot.demand
          == demand_over(items[item].daily_demand, curves.weight(curve, tomorrow, end))
        and slot.late_demand == demand_over(
          items[item].daily_demand,
          curves.weight(curve, tomorrow + details.transit_days, end),
        )
    }
}

spec fn activity_of(store_id: Int, expected: [Expected]) -> Activity {
  if is_expecting(store_id, expected) { return :expecting }
  if is_sending(store_id, expected) { :sending } else { :idle }
}

spec fn is_expecting(store_id: Int, expected: [Expected]) -> Bool {
  any each in expected { each.to_store_id == store_id }
}

spec fn is_sending(store_id: Int, expected: [Expected]) -> Bool {
  any each in expected { each.from_store_id == store_id and each.is_unsent }
}

// Finds a store that was in an earlier market for the same style.
pub fn position_of(market: Market, store_id: Int) -> Size {
  claim result < market.shops.size and market.shops[result].store_id == store_id

  market.shops.find_where(shop => shop.store_id == store_id)
    else panic("a store's rows of stock are never deleted")
}
