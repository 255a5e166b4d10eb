// Store staff record what comes in and goes out, and look at what they have.
import error
import json { Json }
import sql { Row }
import time { Date }
import server/db { Page, Tx }
import server/http
import server/slots
import server/verbs { Verbs }
import ./access { AtStore }
import ./calendar
import ./curves
import ./forecasts
import ./ledger { Entry, Kind, Line }
import ./styles
import ./survey
import ./values { Day, Paging }

pub fn add_routes(edit router: http.Router<Text>) {
  router.change("POST /stores/:store_id/styles/:style_id/movements", record_movements)
  router.query("GET /stores/:store_id/styles/:style_id/movements", list_movements)

  // With a time_limit, a request that's waiting for its turn doesn't hold a place that a till
  // needs.
  router.with(http.Options { time_limit: 30s }, group => {
    group.read("GET /stores/:store_id/styles/:style_id", show_stock)
  })
}

type Lines = List<Line> where not it.is_empty(), "can't be empty"

// The other kinds are only recorded for a transfer or a count.
table StaffKind | in_ledger: Kind {
  delivery      | :delivery
  sale          | :sale
  returned      | :returned
  write_off     | :write_off
}

StaffKind is Json { returned as "return" }

data NewMovements is Json { kind: StaffKind, day: Day? = none, lines: Lines }

fn record_movements(at: AtStore, edit tx: Tx, style_id: Int, new: NewMovements) {
  range = error.found(styles.find(edit tx, style_id)).range.value
  for line in new.lines { range.check_line(line.color, line.size) }

  today = calendar.today()
  day: Date = new.day else today
  if day > today { fail error.bad_request("day can't be after today, in UTC.") }
  ledger.record(edit tx, at, Entry { style_id, kind: new.kind.in_ledger, day, lines: new.lines })
}

data Movement is Json, Row {
  id: Int,
  day: Date,
  kind: Kind,
  color: Text,
  size: Text,
  change: Int,
  account_id: Int,
  transfer_id: Int?,
}

fn list_movements(at: AtStore, edit tx: Tx, style_id: Int, paging: Paging) -> Page<Movement> {
  _ = error.found(styles.find(edit tx, style_id))
  tx.page<Movement>(access.movements(at).where("style_id = {style_id}"), "id", paging.page())
}

data ItemView is Json {
  color: Text,
  size: Text,
  is_core: Bool,
  on_hand: Int,
  net_sold: Int,
  days_available: Int,
  weekly_demand: F64,
}

data StockView is Json { items: List<ItemView> }

// Each holds a connection to the database, so this leaves most of those for the tills.
const max_looks_at_once = 3

// A look adds up the whole chain's sales, and any of a store's staff may ask for one, so callers
// take turns.
fn show_stock(at: AtStore, style_id: Int) -> StockView {
  today = calendar.today()
  (range, forecast, items) = slots.run_when_free("looks", () => max_looks_at_once, 25s, () => {
    db.snapshot(tx => {
      style = error.found(styles.find(edit tx, style_id))
      latest = forecasts.of_style(edit tx, style_id)
      (style.range.value, latest, survey.of_store(at, edit tx, style, latest, today))
    })
  })
    else fail error.new(429, "Too many stores are looking at their stock. Try again.", code: "busy")

  tomorrow = today.day_number() + 1
  week = curves.weight(forecast.curve, tomorrow, tomorrow + 7)
  StockView {
    items: List.filled_by(items.size, item => ItemView {
      color: range.color_of(item),
      size: range.size_of(item),
      is_core: range.is_core(item),
      on_hand: items[item].on_hand,
      net_sold: items[item].selling.net_sold,
      days_available: items[item].selling.days_available,
      weekly_demand: (items[item].daily_demand * F64(week)).round() / 100.0,  // to two places
    }),
  }
}
