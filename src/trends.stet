// Shows a merchandiser how a style's season has gone, week by week.
import error
import json { Json }
import sql { Row }
import time { Date }
import server/db { Tx }
import server/http
import server/slots
import server/verbs { Verbs }
import ./access { Merchandiser }
import ./availability
import ./calendar
import ./styles

pub fn add_routes(edit router: http.Router<Text>) {
  router.with(http.Options { time_limit: 1m }, group => {
    group.read("GET /styles/:style_id/trend", show_trend)
  })
}

const week_count = 26

// Each holds a connection to the database for seconds, so callers take turns.
const max_trends_at_once = 2

data Week { from: Date, net_sold: Int, percent: F64? }
Week is Json { writes_null = true }

data Trend is Json { weeks: List<Week> }

fn show_trend(merchandiser: Merchandiser, style_id: Int) -> Trend {
  slots.run_when_free("trends", () => max_trends_at_once, 25s, () => {
    db.snapshot(tx => trend_of(merchandiser, edit tx, style_id, calendar.today()))
  }) else fail error.new(429, "Too many trends are being read. Try again.", code: "busy")
}

data DaySales is Row { day: Date, net_sold: Int }

fn trend_of(merchandiser: Merchandiser, edit tx: Tx, style_id: Int, today: Date) -> Trend {
  _ = error.found(styles.find(edit tx, style_id))
  first = Date.from_day_number(today.day_number() - 7 * week_count)
  spells = usual_sales(merchandiser, edit tx, style_id, first, today)
  sales = tx.all<DaySales>("""
    select day, sum(net_sold)::bigint as net_sold from {access.all_movements(merchandiser)}
    where style_id = {style_id} and day >= {first}::date group by day
    """)

  Trend {
    weeks: List.filled_by(week_count, week => {
      start = first.day_number() + 7 * week
      end = start + 7
      net_sold =
        sales.filter(each => start <= each.day.day_number() < end).sum(each => each.net_sold)
      usual = spells.sum(
        each => each.daily * F64(max(min(each.end_day, end) - max(each.start_day, start), 0))
      )
      Week { from: Date.from_day_number(start), net_sold, percent: percent_of(net_sold, usual) }
    }),
  }
}

// What would usually be sold in a day, of all the stores' items that have this spell.
data UsualSales is Row { start_day: Int, end_day: Int, daily: F64 }

// Covers the days from `first` on. The chain's rate and a store's pace are those of demand.stet
// with no curve. The database works them out, since reading every store's rows would hold up a
// core's tills.
fn usual_sales(
  merchandiser: Merchandiser,
  edit tx: Tx,
  style_id: Int,
  first: Date,
  today: Date,
) -> List<UsualSales> {
  tx.all<UsualSales>("""
    with shelf as (
      select store_id, color, size, on_hand, spell_starts, spell_ends,
        greatest(net_sold, 0)::float8 as sold, {availability.days_by(today)}::float8 as days
      from {access.all_stock(merchandiser)} where style_id = {style_id}
    ), rated as (
      select *, sum(sold) over by_item / sum(days) over by_item as rate
      from shelf window by_item as (partition by color, size)
    ), paced as (
      select *, (1 + sum(sold) over by_store) / (1 + sum(rate * days) over by_store) as pace
      from rated window by_store as (partition by store_id))
    select greatest(start_day, {first.day_number()}) as start_day, end_day, sum(daily) as daily
    from (select rate * pace as daily, {availability.spells_by(today)} from paced stock) spell
    where end_day > {first.day_number()} group by 1, 2 order by 1, 2
    """)
}

// The usual sales are added up in floating point, so an exact half can come out a little short.
const half_tolerance = 0.0001

// It's a whole number, but tiny usual sales could make it too large for an Int.
fn percent_of(net_sold: Int, usual: F64) -> F64? {
  if usual == 0.0 {
    none
  } else {
    (F64(max(net_sold, 0)) * 100.0 / usual + half_tolerance).round()
  }
}
