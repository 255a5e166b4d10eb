// Works out what one store has of one item, and on how many days it could have sold it.
import sql { Row }
import time { Date }
import ./values { Pieces, max_pieces }

// All that moved on one day. Each number is a sum of that day's movements.
pub data DayTotal is Row { day: Date, change: Int, net_sold: Int }

pub data Summary is Row {
  on_hand: Pieces = 0,
  net_sold: Int = 0,         // sales, less returns
  days_available: Size = 0,  // up to and including last_day
  last_day: Date,            // the last on which anything moved
}

pub type Problem = too_few | too_many

// An item is available on a day if there's stock when the day begins, or any comes in during it.
pub fn Summary.days_available_by(self, today: Date) -> Size {
  // However long an item stays sold out, those days aren't counted.
  claim if @on_hand == 0 { result == @days_available }
  claim if @on_hand > 0 and today.day_number() >= @last_day.day_number() {
    result == @days_available + today.day_number() - @last_day.day_number()
  }

  // Another copy of the server, whose clock is ahead, may have recorded a day after today.
  days_since = max(today.day_number() - @last_day.day_number(), 0)
  @days_available + if @on_hand > 0 { days_since } else { 0 }
}

// Takes the days on which anything moved, in order. Fails if the stock would be out of range at the
// end of any of them, and not only the last, since a movement can be recorded late.
pub fn summarize(totals: [DayTotal]) -> Summary {
  require not totals.is_empty()
  claim succeeds
    == every end in 0..totals.size + 1 { 0 <= stock_after(totals[..end]) <= max_pieces }
  claim if succeeds { result.on_hand == stock_after(totals) }
  claim if succeeds { result.net_sold == totals.sum(total => total.net_sold) }

  var summary = Summary { last_day: totals[0].day }
  for total in totals {
    on_hand = summary.on_hand + total.change
    if on_hand < 0 { fail Problem.too_few }
    if on_hand > max_pieces { fail Problem.too_many }

    // A day with a movement is always available, so it counts even if it began with no stock.
    restocked = if summary.on_hand == 0 { 1 } else { 0 }
    summary = Summary {
      on_hand,
      net_sold: summary.net_sold + total.net_sold,
      days_available: summary.days_available_by(total.day) + restocked,
      last_day: total.day,
    }
  }

  summary
}

spec fn stock_after(totals: [DayTotal]) -> Int { totals.sum(total => total.change) }
