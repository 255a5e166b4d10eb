fn march(day: Int) -> Date {
  Date { year: 2027, month: 2, day: 28 }.plus_days(day) else panic("that's a date")
}

fn moved(day: Int, change: Int, net_sold: Int = 0) -> DayTotal {
  DayTotal { day: march(day), change, net_sold }
}

test "the days between selling out and the next delivery don't count" {
  summary = summarize([moved(1, 2), moved(3, -2, 2), moved(20, 5)])
  expect summary == Summary { on_hand: 5, net_sold: 2, days_available: 4, last_day: march(20) }
  expect summary.days_available_by(march(25)) == 9
  expect summary.days_available_by(march(19)) == 4
}

test "a piece that arrives and sells on one day was available for that day" {
  expect summarize([moved(1, 0, 1)]).days_available_by(march(31)) == 1
}

test "a later delivery doesn't make up for a sale of stock that wasn't there" {
  expect summarize([moved(1, -1, 1), moved(2, 5)]) fails :too_few
  expect summarize([moved(1, max_pieces), moved(2, 1)]) fails :too_many
}

type Few = Int where 0 <= it <= 2
data Trade { delivered: Few, wanted: Few }

test "it agrees with looking at the shelf every day" (calendar: List<Trade>) {
  var totals = List<DayTotal>(), shelf = 0, days_on_shelf = 0, all_sold = 0
  for day, trade in calendar {
    shelf += trade.delivered
    if shelf > 0 { days_on_shelf += 1 }
    sold = min(shelf, trade.wanted)
    shelf -= sold
    all_sold += sold
    if trade.delivered + sold > 0 { totals.push(moved(day, trade.delivered - sold, sold)) }
    if totals.is_empty() { continue }

    summary = summarize(totals)
    expect (summary.on_hand, summary.net_sold) == (shelf, all_sold)
    expect summary.days_available_by(march(day)) == days_on_shelf
  }
}

test "spells have just the days on the shelf, up to the last movement" (calendar: List<Trade>) {
  var totals = List<DayTotal>(), shelf = 0, days_on_shelf = List<Int>()
  for day, trade in calendar {
    shelf += trade.delivered
    if shelf > 0 { days_on_shelf.push(march(day).day_number()) }
    sold = min(shelf, trade.wanted)
    shelf -= sold
    if trade.delivered + sold == 0 { continue }

    totals.push(moved(day, trade.delivered - sold, sold))
    spells = spells_of(totals)
    expect days_on_shelf
      == spells.flat_map(spell => List.filled_by(spell.end - spell.start, at => spell.start + at))
    for at in 1..spells.size { expect spells[at - 1].end < spells[at].start }
  }
}
