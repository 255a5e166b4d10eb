// Works out what one store has of one item, and on how many days it could have sold it.
import sql { Row }
import time { Date }
import ./values { Pieces, max_pieces }

// All that moved on one day. Each number is a sum of that day's movements.
pub data DayTotal is Row { day: Date, change: Int, net_sold: Int }

pub data Summary is Row {
  on_hand: Pieces = 0,
  net_sold: Int = 0,         // sales, less returns
  days_available: Size = 0,  // up to and including last_day
  last_day: Date,            // the last on which anything moved
}

pub type Problem = too_few | too_many

// An item is available on a day if there's stock when the day begins, or any comes in during it.
pub fn Summary.days_available_by(self, today: Date) -> Size {
  // However long an item stays sold out, those days aren't counted.
  claim if @on_hand == 0 { result == @days_available }
  claim if @on_hand > 0 and today.day_number() >= @last_day.day_number() {
    result == @days_available + today.day_number() - @last_day.day_number()
  }

  // Another copy of the server, whose clock is ahead, may have recorded a day after today.
  days_since = max(today.day_number() - @last_day.day_number(), 0)
  @days_available + if @on_hand > 0 { days_since } else { 0 }
}

// Takes the days on which anything moved, in order. Fails if the stock would be out of range at the
// end of any of them, and not only the last, since a movement can be recorded late.
pub fn summarize(totals: [DayTotal]) -> Summary {
  require not totals.is_empty(), is_in_order(totals)
  claim succeeds
    == every end in 0..totals.size + 1 { 0 <= stock_after(totals[..end]) <= max_pieces }
  claim if succeeds { result.on_hand == stock_after(totals) }
  claim if succeeds { result.net_sold == totals.sum(total => total.net_sold) }

  // It counts each day on which the item was there to be sold, and none on which it was sold out.
  claim if succeeds {
    result.last_day == totals[totals.size - 1].day
      and result.days_available == available_days(totals, result.last_day.day_number())
  }

  var summary = Summary { last_day: totals[0].day }
  for at, total in totals {
    invariant summary.on_hand == stock_after(totals[..at])
    invariant every end in 0..at + 1 { 0 <= stock_after(totals[..end]) <= max_pieces }
    invariant summary.last_day == totals[max(at - 1, 0)].day
    invariant summary.days_available
      == if at == 0 { 0 } else { available_days(totals, summary.last_day.day_number()) }

    proof if at > 0 { quiet_days(totals, at, total.day.day_number()) }
    on_hand = summary.on_hand + total.change
    if on_hand < 0 { fail Problem.too_few }
    if on_hand > max_pieces { fail Problem.too_many }

    // A day with a movement is always available, so it counts even if it began with no stock.
    restocked = if summary.on_hand == 0 { 1 } else { 0 }
    summary = Summary {
      on_hand,
      net_sold: summary.net_sold + total.net_sold,
      days_available: summary.days_available_by(total.day) + restocked,
      last_day: total.day,
    }
  }

  summary
}

// An unbroken run of days on which an item was available. These are day numbers, and `end` is the
// one after its last.
pub data Spell { start: Int, end: Int }

// Which days `summarize` counted, so that they can be weighed by any curve that's set later.
pub fn spells_of(totals: [DayTotal]) -> List<Spell> {
  require not totals.is_empty(), is_in_order(totals)

  // Each available day up to the last movement is in a spell, no sold-out day is, and none is in
  // two.
  claim every day: Int {
    has_day(result, day)
      == (day <= totals[totals.size - 1].day.day_number() and is_available(totals, day))
  }

  claim are_apart(result)

  var spells = List<Spell>(), on_hand = 0
  for at, total in totals {
    invariant on_hand == stock_after(totals[..at]) and are_apart(spells)
    invariant if at > 0 {
      spells[spells.size - 1].end == totals[at - 1].day.day_number() + 1
    }

    invariant every each: Int {
      has_day(spells, each)
        == (at > 0 and each <= totals[at - 1].day.day_number() and is_available(totals, each))
    }

    day = total.day.day_number()

    spec before = spells
    if spells.last() is some(latest) and (on_hand > 0 or latest.end == day) {
      spells[spells.size - 1].end = day + 1
    } else {
      spells.push(Spell { start: day, end: day + 1 })
    }

    prove every each: Int {
      has_day(spells, each)
        == (has_day(before, each)
          or each == day
          or (at > 0 and on_hand > 0 and totals[at - 1].day.day_number() < each < day))
    }

    on_hand += total.change
  }

  spells
}

fn is_in_order(totals: [DayTotal]) -> Bool {
  claim result == is_rising(totals)

  for at in 1..totals.size {
    if totals[at - 1].day.day_number() >= totals[at].day.day_number() { return false }
  }

  true
}

// The same count holds on any later day, though the summary is only saved when something moves.
pub proof fn later_days_are_counted(totals: [DayTotal], today: Date) {
  require not totals.is_empty(), is_rising(totals)
  require today.day_number() >= totals[totals.size - 1].day.day_number()
  claim if summarize(totals) returns summary {
    summary.days_available_by(today) == available_days(totals, today.day_number())
  }

  quiet_days(totals, totals.size, today.day_number())
}

// ## The rules, a day at a time
// These look at the shelf on every day of the calendar, and share nothing with the code above.

spec fn stock_after(totals: [DayTotal]) -> Int { totals.sum(total => total.change) }

spec fn is_rising(totals: [DayTotal]) -> Bool {
  every later in 0..totals.size {
    every earlier in 0..later {
      totals[earlier].day.day_number() < totals[later].day.day_number()
    }
  }
}

spec fn opening_stock(totals: [DayTotal], day: Int) -> Int {
  totals.sum(total => if total.day.day_number() < day { total.change } else { 0 })
}

// Stock is never below zero, so if a day begins with none and anything moves, some came in.
spec fn is_available(totals: [DayTotal], day: Int) -> Bool {
  opening_stock(totals, day) > 0 or any total in totals { total.day.day_number() == day }
}

spec fn has_day(spells: [Spell], day: Int) -> Bool {
  any spell in spells { spell.start <= day < spell.end }
}

spec fn are_apart(spells: [Spell]) -> Bool {
  every later, spell in spells {
    spell.start < spell.end and every earlier in 0..later { spells[earlier].end < spell.start }
  }
}

spec fn available_days(totals: [DayTotal], last: Int) -> Int {
  first = totals.first() else return 0
  range_list(first.day.day_number(), last + 1).count(day => is_available(totals, day))
}

// From one day with a movement to the next, the days are all available or all sold out.
proof fn quiet_days(totals: [DayTotal], done: Int, day: Int) {
  require is_rising(totals), 0 < done <= totals.size
  require totals[done - 1].day.day_number() <= day
  require done == totals.size or day <= totals[done].day.day_number()

  spec last = totals[done - 1].day.day_number()
  spec restocked = done < totals.size and day == totals[done].day.day_number()
  claim available_days(totals, day) - available_days(totals, last)
    == if stock_after(totals[..done]) > 0 { day - last } else { Int(restocked) }

  decreases day - last

  if day > last {
    quiet_days(totals, done, day - 1)
    prove opening_stock(totals, day) == stock_after(totals[..done])
  }
}
