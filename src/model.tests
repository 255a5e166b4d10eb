// A slow, plain model of the chain, written from SPEC.md, README.md and NOTES.md. It keeps only
// what was recorded, works everything else out each time, and calls none of the server's code.
import big { Nat }

// Every style has these. Stores and styles are positions, which are one less than their ids.
pub const colors: [Str] = ["blue", "white"]
pub const sizes: [Str] = ["S", "M", "XL"]
pub const item_count = 6

pub data Store { parcel_cents: Int, piece_cents: Int, transit_days: Int }

// Days are counted from 2027-03-01. Each step of the curve is a day and a percent.
pub data Style {
  core_sizes: List<Text>,
  price_cents: Int,
  leftover_cents: Int,
  last_day: Int,
  enough_days: Int = 7,
  curve: List<(Int, Int)> = [],
}

fn Style.percent_on(self, day: Int) -> Int {
  (_, percent) = @curve.last_where(((from, _)) => from <= day) else return 100
  percent
}

// The ordinary days from the first to the last, in hundredths.
pub fn Style.hundredths(self, first: Int, last: Int) -> Int {
  var total = 0
  for day in first..=last { total += @percent_on(day) }
  total
}

pub data Movement {
  style: Int,
  store: Int,
  item: Int,
  day: Int,
  change: Int,
  sold: Int,
  is_delivery: Bool,
}

pub data Parcel {
  id: Int,
  style: Int,
  from: Int,
  to: Int,
  counts: List<Int>,
  is_sent: Bool = false,
}

// An approved transfer that cleared its donor, and how many movements had been recorded by then.
pub data Clearance { parcel: Parcel, day: Int, movement_count: Size }

pub data Chain {
  stores: List<Store>,
  styles: List<Style>,
  today: Int = 0,
  movements: List<Movement> = [],
  under_way: List<Parcel> = [],
  clearances: List<Clearance> = [],  // apart from those that were canceled
}

// ## Stock and demand
// `hundredths` counts the same days as `days_available`, in hundredths of an ordinary day.
pub data Shelf {
  on_hand: Int,
  net_sold: Int,
  days_available: Int,
  hundredths: Int,
  is_ever_short: Bool,
}

pub fn Chain.shelf(self, style: Int, store: Int, item: Int) -> Shelf {
  moved = @movements.filter(each => (each.style, each.store, each.item) == (style, store, item))
  var on_hand = 0, days_available = 0, hundredths = 0, is_ever_short = false
  for day in (moved.map(each => each.day).min() else @today)..=@today {
    changes = moved.filter(each => each.day == day).map(each => each.change)
    if on_hand > 0 or changes.any(change => change > 0) {
      days_available += 1
      hundredths += @styles[style].percent_on(day)
    }

    on_hand += changes.sum()
    if on_hand < 0 { is_ever_short = true }
  }

  Shelf {
    on_hand,
    net_sold: moved.sum(each => each.sold),
    days_available,
    hundredths,
    is_ever_short,
  }
}

// One style's shelves, by store and then by item.
pub fn Chain.shelves(self, style: Int) -> List<List<Shelf>> {
  List.filled_by(
    @stores.size,
    store => List.filled_by(item_count, item => @shelf(style, store, item)),
  )
}

fn sold(shelf: Shelf) -> F64 { F64(max(shelf.net_sold, 0)) }

fn chain_rate(shelves: [List<Shelf>], item: Int) -> F64 {
  days = F64(shelves.sum(store => store[item].hundredths)) / 100.0
  if days == 0.0 { 0.0 } else { shelves.sum(store => sold(store[item])) / days }
}

fn pace(shelves: [List<Shelf>], store: Int) -> F64 {
  var actual = 1.0, usual = 1.0
  for other, shelf in shelves[store] {
    actual += sold(shelf)
    usual += chain_rate(shelves, other) * (F64(shelf.hundredths) / 100.0)
  }

  actual / usual
}

pub fn daily_demand(shelves: [List<Shelf>], store: Int, item: Int, enough_days: Int) -> F64 {
  own = shelves[store][item]
  if own.hundredths >= enough_days * 100 { return sold(own) / (F64(own.hundredths) / 100.0) }
  if shelves[store].all(shelf => shelf.days_available == 0) { return 0.0 }
  rest = F64(enough_days * 100 - own.hundredths) / 100.0
  (sold(own) + rest * (chain_rate(shelves, item) * pace(shelves, store))) / F64(enough_days)
}

// ## Trends
// These are worked out exactly, since a half has to be told from a figure just short of one.
data Fraction { above: Nat, below: Nat }

fn fraction(above: Int, below: Int = 1) -> Fraction {
  Fraction { above: Nat.from_u64(u64(above)), below: Nat.from_u64(u64(below)) }
}

fn Fraction.plus(self, other: Fraction) -> Fraction {
  Fraction {
    above: @above.mul(other.below).add(other.above.mul(@below)),
    below: @below.mul(other.below),
  }
}

fn Fraction.times(self, other: Fraction) -> Fraction {
  Fraction { above: @above.mul(other.above), below: @below.mul(other.below) }
}

fn Fraction.over(self, other: Fraction) -> Fraction {
  @times(Fraction { above: other.below, below: other.above })
}

// What the chain sells of each item in these many days.
fn sold_by_chain(shelves: [List<Shelf>], days: [Int]) -> Fraction {
  var total = fraction(0)
  for item, count in days {
    if count == 0 { continue }
    pieces = shelves.sum(store => max(store[item].net_sold, 0))
    total = total.plus(fraction(count * pieces, shelves.sum(store => store[item].days_available)))
  }

  total
}

// The net sales and the percent of the seven days from `first`.
pub fn Chain.week(self, style: Int, first: Int) -> (Int, Int?) {
  shelves = @shelves(style)
  var then = copy self
  then.today = first - 1
  before = then.shelves(style)
  then.today = first + 6
  var usual = fraction(0)
  for store, items in then.shelves(style) {
    days = List.filled_by(
      item_count,
      item => items[item].days_available - before[store][item].days_available,
    )
    store_pace = fraction(1 + shelves[store].sum(shelf => max(shelf.net_sold, 0))).over(
      fraction(1).plus(sold_by_chain(shelves, shelves[store].map(shelf => shelf.days_available)))
    )
    usual = usual.plus(sold_by_chain(shelves, days).times(store_pace))
  }

  moved = @movements.filter(each => each.style == style and first <= each.day <= first + 6)
  net_sold = moved.sum(each => each.sold)
  raised = fraction(100 * max(net_sold, 0)).over(usual).plus(fraction(1, 2))
  rounded = raised.above.div_rem(raised.below) else return (net_sold, none)  // no usual sales
  (net_sold, Int(rounded.quotient.to_u64() else panic("a season's percents are small")))
}

// ## Counts
// The pieces that a store has in parcels that it's still to send.
pub fn Chain.packed(self, style: Int, store: Int, item: Int) -> Int {
  @under_way
    .filter(each => each.style == style and each.from == store and not each.is_sent)
    .sum(each => each.counts[item])
}

// The parcels with this item that the store is expecting, or has sent and that aren't yet received.
fn Chain.on_the_way(self, style: Int, store: Int, item: Int) -> List<Int> {
  @under_way
    .filter(each => each.style == style and each.counts[item] > 0)
    .filter(each => each.to == store or (each.from == store and each.is_sent))
    .map(each => each.id)
}

pub type Counted =
  | changes(List<Int>)
  | not_enough_stock
  | parcel_under_way(line_number: Int, parcel_ids: List<Int>)

// Takes pairs of an item and how many are in the building.
pub fn Chain.count(edit self, style: Int, store: Int, lines: [(Int, Int)]) -> Counted {
  var after = copy self, changes = List<Int>()
  for (item, counted) in lines {
    change = counted - (@shelf(style, store, item).on_hand + @packed(style, store, item))
    changes.push(change)
    if change != 0 {
      after.movements.push(Movement {
        style,
        store,
        item,
        day: @today,
        change,
        sold: 0,
        is_delivery: false,
      })
    }

    if after.shelf(style, store, item).is_ever_short { return :not_enough_stock }
  }

  for at, change in changes {
    parcel_ids = @on_the_way(style, store, lines[at].0)
    if change > 0 and not parcel_ids.is_empty() { return :parcel_under_way(at + 1, parcel_ids) }
  }

  @movements = after.movements
  :changes(changes)
}

// ## The rules
pub data Verdict { purpose: Text, extra_margin_cents: Int, shipping_cents: Int }

// Returns the figures for each of a proposal's parcels, or none if it breaks a rule today.
pub fn Chain.judge(self, parcels: [Parcel]) -> List<Verdict>? {
  (style, to) = (parcels[0].style, parcels[0].to)
  if @has_given_up(style, to) or not @has_net_sale(style, to) { return none }
  if @is_expecting(style, to) or @is_sending(style, to) { return none }

  (shelves, terms) = (@shelves(style), @styles[style])
  core = List
    .filled_by(item_count, item => item)
    .filter(item => terms.core_sizes.has(sizes[item % sizes.size]))
  var verdicts = List<Verdict>()
  for at, parcel in parcels {
    had = shelves[parcel.from].map(shelf => shelf.on_hand)
    left = List.filled_by(item_count, item => had[item] - parcel.counts[item])
    clears = left.all(count => count == 0)
    if left.any(count => count < 0) or @is_expecting(style, parcel.from) { return none }
    if clears and @is_sending(style, parcel.from) { return none }
    if not clears and core.any(item => had[item] > 0 and left[item] == 0) { return none }

    completes = core.any(item => {
      set = core.filter(other => other / sizes.size == item / sizes.size)
      parcel.counts[item] > 0 and shelves[to][item].on_hand == 0 and set.all(other => {
        shelves[to][other].on_hand > 0 or parcels.any(each => each.counts[other] > 0)
      })
    })

    extra_sales =
      @chain_sales(style, shelves, parcels[..at + 1]) - @chain_sales(style, shelves, parcels[..at])
    costs = @stores[parcel.from]
    verdict = Verdict {
      purpose: if clears { "clear_style" } else { "complete_core_sizes" },
      extra_margin_cents: (extra_sales * (terms.price_cents - terms.leftover_cents)).floor_div(
        1000
      ),
      shipping_cents: costs.parcel_cents + costs.piece_cents * parcel.counts.sum(),
    }

    if not (clears or completes) or verdict.extra_margin_cents <= verdict.shipping_cents {
      return none
    }

    verdicts.push(verdict)
  }

  verdicts
}

// What the whole chain would sell by the season's end with these parcels, in thousandths of a
// piece.
fn Chain.chain_sales(self, style: Int, shelves: [List<Shelf>], parcels: [Parcel]) -> Int {
  terms = @styles[style]
  left = terms.hundredths(@today + 1, terms.last_day)
  var total = 0
  for store, items in shelves {
    after_transit = terms.hundredths(@today + 1 + @stores[store].transit_days, terms.last_day)
    for item, shelf in items {
      rate = daily_demand(shelves, store, item, terms.enough_days)
      kept =
        shelf.on_hand - parcels.filter(each => each.from == store).sum(each => each.counts[item])
      arriving = parcels.filter(each => each.to == store).sum(each => each.counts[item])
      in_time = min(arriving * 1000, demand_over(after_transit, rate))
      total += min(kept * 1000 + in_time, demand_over(left, rate))
    }
  }

  total
}

fn demand_over(hundredths: Int, rate: F64) -> Int {
  (rate * F64(hundredths * 10)).round().to_int() else panic("a rate is a number")
}

pub fn Chain.has_given_up(self, style: Int, store: Int) -> Bool {
  @clearances.any(cleared => {
    is_restocked = @movements[cleared.movement_count..].any(each => {
      each.is_delivery and (each.style, each.store) == (style, store) and each.day >= cleared.day
    })

    (cleared.parcel.style, cleared.parcel.from) == (style, store) and not is_restocked
  })
}

pub fn Chain.has_net_sale(self, style: Int, store: Int) -> Bool {
  @shelves(style)[store].any(shelf => shelf.net_sold > 0)
}

fn Chain.is_expecting(self, style: Int, store: Int) -> Bool {
  @under_way.any(each => each.style == style and each.to == store)
}

fn Chain.is_sending(self, style: Int, store: Int) -> Bool {
  @under_way.any(each => each.style == style and each.from == store and not each.is_sent)
}
