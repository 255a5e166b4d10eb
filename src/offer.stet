// Chooses the best parcel that one donor could send to one receiver.
import ./proposal { Market }
import ./transfer { Parcel, Shop, Slot, per_piece }
import ./values { Cents, Pieces }

// `gain` is the extra margin less the shipping, in cents.
pub data Offer { donor: Size, parcel: Parcel, clears: Bool, gain: Int }

// Which sets of core sizes a donor may help with.
pub type Aim =
  // those colors, in the hope that other donors fill their other gaps
  | any_gap(colors: List<Bool>)
  | whole_sets  // those that it can complete by itself

// Returns none if neither topping up the receiver nor giving it everything would pay.
pub fn best(market: Market, donor: Size, receiver: [Slot], aim: Aim) -> Offer? {
  activity = market.shops[donor].activity
  topping_up = if proposal.may_give(activity, false) {
    top_up(market, donor, receiver, aim)
  } else {
    none
  }

  clearing = if proposal.may_give(activity, true) {
    clear_out(market, donor, receiver)
  } else {
    none
  }

  // Clearing wins a tie, since it leaves the style in fewer stores.
  if clearing is some(all) and all.gain >= (topping_up?.gain else 0) {
    clearing
  } else {
    topping_up
  }
}

fn clear_out(market: Market, donor: Size, receiver: [Slot]) -> Offer? {
  shop = market.shops[donor]
  var total = 0
  for item, from in shop.slots {
    total += worth(from, receiver[item], from.on_hand, market.piece_margin, shop.piece_cents)
  }

  gain = try gain_of(total, shop)
  Offer { donor, parcel: shop.slots.map(slot => slot.on_hand), clears: true, gain }
}

// For each color that the donor can help to complete, this sends the missing core sizes, and
// whatever else of that color is worth the trip.
fn top_up(market: Market, donor: Size, receiver: [Slot], aim: Aim) -> Offer? {
  shop = market.shops[donor]
  var parcel: Parcel = List.filled(receiver.size, 0), total = 0
  for color in 0..receiver.size / market.size_count {
    if aim is :any_gap(colors) and not colors[color] { continue }
    (first, end) = (color * market.size_count, (color + 1) * market.size_count)
    var gaps = 0, filled = 0
    for item in first..end {
      if not receiver[item].is_gap() { continue }
      gaps += 1
      if spare(shop, shop.slots[item]) > 0 { filled += 1 }
    }

    if filled == 0 or (aim is :whole_sets and filled < gaps) { continue }
    var color_total = 0
    for item in first..end {
      (from, to) = (shop.slots[item], receiver[item])
      parcel[item] = best_count(shop, from, to, market.piece_margin)
      color_total += worth(from, to, parcel[item], market.piece_margin, shop.piece_cents)
    }

    if color_total > 0 {
      total += color_total
    } else {
      for item in first..end { parcel[item] = 0 }
    }
  }

  Offer { donor, parcel, clears: false, gain: try gain_of(total, shop) }
}

// The most that a donor which keeps the style can send of an item. One that's already sending gives
// only what it won't sell, so that its transfers pay in whichever order they're approved.
fn spare(shop: Shop, from: Slot) -> Pieces {
  most = if from.is_core { max(from.on_hand - 1, 0) } else { from.on_hand }
  if shop.activity is :sending { min(most, surplus(from)) } else { most }
}

fn surplus(from: Slot) -> Pieces { max(from.on_hand * per_piece - from.demand, 0) / per_piece }

// Each piece that the receiver would sell and the donor wouldn't is worth sending. The next is a
// matter of fractions, and those after it gain nothing.
fn best_count(shop: Shop, from: Slot, to: Slot, piece_margin: Cents) -> Pieces {
  most = spare(shop, from)
  sure = min(min(to.unmet_demand() / per_piece, surplus(from)), most)
  if sure == most { return sure }
  if sure == 0 and to.is_gap() { return 1 }

  with_next = worth(from, to, sure + 1, piece_margin, shop.piece_cents)
  if with_next > worth(from, to, sure, piece_margin, shop.piece_cents) { sure + 1 } else { sure }
}

// What moving some of an item earns after its charge by the piece, in thousandths of a cent.
fn worth(from: Slot, to: Slot, count: Pieces, piece_margin: Cents, piece_cents: Cents) -> Int {
  (to.sales_gained(count) - from.sales_lost(count)) * piece_margin - count * piece_cents * per_piece
}

fn gain_of(total_worth: Int, shop: Shop) -> Int? {
  gain = total_worth.floor_div(per_piece) - shop.parcel_cents
  if gain > 0 { gain } else { none }
}
