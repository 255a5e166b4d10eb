// The rules for a proposal, which is the transfers to one store that are approved together. It may
// take several donors to complete a set of core sizes.
import json { Json }
import sql { Row }
import ./transfer { Estimate, Parcel, Shop, Slot }
import ./values { Cents, Pieces }

pub type SizeCount = Size where it >= 1

// One style across the chain. A shop's slots run through each color's sizes in turn.
pub data Market { piece_margin: Cents, size_count: SizeCount, shops: List<Shop> }

// A donor and a receiver are positions in the market's shops.
pub data Transfer { donor: Size, parcel: Parcel }
pub data Proposal { receiver: Size, transfers: List<Transfer> }

pub type Purpose = complete_core_sizes | clear_style
pub Purpose is Json
pub Purpose is Row

pub type Refusal = cannot_receive | store_is_busy | completes_nothing

pub data AcceptedTransfer {
  from_store_id: Int,
  parcel: Parcel,
  purpose: Purpose,
  estimate: Estimate,
}

// Only `accept` can make one, so whatever takes one has been through the rules.
pub type Accepted { pub readonly to_store_id: Int, pub readonly transfers: List<AcceptedTransfer> }
  claim every each in @transfers {
    each.estimate.extra_margin_cents > each.estimate.shipping_cents
  }

// Carries out a proposal in the market, or fails with a Refusal from here or from `transfer.send`.
pub fn accept(edit market: Market, proposal: Proposal) -> Accepted {
  require fits(market, proposal)

  // It's refused exactly when it breaks a rule, and then nothing changes.
  claim succeeds == is_allowed(old market, proposal)
  claim if fails { market == old market }

  // Nothing is sent to a store that's barred, and that's the reason given, whatever else is wrong.
  claim if not (old market).shops[proposal.receiver].can_receive { fails Refusal.cannot_receive }

  // What's accepted is what was proposed, with each transfer's true purpose and estimate.
  claim if succeeds { describes(result, old market, proposal) }

  // The chain has as many of each size and color as it had.
  claim every item: Size { total(market.shops, item) == total(old market.shops, item) }

  // Every store keeps every core size that it had, or has given up the style.
  claim market.shops.size == (old market.shops).size
  claim every at, shop in market.shops { is_left_whole(old market.shops[at], shop) }

  // Each donor is left with none of the style, or has filled a gap in a set that's now complete.
  claim if succeeds {
    every each in proposal.transfers {
      (every slot in market.shops[each.donor].slots { slot.on_hand == 0 })
        or fills_a_gap(market.shops[proposal.receiver].slots, market.size_count, each.parcel)
    }
  }

  accepted = judge(market, proposal)
  to = proposal.receiver
  for at, each in proposal.transfers {
    invariant market.shops.size == (old market.shops).size
      and market.size_count == old market.size_count
    invariant every item: Size { total(market.shops, item) == total(old market.shops, item) }
    invariant every later in at..proposal.transfers.size {
      market.shops[proposal.transfers[later].donor]
        == (old market.shops)[proposal.transfers[later].donor]
    }

    invariant every earlier in 0..at {
      if clears(
        (old market.shops)[proposal.transfers[earlier].donor],
        proposal.transfers[earlier].parcel,
      ) {
        every slot in market.shops[proposal.transfers[earlier].donor].slots { slot.on_hand == 0 }
      }
    }

    invariant every place, shop in market.shops { is_left_whole(old market.shops[place], shop) }
    invariant is_awaiting(old market.shops[to], market.shops[to], proposal.transfers[..at])

    market.shops.edit_two(each.donor, to, (donor, receiver) => {
      transfer.move_pieces(edit donor, edit receiver, each.parcel)
    })

    market.shops[each.donor].activity = :sending
  }

  market.shops[to].activity = :expecting
  accepted
}

// Whether the proposal's stores are in the market, and its parcels are of that market's items.
fn fits(market: Market, proposal: Proposal) -> Bool {
  proposal.receiver < market.shops.size and proposal.transfers.all(each => {
    each.donor < market.shops.size
      and each.donor != proposal.receiver
      and each.parcel.size == market.shops[each.donor].slots.size
      and each.parcel.size == market.shops[proposal.receiver].slots.size
  })
}

// Tries the transfers in turn, on copies of their stores.
fn judge(market: Market, proposal: Proposal) -> Accepted {
  proved require fits(market, proposal)
  claim succeeds == is_allowed(market, proposal)
  claim if not market.shops[proposal.receiver].can_receive { fails Refusal.cannot_receive }
  claim if succeeds { describes(result, market, proposal) }

  var receiver = copy market.shops[proposal.receiver], transfers = List<AcceptedTransfer>()
  if not receiver.can_receive { fail Refusal.cannot_receive }
  if receiver.activity is not :idle { fail Refusal.store_is_busy }
  for at, each in proposal.transfers {
    // Each transfer is judged with the earlier ones already on their way.
    invariant is_awaiting(market.shops[proposal.receiver], receiver, proposal.transfers[..at])
    invariant transfers.size == at
    invariant every done in 0..at { may_be_sent(market, proposal, done) }
    invariant every done in 0..at { describes_transfer(transfers[done], market, proposal, done) }

    var donor = copy market.shops[each.donor]
    is_cleared = donor.is_cleared_by(each.parcel)
    is_repeat = proposal.transfers[..at].any(earlier => earlier.donor == each.donor)
    if is_repeat or not may_give(donor.activity, is_cleared) { fail Refusal.store_is_busy }

    proof same_margin(market, proposal, at, receiver)
    estimate = transfer.send(edit donor, edit receiver, each.parcel, market.piece_margin)
    transfers.push(AcceptedTransfer {
      from_store_id: donor.store_id,
      parcel: each.parcel,
      purpose: if is_cleared { :clear_style } else { :complete_core_sizes },
      estimate,
    })
  }

  for at, each in transfers {
    invariant every done in 0..at { has_a_purpose(market, proposal, done) }

    prove fills_a_gap(receiver.slots, market.size_count, each.parcel)
      == helps_complete(market, proposal, each.parcel)
    if each.purpose is :complete_core_sizes
        and not completes_a_color(receiver.slots, market.size_count, each.parcel) {
      fail Refusal.completes_nothing
    }
  }

  Accepted { to_store_id: receiver.store_id, transfers }
}

// A store with a parcel on its way would be left with odd sizes when that arrives. And one with a
// parcel to send can't give up the style, since that parcel could be canceled and come back.
pub table may_give(activity: transfer.Activity, clears: Bool) -> Bool {
  :idle      | _     => true
  :sending   | false => true
  :sending   | true  => false
  :expecting | _     => false
}

// Whether the parcel has a core size that isn't on the receiver's shelf, in a color that will have
// all of its core sizes once everything has arrived.
fn completes_a_color(slots: [Slot], size_count: SizeCount, parcel: Parcel) -> Bool {
  proved require parcel.size == slots.size
  claim result == fills_a_gap(slots, size_count, parcel)

  for item, slot in slots {
    if parcel[item] == 0 or not slot.is_core or slot.on_hand > 0 { continue }
    first = item - item % size_count
    if not slots[first..first + size_count].any(each => each.is_gap()) { return true }
  }

  false
}

// ## The rules, in the words of the spec
// These share nothing with the code above, which is proved to agree with them.

spec fn is_allowed(market: Market, proposal: Proposal) -> Bool {
  receiver = market.shops[proposal.receiver]
  receiver.can_receive and receiver.activity is :idle and every at in 0..proposal.transfers.size {
    may_be_sent(market, proposal, at) and has_a_purpose(market, proposal, at)
  }
}

spec fn may_be_sent(market: Market, proposal: Proposal, at: Int) -> Bool {
  each = proposal.transfers[at]
  donor = market.shops[each.donor]
  is_first_from_donor = every earlier in 0..at { proposal.transfers[earlier].donor != each.donor }
  keeps_core_sizes = every item, slot in donor.slots {
    each.parcel[item] <= slot.on_hand
      and if slot.is_core and slot.on_hand > 0 { each.parcel[item] < slot.on_hand }
  }

  is_first_from_donor
    and (if clears(donor, each.parcel) {
      donor.activity is :idle
    } else {
      keeps_core_sizes and donor.activity is not :expecting
    })
    and margin_of(market, proposal, at) > transfer.exact_shipping(donor, each.parcel)
}

spec fn has_a_purpose(market: Market, proposal: Proposal, at: Int) -> Bool {
  each = proposal.transfers[at]
  clears(market.shops[each.donor], each.parcel) or helps_complete(market, proposal, each.parcel)
}

spec fn clears(donor: Shop, parcel: [Pieces]) -> Bool {
  every item, slot in donor.slots { parcel[item] == slot.on_hand }
}

// The parcel has a core size that the receiver's shelf lacks, and with the whole proposal the
// receiver has every core size in that color.
spec fn helps_complete(market: Market, proposal: Proposal, parcel: [Pieces]) -> Bool {
  slots = market.shops[proposal.receiver].slots
  any item, slot in slots {
    parcel[item] > 0 and slot.is_core and slot.on_hand == 0 and every other, each in slots {
      if each.is_core and is_same_color(item, other, market.size_count) {
        each.on_hand + each.arriving + pieces_in(proposal.transfers, other) > 0
      }
    }
  }
}

// The same, of a receiver whose slots already count the proposal as arriving.
spec fn fills_a_gap(slots: [Slot], size_count: SizeCount, parcel: [Pieces]) -> Bool {
  any item, slot in slots {
    parcel[item] > 0 and slot.is_core and slot.on_hand == 0 and every other, each in slots {
      if each.is_core and is_same_color(item, other, size_count) {
        each.on_hand + each.arriving > 0
      }
    }
  }
}

spec fn is_same_color(item: Int, other: Int, size_count: SizeCount) -> Bool {
  item / size_count == other / size_count
}

spec fn pieces_in(transfers: [Transfer], item: Int) -> Int {
  claim result >= 0

  transfers.sum(each => each.parcel.get(item) else 0)
}

// What the two stores would sell of an item with this transfer and the earlier ones, less what
// they'd sell with only the earlier ones. So no two transfers count on the same sale.
spec fn extra_sales_of(market: Market, proposal: Proposal, at: Int, item: Int) -> Int {
  each = proposal.transfers[at]
  (from, to) = (market.shops[each.donor].slots[item], market.shops[proposal.receiver].slots[item])
  earlier = pieces_in(proposal.transfers[..at], item)
  transfer.expected_sales(from, each.parcel[item], 0)
    + transfer.expected_sales(to, 0, earlier + each.parcel[item])
    - transfer.expected_sales(from, 0, 0)
    - transfer.expected_sales(to, 0, earlier)
}

spec fn margin_of(market: Market, proposal: Proposal, at: Int) -> Int {
  items = range_list(0, proposal.transfers[at].parcel.size)
  (items.sum(item => extra_sales_of(market, proposal, at, item)) * market.piece_margin).floor_div(
    1000
  )
}

spec fn describes(accepted: Accepted, market: Market, proposal: Proposal) -> Bool {
  accepted.to_store_id == market.shops[proposal.receiver].store_id
    and accepted.transfers.size == proposal.transfers.size
    and every at, each in accepted.transfers { describes_transfer(each, market, proposal, at) }
}

spec fn describes_transfer(
  accepted: AcceptedTransfer,
  market: Market,
  proposal: Proposal,
  at: Int,
) -> Bool {
  donor = market.shops[proposal.transfers[at].donor]
  accepted.from_store_id == donor.store_id
    and accepted.parcel == proposal.transfers[at].parcel
    and (accepted.purpose is :clear_style) == clears(donor, accepted.parcel)
    and accepted.estimate.extra_margin_cents == margin_of(market, proposal, at)
    and accepted.estimate.shipping_cents == transfer.exact_shipping(donor, accepted.parcel)
}

// Whether a shop has these transfers arriving, and is otherwise as it was.
spec fn is_awaiting(before: Shop, after: Shop, transfers: [Transfer]) -> Bool {
  after.store_id == before.store_id
    and after.slots.size == before.slots.size
    and every item, slot in after.slots {
      slot == Slot { ..before.slots[item], arriving: slot.arriving }
        and slot.arriving == before.slots[item].arriving + pieces_in(transfers, item)
    }
}

spec fn total(shops: [Shop], item: Int) -> Int {
  shops.sum(shop => if shop.slots.get(item) is some(slot) {
    slot.on_hand + slot.arriving
  } else {
    0
  })
}

spec fn is_left_whole(before: Shop, after: Shop) -> Bool {
  after.slots.size == before.slots.size
    and ((every slot in after.slots { slot.on_hand == 0 }) or every item, had in before.slots {
      if had.is_core and had.on_hand > 0 { after.slots[item].on_hand > 0 }
    })
}

// `transfer.send` sees the earlier transfers as pieces that the receiver has arriving.
proof fn same_margin(market: Market, proposal: Proposal, at: Int, receiver: Shop) {
  require fits(market, proposal), 0 <= at < proposal.transfers.size
  require is_awaiting(market.shops[proposal.receiver], receiver, proposal.transfers[..at])

  spec each = proposal.transfers[at]
  spec donor = market.shops[each.donor]
  claim transfer.exact_margin(donor, receiver, each.parcel, market.piece_margin)
    == margin_of(market, proposal, at)

  sum_same(
    range_list(0, each.parcel.size),
    item => transfer.exact_extra_sales(donor.slots[item], receiver.slots[item], each.parcel[item]),
    item => extra_sales_of(market, proposal, at, item),
  )
}
