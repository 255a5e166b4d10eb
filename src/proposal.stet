// The rules for a proposal, which is the transfers to one store that are approved together. It may
// take several donors to complete a set of core sizes.
import json { Json }
import sql { Row }
import ./transfer { Estimate, Parcel, Shop, Slot }
import ./values { Cents }

pub type SizeCount = Size where it >= 1

// One style across the chain. A shop's slots run through each color's sizes in turn.
pub data Market { piece_margin: Cents, size_count: SizeCount, shops: List<Shop> }

// A donor and a receiver are positions in the market's shops.
pub data Transfer { donor: Size, parcel: Parcel }
pub data Proposal { receiver: Size, transfers: List<Transfer> }

pub type Purpose = complete_core_sizes | clear_style
pub Purpose is Json
pub Purpose is Row

pub type Refusal = store_is_busy | completes_nothing

pub data AcceptedTransfer {
  from_store_id: Int,
  parcel: Parcel,
  purpose: Purpose,
  estimate: Estimate,
}

// Only `accept` can make one, so whatever takes one has been through the rules.
pub type Accepted { pub readonly to_store_id: Int, pub readonly transfers: List<AcceptedTransfer> }
  claim every each in @transfers {
    each.estimate.extra_margin_cents > each.estimate.shipping_cents
  }

// Carries out a proposal in the market, or fails with a Refusal from here or from `transfer.send`.
// After a failure the market may be partly changed.
pub fn accept(edit market: Market, proposal: Proposal) -> Accepted {
  require proposal.receiver < market.shops.size
  require every each in proposal.transfers {
    each.donor < market.shops.size and each.donor != proposal.receiver
  }

  // The chain has as many of each size and color as it had.
  claim every item: Size { total(market.shops, item) == total(old market.shops, item) }

  // Every store keeps every core size that it had, or has given up the style.
  claim market.shops.size == (old market.shops).size
  claim every at, shop in market.shops { is_left_whole(old market.shops[at], shop) }

  // What's accepted is what was proposed.
  claim if succeeds {
    result.to_store_id == market.shops[proposal.receiver].store_id
      and result.transfers.size == proposal.transfers.size
      and every at, each in proposal.transfers {
        result.transfers[at].parcel == each.parcel
          and result.transfers[at].from_store_id == market.shops[each.donor].store_id
      }
  }

  to = proposal.receiver
  if market.shops[to].activity is not :idle { fail Refusal.store_is_busy }

  var transfers = List<AcceptedTransfer>()
  for each in proposal.transfers {
    clears = market.shops[each.donor].is_cleared_by(each.parcel)
    if not may_give(market.shops[each.donor].activity, clears) { fail Refusal.store_is_busy }

    piece_margin = market.piece_margin
    estimate = market.shops.edit_two(each.donor, to, (donor, receiver) => {
      transfer.send(edit donor, edit receiver, each.parcel, piece_margin)
    })

    market.shops[each.donor].activity = :sending
    transfers.push(AcceptedTransfer {
      from_store_id: market.shops[each.donor].store_id,
      parcel: each.parcel,
      purpose: if clears { :clear_style } else { :complete_core_sizes },
      estimate,
    })
  }

  for each in transfers {
    if each.purpose is :complete_core_sizes
        and not completes_a_color(market.shops[to].slots, market.size_count, each.parcel) {
      fail Refusal.completes_nothing
    }
  }

  market.shops[to].activity = :expecting
  Accepted { to_store_id: market.shops[to].store_id, transfers }
}

// A store with a parcel on its way would be left with odd sizes when that arrives. And one with a
// parcel to send can't give up the style, since that parcel could be canceled and come back.
pub table may_give(activity: transfer.Activity, clears: Bool) -> Bool {
  :idle      | _     => true
  :sending   | false => true
  :sending   | true  => false
  :expecting | _     => false
}

// Whether the parcel has a core size that isn't on the receiver's shelf, in a color that will have
// all of its core sizes once everything has arrived.
fn completes_a_color(slots: [Slot], size_count: SizeCount, parcel: Parcel) -> Bool {
  for item, slot in slots {
    if parcel[item] == 0 or not slot.is_core or slot.on_hand > 0 { continue }
    first = item - item % size_count
    if not slots[first..first + size_count].any(each => each.is_gap()) { return true }
  }

  false
}

spec fn total(shops: [Shop], item: Int) -> Int {
  shops.sum(shop => if shop.slots.get(item) is some(slot) {
    slot.on_hand + slot.arriving
  } else {
    0
  })
}

spec fn is_left_whole(before: Shop, after: Shop) -> Bool {
  after.slots.size == before.slots.size
    and ((every slot in after.slots { slot.on_hand == 0 }) or every item, had in before.slots {
      if had.is_core and had.on_hand > 0 { after.slots[item].on_hand > 0 }
    })
}
