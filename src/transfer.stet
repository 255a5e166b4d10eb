// The rules for one transfer, which is a parcel of one style from a donor store to a receiver.
// Planning and approval both go through `send`.
import ./values { Cents, Pieces, max_pieces }

// Demand is in thousandths of a piece, since a slow size may sell less than one in a season.
pub const per_piece = 1_000

pub type Demand = Int where 0 <= it <= max_pieces * per_piece

// One item at one store.
pub data Slot {
  is_core: Bool,
  on_hand: Pieces,
  arriving: Size = 0,   // in the transfers that have been worked out so far
  demand: Demand,       // for the rest of the season
  late_demand: Demand,  // the part of that which comes after a parcel could arrive
}

// Whether a store has a parcel of the style still to send, or one that hasn't yet arrived.
pub type Activity = idle | sending | expecting

// A store as the rules see it, with a slot for each of the style's items.
pub data Shop {
  store_id: Int,
  parcel_cents: Cents,
  piece_cents: Cents,
  slots: List<Slot>,
  activity: Activity = :idle,
  can_receive: Bool,  // whether it still carries the style
}

// How many of each item are in a transfer.
pub type Parcel = List<Pieces>

pub data Estimate { extra_margin_cents: Int, shipping_cents: Int }

pub type Refusal = not_in_stock | breaks_core_sizes | does_not_pay

// Moves the parcel from the donor's shelf to what the receiver has arriving, if the rules allow it.
pub fn send(
  edit donor: Shop,
  edit receiver: Shop,
  parcel: [Pieces],
  piece_margin: Cents,
) -> Estimate {
  require donor.slots.size == parcel.size and receiver.slots.size == parcel.size

  // It's refused exactly when it breaks a rule, and then nothing changes.
  claim succeeds == is_allowed(old donor, old receiver, parcel, piece_margin)
  claim if fails { donor == old donor and receiver == old receiver }

  // The donor keeps every core size that it had, or gives up the style.
  claim if succeeds {
    (every slot in donor.slots { slot.on_hand == 0 }) or every item, had in (old donor).slots {
      if had.is_core and had.on_hand > 0 { donor.slots[item].on_hand > 0 }
    }
  }

  // Each item leaves the one and reaches the other in just the number that the parcel has.
  claim donor.slots.size == parcel.size and receiver.slots.size == parcel.size
  claim if succeeds {
    every item, count in parcel {
      held(donor.slots[item]) == held((old donor).slots[item]) - count
        and held(receiver.slots[item]) == held((old receiver).slots[item]) + count
    }
  }

  // The estimate is the one described below, and it pays.
  claim if succeeds {
    result.extra_margin_cents == exact_margin(old donor, old receiver, parcel, piece_margin)
      and result.shipping_cents == exact_shipping(old donor, parcel)
      and result.extra_margin_cents > result.shipping_cents
  }

  // The chain never pays to ship a parcel of which the receiver could sell nothing more.
  claim if succeeds {
    any item, slot in (old receiver).slots {
      parcel[item] > 0 and slot.late_demand > 0 and slot.demand > slot.on_hand * per_piece
    }
  }

  claim if succeeds {
    has_sent(old donor, donor, parcel) and has_been_sent(old receiver, receiver, parcel)
  }

  estimate = judge(donor, receiver, parcel, piece_margin)
  move_pieces(edit donor, edit receiver, parcel)
  estimate
}

// The part of `send` that changes the stores, for a parcel that it has already allowed.
pub fn move_pieces(edit donor: Shop, edit receiver: Shop, parcel: [Pieces]) {
  require donor.slots.size == parcel.size and receiver.slots.size == parcel.size
  claim has_sent(old donor, donor, parcel) and has_been_sent(old receiver, receiver, parcel)

  for item, count in parcel {
    donor.slots[item].on_hand -= count
    receiver.slots[item].arriving += count
  }
}

fn judge(donor: Shop, receiver: Shop, parcel: [Pieces], piece_margin: Cents) -> Estimate {
  proved require donor.slots.size == parcel.size and receiver.slots.size == parcel.size
  claim succeeds == is_allowed(donor, receiver, parcel, piece_margin)
  claim if succeeds {
    result.extra_margin_cents == exact_margin(donor, receiver, parcel, piece_margin)
      and result.shipping_cents == exact_shipping(donor, parcel)
  }

  var extra_sales = 0, breaks_core_sizes = false
  for item, count in parcel {
    invariant extra_sales == extra_sales_before(item, donor, receiver, parcel)
    invariant breaks_core_sizes == any done in 0..item {
      donor.slots[done].is_core and parcel[done] > 0 and parcel[done] == donor.slots[done].on_hand
    }

    from = donor.slots[item]
    if count > from.on_hand { fail Refusal.not_in_stock }
    if from.is_core and count > 0 and count == from.on_hand { breaks_core_sizes = true }
    extra_sales += receiver.slots[item].sales_gained(count) - from.sales_lost(count)
  }

  if breaks_core_sizes and not donor.is_cleared_by(parcel) { fail Refusal.breaks_core_sizes }
  estimate = Estimate {
    extra_margin_cents: (extra_sales * piece_margin).floor_div(per_piece),
    shipping_cents: donor.parcel_cents + donor.piece_cents * parcel.sum(),
  }

  if estimate.extra_margin_cents <= estimate.shipping_cents { fail Refusal.does_not_pay }
  estimate
}

pub fn Shop.is_cleared_by(self, parcel: [Pieces]) -> Bool {
  require parcel.size == @slots.size
  claim result == every item, slot in @slots { parcel[item] == slot.on_hand }

  for item, slot in @slots {
    if parcel[item] != slot.on_hand { return false }
  }

  true
}

// Whether it's a core size that the store has none of, and none on the way.
pub fn Slot.is_gap(self) -> Bool { @is_core and @on_hand == 0 and @arriving == 0 }

// The demand that a further parcel could meet.
pub fn Slot.unmet_demand(self) -> Int {
  max(min(@demand - @on_hand * per_piece, @late_demand) - @arriving * per_piece, 0)
}

pub fn Slot.sales_gained(self, count: Pieces) -> Int { min(count * per_piece, @unmet_demand()) }

pub fn Slot.sales_lost(self, count: Pieces) -> Int {
  sellable = max(@demand - min(@arriving * per_piece, @late_demand), 0)
  min(@on_hand * per_piece, sellable) - min((@on_hand - count) * per_piece, sellable)
}

// ## The rules, in the words of the spec
// These share nothing with the code above, which is proved to agree with them.

spec fn held(slot: Slot) -> Int { slot.on_hand + slot.arriving }

// Each of these says that one number changes in each slot, and nothing else in the shop.
pub spec fn has_sent(before: Shop, after: Shop, parcel: [Pieces]) -> Bool {
  after == Shop { ..before, slots: after.slots }
    and after.slots.size == before.slots.size == parcel.size
    and every item, slot in after.slots {
      slot == Slot { ..before.slots[item], on_hand: slot.on_hand }
        and slot.on_hand == before.slots[item].on_hand - parcel[item]
    }
}

pub spec fn has_been_sent(before: Shop, after: Shop, parcel: [Pieces]) -> Bool {
  after == Shop { ..before, slots: after.slots }
    and after.slots.size == before.slots.size == parcel.size
    and every item, slot in after.slots {
      slot == Slot { ..before.slots[item], arriving: slot.arriving }
        and slot.arriving == before.slots[item].arriving + parcel[item]
    }
}

// A store sells what it has, up to its demand. What's sent to it can only meet the late demand.
pub spec fn expected_sales(slot: Slot, sent: Int, received: Int) -> Int {
  from_parcels = min((slot.arriving + received) * 1000, slot.late_demand)
  min((slot.on_hand - sent) * 1000 + from_parcels, slot.demand)
}

// What the two stores would sell of an item with the transfer, less what they'd sell without it.
pub spec fn exact_extra_sales(from: Slot, to: Slot, count: Int) -> Int {
  expected_sales(from, count, 0)
    + expected_sales(to, 0, count)
    - expected_sales(from, 0, 0)
    - expected_sales(to, 0, 0)
}

pub spec fn extra_sales_before(end: Int, donor: Shop, receiver: Shop, parcel: [Pieces]) -> Int {
  range_list(0, end).sum(item => {
    exact_extra_sales(donor.slots[item], receiver.slots[item], parcel[item])
  })
}

pub spec fn exact_margin(donor: Shop, receiver: Shop, parcel: [Pieces], piece_margin: Int) -> Int {
  (extra_sales_before(parcel.size, donor, receiver, parcel) * piece_margin).floor_div(1000)
}

pub spec fn exact_shipping(donor: Shop, parcel: [Pieces]) -> Int {
  donor.parcel_cents + donor.piece_cents * parcel.sum()
}

spec fn is_allowed(donor: Shop, receiver: Shop, parcel: [Pieces], piece_margin: Int) -> Bool {
  is_in_stock = every item, slot in donor.slots { parcel[item] <= slot.on_hand }
  gives_up_style = every item, slot in donor.slots { parcel[item] == slot.on_hand }
  keeps_core_sizes = every item, slot in donor.slots {
    if slot.is_core and slot.on_hand > 0 { parcel[item] < slot.on_hand }
  }

  is_in_stock
    and (keeps_core_sizes or gives_up_style)
    and exact_margin(donor, receiver, parcel, piece_margin) > exact_shipping(donor, parcel)
}
