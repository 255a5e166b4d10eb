import random
import ./shops { market_of, shop }
import ./transfer { Activity, Parcel, Shop }

// Every test of the real search plans through this, so that a refused proposal fails it.
fn proposals_for(take market: Market) -> List<Accepted> {
  made = plan(market)
  expect made.refused.is_empty()
  made.proposals
}

// Each transfer's donor, receiver and parcel.
fn moves(take shops: List<Shop>) -> List<(Int, Int, Parcel)> {
  proposals_for(market_of(shops)).flat_map(accepted => {
    accepted.transfers.map(each => (each.from_store_id, accepted.to_store_id, each.parcel))
  })
}

test "stores that each have one size are gathered into the one that sells most" {
  expect moves([
    shop(1, [4, 0, 0, 0], [0, 1, 1, 0]),
    shop(2, [0, 3, 0, 0], [1, 0, 1, 0]),
    shop(3, [0, 0, 4, 0], [4, 4, 4, 0]),
  ]) == [(1, 3, [4, 0, 0, 0]), (2, 3, [0, 3, 0, 0])]
}

test "two donors that keep their own sizes complete a set between them" {
  expect moves([
    shop(1, [9, 1, 5, 0], [2, 5, 5, 0]),
    shop(2, [1, 9, 5, 0], [5, 2, 5, 0]),
    shop(3, [0, 0, 4, 0], [4, 3, 4, 0]),
  ]) == [(1, 3, [4, 0, 0, 0]), (2, 3, [0, 3, 0, 0])]
}

test "a color that can't be completed is left out" {
  expect moves([
    shop(1, [9, 5, 5, 0, 9, 0, 5, 0], [2, 5, 5, 0, 2, 0, 5, 0]),
    shop(2, [0, 1, 1, 0, 0, 0, 1, 0], [3, 1, 1, 0, 3, 3, 1, 0]),
  ]) == [(1, 2, [3, 0, 0, 0, 0, 0, 0, 0])]
}

test "one donor's surplus serves several stores, the neediest first" {
  expect moves([
    shop(1, [10, 9, 9, 0], [2, 9, 9, 0]),
    shop(2, [0, 1, 1, 0], [4, 1, 1, 0]),
    shop(3, [0, 1, 1, 0], [5, 1, 1, 0]),
  ]) == [(1, 3, [5, 0, 0, 0]), (1, 2, [3, 0, 0, 0])]
}

test "a store clears out to one that already has a full set" {
  expect moves([shop(1, [0, 0, 0, 3], [0, 0, 0, 0]), shop(2, [1, 1, 1, 0], [1, 1, 1, 3])])
    == [(1, 2, [0, 0, 0, 3])]
}

test "a proposal has at most ten donors" {
  var shops = List.filled_by(12, id => shop(id, [1, 0, 0, 0], [0, 0, 0, 0]))
  shops.push(shop(12, [0, 1, 1, 0], [20, 1, 1, 0]))
  expect moves(shops).size == 10
}

test "nothing moves with no stores, no demand, or the largest stock that all sells where it is" {
  expect moves([]).is_empty()
  expect moves([shop(1, [4, 0, 0, 0], [0; 4]), shop(2, [0, 4, 4, 0], [0; 4])]).is_empty()
  expect moves([shop(1, [100_000; 4], [100_000; 4]), shop(2, [0; 4], [100_000; 4])]).is_empty()
}

test "the largest amounts don't overflow" {
  var market = market_of([shop(1, [100_000; 200], [0; 200]), shop(2, [0; 200], [100_000; 200])])
  market.piece_margin = 100_000_000
  market.shops[0].piece_cents = 99_999_999
  market.shops[0].parcel_cents = 0
  expect proposals_for(market)[0].transfers[0].estimate.extra_margin_cents
    == 200 * 100_000 * 100_000_000
}

test "a proposal that the rules refuse is left out, and the other stores still get theirs" {
  market = market_of([
    shop(10, [10, 9, 9, 0], [2, 9, 9, 0]),
    shop(11, [0, 1, 1, 0], [4, 1, 1, 0]),
    shop(12, [0, 1, 1, 0], [5, 1, 1, 0]),
    shop(13, [0, 0, 0, 0], [0, 0, 0, 0]),
  ])

  // The neediest store is offered a good parcel, and then one that isn't in stock.
  made = plan_by(market, (now, receiver) => {
    var offers = best_offers(now, receiver)
    if receiver == 2 {
      offers.push(Offer { donor: 3, parcel: [1, 0, 0, 0], clears: true, gain: 1 })
    }

    offers
  })

  expect made.refused == [12]
  expect made.proposals.map(each => (each.to_store_id, each.transfers[0].parcel))
    == [(11, [4, 0, 0, 0])]
}

type Seed = u32

// Few pieces and fractions of demand, so that ties and last pieces are common.
fn random_market(seed: Seed, shop_count: Size, item_count: Size, activities: [Activity]) -> Market {
  var rng = random.new(seed), shops = List<Shop>()
  for id in 0..shop_count {
    var made = shop(id, List.filled(item_count, 0), List.filled(item_count, 0))
    made.parcel_cents = rng.below(5) * 750
    made.piece_cents = rng.below(4) * 300
    made.activity = activities[rng.below(activities.size)]
    for edit slot in made.slots {
      slot.on_hand = max(rng.below(6) - 2, 0)
      slot.demand = max(rng.below(20) - 6, 0) * 250
      slot.late_demand = slot.demand * (2 + rng.below(3)) / 4
    }

    shops.push(made)
  }

  market_of(shops)
}

fn is_any_transfer_allowed(market: Market, donor: Size, receiver: Size) -> Bool {
  // No shop has more than 3 of an item, so four digits in base 4 are every parcel.
  for code in 0..256 {
    parcel: Parcel = [code % 4, code / 4 % 4, code / 16 % 4, code / 64]
    var tried = copy market
    _ = proposal.accept(edit tried, Proposal {
      receiver,
      transfers: [Transfer { donor, parcel }],
    }) catch _ {
      continue
    }

    return true
  }

  false
}

test "between two stores, it finds a transfer whenever trying every parcel does" {
  var found = 0
  for seed in 0..2_000 {
    market = random_market(u32(seed), 2, 4, [:idle])
    is_possible = is_any_transfer_allowed(market, 0, 1) or is_any_transfer_allowed(market, 1, 0)
    expect proposals_for(market).is_empty() != is_possible
    if is_possible { found += 1 }
  }

  expect 500 < found < 1_500
}

test "any of a plan's proposals can be accepted, in any order" (seed: Seed) {
  var market = random_market(seed, 12, 8, [:idle, :idle, :idle, :idle, :sending, :expecting])
  var proposals = proposals_for(market), rng = random.new(seed)
  rng.shuffle(edit proposals)
  for planned in proposals {
    if rng.below(4) == 0 { continue }
    transfers =
      planned.transfers.map(each => Transfer { donor: each.from_store_id, parcel: each.parcel })
    again = proposal.accept(edit market, Proposal { receiver: planned.to_store_id, transfers })
    expect again == planned
  }
}

test "a barred store is sent nothing, and what it would have had goes to another" {
  var shops: List<Shop> = [
    shop(1, [0, 0, 0, 3], [0, 0, 0, 0]),
    shop(2, [1, 1, 1, 0], [1, 1, 1, 2]),
    shop(3, [1, 1, 1, 0], [1, 1, 1, 3]),
  ]

  expect moves(shops) == [(1, 3, [0, 0, 0, 3])]
  shops[2].can_receive = false
  expect moves(shops) == [(1, 2, [0, 0, 0, 3])]
  shops[0].can_receive = false
  expect moves(shops) == [(1, 2, [0, 0, 0, 3])]
}

test "no plan has a proposal to a barred store" (seed: Seed, can_receive: [Bool; 12]) {
  var market = random_market(seed, 12, 8, [:idle])
  for at, can in can_receive { market.shops[at].can_receive = can }
  expect proposals_for(market).all(each => can_receive[each.to_store_id])
}

test "the search finds nothing that the rules refuse, in a style of any shape" {
  var planned = 0
  for seed in 0..3_000 {
    var rng = random.new(seed)
    (size_count, color_count) = (1 + rng.below(5), 1 + rng.below(3))
    var market = random_market(u32(seed), 2 + rng.below(14), size_count * color_count, [
      :idle,
      :idle,
      :idle,
      :sending,
      :expecting,
    ])
    market.size_count = size_count
    market.piece_margin = [0, 1, 301, 3000, 100_000_000][rng.below(5)]
    is_core = List.filled_by(size_count, _ => rng.below(3) > 0)
    for edit each in market.shops {
      for item in 0..each.slots.size { each.slots[item].is_core = is_core[item % size_count] }
    }

    planned += proposals_for(market).size
  }

  expect planned > 2_000
}
