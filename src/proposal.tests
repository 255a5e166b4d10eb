import ./shops { market_of, shop }

// The first shop has only large, and the others have small and medium to spare.
fn three_shops() -> Market {
  market_of([
    shop(10, [0, 0, 2, 0], [5, 5, 5, 5]),
    shop(11, [4, 0, 0, 2], [0, 0, 0, 0]),
    shop(12, [0, 4, 0, 0], [0, 0, 0, 0]),
  ])
}

fn purposes(take market: Market, transfers: [(Size, Parcel)]) -> List<Purpose> {
  proposal = Proposal {
    receiver: 0,
    transfers: transfers.map(((donor, parcel)) => Transfer { donor, parcel }),
  }

  accept(edit market, proposal).transfers.map(each => each.purpose)
}

test "two donors can complete a set that neither could alone" {
  expect purposes(three_shops(), [(1, [3, 0, 0, 0]), (2, [0, 3, 0, 0])])
    == [:complete_core_sizes, :complete_core_sizes]
  expect purposes(three_shops(), [(1, [3, 0, 0, 0])]) fails Refusal.completes_nothing
}

test "a transfer that clears its donor needn't complete a set" {
  expect purposes(three_shops(), [(2, [0, 4, 0, 0])]) == [:clear_style]
}

test "a transfer with no missing core size can't ride along with one that completes a set" {
  var market = three_shops()
  market.shops[0].slots[0].on_hand = 1
  expect purposes(market, [(2, [0, 3, 0, 0])]) == [:complete_core_sizes]
  expect purposes(market, [(2, [0, 3, 0, 0]), (1, [3, 0, 0, 2])]) fails Refusal.completes_nothing
}

test "sizes in different colors aren't a set" {
  market = market_of([
    shop(10, [1, 1, 0, 0, 0, 0, 0, 0], [5; 8]),
    shop(11, [0, 0, 3, 0, 0, 0, 3, 0], [0; 8]),
  ])

  expect purposes(market, [(1, [0, 0, 0, 0, 0, 0, 2, 0])]) fails Refusal.completes_nothing
  expect purposes(market, [(1, [0, 0, 2, 0, 0, 0, 0, 0])]) == [:complete_core_sizes]
}

test "a store with a parcel under way is limited in what else it can do" {
  for (store, activity) in [
    (0, transfer.Activity.sending),
    (0, :expecting),
    (2, :sending),
    (2, :expecting),
  ] {
    var market = three_shops()
    market.shops[store].activity = activity
    expect purposes(market, [(2, [0, 4, 0, 0])]) fails Refusal.store_is_busy
  }

  var market = three_shops()
  market.shops[1].activity = :sending
  expect purposes(market, [(1, [3, 0, 0, 0]), (2, [0, 4, 0, 0])]).size == 2
}

test "a donor gives once in a proposal" {
  expect purposes(three_shops(), [
    (1, [1, 0, 0, 0]),
    (2, [0, 3, 0, 0]),
    (1, [1, 0, 0, 0]),
  ]) fails Refusal.store_is_busy
}

test "a later transfer earns only on the demand that the earlier ones leave" {
  var market = three_shops()
  market.shops[2].slots[0].on_hand = 4
  accepted = accept(edit market, Proposal {
    receiver: 0,
    transfers: [
      Transfer { donor: 1, parcel: [3, 0, 0, 0] },
      Transfer { donor: 2, parcel: [3, 1, 0, 0] },
    ],
  })

  expect accepted.transfers.map(each => each.estimate.extra_margin_cents) == [9000, 9000]
}
