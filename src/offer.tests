import ./shops { market_of, shop }

fn parcel_for(take donor: Shop, receiver: Shop, aim: Aim = :whole_sets) -> Parcel? {
  best(market_of([donor]), 0, receiver.slots, aim)?.parcel
}

test "a donor sends what the receiver would sell and it wouldn't" {
  donor = shop(1, [9, 9, 9, 9], [6, 2, 2, 2])
  expect parcel_for(donor, shop(2, [0, 1, 5, 0], [5, 3, 2, 1])) == [3, 2, 0, 1]
}

test "a missing core size is sent even if the receiver isn't expected to sell it" {
  donor = shop(1, [9, 9, 9, 0], [2, 2, 2, 0])
  expect parcel_for(donor, shop(2, [0, 0, 1, 0], [4, 0, 1, 0])) == [4, 1, 0, 0]
}

test "a donor that sells nothing is cleared, if its last pieces would sell elsewhere" {
  donor = shop(1, [3, 0, 0, 1], [0, 0, 0, 0])
  expect parcel_for(donor, shop(2, [0, 1, 1, 0], [3, 1, 1, 0])) == [3, 0, 0, 1]
  expect parcel_for(donor, shop(2, [0, 1, 1, 0], [2, 1, 1, 0])) == [2, 0, 0, 0]
}

test "part of a set is offered only if other donors may bring the rest" {
  (donor, receiver) = (shop(1, [4, 0, 9, 0], [1, 0, 9, 0]), shop(2, [0, 0, 1, 0], [3, 3, 1, 0]))
  expect parcel_for(donor, receiver) is none
  expect parcel_for(donor, receiver, :any_gap([false])) is none
  expect parcel_for(donor, receiver, :any_gap([true])) == [3, 0, 0, 0]
}

test "nothing is offered when the parcel costs more than it earns" {
  var donor = shop(1, [3, 0, 0, 0], [0, 0, 0, 0])
  donor.parcel_cents = 2950
  expect parcel_for(donor, shop(2, [0, 1, 1, 0], [1, 1, 1, 0])) is none
}
