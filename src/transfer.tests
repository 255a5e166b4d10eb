import ./shops { shop }

fn estimate_of(
  take donor: Shop,
  take receiver: Shop,
  parcel: [Pieces],
  margin: Cents = 3000,
) -> Estimate {
  send(edit donor, edit receiver, parcel, margin)
}

fn empty_shop(demand: [Int]) -> Shop { shop(2, [0, 0, 0, 0], demand) }

test "a donor can't send its last piece of a core size, unless it sends everything" {
  (donor, receiver) = (shop(1, [3, 2, 0, 1], [0, 0, 0, 0]), empty_shop([9, 9, 9, 9]))
  expect estimate_of(donor, receiver, [2, 1, 0, 1]).shipping_cents == 1000
  expect estimate_of(donor, receiver, [3, 2, 0, 1]).shipping_cents == 1100
  expect estimate_of(donor, receiver, [3, 1, 0, 1]) fails :breaks_core_sizes
  expect estimate_of(donor, receiver, [3, 2, 0, 0]) fails :breaks_core_sizes
  expect estimate_of(donor, receiver, [1, 1, 1, 0]) fails :not_in_stock
}

test "the margin is on the sales that the receiver gains, less those that the donor loses" {
  donor = shop(1, [6, 0, 0, 0], [2, 0, 0, 0])
  expect estimate_of(donor, empty_shop([4, 0, 0, 0]), [5, 0, 0, 0])
    == Estimate { extra_margin_cents: (4 - 1) * 3000, shipping_cents: 800 + 5 * 50 }
}

test "a parcel can't meet the demand that comes before it arrives" {
  var receiver = empty_shop([4, 0, 0, 0])
  receiver.slots[0].late_demand = 1500
  donor = shop(1, [6, 0, 0, 0], [0, 0, 0, 0])
  expect estimate_of(donor, receiver, [4, 0, 0, 0]).extra_margin_cents == 4500
}

test "a transfer that only breaks even is refused, as is an empty one" {
  (donor, receiver) = (shop(1, [2, 0, 0, 0], [0, 0, 0, 0]), empty_shop([1, 0, 0, 0]))
  expect estimate_of(donor, receiver, [1, 0, 0, 0], 850) fails :does_not_pay
  expect estimate_of(donor, receiver, [1, 0, 0, 0], 851).extra_margin_cents == 851
  expect estimate_of(donor, receiver, [0, 0, 0, 0]) fails :does_not_pay
}

test "two parcels can't both count on the same sales" {
  var donor = shop(1, [9, 0, 0, 0], [0, 0, 0, 0]), receiver = empty_shop([2, 0, 0, 0])
  _ = send(edit donor, edit receiver, [2, 0, 0, 0], 3000)
  expect donor.slots[0].on_hand == 7 and receiver.slots[0].arriving == 2
  expect send(edit donor, edit receiver, [2, 0, 0, 0], 3000) fails :does_not_pay
}
