// Helpers for tests of the rules and the planner.
import ./proposal { Market }
import ./transfer { Shop, Slot, per_piece }

// The style has four sizes in each color, and the first three are core. Demand is in whole pieces,
// a parcel arrives at once, and it costs $8 and 50 cents a piece.
pub fn shop(store_id: Int, on_hand: [Int], demand: [Int]) -> Shop {
  slots = List.filled_by(on_hand.size, item => Slot {
    is_core: item % 4 < 3,
    on_hand: on_hand[item],
    demand: demand[item] * per_piece,
    late_demand: demand[item] * per_piece,
  })

  Shop { store_id, parcel_cents: 800, piece_cents: 50, slots, can_receive: true }
}

// A piece earns $30 more if it's sold than if it's left.
pub fn market_of(take shops: List<Shop>) -> Market {
  Market { piece_margin: 3000, size_count: 4, shops }
}
