// Searches for proposals. The search is greedy, so the plan may not be the best there is, but all
// that it finds goes through `proposal.accept`.
import ./offer { Aim, Offer }
import ./proposal { Accepted, Market, Proposal, Transfer }
import ./transfer { Slot }

// A proposal is approved as a whole, and the more donors it has, the sooner a sale outdates it.
const max_donors = 10

// How many times to try for sets that take several donors, with fewer colors each time.
const max_tries = 3

// `refused` has the id of each store for which the search found a proposal that the rules don't
// allow. That's a bug in the search, and the caller has to report it.
pub data Plan { proposals: List<Accepted> = [], refused: List<Int> = [] }

// A store receives in at most one proposal, and then gives in none. So any of them can be approved
// without the others.
pub fn plan(take market: Market) -> Plan { plan_by(market, best_offers) }

fn plan_by(take market: Market, search: fn(Market, Size) -> List<Offer>) -> Plan {
  // The stores with the most to gain choose first.
  var order = List.filled_by(market.shops.size, at => (gain(search(market, at)), at))
  order.retain(((most, _)) => most > 0)
  order.sort_by(((most, _)) => -most)

  var made = Plan {}
  for (_, receiver) in order {
    offers = search(market, receiver)
    if offers.is_empty() { continue }
    transfers = offers.map(each => Transfer { donor: each.donor, parcel: each.parcel })

    // A refusal leaves the market as it was, so the other stores' proposals are still sound.
    accepted = proposal.accept(edit market, Proposal { receiver, transfers }) catch _ {
      made.refused.push(market.shops[receiver].store_id)
      continue
    }

    made.proposals.push(accepted)
  }

  made
}

fn gain(offers: [Offer]) -> Int { offers.sum(each => each.gain) }

fn best_offers(market: Market, receiver: Size) -> List<Offer> {
  shop = market.shops[receiver]
  if not shop.can_receive or shop.activity is not :idle { return [] }
  if shop.slots.all(slot => slot.unmet_demand() == 0) { return [] }

  (singly, _) = gather(market, receiver, :whole_sets)
  jointly = joint_offers(market, receiver)
  if gain(jointly) > gain(singly) { jointly } else { singly }
}

// Lets donors each fill part of a set. If a set is left unfinished, it tries again without that
// color.
fn joint_offers(market: Market, receiver: Size) -> List<Offer> {
  size_count = market.size_count
  var colors = List.filled(market.shops[receiver].slots.size / size_count, true)
  for _ in 0..max_tries {
    (offers, slots) = gather(market, receiver, :any_gap(copy colors))
    var is_finished = true
    for color in 0..colors.size {
      (first, end) = (color * size_count, (color + 1) * size_count)
      is_begun = offers.any(each => not each.clears and each.parcel[first..end].any(n => n > 0))
      if is_begun and slots[first..end].any(slot => slot.is_gap()) {
        colors[color] = false
        is_finished = false
      }
    }

    if is_finished { return offers }
  }

  []
}

// Takes offers, the best first, and returns them with what the receiver would then have.
fn gather(market: Market, receiver: Size, aim: Aim) -> (List<Offer>, List<Slot>) {
  var slots = copy market.shops[receiver].slots, ranked = List<(Int, Size)>()
  for donor in 0..market.shops.size {
    if donor != receiver and offer.best(market, donor, slots, aim) is some(found) {
      ranked.push((found.gain, donor))
    }
  }

  ranked.sort_by(((most, _)) => -most)

  var offers = List<Offer>()
  for (_, donor) in ranked {
    // It's worked out again, since the earlier offers have met some of the demand.
    found = offer.best(market, donor, slots, aim) else continue
    for item, count in found.parcel { slots[item].arriving += count }
    offers.push(found)
    if offers.size == max_donors { break }
  }

  (offers, slots)
}
