# Notes

## Open questions about the spec
- **What does "fewer shops hold a full range" ask for?** It's read as gathering the stock into fewer
  shops, each with a full range. It isn't read as lowering the number of full ranges.
- **Is a set of core sizes in one color?** It's taken to be: a red small and a blue large aren't a
  set. So a donor keeps each core size in each color that it had it in, and giving up a style means
  giving up all of its colors.
- **What is margin on goods that are already paid for?** It's taken to be the price less what a
  piece fetches if it's left over. No extra sales are assumed from a set being complete, since the
  spec gives no figure for that.
- **May staff learn anything of other stores' sales?** A size with under 7 days of history borrows the
  chain's rate, so its `weekly_demand` moves with them, and in a chain of two it gives away the other
  store's rate. That's taken to be acceptable under rule 7.
- **Does a store that gives up a style give it up for the season?** It's taken not to: once its parcel
  is sent, the next plan may send it the style again. In random chains of six stores, that happened to
  48 of 101 cleared stores, with no sale in between. The alternative is to bar it until a delivery.
- **Does one piece make a store a stockist?** Any movement does, even one return, or a wrong delivery
  that's written off. The store then borrows the chain's demand, and one was offered 20 pieces on it.
  The alternative is to ask for a week's history or a sale first.
- **Must a transfer still complete everything that it was planned to?** At approval one color is
  enough, so a color whose set has broken since is sent too. And if one donor cancels, the others'
  parcels still go, though they may complete nothing. The alternative is to refuse or cancel them,
  which would outdate large proposals much sooner.
- **May staff work out a margin?** They're never shown one, but they see a style's price and leftover
  value, their own demand and their parcels, which is enough to estimate it. Rule 8 is taken to allow that.
- **Should a parcel be refused if its receiver has no room?** It isn't, so it can be stuck on its way
  (the last rule below). That takes 100,000 of one color and size in one store.

## Rules that must always hold
1. A donor store keeps every core size that it had, or gives up the style entirely.
2. A transfer never loses or invents a piece: the total of each size and color stays the same.
3. No transfer is proposed or approved unless its estimated extra margin exceeds its shipping cost.
4. Every transfer helps to complete a set of core sizes, or clears the style out of a store.
5. A day on which a size was sold out never counts against its demand.
6. No store's stock is ever below zero, and nothing is recorded twice by a retry with the same key
   within a day.
7. Nothing moves until a merchandiser approves it, and staff see and change only their own store.
8. Store staff never see a transfer's margin.
9. An account has at most one token that works, which is its newest.
10. Looking at stock doesn't hold up the tills, and busy tills don't keep a plan from being saved.

## Other rules
- Days are dates in UTC, from 2000 on. A movement may be recorded for an earlier day, but not a later.
- A size is available on a day if the store began the day with some, or any came in.
- Demand is sales less returns, and never below zero, over all the days that the size was available.
- A size with under 7 such days has the rest filled in from the chain's rate for it, at that store's
  pace. A store that has never had a style is never sent it.
- Demand is taken to hold steady from tomorrow to the season's last day. A parcel meets only the part
  that comes after its days in transit.
- A return needn't match a sale at that store. A mistake is put right by an opposite movement, and a
  piece that's missing from a parcel is received and then written off. Give the correction the
  mistake's own day, or the days between count as available.
- A plan asks a donor that keeps the style only for colors that the proposal completes: the missing
  core sizes, and any others of that color that pay.
- A proposal has one receiver and at most 10 donors, each with one transfer. It's approved or rejected
  as a whole. Each of its transfers has to pay by itself, on the demand that the earlier ones leave.
- A plan's proposals can be approved in any order. One that's rejected may be proposed again.
- If the search finds a proposal that breaks a rule, the plan leaves that one out, and the log has a
  line that begins "bug:".
- The rules are judged at approval, when the pieces leave the donor's stock. They join the receiver's
  when it receives them. To sell one before it's sent, the donor cancels the transfer, which leaves
  the proposal's other transfers standing. If that's on a later day than the approval, a sale that
  needs those pieces can't be dated before it.
- A store that's expecting a parcel of a style takes part in no new transfer of it. One that has a
  parcel still to send can't receive the style or give it up.
- A store holds at most 100,000 of one color and size, and a price or a cost is at most $1,000,000.
  A parcel that would take it over that many can't be received or canceled until there's room.
