# Notes

## Open questions about the spec
None.

## Rules that must always hold
1. A donor store keeps every core size that it had, or gives up the style entirely.
2. A transfer never loses or invents a piece: the total of each size and color stays the same, even
   when two writers race.
3. No transfer is proposed or approved unless its estimated extra margin exceeds its shipping cost.
4. Every transfer helps to complete a set of core sizes, or clears the style out of a store.
5. A day on which a size was sold out never counts against its demand, whatever its percent.
6. No store's stock is ever below zero, and nothing is recorded twice by a retry with the same key
   within a day.
7. Nothing moves until a merchandiser approves it, and staff see and change only their own store.
8. Store staff never see a transfer's margin.
9. An account has at most one token that works, which is its newest.
10. Looking at stock doesn't hold up the tills, and busy tills don't keep a plan from being saved.
    Reading a trend, or reading or setting a forecast, neither holds them up nor fails because of them.
11. No transfer is proposed or approved to a store that has given up the style and not been restocked,
    or that has no net sale of any color and size of it.
12. Demand depends only on the movements and the forecast as they now stand, whichever was recorded
    first, and whatever forecasts came before.
13. With `enough_days` at 7 and every day at 100, every answer is as it is with no forecast set.
14. A forecast never changes the trend, and setting one changes no proposal or parcel.
15. A count is recorded whole or not at all, and changes no proposal or parcel.
16. A count never changes what a store has sold, or the earlier days on which a size was available.
17. The same count again, with nothing moved in between, records nothing.
18. Only a count records a `found`.
19. A count never finds extra pieces of a color and size that's on its way to that store, or on the road
    from it.
20. An approved transfer has the purpose that it was proposed with.
21. A plan never replaces one that began after it.

## Other rules
- Stock is gathered into fewer shops, each with a full range. The aim isn't fewer full ranges.
- A set of core sizes is in one color. So a donor keeps each core size in each color that it had it in,
  and giving up a style means giving up all of its colors.
- Margin is the price less what a piece fetches if it's left over. A complete set adds no sales of its own.
- Staff may see a `weekly_demand` that borrows the chain's rate, though in a chain of two it gives away
  the other store's. They may also work out a margin from what they see. Rules 7 and 8 allow both.
- Days are dates in UTC, from 2000 on. A movement may be recorded for an earlier day, but not a later.
- A size is available on a day if the store began the day with some, or any came in.
- A forecast has `enough_days`, from 1 to 365, and a curve of at most 60 steps, with rising dates and
  percents from 0 to 1000. A style starts with 7 and no steps. A step holds until the next, or for good,
  and days before the first are at 100. A day at 200 is two ordinary days, and one at 50 is half of one.
- A size's rate is its sales less returns, in full and never below zero, over all the ordinary days that
  it was available. The chain's rate and a store's pace count ordinary days too.
- A size with under `enough_days` such days has the rest filled in from the chain's rate for it, at that
  store's pace. A chain rate over no ordinary days is zero. A store that never had the style has no
  demand for it, but one that had it only on days at 0 has had it.
- Demand is that rate times the ordinary days from tomorrow to the season's last day. A parcel meets only
  the part that comes after its calendar days in transit. Approval goes by the forecast as it then stands.
- `weekly_demand` is for the seven days from tomorrow, even past the season's end. `days_available` is in
  calendar days.
- A trend has the 26 weeks that end yesterday. A week's usual sales are its available days times the
  chain's rate and the store's pace, over every store and item, all as with no curve. That rate and pace
  come from all history, including today's. Its `percent` is its net sales over those, with a half
  rounded up. A figure within a thousandth of a half may be taken as one. It's never below zero, and null
  if the usual sales are zero.
- A return needn't match a sale at that store. A mistake is put right by an opposite movement, and a
  piece that's missing from a parcel is received and then written off. Give the correction the
  mistake's own day, or the days between count as available.
- A count's `change` is what was counted, less the store's stock and its approved parcels that aren't yet
  sent. Missing pieces are a `write_off` and extra ones a `found`, dated today. A change of 0 records
  nothing, so counting 0 doesn't mean that a store has had the style.
- A count with fewer of an item than those parcels hold is 409 `not_enough_stock`.
- A parcel that's been sent is in neither store's count until it's received. A count takes the records
  as complete, so a sale, delivery or receipt that's recorded after it moves the stock again.
- A count that would break rule 19 is 409 `parcel_under_way`, unless it's `not_enough_stock`. A parcel
  is on its way from its approval, and on the road once it's marked as sent, until it's received. The
  error names the first such line, and the earliest transfer that has its color and size.
- A store has given up a style if it's the donor of a `clear_style` transfer that was approved and
  isn't canceled. It's restocked by a delivery of the style that's recorded after the approval, and
  dated that day or later. A return, a sale, a write-off, a `found` or another parcel's canceling
  doesn't restock it.
- Clearances from before that rule count too, unless the store has since received a parcel of the style,
  even one that was still on its way at the upgrade.
- A store can receive a style only while its `net_sold` is above zero for at least one color and size.
- A store that rule 11 bars can still be a donor, and takes in the parcels that were already approved.
  Approving a proposal to it is 409 `cannot_receive`, ahead of the other reasons for being outdated.
- A plan goes by the figures as they were when it began, and leaves the pieces that a barred store
  would have had free for others. If a store is barred after that, approval refuses its proposal.
- A plan saves nothing, and is 409 `newer_plan`, if one of the same style that began later has been
  saved, even with no proposals. A plan begins when it starts to read its figures. If two overlap, the
  database's clock says which began later.
- A plan asks a donor that keeps the style only for colors that the proposal completes: the missing
  core sizes, and any others of that color that pay.
- A plan needn't clear a donor whose last pieces add no margin.
- A proposal has one receiver and at most 10 donors, each with one transfer. It's approved or rejected
  as a whole. Each of its transfers has to pay by itself, on the demand that the earlier ones leave.
- Approval works out margins and shipping afresh. If any transfer's purpose would change, it's 409
  `purpose_changed`, after every other refusal, and the proposal stays as it was.
- A plan's proposals can be approved in any order. One that's rejected may be proposed again.
- If the search finds a proposal that breaks a rule, the plan leaves that one out, and the log has a
  line that begins "bug:".
- The rules are judged at approval, when the pieces leave the donor's stock. They join the receiver's
  when it receives them. To sell one before it's sent, the donor cancels the transfer, which leaves
  the proposal's other transfers standing. If that's on a later day than the approval, a sale that
  needs those pieces can't be dated before it.
- One completed color is enough at approval, so a color whose set has broken since the plan is sent
  too. The parcels that a canceled one leaves standing still go, though they may complete nothing.
- A store that's expecting a parcel of a style takes part in no new transfer of it. One that has a
  parcel still to send can't receive the style or give it up.
- A store holds at most 100,000 of one color and size, and a price or a cost is at most $1,000,000.
  A parcel that would take it over that many can't be received or canceled until there's room.
  A receiver's room isn't checked at approval.
