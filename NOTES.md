# Notes

## Open questions about the spec
None.

## Rules that must always hold
1. A donor keeps every core size that it had, in each color that it had it in, or gives up the style in
   all of its colors.
2. A transfer never loses or invents a piece: the total of each size and color stays the same, even
   when two writers race.
3. No transfer is proposed or approved unless its estimated extra margin exceeds its shipping cost.
4. Every transfer helps to complete a set of core sizes in one color, or clears the style out of a
   store. It's only approved with the purpose that it was proposed with.
5. No transfer is proposed or approved to a barred store. A store is barred from a style in two cases:
   - Its `net_sold` isn't above zero for any color and size.
   - It's the donor of a `clear_style` transfer that was approved and isn't canceled, and it hasn't been
     restocked. A delivery restocks it if that's recorded after the approval, and dated that day or
     later. So does receiving a parcel, which only an older build could have approved. Nothing else does.
6. Nothing moves until a merchandiser approves it.
7. A plan never replaces one that began after it, even one with no proposals. A plan begins when it
   starts to read its figures.
8. No store's stock is ever below zero.
9. Nothing is recorded twice by a retry with the same key within a day.
10. A count is recorded whole or not at all, and the same count again records nothing if nothing has
    moved. It changes no proposal or parcel, nothing that a store has sold, and no earlier day on which
    a size was available.
11. Only a count records a `found`, and never of a color and size that's in a parcel which the store is
    expecting, or which it has sent and isn't yet received.
12. A day on which a size was sold out never counts against its demand, whatever its percent.
13. Demand depends only on the movements and the forecast as they now stand, whichever was recorded
    first. Having no forecast is the same as having `enough_days` at 7 and every day at 100.
14. A forecast never changes the trend, and setting one changes no proposal or parcel.
15. Staff see and change only their own store, and never see a transfer's margin.
16. An account has at most one token that works, which is its newest.
17. Looking at stock doesn't hold up the tills, and busy tills don't keep a plan from being saved.
    Reading a trend, or reading or setting a forecast, neither holds them up nor fails because of them.

## Other rules
### Stock and counts
- Days are dates in UTC, from 2000 on. A movement may be recorded for an earlier day, but not a later.
- A return needn't match a sale at that store.
- A mistake is put right by an opposite movement. Give that the mistake's own day, or the days between
  count as available. A piece that's missing from a parcel is received and then written off.
- A store holds at most 100,000 of one color and size. A parcel that would take it over that many can
  be approved, but can't be received or canceled until there's room.
- A count's `change` is what was counted, less the store's stock and its parcels that are still to send.
  It's dated today. A change of 0 records nothing, so counting 0 doesn't mean that a store has had the
  style.
- If a count could be refused for either reason, `not_enough_stock` comes ahead of `parcel_under_way`.
  The latter names the first line at fault, and the earliest transfer that has its color and size.

### Demand and trends
- A size is available on a day if the store began the day with some, or any came in. `days_available`
  is in calendar days, and the rest of the estimate is in ordinary days.
- A size's rate is its sales less returns, in full and never below zero, over all the ordinary days that
  it was available.
- A size with under `enough_days` such days has the rest filled in from the chain's rate for it, at that
  store's pace. A chain rate over no ordinary days is zero. A store that never had the style has no
  demand for it, but one that had it only on days at 0 has had it.
- Demand is that rate times the ordinary days from tomorrow to the season's last day. A parcel meets only
  the part that comes after its calendar days in transit.
- `weekly_demand` is for the seven days from tomorrow, even past the season's end.
- Staff may see a `weekly_demand` that borrows the chain's rate, though in a chain of two it gives away
  the other store's. They may also work out a margin from what they see. Rule 15 allows both.
- A week's usual sales in a trend are its available days times the chain's rate and the store's pace,
  over every store and item, all as with no curve. That rate and pace come from all history, including
  today's.
- A week's `percent` is its net sales over its usual sales, with a half rounded up. A figure within a
  thousandth of a half may be taken as one. It's never below zero, and null if the usual sales are zero.

### Plans
- Stock is gathered into fewer shops, each with a full range. The aim isn't fewer full ranges.
- Margin is the price less what a piece fetches if it's left over. A complete set adds no sales of its own.
- A price or a cost is at most $1,000,000.
- A plan goes by the figures as they were when it began. The pieces that a barred store would have had
  are free for others, and that store can still be a donor.
- A plan asks a donor that keeps the style only for colors that the proposal completes: the missing
  core sizes, and any others of that color that pay.
- A plan needn't clear a donor whose last pieces add no margin.
- A proposal has at most 10 donors, each with one transfer. Each transfer has to pay by itself, on the
  demand that the earlier ones leave.
- A store that's expecting a parcel of a style takes part in no new transfer of it. One that has a
  parcel still to send can't receive the style or give it up.
- If the search finds a proposal that breaks a rule, the plan leaves that one out, and the log has a
  line that begins "bug:".

### Approval and parcels
- A proposal is approved or rejected as a whole. A plan's proposals can be approved in any order, and
  one that's rejected may be proposed again.
- Approval works out margins and shipping afresh, and a refusal leaves the proposal as it was. Of the
  reasons why a proposal is outdated, `cannot_receive` comes first and `purpose_changed` last.
- One completed color is enough at approval, so a color whose set has broken since the plan is sent too.
- A parcel's pieces leave the donor's stock at approval, and join the receiver's when it receives them.
  Once it's approved, it can be sent and received even if the season has ended or its receiver is barred.
- To sell a piece before it's sent, the donor cancels the transfer. If that's on a later day than the
  approval, a sale that needs those pieces can't be dated before it. The proposal's other parcels still
  go, though they may complete nothing.
