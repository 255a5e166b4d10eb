# Reviews

## 2027-01-07, at d9f957d
I found one small bug, and none in counts, stock, transfers or access.

### Bug: a trend sometimes rounds a half down
- **Input:** One store, and a new style. The store takes delivery of 20 S and sells 9, both 9 days ago.
  It sells 7 more yesterday. Then `GET /styles/:id/trend`.
- **Right answer:** The last week's `percent` is 63. The rate is 16 sales in 10 days and the pace is 1, so
  the week's usual sales are 11.2. Its 7 sales are exactly 62.5% of that, and NOTES.md says that a half
  is rounded up.
- **What it did:** `percent` is 62. Other histories gave 22 for 22.5, and 112 for 112.5. It's only ever
  been out by one, on an exact half.

### For the owner to decide
README.md or NOTES.md allows each of these, but they could hurt a user. I ran each, with stores like the
count ticket's. In 1 to 3, B's clearance of 8 S to A has been approved.
1. **A count can put a parcel's pieces at two stores, with no warning.** B counts its 8 S, the parcel is
   marked as sent, and then the count is entered. That finds 8 more at B. Or the parcel arrives, and A
   counts 8 S before receiving it, and ends with 16. Should a count warn of a parcel on the road?
2. **One missing piece stops a donor's whole count.** B counts 7 S and 1 L. It's 409 and neither line is
   recorded, though the ticket says that a count answers 200. B has to cancel all 8, or it can still send
   the parcel as 8. This is the open question in NOTES.md.
3. **A delivery that's entered by mistake lifts the bar.** B records 1 S and writes it off that day. The
   next plan sends the style to B, which has none of it.
4. **A donor can send its last piece of a core size.** B has 8 S and 20 L, and sending 7 S is approved. It
   then counts 7 S. The count and the sending both succeed, and B has 20 L and no S. The rules are only
   judged at approval. Should that count, or the sending, warn B?
5. **A sale that's recorded after a count is taken twice, or refused.** B sold 2 S yesterday, counts 6,
   and then records the sale, and is left with 4. If it sold all 8 and counts 0, the sale is 409, and
   those 8 stay written off and add nothing to demand. It has to count a false 8 to get the sale in.
6. **Pieces that weren't there count as available days.** A store sold 10 of its 12 S in ten days, and the
   other 2 are missing. Counting 0 after 51 more days leaves `weekly_demand` at 1.15, where it would be 7
   if they had gone by the tenth day. The ticket asks for this. A mistyped count of 1 that's corrected at
   once also adds a day, which took A's 7 to 6.36. So does a lost parcel that's received and written off.
7. **Canceling one parcel leaves another that completes nothing.** A lacks S and M, which come from two
   donors. One cancels, and the other still sends.
8. **A parcel can be stuck.** If it would take its receiver over 100,000, receiving is 409, and one that's
   been sent can't be canceled. No real store is likely to meet this.

### What I tried, and found right
- Counts with bad numbers, odd names, 200 of the longest names, strangers, other stores' staff, and reused
  keys. Dates from 2000 to 9999, and bad paging.
- 300 random seasons of 120 steps, against a model of my own in exact fractions. It covered backdated
  movements, 4,361 counts, forecasts, 892 approvals, margins, bars, parcels, demand and trends.
- A count racing a sale, an approval, a sending, a canceling and other counts, across two copies of the
  server. Killing the server during a count 20 times, and retrying with its key.
- With 1,000 stores and 200 items: 32 callers counting at once, plans among counts and tills, and 150 of
  a plan's approvals in random order. None was refused, though a count waited up to 6 s in that crowd.
  Plans of five differently stocked styles took 11 to 29 s, so README.md's 18 s isn't the worst.
- Writing straight to the database, which refused stock that differs from its movements and a transfer
  that skips a status or loses a line.

I didn't try an upgrade from an older build, or a request that runs over midnight.

## 2027-01-07, at 63a3cd0
This second review looked where the first didn't. I found one bug, which takes a chain near the limits.
The code hasn't changed, so the trend's bug and the eight cases above still stand.

### Bug: a donor with hundreds of parcels to send can't count the whole style
- **Input:** A style in 20 colors and 10 sizes, 4 of them core, priced as in the count ticket. One store
  took delivery of 5,000 of each item 29 days ago. 999 others took 2 of each that day, and sold them
  yesterday. Plan and approve, so that the first store has 999 parcels of 200 lines still to send. It then
  counts all 200 items: 4,990 of the first, and 5,000 of the rest.
- **Right answer:** 200, with a change of -10 and then zeros. The ticket says that a count answers 200,
  README.md says to include unsent parcels, and all of this is within the limits.
- **What it did:** 500, ten times out of ten, on an idle server: "this needs more CPU time than a
  request's limit of 250 ms: it may have been done, so check before you try again". Nothing was recorded.
  With 600 parcels it failed three times in four, and with 575 or fewer it worked. A count of just 50
  items works with all 999.

### For the owner to decide
README.md and NOTES.md don't rule these out, but they could hurt a user. I ran each, with stores like the
count ticket's. The numbers go on from those above.

9. **Approving a top-up can clear and bar its donor, with no warning.** B has 8 S and 2 L, and the proposal
   is `complete_core_sizes`, with 7 S. B sells 1 S and both L. Approval is 204, and the transfer is now a
   `clear_style`. So B, which sells L well, is offered none of C's 20 spare until it has a delivery. It
   goes the other way too: if 1 S is returned to B, its clearance of 8 S is approved as a top-up and leaves
   that piece behind. Should approval refuse a transfer whose purpose has changed?
10. **A slow plan can replace a newer one.** With 1,000 stores, start a plan. Three seconds later, move the
    season's end to tomorrow and plan again. That one answers at once, with no proposals. The first then
    saves 137, on the old date. Approval does check again, and refused the one that I tried.
11. **A sale can't be dated while its pieces were in a parcel.** A parcel reaches A on the 3rd, A sells 3 S
    from it, and marks it received on the 4th. The sale is 409 unless it's dated the 4th or later. And if B
    cancels a clearance after five days, its S counts as sold out for the four days between, and a sale
    dated on one of them, or before the approval, is 409. Should receiving take a `day`?
12. **A parcel can be sent after the season.** One that was approved with 30 days left is still on the
    packing list 35 days later, and sending it is 204. It can't earn back its shipping.
13. **A color that completes nothing is still sent.** A lacks S in blue and red, and sells its last red L
    after the plan. Approval sends the 7 red S too. NOTES.md says so.
14. **More stock can give a worse plan.** A has 1 L, and in 30 days sold 10 S, no M and 2 XL. B has 11 S and
    C has 2 M and 2 XL, and each of those has sold 20 of 40 L. The plan completes A's set from both, and
    gains $313 after shipping. If B also has 2 XL, that proposal is as good, but A gets nothing and the
    plan gains $184. README.md says that the planner is greedy.

### What I tried, and found right
- Upgrades from four older builds (82aa47b, 6c2b278, 9ff7e59 and 96fc320), after random trading. Each was
  done with the old build still trading while two new ones started, and again with the new one killed
  over and over as it started. Stock, demand, proposals, parcels, tokens and keys all carried over, and
  every item's spells matched its movements.
- A count, a sale, a delivery and an approval, each held up over midnight, on the simulated clock.
- 60 styles taken from delivery to receipt while the database's connections were cut at commits, and
  for three seconds altogether. With keys, every step was recorded once. `/healthz` stays 200 in an outage.
- A dump and a restore, and README.md's examples as they're written.
- 1,200 random chains of three stores, against trying every proposal. The plan was empty just when nothing
  paid, and each could be approved in reverse order.
- With 1,000 stores and 200 items: other shapes of style, the longest names, a movement in 2000 under a
  60-step curve, and 12 plans or 30 approvals at once among tills. None was refused. The 12 plans took up
  to 80 s, and a till waited up to 2 s among the approvals.
- A movement of 6,000 lines, about 790 days of daily sales of 200 items, the largest prices and stock
  together, bad `PATCH` bodies and filters, and names such as `NULL`, `a,b` and `{x}` through a transfer.

I didn't try a `stet release` build, a Postgres other than 15, or two servers whose clocks differ.
