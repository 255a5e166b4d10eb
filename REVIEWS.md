# Reviews

## 2027-01-07, at d9f957d
I found one small bug, and none in counts, stock, transfers or access.

### Bug: a trend sometimes rounds a half down
- **Input:** One store, and a new style. The store takes delivery of 20 S and sells 9, both 9 days ago.
  It sells 7 more yesterday. Then `GET /styles/:id/trend`.
- **Right answer:** The last week's `percent` is 63. The rate is 16 sales in 10 days and the pace is 1, so
  the week's usual sales are 11.2. Its 7 sales are exactly 62.5% of that, and NOTES.md says that a half
  is rounded up.
- **What it did:** `percent` is 62. Other histories gave 22 for 22.5, and 112 for 112.5. It's only ever
  been out by one, on an exact half.

### For the owner to decide
README.md or NOTES.md allows each of these, but they could hurt a user. I ran each, with stores like the
count ticket's. In 1 to 3, B's clearance of 8 S to A has been approved.
1. **A count can put a parcel's pieces at two stores, with no warning.** B counts its 8 S, the parcel is
   marked as sent, and then the count is entered. That finds 8 more at B. Or the parcel arrives, and A
   counts 8 S before receiving it, and ends with 16. Should a count warn of a parcel on the road?
2. **One missing piece stops a donor's whole count.** B counts 7 S and 1 L. It's 409 and neither line is
   recorded, though the ticket says that a count answers 200. B has to cancel all 8, or it can still send
   the parcel as 8. This is the open question in NOTES.md.
3. **A delivery that's entered by mistake lifts the bar.** B records 1 S and writes it off that day. The
   next plan sends the style to B, which has none of it.
4. **A donor can send its last piece of a core size.** B has 8 S and 20 L, and sending 7 S is approved. It
   then counts 7 S. The count and the sending both succeed, and B has 20 L and no S. The rules are only
   judged at approval. Should that count, or the sending, warn B?
5. **A sale that's recorded after a count is taken twice, or refused.** B sold 2 S yesterday, counts 6,
   and then records the sale, and is left with 4. If it sold all 8 and counts 0, the sale is 409, and
   those 8 stay written off and add nothing to demand. It has to count a false 8 to get the sale in.
6. **Pieces that weren't there count as available days.** A store sold 10 of its 12 S in ten days, and the
   other 2 are missing. Counting 0 after 51 more days leaves `weekly_demand` at 1.15, where it would be 7
   if they had gone by the tenth day. The ticket asks for this. A mistyped count of 1 that's corrected at
   once also adds a day, which took A's 7 to 6.36. So does a lost parcel that's received and written off.
7. **Canceling one parcel leaves another that completes nothing.** A lacks S and M, which come from two
   donors. One cancels, and the other still sends.
8. **A parcel can be stuck.** If it would take its receiver over 100,000, receiving is 409, and one that's
   been sent can't be canceled. No real store is likely to meet this.

### What I tried, and found right
- Counts with bad numbers, odd names, 200 of the longest names, strangers, other stores' staff, and reused
  keys. Dates from 2000 to 9999, and bad paging.
- 300 random seasons of 120 steps, against a model of my own in exact fractions. It covered backdated
  movements, 4,361 counts, forecasts, 892 approvals, margins, bars, parcels, demand and trends.
- A count racing a sale, an approval, a sending, a canceling and other counts, across two copies of the
  server. Killing the server during a count 20 times, and retrying with its key.
- With 1,000 stores and 200 items: 32 callers counting at once, plans among counts and tills, and 150 of
  a plan's approvals in random order. None was refused, though a count waited up to 6 s in that crowd.
  Plans of five differently stocked styles took 11 to 29 s, so README.md's 18 s isn't the worst.
- Writing straight to the database, which refused stock that differs from its movements and a transfer
  that skips a status or loses a line.

I didn't try an upgrade from an older build, or a request that runs over midnight.
