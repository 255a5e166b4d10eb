# Mend the Size Runs

An HTTP service, on Postgres, that gathers leftover clothing into stores that can sell it. Staff
record deliveries, sales, returns and counts. The service estimates each store's demand by size, and
proposes transfers that complete a set of core sizes or clear a style out of a store. A merchandiser
approves them, and each store gets a packing list. A store is barred from receiving a style if it has
no net sale of it, or was cleared of it and has had no delivery since. A merchandiser can also see a
style's trend, and give it a forecast for the estimate to follow. NOTES.md has the finer rules.

## Running it
Postgres 14 or later has to be installed. This starts a development database beside the server:

    stet build
    export ADMIN_TOKEN=a-long-secret-of-your-own
    sh kit/bin/with-database tmp/main

In production, build it with `stet release`, and set DATABASE_URL, ADMIN_TOKEN and HOSTS (the names
that it answers to). It listens on HOST and PORT, or 127.0.0.1:8080, and creates its own tables.
Another role that writes transfers needs to read and write `transfer_turn` and `lines_added` too.

On a database from before forecasts, the first start works out which days each item was available.
That took about half a minute for a style at the limits, and the older build can serve meanwhile.
It ignores forecasts, so stop it before you set one.

A build from before counts can't list movements that include a `found`, so stop it before stores count.

Plans that overlap are put in order by the database's clock, so don't set that back while one is running.
A build from before `newer_plan` pays no heed to that order, so stop it before you rely on it.

## An example
York has only small shirts, which don't sell there. Leeds has sold out of them. In another shell with
the same ADMIN_TOKEN, and with GNU date:

```sh
api() { curl -s "127.0.0.1:8080$1" -H "Authorization: Bearer $ADMIN_TOKEN" ${2+--json "$2"}; echo; }
day() { date -u -d "$1 days" +%F; }

api /stores '{"name":"Leeds","parcel_cents":800,"piece_cents":50,"transit_days":2}'
api /stores '{"name":"York","parcel_cents":800,"piece_cents":50,"transit_days":2}'
api /styles '{"name":"Oxford shirt","colors":["blue"],"sizes":["S","L","XL"],"core_sizes":["S","L"],
  "price_cents":4000,"leftover_cents":1000,"season_ends":"'$(day 30)'"}'

api /stores/1/styles/1/movements '{"kind":"delivery","day":"'$(day -28)'","lines":[
  {"color":"blue","size":"S","quantity":5},{"color":"blue","size":"L","quantity":9}]}'
api /stores/1/styles/1/movements '{"kind":"sale","day":"'$(day -19)'","lines":[
  {"color":"blue","size":"S","quantity":5},{"color":"blue","size":"L","quantity":4}]}'
api /stores/2/styles/1/movements '{"kind":"delivery","day":"'$(day -28)'","lines":[
  {"color":"blue","size":"S","quantity":8}]}'

api /styles/1/plan ''           # {"proposal_ids":[1]}
api /proposals/1                # all 8 go to Leeds: $240 more margin, for $12 of shipping
api /proposals/1/approve ''
api /stores/2/packing-list
api /stores/2/transfers/1/send ''
api /stores/1/transfers/1/receive ''
api /stores/1/styles/1          # Leeds has 8 small and 5 large
```

## Counting the stock
Leeds counts its shirts. Two small ones are missing, and an extra large has turned up:

```sh
api /stores/1/styles/1/count '{"lines":[{"color":"blue","size":"S","counted":6},
  {"color":"blue","size":"L","counted":5},{"color":"blue","size":"XL","counted":1}]}'
# {"lines":[{"color":"blue","size":"S","counted":6,"change":-2},
#   {"color":"blue","size":"L","counted":5,"change":0},{"color":"blue","size":"XL","counted":1,"change":1}]}
api /stores/1/styles/1/movements   # ends with a write_off of 2 small, and a found extra large
```

A color and size that's left out stays as it is. Count every piece in the building:
- Include what's on the packing list and not yet sent. If you count fewer than those, it's 409
  `not_enough_stock` and nothing is recorded. Cancel that transfer, and send the count again.
- First record any sale, delivery or parcel that has come or gone, or it will move the stock twice.

The records can't tell where a parcel really is. So a count is 409 `parcel_under_way`, and nothing is
recorded, if a line would find extra pieces of a color and size that's in a parcel which the store is
expecting, sent or not, or which it has sent and isn't yet received. The error names the line and the
transfer. Receive the parcel, count again, or leave the line out. This has limits:
- A real find of that color and size has to wait for the parcel.
- A count can still be wrong if the parcel only makes up for missing pieces, since it then finds nothing.
- It can also be wrong if the parcel is received before the donor's count is entered.

## From the trend to a forecast
With no forecast, a size is taken to sell as fast until the season ends as it has so far. If sales are
fading, that promises too much. Start with the trend:

```sh
api /styles/1/trend
```

It has the last 26 weeks. Each `percent` compares the week's sales with what the stock on the shelves
would usually have sold, so a week isn't marked down for sizes that were sold out. Say that it ends:

| `from` | `net_sold` | `percent` |
|-|-:|-:|
| 35 days ago | 0 | null |
| 28 days ago | 410 | 130 |
| 21 days ago | 300 | 104 |
| 14 days ago | 205 | 83 |
| 7 days ago | 140 | 66 |

1. Copy each week's `from` and `percent` as a step of the curve. Do copy the past, since that's what
   discounts a size that sold out in a busy week. Leave out the null weeks, and use 1000 for any above
   that. Days before the first step are at 100.
2. Add steps for how you expect the rest to go. Here each week is a fifth down on the last. The last
   step holds for good, and there can be 60.
3. Choose `enough_days`, from 1 to 365. A size with fewer ordinary days than that at a store has the
   rest filled in from the chain, where a day at 200 is two ordinary days. It starts at 7. Raise it if
   stores sell only a few of each size, so that a few quick sales count for less.

```sh
step() { echo '{"from":"'$(day $1)'","percent":'$2'}'; }
api /styles/1/forecast '{"enough_days":120,"curve":['"
  $(step -28 130), $(step -21 104), $(step -14 83), $(step -7 66),
  $(step 0 53), $(step 7 42), $(step 14 34), $(step 21 27)"']}'
api /stores/1/styles/1          # weekly_demand follows it at once
api /styles/1/plan ''           # open proposals keep their old figures, so plan again
```

Approval always goes by the latest forecast. A forecast never changes the trend, so come back each
week and put the real figure in place of your guess.

## Routes
Send a token as `Authorization: Bearer …`. ADMIN_TOKEN is the first merchandiser's. Send a write with
an `Idempotency-Key` header to make it safe to retry for a day. A list takes `limit` and `after`, and
returns `items` and `next`. A failure has an `error`, and a conflict has a `code`. Money is in cents.

| For a merchandiser | |
|-|-|
| `POST /accounts`, `GET /accounts` | `name` and `role`: `merchandiser`, or `store_staff` with a `store_id` |
| `POST /accounts/:id/token` | Returns a new token, and ends the last. For the first merchandiser it's 409: change ADMIN_TOKEN and restart |
| `POST /stores`, `GET /stores`, `PATCH /stores/:id` | `parcel_cents` and `piece_cents` are what it costs to send from the store. `transit_days` is how long a parcel takes to reach it |
| `POST /styles`, `PATCH /styles/:id` | `price_cents`, `leftover_cents` (what an unsold piece fetches) and `season_ends` can be changed |
| `POST`, `GET /styles/:id/forecast` | `enough_days`, and a `curve` of steps with rising `from` dates and a whole `percent` from 0 to 1000. Both are needed |
| `GET /styles/:id/trend` | The 26 `weeks` that end yesterday. Callers take turns, and get 429 after waiting 25 s |
| `POST /styles/:id/plan` | Replaces the style's open proposals. Each is the transfers to one store. It's 409 `newer_plan`, and saves nothing, if a plan of the style that began later has been saved |
| `GET /proposals`, `GET /proposals/:id` | Filter by `style_id`, or `status`: `proposed`, `approved`, `rejected` or `superseded` |
| `POST /proposals/:id/approve`, `/reject` | Approval is 409 if the proposal breaks a rule on today's figures. Its `code` is `cannot_receive` if the receiver is barred, and `purpose_changed` if all else is well but a top-up would now clear its donor, or a clearance wouldn't |

| For a store's staff, or a merchandiser | |
|-|-|
| `GET /styles`, `GET /styles/:id`, `GET /stores/:id` | The catalog, and their own store |
| `POST`, `GET /stores/:id/styles/:id/movements` | `kind` is `delivery`, `sale`, `return` or `write_off`. `day` is today if it's left out. The list also has transfers, and a count's `found` |
| `POST /stores/:id/styles/:id/count` | `lines` of `color`, `size` and `counted`, from 0 to 100,000. Returns them, each with its `change` |
| `GET /stores/:id/styles/:id` | Stock, days available and weekly demand, by color and size. Callers take turns, and get 429 after waiting 25 s |
| `GET /stores/:id/packing-list`, `/incoming` | Parcels to send, and parcels to expect |
| `POST /stores/:id/transfers/:id/send`, `/cancel`, `/receive` | The donor sends or cancels, and the receiver receives |

`GET /healthz` needs no token.

## What's proved, and what isn't
Every proposal goes through one check of the rules, when it's planned and again when it's approved.
It isn't checked after that, so a sale or a count can still leave a donor short of a core size by the
time that it sends the parcel.

The proofs are about working out an answer from the figures that were read, in calls that don't panic.
Reading the right rows, curve and date, passing them in, and saving the answer are only tested. So is
most of the ledger, which turns a sale, a count or a transfer into movements and saves the new stock.

**Proved of the check:**
- Every donor keeps each core size that it had, or is left with none of the style.
- The chain's total of each size and color is unchanged.
- Each transfer's margin is on the sales that the receiver gains, after the proposal's earlier
  transfers, less those that the donor loses. It exceeds the donor's charge for the parcel.
- Each transfer clears its donor, or brings a missing core size in at least one color that the
  proposal completes. Its `purpose` is `clear_style` exactly when it clears the donor.
- A proposal is accepted if it keeps those rules, its pieces are in stock, it has no donor twice, its
  receiver isn't barred, and no parcel under way rules out one of its stores. One that's refused
  changes nothing.
- A proposal to a barred store is refused, and for that reason, whatever else is wrong with it.

**Proved of the figures that it uses, and of approval:**
- An item's stock is the sum of its movements, and a history that ends any day below zero is refused.
- An item's available days are exactly those that began with stock, or on which any moved. Its spells,
  which are the runs of days that a forecast weighs, have each of those days once, up to its last
  movement. Weighing them is only tested.
- The check gets each store's own stock, shipping costs and parcels under way, and the style's prices
  and core sizes.
- Demand covers the days that are left in the season, each at the curve's percent, and a parcel misses
  its calendar days in transit. The daily rate, and multiplying it by those days, are only tested.
- A store is barred exactly if it has no net sale of any item, or was found to have given up the style.
  Finding who gave it up, and who has been restocked, is only tested.
- Approval checks the proposal's own stores and lines against those figures.
- An approval succeeds only if the check gives each transfer the purpose that it was proposed with. That
  it's refused with `purpose_changed` just when it should be, and then changes nothing, is only tested.
- Whenever the ledger is asked to take pieces from a store for a transfer, they're exactly a parcel that
  the check has just accepted from that store. The database checks that each parcel leaves once.

**Proved of a count:**
- The reply has the same lines in the same order.
- After each `change`, the stock and the unsent parcels add up to what was counted, and the stock isn't
  below zero.
- A count with fewer pieces than those parcels hold is refused. That a good count is accepted is only
  tested.
- A count that succeeds finds no extra pieces of an item that was read as being under way, and that
  check refuses no other count. Reading which items those are, the line and transfer that the error
  names, and that a refused count records nothing, are only tested.
- The ledger is given just those changes, once. Each movement that it makes of them is a `write_off` or
  a `found`, is dated today, and adds nothing to sales. That they're all saved together, for the right
  style, and that a change of 0 records nothing, are only tested.
- No other route asks the ledger for a `found`.

**The database checks** these at each commit, whichever route or other program made it.
- Stock isn't negative and equals its movements, which are never changed or deleted.
- A transfer keeps its total, and its pieces stay between its own two stores, even when writers race
  at read committed. They leave only its donor, on approval. They're shelved once, by its receiver, or
  by its donor if it's canceled.
- A transfer goes through its statuses in order, between the same two stores and with the same purpose,
  and its stored margin exceeds its shipping.
- When a transfer is approved, its donor still has each core size that it sends, or has nothing. From
  then on its lines can't change. For these two, other programs have to use serializable transactions.
- The first merchandiser has no token but ADMIN_TOKEN.

**Only tested:**
- The demand estimate, the queries, and saving the check's margins and purposes. Seasons of random
  trading are compared with a plain model, which has to agree on stock, days, demand, margins,
  which approvals succeed, and which are refused for a barred store. That's done with no forecast and
  with changing ones, and the trend is compared too. Some seasons have counts, each sent twice, and the
  second has to change nothing.
- That rows which an older build wrote, before or during the upgrade, get the right spells.
- Who may do what. Store staff can't see a margin: the rows that their routes are given don't have
  one, and every reply to them is compared between two chains whose margins differ.
- Retries, races and crashes. Recording a sale, counting, planning, approving, rejecting, sending,
  canceling and receiving are each tried with every single fault that the simulator has, on a chain of
  two stores. Faults over several requests, and the orders of a race, are sampled.
- That a plan never replaces one that began after it. Three are saved in every order, on servers whose
  clocks differ.
- The planner. It's greedy, so a better plan may exist. It's tested against trying every parcel
  between two stores, and that the check refuses nothing that it finds.
- That a till doesn't wait for staff who are looking at stock, and that a plan is saved while stores
  take deliveries. A look that has waited 25 seconds for its turn gets 429. That a trend is read and a
  forecast set while stores take deliveries.
- That the database keeps a transfer's total when two writers race. Pairs of whole and partial steps
  are overlapped while it's proposed, approved and sent.

With 1,000 stores and 200 pairs of a color and a size, which are the limits, a plan took 11 to 18
seconds on four cores. An approval took under half a second while tills were selling. Staff could
look at that style's stock about 25 times a second in all. With 60 steps, and five spells in stock for
each item, a look took 0.7 s, a trend 1.3 s and an approval 1 to 4 s. A count of all 200 items took
0.06 s, or 0.3 s among deliveries of them (slow/largest-chain.sh). At a donor with 999 parcels of 200
lines, it took 0.1 s, or 0.7 s if it changed every item (slow/busiest-donor.sh).

With a curve, those times grow with how often items sell out and come back. At 20 spells each, which is
8 million movements, a look took 1 to 1.5 s. With the tills flat out, an approval then took 8 to 21 s,
and they waited about 2 s for its last try.
