# Mend the Size Runs

Late in a season, one clothing store has only small shirts and another has only large ones, so neither
sells many. This HTTP service finds the transfers between stores that are worth their shipping, and
follows each one until it arrives. It keeps its data in Postgres.

1. Store staff record each delivery, sale and return of a **style**, such as an Oxford shirt. Those are
   its **movements**. One color and size of a style is an **item**.
2. The service estimates each store's demand for each item, from the days on which it was in stock.
3. A merchandiser asks for a **plan**, which is a list of **proposals**. Each has the transfers to one
   store, the **receiver**, from one or more **donors**. A transfer either helps to complete the
   receiver's set of **core sizes**, which are the ones that a style needs to sell, or clears the style
   out of its donor.
4. The merchandiser approves a proposal. Each donor then has a **parcel** on its packing list, which it
   sends and the receiver takes in.

A donor keeps every core size that it had, or gives up the style. A transfer never loses a piece, and is
only proposed if its extra margin exceeds its shipping. A store is **barred** from receiving a style if it
has no net sale of it, or gave it up and has had no delivery since. NOTES.md has the exact rules, and
AGENTS.md is a guide to the code.

## Running it
You need Stet, and Postgres 14 or later. This starts the server beside a development database:

    stet build
    export ADMIN_TOKEN=a-long-secret-of-your-own
    sh kit/bin/with-database tmp/main

ADMIN_TOKEN is the token of the first merchandiser, who may do everything that staff can.

## From recording stock to receiving a parcel
Run this in another shell that has the same ADMIN_TOKEN. It needs GNU date, curl 7.82 or later, and a
database with nothing in it yet. First add two stores and a style. Money is in cents.

```sh
api() { curl -s "127.0.0.1:8080$1" -H "Authorization: Bearer $ADMIN_TOKEN" ${2+--json "$2"}; echo; }
day() { date -u -d "$1 days" +%F; }

api /stores '{"name":"Leeds","parcel_cents":800,"piece_cents":50,"transit_days":2}'   # {"id":1}
api /stores '{"name":"York","parcel_cents":800,"piece_cents":50,"transit_days":2}'    # {"id":2}
api /styles '{"name":"Oxford shirt","colors":["blue"],"sizes":["S","L","XL"],"core_sizes":["S","L"],
  "price_cents":4000,"leftover_cents":1000,"season_ends":"'$(day 30)'"}'              # {"id":1}
```

Record the stock. Leeds has sold out of small shirts. York has only small ones, which don't sell there.

```sh
api /stores/1/styles/1/movements '{"kind":"delivery","day":"'$(day -28)'","lines":[
  {"color":"blue","size":"S","quantity":5},{"color":"blue","size":"L","quantity":9}]}'
api /stores/1/styles/1/movements '{"kind":"sale","day":"'$(day -19)'","lines":[
  {"color":"blue","size":"S","quantity":5},{"color":"blue","size":"L","quantity":4}]}'
api /stores/2/styles/1/movements '{"kind":"delivery","day":"'$(day -28)'","lines":[
  {"color":"blue","size":"S","quantity":8}]}'
```

Plan the style, read the proposal and approve it. An empty body makes `api` send a POST.

```sh
api /styles/1/plan ''           # {"proposal_ids":[1]}
api /proposals/1                # all 8 go to Leeds: $240 more margin, for $12 of shipping
api /proposals/1/approve ''
```

York packs the parcel and sends it, and Leeds receives it.

```sh
api /stores/2/packing-list      # transfer 1, with 8 small
api /stores/2/transfers/1/send ''
api /stores/1/transfers/1/receive ''
api /stores/1/styles/1          # Leeds has 8 small and 5 large
```

## Counting the stock
A count brings the records into line with what's in the building. Missing pieces are recorded as a
`write_off`, and extra ones as `found`. Here Leeds is two small shirts short, and an extra large has
turned up:

```sh
api /stores/1/styles/1/count '{"lines":[{"color":"blue","size":"S","counted":6},
  {"color":"blue","size":"L","counted":5},{"color":"blue","size":"XL","counted":1}]}'
# {"lines":[{"color":"blue","size":"S","counted":6,"change":-2},
#   {"color":"blue","size":"L","counted":5,"change":0},{"color":"blue","size":"XL","counted":1,"change":1}]}
api /stores/1/styles/1/movements   # ends with a write_off of 2 small, and a found extra large
```

A color and size that's left out stays as it is. Count every piece in the building:
- Include what's on the packing list and not yet sent. If you count fewer than those, it's 409
  `not_enough_stock` and nothing is recorded. Cancel that transfer, and send the count again.
- First record any sale, delivery or parcel that has come or gone, or it will move the stock twice.

The records can't tell where a parcel really is. So a count is 409 `parcel_under_way`, and nothing is
recorded, if a line would find extra pieces of a color and size that's in a parcel which the store is
expecting, sent or not, or which it has sent and isn't yet received. The error names the line and the
transfer. Receive the parcel, count again, or leave the line out. This has limits:
- A real find of that color and size has to wait for the parcel.
- A count can still be wrong if the parcel only makes up for missing pieces, since it then finds nothing.
- It can also be wrong if the parcel is received before the donor's count is entered.

## From the trend to a forecast
With no forecast, a size is taken to sell as fast until the season ends as it has so far. If sales are
fading, that promises too much. A merchandiser can give the style a **forecast**, whose **curve** says
how busy each day is, as a percent of an ordinary day. Start with the style's **trend**:

```sh
api /styles/1/trend
```

It has the last 26 weeks. Each `percent` compares the week's sales with what the stock on the shelves
would usually have sold, so a week isn't marked down for sizes that were sold out. Say that it ends:

| `from` | `net_sold` | `percent` |
|-|-:|-:|
| 35 days ago | 0 | null |
| 28 days ago | 410 | 130 |
| 21 days ago | 300 | 104 |
| 14 days ago | 205 | 83 |
| 7 days ago | 140 | 66 |

1. Copy each week's `from` and `percent` as a step of the curve. Do copy the past, since that's what
   discounts a size that sold out in a busy week. Leave out the null weeks, and use 1000 for any above
   that. Days before the first step are at 100.
2. Add steps for how you expect the rest to go. Here each week is a fifth down on the last. A step
   holds until the next, and the last holds for good. There can be 60.
3. Choose `enough_days`, from 1 to 365. A size with fewer ordinary days than that at a store has the
   rest filled in from the chain, where a day at 200 is two ordinary days. It starts at 7. Raise it if
   stores sell only a few of each size, so that a few quick sales count for less.

```sh
step() { echo '{"from":"'$(day $1)'","percent":'$2'}'; }
api /styles/1/forecast '{"enough_days":120,"curve":['"
  $(step -28 130), $(step -21 104), $(step -14 83), $(step -7 66),
  $(step 0 53), $(step 7 42), $(step 14 34), $(step 21 27)"']}'
api /stores/1/styles/1          # weekly_demand follows it at once
api /styles/1/plan ''           # open proposals keep their old figures, so plan again
```

Approval always goes by the latest forecast. A forecast never changes the trend, so come back each
week and put the real figure in place of your guess.

## Routes
Send a token as `Authorization: Bearer …`. Send a write with an `Idempotency-Key` header to make it safe
to retry for a day. A list takes `limit` and `after`, and returns `items` and `next`. A failure has an
`error`, and a conflict has a `code`.

| For a merchandiser | |
|-|-|
| `POST /accounts`, `GET /accounts` | `name` and `role`: `merchandiser`, or `store_staff` with a `store_id` |
| `POST /accounts/:id/token` | Returns a new token, and ends the last. For the first merchandiser it's 409: change ADMIN_TOKEN and restart |
| `POST /stores`, `GET /stores`, `PATCH /stores/:id` | `parcel_cents` and `piece_cents` are what it costs to send from the store. `transit_days` is how long a parcel takes to reach it |
| `POST /styles`, `PATCH /styles/:id` | `price_cents`, `leftover_cents` (what an unsold piece fetches) and `season_ends` can be changed |
| `POST`, `GET /styles/:id/forecast` | `enough_days`, and a `curve` of steps with rising `from` dates and a whole `percent` from 0 to 1000. Both are needed. A style starts with 7 and no steps |
| `GET /styles/:id/trend` | The 26 `weeks` that end yesterday. Callers take turns, and get 429 after waiting 25 s |
| `POST /styles/:id/plan` | Replaces the style's open proposals. It's 409 `newer_plan`, and saves nothing, if a plan of the style that began later has been saved |
| `GET /proposals`, `GET /proposals/:id` | Filter by `style_id`, or `status`: `proposed`, `approved`, `rejected` or `superseded` |
| `POST /proposals/:id/approve`, `/reject` | Approval is 409 if the proposal breaks a rule on today's figures. Its `code` is `cannot_receive` if the receiver is barred, and `purpose_changed` if a `complete_core_sizes` transfer would now clear its donor, or a `clear_style` one wouldn't |

| For a store's staff, or a merchandiser | |
|-|-|
| `GET /styles`, `GET /styles/:id`, `GET /stores/:id` | The catalog, and their own store |
| `POST`, `GET /stores/:id/styles/:id/movements` | `kind` is `delivery`, `sale`, `return` or `write_off`. `day` is today if it's left out. The list also has transfers, and a count's `found` |
| `POST /stores/:id/styles/:id/count` | `lines` of `color`, `size` and `counted`, from 0 to 100,000. Returns them, each with its `change` |
| `GET /stores/:id/styles/:id` | Stock, days available and weekly demand, by color and size. Callers take turns, and get 429 after waiting 25 s |
| `GET /stores/:id/packing-list`, `/incoming` | Parcels to send, and parcels to expect |
| `POST /stores/:id/transfers/:id/send`, `/cancel`, `/receive` | The donor sends or cancels, and the receiver receives |

`GET /healthz` needs no token.

## What's proved, and what's only tested
A proof covers every input, and a test covers those that it tries. The proofs here are about working out
an answer from the figures that were read from the database, in calls that don't panic.

### Proved
One function, `proposal.accept`, **judges** every proposal by the rules when it's planned, and again when
it's approved. Nothing judges it after that, so a sale or a count can still leave a donor short of a core
size by the time that it sends the parcel. When a proposal is judged:
- Every donor keeps each core size that it had, or is left with none of the style.
- The chain's total of each size and color is unchanged.
- Each transfer's margin is on the sales that the receiver gains, after the proposal's earlier
  transfers, less those that the donor loses. It exceeds the donor's charge for the parcel.
- Each transfer clears its donor, or brings a missing core size in at least one color that the
  proposal completes. Its `purpose` is `clear_style` exactly when it clears the donor.
- The proposal is accepted if it keeps those rules, its pieces are in stock, it has no donor twice, its
  receiver isn't barred, and no earlier parcel rules out one of its stores. One that's refused changes
  nothing.
- A proposal to a barred store is refused, and for that reason, whatever else is wrong with it.

These hold of the figures that it's judged on:
- An item's stock is the sum of its movements, and a history that ends any day below zero is refused.
- An item's available days are exactly those that began with stock, or on which any moved. They're also
  kept as unbroken runs of days, called **spells**, which have each of them once, up to its last movement.
- Each store has its own stock, shipping costs and parcels, and the style has its own prices and core
  sizes.
- Demand covers the days that are left in the season, each at the curve's percent, and a parcel misses
  its calendar days in transit.
- A store is barred exactly if it has no net sale of any item, or was found to have given up the style.

These hold of an approval:
- It judges the proposal's own stores and lines against those figures.
- It succeeds only if each transfer is judged to have the purpose that it was proposed with.
- All changes to stock go through one module, the **ledger**. Whenever that's asked to take pieces from a
  store for a transfer, they're exactly a parcel that has just been accepted from that store.

These hold of a count:
- The reply has the same lines in the same order.
- After each `change`, the stock and the unsent parcels add up to what was counted, and the stock isn't
  below zero. A count with fewer pieces than those parcels hold is refused.
- A count that succeeds finds no extra pieces of an item that was read as being in a parcel under way,
  and that rule refuses no other count.
- The ledger is given just those changes, once. Each movement that it makes of them is a `write_off` or
  a `found`, is dated today, and adds nothing to sales.
- No other route asks the ledger for a `found`.

### Checked by the database
These are checked at each commit, whichever route or other program made it. The top of src/database.stet
lists the rules by name.
- Stock isn't negative and equals its movements, which are never changed or deleted.
- A transfer keeps its total, and its pieces stay between its own two stores, even when writers race
  at read committed. They leave only its donor, once, on approval. They're shelved once, by its
  receiver, or by its donor if it's canceled.
- A transfer goes through its statuses in order, between the same two stores and with the same purpose,
  and its stored margin exceeds its shipping.
- When a transfer is approved, its donor still has each core size that it sends, or has nothing. From
  then on its lines can't change. For these two, other programs have to use serializable transactions.
- The first merchandiser has no token but ADMIN_TOKEN.

### Only tested
The proofs rest on these jobs, which are only tested:
- **Reading and saving.** That covers reading the right rows, curve and date, passing them in, and saving
  the answer. It also covers most of the ledger, which turns a sale, a count or a transfer into movements
  and saves the new stock.
- **Estimating demand.** That covers weighing spells by the curve, the daily rate, and multiplying it by
  the days that are left. The trend is only tested too.
- **Barring a store.** That covers finding who gave up a style, and who has been restocked.
- **The rest of an approval.** It's refused with `purpose_changed` just when it should be, and then
  changes nothing.
- **The rest of a count.** A good count is accepted, and its changes are saved together, for the right
  style. A refused count records nothing, and nor does a change of 0. The right items are read as being
  under way, and the error names the right line and transfer.

To test those, seasons of random trading are compared with a plain model. It has to agree on stock, days,
demand, margins, trends, which approvals succeed, and which are refused for a barred store. Some seasons
have changing forecasts. Some have counts, each sent twice, and the second has to change nothing.

These are only tested as well:
- **The search for proposals.** It's greedy, so a better plan may exist. It's compared with trying every
  parcel between two stores, and nothing that it finds may be refused when it's judged.
- **Who may do what.** The rows that staff's routes are given have no margin, and every reply to staff is
  compared between two chains whose margins differ.
- **Retries, races and crashes.** Recording a sale, counting, planning, approving, rejecting, sending,
  canceling and receiving are each tried with every single fault that the simulator has, on a chain of
  two stores. Faults over several requests, and the orders of a race, are sampled.
- **Plans that overlap.** Three are saved in every order, on servers whose clocks differ, and none may
  replace one that began after it.
- **Tills that aren't held up.** A till doesn't wait for staff who are looking at stock. A plan is saved,
  a trend read and a forecast set while stores take deliveries.
- **The database's checks.** Tests write straight to the tables. Pairs of whole and partial steps of a
  transfer are overlapped while it's proposed, approved and sent, and it has to keep its total.
- **Upgrades.** Rows that an older build wrote, before or during the upgrade, get the right spells.

`stet prove --thorough` checks the proofs, and `stet test --thorough --scripts` runs the tests.

## In production
Build it with `stet release`, and set DATABASE_URL, ADMIN_TOKEN and HOSTS, which lists the names that it
answers to. It listens on HOST and PORT, or 127.0.0.1:8080, and creates its own tables. Any other
database role that writes transfers needs to read and write `transfer_turn` and `lines_added` too.

Plans that overlap are put in order by the database's clock, so don't set that back while one is running.

### Upgrading
A new build upgrades the database as it starts, and an older build can go on serving meanwhile, with
these limits:
- A build from before forecasts ignores them, so stop it before you set one. The first start on its
  database works out each item's spells, which took about half a minute for a style at the limits.
- A build from before counts can't list movements that include a `found`, so stop it before stores count.
- A build from before `newer_plan` ignores the order of plans, so stop it before you rely on that.

### Size and speed
A chain can have 1,000 stores, and a style can have 200 items. These times are at those limits, on four
cores. slow/largest-chain.sh and slow/busiest-donor.sh run chains of that size.

| Job | Time |
|-|-|
| A plan | 11 to 18 s, and up to 29 s for some mixes of stock |
| An approval while tills are selling | Under 0.5 s |
| A look at one store's stock | About 25 a second, for all staff together |
| A count of all 200 items | 0.06 s, or 0.3 s among deliveries of them |
| That count at a donor with 999 parcels of 200 lines | 0.1 s, or 0.7 s if it changes every item |

With a curve, the times grow with how often items sell out and come back. With 60 steps and five spells
for each item, a look took 0.7 s, a trend 1.3 s and an approval 1 to 4 s. At 20 spells each, which is 8
million movements, a look took 1 to 1.5 s. With the tills flat out, an approval then took 8 to 21 s, and
they waited about 2 s for its last try.
