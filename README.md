# Mend the Size Runs

An HTTP service, on Postgres, that gathers leftover clothing into stores that can sell it. Staff
record deliveries, sales and returns. The service estimates each store's demand by size, and proposes
transfers that complete a set of core sizes or clear a style out of a store. A merchandiser approves
them, and each store gets a packing list. NOTES.md has the open questions and the finer rules.

## Running it
Postgres 14 or later has to be installed. This starts a development database beside the server:

    stet build
    export ADMIN_TOKEN=a-long-secret-of-your-own
    sh kit/bin/with-database tmp/main

In production, build it with `stet release`, and set DATABASE_URL, ADMIN_TOKEN and HOSTS (the names
that it answers to). It listens on HOST and PORT, or 127.0.0.1:8080, and creates its own tables.

## An example
York has only small shirts, which don't sell there. Leeds has sold out of them. In another shell with
the same ADMIN_TOKEN, and with GNU date:

```sh
api() { curl -s "127.0.0.1:8080$1" -H "Authorization: Bearer $ADMIN_TOKEN" ${2+--json "$2"}; echo; }
day() { date -u -d "$1 days" +%F; }

api /stores '{"name":"Leeds","parcel_cents":800,"piece_cents":50,"transit_days":2}'
api /stores '{"name":"York","parcel_cents":800,"piece_cents":50,"transit_days":2}'
api /styles '{"name":"Oxford shirt","colors":["blue"],"sizes":["S","L","XL"],"core_sizes":["S","L"],
  "price_cents":4000,"leftover_cents":1000,"season_ends":"'$(day 30)'"}'

api /stores/1/styles/1/movements '{"kind":"delivery","day":"'$(day -28)'","lines":[
  {"color":"blue","size":"S","quantity":5},{"color":"blue","size":"L","quantity":9}]}'
api /stores/1/styles/1/movements '{"kind":"sale","day":"'$(day -19)'","lines":[
  {"color":"blue","size":"S","quantity":5},{"color":"blue","size":"L","quantity":4}]}'
api /stores/2/styles/1/movements '{"kind":"delivery","day":"'$(day -28)'","lines":[
  {"color":"blue","size":"S","quantity":8}]}'

api /styles/1/plan ''           # {"proposal_ids":[1]}
api /proposals/1                # all 8 go to Leeds: $240 more margin, for $12 of shipping
api /proposals/1/approve ''
api /stores/2/packing-list
api /stores/2/transfers/1/send ''
api /stores/1/transfers/1/receive ''
api /stores/1/styles/1          # Leeds has 8 small and 5 large
```

## Routes
Send a token as `Authorization: Bearer …`. ADMIN_TOKEN is the first merchandiser's. Send a write with
an `Idempotency-Key` header to make it safe to retry. A list takes `limit` and `after`, and returns
`items` and `next`. A failure has an `error`, and a conflict has a `code`. Money is in cents.

| For a merchandiser | |
|-|-|
| `POST /accounts`, `GET /accounts` | `name` and `role`: `merchandiser`, or `store_staff` with a `store_id` |
| `POST /accounts/:id/token` | Returns a new token, and ends the last |
| `POST /stores`, `GET /stores`, `PATCH /stores/:id` | `parcel_cents` and `piece_cents` are what it costs to send from the store. `transit_days` is how long a parcel takes to reach it |
| `POST /styles`, `PATCH /styles/:id` | `price_cents`, `leftover_cents` (what an unsold piece fetches) and `season_ends` can be changed |
| `POST /styles/:id/plan` | Replaces the style's open proposals. Each is the transfers to one store |
| `GET /proposals`, `GET /proposals/:id` | Filter by `style_id`, or `status`: `proposed`, `approved`, `rejected` or `superseded` |
| `POST /proposals/:id/approve`, `/reject` | Approval is 409 if the proposal breaks a rule on today's figures |

| For a store's staff, or a merchandiser | |
|-|-|
| `GET /styles`, `GET /styles/:id`, `GET /stores/:id` | The catalog, and their own store |
| `POST`, `GET /stores/:id/styles/:id/movements` | `kind` is `delivery`, `sale`, `return` or `write_off`. `day` is today if it's left out |
| `GET /stores/:id/styles/:id` | Stock, days available and weekly demand, by color and size |
| `GET /stores/:id/packing-list`, `/incoming` | Parcels to send, and parcels to expect |
| `POST /stores/:id/transfers/:id/send`, `/cancel`, `/receive` | The donor sends or cancels, and the receiver receives |

`GET /healthz` needs no token.

## What's proved, and what isn't
The rules are checked on every proposal, when it's planned and again when it's approved. These are
**proved** of whatever passes that check, for the stock and demand that it's given:
- Every donor keeps each core size that it had, or is left with none of the style.
- The chain's total of each size and color is unchanged.
- Each transfer's estimated extra margin exceeds its shipping cost.

Of the part that checks one transfer, it's proved that the margin is on the sales that the receiver
gains less those that the donor loses, that it refuses a parcel of which the receiver could sell
nothing more, and that it allows any that's in stock and keeps the rules above. Approval is proved to
take no stock until the check has passed. Of one item's history, it's proved that the stock is the sum
of its days' movements, that a history which ends any day below zero is refused, and that the days
since it sold out don't count as available while it stays sold out.

**The database checks** at each commit that stock isn't negative and equals its movements, that a
transfer's pieces are out of the stores only between approval and arrival or cancellation, and that a
stored transfer's margin exceeds its shipping.

**Only tested:** counting available days over a whole history, the demand estimate, reading figures
for the check and saving its results, that each transfer completes a set or clears a store (which is
also checked on every proposal), who may do what, retries, races and crashes. The planner is greedy,
so a better plan may exist. It's tested against trying every parcel between two stores.

With 1,000 stores and 200 pairs of a color and a size, which are the limits, a plan took 10 seconds on
four cores and an approval took a quarter of a second (slow/largest-chain.sh).
