// The chain's stores, and what it costs each of them to send a parcel.
import error
import json { Json }
import sql { Row }
import server/db { Tx }
import server/http { Created }
import server/row
import server/verbs { Verbs }
import ./access { Merchandiser }
import ./values { Added, Cents, Name }

pub fn add_routes(edit router: http.Router<Text>) { router.change("POST /stores", add_store) }

// Planning compares every pair of stores, so this bounds how long it takes.
const max_stores = 1_000

pub type TransitDays = Int where 0 <= it <= 365

pub data Details is Json, Row {
  name: Name,
  parcel_cents: Cents,        // to send a parcel from this store
  piece_cents: Cents,         // more, for each piece in it
  transit_days: TransitDays,  // for a parcel to reach this store
}

fn add_store(merchandiser: Merchandiser, edit tx: Tx, new: Details) -> Created<Added> {
  stores = access.all_stores(merchandiser)
  if row.required(tx.one<Int>("select count(*) from {stores}")) >= max_stores {
    fail error.conflict("There can be at most 1,000 stores.", code: "too_many_stores")
  }

  Created(
    tx.execute_one<Added>("""
      insert into {stores} (name, parcel_cents, piece_cents, transit_days)
      values ({new.name}, {new.parcel_cents}, {new.piece_cents}, {new.transit_days})
      on conflict (name) do nothing returning *
      """)
      else fail error.conflict("Another store has that name.", code: "name_taken")
  )
}
