// The chain's stores, and what it costs each of them to send a parcel.
import error
import format
import json { Json }
import sql { Row }
import server/db { Page, Tx }
import server/http { Created }
import server/row
import server/verbs { Verbs }
import ./access { AtStore, Merchandiser }
import ./values { Added, Cents, Name, Paging }

pub fn add_routes(edit router: http.Router<Text>) {
  router.change("POST /stores", add_store)
  router.read("GET /stores", list_stores)
  router.query("GET /stores/:store_id", show_store)
  router.change("PATCH /stores/:store_id", change_store)
}

// Planning compares every pair of stores, so this bounds how long it takes.
const max_stores = 1_000

pub type TransitDays = Int where 0 <= it <= 365

pub data Details is Json, Row {
  name: Name,
  parcel_cents: Cents,        // to send a parcel from this store
  piece_cents: Cents,         // more, for each piece in it
  transit_days: TransitDays,  // for a parcel to reach this store
}

pub data Store is Json, Row { id: Int, details: format.Flat<Details> }

fn name_taken() -> error.Error {
  error.conflict("Another store has that name.", code: "name_taken")
}

fn add_store(merchandiser: Merchandiser, edit tx: Tx, new: Details) -> Created<Added> {
  stores = access.all_stores(merchandiser)
  if row.required(tx.one<Int>("select count(*) from {stores}")) >= max_stores {
    fail error.conflict("There can be at most 1,000 stores.", code: "too_many_stores")
  }

  Created(
    tx.execute_one<Added>("""
      insert into {stores} (name, parcel_cents, piece_cents, transit_days)
      values ({new.name}, {new.parcel_cents}, {new.piece_cents}, {new.transit_days})
      on conflict (name) do nothing returning *
      """)
      else fail name_taken()
  )
}

fn list_stores(merchandiser: Merchandiser, paging: Paging) -> Page<Store> {
  db.page<Store>(access.all_stores(merchandiser), "id", paging.page())
}

fn show_store(at: AtStore, edit tx: Tx) -> Store {
  error.found(tx.find<Store>(access.own_store(at), at.store_id))
}

data Editable is Row { id: Int, details: Details }

fn change_store(
  merchandiser: Merchandiser,
  edit tx: Tx,
  store_id: Int,
  patch: http.Patch<Details>,
) {
  stores = access.all_stores(merchandiser)
  store = error.found(tx.find<Editable>(stores, store_id))
  details = patch.applied_to(store.details)
  if tx.one<Int>("select id from {stores} where name = {details.name} and id <> {store_id}")
      is not none {
    fail name_taken()
  }

  tx.save(stores, store, Editable { id: store_id, details })
}
