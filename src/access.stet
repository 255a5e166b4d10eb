// Who is calling, and which rows they may reach. A statement takes each table from one of these
// functions, so a handler can't reach rows without showing who is asking.

import error
import json { Json }
import keys
import sql { Row }
import server/auth
import server/db { Tx }
import server/http { SignedIn, Staff }
import server/row
import server/tables
import server/verbs
import ./parcels { Status }

// ## Callers

// In order of rank, since the library knows a role by its number.
pub type Role = store_staff | merchandiser
pub Role is Json
pub Role is Row

// The library calls its privileged role "staff". Here that's a merchandiser.
pub type Merchandiser = Staff<Text>

// The migration that makes the table adds this account, which is a merchandiser.
pub const admin_id = 1

data TokenOwner is Row { id: Int, role: Role }

// The admin's token is a setting. Every other is stored, as its hash.
pub fn sign_in(request: http.SignInRequest, admin_token: keys.Key) -> auth.SignIn<Text> {
  proof = auth.verify_key("ADMIN_TOKEN", request.bearer(), admin_token) catch e {
    return auth.key_unavailable(e)
  }

  if proof is not none {
    return auth.by_proof_lookup(proof, _ => :found("{admin_id}", Int(Role.merchandiser)))
  }

  auth.by_hash(request.bearer(), hash => {
    owner = Accounts.whole().find_by_token<TokenOwner>("token_hash", hash) else return :unknown
    :found("{owner.id}", Int(owner.role))
  })
}

// Someone who may act for the store in the path: one of its staff, or a merchandiser.
pub check AtStore { pub readonly store_id: Int, pub readonly account_id: Int }

pub data StorePath { store_id: Int }
data Account is Row { id: Int, role: Role, store_id: Int? }

pub AtStore is verbs.Caller<Text> {
  checks = ["own store or merchandiser"]

  fn admit(take by: SignedIn<Text>, given: StorePath, edit tx: Tx) -> AtStore {
    account = row.required(tx.find<Account>(Accounts.rows(), account_id(by.id)))
    if account.role is not :merchandiser and account.store_id != some(given.store_id) {
      fail error.forbidden()
    }

    _ = error.found(tx.one<Int>("select id from {Stores.rows()} where id = {given.store_id}"))
    AtStore { store_id: given.store_id, account_id: account.id }
  }
}

pub fn acting_for(merchandiser: Merchandiser, store_id: Int) -> AtStore {
  AtStore { store_id, account_id: account_id(merchandiser.id) }
}

fn account_id(caller_id: Str) -> Int {
  caller_id.to_int() else panic("sign_in gives an account's id")
}

// ## Tables

pub type Table<T> = sql.Writable<T, sql.Everyone>

pub type Accounts {}
Accounts is tables.Shared { name = "account" }

pub fn all_accounts(_: Merchandiser) -> Table<Accounts> { Accounts.rows() }

pub type Stores {}
Stores is tables.Shared { name = "store" }

pub fn all_stores(_: Merchandiser) -> Table<Stores> { Stores.rows() }

pub fn own_store(at: AtStore) -> sql.Rows<Stores> {
  Stores.rows().where("id = {at.store_id}").read_only()
}

pub data StoreName is Row { id: Int, name: Text }

// A parcel's label names the store at its other end.
pub fn store_names() -> sql.Rows<StoreName> { "select id, name from {Stores.rows()}" }

pub type Styles {}
Styles is tables.Shared { name = "style" }

// The catalog is open to everyone who's signed in.
pub fn styles() -> sql.Rows<Styles> { Styles.rows().read_only() }

pub fn styles_to_change(_: Merchandiser) -> Table<Styles> { Styles.rows() }

pub type Forecasts {}
Forecasts is tables.Shared { name = "forecast" }

// Staff aren't shown a forecast, but their look at stock follows it.
pub fn forecasts() -> sql.Rows<Forecasts> { Forecasts.rows().read_only() }

pub fn forecasts_to_change(_: Merchandiser) -> Table<Forecasts> { Forecasts.rows() }

pub type Stock {}
Stock is tables.Shared { name = "stock" }

pub fn stock(at: AtStore) -> Table<Stock> { Stock.rows().restrict_to("store_id = {at.store_id}") }

// Every store's, since one's demand is partly estimated from the others'. package.stet lets only
// survey.stet call this.
pub fn chain_stock() -> sql.Rows<Stock> { Stock.rows().read_only() }

// The same rows, for a trend. package.stet lets only trends.stet call this.
pub fn all_stock(_: Merchandiser) -> sql.Rows<Stock> { Stock.rows().read_only() }

pub type Movements {}
Movements is tables.Shared { name = "movement" }

pub fn all_movements(_: Merchandiser) -> sql.Rows<Movements> { Movements.rows().read_only() }

pub fn movements(at: AtStore) -> sql.Rows<Movements> { movements_to_add(at).read_only() }

// package.stet lets only ledger.stet call this or `stock`, so main's claim covers every movement
// but a count's.
pub fn movements_to_add(at: AtStore) -> Table<Movements> {
  Movements.rows().restrict_to("store_id = {at.store_id}")
}

pub type LastPlans {}
LastPlans is tables.Shared { name = "last_plan" }

pub fn last_plans(_: Merchandiser) -> Table<LastPlans> { LastPlans.rows() }

pub type Proposals {}
Proposals is tables.Shared { name = "proposal" }

pub fn all_proposals(_: Merchandiser) -> Table<Proposals> { Proposals.rows() }

pub type Transfers {}
Transfers is tables.Shared { name = "transfer" }

pub fn all_transfers(_: Merchandiser) -> Table<Transfers> { Transfers.rows() }

// All that a store may know of a transfer. Its rows have no margin, so a statement that asked for
// one wouldn't pass the check against the schema.
pub data Shipment is Row {
  id: Int,
  style_id: Int,
  from_store_id: Int,
  to_store_id: Int,
  status: Status,
}

pub fn shipments(transfers: Table<Transfers>) -> sql.Rows<Shipment> {
  "select id, style_id, from_store_id, to_store_id, status from {transfers}"
}

// Which end of a transfer a store is at.
pub type End = donor | receiver

fn transfers_at(at: AtStore, end: End) -> Table<Transfers> {
  Transfers.rows().where(match end {
    :donor => "from_store_id = {at.store_id}"
    :receiver => "to_store_id = {at.store_id}"
  })
}

pub fn shipments_at(at: AtStore, end: End) -> sql.Rows<Shipment> {
  shipments(transfers_at(at, end))
}

// A store is never given the table to write to, since a write could return the margin.
pub fn set_status(at: AtStore, edit tx: Tx, end: End, id: Int, status: Status) {
  tx.must_change("update {transfers_at(at, end)} set status = {status} where id = {id}")
}

pub type Lines {}
Lines is tables.Shared { name = "transfer_line" }

pub fn all_lines(_: Merchandiser) -> Table<Lines> { Lines.rows() }

// Whoever can see a transfer can see its lines.
pub fn lines_of(transfers: sql.Rows<Shipment>) -> sql.Rows<Lines> {
  Lines.rows()
    .where(
      "exists (select 1 from {transfers} transfer where transfer.id = transfer_line.transfer_id)"
    )
    .read_only()
}
