// A store's staff pack the approved transfers, send them and take them in.
import error
import format
import json { Json }
import sql { Row }
import server/db { Page, Tx }
import server/http
import server/verbs { Verbs }
import ./access { AtStore, End, Shipment }
import ./calendar
import ./ledger { Entry, Line }
import ./parcels { Status }
import ./values { Paging }

pub fn add_routes(edit router: http.Router<Text>) {
  router.query("GET /stores/:store_id/packing-list", packing_list)
  router.query("GET /stores/:store_id/incoming", incoming)
  router.change("POST /stores/:store_id/transfers/:id/send", send)
  router.change("POST /stores/:store_id/transfers/:id/cancel", cancel)
  router.change("POST /stores/:store_id/transfers/:id/receive", receive)
}

data Label is Json, Row {
  id: Int,
  status: Status,
  style_id: Int,
  style: Text,
  from_store_id: Int,
  from_store: Text,
  to_store_id: Int,
  to_store: Text,
}

data Slip is Json { label: format.Flat<Label>, lines: List<Line> }

fn packing_list(at: AtStore, edit tx: Tx, paging: Paging) -> Page<Slip> {
  slips(edit tx, parcels.unsent_by(at), paging)
}

fn incoming(at: AtStore, edit tx: Tx, paging: Paging) -> Page<Slip> {
  slips(edit tx, parcels.expected_by(at), paging)
}

fn slips(edit tx: Tx, transfers: sql.Rows<Shipment>, paging: Paging) -> Page<Slip> {
  labels: sql.Rows<Label> = """
    select id, status, style_id, from_store_id, to_store_id,
      (select name from {access.styles()} where style.id = transfer.style_id) as style,
      (select name from {access.store_names()} donor where donor.id = transfer.from_store_id) as from_store,
      (select name from {access.store_names()} receiver where receiver.id = transfer.to_store_id) as to_store
    from {transfers} transfer
    """

  page = tx.page<Label>(labels, "id", paging.page())
  lines = parcels.lines_by_id(edit tx, transfers, page.items.map(label => label.id))
  Page {
    items: page.items.map(label => Slip {
      label: format.Flat { value: label },
      lines: lines.get(label.id) else panic("a transfer has lines"),
    }),
    next: page.next,
  }
}

fn send(at: AtStore, edit tx: Tx, id: Int) {
  _ = advance(at, edit tx, :donor, id, :approved, :sent)
}

// For when the pieces can't be found, or a customer wants one before it's packed.
fn cancel(at: AtStore, edit tx: Tx, id: Int) {
  parcel = advance(at, edit tx, :donor, id, :approved, :canceled)
  shelve(at, edit tx, :donor, parcel, :transfer_back)
}

fn receive(at: AtStore, edit tx: Tx, id: Int) {
  parcel = advance(at, edit tx, :receiver, id, :sent, :received)
  shelve(at, edit tx, :receiver, parcel, :transfer_in)
}

fn advance(at: AtStore, edit tx: Tx, end: End, id: Int, from: Status, to: Status) -> Shipment {
  found = error.found(tx.find<Shipment>(access.shipments_at(at, end), id))
  if found.status != from {
    fail error.conflict(
      "That transfer is {found.status}, and has to be {from}.",
      code: "wrong_status",
    )
  }

  access.set_status(at, edit tx, end, id, to)
  found
}

// Adds all of a transfer's pieces to this store's stock.
fn shelve(at: AtStore, edit tx: Tx, end: End, parcel: Shipment, kind: ledger.Kind) {
  lines = parcels.lines_by_id(edit tx, access.shipments_at(at, end), [parcel.id])
      .swap_remove(parcel.id)
    else panic("a transfer has lines")
  ledger.record(edit tx, at, Entry {
    style_id: parcel.style_id,
    kind,
    day: calendar.today(),
    lines,
    transfer_id: parcel.id,
  })
}
