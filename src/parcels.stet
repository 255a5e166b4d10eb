// Transfers as they're stored, and where their parcels have got to.
import json { Json }
import sql { Row }
import server/db { Tx }
import ./access { AtStore, Merchandiser, Shipment }
import ./ledger { Line, Total }

pub type Status = proposed | approved | sent | received | canceled
pub Status is Json
pub Status is Row

// ## Where a parcel has got to
// Only these say which statuses a stage has. They're SQL and not lists of values, so that a page of
// one status can be read from its index in order.

// It has left the donor's stock, but not yet its building.
const is_unsent: Sql = "status = 'approved'"

// It has left the donor's building, and isn't yet received.
const is_on_the_road: Sql = "status = 'sent'"

// It's either of those, so its receiver is waiting for it.
const is_expected: Sql = "status in ('approved', 'sent')"

// It's expected or received, so its pieces are gone from the donor's stock.
pub const has_left_stock: Sql = "status in ('approved', 'sent', 'received')"

pub fn unsent_by(at: AtStore) -> sql.Rows<Shipment> {
  access.shipments_at(at, :donor).where("{is_unsent}")
}

fn on_the_road_from(at: AtStore) -> sql.Rows<Shipment> {
  access.shipments_at(at, :donor).where("{is_on_the_road}")
}

pub fn expected_by(at: AtStore) -> sql.Rows<Shipment> {
  access.shipments_at(at, :receiver).where("{is_expected}")
}

pub data Expected is Row { from_store_id: Int, to_store_id: Int, is_unsent: Bool }

// The style's parcels that any store is expecting.
pub fn all_expected(merchandiser: Merchandiser, edit tx: Tx, style_id: Int) -> List<Expected> {
  tx.all<Expected>("""
    select from_store_id, to_store_id, {is_unsent} as is_unsent
    from {access.all_transfers(merchandiser)} where style_id = {style_id} and {is_expected}
    """)
}

// ## What's in parcels

data TransferLine is Row { transfer_id: Int, line: Line }

// Returns the lines of each of these transfers, by its id. Every transfer has at least one.
pub fn lines_by_id(edit tx: Tx, transfers: sql.Rows<Shipment>, ids: [Int]) -> Map<Int, List<Line>> {
  rows = tx.all<TransferLine>("""
    select * from {access.lines_of(transfers)}
    where transfer_id = any({ids}) order by transfer_id, position
    """)

  var lines = Map<Int, List<Line>>()
  for row in rows { lines.get_or_insert(row.transfer_id, []).push(row.line) }
  lines
}

// What's in a store's unsent parcels of the style. The database adds it up, since those can have
// 200,000 lines.
pub fn unsent_totals(edit tx: Tx, at: AtStore, style_id: Int) -> List<Total> {
  unsent = unsent_by(at).where("style_id = {style_id}")
  tx.all<Total>("""
    select color, size, sum(quantity)::bigint as quantity from {access.lines_of(unsent)}
    group by color, size
    """)
}

pub data ItemInDoubt is Row { color: Text, size: Text, transfer_id: Int }

// The style's items that are in a parcel which may be in this store's building, though the records
// say that it isn't: one that the store is expecting, or one that it has put on the road. Each
// comes with the first such transfer.
pub fn items_in_doubt(edit tx: Tx, at: AtStore, style_id: Int) -> List<ItemInDoubt> {
  expected = expected_by(at).where("style_id = {style_id}")
  sent = on_the_road_from(at).where("style_id = {style_id}")
  tx.all<ItemInDoubt>("""
    select color, size, min(transfer_id) as transfer_id
    from (select * from {access.lines_of(expected)} union all select * from {access.lines_of(sent)}) line
    group by color, size
    """)
}
