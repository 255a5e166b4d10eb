// Transfers as they're stored.
import json { Json }
import sql { Row }
import server/db { Tx }
import ./access { AtStore, Shipment }
import ./ledger { Line, Total }

pub type Status = proposed | approved | sent | received | canceled
pub Status is Json
pub Status is Row

data TransferLine is Row { transfer_id: Int, line: Line }

// Returns the lines of each of these transfers, by its id. Every transfer has at least one.
pub fn lines_by_id(edit tx: Tx, transfers: sql.Rows<Shipment>, ids: [Int]) -> Map<Int, List<Line>> {
  rows = tx.all<TransferLine>("""
    select * from {access.lines_of(transfers)}
    where transfer_id = any({ids}) order by transfer_id, position
    """)

  var lines = Map<Int, List<Line>>()
  for row in rows { lines.get_or_insert(row.transfer_id, []).push(row.line) }
  lines
}

// What's in the style's parcels that have left a store's stock, but not yet its building. The
// database adds it up, since those can have 200,000 lines.
pub fn unsent_totals(edit tx: Tx, at: AtStore, style_id: Int) -> List<Total> {
  unsent = access.shipments_at(at, :donor).where("status = 'approved' and style_id = {style_id}")
  tx.all<Total>("""
    select color, size, sum(quantity)::bigint as quantity from {access.lines_of(unsent)}
    group by color, size
    """)
}

pub data ItemUnderWay is Row { color: Text, size: Text, transfer_id: Int }

// The style's items that are in a parcel which a store is expecting, or which it has sent and isn't
// yet received. Each comes with the first such transfer.
pub fn items_under_way(edit tx: Tx, at: AtStore, style_id: Int) -> List<ItemUnderWay> {
  expected = access.shipments_at(at, :receiver)
    .where("status in ('approved', 'sent') and style_id = {style_id}")
  sent = access.shipments_at(at, :donor).where("status = 'sent' and style_id = {style_id}")
  tx.all<ItemUnderWay>("""
    select color, size, min(transfer_id) as transfer_id
    from (select * from {access.lines_of(expected)} union all select * from {access.lines_of(sent)}) line
    group by color, size
    """)
}
