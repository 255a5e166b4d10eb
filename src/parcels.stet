// Transfers as they're stored.
import json { Json }
import sql { Row }
import server/db { Tx }
import ./access { AtStore, Shipment }
import ./ledger { Line }

pub type Status = proposed | approved | sent | received | canceled
pub Status is Json
pub Status is Row

data TransferLine is Row { transfer_id: Int, line: Line }

// Returns the lines of each of these transfers, by its id. Every transfer has at least one.
pub fn lines_by_id(edit tx: Tx, transfers: sql.Rows<Shipment>, ids: [Int]) -> Map<Int, List<Line>> {
  rows = tx.all<TransferLine>("""
    select * from {access.lines_of(transfers)}
    where transfer_id = any({ids}) order by transfer_id, position
    """)

  var lines = Map<Int, List<Line>>()
  for row in rows { lines.get_or_insert(row.transfer_id, []).push(row.line) }
  lines
}

// The lines of all the style's parcels that have left a store's stock, but not yet its building.
pub fn unsent_lines(edit tx: Tx, at: AtStore, style_id: Int) -> List<Line> {
  unsent = access.shipments_at(at, :donor).where("status = 'approved' and style_id = {style_id}")
  tx.all<Line>("select color, size, quantity from {access.lines_of(unsent)}")
}
