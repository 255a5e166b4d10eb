// Proposals as they're stored, with their transfers and those transfers' lines.
import json { Json }
import sql { Row }
import server/db { Tx }
import server/row
import ./access { Merchandiser }
import ./ledger { Line }
import ./parcel_lines
import ./parcels
import ./proposal { Accepted, Purpose }
import ./styles { Style }

pub type Status = proposed | approved | rejected | superseded
pub Status is Json
pub Status is Row

pub data SavedProposal is Json, Row { id: Int, style_id: Int, to_store_id: Int, status: Status }

pub data SavedTransfer is Json {
  id: Int,
  proposal_id: Int,
  from_store_id: Int,
  status: parcels.Status,
  purpose: Purpose,
  extra_margin_cents: Int,
  shipping_cents: Int,
  lines: List<Line> = [],
}

pub SavedTransfer is Row { skip lines }  // They have a table of their own.

// The transfers are in the order in which they were planned, which their margins depend on.
pub fn transfers_of(
  merchandiser: Merchandiser,
  edit tx: Tx,
  proposal_id: Int,
) -> List<SavedTransfer> {
  transfers = access.all_transfers(merchandiser)
  rows =
    tx.all<SavedTransfer>("select * from {transfers} where proposal_id = {proposal_id} order by id")
  lines = parcels.lines_by_id(edit tx, access.shipments(transfers), rows.map(each => each.id))
  rows.map(each => SavedTransfer {
    ..each,
    lines: lines.get(each.id) else panic("a transfer has lines"),
  })
}

// Ends the style's proposals that haven't been approved or rejected.
pub fn supersede_open(merchandiser: Merchandiser, edit tx: Tx, style_id: Int) {
  (proposals, transfers) = (access.all_proposals(merchandiser), access.all_transfers(merchandiser))
  tx.execute(
    "update {proposals} set status = 'superseded' where style_id = {style_id} and status = 'proposed'"
  )
  tx.execute(
    "update {transfers} set status = 'canceled' where style_id = {style_id} and status = 'proposed'"
  )
}

data NewLine is Row { transfer_id: Int, position: Int, line: Line }

// Saves a plan's proposals, and returns their ids.
pub fn add(
  merchandiser: Merchandiser,
  edit tx: Tx,
  style: Style,
  planned: [Accepted],
) -> List<Int> {
  (proposals, transfers) = (access.all_proposals(merchandiser), access.all_transfers(merchandiser))
  var proposal_ids = List<Int>(), lines = List<NewLine>()
  for accepted in planned {
    proposal_id = row.required(tx.execute_one<Int>("""
      insert into {proposals} (style_id, to_store_id, status)
      values ({style.id}, {accepted.to_store_id}, 'proposed') returning id
      """))

    proposal_ids.push(proposal_id)
    for each in accepted.transfers {
      transfer_id = row.required(tx.execute_one<Int>("""
        insert into {transfers} (proposal_id, style_id, from_store_id, to_store_id, status, purpose,
          extra_margin_cents, shipping_cents)
        values ({proposal_id}, {style.id}, {each.from_store_id}, {accepted.to_store_id}, 'proposed',
          {each.purpose}, {each.estimate.extra_margin_cents}, {each.estimate.shipping_cents})
        returning id
        """))

      for position, line in parcel_lines.from_parcel(style.range.value, each.parcel) {
        lines.push(NewLine { transfer_id, position, line })
      }
    }
  }

  _ = tx.insert_all(access.all_lines(merchandiser), lines)
  proposal_ids
}
