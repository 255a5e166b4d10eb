// Finds the stores that are barred from receiving a style because they gave it up. markets.stet
// also bars those that have no net sale of it.
import server/db { Tx }
import ./access { Merchandiser }
import ./parcels

// The stores that were cleared of the style, and haven't been restocked. An approval takes the
// pieces out of stock, so those movements say when it was. Only a store that was cleared before
// there was a bar can have had a parcel since, without a delivery first.
//
// A delivery that overlaps the approval can come after it and still have a lower id. But one item's
// ids are in order, and a clearance leaves nothing. So an arrival came before the approval exactly
// if its item's stock fell to zero between the two.
pub fn stores_that_gave_up(merchandiser: Merchandiser, edit tx: Tx, style_id: Int) -> Set<Int> {
  movements = access.all_movements(merchandiser)
  Set.of(tx.all<Int>("""
    select from_store_id
    from {access.all_transfers(merchandiser)} clearance, lateral (
      select day, max(id) as last_id from {movements}
      where transfer_id = clearance.id and kind = 'transfer_out' group by day) approval
    where style_id = {style_id} and purpose = 'clear_style'
      and {parcels.has_left_stock}
      and not exists (
        select 1 from {movements} arrival
        where arrival.style_id = clearance.style_id and arrival.store_id = clearance.from_store_id
          and arrival.kind in ('delivery', 'transfer_in') and arrival.day >= approval.day
          and not exists (
            select 1 from (
              select id, sum(change) over (order by id) as on_hand from {movements}
              where style_id = arrival.style_id and store_id = arrival.store_id
                and color = arrival.color and size = arrival.size and id <= approval.last_id) shelf
            where shelf.id > arrival.id and shelf.on_hand = 0))
    """))
}
