// Keeps a plan from replacing one of the same style that began after it.
import error
import sql { Row }
import server/db { Tx }
import server/row
import ./access { Merchandiser }

// When a plan began, and when the style's last saved plan had, as it then stood. Both are by the
// database's clock, since the servers' clocks can differ.
pub data Start is Row { began_at: Moment, last_began_at: Moment? }

// Call this in the snapshot that the plan reads its figures from.
pub fn begin(merchandiser: Merchandiser, edit tx: Tx, style_id: Int) -> Start {
  row.required(tx.one<Start>("""
    select now() as began_at,
      (select began_at from {access.last_plans(merchandiser)} where style_id = {style_id}) as last_began_at
    """))
}

// Makes this the style's last plan, or fails if one that began later has been saved. One that was
// saved before this began is older whatever its time, since a clock can be put back.
pub fn become_last(merchandiser: Merchandiser, edit tx: Tx, style_id: Int, start: Start) {
  _ = tx.execute_one<Int>("""
    insert into {access.last_plans(merchandiser)} (style_id, began_at)
    values ({style_id}, {start.began_at})
    on conflict (style_id) do update set began_at = excluded.began_at
    where last_plan.began_at <= excluded.began_at or last_plan.began_at = {start.last_began_at}
    returning style_id
    """)
    else fail error.conflict("A newer plan of that style has been saved.", code: "newer_plan")
}
