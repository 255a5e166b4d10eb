// SQL for the days on which a row of stock was available, up to today. A row is saved with its
// spells, which are its unbroken runs of such days, so that any curve can weigh them later.
import sql { Row }
import time { Date }
import server/db { Tx }
import server/row { required }
import ./access { Stock }
import ./curves { Step }

// These tell the fragments apart, so that each is only checked in the statements that it suits.
pub type DayCount {}
pub type SpellColumns {}
pub type DayWeight {}

// history.Summary.days_available_by, for a row of stock.
pub fn days_by(today: Date) -> sql.Fragment<DayCount> {
  "(days_available + case when on_hand > 0 then greatest({today}::date - last_day, 0) else 0 end)"
}

// Makes a row of stock into one for each of its spells, with a `start_day` and an `end_day`. If it
// has stock, its last spell has gone on through today.
pub fn spells_by(today: Date) -> sql.Fragment<SpellColumns> {
  """
    unnest(stock.spell_starts) as start_day,
    unnest(case when stock.on_hand = 0 then stock.spell_ends else trim_array(stock.spell_ends, 1)
      || greatest(stock.spell_ends[cardinality(stock.spell_ends)], {today.day_number() + 1}::int)
    end) as end_day
    """
}

data Span is Row { first: Int, last: Date }

// The weight of the days on which one of these rows of stock was available.
pub fn weight_by(
  edit tx: Tx,
  stock: sql.Rows<Stock>,
  curve: [Step],
  today: Date,
) -> sql.Fragment<DayWeight> {
  if curve.is_empty() { return "{days_by(today)} * {curves.ordinary}" }
  Span { first, last } = required(tx.one<Span>("""
    select least(min(spell_starts[1]), {today.day_number()}) as first,
      greatest(max(last_day), {today}::date) as last
    from {stock}
    """))

  // A chain can have millions of spells. With these running totals, which SQL numbers from 1, each
  // takes two lookups, whatever the curve.
  totals =
    List.filled_by(last.day_number() + 2 - first, days => curves.weight(curve, first, first + days))
  """
    coalesce((
      select sum(
        ({totals}::int[])[end_day - {first - 1}::int] - ({totals}::int[])[start_day - {first - 1}::int])
      from (select {spells_by(today)}) spell), 0)
    """
}
