// The one place where stock changes. Movements are only ever added, and each item's row of stock
// is a summary of them, so that planning needn't read a season's history.
import error
import json { Json }
import sql { Row }
import time { Date }
import server/db { Tx }
import ./access { AtStore }
import ./calendar
import ./history { DayTotal, Summary }
import ./values { Name, Quantity }

// What one piece does to the stock, and to the count of pieces sold.
pub table Kind  | stock: Int | sold: Int {
  delivery      | 1          | 0
  sale          | -1         | 1
  returned      | 1          | -1
  write_off     | -1         | 0
  found         | 1          | 0
  transfer_out  | -1         | 0
  transfer_in   | 1          | 0
  transfer_back | 1          | 0
}

pub Kind is Json { returned as "return" }
pub Kind is Row { returned as "return" }

pub data Line is Json, Row { color: Name, size: Name, quantity: Quantity }
pub data Entry { style_id: Int, kind: Kind, day: Date, lines: List<Line>, transfer_id: Int? = none }

// How many of an item are in some place. Unlike a Line's, that may be more than a store can hold.
pub data Total is Row { color: Text, size: Text, quantity: Size }

// Has a total for each item that's in stock.
pub fn on_hand(edit tx: Tx, at: AtStore, style_id: Int) -> List<Total> {
  tx.all<Total>("""
    select color, size, on_hand as quantity from {access.stock(at)}
    where style_id = {style_id} and on_hand > 0
    """)
}

// Records all of the entry's lines, or fails the transaction with 409.
pub fn record(edit tx: Tx, at: AtStore, entry: Entry) {
  Entry { style_id, kind, day, lines, transfer_id } = entry
  save(edit tx, at, style_id, lines.map(line => {
    movement(at, style_id, line.color, line.size, day, kind, line.quantity, transfer_id)
  }))
}

// How far an item's stock is from what was counted.
pub data Correction { color: Name, size: Name, change: Int }

// Writes off the missing pieces and adds the extra ones, or fails the transaction with 409. As two
// entries, they'd lock the stock's rows in another order than a till does, and could deadlock.
pub fn correct(edit tx: Tx, at: AtStore, style_id: Int, lines: [Correction]) {
  // It records just these changes. None is a sale or a return, or is dated any day but today.
  claim before save(_, _, _, movements) {
    movements.size == lines.size and every index, each in movements {
      each.color == lines[index].color
        and each.size == lines[index].size
        and each.change == lines[index].change
        and each.net_sold == 0
        and (each.kind is :write_off | :found)
        and each.change * each.kind.stock >= 0
        and (last calendar.today returned date and each.day == date)
    }
  }

  day = calendar.today()
  save(edit tx, at, style_id, lines.map(line => {
    kind: Kind = if line.change < 0 { :write_off } else { :found }
    movement(at, style_id, line.color, line.size, day, kind, line.change.abs())
  }))
}

data NewMovement is Row {
  store_id: Int,
  style_id: Int,
  color: Text,
  size: Text,
  day: Date,
  kind: Kind,
  change: Int,
  net_sold: Int,
  account_id: Int,
  transfer_id: Int?,
}

// Every movement is made here, so its kind always decides what it does to the stock and the sales.
fn movement(
  at: AtStore,
  style_id: Int,
  color: Str,
  size: Str,
  day: Date,
  kind: Kind,
  quantity: Int,
  transfer_id: Int? = none,
) -> NewMovement {
  NewMovement {
    store_id: at.store_id,
    style_id,
    color,
    size,
    day,
    kind,
    change: quantity * kind.stock,
    net_sold: quantity * kind.sold,
    account_id: at.account_id,
    transfer_id,
  }
}

data ItemDay is Row { color: Text, size: Text, total: DayTotal }

data StockRow is Row {
  store_id: Int,
  style_id: Int,
  color: Text,
  size: Text,
  summary: Summary,
  spell_starts: List<Int>,
  spell_ends: List<Int>,
}

// Adds the lines that change anything, and works out their items' stock again.
fn save(edit tx: Tx, at: AtStore, style_id: Int, lines: [NewMovement]) {
  moved = lines.filter(line => line.change != 0)
  if moved.is_empty() { return }
  _ = tx.insert_all(access.movements_to_add(at), moved)

  (colors, sizes) = (moved.map(line => line.color), moved.map(line => line.size))
  item_days = tx.all<ItemDay>("""
    select color, size, day, sum(change)::bigint as change, sum(net_sold)::bigint as net_sold
    from {access.movements(at)}
    where style_id = {style_id}
      and (color, size) in (select * from unnest({colors}::text[], {sizes}::text[]))
    group by color, size, day order by color, size, day
    """)

  var rows = List<StockRow>()
  for days in item_days.chunks_by(each => (each.color[..], each.size[..])) {
    (color, size) = (days[0].color, days[0].size)
    totals = days.map(each => each.total)
    summary = history.summarize(totals) catch problem {
      index = lines.find_where(line => line.color == color and line.size == size)
        else panic("only the lines' items were read")
      fail refusal(problem, index + 1)
    }

    spells = history.spells_of(totals)
    rows.push(StockRow {
      store_id: at.store_id,
      style_id,
      color,
      size,
      summary,
      spell_starts: spells.map(spell => spell.start),
      spell_ends: spells.map(spell => spell.end),
    })
  }

  _ = tx.insert_all(access.stock(at), rows, on_conflict: """
    (style_id, store_id, color, size) do update set
      on_hand = excluded.on_hand, net_sold = excluded.net_sold,
      days_available = excluded.days_available, last_day = excluded.last_day,
      spell_starts = excluded.spell_starts, spell_ends = excluded.spell_ends
    """)
}

fn refusal(problem: history.Problem, line_number: Int) -> error.Error {
  match problem {
    :too_few => error.conflict(
      "Line {line_number} would take the stock below zero on that day or a later one.",
      code: "not_enough_stock",
    )
    :too_many => error.conflict(
      "Line {line_number} would take the stock over 100,000.",
      code: "too_much_stock",
    )
  }
}
