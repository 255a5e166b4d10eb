// Store staff count a style's pieces, and the stock is brought into line with what they counted.
import error
import json { Json }
import server/db { Tx }
import server/http
import server/row_ids
import server/verbs { Verbs }
import ./access { AtStore }
import ./ledger { Correction, Total }
import ./parcels { ItemInDoubt }
import ./styles
import ./values { Name, Pieces }

pub fn add_routes(edit router: http.Router<Text>) {
  router.change("POST /stores/:store_id/styles/:style_id/count", record_count)
}

data CountedLine is Json { color: Name, size: Name, counted: Pieces }

type CountedLines = List<CountedLine>
  where not it.is_empty() and Set.of(it.map(line => (line.color, line.size))).size == it.size,
    "must have at least one line, and no color and size twice"

data Count is Json { lines: CountedLines }

data ComparedLine is Json { color: Name, size: Name, counted: Pieces, change: Int }

// These come from the request, so a retry's reply can't show a row that has since been deleted.
ComparedLine is row_ids.Searchable {
  skip color
  skip size
}

data Compared is Json { lines: List<ComparedLine> }

// The stock is read and corrected in one transaction, so no sale can come between the two.
fn record_count(at: AtStore, edit tx: Tx, style_id: Int, count: Count) -> Compared {
  // The ledger is told once, for the caller's store, just the changes that are in the reply.
  claim ledger.correct.calls.size <= 1 and ledger.record never called
  claim if succeeds {
    any ledger.correct(_, place, style, told) returned _ {
      place.store_id == at.store_id
        and style == style_id
        and told.size == result.lines.size
        and every index, line in result.lines {
          told[index].color == line.color
            and told[index].size == line.size
            and told[index].change == line.change
        }
    }
  }

  claim if succeeds {
    any ledger.on_hand returned stock {
      any parcels.unsent_totals returned packed {
        is_in_line(result.lines, count.lines, stock, packed)
      }
    }
  }

  claim if succeeds {
    any parcels.items_in_doubt returned items { finds_none_of(result.lines, items) }
  }

  range = error.found(styles.find(edit tx, style_id)).range.value
  for line in count.lines { range.check_line(line.color, line.size) }

  on_hand = ledger.on_hand(edit tx, at, style_id)
  unsent = parcels.unsent_totals(edit tx, at, style_id)
  lines = compare(count.lines, on_hand, unsent) catch short {
    fail error.conflict(
      "Line {short.line_number} has fewer pieces than the store has still to send. Count those too, or cancel the transfer if they're missing.",
      code: "not_enough_stock",
    )
  }

  ledger.correct(edit tx, at, style_id, lines.map(line => Correction {
    color: line.color,
    size: line.size,
    change: line.change,
  }))

  // This is last, since the ledger's `not_enough_stock` comes first too. Failing undoes the rest.
  in_doubt = parcels.items_in_doubt(edit tx, at, style_id)
  check_finds(lines, in_doubt) catch doubt {
    fail error.conflict(
      "Line {doubt.line_number} has extra pieces that may be those of transfer {doubt.transfer_id}, which isn't yet received. Receive the parcel, count again, or leave the line out.",
      code: "parcel_under_way",
    )
  }

  Compared { lines }
}

data ShortOfParcels { line_number: Int }

// Staff count the whole building, and that includes the parcels that are still to be sent. Those
// have left the stock already, so they can be neither found nor written off.
fn compare(lines: [CountedLine], on_hand: [Total], unsent: [Total]) -> List<ComparedLine> {
  claim succeeds == every line in lines { line.counted >= held(unsent, line.color, line.size) }
  claim if succeeds { is_in_line(result, lines, on_hand, unsent) }

  // No store is left with less than nothing, or with a piece that's promised to another.
  claim if succeeds {
    every line in result {
      0
        <= held(on_hand, line.color, line.size) + line.change
        <= line.counted - held(unsent, line.color, line.size)
    }
  }

  if lines.find_where(line => line.counted < pieces_of(line, unsent)) is some(index) {
    fail ShortOfParcels { line_number: index + 1 }
  }

  lines.map(line => ComparedLine {
    color: line.color,
    size: line.size,
    counted: line.counted,
    change: line.counted - pieces_of(line, on_hand) - pieces_of(line, unsent),
  })
}

fn pieces_of(item: CountedLine, totals: [Total]) -> Int {
  claim result == held(totals, item.color, item.size)

  totals
    .filter(each => each.color == item.color and each.size == item.size)
    .sum(each => each.quantity)
}

data MayBeInParcel { line_number: Int, transfer_id: Int }

// The records can't tell where a parcel that's under way really is, so extra pieces of its colors
// and sizes may be the parcel's own.
fn check_finds(lines: [ComparedLine], in_doubt: [ItemInDoubt]) {
  claim succeeds == finds_none_of(lines, in_doubt)

  for index, line in lines {
    if line.change <= 0 { continue }
    item = in_doubt.first_where(each => each.color == line.color and each.size == line.size)
      else continue
    fail MayBeInParcel { line_number: index + 1, transfer_id: item.transfer_id }
  }
}

spec fn finds_none_of(lines: [ComparedLine], items: [ItemInDoubt]) -> Bool {
  every line in lines {
    every item in items {
      if line.color == item.color and line.size == item.size { line.change <= 0 }
    }
  }
}

// Each line is answered in its place, and after its change the building has what was counted.
spec fn is_in_line(
  answers: [ComparedLine],
  lines: [CountedLine],
  on_hand: [Total],
  unsent: [Total],
) -> Bool {
  answers.size == lines.size and every at, line in lines {
    answers[at].color == line.color
      and answers[at].size == line.size
      and answers[at].counted == line.counted
      and held(on_hand, line.color, line.size)
          + answers[at].change
          + held(unsent, line.color, line.size)
        == line.counted
  }
}

spec fn held(totals: [Total], color: Str, size: Str) -> Int {
  totals.sum(each => if each.color == color and each.size == size { each.quantity } else { 0 })
}
