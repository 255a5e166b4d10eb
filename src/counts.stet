// Store staff count a style's pieces, and the stock is brought into line with what they counted.
import error
import json { Json }
import server/db { Tx }
import server/http
import server/row_ids
import server/verbs { Verbs }
import ./access { AtStore }
import ./ledger { Correction, Line }
import ./parcels
import ./styles
import ./values { Name, Pieces }

pub fn add_routes(edit router: http.Router<Text>) {
  router.change("POST /stores/:store_id/styles/:style_id/count", record_count)
}

data CountedLine is Json { color: Name, size: Name, counted: Pieces }

type CountedLines = List<CountedLine>
  where not it.is_empty() and Set.of(it.map(line => (line.color, line.size))).size == it.size,
    "must have at least one line, and no color and size twice"

data Count is Json { lines: CountedLines }

data ComparedLine is Json { color: Name, size: Name, counted: Pieces, change: Int }

// These come from the request, so a retry's reply can't show a row that has since been deleted.
ComparedLine is row_ids.Searchable {
  skip color
  skip size
}

data Compared is Json { lines: List<ComparedLine> }

// The stock is read and corrected in one transaction, so no sale can come between the two.
fn record_count(at: AtStore, edit tx: Tx, style_id: Int, count: Count) -> Compared {
  range = error.found(styles.find(edit tx, style_id)).range.value
  if not count.lines.all(line => range.item(line.color, line.size) is not none) {
    fail error.bad_request("A line has a color or a size that the style doesn't come in.")
  }

  on_hand = ledger.on_hand(edit tx, at, style_id)
  unsent = parcels.unsent_lines(edit tx, at, style_id)
  lines = compare(count.lines, on_hand, unsent) catch short {
    fail error.conflict(
      "Line {short.line_number} has fewer pieces than the store has still to send. Count those too, or cancel the transfer if they're missing.",
      code: "not_enough_stock",
    )
  }

  ledger.correct(edit tx, at, style_id, lines.map(line => Correction {
    color: line.color,
    size: line.size,
    change: line.change,
  }))

  Compared { lines }
}

data ShortOfParcels { line_number: Int }

// Staff count the whole building, and that includes the parcels that are still to be sent. Those
// have left the stock already, so they can be neither found nor written off.
fn compare(lines: [CountedLine], on_hand: [Line], unsent: [Line]) -> List<ComparedLine> {
  if lines.find_where(line => line.counted < pieces_of(line, unsent)) is some(index) {
    fail ShortOfParcels { line_number: index + 1 }
  }

  lines.map(line => ComparedLine {
    color: line.color,
    size: line.size,
    counted: line.counted,
    change: line.counted - pieces_of(line, on_hand) - pieces_of(line, unsent),
  })
}

fn pieces_of(item: CountedLine, held: [Line]) -> Int {
  held.sum(each => if each.color == item.color and each.size == item.size {
    each.quantity
  } else {
    0
  })
}
