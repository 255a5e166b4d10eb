// Store staff count a style's pieces, and the stock is brought into line with what they counted.
import error
import json { Json }
import server/db { Tx }
import server/http
import server/row_ids
import server/verbs { Verbs }
import ./access { AtStore }
import ./ledger { Correction, Line }
import ./styles
import ./values { Name, Pieces }

pub fn add_routes(edit router: http.Router<Text>) {
  router.change("POST /stores/:store_id/styles/:style_id/count", record_count)
}

data CountedLine is Json { color: Name, size: Name, counted: Pieces }

type CountedLines = List<CountedLine>
  where not it.is_empty() and Set.of(it.map(line => (line.color, line.size))).size == it.size,
    "must have at least one line, and no color and size twice"

data Count is Json { lines: CountedLines }

data ComparedLine is Json { color: Name, size: Name, counted: Pieces, change: Int }

// These come from the request, so a retry's reply can't show a row that has since been deleted.
ComparedLine is row_ids.Searchable {
  skip color
  skip size
}

data Compared is Json { lines: List<ComparedLine> }

// The stock is read and corrected in one transaction, so no sale can come between the two.
fn record_count(at: AtStore, edit tx: Tx, style_id: Int, count: Count) -> Compared {
  range = error.found(styles.find(edit tx, style_id)).range.value
  if not count.lines.all(line => range.item(line.color, line.size) is not none) {
    fail error.bad_request("A line has a color or a size that the style doesn't come in.")
  }

  lines = compare(count.lines, ledger.on_hand(edit tx, at, style_id))
  ledger.correct(edit tx, at, style_id, lines.map(line => Correction {
    color: line.color,
    size: line.size,
    change: line.change,
  }))

  Compared { lines }
}

fn compare(lines: [CountedLine], on_hand: [Line]) -> List<ComparedLine> {
  lines.map(line => ComparedLine {
    color: line.color,
    size: line.size,
    counted: line.counted,
    change: line.counted - pieces_of(line, on_hand),
  })
}

fn pieces_of(item: CountedLine, held: [Line]) -> Int {
  held.sum(each => if each.color == item.color and each.size == item.size {
    each.quantity
  } else {
    0
  })
}
