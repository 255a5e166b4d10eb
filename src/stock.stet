// Store staff record what comes in and goes out, and look at what they have.
import error
import json { Json }
import sql { Row }
import time { Date }
import server/db { Page, Tx }
import server/http
import server/verbs { Verbs }
import ./access { AtStore }
import ./ledger { Entry, Kind, Line }
import ./styles
import ./values { Day, Paging }

pub fn add_routes(edit router: http.Router<Text>) {
  router.change("POST /stores/:store_id/styles/:style_id/movements", record_movements)
  router.query("GET /stores/:store_id/styles/:style_id/movements", list_movements)
}

type Lines = List<Line> where not it.is_empty(), "can't be empty"

data NewMovements is Json { kind: Kind, day: Day? = none, lines: Lines }

fn record_movements(at: AtStore, edit tx: Tx, style_id: Int, new: NewMovements) {
  range = error.found(styles.find(edit tx, style_id)).range.value
  if not new.lines.all(line => range.colors.has(line.color) and range.sizes.has(line.size)) {
    fail error.bad_request("A line has a color or a size that the style doesn't come in.")
  }

  today = ledger.today()
  day: Date = new.day else today
  if day > today { fail error.bad_request("day can't be after today, in UTC.") }
  ledger.record(edit tx, at, Entry { style_id, kind: new.kind, day, lines: new.lines })
}

data Movement is Json, Row {
  id: Int,
  day: Date,
  kind: Kind,
  color: Text,
  size: Text,
  change: Int,
  account_id: Int,
}

fn list_movements(at: AtStore, edit tx: Tx, style_id: Int, paging: Paging) -> Page<Movement> {
  _ = error.found(styles.find(edit tx, style_id))
  tx.page<Movement>(access.movements(at).where("style_id = {style_id}"), "id", paging.page())
}
