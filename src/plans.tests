import json
import keys
import tasks
import server/scenarios
import server/test_db
import ./scenes {
  admin, approve_as, broken_runs, database_refuses, plan_shirt, record, shelf, with_server,
}

with scenarios
with Keys, keys.KeyChecks = scenes.test_keys()

test "a plan completes one store's sizes from a donor that keeps its own and one that's cleared" {
  with_server(() => {
    staff = broken_runs()
    expect staff[0].post("/styles/1/plan", "").status() == 403
    expect plan_shirt() == "[1]"
    expect staff[0].get("/proposals/1").status() == 403

    // There are 30 days to go, and a parcel takes 2, so Leeds can sell 28 more of each size.
    proposed = admin().get("/proposals/1")
    expect proposed.int_at("to_store_id") == 1 and proposed.int_at("transfers.size") == 2
    expect proposed.json_at("transfers.0")
      == `{"id":1,"proposal_id":1,"from_store_id":2,"status":"proposed","purpose":"complete_core_sizes",`
        + `"extra_margin_cents":84000,"shipping_cents":2200,"lines":[{"color":"blue","size":"S","quantity":28}]}`
    expect proposed.json_at("transfers.1")
      == `{"id":2,"proposal_id":1,"from_store_id":3,"status":"proposed","purpose":"clear_style",`
        + `"extra_margin_cents":18000,"shipping_cents":1100,"lines":[{"color":"blue","size":"M","quantity":6}]}`
    expect shelf(3) == "blue M 6"
    expect database_refuses("update transfer set shipping_cents = extra_margin_cents")
  })
}

test "nothing is proposed if it would arrive too late, or wouldn't pay for its shipping" {
  for (path, change) in [
    ("/styles/1", `{"season_ends":"2027-02-01"}`),
    ("/styles/1", `{"season_ends":"2027-03-03"}`),
    ("/styles/1", `{"price_cents":1070}`),
  ] {
    with_server(() => {
      _ = broken_runs()
      expect admin().patch(path, change).status() == 204
      expect plan_shirt() == "[]"
    })
  }
}

test "a new plan supersedes the last, even if two are made at once" {
  with_server(() => {
    _ = broken_runs()
    _ = tasks.map_index(2, _ => plan_shirt())
    expect admin().get("/proposals?style_id=1&status=proposed").int_at("items.size") == 1
    expect admin().get("/proposals?status=superseded").text_at("items.0.transfers.0.status")
      == "canceled"
    expect admin().get("/proposals?style_id=2").int_at("items.size") == 0
    expect admin().post("/styles/2/plan", "").status() == 404
  })
}

// Every table's name and rows, including the tables that libraries keep.
fn all_tables() -> List<List<Text?>> {
  test_db.rows("""
    select tablename::text, query_to_xml(format('table %I', tablename), true, false, '')::text
    from pg_tables where schemaname = 'public'
    """)
}

fn tables_changed_by(work: fn()) -> Set<Text> {
  before = all_tables()
  work()
  Set.of(all_tables().filter(each => not before.has(each)).filter_map(each => each[0]))
}

// A large plan takes so long to save that it would lose every conflict with a till. This sends no
// idempotency keys, which share a table but have a row each.
test "saving a plan changes no table that a till changes" {
  with_server(() => {
    _ = broken_runs()
    by_plans = tables_changed_by(() => expect plan_shirt() == "[1]" and plan_shirt() == "[2]")
    by_tills = tables_changed_by(
      () => for kind in ["delivery", "sale", "return", "write_off"] {
        expect record(admin(), 1, kind, "blue S 1").status() == 204
      }
    )

    expect by_plans.has("transfer_line") and by_tills.has("movement")
    expect by_plans.intersection(by_tills).keys() == []
  })
}

// ## Who can receive a style
// Plans the shirt for the stores A, B and C, and describes each transfer.
fn planned() -> List<Text> {
  var transfers = List<Text>()
  for id in json.decode<List<Int>>(plan_shirt()) {
    shown = json.parse(admin().get("/proposals/{id}").body)
    to = ["A", "B", "C"][shown.at("to_store_id").int() - 1]
    for each in shown.at("transfers").decode<List<TransferView>>() {
      found = each.row.value
      from = ["A", "B", "C"][found.from_store_id - 1]
      lines = each.lines.map(line => "{line.quantity} {line.size}").join(", ")
      cents = "{found.extra_margin_cents} less {found.shipping_cents}"
      transfers.push("{found.purpose}: {lines} from {from} to {to}, for {cents}")
    }
  }

  transfers
}

fn records(store_id: Int, kind: Str, lines: Str, day: Str? = none) {
  expect record(admin(), store_id, kind, lines, day).status() == 204
}

fn stock_only_c() {
  scenes.three_stores([
    (3, "delivery", "blue S 20, blue L 20", "2027-01-31"),
    (3, "sale", "blue S 6, blue L 6", "2027-02-19"),
  ])
}

test "a stray piece doesn't get a store sent the style" {
  (comes_by, goes_by) = each(("return", "sale"), ("delivery", "write_off"))
  with_server(() => {
    stock_only_c()
    records(2, comes_by, "blue S 1")
    expect planned() == []
    records(2, goes_by, "blue S 1")
    expect planned() == []
  })
}

test "a store can receive a style only while it has a net sale of it" {
  with_server(() => {
    stock_only_c()
    records(2, "delivery", "blue S 1")
    records(2, "sale", "blue S 1")
    expect planned() == ["complete_core_sizes: 8 S, 8 L from C to B, for 48000 less 1600"]
    records(2, "return", "blue S 1")
    refusal = approve_as(admin(), 1)
    expect refusal.status() == 409 and refusal.text_at("code") == "cannot_receive"
    expect shelf(3) == "blue S 14, blue L 14"
    expect admin().get("/proposals/1").text_at("status") == "proposed"

    // That reason comes ahead of any other. One size's net sale is enough, whatever another's is.
    records(3, "write_off", "blue S 14")
    expect approve_as(admin(), 1).text_at("code") == "cannot_receive"
    records(2, "sale", "blue S 1")
    records(2, "return", "blue L 2")
    expect approve_as(admin(), 1).text_at("code") == "not_in_stock"
  })
}
