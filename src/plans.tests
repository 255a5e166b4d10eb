import keys
import tasks
import server/scenarios
import ./raw_sql { outcome_of, tables_changed_by }
import ./scenes { admin, broken_runs, plan_shirt, record, shelf, with_server }

with scenarios
with Keys, keys.KeyChecks = scenes.test_keys()

test "a plan completes one store's sizes from a donor that keeps its own and one that's cleared" {
  with_server(() => {
    staff = broken_runs()
    expect staff[0].post("/styles/1/plan", "").status() == 403
    expect plan_shirt() == "[1]"
    expect staff[0].get("/proposals/1").status() == 403

    // There are 30 days to go, and a parcel takes 2, so Leeds can sell 28 more of each size.
    proposed = admin().get("/proposals/1")
    expect proposed.int_at("to_store_id") == 1 and proposed.int_at("transfers.size") == 2
    expect proposed.json_at("transfers.0")
      == `{"id":1,"proposal_id":1,"from_store_id":2,"status":"proposed","purpose":"complete_core_sizes",`
        + `"extra_margin_cents":84000,"shipping_cents":2200,"lines":[{"color":"blue","size":"S","quantity":28}]}`
    expect proposed.json_at("transfers.1")
      == `{"id":2,"proposal_id":1,"from_store_id":3,"status":"proposed","purpose":"clear_style",`
        + `"extra_margin_cents":18000,"shipping_cents":1100,"lines":[{"color":"blue","size":"M","quantity":6}]}`
    expect shelf(3) == "blue M 6"
    expect outcome_of(["update transfer set shipping_cents = extra_margin_cents"])
      .contains("transfer_pays")
  })
}

test "nothing is proposed if it would arrive too late, or wouldn't pay for its shipping" {
  for (path, change) in [
    ("/styles/1", `{"season_ends":"2027-02-01"}`),
    ("/styles/1", `{"season_ends":"2027-03-03"}`),
    ("/styles/1", `{"price_cents":1070}`),
  ] {
    with_server(() => {
      _ = broken_runs()
      expect admin().patch(path, change).status() == 204
      expect plan_shirt() == "[]"
    })
  }
}

test "a new plan supersedes the last, even if two are made at once" {
  with_server(() => {
    _ = broken_runs()
    _ = tasks.map_index(2, _ => plan_shirt())
    expect admin().get("/proposals?style_id=1&status=proposed").int_at("items.size") == 1
    expect admin().get("/proposals?status=superseded").text_at("items.0.transfers.0.status")
      == "canceled"
    expect admin().get("/proposals?style_id=2").int_at("items.size") == 0
    expect admin().post("/styles/2/plan", "").status() == 404
  })
}

// A large plan takes so long to save that it would lose every conflict with a till. This sends no
// idempotency keys, which share a table but have a row each.
test "saving a plan changes no table that a till changes" {
  with_server(() => {
    _ = broken_runs()
    by_plans = tables_changed_by(() => expect plan_shirt() == "[1]" and plan_shirt() == "[2]")
    by_tills = tables_changed_by(
      () => for kind in ["delivery", "sale", "return", "write_off"] { record(1, kind, "blue S 1") }
    )

    expect by_plans.has("transfer_line") and by_tills.has("movement")
    expect by_plans.intersection(by_tills).keys() == []
  })
}
