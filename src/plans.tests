import json
import keys
import tasks
import server/scenarios { Reply, host, wait }
import server/test_db
import ./raw_sql { commits_after, outcome_of, tables_changed_by }
import ./scenes {
  add_linen_shirt, admin, approve_as, broken_runs, plan_shirt, record, shelf, with_a_and_b,
  with_server,
}

with scenarios
with Keys, keys.KeyChecks = scenes.test_keys()

test "a plan completes one store's sizes from a donor that keeps its own and one that's cleared" {
  with_server(() => {
    staff = broken_runs()
    expect staff[0].post("/styles/1/plan", "").status() == 403
    expect plan_shirt() == "[1]"
    expect staff[0].get("/proposals/1").status() == 403

    // There are 30 days to go, and a parcel takes 2, so Leeds can sell 28 more of each size.
    proposed = admin().get("/proposals/1")
    expect proposed.int_at("to_store_id") == 1 and proposed.int_at("transfers.size") == 2
    expect proposed.json_at("transfers.0")
      == `{"id":1,"proposal_id":1,"from_store_id":2,"status":"proposed","purpose":"complete_core_sizes",`
        + `"extra_margin_cents":84000,"shipping_cents":2200,"lines":[{"color":"blue","size":"S","quantity":28}]}`
    expect proposed.json_at("transfers.1")
      == `{"id":2,"proposal_id":1,"from_store_id":3,"status":"proposed","purpose":"clear_style",`
        + `"extra_margin_cents":18000,"shipping_cents":1100,"lines":[{"color":"blue","size":"M","quantity":6}]}`
    expect shelf(3) == "blue M 6"
    expect outcome_of(["update transfer set shipping_cents = extra_margin_cents"])
      .contains("transfer_pays")
  })
}

test "nothing is proposed if it would arrive too late, or wouldn't pay for its shipping" {
  for (path, change) in [
    ("/styles/1", `{"season_ends":"2027-02-01"}`),
    ("/styles/1", `{"season_ends":"2027-03-03"}`),
    ("/styles/1", `{"price_cents":1070}`),
  ] {
    with_server(() => {
      _ = broken_runs()
      expect admin().patch(path, change).status() == 204
      expect plan_shirt() == "[]"
    })
  }
}

test "a new plan supersedes the last, even if two are made at once" {
  with_server(() => {
    _ = broken_runs()
    _ = tasks.map_index(2, _ => plan_shirt())
    expect admin().get("/proposals?style_id=1&status=proposed").int_at("items.size") == 1
    expect admin().get("/proposals?status=superseded").text_at("items.0.transfers.0.status")
      == "canceled"
    expect admin().get("/proposals?style_id=2").int_at("items.size") == 0
    expect admin().post("/styles/2/plan", "").status() == 404
  })
}

// A page of the shirt's proposals, with each as in "1 rejected".
fn listed(query: Str) -> List<Text> {
  json.parse(admin().get("/proposals?style_id=1&{query}").body)
    .at("items")
    .items()
    .map(each => "{each.at("id").int()} {each.at("status").text()}")
}

test "a style's proposals are listed oldest first, by status and by the page" {
  with_server(() => {
    scenes.propose_clearing_b()
    expect admin().post("/proposals/1/reject", "").status() == 204
    expect plan_shirt() == "[2]" and plan_shirt() == "[3]"
    expect listed("") == ["1 rejected", "2 superseded", "3 proposed"]
    for at, status in ["rejected", "superseded", "proposed"] {
      expect listed("status={status}") == ["{at + 1} {status}"]
      expect admin().get("/proposals?style_id=1").json_at("items.{at}.transfers.0.lines")
        == `[{"color":"blue","size":"S","quantity":8}]`
    }

    expect listed("limit=2") == ["1 rejected", "2 superseded"]
    last_page = "limit=2&after={admin().get("/proposals?style_id=1&limit=2").text_at("next")}"
    expect listed(last_page) == ["3 proposed"]
    expect json.parse(admin().get("/proposals?style_id=1&{last_page}").body).at("next").opt_text()
      is none
    expect admin().get("/proposals?style_id=1&status=sent").status() == 400
  })
}

// A large plan takes so long to save that it would lose every conflict with a till. This sends no
// idempotency keys, which share a table but have a row each.
test "saving a plan changes no table that a till changes" {
  with_server(() => {
    _ = broken_runs()
    by_plans = tables_changed_by(() => expect plan_shirt() == "[1]" and plan_shirt() == "[2]")
    by_tills = tables_changed_by(
      () => for kind in ["delivery", "sale", "return", "write_off"] { record(1, kind, "blue S 1") }
    )

    expect by_plans.has("transfer_line") and by_tills.has("movement")
    expect by_plans.intersection(by_tills).keys() == []
  })
}

// ## Plans that overlap
// Plans the shirt on another copy of the server, which is frozen before it can save anything until
// `pause` is over. A lock holds the plan at its last read for long enough to freeze it.
fn paused_plan(server: Str, pause: Duration) -> Reply {
  (_, reply) = tasks.all(
    () => expect commits_after(100ms, db.all_read_committed(), ["lock table movement"]),
    () => {
      wait(30ms)
      tasks.all(
        () => admin().with_host(server).post("/styles/1/plan", ""),
        () => {
          wait(30ms)
          host(server).pause(pause)
        },
      ).0
    },
  )

  reply
}

fn start_server(name: Str) {
  host(name).start_service(
    "HOST=0.0.0.0 HOSTS={name} PORT={scenarios.port} DATABASE_URL={test_db.url.replace("127.0.0.1", "server")}"
  )
}

// Returns the reply to a plan of the shirt that began before `meanwhile`, and was saved after it.
fn plan_around(meanwhile: fn()) -> Reply {
  start_server("slow")
  tasks.all(
    () => paused_plan("slow", 2s),
    () => {
      wait(500ms)
      meanwhile()
    },
  ).0
}

fn open_proposals() -> List<Int> {
  json.parse(admin().get("/proposals?style_id=1&status=proposed").body)
    .at("items")
    .items()
    .map(each => each.at("id").int())
}

test "a plan on the season's old end doesn't replace a newer one that proposes nothing" {
  with_a_and_b(() => {
    earlier = plan_around(() => {
      expect admin().patch("/styles/1", `{"season_ends":"2027-03-02"}`).status() == 204
      later = admin().post("/styles/1/plan", "")
      expect later.status() == 201 and later.json_at("proposal_ids") == "[]"
    })

    expect earlier.status() == 409 and earlier.text_at("code") == "newer_plan"
    expect admin().get("/proposals").int_at("items.size") == 0
  })
}

test "the later plan's proposal stays open, though nothing changed between the two" {
  with_a_and_b(() => {
    earlier = plan_around(() => expect plan_shirt() == "[1]")
    expect earlier.status() == 409 and earlier.text_at("code") == "newer_plan"
    expect open_proposals() == [1] and approve_as(admin(), 1).status() == 204
  })
}

test "a later plan of another style makes no difference" {
  with_a_and_b(() => {
    add_linen_shirt()
    earlier = plan_around(() => expect admin().post("/styles/2/plan", "").status() == 201)
    expect earlier.status() == 201 and open_proposals() == [1]
  })
}

// Each plan has a higher price than the one that began before it, so its margin tells which it is.
test "whatever order plans end in, and whatever their servers' clocks say, the newest is left" {
  set_time_limit(5m)
  turns = each([0, 1, 2], [0, 2, 1], [1, 0, 2], [1, 2, 0], [2, 0, 1], [2, 1, 0])
  skew = each(0s, 1h, -1h)
  with_a_and_b(() => {
    if skew != 0s { expect plan_shirt() == "[1]" }
    for at in 0..3 {
      start_server("copy{at}")
      host("copy{at}").move_clock(skew * at)
    }

    replies = tasks.map_index(3, at => {
      wait(300ms * at)
      price = json.object().put("price_cents", 4000 + 1000 * at).finish()
      expect admin().patch("/styles/1", price).status() == 204
      paused_plan("copy{at}", 1s + 300ms * (turns[at] - at))
    })

    for at, reply in replies {
      is_overtaken = turns[at + 1..].any(later => later < turns[at])
      expect reply.status() == if is_overtaken { 409 } else { 201 }
      if is_overtaken { expect reply.text_at("code") == "newer_plan" }
    }

    newest = replies[2].int_at("proposal_ids.0")
    expect open_proposals() == [newest]
    expect admin().get("/proposals/{newest}").int_at("transfers.0.extra_margin_cents") == 8 * 5000
  })
}

test "plans are saved, and in order, after the database's clock has been put back" {
  with_server(() => {
    scenes.propose_clearing_b()
    scenarios.move_clock(-1h)
    expect plan_around(() => expect plan_shirt() == "[2]").status() == 409
    scenarios.move_clock(-1h)
    expect plan_shirt() == "[3]" and open_proposals() == [3]
  })
}
