import json
import keys
import tasks
import server/db
import server/scenarios { Reply, host, wait }
import server/test_db
import ./raw_sql { commits_after }
import ./scenes { add_linen_shirt, admin, approve_as, plan_shirt, with_a_and_b, with_server }

with scenarios
with Keys, keys.KeyChecks = scenes.test_keys()

// Plans the shirt on another copy of the server, which is frozen before it can save anything until
// `pause` is over. A lock holds the plan at its last read for long enough to freeze it.
fn paused_plan(server: Str, pause: Duration) -> Reply {
  (_, reply) = tasks.all(
    () => expect commits_after(100ms, db.all_read_committed(), ["lock table movement"]),
    () => {
      wait(30ms)
      tasks.all(
        () => admin().with_host(server).post("/styles/1/plan", ""),
        () => {
          wait(30ms)
          host(server).pause(pause)
        },
      ).0
    },
  )

  reply
}

fn start_server(name: Str) {
  host(name).start_service(
    "HOST=0.0.0.0 HOSTS={name} PORT={scenarios.port} DATABASE_URL={test_db.url.replace("127.0.0.1", "server")}"
  )
}

// Returns the reply to a plan of the shirt that began before `meanwhile`, and was saved after it.
fn plan_around(meanwhile: fn()) -> Reply {
  start_server("slow")
  tasks.all(
    () => paused_plan("slow", 2s),
    () => {
      wait(500ms)
      meanwhile()
    },
  ).0
}

fn open_proposals() -> List<Int> {
  json.parse(admin().get("/proposals?style_id=1&status=proposed").body)
    .at("items")
    .items()
    .map(each => each.at("id").int())
}

test "a plan on the season's old end doesn't replace a newer one that proposes nothing" {
  with_a_and_b(() => {
    earlier = plan_around(() => {
      expect admin().patch("/styles/1", `{"season_ends":"2027-03-02"}`).status() == 204
      later = admin().post("/styles/1/plan", "")
      expect later.status() == 201 and later.json_at("proposal_ids") == "[]"
    })

    expect earlier.status() == 409 and earlier.text_at("code") == "newer_plan"
    expect admin().get("/proposals").int_at("items.size") == 0
  })
}

test "the later plan's proposal stays open, though nothing changed between the two" {
  with_a_and_b(() => {
    earlier = plan_around(() => expect plan_shirt() == "[1]")
    expect earlier.status() == 409 and earlier.text_at("code") == "newer_plan"
    expect open_proposals() == [1] and approve_as(admin(), 1).status() == 204
  })
}

test "a later plan of another style makes no difference" {
  with_a_and_b(() => {
    add_linen_shirt()
    earlier = plan_around(() => expect admin().post("/styles/2/plan", "").status() == 201)
    expect earlier.status() == 201 and open_proposals() == [1]
  })
}

// Each plan has a higher price than the one that began before it, so its margin tells which it is.
test "whatever order plans end in, and whatever their servers' clocks say, the newest is left" {
  set_time_limit(5m)
  turns = each([0, 1, 2], [0, 2, 1], [1, 0, 2], [1, 2, 0], [2, 0, 1], [2, 1, 0])
  skew = each(0s, 1h, -1h)
  with_a_and_b(() => {
    if skew != 0s { expect plan_shirt() == "[1]" }
    for at in 0..3 {
      start_server("copy{at}")
      host("copy{at}").move_clock(skew * at)
    }

    replies = tasks.map_index(3, at => {
      wait(300ms * at)
      price = json.object().put("price_cents", 4000 + 1000 * at).finish()
      expect admin().patch("/styles/1", price).status() == 204
      paused_plan("copy{at}", 1s + 300ms * (turns[at] - at))
    })

    for at, reply in replies {
      is_overtaken = turns[at + 1..].any(later => later < turns[at])
      expect reply.status() == if is_overtaken { 409 } else { 201 }
      if is_overtaken { expect reply.text_at("code") == "newer_plan" }
    }

    newest = replies[2].int_at("proposal_ids.0")
    expect open_proposals() == [newest]
    expect admin().get("/proposals/{newest}").int_at("transfers.0.extra_margin_cents") == 8 * 5000
  })
}

test "plans are saved, and in order, after the database's clock has been put back" {
  with_server(() => {
    scenes.propose_clearing_b()
    scenarios.move_clock(-1h)
    expect plan_around(() => expect plan_shirt() == "[2]").status() == 409
    scenarios.move_clock(-1h)
    expect plan_shirt() == "[3]" and open_proposals() == [3]
  })
}
