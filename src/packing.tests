import json
import keys
import tasks
import server/scenarios { Reply, TestClient }
import server/two_worlds
import ./scenes {
  admin, approve_as, broken_runs, handle, plan_shirt, record, send_movements, shelf, with_b_cleared,
  with_server,
}

with scenarios
with Keys, keys.KeyChecks = scenes.test_keys()

// Transfer 1 is 28 small from York to Leeds, and transfer 2 is Hull's 6 medium.
fn approved_transfers() -> (TestClient, TestClient, TestClient) {
  staff = broken_runs()
  _ = plan_shirt()
  expect approve_as(admin(), 1).status() == 204
  (staff[0], staff[1], staff[2])
}

test "a store gets its packing list once the proposal is approved" {
  with_server(() => {
    staff = broken_runs()
    _ = plan_shirt()
    expect staff[1].get("/stores/2/packing-list").int_at("items.size") == 0
    expect staff[0].get("/stores/1/incoming").int_at("items.size") == 0
    expect handle(staff[1], 2, "send", 1) == 409 and handle(staff[1], 2, "cancel", 1) == 409

    _ = approve_as(admin(), 1)
    expect staff[1].get("/stores/2/packing-list").json_at("items")
      == `[{"id":1,"status":"approved","style_id":1,"style":"Oxford shirt","from_store_id":2,`
        + `"from_store":"York","to_store_id":1,"to_store":"Leeds",`
        + `"lines":[{"color":"blue","size":"S","quantity":28}]}]`
    expect staff[0].get("/stores/1/packing-list").int_at("items.size") == 0
    expect staff[0].get("/stores/1/incoming").int_at("items.size") == 2
    expect staff[1].get("/stores/2/incoming").int_at("items.size") == 0
    expect staff[1].get("/stores/1/incoming").status() == 403
  })
}

test "a parcel is sent by its donor, and then taken in by its receiver, once" {
  with_server(() => {
    (leeds, york, hull) = approved_transfers()
    expect handle(leeds, 1, "receive", 1) == 409
    expect handle(hull, 3, "send", 1) == 404 and handle(hull, 2, "send", 1) == 403
    expect handle(york, 2, "send", 1) == 204 and handle(hull, 3, "send", 2) == 204
    expect york.get("/stores/2/packing-list").int_at("items.size") == 0
    expect plan_shirt() == "[]"

    expect handle(york, 2, "cancel", 1) == 409 and handle(york, 2, "receive", 1) == 404
    expect tasks.map_index(2, _ => handle(leeds, 1, "receive", 1)).sorted() == [204, 409]
    expect handle(leeds, 1, "receive", 2) == 204
    expect [shelf(1), shelf(2), shelf(3)]
      == ["blue S 28, blue M 6, blue L 30", "blue S 12, blue M 1, blue L 2", ""]
    expect leeds.get("/stores/1/incoming").int_at("items.size") == 0
  })
}

test "canceling puts the pieces back, so that one can be sold" {
  with_server(() => {
    (leeds, _, hull) = approved_transfers()
    expect send_movements(hull, 3, "sale", "blue M 1").text_at("code") == "not_enough_stock"
    expect handle(leeds, 1, "cancel", 2) == 404 and handle(hull, 3, "cancel", 2) == 204
    expect send_movements(hull, 3, "sale", "blue M 1").status() == 204
    expect handle(hull, 3, "send", 2) == 409 and shelf(3) == "blue M 5"
  })
}

test "a parcel isn't both sent and put back" {
  with_server(() => {
    (_, _, hull) = approved_transfers()
    ends = tasks.map(["send", "cancel"], action => handle(hull, 3, action, 2))
    expect (ends == [204, 409] and shelf(3) == "")
      or (ends == [409, 204] and shelf(3) == "blue M 6")
  })
}

// A store's packing list or incoming list, with each parcel as in "1 sent".
fn listed(store_id: Int, list: Str) -> List<Text> {
  json.parse(admin().get("/stores/{store_id}/{list}").body)
    .at("items")
    .items()
    .map(slip => "{slip.at("id").int()} {slip.at("status").text()}")
}

fn expect_no_room(store_id: Int, action: Str) {
  refusal = admin().post("/stores/{store_id}/transfers/1/{action}", "")
  expect refusal.status() == 409 and refusal.text_at("code") == "too_much_stock"
}

test "a parcel stays incoming until its receiver has room for it" {
  with_b_cleared(() => {
    expect handle(admin(), 2, "send", 1) == 204
    record(1, "delivery", "blue S 99993")
    expect_no_room(1, "receive")
    expect listed(1, "incoming") == ["1 sent"]
    record(1, "sale", "blue S 1")
    expect handle(admin(), 1, "receive", 1) == 204 and shelf(1) == "blue S 100000, blue L 1"
  })
}

test "a parcel stays on the packing list if its donor has no room to take it back" {
  with_b_cleared(() => {
    record(2, "delivery", "blue S 99993")
    expect_no_room(2, "cancel")
    expect listed(2, "packing-list") == ["1 approved"]
  })
}

test "a parcel that was approved still goes once the season has ended" {
  with_b_cleared(() => {
    ended = json.object().put("season_ends", scenes.date(-1)).finish()
    expect admin().patch("/styles/1", ended).status() == 204
    expect listed(2, "packing-list") == ["1 approved"]
    expect handle(admin(), 2, "send", 1) == 204 and handle(admin(), 1, "receive", 1) == 204
    expect shelf(1) == "blue S 8, blue L 1"
  })
}

// Does something while the shirt has this price, which is then put back. Only a margin tells of it.
fn at_price(price_cents: Int, path: Str) -> Reply {
  _ = admin().patch("/styles/1", json.object().put("price_cents", price_cents).finish())
  expect admin().post(path, "").status() < 300
  admin().patch("/styles/1", `{"price_cents":4000}`)
}

fn look_and_try(staff: [TestClient], steps: [(Int, Str, Int)]) {
  for (store_id, action, id) in steps {
    client = staff[store_id - 1]
    for list in ["packing-list", "incoming"] { _ = client.get("/stores/{store_id}/{list}") }
    _ = handle(client, store_id, action, id)
  }
}

// Every reply in the scene is compared, and then every route that the test can find, with its
// refusals. The access test has the writes that are only for merchandisers.
test "nothing that staff are sent depends on a transfer's margin" {
  set_time_limit(5m)
  two_worlds.run(
    with_server,
    worlds => {
      staff = broken_runs()
      for path in ["/styles/1/plan", "/proposals/1/approve"] {
        _ = worlds.secretly_either(
          owner: admin(),
          outsiders: staff,
          () => at_price(5000, path),
          () => at_price(7001, path),
        )

        // These are all refused until it's approved. Then one parcel is delivered, and one
        // canceled.
        look_and_try(staff, [
          (1, "receive", 1),
          (2, "send", 1),
          (2, "cancel", 1),
          (3, "cancel", 2),
          (3, "send", 2),
          (1, "receive", 2),
          (1, "receive", 1),
        ])
      }
    },
    except: [
      "POST /stores",
      "PATCH /stores/:store_id",
      "POST /accounts",
      "POST /accounts/:id/token",
      "POST /styles",
      "PATCH /styles/:style_id",
      "POST /styles/:style_id/forecast",
      "POST /styles/:style_id/plan",
      "POST /proposals/:id/approve",
      "POST /proposals/:id/reject",
    ],
  )
}
