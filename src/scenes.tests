// Helpers for tests that run the real server beside an empty database, on a simulated network and
// clock. The clock starts on 2027-03-01.
import json
import keys { FakeKeys }
import time
import server/db { Schema }
import server/scenarios { Reply, TestClient, as_user }
import server/test_db
import ./database
import ./main

pub const admin_token: Str = "the admin's token for tests"

// The test database accepts any client, so its password is empty.
pub fn test_keys() -> FakeKeys {
  FakeKeys.with_keys([("DATABASE_URL", "".bytes), ("ADMIN_TOKEN", admin_token.bytes)])
}

pub fn with_server(scene: fn()) { test_db.run(main.main, database.Migrations.steps, scene) }

pub fn with_token(name: Str, token: Str) -> TestClient {
  as_user(name).with_header("authorization", "Bearer {token}")
}

pub fn admin() -> TestClient { with_token("admin", admin_token) }

pub fn store_body(name: Str, parcel_cents: Int = 800) -> Text {
  json.object()
    .put("name", name)
    .put("parcel_cents", parcel_cents)
    .put("piece_cents", 50)
    .put("transit_days", 2)
    .finish()
}

// Adds a store, and returns its id.
pub fn open_store(name: Str) -> Int { admin().post("/stores", store_body(name)).int_at("id") }

// Adds an account for one of a store's staff, and signs them in.
pub fn hire(name: Str, store_id: Int) -> TestClient {
  body = json.object().put("name", name).put("role", "store_staff").put("store_id", store_id)
  id = admin().post("/accounts", body.finish()).int_at("id")
  with_token(name, admin().post("/accounts/{id}/token", "").text_at("token"))
}

// A piece earns $30 more if it's sold than if it's left, and there are 30 days to go.
pub const shirt_body: Str = """
  \{"name":"Oxford shirt","colors":["blue","white"],"sizes":["S","M","L","XL"],
  "core_sizes":["S","M","L"],"price_cents":4000,"leftover_cents":1000,"season_ends":"2027-03-31"}
  """

// Adds that style, whose id is 1.
pub fn add_shirt() { expect admin().post("/styles", shirt_body).int_at("id") == 1 }

// Adds a second style like it, whose id is 2.
pub fn add_linen_shirt() {
  expect admin().post("/styles", shirt_body.replace("Oxford", "Linen")).int_at("id") == 2
}

// Sends movements of the shirt. `lines` is written as "blue S 2, white M 1".
pub fn send_movements(
  client: TestClient,
  store_id: Int,
  kind: Str,
  lines: Str,
  day: Str? = none,
  style_id: Int = 1,
) -> Reply {
  when = if day is some(date) { json.quote(date) } else { "null" }
  client.post(
    "/stores/{store_id}/styles/{style_id}/movements",
    "\{\"kind\":\"{kind}\",\"day\":{when},\"lines\":{lines_json(lines, "quantity")}}",
  )
}

// The admin sends those movements, and they have to be accepted.
pub fn record(store_id: Int, kind: Str, lines: Str, day: Str? = none, style_id: Int = 1) {
  expect send_movements(admin(), store_id, kind, lines, day, style_id).status() == 204
}

// Sends a count of the shirt, whose `lines` are written as for `send_movements`.
pub fn send_count(client: TestClient, store_id: Int, lines: Str, style_id: Int = 1) -> Reply {
  client.post(
    "/stores/{store_id}/styles/{style_id}/count",
    "\{\"lines\":{lines_json(lines, "counted")}}",
  )
}

fn lines_json(lines: Str, field: Str) -> Text {
  var parts = List<Text>()
  for line in lines.split(',') {
    [color, size, number] = line.words().list() else panic("a line has three words")
    parts.push("\{\"color\":\"{color}\",\"size\":\"{size}\",\"{field}\":{number}}")
  }

  "[{parts.join(",")}]"
}

// Returns what a store has of the shirt, in the form that `record` takes.
pub fn shelf(store_id: Int) -> Text {
  with db.Pool = db.new_pool(), db.Db = test_db.of_scene() {
    db.all<Text>("""
      select color || ' ' || size || ' ' || on_hand from stock
      where store_id = {store_id} and on_hand > 0 order by color, size desc
      """)
      .join(", ")
  }
}

// Leeds (1) has sold out of blue small and medium, at one a day, and has only large left. York (2)
// has 40 small to spare, and sells its other core sizes. Hull (3) has only 6 medium, which don't
// sell. Each store's staff have the store's name.
pub fn broken_runs() -> List<TestClient> {
  add_shirt()
  staff = ["Leeds", "York", "Hull"].map(name => hire(name, open_store(name)))
  for (store_id, kind, lines, day) in [
    (1, "delivery", "blue S 10, blue M 10, blue L 58", "2027-02-02"),
    (1, "sale", "blue S 10, blue M 10, blue L 28", "2027-02-11"),
    (2, "delivery", "blue S 40, blue M 29, blue L 30", "2027-02-02"),
    (2, "sale", "blue M 28, blue L 28", "2027-02-20"),
    (3, "delivery", "blue M 6", "2027-02-02"),
  ] {
    expect send_movements(staff[store_id - 1], store_id, kind, lines, day).status() == 204
  }

  staff
}

// Stores A (1), B (2) and C (3), and a shirt that comes only in S and L, which are both core.
// Each movement is a store's id, a kind, its lines and its day.
pub fn three_stores(movements: [(Int, Str, Str, Str)], colors: Str = `["blue"]`) {
  body = shirt_body.replace(`["blue","white"]`, colors).replace(`"M",`, "").replace(`,"XL"`, "")
  expect admin().post("/styles", body).int_at("id") == 1
  for name in ["A", "B", "C"] { _ = open_store(name) }
  for (store_id, kind, lines, day) in movements { record(store_id, kind, lines, day) }
}

// Of those three, A and B were stocked 29 days ago. A sold its 10 small 20 days ago, and has 1
// large. B sold its 2 large that day, and has 8 small. C has never had the style.
fn sell_out_a_and_b() {
  three_stores([
    (1, "delivery", "blue S 10, blue L 1", "2027-01-31"),
    (2, "delivery", "blue S 8, blue L 2", "2027-01-31"),
    (1, "sale", "blue S 10", "2027-02-09"),
    (2, "sale", "blue L 2", "2027-02-09"),
  ])
}

pub fn with_a_and_b(scene: fn()) {
  with_server(() => {
    sell_out_a_and_b()
    scene()
  })
}

// Proposal 1 has one transfer, which clears B's 8 small to A.
pub fn propose_clearing_b() {
  sell_out_a_and_b()
  expect plan_shirt() == "[1]"
}

// B's 8 small have left its stock for A, but are still in its stockroom.
pub fn with_b_cleared(scene: fn()) {
  with_a_and_b(() => {
    expect plan_shirt() == "[1]" and approve_as(admin(), 1).status() == 204
    scene()
  })
}

// B has sold 18 more large, and has 2 left. So proposal 1 tops A up with 7 of B's 8 small.
pub fn propose_topping_up_a() {
  sell_out_a_and_b()
  record(2, "delivery", "blue L 20", "2027-01-31")
  record(2, "sale", "blue L 18", "2027-02-09")
  expect plan_shirt() == "[1]"
}

// Plans the shirt, and returns the proposals' ids as JSON.
pub fn plan_shirt() -> Text { admin().post("/styles/1/plan", "").json_at("proposal_ids") }

// Describes each of a proposal's transfers, as in
// "clear_style: blue S 8 from B to A, for 24000 less 1200". Those are its margin and its shipping.
pub fn describe_proposal(id: Int) -> List<Text> {
  shown = json.parse(admin().get("/proposals/{id}").body)
  to = store_name(shown.at("to_store_id").int())
  shown.at("transfers").items().map(each => {
    from = store_name(each.at("from_store_id").int())
    lines = each.at("lines").items().map(line => {
      "{line.at("color").text()} {line.at("size").text()} {line.at("quantity").int()}"
    })

    cents = "{each.at("extra_margin_cents").int()} less {each.at("shipping_cents").int()}"
    "{each.at("purpose").text()}: {lines.join(", ")} from {from} to {to}, for {cents}"
  })
}

fn store_name(id: Int) -> Text { admin().get("/stores/{id}").text_at("name") }

// Plans the shirt, and describes the transfers of all of its proposals.
pub fn planned() -> List<Text> {
  json.decode<List<Int>>(plan_shirt()).flat_map(id => describe_proposal(id))
}

pub fn approve_as(client: TestClient, id: Int) -> Reply {
  client.post("/proposals/{id}/approve", "")
}

// Sends, cancels or receives a transfer, and returns the status.
pub fn handle(client: TestClient, store_id: Int, action: Str, transfer_id: Int) -> Int {
  client.post("/stores/{store_id}/transfers/{transfer_id}/{action}", "").status()
}

// The date that's this many days after 2027-03-01.
pub fn date(days: Int) -> Text {
  "{time.Date { year: 2027, month: 3, day: 1 }.plus_days(days) else panic("that's a date")}"
}

data SentStep is json.Json { from: Text, percent: Int }

// Each step is a day, as `date` counts them, and a percent.
pub fn forecast_body(steps: [(Int, Int)], enough_days: Int = 7) -> Text {
  curve = steps.map(((day, percent)) => SentStep { from: date(day), percent })
  json.object().put("enough_days", enough_days).put("curve", curve).finish()
}

pub fn set_curve(steps: [(Int, Int)], enough_days: Int = 7, style_id: Int = 1) {
  body = forecast_body(steps, enough_days)
  expect admin().post("/styles/{style_id}/forecast", body).status() == 204
}
