// Tests of the whole server, across its features.
import json
import keys
import random
import tasks
import server/access_test { Customer }
import server/scenarios { TestClient, day, kill, start, wait }
import ./scenes {
  add_linen_shirt, add_shirt, admin, approve_as, broken_runs, handle, hire, open_store, plan_shirt,
  record, send_movements, shelf, with_server,
}

with scenarios
with Keys, keys.KeyChecks = scenes.test_keys()

test "whatever fails, an approval and a receipt each move their pieces once" {
  set_time_limit(5m)
  with_server(() => {
    staff = broken_runs()
    _ = plan_shirt()
    (merchandiser, leeds) = (with_key(admin()), with_key(staff[0]))
    simulate(() => {
      _ = approve_as(merchandiser, 1)
      _ = staff[2].post("/stores/3/transfers/2/send", "")
      _ = leeds.post("/stores/1/transfers/2/receive", "")
    })

    expect approve_as(merchandiser, 1).status() == 204
    _ = handle(staff[2], 3, "send", 2)
    expect handle(leeds, 1, "receive", 2) == 204
    expect [shelf(1), shelf(2), shelf(3)]
      == ["blue M 6, blue L 30", "blue S 12, blue M 1, blue L 2", ""]
  })
}

fn with_key(client: TestClient) -> TestClient { client.with_header("idempotency-key", "k") }

// ## A season of random trading
const sizes: [Str] = ["S", "M", "L", "XL"]
const store_count = 5

// Reads a count for each of `sizes` from a list of lines or of items.
fn counts(list: json.Node, field: Str) -> List<Int> {
  var found = List.filled(sizes.size, 0)
  for line in list.items() {
    found[sizes.find(line.at("size").text()) else panic("a size")] += line.at(field).int()
  }

  found
}

fn on_hand(store_id: Int) -> List<Int> {
  counts(json.parse(admin().get("/stores/{store_id}/styles/1").body).at("items"), "on_hand")
}

// What's on the shelves, and in the parcels that the stores are expecting.
fn chain_total() -> List<Int> {
  var total = List.filled(sizes.size, 0)
  for store_id in 1..=store_count {
    for size, count in on_hand(store_id) { total[size] += count }
    expected = json.parse(admin().get("/stores/{store_id}/incoming").body)
    for slip in expected.at("items").items() {
      for size, count in counts(slip.at("lines"), "quantity") { total[size] += count }
    }
  }

  total
}

// Approves a proposal, and returns whether that worked. Either way no store's core sizes are
// broken.
fn approve_and_watch(id: Int) -> Bool {
  before = List.filled_by(store_count, at => on_hand(at + 1))
  status = approve_as(admin(), id).status()
  expect status is 204 | 409
  for at, had in before {
    has = on_hand(at + 1)
    if status == 409 { expect has == had }
    expect has.sum() == 0 or [0, 1, 2].all(core => had[core] == 0 or has[core] > 0)
  }

  status == 204
}

fn move_some_parcels(edit rng: random.Rng) {
  for store_id in 1..=store_count {
    expected = json.parse(admin().get("/stores/{store_id}/incoming").body)
    for slip in expected.at("items").items() {
      (id, donor) = (slip.at("id").int(), slip.at("from_store_id").int())
      if slip.at("status").text() == "sent" {
        expect handle(admin(), store_id, "receive", id) == 204
      } else if rng.below(4) > 0 {
        expect handle(admin(), donor, if rng.below(4) == 0 { "cancel" } else { "send" }, id) == 204
      }
    }
  }
}

test "over a season, only deliveries and sales change the chain's totals" {
  set_time_limit(5m)
  var rng = random.new(each(1, 2, 3))
  with_server(() => {
    add_shirt()
    var total = List.filled(sizes.size, 0), approved = 0
    for store_id in 1..=store_count {
      _ = open_store("store {store_id}")
      for size, name in sizes {
        delivered = 1 + rng.below(12)
        sold = if rng.below(3) == 0 { delivered } else { rng.below(2) }
        record(store_id, "delivery", "blue {name} {delivered}", "2027-02-01")
        if sold > 0 { record(store_id, "sale", "blue {name} {sold}", "2027-02-20") }

        total[size] += delivered - sold
      }
    }

    for _ in 0..6 {
      ids = json.decode<List<Int>>(plan_shirt())
      for _ in 0..3 {
        size = rng.below(sizes.size)
        sale = send_movements(admin(), 1 + rng.below(store_count), "sale", "blue {sizes[size]} 1")
        if sale.status() == 204 { total[size] -= 1 } else { expect sale.status() == 409 }
      }

      approved += ids.count(id => approve_and_watch(id))
      move_some_parcels(edit rng)
      expect chain_total() == total
      kill()
      wait(day)
      start([])
    }

    expect approved > 0
  })
}

// ## Access
// Has the donor cleared of a new delivery, and returns the approved transfer's id.
fn clear_out(staff: TestClient, donor: Int, style_id: Int = 1) -> Int {
  _ = send_movements(staff, donor, "delivery", "blue M 2", style_id: style_id)
  id = admin().post("/styles/{style_id}/plan", "").int_at("proposal_ids.0")
  _ = approve_as(admin(), id)
  admin().get("/proposals/{id}").int_at("transfers.0.id")
}

// Each customer is a pair of stores that have parcels only for each other.
fn set_up_stores(name: Str) -> Customer {
  (donor, receiver) = (open_store("{name} north"), open_store("{name} south"))
  (north, south) = (hire("{name} north", donor), hire("{name} south", receiver))
  _ = admin().post("/accounts", `{"name":"max","role":"merchandiser"}`)
  _ = admin().patch("/styles/1", `{"price_cents":3900}`)
  scenes.set_curve([(1, 90)])
  _ = send_movements(south, receiver, "delivery", "blue M 22", "2027-02-01")
  _ = send_movements(south, receiver, "sale", "blue M 20", "2027-02-20")
  _ = send_movements(south, receiver, "return", "blue M 1")
  _ = send_movements(south, receiver, "write_off", "blue M 1")
  _ = scenes.send_count(south, receiver, "blue M 1, blue XL 0")
  _ = send_movements(north, donor, "delivery", "blue M 1", "2027-02-01")

  expect handle(north, donor, "cancel", clear_out(north, donor)) == 204
  id = clear_out(north, donor)
  expect handle(north, donor, "send", id) == 204 and handle(south, receiver, "receive", id) == 204
  _ = clear_out(north, donor)

  // Another style goes the other way, so each store has a parcel to send and one to expect.
  _ = send_movements(north, donor, "delivery", "blue M 20", "2027-02-01", style_id: 2)
  _ = send_movements(north, donor, "sale", "blue M 20", "2027-02-20", style_id: 2)
  _ = send_movements(south, receiver, "delivery", "blue M 1", "2027-02-01", style_id: 2)
  _ = clear_out(south, receiver, style_id: 2)
  Customer {
    people: [north, south],
    staff: [admin()],
    staff_only: [
      "/accounts/*",
      "/proposals/*",
      "GET POST /stores",
      "PATCH /stores/:store_id",
      "POST /styles",
      "PATCH /styles/:style_id",
      "/styles/:style_id/plan",
      "/styles/:style_id/forecast",
      "/styles/:style_id/trend",
    ],
  }
}

// This finds each route by itself, and fails if one store's staff can see or change another's data.
test "each route keeps stores apart" {
  set_time_limit(5m)
  access_test.run(
    scene => with_server(() => {
      add_shirt()
      add_linen_shirt()
      scene()
    }),
    set_up_stores,
    [:shared("GET /styles"), :shared("GET /styles/:style_id")],
  )
}
