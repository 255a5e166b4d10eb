import keys
import server/access_test { Customer }
import server/scenarios { TestClient }
import ./scenes {
  add_linen_shirt, add_shirt, admin, approve_as, handle, hire, open_store, send_movements,
  with_server,
}

with scenarios
with Keys, keys.KeyChecks = scenes.test_keys()

// Has the donor cleared of a new delivery, and returns the approved transfer's id.
fn clear_out(staff: TestClient, donor: Int, style_id: Int = 1) -> Int {
  _ = send_movements(staff, donor, "delivery", "blue M 2", style_id: style_id)
  id = admin().post("/styles/{style_id}/plan", "").int_at("proposal_ids.0")
  _ = approve_as(admin(), id)
  admin().get("/proposals/{id}").int_at("transfers.0.id")
}

// Each customer is a pair of stores that have parcels only for each other.
fn set_up_stores(name: Str) -> Customer {
  (donor, receiver) = (open_store("{name} north"), open_store("{name} south"))
  (north, south) = (hire("{name} north", donor), hire("{name} south", receiver))
  _ = admin().post("/accounts", `{"name":"max","role":"merchandiser"}`)
  _ = admin().patch("/styles/1", `{"price_cents":3900}`)
  scenes.set_curve([(1, 90)])
  _ = send_movements(south, receiver, "delivery", "blue M 22", "2027-02-01")
  _ = send_movements(south, receiver, "sale", "blue M 20", "2027-02-20")
  _ = send_movements(south, receiver, "return", "blue M 1")
  _ = send_movements(south, receiver, "write_off", "blue M 1")
  _ = scenes.send_count(south, receiver, "blue M 1, blue XL 0")
  _ = send_movements(north, donor, "delivery", "blue M 1", "2027-02-01")

  expect handle(north, donor, "cancel", clear_out(north, donor)) == 204
  id = clear_out(north, donor)
  expect handle(north, donor, "send", id) == 204 and handle(south, receiver, "receive", id) == 204
  _ = clear_out(north, donor)

  // Another style goes the other way, so each store has a parcel to send and one to expect.
  _ = send_movements(north, donor, "delivery", "blue M 20", "2027-02-01", style_id: 2)
  _ = send_movements(north, donor, "sale", "blue M 20", "2027-02-20", style_id: 2)
  _ = send_movements(south, receiver, "delivery", "blue M 1", "2027-02-01", style_id: 2)
  _ = clear_out(south, receiver, style_id: 2)
  Customer {
    people: [north, south],
    staff: [admin()],
    staff_only: [
      "/accounts/*",
      "/proposals/*",
      "GET POST /stores",
      "PATCH /stores/:store_id",
      "POST /styles",
      "PATCH /styles/:style_id",
      "/styles/:style_id/plan",
      "/styles/:style_id/forecast",
      "/styles/:style_id/trend",
    ],
  }
}

// This finds each route by itself, and fails if one store's staff can see or change another's data.
test "each route keeps stores apart" {
  set_time_limit(5m)
  access_test.run(
    scene => with_server(() => {
      add_shirt()
      add_linen_shirt()
      scene()
    }),
    set_up_stores,
    [:shared("GET /styles"), :shared("GET /styles/:style_id")],
  )
}
