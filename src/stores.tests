import keys
import server/scenarios { anonymous }
import ./scenes { hire, open_store, admin, store_body, with_server }

with scenarios
with Keys, keys.KeyChecks = scenes.test_keys()

test "a store needs a merchandiser, a name of its own and costs that aren't negative" {
  with_server(() => {
    expect anonymous().post("/stores", store_body("Leeds")).status() == 401
    expect admin().post("/stores", store_body("Leeds")).status() == 201
    expect admin().post("/stores", store_body("Leeds")).text_at("code") == "name_taken"
    expect admin().post("/stores", store_body(" ")).status() == 400
    expect admin().post("/stores", store_body("York", parcel_cents: -1)).status() == 400
  })
}

test "staff see only their own store, and can't change it" {
  with_server(() => {
    (leeds, york) = (open_store("Leeds"), open_store("York"))
    ann = hire("ann", leeds)
    expect ann.get("/stores/{leeds}").text_at("name") == "Leeds"
    expect ann.get("/stores/{york}").status() == 403 and ann.get("/stores").status() == 403
    expect ann.patch("/stores/{leeds}", `{"parcel_cents":0}`).status() == 403
    expect admin().get("/stores").int_at("items.size") == 2
    expect admin().get("/stores/99").status() == 404
  })
}

test "a change to a store keeps the fields that it leaves out" {
  with_server(() => {
    (leeds, _) = (open_store("Leeds"), open_store("York"))
    expect admin().patch("/stores/{leeds}", `{"parcel_cents":900}`).status() == 204
    expect admin().patch("/stores/{leeds}", `{"name":"York"}`).text_at("code") == "name_taken"
    expect admin().get("/stores/{leeds}").body
      == `{"id":1,"name":"Leeds","parcel_cents":900,"piece_cents":50,"transit_days":2}`
  })
}
