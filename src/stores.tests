import keys
import server/scenarios { anonymous }
import ./scenes { admin, store_body, with_server }

with scenarios
with Keys, keys.KeyChecks = scenes.test_keys()

test "a store needs a merchandiser, a name of its own and costs that aren't negative" {
  with_server(() => {
    expect anonymous().post("/stores", store_body("Leeds")).status() == 401
    expect admin().post("/stores", store_body("Leeds")).status() == 201
    expect admin().post("/stores", store_body("Leeds")).text_at("code") == "name_taken"
    expect admin().post("/stores", store_body(" ")).status() == 400
    expect admin().post("/stores", store_body("York", parcel_cents: -1)).status() == 400
  })
}
