import keys
import server/scenarios
import ./scenes { hire, open_store, admin, with_server }

with scenarios
with Keys, keys.KeyChecks = scenes.test_keys()

test "only merchandisers hand out tokens, and a new token ends the last one" {
  with_server(() => {
    ann = hire("ann", open_store("Leeds"))
    expect ann.get("/stores/1").status() == 200
    expect ann.post("/accounts/2/token", "").status() == 403
    expect admin().post("/accounts/2/token", "").status() == 201
    expect ann.get("/stores/1").status() == 401
  })
}

test "the admin isn't given a second token, which wouldn't end ADMIN_TOKEN" {
  with_server(() => {
    refused = admin().post("/accounts/1/token", "")
    expect refused.status() == 409 and refused.text_at("code") == "token_is_a_setting"
    expect admin().get("/accounts").status() == 200
  })
}

test "staff belong to one store, and merchandisers to none" {
  with_server(() => {
    _ = open_store("Leeds")
    for body in [
      `{"name":"ann","role":"store_staff"}`,
      `{"name":"ann","role":"store_staff","store_id":2}`,
      `{"name":"ann","role":"merchandiser","store_id":1}`,
    ] {
      expect admin().post("/accounts", body).status() == 400
    }

    expect admin().post("/accounts", `{"name":"max","role":"merchandiser"}`).status() == 201
    expect admin().get("/accounts").json_at("items.1")
      == `{"id":2,"name":"max","role":"merchandiser"}`
  })
}
