import keys
import server/scenarios { start }
import server/test_db
import ./database
import ./main
import ./raw_sql { outcome_of }
import ./scenes { admin, hire, open_store, with_server, with_token }

with scenarios
with Keys, keys.KeyChecks = scenes.test_keys()

test "only merchandisers hand out tokens, and a new token ends the last one" {
  with_server(() => {
    ann = hire("ann", open_store("Leeds"))
    expect ann.get("/stores/1").status() == 200
    expect ann.post("/accounts/2/token", "").status() == 403
    expect admin().post("/accounts/2/token", "").status() == 201
    expect ann.get("/stores/1").status() == 401
  })
}

test "the admin isn't given a second token, which wouldn't end ADMIN_TOKEN" {
  with_server(() => {
    refused = admin().post("/accounts/1/token", "")
    expect refused.status() == 409 and refused.text_at("code") == "token_is_a_setting"
    expect admin().get("/accounts").status() == 200
  })
}

// The two ways to get a new token are asking for one, and changing the setting.
type Renewal = ask(account_id: Int) | change_setting

const every_renewal: [Renewal] = [:ask(1), :ask(2), :ask(3), :change_setting]

test "however tokens are renewed, only each account's newest one works" {
  renewals = [each(every_renewal), each(every_renewal)]
  with_server(() => {
    _ = hire("ann", open_store("Leeds"))
    _ = admin().post("/accounts", `{"name":"max","role":"merchandiser"}`)

    // Every token that's been handed out, oldest first, with its account's id.
    var setting = copy scenes.admin_token, tokens: List<(Int, Text)> = [(1, copy setting)]
    for at, renewal in renewals {
      if renewal is :ask(id) {
        reply = with_token("owner", setting).post("/accounts/{id}/token", "")
        if id != 1 or reply.status() != 409 { tokens.push((id, reply.text_at("token"))) }
      } else {
        setting = "the admin's token number {at}"
        Keys.put("ADMIN_TOKEN", setting.bytes)
        start([])
        tokens.push((1, setting))
      }

      for position, (id, token) in tokens {
        is_newest = tokens[position + 1..].all(((other, _)) => other != id)
        expect with_token("caller", token).get("/styles").status()
          == if is_newest { 200 } else { 401 }
      }
    }
  })
}

test "an upgrade ends a token that was stored for the admin, and no other" {
  old_tokens: Sql = """
    update account set token_hash = 'admin';
    insert into account (name, role, token_hash) values ('max', 'merchandiser', 'max')
    """

  // The first four steps make the accounts, and the server runs the rest when it starts.
  test_db.run(main.main, database.Migrations.steps[..4], inserts: [old_tokens], () => {
    expect test_db.rows("select name from account where token_hash is not null") == [[some("max")]]
    expect outcome_of(["update account set token_hash = 'admin' where id = 1"])
      .contains("admin_has_no_stored_token")
  })
}

test "staff belong to one store, and merchandisers to none" {
  with_server(() => {
    _ = open_store("Leeds")
    for body in [
      `{"name":"ann","role":"store_staff"}`,
      `{"name":"ann","role":"store_staff","store_id":2}`,
      `{"name":"ann","role":"merchandiser","store_id":1}`,
    ] {
      expect admin().post("/accounts", body).status() == 400
    }

    expect admin().post("/accounts", `{"name":"max","role":"merchandiser"}`).status() == 201
    expect admin().get("/accounts").json_at("items.1")
      == `{"id":2,"name":"max","role":"merchandiser"}`
  })
}
