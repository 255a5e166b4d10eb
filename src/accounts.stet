// Merchandisers add accounts, and hand out their tokens.
import error
import json { Json }
import sql { Row }
import server/auth
import server/db { Page, Tx }
import server/http { Created }
import server/row
import server/verbs { Verbs }
import ./access { Merchandiser, Role }
import ./values { Added, Name, Paging }

pub fn add_routes(edit router: http.Router<Text>) {
  router.change("POST /accounts", add_account)
  router.read("GET /accounts", list_accounts)

  // A token is never stored, so a retry can't be sent the same one. It gets a new one.
  router.change("POST /accounts/:id/token", replace_token, key: :ignored)
}

data NewAccount is Json { name: Name, role: Role, store_id: Int? = none }

fn add_account(merchandiser: Merchandiser, edit tx: Tx, new: NewAccount) -> Created<Added> {
  if (new.role is :store_staff) != (new.store_id is not none) {
    fail error.bad_request("Store staff need a store_id, and a merchandiser has none.")
  }

  if new.store_id is some(id) {
    _ = error.check_field(
      "store_id",
      tx.one<Int>("select id from {access.all_stores(merchandiser)} where id = {id}"),
      "isn't a store's id",
    )
  }

  Created(row.required(tx.execute_one<Added>("""
    insert into {access.all_accounts(merchandiser)} (name, role, store_id)
    values ({new.name}, {new.role}, {new.store_id}) returning *
    """)))
}

data Account is Json, Row { id: Int, name: Text, role: Role, store_id: Int? }

fn list_accounts(merchandiser: Merchandiser, paging: Paging) -> Page<Account> {
  db.page<Account>(access.all_accounts(merchandiser), "id", paging.page())
}

// The account's last token stops working. `must_change` fails with 404 if no row matches.
fn replace_token(merchandiser: Merchandiser, edit tx: Tx, id: Int) -> http.Response {
  if id == access.admin_id {
    fail error.conflict(
      "That account's token is ADMIN_TOKEN. To replace it, change that and restart.",
      code: "token_is_a_setting",
    )
  }

  token = auth.new_token()
  tx.must_change(
    "update {access.all_accounts(merchandiser)} set token_hash = {token.hash} where id = {id}"
  )
  http.json_with_token(201, "token", token)
}
