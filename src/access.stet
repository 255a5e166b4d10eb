// Who is calling, and which rows they may reach. A statement takes each table from one of these
// functions, so a handler can't reach rows without showing who is asking.

import keys
import sql
import server/auth
import server/http { Staff }
import server/tables

// ## Callers

// In order of rank, since the library knows a role by its number.
pub type Role = store_staff | merchandiser

// The library calls its privileged role "staff". Here that's a merchandiser, and not a store's
// staff.
pub type Merchandiser = Staff<Text>

const admin_id: Str = "1"

pub fn sign_in(request: http.SignInRequest, admin_token: keys.Key) -> auth.SignIn<Text> {
  proof = auth.verify_key("ADMIN_TOKEN", request.bearer(), admin_token) catch e {
    return auth.key_unavailable(e)
  }

  auth.by_proof_lookup(proof, _ => :found(copy admin_id, Int(Role.merchandiser)))
}

// ## Tables

pub type Table<T> = sql.Writable<T, sql.Everyone>

pub type Stores {}
Stores is tables.Shared { name = "store" }

pub fn all_stores(_: Merchandiser) -> Table<Stores> { Stores.rows() }
