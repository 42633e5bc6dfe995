// Who is calling, and which rows they may reach. A statement takes each table from one of these
// functions, so a handler can't forget the rule.

import json { Json }
import keys
import sql { Row }
import server/auth
import server/http { Staff }
import server/row_ids
import server/tables

// ## Callers

// In order of rank, since the library knows a role by its number.
pub type Role = volunteer | host | coordinator
pub Role is Json
pub Role is Row

pub type Coordinator = Staff<Text>

// The first coordinator, whose token is a setting.
const admin_id: Str = "1"

pub fn sign_in(request: http.SignInRequest, admin_token: keys.Key) -> auth.SignIn<Text> {
  proof = auth.verify_key("ADMIN_TOKEN", request.bearer(), admin_token) catch e {
    return auth.key_unavailable(e)
  }

  auth.by_proof_lookup(proof, _ => :found(copy admin_id, Int(Role.coordinator)))
}

// ## Tables

// Every row of a table, or those that a rule here has picked out.
pub type Table<T> = sql.Writable<T, sql.Everyone>

pub type Hosts {}
Hosts is tables.Shared { name = "host" }

pub Hosts is row_ids.Table {
  Key = Int
  fn column() -> row_ids.Column { Hosts.whole().ids_in("id") }
}

pub fn all_hosts(_: Coordinator) -> Table<Hosts> { Hosts.rows() }
