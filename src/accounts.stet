// Coordinators add accounts, and hand out their tokens.
import error
import json { Json }
import sql { Row }
import server/auth
import server/db { Page, Tx }
import server/http { Created }
import server/row
import server/row_ids { Id }
import server/verbs { Verbs }
import ./access { Accounts, Coordinator, Hosts, Role, User }
import ./hosts
import ./inputs { Name, Paging }
import ./privacy { Private }

pub fn add_routes(edit router: http.Router<Text>) {
  router.query("GET /me", show_own_account)
  router.query("GET /accounts", list_accounts)
  router.query("GET /accounts/:id", show_account)
  router.change("POST /accounts", add_account)
  router.change("DELETE /accounts/:id/token", revoke_token)

  // A token is never stored, so a retry can't be sent the same one. It gets a new one.
  router.change("POST /accounts/:id/token", replace_token, key: :ignored)
}

data Account is Json, Row { id: Id<Accounts>, name: Text, role: Role, host_id: Id<Hosts>? }

Account is Private {
  fn owner(self) -> privacy.Owner { :account(@id, @role) }
}

// Fails with 404 unless this is a volunteer whom the user can see.
pub fn check_volunteer(user: User, edit tx: Tx, id: Id<Accounts>) {
  if privacy.find<Account>(user, edit tx, access.visible_accounts(user), id)?.role != :volunteer {
    fail error.not_found("There's no such volunteer.")
  }
}

fn show_own_account(user: User, edit tx: Tx) -> Account {
  claim if succeeds { privacy.sees_account(user, result.id, result.role) }

  row.required(privacy.find<Account>(user, edit tx, access.visible_accounts(user), user.id))
}

fn show_account(user: User, edit tx: Tx, id: Id<Accounts>) -> Account {
  claim if succeeds { privacy.sees_account(user, result.id, result.role) }

  error.found(privacy.find<Account>(user, edit tx, access.visible_accounts(user), id))
}

fn list_accounts(user: User, edit tx: Tx, paging: Paging) -> Page<Account> {
  claim if succeeds {
    result.items.all(each => privacy.sees_account(user, each.id, each.role))
  }

  privacy.page<Account>(user, edit tx, access.visible_accounts(user), "id", paging.page())
}

data NewAccount is Json { name: Name, role: Role, host_id: Id<Hosts>? }

fn add_account(coordinator: Coordinator, edit tx: Tx, new: NewAccount) -> Created<Account> {
  error.check(
    (new.role == :host) == (new.host_id is not none),
    "A host's account needs a host_id, and no other account has one.",
  )
  if new.host_id is some(host_id) { hosts.check_exists(edit tx, host_id) }

  Created(row.required(tx.execute_one<Account>("""
    insert into {access.all_accounts(coordinator)} (name, role, host_id)
    values ({new.name}, {new.role}, {new.host_id}) returning *
    """)))
}

// The account's last token stops working.
fn replace_token(coordinator: Coordinator, edit tx: Tx, id: Id<Accounts>) -> http.Response {
  token = auth.new_token()
  tx.must_change(
    "update {access.all_accounts(coordinator)} set token_hash = {token.hash} where id = {id}"
  )
  http.json_with_token(201, "token", token)
}

fn revoke_token(coordinator: Coordinator, edit tx: Tx, id: Id<Accounts>) {
  tx.must_change("update {access.all_accounts(coordinator)} set token_hash = null where id = {id}")
}
