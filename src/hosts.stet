// The charities that host volunteers, and receive their grants.
import error
import json { Json }
import sql { Row }
import unicode
import server/db { Page, Tx }
import server/http { Created }
import server/row_ids { Id }
import server/verbs { Verbs }
import ./access { Coordinator, Hosts, User }
import ./inputs { Name, Paging }

pub fn add_routes(edit router: http.Router<Text>) {
  router.query("GET /hosts", list_hosts)
  router.change("POST /hosts", add_host)
}

data Host is Json, Row { id: Id<Hosts>, name: Text }

pub fn check_exists(edit tx: Tx, id: Id<Hosts>) {
  if tx.find<Host>(access.hosts(), id) is none { fail error.not_found("There's no such host.") }
}

fn list_hosts(_: User, edit tx: Tx, paging: Paging) -> Page<Host> {
  tx.page<Host>(access.hosts(), "id", paging.page())
}

data NewHost is Json { name: Name }

fn add_host(coordinator: Coordinator, edit tx: Tx, new: NewHost) -> Created<Host> {
  added = tx.execute_one<Host>("""
    insert into {access.all_hosts(coordinator)} (name, name_key)
    values ({new.name}, {unicode.name_key(new.name)})
    on conflict (name_key) do nothing returning *
    """)
  Created(added else fail error.conflict("A host already has that name.", code: "name_taken"))
}
