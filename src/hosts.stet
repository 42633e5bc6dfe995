// The charities that host volunteers, and receive their grants.
import error
import json { Json }
import sql { Row }
import unicode
import server/db { Tx }
import server/http { Created }
import server/row_ids { Id }
import server/verbs { Verbs }
import ./access { Coordinator, Hosts }
import ./inputs { Name }

pub fn add_routes(edit router: http.Router<Text>) { router.change("POST /hosts", add_host) }

data Host is Json, Row { id: Id<Hosts>, name: Text }
data NewHost is Json { name: Name }

fn add_host(coordinator: Coordinator, edit tx: Tx, new: NewHost) -> Created<Host> {
  added = tx.execute_one<Host>("""
    insert into {access.all_hosts(coordinator)} (name, name_key)
    values ({new.name}, {unicode.name_key(new.name)})
    on conflict (name_key) do nothing returning *
    """)
  Created(added else fail error.conflict("A host already has that name.", code: "name_taken"))
}
