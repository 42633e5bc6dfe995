// Shows what a matched payment said of each claim, and brought each host.
import json { Json }
import sql { Row }
import server/db { Tx }
import server/http
import server/row_ids { Id }
import server/verbs { Verbs }
import ./access { Claims, Coordinator, Hosts, Payments }
import ./money { Money }
import ./payments { Payment }

pub fn add_routes(edit router: http.Router<Text>) {
  claim before http.Router.adds(_, route, _) { route.entry is :staff }

  router.query("GET /payments/:id/match", show_match)
}

data MatchedLine is Json, Row {
  claim_id: Id<Claims>,
  paid: Money,
  refusal: Text?,
  refused_hosts: List<Id<Hosts>>?,
}

data HostShare is Json, Row { host_id: Id<Hosts>, gross: Money, fee: Money }
data Match is Json { payment: Payment, lines: List<MatchedLine>, hosts: List<HostShare> }

fn show_match(coordinator: Coordinator, edit tx: Tx, id: Id<Payments>) -> Match {
  Match {
    payment: payments.find_matched(coordinator, edit tx, id),
    lines: tx.all<MatchedLine>(
      "select * from {access.all_payment_lines(coordinator)} where payment_id = {id} order by id"
    ),
    hosts: tx.all<HostShare>(
      "select * from {access.all_credits(coordinator)} where payment_id = {id} order by host_id"
    ),
  }
}
