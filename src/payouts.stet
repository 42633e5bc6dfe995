// The money that the charity passes on to hosts.
import error
import json { Json }
import sql { Row }
import time { Date }
import unicode
import server/db { Page, Tx }
import server/http { Created }
import server/row_ids { Id }
import server/verbs { Verbs }
import ./access { Coordinator, Hosts, Payouts, User }
import ./calendar
import ./hosts
import ./inputs { Name, Paging }
import ./money { Money, PositiveAmount }
import ./privacy { Private }

pub fn add_routes(edit router: http.Router<Text>) {
  router.query("GET /payouts", list_payouts)
  router.change("POST /payouts", record_payout)
  router.change("DELETE /payouts/:id", remove_payout)
}

data Payout is Json, Row {
  id: Id<Payouts>,
  host_id: Id<Hosts>,
  reference: Text,
  paid_on: Date,
  amount: Money,
}

Payout is Private {
  fn owner(self) -> privacy.Owner { :host(@host_id) }
}

data Filter is http.Query { host_id: Id<Hosts>? }

fn list_payouts(user: User, edit tx: Tx, filter: Filter, paging: Paging) -> Page<Payout> {
  claim if succeeds {
    result.items.all(each => privacy.acts_for(user, each.host_id))
  }

  var rows = access.payouts(user)
  if filter.host_id is some(id) { rows = rows.where("host_id = {id}") }
  privacy.page<Payout>(user, edit tx, rows, "id", paging.page())
}

data NewPayout is Json { host_id: Id<Hosts>, reference: Name, amount: PositiveAmount }

// The database refuses more than the host is due, so record a payout before sending the money.
fn record_payout(coordinator: Coordinator, edit tx: Tx, new: NewPayout) -> Created<Payout> {
  hosts.check_exists(edit tx, new.host_id)
  added = tx.execute_one<Payout>("""
    insert into {access.all_payouts(coordinator)} (host_id, reference, reference_key, paid_on, amount)
    values ({new.host_id}, {new.reference}, {unicode.name_key(new.reference)},
      {calendar.today()}, {new.amount})
    on conflict (host_id, reference_key) do nothing returning *
    """)
  Created(added else fail error.conflict("That payout is already recorded.", code: "duplicate"))
}

// This is for a payout that was recorded by mistake, or never reached the host.
fn remove_payout(coordinator: Coordinator, edit tx: Tx, id: Id<Payouts>) {
  tx.must_change("delete from {access.all_payouts(coordinator)} where id = {id}")
}
