// The money that's due to each host.
import json { Json }
import sql { Row }
import server/db { Page, Tx }
import server/http
import server/row_ids { Id }
import server/verbs { Verbs }
import ./access { Hosts, User }
import ./inputs { Paging }
import ./money { Money }
import ./privacy { Private }

pub fn add_routes(edit router: http.Router<Text>) { router.query("GET /balances", list_balances) }

data Balance is Json, Row {
  host_id: Id<Hosts>,
  host_name: Text,
  awaited: Money,  // Claimed for this host, and not yet paid by the employer.
  granted: Money,  // Paid by employers, before their fees.
  fees: Money,
  paid_out: Money,
  due: Money,
}

Balance is Private {
  fn owner(self) -> privacy.Owner { :host(@host_id) }
}

fn balances(user: User) -> sql.Rows<Balance> {
  """
    select host.id as host_id, host.name as host_name, coalesce(awaited.amount, 0) as awaited,
      credited.granted, credited.fees, sent.paid_out,
      credited.granted - credited.fees - sent.paid_out as due
    from {access.hosts_with_balances(user)}
    left join (
      select owed.host_id, sum(owed.amount) as amount from {access.owed(user)} owed
      where owed.status = 'unpaid' group by owed.host_id) awaited on awaited.host_id = host.id
    cross join lateral (
      select coalesce(sum(credit.gross), 0) as granted, coalesce(sum(credit.fee), 0) as fees
      from {access.credits(user)} where credit.host_id = host.id) credited
    cross join lateral (
      select coalesce(sum(payout.amount), 0) as paid_out
      from {access.payouts(user)} where payout.host_id = host.id) sent
    """
}

fn list_balances(user: User, edit tx: Tx, paging: Paging) -> Page<Balance> {
  claim if succeeds {
    result.items.all(each => privacy.acts_for(user, each.host_id))
  }

  privacy.page<Balance>(user, edit tx, balances(user), "host_id", paging.page())
}
