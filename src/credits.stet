// Works out what a payment brings each host.
import sql { Row }
import server/db { Tx }
import server/row_ids { Id }
import ./access { Claims, Coordinator, Hosts, Payments }
import ./money { Money }

data Owed is Row {
  claim_id: Id<Claims>,
  line_paid: Money,
  host_id: Id<Hosts>,
  amount: Money,
  is_refused: Bool,
}

data Allocation is Row {
  payment_id: Id<Payments>,
  claim_id: Id<Claims>,
  host_id: Id<Hosts>,
  amount: Money,
}

data Credit is Row { payment_id: Id<Payments>, host_id: Id<Hosts>, gross: Money, fee: Money }

// Shares a line among the hosts that it doesn't refuse, by what each is still owed on its claim. So
// installments leave each with exactly its part.
fn allocate(payment_id: Id<Payments>, paid: Money, parts: [Owed]) -> List<Allocation> {
  // Every cent goes to a host that the line doesn't refuse, and that's owed it.
  claim result.sum(each => each.amount) == paid
  claim every each in result {
    any part in parts {
      not part.is_refused and each.host_id == part.host_id and 0 <= each.amount <= part.amount
    }
  }

  payees = parts.filter(part => not part.is_refused)
  shares = money.share_out(paid, payees.map(part => part.amount))
  List.filled_by(payees.size, at => Allocation {
    payment_id,
    claim_id: payees[at].claim_id,
    host_id: payees[at].host_id,
    amount: shares[at],
  })
}

// Call this once the payment's lines are saved. The fee is shared over the hosts' totals, so that
// rounding can't add up against one of them.
pub fn credit_hosts(coordinator: Coordinator, edit tx: Tx, payment_id: Id<Payments>, fee: Money) {
  owed = tx.all<Owed>("""
    select owed.claim_id, owed.host_id, owed.amount, payment_line.paid as line_paid,
      coalesce(owed.host_id = any(payment_line.refused_hosts), false) as is_refused
    from {access.all_payment_lines(coordinator)}
    join {access.owed(coordinator.user)} owed on owed.claim_id = payment_line.claim_id
    where payment_line.payment_id = {payment_id} and payment_line.paid > 0
    order by owed.claim_id, owed.host_id
    """)

  var allocations = List<Allocation>(), totals = Map<Id<Hosts>, Money>()
  for parts in owed.chunks_by(part => part.claim_id) {
    allocations.append(allocate(payment_id, parts[0].line_paid, parts))
  }

  for each in allocations { totals.get_or_insert(each.host_id, 0) += each.amount }

  fees = money.share_out(fee, totals.values())
  var credits = List<Credit>()
  for at, total in totals.entry_list() {
    credits.push(Credit { payment_id, host_id: total.key, gross: total.value, fee: fees[at] })
  }

  _ = tx.insert_all(access.all_allocations(coordinator), allocations)
  _ = tx.insert_all(access.all_credits(coordinator), credits)
}

pub fn take_back(coordinator: Coordinator, edit tx: Tx, payment_id: Id<Payments>) {
  tx.execute("delete from {access.all_allocations(coordinator)} where payment_id = {payment_id}")
  tx.execute("delete from {access.all_credits(coordinator)} where payment_id = {payment_id}")
}
