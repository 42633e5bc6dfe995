// Works out what a payment brings each host.
import sql { Row }
import server/db { Tx }
import server/row_ids { Id }
import ./access { Claims, Coordinator, Hosts, Payments }
import ./money { Money }

data Owed is Row { claim_id: Id<Claims>, line_paid: Money, host_id: Id<Hosts>, amount: Money }

data Allocation is Row {
  payment_id: Id<Payments>,
  claim_id: Id<Claims>,
  host_id: Id<Hosts>,
  amount: Money,
}

data Credit is Row { payment_id: Id<Payments>, host_id: Id<Hosts>, gross: Money, fee: Money }

// Call this once the payment's lines are saved. A line is shared by what each host is still owed on
// its claim, so installments leave each with exactly its part. The fee is shared over the hosts'
// totals, so that rounding can't add up against one of them.
pub fn credit_hosts(coordinator: Coordinator, edit tx: Tx, payment_id: Id<Payments>, fee: Money) {
  owed = tx.all<Owed>("""
    select owed.claim_id, owed.host_id, owed.amount, payment_line.paid as line_paid
    from {access.all_payment_lines(coordinator)}
    join {access.owed(coordinator.user)} owed on owed.claim_id = payment_line.claim_id
    where payment_line.payment_id = {payment_id} and payment_line.paid > 0
    order by owed.claim_id, owed.host_id
    """)

  var allocations = List<Allocation>(), totals = Map<Id<Hosts>, Money>()
  for parts in owed.chunks_by(part => part.claim_id) {
    shares = money.share_out(parts[0].line_paid, parts.map(part => part.amount))
    for at, part in parts {
      allocations.push(Allocation {
        payment_id,
        claim_id: part.claim_id,
        host_id: part.host_id,
        amount: shares[at],
      })

      totals.get_or_insert(part.host_id, 0) += shares[at]
    }
  }

  fees = money.share_out(fee, totals.values())
  var credits = List<Credit>()
  for at, total in totals.entry_list() {
    credits.push(Credit { payment_id, host_id: total.key, gross: total.value, fee: fees[at] })
  }

  _ = tx.insert_all(access.all_allocations(coordinator), allocations)
  _ = tx.insert_all(access.all_credits(coordinator), credits)
}

pub fn take_back(coordinator: Coordinator, edit tx: Tx, payment_id: Id<Payments>) {
  tx.execute("delete from {access.all_allocations(coordinator)} where payment_id = {payment_id}")
  tx.execute("delete from {access.all_credits(coordinator)} where payment_id = {payment_id}")
}
