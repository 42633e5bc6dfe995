// Matches a payment to claims, by the lines of the employer's remittance advice. line_claims.stet
// finds each line's claim, settlement.stet decides what it does to it, and credits.stet shares out
// the money.
import error
import sql { Row }
import server/db { Tx }
import server/http
import server/row_ids { Id }
import server/verbs { Verbs }
import ./access { Claims, Coordinator, Hosts, Payments }
import ./claims { Claim }
import ./credits
import ./database
import ./line_claims
import ./money { Money }
import ./payments { Payment }
import ./remittance { Advice, Line }
import ./settlement { Standing, Status }

pub fn add_routes(edit router: http.Router<Text>) {
  claim before http.Router.adds(_, route, _) { route.entry is :staff }

  router.with(limits(), group => group.change("POST /payments/:id/match", match_payment))
}

// The largest advice has to fit in these.
pub fn limits() -> http.Options {
  http.Options { max_body: 4 << 20, cpu: 2s, time_limit: database.long_write_limit }
}

data SavedLine is Row {
  payment_id: Id<Payments>,
  claim_id: Id<Claims>,
  paid: Money,
  refusal: Text?,
  refused_hosts: List<Id<Hosts>>?,
}

pub fn match_payment(
  coordinator: Coordinator,
  edit tx: Tx,
  id: Id<Payments>,
  advice: Advice,
) -> Payment {
  payment = payments.find(coordinator, edit tx, id)
  if payment.is_matched {
    fail error.conflict("That payment is already matched.", code: "matched")
  }

  advice.check_against(payment)

  named = line_claims.find(coordinator, edit tx, payment, advice.lines)
  withheld = owed_to_refused_hosts(coordinator, edit tx, named, advice.lines)
  var saved = List<SavedLine>(), ids_by_status = Map<Status, List<Id<Claims>>>()
  for at, line in advice.lines {
    before = named[at]
    ids_by_status.get_or_insert(settled(before, line, withheld[at], at).status, []).push(before.id)
    saved.push(SavedLine {
      payment_id: id,
      claim_id: before.id,
      paid: line.paid,
      refusal: line.refusal,
      refused_hosts: line.hosts_refused(),
    })
  }

  // Postgres prepares all of a table's rules for each statement, so the claims are saved together.
  lines = access.all_payment_lines(coordinator)
  _ = tx.insert_all(lines, saved)
  for status, ids in ids_by_status {
    tx.execute("""
      update {access.all_claims(coordinator)} set
        status = {status},
        refusal = (
          select line.refusal from {lines} line where line.payment_id = {id} and line.claim_id = claim.id),
        paid = paid + (
          select line.paid from {lines} line where line.payment_id = {id} and line.claim_id = claim.id)
      where id = any({ids})
      """)
  }

  credits.credit_hosts(coordinator, edit tx, id, advice.fee)

  matched = Payment { ..payment, is_matched: true, fee: advice.fee, unrelated: advice.unrelated }
  tx.save(access.all_payments(coordinator), payment, matched)
  matched
}

// Returns, for each line, what the hosts that it refuses are still owed on its claim.
fn owed_to_refused_hosts(
  coordinator: Coordinator,
  edit tx: Tx,
  named: [Claim],
  lines: [Line],
) -> List<Money> {
  var ids = List<Id<Claims>>()
  for at, line in lines {
    if line.hosts_refused() is not none { ids.push(named[at].id) }
  }

  parts = tx.all<access.Owed>(
    "select * from {access.owed(coordinator.user)} owed where owed.claim_id = any({ids})"
  )
  owed = Map.of(parts, part => ((part.claim_id, part.host_id), part.amount))

  var withheld = List<Money>.filled(lines.size, 0)
  for at, line in lines {
    for host_id in line.hosts_refused() else [] {
      withheld[at] += owed.get((named[at].id, host_id)) else fail error.conflict(
        "lines[{at}] refuses a host that has no hours in its claim.",
        code: "host_not_in_claim",
      )
    }
  }

  withheld
}

fn settled(before: Claim, line: Line, withheld: Money, at: Int) -> Standing {
  standing = Standing { status: before.status, paid: before.paid }
  refuses_rest = line.refusal is not none
  settlement.settle(before.amount, standing, line.paid, refuses_rest, withheld) catch e {
    fail match e {
      :closed => error.conflict("The claim of lines[{at}] isn't unpaid.", code: "closed")
      :overpaid if withheld > 0 =>
        error.conflict("lines[{at}] pays more than its other hosts are owed.", code: "overpaid")
      :overpaid => error.conflict("lines[{at}] pays more than its claim is owed.", code: "overpaid")
      :nothing_to_refuse =>
        error.conflict("lines[{at}] leaves nothing to refuse.", code: "nothing_to_refuse")
    }
  }
}
