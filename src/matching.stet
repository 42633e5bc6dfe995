// Matches a payment to claims, by the lines of the employer's remittance advice.
import error
import json { Json }
import sql { Row }
import time { Date }
import server/db { Tx }
import server/http
import server/row
import server/row_ids { Id }
import server/verbs { Verbs }
import ./access { Claims, Coordinator, Hosts, Payments }
import ./caps
import ./claims { Claim }
import ./credits
import ./database
import ./deadlines
import ./inputs { Name }
import ./money { Amount, Money }
import ./payments { Payment }
import ./settlement { Standing, Status }

pub fn add_routes(edit router: http.Router<Text>) {
  claim before http.Router.adds(_, route, _) { route.entry is :staff }

  time_limit = database.long_write_limit
  router.with(http.Options { max_body: 4 << 20, cpu: 2s, time_limit }, group => {
    group.change("POST /payments/:id/match", match_payment)
    group.change("PUT /payments/:id/match", replace_match)
    group.change("DELETE /payments/:id/match", undo_match)
  })

  router.query("GET /payments/:id/match", show_match)
}

// A line names either a claim or an employee.
data Line is Json {
  claim_id: Id<Claims>?,
  employee_number: Name?,
  paid: Amount = 0,                 // Before the fee.
  refusal: Name?,                   // The employer's reason for not paying the rest.
  refused_hosts: List<Id<Hosts>>?,  // They get none of what's paid.
}

// An empty list is as none, and naming a host twice is as naming it once.
fn Line.hosts_refused(self) -> List<Id<Hosts>>? {
  named = try @refused_hosts
  if named.is_empty() { none } else { Set.of(named).keys() }
}

type Lines = List<Line> where it.size <= 10_000, "can have at most 10,000 lines"

data Advice is Json { lines: Lines, fee: Amount = 0, unrelated: Amount = 0 }

data SavedLine is Row {
  payment_id: Id<Payments>,
  claim_id: Id<Claims>,
  paid: Money,
  refusal: Text?,
  refused_hosts: List<Id<Hosts>>?,
}

fn match_payment(
  coordinator: Coordinator,
  edit tx: Tx,
  id: Id<Payments>,
  advice: Advice,
) -> Payment {
  payment = error.found(tx.find<Payment>(access.all_payments(coordinator), id))
  if payment.is_matched {
    fail error.conflict("That payment is already matched.", code: "matched")
  }

  check_advice(payment, advice)

  named = find_claims(coordinator, edit tx, payment, advice.lines)
  withheld = owed_to_refused_hosts(coordinator, edit tx, named, advice.lines)
  var saved = List<SavedLine>(), ids_by_status = Map<Status, List<Id<Claims>>>()
  for at, line in advice.lines {
    before = named[at]
    ids_by_status.get_or_insert(settled(before, line, withheld[at], at).status, []).push(before.id)
    saved.push(SavedLine {
      payment_id: id,
      claim_id: before.id,
      paid: line.paid,
      refusal: line.refusal,
      refused_hosts: line.hosts_refused(),
    })
  }

  // Postgres prepares all of a table's rules for each statement, so the claims are saved together.
  lines = access.all_payment_lines(coordinator)
  _ = tx.insert_all(lines, saved)
  for status, ids in ids_by_status {
    tx.execute("""
      update {access.all_claims(coordinator)} set
        status = {status},
        refusal = (
          select line.refusal from {lines} line where line.payment_id = {id} and line.claim_id = claim.id),
        paid = paid + (
          select line.paid from {lines} line where line.payment_id = {id} and line.claim_id = claim.id)
      where id = any({ids})
      """)
  }

  credits.credit_hosts(coordinator, edit tx, id, advice.fee)

  matched = Payment { ..payment, is_matched: true, fee: advice.fee, unrelated: advice.unrelated }
  tx.save(access.all_payments(coordinator), payment, matched)
  matched
}

fn check_advice(payment: Payment, advice: Advice) {
  for at, line in advice.lines {
    error.check(
      (line.claim_id is none) != (line.employee_number is none),
      "lines[{at}] needs a claim_id or an employee_number, and not both.",
    )
    error.check(line.paid > 0 or line.refusal is not none, "lines[{at}] neither pays nor refuses.")
    error.check(
      line.hosts_refused() is none or line.refusal is not none,
      "lines[{at}] has refused_hosts, so it needs a refusal.",
    )
  }

  paid: Money = advice.lines.sum(line => Money(line.paid))
  error.check(advice.fee <= paid, "The fee is more than the lines pay.")
  explained = paid - advice.fee + advice.unrelated
  if explained != payment.amount {
    fail error.conflict(
      "The advice explains {explained}, but {payment.amount} arrived.",
      code: "unbalanced",
    )
  }
}

// A line that names an employee only reaches a claim that was made under that number by the day
// that its payment arrived, and wasn't sent after it.
spec fn may_reach(line: Line, payment: Payment, reached: Claim) -> Bool {
  line.claim_id is not none
    or (reached.employee_number == line.employee_number and predates(reached, payment.received_on))
}

spec fn predates(each: Claim, received_on: Date) -> Bool {
  each.made_on <= received_on and not (each.sent_on is some(day) and day > received_on)
}

// Returns each line's claim. They're all different, and all on the employer that paid.
fn find_claims(
  coordinator: Coordinator,
  edit tx: Tx,
  payment: Payment,
  lines: [Line],
) -> List<Claim> {
  // This holds whatever rows are fetched.
  claim if succeeds {
    result.size == lines.size and every at, line in lines { may_reach(line, payment, result[at]) }
  }

  rows = access.all_claims(coordinator).where("employer_id = {payment.employer_id}")
  ids = lines.filter_map(line => line.claim_id)
  var by_id =
    Map.of(tx.all<Claim>("select * from {rows} where id = any({ids})"), each => (each.id, each))

  numbers = lines.filter_map(line => line.employee_number)
  numbered = tx.all<Claim>(
    "select * from {rows} where employee_number = any({numbers}) and status = 'unpaid' order by id"
  )
  by_number = numbered.group_by(each => each.employee_number)

  var taken = Set.of(ids), named = List<Claim>()
  for at, line in lines {
    invariant named.size == at and every i in 0..at { may_reach(lines[i], payment, named[i]) }

    found = if line.claim_id is some(id) {
      by_id.swap_remove(id)
    } else {
      theirs = by_number.get(line.employee_number) else []
      claim_meant(considered(theirs, payment.received_on), taken, line, at)
    }

    chosen = found else fail error.conflict(
      "lines[{at}] names no claim on this employer, or one that another line has.",
      code: "no_claim",
    )
    taken.add(chosen.id)
    named.push(chosen)
  }

  named
}

// Narrows the unpaid claims that have a line's number to those that its payment could be for.
fn considered(theirs: [Claim], received_on: Date) -> List<Claim> {
  spec is_any_submitted =
    theirs.any(each => predates(each, received_on) and each.submission_id is not none)
  claim every each in result {
    theirs.has(each)
      and predates(each, received_on)
      and (not is_any_submitted or each.submission_id is not none or each.paid > 0)
  }

  claim every each in theirs {
    if predates(each, received_on)
        and (not is_any_submitted or each.submission_id is not none or each.paid > 0) {
      result.has(each)
    }
  }

  in_time = theirs.filter(
    each => each.made_on <= received_on and (each.sent_on else each.made_on) <= received_on
  )
  if in_time.all(each => each.submission_id is none) { return in_time }
  in_time.filter(each => each.is_sent())
}

spec fn is_settled_by(owed: Claim, line: Line) -> Bool { owed.paid + line.paid == owed.amount }

// Picks from all the unpaid claims that the line considers, which are oldest first: the only one,
// or else the oldest that the line pays exactly. It can't have those in `taken`, which other lines
// have.
fn claim_meant(unpaid: [Claim], taken: Set<Id<Claims>>, line: Line, at: Int) -> Claim? {
  // Whatever the other lines say, it never guesses whose the money is, or which hosts it's for.
  claim if succeeds and result is some(chosen) {
    unpaid.has(chosen)
      and not taken.has(chosen.id)
      and unpaid.all(each => each.volunteer_id == chosen.volunteer_id)
      and (unpaid.size == 1 or is_settled_by(chosen, line))
  }

  spec is_clear = unpaid.size <= 1
    or (unpaid.all(each => each.volunteer_id == unpaid[0].volunteer_id)
      and unpaid.any(each => is_settled_by(each, line) and not taken.has(each.id)))
  claim succeeds == is_clear
  claim if succeeds and unpaid.size == 1 and not taken.has(unpaid[0].id) { result == unpaid[0] }
  claim if succeeds and unpaid.size > 1 {
    any i in 0..unpaid.size {
      result == unpaid[i]
        and not unpaid[..i].any(older => is_settled_by(older, line) and not taken.has(older.id))
    }
  }

  oldest = try unpaid.first()
  if unpaid.size == 1 {
    return if taken.has(oldest.id) { none } else { oldest }
  }

  is_one_person = unpaid.all(each => each.volunteer_id == oldest.volunteer_id)
  exact =
    unpaid.first_where(each => each.amount - each.paid == line.paid and not taken.has(each.id))
  if is_one_person and exact is not none { return exact }
  fail error.conflict("lines[{at}] fits several claims, so give its claim_id.", code: "ambiguous")
}

// Returns, for each line, what the hosts that it refuses are still owed on its claim.
fn owed_to_refused_hosts(
  coordinator: Coordinator,
  edit tx: Tx,
  named: [Claim],
  lines: [Line],
) -> List<Money> {
  var ids = List<Id<Claims>>()
  for at, line in lines {
    if line.hosts_refused() is not none { ids.push(named[at].id) }
  }

  parts = tx.all<access.Owed>(
    "select * from {access.owed(coordinator.user)} owed where owed.claim_id = any({ids})"
  )
  owed = Map.of(parts, part => ((part.claim_id, part.host_id), part.amount))

  var withheld = List<Money>.filled(lines.size, 0)
  for at, line in lines {
    for host_id in line.hosts_refused() else [] {
      withheld[at] += owed.get((named[at].id, host_id)) else fail error.conflict(
        "lines[{at}] refuses a host that has no hours in its claim.",
        code: "host_not_in_claim",
      )
    }
  }

  withheld
}

fn settled(before: Claim, line: Line, withheld: Money, at: Int) -> Standing {
  standing = Standing { status: before.status, paid: before.paid }
  refuses_rest = line.refusal is not none
  settlement.settle(before.amount, standing, line.paid, refuses_rest, withheld) catch e {
    fail match e {
      :closed => error.conflict("The claim of lines[{at}] isn't unpaid.", code: "closed")
      :overpaid if withheld > 0 =>
        error.conflict("lines[{at}] pays more than its other hosts are owed.", code: "overpaid")
      :overpaid => error.conflict("lines[{at}] pays more than its claim is owed.", code: "overpaid")
      :nothing_to_refuse =>
        error.conflict("lines[{at}] leaves nothing to refuse.", code: "nothing_to_refuse")
    }
  }
}

fn matched_payment(coordinator: Coordinator, edit tx: Tx, id: Id<Payments>) -> Payment {
  payment = error.found(tx.find<Payment>(access.all_payments(coordinator), id))
  if not payment.is_matched { fail error.not_found("That payment isn't matched.") }
  payment
}

data MatchedLine is Json, Row {
  claim_id: Id<Claims>,
  paid: Money,
  refusal: Text?,
  refused_hosts: List<Id<Hosts>>?,
}

data HostShare is Json, Row { host_id: Id<Hosts>, gross: Money, fee: Money }
data Match is Json { payment: Payment, lines: List<MatchedLine>, hosts: List<HostShare> }

fn show_match(coordinator: Coordinator, edit tx: Tx, id: Id<Payments>) -> Match {
  Match {
    payment: matched_payment(coordinator, edit tx, id),
    lines: tx.all<MatchedLine>(
      "select * from {access.all_payment_lines(coordinator)} where payment_id = {id} order by id"
    ),
    hosts: tx.all<HostShare>(
      "select * from {access.all_credits(coordinator)} where payment_id = {id} order by host_id"
    ),
  }
}

fn undo_match(coordinator: Coordinator, edit tx: Tx, id: Id<Payments>) {
  undone = unmatch(coordinator, edit tx, id)
  check_undone(coordinator, edit tx, undone)
}

// The body is read late, so that a match which can't be undone is refused as it would be for that.
fn replace_match(
  coordinator: Coordinator,
  edit tx: Tx,
  id: Id<Payments>,
  advice: http.Later<Advice>,
) -> Payment {
  undone = unmatch(coordinator, edit tx, id)
  matched = match_payment(coordinator, edit tx, id, advice.read())
  check_undone(coordinator, edit tx, undone)
  matched
}

// The claims that a match had, and those of them that it had refused.
data Undone { ids: List<Id<Claims>>, refused: List<Id<Claims>> }

// Makes the payment unmatched, and its claims unpaid. Call check_undone before the commit.
fn unmatch(coordinator: Coordinator, edit tx: Tx, id: Id<Payments>) -> Undone {
  payment = matched_payment(coordinator, edit tx, id)
  lines = access.all_payment_lines(coordinator)

  // Each line looks up its own claim's last. Given a join, Postgres may compare every pair of lines
  // until it has analyzed those of a large match.
  is_built_on = row.required(tx.one<Bool>("""
    select exists (
      select 1 from {lines} line
      where line.payment_id = {id}
        and line.id < (select max(later.id) from {lines} later where later.claim_id = line.claim_id))
    """))
  if is_built_on {
    fail error.conflict("Undo the later matches of its claims first.", code: "later_match")
  }

  answered = access.all_claims(coordinator)
    .where("id in (select line.claim_id from {lines} line where line.payment_id = {id})")
  refused = tx.all<Id<Claims>>("select id from {answered} where status = 'refused'")
  ids = tx.execute_all<Id<Claims>>("""
    update {answered} set
      status = 'unpaid',
      refusal = null,
      paid = paid - (
        select line.paid from {lines} line where line.payment_id = {id} and line.claim_id = claim.id)
    returning id
    """)
  credits.take_back(coordinator, edit tx, id)
  tx.execute("delete from {lines} where payment_id = {id}")

  unmatched = Payment { ..payment, is_matched: false, fee: 0, unrelated: 0 }
  tx.save(access.all_payments(coordinator), payment, unmatched)
  Undone { ids, refused }
}

// Judges the claims as they've ended up, and puts them under today's deadlines. One that's refused
// again is left alone. The database checks the hours and jobs of those that are live again.
fn check_undone(coordinator: Coordinator, edit tx: Tx, undone: Undone) {
  rows = access.all_claims(coordinator)
  revived = tx.all<Id<Claims>>("select id from {rows} where id = any({undone.refused}) and is_live")
  still_refused = Set.of(undone.refused).difference(Set.of(revived))
  ids = undone.ids.filter(id => not still_refused.has(id))

  claims.check_days(coordinator, edit tx, revived)
  caps.check_unsent(coordinator, edit tx, rows.where("id = any({ids})"))
  caps.check_revived(coordinator, edit tx, rows.where("id = any({revived})"))
  deadlines.follow_terms(coordinator, edit tx, rows.where("id = any({ids})"))
}
