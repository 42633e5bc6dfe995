// Finds the claim that each line of a remittance advice is about.
import error
import time { Date }
import server/db { Tx }
import server/row_ids { Id }
import ./access { Claims, Coordinator }
import ./claims { Claim }
import ./payments { Payment }
import ./remittance { Line }

// A line that names an employee only reaches a claim that was made under that number by the day
// that its payment arrived, and wasn't sent after it.
spec fn may_reach(line: Line, payment: Payment, reached: Claim) -> Bool {
  line.claim_id is not none
    or (reached.employee_number == line.employee_number and predates(reached, payment.received_on))
}

spec fn predates(each: Claim, received_on: Date) -> Bool {
  each.made_on <= received_on and not (each.sent_on is some(day) and day > received_on)
}

// Returns each line's claim. They're all different, and all on the employer that paid.
pub fn find(coordinator: Coordinator, edit tx: Tx, payment: Payment, lines: [Line]) -> List<Claim> {
  // This holds whatever rows are fetched.
  claim if succeeds {
    result.size == lines.size and every at, line in lines { may_reach(line, payment, result[at]) }
  }

  rows = access.all_claims(coordinator).where("employer_id = {payment.employer_id}")
  ids = lines.filter_map(line => line.claim_id)
  var by_id =
    Map.of(tx.all<Claim>("select * from {rows} where id = any({ids})"), each => (each.id, each))

  numbers = lines.filter_map(line => line.employee_number)
  numbered = tx.all<Claim>(
    "select * from {rows} where employee_number = any({numbers}) and status = 'unpaid' order by id"
  )
  by_number = numbered.group_by(each => each.employee_number)

  var taken = Set.of(ids), named = List<Claim>()
  for at, line in lines {
    invariant named.size == at and every i in 0..at { may_reach(lines[i], payment, named[i]) }

    found = if line.claim_id is some(id) {
      by_id.swap_remove(id)
    } else {
      theirs = by_number.get(line.employee_number) else []
      claim_meant(considered(theirs, payment.received_on), taken, line, at)
    }

    chosen = found else fail error.conflict(
      "lines[{at}] names no claim on this employer, or one that another line has.",
      code: "no_claim",
    )
    taken.add(chosen.id)
    named.push(chosen)
  }

  named
}

// Narrows the unpaid claims that have a line's number to those that its payment could be for.
fn considered(theirs: [Claim], received_on: Date) -> List<Claim> {
  spec is_any_submitted =
    theirs.any(each => predates(each, received_on) and each.submission_id is not none)
  claim every each in result {
    theirs.has(each)
      and predates(each, received_on)
      and (not is_any_submitted or each.submission_id is not none or each.paid > 0)
  }

  claim every each in theirs {
    if predates(each, received_on)
        and (not is_any_submitted or each.submission_id is not none or each.paid > 0) {
      result.has(each)
    }
  }

  in_time = theirs.filter(
    each => each.made_on <= received_on and (each.sent_on else each.made_on) <= received_on
  )
  if in_time.all(each => each.submission_id is none) { return in_time }
  in_time.filter(each => each.is_sent())
}

spec fn is_settled_by(owed: Claim, line: Line) -> Bool { owed.paid + line.paid == owed.amount }

// Picks from all the unpaid claims that the line considers, which are oldest first: the only one,
// or else the oldest that the line pays exactly. It can't have those in `taken`, which other lines
// have.
fn claim_meant(unpaid: [Claim], taken: Set<Id<Claims>>, line: Line, at: Int) -> Claim? {
  // Whatever the other lines say, it never guesses whose the money is, or which hosts it's for.
  claim if succeeds and result is some(chosen) {
    unpaid.has(chosen)
      and not taken.has(chosen.id)
      and unpaid.all(each => each.volunteer_id == chosen.volunteer_id)
      and (unpaid.size == 1 or is_settled_by(chosen, line))
  }

  spec is_clear = unpaid.size <= 1
    or (unpaid.all(each => each.volunteer_id == unpaid[0].volunteer_id)
      and unpaid.any(each => is_settled_by(each, line) and not taken.has(each.id)))
  claim succeeds == is_clear
  claim if succeeds and unpaid.size == 1 and not taken.has(unpaid[0].id) { result == unpaid[0] }
  claim if succeeds and unpaid.size > 1 {
    any i in 0..unpaid.size {
      result == unpaid[i]
        and not unpaid[..i].any(older => is_settled_by(older, line) and not taken.has(older.id))
    }
  }

  oldest = try unpaid.first()
  if unpaid.size == 1 {
    return if taken.has(oldest.id) { none } else { oldest }
  }

  is_one_person = unpaid.all(each => each.volunteer_id == oldest.volunteer_id)
  exact =
    unpaid.first_where(each => each.amount - each.paid == line.paid and not taken.has(each.id))
  if is_one_person and exact is not none { return exact }
  fail error.conflict("lines[{at}] fits several claims, so give its claim_id.", code: "ambiguous")
}
