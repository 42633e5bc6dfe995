// What an employer's answer does to a claim.
import json { Json }
import sql { Row }
import ./money { Money }

// `unpaid` includes a claim that's paid in part, which becomes `short_paid` if the employer refuses
// the rest.
pub type Status = unpaid | paid | short_paid | refused | withdrawn
pub Status is Json
pub Status is Row

// The table's column is_live has to agree with this.
pub fn Status.is_live(self) -> Bool { self is not :refused | :withdrawn }

pub data Standing { status: Status, paid: Money }

pub type Objection = closed | overpaid | nothing_to_refuse

// Returns the standing of a claim for `amount` after a line that pays it `paid`, and may refuse
// whatever is then left. `withheld` is what the hosts that it refuses are still owed.
pub fn settle(
  amount: Money,
  before: Standing,
  paid: Money,
  refuses_rest: Bool,
  withheld: Money = 0,
) -> Standing {
  require paid >= 0 and before.paid >= 0 and withheld >= 0

  spec total = before.paid + paid
  claim succeeds
    == (before.status == :unpaid
      and total + withheld <= amount
      and (total < amount or not refuses_rest))

  // The line's money is all counted, and never takes the claim past what it asked.
  claim if succeeds { result.paid == total and result.paid <= amount }

  // Hours that have brought in money are never freed to be claimed again.
  claim if succeeds and total > 0 { result.status is not :refused | :withdrawn }

  // A claim stays on the unpaid list for just as long as the employer owes something on it.
  claim if succeeds {
    (result.status == :unpaid) == (total < amount and not refuses_rest)
  }

  if before.status != :unpaid { fail Objection.closed }
  left = amount - before.paid - paid
  if left < withheld { fail Objection.overpaid }
  if left == 0 and refuses_rest { fail Objection.nothing_to_refuse }

  so_far = before.paid + paid
  status: Status = if left == 0 {
    :paid
  } else if not refuses_rest {
    :unpaid
  } else if so_far == 0 {
    :refused
  } else {
    :short_paid
  }

  Standing { status, paid: so_far }
}
