// An employer's remittance advice says what a payment is for. It's the body of a match.
import error
import json { Json }
import server/row_ids { Id }
import ./access { Claims, Hosts }
import ./inputs { Name }
import ./money { Amount, Money }
import ./payments { Payment }

// A line names either a claim or an employee.
pub data Line is Json {
  claim_id: Id<Claims>?,
  employee_number: Name?,
  paid: Amount = 0,                 // Before the fee.
  refusal: Name?,                   // The employer's reason for not paying the rest.
  refused_hosts: List<Id<Hosts>>?,  // They get none of what's paid.
}

// An empty list is as none, and naming a host twice is as naming it once.
pub fn Line.hosts_refused(self) -> List<Id<Hosts>>? {
  named = try @refused_hosts
  if named.is_empty() { none } else { Set.of(named).keys() }
}

pub type Lines = List<Line> where it.size <= 10_000, "can have at most 10,000 lines"

pub data Advice is Json { lines: Lines, fee: Amount = 0, unrelated: Amount = 0 }

pub fn Advice.check_against(self, payment: Payment) {
  for at, line in @lines {
    error.check(
      (line.claim_id is none) != (line.employee_number is none),
      "lines[{at}] needs a claim_id or an employee_number, and not both.",
    )
    error.check(line.paid > 0 or line.refusal is not none, "lines[{at}] neither pays nor refuses.")
    error.check(
      line.hosts_refused() is none or line.refusal is not none,
      "lines[{at}] has refused_hosts, so it needs a refusal.",
    )
  }

  paid: Money = @lines.sum(line => Money(line.paid))
  error.check(@fee <= paid, "The fee is more than the lines pay.")
  explained = paid - @fee + @unrelated
  if explained != payment.amount {
    fail error.conflict(
      "The advice explains {explained}, but {payment.amount} arrived.",
      code: "unbalanced",
    )
  }
}
