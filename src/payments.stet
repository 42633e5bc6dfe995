// The lumps that employers send. Each is recorded as it arrives, and matched to claims later.
import error
import json { Json }
import sql { Row }
import time { Date }
import unicode
import server/db { Page, Tx }
import server/http { Created }
import server/row_ids { Id }
import server/verbs { Verbs }
import ./access { Coordinator, Employers, Payments }
import ./calendar
import ./employers
import ./inputs { Day, Name, Paging }
import ./money { Amount, Money }

pub fn add_routes(edit router: http.Router<Text>) {
  claim before http.Router.adds(_, route, _) { route.entry is :staff }

  router.query("GET /payments", list_payments)
  router.change("POST /payments", record_payment)
  router.change("DELETE /payments/:id", remove_payment)
}

pub data Payment is Json, Row {
  id: Id<Payments>,
  employer_id: Id<Employers>,
  reference: Text,
  received_on: Date,
  amount: Money,  // What reached the bank.
  is_matched: Bool,
  fee: Money,        // What the employer deducted from the lines that it paid.
  unrelated: Money,  // The part of `amount` that isn't for any claim.
}

pub fn find(coordinator: Coordinator, edit tx: Tx, id: Id<Payments>) -> Payment {
  error.found(tx.find<Payment>(access.all_payments(coordinator), id))
}

pub fn find_matched(coordinator: Coordinator, edit tx: Tx, id: Id<Payments>) -> Payment {
  payment = find(coordinator, edit tx, id)
  if not payment.is_matched { fail error.not_found("That payment isn't matched.") }
  payment
}

data Filter is http.Query { is_matched: Bool?, employer_id: Id<Employers>? }

fn list_payments(
  coordinator: Coordinator,
  edit tx: Tx,
  filter: Filter,
  paging: Paging,
) -> Page<Payment> {
  var rows = access.all_payments(coordinator)
  if filter.is_matched is some(is_matched) { rows = rows.where("is_matched = {is_matched}") }
  if filter.employer_id is some(id) { rows = rows.where("employer_id = {id}") }
  tx.page<Payment>(rows, "id", paging.page())
}

// The amount is 0 for a remittance that only refuses lines.
data NewPayment is Json {
  employer_id: Id<Employers>,
  reference: Name,
  received_on: Day,
  amount: Amount,
}

fn record_payment(coordinator: Coordinator, edit tx: Tx, new: NewPayment) -> Created<Payment> {
  error.check(new.received_on <= calendar.today(), "A payment can't be in the future.")
  employers.check_exists(edit tx, new.employer_id)
  added = tx.execute_one<Payment>("""
    insert into {access.all_payments(coordinator)}
      (employer_id, reference, reference_key, received_on, amount)
    values ({new.employer_id}, {new.reference}, {unicode.name_key(new.reference)},
      {new.received_on}, {new.amount})
    on conflict (employer_id, reference_key) do nothing returning *
    """)
  Created(added else fail error.conflict("That payment is already recorded.", code: "duplicate"))
}

fn remove_payment(coordinator: Coordinator, edit tx: Tx, id: Id<Payments>) {
  payment = find(coordinator, edit tx, id)
  if payment.is_matched {
    fail error.conflict("Undo its match first.", code: "matched")
  }

  tx.delete(access.all_payments(coordinator), payment)
}
