// Undoes or replaces a match that was wrong.
import error
import server/db { Tx }
import server/http
import server/row
import server/row_ids { Id }
import server/verbs { Verbs }
import ./access { Claims, Coordinator, Payments }
import ./caps
import ./credits
import ./deadlines
import ./matching
import ./payments { Payment }
import ./remittance { Advice }

pub fn add_routes(edit router: http.Router<Text>) {
  claim before http.Router.adds(_, route, _) { route.entry is :staff }

  router.with(matching.limits(), group => {
    group.change("PUT /payments/:id/match", replace_match)
    group.change("DELETE /payments/:id/match", undo_match)
  })
}

fn undo_match(coordinator: Coordinator, edit tx: Tx, id: Id<Payments>) {
  undone = unmatch(coordinator, edit tx, id)
  check_undone(coordinator, edit tx, undone)
}

// The body is read late, so that a match which can't be undone is refused as it would be for that.
fn replace_match(
  coordinator: Coordinator,
  edit tx: Tx,
  id: Id<Payments>,
  advice: http.Later<Advice>,
) -> Payment {
  undone = unmatch(coordinator, edit tx, id)
  matched = matching.match_payment(coordinator, edit tx, id, advice.read())
  check_undone(coordinator, edit tx, undone)
  matched
}

// The claims that a match had, and those of them that it had refused.
data Undone { ids: List<Id<Claims>>, refused: List<Id<Claims>> }

// Makes the payment unmatched, and its claims unpaid. Call check_undone before the commit.
fn unmatch(coordinator: Coordinator, edit tx: Tx, id: Id<Payments>) -> Undone {
  payment = payments.find_matched(coordinator, edit tx, id)
  lines = access.all_payment_lines(coordinator)

  // Each line looks up its own claim's last. Given a join, Postgres may compare every pair of lines
  // until it has analyzed those of a large match.
  is_built_on = row.required(tx.one<Bool>("""
    select exists (
      select 1 from {lines} line
      where line.payment_id = {id}
        and line.id < (select max(later.id) from {lines} later where later.claim_id = line.claim_id))
    """))
  if is_built_on {
    fail error.conflict("Undo the later matches of its claims first.", code: "later_match")
  }

  answered = access.all_claims(coordinator)
    .where("id in (select line.claim_id from {lines} line where line.payment_id = {id})")
  refused = tx.all<Id<Claims>>("select id from {answered} where status = 'refused'")
  ids = tx.execute_all<Id<Claims>>("""
    update {answered} set
      status = 'unpaid',
      refusal = null,
      paid = paid - (
        select line.paid from {lines} line where line.payment_id = {id} and line.claim_id = claim.id)
    returning id
    """)
  credits.take_back(coordinator, edit tx, id)
  tx.execute("delete from {lines} where payment_id = {id}")

  unmatched = Payment { ..payment, is_matched: false, fee: 0, unrelated: 0 }
  tx.save(access.all_payments(coordinator), payment, unmatched)
  Undone { ids, refused }
}

// Judges the claims as they've ended up, and puts them under today's deadlines. One that's refused
// again is left alone. One that's revived, since it was refused and is now live, has to meet these:
// - Its shifts are on the days that it has.
// - It has terms for each of its years, and is within their caps.
// - Its hours are approved and in no other live claim, and it's on their day's employer. The
//   database checks those at the commit.
fn check_undone(coordinator: Coordinator, edit tx: Tx, undone: Undone) {
  rows = access.all_claims(coordinator)
  revived = tx.all<Id<Claims>>("select id from {rows} where id = any({undone.refused}) and is_live")
  still_refused = Set.of(undone.refused).difference(Set.of(revived))
  ids = undone.ids.filter(id => not still_refused.has(id))

  check_days(coordinator, edit tx, revived)
  caps.check_unsent(coordinator, edit tx, rows.where("id = any({ids})"))
  check_terms(coordinator, edit tx, rows.where("id = any({revived})"))
  caps.check_revived(coordinator, edit tx, rows.where("id = any({revived})"))
  deadlines.follow_terms(coordinator, edit tx, rows.where("id = any({ids})"))
}

// A host may have moved a shift while its claim was refused.
fn check_days(coordinator: Coordinator, edit tx: Tx, ids: [Id<Claims>]) {
  id = tx.one<Id<Claims>>("""
    select claim_line.claim_id from {access.all_claim_lines(coordinator)}
    where claim_line.claim_id = any({ids}) and claim_line.day <> (
      select shift.day from {access.all_shifts(coordinator)} where shift.id = claim_line.shift_id)
    order by claim_line.claim_id limit 1
    """)
    else return
  fail error.conflict("A shift of claim {id.value} has moved to another day.", code: "claimed")
}

// Terms may have been deleted while the claim was refused.
fn check_terms(coordinator: Coordinator, edit tx: Tx, rows: access.Table<Claims>) {
  lacks_terms = row.required(tx.one<Bool>("""
    select exists (
      select 1 from {rows}
      where (
        select min(extract(year from line.day)) from {access.all_claim_lines(coordinator)} line
        where line.claim_id = claim.id
      ) < all (select terms.from_year from {access.terms()} where terms.employer_id = claim.employer_id))
    """))
  if lacks_terms { fail error.conflict("A live claim needs those terms.") }
}
