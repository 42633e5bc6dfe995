// A submission records that some claims went to their employer together.
import error { Sentence }
import json { Json }
import sql { Row }
import time { Date }
import unicode
import server/db { Page, Tx }
import server/http { Created }
import server/row
import server/row_ids { Id }
import server/verbs { Verbs }
import ./access { Claims, Coordinator, Employers, Submissions }
import ./calendar
import ./caps
import ./claims { Claim }
import ./database
import ./employers
import ./inputs { Day, Name, Paging }
import ./money { Money }

pub fn add_routes(edit router: http.Router<Text>) {
  claim before http.Router.adds(_, route, _) { route.entry is :staff }

  time_limit = database.long_write_limit
  router.with(http.Options { max_body: 4 << 20, cpu: 2s, time_limit }, group => {
    group.change("POST /submissions", send)
    group.change("DELETE /submissions/:id", remove_submission)
  })

  router.query("GET /submissions", list_submissions)
  router.query("GET /submissions/:id", show_submission)
}

data Submission is Json, Row {
  id: Id<Submissions>,
  employer_id: Id<Employers>,
  reference: Text,
  sent_on: Date,
  claim_count: Int,
  amount: Money,       // What its claims asked.
  paid: Money,         // Before any fees.
  outstanding: Money,  // What its unpaid claims are still owed.
}

fn submissions(coordinator: Coordinator) -> sql.Rows<Submission> {
  """
    select submission.id, submission.employer_id, submission.reference, submission.sent_on, totals.*
    from {access.all_submissions(coordinator)}
    cross join lateral (
      select count(*) as claim_count, coalesce(sum(claim.amount), 0) as amount,
        coalesce(sum(claim.paid), 0) as paid,
        coalesce(sum(claim.amount - claim.paid) filter (where claim.status = 'unpaid'), 0) as outstanding
      from {access.all_claims(coordinator)} where claim.submission_id = submission.id) totals
    """
}

data Filter is http.Query { employer_id: Id<Employers>?, is_open: Bool? }

fn list_submissions(
  coordinator: Coordinator,
  edit tx: Tx,
  filter: Filter,
  paging: Paging,
) -> Page<Submission> {
  var rows = submissions(coordinator)
  if filter.employer_id is some(id) { rows = rows.where("employer_id = {id}") }
  if filter.is_open is some(is_open) { rows = rows.where("(outstanding > 0) = {is_open}") }
  tx.page<Submission>(rows, "id", paging.page())
}

fn show_submission(coordinator: Coordinator, edit tx: Tx, id: Id<Submissions>) -> Submission {
  error.found(tx.find<Submission>(submissions(coordinator), id))
}

type ClaimIds = List<Id<Claims>> where not it.is_empty(), "can't be empty"

data NewSubmission is Json {
  employer_id: Id<Employers>,
  reference: Name,
  sent_on: Day?,
  claim_ids: ClaimIds?,  // With none, it takes every claim that's ready.
}

fn send(coordinator: Coordinator, edit tx: Tx, new: NewSubmission) -> Created<Submission> {
  today = calendar.today()
  sent_on: Date = new.sent_on else today
  error.check(sent_on <= today, "A submission can't be in the future.")
  employers.check_exists(edit tx, new.employer_id)
  id = tx.execute_one<Id<Submissions>>("""
    insert into {access.all_submissions(coordinator)} (employer_id, reference, reference_key, sent_on)
    values ({new.employer_id}, {new.reference}, {unicode.name_key(new.reference)}, {sent_on})
    on conflict (employer_id, reference_key) do nothing returning id
    """)
    else fail error.conflict("That submission is already recorded.", code: "duplicate")

  rows = access.all_claims(coordinator)
  candidates = if new.claim_ids is some(ids) {
    rows.where("id = any({ids})")
  } else {
    rows.where("employer_id = {new.employer_id}").where(claims.is_unsent())
  }

  chosen = choose(tx.all<Claim>("select * from {candidates}"), new, sent_on)
  tx.execute("update {rows} set submission_id = {id}, sent_on = {sent_on} where id = any({chosen})")
  Created(show_submission(coordinator, edit tx, id))
}

spec fn is_ready(each: Claim, employer_id: Id<Employers>, sent_on: Date) -> Bool {
  each.employer_id == employer_id
    and each.status == :unpaid
    and each.submission_id is none
    and each.paid <= 0
    and each.made_on <= sent_on
    and sent_on <= each.file_by
}

// Returns the claims that go in the submission. One that's named twice is there twice.
fn choose(fetched: [Claim], new: NewSubmission, sent_on: Date) -> List<Id<Claims>> {
  // Whatever rows are fetched, no claim is sent again, to another employer or out of its time.
  claim if succeeds {
    every id in result {
      fetched.any(each => each.id == id and is_ready(each, new.employer_id, sent_on))
    }
  }

  claim if new.claim_ids is some(named) {
    succeeds == named.all(
      id => fetched.any(each => each.id == id and is_ready(each, new.employer_id, sent_on))
    ) and (fails or result == named)
  } else {
    succeeds == fetched.any(each => is_ready(each, new.employer_id, sent_on))
      and (fails or every each in fetched {
        not is_ready(each, new.employer_id, sent_on) or result.has(each.id)
      })
  }

  ready = fetched.filter(each => why_not_ready(each, new.employer_id, sent_on) is none)
  ready_ids = ready.map(each => each.id)
  if new.claim_ids is some(named) {
    can_go = Set.of(ready_ids)
    unready = named.filter(id => not can_go.has(id))
    if not unready.is_empty() {
      fail error.conflict(explain(unready, fetched, new.employer_id, sent_on), code: "not_ready")
    }

    return named
  }

  if ready_ids.is_empty() {
    fail error.conflict("No claim on this employer is ready to send.", code: "nothing_to_send")
  }

  ready_ids
}

fn why_not_ready(each: Claim, employer_id: Id<Employers>, sent_on: Date) -> Sentence? {
  claim (result is none) == is_ready(each, employer_id, sent_on)

  if each.employer_id != employer_id { return "is on another employer" }
  if each.status != :unpaid { return "is {each.status}" }
  if each.is_sent() { return "has already been sent" }
  if sent_on < each.made_on { return "was made after sent_on" }
  if sent_on > each.file_by { return "has a file_by before sent_on" }
  none
}

// A refusal is one line, which is also logged.
const most_explained = 20

fn explain(
  unready: [Id<Claims>],
  fetched: [Claim],
  employer_id: Id<Employers>,
  sent_on: Date,
) -> Sentence {
  ids = Set.of(unready).keys()
  var message: Sentence = "Nothing was sent."
  for id in ids.first_items(most_explained) {
    reason: Sentence = if fetched.first_where(each => each.id == id) is some(found) {
      why_not_ready(found, employer_id, sent_on) else panic("it wasn't among those that are ready")
    } else {
      "doesn't exist"
    }

    message = "{message} Claim {id.value} {reason}."
  }

  if ids.size <= most_explained { message } else { "{message} In all, {ids.size} aren't ready." }
}

// This says that it never went, which an answer from the employer would contradict.
fn remove_submission(coordinator: Coordinator, edit tx: Tx, id: Id<Submissions>) {
  sent = access.all_claims(coordinator).where("submission_id = {id}")
  is_answered = row.required(tx.one<Bool>("""
    select exists (
      select 1 from {sent} join {access.all_payment_lines(coordinator)} line on line.claim_id = claim.id)
    """))
  if is_answered {
    fail error.conflict("A matched payment has one of its claims.", code: "answered")
  }

  freed = tx.execute_all<Id<Claims>>(
    "update {sent} set submission_id = null, sent_on = null returning id"
  )
  caps.check_unsent(coordinator, edit tx, access.all_claims(coordinator).where("id = any({freed})"))
  tx.must_change("delete from {access.all_submissions(coordinator)} where id = {id}")
}
