// A coordinator takes back claims that haven't been sent.
import error
import json { Json }
import server/db { Tx }
import server/http
import server/row_ids { Id }
import server/verbs { Verbs }
import ./access { Claims, Coordinator }
import ./bulk_requests
import ./calendar
import ./claims { Claim }
import ./database
import ./privacy
import ./volunteers

pub fn add_routes(edit router: http.Router<Text>) {
  router.change("POST /claims/:id/withdraw", withdraw)
  router.with(http.Options { cpu: 2s, time_limit: database.long_write_limit }, group => {
    group.change("POST /claims/withdraw-missed", withdraw_missed)
  })
}

// The claim's hours, and its part of the cap, can then be claimed again.
fn withdraw(coordinator: Coordinator, edit tx: Tx, id: Id<Claims>) -> Claim {
  rows = access.all_claims(coordinator)
  before = error.found(privacy.find<Claim>(coordinator.user, edit tx, rows, id))
  if before.submission_id is not none {
    fail error.conflict("A claim in a submission can't be withdrawn.", code: "sent")
  }

  if not before.is_unsent() {
    fail error.conflict("Only a wholly unpaid claim can be withdrawn.", code: "closed")
  }

  after = Claim { ..before, status: :withdrawn }
  tx.save(rows, before, after)
  after
}

data Withdrawn is Json { items: List<Claim> }

// Frees the hours of every missed claim, so that those which are still open can be gathered again.
fn withdraw_missed(
  coordinator: Coordinator,
  edit tx: Tx,
  request: http.Request,
  filter: volunteers.Filter,
  body: http.Body,
) -> Withdrawn {
  bulk_requests.check_nothing_is_ignored("withdrawal", request, body)

  var rows = access.all_claims(coordinator).where(claims.is_at(:missed, calendar.today()))
  if filter.volunteer_id is some(id) { rows = rows.where("volunteer_id = {id}") }
  if filter.employer_id is some(id) { rows = rows.where("employer_id = {id}") }
  withdrawn = tx.execute_all<Claim>("update {rows} set status = 'withdrawn' returning *")
  Withdrawn { items: withdrawn.sorted_by(each => each.id.value) }
}
