// Volunteers log shifts, and their hosts approve, reject or correct them.
import error
import json { Json }
import sql { Row }
import time { Date, TimeOfDay }
import server/db { Page, Tx }
import server/http { Created }
import server/row
import server/row_ids { Id }
import server/verbs { Verbs }
import ./access { Accounts, Claims, Coordinator, Hosts, Shifts, User }
import ./calendar
import ./claims
import ./hosts
import ./inputs { Day, Paging }
import ./privacy { Private }

pub fn add_routes(edit router: http.Router<Text>) {
  router.query("GET /shifts", list_shifts)
  router.change("POST /shifts", log_shift)
  router.change("DELETE /shifts/:id", remove_shift)
  router.change("POST /shifts/:id/approve", approve)
  router.change("POST /shifts/:id/reject", reject)
  router.with_errors(hide_claims, group => group.change("POST /shifts/:id/correct", correct))
  router.change("PUT /shifts/:id/set-aside", set_aside)
  router.change("DELETE /shifts/:id/set-aside", bring_back)
}

const minutes_per_day = 1440
const max_pending = 1000

type Minutes = Int where 1 <= it <= minutes_per_day
type Start = TimeOfDay where it.second == 0 and it.ms == 0, "must be a whole minute"

pub type Status = pending | approved | rejected
pub Status is Json
pub Status is Row

data Shift is Json, Row {
  id: Id<Shifts>,
  volunteer_id: Id<Accounts>,
  host_id: Id<Hosts>,
  day: Date,
  start: Start,
  minutes: Minutes,
  status: Status,
  is_set_aside: Bool,
}

Shift is Private {
  fn owner(self) -> privacy.Owner { :volunteer_and_host(@volunteer_id, @host_id) }
}

data Filter is http.Query { status: Status?, volunteer_id: Id<Accounts>?, host_id: Id<Hosts>? }

fn list_shifts(user: User, edit tx: Tx, filter: Filter, paging: Paging) -> Page<Shift> {
  claim if succeeds {
    result.items.all(
      each => privacy.sees_records_of(user, each.volunteer_id)
        or privacy.acts_for(user, each.host_id)
    )
  }

  var rows = access.shifts(user)
  if filter.status is some(status) { rows = rows.where("status = {status}") }
  if filter.volunteer_id is some(id) { rows = rows.where("volunteer_id = {id}") }
  if filter.host_id is some(id) { rows = rows.where("host_id = {id}") }
  privacy.page<Shift>(user, edit tx, rows, "id", paging.page())
}

fn check_is_within_a_day(day: Date, start: Start, minutes: Minutes) {
  error.check(day <= calendar.today(), "A shift can't be in the future.")
  error.check(
    start.hour * 60 + start.minute + minutes <= minutes_per_day,
    "A shift ends by midnight. Log the rest on the next day.",
  )
}

// The same hour can't be logged twice, even at two hosts, or it could support two claims.
fn check_time_is_free(
  edit tx: Tx,
  volunteer_id: Id<Accounts>,
  day: Date,
  start: Start,
  minutes: Minutes,
  except: Id<Shifts>? = none,
) {
  access.take_turn(edit tx, volunteer_id)
  if access.is_time_taken(edit tx, volunteer_id, day, start, minutes, except) {
    fail error.conflict("The volunteer has another shift at that time.", code: "overlap")
  }
}

data NewShift is Json { host_id: Id<Hosts>, day: Day, start: Start, minutes: Minutes }

fn log_shift(user: User, edit tx: Tx, new: NewShift) -> Created<Shift> {
  shifts = access.shifts_to_log(user)
  check_is_within_a_day(new.day, new.start, new.minutes)
  hosts.check_exists(edit tx, new.host_id)
  check_time_is_free(edit tx, user.id, new.day, new.start, new.minutes)

  pending = row.required(tx.one<Int>("select count(*) from {shifts} where status = 'pending'"))
  if pending >= max_pending {
    fail error.conflict("{max_pending} of your shifts are waiting for approval.", code: "too_many")
  }

  Created(row.required(tx.execute_one<Shift>("""
    insert into {shifts} (volunteer_id, host_id, day, start, minutes)
    values ({user.id}, {new.host_id}, {new.day}, {new.start}, {new.minutes}) returning *
    """)))
}

fn remove_shift(user: User, edit tx: Tx, id: Id<Shifts>) {
  shifts = access.shifts_to_log(user)
  shift = error.found(privacy.find<Shift>(user, edit tx, shifts, id))
  if shift.status != :pending {
    fail error.conflict("The host has already decided on this shift.", code: "decided")
  }

  tx.delete(shifts, shift)
}

fn approve(user: User, edit tx: Tx, id: Id<Shifts>) -> Shift {
  decide(user, edit tx, id, :approved)
}

fn reject(user: User, edit tx: Tx, id: Id<Shifts>) -> Shift { decide(user, edit tx, id, :rejected) }

// A host can change its mind.
fn decide(user: User, edit tx: Tx, id: Id<Shifts>, status: Status) -> Shift {
  shifts = access.shifts_to_decide(user)
  shift = error.found(privacy.find<Shift>(user, edit tx, shifts, id))
  if shift.status == :rejected and status == :approved {
    check_time_is_free(edit tx, shift.volunteer_id, shift.day, shift.start, shift.minutes)
  }

  decided = Shift { ..shift, status }
  tx.save(shifts, shift, decided)
  decided
}

data Correction is Json { day: Day?, start: Start?, minutes: Minutes? }

fn Shift.corrected(self, given: Correction) -> Shift {
  Shift {
    ..self,
    day: given.day else @day,
    start: given.start else @start,
    minutes: given.minutes else @minutes,
  }
}

// The body is read last, so that anyone but the host is answered as if they had tried to approve.
fn correct(user: User, edit tx: Tx, id: Id<Shifts>, body: http.Later<Correction>) -> Shift {
  shifts = access.shifts_to_decide(user)
  before = error.found(privacy.find<Shift>(user, edit tx, shifts, id))
  given = body.read()
  error.check(
    given.day is not none or given.start is not none or given.minutes is not none,
    "A correction needs a day, a start or minutes.",
  )

  after = before.corrected(given)
  check_is_within_a_day(after.day, after.start, after.minutes)
  if after.day != before.day and access.is_in_live_claim(user, edit tx, id) {
    fail claimed_refusal()
  }

  if after.status != :rejected {
    check_time_is_free(edit tx, after.volunteer_id, after.day, after.start, after.minutes, id)
  }

  tx.save(shifts, before, after)
  after
}

fn claimed_refusal() -> error.Error {
  error.conflict("A live claim can't have the shift as it's corrected.", code: "claimed")
}

// The database refuses fewer minutes than are claimed. A host is told no more than for a new day.
fn hide_claims(request: http.Request, e: error.Error) -> http.Response {
  if e.status != 409 or e.cause is not :rejected { fail e }
  http.json_errors(request, claimed_refusal())
}

// Keeps a shift out of new claims. If an employer refuses a claim because of one shift, gathering
// would otherwise make the same claim again.
fn set_aside(coordinator: Coordinator, edit tx: Tx, id: Id<Shifts>) {
  unsent = tx.one<Id<Claims>>("""
    select min(claim.id) from {access.all_claims(coordinator).where(claims.is_unsent())}
    join {access.all_claim_lines(coordinator)} on claim_line.claim_id = claim.id
    where claim_line.shift_id = {id} group by claim_line.shift_id
    """)
  if unsent is some(claim_id) {
    fail error.conflict(
      "Withdraw claim {claim_id.value} first, since it has that shift.",
      code: "claimed",
    )
  }

  tx.must_change("update {access.all_shifts(coordinator)} set is_set_aside = true where id = {id}")
}

fn bring_back(coordinator: Coordinator, edit tx: Tx, id: Id<Shifts>) {
  tx.must_change("update {access.all_shifts(coordinator)} set is_set_aside = false where id = {id}")
}
