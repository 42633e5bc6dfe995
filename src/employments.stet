// Who employed a volunteer on each day. The volunteer or a coordinator keeps this history.
import error
import json { Json }
import sql { Row }
import time { Date }
import server/db { Page, Tx }
import server/http { Created }
import server/row
import server/row_ids { Id }
import server/verbs { Verbs }
import ./access { Accounts, Employers, Employments, User }
import ./accounts
import ./employers
import ./inputs { Day, Name, Paging }
import ./privacy { Private }

pub fn add_routes(edit router: http.Router<Text>) {
  router.query("GET /volunteers/:id/employments", list_employments)
  router.change("POST /volunteers/:id/employments", add_employment)
  router.change("PUT /employments/:id", correct_employment)
  router.change("DELETE /employments/:id", remove_employment)
}

const max_employments = 200

data Employment is Json, Row {
  id: Id<Employments>,
  volunteer_id: Id<Accounts>,
  employer_id: Id<Employers>,
  employee_number: Text?,
  first_day: Date,
  last_day: Date?,
}

Employment is Private {
  fn owner(self) -> privacy.Owner { :volunteer(@volunteer_id) }
}

// Both days are included. With no last day, the volunteer still works there.
data Period is Json {
  employer_id: Id<Employers>,
  employee_number: Name?,
  first_day: Day,
  last_day: Day?,
}

// A host can see a volunteer's account, but mustn't learn of their jobs, even from a refusal.
fn check_keeps_history(user: User, edit tx: Tx, volunteer_id: Id<Accounts>) {
  if user.party is :host(_) {
    fail error.forbidden("A host can't see who employs a volunteer.")
  }

  accounts.check_volunteer(user, edit tx, volunteer_id)
}

fn list_employments(user: User, edit tx: Tx, id: Id<Accounts>, paging: Paging) -> Page<Employment> {
  claim if succeeds {
    result.items.all(each => privacy.sees_records_of(user, each.volunteer_id))
  }

  check_keeps_history(user, edit tx, id)
  rows = access.employments(user).where("volunteer_id = {id}")
  privacy.page<Employment>(user, edit tx, rows, "first_day, id", paging.page())
}

fn history(user: User, edit tx: Tx, volunteer_id: Id<Accounts>) -> List<Employment> {
  tx.all<Employment>("select * from {access.employments(user)} where volunteer_id = {volunteer_id}")
}

fn Period.overlaps(self, other: Employment) -> Bool {
  ends_before = @last_day is some(last) and last < other.first_day
  starts_after = other.last_day is some(other_last) and other_last < @first_day
  not ends_before and not starts_after
}

fn check_period(edit tx: Tx, volunteer_id: Id<Accounts>, period: Period, others: [Employment]) {
  if period.last_day is some(last_day) and last_day < period.first_day {
    fail error.bad_request("last_day can't be before first_day.")
  }

  employers.check_exists(edit tx, period.employer_id)
  access.take_turn(edit tx, volunteer_id)
  if others.any(other => period.overlaps(other)) {
    fail error.conflict("A volunteer has one employer at a time.", code: "overlap")
  }
}

fn add_employment(user: User, edit tx: Tx, id: Id<Accounts>, new: Period) -> Created<Employment> {
  check_keeps_history(user, edit tx, id)
  others = history(user, edit tx, id)
  check_period(edit tx, id, new, others)
  if others.size >= max_employments {
    fail error.conflict("A volunteer can have {max_employments} employments.", code: "too_many")
  }

  Created(row.required(tx.execute_one<Employment>("""
    insert into {access.employments(user)}
      (volunteer_id, employer_id, employee_number, first_day, last_day)
    values ({id}, {new.employer_id}, {new.employee_number}, {new.first_day}, {new.last_day})
    returning *
    """)))
}

fn correct_employment(user: User, edit tx: Tx, id: Id<Employments>, new: Period) -> Employment {
  before = error.found(privacy.find<Employment>(user, edit tx, access.employments(user), id))
  others = history(user, edit tx, before.volunteer_id).filter(other => other.id != id)
  check_period(edit tx, before.volunteer_id, new, others)

  row.required(tx.execute_one<Employment>("""
    update {access.employments(user)} set
      employer_id = {new.employer_id}, employee_number = {new.employee_number},
      first_day = {new.first_day}, last_day = {new.last_day}
    where id = {id} returning *
    """))
}

fn remove_employment(user: User, edit tx: Tx, id: Id<Employments>) {
  tx.must_change("delete from {access.employments(user)} where id = {id}")
}
