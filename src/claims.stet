// A claim asks one employer for whole blocks of one volunteer's hours. This module says what
// stage each is at, and lists them. They're made in gathering.stet.
import format
import json { Json }
import sql { Row }
import time { Date }
import server/db { Page, Tx }
import server/http
import server/row_ids { Id }
import server/verbs { Verbs }
import ./access { Accounts, Claims, Employers, Submissions, User }
import ./calendar
import ./inputs { Paging }
import ./money { Money }
import ./privacy { Private }
import ./settlement { Status }

pub fn add_routes(edit router: http.Router<Text>) { router.query("GET /claims", list_claims) }

pub data Claim is Row {
  id: Id<Claims>,
  volunteer_id: Id<Accounts>,
  employer_id: Id<Employers>,
  employee_number: Text? = none,  // What it's filed under, which never changes.
  made_on: Date,
  file_by: Date,  // The earliest deadline of its hours, which follows the terms while it's unpaid.
  minutes: Int,
  amount: Money,
  status: Status,
  paid: Money,  // Before any fee.
  refusal: Text?,
  submission_id: Id<Submissions>?,
  sent_on: Date?,  // Its submission's.
}

// A filing shows the number beside the volunteer's name.
pub Claim is Json { skip employee_number }
pub Claim is row_ids.Searchable

pub Claim is Private {
  fn owner(self) -> privacy.Owner { :volunteer(@volunteer_id) }
}

// How far an unpaid claim has got on its way to the employer.
pub type Stage = to_send | missed | sent
pub Stage is Json

// An employer that has paid anything must have had the claim.
pub fn Claim.is_sent(self) -> Bool { @submission_id is not none or @paid > 0 }

// Says whether it's to_send or missed.
pub fn Claim.is_unsent(self) -> Bool { @status == :unpaid and not @is_sent() }

// This has to agree with Claim.is_unsent.
pub fn is_unsent() -> sql.Where<Claims> {
  "status = 'unpaid' and submission_id is null and paid = 0"
}

fn Claim.stage(self, today: Date) -> Stage? {
  claim (result is none) == (@status != :unpaid)
  claim if result is some(stage) {
    (stage == :sent) == (@submission_id is not none or @paid > 0)
      and (stage == :sent or (stage == :missed) == (today > @file_by))
  }

  if @status != :unpaid { return none }
  if @is_sent() { :sent } else if today <= @file_by { :to_send } else { :missed }
}

// This has to agree with Claim.stage.
pub fn is_at(stage: Stage, today: Date) -> sql.Where<Claims> {
  match stage {
    :to_send => "{is_unsent()} and file_by >= {today}"
    :missed => "{is_unsent()} and file_by < {today}"
    :sent => "status = 'unpaid' and not ({is_unsent()})"
  }
}

// A claim as it's listed. Its stage isn't stored, since that changes with the date.
pub data Listed is Json { details: format.Flat<Claim>, stage: Stage? }

pub fn Claim.listed(self, today: Date) -> Listed {
  Listed { details: format.Flat(copy self), stage: @stage(today) }
}

data Filter is http.Query {
  status: Status?,
  stage: Stage?,
  volunteer_id: Id<Accounts>?,
  employer_id: Id<Employers>?,
}

fn list_claims(user: User, edit tx: Tx, filter: Filter, paging: Paging) -> Page<Listed> {
  claim if succeeds {
    result.items.all(each => privacy.sees_records_of(user, each.details.value.volunteer_id))
  }

  today = calendar.today()
  var rows = access.claims(user)
  if filter.status is some(status) { rows = rows.where("status = {status}") }
  if filter.stage is some(stage) { rows = rows.where(is_at(stage, today)) }
  if filter.volunteer_id is some(id) { rows = rows.where("volunteer_id = {id}") }
  if filter.employer_id is some(id) { rows = rows.where("employer_id = {id}") }
  page = privacy.page<Claim>(user, edit tx, rows, "id", paging.page())
  Page { items: page.items.map(each => each.listed(today)), next: page.next }
}
