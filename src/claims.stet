// A claim asks one employer for whole blocks of one volunteer's hours.
import error
import format
import json { Json }
import sql { Row }
import time { Date }
import url
import server/db { Page, PageRequest, Tx }
import server/http
import server/row
import server/row_ids { Id }
import server/verbs { Verbs }
import ./access { Accounts, Claims, Coordinator, Employers, Hosts, Shifts, Submissions, User }
import ./calendar
import ./database
import ./history { NewClaim }
import ./inputs { Paging }
import ./money { Money }
import ./privacy { Private }
import ./settlement { Status }
import ./volunteers

pub fn add_routes(edit router: http.Router<Text>) {
  router.with(http.Options { time_limit: 10m }, group => group.write("POST /claims/gather", gather))
  router.query("GET /claims", list_claims)
  router.query("GET /claims/:id", show_claim)
  router.change("POST /claims/:id/withdraw", withdraw)
  router.with(http.Options { cpu: 2s, time_limit: database.long_write_limit }, group => {
    group.change("POST /claims/withdraw-missed", withdraw_missed)
  })
}

pub data Claim is Row {
  id: Id<Claims>,
  volunteer_id: Id<Accounts>,
  employer_id: Id<Employers>,
  employee_number: Text? = none,  // What it's filed under, which never changes.
  made_on: Date,
  file_by: Date,  // The earliest deadline of its hours, which follows the terms while it's unpaid.
  minutes: Int,
  amount: Money,
  status: Status,
  paid: Money,  // Before any fee.
  refusal: Text?,
  submission_id: Id<Submissions>?,
  sent_on: Date?,  // Its submission's.
}

// A filing shows the number beside the volunteer's name.
pub Claim is Json { skip employee_number }
pub Claim is row_ids.Searchable

Claim is Private {
  fn owner(self) -> privacy.Owner { :volunteer(@volunteer_id) }
}

// How far an unpaid claim has got on its way to the employer.
type Stage = to_send | missed | sent
Stage is Json

// An employer that has paid anything must have had the claim.
pub fn Claim.is_sent(self) -> Bool { @submission_id is not none or @paid > 0 }

fn Claim.stage(self, today: Date) -> Stage? {
  claim (result is none) == (@status != :unpaid)
  claim if result is some(stage) {
    (stage == :sent) == (@submission_id is not none or @paid > 0)
      and (stage == :sent or (stage == :missed) == (today > @file_by))
  }

  if @status != :unpaid { return none }
  if @is_sent() { :sent } else if today <= @file_by { :to_send } else { :missed }
}

// This has to agree with Claim.stage.
fn is_at(stage: Stage, today: Date) -> sql.Where<Claims> {
  match stage {
    :to_send => "status = 'unpaid' and submission_id is null and paid = 0 and file_by >= {today}"
    :missed => "status = 'unpaid' and submission_id is null and paid = 0 and file_by < {today}"
    :sent => "status = 'unpaid' and (submission_id is not null or paid > 0)"
  }
}

// Those that are to_send or missed.
pub fn is_unsent() -> sql.Where<Claims> {
  "status = 'unpaid' and submission_id is null and paid = 0"
}

// A claim as it's listed. Its stage isn't stored, since that changes with the date.
data Listed is Json { details: format.Flat<Claim>, stage: Stage? }

fn Claim.listed(self, today: Date) -> Listed {
  Listed { details: format.Flat(copy self), stage: @stage(today) }
}

data Gathered is Json { items: List<Listed> }

const volunteers_per_transaction = 50

// Claims every full block that can be claimed today. It saves in short transactions, since a long
// one would conflict with everyone who logs a shift. If it stops partway, a second call finishes.
fn gather(
  coordinator: Coordinator,
  request: http.Request,
  filter: volunteers.Filter,
  body: http.Body,
) -> Gathered {
  check_nothing_is_ignored("gathering", request, body)

  var items = List<Listed>(), after: Text? = none
  loop {
    wanted = PageRequest { after, limit: volunteers_per_transaction }
    made = db.transaction(tx => gather_page(coordinator, edit tx, filter, wanted))
    items.extend(made.items)
    after = made.next
    if after is none { return Gathered { items } }
  }
}

data NoFields is Json {}

// The library skips a filter that's unknown or blank, and the request would then act on
// everyone's hours.
fn check_nothing_is_ignored(action: Literal, request: http.Request, body: http.Body) {
  (_, query) = request.target().cut('?')
  for param in url.parse_query(query else "") {
    if param.name is not "volunteer_id" | "employer_id" {
      fail error.with_field(
        error.bad_request("isn't a filter. Use volunteer_id or employer_id."),
        param.name,
      )
    }

    if param.value.is_blank() {
      fail error.with_field(error.bad_request("can't be blank"), param.name)
    }
  }

  if body.bytes.is_empty() { return }
  _ = json.decode_strict<NoFields>(body.bytes) catch _ {
    fail error.bad_request("A {action}'s body has to be empty or \{}. Filters go in the query.")
  }
}

fn gather_page(
  coordinator: Coordinator,
  edit tx: Tx,
  filter: volunteers.Filter,
  wanted: PageRequest,
) -> Page<Listed> {
  today = calendar.today()
  page = volunteers.page(coordinator.user, edit tx, filter, wanted, today)
  var items = List<Listed>()
  for volunteer in page.items {
    for new in volunteer.history.new_claims() {
      items.push(save(coordinator, edit tx, volunteer.id, new).listed(today))
    }
  }

  Page { items, next: page.next }
}

data NewLine is Row { claim_id: Id<Claims>, shift_id: Int, day: Date, minutes: Int, amount: Money }

// The claim takes the number of the volunteer's latest job at its employer that has one.
fn save(coordinator: Coordinator, edit tx: Tx, volunteer_id: Id<Accounts>, new: NewClaim) -> Claim {
  last_year = new.lines.map(line => line.day.year).max() else panic("a claim has hours")
  made = row.required(tx.execute_one<Claim>("""
    insert into {access.all_claims(coordinator)}
      (volunteer_id, employer_id, made_on, file_by, last_year, minutes, amount, employee_number)
    values ({volunteer_id}, {new.kind.employer_id}, {new.made_on}, {new.file_by}, {last_year},
      {new.minutes}, {new.amount}, (
        select employment.employee_number from {access.employments(coordinator.user)}
        where employment.volunteer_id = {volunteer_id}
          and employment.employer_id = {new.kind.employer_id}
          and employment.employee_number is not null
        order by employment.first_day desc limit 1))
    returning *
    """))

  _ = tx.insert_all(
    access.all_claim_lines(coordinator),
    new.lines.map(line => NewLine {
      claim_id: made.id,
      shift_id: line.shift_id,
      day: line.day,
      minutes: line.minutes,
      amount: line.amount,
    }),
  )
  made
}

data LineDeadline is Row { claim_id: Id<Claims>, deadline: Date? }

// Brings file_by up to date, for claims that are unpaid, or have been since the terms changed.
// If that left an hour with no terms, the database refuses the commit.
pub fn follow_terms(coordinator: Coordinator, edit tx: Tx, rows: access.Table<Claims>) {
  // Within a year, a claim's first day has its earliest deadline.
  lines: sql.Rows<LineDeadline> = """
    select first.claim_id, (
      select terms.deadline_days + case terms.deadline_from
        when 'shift' then first.day
        when 'year_end' then make_date(extract(year from first.day)::int, 12, 31) end
      from {access.terms()}
      where terms.employer_id = claim.employer_id and terms.from_year <= extract(year from first.day)
      order by terms.from_year desc limit 1) as deadline
    from (
      select claim_line.claim_id, min(claim_line.day) as day
      from {access.all_claim_lines(coordinator)}
      group by claim_line.claim_id, extract(year from claim_line.day)) first
    join {access.all_claims(coordinator)} on claim.id = first.claim_id
    """
  tx.execute("""
    update {rows}
    set file_by = (select min(line.deadline) from {lines} line where line.claim_id = claim.id)
    where file_by <> (select min(line.deadline) from {lines} line where line.claim_id = claim.id)
    """)
}

// Call this for claims that are live again, since a host may have moved a shift meanwhile.
pub fn check_days(coordinator: Coordinator, edit tx: Tx, ids: [Id<Claims>]) {
  id = tx.one<Id<Claims>>("""
    select claim_line.claim_id from {access.all_claim_lines(coordinator)}
    where claim_line.claim_id = any({ids}) and claim_line.day <> (
      select shift.day from {access.all_shifts(coordinator)} where shift.id = claim_line.shift_id)
    order by claim_line.claim_id limit 1
    """)
    else return
  fail error.conflict("A shift of claim {id.value} has moved to another day.", code: "claimed")
}

data Filter is http.Query {
  status: Status?,
  stage: Stage?,
  volunteer_id: Id<Accounts>?,
  employer_id: Id<Employers>?,
}

fn list_claims(user: User, edit tx: Tx, filter: Filter, paging: Paging) -> Page<Listed> {
  claim if succeeds {
    result.items.all(each => privacy.sees_records_of(user, each.details.value.volunteer_id))
  }

  today = calendar.today()
  var rows = access.claims(user)
  if filter.status is some(status) { rows = rows.where("status = {status}") }
  if filter.stage is some(stage) { rows = rows.where(is_at(stage, today)) }
  if filter.volunteer_id is some(id) { rows = rows.where("volunteer_id = {id}") }
  if filter.employer_id is some(id) { rows = rows.where("employer_id = {id}") }
  page = privacy.page<Claim>(user, edit tx, rows, "id", paging.page())
  Page { items: page.items.map(each => each.listed(today)), next: page.next }
}

data Filer is Json { name: Text, employee_number: Text? }

data ClaimedShift is Json, Row {
  shift_id: Id<Shifts>,
  host_id: Id<Hosts>,
  host_name: Text,
  day: Date,
  minutes: Int,
  amount: Money,
}

// All that an employer's form asks for.
data Filing is Json {
  details: format.Flat<Claim>,
  stage: Stage?,
  volunteer: Filer,
  shifts: List<ClaimedShift>,
}

fn show_claim(user: User, edit tx: Tx, id: Id<Claims>) -> Filing {
  claim if succeeds {
    privacy.sees_records_of(user, result.details.value.volunteer_id)
  }

  found = error.found(privacy.find<Claim>(user, edit tx, access.claims(user), id))
  name = row.required(
    tx.one<Text>("select name from {access.visible_accounts(user)} where id = {found.volunteer_id}")
  )
  volunteer = Filer { name, employee_number: found.employee_number }

  shifts = tx.all<ClaimedShift>("""
    select shift.id as shift_id, host.id as host_id, host.name as host_name, claim_line.day,
      claim_line.minutes, claim_line.amount
    from {access.claim_lines(user)}
    join {access.shifts(user)} on shift.id = claim_line.shift_id
    join {access.hosts()} on host.id = shift.host_id
    where claim_line.claim_id = {id}
    order by claim_line.day, shift.start, shift.id
    """)
  stage = found.stage(calendar.today())
  Filing { details: format.Flat(found), stage, volunteer, shifts }
}

// The claim's hours, and its part of the cap, can then be claimed again.
fn withdraw(coordinator: Coordinator, edit tx: Tx, id: Id<Claims>) -> Claim {
  rows = access.all_claims(coordinator)
  before = error.found(privacy.find<Claim>(coordinator.user, edit tx, rows, id))
  if before.submission_id is not none {
    fail error.conflict("A claim in a submission can't be withdrawn.", code: "sent")
  }

  if before.status != :unpaid or before.paid > 0 {
    fail error.conflict("Only a wholly unpaid claim can be withdrawn.", code: "closed")
  }

  after = Claim { ..before, status: :withdrawn }
  tx.save(rows, before, after)
  after
}

data Withdrawn is Json { items: List<Claim> }

// Frees the hours of every missed claim, so that those which are still open can be gathered again.
fn withdraw_missed(
  coordinator: Coordinator,
  edit tx: Tx,
  request: http.Request,
  filter: volunteers.Filter,
  body: http.Body,
) -> Withdrawn {
  check_nothing_is_ignored("withdrawal", request, body)

  var rows = access.all_claims(coordinator).where(is_at(:missed, calendar.today()))
  if filter.volunteer_id is some(id) { rows = rows.where("volunteer_id = {id}") }
  if filter.employer_id is some(id) { rows = rows.where("employer_id = {id}") }
  withdrawn = tx.execute_all<Claim>("update {rows} set status = 'withdrawn' returning *")
  Withdrawn { items: withdrawn.sorted_by(each => each.id.value) }
}
