// Reads volunteers' histories, to find the hours that they could still claim. The statements only
// fetch rows, and every decision about them is in history.stet, where it can be proved.
import sql { Row }
import time { Date }
import server/db { Page, PageRequest, Tx }
import server/http
import server/row_ids { Id }
import ./access { Accounts, Employers, User }
import ./history { ClaimLine, History, Job, Pool, Shift }
import ./terms { DatedTerms }

pub data VolunteerPool { volunteer_id: Id<Accounts>, volunteer_name: Text, pool: Pool }

pub data Filter is http.Query { volunteer_id: Id<Accounts>?, employer_id: Id<Employers>? }

data Volunteer is Row { id: Id<Accounts>, name: Text }

// Returns the pools of one page of volunteers. There may be none, though more pages follow.
pub fn of_volunteers(
  user: User,
  edit tx: Tx,
  filter: Filter,
  wanted: PageRequest,
  today: Date,
) -> Page<VolunteerPool> {
  var volunteers = access.visible_accounts(user).where("role = 'volunteer'")
  if filter.volunteer_id is some(id) { volunteers = volunteers.where("id = {id}") }

  page = tx.page<Volunteer>(volunteers, "id", wanted)
  histories = load(user, edit tx, page.items.map(each => each.id), filter.employer_id, today)
  var items = List<VolunteerPool>()
  for volunteer in page.items {
    for pool in take (histories.get(volunteer.id) else continue).pools() {
      items.push(VolunteerPool { volunteer_id: volunteer.id, volunteer_name: volunteer.name, pool })
    }
  }

  Page { items, next: page.next }
}

data JobRow is Row { volunteer_id: Id<Accounts>, job: Job }
data TermsRow is Row { employer_id: Id<Employers>, dated: DatedTerms }
data ShiftRow is Row { volunteer_id: Id<Accounts>, shift: Shift }
data LineRow is Row { volunteer_id: Id<Accounts>, line: ClaimLine }

// Leaves out volunteers who have had no job, and whole years that are past every deadline.
fn load(
  user: User,
  edit tx: Tx,
  volunteer_ids: [Id<Accounts>],
  employer_id: Id<Employers>?,
  today: Date,
) -> Map<Id<Accounts>, History> {
  var employments = access.employments(user).where("volunteer_id = any({volunteer_ids})")
  if employer_id is some(id) { employments = employments.where("employer_id = {id}") }
  jobs = tx.all<JobRow>("select * from {employments}")

  employer_ids = Set.of(jobs.map(each => each.job.employer_id))
  all_terms =
    tx.all<TermsRow>("select * from {access.terms()} where employer_id = any({employer_ids})")
  year = terms.oldest_open_year(all_terms.map(each => each.dated.terms), today)
  since = Date { year, month: 1, day: 1 }

  jobs_of = jobs.group_by(each => each.volunteer_id)
  shifts = access.shifts(user).where("volunteer_id = any({jobs_of.keys()}) and day >= {since}")
  shifts_of = tx.all<ShiftRow>("select * from {shifts}").group_by(each => each.volunteer_id)
  lines_of = tx.all<LineRow>("""
    select shift.volunteer_id, shift.day, claim_line.shift_id, claim_line.minutes,
      claim_line.amount, claim.employer_id, claim.status
    from {shifts}
    join {access.claim_lines(user)} on claim_line.shift_id = shift.id
    join {access.claims(user)} on claim.id = claim_line.claim_id
    """)
    .group_by(each => each.volunteer_id)

  terms_of = all_terms.group_by(each => each.employer_id)
  var histories = Map<Id<Accounts>, History>()
  for id, own_jobs in jobs_of {
    histories[id] = History.new(
      today,
      own_jobs.map(each => each.job),
      Map.of(own_jobs, each => {
        (each.job.employer_id, (terms_of.get(each.job.employer_id) else []).map(row => row.dated))
      }),
      (shifts_of.get(id) else []).map(each => each.shift),
      (lines_of.get(id) else []).map(each => each.line),
    )
  }

  histories
}
