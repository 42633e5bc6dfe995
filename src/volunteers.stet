// Reads volunteers' histories. The statements only fetch rows, and every decision about them is in
// history.stet, where it can be proved.
import sql { Row }
import time { Date }
import server/db { Page, PageRequest, Tx }
import server/http
import server/row_ids { Id }
import ./access { Accounts, Employers, User }
import ./history { ClaimLine, History, Job, Shift }
import ./privacy { Private }
import ./terms { DatedTerms }

pub data Volunteer { id: Id<Accounts>, name: Text, history: History }

pub data Filter is http.Query { volunteer_id: Id<Accounts>?, employer_id: Id<Employers>? }

data Account is Row { id: Id<Accounts>, name: Text }

Account is Private {
  fn owner(self) -> privacy.Owner { :volunteer(@id) }
}

// Leaves out those who have had no job, so a page may be empty though more follow.
pub fn page(
  user: User,
  edit tx: Tx,
  filter: Filter,
  wanted: PageRequest,
  today: Date,
) -> Page<Volunteer> {
  claim if succeeds {
    result.items.all(each => privacy.sees_records_of(user, each.id))
  }

  var volunteers = access.volunteers(user)
  if filter.volunteer_id is some(id) { volunteers = volunteers.where("id = {id}") }

  accounts = privacy.page<Account>(user, edit tx, volunteers, "id", wanted)
  var histories =
    load(user, edit tx, accounts.items.map(each => each.id), filter.employer_id, today)
  items = accounts.items.filter_map(each => {
    Volunteer { id: each.id, name: each.name, history: try histories.swap_remove(each.id) }
  })

  Page { items, next: accounts.next }
}

data JobRow is Row { volunteer_id: Id<Accounts>, job: Job }
data TermsRow is Row { employer_id: Id<Employers>, dated: DatedTerms }
data ShiftRow is Row { volunteer_id: Id<Accounts>, shift: Shift }
data LineRow is Row { volunteer_id: Id<Accounts>, line: ClaimLine }

// Leaves out whole years that are past every deadline.
fn load(
  user: User,
  edit tx: Tx,
  volunteer_ids: [Id<Accounts>],
  employer_id: Id<Employers>?,
  today: Date,
) -> Map<Id<Accounts>, History> {
  var employments = access.employments(user).where("volunteer_id = any({volunteer_ids})")
  if employer_id is some(id) { employments = employments.where("employer_id = {id}") }
  jobs = tx.all<JobRow>("select * from {employments}")

  employer_ids = Set.of(jobs.map(each => each.job.employer_id))
  all_terms =
    tx.all<TermsRow>("select * from {access.terms()} where employer_id = any({employer_ids})")
  year = terms.oldest_open_year(all_terms.map(each => each.dated.terms), today)
  since = Date { year, month: 1, day: 1 }

  jobs_of = jobs.group_by(each => each.volunteer_id)
  shifts = access.shifts(user).where("volunteer_id = any({jobs_of.keys()}) and day >= {since}")
  shifts_of = tx.all<ShiftRow>("select * from {shifts}").group_by(each => each.volunteer_id)

  // Only live claims count, and their shifts are on their lines' days, so `since` suits both.
  lines_of = tx.all<LineRow>("""
    select shift.volunteer_id, claim_line.day, claim_line.shift_id, claim_line.minutes,
      claim_line.amount, claim.employer_id, claim.status
    from {shifts}
    join {access.claim_lines(user)} on claim_line.shift_id = shift.id
    join {access.claims(user)} on claim.id = claim_line.claim_id
    """)
    .group_by(each => each.volunteer_id)

  terms_of = all_terms.group_by(each => each.employer_id)
  var histories = Map<Id<Accounts>, History>()
  for id, own_jobs in jobs_of {
    histories[id] = History.new(
      today,
      own_jobs.map(each => each.job),
      Map.of(own_jobs, each => {
        (each.job.employer_id, (terms_of.get(each.job.employer_id) else []).map(row => row.dated))
      }),
      (shifts_of.get(id) else []).map(each => each.shift),
      (lines_of.get(id) else []).map(each => each.line),
    )
  }

  histories
}
