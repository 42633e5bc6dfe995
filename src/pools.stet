// Finds the hours that volunteers could still claim.
import sql { Row }
import time { Date, Year }
import server/db { Page, PageRequest, Tx }
import server/http
import server/row_ids { Id }
import ./access { Accounts, Employers, User }
import ./blocks { Claimed, Line, Spare }
import ./money { Money }
import ./terms { Terms }

// Hours can make a block together if they have the same volunteer, employer and terms.
pub data Program is Row {
  volunteer_id: Id<Accounts>,
  volunteer_name: Text,
  employer_id: Id<Employers>,
  from_year: Year,
  terms: Terms,
  is_current: Bool,  // A shift today would fall under it.
}

// `spare` is oldest first, and has only hours whose deadline hasn't passed.
pub data Pool { program: Program, spare: List<Spare>, claimed: Claimed }

// Returns the lines of the claim that the pool can support today, or none if it has no full block.
pub fn Pool.lines(self, today: Date) -> List<Line> {
  blocks.whole_blocks(@program.terms, today, @spare, @claimed).filter(line => line.minutes > 0)
}

pub data Filter is http.Query { volunteer_id: Id<Accounts>?, employer_id: Id<Employers>? }

data Volunteer is Row { id: Id<Accounts> }

// Returns the pools of one page of volunteers. There may be none, though more pages follow.
pub fn of_volunteers(
  user: User,
  edit tx: Tx,
  filter: Filter,
  wanted: PageRequest,
  today: Date,
) -> Page<Pool> {
  var volunteers = access.visible_accounts(user).where("role = 'volunteer'")
  if filter.volunteer_id is some(id) { volunteers = volunteers.where("id = {id}") }

  page = tx.page<Volunteer>(volunteers, "id", wanted)
  items = load(user, edit tx, page.items.map(each => each.id), filter.employer_id, today)
  Page { items, next: page.next }
}

data SpareRow is Row { program: Program, shift_id: Int, day: Date, minutes: Size }

data ClaimedRow is Row {
  volunteer_id: Id<Accounts>,
  employer_id: Id<Employers>,
  year: Year,
  amount: Money,
}

fn load(
  user: User,
  edit tx: Tx,
  volunteer_ids: [Id<Accounts>],
  employer_id: Id<Employers>?,
  today: Date,
) -> List<Pool> {
  var employments = access.employments(user)
  if employer_id is some(id) { employments = employments.where("employer_id = {id}") }

  // The test of `day` only skips old shifts cheaply. `is_open` has the exact deadline.
  rows = tx.all<SpareRow>("""
    select shift.volunteer_id, account.name as volunteer_name, employment.employer_id,
      terms.from_year, terms.block_minutes, terms.per_block, terms.yearly_cap,
      terms.deadline_days, terms.deadline_from,
      exists (
        select 1 from {employments} job
        where job.volunteer_id = shift.volunteer_id and job.employer_id = terms.employer_id
          and {today} between job.first_day and coalesce(job.last_day, 'infinity')
      ) and not exists (
        select 1 from {access.terms()} later
        where later.employer_id = terms.employer_id
          and later.from_year > terms.from_year and later.from_year <= {today.year}
      ) as is_current,
      shift.id as shift_id, shift.day, shift.minutes - used.minutes as minutes
    from {access.shifts(user)}
    join {access.visible_accounts(user)} on account.id = shift.volunteer_id
    join {employments} on employment.volunteer_id = shift.volunteer_id
      and shift.day between employment.first_day and coalesce(employment.last_day, 'infinity')
    cross join lateral (
      select * from {access.terms()}
      where terms.employer_id = employment.employer_id
        and terms.from_year <= extract(year from shift.day)
      order by terms.from_year desc limit 1) terms
    cross join lateral (
      select coalesce(sum(claim_line.minutes), 0) as minutes
      from {access.claim_lines(user)} join {access.claims(user)} on claim.id = claim_line.claim_id
      where claim_line.shift_id = shift.id and claim.is_live) used
    where shift.volunteer_id = any({volunteer_ids})
      and shift.status = 'approved' and not shift.is_set_aside
      and shift.day + terms.deadline_days + 366 >= {today} and shift.minutes > used.minutes
    order by shift.volunteer_id, shift.day, shift.start
    """)

  claimed = load_claimed(user, edit tx, volunteer_ids)
  var pools = Map<(Id<Accounts>, Id<Employers>, Year), Pool>()
  for row in rows {
    program = row.program
    if not program.terms.is_open(row.day, today) { continue }
    edit pool = pools.get_or_insert_by(
      (program.volunteer_id, program.employer_id, program.from_year),
      () => {
        Pool {
          program,
          spare: [],
          claimed: claimed.get((program.volunteer_id, program.employer_id)) else Map(),
        }
      },
    )
    pool.spare.push(Spare { shift_id: row.shift_id, day: row.day, minutes: row.minutes })
  }

  pools.values()
}

// A year has only one set of terms, so two pools never draw on the same year's cap.
fn load_claimed(
  user: User,
  edit tx: Tx,
  volunteer_ids: [Id<Accounts>],
) -> Map<(Id<Accounts>, Id<Employers>), Claimed> {
  rows = tx.all<ClaimedRow>("""
    select claim.volunteer_id, claim.employer_id, extract(year from shift.day)::int as year,
      sum(claim_line.amount) as amount
    from {access.claims(user)}
    join {access.claim_lines(user)} on claim_line.claim_id = claim.id
    join {access.shifts(user)} on shift.id = claim_line.shift_id
    where claim.volunteer_id = any({volunteer_ids}) and claim.is_live
    group by 1, 2, 3
    """)

  var claimed = Map<(Id<Accounts>, Id<Employers>), Claimed>()
  for row in rows {
    claimed.get_or_insert((row.volunteer_id, row.employer_id), Map()).put(row.year, row.amount)
  }

  claimed
}
