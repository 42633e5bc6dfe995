// Finds the hours that volunteers could still claim.
import sql { Row }
import time { Date, Year }
import server/db { Page, PageRequest, Tx }
import server/http
import server/row_ids { Id }
import ./access { Accounts, Employers, User }
import ./blocks { Claimed, Line, Offer, Spare }
import ./money { Amount, Money }
import ./terms { Terms }

// One volunteer's place in one employer's giving program.
pub data Program is Row {
  volunteer_id: Id<Accounts>,
  volunteer_name: Text,
  employer_id: Id<Employers>,
}

// Hours can make a block together if they have the same volunteer, employer, block and grant.
pub data Pool {
  program: Program,
  offer: Offer,
  is_current: Bool,    // A shift today would join it.
  spare: List<Spare>,  // Oldest first, and only hours whose deadline hasn't passed.
  claimed: Claimed,
}

// Returns the lines of the claim that the pool can support today, or none if it has no full block.
pub fn Pool.lines(self, today: Date) -> List<Line> {
  blocks.whole_blocks(@offer, today, @spare, @claimed).filter(line => line.minutes > 0)
}

pub data Filter is http.Query { volunteer_id: Id<Accounts>?, employer_id: Id<Employers>? }

data Volunteer is Row { id: Id<Accounts> }

// Returns the pools of one page of volunteers. There may be none, though more pages follow.
pub fn of_volunteers(
  user: User,
  edit tx: Tx,
  filter: Filter,
  wanted: PageRequest,
  today: Date,
) -> Page<Pool> {
  var volunteers = access.visible_accounts(user).where("role = 'volunteer'")
  if filter.volunteer_id is some(id) { volunteers = volunteers.where("id = {id}") }

  page = tx.page<Volunteer>(volunteers, "id", wanted)
  items = load(user, edit tx, page.items.map(each => each.id), filter.employer_id, today)
  Page { items, next: page.next }
}

data SpareRow is Row {
  program: Program,
  terms: Terms,          // Those of the shift's year.
  current_cap: Amount?,  // This year's, if a shift today would make a block with this one.
  shift_id: Int,
  day: Date,
  minutes: Size,
}

data ClaimedRow is Row {
  volunteer_id: Id<Accounts>,
  employer_id: Id<Employers>,
  year: Year,
  amount: Money,
}

fn load(
  user: User,
  edit tx: Tx,
  volunteer_ids: [Id<Accounts>],
  employer_id: Id<Employers>?,
  today: Date,
) -> List<Pool> {
  var employments = access.employments(user)
  if employer_id is some(id) { employments = employments.where("employer_id = {id}") }

  // The test of `day` only skips old shifts cheaply. `is_open` has the exact deadline.
  rows = tx.all<SpareRow>("""
    select shift.volunteer_id, account.name as volunteer_name, employment.employer_id,
      terms.block_minutes, terms.per_block, terms.yearly_cap,
      terms.deadline_days, terms.deadline_from,
      case when exists (
        select 1 from {employments} job
        where job.volunteer_id = shift.volunteer_id and job.employer_id = terms.employer_id
          and {today} between job.first_day and coalesce(job.last_day, 'infinity')
      ) then (
        select case
          when latest.block_minutes = terms.block_minutes and latest.per_block = terms.per_block
          then latest.yearly_cap end
        from {access.terms()} latest
        where latest.employer_id = terms.employer_id and latest.from_year <= {today.year}
        order by latest.from_year desc limit 1
      ) end as current_cap,
      shift.id as shift_id, shift.day, shift.minutes - used.minutes as minutes
    from {access.shifts(user)}
    join {access.visible_accounts(user)} on account.id = shift.volunteer_id
    join {employments} on employment.volunteer_id = shift.volunteer_id
      and shift.day between employment.first_day and coalesce(employment.last_day, 'infinity')
    cross join lateral (
      select * from {access.terms()}
      where terms.employer_id = employment.employer_id
        and terms.from_year <= extract(year from shift.day)
      order by terms.from_year desc limit 1) terms
    cross join lateral (
      select coalesce(sum(claim_line.minutes), 0) as minutes
      from {access.claim_lines(user)} join {access.claims(user)} on claim.id = claim_line.claim_id
      where claim_line.shift_id = shift.id and claim.is_live) used
    where shift.volunteer_id = any({volunteer_ids})
      and shift.status = 'approved' and not shift.is_set_aside
      and shift.day + terms.deadline_days + 366 >= {today} and shift.minutes > used.minutes
    order by shift.volunteer_id, shift.day, shift.start
    """)

  claimed = load_claimed(user, edit tx, volunteer_ids)
  var pools = Map<(Id<Accounts>, Id<Employers>, Int, Money), Pool>()
  for row in rows {
    program = row.program
    if not row.terms.is_open(row.day, today) { continue }
    edit pool = pools.get_or_insert_by(
      (program.volunteer_id, program.employer_id, row.terms.block_minutes, row.terms.per_block),
      () => {
        Pool {
          program,
          offer: Offer {
            block_minutes: row.terms.block_minutes,
            per_block: row.terms.per_block,
            caps: Map(),
          },
          is_current: row.current_cap is not none,
          spare: [],
          claimed: claimed.get((program.volunteer_id, program.employer_id)) else Map(),
        }
      },
    )
    pool.offer.caps[row.day.year] = row.terms.yearly_cap
    if row.current_cap is some(cap) { pool.offer.caps[today.year] = cap }
    deadline = row.terms.deadline(row.day)
    pool.spare.push(Spare { shift_id: row.shift_id, day: row.day, deadline, minutes: row.minutes })
  }

  pools.values()
}

// A year has only one set of terms, so two pools never draw on the same year's cap.
fn load_claimed(
  user: User,
  edit tx: Tx,
  volunteer_ids: [Id<Accounts>],
) -> Map<(Id<Accounts>, Id<Employers>), Claimed> {
  rows = tx.all<ClaimedRow>("""
    select claim.volunteer_id, claim.employer_id, extract(year from shift.day)::int as year,
      sum(claim_line.amount) as amount
    from {access.claims(user)}
    join {access.claim_lines(user)} on claim_line.claim_id = claim.id
    join {access.shifts(user)} on shift.id = claim_line.shift_id
    where claim.volunteer_id = any({volunteer_ids}) and claim.is_live
    group by 1, 2, 3
    """)

  var claimed = Map<(Id<Accounts>, Id<Employers>), Claimed>()
  for row in rows {
    claimed.get_or_insert((row.volunteer_id, row.employer_id), Map()).put(row.year, row.amount)
  }

  claimed
}
