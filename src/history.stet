// Works out what one volunteer can claim, from their jobs, shifts and claims, and their employers'
// terms.
import sql { Row }
import time { Date, TimeOfDay, Year }
import server/row_ids { Id }
import ./access { Employers }
import ./blocks { Claimed, Line, Offer, Shortfall, Spare }
import ./money { Amount, Money, PositiveAmount }
import ./settlement
import ./shifts
import ./terms { BlockMinutes, DatedTerms, Terms }

// ## What's known

pub data Job is Row { employer_id: Id<Employers>, first_day: Date, last_day: Date? }

pub data Shift is Row {
  id: Int,
  day: Date,
  start: TimeOfDay,
  minutes: Size,
  status: shifts.Status,
  is_set_aside: Bool,
}

// The part of a shift that's in a claim, with that claim's employer and status.
pub data ClaimLine is Row {
  shift_id: Int,
  day: Date,
  minutes: Size,
  amount: Money,
  employer_id: Id<Employers>,
  status: settlement.Status,
}

pub type History {
  today: Date,
  jobs: List<Job>,
  terms: Map<Id<Employers>, List<DatedTerms>>,
  shifts: List<Shift>,  // Oldest first.
  lines: List<ClaimLine>,
}

pub fn History.new(
  today: Date,
  take jobs: List<Job>,
  take all_terms: Map<Id<Employers>, List<DatedTerms>>,
  take worked: List<Shift>,
  take lines: List<ClaimLine>,
) -> History {
  worked.sort_by(shift => (shift.day, shift.start))
  History { today, jobs, terms: all_terms, shifts: worked, lines }
}

fn History.employer_on(self, day: Date) -> Id<Employers>? {
  @jobs.first_where(job => job.first_day <= day <= (job.last_day else day))?.employer_id
}

fn History.terms_in(self, employer_id: Id<Employers>, year: Year) -> Terms? {
  terms.in_year(try @terms.get(employer_id), year)
}

// Returns how many minutes of each shift are in live claims.
fn History.claimed_minutes(self) -> Map<Int, Int> {
  var minutes = Map<Int, Int>()
  for line in @lines {
    if line.status.is_live() { minutes.get_or_insert(line.shift_id, 0) += line.minutes }
  }

  minutes
}

fn History.claimed_from(self, employer_id: Id<Employers>) -> Claimed {
  var claimed: Claimed = Map()
  for line in @lines {
    if line.status.is_live() and line.employer_id == employer_id {
      claimed.get_or_insert(line.day.year, 0) += line.amount
    }
  }

  claimed
}

// ## Which hours make blocks together

// A volunteer's hours can make a block together if they have the same employer, block and grant.
pub data Kind { employer_id: Id<Employers>, block_minutes: BlockMinutes, per_block: PositiveAmount }

// The kind of the hours that are worked on some day, and the terms of that day's year.
data Cover { kind: Kind, terms: Terms }

fn History.cover_on(self, day: Date) -> Cover? {
  employer_id = try @employer_on(day)
  own = try @terms_in(employer_id, day.year)
  Cover {
    kind: Kind { employer_id, block_minutes: own.block_minutes, per_block: own.per_block },
    terms: own,
  }
}

data OpenShift { kind: Kind, cap: Amount, spare: Spare }

fn History.open_part(self, shift: Shift, claimed_minutes: Int) -> OpenShift? {
  if shift.status != :approved or shift.is_set_aside or claimed_minutes >= shift.minutes {
    return none
  }

  cover = try @cover_on(shift.day)
  if not cover.terms.is_open(shift.day, @today) { return none }
  spare = Spare {
    shift_id: shift.id,
    day: shift.day,
    deadline: cover.terms.deadline(shift.day),
    minutes: shift.minutes - claimed_minutes,
  }

  OpenShift { kind: cover.kind, cap: cover.terms.yearly_cap, spare }
}

// All of a volunteer's spare hours of one kind.
pub type Pool {
  pub readonly kind: Kind,
  pub readonly spare: List<Spare>,  // Oldest first, and only hours whose deadline hasn't passed.
  today: Date,
  offer: Offer,
  claimed: Claimed,
  is_current: Bool,  // A shift today would join it.
}

// Returns a pool for each kind of spare hours, with that of the oldest hours first.
pub fn History.pools(self) -> List<Pool> {
  claimed_minutes = @claimed_minutes()
  var open = List<OpenShift?>(), kinds = List<Kind>()
  for shift in @shifts {
    part = @open_part(shift, claimed_minutes.get(shift.id) else 0)
    if part is some(found) { kinds.push_unique(found.kind) }
    open.push(part)
  }

  kinds.map(kind => @pool_of(kind, open))
}

fn History.pool_of(self, kind: Kind, open: [OpenShift?]) -> Pool {
  var spare = List<Spare>(), caps = Map<Year, Amount>()
  for part in open {
    if part is some(found) and found.kind == kind {
      spare.push(found.spare)
      caps[found.spare.day.year] = found.cap
    }
  }

  var is_current = false
  if @cover_on(@today) is some(cover) and cover.kind == kind {
    is_current = true
    caps[@today.year] = cover.terms.yearly_cap
  }

  Pool {
    kind,
    spare,
    today: @today,
    offer: Offer { block_minutes: kind.block_minutes, per_block: kind.per_block, caps },
    claimed: @claimed_from(kind.employer_id),
    is_current,
  }
}

// ## What a pool earns

pub type NewClaim {
  pub readonly employer_id: Id<Employers>,
  pub readonly made_on: Date,
  pub readonly file_by: Date,
  pub readonly minutes: Int,
  pub readonly amount: Money,
  pub readonly lines: List<Line>,
}

// Returns the claim that the pool can support today, or none if it has no full block.
pub fn Pool.new_claim(self) -> NewClaim? {
  lines = blocks.whole_blocks(@offer, @today, @spare, @claimed).filter(line => line.minutes > 0)
  NewClaim {
    employer_id: @kind.employer_id,
    made_on: @today,
    file_by: try lines.map(line => line.deadline).min(),
    minutes: lines.sum(line => line.minutes),
    amount: lines.sum(line => line.amount),
    lines,
  }
}

pub fn Pool.next_deadline(self) -> Date {
  @spare.map(shift => shift.deadline).min() else panic("no pool is empty")
}

// Nobody can add to a pool from a job that they've left, or whose block or grant has been replaced.
pub fn Pool.next_grant(self) -> Shortfall? {
  if not @is_current { return none }
  blocks.shortfall(@offer, @today, @spare, @claimed)
}

pub fn Pool.is_just_short(self, within_minutes: Size) -> Bool {
  @next_grant() is some(next) and next.minutes_short <= within_minutes
}
