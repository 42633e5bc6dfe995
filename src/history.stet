// Works out what one volunteer can claim, from their jobs, shifts and claims, and their employers'
// terms.
import sql { Row }
import time { Date, TimeOfDay, Year }
import server/row_ids { Id }
import ./access { Employers }
import ./blocks { Claimed, Line, Offer, Shortfall, Spare }
import ./money { Amount, Money, PositiveAmount }
import ./settlement
import ./shifts
import ./terms { BlockMinutes, DatedTerms, Terms }

// ## What's known

pub data Job is Row { employer_id: Id<Employers>, first_day: Date, last_day: Date? }

pub data Shift is Row {
  id: Int,
  day: Date,
  start: TimeOfDay,
  minutes: Size,
  status: shifts.Status,
  is_set_aside: Bool,
}

// The part of a shift that's in a claim, with that claim's employer and status.
pub data ClaimLine is Row {
  shift_id: Int,
  day: Date,
  minutes: Size,
  amount: Money,
  employer_id: Id<Employers>,
  status: settlement.Status,
}

pub type History {
  today: Date,
  jobs: List<Job>,
  terms: Map<Id<Employers>, List<DatedTerms>>,
  shifts: List<Shift>,  // Oldest first.
  lines: List<ClaimLine>,
}
  claim every j in 0..@shifts.size {
    every i in 0..j { @shifts[i].day <= @shifts[j].day }
  }

pub fn History.new(
  today: Date,
  take jobs: List<Job>,
  take all_terms: Map<Id<Employers>, List<DatedTerms>>,
  take worked: List<Shift>,
  take lines: List<ClaimLine>,
) -> History {
  claim result.today == today and result.jobs == old jobs and result.lines == old lines
  claim identical(result.terms, old all_terms) and is_permutation(result.shifts, old worked)

  worked.sort_by(shift => (shift.day, shift.start))
  History { today, jobs, terms: all_terms, shifts: worked, lines }
}

// A job's first and last days both count.
spec fn Job.covers(self, day: Date) -> Bool {
  not day < @first_day and not (@last_day is some(last) and last < day)
}

// The database sees that no two jobs cover the same day.
fn History.employer_on(self, day: Date) -> Id<Employers>? {
  claim match result {
    some(employer_id) => @jobs.any(job => job.covers(day) and job.employer_id == employer_id)
    none => not @jobs.any(job => job.covers(day))
  }

  @jobs.first_where(job => job.first_day <= day <= (job.last_day else day))?.employer_id
}

// A claim holds its hours, and its part of the cap, even once it's paid or partly refused.
spec fn ClaimLine.is_held(self) -> Bool { @status is :unpaid | :paid | :short_paid }

spec fn minutes_held(lines: [ClaimLine], shift_id: Int) -> Int {
  lines.sum(line => if line.is_held() and line.shift_id == shift_id { line.minutes } else { 0 })
}

spec fn cents_held(lines: [ClaimLine], employer_id: Id<Employers>, year: Year) -> Int {
  lines.sum(line => {
    if line.is_held() and line.employer_id == employer_id and line.day.year == year {
      line.amount.units
    } else {
      0
    }
  })
}

// Returns how many minutes of each shift are in live claims.
fn History.claimed_minutes(self) -> Map<Int, Int> {
  claim every id: Int { (result.get(id) else 0) == minutes_held(@lines, id) }

  var minutes = Map<Int, Int>()
  for at, line in @lines {
    invariant every id: Int { (minutes.get(id) else 0) == minutes_held(@lines[..at], id) }

    if line.status.is_live() { minutes.get_or_insert(line.shift_id, 0) += line.minutes }
  }

  minutes
}

fn History.claimed_from(self, employer_id: Id<Employers>) -> Claimed {
  claim every year: Year {
    (result.get(year) else 0).units == cents_held(@lines, employer_id, year)
  }

  var claimed: Claimed = Map()
  for at, line in @lines {
    invariant every year: Year {
      (claimed.get(year) else 0).units == cents_held(@lines[..at], employer_id, year)
    }

    if line.status.is_live() and line.employer_id == employer_id {
      claimed.get_or_insert(line.day.year, 0) += line.amount
    }
  }

  claimed
}

// ## Which hours make blocks together

// A volunteer's hours can make a block together if they have the same employer, block and grant.
pub data Kind { employer_id: Id<Employers>, block_minutes: BlockMinutes, per_block: PositiveAmount }

spec fn History.terms_in(self, employer_id: Id<Employers>, year: Year) -> Terms? {
  terms.in_year(try @terms.get(employer_id), year)
}

// The terms on which the kind's employer gives for a year's hours, if they have its block and
// grant.
spec fn History.terms_for(self, kind: Kind, year: Year) -> Terms? {
  own = try @terms_in(kind.employer_id, year)
  if own.block_minutes == kind.block_minutes and own.per_block == kind.per_block {
    own
  } else {
    none
  }
}

spec fn History.is_of_kind(self, kind: Kind, day: Date) -> Bool {
  @employer_on(day) == kind.employer_id and @terms_for(kind, day.year) is not none
}

// Whether the shift has minutes of this kind that could be claimed today, caps aside.
spec fn History.is_spare(self, kind: Kind, shift: Shift) -> Bool {
  shift.status == :approved
    and not shift.is_set_aside
    and minutes_held(@lines, shift.id) < shift.minutes
    and @employer_on(shift.day) == kind.employer_id
    and @terms_for(kind, shift.day.year) is some(own)
    and @today.day_number() <= terms.last_day_to_claim(own, shift.day)
}

// Whether these are all of the shift's unclaimed minutes, with the deadline of its own year's
// terms.
spec fn History.is_rest_of(self, kind: Kind, spare: Spare, shift: Shift) -> Bool {
  spare.shift_id == shift.id
    and spare.day == shift.day
    and spare.minutes == shift.minutes - minutes_held(@lines, shift.id)
    and @terms_for(kind, shift.day.year) is some(own)
    and spare.deadline.day_number() == terms.last_day_to_claim(own, shift.day)
}

// The kind of the hours that are worked on some day, and the terms of that day's year.
data Cover { kind: Kind, terms: Terms }

fn History.cover_on(self, day: Date) -> Cover? {
  claim every kind: Kind {
    @is_of_kind(kind, day) == (result is some(cover) and cover.kind == kind)
  }

  claim if result is some(cover) { @terms_for(cover.kind, day.year) == cover.terms }

  employer_id = try @employer_on(day)
  own = try terms.in_year(try @terms.get(employer_id), day.year)
  Cover {
    kind: Kind { employer_id, block_minutes: own.block_minutes, per_block: own.per_block },
    terms: own,
  }
}

data OpenShift { kind: Kind, cap: Amount, spare: Spare }

spec fn History.is_open_part(self, part: OpenShift?, shift: Shift) -> Bool {
  (every kind: Kind {
    @is_spare(kind, shift) == (part is some(found) and found.kind == kind)
  })
    and (if part is some(found) {
      @is_rest_of(found.kind, found.spare, shift)
        and @terms_for(found.kind, shift.day.year)?.yearly_cap == found.cap
    } else {
      true
    })
}

fn History.open_part(self, shift: Shift, claimed_minutes: Int) -> OpenShift? {
  claim if claimed_minutes == minutes_held(@lines, shift.id) { @is_open_part(result, shift) }

  if shift.status != :approved or shift.is_set_aside or claimed_minutes >= shift.minutes {
    return none
  }

  cover = try @cover_on(shift.day)
  if not cover.terms.is_open(shift.day, @today) { return none }
  spare = Spare {
    shift_id: shift.id,
    day: shift.day,
    deadline: cover.terms.deadline(shift.day),
    minutes: shift.minutes - claimed_minutes,
  }

  OpenShift { kind: cover.kind, cap: cover.terms.yearly_cap, spare }
}

// All of a volunteer's spare hours of one kind.
pub type Pool {
  pub readonly kind: Kind,
  pub readonly spare: List<Spare>,  // Oldest first, and only hours whose deadline hasn't passed.
  today: Date,
  offer: Offer,
  claimed: Claimed,
  is_current: Bool,  // A shift today would join it.
}
  claim @offer.block_minutes == @kind.block_minutes and @offer.per_block == @kind.per_block
  claim not @spare.is_empty() and blocks.is_in_year_order(@spare)

// The pool has every spare shift of its kind, once each and oldest first, and nothing else.
spec fn History.has_hours_of(self, pool: Pool) -> Bool {
  own = @shifts.filter(shift => @is_spare(pool.kind, shift))
  pool.spare.size == own.size
    and every i in 0..own.size { @is_rest_of(pool.kind, pool.spare[i], own[i]) }
}

// Each year's cap is that of its own terms, and is used up by all live claims on that employer.
spec fn History.has_caps_of(self, pool: Pool) -> Bool {
  (every year: Year {
    if pool.offer.caps.get(year) is some(cap) {
      @terms_for(pool.kind, year)?.yearly_cap == cap
    } else {
      true
    }
  })
    and (every shift in pool.spare { pool.offer.caps.has(shift.day.year) })
    and (not pool.is_current or pool.offer.caps.has(@today.year))
    and (every year: Year {
      (pool.claimed.get(year) else 0).units == cents_held(@lines, pool.kind.employer_id, year)
    })
}

spec fn History.has_pool(self, pool: Pool) -> Bool {
  @has_hours_of(pool)
    and @has_caps_of(pool)
    and pool.today == @today
    and pool.is_current == @is_of_kind(pool.kind, @today)
}

// Returns a pool for each kind of spare hours, with that of the oldest hours first.
pub fn History.pools(self) -> List<Pool> {
  claim every pool in result { @has_pool(pool) }

  // No spare hour is left out, and hours of one kind are never kept apart.
  claim every kind: Kind {
    every shift in @shifts {
      if @is_spare(kind, shift) { result.any(pool => pool.kind == kind) }
    }
  }

  claim every j in 0..result.size {
    every i in 0..j { result[i].kind != result[j].kind }
  }

  claimed_minutes = @claimed_minutes()
  var open = List<OpenShift?>(), kinds = List<Kind>()
  for at, shift in @shifts {
    invariant open.size == at and every i in 0..at { @is_open_part(open[i], @shifts[i]) }
    invariant every i in 0..at {
      if open[i] is some(found) { kinds.has(found.kind) }
    }

    invariant every kind in kinds {
      any i in 0..at { @is_spare(kind, @shifts[i]) }
    }

    invariant every j in 0..kinds.size {
      every i in 0..j { kinds[i] != kinds[j] }
    }

    part = @open_part(shift, claimed_minutes.get(shift.id) else 0)
    if part is some(found) { kinds.push_unique(found.kind) }
    open.push(part)
  }

  kinds.map(kind => @pool_of(kind, open))
}

fn History.pool_of(self, kind: Kind, open: [OpenShift?]) -> Pool {
  proved require open.size == @shifts.size
    and every i in 0..open.size { @is_open_part(open[i], @shifts[i]) }
  proved require @shifts.any(shift => @is_spare(kind, shift))
  claim result.kind == kind and @has_pool(result)

  var spare = List<Spare>(), caps = Map<Year, Amount>()
  for at, part in open {
    spec own = @shifts[..at].filter(shift => @is_spare(kind, shift))

    invariant spare.size == own.size
      and every i in 0..own.size { @is_rest_of(kind, spare[i], own[i]) }
    invariant every year: Year {
      if caps.get(year) is some(cap) { @terms_for(kind, year)?.yearly_cap == cap }
    }

    invariant every shift in spare { caps.has(shift.day.year) }
    invariant blocks.is_in_year_order(spare)
    invariant every shift in spare {
      every i in at..open.size { shift.day.year <= @shifts[i].day.year }
    }

    if part is some(found) and found.kind == kind {
      spare.push(found.spare)
      caps[found.spare.day.year] = found.cap
    }
  }

  var is_current = false
  if @cover_on(@today) is some(cover) and cover.kind == kind {
    is_current = true
    caps[@today.year] = cover.terms.yearly_cap
  }

  Pool {
    kind,
    spare,
    today: @today,
    offer: Offer { block_minutes: kind.block_minutes, per_block: kind.per_block, caps },
    claimed: @claimed_from(kind.employer_id),
    is_current,
  }
}

// ## What a pool earns

pub type NewClaim {
  pub readonly kind: Kind,
  pub readonly made_on: Date,
  pub readonly file_by: Date,
  pub readonly minutes: Int,
  pub readonly amount: Money,
  pub readonly lines: List<Line>,
}
  // It's whole blocks, and asks one grant for each.
  claim @minutes == blocks.minutes_of(@lines) and @amount.units == blocks.cents_of(@lines)
  claim @minutes > 0 and @minutes % @kind.block_minutes == 0
  claim @amount.units == @minutes / @kind.block_minutes * @kind.per_block.units

  // It's to be filed by the earliest deadline of its hours, which hasn't passed.
  claim @made_on <= @file_by and @lines.all(line => @file_by <= line.deadline)
  claim @lines.any(line => @file_by == line.deadline)

// Returns the claim that the pool can support today, or none if it has no full block.
pub fn Pool.new_claim(self) -> NewClaim? {
  claim if result is some(new) {
    new.kind == @kind
      and new.made_on == @today
      and (every line in new.lines {
        line.minutes > 0 and any shift in @spare { blocks.is_part_of(line, shift) }
      })
      and (every year: Year {
        0 <= blocks.cents_in(new.lines, year) <= blocks.room(@offer, @claimed, year)
      })
  }

  // No other choice of its minutes would earn a grant more, as they're priced or by exact worth.
  claim every other: List<Line> {
    if blocks.is_allowed(@offer, @today, @spare, @claimed, other)
        or blocks.is_worth_claiming(@offer, @today, @spare, @claimed, other) {
      blocks.minutes_of(other) < (result?.minutes else 0) + @kind.block_minutes
    }
  }

  all = blocks.whole_blocks(@offer, @today, @spare, @claimed)
  lines = all.filter(line => line.minutes > 0)
  prove every line in all { line.amount >= 0 and (line.minutes > 0 or line.amount == 0) }
  prove blocks.minutes_of(lines) == blocks.minutes_of(all)
    and blocks.cents_of(lines) == blocks.cents_of(all)
  prove every year: Year { blocks.cents_in(lines, year) == blocks.cents_in(all, year) }
  NewClaim {
    kind: @kind,
    made_on: @today,
    file_by: try lines.map(line => line.deadline).min(),
    minutes: lines.sum(line => line.minutes),
    amount: lines.sum(line => line.amount),
    lines,
  }
}

// Whether the line is within a shift's spare minutes, and has the deadline of its own year's terms.
spec fn History.supports(self, kind: Kind, line: Line) -> Bool {
  any shift in @shifts {
    @is_spare(kind, shift)
      and line.shift_id == shift.id
      and line.day == shift.day
      and 0 < line.minutes <= shift.minutes - minutes_held(@lines, shift.id)
      and @terms_for(kind, shift.day.year) is some(own)
      and line.deadline.day_number() == terms.last_day_to_claim(own, shift.day)
  }
}

spec fn cents_asked(all: [NewClaim], employer_id: Id<Employers>, year: Year) -> Int {
  all.sum(new => if new.kind.employer_id == employer_id {
    blocks.cents_in(new.lines, year)
  } else {
    0
  })
}

spec fn History.is_within_cap(
  self,
  all: [NewClaim],
  employer_id: Id<Employers>,
  year: Year,
) -> Bool {
  cents_asked(all, employer_id, year) == 0
    or (@terms_in(employer_id, year) is some(own)
      and cents_held(@lines, employer_id, year) + cents_asked(all, employer_id, year)
        <= own.yearly_cap.units)
}

// Returns every claim that can be made today.
pub fn History.new_claims(self) -> List<NewClaim> {
  // Each hour is approved and unclaimed, goes to that day's employer, and is open by its own terms.
  claim every new in result {
    new.made_on == @today and every line in new.lines { @supports(new.kind, line) }
  }

  // All together, they take no year over the cap of that year's terms.
  claim every employer_id: Id<Employers> {
    every year: Year { @is_within_cap(result, employer_id, year) }
  }

  // No pool's claim is dropped.
  claim every pool in @pools() {
    if pool.new_claim() returns some(new) { result.has(new) }
  }

  pools = @pools()
  var claims = List<NewClaim>()
  for at, pool in pools {
    invariant every new in claims {
      new.made_on == @today and every line in new.lines { @supports(new.kind, line) }
    }

    invariant every employer_id: Id<Employers> {
      every year: Year { @is_within_cap(claims, employer_id, year) }
    }

    // A year has one set of terms, so no two pools draw on the same cap.
    invariant every i in at..pools.size {
      every year: Year {
        if @terms_for(pools[i].kind, year) is not none {
          cents_asked(claims, pools[i].kind.employer_id, year) == 0
        }
      }
    }

    invariant every i in 0..at {
      if pools[i].new_claim() returns some(new) { claims.has(new) }
    }

    new = pool.new_claim() else continue
    prove every line in new.lines { @supports(new.kind, line) }
    prove every year: Year {
      blocks.cents_in(new.lines, year) == 0
        or (@terms_for(pool.kind, year) is some(own)
          and cents_held(@lines, pool.kind.employer_id, year) + blocks.cents_in(new.lines, year)
            <= own.yearly_cap.units)
    }

    claims.push(new)
  }

  claims
}

// ## What's still to be earned

pub fn Pool.next_deadline(self) -> Date {
  claim @spare.all(shift => result <= shift.deadline)
    and @spare.any(shift => result == shift.deadline)

  @spare.map(shift => shift.deadline).min() else panic("no pool is empty")
}

// Whether this shift, of less than a block and worked today, would earn the pool another grant.
spec fn Pool.is_completed_by(self, work: Spare) -> Bool {
  @is_current and blocks.earns_a_grant(@offer, @today, @spare, @claimed, work)
}

spec fn Pool.is_left_over(self, at: Int) -> Bool {
  blocks.is_left_over(@offer, @today, @spare, @claimed, at)
}

// Nobody can add to a pool from a job that they've left, or whose block or grant has been replaced.
pub fn Pool.next_grant(self) -> Shortfall? {
  claim if result is some(next) {
    0 < next.minutes_short < @kind.block_minutes and @today <= next.by
  }

  claim every work: Spare {
    if blocks.is_short_shift_today(@offer, @today, work) {
      @is_completed_by(work) == (result is some(next) and next.minutes_short <= work.minutes)
    }
  }

  claim if result is some(next) {
    (every at in 0..@spare.size {
      if @is_left_over(at) { next.by <= @spare[at].deadline }
    }) and (any at in 0..@spare.size { @is_left_over(at) and next.by == @spare[at].deadline })
  }

  if not @is_current { return none }
  blocks.shortfall(@offer, @today, @spare, @claimed)
}

pub fn Pool.is_just_short(self, within_minutes: Size) -> Bool {
  // A volunteer is just short if that much work today would turn leftovers into a grant.
  claim every work: Spare {
    if blocks.is_short_shift_today(@offer, @today, work)
        and work.minutes == min(within_minutes, @kind.block_minutes - 1) {
      result == @is_completed_by(work)
    }
  }

  @next_grant() is some(next) and next.minutes_short <= within_minutes
}
