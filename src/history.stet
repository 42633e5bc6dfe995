// Works out what one volunteer can claim, from their jobs, shifts and claims, and their employers'
// terms.
part history/pools, history/new_claims, history/next_grants

import sql { Row }
import time { Date, TimeOfDay, Year }
import server/row_ids { Id }
import ./access { Employers }
import ./blocks { Claimed, Line, Offer, Shortfall, Spare }
import ./money { Amount, Money, PositiveAmount }
import ./settlement
import ./shifts
import ./terms { BlockMinutes, DatedTerms, Terms }

pub data Job is Row { employer_id: Id<Employers>, first_day: Date, last_day: Date? }

pub data Shift is Row {
  id: Int,
  day: Date,
  start: TimeOfDay,
  minutes: Size,
  status: shifts.Status,
  is_set_aside: Bool,
}

// The part of a shift that's in a claim, with that claim's employer and status.
pub data ClaimLine is Row {
  shift_id: Int,
  day: Date,
  minutes: Size,
  amount: Money,
  employer_id: Id<Employers>,
  status: settlement.Status,
}

pub type History {
  today: Date,
  jobs: List<Job>,
  terms: Map<Id<Employers>, List<DatedTerms>>,
  shifts: List<Shift>,  // Oldest first.
  lines: List<ClaimLine>,
}
  claim every j in 0..@shifts.size {
    every i in 0..j { @shifts[i].day <= @shifts[j].day }
  }

pub fn History.new(
  today: Date,
  take jobs: List<Job>,
  take all_terms: Map<Id<Employers>, List<DatedTerms>>,
  take worked: List<Shift>,
  take lines: List<ClaimLine>,
) -> History {
  claim result.today == today and result.jobs == old jobs and result.lines == old lines
  claim identical(result.terms, old all_terms) and is_permutation(result.shifts, old worked)

  worked.sort_by(shift => (shift.day, shift.start))
  History { today, jobs, terms: all_terms, shifts: worked, lines }
}

// A job's first and last days both count.
spec fn Job.covers(self, day: Date) -> Bool {
  not day < @first_day and not (@last_day is some(last) and last < day)
}

// The database sees that no two jobs cover the same day.
fn History.employer_on(self, day: Date) -> Id<Employers>? {
  claim match result {
    some(employer_id) => @jobs.any(job => job.covers(day) and job.employer_id == employer_id)
    none => not @jobs.any(job => job.covers(day))
  }

  @jobs.first_where(job => job.first_day <= day <= (job.last_day else day))?.employer_id
}

// A claim holds its hours, and its part of the cap, even once it's paid or partly refused.
spec fn ClaimLine.is_held(self) -> Bool { @status is :unpaid | :paid | :short_paid }

spec fn minutes_held(lines: [ClaimLine], shift_id: Int) -> Int {
  lines.sum(line => if line.is_held() and line.shift_id == shift_id { line.minutes } else { 0 })
}

spec fn cents_held(lines: [ClaimLine], employer_id: Id<Employers>, year: Year) -> Int {
  lines.sum(line => {
    if line.is_held() and line.employer_id == employer_id and line.day.year == year {
      line.amount.units
    } else {
      0
    }
  })
}

// Returns how many minutes of each shift are in live claims.
fn History.claimed_minutes(self) -> Map<Int, Int> {
  claim every id: Int { (result.get(id) else 0) == minutes_held(@lines, id) }

  var minutes = Map<Int, Int>()
  for at, line in @lines {
    invariant every id: Int { (minutes.get(id) else 0) == minutes_held(@lines[..at], id) }

    if line.status.is_live() { minutes.get_or_insert(line.shift_id, 0) += line.minutes }
  }

  minutes
}

fn History.claimed_from(self, employer_id: Id<Employers>) -> Claimed {
  claim every year: Year {
    (result.get(year) else 0).units == cents_held(@lines, employer_id, year)
  }

  var claimed: Claimed = Map()
  for at, line in @lines {
    invariant every year: Year {
      (claimed.get(year) else 0).units == cents_held(@lines[..at], employer_id, year)
    }

    if line.status.is_live() and line.employer_id == employer_id {
      claimed.get_or_insert(line.day.year, 0) += line.amount
    }
  }

  claimed
}
