// The terms of an employer's giving program.
import json { Json }
import sql { Row }
import time { Date, Year }
import ./money { Amount, PositiveAmount }

pub type BlockMinutes = Int where 1 <= it <= 1_000_000
pub type DeadlineDays = Int where 0 <= it <= 3660

// What a deadline is counted from: the day of the shift, or December 31 of its year.
pub type DeadlineFrom = shift | year_end
pub DeadlineFrom is Json
pub DeadlineFrom is Row

// Each full block of minutes earns one grant.
pub data Terms is Json, Row {
  block_minutes: BlockMinutes,
  per_block: PositiveAmount,
  yearly_cap: Amount,
  deadline_days: DeadlineDays,
  deadline_from: DeadlineFrom,
}

// The number of the last day on which hours that were worked on `day` can be claimed.
pub spec fn last_day_to_claim(terms: Terms, day: Date) -> Int {
  terms.deadline_days + match terms.deadline_from {
    :shift => day.day_number()
    :year_end => Date { year: day.year, month: 12, day: 31 }.day_number()
  }
}

pub fn Terms.deadline(self, day: Date) -> Date {
  claim result.day_number() == last_day_to_claim(self, day)

  start = match @deadline_from {
    :shift => day
    :year_end => Date { year: day.year, month: 12, day: 31 }
  }

  start.plus_days(@deadline_days) else panic("no shift is in the future, or near the year 9999")
}

pub fn Terms.is_open(self, day: Date, today: Date) -> Bool {
  // The deadline's own day still counts.
  claim result == (today.day_number() - @deadline(day).day_number() < 1)

  today <= @deadline(day)
}

// These terms cover the hours that are worked from `from_year`, until the year of the next terms.
pub data DatedTerms is Json, Row { from_year: Year, terms: Terms }

// Returns the terms that cover a year's hours, out of all of one employer's, in any order.
pub fn in_year(all: [DatedTerms], year: Year) -> Terms? {
  claim (result is none) == all.all(each => year < each.from_year)
  claim if result is some(found) {
    any chosen in all {
      chosen.terms == found
        and chosen.from_year <= year
        and not all.any(each => chosen.from_year < each.from_year <= year)
    }
  }

  all.filter(each => each.from_year <= year).max_by(each => each.from_year)?.terms
}

// Returns a year before which every hour is past its deadline, under any of these terms.
pub fn oldest_open_year(all: [Terms], today: Date) -> Year {
  claim result <= today.year
  claim every each in all {
    every day: Date {
      if day.year < result { last_day_to_claim(each, day) < today.day_number() }
    }
  }

  longest = all.map(each => each.deadline_days).max() else 0
  today.plus_days(-longest)?.year else 0
}
