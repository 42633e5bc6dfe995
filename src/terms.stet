// The terms of an employer's giving program.
import json { Json }
import sql { Row }
import time { Date }
import ./money { Amount, PositiveAmount }

pub type BlockMinutes = Int where 1 <= it <= 1_000_000
pub type DeadlineDays = Int where 0 <= it <= 3660

// What a deadline is counted from: the day of the shift, or December 31 of its year.
pub type DeadlineFrom = shift | year_end
pub DeadlineFrom is Json
pub DeadlineFrom is Row

// Each full block of minutes earns one grant.
pub data Terms is Json, Row {
  block_minutes: BlockMinutes,
  per_block: PositiveAmount,
  yearly_cap: Amount,
  deadline_days: DeadlineDays,
  deadline_from: DeadlineFrom,
}

// Returns the last day on which hours that were worked on `day` can be claimed.
pub fn Terms.deadline(self, day: Date) -> Date {
  claim result.day_number()
    == @deadline_days + match @deadline_from {
      :shift => day.day_number()
      :year_end => Date { year: day.year, month: 12, day: 31 }.day_number()
    }

  start = match @deadline_from {
    :shift => day
    :year_end => Date { year: day.year, month: 12, day: 31 }
  }

  start.plus_days(@deadline_days) else panic("no shift is in the future, or near the year 9999")
}

pub fn Terms.is_open(self, day: Date, today: Date) -> Bool {
  // The deadline's own day still counts.
  claim result == (today.day_number() - @deadline(day).day_number() < 1)

  today <= @deadline(day)
}
