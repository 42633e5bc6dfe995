// What can be done to the server and the model. The values are few, so that actions often meet.
import time { Date, Year }
import ../money { Amount, Money }
import ../scenes
import ../terms { DeadlineDays, DeadlineFrom, Terms }

// Ann moves from employer 1 to employer 2 on February 1. Bo stays with employer 1.
pub type Who = ann | bo
pub type Where = food_bank | shelter

pub table When   | text: Str {
  long_ago       | "2025-12-31"
  early_december | "2026-12-01"
  late_december  | "2026-12-31"
  january        | "2027-01-31"
  february       | "2027-02-01"
}

// New terms are employer 1's, and are like those in force for their year but for one change.
pub type TermsYear = Year where 2025 <= it <= 2028
pub type Change = nothing | cap(Cap) | deadline(Deadline) | block(BlockHours)
pub type BlockHours = Int where 2 <= it <= 4

pub table Cap | amount: Amount {
  ended       | 0
  low         | 20
  high        | 200
}

pub table Deadline | days: DeadlineDays | from: DeadlineFrom {
  short            | 28                 | :shift
  long             | 500                | :shift
  spring           | 70                 | :year_end
}

pub type Length = Int where 1 <= it <= 8
pub type Pick = Int where 0 <= it <= 2
pub type Answer = pay | refuse | withdraw

// What a new match says of each claim that it could name, in turn.
pub type Verdict = omit | pay | refuse
pub type Verdicts = [Verdict; 3]

pub type EmployerId = Int where 1 <= it <= 2

pub table Ago | days: Int {
  today       | 0
  a_day       | 1
  a_month     | 30
}

pub type ShiftPick = Int where 0 <= it <= 7
pub type ClockHour = Int where 0 <= it <= 23

pub data Correction {
  pick: ShiftPick,
  day: When?,
  start: ClockHour? = none,
  length: Length? = none,
}

pub type Action =
  | work(Who, Where, When, Length)
  | correct(Correction)
  | set_aside(ShiftPick)
  | bring_back(ShiftPick)
  | gather
  | answer(Pick, Answer)
  | wait_a_month
  | enter_terms(TermsYear, Change)
  | remove_terms(TermsYear)
  | undo_payment(Pick)
  | undo_refusal(Pick)
  | replace_match(Pick, Verdicts)
  | send_ready(EmployerId, Ago)
  | send_one(Pick, Ago)
  | delete_submission(Pick)
  | withdraw_missed

pub fn When.date(self) -> Date { scenes.date(@text) }

pub fn Change.applied_to(self, before: Terms) -> Terms {
  match self {
    :nothing => before
    :cap(cap) => Terms { ..before, yearly_cap: cap.amount }
    :deadline(due) => Terms { ..before, deadline_days: due.days, deadline_from: due.from }
    :block(hours) => Terms {
      ..before,
      block_minutes: hours * 60,
      per_block: Money.units(hours * 1000),
    }
  }
}
