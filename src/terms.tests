import ./scenes { date }

fn deadline_of(day: Str, deadline_days: DeadlineDays, deadline_from: DeadlineFrom) -> Text {
  terms = Terms {
    block_minutes: 600,
    per_block: 250,
    yearly_cap: 500,
    deadline_days,
    deadline_from,
  }

  "{terms.deadline(date(day))}"
}

expect deadline_of("2026-12-15", 0, :shift) == "2026-12-15"
expect deadline_of("2026-12-15", 90, :shift) == "2027-03-15"
expect deadline_of("2026-01-01", 0, :year_end) == "2026-12-31"
expect deadline_of("2026-12-31", 31, :year_end) == "2027-01-31"
expect deadline_of("2027-06-01", 90, :year_end) == "2028-03-30"  // 2028 is a leap year.

fn lasting(deadline_days: DeadlineDays) -> Terms {
  Terms {
    block_minutes: 600,
    per_block: 250,
    yearly_cap: 500,
    deadline_days,
    deadline_from: :year_end,
  }
}

test "a year has the latest terms that had begun, in whatever order they're listed" {
  all = [
    DatedTerms { from_year: 2027, terms: lasting(2) },
    DatedTerms { from_year: 2020, terms: lasting(1) },
  ]
  years: List<Year> = [2019, 2020, 2026, 2027, 9999]
  expect years.map(year => in_year(all, year)?.deadline_days else 0) == [0, 1, 1, 2, 2]
}

test "a year stays open through the longest deadline" {
  today = Date { year: 2027, month: 3, day: 1 }
  expect oldest_open_year([], today) == 2027
  expect oldest_open_year([lasting(59)], today) == 2027
  expect oldest_open_year([lasting(59), lasting(60)], today) == 2026
}
