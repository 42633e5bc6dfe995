fn deadline_of(day: Str, deadline_days: DeadlineDays, deadline_from: DeadlineFrom) -> Text {
  terms = Terms {
    block_minutes: 600,
    per_block: 250,
    yearly_cap: 500,
    deadline_days,
    deadline_from,
  }

  "{terms.deadline(Date.parse(day) else panic("that's a date"))}"
}

expect deadline_of("2026-12-15", 0, :shift) == "2026-12-15"
expect deadline_of("2026-12-15", 90, :shift) == "2027-03-15"
expect deadline_of("2026-01-01", 0, :year_end) == "2026-12-31"
expect deadline_of("2026-12-31", 31, :year_end) == "2027-01-31"
expect deadline_of("2027-06-01", 90, :year_end) == "2028-03-30"  // 2028 is a leap year.
