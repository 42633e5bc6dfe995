// Ten hours earn 250, twice a year at most, if they're claimed within 90 days.
const usual = Terms {
  block_minutes: 600,
  per_block: 250,
  yearly_cap: 500,
  deadline_days: 90,
  deadline_from: :shift,
}

fn date(text: Str) -> Date { Date.parse(text) else panic("that's a date") }

fn spare_of(shifts: [(Str, Size)]) -> List<Spare> {
  shifts.map(((day, minutes)) => Spare { shift_id: 0, day: date(day), minutes })
}

// Shows what's taken from each shift on 2027-03-01, as "minutes=amount".
fn taken(terms: Terms, shifts: [(Str, Size)], claimed: Claimed = Map()) -> Text {
  lines = whole_blocks(terms, date("2027-03-01"), spare_of(shifts), claimed)
  lines.map(line => "{line.minutes}={line.amount}").join(" ")
}

expect taken(usual, []) == ""
expect taken(usual, [("2027-01-01", 599)]) == "0=0.00"
expect taken(usual, [("2027-01-01", 420), ("2027-01-02", 420)]) == "420=175.00 180=75.00"

test "the deadline's own day still counts" {
  expect taken(usual, [("2026-11-30", 600), ("2026-12-01", 600)]) == "0=0.00 600=250.00"
}

test "the cents of a block add up, though its minutes don't divide them" {
  thirds: List<(Str, Size)> = [("2027-01-01", 200), ("2027-01-02", 200), ("2027-01-03", 200)]
  expect taken(usual, thirds) == "200=83.33 200=83.33 200=83.34"
}

test "a block that the cap has no room for isn't claimed" {
  day: List<(Str, Size)> = [("2027-01-01", 1440)]
  expect taken(usual, day, Map.of_pairs([(2027, 250)])) == "600=250.00"
  expect taken(usual, day, Map.of_pairs([(2027, 250.01)])) == "0=0.00"
  expect taken(usual, day, Map.of_pairs([(2027, 900)])) == "0=0.00"
  expect taken(Terms { ..usual, yearly_cap: 0 }, day) == "0=0.00"
}

test "December's leftovers join January's hours, unless December's year is at its cap" {
  shifts: List<(Str, Size)> = [("2026-12-20", 240), ("2027-01-10", 600)]
  expect taken(usual, shifts) == "240=100.00 360=150.00"
  expect taken(usual, shifts, Map.of_pairs([(2026, 500)])) == "0=0.00 600=250.00"
}

type Small = Int where 1 <= it <= 30
data SmallYear { shifts: List<Small>, claimed_cents: Small }

// Counts up the minutes that both the shifts and the cap allow.
fn usable_minutes(year: SmallYear, block: Small, grant_cents: Small, cap_cents: Int) -> Int {
  var minutes = 0
  while minutes < year.shifts.sum()
      and (minutes + 1) * grant_cents <= (cap_cents - year.claimed_cents) * block {
    minutes += 1
  }

  minutes
}

test "over two years, it claims as many blocks as the caps allow" (
  last: SmallYear,
  current: SmallYear,
  block: Small,
  grant_cents: Small,
  cap: Small,
) {
  terms = Terms {
    ..usual,
    block_minutes: block,
    per_block: Money.units(grant_cents),
    yearly_cap: Money.units(cap * 3),
  }

  spare = last.shifts.map(minutes => Spare { shift_id: 0, day: date("2026-12-31"), minutes })
    + current.shifts.map(minutes => Spare { shift_id: 0, day: date("2027-01-01"), minutes })
  claimed: Claimed = Map.of_pairs([
    (2026, Money.units(last.claimed_cents)),
    (2027, Money.units(current.claimed_cents)),
  ])

  usable = [last, current].sum(year => usable_minutes(year, block, grant_cents, cap * 3))
  lines = whole_blocks(terms, date("2027-03-01"), spare, claimed)
  expect lines.sum(line => line.minutes) == usable / block * block
}

test "a shortfall is the least work that earns another grant" (
  shifts: List<(Bool, Small)>,
  block: Small,
  grant_cents: Small,
  cap: Small,
) {
  terms = Terms {
    ..usual,
    block_minutes: block,
    per_block: Money.units(grant_cents),
    yearly_cap: Money.units(cap * 3),
  }

  today = date("2027-03-01")
  spare = shifts.sorted().map(((is_this_year, minutes)) => {
    Spare {
      shift_id: 0,
      day: date(if is_this_year { "2027-01-01" } else { "2026-12-31" }),
      minutes,
    }
  })

  // What's claimed after each amount of extra work, from none up to a minute short of a block.
  earned = List.filled_by(block, minutes => {
    more = spare + [Spare { shift_id: 0, day: today, minutes }]
    whole_blocks(terms, today, more, Map()).sum(line => line.amount)
  })

  expect shortfall(terms, today, spare, Map())?.minutes_short
    == earned.find_where(amount => amount > earned[0])
}
