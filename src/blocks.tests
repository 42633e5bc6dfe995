// Ten hours earn 250, twice a year at most, if they're claimed within 90 days.
const usual = Offer { block_minutes: 600, per_block: 250, caps: caps_of(500, 500) }

fn caps_of(last: Amount, current: Amount) -> Map<Year, Amount> {
  Map.of_pairs([(2026, last), (2027, current)])
}

fn date(text: Str) -> Date { Date.parse(text) else panic("that's a date") }

fn worked(day: Str, minutes: Size) -> Spare {
  deadline = Date.from_day_number(date(day).day_number() + 90)
  Spare { shift_id: 0, day: date(day), deadline, minutes }
}

fn spare_of(shifts: [(Str, Size)]) -> List<Spare> {
  shifts.map(((day, minutes)) => worked(day, minutes))
}

// Shows what's taken from each shift on 2027-03-01, as "minutes=amount".
fn taken(offer: Offer, shifts: [(Str, Size)], claimed: Claimed = Map()) -> Text {
  lines = whole_blocks(offer, date("2027-03-01"), spare_of(shifts), claimed)
  lines.map(line => "{line.minutes}={line.amount}").join(" ")
}

expect taken(usual, []) == ""
expect taken(usual, [("2027-01-01", 599)]) == "0=0.00"
expect taken(usual, [("2027-01-01", 420), ("2027-01-02", 420)]) == "420=175.00 180=75.00"

test "the deadline's own day still counts" {
  expect taken(usual, [("2026-11-30", 600), ("2026-12-01", 600)]) == "0=0.00 600=250.00"
}

test "the cents of a block add up, though its minutes don't divide them" {
  thirds: List<(Str, Size)> = [("2027-01-01", 200), ("2027-01-02", 200), ("2027-01-03", 200)]
  expect taken(usual, thirds) == "200=83.33 200=83.33 200=83.34"
}

test "a block that the cap has no room for isn't claimed" {
  day: List<(Str, Size)> = [("2027-01-01", 1440)]
  expect taken(usual, day, Map.of_pairs([(2027, 250)])) == "600=250.00"
  expect taken(usual, day, Map.of_pairs([(2027, 250.01)])) == "0=0.00"
  expect taken(usual, day, Map.of_pairs([(2027, 900)])) == "0=0.00"
  expect taken(Offer { ..usual, caps: caps_of(500, 0) }, day) == "0=0.00"
}

test "December's leftovers join January's hours, unless December's year is at its cap" {
  shifts: List<(Str, Size)> = [("2026-12-20", 240), ("2027-01-10", 600)]
  expect taken(usual, shifts) == "240=100.00 360=150.00"
  expect taken(usual, shifts, Map.of_pairs([(2026, 500)])) == "0=0.00 600=250.00"
}

test "a year between two others can use all of its cap" {
  offer = Offer { ..usual, caps: Map.of_pairs([(2025, 500), (2026, 250), (2027, 500)]) }
  spare = spare_of([("2025-12-31", 200), ("2026-12-31", 600), ("2027-01-01", 400)])
    .map(shift => Spare { ..shift, deadline: date("2027-12-31") })
  lines = whole_blocks(offer, date("2027-03-01"), spare, Map())
  expect lines.map(line => "{line.minutes}={line.amount}")
    == ["200=83.33", "600=250.00", "400=166.67"]
}

type Small = Int where 1 <= it <= 30
data SmallYear { shifts: List<Small>, claimed_cents: Small, cap_cents: SmallCap }
type SmallCap = Int where 0 <= it <= 90
type SmallYears = List<SmallYear> where 2 <= it.size <= 12

// Counts up the minutes that both the shifts and the cap allow.
fn usable_minutes(year: SmallYear, block: Small, grant_cents: Small) -> Int {
  var minutes = 0
  while minutes < year.shifts.sum()
      and (minutes + 1) * grant_cents <= (year.cap_cents - year.claimed_cents) * block {
    minutes += 1
  }

  minutes
}

test "over several years, it claims as many blocks as their caps allow" (
  years: SmallYears,
  block: Small,
  grant_cents: Small,
) {
  var offer = Offer { block_minutes: block, per_block: Money.units(grant_cents), caps: Map() }
  var spare = List<Spare>(), claimed: Claimed = Map()
  for at, year in years {
    day = date("{2016 + at}-01-01")
    offer.caps[day.year] = Money.units(year.cap_cents)
    claimed[day.year] = Money.units(year.claimed_cents)
    for minutes in year.shifts {
      spare.push(Spare { shift_id: 0, day, deadline: date("2027-03-01"), minutes })
    }
  }

  usable = years.sum(year => usable_minutes(year, block, grant_cents))
  lines = whole_blocks(offer, date("2027-03-01"), spare, claimed)
  expect lines.sum(line => line.minutes) == usable / block * block
}

test "a shortfall is the least work that earns another grant" (
  shifts: List<(Bool, Small)>,
  block: Small,
  grant_cents: Small,
  last_cap: Small,
  cap: Small,
) {
  offer = Offer {
    block_minutes: block,
    per_block: Money.units(grant_cents),
    caps: caps_of(Money.units(last_cap * 3), Money.units(cap * 3)),
  }

  today = date("2027-03-01")
  spare = shifts.sorted().map(((is_this_year, minutes)) => {
    worked(if is_this_year { "2027-01-01" } else { "2026-12-31" }, minutes)
  })

  // What's claimed after each amount of extra work, from none up to a minute short of a block.
  earned = List.filled_by(block, minutes => {
    more = spare + [worked("{today}", minutes)]
    whole_blocks(offer, today, more, Map()).sum(line => line.amount)
  })

  expect shortfall(offer, today, spare, Map())?.minutes_short
    == earned.find_where(amount => amount > earned[0])
}
