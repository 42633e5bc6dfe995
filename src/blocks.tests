import ./scenes { date }

// Ten hours earn 250, twice a year at most, if they're claimed within 90 days.
const usual = Offer { block_minutes: 600, per_block: 250, caps: caps_of(500, 500) }

fn caps_of(last: Amount, current: Amount) -> Map<Year, Amount> {
  Map.of_pairs([(2026, last), (2027, current)])
}

fn worked(day: Str, minutes: Size) -> Spare {
  deadline = Date.from_day_number(date(day).day_number() + 90)
  Spare { shift_id: 0, day: date(day), deadline, minutes }
}

fn spare_of(shifts: [(Str, Size)]) -> List<Spare> {
  shifts.map(((day, minutes)) => worked(day, minutes))
}

// Shows what's taken from each shift on 2027-03-01, as "minutes=amount".
fn taken(offer: Offer, shifts: [(Str, Size)], claimed: Claimed = Map()) -> Text {
  lines = whole_blocks(offer, date("2027-03-01"), spare_of(shifts), claimed)
  lines.map(line => "{line.minutes}={line.amount}").join(" ")
}

expect taken(usual, []) == ""
expect taken(usual, [("2027-01-01", 599)]) == "0=0.00"
expect taken(usual, [("2027-01-01", 420), ("2027-01-02", 420)]) == "420=175.00 180=75.00"

test "the deadline's own day still counts" {
  expect taken(usual, [("2026-11-30", 600), ("2026-12-01", 600)]) == "0=0.00 600=250.00"
}

test "the cents of a block add up, though its minutes don't divide them" {
  thirds: List<(Str, Size)> = [("2027-01-01", 200), ("2027-01-02", 200), ("2027-01-03", 200)]
  expect taken(usual, thirds) == "200=83.33 200=83.33 200=83.34"
}

test "a block that the cap has no room for isn't claimed" {
  day: List<(Str, Size)> = [("2027-01-01", 1440)]
  expect taken(usual, day, Map.of_pairs([(2027, 250)])) == "600=250.00"
  expect taken(usual, day, Map.of_pairs([(2027, 250.01)])) == "0=0.00"
  expect taken(usual, day, Map.of_pairs([(2027, 900)])) == "0=0.00"
  expect taken(Offer { ..usual, caps: caps_of(500, 0) }, day) == "0=0.00"
}

test "December's leftovers join January's hours, unless December's year is at its cap" {
  shifts: List<(Str, Size)> = [("2026-12-20", 240), ("2027-01-10", 600)]
  expect taken(usual, shifts) == "240=100.00 360=150.00"
  expect taken(usual, shifts, Map.of_pairs([(2026, 500)])) == "0=0.00 600=250.00"
}

test "a year between two others can use all of its cap" {
  offer = Offer { ..usual, caps: Map.of_pairs([(2025, 500), (2026, 250), (2027, 500)]) }
  spare = spare_of([("2025-12-31", 200), ("2026-12-31", 600), ("2027-01-01", 400)])
    .map(shift => Spare { ..shift, deadline: date("2027-12-31") })
  lines = whole_blocks(offer, date("2027-03-01"), spare, Map())
  expect lines.map(line => "{line.minutes}={line.amount}")
    == ["200=83.33", "600=250.00", "400=166.67"]
}

test "the last minutes under a cap count, though an earlier claim rounded their year up" {
  shifts: List<(Str, Size)> = [("2026-12-31", 200), ("2027-01-01", 400)]
  expect taken(usual, shifts, Map.of_pairs([(2026, 416.67)])) == "200=83.33 400=166.67"
  expect taken(usual, shifts, Map.of_pairs([(2026, 416.68)])) == "0=0.00 0=0.00"
}

test "a year with no room gives no minutes, even if they're worth less than a cent" {
  offer = Offer { block_minutes: 600, per_block: 0.01, caps: caps_of(0, 500) }
  expect taken(offer, [("2026-12-31", 1), ("2027-01-01", 599)]) == "0=0.00 0=0.00"
}

test "the largest cap can pay for the cheapest minutes" {
  offer = Offer { block_minutes: 1_000_000, per_block: 0.01, caps: caps_of(0, 1_000_000_000) }
  expect taken(offer, [("2027-01-01", 1_000_001)]) == "1000000=0.01"
}

type Small = Int where 1 <= it <= 30
data SmallYear { shifts: List<Small>, claimed_cents: Small, cap_cents: SmallCap }
type SmallCap = Int where 0 <= it <= 90
type SmallYears = List<SmallYear> where 2 <= it.size <= 12

// Counts up the minutes that the shifts have, and whose exact worth the cap has room for.
fn usable_minutes(year: SmallYear, block: Small, grant_cents: Small) -> Int {
  var minutes = 0
  while minutes < year.shifts.sum()
      and (minutes + 1) * grant_cents <= (year.cap_cents - year.claimed_cents) * block {
    minutes += 1
  }

  minutes
}

// Tries every number of minutes from each year in turn, and returns the most that a claim can have.
// It only prices minutes, and never works out how many a sum would pay for.
fn most_minutes(years: [SmallYear], block: Small, grant_cents: Small) -> Int {
  var totals = Set.of([0])
  for year in years {
    room_cents = year.cap_cents - year.claimed_cents
    if room_cents <= 0 { continue }
    (earlier, worked_minutes) = (totals.keys(), year.shifts.sum())
    for before in earlier {
      for total in before..=before + worked_minutes {
        if total * grant_cents / block - before * grant_cents / block > room_cents { break }
        totals.add(total)
      }
    }
  }

  totals.keys().max() else panic("it has 0")
}

test "over several years, it claims as many blocks as their caps allow" (
  years: SmallYears,
  block: Small,
  grant_cents: Small,
) {
  var offer = Offer { block_minutes: block, per_block: Money.units(grant_cents), caps: Map() }
  var spare = List<Spare>(), claimed: Claimed = Map()
  for at, year in years {
    day = date("{2016 + at}-01-01")
    offer.caps[day.year] = Money.units(year.cap_cents)
    claimed[day.year] = Money.units(year.claimed_cents)
    for length in year.shifts {
      spare.push(Spare { shift_id: 0, day, deadline: date("2027-03-01"), minutes: length })
    }
  }

  usable = years.sum(year => usable_minutes(year, block, grant_cents))
  lines = whole_blocks(offer, date("2027-03-01"), spare, claimed)
  minutes = lines.sum(line => line.minutes)
  expect minutes >= usable / block * block
  expect minutes == most_minutes(years, block, grant_cents) / block * block
}

test "a shortfall is the least work that earns another grant" (
  shifts: List<(Bool, Small)>,
  block: Small,
  grant_cents: Small,
  last_cap: Small,
  cap: Small,
) {
  offer = Offer {
    block_minutes: block,
    per_block: Money.units(grant_cents),
    caps: caps_of(Money.units(last_cap * 3), Money.units(cap * 3)),
  }

  today = date("2027-03-01")
  spare = shifts.sorted().map(((is_this_year, minutes)) => {
    worked(if is_this_year { "2027-01-01" } else { "2026-12-31" }, minutes)
  })

  // What's claimed after each amount of extra work, from none up to a minute short of a block.
  earned = List.filled_by(block, minutes => {
    more = spare + [worked("{today}", minutes)]
    whole_blocks(offer, today, more, Map()).sum(line => line.amount)
  })

  expect shortfall(offer, today, spare, Map())?.minutes_short
    == earned.find_where(amount => amount > earned[0])
}
