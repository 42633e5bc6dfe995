// Decides which of a volunteer's spare hours go into a claim, and what each is worth.
import json { Json }
import time { Date, Year }
import ./money { Money }
import ./terms { Terms }

// The minutes of an approved shift that no live claim has.
pub data Spare { shift_id: Int, day: Date, minutes: Size }

// The minutes of a shift that a claim takes, and their part of its money.
pub data Line { shift_id: Int, day: Date, minutes: Size, amount: Money }

// What the volunteer's live claims on this employer already ask, for the hours of each year.
pub type Claimed = Map<Year, Money>

spec fn room(terms: Terms, claimed: Claimed, year: Year) -> Int {
  max(terms.yearly_cap.units - (claimed.get(year) else 0).units, 0)
}

spec fn cents_in(lines: [Line], year: Year) -> Int {
  lines.sum(line => if line.day.year == year { line.amount.units } else { 0 })
}

spec fn minutes_of(lines: [Line]) -> Int { lines.sum(line => line.minutes) }
spec fn cents_of(lines: [Line]) -> Int { lines.sum(line => line.amount.units) }

spec fn worth(terms: Terms, minutes: Int) -> Int {
  minutes * terms.per_block.units / terms.block_minutes
}

spec fn minutes_for(terms: Terms, cents: Int) -> Int {
  cents * terms.block_minutes / terms.per_block.units
}

spec fn open_minutes(terms: Terms, today: Date, spare: [Spare]) -> Int {
  spare.sum(shift => if terms.is_open(shift.day, today) { shift.minutes } else { 0 })
}

// No year's cap could get in the way, even if every open minute were in that year.
spec fn is_far_from_cap(terms: Terms, today: Date, spare: [Spare], claimed: Claimed) -> Bool {
  every shift in spare {
    open_minutes(terms, today, spare) <= minutes_for(terms, room(terms, claimed, shift.day.year))
  }
}

spec fn is_part_of(line: Line, shift: Spare) -> Bool {
  line.shift_id == shift.shift_id and line.day == shift.day and line.minutes <= shift.minutes
}

// Prices the minutes that follow a claim's first `before`. Rounding the running total, and not each
// line, makes the lines of a full block add up to exactly one grant.
fn price(terms: Terms, before: Size, minutes: Size) -> Money {
  claim result.units == worth(terms, before + minutes) - worth(terms, before)
  claim result >= 0

  per_block = terms.per_block.units
  Money.units(
    (before + minutes) * per_block / terms.block_minutes - before * per_block / terms.block_minutes
  )
}

// Returns how many minutes after a claim's first `before` can be paid for with `budget`.
fn affordable(terms: Terms, before: Size, budget: Money) -> Size {
  require budget >= 0
  claim worth(terms, before + result) - worth(terms, before) <= budget.units

  cents = price(terms, 0, before).units + budget.units
  max(cents * terms.block_minutes / terms.per_block.units - before, 0)
}

// Takes as much of each open shift in turn as its year's cap has room for.
fn under_cap(terms: Terms, today: Date, spare: [Spare], claimed: Claimed) -> List<Line> {
  claim result.size == spare.size
  claim every i in 0..spare.size { is_part_of(result[i], spare[i]) }
  claim every line in result { line.minutes == 0 or terms.is_open(line.day, today) }
  claim every i in 0..spare.size {
    result[i].amount.units
      == worth(terms, minutes_of(result[..i]) + result[i].minutes)
        - worth(terms, minutes_of(result[..i]))
  }

  claim every year: Year { cents_in(result, year) <= room(terms, claimed, year) }
  claim every year: Year {
    if spare.all(shift => shift.day.year == year) {
      minutes_of(result)
        == min(open_minutes(terms, today, spare), minutes_for(terms, room(terms, claimed, year)))
    }
  }

  claim if is_far_from_cap(terms, today, spare, claimed) {
    minutes_of(result) == open_minutes(terms, today, spare)
  }

  var lines = List<Line>(), total: Size = 0, added = Map<Year, Money>()
  for at, shift in spare {
    invariant total == minutes_of(lines)
    invariant every y: Year { cents_in(lines, y) <= worth(terms, total) }
    invariant if is_far_from_cap(terms, today, spare, claimed) {
      total == open_minutes(terms, today, spare[..at])
    }

    invariant every y: Year {
      cents_in(lines, y) == (added.get(y) else 0).units
        and cents_in(lines, y) <= room(terms, claimed, y)
    }

    invariant every y: Year {
      if spare.all(each => each.day.year == y) {
        cents_in(lines, y) == worth(terms, total)
          and total == min(
            open_minutes(terms, today, spare[..at]),
            minutes_for(terms, room(terms, claimed, y)),
          )
      }
    }

    year = shift.day.year
    so_far = added.get(year) else 0
    budget = max(terms.yearly_cap - (claimed.get(year) else 0), 0) - so_far
    open = if terms.is_open(shift.day, today) { shift.minutes } else { 0 }
    prove open_minutes(terms, today, spare[..at]) + open <= open_minutes(terms, today, spare)
    prove if is_far_from_cap(terms, today, spare, claimed) {
      total + open <= minutes_for(terms, room(terms, claimed, year))
    }

    minutes = min(open, affordable(terms, total, budget))
    amount = price(terms, total, minutes)
    lines.push(Line { shift_id: shift.shift_id, day: shift.day, minutes, amount })
    added[year] = so_far + amount
    total += minutes
  }

  lines
}

// Returns a line for each of `spare`, which has no minutes if the claim doesn't use that shift.
// Earlier shifts are used first, so list the oldest first, and the leftovers will keep the longest.
pub fn whole_blocks(terms: Terms, today: Date, spare: [Spare], claimed: Claimed) -> List<Line> {
  // It takes only minutes that are spare, and none after their deadline.
  claim result.size == spare.size
  claim every i in 0..spare.size { is_part_of(result[i], spare[i]) and result[i].amount >= 0 }
  claim every line in result { line.minutes == 0 or terms.is_open(line.day, today) }

  // It takes whole blocks, and asks exactly one grant for each.
  claim minutes_of(result) % terms.block_minutes == 0
  claim cents_of(result) == minutes_of(result) / terms.block_minutes * terms.per_block.units

  // It takes no year over its cap.
  claim every year: Year { cents_in(result, year) <= room(terms, claimed, year) }

  // Of one year's hours, the volunteer misses no grant that they've earned and the cap allows.
  claim every year: Year {
    if spare.all(shift => shift.day.year == year) {
      minutes_of(result) / terms.block_minutes == min(
        open_minutes(terms, today, spare) / terms.block_minutes,
        room(terms, claimed, year) / terms.per_block.units,
      )
    }
  }

  // Over any years, less than a block is left unless a cap is near.
  claim if is_far_from_cap(terms, today, spare, claimed) {
    open_minutes(terms, today, spare) - minutes_of(result) < terms.block_minutes
  }

  allowed = under_cap(terms, today, spare, claimed)
  wanted = allowed.sum(line => line.minutes) / terms.block_minutes * terms.block_minutes
  var lines = List<Line>(), total: Size = 0
  for at, line in allowed {
    invariant total == minutes_of(lines) and total == min(wanted, minutes_of(allowed[..at]))
    invariant cents_of(lines) == worth(terms, total)
    invariant every year: Year { cents_in(lines, year) <= cents_in(allowed[..at], year) }

    minutes = min(line.minutes, wanted - total)
    lines.push(Line { ..line, minutes, amount: price(terms, total, minutes) })
    total += minutes
  }

  prove minutes_of(lines) / terms.block_minutes == minutes_of(allowed) / terms.block_minutes
  prove every year: Year {
    min(open_minutes(terms, today, spare), minutes_for(terms, room(terms, claimed, year)))
        / terms.block_minutes
      == min(
        open_minutes(terms, today, spare) / terms.block_minutes,
        room(terms, claimed, year) / terms.per_block.units,
      )
  } by {
    blocks_within(terms, open_minutes(terms, today, spare), room(terms, claimed, year))
  }

  lines
}

proof fn blocks_within(terms: Terms, minutes: Int, cents: Int) {
  require minutes >= 0 and cents >= 0
  claim min(minutes, minutes_for(terms, cents)) / terms.block_minutes
    == min(minutes / terms.block_minutes, cents / terms.per_block.units)

  prove minutes_for(terms, cents) / terms.block_minutes == cents / terms.per_block.units
}

// `by` is the deadline of the oldest leftover minutes that the grant would use.
pub data Shortfall is Json { minutes_short: Int, by: Date }

// Returns how much more work today would turn the leftovers into another grant. Returns none if
// there are no leftovers to use, or the cap has no room.
pub fn shortfall(terms: Terms, today: Date, spare: [Spare], claimed: Claimed) -> Shortfall? {
  // Imagine a whole block more, and see how much of it the claim would need.
  imagined = Spare { shift_id: 0, day: today, minutes: terms.block_minutes }
  with_more = whole_blocks(terms, today, spare + [imagined], claimed)

  for at, line in whole_blocks(terms, today, spare, claimed) {
    if with_more[at].minutes > line.minutes {
      return Shortfall {
        minutes_short: with_more[spare.size].minutes,
        by: terms.deadline(line.day),
      }
    }
  }

  none
}
