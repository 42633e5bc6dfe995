// Decides which of a volunteer's spare hours go into a claim, and what each is worth.
part proofs/blocks

import json { Json }
import time { Date, Year }
import ./money { Amount, Money, PositiveAmount }
import ./terms { BlockMinutes }

// What a block earns, and the cap on each year's hours. A year that isn't in `caps` earns nothing.
pub data Offer { block_minutes: BlockMinutes, per_block: PositiveAmount, caps: Map<Year, Amount> }

// The minutes of an approved shift that no live claim has, and the last day to claim them.
pub data Spare { shift_id: Int, day: Date, deadline: Date, minutes: Size }

// The minutes of a shift that a claim takes, and their part of its money.
pub data Line { shift_id: Int, day: Date, deadline: Date, minutes: Size, amount: Money }

// What the volunteer's live claims on this employer already ask, for the hours of each year.
pub type Claimed = Map<Year, Money>

pub spec fn room(offer: Offer, claimed: Claimed, year: Year) -> Int {
  max((offer.caps.get(year) else 0).units - (claimed.get(year) else 0).units, 0)
}

pub spec fn cents_in(lines: [Line], year: Year) -> Int {
  lines.sum(line => if line.day.year == year { line.amount.units } else { 0 })
}

pub spec fn minutes_of(lines: [Line]) -> Int { lines.sum(line => line.minutes) }
pub spec fn cents_of(lines: [Line]) -> Int { lines.sum(line => line.amount.units) }

spec fn worth(offer: Offer, minutes: Int) -> Int {
  minutes * offer.per_block.units / offer.block_minutes
}

// The most minutes that are worth no more than `cents`.
spec fn minutes_for(offer: Offer, cents: Int) -> Int {
  ((cents + 1) * offer.block_minutes - 1) / offer.per_block.units
}

pub spec fn is_part_of(line: Line, shift: Spare) -> Bool {
  line.shift_id == shift.shift_id
    and line.day == shift.day
    and line.deadline == shift.deadline
    and line.minutes <= shift.minutes
}

// Whether a claim could have these lines, one for each of `spare`, if it needn't be whole blocks.
pub spec fn is_allowed(
  offer: Offer,
  today: Date,
  spare: [Spare],
  claimed: Claimed,
  lines: [Line],
) -> Bool {
  lines.size == spare.size
    and (every i in 0..spare.size { is_part_of(lines[i], spare[i]) })
    and (every line in lines {
      line.minutes == 0 or (today <= line.deadline and room(offer, claimed, line.day.year) > 0)
    })
    and is_priced(offer, lines)
    and (every year: Year { cents_in(lines, year) <= room(offer, claimed, year) })
}

spec fn is_priced(offer: Offer, lines: [Line]) -> Bool {
  every i in 0..lines.size {
    lines[i].amount.units
      == worth(offer, minutes_of(lines[..i]) + lines[i].minutes)
        - worth(offer, minutes_of(lines[..i]))
  }
}

spec fn minutes_in(lines: [Line], year: Year) -> Int {
  lines.sum(line => if line.day.year == year { line.minutes } else { 0 })
}

// Like `is_allowed`, by what the minutes are exactly worth. It ignores the lines' amounts.
pub spec fn is_worth_claiming(
  offer: Offer,
  today: Date,
  spare: [Spare],
  claimed: Claimed,
  lines: [Line],
) -> Bool {
  lines.size == spare.size
    and (every i in 0..spare.size { is_part_of(lines[i], spare[i]) })
    and (every line in lines { line.minutes == 0 or today <= line.deadline })
    and (every year: Year {
      minutes_in(lines, year) * offer.per_block.units
        <= room(offer, claimed, year) * offer.block_minutes
    })
}

pub spec fn is_in_year_order(spare: [Spare]) -> Bool {
  every j in 0..spare.size {
    every i in 0..j { spare[i].day.year <= spare[j].day.year }
  }
}

// The minutes that are taken if each shift in turn gives all that its year has room for.
spec fn usable(offer: Offer, today: Date, spare: [Spare], claimed: Claimed) -> Int {
  decreases (spare.size, 0)

  shift = spare.last() else return 0
  earlier = spare[..spare.size - 1]
  before = usable(offer, today, earlier, claimed)
  cents = room(offer, claimed, shift.day.year)
  if shift.deadline < today or cents == 0 { return before }
  left = cents - asked(offer, today, earlier, claimed, shift.day.year)
  min(before + shift.minutes, minutes_for(offer, worth(offer, before) + left))
}

// The cents that those minutes ask of a year.
spec fn asked(offer: Offer, today: Date, spare: [Spare], claimed: Claimed, year: Year) -> Int {
  decreases (spare.size, 1)

  shift = spare.last() else return 0
  earlier = spare[..spare.size - 1]
  before = asked(offer, today, earlier, claimed, year)
  if shift.day.year != year { return before }
  before
    + worth(offer, usable(offer, today, spare, claimed))
    - worth(offer, usable(offer, today, earlier, claimed))
}

spec fn in_whole_blocks(offer: Offer, minutes: Int) -> Int {
  opaque

  claim if minutes >= 0 { 0 <= result <= minutes < result + offer.block_minutes }

  minutes / offer.block_minutes * offer.block_minutes
}

// The minutes that a claim takes from the first `n` of `spare`. It stops at the last whole block.
pub spec fn taken_from(offer: Offer, today: Date, spare: [Spare], claimed: Claimed, n: Int) -> Int {
  min(
    usable(offer, today, spare.first_items(max(n, 0)), claimed),
    in_whole_blocks(offer, usable(offer, today, spare, claimed)),
  )
}

// Prices the minutes that follow a claim's first `before`. Rounding the running total, and not each
// line, makes the lines of a full block add up to exactly one grant.
fn price(offer: Offer, before: Size, minutes: Size) -> Money {
  claim result.units == worth(offer, before + minutes) - worth(offer, before)
  claim result >= 0

  per_block = offer.per_block.units
  Money.units(
    (before + minutes) * per_block / offer.block_minutes - before * per_block / offer.block_minutes
  )
}

// Returns how many minutes `budget` can pay for after a claim's first `before`. It goes by their
// price, and not their exact worth, or a fraction of a cent could cost a minute and so a grant.
fn affordable(offer: Offer, before: Size, budget: Money) -> Int {
  require budget >= 0
  claim before + result == minutes_for(offer, worth(offer, before) + budget.units)
  claim result >= 0

  per_block = offer.per_block.units
  cents = before * per_block / offer.block_minutes + budget.units
  ((cents + 1) * offer.block_minutes - 1) / per_block - before
}

// Takes as much of each open shift in turn as its year's cap has room for.
fn under_cap(offer: Offer, today: Date, spare: [Spare], claimed: Claimed) -> List<Line> {
  claim is_allowed(offer, today, spare, claimed, result)
  claim every i in 0..=spare.size {
    minutes_of(result[..i]) == usable(offer, today, spare[..i], claimed)
  }

  var lines = List<Line>(), total: Size = 0, added = Map<Year, Money>()
  for at, shift in spare {
    invariant total == minutes_of(lines) and total == usable(offer, today, spare[..at], claimed)
    invariant every i in 0..=at {
      minutes_of(lines[..i]) == usable(offer, today, spare[..i], claimed)
    }

    invariant every y: Year {
      cents_in(lines, y) == asked(offer, today, spare[..at], claimed, y)
    }

    invariant is_priced(offer, lines)
    invariant every y: Year {
      cents_in(lines, y) == (added.get(y) else 0).units
        and cents_in(lines, y) <= room(offer, claimed, y)
    }

    year = shift.day.year
    so_far = added.get(year) else 0
    unclaimed = max((offer.caps.get(year) else 0) - (claimed.get(year) else 0), 0)
    counts = today <= shift.deadline and unclaimed > 0
    minutes = if counts {
      min(shift.minutes, affordable(offer, total, unclaimed - so_far))
    } else {
      0
    }

    amount = price(offer, total, minutes)
    spec limit = worth(offer, total) + unclaimed.units - so_far.units
    proof minutes_for_is_exact(offer, total + minutes, limit)
    prove amount <= unclaimed - so_far

    lines.push(Line {
      shift_id: shift.shift_id,
      day: shift.day,
      deadline: shift.deadline,
      minutes,
      amount,
    })

    added[year] = so_far + amount
    total += minutes
  }

  lines
}

// Returns a line for each of `spare`, which has no minutes if the claim doesn't use that shift.
// Earlier shifts are used first, so list the oldest first.
pub fn whole_blocks(offer: Offer, today: Date, spare: [Spare], claimed: Claimed) -> List<Line> {
  // It takes only minutes that are spare, and none after their deadline.
  claim result.size == spare.size
  claim every i in 0..spare.size { is_part_of(result[i], spare[i]) and result[i].amount >= 0 }
  claim every line in result { line.minutes == 0 or today <= line.deadline }

  // It takes whole blocks, and asks exactly one grant for each.
  claim minutes_of(result) % offer.block_minutes == 0
  claim cents_of(result) == minutes_of(result) / offer.block_minutes * offer.per_block.units

  // It takes no year over its cap.
  claim every year: Year { cents_in(result, year) <= room(offer, claimed, year) }

  // Earlier shifts give all that they can before a later one is used. This fixes the minutes that
  // are taken from each, even if the years are out of order.
  claim every n in 0..=spare.size {
    minutes_of(result[..n]) == taken_from(offer, today, spare, claimed, n)
  }

  // No claim that keeps the deadlines and the caps has a block more, whichever minutes it takes.
  claim is_allowed(offer, today, spare, claimed, result)
  claim every other: List<Line> {
    if is_in_year_order(spare) and is_allowed(offer, today, spare, claimed, other) {
      minutes_of(other) < minutes_of(result) + offer.block_minutes
    }
  }

  // The same, with no rounding: it takes every block whose exact worth the caps have room for.
  claim every other: List<Line> {
    if is_in_year_order(spare) and is_worth_claiming(offer, today, spare, claimed, other) {
      minutes_of(other) < minutes_of(result) + offer.block_minutes
    }
  }

  allowed = under_cap(offer, today, spare, claimed)
  wanted = allowed.sum(line => line.minutes) / offer.block_minutes * offer.block_minutes
  prove wanted == in_whole_blocks(offer, usable(offer, today, spare, claimed))
  var lines = List<Line>(), total: Size = 0
  for at, line in allowed {
    invariant total == minutes_of(lines) and total == min(wanted, minutes_of(allowed[..at]))
    invariant every n in 0..=at {
      minutes_of(lines[..n]) == min(wanted, minutes_of(allowed[..n]))
    }

    invariant cents_of(lines) == worth(offer, total) and is_priced(offer, lines)
    invariant every year: Year { cents_in(lines, year) <= cents_in(allowed[..at], year) }

    minutes = min(line.minutes, wanted - total)
    amount = price(offer, total, minutes)
    proof more_is_worth_more(offer, total + minutes, total + line.minutes)
    prove amount <= line.amount
    lines.push(Line { ..line, minutes, amount })
    total += minutes
  }

  prove minutes_of(allowed) == usable(offer, today, spare, claimed)
  prove every other: List<Line> {
    if is_in_year_order(spare) and is_allowed(offer, today, spare, claimed, other) {
      minutes_of(other) <= minutes_of(allowed)
    }
  } by {
    no_allowed_claim_has_more(offer, today, spare, claimed, other, spare.size)
  }

  prove every other: List<Line> {
    if is_in_year_order(spare) and is_worth_claiming(offer, today, spare, claimed, other) {
      minutes_of(other) <= minutes_of(allowed)
    }
  } by {
    no_exact_claim_has_more(offer, today, spare, claimed, other, spare.size)
  }

  lines
}

// `by` is the earliest deadline of the leftover minutes that the grant would use.
pub data Shortfall is Json { minutes_short: Int, by: Date }

pub spec fn is_short_shift_today(offer: Offer, today: Date, work: Spare) -> Bool {
  work.day == today and today <= work.deadline and work.minutes < offer.block_minutes
}

// Whether a claim would have a block more after this work.
pub spec fn earns_a_grant(
  offer: Offer,
  today: Date,
  spare: [Spare],
  claimed: Claimed,
  work: Spare,
) -> Bool {
  taken_from(offer, today, spare + [work], claimed, spare.size + 1)
    > taken_from(offer, today, spare, claimed, spare.size)
}

// Whether `spare[at]` has minutes that its cap has room for, and that a claim leaves over.
pub spec fn is_left_over(
  offer: Offer,
  today: Date,
  spare: [Spare],
  claimed: Claimed,
  at: Int,
) -> Bool {
  usable(offer, today, spare.first_items(max(at + 1, 0)), claimed) > max(
    usable(offer, today, spare.first_items(max(at, 0)), claimed),
    taken_from(offer, today, spare, claimed, spare.size),
  )
}

// Returns the earliest deadline of the lines that have more minutes in `after`.
fn earliest_increase(before: [Line], after: [Line]) -> Date? {
  require before.size <= after.size
  claim (result is none) == every at in 0..before.size { after[at].minutes <= before[at].minutes }
  claim if result is some(earliest) {
    (every at in 0..before.size {
      if after[at].minutes > before[at].minutes { earliest <= before[at].deadline }
    })
      and (any at in 0..before.size {
        after[at].minutes > before[at].minutes and earliest == before[at].deadline
      })
  }

  var earliest: Date? = none
  for at, line in before {
    if after[at].minutes > line.minutes {
      earliest = min(earliest else line.deadline, line.deadline)
    }
  }

  earliest
}

// Returns how much more work today would turn the leftovers into another grant. Returns none if
// there are no leftovers to use, or the cap has no room.
pub fn shortfall(offer: Offer, today: Date, spare: [Spare], claimed: Claimed) -> Shortfall? {
  claim if result is some(short) {
    0 < short.minutes_short < offer.block_minutes and today <= short.by
  }

  // Less than a block of work today earns another grant just when it makes up the shortfall.
  claim every work: Spare {
    if is_short_shift_today(offer, today, work) {
      earns_a_grant(offer, today, spare, claimed, work)
        == (result is some(short) and short.minutes_short <= work.minutes)
    }
  }

  // That grant would use all of the leftovers, and `by` is the earliest of their deadlines.
  claim if result is some(short) {
    (every at in 0..spare.size {
      if is_left_over(offer, today, spare, claimed, at) { short.by <= spare[at].deadline }
    })
      and (any at in 0..spare.size {
        is_left_over(offer, today, spare, claimed, at) and short.by == spare[at].deadline
      })
  }

  // Imagine a whole block more, and see how much of it the claim would need.
  imagined = Spare { shift_id: 0, day: today, deadline: today, minutes: offer.block_minutes }
  with_more = whole_blocks(offer, today, spare + [imagined], claimed)
  without = whole_blocks(offer, today, spare, claimed)
  proof a_block_more(offer, today, spare, claimed, imagined, without, with_more)
  Shortfall {
    minutes_short: with_more[spare.size].minutes,
    by: try earliest_increase(without, with_more),
  }
}
