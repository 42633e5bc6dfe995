// Lemmas for blocks.stet.
part of blocks

proof fn minutes_for_is_exact(offer: Offer, minutes: Int, cents: Int) {
  require minutes >= 0 and cents >= 0
  claim (minutes <= minutes_for(offer, cents)) == (worth(offer, minutes) <= cents)
}

proof fn more_is_worth_more(offer: Offer, fewer: Int, more: Int) {
  require 0 <= fewer <= more
  claim worth(offer, fewer) <= worth(offer, more)
}

proof fn nothing_is_asked_of_other_years(
  offer: Offer,
  today: Date,
  spare: [Spare],
  claimed: Claimed,
  year: Year,
) {
  require every shift in spare { shift.day.year != year }
  claim asked(offer, today, spare, claimed, year) == 0
}

// Taking all that fits stays ahead of any other choice. After each shift it has as many minutes,
// and it had as many cents when that shift's year began, so that year's cap takes it as far.
proof fn no_allowed_claim_has_more(
  offer: Offer,
  today: Date,
  spare: [Spare],
  claimed: Claimed,
  other: [Line],
  n: Int,
) {
  require 0 <= n <= spare.size
    and is_in_year_order(spare)
    and is_allowed(offer, today, spare, claimed, other)
  claim minutes_of(other[..n]) <= usable(offer, today, spare[..n], claimed)
  claim if n > 0 {
    worth(offer, minutes_of(other[..n])) - cents_in(other[..n], spare[n - 1].day.year)
      <= worth(offer, usable(offer, today, spare[..n], claimed))
        - asked(offer, today, spare[..n], claimed, spare[n - 1].day.year)
  }

  if n > 0 {
    no_allowed_claim_has_more(offer, today, spare, claimed, other, n - 1)
    (earlier, year) = (spare[..n - 1], spare[n - 1].day.year)
    (ours, theirs) = (usable(offer, today, earlier, claimed), minutes_of(other[..n - 1]))
    if n == 1 or spare[n - 2].day.year != year {
      nothing_is_asked_of_other_years(offer, today, earlier, claimed, year)
      prove cents_in(other[..n - 1], year) == 0
      more_is_worth_more(offer, theirs, ours)
    }

    prove every i in 0..other.size { other[i].amount >= 0 }

    prove cents_in(other[..n], year) <= cents_in(other, year)
  }
}

proof fn exact_worth_covers_the_price(offer: Offer, before: Int, minutes: Int, cents: Int) {
  require before >= 0 and minutes >= 0
  require minutes * offer.per_block.units <= cents * offer.block_minutes
  claim worth(offer, before + minutes) <= worth(offer, before) + cents
  claim cents > 0 or minutes == 0
}

proof fn no_exact_claim_has_more(
  offer: Offer,
  today: Date,
  spare: [Spare],
  claimed: Claimed,
  other: [Line],
  n: Int,
) {
  require 0 <= n <= spare.size
    and is_in_year_order(spare)
    and is_worth_claiming(offer, today, spare, claimed, other)
  claim minutes_of(other[..n]) <= usable(offer, today, spare[..n], claimed)
  claim if n > 0 {
    worth(offer, minutes_of(other[..n]) - minutes_in(other[..n], spare[n - 1].day.year))
      <= worth(offer, usable(offer, today, spare[..n], claimed))
        - asked(offer, today, spare[..n], claimed, spare[n - 1].day.year)
  }

  if n > 0 {
    no_exact_claim_has_more(offer, today, spare, claimed, other, n - 1)
    (earlier, year) = (spare[..n - 1], spare[n - 1].day.year)
    (ours, theirs) = (usable(offer, today, earlier, claimed), minutes_of(other[..n - 1]))
    began = worth(offer, ours) - asked(offer, today, earlier, claimed, year)
    if n == 1 or spare[n - 2].day.year != year {
      nothing_is_asked_of_other_years(offer, today, earlier, claimed, year)
      prove minutes_in(other[..n - 1], year) == 0
      more_is_worth_more(offer, theirs, ours)
    }

    this_year = minutes_in(other[..n], year)
    prove other[n - 1].minutes <= this_year <= minutes_in(other, year)
    exact_worth_covers_the_price(
      offer,
      minutes_of(other[..n]) - this_year,
      this_year,
      room(offer, claimed, year),
    )
    minutes_for_is_exact(offer, minutes_of(other[..n]), began + room(offer, claimed, year))
  }
}

proof fn usable_only_grows(offer: Offer, today: Date, spare: [Spare], claimed: Claimed) {
  claim usable(offer, today, spare, claimed) >= 0
  claim every year: Year {
    asked(offer, today, spare, claimed, year) <= room(offer, claimed, year)
  }

  claim if spare.size > 0 {
    usable(offer, today, spare[..spare.size - 1], claimed) <= usable(offer, today, spare, claimed)
  }

  if spare.last() is some(shift) {
    (earlier, year) = (spare[..spare.size - 1], shift.day.year)
    usable_only_grows(offer, today, earlier, claimed)
    before = usable(offer, today, earlier, claimed)
    limit = worth(offer, before)
      + room(offer, claimed, year)
      - asked(offer, today, earlier, claimed, year)
    minutes_for_is_exact(offer, before, limit)
  }
}

// A shift today adds its minutes, up to what a whole block today would add.
proof fn work_adds_what_fits(
  offer: Offer,
  today: Date,
  spare: [Spare],
  claimed: Claimed,
  block: Spare,
  work: Spare,
) {
  require block.day == today and today <= block.deadline and block.minutes == offer.block_minutes
  require work.day == today and today <= work.deadline and work.minutes <= offer.block_minutes

  spec have = usable(offer, today, spare, claimed)
  spec most = usable(offer, today, spare + [block], claimed)
  spec now = usable(offer, today, spare + [work], claimed)
  spec next = in_whole_blocks(offer, have) + offer.block_minutes
  claim 0 <= have <= most and now == min(have + work.minutes, most)
  claim in_whole_blocks(offer, now) == if now >= next { next } else { in_whole_blocks(offer, have) }

  usable_only_grows(offer, today, spare, claimed)
  at_most_a_block_more(offer, have, now)
}

proof fn at_most_a_block_more(offer: Offer, have: Int, now: Int) {
  require 0 <= have <= now <= have + offer.block_minutes

  spec next = in_whole_blocks(offer, have) + offer.block_minutes
  claim in_whole_blocks(offer, now) == if now >= next { next } else { in_whole_blocks(offer, have) }

  prove now / offer.block_minutes == have / offer.block_minutes + if now >= next { 1 } else { 0 }
}

proof fn a_line_is_a_difference(lines: [Line], at: Int) {
  require 0 <= at < lines.size
  claim lines[at].minutes == minutes_of(lines[..at + 1]) - minutes_of(lines[..at])
}

// A new shift changes where a claim stops, and not what the earlier shifts can give.
proof fn taken_with_more(
  offer: Offer,
  today: Date,
  spare: [Spare],
  claimed: Claimed,
  work: Spare,
  n: Int,
) {
  require 0 <= n <= spare.size

  spec first = usable(offer, today, spare[..n], claimed)
  spec have = usable(offer, today, spare, claimed)
  claim first <= have and first == usable(offer, today, spare.first_items(n), claimed)
  claim taken_from(offer, today, spare, claimed, n) == min(first, in_whole_blocks(offer, have))
  claim taken_from(offer, today, spare + [work], claimed, n)
    == min(first, in_whole_blocks(offer, usable(offer, today, spare + [work], claimed)))

  usable_of_a_prefix(offer, today, spare, claimed, n)
}

spec fn is_taken_from(
  offer: Offer,
  today: Date,
  spare: [Spare],
  claimed: Claimed,
  lines: [Line],
) -> Bool {
  lines.size == spare.size and every n in 0..=spare.size {
    minutes_of(lines[..n]) == taken_from(offer, today, spare, claimed, n)
  }
}

spec fn reaches_a_grant(
  offer: Offer,
  today: Date,
  spare: [Spare],
  claimed: Claimed,
  work: Spare,
) -> Bool {
  usable(offer, today, spare + [work], claimed)
    >= in_whole_blocks(offer, usable(offer, today, spare, claimed)) + offer.block_minutes
}

proof fn a_grant_uses_the_leftovers(
  offer: Offer,
  today: Date,
  spare: [Spare],
  claimed: Claimed,
  block: Spare,
  without: [Line],
  with_more: [Line],
  at: Int,
) {
  require block.day == today and today <= block.deadline and block.minutes == offer.block_minutes
  require is_taken_from(offer, today, spare, claimed, without)
    and is_taken_from(offer, today, spare + [block], claimed, with_more)
  require 0 <= at < spare.size
  claim with_more[at].minutes >= without[at].minutes
  claim (with_more[at].minutes > without[at].minutes)
    == (reaches_a_grant(offer, today, spare, claimed, block)
      and is_left_over(offer, today, spare, claimed, at))

  work_adds_what_fits(offer, today, spare, claimed, block, block)
  taken_with_more(offer, today, spare, claimed, block, at)
  taken_with_more(offer, today, spare, claimed, block, at + 1)
}

proof fn a_block_more(
  offer: Offer,
  today: Date,
  spare: [Spare],
  claimed: Claimed,
  block: Spare,
  without: [Line],
  with_more: [Line],
) {
  require block.day == today and today <= block.deadline and block.minutes == offer.block_minutes
  require is_taken_from(offer, today, spare, claimed, without)
    and is_taken_from(offer, today, spare + [block], claimed, with_more)

  spec needed = with_more[spare.size].minutes
  claim (0 < needed < offer.block_minutes)
    == any at in 0..spare.size { with_more[at].minutes > without[at].minutes }
  claim every at in 0..spare.size {
    (with_more[at].minutes > without[at].minutes)
      == (needed > 0 and is_left_over(offer, today, spare, claimed, at))
  }

  claim every at in 0..spare.size {
    if is_left_over(offer, today, spare, claimed, at) { today <= spare[at].deadline }
  }

  claim every work: Spare {
    if is_short_shift_today(offer, today, work) {
      earns_a_grant(offer, today, spare, claimed, work) == (0 < needed <= work.minutes)
    }
  } by {
    work_adds_what_fits(offer, today, spare, claimed, block, work)
  }

  have = usable(offer, today, spare, claimed)
  is_in_reach = reaches_a_grant(offer, today, spare, claimed, block)
  work_adds_what_fits(offer, today, spare, claimed, block, block)
  taken_with_more(offer, today, spare, claimed, block, spare.size)
  a_line_is_a_difference(with_more, spare.size)
  prove spare[..spare.size] == spare
    and (spare + [block]).first_items(spare.size + 1) == spare + [block]
  prove minutes_of(without[..spare.size]) == in_whole_blocks(offer, have)
  prove minutes_of(with_more[..spare.size])
    == if is_in_reach { have } else { in_whole_blocks(offer, have) }
  prove needed
    == if is_in_reach { in_whole_blocks(offer, have) + offer.block_minutes - have } else { 0 }
  prove every at in 0..spare.size {
    with_more[at].minutes >= without[at].minutes
      and (with_more[at].minutes > without[at].minutes)
        == (is_in_reach and is_left_over(offer, today, spare, claimed, at))
  } by {
    a_grant_uses_the_leftovers(offer, today, spare, claimed, block, without, with_more, at)
  }
}

proof fn usable_of_a_prefix(offer: Offer, today: Date, spare: [Spare], claimed: Claimed, n: Int) {
  require 0 <= n <= spare.size
  decreases spare.size - n
  claim usable(offer, today, spare[..n], claimed) <= usable(offer, today, spare, claimed)

  if n < spare.size {
    usable_only_grows(offer, today, spare[..n + 1], claimed)
    usable_of_a_prefix(offer, today, spare, claimed, n + 1)
  }
}
