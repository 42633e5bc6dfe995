// Lemmas for blocks.stet.
part of blocks

proof fn minutes_for_is_exact(offer: Offer, minutes: Int, cents: Int) {
  require minutes >= 0 and cents >= 0
  claim (minutes <= minutes_for(offer, cents)) == (worth(offer, minutes) <= cents)
}

proof fn blocks_within(offer: Offer, minutes: Int, cents: Int) {
  require minutes >= 0 and cents >= 0
  claim min(minutes, minutes_under(offer, cents)) / offer.block_minutes
    == min(minutes / offer.block_minutes, cents / offer.per_block.units)

  grants = cents / offer.per_block.units
  minutes_for_is_exact(offer, grants * offer.block_minutes, cents)
  minutes_for_is_exact(offer, (grants + 1) * offer.block_minutes, cents)
  prove worth(offer, grants * offer.block_minutes) == grants * offer.per_block.units
  prove worth(offer, (grants + 1) * offer.block_minutes) == (grants + 1) * offer.per_block.units
  prove minutes_for(offer, cents) / offer.block_minutes == grants
}

proof fn more_is_worth_more(offer: Offer, fewer: Int, more: Int) {
  require 0 <= fewer <= more
  claim worth(offer, fewer) <= worth(offer, more)
}

proof fn nothing_is_asked_of_other_years(
  offer: Offer,
  today: Date,
  spare: [Spare],
  claimed: Claimed,
  year: Year,
) {
  require every shift in spare { shift.day.year != year }
  claim asked(offer, today, spare, claimed, year) == 0
}

// Taking all that fits stays ahead of any other choice. After each shift it has as many minutes,
// and it had as many cents when that shift's year began, so that year's cap takes it as far.
proof fn no_allowed_claim_has_more(
  offer: Offer,
  today: Date,
  spare: [Spare],
  claimed: Claimed,
  other: [Line],
  n: Int,
) {
  require 0 <= n <= spare.size
    and is_in_year_order(spare)
    and is_allowed(offer, today, spare, claimed, other)
  claim minutes_of(other[..n]) <= usable(offer, today, spare[..n], claimed)
  claim if n > 0 {
    worth(offer, minutes_of(other[..n])) - cents_in(other[..n], spare[n - 1].day.year)
      <= worth(offer, usable(offer, today, spare[..n], claimed))
        - asked(offer, today, spare[..n], claimed, spare[n - 1].day.year)
  }

  if n > 0 {
    no_allowed_claim_has_more(offer, today, spare, claimed, other, n - 1)
    (earlier, year) = (spare[..n - 1], spare[n - 1].day.year)
    (ours, theirs) = (usable(offer, today, earlier, claimed), minutes_of(other[..n - 1]))
    began = worth(offer, ours) - asked(offer, today, earlier, claimed, year)
    if n == 1 or spare[n - 2].day.year != year {
      nothing_is_asked_of_other_years(offer, today, earlier, claimed, year)
      prove cents_in(other[..n - 1], year) == 0
      more_is_worth_more(offer, theirs, ours)
    }

    prove worth(offer, theirs) - cents_in(other[..n - 1], year) <= began
    prove every i in 0..other.size { other[i].amount >= 0 } by {
      more_is_worth_more(offer, minutes_of(other[..i]), minutes_of(other[..i]) + other[i].minutes)
    }

    prove cents_in(other[..n], year) <= cents_in(other, year)
    prove worth(offer, minutes_of(other[..n])) <= began + room(offer, claimed, year)
    minutes_for_is_exact(offer, minutes_of(other[..n]), began + room(offer, claimed, year))
  }
}

proof fn exact_worth_covers_the_price(offer: Offer, before: Int, minutes: Int, cents: Int) {
  require before >= 0 and minutes >= 0
  require minutes * offer.per_block.units <= cents * offer.block_minutes
  claim worth(offer, before + minutes) <= worth(offer, before) + cents
  claim cents > 0 or minutes == 0
}

proof fn no_exact_claim_has_more(
  offer: Offer,
  today: Date,
  spare: [Spare],
  claimed: Claimed,
  other: [Line],
  n: Int,
) {
  require 0 <= n <= spare.size
    and is_in_year_order(spare)
    and is_worth_claiming(offer, today, spare, claimed, other)
  claim minutes_of(other[..n]) <= usable(offer, today, spare[..n], claimed)
  claim if n > 0 {
    worth(offer, minutes_of(other[..n]) - minutes_in(other[..n], spare[n - 1].day.year))
      <= worth(offer, usable(offer, today, spare[..n], claimed))
        - asked(offer, today, spare[..n], claimed, spare[n - 1].day.year)
  }

  if n > 0 {
    no_exact_claim_has_more(offer, today, spare, claimed, other, n - 1)
    (earlier, year) = (spare[..n - 1], spare[n - 1].day.year)
    (ours, theirs) = (usable(offer, today, earlier, claimed), minutes_of(other[..n - 1]))
    began = worth(offer, ours) - asked(offer, today, earlier, claimed, year)
    if n == 1 or spare[n - 2].day.year != year {
      nothing_is_asked_of_other_years(offer, today, earlier, claimed, year)
      prove minutes_in(other[..n - 1], year) == 0
      more_is_worth_more(offer, theirs, ours)
    }

    this_year = minutes_in(other[..n], year)
    prove worth(offer, minutes_of(other[..n]) - this_year) <= began
    prove other[n - 1].minutes <= this_year <= minutes_in(other, year)
    prove this_year <= minutes_of(other[..n])
    prove this_year * offer.per_block.units <= minutes_in(other, year) * offer.per_block.units
    exact_worth_covers_the_price(
      offer,
      minutes_of(other[..n]) - this_year,
      this_year,
      room(offer, claimed, year),
    )
    minutes_for_is_exact(offer, minutes_of(other[..n]), began + room(offer, claimed, year))
  }
}
