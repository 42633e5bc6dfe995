// What the pools earn today.
part of history

pub type NewClaim {
  pub readonly kind: Kind,
  pub readonly made_on: Date,
  pub readonly file_by: Date,
  pub readonly minutes: Int,
  pub readonly amount: Money,
  pub readonly lines: List<Line>,
}
  // It's whole blocks, and asks one grant for each.
  claim @minutes == blocks.minutes_of(@lines) and @amount.units == blocks.cents_of(@lines)
  claim @minutes > 0 and @minutes % @kind.block_minutes == 0
  claim @amount.units == @minutes / @kind.block_minutes * @kind.per_block.units

  // It's to be filed by the earliest deadline of its hours, which hasn't passed.
  claim @made_on <= @file_by and @lines.all(line => @file_by <= line.deadline)
  claim @lines.any(line => @file_by == line.deadline)

// Returns the claim that the pool can support today, or none if it has no full block.
pub fn Pool.new_claim(self) -> NewClaim? {
  claim if result is some(new) {
    new.kind == @kind
      and new.made_on == @today
      and (every line in new.lines {
        line.minutes > 0 and any shift in @spare { blocks.is_part_of(line, shift) }
      })
      and (every year: Year {
        0 <= blocks.cents_in(new.lines, year) <= blocks.room(@offer, @claimed, year)
      })
  }

  // It's the claim that a next grant is counted from.
  claim (result?.minutes else 0) == blocks.taken_from(@offer, @today, @spare, @claimed, @spare.size)

  // No other choice of its minutes would earn a grant more, as they're priced or by exact worth.
  claim every other: List<Line> {
    if blocks.is_allowed(@offer, @today, @spare, @claimed, other)
        or blocks.is_worth_claiming(@offer, @today, @spare, @claimed, other) {
      blocks.minutes_of(other) < (result?.minutes else 0) + @kind.block_minutes
    }
  }

  all = blocks.whole_blocks(@offer, @today, @spare, @claimed)
  lines = all.filter(line => line.minutes > 0)
  prove every line in all { line.amount >= 0 and (line.minutes > 0 or line.amount == 0) }
  prove blocks.minutes_of(lines) == blocks.minutes_of(all)
    and blocks.cents_of(lines) == blocks.cents_of(all)
  prove every year: Year { blocks.cents_in(lines, year) == blocks.cents_in(all, year) }
  NewClaim {
    kind: @kind,
    made_on: @today,
    file_by: try lines.map(line => line.deadline).min(),
    minutes: lines.sum(line => line.minutes),
    amount: lines.sum(line => line.amount),
    lines,
  }
}

// Whether the line is within a shift's spare minutes, and has the deadline of its own year's terms.
spec fn History.supports(self, kind: Kind, line: Line) -> Bool {
  any shift in @shifts {
    @is_spare(kind, shift)
      and line.shift_id == shift.id
      and line.day == shift.day
      and 0 < line.minutes <= shift.minutes - minutes_held(@lines, shift.id)
      and @terms_for(kind, shift.day.year) is some(own)
      and line.deadline.day_number() == terms.last_day_to_claim(own, shift.day)
  }
}

spec fn cents_asked(all: [NewClaim], employer_id: Id<Employers>, year: Year) -> Int {
  all.sum(new => if new.kind.employer_id == employer_id {
    blocks.cents_in(new.lines, year)
  } else {
    0
  })
}

spec fn History.is_within_cap(
  self,
  all: [NewClaim],
  employer_id: Id<Employers>,
  year: Year,
) -> Bool {
  cents_asked(all, employer_id, year) == 0
    or (@terms_in(employer_id, year) is some(own)
      and cents_held(@lines, employer_id, year) + cents_asked(all, employer_id, year)
        <= own.yearly_cap.units)
}

// Returns every claim that can be made today.
pub fn History.new_claims(self) -> List<NewClaim> {
  // Each hour is approved and unclaimed, goes to that day's employer, and is open by its own terms.
  claim every new in result {
    new.made_on == @today and every line in new.lines { @supports(new.kind, line) }
  }

  // All together, they take no year over the cap of that year's terms.
  claim every employer_id: Id<Employers> {
    every year: Year { @is_within_cap(result, employer_id, year) }
  }

  // No pool's claim is dropped.
  claim every pool in @pools() {
    if pool.new_claim() returns some(new) { result.has(new) }
  }

  pools = @pools()
  var claims = List<NewClaim>()
  for at, pool in pools {
    invariant every new in claims {
      new.made_on == @today and every line in new.lines { @supports(new.kind, line) }
    }

    invariant every employer_id: Id<Employers> {
      every year: Year { @is_within_cap(claims, employer_id, year) }
    }

    // A year has one set of terms, so no two pools draw on the same cap.
    invariant every i in at..pools.size {
      every year: Year {
        if @terms_for(pools[i].kind, year) is not none {
          cents_asked(claims, pools[i].kind.employer_id, year) == 0
        }
      }
    }

    invariant every i in 0..at {
      if pools[i].new_claim() returns some(new) { claims.has(new) }
    }

    new = pool.new_claim() else continue
    prove every line in new.lines { @supports(new.kind, line) }
    prove every year: Year {
      blocks.cents_in(new.lines, year) == 0
        or (@terms_for(pool.kind, year) is some(own)
          and cents_held(@lines, pool.kind.employer_id, year) + blocks.cents_in(new.lines, year)
            <= own.yearly_cap.units)
    }

    claims.push(new)
  }

  claims
}
