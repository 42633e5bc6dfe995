// Which hours are spare, and which of them make blocks together.
part of history

// A volunteer's hours can make a block together if they have the same employer, block and grant.
pub data Kind { employer_id: Id<Employers>, block_minutes: BlockMinutes, per_block: PositiveAmount }

spec fn History.terms_in(self, employer_id: Id<Employers>, year: Year) -> Terms? {
  terms.in_year(try @terms.get(employer_id), year)
}

// The terms on which the kind's employer gives for a year's hours, if they have its block and
// grant.
spec fn History.terms_for(self, kind: Kind, year: Year) -> Terms? {
  own = try @terms_in(kind.employer_id, year)
  if own.block_minutes == kind.block_minutes and own.per_block == kind.per_block {
    own
  } else {
    none
  }
}

spec fn History.is_of_kind(self, kind: Kind, day: Date) -> Bool {
  @employer_on(day) == kind.employer_id and @terms_for(kind, day.year) is not none
}

// Whether the shift has minutes of this kind that could be claimed today, caps aside.
spec fn History.is_spare(self, kind: Kind, shift: Shift) -> Bool {
  shift.status == :approved
    and not shift.is_set_aside
    and minutes_held(@lines, shift.id) < shift.minutes
    and @employer_on(shift.day) == kind.employer_id
    and @terms_for(kind, shift.day.year) is some(own)
    and @today.day_number() <= terms.last_day_to_claim(own, shift.day)
}

// Whether these are all of the shift's unclaimed minutes, with the deadline of its own year's
// terms.
spec fn History.is_rest_of(self, kind: Kind, spare: Spare, shift: Shift) -> Bool {
  spare.shift_id == shift.id
    and spare.day == shift.day
    and spare.minutes == shift.minutes - minutes_held(@lines, shift.id)
    and @terms_for(kind, shift.day.year) is some(own)
    and spare.deadline.day_number() == terms.last_day_to_claim(own, shift.day)
}

// The kind of the hours that are worked on some day, and the terms of that day's year.
data Cover { kind: Kind, terms: Terms }

fn History.cover_on(self, day: Date) -> Cover? {
  claim every kind: Kind {
    @is_of_kind(kind, day) == (result is some(cover) and cover.kind == kind)
  }

  claim if result is some(cover) { @terms_for(cover.kind, day.year) == cover.terms }

  employer_id = try @employer_on(day)
  own = try terms.in_year(try @terms.get(employer_id), day.year)
  Cover {
    kind: Kind { employer_id, block_minutes: own.block_minutes, per_block: own.per_block },
    terms: own,
  }
}

data OpenShift { kind: Kind, cap: Amount, spare: Spare }

spec fn History.is_open_part(self, part: OpenShift?, shift: Shift) -> Bool {
  (every kind: Kind {
    @is_spare(kind, shift) == (part is some(found) and found.kind == kind)
  })
    and (if part is some(found) {
      @is_rest_of(found.kind, found.spare, shift)
        and @terms_for(found.kind, shift.day.year)?.yearly_cap == found.cap
    } else {
      true
    })
}

fn History.open_part(self, shift: Shift, claimed_minutes: Int) -> OpenShift? {
  claim if claimed_minutes == minutes_held(@lines, shift.id) { @is_open_part(result, shift) }

  if shift.status != :approved or shift.is_set_aside or claimed_minutes >= shift.minutes {
    return none
  }

  cover = try @cover_on(shift.day)
  if not cover.terms.is_open(shift.day, @today) { return none }
  spare = Spare {
    shift_id: shift.id,
    day: shift.day,
    deadline: cover.terms.deadline(shift.day),
    minutes: shift.minutes - claimed_minutes,
  }

  OpenShift { kind: cover.kind, cap: cover.terms.yearly_cap, spare }
}

// All of a volunteer's spare hours of one kind.
pub type Pool {
  pub readonly kind: Kind,
  pub readonly spare: List<Spare>,  // Oldest first, and only hours whose deadline hasn't passed.
  today: Date,
  offer: Offer,
  claimed: Claimed,
  is_current: Bool,  // A shift today would join it.
}
  claim @offer.block_minutes == @kind.block_minutes and @offer.per_block == @kind.per_block
  claim not @spare.is_empty() and blocks.is_in_year_order(@spare)

// The pool has every spare shift of its kind, once each and oldest first, and nothing else.
spec fn History.has_hours_of(self, pool: Pool) -> Bool {
  own = @shifts.filter(shift => @is_spare(pool.kind, shift))
  pool.spare.size == own.size
    and every i in 0..own.size { @is_rest_of(pool.kind, pool.spare[i], own[i]) }
}

// Each year's cap is that of its own terms, and is used up by all live claims on that employer.
spec fn History.has_caps_of(self, pool: Pool) -> Bool {
  (every year: Year {
    if pool.offer.caps.get(year) is some(cap) {
      @terms_for(pool.kind, year)?.yearly_cap == cap
    } else {
      true
    }
  })
    and (every shift in pool.spare { pool.offer.caps.has(shift.day.year) })
    and (not pool.is_current or pool.offer.caps.has(@today.year))
    and (every year: Year {
      (pool.claimed.get(year) else 0).units == cents_held(@lines, pool.kind.employer_id, year)
    })
}

spec fn History.has_pool(self, pool: Pool) -> Bool {
  @has_hours_of(pool)
    and @has_caps_of(pool)
    and pool.today == @today
    and pool.is_current == @is_of_kind(pool.kind, @today)
}

// Returns a pool for each kind of spare hours, with that of the oldest hours first.
pub fn History.pools(self) -> List<Pool> {
  claim every pool in result { @has_pool(pool) }

  // No spare hour is left out, and hours of one kind are never kept apart.
  claim every kind: Kind {
    every shift in @shifts {
      if @is_spare(kind, shift) { result.any(pool => pool.kind == kind) }
    }
  }

  claim every j in 0..result.size {
    every i in 0..j { result[i].kind != result[j].kind }
  }

  claimed_minutes = @claimed_minutes()
  var open = List<OpenShift?>(), kinds = List<Kind>()
  for at, shift in @shifts {
    invariant open.size == at and every i in 0..at { @is_open_part(open[i], @shifts[i]) }
    invariant every i in 0..at {
      if open[i] is some(found) { kinds.has(found.kind) }
    }

    invariant every kind in kinds {
      any i in 0..at { @is_spare(kind, @shifts[i]) }
    }

    invariant every j in 0..kinds.size {
      every i in 0..j { kinds[i] != kinds[j] }
    }

    part = @open_part(shift, claimed_minutes.get(shift.id) else 0)
    if part is some(found) { kinds.push_unique(found.kind) }
    open.push(part)
  }

  kinds.map(kind => @pool_of(kind, open))
}

fn History.pool_of(self, kind: Kind, open: [OpenShift?]) -> Pool {
  proved require open.size == @shifts.size
    and every i in 0..open.size { @is_open_part(open[i], @shifts[i]) }
  proved require @shifts.any(shift => @is_spare(kind, shift))
  claim result.kind == kind and @has_pool(result)

  var spare = List<Spare>(), caps = Map<Year, Amount>()
  for at, part in open {
    spec own = @shifts[..at].filter(shift => @is_spare(kind, shift))

    invariant spare.size == own.size
      and every i in 0..own.size { @is_rest_of(kind, spare[i], own[i]) }
    invariant every year: Year {
      if caps.get(year) is some(cap) { @terms_for(kind, year)?.yearly_cap == cap }
    }

    invariant every shift in spare { caps.has(shift.day.year) }
    invariant blocks.is_in_year_order(spare)
    invariant every shift in spare {
      every i in at..open.size { shift.day.year <= @shifts[i].day.year }
    }

    if part is some(found) and found.kind == kind {
      spare.push(found.spare)
      caps[found.spare.day.year] = found.cap
    }
  }

  var is_current = false
  if @cover_on(@today) is some(cover) and cover.kind == kind {
    is_current = true
    caps[@today.year] = cover.terms.yearly_cap
  }

  Pool {
    kind,
    spare,
    today: @today,
    offer: Offer { block_minutes: kind.block_minutes, per_block: kind.per_block, caps },
    claimed: @claimed_from(kind.employer_id),
    is_current,
  }
}
