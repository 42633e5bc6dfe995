// What's still to be earned, and by when.
part of history

pub fn Pool.next_deadline(self) -> Date {
  claim @spare.all(shift => result <= shift.deadline)
    and @spare.any(shift => result == shift.deadline)

  @spare.map(shift => shift.deadline).min() else panic("no pool is empty")
}

// Whether this shift, of less than a block and worked today, would earn the pool another grant.
spec fn Pool.is_completed_by(self, work: Spare) -> Bool {
  @is_current and blocks.earns_a_grant(@offer, @today, @spare, @claimed, work)
}

spec fn Pool.is_left_over(self, at: Int) -> Bool {
  blocks.is_left_over(@offer, @today, @spare, @claimed, at)
}

// Nobody can add to a pool from a job that they've left, or whose block or grant has been replaced.
pub fn Pool.next_grant(self) -> Shortfall? {
  claim if result is some(next) {
    0 < next.minutes_short < @kind.block_minutes and @today <= next.by
  }

  claim every work: Spare {
    if blocks.is_short_shift_today(@offer, @today, work) {
      @is_completed_by(work) == (result is some(next) and next.minutes_short <= work.minutes)
    }
  }

  claim if result is some(next) {
    (every at in 0..@spare.size {
      if @is_left_over(at) { next.by <= @spare[at].deadline }
    }) and (any at in 0..@spare.size { @is_left_over(at) and next.by == @spare[at].deadline })
  }

  if not @is_current { return none }
  blocks.shortfall(@offer, @today, @spare, @claimed)
}

pub fn Pool.is_just_short(self, within_minutes: Size) -> Bool {
  // A volunteer is just short if that much work today would turn leftovers into a grant.
  claim every work: Spare {
    if blocks.is_short_shift_today(@offer, @today, work)
        and work.minutes == min(within_minutes, @kind.block_minutes - 1) {
      result == @is_completed_by(work)
    }
  }

  @next_grant() is some(next) and next.minutes_short <= within_minutes
}
