// A host can move a shift to another day after it has been claimed. A live claim follows it at
// once, or refuses the correction. Any other only does so if it becomes live again, so until then
// its line keeps the old day in moved_from.
//
// The database checks a live claim's employer, cap and minutes. The rest is decided here.
import error
import sql { Row }
import time { Date }
import server/db { Tx }
import server/row_ids { Id }
import ./access { Claims, Employers, Shifts, User }
import ./claims
import ./terms { DatedTerms, Terms }

// A claim, and the old and new days of one of its shifts.
pub data Move is Row { employer_id: Id<Employers>, made_on: Date, moved_from: Date, day: Date }

spec fn Move.is_in_time(self, own: Terms, day: Date) -> Bool {
  @made_on.day_number() <= terms.last_day_to_claim(own, day)
}

// Says whether a live claim can follow its shift, given the terms of the old day and of the new.
// Whether it has been sent or paid doesn't count, or the answer would tell a host that.
fn Move.is_allowed(self, before: Terms, after: Terms) -> Bool {
  spec is_same_grant =
    before.block_minutes == after.block_minutes and before.per_block == after.per_block
  spec is_no_earlier = @day.year == @moved_from.year and @day >= @moved_from
  claim result == (is_same_grant and (@is_in_time(after, @day) or is_no_earlier))

  // No hour comes to have been claimed after its deadline. That's by the terms that now stand, or
  // else by whichever ones its year had when it was claimed.
  claim if result and not @is_in_time(after, @day) {
    @day.year == @moved_from.year and every then: Terms {
      if @is_in_time(then, @moved_from) { @is_in_time(then, @day) }
    }
  }

  if (before.block_minutes, before.per_block) != (after.block_minutes, after.per_block) {
    return false
  }

  // The deadline may have been shortened since the claim was made, and a later day is no worse.
  after.is_open(@day, @made_on) or (@day.year == @moved_from.year and @day >= @moved_from)
}

// Call this after changing a shift's day.
pub fn record(user: User, edit tx: Tx, id: Id<Shifts>, old_day: Date) {
  rows = access.claims_on_shift(user, id)
  tx.execute("""
    update {access.lines_of(rows)} set moved_from = {old_day}
    where shift_id = {id} and moved_from is null
    """)
  follow(edit tx, rows.where("is_live"))
}

data TermsRow is Row { employer_id: Id<Employers>, dated: DatedTerms }

// Brings live claims up to date with their shifts' days and with the terms, or fails if one can't
// be. Call this after making a claim live or unpaid again.
pub fn follow(edit tx: Tx, rows: access.Table<Claims>) {
  moves = tx.all<Move>("select * from {access.moves_under(rows)} move")
  if not moves.is_empty() {
    check_allowed(edit tx, moves)
    tx.execute("update {access.lines_of(rows)} set moved_from = null where moved_from is not null")
  }

  claims.follow_terms(edit tx, rows)
}

pub fn refusal() -> error.Error {
  error.conflict("A live claim can't have the shift as it's corrected.", code: "claimed")
}

fn check_allowed(edit tx: Tx, moves: [Move]) {
  employer_ids = Set.of(moves.map(each => each.employer_id))
  terms_of = tx.all<TermsRow>(
    "select * from {access.terms()} where employer_id = any({employer_ids})"
  ).group_by(each => each.employer_id)

  for move in moves {
    own = (terms_of.get(move.employer_id) else []).map(each => each.dated)
    is_allowed = terms.in_year(own, move.moved_from.year) is some(before)
      and terms.in_year(own, move.day.year) is some(after)
      and move.is_allowed(before, after)
    if not is_allowed { fail refusal() }
  }
}
