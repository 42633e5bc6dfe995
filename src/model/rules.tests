// The model, which follows each hour by itself and shares no rule with the server. An hour is worth
// 10 under any terms, so a cap never splits one. At first a block is three hours, and a cap seven.
import time { Date, Year }
import ../money { Money }
import ../scenes
import ../terms { Terms }
import ./actions { Answer, Correction, When, Where, Who }

pub const first_terms = Terms {
  ..scenes.usual_terms,
  block_minutes: 180,
  per_block: 30,
  yearly_cap: 70,
}

pub data Hour {
  who: Who,
  host: Where,
  day: Date,
  clock: Int = 0,
  shift_id: Int = 0,
  claim_at: Int? = none,
  is_set_aside: Bool = false,
}

pub data ModelClaim {
  who: Who,
  employer_id: Int,
  hours: Int,
  filed: List<Hour>,  // Its hours as they were when it was made.
  made_on: Date,
  file_by: Date,
  status: Text,
  payment_id: Int? = none,  // The one whose match has it.
}

pub data ModelSubmission { id: Int, sent_on: Date, claims_at: List<Int> }

pub data Model {
  hours: List<Hour> = [],  // Oldest first.
  claims: List<ModelClaim> = [],
  submissions: List<ModelSubmission> = [],
  new_terms: Map<Int, Terms> = Map(),
  payments: Int = 0,
  references: Int = 0,
  today: Date = Date { year: 2027, month: 3, day: 1 },
}

pub fn days_after(day: Date, days: Int) -> Date { Date.from_day_number(day.day_number() + days) }

fn Hour.employer_id(self) -> Int {
  if @who == :ann and @day >= When.february.date() { 2 } else { 1 }
}

pub fn Model.terms_in(self, year: Year) -> Terms {
  for from_year in reverse 2025..=year {
    if @new_terms.get(from_year) is some(found) { return found }
  }

  first_terms
}

fn Model.terms_of(self, hour: Hour) -> Terms {
  if hour.employer_id() == 1 { @terms_in(hour.day.year) } else { first_terms }
}

fn Model.deadline(self, hour: Hour) -> Date {
  own = @terms_of(hour)
  year_end = Date { year: hour.day.year, month: 12, day: 31 }
  days_after(if own.deadline_from == :shift { hour.day } else { year_end }, own.deadline_days)
}

pub fn Model.earliest_deadline(self, hours: [Int]) -> Date {
  hours.map(at => @deadline(@hours[at])).min() else panic("there are hours")
}

// Hours of one kind make blocks together.
pub data Kind { who: Who, employer_id: Int, block_hours: Int }

fn Model.kind_of(self, hour: Hour) -> Kind {
  block_hours = @terms_of(hour).block_minutes / 60
  Kind { who: hour.who, employer_id: hour.employer_id(), block_hours }
}

// Says whether the cap that covers this hour has room for the live claims, and `more` hours.
fn Model.has_room(self, hour: Hour, more: Int) -> Bool {
  used = @hours.count(other => {
    other.claim_at is not none
      and other.who == hour.who
      and other.employer_id() == hour.employer_id()
      and other.day.year == hour.day.year
  })

  Money.units((used + more) * 1000) <= @terms_of(hour).yearly_cap
}

fn Model.is_spare(self, hour: Hour) -> Bool {
  hour.claim_at is none and not hour.is_set_aside and @today <= @deadline(hour)
}

pub fn Model.spare_kinds(self) -> List<Kind> {
  kinds = @hours.filter(hour => @is_spare(hour)).map(hour => @kind_of(hour))
  Set.of(kinds).keys().sorted_by(kind => Int(kind.who))
}

pub fn Model.spare(self, kind: Kind) -> List<Int> {
  List
    .filled_by(@hours.size, at => at)
    .filter(at => @is_spare(@hours[at]) and @kind_of(@hours[at]) == kind)
}

pub fn Model.claimable(self, kind: Kind) -> List<Int> {
  var chosen = List<Int>()
  for at in @spare(kind) {
    ahead = chosen.count(other => @hours[other].day.year == @hours[at].day.year)
    if @has_room(@hours[at], ahead + 1) { chosen.push(at) }
  }

  chosen.truncate(chosen.size / kind.block_hours * kind.block_hours)
  chosen
}

// Works one hour after another today, until a leftover hour can be claimed.
pub fn Model.next_grant(self, kind: Kind) -> Text? {
  before = @claimable(kind)
  var busier = copy self
  for worked in 1..kind.block_hours {
    busier.hours.push(Hour { who: kind.who, host: :food_bank, day: @today })
    used = busier.claimable(kind).filter(at => at < @hours.size and not before.has(at))
    if not used.is_empty() { return "{worked * 60} {@earliest_deadline(used)}" }
  }

  none
}

pub fn Model.gather(edit self) {
  for kind in @spare_kinds() {
    chosen = @claimable(kind)
    if chosen.is_empty() { continue }
    for at in chosen { @hours[at].claim_at = @claims.size }
    @claims.push(ModelClaim {
      who: kind.who,
      employer_id: kind.employer_id,
      hours: chosen.size,
      filed: chosen.map(at => copy @hours[at]),
      made_on: @today,
      file_by: @earliest_deadline(chosen),
      status: "unpaid",
    })
  }
}

pub fn Model.claims_that_are(self, status: Str) -> List<Int> {
  List.filled_by(@claims.size, at => at).filter(at => @claims[at].status == status)
}

// An unpaid claim's date always goes by the terms as they now stand. Any other keeps its last.
pub fn Model.follow_terms(edit self) {
  for claim_at in @claims_that_are("unpaid") { @claims[claim_at].file_by = @file_by_now(claim_at) }
}

pub fn Model.file_by_now(self, at: Int) -> Date {
  @claims[at].filed.map(hour => @deadline(hour)).min() else panic("there are hours")
}

pub fn Model.sent_on(self, at: Int) -> Date? {
  @submissions.first_where(each => each.claims_at.has(at))?.sent_on
}

// No claim here is ever paid in part.
pub fn Model.stage(self, at: Int) -> Str {
  if @claims[at].status != "unpaid" { return "-" }
  if @sent_on(at) is not none { return "sent" }
  if @claims[at].file_by < @today { "missed" } else { "to_send" }
}

pub fn Model.is_ready(self, at: Int, day: Date) -> Bool {
  @stage(at) is "to_send" | "missed" and @claims[at].made_on <= day <= @claims[at].file_by
}

pub fn Model.is_over_a_cap(self, at: Int) -> Bool {
  @hours.any(hour => hour.claim_at == at and not @has_room(hour, 0))
}

// An employer has to have every claim that's over a cap. Returns those that it doesn't.
pub fn Model.unsent_over_caps(self) -> List<Int> {
  @claims_that_are("unpaid").filter(at => @sent_on(at) is none and @is_over_a_cap(at))
}

pub fn Model.answer(edit self, at: Int, answer: Answer) {
  @claims[at].status = match answer {
    :pay => "paid"
    :refuse => "refused"
    :withdraw => "withdrawn"
  }

  for edit hour in @hours {
    if hour.claim_at == at and answer != :pay { hour.claim_at = none }
  }
}

// Gives a refused claim its hours back. Returns false if one has moved, gone or been claimed again.
pub fn Model.revive(edit self, at: Int) -> Bool {
  for filed in copy @claims[at].filed {
    edit hour = @hours.first_where(each => {
      each.shift_id == filed.shift_id and each.day == filed.day and each.claim_at is none
    }) else return false

    hour.claim_at = at
  }

  true
}

// Returns the reply's status.
pub fn Model.correct(edit self, shift_id: Int, given: Correction) -> Int {
  own = @hours.filter(hour => hour.shift_id == shift_id)
  day = given.day?.date() else own[0].day
  (begins, length) = (given.start else own[0].clock, given.length else own.size)
  is_empty = given.day is none and given.start is none and given.length is none
  if is_empty or begins + length > 24 { return 400 }

  claims_at = own.filter_map(hour => hour.claim_at)
  if claims_at.size > length or (day != own[0].day and not claims_at.is_empty()) { return 409 }

  var changed = copy self
  changed.hours.retain(hour => hour.shift_id != shift_id)
  for at in 0..length {
    new = Hour { ..own[0], day, clock: begins + at, claim_at: claims_at.get(at) }
    if changed.hours.any(hour => (hour.who, hour.day, hour.clock) == (new.who, day, new.clock)) {
      return 409
    }

    changed.hours.push(new)
  }

  @hours = changed.hours.sorted_by(hour => (hour.day, hour.clock))
  200
}

pub fn Model.hours_at(self, host: Where, status: Str) -> Int {
  @hours.count(
    hour => hour.host == host and hour.claim_at is some(at) and @claims[at].status == status
  )
}

// Shows how many of the claim's minutes were on each day, when it was made.
pub fn ModelClaim.days(self) -> Map<Text, Int> {
  var minutes = Map<Text, Int>()
  for hour in @filed { minutes.get_or_insert("{hour.day}", 0) += 60 }
  minutes
}
