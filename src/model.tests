// Compares the server with a plain model, which follows each hour by itself. An hour is worth 10
// under any terms, so a cap never splits one. At first a block is three hours, and a cap seven.
import csv
import json
import keys { KeyChecks }
import time { Date, Year }
import server/scenarios { Reply, kill, start, wait }
import ./match_bodies { match_body, pays, refuses }
import ./money { Amount, Money }
import ./scenes { Person, Site, coordinator }
import ./terms { DeadlineDays, DeadlineFrom, Terms }

with scenarios
with Keys, KeyChecks = scenes.test_keys()

const first_terms = Terms {
  ..scenes.usual_terms,
  block_minutes: 180,
  per_block: 30,
  yearly_cap: 70,
}

// Ann moves from employer 1 to employer 2 on February 1. Bo stays with employer 1.
type Who = ann | bo
type Where = pantry | shelter

table When       | text: Str {
  long_ago       | "2025-12-31"
  early_december | "2026-12-01"
  late_december  | "2026-12-31"
  january        | "2027-01-31"
  february       | "2027-02-01"
}

// New terms are employer 1's, and are like those in force for their year but for one change.
type TermsYear = Year where 2025 <= it <= 2028
type Change = nothing | cap(Cap) | deadline(Deadline) | block(BlockHours)
type BlockHours = Int where 2 <= it <= 4

table Cap | amount: Amount {
  ended   | 0
  low     | 20
  high    | 200
}

table Deadline | days: DeadlineDays | from: DeadlineFrom {
  short        | 28                 | :shift
  long         | 500                | :shift
  spring       | 70                 | :year_end
}

type Length = Int where 1 <= it <= 8
type Pick = Int where 0 <= it <= 2
type Answer = pay | refuse | withdraw

// What a new match says of each claim that it could name, in turn.
type Verdict = omit | pay | refuse
type Verdicts = [Verdict; 3]

type EmployerId = Int where 1 <= it <= 2

table Ago | days: Int {
  today   | 0
  a_day   | 1
  a_month | 30
}

type ShiftPick = Int where 0 <= it <= 7
type ClockHour = Int where 0 <= it <= 23
data Correction { pick: ShiftPick, day: When?, start: ClockHour? = none, length: Length? = none }

type Action =
  | work(Who, Where, When, Length)
  | correct(Correction)
  | set_aside(ShiftPick)
  | bring_back(ShiftPick)
  | gather
  | answer(Pick, Answer)
  | wait_a_month
  | enter_terms(TermsYear, Change)
  | remove_terms(TermsYear)
  | undo_payment(Pick)
  | undo_refusal(Pick)
  | replace_match(Pick, Verdicts)
  | send_ready(EmployerId, Ago)
  | send_one(Pick, Ago)
  | delete_submission(Pick)
  | withdraw_missed

type Actions = List<Action> where it.size <= 20

data Hour {
  who: Who,
  host: Where,
  day: Date,
  clock: Int = 0,
  shift_id: Int = 0,
  claim_at: Int? = none,
  is_set_aside: Bool = false,
}

data ModelClaim {
  who: Who,
  employer_id: Int,
  hours: Int,
  filed: List<Hour>,  // Its hours as they were when it was made.
  made_on: Date,
  file_by: Date,
  status: Text,
  payment_id: Int? = none,  // The one whose match has it.
}

data ModelSubmission { id: Int, sent_on: Date, claims_at: List<Int> }

data Model {
  hours: List<Hour> = [],  // Oldest first.
  claims: List<ModelClaim> = [],
  submissions: List<ModelSubmission> = [],
  new_terms: Map<Int, Terms> = Map(),
  payments: Int = 0,
  references: Int = 0,
  today: Date = Date { year: 2027, month: 3, day: 1 },
}

fn When.date(self) -> Date { scenes.date(@text) }
fn days_after(day: Date, days: Int) -> Date { Date.from_day_number(day.day_number() + days) }

fn Hour.employer_id(self) -> Int {
  if @who == :ann and @day >= When.february.date() { 2 } else { 1 }
}

fn Model.terms_in(self, year: Year) -> Terms {
  for from_year in reverse 2025..=year {
    if @new_terms.get(from_year) is some(found) { return found }
  }

  first_terms
}

fn Model.terms_of(self, hour: Hour) -> Terms {
  if hour.employer_id() == 1 { @terms_in(hour.day.year) } else { first_terms }
}

fn Model.deadline(self, hour: Hour) -> Date {
  own = @terms_of(hour)
  year_end = Date { year: hour.day.year, month: 12, day: 31 }
  days_after(if own.deadline_from == :shift { hour.day } else { year_end }, own.deadline_days)
}

fn Model.earliest_deadline(self, hours: [Int]) -> Date {
  hours.map(at => @deadline(@hours[at])).min() else panic("there are hours")
}

// Hours of one kind make blocks together.
data Kind { who: Who, employer_id: Int, block_hours: Int }

fn Model.kind_of(self, hour: Hour) -> Kind {
  block_hours = @terms_of(hour).block_minutes / 60
  Kind { who: hour.who, employer_id: hour.employer_id(), block_hours }
}

// Says whether the cap that covers this hour has room for the live claims, and `more` hours.
fn Model.has_room(self, hour: Hour, more: Int) -> Bool {
  used = @hours.count(other => {
    other.claim_at is not none
      and other.who == hour.who
      and other.employer_id() == hour.employer_id()
      and other.day.year == hour.day.year
  })

  Money.units((used + more) * 1000) <= @terms_of(hour).yearly_cap
}

fn Model.is_spare(self, hour: Hour) -> Bool {
  hour.claim_at is none and not hour.is_set_aside and @today <= @deadline(hour)
}

fn Model.spare_kinds(self) -> List<Kind> {
  kinds = @hours.filter(hour => @is_spare(hour)).map(hour => @kind_of(hour))
  Set.of(kinds).keys().sorted_by(kind => Int(kind.who))
}

fn Model.spare(self, kind: Kind) -> List<Int> {
  List
    .filled_by(@hours.size, at => at)
    .filter(at => @is_spare(@hours[at]) and @kind_of(@hours[at]) == kind)
}

fn Model.claimable(self, kind: Kind) -> List<Int> {
  var chosen = List<Int>()
  for at in @spare(kind) {
    ahead = chosen.count(other => @hours[other].day.year == @hours[at].day.year)
    if @has_room(@hours[at], ahead + 1) { chosen.push(at) }
  }

  chosen.truncate(chosen.size / kind.block_hours * kind.block_hours)
  chosen
}

// Works one hour after another today, until a leftover hour can be claimed.
fn Model.next_grant(self, kind: Kind) -> Text? {
  before = @claimable(kind)
  var busier = copy self
  for worked in 1..kind.block_hours {
    busier.hours.push(Hour { who: kind.who, host: :pantry, day: @today })
    used = busier.claimable(kind).filter(at => at < @hours.size and not before.has(at))
    if not used.is_empty() { return "{worked * 60} {@earliest_deadline(used)}" }
  }

  none
}

fn Model.gather(edit self) {
  for kind in @spare_kinds() {
    chosen = @claimable(kind)
    if chosen.is_empty() { continue }
    for at in chosen { @hours[at].claim_at = @claims.size }
    @claims.push(ModelClaim {
      who: kind.who,
      employer_id: kind.employer_id,
      hours: chosen.size,
      filed: chosen.map(at => copy @hours[at]),
      made_on: @today,
      file_by: @earliest_deadline(chosen),
      status: "unpaid",
    })
  }
}

fn Model.claims_that_are(self, status: Str) -> List<Int> {
  List.filled_by(@claims.size, at => at).filter(at => @claims[at].status == status)
}

// An unpaid claim's date always goes by the terms as they now stand. Any other keeps its last.
fn Model.follow_terms(edit self) {
  for claim_at in @claims_that_are("unpaid") { @claims[claim_at].file_by = @file_by_now(claim_at) }
}

fn Model.file_by_now(self, at: Int) -> Date {
  @claims[at].filed.map(hour => @deadline(hour)).min() else panic("there are hours")
}

fn Model.sent_on(self, at: Int) -> Date? {
  @submissions.first_where(each => each.claims_at.has(at))?.sent_on
}

// No claim here is ever paid in part.
fn Model.stage(self, at: Int) -> Str {
  if @claims[at].status != "unpaid" { return "-" }
  if @sent_on(at) is not none { return "sent" }
  if @claims[at].file_by < @today { "missed" } else { "to_send" }
}

fn Model.is_ready(self, at: Int, day: Date) -> Bool {
  @stage(at) is "to_send" | "missed" and @claims[at].made_on <= day <= @claims[at].file_by
}

fn Model.is_over_a_cap(self, at: Int) -> Bool {
  @hours.any(hour => hour.claim_at == at and not @has_room(hour, 0))
}

// An employer has to have every claim that's over a cap. Returns those that it doesn't.
fn Model.unsent_over_caps(self) -> List<Int> {
  @claims_that_are("unpaid").filter(at => @sent_on(at) is none and @is_over_a_cap(at))
}

// Expects the change to be made, unless it leaves an unsent claim over a cap.
fn expect_unless_over_cap(edit model: Model, take changed: Model, reply: Reply, status: Int = 204) {
  unsent = changed.unsent_over_caps()
  if unsent.is_empty() {
    expect reply.status() == status
    model = changed
  } else {
    expect reply.status() == 409 and reply.text_at("code") == "over_cap"
    expect unsent.any(at => reply.text_at("error").starts_with("Claim {at + 1} "))
  }
}

fn Change.applied_to(self, before: Terms) -> Terms {
  match self {
    :nothing => before
    :cap(cap) => Terms { ..before, yearly_cap: cap.amount }
    :deadline(due) => Terms { ..before, deadline_days: due.days, deadline_from: due.from }
    :block(hours) => Terms {
      ..before,
      block_minutes: hours * 60,
      per_block: Money.units(hours * 1000),
    }
  }
}

fn Model.answer(edit self, at: Int, answer: Answer) {
  @claims[at].status = match answer {
    :pay => "paid"
    :refuse => "refused"
    :withdraw => "withdrawn"
  }

  for edit hour in @hours {
    if hour.claim_at == at and answer != :pay { hour.claim_at = none }
  }
}

// Gives a refused claim its hours back. Returns false if one has moved, gone or been claimed again.
fn Model.revive(edit self, at: Int) -> Bool {
  for filed in copy @claims[at].filed {
    edit hour = @hours.first_where(each => {
      each.shift_id == filed.shift_id and each.day == filed.day and each.claim_at is none
    }) else return false

    hour.claim_at = at
  }

  true
}

// Returns the reply's status.
fn Model.correct(edit self, shift_id: Int, given: Correction) -> Int {
  own = @hours.filter(hour => hour.shift_id == shift_id)
  day = given.day?.date() else own[0].day
  (begins, length) = (given.start else own[0].clock, given.length else own.size)
  is_empty = given.day is none and given.start is none and given.length is none
  if is_empty or begins + length > 24 { return 400 }

  claims_at = own.filter_map(hour => hour.claim_at)
  if claims_at.size > length or (day != own[0].day and not claims_at.is_empty()) { return 409 }

  var changed = copy self
  changed.hours.retain(hour => hour.shift_id != shift_id)
  for at in 0..length {
    new = Hour { ..own[0], day, clock: begins + at, claim_at: claims_at.get(at) }
    if changed.hours.any(hour => (hour.who, hour.day, hour.clock) == (new.who, day, new.clock)) {
      return 409
    }

    changed.hours.push(new)
  }

  @hours = changed.hours.sorted_by(hour => (hour.day, hour.clock))
  200
}

fn Model.hours_at(self, host: Where, status: Str) -> Int {
  @hours.count(
    hour => hour.host == host and hour.claim_at is some(at) and @claims[at].status == status
  )
}

// Every payment is of this much, so that any match can explain it.
const lump = 10_000

// The employer takes a fee of a tenth.
fn Model.advice(self, answers: [(Int, Answer)]) -> Text {
  lines = answers.map(((at, answer)) => if answer == :pay {
    pays(at + 1, Money.units(@claims[at].hours * 1000))
  } else {
    refuses(at + 1)
  })

  hours = answers.sum(((at, answer)) => if answer == :pay { @claims[at].hours } else { 0 })
  match_body(lines, fee: Money.units(hours * 100), unrelated: Money.units((lump - hours * 9) * 100))
}

fn send_answer(edit model: Model, at: Int, answer: Answer) -> Int {
  if answer == :withdraw {
    return coordinator().post("/claims/{at + 1}/withdraw", "").status()
  }

  model.payments += 1
  id = scenes.receive(model.claims[at].employer_id, "{model.payments}", Money.units(lump * 100))
    .int_at("id")
  model.claims[at].payment_id = id
  coordinator().post("/payments/{id}/match", model.advice([(at, answer)])).status()
}

// Replaces the match that has this claim. With no verdicts, it undoes it. Only the result is
// judged.
fn rematch(edit model: Model, member_at: Int, verdicts: Verdicts?) {
  payment_id = model.claims[member_at].payment_id else panic("it has been answered")
  in_match = List
    .filled_by(model.claims.size, at => at)
    .filter(at => model.claims[at].payment_id == payment_id)
  others = model.claims_that_are("unpaid")
    .filter(at => model.claims[at].employer_id == model.claims[member_at].employer_id)

  var changed = copy model, answers = List<(Int, Answer)>()
  for at in in_match {
    (changed.claims[at].status, changed.claims[at].payment_id) = ("unpaid", none)
  }

  for i, at in in_match + others {
    answer: Answer = match verdicts?.get(i) else :omit {
      :omit => continue
      :pay => :pay
      :refuse => :refuse
    }

    changed.answer(at, answer)
    changed.claims[at].payment_id = payment_id
    answers.push((at, answer))
  }

  var revived = List<Int>(), has_hours = true
  for at in in_match {
    was_refused = model.claims[at].status == "refused"
    if was_refused and changed.claims[at].status == "refused" { continue }
    changed.claims[at].file_by = changed.file_by_now(at)
    if not was_refused { continue }
    revived.push(at)
    if not changed.revive(at) { has_hours = false }
  }

  path = "/payments/{payment_id}/match"
  before = coordinator().get(path).body
  reply = if verdicts is none {
    coordinator().delete(path)
  } else {
    coordinator().put(path, model.advice(answers))
  }

  if not has_hours or revived.any(at => changed.is_over_a_cap(at)) {
    expect reply.status() == 409
  } else {
    expect_unless_over_cap(edit model, changed, reply, if verdicts is none { 204 } else { 200 })
  }

  if reply.status() == 409 { expect coordinator().get(path).body == before }
}

// Asks to send the claim at `named`, or else every one that's ready.
fn send_claims(edit model: Model, employer_id: Int, ago: Ago, named: Int?) {
  sent_on = days_after(model.today, -ago.days)
  claims_at = model.claims_that_are("unpaid").filter(at => {
    model.claims[at].employer_id == employer_id
      and model.is_ready(at, sent_on)
      and (named else at) == at
  })

  model.references += 1
  ids: List<Int>? = if named is some(at) { [at + 1] } else { none }
  reply = scenes.submit(employer_id, "{model.references}", "{sent_on}", ids)
  if claims_at.is_empty() {
    expect reply.text_at("code") == if named is none { "nothing_to_send" } else { "not_ready" }
  } else {
    model.submissions.push(ModelSubmission { id: reply.int_at("id"), sent_on, claims_at })
  }
}

// A shift is only set aside if no claim is waiting to take any of it to an employer.
fn mark_shift(edit model: Model, pick: ShiftPick, is_set_aside: Bool) {
  ids = Set.of(model.hours.map(hour => hour.shift_id)).keys()
  if ids.is_empty() { return }
  id = ids[pick % ids.size]
  waiting = model.hours
    .filter(hour => hour.shift_id == id)
    .filter_map(hour => hour.claim_at)
    .filter(at => model.stage(at) is "to_send" | "missed")

  path = "/shifts/{id}/set-aside"
  reply = if is_set_aside { coordinator().put(path, "") } else { coordinator().delete(path) }
  if is_set_aside and not waiting.is_empty() {
    expect reply.status() == 409 and reply.text_at("code") == "claimed"
    expect waiting.any(at => reply.text_at("error").contains("claim {at + 1} "))
    return
  }

  expect reply.status() == 204
  for edit hour in model.hours {
    if hour.shift_id == id { hour.is_set_aside = is_set_aside }
  }
}

fn take_action(edit model: Model, action: Action, people: [Person], sites: [Site]) {
  match action {
    :work(who, host, day, length) => {
      latest = model.hours.last_where(hour => hour.who == who and hour.day == day.date())
      begins = (latest?.clock else -1) + 1
      site = sites[Int(host)]
      logged = scenes.log(people[Int(who)], site, day.text, length * 60, "{begins.zero_pad(2)}:00")
      expect logged.status() == if begins + length <= 24 { 201 } else { 400 }
      if logged.status() != 201 { return }
      shift_id = logged.int_at("id")
      _ = site.client.post("/shifts/{shift_id}/approve", "")
      for clock in begins..begins + length {
        model.hours.push(Hour { who, host, day: day.date(), clock, shift_id })
      }

      model.hours.sort_by(hour => (hour.day, hour.clock))
    }
    :correct(given) => {
      shifts = Map.of(model.hours, hour => (hour.shift_id, hour.host)).entry_list()
      if shifts.is_empty() { return }
      shift = shifts[given.pick % shifts.size]
      body = json.object()
        .put("day", given.day?.text)
        .put("start", given.start.map(clock => "{clock.zero_pad(2)}:00"))
        .put("minutes", given.length.map(hours => hours * 60))
      reply = scenes.correct(sites[Int(shift.value)], shift.key, body.finish())
      expect reply.status() == model.correct(shift.key, given)
    }
    :set_aside(pick) => mark_shift(edit model, pick, true)
    :bring_back(pick) => mark_shift(edit model, pick, false)
    :gather => {
      _ = scenes.gather()
      model.gather()
    }
    :answer(pick, answer) => {
      unpaid = model.claims_that_are("unpaid")
      if unpaid.is_empty() { return }
      at = unpaid[pick % unpaid.size]
      is_allowed = answer != :withdraw or model.sent_on(at) is none
      expect send_answer(edit model, at, answer) == if is_allowed { 200 } else { 409 }
      if is_allowed { model.answer(at, answer) }
    }
    :wait_a_month => {
      kill()
      wait(24h * 30)
      start([])
      model.today = days_after(model.today, 30)
    }
    :enter_terms(year, change) => {
      entered = change.applied_to(model.terms_in(year))
      var changed = model
      changed.new_terms[year] = entered
      expect_unless_over_cap(edit model, changed, scenes.set_terms(1, year, entered))
    }
    :remove_terms(year) => {
      var changed = model
      if changed.new_terms.swap_remove(year) is none { return }
      expect_unless_over_cap(edit model, changed, coordinator().delete("/employers/1/terms/{year}"))
    }
    :undo_payment(pick) => {
      paid = model.claims_that_are("paid")
      if not paid.is_empty() { rematch(edit model, paid[pick % paid.size], none) }
    }
    :undo_refusal(pick) => {
      refused = model.claims_that_are("refused")
      if not refused.is_empty() { rematch(edit model, refused[pick % refused.size], none) }
    }
    :replace_match(pick, verdicts) => {
      answered = model.claims_that_are("refused") + model.claims_that_are("paid")
      if not answered.is_empty() {
        rematch(edit model, answered[pick % answered.size], verdicts)
      }
    }
    :send_ready(employer_id, ago) => send_claims(edit model, employer_id, ago, none)
    :send_one(pick, ago) => {
      if model.claims.is_empty() { return }
      at = model.claims.size - 1 - pick % model.claims.size
      send_claims(edit model, model.claims[at].employer_id, ago, at)
    }
    :delete_submission(pick) => {
      if model.submissions.is_empty() { return }
      at = pick % model.submissions.size
      is_answered =
        model.submissions[at].claims_at.any(each => model.claims[each].status != "unpaid")
      reply = coordinator().delete("/submissions/{model.submissions[at].id}")
      if is_answered {
        expect reply.status() == 409 and reply.text_at("code") == "answered"
        return
      }

      var changed = model
      _ = changed.submissions.remove(at)
      expect_unless_over_cap(edit model, changed, reply)
    }
    :withdraw_missed => {
      missed = model.claims_that_are("unpaid").filter(at => model.stage(at) == "missed")
      reply = coordinator().post("/claims/withdraw-missed", "")
      expect scenes.rows(reply, "items", ["id"]) == missed.map(at => "{at + 1}")
      for at in missed { model.answer(at, :withdraw) }
    }
  }

  model.follow_terms()
}

fn expect_same(model: Model, people: [Person], sites: [Site]) {
  listed = coordinator().get("/claims")
  expect listed.int_at("items.size") == model.claims.size
  for at, made in model.claims {
    expect listed.int_at("items.{at}.volunteer_id") == people[Int(made.who)].id
    expect listed.int_at("items.{at}.employer_id") == made.employer_id
    expect listed.json_at("items.{at}.amount") == "{made.hours * 10}.00"
    expect listed.text_at("items.{at}.file_by") == "{made.file_by}"
    expect listed.text_at("items.{at}.status") == made.status
    shown = listed.json_at("items.{at}")
    expect scenes.field_of(shown, "stage") == model.stage(at)
    expect scenes.field_of(shown, "sent_on") == (model.sent_on(at).map(day => "{day}") else "-")
  }

  fields = ["id", "claim_count", "amount", "paid", "outstanding"]
  expect scenes.rows(coordinator().get("/submissions"), "items", fields)
    == model.submissions.map(sent => {
      own = sent.claims_at.map(at => copy model.claims[at])
      amount = own.sum(each => each.hours) * 10
      paid = own.filter(each => each.status == "paid").sum(each => each.hours) * 10
      owed = own.filter(each => each.status == "unpaid").sum(each => each.hours) * 10
      "{sent.id} {own.size} {amount}.00 {paid}.00 {owed}.00"
    })

  for host in Where.all {
    (awaited, due) = (model.hours_at(host, "unpaid") * 10, model.hours_at(host, "paid") * 9)
    expect scenes.balance_of(sites[Int(host)], ["awaited", "due"]) == "{awaited}.00 {due}.00"
  }
}

fn expect_same_prospects(model: Model) {
  kinds = model.spare_kinds()
  fields = ["volunteer_name", "employer_id", "spare_minutes", "next_deadline", "claimable"]
  expect scenes.rows(coordinator().get("/prospects"), "items", fields) == kinds.map(kind => {
    spare = model.spare(kind)
    deadline = model.earliest_deadline(spare)
    claimable = model.claimable(kind).size * 10
    "{kind.who.name} {kind.employer_id} {spare.size * 60} {deadline} {claimable}.00"
  })

  short = coordinator().get("/prospects/just-short?within_minutes=360")
  expect scenes.rows(short, "items", [
    "volunteer_name", "next_grant.minutes_short", "next_grant.by",
  ]) == kinds.filter_map(kind => model.next_grant(kind).map(next => "{kind.who.name} {next}"))
}

data SheetRow { claim_id: Int, volunteer: Text, day: Date, minutes: Int, amount: Money }
SheetRow is csv.Csv

// Each sheet adds up, and leaving out what was refused, employers have no more of anyone's day than
// they worked.
fn expect_sound_sheets(model: Model) {
  var with_employers = Map<(Text, Date), Int>()
  for sent in model.submissions {
    rows = csv.decode<SheetRow>(coordinator().get("/submissions/{sent.id}/sheet").body, ',')
    expect "{rows.sum(row => row.amount)}"
      == coordinator().get("/submissions/{sent.id}").json_at("amount")
    for row in rows {
      if model.claims[row.claim_id - 1].status == "refused" { continue }
      with_employers.get_or_insert((row.volunteer, row.day), 0) += row.minutes
    }
  }

  for (name, day), minutes in with_employers {
    expect minutes <= 60 * model.hours.count(hour => hour.who.name == name and hour.day == day)
  }
}

// Shows how many of the claim's minutes were on each day, when it was made.
fn ModelClaim.days(self) -> Map<Text, Int> {
  var minutes = Map<Text, Int>()
  for hour in @filed { minutes.get_or_insert("{hour.day}", 0) += 60 }
  minutes
}

// Whatever has happened since, a filing or a sheet has the days that its claims were made with.
fn expect_days_as_filed(model: Model) {
  for at, made in model.claims {
    var minutes = Map<Text, Int>()
    filing = json.parse(coordinator().get("/claims/{at + 1}").body)
    for shift in filing.at("shifts").items() {
      minutes.get_or_insert(shift.at("day").text(), 0) += shift.at("minutes").int()
    }

    expect minutes == made.days()
  }

  for sent in model.submissions {
    rows = csv.decode<SheetRow>(coordinator().get("/submissions/{sent.id}/sheet").body, ',')
    for at in sent.claims_at {
      var minutes = Map<Text, Int>()
      for row in rows {
        if row.claim_id == at + 1 { minutes.get_or_insert("{row.day}", 0) += row.minutes }
      }

      expect minutes == model.claims[at].days()
    }
  }
}

// A volunteer sees all that the coordinator does of their own records, and nothing else.
fn expect_own_views(people: [Person]) {
  for path in ["/claims", "/prospects", "/shifts"] {
    for person in people {
      expect person.client.get(path).json_at("items")
        == coordinator().get("{path}?volunteer_id={person.id}").json_at("items")
    }
  }
}

// Whatever was done, an employer is never about to be asked for more than its cap, and no claim
// comes to life over one.
fn expect_no_new_excess(before: Model, after: Model) {
  for at in 0..after.claims.size {
    was_live = before.claims.get(at) is some(was) and was.status is "unpaid" | "paid"
    if not was_live or after.stage(at) is "to_send" | "missed" {
      expect not after.is_over_a_cap(at)
    }
  }
}

fn compare(actions: [Action]) {
  scenes.with_server(() => {
    for name in ["Acme", "Bolt"] { _ = scenes.add_employer(name, first_terms) }
    people = [scenes.add_volunteer("ann"), scenes.add_employee("bo", 1)]
    _ = scenes.employ(people[0], 1, "2020-01-01", "2027-01-31")
    _ = scenes.employ(people[0], 2, "2027-02-01")
    sites = [scenes.add_site("Pantry"), scenes.add_site("Shelter")]

    var model = Model {}
    for action in actions {
      if action is :gather | :correct(_) { expect_same_prospects(model) }
      before = copy model
      take_action(edit model, action, people, sites)
      expect_no_new_excess(before, model)
      if action is not :work(_, _, _, _) | :wait_a_month { expect_same(model, people, sites) }
    }

    expect_own_views(people)
    expect_sound_sheets(model)
    expect_days_as_filed(model)
    expect scenes.stages() == List.filled_by(model.claims.size, at => copy model.stage(at))
  })
}

// Each round ends by gathering, so that even a short list reaches claims and their answers.
test "the server agrees with a model that follows each hour" (first: Actions, second: Actions) {
  set_time_limit(5m)
  ending: List<Action> = [:gather, :answer(0, :pay), :answer(0, :refuse), :gather]
  compare(first + ending + second + ending)
}

test "the server agrees with the model across a new year, a new employer and a cap" {
  compare([
    :work(:ann, :shelter, :february, 8),
    :work(:ann, :pantry, :early_december, 8),
    :work(:ann, :shelter, :january, 4),
    :work(:bo, :pantry, :early_december, 2),
    :work(:bo, :shelter, :late_december, 2),
    :gather,
    :answer(0, :refuse),
    :answer(1, :withdraw),
    :wait_a_month,
    :work(:bo, :pantry, :february, 8),
    :gather,
    :answer(0, :pay),
    :answer(0, :pay),
    :work(:ann, :pantry, :late_december, 8),
    :gather,
    :answer(1, :refuse),
    :gather,
  ])
}

type Changes = List<(TermsYear, Change)> where it.size <= 6

// Bo has hours in each of three years, so that every change of terms falls among them.
fn compare_under(changes: Changes, lengths: [Length; 5]) {
  var actions: List<Action> = [:enter_terms(2025, :deadline(:long))]
  for (year, change) in changes { actions.push(:enter_terms(year, change)) }
  work = When.all.map(day => Action.work(:bo, :pantry, day, lengths[Int(day)]))
  compare(actions + work + [:gather] + work + [:gather, :answer(0, :refuse), :gather])
}

test "the server agrees with the model however an employer's terms change" (
  changes: Changes,
  lengths: [Length; 5],
) {
  set_time_limit(5m)
  compare_under(changes, lengths)
}

test "the server agrees with the model however the terms change under claims" (
  changes: Changes,
  removed: TermsYear,
  lengths: [Length; 5],
) {
  set_time_limit(5m)
  var actions: List<Action> = [:enter_terms(2025, :deadline(:long))]
  for day in When.all {
    actions += [Action.work(:bo, :pantry, day, lengths[Int(day)]), :gather]
  }

  actions.push(:answer(0, :pay))
  for (year, change) in changes { actions.push(:enter_terms(year, change)) }
  compare(actions + [:remove_terms(removed), :undo_payment(0), :remove_terms(2025)])
}

test "hours make blocks together across a year of other terms" {
  between = each(Change.block(4), :cap(:ended), :deadline(:short), :nothing)
  compare_under([(2027, :cap(:high)), (2026, between), (2028, :block(2))], [2, 1, 1, 1, 2])
}

test "a corrected cap or block leaves the claims that were made as they are" {
  compare([
    :enter_terms(2027, :cap(:high)),
    :work(:bo, :pantry, :late_december, 2),
    :work(:bo, :shelter, :january, 3),
    :gather,
    :enter_terms(2027, :cap(:ended)),
    :enter_terms(2027, :block(2)),
    :gather,
    :answer(0, :withdraw),
    :gather,
  ])
}

// What can happen to claims once they're made.
table Step        | action: Action {
  send_all        | :send_ready(1, :today)
  send_yesterday  | :send_ready(1, :a_day)
  send_last_month | :send_ready(1, :a_month)
  send_newest     | :send_one(0, :today)
  send_older      | :send_one(2, :a_month)
  delete          | :delete_submission(1)
  withdraw_missed | :withdraw_missed
  withdraw        | :answer(1, :withdraw)
  pay             | :answer(2, :pay)
  refuse          | :answer(0, :refuse)
  undo            | :undo_payment(0)
  undo_refusal    | :undo_refusal(0)
  pay_another     | :replace_match(0, [:refuse, :pay, :omit])
  pay_after_all   | :replace_match(0, [:pay, :refuse, :omit])
  set_aside       | :set_aside(1)
  gather          | :gather
  wait            | :wait_a_month
  shorten         | :enter_terms(2026, :deadline(:short))
  lengthen        | :enter_terms(2026, :deadline(:long))
  lower_cap       | :enter_terms(2026, :cap(:low))
  end_program     | :enter_terms(2027, :cap(:ended))
  restore_terms   | :remove_terms(2026)
}

type Steps = List<Step> where it.size <= 16

// It starts with four claims. One is due today, one in a month, and one is on the other employer.
test "the server agrees with the model however claims are sent, missed and answered" (
  steps: Steps,
) {
  set_time_limit(5m)
  claimed: List<Action> = [
    :work(:ann, :pantry, :early_december, 2),
    :work(:ann, :shelter, :january, 4),
    :work(:ann, :pantry, :february, 3),
    :work(:bo, :pantry, :late_december, 3),
    :gather,
    :work(:bo, :shelter, :february, 3),
    :gather,
  ]
  ending: List<Action> = [:withdraw_missed, :gather, :send_ready(1, :today), :send_ready(2, :today)]
  compare(claimed + steps.map(step => step.action) + ending)
}

// Bo has a claim in each year and one that spans both, and they're sent or paid as `held` says.
test "the server agrees with the model whatever follows a cap that's lowered under claims" (
  held: [Bool; 3],
  steps: Steps,
) {
  set_time_limit(5m)
  var actions = List<Action>()
  for at, (december, january) in [(3, 0), (2, 1), (0, 3)] {
    if december > 0 { actions.push(:work(:bo, :pantry, :late_december, december)) }
    if january > 0 { actions.push(:work(:bo, :shelter, :january, january)) }
    actions += [Action.gather, if held[at] { :send_one(0, :today) } else { :answer(2, :pay) }]
  }

  actions += [Step.lower_cap.action, Action.work(:bo, :pantry, :february, 6)]
  compare(actions + steps.map(step => step.action) + [:gather])
}

// What can keep a claim from being unpaid or live again, or move its file_by.
table Obstacle | action: Action {
  gather       | :gather
  send         | :send_ready(1, :today)
  move         | :correct(Correction { pick: 0, day: :early_december })
  cut          | :correct(Correction { pick: 0, day: none, length: 2 })
  lower_cap    | :enter_terms(2026, :cap(:low))
  lengthen     | :enter_terms(2026, :deadline(:long))
}

type Obstacles = List<Obstacle> where it.size <= 3

// One match refuses Bo's first claim and pays his second, which are in one year. Ann's is unpaid.
fn compare_replacing(rounds: [(Obstacles, Verdicts)]) {
  var actions: List<Action> = [
    :work(:bo, :pantry, :late_december, 3),
    :gather,
    :work(:bo, :shelter, :late_december, 3),
    :work(:ann, :pantry, :january, 3),
    :gather,
    :answer(0, :refuse),
    :replace_match(0, [:refuse, :omit, :pay]),
  ]
  for (obstacles, verdicts) in rounds {
    actions += obstacles.map(obstacle => obstacle.action) + [Action.replace_match(0, verdicts)]
  }

  compare(actions + [:gather])
}

test "the server agrees with the model however a match is replaced" (
  rounds: [(Obstacles, Verdicts); 3],
) {
  set_time_limit(5m)
  compare_replacing(rounds)
}

test "the server agrees with the model whatever becomes of a refused and a paid claim" {
  set_time_limit(5m)
  (obstacle, refused, paid) = (each(Obstacle.all), each(Verdict.all), each(Verdict.all))
  round: (Obstacles, Verdicts) = ([obstacle], [refused, paid, :omit])
  compare_replacing([round])
}

// The second shift is split between two claims, and each step befalls one or both.
test "the server agrees with the model whenever a claimed shift is set aside" {
  set_time_limit(5m)
  (first, second) = (
    each(Step.send_newest, :pay, :refuse, :withdraw, :wait),
    each(Step.send_all, :send_newest, :pay, :refuse, :wait),
  )
  claimed: List<Action> = [
    :work(:bo, :pantry, :early_december, 2),
    :work(:bo, :shelter, :late_december, 2),
    :gather,
    :work(:bo, :pantry, :january, 2),
    :gather,
  ]
  set_aside: List<Action> = [:set_aside(0), :set_aside(1), :set_aside(2)]
  ending: List<Action> = [:gather, :bring_back(1), :gather]
  compare(claimed + [first.action] + set_aside + [second.action] + set_aside + ending)
}

type Corrections = List<(Correction, Step)> where it.size <= 8

// It starts with claims that span two years, two hosts and two employers, and with leftovers.
test "the server agrees with the model however shifts are corrected under claims" (
  change: Change,
  corrections: Corrections,
) {
  set_time_limit(5m)
  var actions: List<Action> = [
    :enter_terms(2027, change),
    :work(:ann, :pantry, :early_december, 2),
    :work(:ann, :shelter, :january, 5),
    :work(:ann, :pantry, :february, 3),
    :work(:bo, :pantry, :late_december, 6),
    :work(:bo, :shelter, :february, 4),
    :gather,
  ]
  for (given, step) in corrections { actions += [Action.correct(given), step.action] }
  compare(actions + [:gather])
}

test "the server agrees with the model wherever a claimed shift is moved" {
  (pick, step) = (each(0, 1), each(Step.send_all, :pay, :refuse, :shorten, :lengthen))
  claimed: List<Action> = [
    :work(:bo, :pantry, :late_december, 6),
    :work(:ann, :pantry, :january, 4),
    :work(:bo, :shelter, :february, 3),
    :gather,
    step.action,
  ]
  moves = When.all.map(day => Action.correct(Correction { pick, day, start: 12 }))
  compare(claimed + moves.flat_map(move => [move, Action.undo_refusal(0)]) + [:gather])
}
