// Takes an action on both the server and the model, and expects the reply that the model foretells.
import json
import server/scenarios { Reply, kill, start, wait }
import ../match_bodies { match_body, pays, refuses }
import ../money { Money }
import ../scenes { Person, Site, coordinator }
import ./actions {
  Action, Ago, Answer, Change, Correction, Length, Pick, ShiftPick, TermsYear, Verdicts, When,
  Where, Who,
}
import ./rules { Hour, Model, ModelSubmission, days_after }

pub fn take_action(edit model: Model, action: Action, people: [Person], sites: [Site]) {
  match action {
    :work(who, host, day, length) => work(edit model, who, host, day, length, people, sites)
    :correct(given) => correct(edit model, given, sites)
    :set_aside(pick) => mark_shift(edit model, pick, true)
    :bring_back(pick) => mark_shift(edit model, pick, false)
    :gather => gather(edit model)
    :answer(pick, answer) => answer_claim(edit model, pick, answer)
    :wait_a_month => wait_a_month(edit model)
    :enter_terms(year, change) => enter_terms(edit model, year, change)
    :remove_terms(year) => remove_terms(edit model, year)
    :undo_payment(pick) => rematch_one(edit model, ["paid"], pick, none)
    :undo_refusal(pick) => rematch_one(edit model, ["refused"], pick, none)
    :replace_match(pick, verdicts) => rematch_one(edit model, ["refused", "paid"], pick, verdicts)
    :send_ready(employer_id, ago) => send_claims(edit model, employer_id, ago, none)
    :send_one(pick, ago) => send_one(edit model, pick, ago)
    :delete_submission(pick) => delete_submission(edit model, pick)
    :withdraw_missed => withdraw_missed(edit model)
  }

  model.follow_terms()
}

// Expects the change to be made, unless it leaves an unsent claim over a cap.
fn expect_unless_over_cap(edit model: Model, take changed: Model, reply: Reply, status: Int = 204) {
  unsent = changed.unsent_over_caps()
  if unsent.is_empty() {
    expect reply.status() == status
    model = changed
  } else {
    expect reply.status() == 409 and reply.text_at("code") == "over_cap"
    expect unsent.any(at => reply.text_at("error").starts_with("Claim {at + 1} "))
  }
}

// ## Shifts

fn work(
  edit model: Model,
  who: Who,
  host: Where,
  day: When,
  length: Length,
  people: [Person],
  sites: [Site],
) {
  latest = model.hours.last_where(hour => hour.who == who and hour.day == day.date())
  begins = (latest?.clock else -1) + 1
  site = sites[Int(host)]
  logged = scenes.log(people[Int(who)], site, day.text, length * 60, "{begins.zero_pad(2)}:00")
  expect logged.status() == if begins + length <= 24 { 201 } else { 400 }
  if logged.status() != 201 { return }

  shift_id = logged.int_at("id")
  _ = site.client.post("/shifts/{shift_id}/approve", "")
  for clock in begins..begins + length {
    model.hours.push(Hour { who, host, day: day.date(), clock, shift_id })
  }

  model.hours.sort_by(hour => (hour.day, hour.clock))
}

fn correct(edit model: Model, given: Correction, sites: [Site]) {
  shifts = Map.of(model.hours, hour => (hour.shift_id, hour.host)).entry_list()
  if shifts.is_empty() { return }
  shift = shifts[given.pick % shifts.size]
  body = json.object()
    .put("day", given.day?.text)
    .put("start", given.start.map(clock => "{clock.zero_pad(2)}:00"))
    .put("minutes", given.length.map(hours => hours * 60))
  reply = scenes.correct(sites[Int(shift.value)], shift.key, body.finish())
  expect reply.status() == model.correct(shift.key, given)
}

// A shift is only set aside if no claim is waiting to take any of it to an employer.
fn mark_shift(edit model: Model, pick: ShiftPick, is_set_aside: Bool) {
  ids = Set.of(model.hours.map(hour => hour.shift_id)).keys()
  if ids.is_empty() { return }
  id = ids[pick % ids.size]
  waiting = model.hours
    .filter(hour => hour.shift_id == id)
    .filter_map(hour => hour.claim_at)
    .filter(at => model.stage(at) is "to_send" | "missed")

  path = "/shifts/{id}/set-aside"
  reply = if is_set_aside { coordinator().put(path, "") } else { coordinator().delete(path) }
  if is_set_aside and not waiting.is_empty() {
    expect reply.status() == 409 and reply.text_at("code") == "claimed"
    expect waiting.any(at => reply.text_at("error").contains("claim {at + 1} "))
    return
  }

  expect reply.status() == 204
  for edit hour in model.hours {
    if hour.shift_id == id { hour.is_set_aside = is_set_aside }
  }
}

// ## Time and terms

fn wait_a_month(edit model: Model) {
  kill()
  wait(24h * 30)
  start([])
  model.today = days_after(model.today, 30)
}

fn enter_terms(edit model: Model, year: TermsYear, change: Change) {
  entered = change.applied_to(model.terms_in(year))
  var changed = model
  changed.new_terms[year] = entered
  expect_unless_over_cap(edit model, changed, scenes.set_terms(1, year, entered))
}

fn remove_terms(edit model: Model, year: TermsYear) {
  var changed = model
  if changed.new_terms.swap_remove(year) is none { return }
  expect_unless_over_cap(edit model, changed, coordinator().delete("/employers/1/terms/{year}"))
}

// ## Claims and submissions

fn gather(edit model: Model) {
  _ = scenes.gather()
  model.gather()
}

// Asks to send the claim at `named`, or else every one that's ready.
fn send_claims(edit model: Model, employer_id: Int, ago: Ago, named: Int?) {
  sent_on = days_after(model.today, -ago.days)
  claims_at = model.claims_that_are("unpaid").filter(at => {
    model.claims[at].employer_id == employer_id
      and model.is_ready(at, sent_on)
      and (named else at) == at
  })

  model.references += 1
  ids: List<Int>? = if named is some(at) { [at + 1] } else { none }
  reply = scenes.submit(employer_id, "{model.references}", "{sent_on}", ids)
  if claims_at.is_empty() {
    expect reply.text_at("code") == if named is none { "nothing_to_send" } else { "not_ready" }
  } else {
    model.submissions.push(ModelSubmission { id: reply.int_at("id"), sent_on, claims_at })
  }
}

fn send_one(edit model: Model, pick: Pick, ago: Ago) {
  if model.claims.is_empty() { return }
  at = model.claims.size - 1 - pick % model.claims.size
  send_claims(edit model, model.claims[at].employer_id, ago, at)
}

fn delete_submission(edit model: Model, pick: Pick) {
  if model.submissions.is_empty() { return }
  at = pick % model.submissions.size
  is_answered = model.submissions[at].claims_at.any(each => model.claims[each].status != "unpaid")
  reply = coordinator().delete("/submissions/{model.submissions[at].id}")
  if is_answered {
    expect reply.status() == 409 and reply.text_at("code") == "answered"
    return
  }

  var changed = model
  _ = changed.submissions.remove(at)
  expect_unless_over_cap(edit model, changed, reply)
}

fn withdraw_missed(edit model: Model) {
  missed = model.claims_that_are("unpaid").filter(at => model.stage(at) == "missed")
  expect scenes.rows(scenes.withdraw_missed(), "items", ["id"]) == missed.map(at => "{at + 1}")
  for at in missed { model.answer(at, :withdraw) }
}

// ## Answers

// Every payment is of this much, so that any match can explain it.
const lump = 10_000

// The employer takes a fee of a tenth.
fn advice(model: Model, answers: [(Int, Answer)]) -> Text {
  lines = answers.map(((at, answer)) => if answer == :pay {
    pays(at + 1, Money.units(model.claims[at].hours * 1000))
  } else {
    refuses(at + 1)
  })

  hours = answers.sum(((at, answer)) => if answer == :pay { model.claims[at].hours } else { 0 })
  match_body(lines, fee: Money.units(hours * 100), unrelated: Money.units((lump - hours * 9) * 100))
}

fn send_answer(edit model: Model, at: Int, answer: Answer) -> Int {
  if answer == :withdraw {
    return coordinator().post("/claims/{at + 1}/withdraw", "").status()
  }

  model.payments += 1
  id = scenes.receive(model.claims[at].employer_id, "{model.payments}", Money.units(lump * 100))
    .int_at("id")
  model.claims[at].payment_id = id
  coordinator().post("/payments/{id}/match", advice(model, [(at, answer)])).status()
}

fn answer_claim(edit model: Model, pick: Pick, answer: Answer) {
  unpaid = model.claims_that_are("unpaid")
  if unpaid.is_empty() { return }
  at = unpaid[pick % unpaid.size]
  is_allowed = answer != :withdraw or model.sent_on(at) is none
  expect send_answer(edit model, at, answer) == if is_allowed { 200 } else { 409 }
  if is_allowed { model.answer(at, answer) }
}

fn rematch_one(edit model: Model, statuses: [Str], pick: Pick, verdicts: Verdicts?) {
  answered = statuses.flat_map(status => model.claims_that_are(status))
  if not answered.is_empty() {
    rematch(edit model, answered[pick % answered.size], verdicts)
  }
}

// Replaces the match that has this claim. With no verdicts, it undoes it. Only the result is
// judged.
fn rematch(edit model: Model, member_at: Int, verdicts: Verdicts?) {
  payment_id = model.claims[member_at].payment_id else panic("it has been answered")
  in_match = List
    .filled_by(model.claims.size, at => at)
    .filter(at => model.claims[at].payment_id == payment_id)
  others = model.claims_that_are("unpaid")
    .filter(at => model.claims[at].employer_id == model.claims[member_at].employer_id)

  var changed = copy model, answers = List<(Int, Answer)>()
  for at in in_match {
    (changed.claims[at].status, changed.claims[at].payment_id) = ("unpaid", none)
  }

  for i, at in in_match + others {
    answer: Answer = match verdicts?.get(i) else :omit {
      :omit => continue
      :pay => :pay
      :refuse => :refuse
    }

    changed.answer(at, answer)
    changed.claims[at].payment_id = payment_id
    answers.push((at, answer))
  }

  var revived = List<Int>(), has_hours = true
  for at in in_match {
    was_refused = model.claims[at].status == "refused"
    if was_refused and changed.claims[at].status == "refused" { continue }
    changed.claims[at].file_by = changed.file_by_now(at)
    if not was_refused { continue }
    revived.push(at)
    if not changed.revive(at) { has_hours = false }
  }

  path = "/payments/{payment_id}/match"
  before = coordinator().get(path).body
  reply = if verdicts is none {
    coordinator().delete(path)
  } else {
    coordinator().put(path, advice(model, answers))
  }

  if not has_hours or revived.any(at => changed.is_over_a_cap(at)) {
    expect reply.status() == 409
  } else {
    expect_unless_over_cap(edit model, changed, reply, if verdicts is none { 204 } else { 200 })
  }

  if reply.status() == 409 { expect coordinator().get(path).body == before }
}
