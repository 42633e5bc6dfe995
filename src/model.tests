// Compares the server with a plain model, which follows each hour by itself. Three hours earn 30,
// so an hour is worth 10, and the cap of 70 has room for seven hours of a year.
import keys { KeyChecks }
import server/scenarios { kill, start, wait }
import ./money { Money }
import ./scenes { Person, Site, coordinator }
import ./terms { Terms }

with scenarios
with Keys, KeyChecks = scenes.test_keys()

// Ann moves from employer 1 to employer 2 on February 1. Bo stays with employer 1.
type Who = ann | bo
type Where = pantry | shelter

// `age` is in days before the scene begins, and a deadline is 90 days after the shift.
table When       | text: Str    | year: Int | age: Int {
  early_december | "2026-12-01" | 2026      | 90
  late_december  | "2026-12-31" | 2026      | 60
  january        | "2027-01-31" | 2027      | 29
  february       | "2027-02-01" | 2027      | 28
}

type Length = Int where 1 <= it <= 8
type Pick = Int where 0 <= it <= 2
type Answer = pay | refuse | withdraw
type Action = work(Who, Where, When, Length) | gather | answer(Pick, Answer) | wait_a_month
type Actions = List<Action> where it.size <= 20

data Hour { who: Who, host: Where, day: When, claim_at: Int? = none }
data ModelClaim { who: Who, employer_id: Int, hours: Int, status: Text }
data Model { hours: List<Hour> = [], claims: List<ModelClaim> = [], days_passed: Int = 0 }

fn Hour.employer_id(self) -> Int {
  if @who == :ann and @day == :february { 2 } else { 1 }
}

fn Model.gather_for(edit self, who: Who, employer_id: Int) {
  var chosen = List<Int>()
  for day in When.all {
    for at, hour in @hours {
      if hour.day != day or hour.who != who or hour.employer_id() != employer_id { continue }
      if hour.claim_at is not none or day.age + @days_passed > 90 { continue }
      used = @hours.count(other => {
        other.claim_at is not none
          and other.who == who
          and other.employer_id() == employer_id
          and other.day.year == day.year
      })

      if used + chosen.count(other => @hours[other].day.year == day.year) < 7 { chosen.push(at) }
    }
  }

  chosen.truncate(chosen.size / 3 * 3)
  if chosen.is_empty() { return }
  for at in chosen { @hours[at].claim_at = @claims.size }
  @claims.push(ModelClaim { who, employer_id, hours: chosen.size, status: "unpaid" })
}

fn Model.answer(edit self, at: Int, answer: Answer) {
  @claims[at].status = match answer {
    :pay => "paid"
    :refuse => "refused"
    :withdraw => "withdrawn"
  }

  for edit hour in @hours {
    if hour.claim_at == at and answer != :pay { hour.claim_at = none }
  }
}

fn Model.hours_at(self, host: Where, status: Str) -> Int {
  @hours.count(
    hour => hour.host == host and hour.claim_at is some(at) and @claims[at].status == status
  )
}

// The employer takes a fee of a tenth.
fn send_answer(at: Int, made: ModelClaim, answer: Answer) -> Int {
  if answer == :withdraw {
    return coordinator().post("/claims/{at + 1}/withdraw", "").status()
  }

  hours = if answer == :pay { made.hours } else { 0 }
  outcome = if answer == :pay { "\"paid\":{hours * 10}" } else { "\"refusal\":\"no\"" }
  id = scenes.receive(made.employer_id, "for {at}", Money.units(hours * 900)).int_at("id")
  advice = "\{\"fee\":{hours},\"lines\":[\{\"claim_id\":{at + 1},{outcome}}]}"
  coordinator().post("/payments/{id}/match", advice).status()
}

fn take_action(edit model: Model, action: Action, people: [Person], sites: [Site]) {
  match action {
    :work(who, host, day, length) => {
      begins = model.hours.count(hour => hour.who == who and hour.day == day)
      site = sites[Int(host)]
      logged = scenes.log(people[Int(who)], site, day.text, length * 60, "{begins.zero_pad(2)}:00")
      expect logged.status() == if begins + length <= 24 { 201 } else { 400 }
      if logged.status() != 201 { return }
      _ = site.client.post("/shifts/{logged.int_at("id")}/approve", "")
      model.hours.grow_by(length, Hour { who, host, day })
    }
    :gather => {
      _ = scenes.gather()
      for (who, employer_id) in [(Who.ann, 1), (:ann, 2), (:bo, 1)] {
        model.gather_for(who, employer_id)
      }
    }
    :answer(pick, answer) => {
      unpaid = List
        .filled_by(model.claims.size, at => at)
        .filter(at => model.claims[at].status == "unpaid")
      if unpaid.is_empty() { return }
      at = unpaid[pick % unpaid.size]
      expect send_answer(at, model.claims[at], answer) == 200
      model.answer(at, answer)
    }
    :wait_a_month => {
      kill()
      wait(24h * 30)
      start([])
      model.days_passed += 30
    }
  }
}

fn expect_same(model: Model, people: [Person], sites: [Site]) {
  listed = coordinator().get("/claims")
  expect listed.int_at("items.size") == model.claims.size
  for at, made in model.claims {
    expect listed.int_at("items.{at}.volunteer_id") == people[Int(made.who)].id
    expect listed.int_at("items.{at}.employer_id") == made.employer_id
    expect listed.json_at("items.{at}.amount") == "{made.hours * 10}.00"
    expect listed.text_at("items.{at}.status") == made.status
  }

  for host in Where.all {
    (awaited, due) = (model.hours_at(host, "unpaid") * 10, model.hours_at(host, "paid") * 9)
    expect scenes.balance_of(sites[Int(host)], ["awaited", "due"]) == "{awaited}.00 {due}.00"
  }
}

fn compare(actions: [Action]) {
  scenes.with_server(() => {
    small = Terms { ..scenes.usual_terms, block_minutes: 180, per_block: 30, yearly_cap: 70 }
    for name in ["Acme", "Bolt"] { _ = scenes.add_employer(name, small) }
    people = [scenes.add_volunteer("ann"), scenes.add_employee("bo", 1)]
    _ = scenes.employ(people[0], 1, "2020-01-01", "2027-01-31")
    _ = scenes.employ(people[0], 2, "2027-02-01")
    sites = [scenes.add_site("Pantry"), scenes.add_site("Shelter")]

    var model = Model {}
    for action in actions {
      take_action(edit model, action, people, sites)
      if action is :gather | :answer(_, _) { expect_same(model, people, sites) }
    }
  })
}

// Each round ends by gathering, so that even a short list reaches claims and their answers.
test "the server agrees with a model that follows each hour" (first: Actions, second: Actions) {
  set_time_limit(5m)
  ending: List<Action> = [:gather, :answer(0, :pay), :answer(0, :refuse), :gather]
  compare(first + ending + second + ending)
}

test "the server agrees with the model across a new year, a new employer and a cap" {
  compare([
    :work(:ann, :shelter, :february, 8),
    :work(:ann, :pantry, :early_december, 8),
    :work(:ann, :shelter, :january, 4),
    :work(:bo, :pantry, :early_december, 2),
    :work(:bo, :shelter, :late_december, 2),
    :gather,
    :answer(0, :refuse),
    :answer(1, :withdraw),
    :wait_a_month,
    :work(:bo, :pantry, :february, 8),
    :gather,
    :answer(0, :pay),
    :answer(0, :pay),
    :work(:ann, :pantry, :late_december, 8),
    :gather,
    :answer(1, :refuse),
    :gather,
  ])
}
