import json
import keys { KeyChecks }
import server/scenarios { move_clock }
import ./match_bodies { match_body, pays, pays_employee }
import ./scenes {
  add_employer, coordinator, gather, match_new, receive, set_number, standing, with_two_claims,
}
import ./terms { Terms }
import ./money { Money }

with scenarios
with Keys, KeyChecks = scenes.test_keys()

test "a line can name an employee, and goes to the oldest claim that it pays exactly" {
  with_two_claims(cast => {
    _ = scenes.work(cast.ann, cast.food_bank, "2027-02-03", 600)
    _ = gather()

    expect match_new("A", 9, `{"lines":[{"employee_number":"E9","paid":9}]}`).text_at("code")
      == "ambiguous"
    expect match_new("B", 9, `{"lines":[{"employee_number":"E3","paid":9}]}`).text_at("code")
      == "no_claim"
    expect match_new("C", 9, `{"lines":[{"employee_number":"E7","claim_id":2,"paid":9}]}`).status()
      == 400

    _ = match_new(
      "D",
      259,
      `{"lines":[{"employee_number":"E9","paid":250},{"employee_number":"E7","paid":9}]}`,
    )
    expect [1, 2, 3].map(id => standing(id)) == ["paid 250.00", "unpaid 9.00", "unpaid 0.00"]
  })
}

test "two lines can name one employee, if each pays a claim exactly" {
  with_two_claims(cast => {
    _ = scenes.work(cast.ann, cast.food_bank, "2027-02-03", 600)
    _ = gather()

    line = pays_employee("E9", 250)
    expect match_new("A", 500, match_body([line, line])).status() == 200
    expect [1, 3].map(id => standing(id)) == ["paid 250.00", "paid 250.00"]
  })
}

test "a second line about one claim doesn't fall to the employee's other claim" {
  with_two_claims(cast => {
    _ = scenes.work(cast.ann, cast.food_bank, "2027-02-03", 600)
    _ = gather()

    advice = `{"lines":[{"claim_id":1,"paid":100},{"employee_number":"E9","refusal":"No more"}]}`
    expect match_new("A", 100, advice).text_at("code") == "ambiguous"
    expect [1, 3].map(id => standing(id)) == ["unpaid 0.00", "unpaid 0.00"]
  })
}

test "a number that two volunteers share needs a claim's id, whatever the other lines name" {
  with_two_claims(bos_number: "E9", _ => {
    expect match_new("A", 250, `{"lines":[{"employee_number":"E9","paid":250}]}`).text_at("code")
      == "ambiguous"

    advice = `{"lines":[{"employee_number":"E9","paid":250},{"claim_id":1,"paid":250}]}`
    expect match_new("B", 500, advice).text_at("code") == "ambiguous"
    expect standing(1) == "unpaid 0.00" and standing(2) == "unpaid 0.00"
  })
}

fn line_for(number: Str, paid: Money) -> Text { match_body([pays_employee(number, paid)]) }

fn filed_number(id: Int) -> Text {
  coordinator().get("/claims/{id}").text_at("volunteer.employee_number")
}

// Gives a volunteer a job at Acme from 2010 to 2012, and returns its id.
fn add_old_job(who: scenes.Person, number: Str?) -> Int {
  coordinator().post("/volunteers/{who.id}/employments", old_job(number)).int_at("id")
}

fn old_job(number: Str?) -> Text {
  period = json.object().put("first_day", "2010-01-01").put("last_day", "2012-12-31")
  period.put("employer_id", 1).put("employee_number", number).finish()
}

test "a line for Bo doesn't pay Ann's claim because she once had his number" {
  scenes.with_cast(cast => {
    _ = add_old_job(cast.ann, "E7")
    _ = scenes.work(cast.ann, cast.food_bank, "2027-02-01", 600)
    _ = gather()

    reply = match_new("A", 250, line_for("E7", 250))
    expect reply.status() == 409 and reply.text_at("code") == "no_claim"
    expect match_new("B", 250, line_for("E9", 250)).status() == 200
    expect standing(1) == "paid 250.00"
  })
}

test "a claim keeps the number that it was made under, until it's withdrawn and made again" {
  scenes.with_cast(cast => {
    _ = scenes.work(cast.ann, cast.food_bank, "2027-02-01", 600)
    _ = gather()
    set_number(1, "E7")
    expect filed_number(1) == "E9"
    expect match_new("A", 250, line_for("E7", 250)).text_at("code") == "no_claim"

    _ = coordinator().post("/claims/1/withdraw", "")
    _ = gather()
    expect filed_number(1) == "E9" and filed_number(2) == "E7"
    expect match_new("B", 250, line_for("E7", 250)).status() == 200
    expect standing(2) == "paid 250.00"
  })
}

test "a line that names an employee doesn't reach a claim made after its payment arrived" {
  scenes.with_cast(cast => {
    move_clock(24h * -19)
    _ = scenes.work(cast.ann, cast.food_bank, "2027-02-01", 600)
    expect gather().text_at("items.0.made_on") == "2027-02-10"
    move_clock(24h * 19)
    _ = scenes.work(cast.ann, cast.food_bank, "2027-02-02", 600)
    expect gather().text_at("items.0.made_on") == "2027-03-01"

    for day in ["2027-02-09", "2027-03-01", "2027-02-10"] { _ = receive(1, day, 100, day) }
    advice = line_for("E9", 100)
    expect coordinator().post("/payments/1/match", advice).text_at("code") == "no_claim"
    expect coordinator().post("/payments/2/match", advice).text_at("code") == "ambiguous"
    expect coordinator().post("/payments/3/match", advice).status() == 200
    expect [1, 2].map(id => standing(id)) == ["unpaid 100.00", "unpaid 0.00"]

    by_id = `{"lines":[{"claim_id":2,"paid":100}]}`
    expect coordinator().post("/payments/1/match", by_id).status() == 200
    expect standing(2) == "unpaid 100.00"
  })
}

test "yesterday's refusal doesn't refuse today's claim" {
  with_two_claims(_ => {
    _ = receive(1, "A", 0, "2027-02-28")
    advice = `{"lines":[{"employee_number":"E9","refusal":"Form unsigned"}]}`
    expect coordinator().post("/payments/1/match", advice).status() == 409
    expect standing(1) == "unpaid 0.00"
  })
}

// Ann and Bo each have an old job and a current one at Acme, which have no numbers at first.
type Who = ann | bo
type Job = past | current
type Number = e1 | e2
type Blocks = Int where 1 <= it <= 2
type Event = renumber(Who, Job, Number?) | gather(Who, Blocks) | next_day
type Events = List<Event> where it.size <= 10

data Filed { id: Int, who: Who, number: Number?, amount: Int, day: Int }

// Plays the events, and returns the claims as they should have been made. It begins on March 1.
fn play(events: [Event]) -> List<Filed> {
  acme = add_employer("Acme", Terms { ..scenes.usual_terms, block_minutes: 1, yearly_cap: 100_000 })

  people = Who.all.map(who => scenes.add_employee(who.name, acme))
  old_jobs = people.map(person => add_old_job(person, none))
  food_bank = scenes.add_site("Food Bank")

  var numbers = Map<(Who, Job), Number>(), filed = List<Filed>(), day = 1
  for at, event in events {
    match event {
      :renumber(who, job, number) => {
        given = number.map(each => each.name)
        match job {
          :past => _ = coordinator().put("/employments/{old_jobs[Int(who)]}", old_job(given))
          :current => set_number(Int(who) + 1, given)
        }

        _ = numbers.swap_remove((who, job))
        if number is some(new) { numbers[(who, job)] = new }
      }
      :gather(who, blocks) => {
        _ = scenes.work(people[Int(who)], food_bank, "2027-02-{(at + 1).zero_pad(2)}", blocks)
        number = numbers.get((who, :current)) else numbers.get((who, :past))
        filed.push(Filed {
          id: gather().int_at("items.0.id"),
          who,
          number,
          amount: blocks * 250,
          day,
        })
      }
      :next_day => {
        move_clock(24h)
        day += 1
      }
    }
  }

  filed
}

// Returns the id of the claim that a line of 250 goes to, or else the code of its refusal.
fn outcome_among(considered: [Filed]) -> Text {
  first = considered.first() else return "no_claim"
  if considered.size == 1 { return "{first.id}" }
  if considered.any(each => each.who != first.who) { return "ambiguous" }
  considered.first_where(each => each.amount == 250).map(each => "{each.id}") else "ambiguous"
}

// Matches a payment of 250 by one line, and undoes that. Returns what `outcome_among` should.
fn outcome_of(payment_id: Int, number: Number) -> Text {
  path = "/payments/{payment_id}/match"
  reply = coordinator().post(path, line_for(number.name, 250))
  if reply.status() != 200 { return reply.text_at("code") }
  id = coordinator().get(path).int_at("lines.0.claim_id")
  expect coordinator().delete(path).status() == 204
  "{id}"
}

test "a line considers just the claims made under its number by its payment's day, whatever changes" (
  first: Events,
  second: Events,
  anns: Number?,
) {
  set_time_limit(5m)
  scenes.with_server(() => {
    middle: List<Event> = [:renumber(:ann, :current, anns), :gather(:ann, 1)]
    filed = play(first + middle + second)
    for each in filed {
      filing = json.parse(coordinator().get("/claims/{each.id}").body)
      expect filing.at("volunteer").at("employee_number").opt_text()
        == each.number.map(number => copy number.name)
    }

    for day in 1..=1 + (first + second).count(event => event is :next_day) {
      payment_id = receive(1, "day {day}", 250, "2027-03-{day.zero_pad(2)}").int_at("id")
      for number in Number.all {
        considered = filed.filter(each => each.number == number and each.day <= day)
        expect outcome_of(payment_id, number) == outcome_among(considered)
      }
    }
  })
}

test "a line that names an employee prefers a claim that had been sent when its payment arrived" {
  scenes.with_cast(cast => {
    for day in [10, 15] {
      scenes.on_february(day, () => {
        _ = scenes.work(cast.ann, cast.food_bank, "2027-02-{day}", 600)
        _ = gather()
      })
    }

    expect scenes.submit(1, "FEB", "2027-02-20", [2]).status() == 201
    for day in ["2027-02-20", "2027-02-19"] { _ = receive(1, day, 100, day) }
    expect coordinator().post("/payments/1/match", line_for("E9", 100)).status() == 200
    expect [1, 2].map(id => standing(id)) == ["unpaid 0.00", "unpaid 100.00"]
    expect coordinator().delete("/payments/1/match").status() == 204
    expect coordinator().post("/payments/2/match", line_for("E9", 100)).status() == 200
    expect [1, 2].map(id => standing(id)) == ["unpaid 100.00", "unpaid 0.00"]

    expect match_new("A", 150, line_for("E9", 150)).status() == 200
    expect [1, 2].map(id => standing(id)) == ["paid 250.00", "unpaid 0.00"]
  })
}

test "a claim_id reaches a claim that wasn't sent, or was sent after its payment arrived" {
  scenes.with_cast(cast => {
    for day in [10, 15] {
      scenes.on_february(day, () => {
        _ = scenes.work(cast.ann, cast.food_bank, "2027-02-{day}", 600)
        _ = gather()
      })
    }

    _ = scenes.submit(1, "MAR", claim_ids: [1])
    _ = receive(1, "early", 250, "2027-02-14")
    expect coordinator().post("/payments/1/match", line_for("E9", 250)).text_at("code")
      == "no_claim"
    expect match_new("A", 250, `{"lines":[{"claim_id":2,"paid":250}]}`).status() == 200
    expect coordinator().post("/payments/1/match", `{"lines":[{"claim_id":1,"paid":250}]}`).status()
      == 200
  })
}

// A claim under the number e1, with its days in February. One that's paid in part is owed 250.
type FebruaryDay = Int where 1 <= it <= 3
type Balance = small | large | paid_in_part
data Plan { who: Who, balance: Balance, made: FebruaryDay, sent: FebruaryDay? }
type Plans = List<Plan> where it.size <= 4

// Returns the claim's id.
fn carry_out(plan: Plan, at: Int, person: scenes.Person, site: scenes.Site) -> Int {
  _ = scenes.work(person, site, "2027-01-{10 + at}", if plan.balance == :small { 1 } else { 2 })
  scenes.on_february(plan.made, () => expect gather().int_at("items.size") == 1)
  id = at + 1
  if plan.sent is some(day) {
    expect scenes.submit(1, "{id}", "2027-02-0{max(day, plan.made)}", [id]).status() == 201
  }

  if plan.balance == :paid_in_part {
    expect match_new("{id}", 250, match_body([pays(id, 250)])).status() == 200
  }

  id
}

test "a line skips claims that were sent later, and unsent ones if another is in a submission" (
  first: Plan,
  rest: Plans,
) {
  set_time_limit(5m)
  scenes.with_server(() => {
    acme =
      add_employer("Acme", Terms { ..scenes.usual_terms, block_minutes: 1, yearly_cap: 100_000 })
    people = Who.all.map(who => scenes.add_employee(who.name, acme))
    for employment_id in [1, 2] { set_number(employment_id, "e1") }
    food_bank = scenes.add_site("Food Bank")

    var made = List<(Int, Plan)>()
    for at, plan in [first] + rest {
      made.push((carry_out(plan, at, people[Int(plan.who)], food_bank), plan))
    }

    for day in 1..=3 {
      var left = made.filter(((_, plan)) => plan.made <= day)
      left.retain(((_, plan)) => not (plan.sent is some(sent) and sent > day))
      if left.any(((_, plan)) => plan.sent is not none) {
        left.retain(((_, plan)) => plan.sent is not none or plan.balance == :paid_in_part)
      }

      payment_id = receive(1, "day {day}", 250, "2027-02-0{day}").int_at("id")
      expect outcome_of(payment_id, :e1) == outcome_among(left.map(((id, plan)) => Filed {
        id,
        who: plan.who,
        number: :e1,
        amount: if plan.balance == :large { 500 } else { 250 },
        day: plan.made,
      }))
    }
  })
}
