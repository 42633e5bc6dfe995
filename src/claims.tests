import keys { KeyChecks }
import tasks
import server/scenarios { move_clock }
import ./match_bodies { match_body, pays_employee }
import ./scenes {
  add_employee, add_employer, add_site, add_volunteer, coordinator, employ, file_by, gathered, log,
  set_terms, usual_terms, with_server, work,
}
import ./terms { DeadlineDays, Terms }

with scenarios
with Keys, KeyChecks = scenes.test_keys()

const asked: [Str] = ["employer_id", "minutes", "amount"]

test "approved hours at several hosts make a block, and what's left makes the next" {
  with_server(() => {
    (food_bank, shelter) = (add_site("Food Bank"), add_site("Shelter"))
    ann = add_employee("ann", add_employer("Acme"))
    _ = work(ann, food_bank, "2027-02-01", 420)
    _ = log(ann, food_bank, "2027-02-02", 600)
    expect gathered(asked) == []

    _ = work(ann, shelter, "2027-02-03", 420)
    expect ann.client.post("/claims/gather", "").status() == 403
    expect gathered(asked) == ["1 600 250.00"]
    expect gathered(asked) == []

    _ = work(ann, shelter, "2027-02-04", 359)
    expect gathered(asked) == []
    _ = work(ann, food_bank, "2027-02-05", 1)
    expect scenes.gather().text_at("items.0.file_by") == "2027-05-04"
  })
}

test "hours go to the employer that the volunteer had on the day" {
  with_server(() => {
    (ann, food_bank) = (add_volunteer("ann"), add_site("Food Bank"))
    _ = employ(ann, add_employer("Acme"), "2027-01-01", "2027-01-31")
    _ = employ(ann, add_employer("Bolt", Terms { ..usual_terms, per_block: 100 }), "2027-02-02")
    for day in ["2026-12-31", "2027-01-31", "2027-02-01", "2027-02-02"] {
      _ = work(ann, food_bank, day, 900)
    }

    expect gathered(asked) == ["1 600 250.00", "2 600 100.00"]
  })
}

test "the cap covers every host and every claim of a year, but not another year" {
  with_server(() => {
    (food_bank, shelter) = (add_site("Food Bank"), add_site("Shelter"))
    ann = add_employee("ann", add_employer("Acme"))
    _ = work(ann, food_bank, "2027-02-01", 600)
    expect gathered(asked) == ["1 600 250.00"]
    _ = work(ann, shelter, "2027-02-02", 1200)
    expect gathered(asked) == ["1 600 250.00"]
    expect gathered(asked) == []

    _ = work(ann, shelter, "2026-12-20", 600)
    expect gathered(asked) == ["1 600 250.00"]
  })
}

test "hours keep the terms of their own year, and its deadline" {
  with_server(() => {
    (food_bank, acme) = (add_site("Food Bank"), add_employer("Acme"))
    ann = add_employee("ann", acme)
    _ = set_terms(acme, 2027, Terms { ..usual_terms, per_block: 300 })
    for day in ["2026-11-30", "2026-12-01", "2027-01-01"] { _ = work(ann, food_bank, day, 600) }
    expect gathered(asked) == ["1 600 250.00", "1 600 300.00"]

    // The end of 2026 is 60 days ago.
    _ = work(ann, food_bank, "2026-01-01", 600)
    _ = set_terms(acme, 2020, Terms { ..usual_terms, deadline_from: :year_end, deadline_days: 59 })
    expect gathered(asked) == []
    _ = set_terms(acme, 2020, Terms { ..usual_terms, deadline_from: :year_end, deadline_days: 60 })
    expect scenes.gather().text_at("items.0.file_by") == "2027-03-01"
  })
}

test "gathering can be limited to an employer" {
  with_server(() => {
    (food_bank, acme, bolt) = (add_site("Food Bank"), add_employer("Acme"), add_employer("Bolt"))
    for (name, employer_id) in [("ann", bolt), ("bo", acme), ("cy", acme)] {
      _ = work(add_employee(name, employer_id), food_bank, "2027-02-01", 600)
    }

    made = coordinator().post("/claims/gather?employer_id={acme}", "")
    expect made.int_at("items.size") == 2 and made.int_at("items.0.employer_id") == acme
    expect gathered(asked) == ["{bolt} 600 250.00"]
  })
}

// Starts a scene in which Ann and Bo, who are accounts 2 and 3, could each claim a grant from Acme.
fn with_two_grants(scene: fn()) {
  with_server(() => {
    acme = add_employer("Acme")
    (people, food_bank) =
      (["ann", "bo"].map(name => add_employee(name, acme)), add_site("Food Bank"))
    for person in people { _ = work(person, food_bank, "2027-02-01", 600) }
    scene()
  })
}

fn claimants() -> List<Text> {
  scenes.rows(coordinator().get("/claims"), "items", ["volunteer_id"])
}

test "a gathering that's meant for one person doesn't claim for everyone" {
  with_two_grants(() => {
    for (query, body, fault) in [
      ("?volunteer=2", "", "volunteer: isn't a filter"),
      ("?volunteer_id=", "", "volunteer_id: can't be blank"),
      ("", `{"volunteer_id": 2}`, "go in the query"),
    ] {
      reply = coordinator().post("/claims/gather{query}", body)
      expect reply.status() == 400 and reply.text_at("error").contains(fault)
      expect claimants().is_empty()
    }

    expect coordinator().post("/claims/gather?volunteer_id=2", `{}`).status() == 200
    expect claimants() == ["2"]
  })
}

// Parts of a request to gather. One that's understood lets these volunteers be claimed for.
table Param    | text: Str                      | is_understood: Bool | allows: [Str] {
  ann          | "volunteer_id=2"               | true                | ["2"]
  escaped      | "volunteer%5Fid=%33"           | true                | ["3"]
  nobody       | "volunteer_id=99"              | true                | []
  acme         | "employer_id=1"                | true                | ["2", "3"]
  nothing      | ""                             | true                | ["2", "3"]
  misspelled   | "employer=1"                   | false               | []
  capitals     | "Volunteer_Id=2"               | false               | []
  of_a_list    | "limit=1"                      | false               | []
  unnamed      | "=2"                           | false               | []
  bare         | "2"                            | false               | []
  blank        | "employer_id="                 | false               | []
  space        | "volunteer_id=%20"             | false               | []
  no_value     | "volunteer_id"                 | false               | []
  null         | "volunteer_id=null"            | false               | []
  not_text     | "%FF=2"                        | false               | []
  run_together | "employer_id=1;volunteer_id=2" | false               | []
}

table Body    | text: Str               | is_understood: Bool {
  absent      | ""                      | true
  empty       | `{}`                    | true
  spaced      | " \{ }\n"               | true
  filter      | `{"employer_id":1}`     | false
  null_filter | `{"volunteer_id":null}` | false
  form        | "volunteer_id=2"        | false
  list        | "[]"                    | false
  null        | "null"                  | false
  trailing    | `{}{"volunteer_id":2}`  | false
}

// Gives `attempt` each query and body, and the volunteers that they allow, or none for a 400.
fn try_each_request(attempt: fn(Str, Str, List<Str>?)) {
  for first in Param.all {
    for second in Param.all {
      is_repeated = [first, second].all(each => each is :ann | :escaped | :nobody)
        or (first, second) == (:acme, :acme)
      is_understood = first.is_understood and second.is_understood and not is_repeated
      expected = first.allows.filter(id => second.allows.has(id))
      attempt("?{first.text}&{second.text}", "", if is_understood { expected } else { none })
    }
  }

  for body in Body.all {
    attempt("", body.text, if body.is_understood { ["2", "3"] } else { none })
  }
}

test "a gathering obeys all of its request, or else claims nothing" {
  set_time_limit(5m)
  with_two_grants(() => try_each_request(expect_gathering))
}

// Expects claims for just these volunteers, and withdraws them. With none, it expects a 400.
fn expect_gathering(query: Str, body: Str, expected: List<Str>?) {
  reply = coordinator().post("/claims/gather{query}", body)
  expect reply.status() == if expected is none { 400 } else { 200 }

  unpaid = coordinator().get("/claims?status=unpaid")
  expect scenes.rows(unpaid, "items", ["volunteer_id"]).join(" ") == (expected else []).join(" ")
  for id in scenes.rows(unpaid, "items", ["id"]) {
    _ = coordinator().post("/claims/{id}/withdraw", "")
  }
}

test "coordinators who gather at once claim each hour once" {
  with_server(() => {
    _ = work(add_employee("ann", add_employer("Acme")), add_site("Food Bank"), "2027-02-01", 900)
    expect tasks.map_index(3, _ => scenes.gather().int_at("items.size")).sum() == 1
  })
}

test "a claim shows what the employer needs, to the coordinator and its volunteer alone" {
  with_server(() => {
    (ann, bo) = (add_volunteer("ann"), add_volunteer("bo"))
    (food_bank, shelter, _) = (add_site("Food Bank"), add_site("Shelter"), add_employer("Acme"))
    period = `{"employer_id":1,"employee_number":"E7","first_day":"2020-01-01"}`
    _ = ann.client.post("/volunteers/{ann.id}/employments", period)
    _ = work(ann, shelter, "2027-02-02", 420)
    _ = work(ann, food_bank, "2027-02-01", 420)
    id = scenes.gather().int_at("items.0.id")

    for client in [ann.client, coordinator()] {
      expect client.get("/claims?status=unpaid").int_at("items.0.id") == id
      filing = client.get("/claims/{id}")
      expect filing.json_at("volunteer") == `{"name":"ann","employee_number":"E7"}`
      expect filing.json_at("shifts.0.amount") == "175.00"
      expect filing.text_at("shifts.1.host_name") == "Shelter"
      expect filing.int_at("shifts.1.minutes") == 180
    }

    for client in [bo.client, food_bank.client] {
      expect client.get("/claims").int_at("items.size") == 0
      expect client.get("/claims/{id}").status() == 404
    }
  })
}

test "a claim keeps its employee number when its volunteer is hired again" {
  with_server(() => {
    (ann, acme) = (add_volunteer("ann"), add_employer("Acme"))
    period =
      `{"employer_id":1,"employee_number":"E7","first_day":"2020-01-01","last_day":"2027-02-10"}`
    _ = ann.client.post("/volunteers/{ann.id}/employments", period)
    _ = work(ann, add_site("Food Bank"), "2027-02-01", 600)
    _ = scenes.gather()

    expect employ(ann, acme, "2027-06-01").status() == 201
    expect coordinator().get("/claims/1").json_at("volunteer")
      == `{"name":"ann","employee_number":"E7"}`
  })
}

// The volunteer has three jobs at Acme, each for a month, and then one at Bolt.
test "a claim is filed under its employer's newest number when it's made, and a line finds it" {
  numbers: [Str?; 3] = [each("A", none), each("B", none), each("C", none)]
  with_server(() => {
    (ann, food_bank) = (add_volunteer("ann"), add_site("Food Bank"))
    (acme, _) = (add_employer("Acme"), add_employer("Bolt"))
    path = "/volunteers/{ann.id}/employments"
    _ = ann.client.post(path, `{"employer_id":2,"employee_number":"X","first_day":"2027-03-01"}`)
    for at, month in ["2026-12", "2027-01", "2027-02"] {
      period = json.object()
        .put("employer_id", acme)
        .put("employee_number", numbers[at])
        .put("first_day", "{month}-01")
        .put("last_day", "{month}-28")
      expect ann.client.post(path, period.finish()).status() == 201
      _ = work(ann, food_bank, "{month}-01", 600)
      expect gathered(asked) == ["1 600 250.00"]
    }

    var newest: Str? = none
    for id in 1..=3 {
      newest = numbers[id - 1] else newest
      expect coordinator().get("/claims/{id}").json_at("volunteer")
        == json.encode(Filer { name: "ann", employee_number: newest })

      number = newest else continue
      advice = match_body([pays_employee(number, 250)])
      expect scenes.match_new("for {id}", 250, advice).status() == 200
      expect coordinator().get("/claims/{id}").text_at("status") == "paid"
    }
  })
}

test "a withdrawn claim frees its hours and its part of the cap" {
  with_server(() => {
    _ = work(add_employee("ann", add_employer("Acme")), add_site("Food Bank"), "2027-02-01", 1200)
    id = scenes.gather().int_at("items.0.id")
    expect coordinator().post("/claims/{id}/withdraw", "").text_at("status") == "withdrawn"
    expect coordinator().post("/claims/{id}/withdraw", "").text_at("code") == "closed"
    expect coordinator().get("/claims?status=unpaid").int_at("items.size") == 0
    expect gathered(asked) == ["1 1200 500.00"]
  })
}

test "one gathering reaches volunteers beyond its first transaction" {
  with_server(() => {
    (food_bank, acme) = (add_site("Food Bank"), add_employer("Acme"))
    _ = work(add_employee("first", acme), food_bank, "2027-02-01", 600)
    for n in 0..volunteers_per_transaction * 2 { _ = add_volunteer("idle {n}") }
    _ = work(add_employee("last", acme), food_bank, "2027-02-01", 1200)
    expect gathered(asked) == ["1 600 250.00", "1 1200 500.00"]
  })
}

test "gathering again after a lost reply claims nothing twice" {
  set_time_limit(5m)
  with_server(() => {
    _ = work(add_employee("ann", add_employer("Acme")), add_site("Food Bank"), "2027-02-01", 900)
    _ = simulate(only: [:lost_reply], () => scenes.gather())
    expect scenes.gather().status() == 200
    expect coordinator().get("/claims").int_at("items.size") == 1
  })
}

fn set_deadline(from_year: Int, days: DeadlineDays) {
  expect set_terms(1, from_year, Terms { ..scenes.roomy_terms, deadline_days: days }).status()
    == 204
}

test "an unpaid claim's file_by follows the terms as they're corrected, added and deleted" {
  scenes.with_cast(cast => {
    _ = work(cast.ann, cast.food_bank, "2027-02-01", 600)
    made = scenes.gather().json_at("items.0")
    expect file_by(1) == "2027-05-02"
    set_deadline(2020, 30)
    expect file_by(1) == "2027-03-03"

    set_deadline(2027, 10)
    expect file_by(1) == "2027-02-11"
    expect coordinator().get("/claims?status=unpaid").json_at("items.0")
      == made.replace("2027-05-02", "2027-02-11").replace("to_send", "missed")
    expect coordinator().delete("/employers/1/terms/2027").status() == 204
    expect file_by(1) == "2027-03-03"

    _ = scenes.match_new("A", 250, `{"lines":[{"claim_id":1,"paid":250}]}`)
    set_deadline(2020, 120)
    expect file_by(1) == "2027-03-03"
    expect coordinator().delete("/payments/1/match").status() == 204
    expect file_by(1) == "2027-06-01"
  })
}

test "a claim's file_by moves while it's paid in part, and stays once it's closed" {
  scenes.with_two_claims(_ => {
    _ = scenes.match_new("A", 100, `{"lines":[{"claim_id":1,"paid":100}]}`)
    _ = coordinator().post("/claims/2/withdraw", "")
    _ = scenes.gather()
    set_deadline(2020, 30)
    expect [1, 2, 3].map(id => file_by(id)) == ["2027-03-03", "2027-05-02", "2027-03-03"]

    refusals = `{"lines":[{"claim_id":1,"refusal":"No"},{"claim_id":3,"refusal":"No"}]}`
    _ = scenes.match_new("B", 0, refusals)
    set_deadline(2020, 0)
    expect [1, 2, 3].map(id => file_by(id)) == ["2027-03-03", "2027-05-02", "2027-03-03"]
    expect coordinator().delete("/payments/2/match").status() == 204
    expect [1, 2, 3].map(id => file_by(id)) == ["2027-02-01", "2027-05-02", "2027-02-01"]
  })
}

test "a deadline that's corrected during a gathering or an undoing reaches their claims" {
  scenes.with_two_claims(cast => {
    _ = scenes.match_new("A", 250, `{"lines":[{"claim_id":1,"paid":250}]}`)
    _ = work(cast.ann, cast.food_bank, "2027-02-03", 600)
    first = each(0..3)
    _ = tasks.map_index(3, i => match (first + i) % 3 {
      0 => set_deadline(2020, 30)
      1 => expect scenes.gather().int_at("items.size") == 1
      else => expect coordinator().delete("/payments/1/match").status() == 204
    })

    expect scenes.rows(coordinator().get("/claims"), "items", ["file_by"])
      == ["2027-03-03", "2027-03-03", "2027-03-05"]
  })
}

test "an unpaid claim is to_send through its file_by, and missed after" {
  scenes.with_cast(cast => {
    scenes.on_february(10, () => {
      _ = work(cast.ann, cast.food_bank, "2026-12-01", 600)
      _ = work(cast.bo, cast.food_bank, "2026-11-30", 600)
      expect gathered(["file_by", "stage"]) == ["2027-03-01 to_send", "2027-02-28 to_send"]
    })

    expect scenes.stages() == ["to_send", "missed"]
    expect cast.bo.client.get("/claims?stage=missed").int_at("items.0.id") == 2
    expect cast.ann.client.get("/claims?stage=missed").int_at("items.size") == 0
    expect coordinator().get("/claims?stage=unpaid").status() == 400

    move_clock(24h)
    expect scenes.stages() == ["missed", "missed"]
  })
}

test "a claim that has been paid anything is sent, and has no stage once it's closed" {
  scenes.with_two_claims(_ => {
    _ = scenes.match_new("A", 0.01, `{"lines":[{"claim_id":1,"paid":0.01}]}`)
    expect scenes.stages() == ["sent", "to_send"]
    set_deadline(2020, 0)
    expect scenes.stages() == ["sent", "missed"]

    _ = scenes.match_new("B", 0, `{"lines":[{"claim_id":1,"refusal":"No"}]}`)
    expect not coordinator().post("/claims/2/withdraw", "").contains("stage")
    expect scenes.stages() == ["-", "-"]

    for id in [2, 1] {
      expect coordinator().delete("/payments/{id}/match").status() == 204
    }

    expect scenes.stages() == ["missed", "-"]
  })
}

fn withdraw_the_missed(query: Str = "", body: Str = "") -> scenarios.Reply {
  coordinator().post("/claims/withdraw-missed{query}", body)
}

test "withdrawing the missed claims frees their open hours, and leaves those that were sent" {
  scenes.with_cast(cast => {
    scenes.on_february(10, () => {
      for who in [cast.ann, cast.bo, cast.cy] {
        for day in ["2026-11-30", "2027-02-01"] { _ = work(who, cast.food_bank, day, 600) }
      }

      _ = scenes.gather()
      expect scenes.submit(1, "FEB", claim_ids: [2]).json_at("amount") == "500.00"
    })

    _ = scenes.match_new("A", 100, `{"lines":[{"claim_id":3,"paid":100}]}`)
    expect gathered(asked) == []
    expect withdraw_the_missed("?volunteer={cast.ann.id}").status() == 400
    expect cast.ann.client.post("/claims/withdraw-missed", "").status() == 403
    expect scenes.stages() == ["missed", "sent", "sent"]

    expect scenes.rows(withdraw_the_missed(), "items", ["id", "status"]) == ["1 withdrawn"]
    expect withdraw_the_missed().body == `{"items":[]}`
    expect gathered(["volunteer_id", "amount", "file_by"]) == ["{cast.ann.id} 250.00 2027-05-02"]
    expect scenes.balance_of(cast.food_bank, ["awaited"]) == "1150.00"
  })
}

test "withdrawing the missed claims obeys all of its request, or else withdraws nothing" {
  set_time_limit(5m)
  with_two_grants(() => {
    scenes.on_february(1, () => {
      set_deadline(2020, 0)
      _ = scenes.gather()
    })

    expect withdraw_the_missed("?employer_id=2").int_at("items.size") == 0
    try_each_request((query, body, expected) => {
      reply = withdraw_the_missed(query, body)
      expect reply.status() == if expected is none { 400 } else { 200 }
      if expected is some(ids) {
        expect scenes.rows(reply, "items", ["volunteer_id"]).sorted().join(" ") == ids.join(" ")
        scenes.on_february(1, () => expect scenes.gather().int_at("items.size") == ids.size)
      }

      expect coordinator().get("/claims?stage=missed").int_at("items.size") == 2
    })
  })
}

test "a missed claim is either withdrawn or recorded as sent, if both are asked at once" {
  scenes.with_cast(cast => {
    scenes.on_february(10, () => {
      _ = work(cast.ann, cast.food_bank, "2026-11-30", 600)
      _ = scenes.gather()
    })

    first = each(0, 1)
    var outcome = tasks.map_index(2, i => if i == first {
      withdraw_the_missed().int_at("items.size")
    } else {
      scenes.submit(1, "FEB", "2027-02-10").status()
    })

    outcome.sort()
    expect (outcome[0], outcome[1], scenes.stages()[0]) is (0, 201, "sent") | (1, 409, "-")
  })
}

test "a list ignores a filter that's blank or misspelled, but refuses an unknown status" {
  scenes.with_two_claims(_ => {
    _ = scenes.match_new("A", 250, `{"lines":[{"claim_id":1,"paid":250}]}`)
    for (query, ids) in [("status=", "1 2"), ("stauts=paid", "1 2"), ("status=paid", "1")] {
      expect scenes.rows(coordinator().get("/claims?{query}"), "items", ["id"]).join(" ") == ids
    }

    expect coordinator().get("/claims?status=payed").status() == 400
  })
}
