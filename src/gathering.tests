import keys { KeyChecks }
import tasks
import server/scenarios
import ./scenes {
  add_employee, add_employer, add_site, add_volunteer, coordinator, employ, gathered, log,
  set_terms, usual_terms, with_server, work,
}
import ./terms { Terms }

with scenarios
with Keys, KeyChecks = scenes.test_keys()

const asked: [Str] = ["employer_id", "minutes", "amount"]

test "approved hours at several hosts make a block, and what's left makes the next" {
  with_server(() => {
    (food_bank, shelter) = (add_site("Food Bank"), add_site("Shelter"))
    ann = add_employee("ann", add_employer("Acme"))
    _ = work(ann, food_bank, "2027-02-01", 420)
    _ = log(ann, food_bank, "2027-02-02", 600)
    expect gathered(asked) == []

    _ = work(ann, shelter, "2027-02-03", 420)
    expect ann.client.post("/claims/gather", "").status() == 403
    expect gathered(asked) == ["1 600 250.00"]
    expect gathered(asked) == []

    _ = work(ann, shelter, "2027-02-04", 359)
    expect gathered(asked) == []
    _ = work(ann, food_bank, "2027-02-05", 1)
    expect scenes.gather().text_at("items.0.file_by") == "2027-05-04"
  })
}

test "hours go to the employer that the volunteer had on the day" {
  with_server(() => {
    (ann, food_bank) = (add_volunteer("ann"), add_site("Food Bank"))
    _ = employ(ann, add_employer("Acme"), "2027-01-01", "2027-01-31")
    _ = employ(ann, add_employer("Bolt", Terms { ..usual_terms, per_block: 100 }), "2027-02-02")
    for day in ["2026-12-31", "2027-01-31", "2027-02-01", "2027-02-02"] {
      _ = work(ann, food_bank, day, 900)
    }

    expect gathered(asked) == ["1 600 250.00", "2 600 100.00"]
  })
}

test "the cap covers every host and every claim of a year, but not another year" {
  with_server(() => {
    (food_bank, shelter) = (add_site("Food Bank"), add_site("Shelter"))
    ann = add_employee("ann", add_employer("Acme"))
    _ = work(ann, food_bank, "2027-02-01", 600)
    expect gathered(asked) == ["1 600 250.00"]
    _ = work(ann, shelter, "2027-02-02", 1200)
    expect gathered(asked) == ["1 600 250.00"]
    expect gathered(asked) == []

    _ = work(ann, shelter, "2026-12-20", 600)
    expect gathered(asked) == ["1 600 250.00"]
  })
}

test "hours keep the terms of their own year, and its deadline" {
  with_server(() => {
    (food_bank, acme) = (add_site("Food Bank"), add_employer("Acme"))
    ann = add_employee("ann", acme)
    _ = set_terms(acme, 2027, Terms { ..usual_terms, per_block: 300 })
    for day in ["2026-11-30", "2026-12-01", "2027-01-01"] { _ = work(ann, food_bank, day, 600) }
    expect gathered(asked) == ["1 600 250.00", "1 600 300.00"]

    // The end of 2026 is 60 days ago.
    _ = work(ann, food_bank, "2026-01-01", 600)
    _ = set_terms(acme, 2020, Terms { ..usual_terms, deadline_from: :year_end, deadline_days: 59 })
    expect gathered(asked) == []
    _ = set_terms(acme, 2020, Terms { ..usual_terms, deadline_from: :year_end, deadline_days: 60 })
    expect scenes.gather().text_at("items.0.file_by") == "2027-03-01"
  })
}

test "gathering can be limited to an employer" {
  with_server(() => {
    (food_bank, acme, bolt) = (add_site("Food Bank"), add_employer("Acme"), add_employer("Bolt"))
    for (name, employer_id) in [("ann", bolt), ("bo", acme), ("cy", acme)] {
      _ = work(add_employee(name, employer_id), food_bank, "2027-02-01", 600)
    }

    made = coordinator().post("/claims/gather?employer_id={acme}", "")
    expect made.int_at("items.size") == 2 and made.int_at("items.0.employer_id") == acme
    expect gathered(asked) == ["{bolt} 600 250.00"]
  })
}

test "coordinators who gather at once claim each hour once" {
  with_server(() => {
    _ = work(add_employee("ann", add_employer("Acme")), add_site("Food Bank"), "2027-02-01", 900)
    expect tasks.map_index(3, _ => scenes.gather().int_at("items.size")).sum() == 1
  })
}

test "one gathering reaches volunteers beyond its first transaction" {
  with_server(() => {
    (food_bank, acme) = (add_site("Food Bank"), add_employer("Acme"))
    _ = work(add_employee("first", acme), food_bank, "2027-02-01", 600)
    for n in 0..volunteers_per_transaction * 2 { _ = add_volunteer("idle {n}") }
    _ = work(add_employee("last", acme), food_bank, "2027-02-01", 1200)
    expect gathered(asked) == ["1 600 250.00", "1 1200 500.00"]
  })
}

test "gathering again after a lost reply claims nothing twice" {
  set_time_limit(5m)
  with_server(() => {
    _ = work(add_employee("ann", add_employer("Acme")), add_site("Food Bank"), "2027-02-01", 900)
    _ = simulate(only: [:lost_reply], () => scenes.gather())
    expect scenes.gather().status() == 200
    expect coordinator().get("/claims").int_at("items.size") == 1
  })
}
