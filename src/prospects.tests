import keys { KeyChecks }
import server/scenarios { day, kill, start, wait }
import ./scenes {
  add_employee, add_employer, add_site, add_volunteer, coordinator, employ, gather, just_short,
  set_terms, usual_terms, with_server, work,
}
import ./terms { Terms }

with scenarios
with Keys, KeyChecks = scenes.test_keys()

test "leftover hours stay available through their deadline, and no longer" {
  with_server(() => {
    ann = add_employee("ann", add_employer("Acme"))
    _ = work(ann, add_site("Food Bank"), "2026-12-02", 1100)
    before = ann.client.get("/prospects")
    expect before.json_at("items.0.claimable") == "250.00"
    expect before.json_at("items.0.next_grant") == `{"minutes_short":100,"by":"2027-03-02"}`

    _ = gather()
    for pools_left in [1, 0] {
      expect ann.client.get("/prospects").int_at("items.0.spare_minutes") == 500
      kill()
      wait(day)
      start([])
      expect ann.client.get("/prospects").int_at("items.size") == pools_left
    }
  })
}

test "only those whom a little more work would earn a grant are just short" {
  with_server(() => {
    (food_bank, acme) = (add_site("Food Bank"), add_employer("Acme"))
    for (name, minutes) in [("near", 420), ("far", 419), ("even", 600), ("capped", 1440)] {
      _ = work(add_employee(name, acme), food_bank, "2027-02-01", minutes)
    }

    left = add_volunteer("left")
    _ = employ(left, acme, "2020-01-01", "2027-02-28")
    _ = work(left, food_bank, "2027-02-01", 590)

    expect just_short(["volunteer_name"]) == ["near"]
    expect just_short(["volunteer_name"], "?within_minutes=9999") == ["near", "far"]
    expect left.client.get("/prospects").int_at("items.size") == 1
    expect food_bank.client.get("/prospects").int_at("items.size") == 0
  })
}

test "nobody is just short under terms that have been replaced" {
  with_server(() => {
    acme = add_employer("Acme")
    _ = work(add_employee("ann", acme), add_site("Food Bank"), "2026-12-20", 590)
    _ = set_terms(acme, 2028, usual_terms)
    expect just_short(["volunteer_name"]) == ["ann"]
    _ = set_terms(acme, 2027, Terms { ..usual_terms, per_block: 100 })
    expect just_short(["volunteer_name"]).is_empty()
  })
}

test "a page of those who are just short skips volunteers who aren't" {
  with_server(() => {
    (food_bank, acme) = (add_site("Food Bank"), add_employer("Acme"))
    for (name, minutes) in [("ann", 60), ("bo", 590), ("cy", 60), ("di", 590)] {
      _ = work(add_employee(name, acme), food_bank, "2027-02-01", minutes)
    }

    expect just_short(["volunteer_name"], "?limit=1") == ["bo"]
    next = coordinator().get("/prospects/just-short?limit=1").text_at("next")
    expect just_short(["volunteer_name"], "?limit=1&after={next}") == ["di"]
  })
}
