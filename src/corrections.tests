// A host corrects a shift. Ann's are at the Food Bank.
import keys { KeyChecks }
import tasks
import server/scenarios { Reply, anonymous }
import ./scenes {
  Person, Site, coordinator, correct, file_by, filed_shifts, gather, gathered, log, prospects,
  records, roomy_terms, rows, set_terms, with_cast, work,
}
import ./terms { Terms }

with scenarios
with Keys, KeyChecks = scenes.test_keys()

const asked: [Str] = ["employer_id", "amount", "file_by"]
const spare: [Str] = ["employer_id", "spare_minutes", "next_deadline"]

fn shifts_of(who: Person) -> List<Text> {
  rows(who.client.get("/shifts"), "items", ["day", "start", "minutes", "status"])
}

// Sends a correction that has to change nothing.
fn correct_in_vain(site: Site, id: Int, body: Str) -> Reply {
  before = records()
  reply = correct(site, id, body)
  expect records() == before
  reply
}

// Corrects a shift's day, and returns the status. A refusal has to change nothing.
fn move(site: Site, id: Int, day: Str) -> Int {
  before = records()
  status = correct(site, id, "\{\"day\": \"{day}\"}").status()
  expect status == 200 or records() == before
  status
}

// Ann leaves Acme on January 31, and joins Bolt the next day.
fn change_jobs(ann: Person) {
  expect ann.client.put("/employments/1", scenes.period_body(1, "2020-01-01", "2027-01-31"))
      .status()
    == 200
  expect scenes.employ(ann, scenes.add_employer("Bolt", roomy_terms), "2027-02-01").status() == 201
}

test "a host corrects a pending shift's minutes" {
  with_cast(cast => {
    logged = log(cast.ann, cast.food_bank, "2027-02-01", 480, "09:00")
    reply = correct(cast.food_bank, 1, `{"minutes": 360}`)
    expect reply.status() == 200 and reply.body == logged.body.replace("480", "360")
    expect shifts_of(cast.ann) == ["2027-02-01 09:00:00 360 pending"]

    _ = cast.food_bank.client.post("/shifts/1/approve", "")
    expect rows(cast.ann.client.get("/prospects"), "items", ["spare_minutes", "next_deadline"])
      == ["360 2027-05-02"]
  })
}

test "an approved shift that's corrected to a full block needn't be approved again" {
  with_cast(cast => {
    id = work(cast.ann, cast.food_bank, "2027-02-01", 540, "09:00")
    expect coordinator().get("/prospects/just-short").int_at("items.0.next_grant.minutes_short")
      == 60
    expect gathered(asked) == []

    expect correct(cast.food_bank, id, `{"minutes": 600, "day": null}`).text_at("status")
      == "approved"
    expect coordinator().get("/prospects/just-short").int_at("items.size") == 0
    expect gathered(asked) == ["1 250.00 2027-05-02"]
  })
}

test "a shift that was logged in the wrong year can be claimed once it's corrected" {
  with_cast(cast => {
    id = work(cast.ann, cast.food_bank, "2026-02-03", 600, "09:00")
    expect prospects(spare) == []
    expect correct(cast.food_bank, id, `{"day": "2027-02-03", "start": "10:30"}`).status() == 200
    expect shifts_of(cast.ann) == ["2027-02-03 10:30:00 600 approved"]
    expect gathered(asked) == ["1 250.00 2027-05-04"]
  })
}

test "a corrected shift goes to the employer of its new day" {
  with_cast(cast => {
    change_jobs(cast.ann)
    id = work(cast.ann, cast.food_bank, "2027-02-01", 600, "09:00")
    expect prospects(spare) == ["2 600 2027-05-02"]
    expect move(cast.food_bank, id, "2027-01-31") == 200
    expect prospects(spare) == ["1 600 2027-05-01"]
    expect gathered(asked) == ["1 250.00 2027-05-01"]
  })
}

test "a correction is refused whole if it's empty, or leaves a shift that couldn't be logged" {
  with_cast(cast => {
    id = log(cast.ann, cast.food_bank, "2027-02-01", 480, "09:00").int_at("id")
    for body in [
      `{}`,
      `{"minutes": null}`,
      `{"minutes": 0}`,
      `{"minutes": 901}`,
      `{"start": "16:01"}`,
      `{"minutes": 300, "day": "2027-03-02"}`,
      `{"minutes": 300, "status": "approved"}`,
      `{"day": "1899-12-31"}`,
      `{"minutes": 300, "host_id": null}`,
      `{"start": "08:00:30"}`,
      `{"start": "00:00", "minutes": 1441}`,
      "",
    ] {
      expect correct_in_vain(cast.food_bank, id, body).status() == 400
    }

    for _ in 0..2 {
      expect correct(cast.food_bank, id, `{"start": "16:00"}`).status() == 200
      expect shifts_of(cast.ann) == ["2027-02-01 16:00:00 480 pending"]
    }
  })
}

test "anyone but a shift's host is answered as if they had tried to approve it" {
  with_cast(cast => {
    id = log(cast.ann, cast.food_bank, "2027-02-01", 480, "09:00").int_at("id")
    others = [
      (cast.shelter.client, 404),
      (cast.ann.client, 403),
      (coordinator(), 403),
      (anonymous(), 401),
    ]
    for (client, status) in others {
      approval = client.post("/shifts/{id}/approve", "")
      for body in [`{"minutes": 600}`, `{"minutes": 0}`, `{}`, "not JSON"] {
        reply = client.post("/shifts/{id}/correct", body)
        expect reply.status() == status and reply.body == approval.body
      }
    }

    expect correct(cast.food_bank, id + 1, `{"minutes": 600}`).status() == 404
    expect shifts_of(cast.ann) == ["2027-02-01 09:00:00 480 pending"]
  })
}

test "a corrected shift stays rejected, or set aside" {
  with_cast(cast => {
    (rejected, aside) = (
      log(cast.ann, cast.food_bank, "2027-02-01", 480, "09:00").int_at("id"),
      work(cast.ann, cast.food_bank, "2027-02-02", 480, "09:00"),
    )
    _ = cast.food_bank.client.post("/shifts/{rejected}/reject", "")
    _ = coordinator().put("/shifts/{aside}/set-aside", "")

    expect correct(cast.food_bank, rejected, `{"minutes": 600}`).text_at("status") == "rejected"
    expect correct(cast.food_bank, aside, `{"minutes": 600}`).json_at("is_set_aside") == "true"
    expect rows(cast.ann.client.get("/shifts"), "items", ["minutes", "status", "is_set_aside"])
      == ["600 rejected false", "600 approved true"]
    expect gathered(asked) == []
  })
}

test "a correction can't overlap another shift, unless one of them is rejected" {
  with_cast(cast => {
    id = log(cast.ann, cast.food_bank, "2027-02-01", 60, "09:00").int_at("id")
    other = log(cast.ann, cast.shelter, "2027-02-01", 60, "11:00").int_at("id")
    expect log(cast.ann, cast.food_bank, "2027-02-02", 1, "09:00").status() == 201
    for body in [`{"minutes": 121}`, `{"start": "11:59"}`, `{"day": "2027-02-02"}`] {
      expect correct_in_vain(cast.food_bank, id, body).text_at("code") == "overlap"
    }

    expect correct(cast.food_bank, id, `{"minutes": 120}`).status() == 200

    _ = cast.shelter.client.post("/shifts/{other}/reject", "")
    expect correct(cast.food_bank, id, `{"minutes": 121}`).status() == 200
    expect correct(cast.shelter, other, `{"start": "09:00"}`).status() == 200
    expect cast.shelter.client.post("/shifts/{other}/approve", "").text_at("code") == "overlap"
  })
}

test "corrections that cross each keep the other's field" {
  with_cast(cast => {
    id = log(cast.ann, cast.food_bank, "2027-02-01", 480, "09:00").int_at("id")
    bodies = [`{"start": "10:00"}`, `{"minutes": 360}`]
    expect tasks.map_index(2, i => correct(cast.food_bank, id, bodies[i]).status()) == [200, 200]
    expect shifts_of(cast.ann) == ["2027-02-01 10:00:00 360 pending"]
  })
}

test "a shift keeps the minutes that live claims have, and any others are leftovers" {
  with_cast(cast => {
    id = work(cast.ann, cast.food_bank, "2027-02-01", 700, "09:00")
    _ = gather()
    expect correct_in_vain(cast.food_bank, id, `{"start": "08:00", "minutes": 599}`).status() == 409
    expect correct(cast.food_bank, id, `{"start": "08:00", "minutes": 600}`).status() == 200
    expect prospects(spare) == []
    expect correct(cast.food_bank, id, `{"minutes": 900}`).status() == 200
    expect prospects(spare) == ["1 300 2027-05-02"]
    expect rows(coordinator().get("/claims"), "items", asked) == ["1 250.00 2027-05-02"]

    _ = coordinator().post("/claims/1/withdraw", "")
    expect correct(cast.food_bank, id, `{"minutes": 599}`).status() == 200
  })
}

// Starts a scene in which claim 1 has all of shift 1, and was made today.
fn with_claim_of(day: Str, scene: fn(Person, Site)) {
  with_cast(cast => {
    _ = work(cast.ann, cast.food_bank, day, 600, "09:00")
    expect gather().int_at("items.size") == 1
    scene(cast.ann, cast.food_bank)
  })
}

test "a shift with even a minute in a live claim can't move, until that's withdrawn" {
  with_cast(cast => {
    _ = work(cast.ann, cast.shelter, "2027-01-20", 599, "09:00")
    id = work(cast.ann, cast.food_bank, "2027-02-01", 300, "09:00")
    _ = gather()
    for day in [
      "2027-01-20", "2027-01-31", "2027-02-02", "2026-12-31", "2026-02-01", "2019-12-31",
    ] {
      expect correct_in_vain(cast.food_bank, id, "\{\"day\": \"{day}\"}").text_at("code")
        == "claimed"
    }

    _ = coordinator().post("/claims/1/withdraw", "")
    expect move(cast.food_bank, id, "2027-01-10") == 200
    expect filed_shifts(1, ["day"]) == ["2027-01-20", "2027-02-01"] and file_by(1) == "2027-04-20"
    expect gathered(asked) == ["1 250.00 2027-04-10"]
  })
}

test "once a deadline is shortened, a claimed shift's minutes can still be corrected" {
  with_claim_of("2026-12-10", (_, site) => {
    _ = set_terms(1, 2020, Terms { ..roomy_terms, deadline_days: 5 })
    expect correct(site, 1, `{"day": "2026-12-10", "minutes": 660}`).status() == 200
    expect file_by(1) == "2026-12-15"
  })
}

test "a host isn't told why a claim refuses a correction" {
  with_claim_of("2027-01-31", (ann, site) => {
    change_jobs(ann)
    _ = set_terms(1, 2027, roomy_terms)
    _ = set_terms(1, 2020, Terms { ..roomy_terms, yearly_cap: 0 })

    too_short = correct_in_vain(site, 1, `{"minutes": 599}`)
    expect too_short.status() == 409 and too_short.text_at("code") == "claimed"
    for day in ["2027-02-01", "2026-12-31", "2026-11-30", "2019-12-31"] {
      expect correct_in_vain(site, 1, "\{\"day\": \"{day}\"}").body == too_short.body
    }
  })
}

fn refuse_claim() {
  expect scenes.match_new("A", 0, `{"lines":[{"claim_id":1,"refusal":"No"}]}`).status() == 200
}

fn undo_match() -> Int { coordinator().delete("/payments/1/match").status() }

test "a refusal can't be undone while its shift is as a live claim couldn't have it" {
  with_claim_of("2027-02-01", (_, site) => {
    refuse_claim()
    for body in [
      `{"day": "2026-11-29"}`,
      `{"day": "2026-11-30"}`,
      `{"day": "2027-01-31"}`,
      `{"day": "2027-02-01", "minutes": 599}`,
    ] {
      expect correct(site, 1, body).status() == 200
      expect undo_match() == 409 and file_by(1) == "2027-05-02"
    }

    _ = correct(site, 1, `{"minutes": 600}`)
    expect undo_match() == 204 and file_by(1) == "2027-05-02"
  })
}

test "a refused claim's shift either moves or is claimed again, if both are asked at once" {
  with_claim_of("2027-02-01", (_, site) => {
    refuse_claim()
    first = each(0, 1)
    statuses = tasks.map_index(2, i => if i == first {
      undo_match()
    } else {
      correct(site, 1, `{"day": "2027-02-02"}`).status()
    })

    expect (statuses[first], statuses[1 - first]) is (204, 409) | (409, 200)
  })
}

test "a shift that's corrected during a gathering is claimed as it ends up" {
  with_cast(cast => {
    id = work(cast.ann, cast.food_bank, "2027-02-01", 600, "09:00")
    body = each(`{"minutes": 599}`, `{"day": "2026-02-01"}`, `{"day": "2027-01-31"}`)
    replies =
      tasks.map_index(2, i => if i == 0 { gather() } else { correct(cast.food_bank, id, body) })
    outcome = (replies[0].int_at("items.size"), replies[1].status())
    if body.contains("01-31") {
      expect outcome is (1, 200) | (1, 409)
      day = if outcome.1 == 200 { "2027-01-31" } else { "2027-02-01" }
      expect filed_shifts(replies[0].int_at("items.0.id"), ["day"]) == [day]
      expect shifts_of(cast.ann) == ["{day} 09:00:00 600 approved"]
    } else {
      expect outcome is (1, 409) | (0, 200)
    }
  })
}

fn sheet() -> Text { coordinator().get("/submissions/1/sheet").body }

test "a shift in a live claim keeps its day, so an employer isn't asked twice for a year's cap" {
  with_cast(cast => {
    _ = set_terms(1, 2020, Terms { ..roomy_terms, yearly_cap: 250 })
    id = work(cast.ann, cast.food_bank, "2026-12-30", 600, "08:00")
    _ = gather()

    first = correct_in_vain(cast.food_bank, id, `{"day": "2027-01-02"}`)
    expect first.status() == 409 and first.text_at("code") == "claimed"
    for stage in ["to_send", "sent", "paid"] {
      if stage == "sent" { expect scenes.submit(1, "A").status() == 201 }
      if stage == "paid" {
        expect scenes.match_new("A", 250, `{"lines":[{"claim_id":1,"paid":250}]}`).status() == 200
      }

      for body in [`{"day": "2027-01-02"}`, `{"day": "2026-12-31"}`] {
        reply = correct_in_vain(cast.food_bank, id, body)
        expect reply.status() == 409 and reply.body == first.body
      }
    }

    expect correct(cast.food_bank, id, `{"day": "2026-12-30", "start": "09:00"}`).status() == 200
    expect sheet().contains("Food Bank,2026-12-30,600,250.00")
    _ = work(cast.ann, cast.food_bank, "2026-12-29", 600, "08:00")
    expect gathered(asked) == []
  })
}

test "a refused claim keeps the days that it had, and is only live again on those" {
  with_claim_of("2027-02-01", (ann, site) => {
    _ = scenes.submit(1, "A")
    refuse_claim()
    expect move(site, 1, "2027-02-02") == 200
    expect shifts_of(ann) == ["2027-02-02 09:00:00 600 approved"]
    expect filed_shifts(1, ["day"]) == ["2027-02-01"]
      and sheet().contains("Food Bank,2027-02-01,600,250.00")

    undone = coordinator().delete("/payments/1/match")
    expect undone.status() == 409 and undone.text_at("code") == "claimed"
    expect move(site, 1, "2027-02-01") == 200 and undo_match() == 204
    expect scenes.stages() == ["sent"] and file_by(1) == "2027-05-02"
  })
}
