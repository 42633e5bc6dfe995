// Each test plays a scene with a secret and without it, or with another, and then has outsiders try
// every route. No reply to them may differ, whether in a row, a count, an order or a refusal.
import keys { KeyChecks }
import server/scenarios { TestClient, anonymous }
import server/two_worlds
import ./scenes { Cast, add_employer, coordinator, log, match_new, pay_out, with_server, work }

with scenarios
with Keys, KeyChecks = scenes.test_keys()

// Ann helps the pantry and Bo the shelter, and they work for one employer. Each has a grant's worth
// of hours and is just short of another, and has a shift that's pending.
fn two_pairs() -> Cast {
  (pantry, shelter) = (scenes.add_site("Pantry"), scenes.add_site("Shelter"))
  acme = add_employer("Acme")
  (ann, bo) = (scenes.add_employee("ann", acme), scenes.add_employee("bo", acme))
  for (who, site) in [(ann, pantry), (bo, shelter)] {
    _ = work(who, site, "2027-02-01", 1100)
    _ = log(who, site, "2027-02-02", 60)
  }

  Cast { ann, bo, pantry, shelter }
}

// Adds what two_worlds wouldn't try by itself: short pages, and deleting Ann's records.
fn pry(edit worlds: two_worlds.Worlds, outsiders: [TestClient]) {
  for path in ["/employments/1", "/shifts/1", "/shifts/2", "/shifts/5"] {
    for outsider in outsiders { expect outsider.delete(path).status() is 401 | 403 | 404 }
  }

  worlds.also_get([
    "/accounts?limit=1", "/shifts?limit=1", "/claims?limit=1", "/claims?status=unpaid",
    "/claims?stage=to_send", "/claims?stage=sent",
    "/prospects?limit=1", "/prospects/just-short?limit=1", "/balances?limit=1", "/payouts?limit=1",
  ])
}

// A new shift's id counts everyone's shifts (NOTES.md, question 8), so the next test has that
// route.
test "another volunteer or host can't tell that Ann has logged a shift" {
  set_time_limit(5m)
  two_worlds.run(
    with_server,
    worlds => {
      cast = two_pairs()
      outsiders = [cast.bo.client, cast.shelter.client, anonymous()]
      _ = worlds.secretly(
        cast.ann.client,
        outsiders,
        () => log(cast.ann, cast.pantry, "2027-02-03", 60),
      )
      pry(edit worlds, outsiders)
    },
    except: ["POST /shifts"],
  )
}

// A correction that overlaps her other shift has to be refused, so this sends the rest itself.
test "Ann's own host can't tell when she works for another, and nor can Bo" {
  set_time_limit(5m)
  two_worlds.run(
    with_server,
    worlds => {
      cast = two_pairs()
      outsiders = [cast.bo.client, cast.pantry.client]
      _ = worlds.secretly_either(
        cast.ann.client,
        outsiders,
        () => log(cast.ann, cast.shelter, "2027-02-03", 60),
        () => log(cast.ann, cast.shelter, "2027-02-04", 600),
      )
      expect log(cast.bo, cast.shelter, "2027-02-03", 60).status() == 201
      expect cast.bo.client.post("/shifts/2/correct", `{"day":"2027-02-03"}`).status() == 403
      expect scenes.correct(cast.pantry, 5, `{"minutes":61}`).status() == 404
      expect scenes.correct(cast.pantry, 2, `{"day":"2027-02-03","start":"10:00"}`).status() == 200
      pry(edit worlds, outsiders)
    },
    except: ["POST /shifts/:id/correct"],
  )
}

test "neither Ann's host nor Bo can tell who employs her" {
  set_time_limit(5m)
  two_worlds.run(with_server, worlds => {
    (cast, bolt) = (two_pairs(), add_employer("Bolt", scenes.usual_terms))
    outsiders = [cast.bo.client, cast.pantry.client]
    _ = worlds.secretly_either(
      cast.ann.client,
      outsiders,
      () => cast.ann.client.put("/employments/1", scenes.period_body(1, "2020-01-01")),
      () => cast.ann.client.put("/employments/1", scenes.period_body(bolt, "2027-02-01")),
    )
    _ = scenes.gather()
    _ = cast.pantry.client.post(
      "/volunteers/{cast.ann.id}/employments",
      scenes.period_body(1, "2021-01-01", "2021-12-31"),
    )
    pry(edit worlds, outsiders)
  })
}

test "another volunteer or host can't tell that Ann's hours have been claimed" {
  set_time_limit(5m)
  two_worlds.run(with_server, worlds => {
    cast = two_pairs()
    _ = coordinator().post("/claims/gather?volunteer_id={cast.bo.id}", "")
    outsiders = [cast.bo.client, cast.shelter.client]
    _ = worlds.secretly(cast.ann.client, outsiders, scenes.gather)
    pry(edit worlds, outsiders)
  })
}

test "another volunteer or host can't tell that Ann's claim has been sent" {
  set_time_limit(5m)
  two_worlds.run(with_server, worlds => {
    cast = two_pairs()
    _ = scenes.gather()
    _ = scenes.submit(1, "Bo's", claim_ids: [2])
    outsiders = [cast.bo.client, cast.pantry.client]
    _ = worlds.secretly(cast.ann.client, outsiders, () => scenes.submit(1, "Ann's"))
    pry(edit worlds, outsiders)
  })
}

test "another volunteer or host can't tell that Ann's claim has been paid" {
  set_time_limit(5m)
  two_worlds.run(with_server, worlds => {
    cast = two_pairs()
    _ = scenes.gather()
    outsiders = [cast.bo.client, cast.shelter.client]
    _ = worlds.secretly(cast.ann.client, outsiders, () => {
      match_new("A", 245, `{"fee":5,"lines":[{"claim_id":1,"paid":250}]}`)
    })

    pry(edit worlds, outsiders)
  })
}

test "only the pantry can tell that it has been sent money" {
  set_time_limit(5m)
  two_worlds.run(with_server, worlds => {
    cast = two_pairs()
    _ = scenes.gather()
    _ = match_new("A", 500, `{"lines":[{"claim_id":1,"paid":250},{"claim_id":2,"paid":250}]}`)
    _ = pay_out(cast.shelter, "first", 10)
    outsiders = [cast.ann.client, cast.shelter.client]
    _ = worlds.secretly(cast.pantry.client, outsiders, () => pay_out(cast.pantry, "second", 100))
    expect cast.ann.client.delete("/employments/2").status() == 404
    pry(edit worlds, [cast.shelter.client])
  })
}
