// An employer lowers a cap below what it has already been asked.
import keys { KeyChecks }
import tasks
import server/scenarios { Reply }
import ./money { Amount }
import ./scenes {
  Person, Site, coordinator, gather, gathered, match_new, prospects, submit, with_cast,
}
import ./terms { Terms }

with scenarios
with Keys, KeyChecks = scenes.test_keys()

fn set_cap(year: Int, yearly_cap: Amount) -> Reply {
  scenes.set_terms(1, year, Terms { ..scenes.roomy_terms, yearly_cap })
}

fn work_in_february(who: Person, site: Site, days: [Int]) {
  for day in days { _ = scenes.work(who, site, "2027-02-{day.zero_pad(2)}", 600) }
}

fn expect_over_cap(reply: Reply, claim_id: Int) {
  expect reply.status() == 409 and reply.text_at("code") == "over_cap"
  expect reply.text_at("error").starts_with("Claim {claim_id} ")
}

const paying: Str = `{"lines":[{"claim_id":1,"paid":500}]}`
const refusing: Str = `{"lines":[{"claim_id":1,"refusal":"No"}]}`

test "a cap can be lowered below what was paid, and then binds everyone" {
  with_cast(cast => {
    work_in_february(cast.ann, cast.food_bank, [1, 2])
    _ = gather()
    _ = submit(1, "A")
    _ = match_new("A", 500, paying)
    paid = coordinator().get("/claims/1").body
    work_in_february(cast.ann, cast.food_bank, [3])
    work_in_february(cast.bo, cast.food_bank, [1, 2, 3, 4])

    expect set_cap(2027, 250).status() == 204
    expect coordinator().get("/claims/1").body == paid
    expect gathered(["volunteer_id", "amount"]) == ["{cast.bo.id} 250.00"]

    _ = submit(1, "B")
    expect set_cap(2027, 0).status() == 204
    _ = scenes.work(cast.ann, cast.food_bank, "2026-12-30", 600)
    expect gathered(["volunteer_id", "amount"]) == ["{cast.ann.id} 250.00"]
  })
}

test "a claim that's over a cap has to stay with its employer, and can't become live again" {
  with_cast(cast => {
    work_in_february(cast.ann, cast.food_bank, [1, 2])
    _ = gather()
    expect_over_cap(set_cap(2027, 250), 1)
    _ = submit(1, "A")
    expect set_cap(2027, 250).status() == 204
    expect_over_cap(coordinator().delete("/submissions/1"), 1)

    expect match_new("A", 500, paying).status() == 200
    expect coordinator().delete("/payments/1/match").status() == 204
    expect match_new("B", 0, refusing).status() == 200
    expect_over_cap(coordinator().delete("/payments/2/match"), 1)
    _ = set_cap(2027, 499.99)
    expect_over_cap(coordinator().delete("/payments/2/match"), 1)
    _ = set_cap(2027, 500)
    expect coordinator().delete("/payments/2/match").status() == 204
  })
}

test "a match that's all that shows a claim was sent can't be undone over a cap" {
  with_cast(cast => {
    work_in_february(cast.ann, cast.food_bank, [1, 2])
    _ = gather()
    _ = match_new("A", 1, `{"lines":[{"claim_id":1,"paid":1}]}`)
    expect set_cap(2027, 250).status() == 204
    _ = match_new("B", 1, `{"lines":[{"claim_id":1,"paid":1,"refusal":"No more"}]}`)
    expect set_cap(2027, 0).status() == 204
    expect coordinator().delete("/payments/2/match").status() == 204
    expect_over_cap(coordinator().delete("/payments/1/match"), 1)
  })
}

test "terms are refused for an unsent claim that would fit by itself, and only in its own years" {
  with_cast(cast => {
    work_in_february(cast.ann, cast.food_bank, [1, 2])
    _ = gather()
    _ = submit(1, "A")
    work_in_february(cast.ann, cast.food_bank, [3])
    _ = scenes.work(cast.bo, cast.food_bank, "2026-12-30", 1200)
    _ = gather()

    expect_over_cap(set_cap(2027, 749.99), 2)
    expect coordinator().post("/claims/2/withdraw", "").status() == 200
    expect set_cap(2027, 0).status() == 204
    expect_over_cap(set_cap(2020, 250), 3)

    expect set_cap(2026, 500).status() == 204 and set_cap(2020, 250).status() == 204
    expect_over_cap(coordinator().delete("/employers/1/terms/2026"), 3)
  })
}

test "a volunteer who is over a cap can still log shifts, and have them corrected" {
  with_cast(cast => {
    work_in_february(cast.ann, cast.food_bank, [1])
    _ = gather()
    _ = submit(1, "A")
    expect set_cap(2027, 0).status() == 204

    work_in_february(cast.ann, cast.food_bank, [2])
    expect scenes.correct(cast.food_bank, 1, `{"minutes":700}`).status() == 200
    expect prospects(["spare_minutes", "claimable"]) == ["700 0.00"]
  })
}

test "a cap is lowered or a submission is deleted, but not both, if they're asked at once" {
  with_cast(cast => {
    work_in_february(cast.ann, cast.food_bank, [1, 2])
    _ = gather()
    _ = submit(1, "A")
    first = each(0, 1)
    statuses = tasks.map_index(2, i => if i == first {
      set_cap(2027, 250).status()
    } else {
      coordinator().delete("/submissions/1").status()
    })

    expect statuses.sorted() == [204, 409]
  })
}
