import keys { KeyChecks }
import tasks
import server/scenarios
import ./scenes { add_employee, add_employer, add_site, coordinator, gathered, with_server, work }

with scenarios
with Keys, KeyChecks = scenes.test_keys()

test "a withdrawn claim frees its hours and its part of the cap" {
  with_server(() => {
    _ = work(add_employee("ann", add_employer("Acme")), add_site("Food Bank"), "2027-02-01", 1200)
    id = scenes.gather().int_at("items.0.id")
    expect coordinator().post("/claims/{id}/withdraw", "").text_at("status") == "withdrawn"
    expect coordinator().post("/claims/{id}/withdraw", "").text_at("code") == "closed"
    expect coordinator().get("/claims?status=unpaid").int_at("items.size") == 0
    expect gathered(["employer_id", "minutes", "amount"]) == ["1 1200 500.00"]
  })
}

test "withdrawing the missed claims frees their open hours, and leaves those that were sent" {
  scenes.with_cast(cast => {
    scenes.on_february(10, () => {
      for who in [cast.ann, cast.bo, cast.cy] {
        for day in ["2026-11-30", "2027-02-01"] { _ = work(who, cast.food_bank, day, 600) }
      }

      _ = scenes.gather()
      expect scenes.submit(1, "FEB", claim_ids: [2]).json_at("amount") == "500.00"
    })

    _ = scenes.match_new("A", 100, `{"lines":[{"claim_id":3,"paid":100}]}`)
    expect gathered(["employer_id", "minutes", "amount"]) == []
    expect scenes.withdraw_missed("?volunteer={cast.ann.id}").status() == 400
    expect cast.ann.client.post("/claims/withdraw-missed", "").status() == 403
    expect scenes.stages() == ["missed", "sent", "sent"]

    expect scenes.rows(scenes.withdraw_missed(), "items", ["id", "status"]) == ["1 withdrawn"]
    expect scenes.withdraw_missed().body == `{"items":[]}`
    expect gathered(["volunteer_id", "amount", "file_by"]) == ["{cast.ann.id} 250.00 2027-05-02"]
    expect scenes.balance_of(cast.food_bank, ["awaited"]) == "1150.00"
  })
}

test "a missed claim is either withdrawn or recorded as sent, if both are asked at once" {
  scenes.with_cast(cast => {
    scenes.on_february(10, () => {
      _ = work(cast.ann, cast.food_bank, "2026-11-30", 600)
      _ = scenes.gather()
    })

    first = each(0, 1)
    var outcome = tasks.map_index(2, i => if i == first {
      scenes.withdraw_missed().int_at("items.size")
    } else {
      scenes.submit(1, "FEB", "2027-02-10").status()
    })

    outcome.sort()
    expect (outcome[0], outcome[1], scenes.stages()[0]) is (0, 201, "sent") | (1, 409, "-")
  })
}
