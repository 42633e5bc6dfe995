import keys { KeyChecks }
import server/scenarios { move_clock }
import ./scenes { coordinator, file_by, gathered, set_deadline, work }

with scenarios
with Keys, KeyChecks = scenes.test_keys()

test "an unpaid claim is to_send through its file_by, and missed after" {
  scenes.with_cast(cast => {
    scenes.on_february(10, () => {
      _ = work(cast.ann, cast.food_bank, "2026-12-01", 600)
      _ = work(cast.bo, cast.food_bank, "2026-11-30", 600)
      expect gathered(["file_by", "stage"]) == ["2027-03-01 to_send", "2027-02-28 to_send"]
    })

    expect scenes.stages() == ["to_send", "missed"]
    expect cast.bo.client.get("/claims?stage=missed").int_at("items.0.id") == 2
    expect cast.ann.client.get("/claims?stage=missed").int_at("items.size") == 0
    expect coordinator().get("/claims?stage=unpaid").status() == 400

    move_clock(24h)
    expect scenes.stages() == ["missed", "missed"]
  })
}

test "a claim that has been paid anything is sent, and has no stage once it's closed" {
  scenes.with_two_claims(_ => {
    _ = scenes.match_new("A", 0.01, `{"lines":[{"claim_id":1,"paid":0.01}]}`)
    expect scenes.stages() == ["sent", "to_send"]
    set_deadline(2020, 0)
    expect scenes.stages() == ["sent", "missed"]

    _ = scenes.match_new("B", 0, `{"lines":[{"claim_id":1,"refusal":"No"}]}`)
    expect not coordinator().post("/claims/2/withdraw", "").contains("stage")
    expect scenes.stages() == ["-", "-"]

    for id in [2, 1] {
      expect coordinator().delete("/payments/{id}/match").status() == 204
    }

    expect scenes.stages() == ["missed", "-"]
  })
}

test "a list ignores a filter that's blank or misspelled, but refuses an unknown status" {
  scenes.with_two_claims(_ => {
    _ = scenes.match_new("A", 250, `{"lines":[{"claim_id":1,"paid":250}]}`)
    for (query, ids) in [("status=", "1 2"), ("stauts=paid", "1 2"), ("status=paid", "1")] {
      expect scenes.rows(coordinator().get("/claims?{query}"), "items", ["id"]).join(" ") == ids
    }

    expect coordinator().get("/claims?status=payed").status() == 400
  })
}
