import keys { KeyChecks }
import tasks
import server/scenarios
import ./scenes { coordinator, file_by, set_deadline, work }

with scenarios
with Keys, KeyChecks = scenes.test_keys()

test "an unpaid claim's file_by follows the terms as they're corrected, added and deleted" {
  scenes.with_cast(cast => {
    _ = work(cast.ann, cast.food_bank, "2027-02-01", 600)
    made = scenes.gather().json_at("items.0")
    expect file_by(1) == "2027-05-02"
    set_deadline(2020, 30)
    expect file_by(1) == "2027-03-03"

    set_deadline(2027, 10)
    expect file_by(1) == "2027-02-11"
    expect coordinator().get("/claims?status=unpaid").json_at("items.0")
      == made.replace("2027-05-02", "2027-02-11").replace("to_send", "missed")
    expect coordinator().delete("/employers/1/terms/2027").status() == 204
    expect file_by(1) == "2027-03-03"

    _ = scenes.match_new("A", 250, `{"lines":[{"claim_id":1,"paid":250}]}`)
    set_deadline(2020, 120)
    expect file_by(1) == "2027-03-03"
    expect coordinator().delete("/payments/1/match").status() == 204
    expect file_by(1) == "2027-06-01"
  })
}

test "a claim's file_by moves while it's paid in part, and stays once it's closed" {
  scenes.with_two_claims(_ => {
    _ = scenes.match_new("A", 100, `{"lines":[{"claim_id":1,"paid":100}]}`)
    _ = coordinator().post("/claims/2/withdraw", "")
    _ = scenes.gather()
    set_deadline(2020, 30)
    expect [1, 2, 3].map(id => file_by(id)) == ["2027-03-03", "2027-05-02", "2027-03-03"]

    refusals = `{"lines":[{"claim_id":1,"refusal":"No"},{"claim_id":3,"refusal":"No"}]}`
    _ = scenes.match_new("B", 0, refusals)
    set_deadline(2020, 0)
    expect [1, 2, 3].map(id => file_by(id)) == ["2027-03-03", "2027-05-02", "2027-03-03"]
    expect coordinator().delete("/payments/2/match").status() == 204
    expect [1, 2, 3].map(id => file_by(id)) == ["2027-02-01", "2027-05-02", "2027-02-01"]
  })
}

test "a deadline that's corrected during a gathering or an undoing reaches their claims" {
  scenes.with_two_claims(cast => {
    _ = scenes.match_new("A", 250, `{"lines":[{"claim_id":1,"paid":250}]}`)
    _ = work(cast.ann, cast.food_bank, "2027-02-03", 600)
    first = each(0..3)
    _ = tasks.map_index(3, i => match (first + i) % 3 {
      0 => set_deadline(2020, 30)
      1 => expect scenes.gather().int_at("items.size") == 1
      else => expect coordinator().delete("/payments/1/match").status() == 204
    })

    expect scenes.rows(coordinator().get("/claims"), "items", ["file_by"])
      == ["2027-03-03", "2027-03-03", "2027-03-05"]
  })
}
