import keys { KeyChecks }
import server/scenarios
import ./scenes { balance_of, coordinator, match_new, with_two_claims }

with scenarios
with Keys, KeyChecks = scenes.test_keys()

test "hosts share a lump by their hours, and its fee by what it brings them" {
  with_two_claims(cast => {
    expect balance_of(cast.food_bank, ["awaited", "due"]) == "175.00 0.00"
    expect balance_of(cast.shelter, ["awaited", "due"]) == "575.00 0.00"

    _ = match_new(
      "A",
      735,
      `{"fee":15,"lines":[{"claim_id":1,"paid":250},{"claim_id":2,"paid":500}]}`,
    )
    fields = ["awaited", "granted", "fees", "due"]
    expect balance_of(cast.food_bank, fields) == "0.00 175.00 3.50 171.50"
    expect balance_of(cast.shelter, fields) == "0.00 575.00 11.50 563.50"
  })
}

test "installments leave each host with exactly its part" {
  with_two_claims(cast => {
    for reference in ["A", "B", "C"] {
      _ = match_new(reference, 0.05, `{"lines":[{"claim_id":1,"paid":0.05}]}`)
    }

    _ = match_new("D", 249.85, `{"lines":[{"claim_id":1,"paid":249.85}]}`)
    expect balance_of(cast.food_bank, ["awaited", "due"]) == "0.00 175.00"
    expect balance_of(cast.shelter, ["awaited", "due"]) == "500.00 75.00"
  })
}

test "money that's refused is no longer awaited" {
  with_two_claims(cast => {
    _ = match_new(
      "A",
      100,
      `{"lines":[{"claim_id":1,"paid":100,"refusal":"x"},{"claim_id":2,"refusal":"y"}]}`,
    )
    expect balance_of(cast.food_bank, ["awaited", "due"]) == "0.00 70.00"
    expect balance_of(cast.shelter, ["awaited", "due"]) == "0.00 30.00"
  })
}

test "a host sees its own balance, and a volunteer sees none" {
  with_two_claims(cast => {
    expect coordinator().get("/balances").int_at("items.size") == 2
    expect cast.shelter.client.get("/balances").int_at("items.size") == 1
    expect cast.ann.client.get("/balances").int_at("items.size") == 0
  })
}
