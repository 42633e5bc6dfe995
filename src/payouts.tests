import keys { KeyChecks }
import tasks
import server/scenarios
import ./scenes { balance_of, coordinator, match_new, pay_out, with_two_claims }

with scenarios
with Keys, KeyChecks = scenes.test_keys()

const first_claim_paid: Str = `{"fee":10,"lines":[{"claim_id":1,"paid":250}]}`

test "a host is paid up to what it's due, and sees only its own payouts" {
  with_two_claims(cast => {
    expect pay_out(cast.food_bank, "CHK-1", 0.01).status() == 409
    _ = match_new("A", 240, first_claim_paid)

    expect pay_out(cast.food_bank, "CHK-1", 100).status() == 201
    expect pay_out(cast.food_bank, "chk-1", 1).text_at("code") == "duplicate"
    expect pay_out(cast.food_bank, "CHK-2", 68.01).status() == 409
    id = pay_out(cast.food_bank, "CHK-2", 68).int_at("id")
    expect balance_of(cast.food_bank, ["paid_out", "due"]) == "168.00 0.00"
    expect balance_of(cast.shelter, ["paid_out", "due"]) == "0.00 72.00"
    expect cast.food_bank.client.get("/payouts").int_at("items.size") == 2
    expect cast.shelter.client.get("/payouts").int_at("items.size") == 0

    expect cast.food_bank.client.delete("/payouts/{id}").status() == 403
    expect coordinator().delete("/payouts/{id}").status() == 204
    expect balance_of(cast.food_bank, ["paid_out", "due"]) == "100.00 68.00"
  })
}

test "two coordinators who pay a host at once don't both succeed" {
  with_two_claims(cast => {
    _ = match_new("A", 240, first_claim_paid)
    statuses = tasks.map_index(2, i => pay_out(cast.food_bank, "CHK-{i}", 100).status())
    expect statuses.has(201) and statuses.has(409)
    expect balance_of(cast.food_bank, ["due"]) == "68.00"
  })
}
