import keys { KeyChecks }
import tasks
import server/scenarios
import ./scenes { add_employer, coordinator, gather, match_new, receive, standing, with_two_claims }

with scenarios
with Keys, KeyChecks = scenes.test_keys()

test "a lump pays several people's claims, less a fee" {
  with_two_claims(_ => {
    advice =
      `{"fee":15,"unrelated":40,"lines":[{"claim_id":1,"paid":250},{"claim_id":2,"paid":500}]}`
    expect match_new("A", 775, advice).json_at("is_matched") == "true"
    expect standing(1) == "paid 250.00" and standing(2) == "paid 500.00"
    expect coordinator().get("/claims?status=unpaid").int_at("items.size") == 0
    expect coordinator().post("/payments/1/match", advice).text_at("code") == "matched"
    expect coordinator().delete("/payments/1").text_at("code") == "matched"
  })
}

test "a refused line's hours can be claimed again" {
  with_two_claims(_ => {
    advice = `{"lines":[{"claim_id":1,"paid":250},{"claim_id":2,"refusal":"Form unsigned"}]}`
    expect match_new("A", 250, advice).status() == 200
    expect standing(2) == "refused 0.00"
    expect coordinator().get("/claims/2").text_at("refusal") == "Form unsigned"

    again = gather()
    expect again.int_at("items.size") == 1 and again.json_at("items.0.amount") == "500.00"
    expect match_new("B", 500, `{"lines":[{"claim_id":2,"paid":500}]}`).text_at("code") == "closed"
  })
}

test "a claim that's paid in part keeps its hours, even once the rest is refused" {
  with_two_claims(_ => {
    _ = match_new("A", 100, `{"lines":[{"claim_id":2,"paid":100}]}`)
    expect standing(2) == "unpaid 100.00"
    expect coordinator().post("/claims/2/withdraw", "").status() == 409

    _ = match_new("B", 0, `{"lines":[{"claim_id":2,"refusal":"Budget spent"}]}`)
    expect standing(2) == "short_paid 100.00"
    expect gather().int_at("items.size") == 0
  })
}

test "advice that doesn't fit changes nothing" {
  with_two_claims(_ => {
    path = "/payments/{receive(1, "A", 300).int_at("id")}/match"
    for (code, advice) in [
      ("unbalanced", `{"lines":[{"claim_id":2,"paid":300.01}]}`),
      ("unbalanced", `{"fee":0.01,"lines":[{"claim_id":2,"paid":300}]}`),
      ("overpaid", `{"lines":[{"claim_id":2,"paid":49.99},{"claim_id":1,"paid":250.01}]}`),
      ("no_claim", `{"lines":[{"claim_id":1,"paid":150},{"claim_id":1,"paid":150}]}`),
      ("no_claim", `{"lines":[{"claim_id":1,"paid":150},{"claim_id":9,"paid":150}]}`),
    ] {
      expect coordinator().post(path, advice).text_at("code") == code
    }

    expect coordinator().post(path, `{"unrelated":300,"lines":[{"claim_id":1}]}`).status() == 400
    expect coordinator().post(path, `{"unrelated":301,"fee":1,"lines":[]}`).status() == 400

    other = "/payments/{receive(add_employer("Bolt"), "A", 250).int_at("id")}/match"
    reply = coordinator().post(other, `{"lines":[{"claim_id":1,"paid":250}]}`)
    expect reply.text_at("code") == "no_claim"
    expect standing(1) == "unpaid 0.00" and standing(2) == "unpaid 0.00"
  })
}

test "of two payments that are matched to one claim at once, only one pays it" {
  with_two_claims(_ => {
    advice = `{"lines":[{"claim_id":1,"paid":250}]}`
    statuses = tasks.map_index(2, i => match_new("ACH-{i}", 250, advice).status())
    expect statuses.has(200) and statuses.has(409)
    expect standing(1) == "paid 250.00"
  })
}
