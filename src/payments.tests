import keys { KeyChecks }
import server/scenarios
import ./scenes { add_employer, coordinator, receive, with_server }

with scenarios
with Keys, KeyChecks = scenes.test_keys()

test "an employer's payment is recorded once, and waits to be matched" {
  with_server(() => {
    (acme, bolt) = (add_employer("Acme"), add_employer("Bolt"))
    id = receive(acme, "ACH-1", 490).int_at("id")
    expect receive(acme, "ach-1 ", 490).text_at("code") == "duplicate"
    expect receive(bolt, "ACH-1", 0).status() == 201
    expect coordinator().get("/payments?is_matched=false").int_at("items.size") == 2
    expect coordinator().get("/payments?employer_id={acme}").json_at("items.0.amount") == "490.00"

    expect coordinator().delete("/payments/{id}").status() == 204
    expect receive(acme, "ACH-1", 409).status() == 201
  })
}

test "a payment needs an employer, a past date and an amount in range" {
  with_server(() => {
    acme = add_employer("Acme")
    expect receive(acme + 1, "ACH-1", 1).status() == 404
    expect receive(acme, "ACH-1", each(-0.01, 1_000_000_000.01)).status() == 400
    early = `{"employer_id":1,"reference":"x","received_on":"2027-03-02","amount":1}`
    expect coordinator().post("/payments", early).status() == 400
  })
}
