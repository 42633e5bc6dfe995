import json
import keys { KeyChecks }
import server/scenarios
import ./match_bodies { match_body, pays_employee }
import ./scenes {
  add_employer, add_site, add_volunteer, coordinator, employ, gathered, with_server, work,
}

with scenarios
with Keys, KeyChecks = scenes.test_keys()

test "a claim shows what the employer needs, to the coordinator and its volunteer alone" {
  with_server(() => {
    (ann, bo) = (add_volunteer("ann"), add_volunteer("bo"))
    (food_bank, shelter, _) = (add_site("Food Bank"), add_site("Shelter"), add_employer("Acme"))
    period = `{"employer_id":1,"employee_number":"E7","first_day":"2020-01-01"}`
    _ = ann.client.post("/volunteers/{ann.id}/employments", period)
    _ = work(ann, shelter, "2027-02-02", 420)
    _ = work(ann, food_bank, "2027-02-01", 420)
    id = scenes.gather().int_at("items.0.id")

    for client in [ann.client, coordinator()] {
      expect client.get("/claims?status=unpaid").int_at("items.0.id") == id
      filing = client.get("/claims/{id}")
      expect filing.json_at("volunteer") == `{"name":"ann","employee_number":"E7"}`
      expect filing.json_at("shifts.0.amount") == "175.00"
      expect filing.text_at("shifts.1.host_name") == "Shelter"
      expect filing.int_at("shifts.1.minutes") == 180
    }

    for client in [bo.client, food_bank.client] {
      expect client.get("/claims").int_at("items.size") == 0
      expect client.get("/claims/{id}").status() == 404
    }
  })
}

test "a filing is the claim as it's listed, and then its volunteer and its shifts" {
  scenes.with_two_claims(_ => {
    if each(false, true) { _ = coordinator().post("/claims/2/withdraw", "") }
    expect coordinator().get("/claims/2").body
      == coordinator().get("/claims").json_at("items.1").trim_suffix("}")
        + `,"volunteer":{"name":"Bo","employee_number":"E7"},"shifts":[{"shift_id":3,"host_id":2,`
        + `"host_name":"Shelter","day":"2027-02-01","minutes":1200,"amount":500.00}]}`
  })
}

test "a claim keeps its employee number when its volunteer is hired again" {
  with_server(() => {
    (ann, acme) = (add_volunteer("ann"), add_employer("Acme"))
    period =
      `{"employer_id":1,"employee_number":"E7","first_day":"2020-01-01","last_day":"2027-02-10"}`
    _ = ann.client.post("/volunteers/{ann.id}/employments", period)
    _ = work(ann, add_site("Food Bank"), "2027-02-01", 600)
    _ = scenes.gather()

    expect employ(ann, acme, "2027-06-01").status() == 201
    expect coordinator().get("/claims/1").json_at("volunteer")
      == `{"name":"ann","employee_number":"E7"}`
  })
}

// The volunteer has three jobs at Acme, each for a month, and then one at Bolt.
test "a claim is filed under its employer's newest number when it's made, and a line finds it" {
  numbers: [Str?; 3] = [each("A", none), each("B", none), each("C", none)]
  with_server(() => {
    (ann, food_bank) = (add_volunteer("ann"), add_site("Food Bank"))
    (acme, _) = (add_employer("Acme"), add_employer("Bolt"))
    path = "/volunteers/{ann.id}/employments"
    _ = ann.client.post(path, `{"employer_id":2,"employee_number":"X","first_day":"2027-03-01"}`)
    for at, month in ["2026-12", "2027-01", "2027-02"] {
      period = json.object()
        .put("employer_id", acme)
        .put("employee_number", numbers[at])
        .put("first_day", "{month}-01")
        .put("last_day", "{month}-28")
      expect ann.client.post(path, period.finish()).status() == 201
      _ = work(ann, food_bank, "{month}-01", 600)
      expect gathered(["employer_id", "minutes", "amount"]) == ["1 600 250.00"]
    }

    var newest: Str? = none
    for id in 1..=3 {
      newest = numbers[id - 1] else newest
      expect coordinator().get("/claims/{id}").json_at("volunteer")
        == json.encode(Filer { name: "ann", employee_number: newest })

      number = newest else continue
      advice = match_body([pays_employee(number, 250)])
      expect scenes.match_new("for {id}", 250, advice).status() == 200
      expect coordinator().get("/claims/{id}").text_at("status") == "paid"
    }
  })
}
