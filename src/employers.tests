import keys { KeyChecks }
import server/scenarios
import ./scenes { add_volunteer, coordinator, usual_terms, with_server }

with scenarios
with Keys, KeyChecks = scenes.test_keys()

test "an employer's terms can be set, corrected and removed for each year" {
  with_server(() => {
    (acme, ann) = (scenes.add_employer("Acme"), add_volunteer("ann"))
    expect scenes.set_terms(acme, 2028, Terms { ..usual_terms, yearly_cap: 900 }).status() == 204
    expect scenes.set_terms(acme, 2028, Terms { ..usual_terms, yearly_cap: 750 }).status() == 204

    listed = ann.client.get("/employers/{acme}/terms")
    expect listed.int_at("items.size") == 2 and listed.int_at("items.1.from_year") == 2028
    expect listed.json_at("items.0.terms.yearly_cap") == "500.00"
    expect listed.json_at("items.1.terms.yearly_cap") == "750.00"

    expect ann.client.delete("/employers/{acme}/terms/2028").status() == 403
    expect coordinator().delete("/employers/{acme}/terms/2028").status() == 204
    expect ann.client.get("/employers/{acme}/terms").int_at("items.size") == 1
  })
}

test "senseless terms, an unknown employer and a second one of a name are refused" {
  with_server(() => {
    acme = scenes.add_employer("Acme")
    good = json.encode(usual_terms)
    for (from, to) in [("600", "0"), ("250.00", "0"), ("250.00", "0.001"), ("500.00", "-1")] {
      expect coordinator().put("/employers/{acme}/terms/2027", good.replace(from, to)).status()
        == 400
    }

    expect scenes.set_terms(acme + 1, 2027, usual_terms).status() == 404
    expect coordinator().post("/employers", `{"name":"ACME"}`).text_at("code") == "name_taken"
  })
}
