import keys { KeyChecks }
import server/scenarios
import ./scenes { coordinator, gather, set_number, submit, with_cast, work }

with scenarios
with Keys, KeyChecks = scenes.test_keys()

test "a sheet has a row for each shift of each claim, and only a coordinator gets it" {
  scenes.with_server(() => {
    cast = scenes.add_cast(anns_name: "Lee, Ann")
    set_number(2, "=E7")
    set_number(3, none)
    _ = work(cast.ann, cast.shelter, "2027-02-02", 400)
    _ = work(cast.ann, cast.food_bank, "2027-02-01", 400)
    _ = work(cast.bo, cast.food_bank, "2027-02-03", 600)
    _ = work(cast.cy, cast.food_bank, "2027-02-04", 600)
    _ = gather()
    expect submit(1, "MAR").json_at("amount") == "750.00"

    sheet = coordinator().get("/submissions/1/sheet")
    expect sheet.header("content-type") == "text/csv; charset=utf-8"
    expect sheet.body
      == """
        claim_id,volunteer,employee_number,host,day,minutes,amount
        1,"Lee, Ann",E9,Food Bank,2027-02-01,400,166.66
        1,"Lee, Ann",E9,Shelter,2027-02-02,200,83.34
        2,Bo,'=E7,Food Bank,2027-02-03,600,250.00
        3,Cy,,Food Bank,2027-02-04,600,250.00

        """.replace("\n", "\r\n")

    expect coordinator().get("/submissions/2/sheet").status() == 404
    for client in [cast.ann.client, cast.food_bank.client] {
      expect client.get("/submissions/1/sheet").status() == 403
    }
  })
}

test "a sheet has only its own claims, as they were filed, whatever happens to them" {
  with_cast(cast => {
    for (start, site) in [("14:00", cast.food_bank), ("08:00", cast.shelter)] {
      _ = work(cast.ann, site, "2027-02-01", 300, start)
    }

    for who in [cast.bo, cast.cy] { _ = work(who, cast.food_bank, "2027-01-01", 600) }
    _ = gather()
    _ = submit(1, "A", claim_ids: [3, 1])
    _ = submit(1, "B")
    sheet = coordinator().get("/submissions/1/sheet").body
    expect sheet.lines()[1..].join(" ")
      == "1,Ann,E9,Shelter,2027-02-01,300,125.00 1,Ann,E9,Food Bank,2027-02-01,300,125.00 "
        + "3,Cy,E5,Food Bank,2027-01-01,600,250.00"

    advice = `{"lines":[{"claim_id":1,"refusal":"No"},{"claim_id":3,"paid":250}]}`
    expect scenes.match_new("A", 250, advice).status() == 200
    expect cast.shelter.client.post("/shifts/2/reject", "").status() == 200
    expect cast.ann.client.delete("/shifts/2").status() == 409
    set_number(3, "E1")
    expect coordinator().get("/submissions/1/sheet").body == sheet
  })
}

test "no name or number on a sheet can run as a formula, or break out of its cell" {
  scenes.with_server(() => {
    (name, number, host) = ("@SUM(A1)\",\n=1", "-5", "+ Care")
    ann = scenes.add_volunteer(name)
    _ = scenes.employ(ann, scenes.add_employer("Acme"), "2020-01-01")
    set_number(1, number)
    _ = work(ann, scenes.add_site(host), "2027-02-01", 600)
    _ = gather()
    _ = submit(1, "A")

    [_, cells] =
      csv.rows(coordinator().get("/submissions/1/sheet").body, ',') else panic("it has one row")
    expect cells[1..4].join("|") == "'{name}|'{number}|'{host}"
  })
}

test "only text that starts with a formula's sign gets an apostrophe" {
  text = each("=", "+", "-", "@") + each("", "1", "E7")
  expect defused(text) == "'{text}"
  expect defused("\t\r\n{text}") == "'\t\r\n{text}"
  for before in ["a", "1", "'", "é", "a,"] { expect defused(before + text) == before + text }
  expect defused("") == "" and defused("\tAnn") == "\tAnn"
}
