// A coordinator undoes or replaces a match that was wrong.
import keys { KeyChecks }
import tasks
import server/scenarios { Reply }
import ./match_bodies { BodyLine, match_body, pays, pays_employee, refuses }
import ./scenes {
  Cast, balance_of, coordinator, gather, match_new, pay_out, records, standing, submit,
  with_two_claims, work,
}
import ./terms { Terms }

with scenarios
with Keys, KeyChecks = scenes.test_keys()

test "a mistaken match can be undone and made again, even after a payout" {
  with_two_claims(cast => {
    _ = match_new("A", 240, `{"fee":10,"lines":[{"claim_id":1,"paid":250}]}`)
    shown = coordinator().get("/payments/1/match")
    expect shown.json_at("lines") == `[{"claim_id":1,"paid":250.00}]`
    expect shown.json_at("hosts.0") == `{"host_id":1,"gross":175.00,"fee":7.00}`
    _ = pay_out(cast.food_bank, "CHK-1", 168)

    expect coordinator().delete("/payments/1/match").status() == 204
    expect coordinator().delete("/payments/1/match").status() == 404
    expect standing(1) == "unpaid 0.00"
    expect balance_of(cast.food_bank, ["awaited", "due"]) == "175.00 -168.00"

    _ = coordinator().post("/payments/1/match", `{"lines":[{"claim_id":2,"paid":240}]}`)
    expect balance_of(cast.shelter, ["due"]) == "240.00"
    _ = match_new("B", 250, `{"lines":[{"claim_id":1,"paid":250}]}`)
    expect balance_of(cast.food_bank, ["due"]) == "7.00"
  })
}

test "a claim's matches are undone newest first" {
  with_two_claims(_ => {
    _ = match_new("A", 100, `{"lines":[{"claim_id":2,"paid":100}]}`)
    _ = match_new("B", 50, `{"lines":[{"claim_id":2,"paid":50,"refusal":"Budget spent"}]}`)
    expect coordinator().delete("/payments/1/match").text_at("code") == "later_match"
    expect coordinator().delete("/payments/2/match").status() == 204
    expect standing(2) == "unpaid 100.00"
    expect coordinator().delete("/payments/1/match").status() == 204
  })
}

test "a refusal can't be undone while another claim has its hours" {
  with_two_claims(_ => {
    _ = match_new("A", 0, `{"lines":[{"claim_id":1,"refusal":"Form unsigned"}]}`)
    again = gather().int_at("items.0.id")
    expect coordinator().delete("/payments/1/match").status() == 409
    expect standing(1) == "refused 0.00"

    _ = coordinator().post("/claims/{again}/withdraw", "")
    expect coordinator().delete("/payments/1/match").status() == 204
    expect standing(1) == "unpaid 0.00"
  })
}

fn replace_with(advice: Str) -> Reply { coordinator().put("/payments/1/match", advice) }
fn undo() -> Reply { coordinator().delete("/payments/1/match") }

const paying_bo: Str = `{"lines":[{"claim_id":1,"refusal":"No"},{"claim_id":2,"paid":250}]}`
const paying_cy: Str = `{"lines":[{"claim_id":1,"refusal":"No"},{"claim_id":3,"paid":250}]}`

// Claims 1, 2 and 3 are Ann's, Bo's and Cy's, and have been sent. Only Cy's is for the Shelter.
// Payment 1 has refused Ann's and paid Bo's.
fn with_wrong_match(scene: fn(Cast)) {
  scenes.with_cast(cast => {
    for who in [cast.ann, cast.bo] { _ = work(who, cast.food_bank, "2027-02-01", 600) }
    _ = work(cast.cy, cast.shelter, "2027-02-01", 600)
    _ = gather()
    _ = submit(1, "A")
    expect match_new("A", 250, paying_bo).status() == 200
    scene(cast)
  })
}

fn send_again() {
  expect gather().int_at("items.size") == 1 and submit(1, "B").status() == 201
}

test "a match can be replaced once a claim that it refused can't be live again" {
  with_wrong_match(cast => {
    is_sent_again = each(true, false)
    if is_sent_again {
      send_again()
    } else {
      expect cast.ann.client.delete("/employments/1").status() == 204
    }

    others = coordinator().get("/claims?volunteer_id={cast.ann.id}").body
    expect undo().status() == 409
    reply = replace_with(paying_cy)
    expect reply.status() == 200
    expect reply.body == coordinator().get("/payments/1/match").json_at("payment")

    expect [cast.food_bank, cast.shelter].map(site => balance_of(site, ["due"]))
      == ["0.00", "250.00"]
    expect [1, 2, 3].map(id => standing(id)) == ["refused 0.00", "unpaid 0.00", "paid 250.00"]
    expect scenes.stages()[1] == "sent"
    expect coordinator().get("/claims?volunteer_id={cast.ann.id}").body == others
  })
}

test "a replacement that's refused changes nothing" {
  with_wrong_match(cast => {
    send_again()
    before = records()
    short = replace_with(paying_cy.replace("250", "200"))
    expect short.status() == 409 and short.text_at("code") == "unbalanced"
    expect records() == before
    expect replace_with(`{"lines":[{"claim_id":3,"paid":250}]}`).status() == 409
    expect records() == before
    expect cast.ann.client.put("/payments/1/match", paying_cy).status() == 403

    path = "/payments/{scenes.receive(1, "B", 250).int_at("id")}/match"
    undone = coordinator().delete(path)
    for body in [paying_cy, `{}`] {
      reply = coordinator().put(path, body)
      expect reply.status() == undone.status() and reply.body == undone.body
    }
  })
}

test "a match that a later one builds on is refused as it is for undoing" {
  with_two_claims(_ => {
    _ = match_new("A", 100, `{"lines":[{"claim_id":2,"paid":100}]}`)
    _ = match_new("B", 50, `{"lines":[{"claim_id":2,"paid":50}]}`)
    reply = replace_with(`{"lines":[{"claim_id":1,"paid":100}]}`)
    expect reply.text_at("code") == "later_match" and reply.body == undo().body

    expect coordinator().put("/payments/2/match", `{"lines":[{"claim_id":1,"paid":50}]}`).status()
      == 200
    expect [1, 2].map(id => standing(id)) == ["unpaid 50.00", "unpaid 100.00"]
  })
}

test "a new match's lines find employees, hosts and fees as if the old one had been undone" {
  with_two_claims(cast => {
    _ = match_new("A", 170, `{"fee":80,"lines":[{"employee_number":"E9","paid":250}]}`)
    line = BodyLine { ..pays_employee("E9", 175), refusal: "No", refused_hosts: [2] }
    expect replace_with(match_body([line], fee: 5)).json_at("fee") == "5.00"
    expect standing(1) == "short_paid 175.00"
    expect [cast.food_bank, cast.shelter].map(site => balance_of(site, ["due"]))
      == ["170.00", "0.00"]
  })
}

fn file_bys() -> List<Text> {
  scenes.rows(coordinator().get("/claims"), "items", ["file_by"])
}

test "a claim that's refused again keeps its days and file_by, and the others follow the terms" {
  with_wrong_match(cast => {
    _ = scenes.set_terms(1, 2020, Terms { ..scenes.roomy_terms, deadline_days: 30 })
    _ = scenes.correct(cast.food_bank, 1, `{"day":"2027-02-02"}`)
    expect file_bys() == ["2027-05-02", "2027-05-02", "2027-03-03"]

    expect replace_with(paying_bo.replace("No", "Unsigned")).status() == 200
    expect file_bys() == ["2027-05-02", "2027-03-03", "2027-03-03"]
    filing = coordinator().get("/claims/1")
    expect filing.text_at("shifts.0.day") == "2027-02-01"
      and filing.text_at("refusal") == "Unsigned"
    expect replace_with(`{"lines":[{"claim_id":1,"paid":250}]}`).text_at("code") == "claimed"
  })
}

test "a claim that's refused again needs no terms, but one that's paid after all does" {
  with_wrong_match(_ => {
    all_refused = match_body([refuses(1), refuses(2), refuses(3)], unrelated: 250)
    expect replace_with(all_refused).status() == 200
    expect coordinator().delete("/employers/1/terms/2020").status() == 204
    expect replace_with(all_refused).status() == 200

    reply = replace_with(match_body([pays(1, 250), refuses(2), refuses(3)]))
    expect reply.status() == 409 and reply.text_at("error") == "A live claim needs those terms."
  })
}

test "of two replacements and an undoing at once, each is made whole or not at all" {
  with_wrong_match(cast => {
    first = each(0..3)
    statuses = tasks.map_index(3, i => match (first + i) % 3 {
      0 => replace_with(paying_cy).status()
      1 => replace_with(paying_bo).status()
      else => undo().status()
    })

    expect statuses.count(status => status == 204) == 1
      and statuses.all(status => status is 200 | 204 | 404)
    expect [1, 2, 3].all(id => standing(id) == "unpaid 0.00")
    expect [cast.food_bank, cast.shelter].all(site => balance_of(site, ["due"]) == "0.00")
  })
}

test "replacing a match after a payout leaves a host owing, until later grants make it up" {
  scenes.with_cast(cast => {
    _ = work(cast.ann, cast.food_bank, "2027-02-01", 600, "08:00")
    _ = work(cast.bo, cast.shelter, "2027-02-01", 600, "08:00")
    _ = gather()
    _ = submit(1, "A")
    expect match_new("A", 240, match_body([pays(1, 250)], fee: 10)).status() == 200
    expect pay_out(cast.food_bank, "CHK-1", 240).text_at("paid_on") == "2027-03-01"

    expect replace_with(match_body([pays(2, 250)], fee: 10)).status() == 200
    sites = [cast.food_bank, cast.shelter]
    expect sites.map(site => balance_of(site, ["due"])) == ["-240.00", "240.00"]
    expect pay_out(cast.food_bank, "CHK-2", 0.01).status() == 409

    expect match_new("B", 250, match_body([pays(1, 250)])).status() == 200
    expect balance_of(cast.food_bank, ["due"]) == "10.00"
    expect sites.map(site => coordinator().get("/payouts?host_id={site.id}").int_at("items.size"))
      == [1, 0]
  })
}
