// A coordinator replaces a match that was wrong.
import keys { KeyChecks }
import server/scenarios { Reply }
import ./scenes { Staff, balance_of, coordinator, gather, standing, submit, work }

with scenarios
with Keys, KeyChecks = scenes.test_keys()

fn replace_with(advice: Str) -> Reply { coordinator().put("/payments/1/match", advice) }
fn undo() -> Reply { coordinator().delete("/payments/1/match") }

const paying_bo: Str = `{"lines":[{"claim_id":1,"refusal":"No"},{"claim_id":2,"paid":250}]}`
const paying_cy: Str = `{"lines":[{"claim_id":1,"refusal":"No"},{"claim_id":3,"paid":250}]}`

// Claims 1, 2 and 3 are Ann's, Bo's and Cy's, and have been sent. Only Cy's is for the Shelter.
// Payment 1 has refused Ann's and paid Bo's.
fn with_wrong_match(scene: fn(Staff)) {
  scenes.with_staff(staff => {
    for who in [staff.ann, staff.bo] { _ = work(who, staff.food_bank, "2027-02-01", 600) }
    _ = work(staff.cy, staff.shelter, "2027-02-01", 600)
    _ = gather()
    _ = submit(1, "A")
    expect scenes.match_new("A", 250, paying_bo).status() == 200
    scene(staff)
  })
}

fn send_again() {
  expect gather().int_at("items.size") == 1 and submit(1, "B").status() == 201
}

fn records() -> List<Text> {
  ["/payments/1/match", "/claims", "/balances"].map(path => coordinator().get(path).body)
}

test "a match can be replaced once a claim that it refused can't be live again" {
  with_wrong_match(staff => {
    is_sent_again = each(true, false)
    if is_sent_again {
      send_again()
    } else {
      expect staff.ann.client.delete("/employments/1").status() == 204
    }

    others = coordinator().get("/claims?volunteer_id={staff.ann.id}").body
    expect undo().status() == 409
    reply = replace_with(paying_cy)
    expect reply.status() == 200
    expect reply.body == coordinator().get("/payments/1/match").json_at("payment")

    expect [staff.food_bank, staff.shelter].map(site => balance_of(site, ["due"]))
      == ["0.00", "250.00"]
    expect [1, 2, 3].map(id => standing(id)) == ["refused 0.00", "unpaid 0.00", "paid 250.00"]
    expect scenes.stages()[1] == "sent"
    expect coordinator().get("/claims?volunteer_id={staff.ann.id}").body == others
  })
}

test "a replacement that's refused changes nothing" {
  with_wrong_match(staff => {
    send_again()
    before = records()
    short = replace_with(paying_cy.replace("250", "200"))
    expect short.status() == 409 and short.text_at("code") == "unbalanced"
    expect records() == before
    expect replace_with(`{"lines":[{"claim_id":3,"paid":250}]}`).status() == 409
    expect records() == before
    expect staff.ann.client.put("/payments/1/match", paying_cy).status() == 403

    path = "/payments/{scenes.receive(1, "B", 250).int_at("id")}/match"
    undone = coordinator().delete(path)
    for body in [paying_cy, `{}`] {
      reply = coordinator().put(path, body)
      expect reply.status() == undone.status() and reply.body == undone.body
    }
  })
}
