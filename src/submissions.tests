import keys { KeyChecks }
import tasks
import server/scenarios
import ./scenes {
  coordinator, gather, match_new, on_february, refusal, stages, submit, with_cast, with_two_claims,
  work,
}
import ./terms { Terms }

with scenarios
with Keys, KeyChecks = scenes.test_keys()

// Ann's claim 1 asks Acme for 250, and Bo's claim 2 for 500. Di's claim 3 asks Bolt for 250.
fn with_three_claims(scene: fn(scenes.Cast)) {
  with_cast(cast => {
    di = scenes.add_employee("Di", scenes.add_employer("Bolt"))
    for (who, minutes) in [(cast.ann, 600), (cast.bo, 1200), (di, 600)] {
      _ = work(who, cast.food_bank, "2027-02-01", minutes)
    }

    _ = gather()
    scene(cast)
  })
}

test "a submission takes every ready claim on its employer, under a new reference" {
  with_three_claims(cast => {
    expect stages() == ["to_send", "to_send", "to_send"]
    sent = submit(1, "MAR")
    expect sent.status() == 201
    expect sent.body
      == `{"id":1,"employer_id":1,"reference":"MAR","sent_on":"2027-03-01",`
        + `"claim_count":2,"amount":750.00,"paid":0.00,"outstanding":750.00}`
    expect stages() == ["sent", "sent", "to_send"]

    expect refusal(submit(1, "mar")) == "409 duplicate"
    expect refusal(submit(1, " Mar", claim_ids: [3])) == "409 duplicate"
    expect refusal(submit(1, "MAR-2")) == "409 nothing_to_send"
    expect submit(2, "MAR").int_at("claim_count") == 1

    fields = ["stage", "submission_id", "sent_on"]
    expect scenes.rows(cast.ann.client.get("/claims"), "items", fields) == ["sent 1 2027-03-01"]
    expect cast.ann.client.get("/claims/1").text_at("sent_on") == "2027-03-01"
  })
}

test "a claim is only sent on a day from its made_on through its file_by" {
  with_cast(cast => {
    on_february(10, () => {
      _ = work(cast.ann, cast.food_bank, "2026-12-01", 600)
      _ = work(cast.bo, cast.food_bank, "2026-11-30", 600)
      _ = gather()
    })

    both = submit(1, "A", claim_ids: [1, 2])
    expect refusal(both) == "409 not_ready"
    expect both.text_at("error") == "Nothing was sent. Claim 2 has a file_by before sent_on."
    expect stages() == ["to_send", "missed"]
    expect submit(1, "A").int_at("claim_count") == 1
    expect stages() == ["sent", "missed"]

    expect submit(1, "B", "2027-03-02", [2]).status() == 400
    early = submit(1, "B", "2027-02-09", [2])
    expect refusal(early) == "409 not_ready" and early.contains("Claim 2 was made after sent_on")
    day = each("2027-02-10", "2027-02-28")
    sent = submit(1, "B", day, [2, 2])
    expect sent.int_at("claim_count") == 1 and sent.json_at("amount") == "250.00"
    expect stages() == ["sent", "sent"]
    expect coordinator().get("/claims/2").text_at("sent_on") == day
  })
}

test "a submission that names claims takes just those, or says which aren't ready and why" {
  with_three_claims(cast => {
    _ = coordinator().post("/claims/1/withdraw", "")
    _ = work(cast.cy, cast.food_bank, "2027-02-01", 600)
    _ = gather()
    _ = match_new("A", 1, `{"lines":[{"claim_id":2,"paid":1}]}`)
    expect submit(1, "A", claim_ids: [4]).int_at("claim_count") == 1

    expect submit(1, "B", claim_ids: [1, 2, 3, 4, 5, 6, 1]).text_at("error")
      == "Nothing was sent. Claim 1 is withdrawn. Claim 2 has already been sent. "
        + "Claim 3 is on another employer. Claim 4 has already been sent. Claim 6 doesn't exist."
    many = submit(1, "B", claim_ids: List.filled_by(100, n => 100 + n))
    expect many.text_at("error").ends_with("Claim 119 doesn't exist. In all, 100 aren't ready.")

    expect submit(1, "B", claim_ids: []).status() == 400
    expect submit(1, " ").status() == 400 and submit(3, "B").status() == 404
    misspelled = `{"employer_id":1,"reference":"B","claim_id":[5]}`
    expect coordinator().post("/submissions", misspelled).status() == 400
    expect stages() == ["-", "sent", "to_send", "sent", "to_send"]
    expect submit(1, "B").int_at("claim_count") == 1
  })
}

test "a claim in a submission can't be withdrawn, and stays in it whatever its status" {
  with_two_claims(_ => {
    _ = submit(1, "A")
    expect refusal(coordinator().post("/claims/1/withdraw", "")) == "409 sent"
    _ = match_new("A", 250, `{"lines":[{"claim_id":1,"paid":250},{"claim_id":2,"refusal":"No"}]}`)
    expect refusal(coordinator().post("/claims/1/withdraw", "")) == "409 sent"
    expect scenes.rows(coordinator().get("/claims"), "items", [
      "status", "submission_id", "sent_on",
    ]) == ["paid 1 2027-03-01", "refused 1 2027-03-01"]
    expect stages() == ["-", "-"]

    expect coordinator().delete("/payments/1/match").status() == 204
    expect stages() == ["sent", "sent"]
  })
}

// Shows a submission's amount, what it has been paid and what's outstanding.
fn totals(id: Int) -> Text {
  shown = coordinator().get("/submissions/{id}")
  ["amount", "paid", "outstanding"].map(field => shown.json_at(field)).join(" ")
}

fn listed(query: Str) -> List<Text> {
  scenes.rows(coordinator().get("/submissions{query}"), "items", ["reference"])
}

test "a submission is open until its claims are paid or refused" {
  with_three_claims(cast => {
    sent = submit(1, "MAR")
    expect coordinator().get("/submissions/1").body == sent.body
    expect coordinator().get("/submissions").json_at("items.0") == sent.body
    expect coordinator().get("/submissions/2").status() == 404

    _ = match_new(
      "A",
      340,
      `{"fee":10,"lines":[{"claim_id":1,"paid":250},{"claim_id":2,"paid":100}]}`,
    )
    expect cast.ann.client.get("/claims/1").text_at("sent_on") == "2027-03-01"
    expect stages() == ["-", "sent", "to_send"]
    expect totals(1) == "750.00 350.00 400.00"
    expect listed("?is_open=true") == ["MAR"] and listed("?is_open=false").is_empty()

    _ = match_new("B", 0, `{"lines":[{"claim_id":2,"refusal":"Budget spent"}]}`)
    expect totals(1) == "750.00 350.00 0.00"
    expect listed("?is_open=true").is_empty() and listed("?is_open=false") == ["MAR"]
  })
}

test "submissions are listed by employer and by page, to a coordinator alone" {
  with_three_claims(cast => {
    _ = submit(1, "A", claim_ids: [2])
    _ = submit(2, "B")
    _ = submit(1, "C")
    expect [1, 2, 3].map(id => totals(id))
      == ["500.00 0.00 500.00", "250.00 0.00 250.00", "250.00 0.00 250.00"]
    expect listed("?employer_id=1&is_open=true") == ["A", "C"]
    expect listed("?limit=2") == ["A", "B"]
    expect listed("?after={coordinator().get("/submissions?limit=2").text_at("next")}") == ["C"]

    for client in [cast.ann.client, cast.food_bank.client] {
      for path in ["/submissions", "/submissions/3"] { expect client.get(path).status() == 403 }
    }
  })
}

test "a corrected deadline can make a claim missed, but not one that's sent" {
  with_two_claims(_ => {
    _ = submit(1, "A", claim_ids: [1])
    expect scenes.set_terms(1, 2020, Terms { ..scenes.usual_terms, deadline_days: 10 }).status()
      == 204
    expect scenes.rows(coordinator().get("/claims"), "items", ["file_by"])
      == ["2027-02-11", "2027-02-11"]
    expect stages() == ["sent", "missed"]
    expect refusal(submit(1, "B")) == "409 nothing_to_send"

    _ = scenes.set_terms(1, 2020, scenes.usual_terms)
    expect stages() == ["sent", "to_send"]
  })
}

test "of two submissions and a withdrawal at once, exactly one gets the claim" {
  scenes.with_cast(cast => {
    _ = work(cast.ann, cast.food_bank, "2027-02-01", 600)
    _ = gather()
    (first, names_it) = (each(0..3), each(false, true))
    statuses = tasks.map_index(3, i => match (first + i) % 3 {
      0 => coordinator().post("/claims/1/withdraw", "").status()
      1 => submit(1, "A").status()
      else => submit(1, "B", claim_ids: if names_it { [1] } else { none }).status()
    })

    shown = coordinator().get("/claims/1")
    expect (
      statuses.sorted().map(status => "{status}").join(" "),
      shown.text_at("status"),
      shown.contains("submission_id"),
    ) is ("200 409 409", "withdrawn", false) | ("201 409 409", "unpaid", true)
  })
}

test "deleting a submission frees its claims and its reference, unless one has been answered" {
  scenes.with_cast(cast => {
    _ = work(cast.ann, cast.food_bank, "2027-02-01", 600)
    unsent = gather().json_at("items.0")
    _ = submit(1, "MAR")
    expect refusal(coordinator().post("/claims/1/withdraw", "")) == "409 sent"
    expect coordinator().delete("/submissions/1").status() == 204
    expect coordinator().delete("/submissions/1").status() == 404
    expect stages() == ["to_send"] and coordinator().get("/claims").json_at("items.0") == unsent

    id = submit(1, "MAR").int_at("id")
    _ = match_new("A", 0, `{"lines":[{"claim_id":1,"refusal":"Form unsigned"}]}`)
    expect refusal(coordinator().delete("/submissions/{id}")) == "409 answered"
    expect gather().text_at("items.0.stage") == "to_send"
    expect coordinator().post("/claims/2/withdraw", "").status() == 200
    expect coordinator().delete("/payments/1/match").status() == 204
    expect stages() == ["sent", "-"] and totals(id) == "250.00 0.00 250.00"
    expect coordinator().delete("/submissions/{id}").status() == 204
  })
}

test "deleting a submission leaves the others, and doesn't mind their answers" {
  with_two_claims(_ => {
    for id in [1, 2] { _ = submit(1, "for {id}", claim_ids: [id]) }
    _ = match_new("A", 1, `{"lines":[{"claim_id":2,"paid":1}]}`)
    expect refusal(coordinator().delete("/submissions/2")) == "409 answered"
    expect coordinator().delete("/submissions/1").status() == 204
    expect stages() == ["to_send", "sent"] and listed("") == ["for 2"]
    expect totals(2) == "500.00 1.00 499.00"
  })
}

test "a refusal can't be undone once its hours have been sent again" {
  with_two_claims(_ => {
    _ = submit(1, "A")
    _ = match_new("A", 0, `{"lines":[{"claim_id":1,"refusal":"Form unsigned"}]}`)
    _ = gather()
    expect submit(1, "B").json_at("amount") == "250.00"
    expect coordinator().delete("/payments/1/match").status() == 409
    expect totals(1) == "750.00 0.00 500.00"
  })
}

test "a claim that's withdrawn as its submission is deleted and made again ends in one state" {
  with_two_claims(_ => {
    _ = submit(1, "A", claim_ids: [1])
    first = each(0..3)
    replies = tasks.map_index(3, i => match (first + i) % 3 {
      0 => coordinator().delete("/submissions/1").status()
      1 => coordinator().post("/claims/1/withdraw", "").status()
      else => submit(1, "B", claim_ids: [1]).status()
    })

    statuses = replies.sorted().map(status => "{status}").join(" ")
    expect (statuses, stages()[0], listed("").join(" ")) is ("200 204 409", "-", "")
      | ("201 204 409", "sent", "B")
      | ("204 409 409", "to_send", "")
  })
}
