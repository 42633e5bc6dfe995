import keys { KeyChecks }
import server/scenarios
import ./scenes {
  add_employee, add_employer, add_site, coordinator, set_deadline, with_server, work,
}

with scenarios
with Keys, KeyChecks = scenes.test_keys()

// Starts a scene in which Ann and Bo, who are accounts 2 and 3, could each claim a grant from Acme.
fn with_two_grants(scene: fn()) {
  with_server(() => {
    acme = add_employer("Acme")
    (people, food_bank) =
      (["ann", "bo"].map(name => add_employee(name, acme)), add_site("Food Bank"))
    for person in people { _ = work(person, food_bank, "2027-02-01", 600) }
    scene()
  })
}

fn claimants() -> List<Text> {
  scenes.rows(coordinator().get("/claims"), "items", ["volunteer_id"])
}

test "a gathering that's meant for one person doesn't claim for everyone" {
  with_two_grants(() => {
    for (query, body, fault) in [
      ("?volunteer=2", "", "volunteer: isn't a filter"),
      ("?volunteer_id=", "", "volunteer_id: can't be blank"),
      ("", `{"volunteer_id": 2}`, "go in the query"),
    ] {
      reply = coordinator().post("/claims/gather{query}", body)
      expect reply.status() == 400 and reply.text_at("error").contains(fault)
      expect claimants().is_empty()
    }

    expect coordinator().post("/claims/gather?volunteer_id=2", `{}`).status() == 200
    expect claimants() == ["2"]
  })
}

// Parts of a request to gather. One that's understood lets these volunteers be claimed for.
table Param    | text: Str                      | is_understood: Bool | allows: [Str] {
  ann          | "volunteer_id=2"               | true                | ["2"]
  escaped      | "volunteer%5Fid=%33"           | true                | ["3"]
  nobody       | "volunteer_id=99"              | true                | []
  acme         | "employer_id=1"                | true                | ["2", "3"]
  nothing      | ""                             | true                | ["2", "3"]
  misspelled   | "employer=1"                   | false               | []
  capitals     | "Volunteer_Id=2"               | false               | []
  of_a_list    | "limit=1"                      | false               | []
  unnamed      | "=2"                           | false               | []
  bare         | "2"                            | false               | []
  blank        | "employer_id="                 | false               | []
  space        | "volunteer_id=%20"             | false               | []
  no_value     | "volunteer_id"                 | false               | []
  null         | "volunteer_id=null"            | false               | []
  not_text     | "%FF=2"                        | false               | []
  run_together | "employer_id=1;volunteer_id=2" | false               | []
}

table Body    | text: Str               | is_understood: Bool {
  absent      | ""                      | true
  empty       | `{}`                    | true
  spaced      | " \{ }\n"               | true
  filter      | `{"employer_id":1}`     | false
  null_filter | `{"volunteer_id":null}` | false
  form        | "volunteer_id=2"        | false
  list        | "[]"                    | false
  null        | "null"                  | false
  trailing    | `{}{"volunteer_id":2}`  | false
}

// Gives `attempt` each query and body, and the volunteers that they allow, or none for a 400.
fn try_each_request(attempt: fn(Str, Str, List<Str>?)) {
  for first in Param.all {
    for second in Param.all {
      is_repeated = [first, second].all(each => each is :ann | :escaped | :nobody)
        or (first, second) == (:acme, :acme)
      is_understood = first.is_understood and second.is_understood and not is_repeated
      expected = first.allows.filter(id => second.allows.has(id))
      attempt("?{first.text}&{second.text}", "", if is_understood { expected } else { none })
    }
  }

  for body in Body.all {
    attempt("", body.text, if body.is_understood { ["2", "3"] } else { none })
  }
}

test "a gathering obeys all of its request, or else claims nothing" {
  set_time_limit(5m)
  with_two_grants(() => try_each_request(expect_gathering))
}

// Expects claims for just these volunteers, and withdraws them. With none, it expects a 400.
fn expect_gathering(query: Str, body: Str, expected: List<Str>?) {
  reply = coordinator().post("/claims/gather{query}", body)
  expect reply.status() == if expected is none { 400 } else { 200 }

  unpaid = coordinator().get("/claims?status=unpaid")
  expect scenes.rows(unpaid, "items", ["volunteer_id"]).join(" ") == (expected else []).join(" ")
  for id in scenes.rows(unpaid, "items", ["id"]) {
    _ = coordinator().post("/claims/{id}/withdraw", "")
  }
}

test "withdrawing the missed claims obeys all of its request, or else withdraws nothing" {
  set_time_limit(5m)
  with_two_grants(() => {
    scenes.on_february(1, () => {
      set_deadline(2020, 0)
      _ = scenes.gather()
    })

    expect scenes.withdraw_missed("?employer_id=2").int_at("items.size") == 0
    try_each_request((query, body, expected) => {
      reply = scenes.withdraw_missed(query, body)
      expect reply.status() == if expected is none { 400 } else { 200 }
      if expected is some(ids) {
        expect scenes.rows(reply, "items", ["volunteer_id"]).sorted().join(" ") == ids.join(" ")
        scenes.on_february(1, () => expect scenes.gather().int_at("items.size") == ids.size)
      }

      expect coordinator().get("/claims?stage=missed").int_at("items.size") == 2
    })
  })
}
