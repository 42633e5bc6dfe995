// Tests of the whole service, across all of its routes.
import keys { KeyChecks }
import sql
import server/access_test { Customer }
import server/db { Schema }
import server/request_search
import server/scenarios { kill, start }
import server/test_db
import ./match_bodies { match_body, pays }
import ./scenes {
  add_employee, add_employer, add_site, balance_of, coordinator, gather, log, pay_out, receive,
  with_two_claims, work,
}

with scenarios
with Keys, KeyChecks = scenes.test_keys()

// These tests know whose a record is by its id, so no two tables may use the same numbers.
const distinct_ids: Sql = """
  select setval(name || '_id_seq', 100000 * n)
  from unnest(array['account', 'host', 'employer', 'employment', 'shift', 'claim', 'payment', 'payout',
      'submission'])
    with ordinality as tables (name, n)
  """

fn with_distinct_ids(scene: fn()) {
  test_db.run(main, database.Migrations.steps, inserts: [distinct_ids], scene)
}

// A customer here is a volunteer and the host that they help. The set-up sends every kind of write,
// since the tests below start from its requests.
fn set_up_pair(name: Str) -> Customer {
  (site, employer_id) = (add_site("{name} pantry"), add_employer("{name} works"))
  _ = scenes.set_terms(employer_id, 2030, scenes.usual_terms)

  volunteer = add_employee(name, employer_id)
  old_job = scenes.employ(volunteer, employer_id, "2019-01-01", "2019-06-30").int_at("id")
  corrected = scenes.period_body(employer_id, "2019-01-01", "2019-07-31")
  expect volunteer.client.put("/employments/{old_job}", corrected).status() == 200

  _ = work(volunteer, site, "2027-02-01", 1100)
  _ = log(volunteer, site, "2027-02-02", 60)
  spare_shift = log(volunteer, site, "2027-02-03", 60).int_at("id")
  correction = `{"day":"2027-02-04","start":"09:00","minutes":90}`
  expect scenes.correct(site, spare_shift, correction).status() == 200
  mistaken = gather().int_at("items.0.id")
  expect coordinator().post("/claims/{mistaken}/withdraw", "").status() == 200
  missed = coordinator().post("/claims/withdraw-missed?employer_id={employer_id}", "")
  expect missed.status() == 200
  claim_id = gather().int_at("items.0.id")
  unsent = scenes.submit(employer_id, "{name} draft").int_at("id")
  expect coordinator().delete("/submissions/{unsent}").status() == 204
  expect scenes.submit(employer_id, "{name} batch", "2027-03-01", [claim_id]).status() == 201

  payment_id = receive(employer_id, "{name} lump", 99).int_at("id")
  advice = match_body([pays(claim_id, 100)], fee: 2, unrelated: 1)
  expect coordinator().post("/payments/{payment_id}/match", advice).status() == 200
  expect coordinator().put("/payments/{payment_id}/match", advice).status() == 200
  expect pay_out(site, "{name} check", 50).status() == 201

  expect volunteer.client.delete("/shifts/{spare_shift}").status() == 204
  expect coordinator().delete("/employers/{employer_id}/terms/2030").status() == 204

  Customer {
    people: [site.client, volunteer.client],
    staff: [coordinator()],
    staff_only: [
      "POST /hosts", "POST /accounts", "/accounts/:id/token", "POST /employers",
      "/employers/:id/terms/:from_year", "/shifts/:id/set-aside", "/claims/gather",
      "/claims/:id/withdraw", "/claims/withdraw-missed", "/submissions/*", "/payments/*",
      "POST /payouts", "/payouts/:id",
    ],
  }
}

// This finds each route by itself, including any that are added later. It looks for leaks of what
// a customer's first person can see, so it's run with each of the two first.
fn check_access(set_up: fn(Str) -> Customer) {
  access_test.run(with_distinct_ids, set_up, [
    :shared("GET /hosts"),
    :shared("GET /employers"),
    :shared("GET /employers/:id/terms"),
    :shared_input("POST /shifts", "host_id"),
    :shared_input("POST /volunteers/:id/employments", "employer_id"),
    :shared_input("PUT /employments/:id", "employer_id"),
  ])
}

test "each route keeps hosts apart" {
  set_time_limit(10m)
  check_access(set_up_pair)
}

test "each route keeps volunteers apart" {
  set_time_limit(10m)
  check_access(name => {
    var pair = set_up_pair(name)
    pair.people.reverse()
    pair
  })
}

// The coordinator joins in, so that the search reaches the routes that move money. It takes a
// minute or two for each seed, so the seed is fixed.
test "no run of requests gets a 500" {
  set_time_limit(20m)
  request_search.run(with_distinct_ids, 1, name => {
    Customer { people: [coordinator()] + set_up_pair(name).people }
  })
}

test "a retry gets the first answer and pays nothing twice, even if a reply is lost" {
  set_time_limit(5m)
  with_two_claims(cast => {
    path = "/payments/{receive(1, "A", 100).int_at("id")}/match"
    advice = `{"lines":[{"claim_id":1,"paid":100}]}`
    client = coordinator().with_header("idempotency-key", "k")
    _ = simulate(only: [:lost_reply], () => client.post(path, advice))
    expect client.post(path, advice).status() == 200

    kill()
    start([])
    expect balance_of(cast.food_bank, ["awaited", "due"]) == "105.00 70.00"
  })
}
