// Steps that the tests share. A scene runs the real server beside an empty database, on a simulated
// network and a clock that starts on 2027-03-01.
import json
import keys { FakeKeys }
import time { Date }
import server/db { Schema }
import server/scenarios { Reply, TestClient, as_user, move_clock }
import server/test_db
import ./database
import ./main
import ./money { Money }
import ./terms { DeadlineDays, Terms }

const admin_token: Str = "the admin's token for tests"

// The test database accepts any client, so its password is empty.
pub fn test_keys() -> FakeKeys {
  FakeKeys.with_keys([("DATABASE_URL", "".bytes), ("ADMIN_TOKEN", admin_token.bytes)])
}

pub fn with_server(scene: fn()) { test_db.run(main.main, database.Migrations.steps, scene) }

pub fn with_token(name: Str, token: Str) -> TestClient {
  as_user(name).with_header("authorization", "Bearer {token}")
}

pub fn coordinator() -> TestClient { with_token("admin", admin_token) }

pub fn date(text: Str) -> Date { Date.parse(text) else panic("that's a date") }

pub data Person { id: Int, client: TestClient }

fn add_account(name: Str, body: Str) -> Person {
  id = coordinator().post("/accounts", body).int_at("id")
  token = coordinator().post("/accounts/{id}/token", "").text_at("token")
  Person { id, client: with_token(name, token) }
}

pub fn add_volunteer(name: Str) -> Person {
  add_account(name, json.object().put("name", name).put("role", "volunteer").finish())
}

pub fn add_approver(name: Str, host_id: Int) -> Person {
  body = json.object().put("name", name).put("role", "host").put("host_id", host_id)
  add_account(name, body.finish())
}

pub fn add_host(name: Str) -> Int {
  coordinator().post("/hosts", json.object().put("name", name).finish()).int_at("id")
}

// Ten hours earn 250, twice a year at most, if they're claimed within 90 days.
pub const usual_terms = Terms {
  block_minutes: 600,
  per_block: 250,
  yearly_cap: 500,
  deadline_days: 90,
  deadline_from: :shift,
}

pub const roomy_terms = Terms { ..usual_terms, yearly_cap: 1000 }

pub fn set_terms(employer_id: Int, from_year: Int, given: Terms) -> Reply {
  coordinator().put("/employers/{employer_id}/terms/{from_year}", json.encode(given))
}

// Gives the first employer roomy terms with this deadline.
pub fn set_deadline(from_year: Int, days: DeadlineDays) {
  expect set_terms(1, from_year, Terms { ..roomy_terms, deadline_days: days }).status() == 204
}

pub fn add_employer(name: Str, given: Terms = usual_terms) -> Int {
  id = coordinator().post("/employers", json.object().put("name", name).finish()).int_at("id")
  expect set_terms(id, 2020, given).status() == 204
  id
}

pub fn period_body(employer_id: Int, first_day: Str, last_day: Str? = none) -> Text {
  json.object()
    .put("employer_id", employer_id)
    .put("first_day", first_day)
    .put("last_day", last_day)
    .finish()
}

pub fn employ(who: Person, employer_id: Int, first_day: Str, last_day: Str? = none) -> Reply {
  who.client.post("/volunteers/{who.id}/employments", period_body(employer_id, first_day, last_day))
}

// A host, and a client who approves for it.
pub data Site { id: Int, client: TestClient }

pub fn add_site(name: Str) -> Site {
  id = add_host(name)
  Site { id, client: add_approver("{name} manager", id).client }
}

// A shift starts at midnight unless a test says, so that any length fits in its day.
pub fn log(who: Person, site: Site, day: Str, minutes: Int, start: Str = "00:00") -> Reply {
  body = json.object().put("host_id", site.id).put("day", day).put("start", start)
  who.client.post("/shifts", body.put("minutes", minutes).finish())
}

// Adds a volunteer who has worked for this employer since 2020.
pub fn add_employee(name: Str, employer_id: Int) -> Person {
  person = add_volunteer(name)
  expect employ(person, employer_id, "2020-01-01").status() == 201
  person
}

// Logs a shift and approves it. Returns its id.
pub fn work(who: Person, site: Site, day: Str, minutes: Int, start: Str = "00:00") -> Int {
  id = log(who, site, day, minutes, start).int_at("id")
  expect site.client.post("/shifts/{id}/approve", "").status() == 200
  id
}

pub fn correct(site: Site, shift_id: Int, body: Str) -> Reply {
  site.client.post("/shifts/{shift_id}/correct", body)
}

pub fn gather() -> Reply { coordinator().post("/claims/gather", "") }

pub fn withdraw_missed(query: Str = "", body: Str = "") -> Reply {
  coordinator().post("/claims/withdraw-missed{query}", body)
}

// Shows these fields of each item of a list in the reply, with spaces between and no quotes.
pub fn rows(reply: Reply, list: Str, fields: [Str]) -> List<Text> {
  List.filled_by(reply.int_at("{list}.size"), i => {
    fields.map(field => reply.json_at("{list}.{i}.{field}").replace("\"", "")).join(" ")
  })
}

// Gathers claims, and shows these fields of each new one.
pub fn gathered(fields: [Str]) -> List<Text> { rows(gather(), "items", fields) }

pub fn prospects(fields: [Str]) -> List<Text> {
  rows(coordinator().get("/prospects"), "items", fields)
}

pub fn just_short(fields: [Str], query: Str = "") -> List<Text> {
  rows(coordinator().get("/prospects/just-short{query}"), "items", fields)
}

// The list and the filing have to agree on it.
pub fn file_by(claim_id: Int) -> Text {
  listed = coordinator().get("/claims").text_at("items.{claim_id - 1}.file_by")
  expect coordinator().get("/claims/{claim_id}").text_at("file_by") == listed
  listed
}

// Shows these fields of each shift in a claim's filing.
pub fn filed_shifts(claim_id: Int, fields: [Str]) -> List<Text> {
  rows(coordinator().get("/claims/{claim_id}"), "shifts", fields)
}

// Compare this before and after a request that has to change nothing.
pub fn records() -> List<Text> {
  ["/shifts", "/claims", "/payments/1/match", "/balances"].map(path => coordinator().get(path).body)
}

// Shows a refusal's status and code.
pub fn refusal(reply: Reply) -> Text { "{reply.status()} {reply.text_at("code")}" }

pub fn receive(employer_id: Int, reference: Str, amount: Money, day: Str = "2027-03-01") -> Reply {
  body = json.object().put("employer_id", employer_id).put("reference", reference)
  coordinator().post("/payments", body.put("received_on", day).put("amount", amount).finish())
}

// Records a payment from the first employer, and matches it.
pub fn match_new(reference: Str, amount: Money, advice: Str) -> Reply {
  coordinator().post("/payments/{receive(1, reference, amount).int_at("id")}/match", advice)
}

pub data Cast { ann: Person, bo: Person, cy: Person, food_bank: Site, shelter: Site }

// Adds those whom most tests are about. Ann, Bo and Cy are E9, E7 and E5 at Acme, and haven't
// worked yet. Their employments are 1, 2 and 3. The Food Bank is host 1, and the Shelter host 2.
pub fn add_cast(given: Terms = roomy_terms, anns_name: Str = "Ann") -> Cast {
  (food_bank, shelter) = (add_site("Food Bank"), add_site("Shelter"))
  acme = add_employer("Acme", given)
  people = [anns_name, "Bo", "Cy"].map(name => add_employee(name, acme))
  for at, number in ["E9", "E7", "E5"] { set_number(at + 1, number) }
  Cast { ann: people[0], bo: people[1], cy: people[2], food_bank, shelter }
}

pub fn with_cast(scene: fn(Cast)) { with_server(() => scene(add_cast())) }

// Starts a scene in which the cast has two claims, under the usual terms. Claim 1 is Ann's, and
// asks 175 for the Food Bank and 75 for the Shelter. Claim 2 is Bo's, and asks 500 for the Shelter.
pub fn with_two_claims(bos_number: Str? = none, scene: fn(Cast)) {
  with_server(() => {
    cast = add_cast(usual_terms)
    if bos_number is some(number) { set_number(2, number) }
    _ = work(cast.ann, cast.food_bank, "2027-02-01", 420)
    _ = work(cast.ann, cast.shelter, "2027-02-02", 180)
    _ = work(cast.bo, cast.shelter, "2027-02-01", 1200)
    expect gather().int_at("items.size") == 2
    scene(cast)
  })
}

// Shows these fields of a host's balance, as the host sees it.
pub fn balance_of(site: Site, fields: [Str]) -> Text {
  listed = site.client.get("/balances")
  expect listed.int_at("items.0.host_id") == site.id
  fields.map(field => listed.json_at("items.0.{field}")).join(" ")
}

pub fn pay_out(site: Site, reference: Str, amount: Money) -> Reply {
  body = json.object().put("host_id", site.id).put("reference", reference).put("amount", amount)
  coordinator().post("/payouts", body.finish())
}

// Gives a job that began in 2020 at the first employer this number.
pub fn set_number(employment_id: Int, number: Str?) {
  period = json.object().put("employer_id", 1).put("first_day", "2020-01-01")
  body = period.put("employee_number", number).finish()
  expect coordinator().put("/employments/{employment_id}", body).status() == 200
}

// Shows a claim's status and how much it has been paid.
pub fn standing(id: Int) -> Text {
  shown = coordinator().get("/claims/{id}")
  "{shown.text_at("status")} {shown.json_at("paid")}"
}

// Takes the steps on that day of February, and returns to March 1.
pub fn on_february(day: Int, steps: fn()) {
  move_clock(24h * (day - 29))
  steps()
  move_clock(24h * (29 - day))
}

// Shows a field of a JSON object, with no quotes, or "-" if it has none.
pub fn field_of(object: Str, field: Str) -> Text {
  json.parse(object).at(field).opt_text() else "-"
}

// Shows each claim's stage. The list, the filing and the filter all have to agree on it.
pub fn stages() -> List<Text> {
  listed = coordinator().get("/claims")
  ids = rows(listed, "items", ["id"])
  shown = List.filled_by(ids.size, at => field_of(listed.json_at("items.{at}"), "stage"))
  expect ids.map(id => field_of(coordinator().get("/claims/{id}").body, "stage")) == shown

  for stage in ["to_send", "missed", "sent"] {
    expected = List.filled_by(ids.size, at => at).filter(at => shown[at] == stage)
    expect rows(coordinator().get("/claims?stage={stage}"), "items", ["id"])
      == expected.map(at => copy ids[at])
  }

  shown
}

pub fn submit(
  employer_id: Int,
  reference: Str,
  sent_on: Str? = none,
  claim_ids: List<Int>? = none,
) -> Reply {
  body = json.object().put("employer_id", employer_id).put("reference", reference)
  coordinator()
    .post("/submissions", body.put("sent_on", sent_on).put("claim_ids", claim_ids).finish())
}
