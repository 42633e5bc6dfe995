import error
import keys { KeyChecks }
import sql
import tasks
import server/scenarios
import server/test_db
import ./main
import ./scenes {
  add_employee, add_employer, add_site, coordinator, gather, period_body, set_terms, usual_terms,
  with_server, work,
}
import ./settlement
import ./terms { Terms }

with scenarios
with Keys, KeyChecks = scenes.test_keys()

test "claimed hours can't be rejected until their claim is withdrawn" {
  with_server(() => {
    food_bank = add_site("Food Bank")
    shift_id = work(add_employee("ann", add_employer("Acme")), food_bank, "2027-02-01", 900)
    _ = gather()
    expect food_bank.client.post("/shifts/{shift_id}/reject", "").status() == 409
    _ = coordinator().post("/claims/1/withdraw", "")
    expect food_bank.client.post("/shifts/{shift_id}/reject", "").status() == 200
  })
}

test "a shift that's rejected during a gathering is either rejected or claimed" {
  with_server(() => {
    food_bank = add_site("Food Bank")
    shift_id = work(add_employee("ann", add_employer("Acme")), food_bank, "2027-02-01", 900)
    replies = tasks.map_index(2, i => if i == 0 {
      gather()
    } else {
      food_bank.client.post("/shifts/{shift_id}/reject", "")
    })

    expect (replies[0].int_at("items.size"), replies[1].status()) is (1, 409) | (0, 200)
  })
}

test "a history can't be rewritten under a live claim" {
  with_server(() => {
    (acme, bolt) = (add_employer("Acme"), add_employer("Bolt"))
    ann = add_employee("ann", acme)
    _ = work(ann, add_site("Food Bank"), "2027-02-01", 600)
    _ = gather()

    path = "/employments/1"
    expect ann.client.delete(path).status() == 409
    expect ann.client.put(path, period_body(bolt, "2020-01-01")).status() == 409
    expect ann.client.put(path, period_body(acme, "2027-02-02")).status() == 409
    expect ann.client.put(path, period_body(acme, "2020-01-01", "2027-01-31")).status() == 409
    expect ann.client.put(path, period_body(acme, "2027-02-01", "2027-02-01")).status() == 200

    _ = coordinator().post("/claims/1/withdraw", "")
    expect ann.client.put(path, period_body(bolt, "2020-01-01")).status() == 200
    expect gather().int_at("items.0.employer_id") == bolt
  })
}

test "a cap can't be lowered or removed under an unsent claim" {
  with_server(() => {
    acme = add_employer("Acme")
    _ = work(add_employee("ann", acme), add_site("Food Bank"), "2027-02-01", 600)
    _ = gather()

    low = Terms { ..usual_terms, yearly_cap: 249.99 }
    expect set_terms(acme, 2020, low).status() == 409
    expect set_terms(acme, 2027, low).status() == 409
    expect set_terms(acme, 2028, low).status() == 204
    expect coordinator().delete("/employers/{acme}/terms/2020").status() == 409

    expect set_terms(acme, 2027, Terms { ..usual_terms, yearly_cap: 250 }).status() == 204
    expect set_terms(acme, 2020, low).status() == 204
    expect coordinator().delete("/employers/{acme}/terms/2027").status() == 409
  })
}

// Writes behind the server's back, as a faulty route might. Returns "accepted", or why it wasn't.
fn try_transaction(statements: [sql.Statement]) -> Text {
  with db.Pool = db.new_pool(), db.Db = test_db.of_scene() {
    db.transaction(tx => {
      for statement in statements { tx.execute(statement) }
    }) catch error.Error(e) {
      return e.operator_message()
    }
  }

  "accepted"
}

fn try_write(statement: sql.Statement) -> Text { try_transaction([statement]) }

test "the database refuses a claim that breaks a rule" {
  with_server(() => {
    (ann, food_bank) = (add_employee("ann", add_employer("Acme")), add_site("Food Bank"))
    _ = add_employer("Bolt")
    _ = work(ann, food_bank, "2027-02-01", 600)
    _ = gather()
    _ = coordinator().post("/claims/1/withdraw", "")
    _ = gather()

    expect try_write("update claim set status = 'unpaid' where id = 1").contains("support a live")
    expect try_write("update claim set employer_id = 2 where id = 2").contains("its employer")
    expect try_write("update claim set volunteer_id = 1 where id = 2").contains("its employer")
    expect try_write("update claim set amount = 251 where id = 2").contains("claim_adds_up")
    expect try_write("update claim set last_year = 2026").contains("its_last_year")
    expect try_write("update shift set day = day + 1").contains("on the days that it has")
    expect try_write("update claim_line set day = day + 1 where claim_id = 1").contains("is_final")
    expect try_write("""
      with line as (update claim_line set day = day + 1) update shift set day = day + 1
      """)
      .contains("is_final")
    expect try_write("update claim_line set amount = 501 where claim_id = 2").contains("adds_up")
    spare = work(ann, food_bank, "2027-02-02", 1)
    expect try_write("""
      with line as (insert into claim_line values (2, {spare}, 1, 251, '2027-02-02'))
      update claim set minutes = 601, amount = 501 where id = 2
      """)
      .contains("live_claim_is_within")
  })
}

test "the database lets only terms take a volunteer over a cap, and only with sent claims" {
  scenes.with_two_claims(_ => {
    lower: sql.Statement = "update terms set yearly_cap = 250"
    expect try_write(lower).contains("unsent_claim_is_within")
    expect try_write("insert into terms values (1, 2027, 600, 250, 250, 90, 'shift')")
      .contains("unsent_claim_is_within")
    _ = set_terms(1, 2027, usual_terms)
    expect try_write("update terms set from_year = 2028 where from_year = 2027").contains("keep")
    _ = set_terms(1, 2020, Terms { ..usual_terms, yearly_cap: 250 })
    expect try_write("delete from terms where from_year = 2027").contains("unsent_claim_is_within")

    _ = scenes.submit(1, "A")
    expect try_write(lower) == "accepted"
    expect try_write("""
      with gone as (delete from submission) update claim set submission_id = null, sent_on = null
      """)
      .contains("unsent_claim_is_within")
    expect try_write("update shift set minutes = 1201 where id = 3") == "accepted"
    expect try_claim([3], "2027-03-01", "2027-05-02").contains("live_claim_is_within")
    expect try_write("update claim set status = 'refused' where id = 2") == "accepted"
    expect try_write("update claim set status = 'unpaid'").contains("live_claim_is_within")
  })
}

// Ann's claims 1 and 2 have used up the caps of 2026 and 2027. Her shift 3 is on 2026-12-30.
fn with_full_caps(scene: fn(scenes.Cast)) {
  with_server(() => {
    cast = scenes.add_cast(Terms { ..usual_terms, yearly_cap: 250 })
    for day in ["2026-12-29", "2027-01-02"] {
      _ = work(cast.ann, cast.food_bank, day, 600, "08:00")
      expect scenes.gathered(["amount"]) == ["250.00"]
    }

    _ = work(cast.ann, cast.food_bank, "2026-12-30", 600, "08:00")
    scene(cast)
  })
}

fn filings() -> List<Text> { [1, 2].map(id => coordinator().get("/claims/{id}").body) }

test "the database refuses to swap a claim's lines for others of the same total" {
  with_full_caps(_ => {
    // With room under the cap, the swap would still change the claim's days.
    if each(false, true) { expect set_terms(1, 2020, usual_terms).status() == 204 }
    before = filings()
    expect try_transaction([
      "delete from claim_line where claim_id = 2",
      "insert into claim_line values (2, 3, 600, 250, '2026-12-30')",
      "update claim set last_year = 2026 where id = 2",
    ]).contains("claim_keeps_its_lines")
    expect filings() == before
  })
}

test "the database refuses every other way to give a claim new lines, but lets it be deleted whole" {
  with_full_caps(_ => {
    expect try_transaction([
      "insert into claim_line values (2, 3, 1, 0, '2026-12-30')",
      "update claim set minutes = 601 where id = 2",
    ]).contains("claim_keeps_its_lines")
    expect try_write("""
      with lines as (delete from claim_line where claim_id = 2),
        gone as (delete from claim where id = 1 returning id)
      update claim set id = gone.id, last_year = 2026 from gone where claim.id = 2
      """)
      .contains("claim_keeps_its_lines")

    expect try_transaction(["delete from claim_line", "delete from claim"]) == "accepted"
  })
}

// Makes a claim on the first employer, for a minute of each of one volunteer's shifts.
fn try_claim(shift_ids: [Int], made_on: Str, file_by: Str) -> Text {
  try_write("""
    with made as (
      insert into claim (volunteer_id, employer_id, made_on, file_by, minutes, amount, last_year)
      select min(volunteer_id), 1, {made_on}::text::date, {file_by}::text::date, count(*), count(*),
        extract(year from max(day))
      from shift where id = any({shift_ids}) returning id)
    insert into claim_line select made.id, shift.id, 1, 1, shift.day from made, shift
    where shift.id = any({shift_ids})
    """)
}

test "the database refuses an hour after the deadline of its own year's terms" {
  with_server(() => {
    (acme, food_bank) = (add_employer("Acme"), add_site("Food Bank"))
    ann = add_employee("ann", acme)
    _ = set_terms(acme, 2027, Terms { ..usual_terms, deadline_days: 10, deadline_from: :year_end })
    _ = set_terms(acme, 2028, Terms { ..usual_terms, deadline_days: 3660 })
    (december, january) =
      (work(ann, food_bank, "2026-12-01", 60), work(ann, food_bank, "2027-01-05", 60))

    expect try_claim([december], "2027-03-01", "2027-03-01") == "accepted"
    expect try_claim([december], "2027-03-01", "2027-03-02").contains("claimed_in_time")
    expect try_claim([december], "2027-03-02", "2027-03-01").contains("made_in_time")
    expect try_claim([january], "2028-01-10", "2028-01-10") == "accepted"
    expect try_claim([january], "2028-01-11", "2028-01-11").contains("claimed_in_time")
    expect try_claim([december, january], "2027-03-01", "2027-03-01") == "accepted"
    expect try_claim([december, january], "2027-03-02", "2028-01-10").contains("claimed_in_time")
  })
}

test "the database refuses a claim if any of its hours has no terms" {
  with_server(() => {
    (acme, food_bank) = (add_employer("Acme"), add_site("Food Bank"))
    ann = scenes.add_volunteer("ann")
    _ = scenes.employ(ann, acme, "2019-01-01")
    shift_ids = [work(ann, food_bank, "2019-12-31", 60), work(ann, food_bank, "2020-01-01", 60)]
    expect try_claim(shift_ids, "2020-01-01", "2020-03-31").contains("has_terms")
  })
}

test "a claim that spans two years follows the terms of each, and needs both" {
  with_server(() => {
    (acme, food_bank) = (add_employer("Acme"), add_site("Food Bank"))
    ann = add_employee("ann", acme)
    for day in ["2026-12-31", "2027-01-01"] { _ = work(ann, food_bank, day, 300) }
    _ = gather()

    expect set_terms(acme, 2027, Terms { ..usual_terms, yearly_cap: 124.99 }).status() == 409
    expect set_terms(acme, 2027, Terms { ..usual_terms, deadline_days: 70 }).status() == 204
    expect coordinator().get("/claims/1").text_at("file_by") == "2027-03-12"
    expect coordinator().delete("/employers/{acme}/terms/2020").status() == 409
    expect set_terms(acme, 2026, usual_terms).status() == 204
    expect coordinator().delete("/employers/{acme}/terms/2020").status() == 204
  })
}

test "a deadline that's shortened later doesn't stop a claim from being answered" {
  scenes.with_two_claims(_ => {
    expect set_terms(1, 2020, Terms { ..usual_terms, deadline_days: 0 }).status() == 204
    expect scenes.match_new("A", 0, `{"lines":[{"claim_id":1,"refusal":"no"}]}`).status() == 200
    expect coordinator().delete("/payments/1/match").status() == 204
    expect scenes.match_new("B", 250, `{"lines":[{"claim_id":1,"paid":250}]}`).status() == 200
  })
}

test "the database refuses money that doesn't add up" {
  scenes.with_two_claims(_ => {
    _ = scenes.match_new("A", 95, `{"fee":5,"lines":[{"claim_id":1,"paid":100}]}`)

    expect try_write("update claim set paid = 99 where id = 1").contains("claim_agrees")
    expect try_write("update claim set paid = 251 where id = 1").contains("paid_no_more")
    expect try_write("update claim set status = 'refused' where id = 1").contains("paid_hours_stay")
    expect try_write("update payment set fee = 6").contains("payment_adds_up")
    expect try_write("update payment_line set refused_hosts = array[1]").contains("only_a_refusal")
    expect try_write("update credit set fee = 0").contains("hosts_get_all")
    expect try_write("delete from credit where host_id = 1").contains("hosts_get_all")
  })
}

// Makes a submission, and puts a claim in it.
fn try_sending(claim_id: Int, employer_id: Int, sent_on: Str) -> Text {
  try_write("""
    with made as (
      insert into submission (employer_id, reference, reference_key, sent_on)
      values ({employer_id}, {sent_on}, {sent_on}, {sent_on}::text::date) returning id, sent_on)
    update claim set submission_id = made.id, sent_on = made.sent_on from made where claim.id = {claim_id}
    """)
}

test "the database refuses to send a claim twice or out of its time, or to free its hours" {
  scenes.with_two_claims(_ => {
    expect try_sending(1, add_employer("Bolt"), "2027-03-01").contains("its_submission")
    expect try_sending(1, 1, "2027-02-28").contains("sent_once_made")
    expect try_sending(1, 1, "2027-05-03").contains("sent_once_and_in_time")
    expect try_sending(1, 1, "2027-05-02") == "accepted"

    expect try_sending(1, 1, "2027-03-01").contains("sent_once_and_in_time")
    expect try_write("update claim set submission_id = null, sent_on = null")
      .contains("sent_once_and_in_time")
    expect try_write("update claim set sent_on = null").contains("has_a_date")
    expect try_write("update claim set sent_on = made_on where id = 1").contains("its_submission")
    expect try_write("update claim set status = 'withdrawn' where id = 1")
      .contains("sent_hours_stay")
  })
}

test "the database refuses shifts or jobs that overlap" {
  scenes.with_two_claims(_ => {
    expect try_write("""
      insert into shift (volunteer_id, host_id, day, start, minutes)
      select volunteer_id, 2, day, '06:59', 1 from shift where id = 1
      """)
      .contains("one_shift_at_a_time")
    expect try_write("""
      insert into employment (volunteer_id, employer_id, first_day, last_day)
      select volunteer_id, employer_id, '2019-01-01', first_day from employment where id = 1
      """)
      .contains("one_employer_at_a_time")
  })
}

test "the database and the code agree on which claims are live" {
  scenes.with_two_claims(_ => {
    for status in settlement.Status.all {
      expect try_write("update claim set status = {status} where id = 1") == "accepted"
      expect test_db.rows("select id from claim where is_live").size
        == if status.is_live() { 2 } else { 1 }
    }
  })
}

// The schema before claims had numbers of their own, and dates that follow the terms.
const first_steps = 23

// Ann's claims 1 and 2 are on Acme, and Bo's claim 3 is on Bolt, where he has no number. Each has a
// shift of February 1, and was made when the deadline was 90 days. Claim 2 has been withdrawn.
const old_rows: Sql = """
  insert into host (name, name_key) values ('Food Bank', 'food_bank');
  insert into account (name, role) values ('ann', 'volunteer'), ('bo', 'volunteer');
  insert into employer (name, name_key) values ('Acme', 'acme'), ('Bolt', 'bolt');
  insert into terms select id, 2020, 600, 250, 1000, 90, 'shift' from employer;
  insert into employment (volunteer_id, employer_id, employee_number, first_day, last_day) values
    (2, 1, 'E9', '2015-01-01', '2015-12-31'), (2, 1, 'E7', '2010-01-01', '2012-12-31'),
    (2, 1, null, '2020-01-01', null),
    (3, 1, 'E5', '2019-01-01', '2019-12-31'), (3, 2, null, '2020-01-01', null);
  insert into shift (volunteer_id, host_id, day, start, minutes, status)
    select id, 1, '2027-02-01', '09:00', 600, 'approved' from account where id > 1 order by id;
  with lines as (insert into claim_line values (1, 1, 600, 250), (2, 1, 600, 250), (3, 2, 600, 250))
  insert into claim (volunteer_id, employer_id, made_on, file_by, minutes, amount, status) values
    (2, 1, '2027-02-10', '2027-05-02', 600, 250, 'unpaid'),
    (2, 1, '2027-02-10', '2027-05-02', 600, 250, 'withdrawn'),
    (3, 2, '2027-02-10', '2027-05-02', 600, 250, 'unpaid')
  """

test "claims that were made before they had numbers keep the ones that they showed" {
  test_db.run(main.main, Migrations.steps[..first_steps], inserts: [old_rows], () => {
    scenes.set_number(3, "E1")
    expect [1, 2, 3].map(id => coordinator().get("/claims/{id}").json_at("volunteer")) == [
      `{"name":"ann","employee_number":"E9"}`,
      `{"name":"ann","employee_number":"E9"}`,
      `{"name":"bo"}`,
    ]

    advice = `{"lines":[{"employee_number":"E9","paid":250}]}`
    expect scenes.match_new("A", 250, advice).status() == 200
  })
}

test "an old unpaid claim takes up a deadline that was corrected after it was made" {
  corrected: Sql = "update terms set deadline_days = 5 where employer_id = 1"
  test_db.run(main.main, Migrations.steps[..first_steps], inserts: [old_rows, corrected], () => {
    expect scenes.rows(coordinator().get("/claims"), "items", ["file_by"])
      == ["2027-02-06", "2027-05-02", "2027-05-02"]
  })
}

test "claims that were made before there were submissions start in none" {
  test_db.run(main.main, Migrations.steps[..first_steps], inserts: [old_rows], () => {
    expect scenes.stages() == ["to_send", "-", "to_send"]
    expect not coordinator().get("/claims").contains("submission_id")
    expect scenes.submit(1, "A", "2027-02-10").int_at("claim_count") == 1
  })
}

// The schema while live claims followed their shifts. Ann's has moved on from the day that her
// withdrawn claim had.
const steps_with_moves = 35

test "an old claim has the days that it last followed" {
  moved: Sql = """
    update shift set day = '2027-02-03' where id = 1;
    update claim_line set moved_from = '2027-02-01' where claim_id = 2
    """
  test_db.run(main.main, Migrations.steps[..steps_with_moves], inserts: [old_rows, moved], () => {
    expect [1, 2, 3].map(id => coordinator().get("/claims/{id}").text_at("shifts.0.day"))
      == ["2027-02-03", "2027-02-01", "2027-02-01"]
  })
}

test "a refusal can't be undone once its hours have no terms" {
  scenes.with_two_claims(_ => {
    _ = coordinator().post("/claims/2/withdraw", "")
    _ = scenes.match_new("A", 0, `{"lines":[{"claim_id":1,"refusal":"no"}]}`)
    expect coordinator().delete("/employers/1/terms/2020").status() == 204
    expect coordinator().delete("/payments/1/match").status() == 409
  })
}
