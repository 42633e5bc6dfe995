// Each test plays a scene with a secret and without it, or with another, and then has outsiders try
// every route. No reply to them may differ, whether in a row, a count, an order or a refusal.
import json
import keys { KeyChecks }
import server/scenarios { TestClient, anonymous }
import server/two_worlds
import ./match_bodies { match_body, pays, refuses }
import ./scenes { Cast, add_employer, coordinator, log, match_new, pay_out, with_server, work }
import ./terms { Terms }

with scenarios
with Keys, KeyChecks = scenes.test_keys()

// Ann helps the Food Bank and Bo the Shelter, and they work for one employer. Each has a grant's
// worth of hours and is just short of another, and has a shift that's pending.
fn two_pairs() -> Cast {
  cast = scenes.add_cast(scenes.usual_terms)
  for (who, site) in [(cast.ann, cast.food_bank), (cast.bo, cast.shelter)] {
    _ = work(who, site, "2027-02-01", 1100)
    _ = log(who, site, "2027-02-02", 60)
  }

  cast
}

// Adds what two_worlds wouldn't try by itself: short pages, and deleting Ann's records.
fn pry(edit worlds: two_worlds.Worlds, outsiders: [TestClient]) {
  for path in ["/employments/1", "/shifts/1", "/shifts/2", "/shifts/5"] {
    for outsider in outsiders { expect outsider.delete(path).status() is 401 | 403 | 404 }
  }

  worlds.also_get([
    "/accounts?limit=1", "/shifts?limit=1", "/claims?limit=1", "/claims?status=unpaid",
    "/claims?stage=to_send", "/claims?stage=sent",
    "/prospects?limit=1", "/prospects/just-short?limit=1", "/balances?limit=1", "/payouts?limit=1",
  ])
}

// A new shift's id counts everyone's shifts (NOTES.md, rule 6), so the next test has that route.
test "another volunteer or host can't tell that Ann has logged a shift" {
  set_time_limit(5m)
  two_worlds.run(
    with_server,
    worlds => {
      cast = two_pairs()
      outsiders = [cast.bo.client, cast.shelter.client, anonymous()]
      _ = worlds.secretly(
        cast.ann.client,
        outsiders,
        () => log(cast.ann, cast.food_bank, "2027-02-03", 60),
      )
      pry(edit worlds, outsiders)
    },
    except: ["POST /shifts"],
  )
}

// Her secret shift is late in the day, where no correction that's made up here overlaps it. The
// last test in this file draws ones that do.
test "Ann's own host can't tell when she works for another, and nor can Bo" {
  set_time_limit(5m)
  two_worlds.run(with_server, worlds => {
    cast = two_pairs()
    outsiders = [cast.bo.client, cast.food_bank.client]
    _ = worlds.secretly_either(
      cast.ann.client,
      outsiders,
      () => log(cast.ann, cast.shelter, "2027-02-03", 60, "22:00"),
      () => log(cast.ann, cast.shelter, "2027-02-04", 120, "22:00"),
    )
    expect log(cast.bo, cast.shelter, "2027-02-03", 60, "22:00").status() == 201
    expect cast.bo.client.post("/shifts/2/correct", `{"day":"2027-02-05"}`).status() == 403
    expect scenes.correct(cast.food_bank, 5, `{"minutes":61}`).status() == 404
    expect scenes.correct(cast.food_bank, 2, `{"day":"2027-02-05","start":"10:00"}`).status() == 200
    pry(edit worlds, outsiders)
  })
}

test "neither Ann's host nor Bo can tell who employs her" {
  set_time_limit(5m)
  two_worlds.run(with_server, worlds => {
    (cast, bolt) = (two_pairs(), add_employer("Bolt", scenes.usual_terms))
    outsiders = [cast.bo.client, cast.food_bank.client]
    _ = worlds.secretly_either(
      cast.ann.client,
      outsiders,
      () => cast.ann.client.put("/employments/1", scenes.period_body(1, "2020-01-01")),
      () => cast.ann.client.put("/employments/1", scenes.period_body(bolt, "2027-02-01")),
    )
    _ = scenes.gather()
    _ = cast.food_bank.client.post(
      "/volunteers/{cast.ann.id}/employments",
      scenes.period_body(1, "2021-01-01", "2021-12-31"),
    )
    pry(edit worlds, outsiders)
  })
}

test "another volunteer or host can't tell that Ann's hours have been claimed" {
  set_time_limit(5m)
  two_worlds.run(with_server, worlds => {
    cast = two_pairs()
    _ = coordinator().post("/claims/gather?volunteer_id={cast.bo.id}", "")
    outsiders = [cast.bo.client, cast.shelter.client]
    _ = worlds.secretly(cast.ann.client, outsiders, scenes.gather)
    pry(edit worlds, outsiders)
  })
}

test "another volunteer or host can't tell that Ann's claim has been sent" {
  set_time_limit(5m)
  two_worlds.run(with_server, worlds => {
    cast = two_pairs()
    _ = scenes.gather()
    _ = scenes.submit(1, "Bo's", claim_ids: [2])
    outsiders = [cast.bo.client, cast.food_bank.client]
    _ = worlds.secretly(cast.ann.client, outsiders, () => scenes.submit(1, "Ann's"))
    pry(edit worlds, outsiders)
  })
}

test "another volunteer or host can't tell that Ann's claim has been paid" {
  set_time_limit(5m)
  two_worlds.run(with_server, worlds => {
    cast = two_pairs()
    _ = scenes.gather()
    outsiders = [cast.bo.client, cast.shelter.client]
    _ = worlds.secretly(cast.ann.client, outsiders, () => {
      match_new("A", 245, `{"fee":5,"lines":[{"claim_id":1,"paid":250}]}`)
    })

    pry(edit worlds, outsiders)
  })
}

test "only the Food Bank can tell that it has been sent money" {
  set_time_limit(5m)
  two_worlds.run(with_server, worlds => {
    cast = two_pairs()
    _ = scenes.gather()
    _ = match_new("A", 500, `{"lines":[{"claim_id":1,"paid":250},{"claim_id":2,"paid":250}]}`)
    _ = pay_out(cast.shelter, "first", 10)
    outsiders = [cast.ann.client, cast.shelter.client]
    _ = worlds.secretly(
      cast.food_bank.client,
      outsiders,
      () => pay_out(cast.food_bank, "second", 100),
    )
    expect cast.ann.client.delete("/employments/2").status() == 404
    pry(edit worlds, [cast.shelter.client])
  })
}

table Day      | text: Str {
  before_terms | "2019-12-31"
  past_due     | "2026-11-30"
  last_year    | "2026-12-31"
  day_before   | "2027-01-31"
  own          | "2027-02-01"
  day_after    | "2027-02-02"
}

type ClockHour = Int where 0 <= it <= 12
type Hours = Int where 1 <= it <= 12
data Span { day: Day, start: ClockHour, hours: Hours }

fn Span.clock(self) -> Text { "{@start.zero_pad(2)}:00" }

fn Span.overlaps(self, other: Span) -> Bool {
  @day == other.day and @start < other.start + other.hours and other.start < @start + @hours
}

type Fate = not_gathered | to_send | sent | paid | refused | withdrawn
type Spans = List<Span> where it.size <= 3

// All that the Food Bank mustn't learn about Ann.
data Secrets {
  hired: Day,
  is_still_there: Bool,
  had_other_grant: Bool,
  has_low_cap: Bool,
  elsewhere: Spans,
  fate: Fate,
}

// Returns the shifts that she has at the Shelter.
fn Secrets.play(self, ann: scenes.Person, shelter: scenes.Site) -> List<Span> {
  now = Terms { ..scenes.usual_terms, yearly_cap: if @has_low_cap { 250 } else { 1000 } }
  acme = add_employer("Acme", Terms { ..now, per_block: if @had_other_grant { 200 } else { 250 } })
  _ = scenes.set_terms(acme, 2027, now)
  _ = scenes.employ(ann, acme, @hired.text, if @is_still_there { none } else { Day.own.text })

  logged = @elsewhere.filter(span => {
    reply = log(ann, shelter, span.day.text, span.hours * 60, span.clock())
    reply.status() == 201
      and shelter.client.post("/shifts/{reply.int_at("id")}/approve", "").status() == 200
  })

  if @fate != :not_gathered { _ = scenes.gather() }
  for id in 1..=coordinator().get("/claims").int_at("items.size") {
    match @fate {
      :not_gathered | :to_send => {}
      :sent => _ = scenes.submit(acme, "{id}")
      :paid => expect match_new("{id}", 1, match_body([pays(id, 1)])).status() == 200
      :refused => expect match_new("{id}", 0, match_body([refuses(id)])).status() == 200
      :withdrawn => _ = coordinator().post("/claims/{id}/withdraw", "")
    }
  }

  logged
}

// How many minutes of shift 1 are in live claims, none of which is closed here.
fn claimed_minutes() -> Int {
  scenes.rows(coordinator().get("/claims?status=unpaid"), "items", ["id"]).sum(id => {
    filing = coordinator().get("/claims/{id}")
    is_own = scenes.rows(filing, "shifts", ["shift_id"]).find("1")
    is_own.map(at => filing.int_at("shifts.{at}.minutes")) else 0
  })
}

data Correction { day: Day?, start: ClockHour?, hours: Hours? }
type Corrections = List<Correction> where it.size <= 12

const overlap: Str = `{"error":"The volunteer has another shift at that time.","code":"overlap"}`

const claimed: Str =
  `{"error":"A live claim can't have the shift as it's corrected.","code":"claimed"}`

// Each reply is foretold to the byte from the two things that rule 6 in NOTES.md lets a host
// learn: when Ann has other shifts, and how much of its own is claimed. So it shows nothing else.
test "a host's corrections tell it no more than her other hours, and how much is claimed" (
  secrets: Secrets,
  corrections: Corrections,
) {
  set_time_limit(5m)
  with_server(() => {
    (food_bank, shelter) = (scenes.add_site("Food Bank"), scenes.add_site("Shelter"))
    ann = scenes.add_volunteer("ann")
    var own = Span { day: :own, start: 0, hours: 11 }
    _ = work(ann, food_bank, own.day.text, own.hours * 60)
    elsewhere = secrets.play(ann, shelter)
    held = claimed_minutes()

    to_each_day = Day.all.map(day => Correction { day, start: none, hours: none })
    for given in corrections + to_each_day {
      if (given.day, given.start, given.hours) is (none, none, none) { continue }
      wanted = Span {
        day: given.day else own.day,
        start: given.start else own.start,
        hours: given.hours else own.hours,
      }

      body = json.object()
        .put("day", given.day?.text)
        .put("start", given.start.map(_ => wanted.clock()))
        .put("minutes", given.hours.map(hours => hours * 60))
      reply = scenes.correct(food_bank, 1, body.finish())
      if held > 0 and wanted.day != own.day {
        expect reply.status() == 409 and reply.body == claimed
      } else if elsewhere.any(other => other.overlaps(wanted)) {
        expect reply.status() == 409 and reply.body == overlap
      } else if wanted.hours * 60 < held {
        expect reply.status() == 409 and reply.body == claimed
      } else {
        own = wanted
        expect reply.status() == 200 and reply.body == shown(ann, own)
      }

      expect food_bank.client.get("/shifts").json_at("items") == "[{shown(ann, own)}]"
    }
  })
}

fn shown(ann: scenes.Person, span: Span) -> Text {
  whose = json.object().put("id", 1).put("volunteer_id", ann.id).put("host_id", 1)
  when = whose.put("day", span.day.text).put("start", "{span.clock()}:00")
  when.put("minutes", span.hours * 60).put("status", "approved").put("is_set_aside", false).finish()
}
