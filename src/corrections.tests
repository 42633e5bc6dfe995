// A host corrects a shift. Ann's are at the Food Bank, and start at 09:00 unless a test says.
import keys { KeyChecks }
import tasks
import server/scenarios { Reply, anonymous }
import ./scenes { Person, Site, coordinator, correct, gather, rows, with_ann }

with scenarios
with Keys, KeyChecks = scenes.test_keys()

fn log(who: Person, site: Site, day: Str, minutes: Int, start: Str = "09:00") -> Int {
  scenes.log(who, site, day, minutes, start).int_at("id")
}

fn work(who: Person, site: Site, day: Str, minutes: Int, start: Str = "09:00") -> Int {
  id = log(who, site, day, minutes, start)
  expect site.client.post("/shifts/{id}/approve", "").status() == 200
  id
}

fn shifts_of(who: Person) -> List<Text> {
  rows(who.client.get("/shifts"), "items", ["day", "start", "minutes", "status"])
}

fn claims_in(reply: Reply) -> List<Text> {
  rows(reply, "items", ["employer_id", "amount", "file_by"])
}

fn prospects() -> List<Text> {
  rows(coordinator().get("/prospects"), "items", ["employer_id", "spare_minutes", "next_deadline"])
}

// Sends a correction that has to change nothing.
fn refusal_of(site: Site, id: Int, body: Str) -> Reply {
  paths = ["/shifts", "/claims"]
  before = paths.map(path => coordinator().get(path).body)
  reply = correct(site, id, body)
  expect paths.map(path => coordinator().get(path).body) == before
  reply
}

test "a host corrects a pending shift's minutes" {
  with_ann((ann, sites) => {
    logged = scenes.log(ann, sites[0], "2027-02-01", 480, "09:00")
    reply = correct(sites[0], 1, `{"minutes": 360}`)
    expect reply.status() == 200 and reply.body == logged.body.replace("480", "360")
    expect shifts_of(ann) == ["2027-02-01 09:00:00 360 pending"]

    _ = sites[0].client.post("/shifts/1/approve", "")
    expect rows(ann.client.get("/prospects"), "items", ["spare_minutes", "next_deadline"])
      == ["360 2027-05-02"]
  })
}

test "an approved shift that's corrected to a full block needn't be approved again" {
  with_ann((ann, sites) => {
    id = work(ann, sites[0], "2027-02-01", 540)
    expect coordinator().get("/prospects/just-short").int_at("items.0.next_grant.minutes_short")
      == 60
    expect claims_in(gather()) == []

    expect correct(sites[0], id, `{"minutes": 600, "start": null}`).text_at("status") == "approved"
    expect coordinator().get("/prospects/just-short").int_at("items.size") == 0
    expect claims_in(gather()) == ["1 250.00 2027-05-02"]
  })
}

test "a correction is refused whole if it's empty, or leaves a shift that couldn't be logged" {
  with_ann((ann, sites) => {
    id = log(ann, sites[0], "2027-02-01", 480)
    for body in [
      `{}`,
      `{"minutes": null}`,
      `{"minutes": 0}`,
      `{"minutes": 901}`,
      `{"start": "16:01"}`,
      `{"minutes": 300, "status": "approved"}`,
      `{"minutes": 300, "host_id": null}`,
      `{"start": "08:00:30"}`,
      `{"start": "00:00", "minutes": 1441}`,
      "",
    ] {
      expect refusal_of(sites[0], id, body).status() == 400
    }

    for _ in 0..2 {
      expect correct(sites[0], id, `{"start": "16:00"}`).status() == 200
      expect shifts_of(ann) == ["2027-02-01 16:00:00 480 pending"]
    }
  })
}

test "anyone but a shift's host is answered as if they had tried to approve it" {
  with_ann((ann, sites) => {
    id = log(ann, sites[0], "2027-02-01", 480)
    others = [(sites[1].client, 404), (ann.client, 403), (coordinator(), 403), (anonymous(), 401)]
    for (client, status) in others {
      approval = client.post("/shifts/{id}/approve", "")
      for body in [`{"minutes": 600}`, `{"minutes": 0}`, `{}`, "not JSON"] {
        reply = client.post("/shifts/{id}/correct", body)
        expect reply.status() == status and reply.body == approval.body
      }
    }

    expect correct(sites[0], id + 1, `{"minutes": 600}`).status() == 404
    expect shifts_of(ann) == ["2027-02-01 09:00:00 480 pending"]
  })
}

test "a corrected shift stays rejected, or set aside" {
  with_ann((ann, sites) => {
    (rejected, aside) =
      (log(ann, sites[0], "2027-02-01", 480), work(ann, sites[0], "2027-02-02", 480))
    _ = sites[0].client.post("/shifts/{rejected}/reject", "")
    _ = coordinator().put("/shifts/{aside}/set-aside", "")

    expect correct(sites[0], rejected, `{"minutes": 600}`).text_at("status") == "rejected"
    expect correct(sites[0], aside, `{"minutes": 600}`).json_at("is_set_aside") == "true"
    expect rows(ann.client.get("/shifts"), "items", ["minutes", "status", "is_set_aside"])
      == ["600 rejected false", "600 approved true"]
    expect claims_in(gather()) == []
  })
}

test "a correction can't overlap another shift, unless one of them is rejected" {
  with_ann((ann, sites) => {
    id = log(ann, sites[0], "2027-02-01", 60)
    other = log(ann, sites[1], "2027-02-01", 60, "11:00")
    for body in [`{"minutes": 121}`, `{"start": "11:59"}`] {
      expect refusal_of(sites[0], id, body).text_at("code") == "overlap"
    }

    expect correct(sites[0], id, `{"minutes": 120}`).status() == 200

    _ = sites[1].client.post("/shifts/{other}/reject", "")
    expect correct(sites[0], id, `{"minutes": 121}`).status() == 200
    expect correct(sites[1], other, `{"start": "09:00"}`).status() == 200
    expect sites[1].client.post("/shifts/{other}/approve", "").text_at("code") == "overlap"
  })
}

test "corrections that cross each keep the other's field" {
  with_ann((ann, sites) => {
    id = log(ann, sites[0], "2027-02-01", 480)
    bodies = [`{"start": "10:00"}`, `{"minutes": 360}`]
    expect tasks.map_index(2, i => correct(sites[0], id, bodies[i]).status()) == [200, 200]
    expect shifts_of(ann) == ["2027-02-01 10:00:00 360 pending"]
  })
}

test "a shift keeps the minutes that live claims have, and any others are leftovers" {
  with_ann((ann, sites) => {
    id = work(ann, sites[0], "2027-02-01", 700)
    _ = gather()
    expect refusal_of(sites[0], id, `{"start": "08:00", "minutes": 599}`).status() == 409
    expect correct(sites[0], id, `{"start": "08:00", "minutes": 600}`).status() == 200
    expect prospects() == []
    expect correct(sites[0], id, `{"minutes": 900}`).status() == 200
    expect prospects() == ["1 300 2027-05-02"]
    expect claims_in(coordinator().get("/claims")) == ["1 250.00 2027-05-02"]

    _ = coordinator().post("/claims/1/withdraw", "")
    expect correct(sites[0], id, `{"minutes": 599}`).status() == 200
  })
}
