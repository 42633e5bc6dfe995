import keys { KeyChecks }
import tasks
import server/scenarios { Reply, kill, start }
import ./scenes { add_site, add_volunteer, coordinator, log, with_server }

with scenarios
with Keys, KeyChecks = scenes.test_keys()

test "only a shift's host decides on it" {
  with_server(() => {
    (ann, food_bank, shelter) = (add_volunteer("ann"), add_site("Food Bank"), add_site("Shelter"))
    id = log(ann, food_bank, "2027-02-01", 120).int_at("id")
    expect ann.client.post("/shifts/{id}/approve", "").status() == 403
    expect coordinator().post("/shifts/{id}/approve", "").status() == 403
    expect shelter.client.post("/shifts/{id}/approve", "").status() == 404
    expect food_bank.client.get("/shifts?status=pending").int_at("items.size") == 1
    expect food_bank.client.post("/shifts/{id}/approve", "").text_at("status") == "approved"
    expect food_bank.client.get("/shifts?status=pending").int_at("items.size") == 0
  })
}

test "a shift, and its volunteer's name, are hidden from other hosts and volunteers" {
  with_server(() => {
    (ann, bo) = (add_volunteer("ann"), add_volunteer("bo"))
    (food_bank, shelter) = (add_site("Food Bank"), add_site("Shelter"))
    _ = log(ann, food_bank, "2027-02-01", 120)
    for client in [ann.client, food_bank.client, coordinator()] {
      expect client.get("/shifts").int_at("items.size") == 1
      expect client.get("/accounts/{ann.id}").text_at("name") == "ann"
    }

    for client in [bo.client, shelter.client] {
      expect client.get("/shifts").int_at("items.size") == 0
      expect client.get("/accounts/{ann.id}").status() == 404
    }
  })
}

test "an hour is logged once, unless its shift was rejected" {
  with_server(() => {
    (ann, food_bank, shelter) = (add_volunteer("ann"), add_site("Food Bank"), add_site("Shelter"))
    id = log(ann, food_bank, "2027-02-01", 120, "09:00").int_at("id")
    expect log(ann, shelter, "2027-02-01", 60, "10:59").text_at("code") == "overlap"
    expect log(ann, shelter, "2027-02-01", 61, "08:00").text_at("code") == "overlap"
    expect log(ann, shelter, "2027-02-01", 60, "08:00").status() == 201
    expect log(ann, shelter, "2027-02-01", 780, "11:00").status() == 201
    expect log(ann, shelter, "2027-02-01", 1, "23:59").text_at("code") == "overlap"

    expect food_bank.client.post("/shifts/{id}/reject", "").status() == 200
    expect log(ann, shelter, "2027-02-01", 60, "09:30").status() == 201
    expect food_bank.client.post("/shifts/{id}/approve", "").text_at("code") == "overlap"
  })
}

test "of two shifts that are logged at once for the same hour, one is refused" {
  with_server(() => {
    (ann, sites) = (add_volunteer("ann"), [add_site("Food Bank"), add_site("Shelter")])
    statuses = tasks.map_index(2, i => log(ann, sites[i], "2027-02-01", 60).status())
    expect statuses.has(201) and statuses.has(409)
  })
}

test "a shift is within one day, which has begun where the charity is" {
  with_server(() => {
    (ann, food_bank) = (add_volunteer("ann"), add_site("Food Bank"))
    expect log(ann, food_bank, "2027-03-02", 60).status() == 400
    expect log(ann, food_bank, "2027-03-01", 0).status() == 400
    expect log(ann, food_bank, "2027-03-01", 61, "23:00").status() == 400
    expect log(ann, food_bank, "2027-03-01", 60, "08:00:30").status() == 400
    expect log(ann, food_bank, "2027-03-01", 60, "07:00").status() == 201

    kill()
    start(["TIME_ZONE=Pacific/Honolulu"])  // It's still February there.
    expect log(ann, food_bank, "2027-03-01", 60, "08:00").status() == 400
  })
}

test "a volunteer can take back a shift until the host decides" {
  with_server(() => {
    (ann, food_bank) = (add_volunteer("ann"), add_site("Food Bank"))
    first = log(ann, food_bank, "2027-02-01", 60).int_at("id")
    second = log(ann, food_bank, "2027-02-02", 60).int_at("id")
    _ = food_bank.client.post("/shifts/{first}/approve", "")
    expect ann.client.delete("/shifts/{first}").text_at("code") == "decided"
    expect food_bank.client.delete("/shifts/{second}").status() == 403
    expect ann.client.delete("/shifts/{second}").status() == 204
  })
}

test "a shift that's set aside stays out of new claims" {
  scenes.with_two_claims(cast => {
    _ = scenes.match_new("A", 0, `{"lines":[{"claim_id":1,"refusal":"Shelter isn't eligible"}]}`)
    expect cast.ann.client.put("/shifts/2/set-aside", "").status() == 403
    expect coordinator().put("/shifts/2/set-aside", "").status() == 204
    expect scenes.gather().int_at("items.size") == 0
    expect cast.ann.client.get("/prospects").int_at("items.0.spare_minutes") == 420

    expect coordinator().delete("/shifts/2/set-aside").status() == 204
    expect scenes.gather().int_at("items.size") == 1
  })
}

fn set_first_shift_aside() -> Reply { coordinator().put("/shifts/1/set-aside", "") }

test "a shift can't be set aside while its claim is still to be sent" {
  scenes.with_cast(cast => {
    _ = scenes.work(cast.ann, cast.food_bank, "2027-02-01", 900)
    _ = scenes.gather()
    refused = set_first_shift_aside()
    expect refused.status() == 409 and refused.text_at("code") == "claimed"
    expect refused.text_at("error").contains("claim 1 ")
    expect cast.ann.client.get("/shifts").json_at("items.0.is_set_aside") == "false"

    if each(true, false) {
      _ = coordinator().post("/claims/1/withdraw", "")
      expect set_first_shift_aside().status() == 204
      expect scenes.gather().int_at("items.size") == 0
    } else {
      _ = scenes.submit(1, "A")
      sheet = coordinator().get("/submissions/1/sheet").body
      expect set_first_shift_aside().status() == 204
      expect coordinator().get("/submissions/1/sheet").body == sheet
    }
  })
}

test "a shift is either set aside or gathered, if both are asked at once" {
  scenes.with_cast(cast => {
    _ = scenes.work(cast.ann, cast.food_bank, "2027-02-01", 600)
    first = each(0, 1)
    outcome = tasks.map_index(2, i => if i == first {
      scenes.gather().int_at("items.size")
    } else {
      set_first_shift_aside().status()
    })

    expect (outcome[first], outcome[1 - first]) is (1, 409) | (0, 204)
  })
}

test "a claim that becomes unsent with a set-aside shift in it is sent like any other" {
  scenes.with_cast(cast => {
    _ = scenes.work(cast.ann, cast.food_bank, "2027-02-01", 600, "08:00")
    _ = scenes.gather()
    _ = scenes.submit(1, "A")
    expect set_first_shift_aside().status() == 204
    expect coordinator().delete("/submissions/1").status() == 204
    expect scenes.stages() == ["to_send"]
    expect coordinator().get("/shifts").json_at("items.0.is_set_aside") == "true"

    id = scenes.submit(1, "B").int_at("id")
    expect coordinator().get("/submissions/{id}/sheet").body.lines()[1..].join(" ")
      == "1,Ann,E9,Food Bank,2027-02-01,600,250.00"
  })
}

test "of several unsent claims that have a shift, the refusal to set it aside names the oldest" {
  scenes.with_cast(cast => {
    for (day, minutes) in [("2027-02-01", 900), ("2027-02-02", 300)] {
      _ = scenes.work(cast.ann, cast.food_bank, day, minutes, "08:00")
      expect scenes.gathered(["minutes"]) == ["600"]
    }

    for id in [1, 2] {
      refused = set_first_shift_aside()
      expect scenes.refusal(refused) == "409 claimed"
      expect refused.text_at("error").contains("claim {id} ")
      expect scenes.submit(1, "for {id}", claim_ids: [id]).status() == 201
    }

    expect set_first_shift_aside().status() == 204
  })
}

test "a volunteer can have 1,000 pending shifts" {
  set_time_limit(5m)
  scenes.with_cast(cast => {
    first = scenes.date("2020-01-01").day_number()
    for n in 0..1000 {
      day = Date.from_day_number(first + n)
      expect log(cast.ann, cast.food_bank, "{day}", 600, "08:00").status() == 201
    }

    expect scenes.refusal(log(cast.ann, cast.food_bank, "2027-02-01", 600, "08:00"))
      == "409 too_many"
    expect cast.food_bank.client.post("/shifts/1/approve", "").status() == 200
    expect log(cast.ann, cast.food_bank, "2027-02-01", 600, "08:00").status() == 201
  })
}
