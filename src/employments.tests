import keys { KeyChecks }
import tasks
import server/scenarios
import ./scenes { add_employer, add_volunteer, coordinator, employ, period_body, with_server }

with scenarios
with Keys, KeyChecks = scenes.test_keys()

test "a volunteer has one employer on any day" {
  with_server(() => {
    (ann, acme, bolt) = (add_volunteer("ann"), add_employer("Acme"), add_employer("Bolt"))
    id = employ(ann, acme, "2026-01-01").int_at("id")
    expect employ(ann, bolt, "2027-02-01").text_at("code") == "overlap"
    expect employ(ann, bolt, "2025-01-01", "2026-01-01").text_at("code") == "overlap"

    ended = ann.client.put("/employments/{id}", period_body(acme, "2026-01-01", "2027-01-31"))
    expect ended.text_at("last_day") == "2027-01-31"
    expect employ(ann, bolt, "2027-01-31").text_at("code") == "overlap"
    expect employ(ann, bolt, "2027-02-01").status() == 201
    expect ann.client.get("/volunteers/{ann.id}/employments").int_at("items.size") == 2
  })
}

test "of two employments that are added at once, one is refused" {
  with_server(() => {
    (ann, ids) = (add_volunteer("ann"), [add_employer("Acme"), add_employer("Bolt")])
    statuses = tasks.map_index(2, i => employ(ann, ids[i], "2026-01-01").status())
    expect statuses.has(201) and statuses.has(409)
  })
}

test "a period needs an employer, and days that make sense" {
  with_server(() => {
    (ann, acme) = (add_volunteer("ann"), add_employer("Acme"))
    expect employ(ann, acme + 1, "2026-01-01").status() == 404
    expect employ(ann, acme, "2026-01-02", "2026-01-01").status() == 400
    expect employ(ann, acme, "0000-01-01").status() == 400
    expect employ(ann, acme, "2026-01-01", "9999-12-31").status() == 201
  })
}

test "only the volunteer and a coordinator reach a history" {
  with_server(() => {
    (ann, bo, acme) = (add_volunteer("ann"), add_volunteer("bo"), add_employer("Acme"))
    (path, body) = ("/volunteers/{ann.id}/employments", period_body(acme, "2026-01-01"))
    expect bo.client.post(path, body).status() == 404
    id = coordinator().post(path, body).int_at("id")

    expect bo.client.get(path).status() == 404
    expect bo.client.put("/employments/{id}", body).status() == 404
    expect bo.client.delete("/employments/{id}").status() == 404
    expect ann.client.delete("/employments/{id}").status() == 204
    expect coordinator().post("/volunteers/1/employments", body).status() == 404
  })
}

test "a volunteer's host can't probe their history" {
  with_server(() => {
    (food_bank, acme) = (scenes.add_site("Food Bank"), add_employer("Acme"))
    ann = scenes.add_employee("ann", acme)
    _ = scenes.work(ann, food_bank, "2027-02-01", 60)

    path = "/volunteers/{ann.id}/employments"
    expect food_bank.client.get(path).status() == 403
    for day in ["2019-01-01", "2021-01-01"] {
      expect food_bank.client.post(path, period_body(acme, day, day)).status() == 403
    }
  })
}

fn day_of_2000(n: Int) -> Text {
  "{Date.from_day_number(scenes.date("2000-01-01").day_number() + n)}"
}

test "a volunteer can have 200 employments, and can still move one" {
  set_time_limit(5m)
  scenes.with_cast(cast => {
    ids = List.filled_by(199, n => employ(cast.ann, 1, day_of_2000(n), day_of_2000(n)).int_at("id"))
    (free, other_free) = (day_of_2000(300), day_of_2000(301))
    expect scenes.refusal(employ(cast.ann, 1, free, free)) == "409 too_many"

    moved = cast.ann.client.put("/employments/{ids[0]}", period_body(1, other_free, other_free))
    expect moved.status() == 200
    expect cast.ann.client.delete("/employments/{ids[1]}").status() == 204
    expect employ(cast.ann, 1, free, free).status() == 201
  })
}
