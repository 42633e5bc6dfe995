import keys { KeyChecks }
import server/scenarios { anonymous }
import ./scenes { coordinator, with_server }

with scenarios
with Keys, KeyChecks = scenes.test_keys()

test "the coordinator adds each host once" {
  with_server(() => {
    expect anonymous().post("/hosts", `{"name":"Food Bank"}`).status() == 401
    expect coordinator().post("/hosts", `{"name":"Food Bank"}`).text_at("name") == "Food Bank"
    expect coordinator().post("/hosts", `{"name":"food bank "}`).text_at("code") == "name_taken"
    expect coordinator().post("/hosts", `{"name":" "}`).status() == 400
  })
}

test "a volunteer can list the hosts, but not add one" {
  with_server(() => {
    (ann, _) = (scenes.add_volunteer("ann"), scenes.add_host("Food Bank"))
    expect ann.client.get("/hosts").text_at("items.0.name") == "Food Bank"
    expect ann.client.post("/hosts", `{"name":"Shelter"}`).status() == 403
  })
}
