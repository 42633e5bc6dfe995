import keys
import server/scenarios { anonymous }
import ./scenes { coordinator, with_server }

with scenarios
with Keys, keys.KeyChecks = scenes.test_keys()

test "the coordinator adds each host once" {
  with_server(() => {
    expect anonymous().post("/hosts", `{"name":"Food Bank"}`).status() == 401
    expect coordinator().post("/hosts", `{"name":"Food Bank"}`).text_at("name") == "Food Bank"
    expect coordinator().post("/hosts", `{"name":"food bank "}`).text_at("code") == "name_taken"
    expect coordinator().post("/hosts", `{"name":" "}`).status() == 400
  })
}
