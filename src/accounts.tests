import keys { KeyChecks }
import server/scenarios
import ./scenes { add_approver, add_host, add_volunteer, coordinator, with_server }

with scenarios
with Keys, KeyChecks = scenes.test_keys()

test "only a coordinator hands out tokens, and a new token ends the last one" {
  with_server(() => {
    ann = add_volunteer("ann")
    expect ann.client.get("/me").text_at("role") == "volunteer"
    expect ann.client.post("/accounts/{ann.id}/token", "").status() == 403
    expect coordinator().post("/accounts/{ann.id}/token", "").status() == 201
    expect ann.client.get("/me").status() == 401
  })
}

test "a revoked token stops working" {
  with_server(() => {
    ann = add_volunteer("ann")
    expect coordinator().delete("/accounts/{ann.id}/token").status() == 204
    expect ann.client.get("/me").status() == 401
  })
}

test "a host's account belongs to a host, and no other does" {
  with_server(() => {
    host_id = add_host("Food Bank")
    expect add_approver("hal", host_id).client.get("/me").int_at("host_id") == host_id

    admin = coordinator()
    expect admin.post("/accounts", `{"name":"x","role":"host"}`).status() == 400
    expect admin.post("/accounts", `{"name":"x","role":"volunteer","host_id":1}`).status() == 400
    expect admin.post("/accounts", `{"name":"x","role":"host","host_id":9}`).status() == 404
  })
}

test "a coordinator sees every account, and a volunteer only their own" {
  with_server(() => {
    (ann, _) = (add_volunteer("ann"), add_volunteer("bo"))
    expect coordinator().get("/accounts").int_at("items.size") == 3
    expect ann.client.get("/accounts").int_at("items.size") == 1
  })
}

test "revoking the first coordinator's token doesn't stop ADMIN_TOKEN" {
  with_server(() => {
    first = scenes.with_token("first", coordinator().post("/accounts/1/token", "").text_at("token"))
    expect first.get("/me").int_at("id") == 1
    expect coordinator().delete("/accounts/1/token").status() == 204
    expect first.get("/me").status() == 401
    expect coordinator().get("/me").int_at("id") == 1
  })
}
