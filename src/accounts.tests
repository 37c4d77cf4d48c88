import keys
import server/scenarios { anonymous }
import ./studio { hire, manager, test_keys, with_server }

with scenarios, Keys, keys.KeyChecks = test_keys()

test "only managers see accounts and hand out tokens" {
  with_server(() => {
    ann = hire("ann", each("support", "packer"))
    expect anonymous().get("/accounts").status() == 401
    expect ann.get("/accounts").status() == 403
    expect ann.post("/accounts", `{"name":"bo","role":"manager"}`).status() == 403
    expect ann.post("/accounts/1/token", "").status() == 403
    expect manager().get("/accounts").text_at("items.1.name") == "ann"
  })
}

test "a token stops working once it's replaced or revoked" {
  with_server(() => {
    (ann, bo) = (hire("ann", "manager"), hire("bo", "manager"))
    expect ann.get("/accounts").status() == 200 and bo.get("/accounts").status() == 200
    expect manager().post("/accounts/2/token", "").status() == 201
    expect manager().delete("/accounts/3/token").status() == 204
    expect ann.get("/accounts").status() == 401 and bo.get("/accounts").status() == 401
  })
}

test "nobody is told that the admin's token was replaced or revoked, since it's a setting" {
  with_server(() => {
    ann = hire("ann", "manager")
    for reply in [ann.delete("/accounts/1/token"), ann.post("/accounts/1/token", "")] {
      expect reply.status() == 409 and reply.text_at("code") == "token_is_a_setting"
    }
  })
}
