import keys
import server/scenarios { TestClient, anonymous }
import ./studio { hire, is_refused, manager, test_keys, with_server, with_token }

with scenarios, Keys, keys.KeyChecks = test_keys()

test "only managers see accounts and hand out tokens" {
  with_server(() => {
    ann = hire("ann", each("support", "packer"))
    expect anonymous().get("/accounts").status() == 401
    expect ann.get("/accounts").status() == 403
    expect ann.post("/accounts", `{"name":"bo","role":"manager"}`).status() == 403
    expect ann.post("/accounts/1/token", "").status() == 403
    expect manager().get("/accounts").text_at("items.1.name") == "ann"
  })
}

test "a token stops working once it's replaced or revoked" {
  with_server(() => {
    (ann, bo) = (hire("ann", "manager"), hire("bo", "manager"))
    expect ann.get("/accounts").status() == 200 and bo.get("/accounts").status() == 200
    expect manager().post("/accounts/2/token", "").status() == 201
    expect manager().delete("/accounts/3/token").status() == 204
    expect ann.get("/accounts").status() == 401 and bo.get("/accounts").status() == 401
  })
}

test "nobody is told that the admin's token was replaced or revoked, since it's a setting" {
  with_server(() => {
    ann = hire("ann", "manager")
    for reply in [ann.delete("/accounts/1/token"), ann.post("/accounts/1/token", "")] {
      expect is_refused(reply, 409, "token_is_a_setting")
    }
  })
}

type AccountId = Int where 1 <= it <= 3
type TokenChange = replace(AccountId) | revoke(AccountId)
type TokenChanges = List<TokenChange> where it.size <= 6
data Holder { account: Int, client: TestClient, is_current: Bool = true }

test "a token works until its account's is said to be replaced or revoked" (changes: TokenChanges) {
  with_server(() => {
    var holders: List<Holder> = [
      Holder { account: 1, client: manager() },
      Holder { account: 2, client: hire("ann", "packer") },
      Holder { account: 3, client: hire("bo", "manager") },
    ]

    boss = hire("boss", "manager")
    for change in changes {
      (id, reply) = match change {
        :replace(id) => (id, boss.post("/accounts/{id}/token", ""))
        :revoke(id) => (id, boss.delete("/accounts/{id}/token"))
      }

      if reply.status() < 300 {
        for edit holder in holders {
          if holder.account == id { holder.is_current = false }
        }

        if change is :replace(_) {
          holders.push(Holder { account: id, client: with_token("new", reply.text_at("token")) })
        }
      }

      for holder in holders {
        expect holder.client.get("/runs").status() == if holder.is_current { 200 } else { 401 }
      }
    }
  })
}
