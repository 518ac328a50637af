// Adding accounts, handing out their tokens, and listing the customers.
import keys
import server/scenarios { anonymous }
import ../access { Role }
import ../main { with_server }
import ./clients { add_account, admin, admin_id, server_keys, with_token }
import ./direct_sql { expect_refused_by }

with scenarios, Keys, keys.KeyChecks = server_keys()

test "only a manager hands out tokens, and a new token ends the last one" {
  with_server(() => {
    (id, sam) = add_account("sam", :salesperson)
    expect sam.get("/customers").status() == 200 and anonymous().get("/customers").status() == 401
    expect sam.post("/accounts", `{"name":"max","role":"manager"}`).status() == 403
    expect sam.post("/accounts/{id}/token", "").status() == 403
    expect add_account("ann", :customer).1.post("/accounts/{id}/token", "").status() == 403
    expect admin().post("/accounts/{id}/token", "").status() == 201
    expect sam.get("/customers").status() == 401
  })
}

test "the admin's token is a setting, so no manager is told that it was replaced" {
  with_server(() => {
    (_, max) = add_account("max", :manager)
    for manager in [max, admin()] {
      expect manager.post("/accounts/{admin_id}/token", "").status() == 409
    }

    expect admin().get("/margin-floor").status() == 200
  })
}

test "each account has just one token that works, whether or not a new one was handed out" {
  with_server(() => {
    (_, max) = add_account("max", :manager)
    for (id, before) in [(admin_id, admin())] + Role.all.map(role => add_account(role.name, role)) {
      reply = max.post("/accounts/{id}/token", "")
      if reply.status() == 201 {
        expect with_token("after", reply.text_at("token")).get("/quotes").status() == 200
        expect before.get("/quotes").status() == 401
      } else {
        expect id == admin_id and before.get("/quotes").status() == 200
      }
    }

    expect_refused_by(
      "admin_has_no_stored_token",
      "update account set token_hash = 'x' where id = {admin_id}",
    )
  })
}

test "an account that doesn't exist gets no token" {
  with_server(() => {
    expect admin().post("/accounts/999999/token", "").status() == 404
  })
}

test "the health check needs no token" {
  with_server(() => { expect anonymous().get("/healthz").status() == 200 })
}

test "only sellers list the customers" {
  with_server(() => {
    (_, sam) = add_account("sam", :salesperson)
    (id, ann) = add_account("ann", :customer)
    expect sam.get("/customers").json_at("items") == "[\{\"id\":{id},\"name\":\"ann\"}]"
    expect ann.get("/customers").status() == 403
  })
}
