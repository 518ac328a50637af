// These tests run the real server beside an empty database, on a simulated network and clock.
import json
import keys { FakeKeys }
import server/db { Schema }
import server/scenarios { Reply, TestClient, anonymous, as_user }
import server/test_db

with scenarios

const admin_token: Str = "the admin's token for tests"

// The test database accepts any client, so its password is empty.
with Keys, KeyChecks =
  FakeKeys.with_keys([("DATABASE_URL", "".bytes), ("ADMIN_TOKEN", admin_token.bytes)])

fn with_server(scene: fn()) { test_db.run(main, database.Migrations.steps, scene) }

fn with_token(name: Str, token: Str) -> TestClient {
  as_user(name).with_header("authorization", "Bearer {token}")
}

// The first manager.
fn admin() -> TestClient { with_token("admin", admin_token) }

// Returns the new account's id, and a client that's signed in to it.
fn add_account(name: Str, role: Role) -> (Int, TestClient) {
  body = json.object().text("name", name).text("role", role.name).finish()
  id = admin().post("/accounts", body).int_at("id")
  (id, with_token(name, admin().post("/accounts/{id}/token", "").text_at("token")))
}

// ## Accounts

test "only a manager hands out tokens, and a new token ends the last one" {
  with_server(() => {
    (id, sam) = add_account("sam", :salesperson)
    expect sam.get("/customers").status() == 200 and anonymous().get("/customers").status() == 401
    expect sam.post("/accounts", `{"name":"max","role":"manager"}`).status() == 403
    expect sam.post("/accounts/{id}/token", "").status() == 403
    expect admin().post("/accounts/{id}/token", "").status() == 201
    expect sam.get("/customers").status() == 401
  })
}

test "only sellers list the customers" {
  with_server(() => {
    (_, sam) = add_account("sam", :salesperson)
    (id, ann) = add_account("ann", :customer)
    expect sam.get("/customers").json_at("items") == "[\{\"id\":{id},\"name\":\"ann\"}]"
    expect ann.get("/customers").status() == 403
  })
}
