// The accounts that scenes sign in to, and ways to read what they're told.
import json
import keys { FakeKeys }
import server/scenarios { Reply, TestClient, as_user }
import ../access { Role }
import ../refusal { Refusal }

// ## Accounts

const admin_token: Str = "the admin's token for tests"

// The server's secret settings. The test database accepts any client, so its password is empty.
pub fn server_keys() -> FakeKeys {
  FakeKeys.with_keys([("DATABASE_URL", "".bytes), ("ADMIN_TOKEN", admin_token.bytes)])
}

// The first manager, whose account a new database has.
pub const admin_id = 1

pub fn with_token(name: Str, token: Str) -> TestClient {
  as_user(name).with_header("authorization", "Bearer {token}")
}

pub fn admin() -> TestClient { with_token("admin", admin_token) }

// Returns a client with a new token for the account.
pub fn sign_in(name: Str, id: Int) -> TestClient {
  with_token(name, admin().post("/accounts/{id}/token", "").text_at("token"))
}

// Returns the new account's id, and a client that's signed in to it.
pub fn add_account(name: Str, role: Role) -> (Int, TestClient) {
  body = json.object().text("name", name).text("role", role.name).finish()
  id = admin().post("/accounts", body).int_at("id")
  (id, sign_in(name, id))
}

// ## Replies

pub fn refusal_in(reply: Reply) -> (Int, Text) { (reply.status(), reply.text_at("code")) }

pub fn expect_told(reply: Reply, refused: Refusal) {
  name = refused.reason.name
  code = if name.ends_with("not_waiting") { "not_waiting" } else { name }
  expect refusal_in(reply) == (Int(refused.reason.status), code)
  if refused.line is some(key) { expect reply.text_at("field") == "lines.{key}" }
}
