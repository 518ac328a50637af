// These tests run the real server beside an empty database, on a simulated network and clock.
import json
import keys { FakeKeys }
import tasks
import server/db { Schema }
import server/scenarios { Reply, TestClient, anonymous, as_user }
import server/test_db
import ./line { Line }
import ./samples { item }

with scenarios

const admin_token: Str = "the admin's token for tests"

// The test database accepts any client, so its password is empty.
with Keys, KeyChecks =
  FakeKeys.with_keys([("DATABASE_URL", "".bytes), ("ADMIN_TOKEN", admin_token.bytes)])

fn with_server(scene: fn()) { test_db.run(main, database.Migrations.steps, scene) }

fn with_token(name: Str, token: Str) -> TestClient {
  as_user(name).with_header("authorization", "Bearer {token}")
}

// The first manager.
fn admin() -> TestClient { with_token("admin", admin_token) }

// Returns the new account's id, and a client that's signed in to it.
fn add_account(name: Str, role: Role) -> (Int, TestClient) {
  body = json.object().text("name", name).text("role", role.name).finish()
  id = admin().post("/accounts", body).int_at("id")
  (id, with_token(name, admin().post("/accounts/{id}/token", "").text_at("token")))
}

// ## Accounts

test "only a manager hands out tokens, and a new token ends the last one" {
  with_server(() => {
    (id, sam) = add_account("sam", :salesperson)
    expect sam.get("/customers").status() == 200 and anonymous().get("/customers").status() == 401
    expect sam.post("/accounts", `{"name":"max","role":"manager"}`).status() == 403
    expect sam.post("/accounts/{id}/token", "").status() == 403
    expect admin().post("/accounts/{id}/token", "").status() == 201
    expect sam.get("/customers").status() == 401
  })
}

test "only sellers list the customers" {
  with_server(() => {
    (_, sam) = add_account("sam", :salesperson)
    (id, ann) = add_account("ann", :customer)
    expect sam.get("/customers").json_at("items") == "[\{\"id\":{id},\"name\":\"ann\"}]"
    expect ann.get("/customers").status() == 403
  })
}

// ## Quotes

// A quote's address, and the two people who share it.
data Deal { path: Text, salesperson: TestClient, customer: TestClient }

fn post_quote(seller: TestClient, customer_id: Int, lines: [Line]) -> Reply {
  body = json.object().put("title", "Site works").put("customer_id", customer_id)
  seller.post("/quotes", body.put("lines", copy lines).finish())
}

fn start_deal(lines: [Line]) -> Deal {
  (_, salesperson) = add_account("sam", :salesperson)
  (customer_id, customer) = add_account("ann", :customer)
  id = post_quote(salesperson, customer_id, lines).int_at("id")
  Deal { path: "/quotes/{id}", salesperson, customer }
}

fn refusal(reply: Reply) -> (Int, Text) { (reply.status(), reply.text_at("code")) }

test "a quote is shown to its customer without its costs, and to no other" {
  with_server(() => {
    deal = start_deal([item("teeth", 100, 50, [(10, 90)], unit_cost: 61)])
    shown = deal.customer.get(deal.path)
    expect shown.int_at("revision") == 1 and shown.int_at("lines.0.breaks.0.unit_price") == 90
    expect not shown.contains("cost")
    for seller in [deal.salesperson, admin()] {
      expect seller.get(deal.path).int_at("lines.0.unit_cost") == 61
      expect seller.get("/quotes").text_at("items.0.title") == "Site works"
    }

    for role in [Role.customer, :salesperson] {
      (_, stranger) = add_account("bo", role)
      expect stranger.get(deal.path).status() == 404
      expect stranger.get("/quotes").int_at("items.size") == 0
    }
  })
}

test "a quote needs a seller, a customer and lines that make sense" {
  with_server(() => {
    (id, ann) = add_account("ann", :customer)
    expect post_quote(ann, id, [item("a", 1)]).status() == 403
    expect post_quote(admin(), 1, [item("a", 1)]).text_at("field") == "customer_id"
    expect post_quote(admin(), id, []).status() == 400

    refused = post_quote(admin(), id, [item("a", 1, requires: "b")])
    expect refusal(refused) == (400, "unknown_main_item") and refused.text_at("field") == "lines.a"
  })
}

// ## Revisions

fn Deal.revise(self, replaces: Int, lines: [Line]) -> Reply {
  body = json.object().put("replaces", replaces).put("lines", copy lines).finish()
  @salesperson.post("{@path}/revisions", body)
}

test "a revision replaces the lines, and the earlier one can still be read" {
  with_server(() => {
    deal = start_deal([item("small", 100, unit_cost: 61, group: "digger")])
    expect deal.revise(1, [item("large", 200, group: "digger")]).int_at("revision") == 2
    expect deal.customer.get(deal.path).text_at("lines.0.key") == "large"

    first = deal.customer.get("{deal.path}/revisions/1")
    expect first.text_at("lines.0.key") == "small" and not first.contains("cost")
    expect deal.customer.get("{deal.path}/revisions/3").status() == 404

    // The dropped line's group is remembered.
    expect refusal(deal.revise(2, [item("small", 100)])) == (409, "left_group")
    expect Deal { ..deal, salesperson: deal.customer }.revise(2, [item("a", 1)]).status() == 403
  })
}

test "when two sellers revise at once, one is told that theirs is stale" {
  with_server(() => {
    deal = start_deal([item("a", 100)])
    desks = [Deal { ..deal, salesperson: admin() }, deal]
    statuses = tasks.map_index(2, i => desks[i].revise(1, [item("a", 90)]).status())
    expect statuses.sorted() == [201, 409]
  })
}
