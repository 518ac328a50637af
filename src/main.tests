// These tests run the real server beside an empty database, on a simulated network and clock.
import json
import keys { FakeKeys }
import random { Rng }
import sql
import tasks
import time
import server/access_test
import server/db { Db, Schema }
import server/request_search
import server/scenarios { Reply, TestClient, anonymous, as_user, kill, set_peer, start, wait }
import server/test_db
import server/two_worlds
import ./cancellation { Lot }
import ./line { Cents, Line, Quantity }
import ./offer { Offer }
import ./order { Floor, OrderLine, Totals, Wanted }
import ./outlook
import ./refusal { Refusal }
import ./samples { item }
import ./scenes/clients {
  add_account, admin, admin_id, admin_token, expect_told, refusal_in, sign_in, with_token,
}
import ./scenes/deals {
  Deal, deal_between, decide, diggers, expiry_in, path_of, pipeline_of, post_quote, set_floor,
  site_lines, start_deal, start_site_deal, start_thin_deal,
}
import ./scenes/direct_sql { expect_refused, expect_refused_by, send_sql }
import ./standing

with scenarios

// The test database accepts any client, so its password is empty.
with Keys, KeyChecks =
  FakeKeys.with_keys([("DATABASE_URL", "".bytes), ("ADMIN_TOKEN", admin_token.bytes)])

fn with_server(scene: fn()) { test_db.run(main, database.Migrations.steps, scene) }

// ## Accounts

test "only a manager hands out tokens, and a new token ends the last one" {
  with_server(() => {
    (id, sam) = add_account("sam", :salesperson)
    expect sam.get("/customers").status() == 200 and anonymous().get("/customers").status() == 401
    expect sam.post("/accounts", `{"name":"max","role":"manager"}`).status() == 403
    expect sam.post("/accounts/{id}/token", "").status() == 403
    expect add_account("ann", :customer).1.post("/accounts/{id}/token", "").status() == 403
    expect admin().post("/accounts/{id}/token", "").status() == 201
    expect sam.get("/customers").status() == 401
  })
}

test "the admin's token is a setting, so no manager is told that it was replaced" {
  with_server(() => {
    (_, max) = add_account("max", :manager)
    for manager in [max, admin()] {
      expect manager.post("/accounts/{admin_id}/token", "").status() == 409
    }

    expect admin().get("/margin-floor").status() == 200
  })
}

test "each account has just one token that works, whether or not a new one was handed out" {
  with_server(() => {
    (_, max) = add_account("max", :manager)
    for (id, before) in [(admin_id, admin())] + Role.all.map(role => add_account(role.name, role)) {
      reply = max.post("/accounts/{id}/token", "")
      if reply.status() == 201 {
        expect with_token("after", reply.text_at("token")).get("/quotes").status() == 200
        expect before.get("/quotes").status() == 401
      } else {
        expect id == admin_id and before.get("/quotes").status() == 200
      }
    }

    expect_refused_by(
      "admin_has_no_stored_token",
      "update account set token_hash = 'x' where id = {admin_id}",
    )
  })
}

test "only sellers list the customers" {
  with_server(() => {
    (_, sam) = add_account("sam", :salesperson)
    (id, ann) = add_account("ann", :customer)
    expect sam.get("/customers").json_at("items") == "[\{\"id\":{id},\"name\":\"ann\"}]"
    expect ann.get("/customers").status() == 403
  })
}

// ## Quotes

test "a quote is shown to its customer without its costs, and to no other" {
  with_server(() => {
    deal = start_deal([item("teeth", 100, 50, [(10, 90)], unit_cost: 61)])
    shown = deal.customer.get(deal.path)
    expect shown.int_at("revision") == 1 and shown.int_at("lines.0.breaks.0.unit_price") == 90
    expect not shown.contains("cost")
    for seller in [deal.salesperson, admin()] {
      expect seller.get(deal.path).int_at("lines.0.unit_cost") == 61
      expect seller.get("/quotes").text_at("items.0.title") == "Site works"
    }

    for role in [Role.customer, :salesperson] {
      (_, stranger) = add_account("bo", role)
      expect stranger.get(deal.path).status() == 404
      expect stranger.get("/quotes").int_at("items.size") == 0
    }
  })
}

test "a quote needs a seller, a customer and lines that make sense" {
  with_server(() => {
    (id, ann) = add_account("ann", :customer)
    expect post_quote(ann, id, [item("a", 1)]).status() == 403
    expect post_quote(admin(), admin_id, [item("a", 1)]).text_at("field") == "customer_id"
    expect post_quote(admin(), id, []).status() == 400

    refused = post_quote(admin(), id, [item("a", 1, requires: "b")])
    expect refusal_in(refused) == (400, "unknown_main_item")
      and refused.text_at("field") == "lines.a"
  })
}

// ## Revisions

test "a revision replaces the lines, and the earlier one can still be read" {
  with_server(() => {
    deal = start_deal([item("small", 100, unit_cost: 61, group: "digger")])
    expect deal.revise(1, [item("large", 200, group: "digger")]).int_at("revision") == 2
    expect deal.customer.get(deal.path).text_at("lines.0.key") == "large"

    first = deal.customer.get("{deal.path}/revisions/1")
    expect first.text_at("lines.0.key") == "small" and not first.contains("cost")
    expect deal.customer.get("{deal.path}/revisions/3").status() == 404

    // The dropped line's group is remembered.
    expect refusal_in(deal.revise(2, [item("small", 100)])) == (409, "left_group")
    expect Deal { ..deal, salesperson: deal.customer }.revise(2, [item("a", 1)]).status() == 403
  })
}

test "when two sellers revise at once, one is told that theirs is stale" {
  with_server(() => {
    deal = start_deal([item("a", 100)])
    desks = [Deal { ..deal, salesperson: admin() }, deal]
    statuses = tasks.map_index(2, i => desks[i].revise(1, [item("a", 90)]).status())
    expect statuses.sorted() == [201, 409]
  })
}

// ## Acceptances

test "an acceptance becomes an order, which keeps its price through a revision" {
  with_server(() => {
    deal = start_deal([item("teeth", 100, 50, [(10, 90)], unit_cost: 61)])
    first = deal.accept(1, [("teeth", 4)])
    expect first.status() == 201 and first.int_at("total") == 400 and not first.contains("cost")
    expect deal.accept(1, [("teeth", 6)]).int_at("total") == 540

    expect deal.revise(1, [item("teeth", 300, 50)]).status() == 201
    expect refusal_in(deal.accept(1, [("teeth", 1)])) == (409, "stale_revision")
    expect deal.accept(2, [("teeth", 1)]).int_at("total") == 300

    kept = deal.salesperson.get("/acceptances/{first.int_at("id")}")
    expect kept.int_at("lines.0.unit_price") == 100 and kept.int_at("lines.0.unit_cost") == 61
    expect deal.customer.get("/orders").int_at("items.size") == 3
    expect deal.customer.get("/orders?quote_id=99").int_at("items.size") == 0
  })
}

test "a quote shows what has been ordered, and what that has closed off" {
  with_server(() => {
    deal = start_deal(diggers())
    _ = deal.accept(1, [("large", 1)])
    shown = deal.customer.get(deal.path)
    expect shown.text_at("lines.0.standing") == "excluded" and shown.int_at("lines.0.ordered") == 0
    expect shown.text_at("lines.1.standing") == "ordered" and shown.int_at("lines.1.ordered") == 1
    expect shown.int_at("ordered_total") == 2000
  })
}

test "only the quote's customer accepts, and has to want something" {
  with_server(() => {
    deal = start_deal(diggers())
    (_, stranger) = add_account("bo", :customer)
    for (client, status) in [(stranger, 404), (admin(), 403), (deal.salesperson, 403)] {
      expect Deal { ..deal, customer: client }.accept(1, [("small", 1)]).status() == status
    }

    for lines in [`{}`, `{"small":0}`, `{"small":-1}`, `{"small":1,"small":1}`] {
      body = `{"revision":1,"lines":` + lines + "}"
      expect deal.customer.post("{deal.path}/acceptances", body).status() == 400
    }
  })
}

test "when two alternatives are accepted at once, only one is ordered" {
  with_server(() => {
    deal = start_deal(diggers())
    statuses = tasks.map_index(2, i => deal.accept(1, [(diggers()[i].key, 1)]).status())
    expect statuses.sorted() == [201, 409]
  })
}

test "orders that are placed at once each get their own quantity price" {
  with_server(() => {
    deal = start_deal([item("teeth", 100, 3, [(2, 90), (3, 80)])])
    totals = tasks.map_index(3, _ => deal.accept(1, [("teeth", 1)]).int_at("total"))
    expect totals.sorted() == [80, 90, 100]
  })
}

test "whatever fails, a retried acceptance is ordered once" {
  set_time_limit(5m)
  with_server(() => {
    var deal = start_deal([item("teeth", 100, 50)])
    deal.customer = deal.customer.with_header("idempotency-key", "k")
    _ = simulate(() => deal.accept(1, [("teeth", 1)]))
    expect deal.accept(1, [("teeth", 1)]).status() == 201
    expect deal.customer.get("/orders").int_at("items.size") == 1
    expect pipeline_of(admin()) == (1, 4900, 4900)
  })
}

// ## Margins

test "a manager sets the floor, and a customer can't see it" {
  with_server(() => {
    deal = start_deal(diggers())
    expect deal.salesperson.get("/margin-floor").body == `{"percent":20.00}`
    expect deal.salesperson.put("/margin-floor", `{"percent":0}`).status() == 403
    expect deal.customer.get("/margin-floor").status() == 403
    for percent in ["-1", "100.01", "12.345"] {
      expect admin().put("/margin-floor", `{"percent":` + percent + "}").status() == 400
    }

    expect admin().put("/margin-floor", `{"percent":12.5}`).status() == 200
    expect deal.salesperson.get("/margin-floor").body == `{"percent":12.50}`
  })
}

test "an acceptance is held to the floor that a manager has set" {
  (percent, unit_cost, status) = each(
    ("35.50", 645, "ordered"),
    ("35.50", 646, "waiting"),
    ("5.00", 950, "ordered"),
    ("5.00", 951, "waiting"),
  )

  with_server(() => {
    deal = start_deal([item("digger", 1000, unit_cost: Cents(unit_cost))])
    set_floor(percent)
    accepted = deal.accept(1, [("digger", 1)])
    expect accepted.text_at("status") == status
    expect admin().get(path_of(accepted)).json_at("margin.floor_percent") == percent
  })
}

test "a lower floor doesn't release an acceptance that's already waiting" {
  with_server(() => {
    deal = start_thin_deal()
    accepted = deal.accept(1, [("thin", 1)])
    set_floor("0")
    expect deal.customer.get(path_of(accepted)).text_at("status") == "waiting"
    expect admin().get(path_of(accepted)).json_at("margin.floor_percent") == "20.00"

    _ = decide(deal.customer, accepted, "withdraw")
    expect deal.accept(1, [("thin", 1)]).text_at("status") == "ordered"
  })
}

test "a thin acceptance waits until a manager approves it" {
  with_server(() => {
    deal = start_thin_deal()
    accepted = deal.accept(1, [("thin", 1)])
    expect accepted.text_at("status") == "waiting" and not accepted.contains("margin")
    expect deal.customer.get("/orders").int_at("items.size") == 0
    expect refusal_in(deal.accept(1, [("rich", 1)])) == (409, "acceptance_waiting")
    expect refusal_in(deal.revise(1, diggers())) == (409, "acceptance_waiting")

    expect admin().get("/acceptances?status=waiting").int_at("items.size") == 1
    expect admin().get(path_of(accepted)).int_at("margin.combined_cost") == 900
    for client in [deal.customer, deal.salesperson] {
      for decision in ["approve", "reject"] {
        expect decide(client, accepted, decision).status() == 403
      }
    }

    expect decide(admin(), accepted, "approve").text_at("status") == "ordered"
    expect deal.customer.get("/orders").int_at("items.0.total") == 1000
    expect refusal_in(decide(deal.customer, accepted, "withdraw")) == (409, "not_waiting")
    expect refusal_in(deal.accept(1, [("rich", 1)])) == (409, "excluded")
  })
}

test "approving a withdrawn acceptance doesn't approve the one after it" {
  with_server(() => {
    deal = start_thin_deal()
    first = deal.accept(1, [("thin", 1)])
    expect decide(deal.customer, first, "withdraw").text_at("status") == "withdrawn"
    second = deal.accept(1, [("thin", 1)])
    expect refusal_in(decide(admin(), first, "approve")) == (409, "not_waiting")

    expect decide(admin(), second, "reject").text_at("status") == "rejected"
    expect deal.accept(1, [("rich", 1)]).text_at("status") == "ordered"
  })
}

test "when an approval and a withdrawal cross, only one takes effect" {
  with_server(() => {
    deal = start_thin_deal()
    accepted = deal.accept(1, [("thin", 1)])
    calls = [(admin(), "approve"), (copy deal.customer, "withdraw")]
    statuses = tasks.map_index(2, i => decide(calls[i].0, accepted, calls[i].1).status())
    expect statuses.sorted() == [200, 409]
    expect deal.accept(1, [("rich", 1)]).status() == if statuses[0] == 200 { 409 } else { 201 }
  })
}

test "two acceptances at once can't each lean on the same earlier margin" {
  with_server(() => {
    deal = start_deal([item("rich", 1000, unit_cost: 700), item("thin", 1000, 2, unit_cost: 900)])
    _ = deal.accept(1, [("rich", 1)])
    statuses = tasks.map_index(2, _ => deal.accept(1, [("thin", 1)]).text_at("status"))
    expect statuses.sorted() == ["ordered", "waiting"]
  })
}

// ## Ending

test "either side can close a quote, and its orders stand" {
  with_server(() => {
    deal = start_deal([item("teeth", 100, 50)])
    _ = deal.accept(1, [("teeth", 1)])
    closer = [copy deal.customer, copy deal.salesperson][each(0, 1)]
    expect closer.post("{deal.path}/close", "").json_at("is_closed") == "true"
    expect refusal_in(deal.accept(1, [("teeth", 1)])) == (409, "closed")
    expect refusal_in(deal.revise(1, diggers())) == (409, "closed")
    expect deal.customer.get("/orders").int_at("items.size") == 1
  })
}

test "what was accepted before a quote expired can be approved after it" {
  with_server(() => {
    deal = start_deal(diggers())
    _ = deal.revise(1, [item("thin", 1000, 2, unit_cost: 900)], Clock.now() + 10m)
    accepted = deal.accept(2, [("thin", 1)])
    wait(10m)
    expect refusal_in(deal.salesperson.post("{deal.path}/close", "")) == (409, "acceptance_waiting")
    expect decide(admin(), accepted, "approve").status() == 200
    expect refusal_in(deal.accept(2, [("thin", 1)])) == (409, "expired")
  })
}

fn start_of(year: Int) -> Moment {
  time.parse("{year}-01-01T00:00:00Z") else panic("it's a year")
}

test "a revision keeps the expiry unless it sends another, or null" {
  with_server(() => {
    deal = start_deal([item("a", 100)], expires_at: start_of(2099))
    expect expiry_in(deal.revise(1, [item("a", 100)])) == start_of(2099)
    expect expiry_in(deal.customer.get(deal.path)) == start_of(2099)
    expect time.parse(admin().get("/pipeline").text_at("items.0.expires_at")) == start_of(2099)

    for revised in [
      deal.revise(2, [item("a", 100)], some(none)),
      deal.revise(3, [item("a", 100)]),
    ] {
      expect revised.status() == 201 and expiry_in(revised) is none
    }

    expect expiry_in(deal.customer.get("{deal.path}/revisions/2")) == start_of(2099)
  })
}

test "correcting a line doesn't renew a quote that has expired" {
  with_server(() => {
    deal = start_deal([item("a", 100)], expires_at: start_of(2020))
    revised = deal.revise(1, [item("a", 100)])
    expect revised.status() == 201 and expiry_in(revised) == start_of(2020)
    expect refusal_in(deal.accept(2, [("a", 1)])) == (409, "expired")
    expect pipeline_of(admin()) == (0, 0, 0)

    expect deal.revise(2, [item("a", 100)], start_of(2099)).status() == 201
    expect pipeline_of(admin()) == (1, 100, 100)
    accepted = deal.accept(3, [("a", 1)])
    expect accepted.text_at("status") == "ordered" and accepted.int_at("total") == 100
  })
}

// ## The pipeline

test "the pipeline follows a quote's orders, revisions and expiry" {
  with_server(() => {
    deal = start_deal(diggers() + [item("hammer", 300, optional: true, requires: "large")])
    expect pipeline_of(admin()) == (1, 1000, 2300)
    _ = deal.accept(1, [("large", 1)])
    expect pipeline_of(admin()) == (1, 0, 300)
    _ = deal.accept(1, [("hammer", 1)])
    expect pipeline_of(admin()) == (0, 0, 0)

    _ = deal.revise(1, diggers() + [item("care", 50)], Clock.now() + 10m)
    expect pipeline_of(admin()) == (1, 50, 50)
    wait(10m)
    expect pipeline_of(admin()) == (0, 0, 0)
  })
}

test "a waiting acceptance stays in the pipeline until it's ordered" {
  with_server(() => {
    accepted = start_thin_deal().accept(1, [("thin", 1)])
    expect pipeline_of(admin()) == (1, 1000, 1000)
    _ = decide(admin(), accepted, "approve")
    expect pipeline_of(admin()) == (0, 0, 0)
  })
}

test "a salesperson's pipeline has their own live quotes, and a manager's has everyone's" {
  with_server(() => {
    (first, second) = (start_deal(diggers()), start_deal([item("crane", 7)]))
    expect pipeline_of(first.salesperson) == (1, 1000, 2000)
    expect first.customer.get("/pipeline").status() == 403

    page = admin().get("/pipeline?limit=1")
    expect page.int_at("highest") == 2007 and page.int_at("items.0.highest") == 2000
    expect admin().get("/pipeline?after={page.text_at("next")}").int_at("items.0.highest") == 7

    _ = second.customer.post("{second.path}/close", "")
    expect pipeline_of(admin()) == (1, 1000, 2000)
  })
}

test "the pipeline's sums are only exact if each of its quotes is" {
  with_server(() => {
    (plain, tangled) = (start_deal(diggers()), start_deal(diggers()))
    expect admin().get("/pipeline").json_at("is_exact") == "true"

    // This stands in for a long search. test/largest.py has a quote that's really that tangled.
    send_sql("update quote set is_exact = false where id = 2")
    page = admin().get("/pipeline?limit=1")
    expect page.json_at("is_exact") == "false" and page.json_at("items.0.is_exact") == "true"
    expect tangled.salesperson.get("/pipeline").json_at("items.0.is_exact") == "false"
    expect plain.salesperson.get("/pipeline").json_at("is_exact") == "true"

    _ = tangled.customer.post("{tangled.path}/close", "")
    expect admin().get("/pipeline").json_at("is_exact") == "true"
  })
}

// ## Asking to cancel

test "a cancellation waits, and holds the quote while its units still count" {
  with_server(() => {
    deal = start_site_deal([("small", 1)])
    expect deal.customer.get(deal.path).json_at("has_waiting_cancellation") == "false"
    asked = deal.cancel([("small", 1)])
    expect asked.status() == 201 and asked.int_at("quote_id") == 1
    expect asked.text_at("status") == "waiting" and asked.int_at("credit") == 3000
    expect deal.salesperson.get(path_of(asked)).json_at("needs_manager") == "false"

    shown = deal.customer.get(deal.path)
    expect shown.json_at("has_waiting_cancellation") == "true"
    expect shown.json_at("has_waiting_acceptance") == "false"
    expect shown.text_at("lines.1.standing") == "excluded" and shown.int_at("ordered_total") == 3000
    expect pipeline_of(admin()) == (1, 0, 1980)
    for refused in [
      deal.accept(1, [("service", 1)]),
      deal.revise(1, site_lines()),
      deal.customer.post("{deal.path}/close", ""),
      deal.cancel([("small", 1)]),
      deal.cancel([("crane", 1)]),
    ] {
      expect refusal_in(refused) == (409, "cancellation_waiting")
    }
  })
}

test "a cancellation's lines are sorted by key, and then newest order first" {
  with_server(() => {
    deal = start_site_deal([("small", 1), ("bucket", 9)])
    _ = deal.accept(1, [("service", 1), ("bucket", 1)])
    expect deal.cancel([("service", 1), ("bucket", 3)]).json_at("lines")
      == `[{"order_id":2,"key":"bucket","quantity":1,"unit_price":80},`
        + `{"order_id":1,"key":"bucket","quantity":2,"unit_price":100},`
        + `{"order_id":2,"key":"service","quantity":1,"unit_price":1000}]`
  })
}

test "an accessory keeps the main item that it was accepted with, whatever is revised" {
  with_server(() => {
    deal = start_site_deal([("small", 1)])
    _ = deal.accept(1, [("bucket", 2)])
    is_needed = Refusal { reason: :has_accessories, line: "small" }
    expect_told(deal.cancel([("small", 1)]), is_needed)
    expect deal.revise(1, site_lines()[..2]).status() == 201
    expect_told(deal.cancel([("small", 1)]), is_needed)
    expect deal.revise(2, site_lines()[..2] + [item("bucket", 100, 10)]).status() == 201
    expect_told(deal.cancel([("small", 1)]), is_needed)

    expect_told(deal.cancel([("bucket", 3)]), Refusal { reason: :over_ordered, line: "bucket" })
    expect_told(deal.cancel([("small", 1), ("crane", 1)]), Refusal {
      reason: :over_ordered,
      line: "crane",
    })

    expect deal.cancel([]).status() == 400 and deal.cancel([("small", 0)]).status() == 400
    expect deal.cancel([("small", 1), ("bucket", 2)]).int_at("credit") == 3200
  })
}

test "a customer asks to cancel once for each key, and no stranger sees it" {
  with_server(() => {
    set_floor("30")
    var deal = start_site_deal([("service", 1)])
    waiting = deal.accept(1, [("large", 1)])
    expect refusal_in(deal.cancel([("service", 1)])) == (409, "acceptance_waiting")
    _ = decide(deal.customer, waiting, "withdraw")
    expect refusal_in(deal.cancel([("large", 1)])) == (409, "over_ordered")

    deal.customer = deal.customer.with_header("idempotency-key", "k")
    (first, again) = (deal.cancel([("service", 1)]), deal.cancel([("service", 1)]))
    expect again.status() == 201 and again.body == first.body
    for client in [deal.customer, deal.salesperson, admin()] {
      expect client.get("/cancellations?quote_id=1&status=waiting").int_at("items.size") == 1
      expect client.get("/cancellations").int_at("items.0.asked_by") == deal.customer_id
      expect client.get(path_of(first)).int_at("asked_by") == deal.customer_id
      expect client.get("/cancellations?quote_id=2").int_at("items.size") == 0
      expect client.get("/cancellations?status=approved").int_at("items.size") == 0
    }

    for role in [Role.customer, :salesperson] {
      (_, stranger) = add_account("bo", role)
      expect stranger.get(path_of(first)).status() == 404
      expect stranger.get("/cancellations").int_at("items.size") == 0
    }
  })
}

// ## Deciding on a cancellation

test "an approved cancellation opens the group again" {
  with_server(() => {
    deal = start_site_deal([("small", 1)])
    approved = decide(deal.salesperson, deal.cancel([("small", 1)]), "approve")
    expect approved.text_at("status") == "approved"
      and approved.int_at("decided_by") == deal.salesperson_id
    expect approved.text_at("decided_at") >= approved.text_at("asked_at")

    shown = deal.customer.get(deal.path)
    expect shown.int_at("ordered_total") == 0
      and shown.json_at("has_waiting_cancellation") == "false"
    expect shown.text_at("lines.1.standing") == "open"
    expect shown.text_at("lines.2.standing") == "needs_main_item"
    expect pipeline_of(admin()) == (1, 3000, 6000)

    accepted = deal.accept(1, [("large", 1), ("service", 1)])
    expect accepted.text_at("status") == "ordered" and accepted.int_at("total") == 6000
    expect deal.customer.get(deal.path).text_at("lines.0.standing") == "excluded"

    first = deal.customer.get("/acceptances/1")
    expect first.int_at("total") == 3000 and first.int_at("lines.0.quantity") == 1
    expect first.int_at("credited") == 3000 and first.int_at("lines.0.cancelled") == 1
  })
}

test "cancelled units no longer count toward a quantity price, or against a revision" {
  with_server(() => {
    deal = start_site_deal([("small", 1), ("bucket", 9)])
    expect deal.ordered_total() == 3900 and deal.accept(1, [("bucket", 1)]).int_at("total") == 80
    asked = deal.cancel([("bucket", 3)])
    expect asked.int_at("credit") == 280
      and decide(deal.salesperson, asked, "approve").status() == 200
    expect deal.customer.get(deal.path).int_at("lines.2.ordered") == 7
      and deal.ordered_total() == 3700
    expect deal.accept(1, [("bucket", 2)]).int_at("total") == 200

    expect refusal_in(deal.revise(1, [item("bucket", 100, 8)])) == (409, "below_ordered")
    expect deal.revise(1, [item("bucket", 100, 9)]).status() == 201

    // The second order has none left, so this goes from the third to the first.
    again = deal.cancel([("bucket", 3)])
    expect again.int_at("credit") == 300 and again.int_at("lines.1.order_id") == 1
  })
}

test "an order shows just what approved cancellations have taken from it, in lists too" {
  with_server(() => {
    deal = start_site_deal([("small", 1), ("bucket", 9)])
    expect deal.accept(1, [("bucket", 1)]).int_at("credited") == 0
    for ending in ["approve", "reject", "approve"] {
      expect decide(admin(), deal.cancel([("bucket", 2)]), ending).status() == 200
    }

    expect deal.cancel([("bucket", 1)]).text_at("status") == "waiting"
    first = deal.customer.get("/acceptances/1")
    expect first.int_at("total") == 3900 and first.int_at("credited") == 300
    expect first.int_at("lines.0.quantity") == 9 and first.int_at("lines.0.cancelled") == 3
    expect first.int_at("lines.1.cancelled") == 0
    for path in ["/orders", "/acceptances"] {
      page = deal.customer.get("{path}?limit=1")
      expect page.int_at("items.0.credited") == 300
      expect admin().get("{path}?after={page.text_at("next")}").int_at("items.0.credited") == 80
    }
  })
}

test "keeping a quantity price without its units needs a manager, whatever is revised" {
  is_revised = each(false, true)
  with_server(() => {
    deal = start_site_deal([("small", 1), ("bucket", 10)])
    all = deal.cancel([("bucket", 10)])
    expect deal.ordered_total() == 3800 and all.int_at("credit") == 800
    expect admin().get(path_of(all)).json_at("needs_manager") == "false"
    expect decide(deal.customer, all, "withdraw").text_at("status") == "withdrawn"
    if is_revised {
      expect deal.revise(1, [item("bucket", 80, 10)]).status() == 201
    }

    most = deal.cancel([("bucket", 9)])
    expect most.int_at("credit") == 720
    expect refusal_in(decide(deal.salesperson, most, "approve")) == (403, "needs_manager")
    expect decide(admin(), most, "approve").status() == 200 and deal.ordered_total() == 3080
    expect deal.cancel([("bucket", 1)]).int_at("credit") == 80
  })
}

test "leaving a thin margin needs a manager, by the floor that applied when the customer asked" {
  with_server(() => {
    deal = start_site_deal([("large", 1), ("service", 1)])
    asked = deal.cancel([("service", 1)])
    set_floor("5")
    shown = deal.salesperson.get(path_of(asked))
    expect shown.int_at("credit") == 1000 and shown.json_at("needs_manager") == "true"
    expect shown.json_at("margin")
      == `{"floor_percent":20.00,"combined_price":5000,"combined_cost":4500}`
    expect refusal_in(decide(deal.salesperson, asked, "approve")) == (403, "needs_manager")
    for reply in [asked, deal.customer.get(path_of(asked)), deal.customer.get("/cancellations")] {
      for word in ["manager", "margin", "cost", "floor"] { expect not reply.contains(word) }
    }

    expect decide(deal.salesperson, asked, "reject").text_at("status") == "rejected"
    expect deal.ordered_total() == 6000
    expect refusal_in(decide(deal.salesperson, asked, "approve")) == (409, "not_waiting")
  })
}

test "a quote that has ended stays so when its units are cancelled" {
  is_closed = each(true, false)
  with_server(() => {
    deal = start_site_deal([("service", 1)])
    _ = deal.revise(1, [item("service", 1500)], Clock.now() + 10m)
    if is_closed { _ = deal.customer.post("{deal.path}/close", "") } else { wait(10m) }

    asked = deal.cancel([("service", 1)])
    expect asked.int_at("credit") == 1000
      and decide(deal.salesperson, asked, "approve").status() == 200
    expect deal.ordered_total() == 0 and pipeline_of(admin()) == (0, 0, 0)
    expect refusal_in(deal.accept(2, [("service", 1)]))
      == (409, if is_closed { "closed" } else { "expired" })
    expect refusal_in(deal.cancel([("service", 1)])) == (409, "over_ordered")
  })
}

test "each side ends the wait in its own way, and a stranger can't" {
  with_server(() => {
    deal = start_site_deal([("service", 1)])
    asked = deal.cancel([("service", 1)])
    for ending in ["approve", "reject"] {
      expect decide(deal.customer, asked, ending).status() == 403
      expect decide(add_account("bo", :salesperson).1, asked, ending).status() == 404
    }

    for seller in [deal.salesperson, admin()] {
      expect decide(seller, asked, "withdraw").status() == 403
    }

    expect decide(add_account("bo", :customer).1, asked, "withdraw").status() == 404
    expect refusal_in(admin().post("/acceptances/1/reject", "")) == (409, "not_waiting")
    expect decide(admin(), asked, "reject").int_at("decided_by") == admin_id
  })
}

test "a second decision doesn't reach the cancellation after it" {
  with_server(() => {
    deal = start_site_deal([("large", 1), ("service", 1)])
    first = deal.cancel([("large", 1)])
    _ = decide(deal.customer, first, "withdraw")
    second = deal.cancel([("service", 1)])
    for seller in [deal.salesperson, admin()] {
      for ending in ["approve", "reject"] {
        expect refusal_in(decide(seller, first, ending)) == (409, "not_waiting")
      }
    }

    expect deal.customer.get(path_of(second)).text_at("status") == "waiting"
  })
}

test "when decisions on a cancellation cross, only one takes effect" {
  with_server(() => {
    deal = start_site_deal([("small", 1), ("bucket", 4)])
    asked = deal.cancel([("bucket", 1)])
    calls = [
      (admin(), "approve"),
      (copy deal.salesperson, "approve"),
      (copy deal.customer, "withdraw"),
    ]
    statuses = tasks.map_index(3, i => decide(calls[i].0, asked, calls[i].1).status())
    expect statuses.sorted() == [200, 409, 409]
    expect deal.ordered_total() == if statuses[2] == 200 { 3400 } else { 3300 }
  })
}

test "when a main item is cancelled as its accessory is accepted, only one goes through" {
  with_server(() => {
    deal = start_site_deal([("small", 1)])
    accepting = each(0, 1)
    statuses = tasks.map_index(2, i => {
      (if i == accepting {
        deal.accept(1, [("bucket", 1)])
      } else {
        deal.cancel([("small", 1)])
      }).status()
    })

    expect statuses.sorted() == [201, 409]
  })
}

test "whatever fails, a retried approval credits its units once" {
  set_time_limit(5m)
  with_server(() => {
    deal = start_site_deal([("small", 1), ("bucket", 4)])
    asked = deal.cancel([("bucket", 1)])
    seller = deal.salesperson.with_header("idempotency-key", "k")
    _ = simulate(() => decide(seller, asked, "approve"))
    expect decide(seller, asked, "approve").status() == 200
    expect deal.ordered_total() == 3300
    expect deal.customer.get("/orders").int_at("items.0.credited") == 100
  })
}

// ## A seller's cancellation

test "a salesperson's cancellation takes effect at once, and opens the group again" {
  with_server(() => {
    deal = start_site_deal([("small", 1)])
    made = deal.cancel_as(deal.salesperson, [("small", 1)])
    expect made.status() == 201 and made.text_at("status") == "approved"
    expect made.int_at("credit") == 3000 and made.json_at("needs_manager") == "false"
    expect made.int_at("asked_by") == deal.salesperson_id
      and made.int_at("decided_by") == deal.salesperson_id
    expect made.text_at("decided_at") == made.text_at("asked_at")

    shown = deal.customer.get(deal.path)
    expect shown.json_at("has_waiting_cancellation") == "false"
    expect shown.int_at("ordered_total") == 0 and shown.text_at("lines.1.standing") == "open"
    expect pipeline_of(admin()) == (1, 3000, 6000)

    first = deal.customer.get("/acceptances/1")
    expect first.int_at("total") == 3000
    expect first.int_at("credited") == 3000 and first.int_at("lines.0.cancelled") == 1

    accepted = deal.accept(1, [("large", 1), ("service", 1)])
    expect accepted.text_at("status") == "ordered" and accepted.int_at("total") == 6000
  })
}

test "a manager's cancellation takes the newest units, and the customer sees who asked" {
  with_server(() => {
    deal = start_site_deal([("small", 1), ("bucket", 9)])
    expect deal.accept(1, [("bucket", 1)]).int_at("total") == 80
    made = deal.cancel_as(admin(), [("bucket", 3)])
    expect made.json_at("lines")
      == `[{"order_id":2,"key":"bucket","quantity":1,"unit_price":80},`
        + `{"order_id":1,"key":"bucket","quantity":2,"unit_price":100}]`
    expect made.text_at("status") == "approved" and made.int_at("credit") == 280
    expect deal.ordered_total() == 3700

    expect deal.customer.get(path_of(made)).int_at("asked_by") == admin_id
    expect deal.customer.get("/cancellations?status=approved").int_at("items.0.asked_by")
      == admin_id
    expect refusal_in(decide(deal.customer, made, "withdraw")) == (409, "not_waiting")
  })
}

test "a seller's cancellation is refused as a customer's is, and leaves nothing behind" {
  with_server(() => {
    deal = start_site_deal([("small", 1), ("bucket", 2)])
    sam = deal.salesperson
    is_needed = Refusal { reason: :has_accessories, line: "small" }
    expect_told(deal.cancel_as(sam, [("small", 1)]), is_needed)
    expect refusal_in(deal.cancel_as(sam, [("bucket", 3)])) == (409, "over_ordered")
    expect deal.cancel_as(sam, []).status() == 400
    expect deal.cancel_as(add_account("bo", :salesperson).1, [("bucket", 1)]).status() == 404

    expect admin().get("/cancellations").int_at("items.size") == 0 and deal.ordered_total() == 3200
    expect Deal { ..deal, customer: sam }.accept(1, [("bucket", 1)]).status() == 403
  })
}

test "whatever waits holds up a seller's cancellation, and a customer's still waits" {
  with_server(() => {
    set_floor("30")
    deal = start_site_deal([("service", 1)])
    waiting = deal.accept(1, [("large", 1)])
    expect refusal_in(deal.cancel_as(deal.salesperson, [("service", 1)]))
      == (409, "acceptance_waiting")
    _ = decide(deal.customer, waiting, "withdraw")

    asked = deal.cancel([("service", 1)])
    expect asked.text_at("status") == "waiting" and asked.int_at("asked_by") == deal.customer_id
    expect refusal_in(deal.cancel_as(admin(), [("service", 1)])) == (409, "cancellation_waiting")
    approved = decide(deal.salesperson, asked, "approve")
    expect approved.int_at("asked_by") == deal.customer_id
      and approved.int_at("decided_by") == deal.salesperson_id
  })
}

test "a seller cancels once for each key, on a quote that has ended and stays so" {
  is_closed = each(true, false)
  with_server(() => {
    deal = start_site_deal([("small", 1), ("bucket", 4)])
    _ = deal.revise(1, site_lines(), Clock.now() + 10m)
    if is_closed { _ = deal.customer.post("{deal.path}/close", "") } else { wait(10m) }

    seller = deal.salesperson.with_header("idempotency-key", "k")
    first = deal.cancel_as(seller, [("bucket", 1)])
    again = deal.cancel_as(seller, [("bucket", 1)])
    expect again.status() == 201 and again.body == first.body and first.int_at("credit") == 100
    expect deal.customer.get("/cancellations").int_at("items.size") == 1
    expect deal.ordered_total() == 3300 and pipeline_of(admin()) == (0, 0, 0)
    expect refusal_in(deal.accept(2, [("bucket", 1)]))
      == (409, if is_closed { "closed" } else { "expired" })
  })
}

test "only a manager's cancellation may leave a thin margin, or a price that's no longer earned" {
  (digger, key, quantity, total, credit) =
    each(("large", "service", 1, 6000, 1000), ("small", "bucket", 10, 3800, 80))
  with_server(() => {
    deal = start_site_deal([(digger, 1), (key, quantity)])
    before = deal.customer.get(deal.path).body
    expect refusal_in(deal.cancel_as(deal.salesperson, [(key, 1)])) == (403, "needs_manager")
    expect refusal_in(deal.cancel_as(deal.salesperson, [(key, 1), ("crane", 1)]))
      == (409, "over_ordered")
    expect deal.customer.get(deal.path).body == before
    expect admin().get("/cancellations").int_at("items.size") == 0

    // The refusals didn't even use up an id.
    made = deal.cancel_as(admin(), [(key, 1)])
    expect made.int_at("id") == 1 and made.text_at("status") == "approved"
    expect made.json_at("needs_manager") == "true" and deal.ordered_total() == total - credit
  })
}

test "when everyone cancels the same unit at once, only one of them does" {
  with_server(() => {
    deal = start_site_deal([("small", 1)])
    askers = [admin(), copy deal.salesperson, copy deal.customer]
    asker_ids = [admin_id, deal.salesperson_id, deal.customer_id]
    statuses = tasks.map_index(3, i => deal.cancel_as(askers[i], [("small", 1)]).status())
    expect statuses.sorted() == [201, 409, 409]

    listed = deal.customer.get("/cancellations")
    expect listed.int_at("items.size") == 1
    expect asker_ids.find(listed.int_at("items.0.asked_by")) == statuses.find(201)
    expect deal.ordered_total() == if statuses[2] == 201 { 3000 } else { 0 }
  })
}

test "a salesperson's two cancellations at once can't each lean on the other's units" {
  with_server(() => {
    deal =
      start_deal([item("large", 5000, unit_cost: 4500), item("service", 1000, 2, unit_cost: 100)])
    _ = deal.accept(1, [("large", 1), ("service", 2)])
    statuses = tasks.map_index(2, _ => deal.cancel_as(deal.salesperson, [("service", 1)]).status())
    expect statuses.sorted() == [201, 403] and deal.ordered_total() == 6000
  })
}

test "whatever fails, a seller's retried cancellation credits its units once" {
  set_time_limit(5m)
  with_server(() => {
    deal = start_site_deal([("small", 1), ("bucket", 4)])
    seller = deal.salesperson.with_header("idempotency-key", "k")
    _ = simulate(() => deal.cancel_as(seller, [("bucket", 1)]))
    expect deal.cancel_as(seller, [("bucket", 1)]).text_at("status") == "approved"
    expect deal.ordered_total() == 3300
    expect deal.customer.get("/cancellations").int_at("items.size") == 1
  })
}

// ## A token that's replaced during a request

// Sends the request with a body that takes a second, and halfway through has the admin replace the
// token of account `id`. Returns the request's reply, and a client with the new token.
fn held_while_replaced(
  id: Int,
  sender: TestClient,
  method: Str,
  path: Str,
  body: Str,
) -> (Reply, TestClient) {
  replies = tasks.map_index(2, i => {
    if i == 0 { return sender.with_slow_body(1s).call(method, path, body) }
    wait(500ms)
    admin().post("/accounts/{id}/token", "")
  })

  (copy replies[0], with_token("renewed", replies[1].text_at("token")))
}

test "a manager whose token is replaced can't take the account back" {
  with_server(() => {
    (id, max) = add_account("max", :manager)
    (held, renewed) = held_while_replaced(id, max, "POST", "/accounts/{id}/token", `{}`)
    expect held.status() == 401
    expect renewed.get("/margin-floor").status() == 200 and max.get("/margin-floor").status() == 401
    expect renewed.post("/accounts/{id}/token", `{}`).status() == 201
  })
}

// A request that would be saved, and the account that sends it.
data Write { by: (Int, TestClient), method: Text = "POST", path: Text, body: Text = `{}` }

// Sets up a write for each route that saves. They can be sent in this order.
fn each_write() -> List<Write> {
  deal = start_site_deal([("service", 1)])
  sam = (deal.salesperson_id, copy deal.salesperson)
  ann = (deal.customer_id, copy deal.customer)
  max = add_account("max", :manager)
  (other_id, _) = add_account("bo", :customer)

  // Acceptances 2 to 4 wait on quotes 2 to 4, and cancellations 1 to 3 on quotes 5 to 7.
  for n in 2..=7 {
    other = deal_between(sam, ann, site_lines())
    expect other.accept(1, [(if n <= 4 { "large" } else { "small" }, 1)]).status() == 201
    if n > 4 { expect other.cancel([("small", 1)]).status() == 201 }
  }

  offer = json.object().put("lines", site_lines())
  quote = (copy offer).put("title", "More").put("customer_id", deal.customer_id).finish()
  revision = offer.put("replaces", 1).finish()
  [
    Write { by: max, path: "/accounts", body: `{"name":"mo","role":"manager"}` },
    Write { by: max, method: "PUT", path: "/margin-floor", body: `{"percent":0}` },
    Write { by: max, path: "/accounts/{other_id}/token" },
    Write { by: sam, path: "/quotes", body: quote },
    Write { by: ann, path: "/quotes/1/acceptances", body: `{"revision":1,"lines":{"small":1}}` },
    Write { by: sam, path: "/quotes/1/cancellations", body: `{"lines":{"service":1}}` },
    Write { by: sam, path: "/quotes/1/revisions", body: revision },
    Write { by: ann, path: "/quotes/1/close" },
    Write { by: max, path: "/acceptances/2/approve" },
    Write { by: max, path: "/acceptances/3/reject" },
    Write { by: ann, path: "/acceptances/4/withdraw" },
    Write { by: sam, path: "/cancellations/1/approve" },
    Write { by: sam, path: "/cancellations/2/reject" },
    Write { by: ann, path: "/cancellations/3/withdraw" },
  ]
}

// All that's saved, but for the token of account `id`.
fn saved_rows(id: Int) -> List<List<Text?>> {
  test_db.rows("""
    select (id, name, role, case when id <> {id} then token_hash end)::text from account
    union all select margin_floor::text from margin_floor
    union all select quote::text from quote
    union all select acceptance::text from acceptance
    union all select cancellation::text from cancellation
    order by 1
    """)
}

test "no write is saved if its token is replaced before its body arrives" {
  with_server(() => {
    var renewed = Map<Int, TestClient>()
    for write in each_write() {
      Write { by: (id, first_client), method, path, body } = write
      before = saved_rows(id)
      sender = copy (renewed.get(id) else first_client)
      (held, client) = held_while_replaced(id, sender, method, path, body)
      expect held.status() == 401 and saved_rows(id) == before

      // Only its token was at fault.
      expect client.call(method, path, body).status() is 200 | 201 and saved_rows(id) != before
      renewed[id] = client
    }
  })
}

// Each trip to the database takes 10 ms, so the replacement meets each write at each of its steps.
test "a write that overlaps its token's replacement is saved before that answers, or not at all" {
  set_time_limit(5m)
  head_start = 10ms * each(0..8) - 30ms
  with_server(() => {
    writes = each_write()
    set_peer("sql", :slow(10ms))
    var renewed = Map<Int, TestClient>()
    for write in writes {
      Write { by: (id, first_client), method, path, body } = write
      before = saved_rows(id)
      sender = copy (renewed.get(id) else first_client)
      ends = tasks.map_index(2, i => {
        wait(if i == 0 { 30ms } else { 30ms + head_start })
        if i == 0 {
          return (sender.call(method, path, body), List<List<Text?>>())
        }

        (admin().post("/accounts/{id}/token", ""), saved_rows(id))
      })

      (status, (replaced, when_answered)) = (ends[0].0.status(), copy ends[1])
      expect saved_rows(id) == when_answered
      expect if when_answered == before { status == 401 } else { status is 200 | 201 }
      renewed[id] = with_token("renewed", replaced.text_at("token"))
    }
  })
}

test "when managers replace each other's tokens or their own at once, only the first succeeds" {
  is_own = each(false, true)
  with_server(() => {
    (max, mo) = (add_account("max", :manager), add_account("mo", :manager))
    calls = if is_own { List.filled(4, (max.0, max.1)) } else { [(mo.0, max.1), (max.0, mo.1)] }
    set_peer("sql", :slow(10ms))
    replies = tasks.map(
      calls,
      ((id, sender)) => sender.with_slow_body(1s).post("/accounts/{id}/token", `{}`),
    )
    expect replies.map(reply => reply.status()).sorted() == [201] + List.filled(calls.size - 1, 401)
    for reply in replies.filter(reply => reply.status() == 201) {
      expect with_token("renewed", reply.text_at("token")).get("/margin-floor").status() == 200
    }
  })
}

// ## Against a quote in memory
// The rules are proved, but the routes and the tables around them aren't. So these take each step
// both on the server and on a Quote that's never saved.

data Accepted { id: Int, lines: List<OrderLine>, status: Text, offer: Offer }

// Cancellations are worked out again here from NOTES.md's rules, a unit at a time.
data Unit { order_id: Int, price: Cents, terms: Line }
data Asked { reply: Reply, taken: List<Unit>, staying: List<Unit>, needs_manager: Bool }

data Model {
  quote: Quote,
  floor: Floor = 20,
  acceptances: List<Accepted> = [],
  units: List<Unit> = [],  // Those that stand ordered, oldest first.
  cancelled: List<Unit> = [],
  asked: Asked? = none,
}

fn Accepted.path(self) -> Text { "/acceptances/{@id}" }

fn Accepted.units(self) -> List<Unit> {
  @lines.flat_map(line => List.filled(line.quantity, Unit {
    order_id: @id,
    price: line.unit_price,
    terms: @offer.lines[line.key],
  }))
}

fn count_of(units: [Unit], key: Str) -> Int { units.count(unit => unit.terms.key == key) }

fn totals_of(units: [Unit]) -> Totals {
  Totals {
    price: units.sum(unit => Int(unit.price)),
    cost: units.sum(unit => Int(unit.terms.unit_cost)),
  }
}

fn random_lines(edit rng: Rng) -> List<Line> {
  var lines = [
    item("small", 100, 4, [(3, 90)], group: "digger"),
    item("large", 200, 4, [(2, 170)], group: "digger"),
    item("used", 80, 3, group: if rng.below(4) == 0 { "digger" } else { none }),
    item("teeth", 50, 9, [(3, 45), (6, 40)], optional: true),
    item("bucket", 70, 5, requires: if rng.below(2) == 0 { "large" } else { "teeth" }),
  ].map(line => Line {
    ..line,
    quantity: Quantity(line.quantity + rng.below(3)),
    unit_price: Cents(line.unit_price + rng.below(20)),
    unit_cost: Cents(line.unit_price * (50 + rng.below(50)) / 100),
  })

  if rng.below(2) == 0 {
    lines.remove(if rng.below(2) == 0 { 0 } else { 2 })
  }

  lines
}

fn Model.accept(edit self, deal: Deal, edit rng: Rng) {
  keys = ["small", "large", "used", "teeth", "bucket"]
  var wanted = Wanted()
  for _ in 0..=rng.below(2) { wanted[keys[rng.below(5)]] = Quantity(1 + rng.below(2)) }
  revision = @quote.revision - if rng.below(10) == 0 { 1 } else { 0 }

  reply = deal.accept(revision, wanted.map((key, quantity) => (key, Int(quantity))))
  accepted = @quote.accept(revision, wanted, @floor, Clock.now()) catch e {
    return expect_told(reply, e)
  }

  status = if accepted.waits { "waiting" } else { "ordered" }
  expect reply.text_at("status") == status
  made = Accepted { id: reply.int_at("id"), lines: accepted.lines, status, offer: @quote.offer }
  if not accepted.waits { @units += made.units() }
  @acceptances.push(made)
}

fn Model.revise(edit self, deal: Deal, edit rng: Rng) {
  lines = random_lines(edit rng)
  var sent: Moment?? = none, expires_at = @quote.offer.expires_at
  if rng.below(3) > 0 {
    expires_at = if rng.below(2) == 0 { some(Clock.now() + 5m) } else { none }
    sent = some(expires_at)
  }

  reply = deal.revise(@quote.revision, lines, sent)
  @quote.revise(@quote.revision, Offer(lines, expires_at)) catch e { return expect_told(reply, e) }
  expect reply.status() == 201
}

fn Model.decide(edit self, deal: Deal, edit rng: Rng) {
  edit last = @acceptances.last() else return
  (ending, status) =
    [("approve", "ordered"), ("reject", "rejected"), ("withdraw", "withdrawn")][rng.below(3)]
  decider = if ending == "withdraw" { copy deal.customer } else { admin() }
  reply = decider.post("{last.path()}/{ending}", "")
  (if ending == "approve" { @quote.approve() } else { @quote.drop_waiting() }) catch e {
    return expect_told(reply, e)
  }

  expect reply.text_at("status") == status
  last.status = status
  if ending == "approve" { @units += last.units() }
}

// Returns the units that are taken, in the order of a reply's lines, and those that stay.
fn Model.split(self, wanted: Wanted) -> (List<Unit>, List<Unit>) fails Refusal {
  if @quote.waiting is not none { fail Refusal { reason: :acceptance_waiting } }
  if @asked is not none { fail Refusal { reason: :cancellation_waiting } }

  var taken = List<Unit>(), staying = @units
  for key, quantity in wanted {
    for _ in 0..quantity {
      newest = staying.find_last_where(unit => unit.terms.key == key)
        else fail Refusal { reason: :over_ordered, line: key }
      taken.push(staying.remove(newest))
    }
  }

  for key, _ in wanted {
    if count_of(staying, key) == 0
        and staying.any(unit => unit.terms.requires is some(main) and main == key) {
      fail Refusal { reason: :has_accessories, line: key }
    }
  }

  (taken.sorted_by(unit => unit.terms.key[..]), staying)
}

fn Model.cancel(edit self, deal: Deal, role: Role, edit rng: Rng) {
  var wanted = Wanted()
  for _ in 0..=rng.below(2) {
    key = Text(rng.choice(@units)?.terms.key else "teeth")
    standing_units = count_of(@units, key)
    is_too_many = standing_units == 0 or rng.below(10) == 0
    wanted[key] = Quantity(1 + if is_too_many { standing_units } else { rng.below(standing_units) })
  }

  (asker_id, asker) = match role {
    :manager => (admin_id, admin())
    :salesperson => (deal.salesperson_id, copy deal.salesperson)
    :customer => (deal.customer_id, copy deal.customer)
  }

  reply = deal.cancel_as(asker, wanted.map((key, quantity) => (key, Int(quantity))))
  (taken, staying) = @split(wanted) catch e { return expect_told(reply, e) }
  left = totals_of(staying)
  needs_manager = (left.price - left.cost) * 10_000 < left.price * @floor.units
    or taken.any(
      unit => staying.has(unit)
        and unit.terms.price_at(count_of(staying, unit.terms.key)) > unit.price
    )

  if needs_manager and role is :salesperson {
    return expect_told(reply, Refusal { reason: :needs_manager })
  }

  expect reply.int_at("credit") == totals_of(taken).price and reply.int_at("asked_by") == asker_id
  expect reply.text_at("status") == if role is :customer { "waiting" } else { "approved" }

  var at = 0
  for same in taken.chunks_by(unit => (unit.order_id, Text(unit.terms.key))) {
    expect reply.json_at("lines.{at}")
      == json.object()
        .put("order_id", same[0].order_id)
        .put("key", same[0].terms.key)
        .put("quantity", same.size)
        .put("unit_price", same[0].price)
        .finish()
    at += 1
  }

  shown = deal.salesperson.get(path_of(reply))
  expect shown.json_at("needs_manager") == "{needs_manager}" and shown.int_at("lines.size") == at
  expect shown.int_at("margin.combined_price") == left.price
  expect shown.int_at("margin.combined_cost") == left.cost

  lots = @units.reversed().map(unit => Lot {
    order_id: unit.order_id,
    quantity: 1,
    unit_price: unit.price,
    unit_cost: unit.terms.unit_cost,
    terms: Frozen.of(unit.terms),
  })

  _ = @quote.ask_to_cancel(wanted, lots, @floor)
  asked = Asked { reply, taken, staying, needs_manager }
  if role is :customer { @asked = asked } else { @take_units(asked) }
}

fn Model.take_units(edit self, asked: Asked) {
  @quote.approve_cancellation(by_manager: true)
  @units = asked.staying
  @cancelled += asked.taken
}

fn Model.decide_cancellation(edit self, deal: Deal, edit rng: Rng) {
  asked = copy @asked else return
  if rng.below(4) == 0 {
    (decider, ending) =
      [(copy deal.customer, "withdraw"), (copy deal.salesperson, "reject")][rng.below(2)]
    expect decide(decider, asked.reply, ending).status() == 200
    @quote.drop_cancellation()
  } else {
    status = decide(deal.salesperson, asked.reply, "approve").status()
    expect status == if asked.needs_manager { 403 } else { 200 }
    if asked.needs_manager {
      expect decide(admin(), asked.reply, "approve").status() == 200
    }

    @take_units(asked)
  }

  @asked = none
}

fn Model.expect_sound_units(self) {
  expect @quote.ordered == totals_of(@units)
  for key, entry in @quote.ledger.entries { expect entry.ordered == count_of(@units, key) }
  for unit in @units {
    if unit.terms.requires is some(main) { expect count_of(@units, main) > 0 }
    if @quote.ledger.group(unit.terms.key) is some(group) {
      expect @units.all(
        other => other.terms.key == unit.terms.key
          or @quote.ledger.group(other.terms.key) != some(group)
      )
    }
  }
}

fn Model.expect_same_quote(self, deal: Deal) {
  shown = deal.salesperson.get(deal.path)
  expect shown.int_at("revision") == @quote.revision
    and shown.int_at("ordered_total") == @quote.ordered.price
  expect shown.json_at("has_waiting_acceptance") == "{@quote.waiting is not none}"
  expect shown.json_at("has_waiting_cancellation") == "{@asked is not none}"
  expect shown.int_at("lines.size") == @quote.offer.lines.size
  expect expiry_in(shown) == @quote.offer.expires_at

  standings = standing.of_lines(@quote)
  for at, line in @quote.offer.lines.values() {
    expect shown.text_at("lines.{at}.key") == line.key
      and shown.int_at("lines.{at}.unit_price") == line.unit_price
    expect shown.int_at("lines.{at}.ordered") == @quote.ledger.ordered(line.key)
    expect shown.text_at("lines.{at}.standing") == standings[line.key].name
  }

  live = if @quote.offer.has_expired(Clock.now()) { none } else { outlook.of(@quote) }
  expect pipeline_of(deal.salesperson)
    == if live is some(range) { (1, range.lowest, range.highest) } else { (0, 0, 0) }
}

fn Accepted.expect_kept(self, all_cancelled: [Unit]) {
  shown = admin().get(@path())
  cancelled = all_cancelled.filter(unit => unit.order_id == @id)
  expect shown.int_at("credited") == totals_of(cancelled).price
  expect shown.text_at("status") == @status and shown.int_at("lines.size") == @lines.size
  expect shown.int_at("total") == @lines.sum(line => line.quantity * line.unit_price)
  for at, line in @lines.sorted_by(line => line.key[..]) {
    expect shown.text_at("lines.{at}.key") == line.key
      and shown.int_at("lines.{at}.quantity") == line.quantity
    expect shown.int_at("lines.{at}.unit_price") == line.unit_price
    expect shown.int_at("lines.{at}.unit_cost") == line.unit_cost
    expect shown.int_at("lines.{at}.cancelled") == count_of(cancelled, line.key)
  }
}

test "the server agrees with a quote in memory, through any mix of steps" {
  set_time_limit(5m)
  seed = u64(each(0..10))
  with_server(() => {
    var rng = random.new(seed)
    lines = random_lines(edit rng)
    deal = start_deal(lines)
    var model = Model { quote: Quote(Offer(lines)) }
    for _ in 0..115 {
      // A cancellation holds up every other step, so it's soon decided.
      if rng.below(3) > 0 { model.decide_cancellation(deal, edit rng) }
      match rng.below(27) {
        0..=9 => model.accept(deal, edit rng)
        10..=14 => model.decide(deal, edit rng)
        15..=17 => model.revise(deal, edit rng)
        18 => wait(10m)
        19..=22 => model.cancel(deal, :customer, edit rng)
        23 | 24 => model.cancel(deal, :salesperson, edit rng)
        25 => model.cancel(deal, :manager, edit rng)
        else => {
          percent = rng.below(40)
          set_floor("{percent}")
          model.floor = Floor(percent)
        }
      }

      model.expect_same_quote(deal)
      model.expect_sound_units()
    }

    for accepted in model.acceptances { accepted.expect_kept(model.cancelled) }
  })
}

// ## Secrets

// Whatever `cost` is, up to 100, only an acceptance with the thin line has to wait.
fn lines_that_cost(cost: Cents) -> List<Line> {
  [
    item("small", 1000, 2, [(2, 900)], unit_cost: cost, group: "digger"),
    item("large", 2000, unit_cost: Cents(2 * cost), group: "digger"),
    item("hammer", 300, unit_cost: cost, requires: "large"),
    item("teeth", 500, 9, unit_cost: cost, optional: true),
    item("thin", 1000, 3, unit_cost: Cents(100_000 + cost)),
  ]
}

test "no reply or refusal tells a customer the costs or the floor" {
  set_time_limit(5m)
  two_worlds.run(with_server, worlds => {
    deal = start_deal(diggers())
    _ = worlds.secretly_either(
      owner: deal.salesperson,
      outsiders: [deal.customer],
      () => {
        set_floor("10")
        deal.revise(1, lines_that_cost(7), Clock.now() + 10m)
      },
      () => {
        set_floor("33.33")
        deal.revise(1, lines_that_cost(100), Clock.now() + 10m)
      },
    )

    // The customer meets each of the refusals that they can be sent, and each end to a wait.
    expect refusal_in(deal.accept(1, [("small", 1)])) == (409, "stale_revision")
    expect refusal_in(deal.accept(2, [("crane", 1)])) == (409, "unknown_line")
    expect refusal_in(deal.accept(2, [("small", 3)])) == (409, "over_quantity")
    expect refusal_in(deal.accept(2, [("hammer", 1)])) == (409, "needs_main_item")
    expect deal.accept(2, [("small", 1), ("teeth", 2)]).text_at("status") == "ordered"
    expect refusal_in(deal.accept(2, [("large", 1)])) == (409, "excluded")
    for (decider, ending) in [
      (copy deal.customer, "withdraw"),
      (admin(), "reject"),
      (admin(), "approve"),
    ] {
      accepted = deal.accept(2, [("thin", 1)])
      expect refusal_in(deal.accept(2, [("teeth", 1)])) == (409, "acceptance_waiting")
      expect deal.customer.get(path_of(accepted)).text_at("status") == "waiting"
      expect decide(decider, accepted, ending).status() == 200
      expect refusal_in(decide(deal.customer, accepted, "withdraw")) == (409, "not_waiting")
    }

    wait(20m)
    expect refusal_in(deal.accept(2, [("teeth", 1)])) == (409, "expired")
    expect deal.customer.post("{deal.path}/close", "").status() == 200
    expect refusal_in(deal.accept(2, [("teeth", 1)])) == (409, "closed")
  })
}

test "no reply or refusal tells a customer whether a cancellation needs a manager" {
  set_time_limit(5m)
  two_worlds.run(with_server, worlds => {
    deal = start_deal(diggers())
    _ = worlds.secretly_either(
      owner: deal.salesperson,
      outsiders: [deal.customer],
      () => {
        set_floor("20.00")
        deal.revise(1, site_lines())
      },
      () => {
        set_floor("33.33")
        deal.revise(1, site_lines().map(line => Line { ..line, unit_cost: 0 }))
      },
    )

    // Without the service, the margin is below the floor in just the first world.
    expect deal.accept(2, [("large", 1), ("service", 1)]).text_at("status") == "ordered"
    expect refusal_in(deal.customer.post("/acceptances/1/withdraw", "")) == (409, "not_waiting")
    expect refusal_in(deal.cancel([("service", 2)])) == (409, "over_ordered")
    for (decider, ending) in [
      (copy deal.customer, "withdraw"),
      (admin(), "reject"),
      (admin(), "approve"),
    ] {
      asked = deal.cancel([("service", 1)])
      expect refusal_in(deal.cancel([("large", 1)])) == (409, "cancellation_waiting")
      expect decide(deal.customer, asked, "approve").status() == 403
      expect decide(decider, asked, ending).status() == 200
      expect deal.customer.get(path_of(asked)).status() == 200
      expect refusal_in(decide(deal.customer, asked, "withdraw")) == (409, "not_waiting")
    }

    expect deal.accept(2, [("service", 1)]).text_at("status") == "ordered"
    made = deal.cancel_as(admin(), [("service", 1)])
    expect deal.customer.get(path_of(made)).text_at("status") == "approved"
  })
}

test "no reply or refusal tells a customer what another has accepted" {
  set_time_limit(5m)
  two_worlds.run(with_server, worlds => {
    deal = start_thin_deal()
    (_, stranger) = add_account("bo", :customer)
    accepted = worlds.secretly(
      owner: deal.customer,
      outsiders: [stranger, anonymous()],
      () => deal.accept(1, [("thin", 1)]),
    )

    expect decide(stranger, accepted, "withdraw").status() == 404
    expect stranger.post("{deal.path}/close", "").status() == 404
    expect Deal { ..deal, customer: stranger }.accept(1, [("rich", 1)]).status() == 404
    expect Deal { ..deal, customer: stranger }.cancel([("thin", 1)]).status() == 404
  })
}

// ## Every route, and the database's own rules

// A customer and their salesperson, with orders, and each way to end each kind of wait.
fn set_up_deals(name: Str) -> access_test.Customer {
  (seller, buyer) =
    (add_account("{name}'s salesperson", :salesperson), add_account(name, :customer))
  ((salesperson_id, salesperson), (_, customer)) = (seller, buyer)
  lines = diggers() + [
    Line {
      ..item("teeth", 100, 50, [(10, 90), (20, 80)], requires: "small"),
      description: "Teeth for {name}",
    },
    item("thin", 100_000_000, 2, unit_cost: 98_765_432),
  ]

  _ = add_account("{name}'s neighbor", :customer)
  _ = salesperson.get("/customers?after={salesperson.get("/customers?limit=1").text_at("next")}")

  for ending in ["approve", "reject", "withdraw", "none"] {
    deal = deal_between(seller, buyer, lines)
    expect deal.revise(1, lines).status() == 201
      and deal.accept(2, [("small", 1), ("teeth", 1)]).status() == 201
    accepted = deal.accept(2, [("thin", 1)])
    expect customer.get("{deal.path}/revisions/1").status() == 200
    if ending != "none" {
      decider = if ending == "withdraw" { copy customer } else { admin() }
      expect decide(decider, accepted, ending).status() == 200
    }
  }

  crane = item("crane", 900_000_000, 2, unit_cost: 87_654_321)
  deal = deal_between(seller, buyer, lines + [crane])
  expect deal.accept(1, [("small", 1), ("teeth", 9), ("crane", 2)]).status() == 201
  for ending in ["withdraw", "reject", "approve"] {
    asked = deal.cancel([("small", 1), ("teeth", 9)])
    decider = if ending == "withdraw" { copy customer } else { copy salesperson }
    expect decide(decider, asked, ending).status() == 200
  }

  expect deal.accept(1, [("small", 1), ("teeth", 9)]).status() == 201
  expect deal.cancel_as(salesperson, [("teeth", 1)]).status() == 201
  expect deal.cancel([("crane", 1)]).status() == 201

  access_test.Customer {
    people: [salesperson, customer],
    staff: [admin()],
    staff_only: [
      "/accounts/*", "PUT /margin-floor", "/acceptances/:id/approve", "/acceptances/:id/reject",
    ],
    refused: [(customer, "/customers"), (customer, "/pipeline"), (customer, "/margin-floor")],
    never_sees: [
      ([customer], "select unit_cost from acceptance_line"),
      ([customer], "select combined_cost from cancellation"),
    ],
    never_changes: [
      ([salesperson], "select * from acceptance"),
      (
        [salesperson],
        """
          select * from cancellation_line
          where cancellation_id not in (select id from cancellation where asked_by = {salesperson_id})
          """,
      ),
      ([customer], "select * from revision"),
      ([customer], "select * from cancellation where status = 'approved'"),
    ],
  }
}

// This finds each route by itself, including any that are added later.
test "each route keeps deals apart" {
  set_time_limit(5m)
  access_test.run(
    with_server,
    set_up_deals,
    [
      :shared("/customers"),  // Any salesperson may quote to any customer.
      :shared_input("POST /quotes", "customer_id"),

      // A manager's try of this ends the token of someone that the test still needs. The first
      // scene in this file tests it instead.
      :untested("POST /accounts/:id/token"),
    ],
    read_rows: test_db.rows,
  )
}

test "no request breaks a rule of the database's, or gets a 500" (seed: request_search.Seed) {
  set_time_limit(5m)
  request_search.run(with_server, seed, set_up_deals)
}

test "the database refuses a write that breaks a rule, whoever sends it" {
  with_server(() => {
    deal = start_deal(diggers() + [item("thin", 1000, unit_cost: 5000)])
    expect deal.accept(1, [("small", 1)]).text_at("status") == "ordered"
    expect deal.accept(1, [("thin", 1)]).text_at("status") == "waiting"

    expect_refused_by("one_alternative_ordered", "update quote_line set ordered = 1")
    expect_refused_by("ledger_matches_the_orders", "update quote_line set ordered = 0")
    expect_refused_by("line_keeps_its_group", "update quote_line set group_name = null")
    expect_refused_by("revision_is_final", "update revision set created_at = now()")
    expect_refused_by("accepted_line_is_final", "update acceptance_line set unit_price = 1")
    expect_refused_by("accepted_line_is_kept", "delete from acceptance_line")
    expect_refused_by("decision_is_final", "update acceptance set status = 'withdrawn'")

    expect_refused_by(
      "only_managers_approve",
      "update acceptance set status = 'ordered', decided_by = {deal.salesperson_id} where id = 2",
    )
    expect_refused_by(
      "thin_margin_waits",
      """
        insert into acceptance
          (quote_id, revision, total, status, floor_percent, combined_price, combined_cost)
        values (1, 1, 1000, 'ordered', 20, 1000, 801)
        """,
    )
  })
}

// Acceptance 1 is an order for the small digger, and 2 is waiting. Revision 2 has no acceptances.
fn start_deal_with_history() {
  lines = diggers() + [item("thin", 1000, unit_cost: 5000), item("gift", 0, 5)]
  deal = start_deal(lines)
  expect deal.accept(1, [("small", 1)]).text_at("status") == "ordered"
  expect deal.revise(1, lines).status() == 201 and deal.revise(2, lines).status() == 201
  expect deal.accept(3, [("thin", 1)]).text_at("status") == "waiting"
}

test "the database keeps a quote's history, whoever tries to remove it or add to it" {
  with_server(() => {
    start_deal_with_history()
    expect_refused_by("revision_is_kept", "delete from revision where number = 2")
    expect_refused_by("line_is_kept", "delete from quote_line where key = 'large'")
    expect_refused_by("line_keeps_its_key", "update quote_line set key = 'x' where key = 'large'")
    expect_refused_by("acceptance_line_acceptance_id_fkey", "delete from acceptance")
    expect_refused_by("line_is_of_its_quote", "update acceptance_line set quote_id = 2")

    changes: List<Sql> = [
      "update acceptance set revision = 2 where id = 2",
      "update acceptance set accepted_at = now() where id = 2",
      "update acceptance set total = 1 where id = 2",
      "update acceptance set floor_percent = 0 where id = 2",
      "update acceptance set combined_price = 9000 where id = 2",
      "update acceptance set combined_cost = 0 where id = 2",
    ]

    for change in changes { expect_refused_by("acceptance_keeps_its_terms", change) }

    additions: List<Sql> = [
      "insert into acceptance_line values (1, 'gift', 'A line', 1, 0, 0)",
      "insert into acceptance_line values (2, 'gift', 'A line', 1, 0, 0)",
    ]

    for addition in additions {
      expect_refused_by("line_comes_with_its_acceptance", addition)
    }
  })
}

test "the database holds the ledger and the totals to the orders" {
  with_server(() => {
    start_deal_with_history()
    expect_refused_by("totals_match_the_orders", "update quote set ordered_price = 1001")
    expect_refused_by("totals_match_the_orders", "update quote set ordered_cost = 1")
    expect_refused_by(
      "ledger_matches_the_orders",
      "update quote_line set ordered = 1 where key = 'thin'",
    )

    // The admin is a manager, but this approval leaves the line out of the ledger.
    expect_refused_by(
      "ledger_matches_the_orders",
      """
        with counted as (update quote set ordered_price = 2000, ordered_cost = 5000)
        update acceptance set status = 'ordered', decided_by = {admin_id} where id = 2
        """,
    )
    expect_refused_by(
      "ledger_has_the_offer",
      """
        insert into revision (quote_id, number, author_id, offer)
        values (1, 4, 1, replace((select offer from revision where number = 1)::text, 'digger', 'x')::jsonb)
        """,
    )
  })
}

// Saves an order for one unit on the first quote, with all of its records. It's priced at 500, and
// `recorded` is its total, and the combined price and cost.
fn forge_order(key: Str, cost: Int, recorded: (Int, Int, Int), ledger_units: Int = 1) {
  with db.Pool = db.new_pool(), Db = test_db.of_scene() {
    _ = db.execute(db.unchecked("""
      with added as (
          insert into acceptance
            (quote_id, revision, floor_percent, status, total, combined_price, combined_cost)
          values (1, 1, 20, 'ordered', {recorded.0}, {recorded.1}, {recorded.2}) returning id),
        listed as (update quote_line set ordered = ordered + {ledger_units} where key = {key}),
        counted as (
          update quote set ordered_price = ordered_price + 500, ordered_cost = ordered_cost + {cost})
      insert into acceptance_line (acceptance_id, key, description, quantity, unit_price, unit_cost)
      select id, {key}, 'A line', 1, 500, {cost} from added
      """))
  }
}

test "an order that skips the server can't take a second alternative, or hide a thin margin" {
  with_server(() => {
    start_deal_with_history()
    expect_refused("one_alternative_ordered", () => forge_order("large", 0, (500, 1500, 0)))
    expect_refused("ledger_matches_the_orders", () => forge_order("large", 0, (500, 1500, 0), 0))
    expect_refused("ledger_matches_the_orders", () => forge_order("unlisted", 0, (500, 1500, 0)))
    expect_refused("acceptance_adds_up", () => forge_order("gift", 0, (499, 1500, 0)))
    expect_refused("thin_margin_waits", () => forge_order("gift", 1201, (500, 1500, 1201)))
    expect_refused("margin_is_the_combined_one", () => forge_order("gift", 1201, (500, 1500, 0)))
    expect_refused("margin_is_the_combined_one", () => forge_order("gift", 1201, (500, 9000, 1201)))

    // Each of those was refused for its own fault, since this one is saved.
    forge_order("gift", 1200, (500, 1500, 1200))
  })
}

// Orders 1 and 2 each have a service, and 1 has the large digger too. Acceptance 3, of a third, was
// withdrawn. Cancellation 1 has taken the service of order 2.
fn start_deal_with_a_cancellation() -> Deal {
  deal =
    start_deal([item("large", 5000, 2, unit_cost: 4500), item("service", 1000, 3, unit_cost: 100)])

  _ = deal.accept(1, [("large", 1), ("service", 1)])
  _ = deal.accept(1, [("service", 1)])
  set_floor("100")
  _ = decide(deal.customer, deal.accept(1, [("service", 1)]), "withdraw")
  set_floor("20")
  expect decide(deal.salesperson, deal.cancel([("service", 1)]), "approve").status() == 200
  deal
}

// A request to cancel one service, which is sound unless a field is given.
data Forged {
  order_id: Int = 1,
  unit_price: Int = 1000,
  recorded: (Int, Int, Int) = (1000, 5000, 4500),  // Its credit, and the price and cost that stay.
  needs_manager: Bool = true,
  status: Text = "waiting",
  asker_id: Int? = none,
}

fn Forged.insert(self) -> Sql {
  """
    with added as (
      insert into cancellation
        (quote_id, asked_by, floor_percent, status, needs_manager, credit, combined_price, combined_cost)
      values (1, {@asker_id}, 20, {@status}, {@needs_manager}, {@recorded.0}, {@recorded.1}, {@recorded.2})
      returning id)
    insert into cancellation_line (cancellation_id, order_id, key, quantity, unit_price, unit_cost)
    select id, {@order_id}, 'service', 1, {@unit_price}, 100 from added
    """
}

fn Forged.save(self) { send_sql(@insert()) }

// Saves it and approves it in one transaction, as a seller's request does.
fn Forged.save_approved_by(self, decider_id: Int) {
  with db.Pool = db.new_pool(), Db = test_db.of_scene() {
    db.transaction(tx => {
      tx.execute(db.unchecked(@insert()))
      tx.execute(db.unchecked(approval_by(decider_id)))
    })
  }
}

fn approval_by(decider_id: Int) -> Sql {
  """
    with listed as (update quote_line set ordered = 0 where key = 'service'),
      counted as (update quote set ordered_price = 5000, ordered_cost = 4500)
    update cancellation set status = 'approved', decided_by = {decider_id} where status = 'waiting'
    """
}

fn forge_approval(decider_id: Int) { send_sql(approval_by(decider_id)) }

test "a cancellation that skips the server can't take a false credit, or hide a thin margin" {
  with_server(() => {
    deal = start_deal_with_a_cancellation()
    expect_refused(
      "credit_is_the_price_paid",
      () => Forged { unit_price: 1001, recorded: (1001, 4999, 4500) }.save(),
    )
    expect_refused("credit_is_the_price_paid", () => Forged { order_id: 3 }.save())
    expect_refused("cancellation_adds_up", () => Forged { recorded: (1001, 5000, 4500) }.save())
    expect_refused("cancellation_adds_up", () => Forged { recorded: (1000, 9000, 4500) }.save())
    expect_refused("cancellation_adds_up", () => Forged { recorded: (1000, 5000, 0) }.save())
    expect_refused("thin_cancellation_needs", () => Forged { needs_manager: false }.save())
    expect_refused("cancellation_waits_alone", () => Forged { status: "rejected" }.save())

    Forged {}.save()
    expect_refused("one_cancellation_waits", () => Forged {}.save())
    expect_refused("the_right_seller_approves", () => forge_approval(deal.salesperson_id))
    expect_refused_by(
      "totals_match_the_orders",
      """
        with listed as (update quote_line set ordered = 0 where key = 'service')
        update cancellation set status = 'approved', decided_by = {admin_id} where status = 'waiting'
        """,
    )

    forge_approval(admin_id)
  })
}

test "a seller's cancellation that skips the server is held to the same rules, and to who asked" {
  with_server(() => {
    deal = start_deal_with_a_cancellation()
    for recorded in [(1001, 5000, 4500), (1000, 4000, 4500), (1000, 5000, 4400)] {
      expect_refused(
        "cancellation_adds_up",
        () => Forged { asker_id: admin_id, recorded }.save_approved_by(admin_id),
      )
    }

    expect_refused(
      "no_unit_is_credited_twice",
      () => Forged { asker_id: admin_id, order_id: 2 }.save_approved_by(admin_id),
    )
    expect_refused(
      "the_right_seller_approves",
      () => Forged { asker_id: deal.salesperson_id }.save_approved_by(deal.salesperson_id),
    )

    // A manager can't put it in the name of the salesperson or the customer, or leave it waiting.
    for asker_id in [deal.salesperson_id, deal.customer_id] {
      expect_refused(
        "only_the_customers_request_waits",
        () => Forged { asker_id }.save_approved_by(admin_id),
      )
    }

    expect_refused("only_the_customers_request_waits", () => Forged { asker_id: admin_id }.save())
    Forged { asker_id: admin_id }.save_approved_by(admin_id)
  })
}

test "the database doesn't let a unit be credited twice, even if the counts add up" {
  with_server(() => {
    _ = start_deal_with_a_cancellation()
    Forged { order_id: 2 }.save()
    expect_refused("no_unit_is_credited_twice", () => forge_approval(admin_id))
  })
}

test "the database keeps a cancellation as it was asked, and lets one thing wait at a time" {
  with_server(() => {
    deal = start_deal_with_a_cancellation()
    waiting = deal.accept(1, [("large", 1)])
    expect_refused("cancellation_waits_alone", () => Forged {}.save())
    _ = decide(deal.customer, waiting, "withdraw")
    expect deal.cancel([("service", 1)]).status() == 201
    expect_refused(
      "cancellation_holds_the_quote",
      () => forge_order("service", 0, (500, 6500, 4600)),
    )

    expect_refused_by("line_is_of_its_quote", "update cancellation_line set quote_id = 2")
    expect_refused_by("cancelled_line_is_final", "update cancellation_line set order_id = 1")
    expect_refused_by("cancelled_line_is_kept", "delete from cancellation_line where order_id = 1")
    expect_refused_by(
      "line_comes_with_its_cancellation",
      """
        insert into cancellation_line (cancellation_id, order_id, key, quantity, unit_price, unit_cost)
        select max(id), 1, 'large', 1, 5000, 4500 from cancellation
        """,
    )

    changes: List<Sql> = [
      "update cancellation set decided_by = {admin_id} where status = 'approved'",
      "update cancellation set credit = 1 where status = 'waiting'",
      "update cancellation set needs_manager = false where status = 'waiting'",
      "update cancellation set floor_percent = 0 where status = 'waiting'",
      "update cancellation set combined_cost = 0 where status = 'waiting'",
    ]

    for change in changes { expect_refused_by("cancellation_keeps_its_terms", change) }
    expect_refused_by(
      "cancellation_keeps_its_asker",
      "update cancellation set asked_by = {deal.salesperson_id} where status = 'waiting'",
    )
  })
}

// How many migrations each of two older builds had. The first one's last was add_outlook, and it
// had no cancellations. The second one's last was the_right_seller_approves.
const steps_before_totals_were_checked = 17
const steps_before_sellers_cancelled = 46

// Starts today's server on an older build's database, which has had `step_count` migrations and
// then the statements in `saved`. In those, accounts are numbered as they're added, after the
// admin.
fn upgrade_from(step_count: Int, saved: [Sql], scene: fn()) {
  test_db.run(main, database.Migrations.steps[..step_count], inserts: saved, scene)
}

// Like `add_account`, for one that the older build saved.
fn saved_account(name: Str) -> (Int, TestClient) {
  found = test_db.rows("select id from account where name = {name}")
  id = found[0][0]?.to_int() else panic("an id is a number")
  (id, sign_in(name, id))
}

test "orders from before the database checked its totals are carried over" {
  saved: Sql = """
    insert into quote (title, customer_id, salesperson_id, revision, ordered_price)
    values ('Empty', 1, 1, 1, 0), ('Ordered', 1, 1, 1, 200);
    insert into revision (quote_id, number, author_id, offer) values (2, 1, 1, 'null');
    insert into quote_line (quote_id, key, ordered) values (2, 'teeth', 2);
    insert into acceptance
      (quote_id, revision, floor_percent, status, total, combined_price, combined_cost)
    values (2, 1, 20, 'ordered', 200, 200, 0);
    insert into acceptance_line values (1, 'teeth', 'A line', 2, 100, 0)
    """

  upgrade_from(steps_before_totals_were_checked, [saved], () => {
    expect test_db.rows("select quote_id from acceptance_line") == [[some("2")]]
    expect_refused_by("accepted_line_is_final", "update acceptance_line set description = 'x'")
  })
}

test "an order from before there were cancellations can be cancelled, on its own revision's terms" {
  saved: Sql = """
    insert into account (name, role) values ('ann', 'customer');
    insert into quote (title, customer_id, salesperson_id, revision, ordered_price)
    values ('Site works', 2, 1, 1, 3800);
    insert into revision (quote_id, number, author_id, offer)
    values (1, 1, 1, jsonb_build_object('lines', jsonb_build_array(
      jsonb_build_object('key', 'small', 'description', 'A line', 'quantity', 1,
        'unit_price', 3000, 'unit_cost', 0),
      jsonb_build_object('key', 'bucket', 'description', 'A line', 'quantity', 10,
        'unit_price', 100, 'unit_cost', 0, 'requires', 'small',
        'breaks', jsonb_build_array(jsonb_build_object('from', 10, 'unit_price', 80))))));
    insert into quote_line (quote_id, key, ordered) values (1, 'small', 1), (1, 'bucket', 10);
    insert into acceptance
      (quote_id, revision, floor_percent, status, total, combined_price, combined_cost)
    values (1, 1, 20, 'ordered', 3800, 3800, 0);
    insert into acceptance_line
    values (1, 'small', 'A line', 1, 3000, 0), (1, 'bucket', 'A line', 10, 80, 0)
    """

  upgrade_from(steps_before_totals_were_checked, [saved], () => {
    (customer_id, customer) = saved_account("ann")
    deal = Deal {
      path: "/quotes/1",
      salesperson_id: admin_id,
      salesperson: admin(),
      customer_id,
      customer,
    }

    expect refusal_in(deal.cancel([("small", 1)])) == (409, "has_accessories")
    approved = decide(admin(), deal.cancel([("bucket", 9)]), "approve")
    expect approved.json_at("needs_manager") == "true" and deal.ordered_total() == 3080
  })
}

test "cancellations from before sellers could cancel were asked for by their quote's customer" {
  // The rules only hold after a whole step, so each is one statement.
  ordered: Sql = """
    do $$ begin
      insert into account (name, role)
      values ('sam', 'salesperson'), ('ann', 'customer'), ('bo', 'customer');
      insert into quote (title, customer_id, salesperson_id, revision, ordered_price, ordered_cost)
      values ('Empty', 4, 2, 1, 0, 0), ('Site works', 3, 2, 1, 3400, 2240);
      insert into revision (quote_id, number, author_id, offer)
      values (2, 1, 2, jsonb_build_object('lines', jsonb_build_array(
        jsonb_build_object('key', 'small', 'description', 'A line', 'quantity', 1,
          'unit_price', 3000, 'unit_cost', 2000),
        jsonb_build_object('key', 'bucket', 'description', 'A line', 'quantity', 10,
          'unit_price', 100, 'unit_cost', 60, 'requires', 'small'))));
      insert into quote_line (quote_id, key, ordered) values (2, 'small', 1), (2, 'bucket', 4);
      insert into acceptance
        (quote_id, revision, floor_percent, status, total, combined_price, combined_cost)
      values (2, 1, 20, 'ordered', 3400, 3400, 2240);
      insert into acceptance_line
      values (1, 'small', 'A line', 1, 3000, 2000), (1, 'bucket', 'A line', 4, 100, 60);
    end $$
    """

  asked: Sql = """
    do $$ begin
      insert into cancellation
        (quote_id, floor_percent, needs_manager, credit, combined_price, combined_cost)
      values (2, 20, false, 100, 3300, 2180);
      insert into cancellation_line values (1, 2, 1, 'bucket', 1, 100, 60);
    end $$
    """

  approved: Sql = """
    do $$ begin
      update cancellation set status = 'approved', decided_by = 1, decided_at = now();
      update quote_line set ordered = 3 where key = 'bucket';
      update quote set ordered_price = 3300, ordered_cost = 2180 where id = 2;
    end $$
    """

  asked_again: Sql = """
    do $$ begin
      insert into cancellation
        (quote_id, floor_percent, needs_manager, credit, combined_price, combined_cost)
      values (2, 20, false, 100, 3200, 2120);
      insert into cancellation_line values (2, 2, 1, 'bucket', 1, 100, 60);
    end $$
    """

  upgrade_from(steps_before_sellers_cancelled, [ordered, asked, approved, asked_again], () => {
    (salesperson_id, salesperson) = saved_account("sam")
    (customer_id, customer) = saved_account("ann")
    listed = customer.get("/cancellations")
    for at, status in ["approved", "waiting"] {
      expect listed.text_at("items.{at}.status") == status
      expect listed.int_at("items.{at}.asked_by") == customer_id
    }

    second = salesperson.post("/cancellations/2/approve", "")
    expect second.int_at("asked_by") == customer_id
      and second.int_at("decided_by") == salesperson_id
    expect customer.get("/quotes/2").int_at("ordered_total") == 3200
  })
}

test "a cancellation that an older build saves, with no asker, is the customer's" {
  with_server(() => {
    deal = start_deal_with_a_cancellation()
    Forged {}.save()
    expect deal.customer.get("/cancellations?status=waiting").int_at("items.0.asked_by")
      == deal.customer_id
  })
}

test "a token that was stored for the admin is ended, and the others are kept" {
  saved: Sql = """
    update account set token_hash = 'x';
    insert into account (name, role, token_hash) values ('max', 'manager', 'y')
    """

  upgrade_from(steps_before_totals_were_checked, [saved], () => {
    expect test_db.rows("select name from account where token_hash is not null") == [[some("max")]]
  })
}

// ## Pipeline values that an older build saved

// Returns each live quote's lowest and highest value, and whether they're exact.
fn values_in(report: Reply) -> List<(Int, Int, Bool)> {
  List.filled_by(
    report.int_at("items.size"),
    at => (
      report.int_at("items.{at}.lowest"),
      report.int_at("items.{at}.highest"),
      report.json_at("items.{at}.is_exact") == "true",
    ),
  )
}

test "an upgrade gives exact values to the quotes that an older search gave up on" {
  // Quotes 1 and 2 have 44 lines, and basic0 is ordered on the second. Quote 3 has 440.
  saved: Sql = """
    create table listed (quote_id, place, key, unit_price, "group", requires) as
      select quote_id, place, key, unit_price, group_name, requires from generate_series(1, 2) quote_id, (
        values (-2, 'small', 30000, 'digger', null), (-1, 'large', 50000, 'digger', null)
        union all
        select 3 * i + rank, grade || i, 100 * rank, 'option' || i, main from generate_series(0, 13) i,
          (values (1, 'basic', null), (2, 'better', null), (3, 'best', 'large')) grades (rank, grade, main)
      ) diggers (place, key, unit_price, group_name, requires)
      union all
      select 3, place, key, 100, upper(left(key, 1)), requires from (
        values (-6, 't2', null), (-5, 'x1', null), (-4, 't1', 'x1'), (-3, 'm1', 't2'), (-2, 'm2', null),
          (-1, 'm3', null), (0, 'b0', 'm2'), (433, 'x2', 'b1')
        union all
        select i, 'b' || i, null from generate_series(1, 432) i) ring (place, key, requires);

    insert into quote
      (title, customer_id, salesperson_id, revision, ordered_price, is_obtainable, highest, is_exact)
    values ('New', 1, 1, 1, 0, true, 54200, false), ('Begun', 1, 1, 1, 100, true, 53900, false),
      ('Ring', 1, 1, 1, 0, true, 400, false);
    insert into revision (quote_id, number, author_id, offer)
    select quote_id, 1, 1, jsonb_build_object('lines', jsonb_agg(
      jsonb_strip_nulls(to_jsonb(listed)) - 'quote_id' - 'place'
        || jsonb_build_object('description', 'A line', 'quantity', 1, 'unit_cost', 0) order by place))
    from listed group by quote_id;
    insert into quote_line (quote_id, key, group_name, ordered)
    select quote_id, key, "group", (quote_id = 2 and key = 'basic0')::int from listed;
    insert into acceptance
      (quote_id, revision, floor_percent, status, total, combined_price, combined_cost)
    values (2, 1, 20, 'ordered', 100, 100, 0);
    insert into acceptance_line values (1, 'basic0', 'A line', 1, 100, 0);
    drop table listed
    """

  upgrade_from(steps_before_totals_were_checked, [saved], () => {
    // They're saved by the time that the server is ready.
    expect test_db.rows("select sum(lowest) from quote") == [[some("63100")]]

    report = admin().get("/pipeline")
    expect values_in(report) == [(31_400, 54_200, true), (31_300, 53_900, true), (400, 400, true)]
    expect report.json_at("is_exact") == "true"
    expect pipeline_of(admin()) == (3, 62_700 + 400, 108_100 + 400)
    for id in 1..=3 { expect admin().get("/quotes/{id}").int_at("revision") == 1 }
  })
}

test "whatever values an older build saves, before an upgrade or during it, the pipeline has this one's" {
  is_restarted = each(true, false)
  with_server(() => {
    // These are untouched, partly ordered, revised, waiting in each way, closed and expired.
    deals = List.filled_by(7, _ => start_deal(site_lines()))
    for deal in deals[1..] { expect deal.accept(1, [("service", 1)]).status() == 201 }
    _ = deals[2].revise(1, diggers(), Clock.now() + 24h)
    set_floor("30")
    expect deals[3].accept(1, [("large", 1)]).text_at("status") == "waiting"
    expect deals[4].cancel([("service", 1)]).text_at("status") == "waiting"
    _ = deals[5].customer.post("{deals[5].path}/close", "")
    _ = deals[6].revise(1, site_lines(), Clock.now() - 1h)

    reads = ["/pipeline", "/acceptances", "/cancellations"] + deals.map(deal => deal.path)
    before = reads.map(path => admin().get(path).body)
    expect admin().get("/pipeline").int_at("quotes") == 5

    // An older build sets just these, whatever this one has saved beside them.
    send_sql("update quote set lowest = 0, highest = highest + 1, is_exact = id % 2 = 0")
    if is_restarted {
      kill()
      start([])
      expect test_db.rows("select id from quote where lowest = 0 order by id")
        == [[some("6")], [some("7")]]
    }

    expect pipeline_of(deals[2].salesperson) == (1, 1000, 2000)
    expect reads.map(path => admin().get(path).body) == before
  })
}
