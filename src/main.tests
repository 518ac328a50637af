// These tests run the real server beside an empty database, on a simulated network and clock.
import json
import sql
import tasks
import time
import server/db { Db, Schema }
import server/scenarios { Reply, TestClient, anonymous, as_user, kill, set_peer, start, wait }
import server/test_db
import ./line { Cents, Line, Quantity }
import ./refusal { Refusal }
import ./samples { item }
import ./scenes/clients {
  add_account, admin, admin_id, server_keys, expect_told, refusal_in, sign_in, with_token,
}
import ./scenes/deals {
  Deal, deal_between, decide, diggers, expiry_in, path_of, pipeline_of, post_quote, set_floor,
  site_lines, start_deal, start_site_deal, start_thin_deal,
}
import ./scenes/direct_sql { expect_refused, expect_refused_by, send_sql }

with scenarios, Keys, KeyChecks = server_keys()

pub fn with_server(scene: fn()) { test_db.run(main, database.Migrations.steps, scene) }

// Starts today's server on an older build's database, which has had `step_count` migrations and
// then the statements in `saved`. In those, accounts are numbered as they're added, after the
// admin.
pub fn upgrade_from(step_count: Int, saved: [Sql], scene: fn()) {
  test_db.run(main, database.Migrations.steps[..step_count], inserts: saved, scene)
}

// ## Accounts

test "only a manager hands out tokens, and a new token ends the last one" {
  with_server(() => {
    (id, sam) = add_account("sam", :salesperson)
    expect sam.get("/customers").status() == 200 and anonymous().get("/customers").status() == 401
    expect sam.post("/accounts", `{"name":"max","role":"manager"}`).status() == 403
    expect sam.post("/accounts/{id}/token", "").status() == 403
    expect add_account("ann", :customer).1.post("/accounts/{id}/token", "").status() == 403
    expect admin().post("/accounts/{id}/token", "").status() == 201
    expect sam.get("/customers").status() == 401
  })
}

test "the admin's token is a setting, so no manager is told that it was replaced" {
  with_server(() => {
    (_, max) = add_account("max", :manager)
    for manager in [max, admin()] {
      expect manager.post("/accounts/{admin_id}/token", "").status() == 409
    }

    expect admin().get("/margin-floor").status() == 200
  })
}

test "each account has just one token that works, whether or not a new one was handed out" {
  with_server(() => {
    (_, max) = add_account("max", :manager)
    for (id, before) in [(admin_id, admin())] + Role.all.map(role => add_account(role.name, role)) {
      reply = max.post("/accounts/{id}/token", "")
      if reply.status() == 201 {
        expect with_token("after", reply.text_at("token")).get("/quotes").status() == 200
        expect before.get("/quotes").status() == 401
      } else {
        expect id == admin_id and before.get("/quotes").status() == 200
      }
    }

    expect_refused_by(
      "admin_has_no_stored_token",
      "update account set token_hash = 'x' where id = {admin_id}",
    )
  })
}

test "only sellers list the customers" {
  with_server(() => {
    (_, sam) = add_account("sam", :salesperson)
    (id, ann) = add_account("ann", :customer)
    expect sam.get("/customers").json_at("items") == "[\{\"id\":{id},\"name\":\"ann\"}]"
    expect ann.get("/customers").status() == 403
  })
}

// ## Quotes

test "a quote is shown to its customer without its costs, and to no other" {
  with_server(() => {
    deal = start_deal([item("teeth", 100, 50, [(10, 90)], unit_cost: 61)])
    shown = deal.customer.get(deal.path)
    expect shown.int_at("revision") == 1 and shown.int_at("lines.0.breaks.0.unit_price") == 90
    expect not shown.contains("cost")
    for seller in [deal.salesperson, admin()] {
      expect seller.get(deal.path).int_at("lines.0.unit_cost") == 61
      expect seller.get("/quotes").text_at("items.0.title") == "Site works"
    }

    for role in [Role.customer, :salesperson] {
      (_, stranger) = add_account("bo", role)
      expect stranger.get(deal.path).status() == 404
      expect stranger.get("/quotes").int_at("items.size") == 0
    }
  })
}

test "a quote needs a seller, a customer and lines that make sense" {
  with_server(() => {
    (id, ann) = add_account("ann", :customer)
    expect post_quote(ann, id, [item("a", 1)]).status() == 403
    expect post_quote(admin(), admin_id, [item("a", 1)]).text_at("field") == "customer_id"
    expect post_quote(admin(), id, []).status() == 400

    refused = post_quote(admin(), id, [item("a", 1, requires: "b")])
    expect refusal_in(refused) == (400, "unknown_main_item")
      and refused.text_at("field") == "lines.a"
  })
}

// ## Revisions

test "a revision replaces the lines, and the earlier one can still be read" {
  with_server(() => {
    deal = start_deal([item("small", 100, unit_cost: 61, group: "digger")])
    expect deal.revise(1, [item("large", 200, group: "digger")]).int_at("revision") == 2
    expect deal.customer.get(deal.path).text_at("lines.0.key") == "large"

    first = deal.customer.get("{deal.path}/revisions/1")
    expect first.text_at("lines.0.key") == "small" and not first.contains("cost")
    expect deal.customer.get("{deal.path}/revisions/3").status() == 404

    // The dropped line's group is remembered.
    expect refusal_in(deal.revise(2, [item("small", 100)])) == (409, "left_group")
    expect Deal { ..deal, salesperson: deal.customer }.revise(2, [item("a", 1)]).status() == 403
  })
}

test "when two sellers revise at once, one is told that theirs is stale" {
  with_server(() => {
    deal = start_deal([item("a", 100)])
    desks = [Deal { ..deal, salesperson: admin() }, deal]
    statuses = tasks.map_index(2, i => desks[i].revise(1, [item("a", 90)]).status())
    expect statuses.sorted() == [201, 409]
  })
}

// ## Acceptances

test "an acceptance becomes an order, which keeps its price through a revision" {
  with_server(() => {
    deal = start_deal([item("teeth", 100, 50, [(10, 90)], unit_cost: 61)])
    first = deal.accept(1, [("teeth", 4)])
    expect first.status() == 201 and first.int_at("total") == 400 and not first.contains("cost")
    expect deal.accept(1, [("teeth", 6)]).int_at("total") == 540

    expect deal.revise(1, [item("teeth", 300, 50)]).status() == 201
    expect refusal_in(deal.accept(1, [("teeth", 1)])) == (409, "stale_revision")
    expect deal.accept(2, [("teeth", 1)]).int_at("total") == 300

    kept = deal.salesperson.get("/acceptances/{first.int_at("id")}")
    expect kept.int_at("lines.0.unit_price") == 100 and kept.int_at("lines.0.unit_cost") == 61
    expect deal.customer.get("/orders").int_at("items.size") == 3
    expect deal.customer.get("/orders?quote_id=99").int_at("items.size") == 0
  })
}

test "a quote shows what has been ordered, and what that has closed off" {
  with_server(() => {
    deal = start_deal(diggers())
    _ = deal.accept(1, [("large", 1)])
    shown = deal.customer.get(deal.path)
    expect shown.text_at("lines.0.standing") == "excluded" and shown.int_at("lines.0.ordered") == 0
    expect shown.text_at("lines.1.standing") == "ordered" and shown.int_at("lines.1.ordered") == 1
    expect shown.int_at("ordered_total") == 2000
  })
}

test "only the quote's customer accepts, and has to want something" {
  with_server(() => {
    deal = start_deal(diggers())
    (_, stranger) = add_account("bo", :customer)
    for (client, status) in [(stranger, 404), (admin(), 403), (deal.salesperson, 403)] {
      expect Deal { ..deal, customer: client }.accept(1, [("small", 1)]).status() == status
    }

    for lines in [`{}`, `{"small":0}`, `{"small":-1}`, `{"small":1,"small":1}`] {
      body = `{"revision":1,"lines":` + lines + "}"
      expect deal.customer.post("{deal.path}/acceptances", body).status() == 400
    }
  })
}

test "when two alternatives are accepted at once, only one is ordered" {
  with_server(() => {
    deal = start_deal(diggers())
    statuses = tasks.map_index(2, i => deal.accept(1, [(diggers()[i].key, 1)]).status())
    expect statuses.sorted() == [201, 409]
  })
}

test "orders that are placed at once each get their own quantity price" {
  with_server(() => {
    deal = start_deal([item("teeth", 100, 3, [(2, 90), (3, 80)])])
    totals = tasks.map_index(3, _ => deal.accept(1, [("teeth", 1)]).int_at("total"))
    expect totals.sorted() == [80, 90, 100]
  })
}

test "whatever fails, a retried acceptance is ordered once" {
  set_time_limit(5m)
  with_server(() => {
    var deal = start_deal([item("teeth", 100, 50)])
    deal.customer = deal.customer.with_header("idempotency-key", "k")
    _ = simulate(() => deal.accept(1, [("teeth", 1)]))
    expect deal.accept(1, [("teeth", 1)]).status() == 201
    expect deal.customer.get("/orders").int_at("items.size") == 1
    expect pipeline_of(admin()) == (1, 4900, 4900)
  })
}

// ## Margins

test "a manager sets the floor, and a customer can't see it" {
  with_server(() => {
    deal = start_deal(diggers())
    expect deal.salesperson.get("/margin-floor").body == `{"percent":20.00}`
    expect deal.salesperson.put("/margin-floor", `{"percent":0}`).status() == 403
    expect deal.customer.get("/margin-floor").status() == 403
    for percent in ["-1", "100.01", "12.345"] {
      expect admin().put("/margin-floor", `{"percent":` + percent + "}").status() == 400
    }

    expect admin().put("/margin-floor", `{"percent":12.5}`).status() == 200
    expect deal.salesperson.get("/margin-floor").body == `{"percent":12.50}`
  })
}

test "an acceptance is held to the floor that a manager has set" {
  (percent, unit_cost, status) = each(
    ("35.50", 645, "ordered"),
    ("35.50", 646, "waiting"),
    ("5.00", 950, "ordered"),
    ("5.00", 951, "waiting"),
  )

  with_server(() => {
    deal = start_deal([item("digger", 1000, unit_cost: Cents(unit_cost))])
    set_floor(percent)
    accepted = deal.accept(1, [("digger", 1)])
    expect accepted.text_at("status") == status
    expect admin().get(path_of(accepted)).json_at("margin.floor_percent") == percent
  })
}

test "a lower floor doesn't release an acceptance that's already waiting" {
  with_server(() => {
    deal = start_thin_deal()
    accepted = deal.accept(1, [("thin", 1)])
    set_floor("0")
    expect deal.customer.get(path_of(accepted)).text_at("status") == "waiting"
    expect admin().get(path_of(accepted)).json_at("margin.floor_percent") == "20.00"

    _ = decide(deal.customer, accepted, "withdraw")
    expect deal.accept(1, [("thin", 1)]).text_at("status") == "ordered"
  })
}

test "a thin acceptance waits until a manager approves it" {
  with_server(() => {
    deal = start_thin_deal()
    accepted = deal.accept(1, [("thin", 1)])
    expect accepted.text_at("status") == "waiting" and not accepted.contains("margin")
    expect deal.customer.get("/orders").int_at("items.size") == 0
    expect refusal_in(deal.accept(1, [("rich", 1)])) == (409, "acceptance_waiting")
    expect refusal_in(deal.revise(1, diggers())) == (409, "acceptance_waiting")

    expect admin().get("/acceptances?status=waiting").int_at("items.size") == 1
    expect admin().get(path_of(accepted)).int_at("margin.combined_cost") == 900
    for client in [deal.customer, deal.salesperson] {
      for decision in ["approve", "reject"] {
        expect decide(client, accepted, decision).status() == 403
      }
    }

    expect decide(admin(), accepted, "approve").text_at("status") == "ordered"
    expect deal.customer.get("/orders").int_at("items.0.total") == 1000
    expect refusal_in(decide(deal.customer, accepted, "withdraw")) == (409, "not_waiting")
    expect refusal_in(deal.accept(1, [("rich", 1)])) == (409, "excluded")
  })
}

test "approving a withdrawn acceptance doesn't approve the one after it" {
  with_server(() => {
    deal = start_thin_deal()
    first = deal.accept(1, [("thin", 1)])
    expect decide(deal.customer, first, "withdraw").text_at("status") == "withdrawn"
    second = deal.accept(1, [("thin", 1)])
    expect refusal_in(decide(admin(), first, "approve")) == (409, "not_waiting")

    expect decide(admin(), second, "reject").text_at("status") == "rejected"
    expect deal.accept(1, [("rich", 1)]).text_at("status") == "ordered"
  })
}

test "when an approval and a withdrawal cross, only one takes effect" {
  with_server(() => {
    deal = start_thin_deal()
    accepted = deal.accept(1, [("thin", 1)])
    calls = [(admin(), "approve"), (copy deal.customer, "withdraw")]
    statuses = tasks.map_index(2, i => decide(calls[i].0, accepted, calls[i].1).status())
    expect statuses.sorted() == [200, 409]
    expect deal.accept(1, [("rich", 1)]).status() == if statuses[0] == 200 { 409 } else { 201 }
  })
}

test "two acceptances at once can't each lean on the same earlier margin" {
  with_server(() => {
    deal = start_deal([item("rich", 1000, unit_cost: 700), item("thin", 1000, 2, unit_cost: 900)])
    _ = deal.accept(1, [("rich", 1)])
    statuses = tasks.map_index(2, _ => deal.accept(1, [("thin", 1)]).text_at("status"))
    expect statuses.sorted() == ["ordered", "waiting"]
  })
}

// ## Ending

test "either side can close a quote, and its orders stand" {
  with_server(() => {
    deal = start_deal([item("teeth", 100, 50)])
    _ = deal.accept(1, [("teeth", 1)])
    closer = [copy deal.customer, copy deal.salesperson][each(0, 1)]
    expect closer.post("{deal.path}/close", "").json_at("is_closed") == "true"
    expect refusal_in(deal.accept(1, [("teeth", 1)])) == (409, "closed")
    expect refusal_in(deal.revise(1, diggers())) == (409, "closed")
    expect deal.customer.get("/orders").int_at("items.size") == 1
  })
}

test "what was accepted before a quote expired can be approved after it" {
  with_server(() => {
    deal = start_deal(diggers())
    _ = deal.revise(1, [item("thin", 1000, 2, unit_cost: 900)], Clock.now() + 10m)
    accepted = deal.accept(2, [("thin", 1)])
    wait(10m)
    expect refusal_in(deal.salesperson.post("{deal.path}/close", "")) == (409, "acceptance_waiting")
    expect decide(admin(), accepted, "approve").status() == 200
    expect refusal_in(deal.accept(2, [("thin", 1)])) == (409, "expired")
  })
}

fn start_of(year: Int) -> Moment {
  time.parse("{year}-01-01T00:00:00Z") else panic("it's a year")
}

test "a revision keeps the expiry unless it sends another, or null" {
  with_server(() => {
    deal = start_deal([item("a", 100)], expires_at: start_of(2099))
    expect expiry_in(deal.revise(1, [item("a", 100)])) == start_of(2099)
    expect expiry_in(deal.customer.get(deal.path)) == start_of(2099)
    expect time.parse(admin().get("/pipeline").text_at("items.0.expires_at")) == start_of(2099)

    for revised in [
      deal.revise(2, [item("a", 100)], some(none)),
      deal.revise(3, [item("a", 100)]),
    ] {
      expect revised.status() == 201 and expiry_in(revised) is none
    }

    expect expiry_in(deal.customer.get("{deal.path}/revisions/2")) == start_of(2099)
  })
}

test "correcting a line doesn't renew a quote that has expired" {
  with_server(() => {
    deal = start_deal([item("a", 100)], expires_at: start_of(2020))
    revised = deal.revise(1, [item("a", 100)])
    expect revised.status() == 201 and expiry_in(revised) == start_of(2020)
    expect refusal_in(deal.accept(2, [("a", 1)])) == (409, "expired")
    expect pipeline_of(admin()) == (0, 0, 0)

    expect deal.revise(2, [item("a", 100)], start_of(2099)).status() == 201
    expect pipeline_of(admin()) == (1, 100, 100)
    accepted = deal.accept(3, [("a", 1)])
    expect accepted.text_at("status") == "ordered" and accepted.int_at("total") == 100
  })
}

// ## The pipeline

test "the pipeline follows a quote's orders, revisions and expiry" {
  with_server(() => {
    deal = start_deal(diggers() + [item("hammer", 300, optional: true, requires: "large")])
    expect pipeline_of(admin()) == (1, 1000, 2300)
    _ = deal.accept(1, [("large", 1)])
    expect pipeline_of(admin()) == (1, 0, 300)
    _ = deal.accept(1, [("hammer", 1)])
    expect pipeline_of(admin()) == (0, 0, 0)

    _ = deal.revise(1, diggers() + [item("care", 50)], Clock.now() + 10m)
    expect pipeline_of(admin()) == (1, 50, 50)
    wait(10m)
    expect pipeline_of(admin()) == (0, 0, 0)
  })
}

test "a waiting acceptance stays in the pipeline until it's ordered" {
  with_server(() => {
    accepted = start_thin_deal().accept(1, [("thin", 1)])
    expect pipeline_of(admin()) == (1, 1000, 1000)
    _ = decide(admin(), accepted, "approve")
    expect pipeline_of(admin()) == (0, 0, 0)
  })
}

test "a salesperson's pipeline has their own live quotes, and a manager's has everyone's" {
  with_server(() => {
    (first, second) = (start_deal(diggers()), start_deal([item("crane", 7)]))
    expect pipeline_of(first.salesperson) == (1, 1000, 2000)
    expect first.customer.get("/pipeline").status() == 403

    page = admin().get("/pipeline?limit=1")
    expect page.int_at("highest") == 2007 and page.int_at("items.0.highest") == 2000
    expect admin().get("/pipeline?after={page.text_at("next")}").int_at("items.0.highest") == 7

    _ = second.customer.post("{second.path}/close", "")
    expect pipeline_of(admin()) == (1, 1000, 2000)
  })
}

test "the pipeline's sums are only exact if each of its quotes is" {
  with_server(() => {
    (plain, tangled) = (start_deal(diggers()), start_deal(diggers()))
    expect admin().get("/pipeline").json_at("is_exact") == "true"

    // This stands in for a long search. test/largest.py has a quote that's really that tangled.
    send_sql("update quote set is_exact = false where id = 2")
    page = admin().get("/pipeline?limit=1")
    expect page.json_at("is_exact") == "false" and page.json_at("items.0.is_exact") == "true"
    expect tangled.salesperson.get("/pipeline").json_at("items.0.is_exact") == "false"
    expect plain.salesperson.get("/pipeline").json_at("is_exact") == "true"

    _ = tangled.customer.post("{tangled.path}/close", "")
    expect admin().get("/pipeline").json_at("is_exact") == "true"
  })
}

// ## Asking to cancel

test "a cancellation waits, and holds the quote while its units still count" {
  with_server(() => {
    deal = start_site_deal([("small", 1)])
    expect deal.customer.get(deal.path).json_at("has_waiting_cancellation") == "false"
    asked = deal.cancel([("small", 1)])
    expect asked.status() == 201 and asked.int_at("quote_id") == 1
    expect asked.text_at("status") == "waiting" and asked.int_at("credit") == 3000
    expect deal.salesperson.get(path_of(asked)).json_at("needs_manager") == "false"

    shown = deal.customer.get(deal.path)
    expect shown.json_at("has_waiting_cancellation") == "true"
    expect shown.json_at("has_waiting_acceptance") == "false"
    expect shown.text_at("lines.1.standing") == "excluded" and shown.int_at("ordered_total") == 3000
    expect pipeline_of(admin()) == (1, 0, 1980)
    for refused in [
      deal.accept(1, [("service", 1)]),
      deal.revise(1, site_lines()),
      deal.customer.post("{deal.path}/close", ""),
      deal.cancel([("small", 1)]),
      deal.cancel([("crane", 1)]),
    ] {
      expect refusal_in(refused) == (409, "cancellation_waiting")
    }
  })
}

test "a cancellation's lines are sorted by key, and then newest order first" {
  with_server(() => {
    deal = start_site_deal([("small", 1), ("bucket", 9)])
    _ = deal.accept(1, [("service", 1), ("bucket", 1)])
    expect deal.cancel([("service", 1), ("bucket", 3)]).json_at("lines")
      == `[{"order_id":2,"key":"bucket","quantity":1,"unit_price":80},`
        + `{"order_id":1,"key":"bucket","quantity":2,"unit_price":100},`
        + `{"order_id":2,"key":"service","quantity":1,"unit_price":1000}]`
  })
}

test "an accessory keeps the main item that it was accepted with, whatever is revised" {
  with_server(() => {
    deal = start_site_deal([("small", 1)])
    _ = deal.accept(1, [("bucket", 2)])
    is_needed = Refusal { reason: :has_accessories, line: "small" }
    expect_told(deal.cancel([("small", 1)]), is_needed)
    expect deal.revise(1, site_lines()[..2]).status() == 201
    expect_told(deal.cancel([("small", 1)]), is_needed)
    expect deal.revise(2, site_lines()[..2] + [item("bucket", 100, 10)]).status() == 201
    expect_told(deal.cancel([("small", 1)]), is_needed)

    expect_told(deal.cancel([("bucket", 3)]), Refusal { reason: :over_ordered, line: "bucket" })
    expect_told(deal.cancel([("small", 1), ("crane", 1)]), Refusal {
      reason: :over_ordered,
      line: "crane",
    })

    expect deal.cancel([]).status() == 400 and deal.cancel([("small", 0)]).status() == 400
    expect deal.cancel([("small", 1), ("bucket", 2)]).int_at("credit") == 3200
  })
}

test "a customer asks to cancel once for each key, and no stranger sees it" {
  with_server(() => {
    set_floor("30")
    var deal = start_site_deal([("service", 1)])
    waiting = deal.accept(1, [("large", 1)])
    expect refusal_in(deal.cancel([("service", 1)])) == (409, "acceptance_waiting")
    _ = decide(deal.customer, waiting, "withdraw")
    expect refusal_in(deal.cancel([("large", 1)])) == (409, "over_ordered")

    deal.customer = deal.customer.with_header("idempotency-key", "k")
    (first, again) = (deal.cancel([("service", 1)]), deal.cancel([("service", 1)]))
    expect again.status() == 201 and again.body == first.body
    for client in [deal.customer, deal.salesperson, admin()] {
      expect client.get("/cancellations?quote_id=1&status=waiting").int_at("items.size") == 1
      expect client.get("/cancellations").int_at("items.0.asked_by") == deal.customer_id
      expect client.get(path_of(first)).int_at("asked_by") == deal.customer_id
      expect client.get("/cancellations?quote_id=2").int_at("items.size") == 0
      expect client.get("/cancellations?status=approved").int_at("items.size") == 0
    }

    for role in [Role.customer, :salesperson] {
      (_, stranger) = add_account("bo", role)
      expect stranger.get(path_of(first)).status() == 404
      expect stranger.get("/cancellations").int_at("items.size") == 0
    }
  })
}

// ## Deciding on a cancellation

test "an approved cancellation opens the group again" {
  with_server(() => {
    deal = start_site_deal([("small", 1)])
    approved = decide(deal.salesperson, deal.cancel([("small", 1)]), "approve")
    expect approved.text_at("status") == "approved"
      and approved.int_at("decided_by") == deal.salesperson_id
    expect approved.text_at("decided_at") >= approved.text_at("asked_at")

    shown = deal.customer.get(deal.path)
    expect shown.int_at("ordered_total") == 0
      and shown.json_at("has_waiting_cancellation") == "false"
    expect shown.text_at("lines.1.standing") == "open"
    expect shown.text_at("lines.2.standing") == "needs_main_item"
    expect pipeline_of(admin()) == (1, 3000, 6000)

    accepted = deal.accept(1, [("large", 1), ("service", 1)])
    expect accepted.text_at("status") == "ordered" and accepted.int_at("total") == 6000
    expect deal.customer.get(deal.path).text_at("lines.0.standing") == "excluded"

    first = deal.customer.get("/acceptances/1")
    expect first.int_at("total") == 3000 and first.int_at("lines.0.quantity") == 1
    expect first.int_at("credited") == 3000 and first.int_at("lines.0.cancelled") == 1
  })
}

test "cancelled units no longer count toward a quantity price, or against a revision" {
  with_server(() => {
    deal = start_site_deal([("small", 1), ("bucket", 9)])
    expect deal.ordered_total() == 3900 and deal.accept(1, [("bucket", 1)]).int_at("total") == 80
    asked = deal.cancel([("bucket", 3)])
    expect asked.int_at("credit") == 280
      and decide(deal.salesperson, asked, "approve").status() == 200
    expect deal.customer.get(deal.path).int_at("lines.2.ordered") == 7
      and deal.ordered_total() == 3700
    expect deal.accept(1, [("bucket", 2)]).int_at("total") == 200

    expect refusal_in(deal.revise(1, [item("bucket", 100, 8)])) == (409, "below_ordered")
    expect deal.revise(1, [item("bucket", 100, 9)]).status() == 201

    // The second order has none left, so this goes from the third to the first.
    again = deal.cancel([("bucket", 3)])
    expect again.int_at("credit") == 300 and again.int_at("lines.1.order_id") == 1
  })
}

test "an order shows just what approved cancellations have taken from it, in lists too" {
  with_server(() => {
    deal = start_site_deal([("small", 1), ("bucket", 9)])
    expect deal.accept(1, [("bucket", 1)]).int_at("credited") == 0
    for ending in ["approve", "reject", "approve"] {
      expect decide(admin(), deal.cancel([("bucket", 2)]), ending).status() == 200
    }

    expect deal.cancel([("bucket", 1)]).text_at("status") == "waiting"
    first = deal.customer.get("/acceptances/1")
    expect first.int_at("total") == 3900 and first.int_at("credited") == 300
    expect first.int_at("lines.0.quantity") == 9 and first.int_at("lines.0.cancelled") == 3
    expect first.int_at("lines.1.cancelled") == 0
    for path in ["/orders", "/acceptances"] {
      page = deal.customer.get("{path}?limit=1")
      expect page.int_at("items.0.credited") == 300
      expect admin().get("{path}?after={page.text_at("next")}").int_at("items.0.credited") == 80
    }
  })
}

test "keeping a quantity price without its units needs a manager, whatever is revised" {
  is_revised = each(false, true)
  with_server(() => {
    deal = start_site_deal([("small", 1), ("bucket", 10)])
    all = deal.cancel([("bucket", 10)])
    expect deal.ordered_total() == 3800 and all.int_at("credit") == 800
    expect admin().get(path_of(all)).json_at("needs_manager") == "false"
    expect decide(deal.customer, all, "withdraw").text_at("status") == "withdrawn"
    if is_revised {
      expect deal.revise(1, [item("bucket", 80, 10)]).status() == 201
    }

    most = deal.cancel([("bucket", 9)])
    expect most.int_at("credit") == 720
    expect refusal_in(decide(deal.salesperson, most, "approve")) == (403, "needs_manager")
    expect decide(admin(), most, "approve").status() == 200 and deal.ordered_total() == 3080
    expect deal.cancel([("bucket", 1)]).int_at("credit") == 80
  })
}

test "leaving a thin margin needs a manager, by the floor that applied when the customer asked" {
  with_server(() => {
    deal = start_site_deal([("large", 1), ("service", 1)])
    asked = deal.cancel([("service", 1)])
    set_floor("5")
    shown = deal.salesperson.get(path_of(asked))
    expect shown.int_at("credit") == 1000 and shown.json_at("needs_manager") == "true"
    expect shown.json_at("margin")
      == `{"floor_percent":20.00,"combined_price":5000,"combined_cost":4500}`
    expect refusal_in(decide(deal.salesperson, asked, "approve")) == (403, "needs_manager")
    for reply in [asked, deal.customer.get(path_of(asked)), deal.customer.get("/cancellations")] {
      for word in ["manager", "margin", "cost", "floor"] { expect not reply.contains(word) }
    }

    expect decide(deal.salesperson, asked, "reject").text_at("status") == "rejected"
    expect deal.ordered_total() == 6000
    expect refusal_in(decide(deal.salesperson, asked, "approve")) == (409, "not_waiting")
  })
}

test "a quote that has ended stays so when its units are cancelled" {
  is_closed = each(true, false)
  with_server(() => {
    deal = start_site_deal([("service", 1)])
    _ = deal.revise(1, [item("service", 1500)], Clock.now() + 10m)
    if is_closed { _ = deal.customer.post("{deal.path}/close", "") } else { wait(10m) }

    asked = deal.cancel([("service", 1)])
    expect asked.int_at("credit") == 1000
      and decide(deal.salesperson, asked, "approve").status() == 200
    expect deal.ordered_total() == 0 and pipeline_of(admin()) == (0, 0, 0)
    expect refusal_in(deal.accept(2, [("service", 1)]))
      == (409, if is_closed { "closed" } else { "expired" })
    expect refusal_in(deal.cancel([("service", 1)])) == (409, "over_ordered")
  })
}

test "each side ends the wait in its own way, and a stranger can't" {
  with_server(() => {
    deal = start_site_deal([("service", 1)])
    asked = deal.cancel([("service", 1)])
    for ending in ["approve", "reject"] {
      expect decide(deal.customer, asked, ending).status() == 403
      expect decide(add_account("bo", :salesperson).1, asked, ending).status() == 404
    }

    for seller in [deal.salesperson, admin()] {
      expect decide(seller, asked, "withdraw").status() == 403
    }

    expect decide(add_account("bo", :customer).1, asked, "withdraw").status() == 404
    expect refusal_in(admin().post("/acceptances/1/reject", "")) == (409, "not_waiting")
    expect decide(admin(), asked, "reject").int_at("decided_by") == admin_id
  })
}

test "a second decision doesn't reach the cancellation after it" {
  with_server(() => {
    deal = start_site_deal([("large", 1), ("service", 1)])
    first = deal.cancel([("large", 1)])
    _ = decide(deal.customer, first, "withdraw")
    second = deal.cancel([("service", 1)])
    for seller in [deal.salesperson, admin()] {
      for ending in ["approve", "reject"] {
        expect refusal_in(decide(seller, first, ending)) == (409, "not_waiting")
      }
    }

    expect deal.customer.get(path_of(second)).text_at("status") == "waiting"
  })
}

test "when decisions on a cancellation cross, only one takes effect" {
  with_server(() => {
    deal = start_site_deal([("small", 1), ("bucket", 4)])
    asked = deal.cancel([("bucket", 1)])
    calls = [
      (admin(), "approve"),
      (copy deal.salesperson, "approve"),
      (copy deal.customer, "withdraw"),
    ]
    statuses = tasks.map_index(3, i => decide(calls[i].0, asked, calls[i].1).status())
    expect statuses.sorted() == [200, 409, 409]
    expect deal.ordered_total() == if statuses[2] == 200 { 3400 } else { 3300 }
  })
}

test "when a main item is cancelled as its accessory is accepted, only one goes through" {
  with_server(() => {
    deal = start_site_deal([("small", 1)])
    accepting = each(0, 1)
    statuses = tasks.map_index(2, i => {
      (if i == accepting {
        deal.accept(1, [("bucket", 1)])
      } else {
        deal.cancel([("small", 1)])
      }).status()
    })

    expect statuses.sorted() == [201, 409]
  })
}

test "whatever fails, a retried approval credits its units once" {
  set_time_limit(5m)
  with_server(() => {
    deal = start_site_deal([("small", 1), ("bucket", 4)])
    asked = deal.cancel([("bucket", 1)])
    seller = deal.salesperson.with_header("idempotency-key", "k")
    _ = simulate(() => decide(seller, asked, "approve"))
    expect decide(seller, asked, "approve").status() == 200
    expect deal.ordered_total() == 3300
    expect deal.customer.get("/orders").int_at("items.0.credited") == 100
  })
}

// ## A seller's cancellation

test "a salesperson's cancellation takes effect at once, and opens the group again" {
  with_server(() => {
    deal = start_site_deal([("small", 1)])
    made = deal.cancel_as(deal.salesperson, [("small", 1)])
    expect made.status() == 201 and made.text_at("status") == "approved"
    expect made.int_at("credit") == 3000 and made.json_at("needs_manager") == "false"
    expect made.int_at("asked_by") == deal.salesperson_id
      and made.int_at("decided_by") == deal.salesperson_id
    expect made.text_at("decided_at") == made.text_at("asked_at")

    shown = deal.customer.get(deal.path)
    expect shown.json_at("has_waiting_cancellation") == "false"
    expect shown.int_at("ordered_total") == 0 and shown.text_at("lines.1.standing") == "open"
    expect pipeline_of(admin()) == (1, 3000, 6000)

    first = deal.customer.get("/acceptances/1")
    expect first.int_at("total") == 3000
    expect first.int_at("credited") == 3000 and first.int_at("lines.0.cancelled") == 1

    accepted = deal.accept(1, [("large", 1), ("service", 1)])
    expect accepted.text_at("status") == "ordered" and accepted.int_at("total") == 6000
  })
}

test "a manager's cancellation takes the newest units, and the customer sees who asked" {
  with_server(() => {
    deal = start_site_deal([("small", 1), ("bucket", 9)])
    expect deal.accept(1, [("bucket", 1)]).int_at("total") == 80
    made = deal.cancel_as(admin(), [("bucket", 3)])
    expect made.json_at("lines")
      == `[{"order_id":2,"key":"bucket","quantity":1,"unit_price":80},`
        + `{"order_id":1,"key":"bucket","quantity":2,"unit_price":100}]`
    expect made.text_at("status") == "approved" and made.int_at("credit") == 280
    expect deal.ordered_total() == 3700

    expect deal.customer.get(path_of(made)).int_at("asked_by") == admin_id
    expect deal.customer.get("/cancellations?status=approved").int_at("items.0.asked_by")
      == admin_id
    expect refusal_in(decide(deal.customer, made, "withdraw")) == (409, "not_waiting")
  })
}

test "a seller's cancellation is refused as a customer's is, and leaves nothing behind" {
  with_server(() => {
    deal = start_site_deal([("small", 1), ("bucket", 2)])
    sam = deal.salesperson
    is_needed = Refusal { reason: :has_accessories, line: "small" }
    expect_told(deal.cancel_as(sam, [("small", 1)]), is_needed)
    expect refusal_in(deal.cancel_as(sam, [("bucket", 3)])) == (409, "over_ordered")
    expect deal.cancel_as(sam, []).status() == 400
    expect deal.cancel_as(add_account("bo", :salesperson).1, [("bucket", 1)]).status() == 404

    expect admin().get("/cancellations").int_at("items.size") == 0 and deal.ordered_total() == 3200
    expect Deal { ..deal, customer: sam }.accept(1, [("bucket", 1)]).status() == 403
  })
}

test "whatever waits holds up a seller's cancellation, and a customer's still waits" {
  with_server(() => {
    set_floor("30")
    deal = start_site_deal([("service", 1)])
    waiting = deal.accept(1, [("large", 1)])
    expect refusal_in(deal.cancel_as(deal.salesperson, [("service", 1)]))
      == (409, "acceptance_waiting")
    _ = decide(deal.customer, waiting, "withdraw")

    asked = deal.cancel([("service", 1)])
    expect asked.text_at("status") == "waiting" and asked.int_at("asked_by") == deal.customer_id
    expect refusal_in(deal.cancel_as(admin(), [("service", 1)])) == (409, "cancellation_waiting")
    approved = decide(deal.salesperson, asked, "approve")
    expect approved.int_at("asked_by") == deal.customer_id
      and approved.int_at("decided_by") == deal.salesperson_id
  })
}

test "a seller cancels once for each key, on a quote that has ended and stays so" {
  is_closed = each(true, false)
  with_server(() => {
    deal = start_site_deal([("small", 1), ("bucket", 4)])
    _ = deal.revise(1, site_lines(), Clock.now() + 10m)
    if is_closed { _ = deal.customer.post("{deal.path}/close", "") } else { wait(10m) }

    seller = deal.salesperson.with_header("idempotency-key", "k")
    first = deal.cancel_as(seller, [("bucket", 1)])
    again = deal.cancel_as(seller, [("bucket", 1)])
    expect again.status() == 201 and again.body == first.body and first.int_at("credit") == 100
    expect deal.customer.get("/cancellations").int_at("items.size") == 1
    expect deal.ordered_total() == 3300 and pipeline_of(admin()) == (0, 0, 0)
    expect refusal_in(deal.accept(2, [("bucket", 1)]))
      == (409, if is_closed { "closed" } else { "expired" })
  })
}

test "only a manager's cancellation may leave a thin margin, or a price that's no longer earned" {
  (digger, key, quantity, total, credit) =
    each(("large", "service", 1, 6000, 1000), ("small", "bucket", 10, 3800, 80))
  with_server(() => {
    deal = start_site_deal([(digger, 1), (key, quantity)])
    before = deal.customer.get(deal.path).body
    expect refusal_in(deal.cancel_as(deal.salesperson, [(key, 1)])) == (403, "needs_manager")
    expect refusal_in(deal.cancel_as(deal.salesperson, [(key, 1), ("crane", 1)]))
      == (409, "over_ordered")
    expect deal.customer.get(deal.path).body == before
    expect admin().get("/cancellations").int_at("items.size") == 0

    // The refusals didn't even use up an id.
    made = deal.cancel_as(admin(), [(key, 1)])
    expect made.int_at("id") == 1 and made.text_at("status") == "approved"
    expect made.json_at("needs_manager") == "true" and deal.ordered_total() == total - credit
  })
}

test "when everyone cancels the same unit at once, only one of them does" {
  with_server(() => {
    deal = start_site_deal([("small", 1)])
    askers = [admin(), copy deal.salesperson, copy deal.customer]
    asker_ids = [admin_id, deal.salesperson_id, deal.customer_id]
    statuses = tasks.map_index(3, i => deal.cancel_as(askers[i], [("small", 1)]).status())
    expect statuses.sorted() == [201, 409, 409]

    listed = deal.customer.get("/cancellations")
    expect listed.int_at("items.size") == 1
    expect asker_ids.find(listed.int_at("items.0.asked_by")) == statuses.find(201)
    expect deal.ordered_total() == if statuses[2] == 201 { 3000 } else { 0 }
  })
}

test "a salesperson's two cancellations at once can't each lean on the other's units" {
  with_server(() => {
    deal =
      start_deal([item("large", 5000, unit_cost: 4500), item("service", 1000, 2, unit_cost: 100)])
    _ = deal.accept(1, [("large", 1), ("service", 2)])
    statuses = tasks.map_index(2, _ => deal.cancel_as(deal.salesperson, [("service", 1)]).status())
    expect statuses.sorted() == [201, 403] and deal.ordered_total() == 6000
  })
}

test "whatever fails, a seller's retried cancellation credits its units once" {
  set_time_limit(5m)
  with_server(() => {
    deal = start_site_deal([("small", 1), ("bucket", 4)])
    seller = deal.salesperson.with_header("idempotency-key", "k")
    _ = simulate(() => deal.cancel_as(seller, [("bucket", 1)]))
    expect deal.cancel_as(seller, [("bucket", 1)]).text_at("status") == "approved"
    expect deal.ordered_total() == 3300
    expect deal.customer.get("/cancellations").int_at("items.size") == 1
  })
}

// ## A token that's replaced during a request

// Sends the request with a body that takes a second, and halfway through has the admin replace the
// token of account `id`. Returns the request's reply, and a client with the new token.
fn held_while_replaced(
  id: Int,
  sender: TestClient,
  method: Str,
  path: Str,
  body: Str,
) -> (Reply, TestClient) {
  replies = tasks.map_index(2, i => {
    if i == 0 { return sender.with_slow_body(1s).call(method, path, body) }
    wait(500ms)
    admin().post("/accounts/{id}/token", "")
  })

  (copy replies[0], with_token("renewed", replies[1].text_at("token")))
}

test "a manager whose token is replaced can't take the account back" {
  with_server(() => {
    (id, max) = add_account("max", :manager)
    (held, renewed) = held_while_replaced(id, max, "POST", "/accounts/{id}/token", `{}`)
    expect held.status() == 401
    expect renewed.get("/margin-floor").status() == 200 and max.get("/margin-floor").status() == 401
    expect renewed.post("/accounts/{id}/token", `{}`).status() == 201
  })
}

// A request that would be saved, and the account that sends it.
data Write { by: (Int, TestClient), method: Text = "POST", path: Text, body: Text = `{}` }

// Sets up a write for each route that saves. They can be sent in this order.
fn each_write() -> List<Write> {
  deal = start_site_deal([("service", 1)])
  sam = (deal.salesperson_id, copy deal.salesperson)
  ann = (deal.customer_id, copy deal.customer)
  max = add_account("max", :manager)
  (other_id, _) = add_account("bo", :customer)

  // Acceptances 2 to 4 wait on quotes 2 to 4, and cancellations 1 to 3 on quotes 5 to 7.
  for n in 2..=7 {
    other = deal_between(sam, ann, site_lines())
    expect other.accept(1, [(if n <= 4 { "large" } else { "small" }, 1)]).status() == 201
    if n > 4 { expect other.cancel([("small", 1)]).status() == 201 }
  }

  offer = json.object().put("lines", site_lines())
  quote = (copy offer).put("title", "More").put("customer_id", deal.customer_id).finish()
  revision = offer.put("replaces", 1).finish()
  [
    Write { by: max, path: "/accounts", body: `{"name":"mo","role":"manager"}` },
    Write { by: max, method: "PUT", path: "/margin-floor", body: `{"percent":0}` },
    Write { by: max, path: "/accounts/{other_id}/token" },
    Write { by: sam, path: "/quotes", body: quote },
    Write { by: ann, path: "/quotes/1/acceptances", body: `{"revision":1,"lines":{"small":1}}` },
    Write { by: sam, path: "/quotes/1/cancellations", body: `{"lines":{"service":1}}` },
    Write { by: sam, path: "/quotes/1/revisions", body: revision },
    Write { by: ann, path: "/quotes/1/close" },
    Write { by: max, path: "/acceptances/2/approve" },
    Write { by: max, path: "/acceptances/3/reject" },
    Write { by: ann, path: "/acceptances/4/withdraw" },
    Write { by: sam, path: "/cancellations/1/approve" },
    Write { by: sam, path: "/cancellations/2/reject" },
    Write { by: ann, path: "/cancellations/3/withdraw" },
  ]
}

// All that's saved, but for the token of account `id`.
fn saved_rows(id: Int) -> List<List<Text?>> {
  test_db.rows("""
    select (id, name, role, case when id <> {id} then token_hash end)::text from account
    union all select margin_floor::text from margin_floor
    union all select quote::text from quote
    union all select acceptance::text from acceptance
    union all select cancellation::text from cancellation
    order by 1
    """)
}

test "no write is saved if its token is replaced before its body arrives" {
  with_server(() => {
    var renewed = Map<Int, TestClient>()
    for write in each_write() {
      Write { by: (id, first_client), method, path, body } = write
      before = saved_rows(id)
      sender = copy (renewed.get(id) else first_client)
      (held, client) = held_while_replaced(id, sender, method, path, body)
      expect held.status() == 401 and saved_rows(id) == before

      // Only its token was at fault.
      expect client.call(method, path, body).status() is 200 | 201 and saved_rows(id) != before
      renewed[id] = client
    }
  })
}

// Each trip to the database takes 10 ms, so the replacement meets each write at each of its steps.
test "a write that overlaps its token's replacement is saved before that answers, or not at all" {
  set_time_limit(5m)
  head_start = 10ms * each(0..8) - 30ms
  with_server(() => {
    writes = each_write()
    set_peer("sql", :slow(10ms))
    var renewed = Map<Int, TestClient>()
    for write in writes {
      Write { by: (id, first_client), method, path, body } = write
      before = saved_rows(id)
      sender = copy (renewed.get(id) else first_client)
      ends = tasks.map_index(2, i => {
        wait(if i == 0 { 30ms } else { 30ms + head_start })
        if i == 0 {
          return (sender.call(method, path, body), List<List<Text?>>())
        }

        (admin().post("/accounts/{id}/token", ""), saved_rows(id))
      })

      (status, (replaced, when_answered)) = (ends[0].0.status(), copy ends[1])
      expect saved_rows(id) == when_answered
      expect if when_answered == before { status == 401 } else { status is 200 | 201 }
      renewed[id] = with_token("renewed", replaced.text_at("token"))
    }
  })
}

test "when managers replace each other's tokens or their own at once, only the first succeeds" {
  is_own = each(false, true)
  with_server(() => {
    (max, mo) = (add_account("max", :manager), add_account("mo", :manager))
    calls = if is_own { List.filled(4, (max.0, max.1)) } else { [(mo.0, max.1), (max.0, mo.1)] }
    set_peer("sql", :slow(10ms))
    replies = tasks.map(
      calls,
      ((id, sender)) => sender.with_slow_body(1s).post("/accounts/{id}/token", `{}`),
    )
    expect replies.map(reply => reply.status()).sorted() == [201] + List.filled(calls.size - 1, 401)
    for reply in replies.filter(reply => reply.status() == 201) {
      expect with_token("renewed", reply.text_at("token")).get("/margin-floor").status() == 200
    }
  })
}
