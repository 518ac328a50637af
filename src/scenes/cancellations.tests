// Cancelling ordered units, whether the customer asks or a seller does.
import keys
import tasks
import server/scenarios { wait }
import ../access { Role }
import ../main { with_server }
import ../refusal { Refusal }
import ../samples { item }
import ./clients { add_account, admin, admin_id, expect_told, refusal_in, server_keys }
import ./deals {
  Deal, decide, path_of, pipeline_of, set_floor, site_lines, start_deal, start_site_deal,
}

with scenarios, Keys, keys.KeyChecks = server_keys()

// ## Asking to cancel

test "a cancellation waits, and holds the quote while its units still count" {
  with_server(() => {
    deal = start_site_deal([("small", 1)])
    expect deal.customer.get(deal.path).json_at("has_waiting_cancellation") == "false"
    asked = deal.cancel([("small", 1)])
    expect asked.status() == 201 and asked.int_at("quote_id") == 1
    expect asked.text_at("status") == "waiting" and asked.int_at("credit") == 3000
    expect deal.salesperson.get(path_of(asked)).json_at("needs_manager") == "false"

    shown = deal.customer.get(deal.path)
    expect shown.json_at("has_waiting_cancellation") == "true"
    expect shown.json_at("has_waiting_acceptance") == "false"
    expect shown.text_at("lines.1.standing") == "excluded" and shown.int_at("ordered_total") == 3000
    expect pipeline_of(admin()) == (1, 0, 1980)
    for refused in [
      deal.accept(1, [("service", 1)]),
      deal.revise(1, site_lines()),
      deal.customer.post("{deal.path}/close", ""),
      deal.cancel([("small", 1)]),
      deal.cancel([("crane", 1)]),
    ] {
      expect refusal_in(refused) == (409, "cancellation_waiting")
    }
  })
}

test "a cancellation's lines are sorted by key, and then newest order first" {
  with_server(() => {
    deal = start_site_deal([("small", 1), ("bucket", 9)])
    _ = deal.accept(1, [("service", 1), ("bucket", 1)])
    expect deal.cancel([("service", 1), ("bucket", 3)]).json_at("lines")
      == `[{"order_id":2,"key":"bucket","quantity":1,"unit_price":80},`
        + `{"order_id":1,"key":"bucket","quantity":2,"unit_price":100},`
        + `{"order_id":2,"key":"service","quantity":1,"unit_price":1000}]`
  })
}

test "an accessory keeps the main item that it was accepted with, whatever is revised" {
  with_server(() => {
    deal = start_site_deal([("small", 1)])
    _ = deal.accept(1, [("bucket", 2)])
    is_needed = Refusal { reason: :has_accessories, line: "small" }
    expect_told(deal.cancel([("small", 1)]), is_needed)
    expect deal.revise(1, site_lines()[..2]).status() == 201
    expect_told(deal.cancel([("small", 1)]), is_needed)
    expect deal.revise(2, site_lines()[..2] + [item("bucket", 100, 10)]).status() == 201
    expect_told(deal.cancel([("small", 1)]), is_needed)

    expect_told(deal.cancel([("bucket", 3)]), Refusal { reason: :over_ordered, line: "bucket" })
    expect_told(deal.cancel([("small", 1), ("crane", 1)]), Refusal {
      reason: :over_ordered,
      line: "crane",
    })

    expect deal.cancel([]).status() == 400 and deal.cancel([("small", 0)]).status() == 400
    expect deal.cancel([("small", 1), ("bucket", 2)]).int_at("credit") == 3200
  })
}

test "a customer asks to cancel once for each key, and no stranger sees it" {
  with_server(() => {
    set_floor("30")
    var deal = start_site_deal([("service", 1)])
    waiting = deal.accept(1, [("large", 1)])
    expect refusal_in(deal.cancel([("service", 1)])) == (409, "acceptance_waiting")
    _ = decide(deal.customer, waiting, "withdraw")
    expect refusal_in(deal.cancel([("large", 1)])) == (409, "over_ordered")

    deal.customer = deal.customer.with_header("idempotency-key", "k")
    (first, again) = (deal.cancel([("service", 1)]), deal.cancel([("service", 1)]))
    expect again.status() == 201 and again.body == first.body
    for client in [deal.customer, deal.salesperson, admin()] {
      expect client.get("/cancellations?quote_id=1&status=waiting").int_at("items.size") == 1
      expect client.get("/cancellations").int_at("items.0.asked_by") == deal.customer_id
      expect client.get(path_of(first)).int_at("asked_by") == deal.customer_id
      expect client.get("/cancellations?quote_id=2").int_at("items.size") == 0
      expect client.get("/cancellations?status=approved").int_at("items.size") == 0
    }

    for role in [Role.customer, :salesperson] {
      (_, stranger) = add_account("bo", role)
      expect stranger.get(path_of(first)).status() == 404
      expect stranger.get("/cancellations").int_at("items.size") == 0
    }
  })
}

// ## Deciding on a cancellation

test "an approved cancellation opens the group again" {
  with_server(() => {
    deal = start_site_deal([("small", 1)])
    approved = decide(deal.salesperson, deal.cancel([("small", 1)]), "approve")
    expect approved.text_at("status") == "approved"
      and approved.int_at("decided_by") == deal.salesperson_id
    expect approved.text_at("decided_at") >= approved.text_at("asked_at")

    shown = deal.customer.get(deal.path)
    expect shown.int_at("ordered_total") == 0
      and shown.json_at("has_waiting_cancellation") == "false"
    expect shown.text_at("lines.1.standing") == "open"
    expect shown.text_at("lines.2.standing") == "needs_main_item"
    expect pipeline_of(admin()) == (1, 3000, 6000)

    accepted = deal.accept(1, [("large", 1), ("service", 1)])
    expect accepted.text_at("status") == "ordered" and accepted.int_at("total") == 6000
    expect deal.customer.get(deal.path).text_at("lines.0.standing") == "excluded"

    first = deal.customer.get("/acceptances/1")
    expect first.int_at("total") == 3000 and first.int_at("lines.0.quantity") == 1
    expect first.int_at("credited") == 3000 and first.int_at("lines.0.cancelled") == 1
  })
}

test "cancelled units no longer count toward a quantity price, or against a revision" {
  with_server(() => {
    deal = start_site_deal([("small", 1), ("bucket", 9)])
    expect deal.ordered_total() == 3900 and deal.accept(1, [("bucket", 1)]).int_at("total") == 80
    asked = deal.cancel([("bucket", 3)])
    expect asked.int_at("credit") == 280
      and decide(deal.salesperson, asked, "approve").status() == 200
    expect deal.customer.get(deal.path).int_at("lines.2.ordered") == 7
      and deal.ordered_total() == 3700
    expect deal.accept(1, [("bucket", 2)]).int_at("total") == 200

    expect refusal_in(deal.revise(1, [item("bucket", 100, 8)])) == (409, "below_ordered")
    expect deal.revise(1, [item("bucket", 100, 9)]).status() == 201

    // The second order has none left, so this goes from the third to the first.
    again = deal.cancel([("bucket", 3)])
    expect again.int_at("credit") == 300 and again.int_at("lines.1.order_id") == 1
  })
}

test "an order shows just what approved cancellations have taken from it, in lists too" {
  with_server(() => {
    deal = start_site_deal([("small", 1), ("bucket", 9)])
    expect deal.accept(1, [("bucket", 1)]).int_at("credited") == 0
    for ending in ["approve", "reject", "approve"] {
      expect decide(admin(), deal.cancel([("bucket", 2)]), ending).status() == 200
    }

    expect deal.cancel([("bucket", 1)]).text_at("status") == "waiting"
    first = deal.customer.get("/acceptances/1")
    expect first.int_at("total") == 3900 and first.int_at("credited") == 300
    expect first.int_at("lines.0.quantity") == 9 and first.int_at("lines.0.cancelled") == 3
    expect first.int_at("lines.1.cancelled") == 0
    for path in ["/orders", "/acceptances"] {
      page = deal.customer.get("{path}?limit=1")
      expect page.int_at("items.0.credited") == 300
      expect admin().get("{path}?after={page.text_at("next")}").int_at("items.0.credited") == 80
    }
  })
}

test "keeping a quantity price without its units needs a manager, whatever is revised" {
  is_revised = each(false, true)
  with_server(() => {
    deal = start_site_deal([("small", 1), ("bucket", 10)])
    all = deal.cancel([("bucket", 10)])
    expect deal.ordered_total() == 3800 and all.int_at("credit") == 800
    expect admin().get(path_of(all)).json_at("needs_manager") == "false"
    expect decide(deal.customer, all, "withdraw").text_at("status") == "withdrawn"
    if is_revised {
      expect deal.revise(1, [item("bucket", 80, 10)]).status() == 201
    }

    most = deal.cancel([("bucket", 9)])
    expect most.int_at("credit") == 720
    expect refusal_in(decide(deal.salesperson, most, "approve")) == (403, "needs_manager")
    expect decide(admin(), most, "approve").status() == 200 and deal.ordered_total() == 3080
    expect deal.cancel([("bucket", 1)]).int_at("credit") == 80
  })
}

test "leaving a thin margin needs a manager, by the floor that applied when the customer asked" {
  with_server(() => {
    deal = start_site_deal([("large", 1), ("service", 1)])
    asked = deal.cancel([("service", 1)])
    set_floor("5")
    shown = deal.salesperson.get(path_of(asked))
    expect shown.int_at("credit") == 1000 and shown.json_at("needs_manager") == "true"
    expect shown.json_at("margin")
      == `{"floor_percent":20.00,"combined_price":5000,"combined_cost":4500}`
    expect refusal_in(decide(deal.salesperson, asked, "approve")) == (403, "needs_manager")
    for reply in [asked, deal.customer.get(path_of(asked)), deal.customer.get("/cancellations")] {
      for word in ["manager", "margin", "cost", "floor"] { expect not reply.contains(word) }
    }

    expect decide(deal.salesperson, asked, "reject").text_at("status") == "rejected"
    expect deal.ordered_total() == 6000
    expect refusal_in(decide(deal.salesperson, asked, "approve")) == (409, "not_waiting")
  })
}

test "a quote that has ended stays so when its units are cancelled" {
  is_closed = each(true, false)
  with_server(() => {
    deal = start_site_deal([("service", 1)])
    _ = deal.revise(1, [item("service", 1500)], Clock.now() + 10m)
    if is_closed { _ = deal.customer.post("{deal.path}/close", "") } else { wait(10m) }

    asked = deal.cancel([("service", 1)])
    expect asked.int_at("credit") == 1000
      and decide(deal.salesperson, asked, "approve").status() == 200
    expect deal.ordered_total() == 0 and pipeline_of(admin()) == (0, 0, 0)
    expect refusal_in(deal.accept(2, [("service", 1)]))
      == (409, if is_closed { "closed" } else { "expired" })
    expect refusal_in(deal.cancel([("service", 1)])) == (409, "over_ordered")
  })
}

test "each side ends the wait in its own way, and a stranger can't" {
  with_server(() => {
    deal = start_site_deal([("service", 1)])
    asked = deal.cancel([("service", 1)])
    for ending in ["approve", "reject"] {
      expect decide(deal.customer, asked, ending).status() == 403
      expect decide(add_account("bo", :salesperson).1, asked, ending).status() == 404
    }

    for seller in [deal.salesperson, admin()] {
      expect decide(seller, asked, "withdraw").status() == 403
    }

    expect decide(add_account("bo", :customer).1, asked, "withdraw").status() == 404
    expect refusal_in(admin().post("/acceptances/1/reject", "")) == (409, "not_waiting")
    expect decide(admin(), asked, "reject").int_at("decided_by") == admin_id
  })
}

test "a second decision doesn't reach the cancellation after it" {
  with_server(() => {
    deal = start_site_deal([("large", 1), ("service", 1)])
    first = deal.cancel([("large", 1)])
    _ = decide(deal.customer, first, "withdraw")
    second = deal.cancel([("service", 1)])
    for seller in [deal.salesperson, admin()] {
      for ending in ["approve", "reject"] {
        expect refusal_in(decide(seller, first, ending)) == (409, "not_waiting")
      }
    }

    expect deal.customer.get(path_of(second)).text_at("status") == "waiting"
  })
}

test "when decisions on a cancellation cross, only one takes effect" {
  with_server(() => {
    deal = start_site_deal([("small", 1), ("bucket", 4)])
    asked = deal.cancel([("bucket", 1)])
    calls = [
      (admin(), "approve"),
      (copy deal.salesperson, "approve"),
      (copy deal.customer, "withdraw"),
    ]
    statuses = tasks.map_index(3, i => decide(calls[i].0, asked, calls[i].1).status())
    expect statuses.sorted() == [200, 409, 409]
    expect deal.ordered_total() == if statuses[2] == 200 { 3400 } else { 3300 }
  })
}

test "when a main item is cancelled as its accessory is accepted, only one goes through" {
  with_server(() => {
    deal = start_site_deal([("small", 1)])
    accepting = each(0, 1)
    statuses = tasks.map_index(2, i => {
      (if i == accepting {
        deal.accept(1, [("bucket", 1)])
      } else {
        deal.cancel([("small", 1)])
      }).status()
    })

    expect statuses.sorted() == [201, 409]
  })
}

test "whatever fails, a retried approval credits its units once" {
  set_time_limit(5m)
  with_server(() => {
    deal = start_site_deal([("small", 1), ("bucket", 4)])
    asked = deal.cancel([("bucket", 1)])
    seller = deal.salesperson.with_header("idempotency-key", "k")
    _ = simulate(() => decide(seller, asked, "approve"))
    expect decide(seller, asked, "approve").status() == 200
    expect deal.ordered_total() == 3300
    expect deal.customer.get("/orders").int_at("items.0.credited") == 100
  })
}

// ## A seller's cancellation

test "a salesperson's cancellation takes effect at once, and opens the group again" {
  with_server(() => {
    deal = start_site_deal([("small", 1)])
    made = deal.cancel_as(deal.salesperson, [("small", 1)])
    expect made.status() == 201 and made.text_at("status") == "approved"
    expect made.int_at("credit") == 3000 and made.json_at("needs_manager") == "false"
    expect made.int_at("asked_by") == deal.salesperson_id
      and made.int_at("decided_by") == deal.salesperson_id
    expect made.text_at("decided_at") == made.text_at("asked_at")

    shown = deal.customer.get(deal.path)
    expect shown.json_at("has_waiting_cancellation") == "false"
    expect shown.int_at("ordered_total") == 0 and shown.text_at("lines.1.standing") == "open"
    expect pipeline_of(admin()) == (1, 3000, 6000)

    first = deal.customer.get("/acceptances/1")
    expect first.int_at("total") == 3000
    expect first.int_at("credited") == 3000 and first.int_at("lines.0.cancelled") == 1

    accepted = deal.accept(1, [("large", 1), ("service", 1)])
    expect accepted.text_at("status") == "ordered" and accepted.int_at("total") == 6000
  })
}

test "a manager's cancellation takes the newest units, and the customer sees who asked" {
  with_server(() => {
    deal = start_site_deal([("small", 1), ("bucket", 9)])
    expect deal.accept(1, [("bucket", 1)]).int_at("total") == 80
    made = deal.cancel_as(admin(), [("bucket", 3)])
    expect made.json_at("lines")
      == `[{"order_id":2,"key":"bucket","quantity":1,"unit_price":80},`
        + `{"order_id":1,"key":"bucket","quantity":2,"unit_price":100}]`
    expect made.text_at("status") == "approved" and made.int_at("credit") == 280
    expect deal.ordered_total() == 3700

    expect deal.customer.get(path_of(made)).int_at("asked_by") == admin_id
    expect deal.customer.get("/cancellations?status=approved").int_at("items.0.asked_by")
      == admin_id
    expect refusal_in(decide(deal.customer, made, "withdraw")) == (409, "not_waiting")
  })
}

test "a seller's cancellation is refused as a customer's is, and leaves nothing behind" {
  with_server(() => {
    deal = start_site_deal([("small", 1), ("bucket", 2)])
    sam = deal.salesperson
    is_needed = Refusal { reason: :has_accessories, line: "small" }
    expect_told(deal.cancel_as(sam, [("small", 1)]), is_needed)
    expect refusal_in(deal.cancel_as(sam, [("bucket", 3)])) == (409, "over_ordered")
    expect deal.cancel_as(sam, []).status() == 400
    expect deal.cancel_as(add_account("bo", :salesperson).1, [("bucket", 1)]).status() == 404

    expect admin().get("/cancellations").int_at("items.size") == 0 and deal.ordered_total() == 3200
    expect Deal { ..deal, customer: sam }.accept(1, [("bucket", 1)]).status() == 403
  })
}

test "whatever waits holds up a seller's cancellation, and a customer's still waits" {
  with_server(() => {
    set_floor("30")
    deal = start_site_deal([("service", 1)])
    waiting = deal.accept(1, [("large", 1)])
    expect refusal_in(deal.cancel_as(deal.salesperson, [("service", 1)]))
      == (409, "acceptance_waiting")
    _ = decide(deal.customer, waiting, "withdraw")

    asked = deal.cancel([("service", 1)])
    expect asked.text_at("status") == "waiting" and asked.int_at("asked_by") == deal.customer_id
    expect refusal_in(deal.cancel_as(admin(), [("service", 1)])) == (409, "cancellation_waiting")
    approved = decide(deal.salesperson, asked, "approve")
    expect approved.int_at("asked_by") == deal.customer_id
      and approved.int_at("decided_by") == deal.salesperson_id
  })
}

test "a seller cancels once for each key, on a quote that has ended and stays so" {
  is_closed = each(true, false)
  with_server(() => {
    deal = start_site_deal([("small", 1), ("bucket", 4)])
    _ = deal.revise(1, site_lines(), Clock.now() + 10m)
    if is_closed { _ = deal.customer.post("{deal.path}/close", "") } else { wait(10m) }

    seller = deal.salesperson.with_header("idempotency-key", "k")
    first = deal.cancel_as(seller, [("bucket", 1)])
    again = deal.cancel_as(seller, [("bucket", 1)])
    expect again.status() == 201 and again.body == first.body and first.int_at("credit") == 100
    expect deal.customer.get("/cancellations").int_at("items.size") == 1
    expect deal.ordered_total() == 3300 and pipeline_of(admin()) == (0, 0, 0)
    expect refusal_in(deal.accept(2, [("bucket", 1)]))
      == (409, if is_closed { "closed" } else { "expired" })
  })
}

test "only a manager's cancellation may leave a thin margin, or a price that's no longer earned" {
  (digger, key, quantity, total, credit) =
    each(("large", "service", 1, 6000, 1000), ("small", "bucket", 10, 3800, 80))
  with_server(() => {
    deal = start_site_deal([(digger, 1), (key, quantity)])
    before = deal.customer.get(deal.path).body
    expect refusal_in(deal.cancel_as(deal.salesperson, [(key, 1)])) == (403, "needs_manager")
    expect refusal_in(deal.cancel_as(deal.salesperson, [(key, 1), ("crane", 1)]))
      == (409, "over_ordered")
    expect deal.customer.get(deal.path).body == before
    expect admin().get("/cancellations").int_at("items.size") == 0

    // The refusals didn't even use up an id.
    made = deal.cancel_as(admin(), [(key, 1)])
    expect made.int_at("id") == 1 and made.text_at("status") == "approved"
    expect made.json_at("needs_manager") == "true" and deal.ordered_total() == total - credit
  })
}

test "when everyone cancels the same unit at once, only one of them does" {
  with_server(() => {
    deal = start_site_deal([("small", 1)])
    askers = [admin(), copy deal.salesperson, copy deal.customer]
    asker_ids = [admin_id, deal.salesperson_id, deal.customer_id]
    statuses = tasks.map_index(3, i => deal.cancel_as(askers[i], [("small", 1)]).status())
    expect statuses.sorted() == [201, 409, 409]

    listed = deal.customer.get("/cancellations")
    expect listed.int_at("items.size") == 1
    expect asker_ids.find(listed.int_at("items.0.asked_by")) == statuses.find(201)
    expect deal.ordered_total() == if statuses[2] == 201 { 3000 } else { 0 }
  })
}

test "a salesperson's two cancellations at once can't each lean on the other's units" {
  with_server(() => {
    deal =
      start_deal([item("large", 5000, unit_cost: 4500), item("service", 1000, 2, unit_cost: 100)])
    _ = deal.accept(1, [("large", 1), ("service", 2)])
    statuses = tasks.map_index(2, _ => deal.cancel_as(deal.salesperson, [("service", 1)]).status())
    expect statuses.sorted() == [201, 403] and deal.ordered_total() == 6000
  })
}

test "whatever fails, a seller's retried cancellation credits its units once" {
  set_time_limit(5m)
  with_server(() => {
    deal = start_site_deal([("small", 1), ("bucket", 4)])
    seller = deal.salesperson.with_header("idempotency-key", "k")
    _ = simulate(() => deal.cancel_as(seller, [("bucket", 1)]))
    expect deal.cancel_as(seller, [("bucket", 1)]).text_at("status") == "approved"
    expect deal.ordered_total() == 3300
    expect deal.customer.get("/cancellations").int_at("items.size") == 1
  })
}
