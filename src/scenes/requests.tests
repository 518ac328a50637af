// What acceptances and cancellations have in common: a decision is only for the one that waits, and
// both are listed by status, in pages.
import keys
import server/scenarios { Reply }
import ../main { with_server }
import ../samples { item }
import ./clients { admin, refusal_in, server_keys }
import ./deals { Deal, decide, path_of, start_deal }

with scenarios, Keys, keys.KeyChecks = server_keys()

// Returns a deal, an order on it, and a cancellation of half of that. Neither of those waits.
fn start_settled_deal() -> (Deal, Reply, Reply) {
  deal = start_deal([item("a", 100, 5), item("thin", 100, 9, unit_cost: 99)])
  order = deal.accept(1, [("a", 2)])
  cancellation = deal.cancel_as(deal.salesperson, [("a", 1)])
  (deal, order, cancellation)
}

fn expect_not_waiting(reply: Reply, message: Str) {
  expect refusal_in(reply) == (409, "not_waiting") and reply.text_at("error") == message
}

fn expect_bad_field(reply: Reply, field: Str) {
  expect reply.status() == 400 and reply.text_at("field") == field
}

// ## Deciding

test "a decision on a request that isn't waiting is refused, in words for its kind" {
  with_server(() => {
    (_, order, cancellation) = start_settled_deal()
    expect_not_waiting(decide(admin(), order, "approve"), "the acceptance isn't waiting")
    expect_not_waiting(decide(admin(), cancellation, "approve"), "the cancellation isn't waiting")
  })
}

test "a decision on an earlier request doesn't reach the acceptance that waits" {
  with_server(() => {
    (deal, order, cancellation) = start_settled_deal()
    thin = deal.accept(1, [("thin", 9)])
    expect thin.text_at("status") == "waiting"
    expect_not_waiting(decide(admin(), order, "reject"), "the acceptance isn't waiting")
    expect_not_waiting(decide(admin(), cancellation, "reject"), "the cancellation isn't waiting")

    shown = admin().get(path_of(thin))
    expect shown.text_at("status") == "waiting"
    expect shown.int_at("margin.combined_price") == 1000
      and shown.int_at("margin.combined_cost") == 891
  })
}

// ## Listing

test "each list is filtered by its own statuses" {
  with_server(() => {
    (deal, order, _) = start_settled_deal()
    expect deal.accept(1, [("thin", 9)]).text_at("status") == "waiting"
    expect_bad_field(admin().get("/acceptances?status=approved"), "status")
    expect_bad_field(admin().get("/cancellations?status=ordered"), "status")

    listed = admin().get("/acceptances?status=ordered")
    expect listed.int_at("items.size") == 1 and listed.int_at("items.0.id") == order.int_at("id")
    expect listed.int_at("items.0.total") == 200 and listed.int_at("items.0.credited") == 100
  })
}

test "a page has at most 100 items, and an order's credit counts those on every page" {
  with_server(() => {
    deal = start_deal([item("a", 100, 200)])
    order = deal.accept(1, [("a", 200)])
    for _ in 0..101 {
      expect deal.cancel_as(deal.salesperson, [("a", 1)]).status() == 201
    }

    path = "/cancellations?quote_id={order.int_at("quote_id")}"
    first = deal.customer.get(path)
    expect first.int_at("items.size") == 100
    second = deal.customer.get("{path}&after={first.text_at("next")}")
    expect second.int_at("items.size") == 1 and not second.body.contains(`"next"`)
    for limit in [0, 101] {
      expect_bad_field(deal.customer.get("{path}&limit={limit}"), "limit")
    }

    shown = deal.customer.get(path_of(order))
    expect shown.int_at("total") == 20_000 and shown.int_at("credited") == 10_100
  })
}
