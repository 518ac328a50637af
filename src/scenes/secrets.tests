// What a customer mustn't learn. Each scene runs in two worlds that differ only in the secret, and
// the customer's replies have to be the same in both.
import keys
import server/scenarios { anonymous, wait }
import server/two_worlds
import ../line { Cents, Line }
import ../main { with_server }
import ../samples { item }
import ./clients { add_account, admin, refusal_in, server_keys }
import ./deals {
  Deal, decide, diggers, path_of, set_floor, site_lines, start_deal, start_thin_deal,
}

with scenarios, Keys, keys.KeyChecks = server_keys()

// Whatever `cost` is, up to 100, only an acceptance with the thin line has to wait.
fn lines_that_cost(cost: Cents) -> List<Line> {
  [
    item("small", 1000, 2, [(2, 900)], unit_cost: cost, group: "digger"),
    item("large", 2000, unit_cost: Cents(2 * cost), group: "digger"),
    item("hammer", 300, unit_cost: cost, requires: "large"),
    item("teeth", 500, 9, unit_cost: cost, optional: true),
    item("thin", 1000, 3, unit_cost: Cents(100_000 + cost)),
  ]
}

test "no reply or refusal tells a customer the costs or the floor" {
  set_time_limit(5m)
  two_worlds.run(with_server, worlds => {
    deal = start_deal(diggers())
    _ = worlds.secretly_either(
      owner: deal.salesperson,
      outsiders: [deal.customer],
      () => {
        set_floor("10")
        deal.revise(1, lines_that_cost(7), Clock.now() + 10m)
      },
      () => {
        set_floor("33.33")
        deal.revise(1, lines_that_cost(100), Clock.now() + 10m)
      },
    )

    // The customer meets each of the refusals that they can be sent, and each end to a wait.
    expect refusal_in(deal.accept(1, [("small", 1)])) == (409, "stale_revision")
    expect refusal_in(deal.accept(2, [("crane", 1)])) == (409, "unknown_line")
    expect refusal_in(deal.accept(2, [("small", 3)])) == (409, "over_quantity")
    expect refusal_in(deal.accept(2, [("hammer", 1)])) == (409, "needs_main_item")
    expect deal.accept(2, [("small", 1), ("teeth", 2)]).text_at("status") == "ordered"
    expect refusal_in(deal.accept(2, [("large", 1)])) == (409, "excluded")
    for (decider, ending) in [
      (copy deal.customer, "withdraw"),
      (admin(), "reject"),
      (admin(), "approve"),
    ] {
      accepted = deal.accept(2, [("thin", 1)])
      expect refusal_in(deal.accept(2, [("teeth", 1)])) == (409, "acceptance_waiting")
      expect deal.customer.get(path_of(accepted)).text_at("status") == "waiting"
      expect decide(decider, accepted, ending).status() == 200
      expect refusal_in(decide(deal.customer, accepted, "withdraw")) == (409, "not_waiting")
    }

    wait(20m)
    expect refusal_in(deal.accept(2, [("teeth", 1)])) == (409, "expired")
    expect deal.customer.post("{deal.path}/close", "").status() == 200
    expect refusal_in(deal.accept(2, [("teeth", 1)])) == (409, "closed")
  })
}

test "no reply or refusal tells a customer whether a cancellation needs a manager" {
  set_time_limit(5m)
  two_worlds.run(with_server, worlds => {
    deal = start_deal(diggers())
    _ = worlds.secretly_either(
      owner: deal.salesperson,
      outsiders: [deal.customer],
      () => {
        set_floor("20.00")
        deal.revise(1, site_lines())
      },
      () => {
        set_floor("33.33")
        deal.revise(1, site_lines().map(line => Line { ..line, unit_cost: 0 }))
      },
    )

    // Without the service, the margin is below the floor in just the first world.
    expect deal.accept(2, [("large", 1), ("service", 1)]).text_at("status") == "ordered"
    expect refusal_in(deal.customer.post("/acceptances/1/withdraw", "")) == (409, "not_waiting")
    expect refusal_in(deal.cancel([("service", 2)])) == (409, "over_ordered")
    for (decider, ending) in [
      (copy deal.customer, "withdraw"),
      (admin(), "reject"),
      (admin(), "approve"),
    ] {
      asked = deal.cancel([("service", 1)])
      expect refusal_in(deal.cancel([("large", 1)])) == (409, "cancellation_waiting")
      expect decide(deal.customer, asked, "approve").status() == 403
      expect decide(decider, asked, ending).status() == 200
      expect deal.customer.get(path_of(asked)).status() == 200
      expect refusal_in(decide(deal.customer, asked, "withdraw")) == (409, "not_waiting")
    }

    expect deal.accept(2, [("service", 1)]).text_at("status") == "ordered"
    made = deal.cancel_as(admin(), [("service", 1)])
    expect deal.customer.get(path_of(made)).text_at("status") == "approved"
  })
}

test "no reply or refusal tells a customer what another has accepted" {
  set_time_limit(5m)
  two_worlds.run(with_server, worlds => {
    deal = start_thin_deal()
    (_, stranger) = add_account("bo", :customer)
    accepted = worlds.secretly(
      owner: deal.customer,
      outsiders: [stranger, anonymous()],
      () => deal.accept(1, [("thin", 1)]),
    )

    expect decide(stranger, accepted, "withdraw").status() == 404
    expect stranger.post("{deal.path}/close", "").status() == 404
    expect Deal { ..deal, customer: stranger }.accept(1, [("rich", 1)]).status() == 404
    expect Deal { ..deal, customer: stranger }.cancel([("thin", 1)]).status() == 404
  })
}
