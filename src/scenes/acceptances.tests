// Accepting lines, and the margin floor that can make an acceptance wait.
import keys
import tasks
import server/scenarios
import ../line { Cents }
import ../main { with_server }
import ../samples { item }
import ./clients { add_account, admin, refusal_in, server_keys }
import ./deals {
  Deal, deal_between, decide, diggers, path_of, pipeline_of, set_floor, start_deal, start_thin_deal,
}

with scenarios, Keys, keys.KeyChecks = server_keys()

// ## Accepting

test "an acceptance becomes an order, which keeps its price through a revision" {
  with_server(() => {
    deal = start_deal([item("teeth", 100, 50, [(10, 90)], unit_cost: 61)])
    first = deal.accept(1, [("teeth", 4)])
    expect first.status() == 201 and first.int_at("total") == 400 and not first.contains("cost")
    expect deal.accept(1, [("teeth", 6)]).int_at("total") == 540

    expect deal.revise(1, [item("teeth", 300, 50)]).status() == 201
    expect refusal_in(deal.accept(1, [("teeth", 1)])) == (409, "stale_revision")
    expect deal.accept(2, [("teeth", 1)]).int_at("total") == 300

    kept = deal.salesperson.get("/acceptances/{first.int_at("id")}")
    expect kept.int_at("lines.0.unit_price") == 100 and kept.int_at("lines.0.unit_cost") == 61
    expect deal.customer.get("/orders").int_at("items.size") == 3
    expect deal.customer.get("/orders?quote_id=99").int_at("items.size") == 0
  })
}

test "a quote shows what has been ordered, and what that has closed off" {
  with_server(() => {
    deal = start_deal(diggers())
    _ = deal.accept(1, [("large", 1)])
    shown = deal.customer.get(deal.path)
    expect shown.text_at("lines.0.standing") == "excluded" and shown.int_at("lines.0.ordered") == 0
    expect shown.text_at("lines.1.standing") == "ordered" and shown.int_at("lines.1.ordered") == 1
    expect shown.int_at("ordered_total") == 2000
  })
}

test "only the quote's customer accepts, and has to want something" {
  with_server(() => {
    deal = start_deal(diggers())
    (_, stranger) = add_account("bo", :customer)
    for (client, status) in [(stranger, 404), (admin(), 403), (deal.salesperson, 403)] {
      expect Deal { ..deal, customer: client }.accept(1, [("small", 1)]).status() == status
    }

    for lines in [`{}`, `{"small":0}`, `{"small":-1}`, `{"small":1,"small":1}`] {
      body = `{"revision":1,"lines":` + lines + "}"
      expect deal.customer.post("{deal.path}/acceptances", body).status() == 400
    }
  })
}

test "when two alternatives are accepted at once, only one is ordered" {
  with_server(() => {
    deal = start_deal(diggers())
    statuses = tasks.map_index(2, i => deal.accept(1, [(diggers()[i].key, 1)]).status())
    expect statuses.sorted() == [201, 409]
  })
}

test "orders that are placed at once each get their own quantity price" {
  with_server(() => {
    deal = start_deal([item("teeth", 100, 3, [(2, 90), (3, 80)])])
    totals = tasks.map_index(3, _ => deal.accept(1, [("teeth", 1)]).int_at("total"))
    expect totals.sorted() == [80, 90, 100]
  })
}

test "whatever fails, a retried acceptance is ordered once" {
  set_time_limit(5m)
  with_server(() => {
    var deal = start_deal([item("teeth", 100, 50)])
    deal.customer = deal.customer.with_header("idempotency-key", "k")
    _ = simulate(() => deal.accept(1, [("teeth", 1)]))
    expect deal.accept(1, [("teeth", 1)]).status() == 201
    expect deal.customer.get("/orders").int_at("items.size") == 1
    expect pipeline_of(admin()) == (1, 4900, 4900)
  })
}

// ## Margins

test "a manager sets the floor, and a customer can't see it" {
  with_server(() => {
    deal = start_deal(diggers())
    expect deal.salesperson.get("/margin-floor").body == `{"percent":20.00}`
    expect deal.salesperson.put("/margin-floor", `{"percent":0}`).status() == 403
    expect deal.customer.get("/margin-floor").status() == 403
    for percent in ["-1", "100.01", "12.345"] {
      expect admin().put("/margin-floor", `{"percent":` + percent + "}").status() == 400
    }

    expect admin().put("/margin-floor", `{"percent":12.5}`).status() == 200
    expect deal.salesperson.get("/margin-floor").body == `{"percent":12.50}`
  })
}

test "an acceptance is held to the floor that a manager has set" {
  (percent, unit_cost, status) = each(
    ("35.50", 645, "ordered"),
    ("35.50", 646, "waiting"),
    ("5.00", 950, "ordered"),
    ("5.00", 951, "waiting"),
  )

  with_server(() => {
    deal = start_deal([item("digger", 1000, unit_cost: Cents(unit_cost))])
    set_floor(percent)
    accepted = deal.accept(1, [("digger", 1)])
    expect accepted.text_at("status") == status
    expect admin().get(path_of(accepted)).json_at("margin.floor_percent") == percent
  })
}

test "a lower floor doesn't release an acceptance that's already waiting" {
  with_server(() => {
    deal = start_thin_deal()
    accepted = deal.accept(1, [("thin", 1)])
    set_floor("0")
    expect deal.customer.get(path_of(accepted)).text_at("status") == "waiting"
    expect admin().get(path_of(accepted)).json_at("margin.floor_percent") == "20.00"

    _ = decide(deal.customer, accepted, "withdraw")
    expect deal.accept(1, [("thin", 1)]).text_at("status") == "ordered"
  })
}

test "a thin acceptance waits until a manager approves it" {
  with_server(() => {
    deal = start_thin_deal()
    accepted = deal.accept(1, [("thin", 1)])
    expect accepted.text_at("status") == "waiting" and not accepted.contains("margin")
    expect deal.customer.get("/orders").int_at("items.size") == 0
    expect refusal_in(deal.accept(1, [("rich", 1)])) == (409, "acceptance_waiting")
    expect refusal_in(deal.revise(1, diggers())) == (409, "acceptance_waiting")

    expect admin().get("/acceptances?status=waiting").int_at("items.size") == 1
    expect admin().get(path_of(accepted)).int_at("margin.combined_cost") == 900
    for client in [deal.customer, deal.salesperson] {
      for decision in ["approve", "reject"] {
        expect decide(client, accepted, decision).status() == 403
      }
    }

    expect decide(admin(), accepted, "approve").text_at("status") == "ordered"
    expect deal.customer.get("/orders").int_at("items.0.total") == 1000
    expect refusal_in(decide(deal.customer, accepted, "withdraw")) == (409, "not_waiting")
    expect refusal_in(deal.accept(1, [("rich", 1)])) == (409, "excluded")
  })
}

test "a manager approves an acceptance of their own quote, which is then closed just once" {
  with_server(() => {
    (manager_id, manager) = add_account("max", :manager)
    lines = [item("a", 100, unit_cost: 90)]
    deal = deal_between((manager_id, manager), add_account("ann", :customer), lines)
    accepted = deal.accept(1, [("a", 1)])
    expect accepted.text_at("status") == "waiting"
    approved = decide(manager, accepted, "approve")
    expect approved.text_at("status") == "ordered" and approved.int_at("decided_by") == manager_id

    expect deal.customer.post("{deal.path}/close", "").status() == 200
    expect refusal_in(deal.customer.post("{deal.path}/close", "")) == (409, "closed")
  })
}

test "approving a withdrawn acceptance doesn't approve the one after it" {
  with_server(() => {
    deal = start_thin_deal()
    first = deal.accept(1, [("thin", 1)])
    expect decide(deal.customer, first, "withdraw").text_at("status") == "withdrawn"
    second = deal.accept(1, [("thin", 1)])
    expect refusal_in(decide(admin(), first, "approve")) == (409, "not_waiting")

    expect decide(admin(), second, "reject").text_at("status") == "rejected"
    expect deal.accept(1, [("rich", 1)]).text_at("status") == "ordered"
  })
}

test "when an approval and a withdrawal cross, only one takes effect" {
  with_server(() => {
    deal = start_thin_deal()
    accepted = deal.accept(1, [("thin", 1)])
    calls = [(admin(), "approve"), (copy deal.customer, "withdraw")]
    statuses = tasks.map_index(2, i => decide(calls[i].0, accepted, calls[i].1).status())
    expect statuses.sorted() == [200, 409]
    expect deal.accept(1, [("rich", 1)]).status() == if statuses[0] == 200 { 409 } else { 201 }
  })
}

test "two acceptances at once can't each lean on the same earlier margin" {
  with_server(() => {
    deal = start_deal([item("rich", 1000, unit_cost: 700), item("thin", 1000, 2, unit_cost: 900)])
    _ = deal.accept(1, [("rich", 1)])
    statuses = tasks.map_index(2, _ => deal.accept(1, [("thin", 1)]).text_at("status"))
    expect statuses.sorted() == ["ordered", "waiting"]
  })
}
