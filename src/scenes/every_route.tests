// Checks that find each route by themselves, including any that are added later.
import keys
import server/access_test
import server/request_search
import server/scenarios
import server/test_db
import ../line { Line }
import ../main { with_server }
import ../samples { item }
import ./clients { add_account, admin, server_keys }
import ./deals { deal_between, decide, diggers }

with scenarios, Keys, keys.KeyChecks = server_keys()

// A customer and their salesperson, with orders, and each way to end each kind of wait.
fn set_up_deals(name: Str) -> access_test.Customer {
  (seller, buyer) =
    (add_account("{name}'s salesperson", :salesperson), add_account(name, :customer))
  ((salesperson_id, salesperson), (_, customer)) = (seller, buyer)
  lines = diggers() + [
    Line {
      ..item("teeth", 100, 50, [(10, 90), (20, 80)], requires: "small"),
      description: "Teeth for {name}",
    },
    item("thin", 100_000_000, 2, unit_cost: 98_765_432),
  ]

  _ = add_account("{name}'s neighbor", :customer)
  _ = salesperson.get("/customers?after={salesperson.get("/customers?limit=1").text_at("next")}")

  for ending in ["approve", "reject", "withdraw", "none"] {
    deal = deal_between(seller, buyer, lines)
    expect deal.revise(1, lines).status() == 201
      and deal.accept(2, [("small", 1), ("teeth", 1)]).status() == 201
    accepted = deal.accept(2, [("thin", 1)])
    expect customer.get("{deal.path}/revisions/1").status() == 200
    if ending != "none" {
      decider = if ending == "withdraw" { copy customer } else { admin() }
      expect decide(decider, accepted, ending).status() == 200
    }
  }

  crane = item("crane", 900_000_000, 2, unit_cost: 87_654_321)
  deal = deal_between(seller, buyer, lines + [crane])
  expect deal.accept(1, [("small", 1), ("teeth", 9), ("crane", 2)]).status() == 201
  for ending in ["withdraw", "reject", "approve"] {
    asked = deal.cancel([("small", 1), ("teeth", 9)])
    decider = if ending == "withdraw" { copy customer } else { copy salesperson }
    expect decide(decider, asked, ending).status() == 200
  }

  expect deal.accept(1, [("small", 1), ("teeth", 9)]).status() == 201
  expect deal.cancel_as(salesperson, [("teeth", 1)]).status() == 201
  expect deal.cancel([("crane", 1)]).status() == 201

  access_test.Customer {
    people: [salesperson, customer],
    staff: [admin()],
    staff_only: [
      "/accounts/*", "PUT /margin-floor", "/acceptances/:id/approve", "/acceptances/:id/reject",
    ],
    refused: [(customer, "/customers"), (customer, "/pipeline"), (customer, "/margin-floor")],
    never_sees: [
      ([customer], "select unit_cost from acceptance_line"),
      ([customer], "select combined_cost from cancellation"),
    ],
    never_changes: [
      ([salesperson], "select * from acceptance"),
      (
        [salesperson],
        """
          select * from cancellation_line
          where cancellation_id not in (select id from cancellation where asked_by = {salesperson_id})
          """,
      ),
      ([customer], "select * from revision"),
      ([customer], "select * from cancellation where status = 'approved'"),
    ],
  }
}

test "each route keeps deals apart" {
  set_time_limit(5m)
  access_test.run(
    with_server,
    set_up_deals,
    [
      :shared("/customers"),  // Any salesperson may quote to any customer.
      :shared_input("POST /quotes", "customer_id"),

      // A manager's try of this ends the token of someone that the test still needs. So
      // accounts.tests tests it instead.
      :untested("POST /accounts/:id/token"),
    ],
    read_rows: test_db.rows,
  )
}

test "no request breaks a rule of the database's, or gets a 500" (seed: request_search.Seed) {
  set_time_limit(5m)
  request_search.run(with_server, seed, set_up_deals)
}
