// The database's own rules, tried with writes that skip the server.
import keys
import sql
import server/db { Db }
import server/scenarios
import server/test_db
import ../main { with_server }
import ../samples { item }
import ./clients { admin_id, server_keys }
import ./deals { Deal, decide, diggers, set_floor, start_deal }
import ./direct_sql { expect_refused, expect_refused_by, send_sql }

with scenarios, Keys, keys.KeyChecks = server_keys()

// ## Quotes and orders

test "the database refuses a write that breaks a rule, whoever sends it" {
  with_server(() => {
    deal = start_deal(diggers() + [item("thin", 1000, unit_cost: 5000)])
    expect deal.accept(1, [("small", 1)]).text_at("status") == "ordered"
    expect deal.accept(1, [("thin", 1)]).text_at("status") == "waiting"

    expect_refused_by("one_alternative_ordered", "update quote_line set ordered = 1")
    expect_refused_by("ledger_matches_the_orders_that_stand", "update quote_line set ordered = 0")
    expect_refused_by("line_keeps_its_group", "update quote_line set group_name = null")
    expect_refused_by("revision_is_final", "update revision set created_at = now()")
    expect_refused_by("accepted_line_is_final", "update acceptance_line set unit_price = 1")
    expect_refused_by("accepted_line_is_kept", "delete from acceptance_line")
    expect_refused_by("decision_is_final", "update acceptance set status = 'withdrawn'")

    expect_refused_by(
      "only_managers_approve",
      "update acceptance set status = 'ordered', decided_by = {deal.salesperson_id} where id = 2",
    )
    expect_refused_by(
      "thin_margin_waits",
      """
        insert into acceptance
          (quote_id, revision, total, status, floor_percent, combined_price, combined_cost)
        values (1, 1, 1000, 'ordered', 20, 1000, 801)
        """,
    )
  })
}

// Acceptance 1 is an order for the small digger, and 2 is waiting. Revision 2 has no acceptances.
fn start_deal_with_history() {
  lines = diggers() + [item("thin", 1000, unit_cost: 5000), item("gift", 0, 5)]
  deal = start_deal(lines)
  expect deal.accept(1, [("small", 1)]).text_at("status") == "ordered"
  expect deal.revise(1, lines).status() == 201 and deal.revise(2, lines).status() == 201
  expect deal.accept(3, [("thin", 1)]).text_at("status") == "waiting"
}

test "the database keeps a quote's history, whoever tries to remove it or add to it" {
  with_server(() => {
    start_deal_with_history()
    expect_refused_by("revision_is_kept", "delete from revision where number = 2")
    expect_refused_by("line_is_kept", "delete from quote_line where key = 'large'")
    expect_refused_by("line_keeps_its_key", "update quote_line set key = 'x' where key = 'large'")
    expect_refused_by("acceptance_line_acceptance_id_fkey", "delete from acceptance")
    expect_refused_by("line_is_of_its_quote", "update acceptance_line set quote_id = 2")

    changes: List<Sql> = [
      "update acceptance set revision = 2 where id = 2",
      "update acceptance set accepted_at = now() where id = 2",
      "update acceptance set total = 1 where id = 2",
      "update acceptance set floor_percent = 0 where id = 2",
      "update acceptance set combined_price = 9000 where id = 2",
      "update acceptance set combined_cost = 0 where id = 2",
    ]

    for change in changes { expect_refused_by("acceptance_keeps_its_terms", change) }

    additions: List<Sql> = [
      "insert into acceptance_line values (1, 'gift', 'A line', 1, 0, 0)",
      "insert into acceptance_line values (2, 'gift', 'A line', 1, 0, 0)",
    ]

    for addition in additions {
      expect_refused_by("line_comes_with_its_acceptance", addition)
    }
  })
}

test "the database holds the ledger and the totals to the orders" {
  with_server(() => {
    start_deal_with_history()
    expect_refused_by("totals_match_the_orders_that_stand", "update quote set ordered_price = 1001")
    expect_refused_by("totals_match_the_orders_that_stand", "update quote set ordered_cost = 1")
    expect_refused_by(
      "ledger_matches_the_orders_that_stand",
      "update quote_line set ordered = 1 where key = 'thin'",
    )

    // The admin is a manager, but this approval leaves the line out of the ledger.
    expect_refused_by(
      "ledger_matches_the_orders_that_stand",
      """
        with counted as (update quote set ordered_price = 2000, ordered_cost = 5000)
        update acceptance set status = 'ordered', decided_by = {admin_id} where id = 2
        """,
    )
    expect_refused_by(
      "ledger_has_the_offer",
      """
        insert into revision (quote_id, number, author_id, offer)
        values (1, 4, 1, replace((select offer from revision where number = 1)::text, 'digger', 'x')::jsonb)
        """,
    )
  })
}

// Saves an order for one unit on the first quote, with all of its records. It's priced at 500, and
// `recorded` is its total, and the combined price and cost.
fn forge_order(key: Str, cost: Int, recorded: (Int, Int, Int), ledger_units: Int = 1) {
  with db.Pool = db.new_pool(), Db = test_db.of_scene() {
    _ = db.execute(db.unchecked("""
      with added as (
          insert into acceptance
            (quote_id, revision, floor_percent, status, total, combined_price, combined_cost)
          values (1, 1, 20, 'ordered', {recorded.0}, {recorded.1}, {recorded.2}) returning id),
        listed as (update quote_line set ordered = ordered + {ledger_units} where key = {key}),
        counted as (
          update quote set ordered_price = ordered_price + 500, ordered_cost = ordered_cost + {cost})
      insert into acceptance_line (acceptance_id, key, description, quantity, unit_price, unit_cost)
      select id, {key}, 'A line', 1, 500, {cost} from added
      """))
  }
}

test "an order that skips the server can't take a second alternative, or hide a thin margin" {
  with_server(() => {
    start_deal_with_history()
    expect_refused("one_alternative_ordered", () => forge_order("large", 0, (500, 1500, 0)))
    expect_refused(
      "ledger_matches_the_orders_that_stand",
      () => forge_order("large", 0, (500, 1500, 0), 0),
    )
    expect_refused(
      "ledger_matches_the_orders_that_stand",
      () => forge_order("unlisted", 0, (500, 1500, 0)),
    )
    expect_refused("acceptance_adds_up", () => forge_order("gift", 0, (499, 1500, 0)))
    expect_refused("thin_margin_waits", () => forge_order("gift", 1201, (500, 1500, 1201)))
    expect_refused("margin_is_the_combined_one", () => forge_order("gift", 1201, (500, 1500, 0)))
    expect_refused("margin_is_the_combined_one", () => forge_order("gift", 1201, (500, 9000, 1201)))

    // Each of those was refused for its own fault, since this one is saved.
    forge_order("gift", 1200, (500, 1500, 1200))
  })
}

// ## Cancellations

// Orders 1 and 2 each have a service, and 1 has the large digger too. Acceptance 3, of a third, was
// withdrawn. Cancellation 1 has taken the service of order 2.
pub fn start_deal_with_a_cancellation() -> Deal {
  deal =
    start_deal([item("large", 5000, 2, unit_cost: 4500), item("service", 1000, 3, unit_cost: 100)])

  _ = deal.accept(1, [("large", 1), ("service", 1)])
  _ = deal.accept(1, [("service", 1)])
  set_floor("100")
  _ = decide(deal.customer, deal.accept(1, [("service", 1)]), "withdraw")
  set_floor("20")
  expect decide(deal.salesperson, deal.cancel([("service", 1)]), "approve").status() == 200
  deal
}

// A request to cancel one service, which is sound unless a field is given.
pub data Forged {
  order_id: Int = 1,
  unit_price: Int = 1000,
  recorded: (Int, Int, Int) = (1000, 5000, 4500),  // Its credit, and the price and cost that stay.
  needs_manager: Bool = true,
  status: Text = "waiting",
  asker_id: Int? = none,
}

fn Forged.insert(self) -> Sql {
  """
    with added as (
      insert into cancellation
        (quote_id, asked_by, floor_percent, status, needs_manager, credit, combined_price, combined_cost)
      values (1, {@asker_id}, 20, {@status}, {@needs_manager}, {@recorded.0}, {@recorded.1}, {@recorded.2})
      returning id)
    insert into cancellation_line (cancellation_id, order_id, key, quantity, unit_price, unit_cost)
    select id, {@order_id}, 'service', 1, {@unit_price}, 100 from added
    """
}

pub fn Forged.save(self) { send_sql(@insert()) }

// Saves it and approves it in one transaction, as a seller's request does.
fn Forged.save_approved_by(self, decider_id: Int) {
  with db.Pool = db.new_pool(), Db = test_db.of_scene() {
    db.transaction(tx => {
      tx.execute(db.unchecked(@insert()))
      tx.execute(db.unchecked(approval_by(decider_id)))
    })
  }
}

fn approval_by(decider_id: Int) -> Sql {
  """
    with listed as (update quote_line set ordered = 0 where key = 'service'),
      counted as (update quote set ordered_price = 5000, ordered_cost = 4500)
    update cancellation set status = 'approved', decided_by = {decider_id} where status = 'waiting'
    """
}

fn forge_approval(decider_id: Int) { send_sql(approval_by(decider_id)) }

test "a cancellation that skips the server can't take a false credit, or hide a thin margin" {
  with_server(() => {
    deal = start_deal_with_a_cancellation()
    expect_refused(
      "credit_is_the_price_paid",
      () => Forged { unit_price: 1001, recorded: (1001, 4999, 4500) }.save(),
    )
    expect_refused("credit_is_the_price_paid", () => Forged { order_id: 3 }.save())
    expect_refused(
      "cancellation_adds_up_at_commit",
      () => Forged { recorded: (1001, 5000, 4500) }.save(),
    )
    expect_refused(
      "cancellation_adds_up_at_commit",
      () => Forged { recorded: (1000, 9000, 4500) }.save(),
    )
    expect_refused(
      "cancellation_adds_up_at_commit",
      () => Forged { recorded: (1000, 5000, 0) }.save(),
    )
    expect_refused(
      "thin_cancellation_needs_a_manager",
      () => Forged { needs_manager: false }.save(),
    )
    expect_refused("cancellation_waits_alone", () => Forged { status: "rejected" }.save())

    Forged {}.save()
    expect_refused("one_cancellation_waits", () => Forged {}.save())
    expect_refused("the_right_seller_approves", () => forge_approval(deal.salesperson_id))
    expect_refused_by(
      "totals_match_the_orders_that_stand",
      """
        with listed as (update quote_line set ordered = 0 where key = 'service')
        update cancellation set status = 'approved', decided_by = {admin_id} where status = 'waiting'
        """,
    )

    forge_approval(admin_id)
  })
}

test "a seller's cancellation that skips the server is held to the same rules, and to who asked" {
  with_server(() => {
    deal = start_deal_with_a_cancellation()
    for recorded in [(1001, 5000, 4500), (1000, 4000, 4500), (1000, 5000, 4400)] {
      expect_refused(
        "cancellation_adds_up_at_commit",
        () => Forged { asker_id: admin_id, recorded }.save_approved_by(admin_id),
      )
    }

    expect_refused(
      "no_unit_is_credited_twice",
      () => Forged { asker_id: admin_id, order_id: 2 }.save_approved_by(admin_id),
    )
    expect_refused(
      "the_right_seller_approves",
      () => Forged { asker_id: deal.salesperson_id }.save_approved_by(deal.salesperson_id),
    )

    // A manager can't put it in the name of the salesperson or the customer, or leave it waiting.
    for asker_id in [deal.salesperson_id, deal.customer_id] {
      expect_refused(
        "only_the_customers_request_waits",
        () => Forged { asker_id }.save_approved_by(admin_id),
      )
    }

    expect_refused("only_the_customers_request_waits", () => Forged { asker_id: admin_id }.save())
    Forged { asker_id: admin_id }.save_approved_by(admin_id)
  })
}

test "the database doesn't let a unit be credited twice, even if the counts add up" {
  with_server(() => {
    _ = start_deal_with_a_cancellation()
    Forged { order_id: 2 }.save()
    expect_refused("no_unit_is_credited_twice", () => forge_approval(admin_id))
  })
}

test "the database keeps a cancellation as it was asked, and lets one thing wait at a time" {
  with_server(() => {
    deal = start_deal_with_a_cancellation()
    waiting = deal.accept(1, [("large", 1)])
    expect_refused("cancellation_waits_alone", () => Forged {}.save())
    _ = decide(deal.customer, waiting, "withdraw")
    expect deal.cancel([("service", 1)]).status() == 201
    expect_refused(
      "cancellation_holds_the_quote",
      () => forge_order("service", 0, (500, 6500, 4600)),
    )

    expect_refused_by("line_is_of_its_quote", "update cancellation_line set quote_id = 2")
    expect_refused_by("cancelled_line_is_final", "update cancellation_line set order_id = 1")
    expect_refused_by("cancelled_line_is_kept", "delete from cancellation_line where order_id = 1")
    expect_refused_by(
      "line_comes_with_its_cancellation",
      """
        insert into cancellation_line (cancellation_id, order_id, key, quantity, unit_price, unit_cost)
        select max(id), 1, 'large', 1, 5000, 4500 from cancellation
        """,
    )

    changes: List<Sql> = [
      "update cancellation set decided_by = {admin_id} where status = 'approved'",
      "update cancellation set credit = 1 where status = 'waiting'",
      "update cancellation set needs_manager = false where status = 'waiting'",
      "update cancellation set floor_percent = 0 where status = 'waiting'",
      "update cancellation set combined_cost = 0 where status = 'waiting'",
    ]

    for change in changes { expect_refused_by("cancellation_keeps_its_terms", change) }
    expect_refused_by(
      "cancellation_keeps_its_asker",
      "update cancellation set asked_by = {deal.salesperson_id} where status = 'waiting'",
    )
  })
}
