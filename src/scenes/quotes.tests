// Writing a quote, revising it and ending it.
import json
import keys
import tasks
import time
import server/scenarios { wait }
import ../access { Role }
import ../main { with_server }
import ../samples { item }
import ./clients { add_account, admin, admin_id, refusal_in, server_keys }
import ./deals { Deal, decide, diggers, expiry_in, pipeline_of, post_quote, start_deal }

with scenarios, Keys, keys.KeyChecks = server_keys()

// ## Writing

test "a quote is shown to its customer without its costs, and to no other" {
  with_server(() => {
    deal = start_deal([item("teeth", 100, 50, [(10, 90)], unit_cost: 61)])
    shown = deal.customer.get(deal.path)
    expect shown.int_at("revision") == 1 and shown.int_at("lines.0.breaks.0.unit_price") == 90
    expect not shown.contains("cost")
    for seller in [deal.salesperson, admin()] {
      expect seller.get(deal.path).int_at("lines.0.unit_cost") == 61
      expect seller.get("/quotes").text_at("items.0.title") == "Site works"
    }

    for role in [Role.customer, :salesperson] {
      (_, stranger) = add_account("bo", role)
      expect stranger.get(deal.path).status() == 404
      expect stranger.get("/quotes").int_at("items.size") == 0
    }
  })
}

test "a quote needs a seller, a customer and lines that make sense" {
  with_server(() => {
    (id, ann) = add_account("ann", :customer)
    expect post_quote(ann, id, [item("a", 1)]).status() == 403
    expect post_quote(admin(), admin_id, [item("a", 1)]).text_at("field") == "customer_id"
    expect post_quote(admin(), id, []).status() == 400

    refused = post_quote(admin(), id, [item("a", 1, requires: "b")])
    expect refusal_in(refused) == (400, "unknown_main_item")
      and refused.text_at("field") == "lines.a"
  })
}

// Writes a line as JSON, since a Line can't be past the limits.
fn raw_line(key: Str = "a", quantity: Int = 1, unit_price: Int = 100, breaks: Int = 0) -> Text {
  listed =
    List.filled_by(breaks, i => json.object().put("from", 2 + i).put("unit_price", 100).finish())
  json.object()
    .put("key", key)
    .put("description", "A line")
    .put("quantity", quantity)
    .put("unit_price", unit_price)
    .put("unit_cost", 0)
    .raw("breaks", "[{listed.join(",")}]")
    .finish()
}

fn raw_lines(count: Int) -> Text { List.filled_by(count, i => raw_line("k{i}")).join(",") }

test "a quote that's past a limit is refused, with the field that's at fault" {
  with_server(() => {
    (_, sam) = add_account("sam", :salesperson)
    (customer_id, _) = add_account("ann", :customer)
    heading = json.object().put("title", "Site works").put("customer_id", customer_id)
    for (at_limit, past_it, field) in [
      (raw_lines(500), raw_lines(501), "lines"),
      (raw_line(breaks: 20), raw_line(breaks: 21), "lines[0].breaks"),
      (raw_line(quantity: 100_000), raw_line(quantity: 100_001), "lines[0].quantity"),
      (
        raw_line(unit_price: 10_000_000_000),
        raw_line(unit_price: 10_000_000_001),
        "lines[0].unit_price",
      ),
      (raw_line("k".repeat(64)), raw_line("k".repeat(65)), "lines[0].key"),
      (raw_line("a-b"), raw_line("a b"), "lines[0].key"),
    ] {
      expect sam.post("/quotes", (copy heading).raw("lines", "[{at_limit}]").finish()).status()
        == 201
      refused = sam.post("/quotes", (copy heading).raw("lines", "[{past_it}]").finish())
      expect refused.status() == 400 and refused.text_at("field") == field
    }
  })
}

// ## Revising

test "a revision replaces the lines, and the earlier one can still be read" {
  with_server(() => {
    deal = start_deal([item("small", 100, unit_cost: 61, group: "digger")])
    expect deal.revise(1, [item("large", 200, group: "digger")]).int_at("revision") == 2
    expect deal.customer.get(deal.path).text_at("lines.0.key") == "large"

    first = deal.customer.get("{deal.path}/revisions/1")
    expect first.text_at("lines.0.key") == "small" and not first.contains("cost")
    expect deal.customer.get("{deal.path}/revisions/3").status() == 404

    // The dropped line's group is remembered.
    expect refusal_in(deal.revise(2, [item("small", 100)])) == (409, "left_group")
    expect Deal { ..deal, salesperson: deal.customer }.revise(2, [item("a", 1)]).status() == 403
  })
}

test "a manager's revision is in their own name, and the quote stays the salesperson's" {
  with_server(() => {
    deal = start_deal([item("a", 100)])
    (manager_id, manager) = add_account("max", :manager)
    expect Deal { ..deal, salesperson: manager }.revise(1, [item("a", 90)]).status() == 201
    expect deal.customer.get("{deal.path}/revisions/1").int_at("author_id") == deal.salesperson_id
    expect deal.customer.get("{deal.path}/revisions/2").int_at("author_id") == manager_id
    expect deal.salesperson.get(deal.path).int_at("salesperson_id") == deal.salesperson_id
  })
}

test "when two sellers revise at once, one is told that theirs is stale" {
  with_server(() => {
    deal = start_deal([item("a", 100)])
    desks = [Deal { ..deal, salesperson: admin() }, deal]
    statuses = tasks.map_index(2, i => desks[i].revise(1, [item("a", 90)]).status())
    expect statuses.sorted() == [201, 409]
  })
}

// ## Ending

test "either side can close a quote, and its orders stand" {
  with_server(() => {
    deal = start_deal([item("teeth", 100, 50)])
    _ = deal.accept(1, [("teeth", 1)])
    closer = [copy deal.customer, copy deal.salesperson][each(0, 1)]
    expect closer.post("{deal.path}/close", "").json_at("is_closed") == "true"
    expect refusal_in(deal.accept(1, [("teeth", 1)])) == (409, "closed")
    expect refusal_in(deal.revise(1, diggers())) == (409, "closed")
    expect deal.customer.get("/orders").int_at("items.size") == 1
  })
}

test "what was accepted before a quote expired can be approved after it" {
  with_server(() => {
    deal = start_deal(diggers())
    _ = deal.revise(1, [item("thin", 1000, 2, unit_cost: 900)], Clock.now() + 10m)
    accepted = deal.accept(2, [("thin", 1)])
    wait(10m)
    expect refusal_in(deal.salesperson.post("{deal.path}/close", "")) == (409, "acceptance_waiting")
    expect decide(admin(), accepted, "approve").status() == 200
    expect refusal_in(deal.accept(2, [("thin", 1)])) == (409, "expired")
  })
}

fn start_of(year: Int) -> Moment {
  time.parse("{year}-01-01T00:00:00Z") else panic("it's a year")
}

test "a revision keeps the expiry unless it sends another, or null" {
  with_server(() => {
    deal = start_deal([item("a", 100)], expires_at: start_of(2099))
    expect expiry_in(deal.revise(1, [item("a", 100)])) == start_of(2099)
    expect expiry_in(deal.customer.get(deal.path)) == start_of(2099)
    expect time.parse(admin().get("/pipeline").text_at("items.0.expires_at")) == start_of(2099)

    for revised in [
      deal.revise(2, [item("a", 100)], some(none)),
      deal.revise(3, [item("a", 100)]),
    ] {
      expect revised.status() == 201 and expiry_in(revised) is none
    }

    expect expiry_in(deal.customer.get("{deal.path}/revisions/2")) == start_of(2099)
  })
}

test "correcting a line doesn't renew a quote that has expired" {
  with_server(() => {
    deal = start_deal([item("a", 100)], expires_at: start_of(2020))
    revised = deal.revise(1, [item("a", 100)])
    expect revised.status() == 201 and expiry_in(revised) == start_of(2020)
    expect refusal_in(deal.accept(2, [("a", 1)])) == (409, "expired")
    expect pipeline_of(admin()) == (0, 0, 0)

    expect deal.revise(2, [item("a", 100)], start_of(2099)).status() == 201
    expect pipeline_of(admin()) == (1, 100, 100)
    accepted = deal.accept(3, [("a", 1)])
    expect accepted.text_at("status") == "ordered" and accepted.int_at("total") == 100
  })
}
