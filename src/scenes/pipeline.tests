// The pipeline report, as its quotes change.
import keys
import server/scenarios { wait }
import ../main { with_server }
import ../samples { item }
import ./clients { admin, server_keys }
import ./deals { decide, diggers, pipeline_of, start_deal, start_thin_deal }
import ./direct_sql { send_sql }

with scenarios, Keys, keys.KeyChecks = server_keys()

test "the pipeline follows a quote's orders, revisions and expiry" {
  with_server(() => {
    deal = start_deal(diggers() + [item("hammer", 300, optional: true, requires: "large")])
    expect pipeline_of(admin()) == (1, 1000, 2300)
    _ = deal.accept(1, [("large", 1)])
    expect pipeline_of(admin()) == (1, 0, 300)
    _ = deal.accept(1, [("hammer", 1)])
    expect pipeline_of(admin()) == (0, 0, 0)

    _ = deal.revise(1, diggers() + [item("care", 50)], Clock.now() + 10m)
    expect pipeline_of(admin()) == (1, 50, 50)
    wait(10m)
    expect pipeline_of(admin()) == (0, 0, 0)
  })
}

test "a waiting acceptance stays in the pipeline until it's ordered" {
  with_server(() => {
    accepted = start_thin_deal().accept(1, [("thin", 1)])
    expect pipeline_of(admin()) == (1, 1000, 1000)
    _ = decide(admin(), accepted, "approve")
    expect pipeline_of(admin()) == (0, 0, 0)
  })
}

test "a salesperson's pipeline has their own live quotes, and a manager's has everyone's" {
  with_server(() => {
    (first, second) = (start_deal(diggers()), start_deal([item("crane", 7)]))
    expect pipeline_of(first.salesperson) == (1, 1000, 2000)
    expect first.customer.get("/pipeline").status() == 403

    page = admin().get("/pipeline?limit=1")
    expect page.int_at("highest") == 2007 and page.int_at("items.0.highest") == 2000
    expect admin().get("/pipeline?after={page.text_at("next")}").int_at("items.0.highest") == 7

    _ = second.customer.post("{second.path}/close", "")
    expect pipeline_of(admin()) == (1, 1000, 2000)
  })
}

test "the pipeline's sums are only exact if each of its quotes is" {
  with_server(() => {
    (plain, tangled) = (start_deal(diggers()), start_deal(diggers()))
    expect admin().get("/pipeline").json_at("is_exact") == "true"

    // This stands in for a long search. test/long_searches.py has a quote that really needs one.
    send_sql("update quote set is_exact = false where id = 2")
    page = admin().get("/pipeline?limit=1")
    expect page.json_at("is_exact") == "false" and page.json_at("items.0.is_exact") == "true"
    expect tangled.salesperson.get("/pipeline").json_at("items.0.is_exact") == "false"
    expect plain.salesperson.get("/pipeline").json_at("is_exact") == "true"

    _ = tangled.customer.post("{tangled.path}/close", "")
    expect admin().get("/pipeline").json_at("is_exact") == "true"
  })
}
