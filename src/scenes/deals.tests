// The steps that scenes take on a quote, each as a request to the server.
import json
import time
import server/scenarios { Reply, TestClient }
import ../line { Line }
import ../samples { item }
import ./clients { add_account, admin }

// ## Starting a deal

// A quote's path, and the two people who share it.
pub data Deal {
  path: Text,
  salesperson_id: Int,
  salesperson: TestClient,
  customer_id: Int,
  customer: TestClient,
}

pub fn post_quote(
  seller: TestClient,
  customer_id: Int,
  lines: [Line],
  expires_at: Moment? = none,
) -> Reply {
  var body = json.object().put("title", "Site works").put("customer_id", customer_id)
  if expires_at is some(end) { body = body.put("expires_at", end) }
  seller.post("/quotes", body.put("lines", copy lines).finish())
}

// Has the salesperson write a quote. Each person is as `add_account` returns them.
pub fn deal_between(
  seller: (Int, TestClient),
  buyer: (Int, TestClient),
  lines: [Line],
  expires_at: Moment? = none,
) -> Deal {
  ((salesperson_id, salesperson), (customer_id, customer)) = (seller, buyer)
  id = post_quote(salesperson, customer_id, lines, expires_at).int_at("id")
  Deal { path: "/quotes/{id}", salesperson_id, salesperson, customer_id, customer }
}

pub fn start_deal(lines: [Line], expires_at: Moment? = none) -> Deal {
  deal_between(add_account("sam", :salesperson), add_account("ann", :customer), lines, expires_at)
}

pub fn diggers() -> List<Line> {
  [item("small", 1000, group: "digger"), item("large", 2000, group: "digger")]
}

pub fn start_thin_deal() -> Deal {
  start_deal([
    item("thin", 1000, unit_cost: 900, group: "digger"),
    item("rich", 1000, group: "digger"),
  ])
}

pub fn site_lines() -> List<Line> {
  [
    item("small", 3000, unit_cost: 2000, group: "digger"),
    item("large", 5000, unit_cost: 4500, group: "digger"),
    item("bucket", 100, 10, [(10, 80)], unit_cost: 60, optional: true, requires: "small"),
    item("service", 1000, unit_cost: 100, optional: true),
  ]
}

// Starts a deal for `site_lines`, and orders these.
pub fn start_site_deal(wanted: [(Text, Int)]) -> Deal {
  deal = start_deal(site_lines())
  expect deal.accept(1, wanted).text_at("status") == "ordered"
  deal
}

// ## Changing it

// An `expires_at` that's none is left out, and `some(none)` is sent as null.
pub fn Deal.revise(self, replaces: Int, lines: [Line], expires_at: Moment?? = none) -> Reply {
  var body = json.object().put("replaces", replaces).put("lines", copy lines)
  if expires_at is some(given) { body = body.raw("expires_at", json.encode(given)) }
  @salesperson.post("{@path}/revisions", body.finish())
}

pub fn Deal.accept(self, revision: Int, wanted: [(Text, Int)]) -> Reply {
  body = json.object().put("revision", revision).put("lines", Map.of(wanted, pair => pair))
  @customer.post("{@path}/acceptances", body.finish())
}

pub fn Deal.cancel(self, wanted: [(Text, Int)]) -> Reply { @cancel_as(@customer, wanted) }

pub fn Deal.cancel_as(self, asker: TestClient, wanted: [(Text, Int)]) -> Reply {
  body = json.object().put("lines", Map.of(wanted, pair => pair))
  asker.post("{@path}/cancellations", body.finish())
}

// The path of the acceptance or the cancellation that a reply shows.
pub fn path_of(request: Reply) -> Text {
  rows = if request.body.contains(`"accepted_at":`) { "acceptances" } else { "cancellations" }
  "/{rows}/{request.int_at("id")}"
}

// Sends "approve", "reject" or "withdraw" for an acceptance or a cancellation.
pub fn decide(decider: TestClient, request: Reply, ending: Str) -> Reply {
  decider.post("{path_of(request)}/{ending}", "")
}

pub fn set_floor(percent: Str) {
  expect admin().put("/margin-floor", `{"percent":` + percent + "}").status() == 200
}

// ## Looking at it

pub fn Deal.ordered_total(self) -> Int { @customer.get(@path).int_at("ordered_total") }

pub fn expiry_in(reply: Reply) -> Moment? {
  if reply.contains("expires_at") { time.parse(reply.text_at("expires_at")) } else { none }
}

// Returns the number of live quotes, and their lowest and highest value.
pub fn pipeline_of(seller: TestClient) -> (Int, Int, Int) {
  report = seller.get("/pipeline")
  (report.int_at("quotes"), report.int_at("lowest"), report.int_at("highest"))
}
