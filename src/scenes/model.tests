// The rules are proved, but the routes and the tables around them aren't. So this takes each step
// both on the server and on a Quote that's never saved.
import json
import keys
import random { Rng }
import server/scenarios { Reply, wait }
import ../access { Role }
import ../cancellation { Lot }
import ../line { Cents, Line, Quantity }
import ../main { with_server }
import ../offer { Offer }
import ../order { Floor, OrderLine, Totals, Wanted }
import ../outlook
import ../quote { Quote }
import ../refusal { Refusal }
import ../samples { item }
import ../standing
import ./clients { admin, admin_id, expect_told, server_keys }
import ./deals { Deal, decide, expiry_in, path_of, pipeline_of, set_floor, start_deal }

with scenarios, Keys, keys.KeyChecks = server_keys()

data Accepted { id: Int, lines: List<OrderLine>, status: Text, offer: Offer }

// Cancellations are worked out again here from NOTES.md's rules, a unit at a time.
data Unit { order_id: Int, price: Cents, terms: Line }
data Asked { reply: Reply, taken: List<Unit>, staying: List<Unit>, needs_manager: Bool }

data Model {
  quote: Quote,
  floor: Floor = 20,
  acceptances: List<Accepted> = [],
  units: List<Unit> = [],  // Those that stand ordered, oldest first.
  cancelled: List<Unit> = [],
  asked: Asked? = none,
}

fn Accepted.path(self) -> Text { "/acceptances/{@id}" }

fn Accepted.units(self) -> List<Unit> {
  @lines.flat_map(line => List.filled(line.quantity, Unit {
    order_id: @id,
    price: line.unit_price,
    terms: @offer.lines[line.key],
  }))
}

fn count_of(units: [Unit], key: Str) -> Int { units.count(unit => unit.terms.key == key) }

fn totals_of(units: [Unit]) -> Totals {
  Totals {
    price: units.sum(unit => Int(unit.price)),
    cost: units.sum(unit => Int(unit.terms.unit_cost)),
  }
}

fn random_lines(edit rng: Rng) -> List<Line> {
  var lines = [
    item("small", 100, 4, [(3, 90)], group: "digger"),
    item("large", 200, 4, [(2, 170)], group: "digger"),
    item("used", 80, 3, group: if rng.below(4) == 0 { "digger" } else { none }),
    item("teeth", 50, 9, [(3, 45), (6, 40)], optional: true),
    item("bucket", 70, 5, requires: if rng.below(2) == 0 { "large" } else { "teeth" }),
  ].map(line => Line {
    ..line,
    quantity: Quantity(line.quantity + rng.below(3)),
    unit_price: Cents(line.unit_price + rng.below(20)),
    unit_cost: Cents(line.unit_price * (50 + rng.below(50)) / 100),
  })

  if rng.below(2) == 0 {
    lines.remove(if rng.below(2) == 0 { 0 } else { 2 })
  }

  lines
}

fn Model.accept(edit self, deal: Deal, edit rng: Rng) {
  keys = ["small", "large", "used", "teeth", "bucket"]
  var wanted = Wanted()
  for _ in 0..=rng.below(2) { wanted[keys[rng.below(5)]] = Quantity(1 + rng.below(2)) }
  revision = @quote.revision - if rng.below(10) == 0 { 1 } else { 0 }

  reply = deal.accept(revision, wanted.map((key, quantity) => (key, Int(quantity))))
  accepted = @quote.accept(revision, wanted, @floor, Clock.now()) catch e {
    return expect_told(reply, e)
  }

  status = if accepted.waits { "waiting" } else { "ordered" }
  expect reply.text_at("status") == status
  made = Accepted { id: reply.int_at("id"), lines: accepted.lines, status, offer: @quote.offer }
  if not accepted.waits { @units += made.units() }
  @acceptances.push(made)
}

fn Model.revise(edit self, deal: Deal, edit rng: Rng) {
  lines = random_lines(edit rng)
  var sent: Moment?? = none, expires_at = @quote.offer.expires_at
  if rng.below(3) > 0 {
    expires_at = if rng.below(2) == 0 { some(Clock.now() + 5m) } else { none }
    sent = some(expires_at)
  }

  reply = deal.revise(@quote.revision, lines, sent)
  @quote.revise(@quote.revision, Offer(lines, expires_at)) catch e { return expect_told(reply, e) }
  expect reply.status() == 201
}

fn Model.decide(edit self, deal: Deal, edit rng: Rng) {
  edit last = @acceptances.last() else return
  (ending, status) =
    [("approve", "ordered"), ("reject", "rejected"), ("withdraw", "withdrawn")][rng.below(3)]
  decider = if ending == "withdraw" { copy deal.customer } else { admin() }
  reply = decider.post("{last.path()}/{ending}", "")
  (if ending == "approve" {
    @quote.approve_acceptance()
  } else {
    @quote.drop_acceptance()
  }) catch e {
    return expect_told(reply, e)
  }

  expect reply.text_at("status") == status
  last.status = status
  if ending == "approve" { @units += last.units() }
}

// Returns the units that are taken, in the order of a reply's lines, and those that stay.
fn Model.split(self, wanted: Wanted) -> (List<Unit>, List<Unit>) fails Refusal {
  if @quote.waiting_acceptance is not none { fail Refusal { reason: :acceptance_waiting } }
  if @asked is not none { fail Refusal { reason: :cancellation_waiting } }

  var taken = List<Unit>(), staying = @units
  for key, quantity in wanted {
    for _ in 0..quantity {
      newest = staying.find_last_where(unit => unit.terms.key == key)
        else fail Refusal { reason: :over_ordered, line: key }
      taken.push(staying.remove(newest))
    }
  }

  for key, _ in wanted {
    if count_of(staying, key) == 0
        and staying.any(unit => unit.terms.requires is some(main) and main == key) {
      fail Refusal { reason: :has_accessories, line: key }
    }
  }

  (taken.sorted_by(unit => unit.terms.key[..]), staying)
}

fn Model.cancel(edit self, deal: Deal, role: Role, edit rng: Rng) {
  var wanted = Wanted()
  for _ in 0..=rng.below(2) {
    key = Text(rng.choice(@units)?.terms.key else "teeth")
    standing_units = count_of(@units, key)
    is_too_many = standing_units == 0 or rng.below(10) == 0
    wanted[key] = Quantity(1 + if is_too_many { standing_units } else { rng.below(standing_units) })
  }

  (asker_id, asker) = match role {
    :manager => (admin_id, admin())
    :salesperson => (deal.salesperson_id, copy deal.salesperson)
    :customer => (deal.customer_id, copy deal.customer)
  }

  reply = deal.cancel_as(asker, wanted.map((key, quantity) => (key, Int(quantity))))
  (taken, staying) = @split(wanted) catch e { return expect_told(reply, e) }
  left = totals_of(staying)
  needs_manager = (left.price - left.cost) * 10_000 < left.price * @floor.units
    or taken.any(
      unit => staying.has(unit)
        and unit.terms.price_at(count_of(staying, unit.terms.key)) > unit.price
    )

  if needs_manager and role is :salesperson {
    return expect_told(reply, Refusal { reason: :needs_manager })
  }

  expect reply.int_at("credit") == totals_of(taken).price and reply.int_at("asked_by") == asker_id
  expect reply.text_at("status") == if role is :customer { "waiting" } else { "approved" }

  var at = 0
  for same in taken.chunks_by(unit => (unit.order_id, Text(unit.terms.key))) {
    expect reply.json_at("lines.{at}")
      == json.object()
        .put("order_id", same[0].order_id)
        .put("key", same[0].terms.key)
        .put("quantity", same.size)
        .put("unit_price", same[0].price)
        .finish()
    at += 1
  }

  shown = deal.salesperson.get(path_of(reply))
  expect shown.json_at("needs_manager") == "{needs_manager}" and shown.int_at("lines.size") == at
  expect shown.int_at("margin.combined_price") == left.price
  expect shown.int_at("margin.combined_cost") == left.cost

  lots = @units.reversed().map(unit => Lot {
    order_id: unit.order_id,
    quantity: 1,
    unit_price: unit.price,
    unit_cost: unit.terms.unit_cost,
    terms: Frozen.of(unit.terms),
  })

  _ = @quote.ask_to_cancel(wanted, lots, @floor)
  asked = Asked { reply, taken, staying, needs_manager }
  if role is :customer { @asked = asked } else { @take_units(asked) }
}

fn Model.take_units(edit self, asked: Asked) {
  @quote.approve_cancellation(by_manager: true)
  @units = asked.staying
  @cancelled += asked.taken
}

fn Model.decide_cancellation(edit self, deal: Deal, edit rng: Rng) {
  asked = copy @asked else return
  if rng.below(4) == 0 {
    (decider, ending) =
      [(copy deal.customer, "withdraw"), (copy deal.salesperson, "reject")][rng.below(2)]
    expect decide(decider, asked.reply, ending).status() == 200
    @quote.drop_cancellation()
  } else {
    status = decide(deal.salesperson, asked.reply, "approve").status()
    expect status == if asked.needs_manager { 403 } else { 200 }
    if asked.needs_manager {
      expect decide(admin(), asked.reply, "approve").status() == 200
    }

    @take_units(asked)
  }

  @asked = none
}

fn Model.expect_sound_units(self) {
  expect @quote.ordered == totals_of(@units)
  for key, entry in @quote.ledger.entries { expect entry.ordered == count_of(@units, key) }
  for unit in @units {
    if unit.terms.requires is some(main) { expect count_of(@units, main) > 0 }
    if @quote.ledger.group(unit.terms.key) is some(group) {
      expect @units.all(
        other => other.terms.key == unit.terms.key
          or @quote.ledger.group(other.terms.key) != some(group)
      )
    }
  }
}

fn Model.expect_same_quote(self, deal: Deal) {
  shown = deal.salesperson.get(deal.path)
  expect shown.int_at("revision") == @quote.revision
    and shown.int_at("ordered_total") == @quote.ordered.price
  expect shown.json_at("has_waiting_acceptance") == "{@quote.waiting_acceptance is not none}"
  expect shown.json_at("has_waiting_cancellation") == "{@asked is not none}"
  expect shown.int_at("lines.size") == @quote.offer.lines.size
  expect expiry_in(shown) == @quote.offer.expires_at

  standings = standing.of_lines(@quote)
  for at, line in @quote.offer.lines.values() {
    expect shown.text_at("lines.{at}.key") == line.key
      and shown.int_at("lines.{at}.unit_price") == line.unit_price
    expect shown.int_at("lines.{at}.ordered") == @quote.ledger.ordered(line.key)
    expect shown.text_at("lines.{at}.standing") == standings[line.key].name
  }

  live = if @quote.offer.has_expired(Clock.now()) { none } else { outlook.of(@quote) }
  expect pipeline_of(deal.salesperson)
    == if live is some(range) { (1, range.lowest, range.highest) } else { (0, 0, 0) }
}

fn Accepted.expect_kept(self, all_cancelled: [Unit]) {
  shown = admin().get(@path())
  cancelled = all_cancelled.filter(unit => unit.order_id == @id)
  expect shown.int_at("credited") == totals_of(cancelled).price
  expect shown.text_at("status") == @status and shown.int_at("lines.size") == @lines.size
  expect shown.int_at("total") == @lines.sum(line => line.quantity * line.unit_price)
  for at, line in @lines.sorted_by(line => line.key[..]) {
    expect shown.text_at("lines.{at}.key") == line.key
      and shown.int_at("lines.{at}.quantity") == line.quantity
    expect shown.int_at("lines.{at}.unit_price") == line.unit_price
    expect shown.int_at("lines.{at}.unit_cost") == line.unit_cost
    expect shown.int_at("lines.{at}.cancelled") == count_of(cancelled, line.key)
  }
}

test "the server agrees with a quote in memory, through any mix of steps" {
  set_time_limit(5m)
  seed = u64(each(0..10))
  with_server(() => {
    var rng = random.new(seed)
    lines = random_lines(edit rng)
    deal = start_deal(lines)
    var model = Model { quote: Quote(Offer(lines)) }
    for _ in 0..115 {
      // A cancellation holds up every other step, so it's soon decided.
      if rng.below(3) > 0 { model.decide_cancellation(deal, edit rng) }
      match rng.below(27) {
        0..=9 => model.accept(deal, edit rng)
        10..=14 => model.decide(deal, edit rng)
        15..=17 => model.revise(deal, edit rng)
        18 => wait(10m)
        19..=22 => model.cancel(deal, :customer, edit rng)
        23 | 24 => model.cancel(deal, :salesperson, edit rng)
        25 => model.cancel(deal, :manager, edit rng)
        else => {
          percent = rng.below(40)
          set_floor("{percent}")
          model.floor = Floor(percent)
        }
      }

      model.expect_same_quote(deal)
      model.expect_sound_units()
    }

    for accepted in model.acceptances { accepted.expect_kept(model.cancelled) }
  })
}
