import ./line { Line }
import ./samples { item }

fn quote_of(lines: [Line]) -> Quote { Quote(Offer(lines)) }

fn Quote.revise_to(edit self, lines: [Line]) { @revise(@revision, Offer(lines)) }

// ## Revising

test "a revision has to replace the current one" {
  var quote = quote_of([item("a", 100)])
  quote.revise(1, Offer([item("a", 90)]))
  expect quote.revision == 2 and quote.offer.lines["a"].unit_price == 90
  expect quote.revise(each(1, 3), Offer([item("a", 80)])) fails Refusal {
    reason: :stale_revision,
    ..,
  }
}

test "a quote's revisions can list 5,000 different lines, and no more" {
  var quote = quote_of([item("r0-0", 1)])
  for round in 0..10 {
    quote.revise_to(List.filled_by(500, i => item("r{round}-{i}", 1)))
  }

  expect quote.revise_to([item("new", 1)]) fails Refusal { reason: :too_many_lines, .. }
  quote.revise_to([item("r3-7", 2)])
}

// ## Accepting

// Returns the unit prices.
fn Quote.buy(edit self, wanted: [(Text, Quantity)]) -> List<Int> {
  @accept(@revision, Map.of(wanted, pair => pair), 20, Moment.epoch()).lines
    .map(line => Int(line.unit_price))
}

fn diggers() -> List<Line> {
  [
    item("small", 1000, 2, group: "digger"),
    item("large", 2000, 2, group: "digger"),
    item("bucket", 100, 2, optional: true, requires: "large"),
  ]
}

test "a quantity price counts the earlier orders, and leaves their price alone" {
  var quote = quote_of([item("teeth", 100, 12, [(10, 90)])])
  expect quote.buy([("teeth", 9)]) == [100] and quote.buy([("teeth", 1)]) == [90]
  expect quote.buy([("teeth", 3)]) fails Refusal { reason: :over_quantity, .. }

  quote.revise_to([item("teeth", 200, 12, [(12, 150)])])
  expect quote.buy([("teeth", 2)]) == [150]
  expect quote.ordered.price == 900 + 90 + 300
  expect quote.revise_to([item("teeth", 1, 11)]) fails Refusal { reason: :below_ordered, .. }
}

test "two alternatives aren't ordered together, or one after the other" {
  var quote = quote_of(diggers())
  expect quote.buy([("small", 1), ("large", 1)]) fails Refusal { reason: :excluded, .. }
  expect quote.buy([("large", 1)]) == [2000]
  expect quote.buy([("small", 1)]) fails Refusal { reason: :excluded, .. }
  expect quote.buy([("large", 1)]) == [2000]
}

test "no revision reopens a choice" {
  var quote = quote_of(diggers())
  _ = quote.buy([("large", 1)])

  // This drops the ordered line, and adds an alternative that's new.
  quote.revise_to([item("small", 900, group: "digger"), item("tiny", 500, group: "digger")])
  expect quote.buy([(each("small", "tiny"), 1)]) fails Refusal { reason: :excluded, .. }
  expect quote.revise_to([item("small", 900, group: each(none, "renamed"))]) fails Refusal {
    reason: :left_group,
    ..,
  }
}

test "an accessory is ordered with its main item or after it" {
  var quote = quote_of(diggers())
  expect quote.buy([("bucket", 1)]) fails Refusal { reason: :needs_main_item, .. }
  expect quote.buy([("small", 1), ("bucket", 1)]) fails Refusal { reason: :needs_main_item, .. }
  expect quote.buy([("bucket", 1), ("large", 1)]) == [100, 2000]
  expect quote.buy([("bucket", 1)]) == [100]
}

test "only the current revision's lines can be accepted" {
  var quote = quote_of(diggers())
  quote.revise_to([item("crane", 5000)])
  expect quote.accept(1, Map.of_pairs([("crane", 1)]), 20, Moment.epoch()) fails Refusal {
    reason: :stale_revision,
    ..,
  }

  expect quote.buy([("small", 1)]) fails Refusal { reason: :unknown_line, .. }
}

// ## Margins

// `buy` has a floor of 20%.
fn thin_and_rich() -> Quote {
  quote_of([
    item("thin", 1000, 9, unit_cost: 900, group: "digger"),
    item("other", 1000, group: "digger"),
    item("rich", 1000, 9, unit_cost: 700),
  ])
}

test "the margin is that of all the quote's orders together" {
  var quote = thin_and_rich()
  _ = quote.buy([("rich", 1)])
  _ = quote.buy([("thin", 1)])
  expect quote.waiting_acceptance is none and quote.ordered == Totals { price: 2000, cost: 1600 }

  _ = quote.buy([("thin", 1)])
  expect quote.waiting_acceptance is not none and quote.ordered.price == 2000
  quote.approve_acceptance()
  expect quote.ledger.ordered("thin") == 2 and quote.ordered.price == 3000
  expect quote.approve_acceptance() fails Refusal { reason: :acceptance_not_waiting, .. }
}

test "after an approval, a sound line still waits unless it lifts the margin to the floor" {
  var quote = thin_and_rich()
  _ = quote.buy([("thin", 2)])
  quote.approve_acceptance()
  (quantity, waits) = each((1, true), (2, false))
  _ = quote.buy([("rich", Quantity(quantity))])
  expect (quote.waiting_acceptance is not none) == waits
}

test "a waiting acceptance holds the quote, and closes no choice if it's dropped" {
  var quote = thin_and_rich()
  _ = quote.buy([("thin", 1)])
  expect quote.buy([("other", 1)]) fails Refusal { reason: :acceptance_waiting, .. }
  expect quote.revise_to([item("a", 1)]) fails Refusal { reason: :acceptance_waiting, .. }

  quote.drop_acceptance()
  _ = quote.buy([("other", 1)])
  expect quote.buy([("thin", 1)]) fails Refusal { reason: :excluded, .. }
}

test "a saved quote isn't restored if its waiting lines could never be approved" {
  var waits = thin_and_rich(), decided = thin_and_rich()
  _ = waits.buy([("thin", 1)])
  _ = decided.buy([("other", 1)])
  parts = Parts {
    revision: 1,
    offer: waits.offer,
    ledger: waits.ledger,
    ordered: Totals {},
    waiting_acceptance: waits.waiting_acceptance,
    waiting_cancellation: none,
    is_closed: false,
  }

  expect Quote.restore(parts) succeeds
  expect Quote.restore(Parts { ..parts, ledger: decided.ledger }) fails Refusal {
    reason: :excluded,
    ..,
  }
}

// ## Ending

test "an offer expires at its own moment, and a revision renews it" {
  var quote = Quote(Offer([item("a", 100)], Moment.epoch()))
  expect quote.buy([("a", 1)]) fails Refusal { reason: :expired, .. }
  quote.revise(1, Offer([item("a", 100)], Moment.epoch() + 1us))
  expect quote.buy([("a", 1)]) == [100]
}

// ## Cancelling

fn Quote.buy_lots(edit self, wanted: [(Text, Quantity)]) -> List<Lot> {
  @accept(@revision, Map.of(wanted, pair => pair), 20, Moment.epoch()).lines.map(line => Lot {
    order_id: 1,
    quantity: line.quantity,
    unit_price: line.unit_price,
    unit_cost: line.unit_cost,
    terms: Frozen.of(@offer.lines[line.key]),
  })
}

// Orders these lines, and asks to cancel all of the first.
fn Quote.buy_and_regret(edit self, wanted: [(Text, Quantity)]) {
  lots = @buy_lots(wanted)
  _ = @ask_to_cancel(Map.of(wanted[..1], pair => pair), lots, 20)
}

test "a cancellation holds the quote, and its units count until it's approved" {
  var quote = quote_of(diggers())
  quote.buy_and_regret([("small", 2)])
  expect quote.ordered.price == 2000 and quote.ledger.is_excluded("large")
  expect quote.buy([("small", 1)]) fails Refusal { reason: :cancellation_waiting, .. }
  expect quote.revise_to(diggers()) fails Refusal { reason: :cancellation_waiting, .. }
  expect quote.close() fails Refusal { reason: :cancellation_waiting, .. }

  quote.approve_cancellation(by_manager: false)
  expect quote.ordered == Totals {} and quote.buy([("large", 1)]) == [2000]
  expect quote.approve_cancellation(by_manager: true) fails Refusal {
    reason: :cancellation_not_waiting,
    ..,
  }
}

test "a cancellation that's dropped takes nothing" {
  var quote = quote_of(diggers())
  quote.buy_and_regret([("small", 1)])
  quote.drop_cancellation()
  expect quote.buy([("large", 1)]) fails Refusal { reason: :excluded, .. }
  expect quote.drop_cancellation() fails Refusal { reason: :cancellation_not_waiting, .. }
}

test "only a manager approves a cancellation that leaves a thin margin" {
  var quote = thin_and_rich()
  quote.buy_and_regret([("rich", 1), ("thin", 1)])
  expect quote.approve_cancellation(by_manager: false) fails Refusal { reason: :needs_manager, .. }
  quote.approve_cancellation(by_manager: true)
  expect quote.ordered == Totals { price: 1000, cost: 900 }
}

test "a seller's cancellation takes its units at once" {
  var quote = quote_of(diggers())
  lots = quote.buy_lots([("small", 2)])
  _ = quote.cancel_at_once(Map.of_pairs([("small", 2)]), lots, 20, by_manager: each(false, true))
  expect quote.ordered == Totals {} and quote.buy([("large", 1)]) == [2000]
}

test "a salesperson's cancellation that leaves a thin margin is refused, and doesn't wait" {
  var quote = thin_and_rich()
  lots = quote.buy_lots([("rich", 1), ("thin", 1)])
  wanted: Wanted = Map.of_pairs([("rich", 1)])
  expect quote.cancel_at_once(wanted, lots, 20, by_manager: false) fails Refusal {
    reason: :needs_manager,
    ..,
  }

  expect quote.waiting_cancellation is none and quote.ordered.price == 2000

  _ = quote.cancel_at_once(wanted, lots, 20, by_manager: true)
  expect quote.ordered == Totals { price: 1000, cost: 900 }
}
