import ./samples { item }

fn lot(order_id: Int, terms: Line, quantity: Quantity, unit_price: Cents) -> Lot {
  Lot { order_id, quantity, unit_price, unit_cost: terms.unit_cost, terms: Frozen.of(terms) }
}

// Plans for a quote on which just these lots stand.
fn cancel(wanted: [(Text, Quantity)], lots: [Lot], floor: Floor = 20) -> Plan {
  var ledger = Ledger()
  for each in lots { ledger.order(each.terms.key, each.quantity) }
  ordered = Totals {
    price: lots.sum(each => each.quantity * each.unit_price),
    cost: lots.sum(each => each.quantity * each.unit_cost),
  }

  plan(Map.of(wanted, pair => pair), lots, ledger, ordered, floor)
}

fn teeth() -> Line { item("teeth", 100, 50, [(10, 80)], unit_cost: 60) }

test "the newest units go first, each at the price paid for it" {
  planned = cancel([("teeth", 3)], [lot(2, teeth(), 1, 80), lot(1, teeth(), 9, 100)])
  expect planned.lines.map(line => (line.order_id, Int(line.quantity), Int(line.unit_price)))
    == [(2, 1, 80), (1, 2, 100)]
  expect planned.staying == Totals { price: 700, cost: 420 } and not planned.needs_manager
}

test "no more can be cancelled than stands ordered" {
  (key, quantity) = each(("teeth", 10), ("crane", 1))
  expect cancel([(key, Quantity(quantity))], [lot(1, teeth(), 9, 100)]) fails Refusal {
    reason: :over_ordered,
    line: key,
  }
}

test "a main item can't all go while a unit that was accepted as its accessory stays" {
  lots = [
    lot(3, item("bucket", 100, 9, requires: "digger"), 2, 100),
    lot(2, item("digger", 900, 9), 2, 900),
    lot(1, item("bucket", 100, 9), 1, 100),
  ]

  expect cancel([("digger", 1)], lots) succeeds
  expect cancel([("digger", 2), ("bucket", 2)], lots) succeeds
  expect cancel([("bucket", 1), ("digger", 2)], lots) fails Refusal {
    reason: :has_accessories,
    line: "digger",
  }

  expect cancel([("digger", 2), ("crane", 1)], lots) fails Refusal { reason: :over_ordered, .. }
}

test "it needs a manager if what stays is below the floor, and not if nothing stays" {
  lots = [lot(1, item("care", 500), 1, 500), lot(1, item("digger", 1000, unit_cost: 800), 1, 1000)]
  expect not cancel([("care", 1)], lots, floor: 20).needs_manager
  expect cancel([("care", 1)], lots, floor: 20.01).needs_manager
  expect not cancel([("care", 1), ("digger", 1)], lots, floor: 100).needs_manager
}

test "it needs a manager if it splits an order, and what stays wouldn't have earned its price" {
  // The first four units help to earn the second order's price.
  lots = [lot(2, teeth(), 8, 80), lot(1, teeth(), 4, 100)]
  quantity = each(1..13)
  expect cancel([("teeth", Quantity(quantity))], lots).needs_manager == (3 <= quantity <= 7)
}

test "an order that's left alone needs no manager, even if it has a price that it no longer earns" {
  lots = [lot(2, teeth(), 2, 100), lot(1, teeth(), 3, 80)]
  quantity = each(1..6)
  expect cancel([("teeth", Quantity(quantity))], lots).needs_manager == (3 <= quantity <= 4)
}
