import ./samples { item }

test "a break applies from its own quantity" {
  teeth = item("teeth", 100, 50, [(10, 90), (20, 75)])
  (total, price) = each((1, 100), (9, 100), (10, 90), (19, 90), (20, 75), (50, 75))
  expect teeth.price_at(total) == price
}

fn are_orderly(breaks: [(Quantity, Cents)]) -> Bool {
  item("teeth", 100, 50, breaks).has_orderly_breaks()
}

test "breaks have to rise in quantity, and not in price" {
  expect are_orderly([]) and are_orderly([(2, 100), (3, 0)])
  expect not are_orderly([(1, 90)])
  expect not are_orderly([(5, 101)])
  expect not are_orderly([(5, 90), (5, 80)])
  expect not are_orderly([(5, 90), (4, 80)])
  expect not are_orderly([(5, 90), (6, 91)])
}

test "the rest of a line costs least in one order, and most in many" {
  teeth = item("teeth", 100, 25, [(10, 90), (20, 75), (30, 1)])
  expect teeth.least_for_rest(0) == 25 * 75
  expect teeth.most_for_rest(0) == 9 * 100 + 10 * 90 + 6 * 75
  expect teeth.least_for_any(0) == 100 and teeth.least_for_any(9) == 90

  ordered = Size(each(0..25))
  expect teeth.most_for_rest(ordered)
    == List.filled_by(25 - ordered, i => Int(teeth.price_at(ordered + i + 1))).sum()
}

test "many units can be cheaper than one" {
  expect item("pins", 100, 50, [(10, 5)]).least_for_any(0) == 50
}
