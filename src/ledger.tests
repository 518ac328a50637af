fn with_two_alternatives() -> Ledger {
  var ledger = Ledger()
  ledger.list("small", "digger")
  ledger.list("large", "digger")
  ledger
}

test "an order excludes its alternatives, even ones that are listed later, but not itself" {
  var ledger = with_two_alternatives()
  ledger.order("small", 1)
  ledger.order("small", 2)
  ledger.list("huge", "digger")
  expect ledger.ordered("small") == 3
  expect ledger.order(each("large", "huge"), 1) fails Refusal { reason: :excluded, .. }
}

test "a line can't leave its group" {
  var ledger = with_two_alternatives()
  expect ledger.list("large", each(none, some("crane"))) fails Refusal { reason: :left_group, .. }
}

test "an ordered line that joins a group decides it, unless it's decided already" {
  var ledger = with_two_alternatives()
  for key in ["used", "hired"] {
    ledger.list(key, none)
    ledger.order(key, 1)
  }

  ledger.list("used", "digger")
  expect ledger.is_excluded("small") and not ledger.is_excluded("used")
  expect ledger.list("hired", "digger") fails Refusal { reason: :both_ordered, .. }
}

test "a group opens again when its last unit is cancelled, and keeps its lines" {
  var ledger = with_two_alternatives()
  ledger.order("small", 3)
  ledger.cancel("small", 2)
  expect ledger.ordered("small") == 1 and ledger.is_excluded("large")

  ledger.cancel("small", 1)
  ledger.order("large", 1)
  expect ledger.is_excluded("small")
  expect ledger.list("small", none) fails Refusal { reason: :left_group, .. }
}
