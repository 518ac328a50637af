test "a margin that's exactly at the floor isn't below it" {
  expect not Totals { price: 1000, cost: 800 }.is_below(20)
  expect Totals { price: 1000, cost: 801 }.is_below(20)
  expect Totals { price: 1000, cost: 800 }.is_below(20.01)
}

test "a cent decides it, even in the largest totals" {
  price = 5_000_000_000_000_000_000
  expect not Totals { price, cost: price / 2 }.is_below(50)
  expect Totals { price, cost: price / 2 + 1 }.is_below(50)
}

test "a gift is below any floor, unless it costs nothing" {
  expect Totals { price: 0, cost: 1 }.is_below(0)
  expect not Totals { price: 0, cost: 0 }.is_below(100)
}
