// Short ways to write lines in tests.
import ./line { Cents, Key, Line, PriceBreak, Quantity }

// Each of `breaks` is a quantity and its unit price.
pub fn item(
  key: Key,
  unit_price: Cents,
  quantity: Quantity = 1,
  breaks: [(Quantity, Cents)] = [],
  unit_cost: Cents = 0,
  optional: Bool = false,
  group: Key? = none,
  requires: Key? = none,
) -> Line {
  Line {
    key,
    description: "A line",
    quantity,
    unit_price,
    unit_cost,
    breaks: breaks.map(each => PriceBreak { from: each.0, unit_price: each.1 }),
    optional,
    group,
    requires,
  }
}
