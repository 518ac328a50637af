// The lines that a customer has accepted, at their prices.
import sql { Row }
import ./line { Cents, Quantity }

// How many units the customer wants of each line, by key.
pub type Wanted = Map<Text, Quantity>

pub data OrderLine {
  key: Text,
  description: Text,
  quantity: Quantity,
  unit_price: Cents,
  unit_cost: Cents,
}

pub OrderLine is Row

// What some lines come to, in cents.
pub data Totals { price: Int = 0, cost: Int = 0 }

pub fn Totals.plus(self, lines: [OrderLine]) -> Totals {
  claim result.price == @price + lines.sum(line => line.quantity * line.unit_price)
  claim result.cost == @cost + lines.sum(line => line.quantity * line.unit_cost)

  var totals = self
  for line in lines {
    totals.price += line.quantity * line.unit_price
    totals.cost += line.quantity * line.unit_cost
  }

  totals
}
