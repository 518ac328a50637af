// The lines that a customer has accepted, at their prices, and the margin on them.
import json { Json }
import sql { Row }
import ./line { Cents, Quantity }

// How many units the customer wants of each line, by key.
pub type Wanted = Map<Text, Quantity>

pub data OrderLine {
  key: Text,
  description: Text,
  quantity: Quantity,
  unit_price: Cents,
  unit_cost: Cents,
}

pub OrderLine is Row

// What some lines come to, in cents.
pub data Totals { price: Int = 0, cost: Int = 0 }

pub fn Totals.plus(self, lines: [OrderLine]) -> Totals {
  claim result.price == @price + lines.sum(line => line.quantity * line.unit_price)
  claim result.cost == @cost + lines.sum(line => line.quantity * line.unit_cost)

  var totals = self
  for line in lines {
    totals.price += line.quantity * line.unit_price
    totals.cost += line.quantity * line.unit_cost
  }

  totals
}

// A percentage of the price.
pub type Floor = Decimal(2) where 0 <= it <= 100

// Whether the margin, which is (price - cost) / price, is under the floor. Nothing is rounded.
pub fn Totals.is_below(self, floor: Floor) -> Bool {
  claim result == (@cost * 10_000 > @price * (10_000 - floor.units))

  // Selling at a loss is below every floor.
  claim if 0 <= @price < @cost { result }

  (i128(@price) - @cost) * 10_000 < i128(@price) * floor.units
}

// An acceptance's or a cancellation's record of the floor that applied when it was sent, and of all
// that would stand ordered if it went through.
pub data Margin { floor_percent: Floor, combined_price: Int, combined_cost: Int }
pub Margin is Json
pub Margin is Row
