// Which units a cancellation takes, what they're credited, and whether it needs a manager.
import sql { Row }
import ./ledger { Ledger }
import ./line { Cents, Line, Quantity }
import ./order { Floor, Totals, Wanted }
import ./refusal { Refusal }

// The units of one order's line that haven't been cancelled.
pub data Lot {
  order_id: Int,
  quantity: Quantity,
  unit_price: Cents,
  unit_cost: Cents,
  terms: Frozen<Line>,  // The line, in the revision on which the order was accepted.
}

pub data CancelledLine {
  order_id: Int,
  key: Text,
  quantity: Quantity,
  unit_price: Cents,
  unit_cost: Cents,
}

pub CancelledLine is Row

// `staying` is all that would stand ordered on the quote afterward.
pub data Plan { lines: List<CancelledLine>, staying: Totals, needs_manager: Bool }

// `lots` has, newest first, each lot of the wanted lines and each lot that needs one of them.
pub fn plan(wanted: Wanted, lots: [Lot], ledger: Ledger, ordered: Totals, floor: Floor) -> Plan {
  require every at in 1..lots.size { lots[at - 1].order_id >= lots[at].order_id }

  for key, quantity in wanted {
    if quantity > ledger.ordered(key) { fail Refusal { reason: :over_ordered, line: key } }
  }

  shares = shares_of(wanted, lots, ledger)
  needed = main_items_needed(lots, shares)
  for key, quantity in wanted {
    if quantity == ledger.ordered(key) and needed.has(key) {
      fail Refusal { reason: :has_accessories, line: key }
    }
  }

  lines = lines_of(lots, shares)
  staying = Totals {
    price: ordered.price - lines.sum(line => line.quantity * line.unit_price),
    cost: ordered.cost - lines.sum(line => line.quantity * line.unit_cost),
  }

  needs_manager = staying.is_below(floor) or keeps_unearned_price(wanted, lots, shares, ledger)
  Plan { lines, staying, needs_manager }
}

// Returns how many units are taken from each lot.
fn shares_of(wanted: Wanted, lots: [Lot], ledger: Ledger) -> List<Int> {
  var shares = List<Int>(), newer = Map<Text, Int>()
  for lot in lots {
    passed = newer.get(lot.terms.key) else 0
    shares.push((count_of(wanted, lot.terms.key) - passed).clamp(0, lot.quantity))
    newer[lot.terms.key] = passed + lot.quantity
  }

  for key, _ in wanted {
    if (newer.get(key) else 0) != ledger.ordered(key) { panic("a line's lots add up to its count") }
  }

  shares
}

fn count_of(wanted: Wanted, key: Text) -> Int {
  if wanted.get(key) is some(quantity) { quantity } else { 0 }
}

// Returns the main items of the units that stay.
fn main_items_needed(lots: [Lot], shares: [Int]) -> Set<Text> {
  var needed = Set<Text>()
  for at, lot in lots {
    if shares[at] < lot.quantity and lot.terms.requires is some(main) { needed.add(main) }
  }

  needed
}

fn lines_of(lots: [Lot], shares: [Int]) -> List<CancelledLine> {
  var lines = List<CancelledLine>()
  for at, lot in lots {
    if shares[at] == 0 { continue }
    lines.push(CancelledLine {
      order_id: lot.order_id,
      key: lot.terms.key,
      quantity: Quantity(shares[at]),
      unit_price: lot.unit_price,
      unit_cost: lot.unit_cost,
    })
  }

  lines
}

// Only a lot that's split can lose the units that earned its price. A newer one is gone, and an
// older one keeps all of the units that came before it.
fn keeps_unearned_price(wanted: Wanted, lots: [Lot], shares: [Int], ledger: Ledger) -> Bool {
  for at, lot in lots {
    if 0 < shares[at] < lot.quantity {
      staying = ledger.ordered(lot.terms.key) - count_of(wanted, lot.terms.key)
      if lot.terms.price_at(staying) > lot.unit_price { return true }
    }
  }

  false
}
