// Which units a cancellation takes, what they're credited, and whether it needs a manager.
import sql { Row }
import ./ledger { Ledger }
import ./line { Cents, Line, Quantity }
import ./order { Floor, Totals, Wanted }
import ./refusal { Refusal }

// The units of one order's line that haven't been cancelled.
pub data Lot {
  order_id: Int,
  quantity: Quantity,
  unit_price: Cents,
  unit_cost: Cents,
  terms: Frozen<Line>,  // The line, in the revision on which the order was accepted.
}

pub data CancelledLine {
  order_id: Int,
  key: Text,
  quantity: Quantity,
  unit_price: Cents,
  unit_cost: Cents,
}

pub CancelledLine is Row

// `staying` is all that would stand ordered on the quote afterward.
pub data Plan { lines: List<CancelledLine>, staying: Totals, needs_manager: Bool }

// `lots` has, newest first, each lot of the wanted lines and each lot that needs one of them.
pub fn plan(wanted: Wanted, lots: [Lot], ledger: Ledger, ordered: Totals, floor: Floor) -> Plan {
  require every at in 1..lots.size { lots[at - 1].order_id >= lots[at].order_id }
  claim succeeds == may_cancel(wanted, lots, ledger)
  claim if fails refusal { is_first_fault(refusal, wanted, lots, ledger) }
  claim if succeeds { is_right(result, wanted, lots, ledger, ordered, floor) }

  // No unit that stays loses its main item.
  claim every at, lot in lots {
    if succeeds and taken(wanted, lots, at) < lot.quantity and lot.terms.requires is some(main) {
      ledger.ordered(main) == 0 or units_staying(wanted, ledger, main) > 0
    }
  }

  // Whatever the floor is, a quote isn't left at a loss without a manager.
  claim if succeeds and not result.needs_manager and result.staying.price >= 0 {
    result.staying.price >= result.staying.cost
  }

  for key, quantity in wanted {
    if quantity > ledger.ordered(key) { fail Refusal { reason: :over_ordered, line: key } }
  }

  prove every key, quantity in wanted { quantity <= ledger.ordered(key) }
  shares = shares_of(wanted, lots, ledger)
  needed = main_items_needed(lots, shares)
  for key, quantity in wanted {
    invariant every done, _ in wanted {
      _rest.has(done) or not strands_accessory(wanted, lots, ledger, done)
    }

    prove strands_accessory(wanted, lots, ledger, key)
      == (quantity == ledger.ordered(key) and needed.has(key))
    if quantity == ledger.ordered(key) and needed.has(key) {
      fail Refusal { reason: :has_accessories, line: key }
    }
  }

  lines = lines_of(lots, shares)
  proof shares_add_up(wanted, lots, shares, lots.size)
  staying = Totals {
    price: ordered.price - lines.sum(line => line.quantity * line.unit_price),
    cost: ordered.cost - lines.sum(line => line.quantity * line.unit_cost),
  }

  needs_manager = staying.is_below(floor) or keeps_unearned_price(wanted, lots, shares, ledger)
  Plan { lines, staying, needs_manager }
}

// Returns how many units are taken from each lot.
fn shares_of(wanted: Wanted, lots: [Lot], ledger: Ledger) -> List<Int> {
  claim are_shares(result, wanted, lots)
  claim every key, _ in wanted { units_in(lots, key) == ledger.ordered(key) }

  var shares = List<Int>(), newer = Map<Text, Int>()
  for at, lot in lots {
    invariant shares.size == at
      and every before in 0..at { shares[before] == taken(wanted, lots, before) }
    invariant every key: Text { (newer.get(key) else 0) == units_in(lots[..at], key) }

    passed = newer.get(lot.terms.key) else 0
    shares.push((count_of(wanted, lot.terms.key) - passed).clamp(0, lot.quantity))
    newer[lot.terms.key] = passed + lot.quantity
  }

  for key, _ in wanted {
    if (newer.get(key) else 0) != ledger.ordered(key) { panic("a line's lots add up to its count") }
  }

  shares
}

fn count_of(wanted: Wanted, key: Text) -> Int {
  if wanted.get(key) is some(quantity) { quantity } else { 0 }
}

// Returns the main items of the units that stay.
fn main_items_needed(lots: [Lot], shares: [Int]) -> Set<Text> {
  proved require shares.size == lots.size
  claim every main: Text {
    result.has(main) == any at, lot in lots { needs(lot, main) and shares[at] < lot.quantity }
  }

  var needed = Set<Text>()
  for at, lot in lots {
    if shares[at] < lot.quantity and lot.terms.requires is some(main) { needed.add(main) }
  }

  needed
}

fn lines_of(lots: [Lot], shares: [Int]) -> List<CancelledLine> {
  proved require shares.size == lots.size
  claim every line in result {
    any at, lot in lots { is_part_of(line, lot, shares[at]) }
  }

  claim every at, lot in lots {
    shares[at] == 0 or any line in result { is_part_of(line, lot, shares[at]) }
  }

  claim every key: Text {
    units_cancelled(result, key) == shared_out(lots, shares, key, lots.size)
  }

  var lines = List<CancelledLine>()
  for at, lot in lots {
    invariant every key: Text {
      units_cancelled(lines, key) == shared_out(lots, shares, key, at)
    }

    if shares[at] == 0 { continue }
    lines.push(CancelledLine {
      order_id: lot.order_id,
      key: lot.terms.key,
      quantity: Quantity(shares[at]),
      unit_price: lot.unit_price,
      unit_cost: lot.unit_cost,
    })
  }

  lines
}

// Only a lot that's split can lose the units that earned its price. A newer one is gone, and an
// older one keeps all of the units that came before it.
fn keeps_unearned_price(wanted: Wanted, lots: [Lot], shares: [Int], ledger: Ledger) -> Bool {
  proved require are_shares(shares, wanted, lots)
  claim result == splits_a_discount(wanted, lots, ledger)

  for at, lot in lots {
    invariant every before in 0..at {
      not (0 < shares[before] < lots[before].quantity) or is_earned(lots[before], wanted, ledger)
    }

    if 0 < shares[at] < lot.quantity {
      staying = ledger.ordered(lot.terms.key) - count_of(wanted, lot.terms.key)
      if lot.terms.price_at(staying) > lot.unit_price { return true }
    }
  }

  false
}

// ## Terms for claims

pub spec fn may_cancel(wanted: Wanted, lots: [Lot], ledger: Ledger) -> Bool {
  every key, quantity in wanted {
    quantity <= ledger.ordered(key) and not strands_accessory(wanted, lots, ledger, key)
  }
}

// Whether `refusal` gives the first kind of fault that applies, and a line that has it.
pub spec fn is_first_fault(refusal: Refusal, wanted: Wanted, lots: [Lot], ledger: Ledger) -> Bool {
  key = refusal.line else return false
  if any each, quantity in wanted { quantity > ledger.ordered(each) } {
    return refusal.reason is :over_ordered and units_staying(wanted, ledger, key) < 0
  }

  refusal.reason is :has_accessories
    and wanted.has(key)
    and strands_accessory(wanted, lots, ledger, key)
}

pub spec fn is_right(
  planned: Plan,
  wanted: Wanted,
  lots: [Lot],
  ledger: Ledger,
  ordered: Totals,
  floor: Floor,
) -> Bool {
  Plan { lines, staying, needs_manager } = planned
  takes_newest(lines, wanted, lots)
    and staying.price == ordered.price - lines.sum(line => line.quantity * line.unit_price)
    and staying.cost == ordered.cost - lines.sum(line => line.quantity * line.unit_cost)
    and needs_manager
      == (staying.cost * 10_000 > staying.price * (10_000 - floor.units)
        or splits_a_discount(wanted, lots, ledger))
}

// Whether the lines have just the wanted units, and each is what's taken of a lot, at its price.
spec fn takes_newest(lines: [CancelledLine], wanted: Wanted, lots: [Lot]) -> Bool {
  (every key: Text { units_cancelled(lines, key) == units_wanted(wanted, key) })
    and (every line in lines {
      any at, lot in lots { is_part_of(line, lot, taken(wanted, lots, at)) }
    })
    and every at, lot in lots {
      taken(wanted, lots, at) == 0
        or any line in lines { is_part_of(line, lot, taken(wanted, lots, at)) }
    }
}

spec fn is_part_of(line: CancelledLine, lot: Lot, units: Int) -> Bool {
  line.order_id == lot.order_id
    and line.key == lot.terms.key
    and line.quantity == units
    and line.unit_price == lot.unit_price
    and line.unit_cost == lot.unit_cost
}

// How many units go from the lot at that position: what its line's newer lots don't cover.
pub spec fn taken(wanted: Wanted, lots: [Lot], at: Int) -> Int {
  lot = lots.get(at) else return 0
  uncovered = units_wanted(wanted, lot.terms.key) - units_in(lots[..at], lot.terms.key)
  if uncovered <= 0 { 0 } else if uncovered < lot.quantity { uncovered } else { lot.quantity }
}

spec fn strands_accessory(wanted: Wanted, lots: [Lot], ledger: Ledger, main: Text) -> Bool {
  units_staying(wanted, ledger, main) == 0
    and any at, lot in lots { needs(lot, main) and taken(wanted, lots, at) < lot.quantity }
}

spec fn needs(lot: Lot, main: Text) -> Bool { lot.terms.requires is some(key) and key == main }

spec fn splits_a_discount(wanted: Wanted, lots: [Lot], ledger: Ledger) -> Bool {
  any at, lot in lots {
    0 < taken(wanted, lots, at) < lot.quantity and not is_earned(lot, wanted, ledger)
  }
}

// Whether its own revision gives the lot's price, or a lower one, for the units that would stay.
spec fn is_earned(lot: Lot, wanted: Wanted, ledger: Ledger) -> Bool {
  lot.terms.price_at(units_staying(wanted, ledger, lot.terms.key)) <= lot.unit_price
}

pub spec fn units_wanted(wanted: Wanted, key: Text) -> Int {
  if wanted.has(key) { wanted[key] } else { 0 }
}

spec fn units_staying(wanted: Wanted, ledger: Ledger, key: Text) -> Int {
  ledger.ordered(key) - units_wanted(wanted, key)
}

spec fn units_in(lots: [Lot], key: Text) -> Int {
  lots.sum(lot => if lot.terms.key == key { lot.quantity } else { 0 })
}

spec fn units_cancelled(lines: [CancelledLine], key: Text) -> Int {
  lines.sum(line => if line.key == key { line.quantity } else { 0 })
}

spec fn are_shares(shares: [Int], wanted: Wanted, lots: [Lot]) -> Bool {
  shares.size == lots.size and every at, share in shares { share == taken(wanted, lots, at) }
}

// The shares of that key's lots, among the first `count`.
spec fn shared_out(lots: [Lot], shares: [Int], key: Text, count: Int) -> Int {
  decreases count

  if count <= 0 or count > lots.size or count > shares.size { return 0 }
  shared_out(lots, shares, key, count - 1)
    + if lots[count - 1].terms.key == key { shares[count - 1] } else { 0 }
}

proof fn shares_add_up(wanted: Wanted, lots: [Lot], shares: [Int], count: Int) {
  require are_shares(shares, wanted, lots) and 0 <= count <= lots.size
  decreases count

  claim every key: Text {
    shared_out(lots, shares, key, count)
      == min(units_wanted(wanted, key), units_in(lots[..count], key))
  }

  if count > 0 { shares_add_up(wanted, lots, shares, count - 1) }
}

// A price is earned by a lot's own units and its line's older ones. If any of those go while some
// of the lot stays, either what stays earns that price too, or it takes a manager.
pub proof fn kept_price_is_earned(
  wanted: Wanted,
  lots: [Lot],
  ledger: Ledger,
  kept: Size,
  lost: Size,
) {
  require kept <= lost < lots.size and lots[kept].terms.key == lots[lost].terms.key
  require taken(wanted, lots, kept) < lots[kept].quantity and taken(wanted, lots, lost) > 0

  claim is_earned(lots[kept], wanted, ledger) or splits_a_discount(wanted, lots, ledger)
}
