// A quote as it stands, and the rules for changing it. Nothing here uses the database or the clock.
import ./cancellation { Lot, Plan }
import ./ledger { Ledger }
import ./line { Quantity }
import ./offer { Offer }
import ./order { Floor, OrderLine, Totals, Wanted }
import ./refusal { Reason, Refusal }

// The most lines that all of a quote's revisions may list. It keeps the quote's totals in an Int.
const max_lines_ever = 5_000

// A cancellation that waits. `staying` is all that will stand ordered if it's approved.
pub data WaitingCancellation { units: Wanted, staying: Totals, needs_manager: Bool }

pub type Quote {
  pub readonly revision: Int,  // The first is 1.
  pub readonly offer: Offer,
  pub readonly ledger: Ledger,
  pub readonly ordered: Totals = Totals {},  // Its orders, less its approved cancellations.
  pub readonly waiting_acceptance: List<OrderLine>? = none,
  pub readonly waiting_cancellation: WaitingCancellation? = none,
  pub readonly is_closed: Bool = false,
}
  claim agree(@offer, @ledger)
  claim if @waiting_acceptance is some(lines) { go_together(@ledger, lines) }
  claim if @waiting_cancellation is some(asked) {
    @waiting_acceptance is none and stand_ordered(@ledger, asked.units)
  }
  claim every method { @ledger.keeps_lines_of(old @ledger) }
  claim every method except [approve_cancellation, cancel_at_once] { @ledger.follows(old @ledger) }

  // Only these order or cancel anything, and nothing reprices what has been ordered.
  claim every pub method except [accept, approve_acceptance, approve_cancellation, cancel_at_once] {
    @has_ordered([], old self)
  }

  // Only a revision changes the terms, and only closing ends them.
  claim every pub method except [revise] {
    identical(@offer, old @offer) and @revision == old @revision
  }
  claim every pub method except [close] { @is_closed == old @is_closed }

  // An acceptance isn't altered while it waits, and nor is the offer that it was made on.
  claim every pub method except [approve_acceptance, drop_acceptance] {
    if old @waiting_acceptance is not none { identical(self, old self) }
  }

  // A cancellation holds the quote in the same way.
  claim every pub method except [approve_cancellation, drop_cancellation] {
    if old @waiting_cancellation is not none { identical(self, old self) }
  }

pub fn Quote.new(take offer: Offer) -> Quote {
  claim succeeds and identical(result.offer, old offer) and result.can_change(1)
  claim succeeds and result.ordered == Totals {}
  claim succeeds and every key: Text { result.ledger.ordered(key) == 0 }

  ledger = with_lines_of(offer, Ledger())
  Quote { revision: 1, offer, ledger }
}

// A quote's fields as they were saved. None has a default, so none can be left out.
pub data Parts {
  revision: Int,
  offer: Offer,
  ledger: Ledger,
  ordered: Totals,
  waiting_acceptance: List<OrderLine>?,
  waiting_cancellation: WaitingCancellation?,
  is_closed: Bool,
}

// Fails if the lines of the waiting acceptance couldn't be ordered.
pub fn Quote.restore(take parts: Parts) -> Quote {
  require agree(parts.offer, parts.ledger)
  require if parts.waiting_cancellation is some(asked) {
    parts.waiting_acceptance is none and stand_ordered(parts.ledger, asked.units)
  }

  claim succeeds
    == if old parts.waiting_acceptance is some(lines) { go_together(old parts.ledger, lines) }

  Parts { revision, offer, ledger, ordered, waiting_acceptance, waiting_cancellation, is_closed } =
    take parts
  if waiting_acceptance is some(lines) { _ = with_orders(ledger, lines) }
  Quote { revision, offer, ledger, ordered, waiting_acceptance, waiting_cancellation, is_closed }
}

// Whether the ledger has each of the offer's lines, in the group that the offer shows.
fn agree(offer: Offer, ledger: Ledger) -> Bool {
  every key, line in offer.lines { ledger.entries.has(key) and ledger.group(key) == line.group }
}

fn stand_ordered(ledger: Ledger, units: Wanted) -> Bool {
  every key, quantity in units { quantity <= ledger.ordered(key) }
}

// `revision` is the one that the caller saw. So a customer is never held to terms that came later,
// and a seller doesn't overwrite another's revision unseen.
fn Quote.check_can_change(self, revision: Int) {
  if @is_closed { fail Refusal { reason: :closed } }
  if revision != @revision { fail Refusal { reason: :stale_revision } }
  @check_nothing_waits()
}

fn Quote.check_nothing_waits(self) {
  if @waiting_acceptance is not none { fail Refusal { reason: :acceptance_waiting } }
  if @waiting_cancellation is not none { fail Refusal { reason: :cancellation_waiting } }
}

// ## Revising

pub fn Quote.revise(edit self, replaces: Int, take offer: Offer) {
  claim if fails { identical(self, old self) }
  claim succeeds == ((old self).can_change(replaces) and (old self).may_offer(old offer))
  claim if succeeds { replaces == old @revision and @revision == replaces + 1 }

  // Its own lines and expiry are then on offer, and nothing stands in the way of accepting them.
  claim if succeeds { identical(@offer, old offer) and @can_change(replaces + 1) }

  @check_can_change(replaces)
  for key, line in offer.lines {
    if line.quantity < @ledger.ordered(key) { fail Refusal { reason: :below_ordered, line: key } }
  }

  ledger = with_lines_of(offer, @ledger)
  if ledger.entries.size > max_lines_ever { fail Refusal { reason: :too_many_lines } }

  @revision += 1
  @offer = offer
  @ledger = ledger
}

fn with_lines_of(offer: Offer, earlier: Ledger) -> Ledger {
  claim succeeds == keeps_groups(offer, earlier)
  claim if succeeds {
    result.entries.size == earlier.entries.size + new_lines(offer, earlier)
  }

  claim if succeeds { agree(offer, result) and result.follows(earlier) }
  claim if succeeds {
    every key: Text { result.ordered(key) == earlier.ordered(key) }
  }

  var ledger = earlier
  for _, line in offer.lines {
    invariant every key, listed in offer.lines {
      _rest.has(key) or (ledger.entries.has(key) and ledger.group(key) == listed.group)
    }

    invariant every key: Text {
      if _rest.has(key) or not offer.lines.has(key) {
        ledger.group(key) == earlier.group(key)
          and ledger.entries.has(key) == earlier.entries.has(key)
      }
    }

    invariant every key: Text { ledger.ordered(key) == earlier.ordered(key) }
    invariant every key: Text {
      earlier.group(key) is none or ledger.group(key) == earlier.group(key)
    }

    invariant every key, listed in offer.lines {
      _rest.has(key) or earlier.may_list(key, listed.group)
    }

    prove offer.lines.get(line.key) == some(line)
    prove if ledger.may_list(line.key, line.group) { earlier.may_list(line.key, line.group) }
    prove if keeps_groups(offer, earlier) { ledger.may_list(line.key, line.group) } by {
      prove earlier.may_list(line.key, line.group)
      prove every other: Text {
        ledger.group(other) == earlier.group(other)
          or offer.lines.get(other) is some(listed) and listed.group == ledger.group(other)
      }
    }

    ledger.list(line.key, line.group)
  }

  ledger
}

// ## Closing

// Ends the quote for good. Its orders stand.
pub fn Quote.close(edit self) {
  claim succeeds == (old self).can_change(old @revision)
  claim identical(self, Quote { ..old self, is_closed: succeeds or old @is_closed })

  @check_can_change(@revision)
  @is_closed = true
}

// ## Accepting

// `combined` is the quote's orders and these lines together.
pub data Acceptance { lines: List<OrderLine>, combined: Totals, waits: Bool }

pub fn Quote.accept(
  edit self,
  revision: Int,
  wanted: Wanted,
  floor: Floor,
  now: Moment,
) -> Acceptance {
  claim if fails { identical(self, old self) }
  claim succeeds == ((old self).is_on_offer(revision, now) and (old self).allows(wanted))

  // privacy.stet relies on this, to show that a refusal doesn't depend on a cost.
  claim if fails refusal {
    (old self).is_first_fault_in_accepting(refusal, revision, wanted, now)
  }

  // The customer gets just the lines that they asked for, on the quoted terms.
  claim if succeeds {
    result.lines.map(line => (line.key, line.quantity)) == wanted.map((k, n) => (k, n))
      and every line in result.lines { (old self).is_as_quoted(line) }
  }

  // It waits just when the combined margin would be below the floor, and is otherwise ordered.
  claim if succeeds {
    result.combined == (old @ordered).plus(result.lines)
      and result.waits == result.combined.is_below(floor)
  }

  claim if succeeds and result.waits {
    @waiting_acceptance == some(result.lines) and @has_ordered([], old self)
  }

  claim if succeeds and not result.waits {
    @waiting_acceptance is none and @has_ordered(result.lines, old self)
  }

  // Whatever the floor is, a quote isn't left at a loss without a manager.
  claim if succeeds and not result.waits and @ordered.price >= 0 { @ordered.price >= @ordered.cost }

  // An accessory's main item was ordered earlier, or is in the same acceptance.
  claim if succeeds {
    every line in result.lines {
      if @offer.lines[line.key].requires is some(main) {
        (old @ledger).ordered(main) > 0 or wanted.has(main)
      }
    }
  }

  @check_can_change(revision)
  if @offer.has_expired(now) { fail Refusal { reason: :expired } }

  var lines = List<OrderLine>()
  for key, quantity in wanted { lines.push(@order_line(key, quantity, wanted)) }

  // This comes first, so that lines which could never be ordered don't wait for a manager.
  ledger = with_orders(@ledger, lines)
  combined = @ordered.plus(lines)
  waits = combined.is_below(floor)
  if waits {
    @waiting_acceptance = lines
  } else {
    @ledger = ledger
    @ordered = combined
  }

  Acceptance { lines, combined, waits }
}

// Orders the waiting lines, at the prices at which they were accepted. They were accepted in time,
// so it makes no difference if the offer has expired since.
pub fn Quote.approve_acceptance(edit self) {
  // An acceptance that waits can always be approved.
  claim succeeds == (old @waiting_acceptance is not none)

  claim if succeeds {
    old @waiting_acceptance is some(lines)
      and @has_ordered(lines, old self)
      and @waiting_acceptance is none
  }

  claim if fails { identical(self, old self) }

  lines = @waiting_acceptance else fail Refusal { reason: :acceptance_not_waiting }
  @ledger = with_orders(@ledger, lines)
  @ordered = @ordered.plus(lines)
  @waiting_acceptance = none
}

// For when a manager rejects the waiting acceptance, or the customer withdraws it.
pub fn Quote.drop_acceptance(edit self) {
  claim succeeds == (old @waiting_acceptance is not none)
  claim identical(self, Quote { ..old self, waiting_acceptance: none })

  if @waiting_acceptance is none { fail Refusal { reason: :acceptance_not_waiting } }
  @waiting_acceptance = none
}

fn Quote.order_line(self, key: Text, quantity: Quantity, wanted: Wanted) -> OrderLine {
  line = @offer.lines.get(key) else fail Refusal { reason: :unknown_line, line: key }
  total = @ledger.ordered(key) + quantity
  if total > line.quantity { fail Refusal { reason: :over_quantity, line: key } }
  if line.requires is some(main) and @ledger.ordered(main) == 0 and not wanted.has(main) {
    fail Refusal { reason: :needs_main_item, line: key }
  }

  OrderLine {
    key,
    description: line.description,
    quantity,
    unit_price: line.price_at(total),
    unit_cost: line.unit_cost,
  }
}

fn with_orders(earlier: Ledger, lines: [OrderLine]) -> Ledger {
  claim succeeds == go_together(earlier, lines)
  claim if fails refusal {
    is_first_clash(refusal, earlier, lines.map(line => line.key))
  }

  claim if succeeds { result.follows(earlier) }
  claim if succeeds {
    every key: Text { result.group(key) == earlier.group(key) }
  }

  claim if succeeds {
    every key: Text {
      result.ordered(key) == earlier.ordered(key) + units(lines, key)
    }
  }

  var ledger = copy earlier
  for at, line in lines {
    invariant every key: Text { ledger.group(key) == earlier.group(key) }
    invariant every key: Text {
      ledger.ordered(key) == earlier.ordered(key) + units(lines[..at], key)
    }

    invariant every before in 0..at { not clashes(earlier, lines.map(each => each.key), before) }

    // This step makes the proof much quicker.
    prove every key: Text {
      (ledger.ordered(key) > 0)
        == (earlier.ordered(key) > 0 or any before in 0..at { lines[before].key == key })
    }

    prove ledger.is_excluded(line.key) == clashes(earlier, lines.map(each => each.key), at)
    ledger.order(line.key, line.quantity)
  }

  ledger
}

// ## Cancelling

// Nothing is cancelled until it's approved. It makes no difference if the quote has ended.
pub fn Quote.ask_to_cancel(edit self, wanted: Wanted, lots: [Lot], floor: Floor) -> Plan {
  claim if fails { identical(self, old self) }
  claim succeeds == (old self).may_cancel(wanted, lots)
  claim if fails refusal {
    (old self).is_first_fault_in_cancelling(refusal, wanted, lots)
  }

  claim if succeeds {
    result == cancellation.plan(wanted, lots, old @ledger, old @ordered, floor)
  }

  claim if succeeds {
    cancellation.is_right(result, wanted, lots, old @ledger, old @ordered, floor)
  }

  claim if succeeds {
    @waiting_cancellation is some(asked)
      and identical(asked.units, wanted)
      and asked.staying == result.staying
      and asked.needs_manager == result.needs_manager
  }

  @check_nothing_waits()
  plan = cancellation.plan(wanted, lots, @ledger, @ordered, floor)
  @waiting_cancellation = WaitingCancellation {
    units: wanted,
    staying: plan.staying,
    needs_manager: plan.needs_manager,
  }

  plan
}

pub fn Quote.approve_cancellation(edit self, by_manager: Bool) {
  // A manager can always approve one that waits.
  claim succeeds
    == (old @waiting_cancellation is some(asked) and (by_manager or not asked.needs_manager))
  claim if fails { identical(self, old self) }
  claim if succeeds {
    @waiting_cancellation is none and @waiting_acceptance is none
  }

  claim if succeeds and old @waiting_cancellation is some(asked) {
    @ordered == asked.staying and every key: Text {
      @ledger.ordered(key)
        == (old @ledger).ordered(key) - cancellation.units_wanted(asked.units, key)
    }
  }

  asked = @waiting_cancellation else fail Refusal { reason: :cancellation_not_waiting }
  if asked.needs_manager and not by_manager { fail Refusal { reason: :needs_manager } }

  @ledger = without_units(@ledger, asked.units)
  @ordered = asked.staying
  @waiting_cancellation = none
}

// For when a seller rejects the waiting cancellation, or the customer withdraws it.
pub fn Quote.drop_cancellation(edit self) {
  claim succeeds == (old @waiting_cancellation is not none)
  claim identical(self, Quote { ..old self, waiting_cancellation: none })

  if @waiting_cancellation is none { fail Refusal { reason: :cancellation_not_waiting } }
  @waiting_cancellation = none
}

// A seller asks and approves in one step, so they can only cancel what they could have approved.
// The rest is refused, since a wait would show the customer that it needs a manager.
pub fn Quote.cancel_at_once(
  edit self,
  wanted: Wanted,
  lots: [Lot],
  floor: Floor,
  by_manager: Bool,
) -> Plan {
  claim if fails { identical(self, old self) }
  claim succeeds
    == ((old self).may_cancel(wanted, lots)
      and (by_manager
        or not cancellation.plan(wanted, lots, old @ledger, old @ordered, floor).needs_manager))

  claim if fails refusal {
    if (old self).may_cancel(wanted, lots) {
      refusal == Refusal { reason: :needs_manager }
    } else {
      (old self).is_first_fault_in_cancelling(refusal, wanted, lots)
    }
  }

  // It takes the same units for the same credit as `ask_to_cancel` would.
  claim if succeeds {
    result == cancellation.plan(wanted, lots, old @ledger, old @ordered, floor)
  }

  claim if succeeds {
    cancellation.is_right(result, wanted, lots, old @ledger, old @ordered, floor)
  }

  claim if succeeds {
    @waiting_cancellation is none and @waiting_acceptance is none and @ordered == result.staying
  }

  claim if succeeds {
    every key: Text {
      @ledger.ordered(key) == (old @ledger).ordered(key) - cancellation.units_wanted(wanted, key)
    }
  }

  // Whatever the floor is, a quote isn't left at a loss without a manager.
  claim if succeeds and not by_manager and @ordered.price >= 0 { @ordered.price >= @ordered.cost }

  plan = @ask_to_cancel(wanted, lots, floor)
  @approve_cancellation(by_manager) catch refusal {
    @drop_cancellation()
    fail refusal
  }

  plan
}

fn without_units(earlier: Ledger, units: Wanted) -> Ledger {
  proved require stand_ordered(earlier, units)
  claim result.keeps_lines_of(earlier)
    and every key: Text { result.group(key) == earlier.group(key) }
  claim every key: Text {
    result.ordered(key) == earlier.ordered(key) - cancellation.units_wanted(units, key)
  }

  var ledger = copy earlier
  for key, quantity in units { ledger.cancel(key, quantity) }
  ledger
}

// ## Terms for claims

spec fn Quote.can_change(self, revision: Int) -> Bool {
  revision == @revision
    and not @is_closed
    and @waiting_acceptance is none
    and @waiting_cancellation is none
}

spec fn Quote.may_offer(self, offer: Offer) -> Bool {
  (every key, line in offer.lines { @ledger.ordered(key) <= line.quantity })
    and keeps_groups(offer, @ledger)
    and @ledger.entries.size + new_lines(offer, @ledger) <= 5_000
}

// No line leaves its group, and no two lines that have been ordered become alternatives.
spec fn keeps_groups(offer: Offer, ledger: Ledger) -> Bool {
  every key, line in offer.lines {
    ledger.may_list(key, line.group) and every other_key, other in offer.lines {
      if other_key != key and line.group is not none and other.group == line.group {
        ledger.ordered(key) == 0 or ledger.ordered(other_key) == 0
      }
    }
  }
}

spec fn new_lines(offer: Offer, ledger: Ledger) -> Int {
  offer.lines.entry_list().count(entry => not ledger.entries.has(entry.key))
}

spec fn Quote.is_on_offer(self, revision: Int, now: Moment) -> Bool {
  @can_change(revision)
    and (@offer.expires_at is none or @offer.expires_at is some(end) and now < end)
}

// Whether each line has that much left, has its main item, and has no alternative that's ordered
// or wanted too.
pub spec fn Quote.allows(self, wanted: Wanted) -> Bool {
  every key, quantity in wanted {
    @offer.lines.get(key) is some(line)
      and @ledger.ordered(key) + quantity <= line.quantity
      and (if line.requires is some(main) { @ledger.ordered(main) > 0 or wanted.has(main) })
      and not @ledger.is_excluded(key)
      and every other, _ in wanted { not @ledger.are_alternatives(key, other) }
  }
}

// Whether `refusal` gives the first thing that's wrong with an acceptance, and nothing more.
pub spec fn Quote.is_first_fault_in_accepting(
  self,
  refusal: Refusal,
  revision: Int,
  wanted: Wanted,
  now: Moment,
) -> Bool {
  if @is_closed { return refusal == Refusal { reason: :closed } }
  if revision != @revision { return refusal == Refusal { reason: :stale_revision } }
  if @waiting_acceptance is not none { return refusal == Refusal { reason: :acceptance_waiting } }
  if @waiting_cancellation is not none {
    return refusal == Refusal { reason: :cancellation_waiting }
  }

  if @offer.expires_at is some(end) and now >= end {
    return refusal == Refusal { reason: :expired }
  }

  entries = wanted.entry_list()
  if entries.first_where(each => @fault_of(each.key, each.value, wanted) is not none)
      is some(each) {
    return refusal.line == some(each.key)
      and @fault_of(each.key, each.value, wanted) == some(refusal.reason)
  }

  is_first_clash(refusal, @ledger, entries.map(each => each.key))
}

pub spec fn Quote.fault_of(self, key: Text, quantity: Int, wanted: Wanted) -> Reason? {
  line = @offer.lines.get(key) else return :unknown_line
  if @ledger.ordered(key) + quantity > line.quantity { return :over_quantity }
  main = line.requires else return none
  if @ledger.ordered(main) > 0 or wanted.has(main) { none } else { :needs_main_item }
}

spec fn is_first_clash(refusal: Refusal, ledger: Ledger, keys: [Text]) -> Bool {
  any at, key in keys {
    refusal == Refusal { reason: :excluded, line: key }
      and clashes(ledger, keys, at)
      and every before in 0..at { not clashes(ledger, keys, before) }
  }
}

// Whether the key at that position has an alternative that's ordered, or is listed before it.
spec fn clashes(ledger: Ledger, keys: [Text], at: Int) -> Bool {
  key = keys.get(at) else return false
  ledger.is_excluded(key) or any before in 0..at { ledger.are_alternatives(key, keys[before]) }
}

// Whether the line is on offer in that quantity, and has the price for all of its units so far.
spec fn Quote.is_as_quoted(self, line: OrderLine) -> Bool {
  quoted = @offer.lines.get(line.key) else return false
  total = @ledger.ordered(line.key) + line.quantity
  total <= quoted.quantity
    and line.unit_price == quoted.price_at(total)
    and line.unit_cost == quoted.unit_cost
}

// Whether this quote's orders are those of `earlier`, and `lines` at their own prices.
spec fn Quote.has_ordered(self, lines: [OrderLine], earlier: Quote) -> Bool {
  @ordered.price == earlier.ordered.price + lines.sum(line => line.quantity * line.unit_price)
    and @ordered.cost == earlier.ordered.cost + lines.sum(line => line.quantity * line.unit_cost)
    and every key: Text {
      @ledger.ordered(key) == earlier.ledger.ordered(key) + units(lines, key)
    }
}

spec fn units(lines: [OrderLine], key: Text) -> Int {
  lines.sum(line => if line.key == key { line.quantity } else { 0 })
}

// Whether no line has an alternative that's ordered, or that's among the others.
spec fn go_together(ledger: Ledger, lines: [OrderLine]) -> Bool {
  every line in lines {
    not ledger.is_excluded(line.key)
      and every other in lines { not ledger.are_alternatives(line.key, other.key) }
  }
}

spec fn Quote.may_cancel(self, wanted: Wanted, lots: [Lot]) -> Bool {
  @waiting_acceptance is none
    and @waiting_cancellation is none
    and cancellation.may_cancel(wanted, lots, @ledger)
}

// Whether `refusal` gives the first thing that's wrong with a cancellation, whoever asks for it.
spec fn Quote.is_first_fault_in_cancelling(
  self,
  refusal: Refusal,
  wanted: Wanted,
  lots: [Lot],
) -> Bool {
  if @waiting_acceptance is not none { return refusal == Refusal { reason: :acceptance_waiting } }
  if @waiting_cancellation is not none {
    return refusal == Refusal { reason: :cancellation_waiting }
  }

  cancellation.is_first_fault(refusal, wanted, lots, @ledger)
}
