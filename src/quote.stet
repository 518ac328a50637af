// A quote as it stands, and the rules for changing it. Nothing here uses the database or the clock.
import ./ledger { Ledger }
import ./line { Quantity }
import ./offer { Offer }
import ./order { OrderLine, Totals, Wanted }
import ./refusal { Refusal }

// The most lines that all of a quote's revisions may list. It keeps the quote's totals in an Int.
const max_lines_ever = 5_000

pub type Quote {
  pub readonly revision: Int,  // The first is 1.
  pub readonly offer: Offer,
  pub readonly ledger: Ledger,
  pub readonly ordered: Totals = Totals {},  // All of its orders together.
}
  claim agree(@offer, @ledger)
  claim every method { @ledger.follows(old @ledger) }

// Whether the ledger has each of the offer's lines, in the group that the offer shows.
fn agree(offer: Offer, ledger: Ledger) -> Bool {
  every key, line in offer.lines { ledger.entries.has(key) and ledger.group(key) == line.group }
}

pub fn Quote.new(take offer: Offer) -> Quote {
  ledger = with_lines_of(offer, Ledger())
  Quote { revision: 1, offer, ledger }
}

// Puts a quote together from its saved parts.
pub fn Quote.restore(
  revision: Int,
  take offer: Offer,
  take ledger: Ledger,
  ordered: Totals,
) -> Quote {
  require agree(offer, ledger)

  Quote { revision, offer, ledger, ordered }
}

// ## Revising

// `replaces` is the revision that the seller worked from, so nobody's edits are lost unseen.
pub fn Quote.revise(edit self, replaces: Int, take offer: Offer) {
  claim if succeeds { replaces == old @revision and @revision == replaces + 1 }
  claim every key: Text { @ledger.ordered(key) == (old @ledger).ordered(key) }
  claim @ordered == old @ordered

  if replaces != @revision { fail Refusal { reason: :stale_revision } }
  for key, line in offer.lines {
    if line.quantity < @ledger.ordered(key) { fail Refusal { reason: :below_ordered, line: key } }
  }

  ledger = with_lines_of(offer, @ledger)
  if ledger.entries.size > max_lines_ever { fail Refusal { reason: :too_many_lines } }

  @revision += 1
  @offer = offer
  @ledger = ledger
}

fn with_lines_of(offer: Offer, earlier: Ledger) -> Ledger {
  claim if succeeds { agree(offer, result) and result.follows(earlier) }
  claim if succeeds {
    every key: Text { result.ordered(key) == earlier.ordered(key) }
  }

  var ledger = earlier
  for _, line in offer.lines {
    invariant every key, listed in offer.lines {
      _rest.has(key) or (ledger.entries.has(key) and ledger.group(key) == listed.group)
    }

    ledger.list(line.key, line.group)
  }

  ledger
}

// ## Accepting

// `revision` is the one that the customer saw, so they're never held to terms that came later.
pub fn Quote.accept(edit self, revision: Int, wanted: Wanted) -> List<OrderLine> {
  claim if fails { identical(self, old self) }
  claim if succeeds { revision == @revision }

  // The customer gets just the lines that they asked for, on the quoted terms.
  claim if succeeds {
    result.map(line => (line.key, line.quantity)) == wanted.map((k, n) => (k, n))
  }

  claim if succeeds {
    every line in result { (old self).is_as_quoted(line) }
  }

  claim if succeeds { @has_ordered(result, old self) }

  // No accessory is ordered without its main item.
  claim if succeeds {
    every line in result {
      if @offer.lines[line.key].requires is some(main) { @ledger.ordered(main) > 0 }
    }
  }

  if revision != @revision { fail Refusal { reason: :stale_revision } }
  var lines = List<OrderLine>()
  for key, quantity in wanted { lines.push(@order_line(key, quantity, wanted)) }

  @ledger = with_orders(@ledger, lines)
  @ordered = @ordered.plus(lines)
  lines
}

// Whether the line is on offer in that quantity, and has the price for all of its units so far.
spec fn Quote.is_as_quoted(self, line: OrderLine) -> Bool {
  quoted = @offer.lines.get(line.key) else return false
  total = @ledger.ordered(line.key) + line.quantity
  total <= quoted.quantity
    and line.unit_price == quoted.price_at(total)
    and line.unit_cost == quoted.unit_cost
}

// Whether this quote's orders are those of `earlier`, and `lines` at their own prices.
spec fn Quote.has_ordered(self, lines: [OrderLine], earlier: Quote) -> Bool {
  @ordered.price == earlier.ordered.price + lines.sum(line => line.quantity * line.unit_price)
    and @ordered.cost == earlier.ordered.cost + lines.sum(line => line.quantity * line.unit_cost)
    and every key: Text {
      @ledger.ordered(key) == earlier.ledger.ordered(key) + units(lines, key)
    }
}

spec fn units(lines: [OrderLine], key: Text) -> Int {
  lines.sum(line => if line.key == key { line.quantity } else { 0 })
}

fn Quote.order_line(self, key: Text, quantity: Quantity, wanted: Wanted) -> OrderLine {
  line = @offer.lines.get(key) else fail Refusal { reason: :unknown_line, line: key }
  total = @ledger.ordered(key) + quantity
  if total > line.quantity { fail Refusal { reason: :over_quantity, line: key } }
  if line.requires is some(main) and @ledger.ordered(main) == 0 and not wanted.has(main) {
    fail Refusal { reason: :needs_main_item, line: key }
  }

  OrderLine {
    key,
    description: line.description,
    quantity,
    unit_price: line.price_at(total),
    unit_cost: line.unit_cost,
  }
}

fn with_orders(earlier: Ledger, lines: [OrderLine]) -> Ledger {
  claim if succeeds { result.follows(earlier) }
  claim if succeeds {
    every key: Text { result.group(key) == earlier.group(key) }
  }

  claim if succeeds {
    every key: Text {
      result.ordered(key) == earlier.ordered(key) + units(lines, key)
    }
  }

  var ledger = copy earlier
  for line in lines { ledger.order(line.key, line.quantity) }
  ledger
}
