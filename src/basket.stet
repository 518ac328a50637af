// Terms for claims about what can still be ordered from a quote. Nothing here runs.
import ./line { Line }
import ./order { Wanted }
import ./quote { Quote }

// The keys of some lines that a customer might go on to order, in any quantities.
pub type Basket = SpecSet<Text>

// Whether some of the line is left, and no alternative of it has been ordered.
pub spec fn is_left(quote: Quote, line: Line) -> Bool {
  quote.ledger.ordered(line.key) < line.quantity and not quote.ledger.is_excluded(line.key)
}

pub spec fn has_main_item(quote: Quote, basket: Basket, line: Line) -> Bool {
  if line.requires is some(main) { quote.ledger.ordered(main) > 0 or basket.has(main) }
}

// Whether each line is one that's left, and no two are alternatives.
pub spec fn counts_groups_once(quote: Quote, basket: Basket) -> Bool {
  every key: Text {
    if basket.has(key) {
      quote.offer.lines.get(key) is some(line) and is_left(quote, line) and every other: Text {
        not (basket.has(other) and quote.ledger.are_alternatives(key, other))
      }
    }
  }
}

pub spec fn can_order(quote: Quote, basket: Basket) -> Bool {
  counts_groups_once(quote, basket) and every key, line in quote.offer.lines {
    if basket.has(key) { has_main_item(quote, basket, line) }
  }
}

// Whether only optional lines could be ordered after all of the basket's.
pub spec fn finishes(quote: Quote, basket: Basket) -> Bool {
  every key, line in quote.offer.lines {
    if not line.optional and is_left(quote, line) and has_main_item(quote, basket, line) {
      any other, _ in quote.offer.lines {
        basket.has(other) and (other == key or quote.ledger.are_alternatives(key, other))
      }
    }
  }
}

// The least that the basket can cost. A line that isn't optional is ordered in full.
pub spec fn least_cost(quote: Quote, basket: Basket) -> Int {
  quote.offer.lines.values()
    .sum(line => if basket.has(line.key) { least_of(quote, line) } else { 0 })
}

pub spec fn most_cost(quote: Quote, basket: Basket) -> Int {
  quote.offer.lines.values()
    .sum(line => if basket.has(line.key) { most_of(quote, line) } else { 0 })
}

pub spec fn least_of(quote: Quote, line: Line) -> Int {
  ordered = quote.ledger.ordered(line.key)
  if line.optional {
    line.cheapest_order(ordered, line.quantity)
  } else {
    line.at_once(ordered, line.quantity)
  }
}

pub spec fn most_of(quote: Quote, line: Line) -> Int {
  line.one_by_one(quote.ledger.ordered(line.key), line.quantity)
}

// `can_order` is just what an acceptance of those lines is held to, apart from its quantities.
pub proof fn is_what_accept_allows(quote: Quote, basket: Basket, wanted: Wanted) {
  require every key: Text { basket.has(key) == wanted.has(key) }

  claim quote.allows(wanted)
    == (can_order(quote, basket) and every key, quantity in wanted {
      quote.offer.lines.get(key) is some(line)
        and quote.ledger.ordered(key) + quantity <= line.quantity
    })
}
