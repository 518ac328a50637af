// Where each line of a quote stands, given what has been ordered.
import json { Json }
import ./basket { Basket, can_order }
import ./line { Line }
import ./quote { Quote }

pub type Standing =
  | open             // Some of it is left to order.
  | needs_main_item  // It can be ordered with its main item, or after it.
  | ordered          // All of it has been ordered.
  | excluded         // An order has ruled it out, or has ruled out the main item that it needs.

pub Standing is Json

// Returns the standing of each line in the current revision, by key.
pub fn of_lines(quote: Quote) -> Map<Text, Standing> {
  claim every _, line in quote.offer.lines { is_right(quote, line, result) }

  // A line is shown as open just when it can be ordered by itself.
  claim every key, _ in quote.offer.lines {
    (result.get(key) is some(:open)) == can_order(quote, Basket.of([key]))
  }

  // One that's shown as ordered or excluded can't be ordered, whatever is ordered with it.
  claim every basket: Basket {
    if can_order(quote, basket) { is_clear_of(basket, result) }
  }

  var standings = Map<Text, Standing>()
  for key, line in quote.offer.lines {
    invariant every each, _ in quote.offer.lines { standings.has(each) == not _rest.has(each) }
    invariant every each, listed in quote.offer.lines {
      _rest.has(each) or is_right(quote, listed, standings)
    }

    invariant every basket: Basket {
      if can_order(quote, basket) { is_clear_of(basket, standings) }
    }

    standings[key] = of_line(quote, line, standings)
  }

  standings
}

// Whether the line's standing follows from the ledger, and from its main item's standing.
pub spec fn is_right(quote: Quote, line: Line, standings: Map<Text, Standing>) -> Bool {
  shown = standings.get(line.key) else return false
  if quote.ledger.ordered(line.key) >= line.quantity { return shown is :ordered }
  if quote.ledger.is_excluded(line.key) { return shown is :excluded }
  if line.requires is some(main) and quote.ledger.ordered(main) == 0 {
    return match standings.get(main) {
      some(:open) | some(:needs_main_item) => shown is :needs_main_item
      some(:excluded) => shown is :excluded
      some(:ordered) | none => false
    }
  }

  shown is :open
}

pub spec fn is_clear_of(basket: Basket, standings: Map<Text, Standing>) -> Bool {
  every key, shown in standings { not (basket.has(key) and shown is :ordered | :excluded) }
}

fn of_line(quote: Quote, line: Line, earlier: Map<Text, Standing>) -> Standing {
  if quote.ledger.ordered(line.key) >= line.quantity { return :ordered }
  if quote.ledger.is_excluded(line.key) { return :excluded }

  main = line.requires else return :open
  if quote.ledger.ordered(main) > 0 { return :open }
  if earlier[main] is :excluded { :excluded } else { :needs_main_item }
}
