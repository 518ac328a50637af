// Where each line of a quote stands, given what has been ordered.
import json { Json }
import ./line { Line }
import ./quote { Quote }

pub type Standing =
  | open             // Some of it is left to order.
  | needs_main_item  // It can be ordered with its main item, or after it.
  | ordered          // All of it has been ordered.
  | excluded         // An order has ruled it out, or has ruled out the main item that it needs.

pub Standing is Json

// Returns the standing of each line in the current revision, by key.
pub fn of_lines(quote: Quote) -> Map<Text, Standing> {
  var standings = Map<Text, Standing>()
  for key, line in quote.offer.lines { standings[key] = of_line(quote, line, standings) }
  standings
}

fn of_line(quote: Quote, line: Line, earlier: Map<Text, Standing>) -> Standing {
  if quote.ledger.ordered(line.key) >= line.quantity { return :ordered }
  if quote.ledger.is_excluded(line.key) { return :excluded }

  main = line.requires else return :open
  if quote.ledger.ordered(main) > 0 { return :open }
  if earlier[main] is :excluded { :excluded } else { :needs_main_item }
}
