import ./offer { Offer }
import ./samples { item }

test "an order closes off its alternatives, and the accessories that depend on them" {
  var quote = Quote(Offer([
    item("small", 1000, 2, group: "digger"),
    item("bucket", 100, requires: "small"),
    item("large", 2000, group: "digger"),
    item("hammer", 100, requires: "large"),
    item("chisel", 10, requires: "hammer"),
  ]))

  expect of_lines(quote).values()
    == [:open, :needs_main_item, :open, :needs_main_item, :needs_main_item]

  _ = quote.accept(1, Map.of_pairs([("small", 1)]), 0, Moment.epoch())
  expect of_lines(quote).values() == [:open, :open, :excluded, :excluded, :excluded]

  _ = quote.accept(1, Map.of_pairs([("small", 1)]), 0, Moment.epoch())
  expect of_lines(quote)["small"] == :ordered
}
