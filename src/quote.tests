import ./line { Line }
import ./samples { item }

fn quote_of(lines: [Line]) -> Quote { Quote(Offer(lines)) }

fn Quote.revise_to(edit self, lines: [Line]) { @revise(@revision, Offer(lines)) }

// ## Revising

test "a revision has to replace the current one" {
  var quote = quote_of([item("a", 100)])
  quote.revise(1, Offer([item("a", 90)]))
  expect quote.revision == 2 and quote.offer.lines["a"].unit_price == 90
  expect quote.revise(each(1, 3), Offer([item("a", 80)])) fails Refusal {
    reason: :stale_revision,
    ..,
  }
}

test "a quote's revisions can list 5,000 different lines, and no more" {
  var quote = quote_of([item("r0-0", 1)])
  for round in 0..10 {
    quote.revise_to(List.filled_by(500, i => item("r{round}-{i}", 1)))
  }

  expect quote.revise_to([item("new", 1)]) fails Refusal { reason: :too_many_lines, .. }
  quote.revise_to([item("r3-7", 2)])
}
