// A quote as it stands, and the rules for changing it. Nothing here uses the database or the clock.
import ./ledger { Ledger }
import ./offer { Offer }
import ./refusal { Refusal }

// The most lines that all of a quote's revisions may list. It keeps the quote's totals in an Int.
const max_lines_ever = 5_000

pub type Quote {
  pub readonly revision: Int,  // The first is 1.
  pub readonly offer: Offer,
  pub readonly ledger: Ledger,
}
  claim agree(@offer, @ledger)
  claim every method { @ledger.follows(old @ledger) }

// Whether the ledger has each of the offer's lines, in the group that the offer shows.
fn agree(offer: Offer, ledger: Ledger) -> Bool {
  every key, line in offer.lines { ledger.entries.has(key) and ledger.group(key) == line.group }
}

pub fn Quote.new(take offer: Offer) -> Quote {
  ledger = with_lines_of(offer, Ledger())
  Quote { revision: 1, offer, ledger }
}

// Puts a quote together from its saved parts.
pub fn Quote.restore(revision: Int, take offer: Offer, take ledger: Ledger) -> Quote {
  require agree(offer, ledger)

  Quote { revision, offer, ledger }
}

// `replaces` is the revision that the seller worked from, so nobody's edits are lost unseen.
pub fn Quote.revise(edit self, replaces: Int, take offer: Offer) {
  claim if succeeds { replaces == old @revision and @revision == replaces + 1 }
  claim every key: Text { @ledger.ordered(key) == (old @ledger).ordered(key) }

  if replaces != @revision { fail Refusal { reason: :stale_revision } }
  for key, line in offer.lines {
    if line.quantity < @ledger.ordered(key) { fail Refusal { reason: :below_ordered, line: key } }
  }

  ledger = with_lines_of(offer, @ledger)
  if ledger.entries.size > max_lines_ever { fail Refusal { reason: :too_many_lines } }

  @revision += 1
  @offer = offer
  @ledger = ledger
}

fn with_lines_of(offer: Offer, earlier: Ledger) -> Ledger {
  claim if succeeds { agree(offer, result) and result.follows(earlier) }
  claim if succeeds {
    every key: Text { result.ordered(key) == earlier.ordered(key) }
  }

  var ledger = earlier
  for _, line in offer.lines {
    invariant every key, listed in offer.lines {
      _rest.has(key) or (ledger.entries.has(key) and ledger.group(key) == listed.group)
    }

    ledger.list(line.key, line.group)
  }

  ledger
}
