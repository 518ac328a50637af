// A quote as it stands, and the rules for changing it. Nothing here uses the database or the clock.
import ./ledger { Ledger }
import ./offer { Offer }

pub type Quote {
  pub readonly revision: Int,  // The first is 1.
  pub readonly offer: Offer,
  pub readonly ledger: Ledger,
}
  claim agree(@offer, @ledger)

// Whether the ledger has each of the offer's lines, in the group that the offer shows.
fn agree(offer: Offer, ledger: Ledger) -> Bool {
  every key, line in offer.lines { ledger.entries.has(key) and ledger.group(key) == line.group }
}

pub fn Quote.new(take offer: Offer) -> Quote {
  ledger = with_lines_of(offer, Ledger())
  Quote { revision: 1, offer, ledger }
}

// Puts a quote together from its saved parts.
pub fn Quote.restore(revision: Int, take offer: Offer, take ledger: Ledger) -> Quote {
  require agree(offer, ledger)

  Quote { revision, offer, ledger }
}

fn with_lines_of(offer: Offer, earlier: Ledger) -> Ledger {
  claim if succeeds { agree(offer, result) }

  var ledger = earlier
  for _, line in offer.lines {
    invariant every key, listed in offer.lines {
      _rest.has(key) or (ledger.entries.has(key) and ledger.group(key) == listed.group)
    }

    ledger.list(line.key, line.group)
  }

  ledger
}
