// Proves that the dealer's costs make no difference to a refusal of a customer's acceptance, or to
// what the customer is shown of a quote. Nothing calls this code.
//
// Whether an acceptance waits does depend on them, as SPEC.md says it must.
import ./access { User }
import ./line { Line }
import ./order { Floor, Wanted }
import ./quote { Quote }
import ./refusal { Refusal }
import ./standing { Standing }
import ./store { Revision, Stored }
import ./views

spec fn are_same_but_cost(a: [Line], b: [Line]) -> Bool {
  a.size == b.size and every at, line in a { b[at] == Line { ..line, unit_cost: b[at].unit_cost } }
}

spec fn differ_only_in_costs(a: Quote, b: Quote) -> Bool {
  are_same_but_cost(a.offer.lines.values(), b.offer.lines.values())
    and a.offer.expires_at == b.offer.expires_at
    and a.revision == b.revision
    and identical(a.ledger, b.ledger)
    and a.ordered.price == b.ordered.price
    and (a.waiting_acceptance is none) == (b.waiting_acceptance is none)
    and (a.waiting_cancellation is none) == (b.waiting_cancellation is none)
    and a.is_closed == b.is_closed
}

// Two quotes that differ only in their costs and their floor refuse an acceptance in the same
// words, or else both take it.
pub fn refusal_ignores_costs(
  edit a: Quote,
  edit b: Quote,
  floors: (Floor, Floor),
  revision: Int,
  wanted: Wanted,
  now: Moment,
) -> Bool fails nothing {
  proved require differ_only_in_costs(a, b)
  claim result

  prove every key, quantity in wanted {
    a.fault_of(key, quantity, wanted) == b.fault_of(key, quantity, wanted)
  }

  refusal_of(edit a, revision, wanted, floors.0, now)
    == refusal_of(edit b, revision, wanted, floors.1, now)
}

fn refusal_of(
  edit quote: Quote,
  revision: Int,
  wanted: Wanted,
  floor: Floor,
  now: Moment,
) -> Refusal? {
  _ = quote.accept(revision, wanted, floor, now) catch refusal { return refusal }
  none
}

// Two quotes that differ only in their costs look the same to a customer.
pub fn shown_quote_ignores_costs(a: Stored, b: Stored, viewer: User) -> ProofOnly<Bool> {
  proved require viewer.role is :customer
    and a.heading == b.heading
    and differ_only_in_costs(a.quote, b.quote)
  claim result

  (first, second) = (standing.of_lines(a.quote), standing.of_lines(b.quote))
  proof standings_agree(a.quote, b.quote, first, second, a.quote.offer.lines.size)
  (shown, other) = (views.of_quote(a, viewer), views.of_quote(b, viewer))
  prove every at in 0..shown.lines.size { identical(shown.lines[at], other.lines[at]) }
  proof_only(identical(shown, other))
}

proof fn standings_agree(
  a: Quote,
  b: Quote,
  first: Map<Text, Standing>,
  second: Map<Text, Standing>,
  count: Int,
) {
  require differ_only_in_costs(a, b) and 0 <= count <= a.offer.lines.size
  require every _, line in a.offer.lines { standing.is_right(a, line, first) }
  require every _, line in b.offer.lines { standing.is_right(b, line, second) }
  decreases count

  spec lines = a.offer.lines.values()
  claim every line in lines[..count] { first.get(line.key) == second.get(line.key) }

  if count > 0 { standings_agree(a, b, first, second, count - 1) }
}

pub proof fn shown_revision_ignores_costs(a: Revision, b: Revision, viewer: User) {
  require viewer.role is :customer and are_same_but_cost(a.offer.value.lines, b.offer.value.lines)
  require (a.number, a.author_id, a.created_at) == (b.number, b.author_id, b.created_at)
  require a.offer.value.expires_at == b.offer.value.expires_at

  claim identical(views.of_revision(a, viewer), views.of_revision(b, viewer))
}
