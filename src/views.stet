// What a caller is shown of a quote. The dealer's costs are left out for a customer.
import format { Flat }
import json { Json }
import server/row_ids { Id }
import ./access { Quotes, User }
import ./line { Line, PriceBreak }
import ./standing { Standing }
import ./store { Revision, Stored }

pub data LineView {
  key: Text,
  description: Text,
  quantity: Int,
  unit_price: Int,
  unit_cost: Int?,
  breaks: List<PriceBreak>,
  optional: Bool,
  group: Text?,
  requires: Text?,
}

pub LineView is Json

fn of_line(line: Line, viewer: User) -> LineView {
  LineView {
    key: line.key,
    description: line.description,
    quantity: line.quantity,
    unit_price: line.unit_price,
    unit_cost: if viewer.sees_costs() { line.unit_cost } else { none },
    breaks: line.breaks,
    optional: line.optional,
    group: line.group,
    requires: line.requires,
  }
}

pub data CurrentLine { terms: Flat<LineView>, ordered: Int, standing: Standing }
pub CurrentLine is Json

pub data QuoteView {
  id: Id<Quotes>,
  title: Text,
  customer_id: Int,
  salesperson_id: Int,
  revision: Int,
  expires_at: Moment?,
  is_closed: Bool,
  has_waiting_acceptance: Bool,
  has_waiting_cancellation: Bool,
  ordered_total: Int,
  lines: List<CurrentLine>,
}

pub QuoteView is Json
pub QuoteView is row_ids.Searchable { skip lines }

pub fn of_quote(stored: Stored, viewer: User) -> QuoteView {
  Stored { heading, quote } = stored
  standings = standing.of_lines(quote)
  QuoteView {
    id: heading.id,
    title: heading.title,
    customer_id: heading.customer_id,
    salesperson_id: heading.salesperson_id,
    revision: quote.revision,
    expires_at: quote.offer.expires_at,
    is_closed: quote.is_closed,
    has_waiting_acceptance: quote.waiting_acceptance is not none,
    has_waiting_cancellation: quote.waiting_cancellation is not none,
    ordered_total: quote.ordered.price,
    lines: quote.offer.lines.map((key, line) => CurrentLine {
      terms: Flat(of_line(line, viewer)),
      ordered: quote.ledger.ordered(key),
      standing: standings[key],
    }),
  }
}

pub data RevisionView {
  number: Int,
  author_id: Int,
  created_at: Moment,
  expires_at: Moment?,
  lines: List<LineView>,
}

pub RevisionView is Json

pub fn of_revision(revision: Revision, viewer: User) -> RevisionView {
  RevisionView {
    number: revision.number,
    author_id: revision.author_id,
    created_at: revision.created_at,
    expires_at: revision.offer.value.expires_at,
    lines: revision.offer.value.lines.map(line => of_line(line, viewer)),
  }
}
