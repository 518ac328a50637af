// Loads a quote from its tables, and saves it.
import error
import json { AsText, Json }
import sql { Row }
import server/db { Tx }
import server/row
import server/row_ids { Id }
import ./access { Quotes, Seller, User }
import ./cancellation { Lot }
import ./history { StandingLine }
import ./ledger { Ledger }
import ./line { Line, Quantity }
import ./offer { Offer }
import ./order { OrderLine, Totals, Wanted }
import ./outlook { Outlook }
import ./quote { Parts, Quote, WaitingCancellation }
import ./refusal { Reason, Refusal }

pub data Heading { id: Id<Quotes>, title: Text, customer_id: Int, salesperson_id: Int }
pub Heading is Json
pub Heading is Row

pub data Stored { heading: Heading, quote: Quote }

data QuoteRow is Row {
  heading: Heading,
  revision: Int,
  ordered_price: Int,
  ordered_cost: Int,
  is_closed: Bool,
}

data EntryRow is Row { key: Text, group_name: Text?, ordered: Size }

pub data SavedOffer { lines: List<Line>, expires_at: Moment? }
pub SavedOffer is Json { is_saved = true }

pub data Revision { number: Int, author_id: Int, created_at: Moment, offer: AsText<SavedOffer> }
pub Revision is Row

// ## Loading

// Fails with 404 unless the user may see the quote.
pub fn load(edit tx: Tx, user: User, id: Int) -> Stored {
  load_rest(edit tx, user, error.found(tx.find<QuoteRow>(access.quotes(user), id)))
}

fn load_rest(edit tx: Tx, user: User, found: QuoteRow) -> Stored {
  id = found.heading.id.value
  saved = row.required(find_revision(edit tx, user, id, found.revision)).offer.value
  entries = tx.all<EntryRow>("select * from {access.quote_lines(user)} where quote_id = {id}")
  accepted = waiting_acceptance(edit tx, user, id)
  asked = waiting_cancellation(edit tx, user, id)
  quote = Quote.restore(Parts {
    revision: found.revision,
    offer: Offer(saved.lines, saved.expires_at),
    ledger: ledger_of(entries),
    ordered: Totals { price: found.ordered_price, cost: found.ordered_cost },
    waiting_acceptance: accepted,
    waiting_cancellation: asked,
    is_closed: found.is_closed,
  }) catch e {
    fail error.other("quote {id} was saved with a broken rule: {e.reason}")
  }

  Stored { heading: found.heading, quote }
}

pub fn find_revision(edit tx: Tx, user: User, id: Int, number: Int) -> Revision? {
  tx.one<Revision>(
    "select * from {access.revisions(user)} where quote_id = {id} and number = {number}"
  )
}

fn waiting_acceptance(edit tx: Tx, user: User, id: Int) -> List<OrderLine>? {
  acceptance_id = try tx.one<Int>(
    "select id from {access.acceptances(user)} where quote_id = {id} and status = 'waiting'"
  )

  accepted_lines(edit tx, user, id, acceptance_id)
}

pub fn accepted_lines(edit tx: Tx, user: User, id: Int, acceptance_id: Int) -> List<OrderLine> {
  tx.all<OrderLine>("""
    select * from {access.acceptance_lines(user)}
    where quote_id = {id} and acceptance_id = {acceptance_id} order by key
    """)
}

data WaitingRow is Row { id: Int, needs_manager: Bool, combined_price: Int, combined_cost: Int }
data UnitsRow is Row { key: Text, units: Quantity }

fn waiting_cancellation(edit tx: Tx, user: User, id: Int) -> WaitingCancellation? {
  found = try tx.one<WaitingRow>(
    "select * from {access.cancellations(user)} where quote_id = {id} and status = 'waiting'"
  )

  rows = tx.all<UnitsRow>("""
    select key, sum(quantity)::bigint as units from {access.cancellation_lines(user)}
    where quote_id = {id} and cancellation_id = {found.id} group by key
    """)

  WaitingCancellation {
    units: Map.of(rows, each => (each.key, each.units)),
    staying: Totals { price: found.combined_price, cost: found.combined_cost },
    needs_manager: found.needs_manager,
  }
}

fn ledger_of(entries: [EntryRow]) -> Ledger {
  var ledger = Ledger()
  for entry in entries {
    ledger.list(entry.key, entry.group_name)
    if entry.ordered > 0 { ledger.order(entry.key, Quantity(entry.ordered)) }
  }

  ledger
}

// ## Lots, for a cancellation

// Returns the lots of the wanted lines and of their accessories, newest first. It locks the quote,
// so they stay as they are until the commit.
pub fn lots_for(edit tx: Tx, user: User, id: Int, wanted: Wanted) -> List<Lot> {
  _ = lock(edit tx, user, id)
  revisions = history.revisions_of_orders(edit tx, user, id)
  standing = history.standing_lines(edit tx, user, id)

  // A revision can be large, so only one is in memory at a time.
  var lots = List<Lot>()
  for same_revision in standing.chunks_by(each => revisions[each.order_id]) {
    terms = terms_in(edit tx, user, id, revisions[same_revision[0].order_id])
    for each in same_revision {
      line = terms[each.key]
      if is_wanted_or_accessory(line, wanted) { lots.push(lot_of(each, line)) }
    }
  }

  lots
}

// Returns the lines of one revision, by key.
fn terms_in(edit tx: Tx, user: User, id: Int, number: Int) -> Map<Text, Frozen<Line>> {
  revision = row.required(find_revision(edit tx, user, id, number))
  Map.of(revision.offer.value.lines, line => (Text(line.key), Frozen.of(line)))
}

fn is_wanted_or_accessory(line: Line, wanted: Wanted) -> Bool {
  wanted.has(line.key) or line.requires is some(main) and wanted.has(main)
}

fn lot_of(standing: StandingLine, terms: Frozen<Line>) -> Lot {
  StandingLine { order_id, quantity, unit_price, unit_cost, .. } = standing
  Lot { order_id, quantity, unit_price, unit_cost, terms }
}

// ## Saving

pub fn add(edit tx: Tx, seller: Seller, title: Str, customer_id: Int, take quote: Quote) -> Stored {
  user = seller.user
  heading = row.required(tx.execute_one<Heading>("""
    insert into {access.quotes(user)} (title, customer_id, salesperson_id, revision)
    values ({title}, {customer_id}, {user.id}, {quote.revision}) returning *
    """))

  add_revision(edit tx, user, heading.id.value, quote)
  save_ledger(edit tx, user, heading.id.value, Ledger(), quote.ledger)
  save_state(edit tx, user, heading.id.value, quote)
  Stored { heading, quote }
}

// Every change to a quote goes through this or `decide`. Each locks the quote until the commit, so
// changes take turns, and each sees all that the last one saved.
pub fn update<T: Owned>(
  edit tx: Tx,
  user: User,
  id: Int,
  change: pure fn(edit Quote) -> T fails Refusal,
) -> (T, Stored) {
  update_locked(edit tx, user, lock(edit tx, user, id), change)
}

// An acceptance or a cancellation, by its row's id.
pub type Request = acceptance(Int) | cancellation(Int)

// Updates the request's quote with a decision on it. `change` acts on whichever request waits, so
// this refuses unless that's the one that was named.
pub fn decide(
  edit tx: Tx,
  user: User,
  request: Request,
  change: pure fn(edit Quote) fails Refusal,
) {
  locked = lock(edit tx, user, find_request(edit tx, user, request).quote_id)

  // It's read again, since someone else may have decided on it before the lock was taken.
  if not find_request(edit tx, user, request).is_waiting {
    reason: Reason = match request {
      :acceptance(_) => :acceptance_not_waiting
      :cancellation(_) => :cancellation_not_waiting
    }

    fail Refusal { reason }.to_error()
  }

  _ = update_locked(edit tx, user, locked, change)
}

data RequestRow is Row { quote_id: Int, is_waiting: Bool }

// Fails with 404 unless the user may see the request.
fn find_request(edit tx: Tx, user: User, request: Request) -> RequestRow {
  error.found(match request {
    :acceptance(id) => tx.one<RequestRow>(
      "select quote_id, status = 'waiting' as is_waiting from {access.acceptances(user)} where id = {id}"
    )
    :cancellation(id) => tx.one<RequestRow>(
      "select quote_id, status = 'waiting' as is_waiting from {access.cancellations(user)} where id = {id}"
    )
  })
}

// Returns the quote's row as it is under the lock. Fails with 404 unless the user may see it.
fn lock(edit tx: Tx, user: User, id: Int) -> QuoteRow {
  error.found(tx.find_for_update<QuoteRow>(access.quotes(user), id))
}

// This is inline so that the prover can follow `change` from its route, for the claims in
// main.stet.
inline fn update_locked<T: Owned>(
  edit tx: Tx,
  user: User,
  locked: QuoteRow,
  change: pure fn(edit Quote) -> T fails Refusal,
) -> (T, Stored) {
  Stored { heading, quote: before } = load_rest(edit tx, user, locked)
  id = heading.id.value

  var quote = copy before
  outcome = change(edit quote) catch e { fail e.to_error() }

  if quote.revision != before.revision { add_revision(edit tx, user, id, quote) }
  save_ledger(edit tx, user, id, before.ledger, quote.ledger)
  save_state(edit tx, user, id, quote)
  (outcome, Stored { heading, quote })
}

// Saves this build's outlook for a quote that hasn't changed.
pub fn refresh_outlook(edit tx: Tx, user: User, id: Int) {
  stored = load_rest(edit tx, user, lock(edit tx, user, id))
  save_state(edit tx, user, id, stored.quote)
}

// The outlook and the expiry follow from the rest, and are only here for the pipeline report.
//
// The count in `outlook_saves` is only there to change with each save. A build from before
// `outlook_version` leaves it alone, and that's how the trigger `clear_outlook_version` knows to
// mark that build's values as version 0, for the pipeline to work out again.
fn save_state(edit tx: Tx, user: User, id: Int, quote: Quote) {
  obtainable = outlook.of(quote)
  range = obtainable else Outlook { lowest: 0, highest: 0 }
  tx.must_change("""
    update {access.quotes(user)}
    set revision = {quote.revision}, is_closed = {quote.is_closed},
      ordered_price = {quote.ordered.price}, ordered_cost = {quote.ordered.cost},
      expires_at = {quote.offer.expires_at}, is_obtainable = {obtainable is not none},
      lowest = {range.lowest}, highest = {range.highest}, is_exact = {range.is_exact},
      outlook_version = {outlook.version}, outlook_saves = outlook_saves + 1
    where id = {id}
    """)
}

fn add_revision(edit tx: Tx, author: User, id: Int, quote: Quote) {
  offer =
    AsText(SavedOffer { lines: quote.offer.lines.values(), expires_at: quote.offer.expires_at })
  tx.execute("""
    insert into {access.revisions(author).under_parent(id)} (number, author_id, offer)
    values ({quote.revision}, {author.id}, {offer})
    """)
}

fn save_ledger(edit tx: Tx, user: User, id: Int, before: Ledger, after: Ledger) {
  var changed = List<EntryRow>()
  for key, entry in after.entries {
    if before.entries.get(key) == some(entry) { continue }
    changed.push(EntryRow { key, group_name: entry.group, ordered: entry.ordered })
  }

  _ = tx.insert_all(
    access.quote_lines(user).under_parent(id),
    changed,
    on_conflict: "(key) do update set group_name = excluded.group_name, ordered = excluded.ordered",
  )
}
