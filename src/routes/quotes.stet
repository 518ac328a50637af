// The routes that write and show quotes.
import error
import json { Json }
import server/db { Page, Tx }
import server/http { Created }
import server/verbs { Verbs }
import ../access { Seller, User }
import ../offer { Lines, Offer }
import ../quote { Quote }
import ../store { Heading }
import ../views { QuoteView, RevisionView }
import ./inputs { Paging }

pub fn add_routes(edit router: http.Router<access.Bearer>) {
  router.read("GET /quotes", list_quotes)
  router.query("GET /quotes/:id", show_quote)
  router.query("GET /quotes/:id/revisions/:number", show_revision)
  router.change("POST /quotes/:id/close", close)

  // This has room for the most lines that an offer may have, each as large as it may be.
  router.with(http.Options { max_body: 4_000_000 }, group => {
    group.change("POST /quotes", add_quote)
    group.change("POST /quotes/:id/revisions", revise)
  })
}

fn list_quotes(user: User, paging: Paging) -> Page<Heading> {
  db.page<Heading>(access.quotes(user), "id", paging.page())
}

fn show_quote(user: User, edit tx: Tx, id: Int) -> QuoteView {
  views.of_quote(store.load(edit tx, user, id), user)
}

type Title = Text where 1 <= it.char_count() <= 200
data NewQuote is Json { title: Title, customer_id: Int, lines: Lines, expires_at: Moment? }

fn add_quote(seller: Seller, edit tx: Tx, new: NewQuote) -> Created<QuoteView> {
  customer_id = error.check_field(
    "customer_id",
    tx.one<Int>("select id from {access.customers(seller)} where id = {new.customer_id}"),
    "isn't a customer's",
  )

  quote = Quote(Offer(new.lines, new.expires_at)) catch e { fail e.to_error() }
  Created(views.of_quote(store.add(edit tx, seller, new.title, customer_id, quote), seller.user))
}

// If `expires_at` is left out, the quote keeps the one that it has. Null removes it.
data NewRevision is Json { replaces: Int, lines: Lines, expires_at: Moment?? }

fn revise(seller: Seller, edit tx: Tx, id: Int, new: NewRevision) -> Created<QuoteView> {
  (_, stored) = store.update(edit tx, seller.user, id, quote => {
    expires_at = if new.expires_at is some(sent) { sent } else { quote.offer.expires_at }
    quote.revise(new.replaces, Offer(new.lines, expires_at))
  })

  Created(views.of_quote(stored, seller.user))
}

fn show_revision(user: User, edit tx: Tx, id: Int, number: Int) -> RevisionView {
  views.of_revision(error.found(store.find_revision(edit tx, user, id, number)), user)
}

// The dealer may withdraw a quote, and the customer may decline the rest of it.
fn close(user: User, edit tx: Tx, id: Int) -> QuoteView {
  (_, stored) = store.update(edit tx, user, id, quote => quote.close())
  views.of_quote(stored, user)
}
