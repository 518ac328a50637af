// The routes that cancel ordered units. A customer's request waits for a seller's decision.
import error
import format
import json { Json }
import sql { Row }
import server/db { Page, Tx }
import server/http { Created }
import server/row
import server/row_ids { Id }
import server/verbs { Verbs }
import ../access { Cancellations, Customer, Seller, User }
import ../cancellation { CancelledLine }
import ../order { Margin }
import ../quote { Quote }
import ../refusal { Refusal }
import ../store
import ./inputs { OfQuote, Paging, SomeLines }
import ./margin_floor

pub fn add_routes(edit router: http.Router<access.Bearer>) {
  // This has room for every line that a quote's revisions may have listed.
  router.with(http.Options { max_body: 1_000_000 }, group => {
    group.change("POST /quotes/:id/cancellations", ask)
  })

  router.change("POST /cancellations/:id/approve", approve)
  router.change("POST /cancellations/:id/reject", reject)
  router.change("POST /cancellations/:id/withdraw", withdraw)
  router.read("GET /cancellations", list_cancellations)
  router.query("GET /cancellations/:id", show_cancellation)
}

// ## Showing

type Status = waiting | approved | rejected | withdrawn
Status is Json
Status is Row

data Summary is Json, Row {
  id: Id<Cancellations>,
  quote_id: Int,
  asked_by: Int,
  asked_at: Moment,
  credit: Int,
  status: Status,
  decided_by: Int?,
  decided_at: Moment?,
}

data CancellationRow is Row { summary: Summary, needs_manager: Bool, margin: Margin }
data LineView is Json, Row { order_id: Int, key: Text, quantity: Int, unit_price: Int }

data CancellationView is Json {
  summary: format.Flat<Summary>,
  needs_manager: Bool?,
  margin: Margin?,
  lines: List<LineView>,
}

CancellationView is row_ids.Searchable { skip lines }

fn show_cancellation(user: User, edit tx: Tx, id: Int) -> CancellationView {
  found = error.found(tx.find<CancellationRow>(access.cancellations(user), id))
  CancellationView {
    summary: format.Flat(found.summary),
    needs_manager: if user.sees_costs() { found.needs_manager } else { none },
    margin: if user.sees_costs() { found.margin } else { none },
    lines: tx.all<LineView>("""
      select order_id, key, quantity, unit_price from {access.cancellation_lines(user)}
      where quote_id = {found.summary.quote_id} and cancellation_id = {id}
      order by key collate "C", order_id desc
      """),
  }
}

data WithStatus is http.Query { status: Status? = none }

fn list_cancellations(user: User, of: OfQuote, only: WithStatus, paging: Paging) -> Page<Summary> {
  var rows = access.cancellations(user)
  if of.quote_id is some(quote_id) { rows = rows.where("quote_id = {quote_id}") }
  if only.status is some(status) { rows = rows.where("status = {status}") }
  db.page<Summary>(rows, "id", paging.page())
}

// ## Asking

data NewCancellation is Json { lines: SomeLines }
data LineRow is Row { cancellation_id: Int, line: CancelledLine }

fn ask(user: User, edit tx: Tx, id: Int, new: NewCancellation) -> Created<CancellationView> {
  floor = margin_floor.current(edit tx)
  lots = store.lots_for(edit tx, user, id, new.lines)
  (plan, _) = store.update(edit tx, user, id, quote => {
    if user.is_seller() {
      quote.cancel_at_once(new.lines, lots, floor, by_manager: user.is_manager())
    } else {
      quote.ask_to_cancel(new.lines, lots, floor)
    }
  })

  cancellation_id = row.required(tx.execute_one<Int>("""
    insert into {access.cancellations(user).under_parent(id)}
      (asked_by, credit, needs_manager, floor_percent, combined_price, combined_cost)
    values ({user.id}, {plan.lines.sum(line => line.quantity * line.unit_price)},
      {plan.needs_manager}, {floor}, {plan.staying.price}, {plan.staying.cost})
    returning id
    """))

  lines = plan.lines.map(line => LineRow { cancellation_id, line })
  _ = tx.insert_all(access.cancellation_lines(user).under_parent(id), lines)

  // The database checks an approval as a change to a waiting row, so this is a second statement.
  if user.is_seller() { save_decision(edit tx, user, cancellation_id, :approved) }
  Created(show_cancellation(user, edit tx, cancellation_id))
}

// ## Deciding

fn approve(seller: Seller, edit tx: Tx, id: Int) -> CancellationView {
  by_manager = seller.user.is_manager()
  decide(edit tx, seller.user, id, :approved, quote => quote.approve_cancellation(by_manager))
}

fn reject(seller: Seller, edit tx: Tx, id: Int) -> CancellationView {
  decide(edit tx, seller.user, id, :rejected, quote => quote.drop_cancellation())
}

fn withdraw(customer: Customer, edit tx: Tx, id: Int) -> CancellationView {
  decide(edit tx, customer.user, id, :withdrawn, quote => quote.drop_cancellation())
}

fn decide(
  edit tx: Tx,
  user: User,
  id: Int,
  status: Status,
  change: pure fn(edit Quote) fails Refusal,
) -> CancellationView {
  store.decide(edit tx, user, :cancellation(id), change)
  save_decision(edit tx, user, id, status)
  show_cancellation(user, edit tx, id)
}

fn save_decision(edit tx: Tx, user: User, id: Int, status: Status) {
  tx.must_change("""
    update {access.cancellations(user)}
    set status = {status}, decided_by = {user.id}, decided_at = now() where id = {id}
    """)
}
