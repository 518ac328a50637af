// The routes by which a customer accepts lines, and a manager decides on those that have to wait.
// An order is an acceptance whose status is `ordered`.
import error
import format
import json { Json }
import sql { Row }
import server/db { Page, Tx }
import server/http { Created }
import server/row
import server/row_ids { Id }
import server/verbs { Verbs }
import ../access { Acceptances, Customer, Manager, User }
import ../history
import ../order { Margin, OrderLine, Totals }
import ../quote { Quote }
import ../refusal { Refusal }
import ../store
import ./inputs { OfQuote, Paging, SomeLines }
import ./margin_floor

pub fn add_routes(edit router: http.Router<access.Bearer>) {
  router.change("POST /quotes/:id/acceptances", accept)
  router.change("POST /acceptances/:id/approve", approve)
  router.change("POST /acceptances/:id/reject", reject)
  router.change("POST /acceptances/:id/withdraw", withdraw)
  router.read("GET /acceptances", list_acceptances)
  router.query("GET /acceptances/:id", show_acceptance)
  router.read("GET /orders", list_orders)
}

// ## Showing

type Status = waiting | ordered | rejected | withdrawn
Status is Json
Status is Row

data Summary is Json, Row {
  id: Id<Acceptances>,
  quote_id: Int,
  revision: Int,
  accepted_at: Moment,
  total: Int,
  credited: Int,
  status: Status,
  decided_by: Int?,
  decided_at: Moment?,
}

data AcceptanceRow is Row { summary: Summary, margin: Margin }

data LineView {
  key: Text,
  description: Text,
  quantity: Int,
  cancelled: Int,
  unit_price: Int,
  unit_cost: Int?,
}

LineView is Json

data AcceptanceView is Json {
  summary: format.Flat<Summary>,
  margin: Margin?,
  lines: List<LineView>,
}

AcceptanceView is row_ids.Searchable { skip lines }

// The user's acceptances, each with what its approved cancellations have credited.
//
// This sums an order's lines by cancellation, and `having` keeps the approved ones, with one lookup
// for each. history.stet's `not in` is only quick for one fixed quote, and a list has many. Run
// slow/every_plan.py after you change this.
fn with_credits(user: User) -> sql.Rows<AcceptanceRow> {
  """
    select acceptance.*, (
      select coalesce(sum(part), 0)::bigint from (
        select sum(quantity * unit_price) as part from {access.cancellation_lines(user)}
        where quote_id = acceptance.quote_id and order_id = acceptance.id
        group by cancellation_id
        having (
          select status from {access.cancellations(user)}
          where quote_id = acceptance.quote_id and id = cancellation_line.cancellation_id) = 'approved'
      ) parts) as credited
    from {access.acceptances(user)}
    """
}

fn show_acceptance(user: User, edit tx: Tx, id: Int) -> AcceptanceView {
  found = error.found(tx.find<AcceptanceRow>(with_credits(user), id))
  quote_id = found.summary.quote_id
  cancelled = history.cancelled_units(edit tx, user, quote_id, id)
  lines = store.accepted_lines(edit tx, user, quote_id, id).map(line => LineView {
    key: line.key,
    description: line.description,
    quantity: line.quantity,
    cancelled: cancelled.get(line.key) else 0,
    unit_price: line.unit_price,
    unit_cost: if user.sees_costs() { line.unit_cost } else { none },
  })

  AcceptanceView {
    summary: format.Flat(found.summary),
    margin: if user.sees_costs() { found.margin } else { none },
    lines,
  }
}

data WithStatus is http.Query { status: Status? = none }

fn list_acceptances(user: User, of: OfQuote, only: WithStatus, paging: Paging) -> Page<Summary> {
  var rows = with_credits(user)
  if of.quote_id is some(quote_id) { rows = rows.where("quote_id = {quote_id}") }
  if only.status is some(status) { rows = rows.where("status = {status}") }
  db.page<Summary>(rows, "id", paging.page())
}

fn list_orders(user: User, of: OfQuote, paging: Paging) -> Page<Summary> {
  list_acceptances(user, of, WithStatus { status: :ordered }, paging)
}

// ## Accepting

data NewAcceptance is Json { revision: Int, lines: SomeLines }
data LineRow is Row { acceptance_id: Int, line: OrderLine }

fn accept(customer: Customer, edit tx: Tx, id: Int, new: NewAcceptance) -> Created<AcceptanceView> {
  user = customer.user
  (floor, now) = (margin_floor.current(edit tx), Clock.now())
  (accepted, _) =
    store.update(edit tx, user, id, quote => { quote.accept(new.revision, new.lines, floor, now) })

  status: Status = if accepted.waits { :waiting } else { :ordered }
  acceptance_id = row.required(tx.execute_one<Int>("""
    insert into {access.acceptances(user).under_parent(id)}
      (revision, total, status, floor_percent, combined_price, combined_cost)
    values ({new.revision}, {Totals {}.plus(accepted.lines).price}, {status},
      {floor}, {accepted.combined.price}, {accepted.combined.cost})
    returning id
    """))

  lines = accepted.lines.map(line => LineRow { acceptance_id, line })
  _ = tx.insert_all(access.acceptance_lines(user).under_parent(id), lines)
  Created(show_acceptance(user, edit tx, acceptance_id))
}

// ## Deciding

fn approve(manager: Manager, edit tx: Tx, id: Int) -> AcceptanceView {
  decide(edit tx, manager.user, id, :ordered, quote => quote.approve_acceptance())
}

fn reject(manager: Manager, edit tx: Tx, id: Int) -> AcceptanceView {
  decide(edit tx, manager.user, id, :rejected, quote => quote.drop_acceptance())
}

fn withdraw(customer: Customer, edit tx: Tx, id: Int) -> AcceptanceView {
  decide(edit tx, customer.user, id, :withdrawn, quote => quote.drop_acceptance())
}

fn decide(
  edit tx: Tx,
  user: User,
  id: Int,
  status: Status,
  change: pure fn(edit Quote) fails Refusal,
) -> AcceptanceView {
  store.decide(edit tx, user, :acceptance(id), change)
  tx.must_change("""
    update {access.acceptances(user)}
    set status = {status}, decided_by = {user.id}, decided_at = now() where id = {id}
    """)

  show_acceptance(user, edit tx, id)
}
