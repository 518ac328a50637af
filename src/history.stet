// What stands of a quote's orders, and what its approved cancellations have taken from them.
//
// Whether a line counts depends on the status of its acceptance or its cancellation, which is in
// another table. Nothing here joins the two, since Postgres may take a quote to have few rows and
// then compare every pair. Run slow/every_plan.py after you change one of these statements.
import sql { Row }
import server/db { Tx }
import ./access { AcceptanceLines, CancellationLines, User }
import ./line { Cents, Quantity }

// ## Which lines count
// Each is written as `not in` the others, because Postgres turns an `in` into a join, but looks a
// `not in` up in a hash table.

// The lines of the quote's acceptances that became orders.
fn ordered_lines(user: User, quote_id: Int) -> sql.Rows<AcceptanceLines> {
  access.acceptance_lines(user).read_only().where("""
    quote_id = {quote_id} and acceptance_id not in (
      select id from {access.acceptances(user)} where quote_id = {quote_id} and status <> 'ordered')
    """)
}

// The lines of the quote's cancellations that were approved.
fn approved_lines(user: User, quote_id: Int) -> sql.Rows<CancellationLines> {
  access.cancellation_lines(user).read_only().where("""
    quote_id = {quote_id} and cancellation_id not in (
      select id from {access.cancellations(user)} where quote_id = {quote_id} and status <> 'approved')
    """)
}

// ## What stands

// One line of an order, less its cancelled units.
pub data StandingLine {
  order_id: Int,
  key: Text,
  quantity: Quantity,
  unit_price: Cents,
  unit_cost: Cents,
}

pub StandingLine is Row

// Returns those that have any units left, newest order first.
pub fn standing_lines(edit tx: Tx, user: User, quote_id: Int) -> List<StandingLine> {
  tx.all<StandingLine>("""
    select order_id, key, sum(quantity)::bigint as quantity, unit_price, unit_cost
    from (
      select acceptance_id as order_id, key, quantity, unit_price, unit_cost
      from {ordered_lines(user, quote_id)}
      union all
      select order_id, key, -quantity, unit_price, unit_cost
      from {approved_lines(user, quote_id)}
    ) both_sides
    group by order_id, key, unit_price, unit_cost having sum(quantity) > 0
    order by order_id desc
    """)
}

data OrderRow is Row { id: Int, revision: Int }

// Returns the number of the revision that each order was accepted on, by the order's id.
pub fn revisions_of_orders(edit tx: Tx, user: User, quote_id: Int) -> Map<Int, Int> {
  orders = tx.all<OrderRow>(
    "select id, revision from {access.acceptances(user)} where quote_id = {quote_id} and status = 'ordered'"
  )

  Map.of(orders, each => (each.id, each.revision))
}

// ## What has been cancelled

data CancelledRow is Row { key: Text, units: Int }

// Returns how many units have been cancelled from one order, by key.
pub fn cancelled_units(edit tx: Tx, user: User, quote_id: Int, order_id: Int) -> Map<Text, Int> {
  rows = tx.all<CancelledRow>("""
    select key, sum(quantity)::bigint as units from {approved_lines(user, quote_id)}
    where order_id = {order_id} group by key
    """)

  Map.of(rows, each => (each.key, each.units))
}
