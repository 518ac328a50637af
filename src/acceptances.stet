// The routes by which a customer accepts lines, and the records of what was accepted.
import error
import format
import json { Json }
import sql { Row }
import server/db { Page, Tx }
import server/http { Created }
import server/owned
import server/row
import server/row_ids { Id }
import server/verbs { Verbs }
import ./access { Acceptances, Customer, User }
import ./order { OrderLine, Totals, Wanted }
import ./store

pub fn add_routes(edit router: http.Router<Text>) {
  router.change("POST /quotes/:id/acceptances", accept)
  router.query("GET /acceptances/:id", show_acceptance)
  router.read("GET /orders", list_orders)
}

data Summary is Json, Row {
  id: Id<Acceptances>,
  quote_id: Int,
  revision: Int,
  accepted_at: Moment,
  total: Int,
}

data LineView { key: Text, description: Text, quantity: Int, unit_price: Int, unit_cost: Int? }
LineView is Json

data AcceptanceView is Json { summary: format.Flat<Summary>, lines: List<LineView> }
AcceptanceView is row_ids.Searchable { skip lines }

fn show_acceptance(user: User, edit tx: Tx, id: Int) -> AcceptanceView {
  summary = error.found(tx.find<Summary>(access.acceptances(user), id))
  lines = store.accepted_lines(edit tx, user, id).map(line => LineView {
    key: line.key,
    description: line.description,
    quantity: line.quantity,
    unit_price: line.unit_price,
    unit_cost: if user.sees_costs() { line.unit_cost } else { none },
  })

  AcceptanceView { summary: format.Flat(summary), lines }
}

data Filter is http.Query { quote_id: Int? = none }

fn list_orders(user: User, filter: Filter, paging: owned.Wanted<100>) -> Page<Summary> {
  var rows = access.acceptances(user)
  if filter.quote_id is some(quote_id) { rows = rows.where("quote_id = {quote_id}") }
  db.page<Summary>(rows, "id", paging.page())
}

type SomeLines = Wanted where not it.is_empty(), "must name at least one line"
data NewAcceptance is Json { revision: Int, lines: SomeLines }

fn accept(customer: Customer, edit tx: Tx, id: Int, new: NewAcceptance) -> Created<AcceptanceView> {
  user = customer.user
  (lines, _) = store.update(edit tx, user, id, quote => quote.accept(new.revision, new.lines))
  acceptance_id = row.required(tx.execute_one<Int>("""
    insert into {access.acceptances(user).under_parent(id)} (revision, total)
    values ({new.revision}, {Totals {}.plus(lines).price}) returning id
    """))

  _ = tx.insert_all(access.acceptance_lines(user).under_parent(acceptance_id), lines)
  Created(show_acceptance(user, edit tx, acceptance_id))
}
