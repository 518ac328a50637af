// Managers add accounts and hand out their tokens. Sellers look up the customers to quote to.
import error
import json { Json }
import sql { Row }
import server/auth
import server/db { Page, Tx }
import server/http { Created }
import server/row
import server/verbs { Verbs }
import ../access { Manager, Role, Seller }
import ./inputs { Paging }

pub fn add_routes(edit router: http.Router<access.Bearer>) {
  router.change("POST /accounts", add_account)

  // A token is never stored, so a retry can't be sent the same one. It gets a new one.
  router.change("POST /accounts/:id/token", replace_token, key: :ignored)
  router.read("GET /customers", list_customers)
}

type Name = Text where 1 <= it.char_count() <= 100

data NewAccount is Json { name: Name, role: Role }
data Added is Json, Row { id: Int }

fn add_account(manager: Manager, edit tx: Tx, new: NewAccount) -> Created<Added> {
  Created(row.required(tx.execute_one<Added>("""
    insert into {access.accounts(manager)} (name, role) values ({new.name}, {new.role})
    returning *
    """)))
}

// The account's last token stops working.
fn replace_token(manager: Manager, edit tx: Tx, id: Int) -> http.Response {
  if id == access.admin_id {
    fail error.conflict("the admin's token is ADMIN_TOKEN, so change that setting and restart")
  }

  token = auth.new_token()
  access.replace_token(edit tx, manager, id, token.hash)
  http.json_with_token(201, "token", token)
}

data Customer is Json, Row { id: Int, name: Text }

fn list_customers(seller: Seller, paging: Paging) -> Page<Customer> {
  db.page<Customer>(access.customers(seller), "id", paging.page())
}
