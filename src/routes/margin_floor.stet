// The margin floor, which is one setting for the whole dealership.
import json { Json }
import sql { Row }
import server/db { Tx }
import server/http
import server/row
import server/verbs { Verbs }
import ../access { Manager, Seller }
import ../order { Floor }

pub fn add_routes(edit router: http.Router<access.Bearer>) {
  router.query("GET /margin-floor", show_floor)
  router.change("PUT /margin-floor", set_floor)
}

data Setting is Json, Row { percent: Floor }

pub fn current(edit tx: Tx) -> Floor {
  row.required(tx.one<Setting>("select percent from {access.margin_floor()}")).percent
}

fn show_floor(_: Seller, edit tx: Tx) -> Setting { Setting { percent: current(edit tx) } }

fn set_floor(manager: Manager, edit tx: Tx, new: Setting) -> Setting {
  tx.must_change("update {access.margin_floor_to_set(manager)} set percent = {new.percent}")
  new
}
