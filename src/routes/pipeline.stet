// The pipeline report, which adds up the outlook that's saved with each change to a quote. It also
// writes: any outlook that an older build saved is replaced at startup, and before each report.
import json { Json, RawJson }
import sql { Row }
import tasks
import server/db { Tx }
import server/http
import server/row
import server/verbs { Verbs }
import ../access { Quotes, Seller, User }
import ../outlook
import ../store
import ./inputs { Paging }

pub fn add_routes(edit router: http.Router<access.Bearer>) {
  // A plain `read` may not save, and this one calls `refresh`.
  router.read_with_access("GET /pipeline", report)
}

data LiveQuote is Json, Row {
  id: Int,
  title: Text,
  customer_id: Int,
  salesperson_id: Int,
  expires_at: Moment?,
  lowest: Int,
  highest: Int,
  is_exact: Bool,
}

// The sums are text, since the values of many quotes needn't fit in an Int.
data Sums is Row { quotes: Int, lowest: Text, highest: Text, is_exact: Bool }

// The first four fields are for all of the live quotes, and not just this page of them.
data Report is Json {
  quotes: Int,
  lowest: RawJson,
  highest: RawJson,
  is_exact: Bool,
  items: List<LiveQuote>,
  next: Text?,
}

fn live_quotes(user: User) -> sql.Writable<Quotes, sql.Everyone> {
  access.quotes(user).where("is_obtainable and (expires_at is null or expires_at > {Clock.now()})")
}

// Works out the outlook again for each of the user's live quotes that an older build saved last.
pub fn refresh(user: User) {
  ids = db.all<Int>("select id from {live_quotes(user)} where outlook_version < {outlook.version}")
  _ = tasks.map(ids, max_tasks: 4, id => {
    db.transaction(tx => store.refresh_outlook(edit tx, user, id))
  })
}

fn report(seller: Seller, paging: Paging) -> Report {
  // This finds nothing to do, unless an older copy has been serving since this one started.
  db.beside_the_request(() => refresh(seller.user))
  db.snapshot(tx => read_report(seller, edit tx, paging))
}

fn read_report(seller: Seller, edit tx: Tx, paging: Paging) -> Report {
  live = live_quotes(seller.user)
  page = tx.page<LiveQuote>(live, "id", paging.page())
  sums = row.required(tx.one<Sums>("""
    select count(*) as quotes, coalesce(sum(lowest), 0) as lowest,
      coalesce(sum(highest), 0) as highest, coalesce(bool_and(is_exact), true) as is_exact
    from {live}
    """))

  Report {
    quotes: sums.quotes,
    lowest: as_number(sums.lowest),
    highest: as_number(sums.highest),
    is_exact: sums.is_exact,
    items: page.items,
    next: page.next,
  }
}

fn as_number(digits: Str) -> RawJson { RawJson.read_json(digits) else panic("a sum is a number") }
