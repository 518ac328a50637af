// The pipeline report. It reads the outlook that's saved with each change to a quote.
import json { Json, RawJson }
import sql { Row }
import server/db { Tx }
import server/http
import server/owned
import server/row
import server/verbs { Verbs }
import ./access { Seller }

pub fn add_routes(edit router: http.Router<access.Bearer>) { router.query("GET /pipeline", report) }

data LiveQuote is Json, Row {
  id: Int,
  title: Text,
  customer_id: Int,
  salesperson_id: Int,
  expires_at: Moment?,
  lowest: Int,
  highest: Int,
  is_exact: Bool,
}

// The sums are text, since the values of many quotes needn't fit in an Int.
data Sums is Row { quotes: Int, lowest: Text, highest: Text, is_exact: Bool }

// The first four fields are for all of the live quotes, and not just this page of them.
data Report is Json {
  quotes: Int,
  lowest: RawJson,
  highest: RawJson,
  is_exact: Bool,
  items: List<LiveQuote>,
  next: Text?,
}

fn report(seller: Seller, edit tx: Tx, paging: owned.Wanted<100>) -> Report {
  live = access.quotes(seller.user)
    .where("is_obtainable and (expires_at is null or expires_at > {Clock.now()})")

  page = tx.page<LiveQuote>(live, "id", paging.page())
  sums = row.required(tx.one<Sums>("""
    select count(*) as quotes, coalesce(sum(lowest), 0) as lowest,
      coalesce(sum(highest), 0) as highest, coalesce(bool_and(is_exact), true) as is_exact
    from {live}
    """))

  Report {
    quotes: sums.quotes,
    lowest: as_number(sums.lowest),
    highest: as_number(sums.highest),
    is_exact: sums.is_exact,
    items: page.items,
    next: page.next,
  }
}

fn as_number(digits: Str) -> RawJson { RawJson.read_json(digits) else panic("a sum is a number") }
