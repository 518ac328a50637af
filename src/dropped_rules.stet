// Rules that the database no longer keeps. Each is still a step in database.stet, where a later
// step drops it. They have run, so don't edit them.
import server/db_rules

// A cancellation now lowers the count. `ledger_matches_the_orders_that_stand` says by how much.
pub const ordered_never_falls =
  db_rules.on_update("ordered_never_falls", "quote_line", "new.ordered >= old.ordered")

// `totals_match_the_orders_that_stand` replaced this, to leave out cancelled units.
pub const totals_match_the_orders = db_rules.always(
  "totals_match_the_orders",
  "quote",
  """
    (ordered_price, ordered_cost) = (
      select coalesce(sum(l.quantity::numeric * l.unit_price), 0),
        coalesce(sum(l.quantity::numeric * l.unit_cost), 0)
      from acceptance_line l
      where l.quote_id = quote.id and l.acceptance_id not in (
        select id from acceptance where quote_id = quote.id and status <> 'ordered'))
    """,
)

// `ledger_matches_the_orders_that_stand` replaced this, for the same reason.
pub const ledger_matches_the_orders = db_rules.always(
  "ledger_matches_the_orders",
  "quote",
  """
    not exists (
      select 1 from (
        select key, ordered as units from quote_line where quote_id = quote.id and ordered > 0
        union all
        select l.key, -l.quantity from acceptance_line l
        where l.quote_id = quote.id and l.acceptance_id not in (
          select id from acceptance where quote_id = quote.id and status <> 'ordered')) both_sides
      group by both_sides.key having sum(both_sides.units) <> 0)
    """,
)

// `cancellation_adds_up_at_commit` replaced this, to allow for one that's approved at once.
pub const cancellation_adds_up = db_rules.on_insert(
  "cancellation_adds_up",
  "cancellation",
  """
    (new.credit, new.combined_price, new.combined_cost) = (
      select taken.price, q.ordered_price - taken.price, q.ordered_cost - taken.cost
      from quote q, (
        select sum(quantity::numeric * unit_price) as price, sum(quantity::numeric * unit_cost) as cost
        from cancellation_line where quote_id = new.quote_id and cancellation_id = new.id) taken
      where q.id = new.quote_id)
    """,
)
