// Today's server on a database that an older build wrote, or is still writing.
import keys
import sql
import server/scenarios { Reply, TestClient, kill, start }
import server/test_db
import ../main { upgrade_from, with_server }
import ./clients { admin, admin_id, refusal_in, server_keys, sign_in }
import ./deals { Deal, decide, diggers, pipeline_of, set_floor, site_lines, start_deal }
import ./direct_sql { expect_refused_by, send_sql }
import ./forged_writes { Forged, start_deal_with_a_cancellation }

with scenarios, Keys, keys.KeyChecks = server_keys()

// How many migrations each of two older builds had. The first one's last was add_outlook, and it
// had no cancellations. The second one's last was the_right_seller_approves.
const steps_before_totals_were_checked = 17
const steps_before_sellers_cancelled = 46

// Like `add_account`, for one that the older build saved.
fn saved_account(name: Str) -> (Int, TestClient) {
  found = test_db.rows("select id from account where name = {name}")
  id = found[0][0]?.to_int() else panic("an id is a number")
  (id, sign_in(name, id))
}

test "orders from before the database checked its totals are carried over" {
  saved: Sql = """
    insert into quote (title, customer_id, salesperson_id, revision, ordered_price)
    values ('Empty', 1, 1, 1, 0), ('Ordered', 1, 1, 1, 200);
    insert into revision (quote_id, number, author_id, offer) values (2, 1, 1, 'null');
    insert into quote_line (quote_id, key, ordered) values (2, 'teeth', 2);
    insert into acceptance
      (quote_id, revision, floor_percent, status, total, combined_price, combined_cost)
    values (2, 1, 20, 'ordered', 200, 200, 0);
    insert into acceptance_line values (1, 'teeth', 'A line', 2, 100, 0)
    """

  upgrade_from(steps_before_totals_were_checked, [saved], () => {
    expect test_db.rows("select quote_id from acceptance_line") == [[some("2")]]
    expect_refused_by("accepted_line_is_final", "update acceptance_line set description = 'x'")
  })
}

test "an order from before there were cancellations can be cancelled, on its own revision's terms" {
  saved: Sql = """
    insert into account (name, role) values ('ann', 'customer');
    insert into quote (title, customer_id, salesperson_id, revision, ordered_price)
    values ('Site works', 2, 1, 1, 3800);
    insert into revision (quote_id, number, author_id, offer)
    values (1, 1, 1, jsonb_build_object('lines', jsonb_build_array(
      jsonb_build_object('key', 'small', 'description', 'A line', 'quantity', 1,
        'unit_price', 3000, 'unit_cost', 0),
      jsonb_build_object('key', 'bucket', 'description', 'A line', 'quantity', 10,
        'unit_price', 100, 'unit_cost', 0, 'requires', 'small',
        'breaks', jsonb_build_array(jsonb_build_object('from', 10, 'unit_price', 80))))));
    insert into quote_line (quote_id, key, ordered) values (1, 'small', 1), (1, 'bucket', 10);
    insert into acceptance
      (quote_id, revision, floor_percent, status, total, combined_price, combined_cost)
    values (1, 1, 20, 'ordered', 3800, 3800, 0);
    insert into acceptance_line
    values (1, 'small', 'A line', 1, 3000, 0), (1, 'bucket', 'A line', 10, 80, 0)
    """

  upgrade_from(steps_before_totals_were_checked, [saved], () => {
    (customer_id, customer) = saved_account("ann")
    deal = Deal {
      path: "/quotes/1",
      salesperson_id: admin_id,
      salesperson: admin(),
      customer_id,
      customer,
    }

    expect refusal_in(deal.cancel([("small", 1)])) == (409, "has_accessories")
    approved = decide(admin(), deal.cancel([("bucket", 9)]), "approve")
    expect approved.json_at("needs_manager") == "true" and deal.ordered_total() == 3080
  })
}

test "cancellations from before sellers could cancel were asked for by their quote's customer" {
  // The rules only hold after a whole step, so each is one statement.
  ordered: Sql = """
    do $$ begin
      insert into account (name, role)
      values ('sam', 'salesperson'), ('ann', 'customer'), ('bo', 'customer');
      insert into quote (title, customer_id, salesperson_id, revision, ordered_price, ordered_cost)
      values ('Empty', 4, 2, 1, 0, 0), ('Site works', 3, 2, 1, 3400, 2240);
      insert into revision (quote_id, number, author_id, offer)
      values (2, 1, 2, jsonb_build_object('lines', jsonb_build_array(
        jsonb_build_object('key', 'small', 'description', 'A line', 'quantity', 1,
          'unit_price', 3000, 'unit_cost', 2000),
        jsonb_build_object('key', 'bucket', 'description', 'A line', 'quantity', 10,
          'unit_price', 100, 'unit_cost', 60, 'requires', 'small'))));
      insert into quote_line (quote_id, key, ordered) values (2, 'small', 1), (2, 'bucket', 4);
      insert into acceptance
        (quote_id, revision, floor_percent, status, total, combined_price, combined_cost)
      values (2, 1, 20, 'ordered', 3400, 3400, 2240);
      insert into acceptance_line
      values (1, 'small', 'A line', 1, 3000, 2000), (1, 'bucket', 'A line', 4, 100, 60);
    end $$
    """

  asked: Sql = """
    do $$ begin
      insert into cancellation
        (quote_id, floor_percent, needs_manager, credit, combined_price, combined_cost)
      values (2, 20, false, 100, 3300, 2180);
      insert into cancellation_line values (1, 2, 1, 'bucket', 1, 100, 60);
    end $$
    """

  approved: Sql = """
    do $$ begin
      update cancellation set status = 'approved', decided_by = 1, decided_at = now();
      update quote_line set ordered = 3 where key = 'bucket';
      update quote set ordered_price = 3300, ordered_cost = 2180 where id = 2;
    end $$
    """

  asked_again: Sql = """
    do $$ begin
      insert into cancellation
        (quote_id, floor_percent, needs_manager, credit, combined_price, combined_cost)
      values (2, 20, false, 100, 3200, 2120);
      insert into cancellation_line values (2, 2, 1, 'bucket', 1, 100, 60);
    end $$
    """

  upgrade_from(steps_before_sellers_cancelled, [ordered, asked, approved, asked_again], () => {
    (salesperson_id, salesperson) = saved_account("sam")
    (customer_id, customer) = saved_account("ann")
    listed = customer.get("/cancellations")
    for at, status in ["approved", "waiting"] {
      expect listed.text_at("items.{at}.status") == status
      expect listed.int_at("items.{at}.asked_by") == customer_id
    }

    second = salesperson.post("/cancellations/2/approve", "")
    expect second.int_at("asked_by") == customer_id
      and second.int_at("decided_by") == salesperson_id
    expect customer.get("/quotes/2").int_at("ordered_total") == 3200
  })
}

test "a cancellation that an older build saves, with no asker, is the customer's" {
  with_server(() => {
    deal = start_deal_with_a_cancellation()
    Forged {}.save()
    expect deal.customer.get("/cancellations?status=waiting").int_at("items.0.asked_by")
      == deal.customer_id
  })
}

test "a token that was stored for the admin is ended, and the others are kept" {
  saved: Sql = """
    update account set token_hash = 'x';
    insert into account (name, role, token_hash) values ('max', 'manager', 'y')
    """

  upgrade_from(steps_before_totals_were_checked, [saved], () => {
    expect test_db.rows("select name from account where token_hash is not null") == [[some("max")]]
  })
}

// ## Pipeline values that an older build saved

// Returns each live quote's lowest and highest value, and whether they're exact.
fn values_in(report: Reply) -> List<(Int, Int, Bool)> {
  List.filled_by(
    report.int_at("items.size"),
    at => (
      report.int_at("items.{at}.lowest"),
      report.int_at("items.{at}.highest"),
      report.json_at("items.{at}.is_exact") == "true",
    ),
  )
}

test "an upgrade gives exact values to the quotes that an older search gave up on" {
  // Quotes 1 and 2 have 44 lines, and basic0 is ordered on the second. Quote 3 has 440.
  saved: Sql = """
    create table listed (quote_id, place, key, unit_price, "group", requires) as
      select quote_id, place, key, unit_price, group_name, requires from generate_series(1, 2) quote_id, (
        values (-2, 'small', 30000, 'digger', null), (-1, 'large', 50000, 'digger', null)
        union all
        select 3 * i + rank, grade || i, 100 * rank, 'option' || i, main from generate_series(0, 13) i,
          (values (1, 'basic', null), (2, 'better', null), (3, 'best', 'large')) grades (rank, grade, main)
      ) diggers (place, key, unit_price, group_name, requires)
      union all
      select 3, place, key, 100, upper(left(key, 1)), requires from (
        values (-6, 't2', null), (-5, 'x1', null), (-4, 't1', 'x1'), (-3, 'm1', 't2'), (-2, 'm2', null),
          (-1, 'm3', null), (0, 'b0', 'm2'), (433, 'x2', 'b1')
        union all
        select i, 'b' || i, null from generate_series(1, 432) i) ring (place, key, requires);

    insert into quote
      (title, customer_id, salesperson_id, revision, ordered_price, is_obtainable, highest, is_exact)
    values ('New', 1, 1, 1, 0, true, 54200, false), ('Begun', 1, 1, 1, 100, true, 53900, false),
      ('Ring', 1, 1, 1, 0, true, 400, false);
    insert into revision (quote_id, number, author_id, offer)
    select quote_id, 1, 1, jsonb_build_object('lines', jsonb_agg(
      jsonb_strip_nulls(to_jsonb(listed)) - 'quote_id' - 'place'
        || jsonb_build_object('description', 'A line', 'quantity', 1, 'unit_cost', 0) order by place))
    from listed group by quote_id;
    insert into quote_line (quote_id, key, group_name, ordered)
    select quote_id, key, "group", (quote_id = 2 and key = 'basic0')::int from listed;
    insert into acceptance
      (quote_id, revision, floor_percent, status, total, combined_price, combined_cost)
    values (2, 1, 20, 'ordered', 100, 100, 0);
    insert into acceptance_line values (1, 'basic0', 'A line', 1, 100, 0);
    drop table listed
    """

  upgrade_from(steps_before_totals_were_checked, [saved], () => {
    // They're saved by the time that the server is ready.
    expect test_db.rows("select sum(lowest) from quote") == [[some("63100")]]

    report = admin().get("/pipeline")
    expect values_in(report) == [(31_400, 54_200, true), (31_300, 53_900, true), (400, 400, true)]
    expect report.json_at("is_exact") == "true"
    expect pipeline_of(admin()) == (3, 62_700 + 400, 108_100 + 400)
    for id in 1..=3 { expect admin().get("/quotes/{id}").int_at("revision") == 1 }
  })
}

test "whatever values an older build saves, before an upgrade or during it, the pipeline has this one's" {
  is_restarted = each(true, false)
  with_server(() => {
    // These are untouched, partly ordered, revised, waiting in each way, closed and expired.
    deals = List.filled_by(7, _ => start_deal(site_lines()))
    for deal in deals[1..] { expect deal.accept(1, [("service", 1)]).status() == 201 }
    _ = deals[2].revise(1, diggers(), Clock.now() + 24h)
    set_floor("30")
    expect deals[3].accept(1, [("large", 1)]).text_at("status") == "waiting"
    expect deals[4].cancel([("service", 1)]).text_at("status") == "waiting"
    _ = deals[5].customer.post("{deals[5].path}/close", "")
    _ = deals[6].revise(1, site_lines(), Clock.now() - 1h)

    reads = ["/pipeline", "/acceptances", "/cancellations"] + deals.map(deal => deal.path)
    before = reads.map(path => admin().get(path).body)
    expect admin().get("/pipeline").int_at("quotes") == 5

    // An older build sets just these, whatever this one has saved beside them.
    send_sql("update quote set lowest = 0, highest = highest + 1, is_exact = id % 2 = 0")
    if is_restarted {
      kill()
      start([])
      expect test_db.rows("select id from quote where lowest = 0 order by id")
        == [[some("6")], [some("7")]]
    }

    expect pipeline_of(deals[2].salesperson) == (1, 1000, 2000)
    expect reads.map(path => admin().get(path).body) == before
  })
}
