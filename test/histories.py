"""Quotes with long histories, for the scripts that time the routes which read one. It needs psql."""
import subprocess

from harness import DATABASE_URL, start_copies

TABLES = "quote revision quote_line acceptance acceptance_line cancellation cancellation_line".split()


def sql(statements):
    options = ["--no-psqlrc", "--quiet", "--tuples-only", "--set=ON_ERROR_STOP=1"]
    command = ["psql", DATABASE_URL, *options, "--command", statements]
    return subprocess.run(command, check=True, stdout=subprocess.PIPE, text=True).stdout


def for_each_table(alteration):
    return "".join(f"alter table {table} {alteration};" for table in TABLES)


def analyze():
    sql(f"analyze {', '.join(TABLES)}")


def add_people():
    """Has a server create the tables, and returns an account for each role."""
    with start_copies(1) as [server]:
        return {role: server.add_account(role) for role in ["salesperson", "customer", "manager"]}


def add_quotes(people, count=1, *, lines, orders, revisions=1, quantity=100_000, units=1, cancelled_lines=0):
    """Adds quotes straight to the tables, since the API would take minutes, and returns the last one's id.

    Each order is for `units` of every line. A cancellation then takes one unit each of the order's last
    `cancelled_lines`. The database's rules check a quote's rows when the server next changes it.
    """
    salesperson_id, customer_id = people["salesperson"].id, people["customer"].id
    total, credit = 100 * lines * units, 100 * cancelled_lines
    return int(sql(f"""
        {for_each_table("disable trigger user")}
        create temporary table added (quote_id bigint);
        create temporary table keys as
          select 'k' || n as key, n >= {lines - cancelled_lines} as is_cancelled from generate_series(0, {lines - 1}) n;
        with quotes as (
          insert into quote (title, customer_id, salesperson_id, revision, ordered_price)
          select 'Site works', {customer_id}, {salesperson_id}, {revisions}, {orders * (total - credit)}
          from generate_series(1, {count}) returning id)
        insert into added select id from quotes;

        insert into revision (quote_id, number, author_id, offer)
        select quote_id, number, {salesperson_id}, (
          select jsonb_build_object('lines', jsonb_agg(jsonb_build_object(
            'key', key, 'description', 'A line', 'quantity', {quantity}, 'unit_price', 100, 'unit_cost', 0))) from keys)
        from added, generate_series(1, {revisions}) number;
        insert into quote_line (quote_id, key, ordered)
        select quote_id, key, {orders} * ({units} - is_cancelled::int) from added, keys;

        with orders as (
          insert into acceptance (quote_id, revision, total, status, floor_percent, combined_price, combined_cost)
          select quote_id, least(n, {revisions}), {total}, 'ordered', 20, n * {total}, 0
          from added, generate_series(1, {orders}) n order by quote_id, n returning id, quote_id)
        insert into acceptance_line (acceptance_id, quote_id, key, description, quantity, unit_price, unit_cost)
        select id, quote_id, key, 'A line', {units}, 100, 0 from orders, keys order by id;

        create temporary table credited as
          select nextval('cancellation_id_seq') as id, id as order_id, quote_id
          from acceptance join added using (quote_id) where {credit} > 0;
        insert into cancellation
          (id, quote_id, asked_by, decided_by, credit, status, needs_manager, floor_percent, combined_price, combined_cost)
        select id, quote_id, {salesperson_id}, {salesperson_id}, {credit}, 'approved', false, 20, {total - credit}, 0
        from credited;
        insert into cancellation_line (cancellation_id, quote_id, order_id, key, quantity, unit_price, unit_cost)
        select id, quote_id, order_id, key, 1, 100, 0 from credited, keys where is_cancelled order by id;
        {for_each_table("enable trigger user")}
        select max(quote_id) from added
    """).split()[-1])


def add_small_quotes(people, count):
    add_quotes(people, count, lines=6, orders=1, quantity=5, units=2, cancelled_lines=2)


def add_long_quotes(people):
    """Returns the id of each, and the seconds that a request on it may take."""
    return [
        (add_quotes(people, lines=10, orders=2_000), 1),
        (add_quotes(people, lines=50, orders=200), 3),
        (add_quotes(people, lines=500, orders=100, revisions=100), 3),
    ]


def cancel_one_unit(server, people, quote, within, times):
    for role, (_, token) in people.items():
        for _ in range(times):
            asked = server.call(token, f"/quotes/{quote}/cancellations", {"lines": {"k0": 1}}, within)
            assert asked["credit"] == 100, asked
            if role == "customer":
                server.call(token, f"/cancellations/{asked['id']}/withdraw", {}, within)
