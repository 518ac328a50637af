#!/usr/bin/env python3
"""Times cancelling from quotes with long histories, among 20,000 small ones, through the built server."""
import contextlib
import http.client
import json
import os
import subprocess
import time

ADMIN = "the-admin-token-for-this-script"
PORT = int(os.environ["PORT"])
URL = os.environ["DATABASE_URL"]
SALESPERSON_ID, CUSTOMER_ID = 2, 3
TABLES = "quote revision quote_line acceptance acceptance_line cancellation cancellation_line".split()


def sql(statements):
    command = ["psql", URL, "--no-psqlrc", "--quiet", "--tuples-only", "--set=ON_ERROR_STOP=1", "--command", statements]
    return subprocess.run(command, check=True, stdout=subprocess.PIPE, text=True).stdout


class Server:
    """One connection to a copy of the server."""

    def __init__(self):
        self.connection = http.client.HTTPConnection("127.0.0.1", PORT, timeout=60)

    def call(self, token, path, body=None, within=60):
        started = time.monotonic()
        headers = {"authorization": f"Bearer {token}", "content-type": "application/json"}
        self.connection.request(*(["GET", path, None] if body is None else ["POST", path, json.dumps(body)]), headers)
        reply = self.connection.getresponse()
        shown, seconds = json.load(reply), time.monotonic() - started
        assert reply.status in (200, 201) and seconds < within, f"{path} got {reply.status} in {seconds:.1f} s"
        return shown


@contextlib.contextmanager
def new_copy(url=URL):
    process = subprocess.Popen([os.environ["PROGRAM"]], env=os.environ | {"ADMIN_TOKEN": ADMIN, "DATABASE_URL": url})
    try:
        for _ in range(600):
            with contextlib.suppress(OSError):
                Server().call(ADMIN, "/margin-floor")
                break
            time.sleep(0.1)
        yield Server()
    finally:
        process.terminate()
        process.wait()


def add_accounts():
    """Returns a token for each role."""
    with new_copy() as server:
        tokens = {}
        for role in ["salesperson", "customer", "manager"]:
            account = server.call(ADMIN, "/accounts", {"name": role, "role": role})["id"]
            tokens[role] = server.call(ADMIN, f"/accounts/{account}/token", {})["token"]
        return tokens


def add_quotes(count=1, *, lines, orders, revisions=1, quantity=100_000, units=1, cancelled_lines=0):
    """Adds quotes straight to the tables, since the API would take minutes, and returns the last one's id.

    Each order is for `units` of every line. A cancellation then takes one unit each of the order's last
    `cancelled_lines`. The database's rules check a quote's rows when the server next changes it.
    """
    total, credit = 100 * lines * units, 100 * cancelled_lines
    return int(sql(f"""
        {"".join(f"alter table {table} disable trigger user;" for table in TABLES)}
        create temporary table added (quote_id bigint);
        create temporary table keys as
          select 'k' || n as key, n >= {lines - cancelled_lines} as is_cancelled from generate_series(0, {lines - 1}) n;
        with quotes as (
          insert into quote (title, customer_id, salesperson_id, revision, ordered_price)
          select 'Site works', {CUSTOMER_ID}, {SALESPERSON_ID}, {revisions}, {orders * (total - credit)}
          from generate_series(1, {count}) returning id)
        insert into added select id from quotes;

        insert into revision (quote_id, number, author_id, offer)
        select quote_id, number, {SALESPERSON_ID}, (
          select jsonb_build_object('lines', jsonb_agg(jsonb_build_object(
            'key', key, 'description', 'A line', 'quantity', {quantity}, 'unit_price', 100, 'unit_cost', 0))) from keys)
        from added, generate_series(1, {revisions}) number;
        insert into quote_line (quote_id, key, ordered)
        select quote_id, key, {orders} * ({units} - is_cancelled::int) from added, keys;

        with orders as (
          insert into acceptance (quote_id, revision, total, status, floor_percent, combined_price, combined_cost)
          select quote_id, least(n, {revisions}), {total}, 'ordered', 20, n * {total}, 0
          from added, generate_series(1, {orders}) n order by quote_id, n returning id, quote_id)
        insert into acceptance_line (acceptance_id, quote_id, key, description, quantity, unit_price, unit_cost)
        select id, quote_id, key, 'A line', {units}, 100, 0 from orders, keys order by id;

        create temporary table credited as
          select nextval('cancellation_id_seq') as id, id as order_id, quote_id
          from acceptance join added using (quote_id) where {credit} > 0;
        insert into cancellation
          (id, quote_id, asked_by, decided_by, credit, status, needs_manager, floor_percent, combined_price, combined_cost)
        select id, quote_id, {SALESPERSON_ID}, {SALESPERSON_ID}, {credit}, 'approved', false, 20, {total - credit}, 0
        from credited;
        insert into cancellation_line (cancellation_id, quote_id, order_id, key, quantity, unit_price, unit_cost)
        select id, quote_id, order_id, key, 1, 100, 0 from credited, keys where is_cancelled order by id;
        {"".join(f"alter table {table} enable trigger user;" for table in TABLES)}
        select max(quote_id) from added
    """).split()[-1])


def add_small_quotes(count):
    add_quotes(count, lines=6, orders=1, quantity=5, units=2, cancelled_lines=2)


def add_long_quotes():
    """Returns the id of each, and the seconds that a request on it may take."""
    return [
        (add_quotes(lines=10, orders=2_000), 1),
        (add_quotes(lines=50, orders=200), 3),
        (add_quotes(lines=500, orders=100, revisions=100), 3),
    ]


def cancel_one_unit(server, tokens, quote, within, times):
    for role, token in tokens.items():
        for _ in range(times):
            asked = server.call(token, f"/quotes/{quote}/cancellations", {"lines": {"k0": 1}}, within)
            assert asked["credit"] == 100, asked
            if role == "customer":
                server.call(token, f"/cancellations/{asked['id']}/withdraw", {}, within)


def main():
    tokens = add_accounts()
    add_small_quotes(20_000)
    quotes = add_long_quotes()
    sql(f"analyze {', '.join(TABLES)}")

    # Postgres plans a statement differently from the sixth time that a connection sends it.
    with new_copy() as server:
        for (quote, within), total in zip(quotes, [1_997_600, 997_600, 4_997_600]):
            cancel_one_unit(server, tokens, quote, within, times=12)
            assert server.call(ADMIN, f"/quotes/{quote}")["ordered_total"] == total

        cancel_one_unit(server, tokens, *quotes[0], times=12)  # By now this copy has been busy.


if __name__ == "__main__":
    main()
