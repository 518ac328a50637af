#!/usr/bin/env python3
"""Times each route that reads a quote's history, whatever Postgres believes about the tables.

It empties its database. After `stet build`, run it on one of its own:

    DATA=tmp/every-plan PROGRAM=tmp/main PORT=8099 kit/bin/with-database slow/every_plan.py
"""
import itertools
import pathlib
import sys

sys.path.insert(0, str(pathlib.Path(__file__).parent.parent / "test"))
import histories
from harness import ADMIN, DATABASE_URL, start_copies


def use_history(server, people, quote, within):
    histories.cancel_one_unit(server, people, quote, within, times=1)
    revision = server.call(ADMIN, f"/quotes/{quote}", within=within)["revision"]
    accepted = {"revision": revision, "lines": {"k0": 2}}
    server.call(people["customer"].token, f"/quotes/{quote}/acceptances", accepted, within)
    for _, token in people.values():
        server.call(token, f"/quotes/{quote}", within=within)
        for rows, row in [("orders", "acceptances"), ("cancellations", "cancellations")]:
            first = server.call(token, f"/{rows}?quote_id={quote}", within=within)["items"][0]
            server.call(token, f"/{row}/{first['id']}", within=within)


failures = 0
for small_quotes, analyzed in itertools.product([20_000, 6], ["never", "before the long quotes", "after them"]):
    histories.sql("set client_min_messages = error; drop schema public cascade; create schema public")
    people = histories.add_people()
    histories.sql(histories.for_each_table("set (autovacuum_enabled = false)"))
    histories.add_small_quotes(people, small_quotes)
    if analyzed == "before the long quotes":
        histories.analyze()
    quotes = histories.add_long_quotes(people)
    quotes.append((histories.add_quotes(people, lines=500, orders=100, cancelled_lines=499), 3))
    if analyzed == "after them":
        histories.analyze()

    # A generic plan is made for an average quote, and a custom one for the quote that's asked about.
    for plans in ["generic", "custom"]:
        options = f"statement_timeout=5s&options=-c%20plan_cache_mode%3Dforce_{plans}_plan"
        with start_copies(1, DATABASE_URL + ("&" if "?" in DATABASE_URL else "?") + options) as [server]:
            for quote, within in quotes:
                try:
                    use_history(server, people, quote, within)
                except AssertionError as failure:
                    failures += 1
                    print(f"{small_quotes} small quotes, analyzed {analyzed}, {plans} plans: {failure}", flush=True)

sys.exit(f"{failures} of 48 failed" if failures else 0)
