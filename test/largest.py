#!/usr/bin/env python3
"""Runs two copies of the built server on one database, with the largest inputs and a race."""
import http.client
import json
import os
import random
import subprocess
import time
import urllib.error
import urllib.request
from concurrent.futures import ThreadPoolExecutor

ADMIN = "the-admin-token-for-this-script"
PORTS = [int(os.environ["PORT"]) + i for i in range(2)]
MAX_PRICE, MAX_QUANTITY, MAX_LINES = 10**10, 100_000, 500


def call(token, path, body=None, copy=0):
    request = urllib.request.Request(
        f"http://127.0.0.1:{PORTS[copy]}{path}",
        None if body is None else json.dumps(body).encode(),
        {"authorization": f"Bearer {token}", "content-type": "application/json"},
    )
    try:
        with urllib.request.urlopen(request, timeout=60) as reply:
            return reply.status, json.load(reply)
    except urllib.error.HTTPError as refusal:
        return refusal.code, json.load(refusal)


def succeed(token, path, body=None):
    status, reply = call(token, path, body)
    assert status in (200, 201), (path, status, reply)
    return reply


def wait_for(port):
    for _ in range(600):
        try:
            return urllib.request.urlopen(f"http://127.0.0.1:{port}/healthz", timeout=5).close()
        except OSError:
            time.sleep(0.1)
    raise SystemExit("the server didn't start")


def line(key, unit_price, **more):
    return dict(key=key, description="A line", quantity=1, unit_price=unit_price, unit_cost=0) | more


class Customer:
    def __init__(self):
        self.id = succeed(ADMIN, "/accounts", {"name": "ann", "role": "customer"})["id"]
        self.token = succeed(ADMIN, f"/accounts/{self.id}/token", {})["token"]

    def quote(self, lines, **more):
        body = {"title": "Site works", "customer_id": self.id, "lines": lines} | more
        return succeed(ADMIN, "/quotes", body)["id"]


def cancel(ann, quote, lines):
    asked = succeed(ann.token, f"/quotes/{quote}/cancellations", {"lines": lines})
    return succeed(ADMIN, f"/cancellations/{asked['id']}/approve", {})


def cancel_as_seller(_ann, quote, lines):
    return succeed(ADMIN, f"/quotes/{quote}/cancellations", {"lines": lines})


def pipeline_entry(quote):
    return next(each for each in succeed(ADMIN, "/pipeline")["items"] if each["id"] == quote)


def largest_lines(revision):
    def key(kind, i):
        return f"{kind}-{revision}-{i}-".ljust(64, "x")

    return [
        line(
            key("line", i),
            MAX_PRICE,
            description="\N{TRACTOR}" * 200,
            quantity=MAX_QUANTITY,
            unit_cost=MAX_PRICE,
            breaks=[{"from": 99_000 + n, "unit_price": MAX_PRICE} for n in range(20)],
            group=key("group", i),
            requires=key("line", i - 1) if i else None,
        )
        for i in range(MAX_LINES)
    ]


def order_the_largest_quote(ann, cancel=cancel):
    quote = ann.quote(largest_lines(1))
    for revision in range(1, 11):
        wanted = {each["key"]: MAX_QUANTITY for each in largest_lines(revision)}
        accepted = succeed(ann.token, f"/quotes/{quote}/acceptances", {"revision": revision, "lines": wanted})
        assert succeed(ADMIN, f"/acceptances/{accepted['id']}/approve", {})["status"] == "ordered"
        body = {"replaces": revision, "lines": largest_lines(revision + 1)}
        status, reply = call(ADMIN, f"/quotes/{quote}/revisions", body)
        assert (status, reply.get("code")) == ((201, None) if revision < 10 else (409, "too_many_lines")), reply

    assert succeed(ann.token, f"/quotes/{quote}")["ordered_total"] == 5_000 * MAX_QUANTITY * MAX_PRICE
    assert len(succeed(ann.token, f"/quotes/{quote}/revisions/1")["lines"]) == MAX_LINES

    keys = [each["key"] for revision in range(1, 11) for each in largest_lines(revision)]
    approved = cancel(ann, quote, dict.fromkeys(keys, MAX_QUANTITY))
    assert approved["credit"] == 5_000 * MAX_QUANTITY * MAX_PRICE
    assert [each["key"] for each in approved["lines"]] == sorted(keys)
    orders = succeed(ann.token, f"/orders?quote_id={quote}")["items"]
    assert [each["credited"] for each in orders] == [MAX_LINES * MAX_QUANTITY * MAX_PRICE] * 10
    assert pipeline_entry(quote)["highest"] == MAX_LINES * MAX_QUANTITY * MAX_PRICE
    succeed(ann.token, f"/quotes/{quote}/close", {})  # A later check adds up the whole pipeline.


def cancel_the_largest_quote_as_seller(ann):
    order_the_largest_quote(ann, cancel_as_seller)


def order_a_unit_at_a_time(ann):
    # The database adds up a quote's orders at each change, so this shows if a long history is slow.
    quote = ann.quote([line(f"k{i}", 100, quantity=100) for i in range(10)])
    for i in range(1_000):
        succeed(ann.token, f"/quotes/{quote}/acceptances", {"revision": 1, "lines": {f"k{i % 10}": 1}})
    assert succeed(ann.token, f"/quotes/{quote}")["ordered_total"] == 100_000
    assert len(cancel(ann, quote, {f"k{i}": 99 for i in range(10)})["lines"]) == 990
    assert succeed(ann.token, f"/quotes/{quote}")["ordered_total"] == 1_000
    assert pipeline_entry(quote)["highest"] == 99_000
    succeed(ann.token, f"/quotes/{quote}/close", {})


def sum_past_64_bits(ann):
    for _ in range(20):
        ann.quote([line(f"k{i}", MAX_PRICE, quantity=MAX_QUANTITY) for i in range(MAX_LINES)])
    assert succeed(ADMIN, "/pipeline")["highest"] == 10**19


def report_a_tangled_quote(ann):
    rng = random.Random(1)
    mains = [line(f"m{i}", rng.randrange(100), group=f"g{i // 2}") for i in range(100)]
    extras = [
        line(f"a{i}", rng.randrange(100), group=f"h{i // 4}", requires=f"m{rng.randrange(100)}")
        for i in range(400)
    ]
    assert succeed(ADMIN, "/pipeline")["is_exact"]
    quote = ann.quote(mains + extras)
    assert not pipeline_entry(quote)["is_exact"] and not succeed(ADMIN, "/pipeline")["is_exact"]
    succeed(ann.token, f"/quotes/{quote}/acceptances", {"revision": 1, "lines": {"m0": 1}})


def report_a_large_catalog(ann):
    # Each of 49 kinds of accessory comes in a version for each of 10 machines.
    machines = [line(f"m{i}", 1000 + i, group="machine") for i in range(10)]
    extras = [line(f"a{n}-{i}", i, group=f"kind{n}", requires=f"m{i}") for n in range(49) for i in range(10)]
    entry = pipeline_entry(ann.quote(machines + extras))
    assert (entry["lowest"], entry["highest"], entry["is_exact"]) == (1000, 1009 + 49 * 9, True), entry


def report_a_lopsided_ring(ann):
    lines = [
        line("t2", 100, group="T"),
        line("x1", 100, group="X"),
        line("t1", 10, group="T", requires="x1"),
        line("m1", 30, group="M", requires="t2"),
        line("m2", 100, group="M"),
        line("m3", 100, group="M"),
        line("b0", 20, group="B", requires="m2"),
        *(line(f"b{i}", 100, group="B") for i in range(1, 493)),
        line("x2", 40, group="X", requires="b1"),
    ]
    entry = pipeline_entry(ann.quote(lines))
    assert (entry["lowest"], entry["highest"], entry["is_exact"]) == (230, 400, True), entry


def expire_at_the_ends_of_time(ann):
    for moment, status in [("9999-12-31T23:59:59Z", 201), ("0000-01-01T00:00:00Z", 409)]:
        quote = ann.quote([line("a", 1)], expires_at=moment)
        assert call(ann.token, f"/quotes/{quote}/acceptances", {"revision": 1, "lines": {"a": 1}})[0] == status


def race_for_alternatives(ann):
    for _ in range(10):
        quote = ann.quote([line(f"k{i}", 100, group="digger") for i in range(8)])

        def accept(i):
            body = {"revision": 1, "lines": {f"k{i}": 1}}
            status, reply = call(ann.token, f"/quotes/{quote}/acceptances", body, copy=i % 2)
            return status, reply.get("code")

        with ThreadPoolExecutor(8) as pool:
            assert sorted(pool.map(accept, range(8))) == [(201, None)] + [(409, "excluded")] * 7


def race_to_cancel(ann):
    # Each of these orders two units and cancels one, trying again while another holds the quote.
    quote = ann.quote([line("a", 100, quantity=99, breaks=[{"from": n, "unit_price": 100 - n} for n in range(2, 20)])])

    def persist(path, body, copy):
        for _ in range(2_000):
            status, reply = call(ann.token, f"/quotes/{quote}/{path}", body, copy)
            if status == 201:
                return reply
            assert reply["code"] == "cancellation_waiting", reply
        raise SystemExit("the quote was never free")

    def order_and_cancel(i):
        total = persist("acceptances", {"revision": 1, "lines": {"a": 2}}, i % 2)["total"]
        asked = persist("cancellations", {"lines": {"a": 1}}, i % 2)
        return total, succeed(ADMIN, f"/cancellations/{asked['id']}/approve", {})["credit"]

    with ThreadPoolExecutor(8) as pool:
        totals, credits = zip(*pool.map(order_and_cancel, range(24)))
    shown = succeed(ann.token, f"/quotes/{quote}")
    assert (shown["lines"][0]["ordered"], shown["ordered_total"]) == (24, sum(totals) - sum(credits))
    assert sum(each["credited"] for each in succeed(ann.token, f"/orders?quote_id={quote}")["items"]) == sum(credits)


def cancel_odd_keys(ann):
    quote = ann.quote([line("a", 1)])
    for key in ["", "\0", "\N{TRACTOR}" * 1000, "a'"]:
        status, reply = call(ann.token, f"/quotes/{quote}/cancellations", {"lines": {key: 1}})
        assert (status, reply.get("code")) == (409, "over_ordered"), (key, reply)


def add_manager():
    account = succeed(ADMIN, "/accounts", {"name": "max", "role": "manager"})["id"]
    return f"/accounts/{account}/token", succeed(ADMIN, f"/accounts/{account}/token", {})["token"]


def hold_a_body_while_the_token_is_replaced(_ann):
    for copy in range(2):
        path, old = add_manager()
        held = http.client.HTTPConnection("127.0.0.1", PORTS[0], timeout=60)
        headers = {"authorization": f"Bearer {old}", "content-type": "application/json", "content-length": "2"}
        held.request("POST", path, headers=headers)
        time.sleep(0.2)
        new = call(ADMIN, path, {}, copy)[1]["token"]
        held.send(b"{}")
        assert held.getresponse().status == 401
        assert [call(token, "/margin-floor")[0] for token in (new, old)] == [200, 401]


def replace_a_busy_token(ann):
    # These writes queue for one quote, so at every moment several of them hold the token.
    path, old = add_manager()
    quote = ann.quote([line(f"k{i}", 1, quantity=MAX_QUANTITY) for i in range(100)])
    succeed(ann.token, f"/quotes/{quote}/acceptances", {"revision": 1, "lines": {"k0": MAX_QUANTITY}})

    def cancel_until_refused(i):
        for saved in range(300):
            status, reply = call(old, f"/quotes/{quote}/cancellations", {"lines": {"k0": 1}}, i % 2)
            if status == 401:
                return saved
            assert status == 201, reply
        raise SystemExit("the token was never replaced")

    with ThreadPoolExecutor(8) as pool:
        writers = pool.map(cancel_until_refused, range(8))
        time.sleep(0.3)
        succeed(ADMIN, path, {})
        when_replaced = succeed(ADMIN, f"/quotes/{quote}")["ordered_total"]
        assert MAX_QUANTITY - sum(writers) == when_replaced == succeed(ADMIN, f"/quotes/{quote}")["ordered_total"]


servers = [
    subprocess.Popen([os.environ["PROGRAM"]], env=os.environ | {"PORT": str(port), "ADMIN_TOKEN": ADMIN})
    for port in PORTS
]
try:
    for port in PORTS:
        wait_for(port)
    customer = Customer()
    for check in [
        order_the_largest_quote,
        cancel_the_largest_quote_as_seller,
        order_a_unit_at_a_time,
        sum_past_64_bits,
        report_a_tangled_quote,
        report_a_large_catalog,
        report_a_lopsided_ring,
        expire_at_the_ends_of_time,
        race_for_alternatives,
        race_to_cancel,
        cancel_odd_keys,
        hold_a_body_while_the_token_is_replaced,
        replace_a_busy_token,
    ]:
        started = time.monotonic()
        check(customer)
        print(f"{check.__name__}: {time.monotonic() - started:.1f} s", flush=True)
finally:
    for server in servers:
        server.terminate()
        server.wait()
