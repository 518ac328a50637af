#!/usr/bin/env python3
"""Races requests on two copies of the built server, with each other and with a token's replacement."""
import time
from concurrent.futures import ThreadPoolExecutor

from desk import MAX_QUANTITY, line, run
from harness import ADMIN, headers_for


def race_for_alternatives(desk):
    for _ in range(10):
        quote = desk.add_quote([line(f"k{i}", 100, group="digger") for i in range(8)])

        def accept(i):
            body = {"revision": 1, "lines": {f"k{i}": 1}}
            status, reply = desk.servers[i % 2].send(desk.customer.token, f"/quotes/{quote}/acceptances", body)
            return status, reply.get("code")

        with ThreadPoolExecutor(8) as pool:
            assert sorted(pool.map(accept, range(8))) == [(201, None)] + [(409, "excluded")] * 7


def race_to_cancel(desk):
    # Each of these orders two units and cancels one, trying again while another holds the quote.
    breaks = [{"from": n, "unit_price": 100 - n} for n in range(2, 20)]
    quote = desk.add_quote([line("a", 100, quantity=99, breaks=breaks)])

    def persist(path, body, copy):
        for _ in range(2_000):
            status, reply = desk.servers[copy].send(desk.customer.token, f"/quotes/{quote}/{path}", body)
            if status == 201:
                return reply
            assert reply["code"] == "cancellation_waiting", reply
        raise SystemExit("the quote was never free")

    def order_and_cancel(i):
        total = persist("acceptances", {"revision": 1, "lines": {"a": 2}}, i % 2)["total"]
        asked = persist("cancellations", {"lines": {"a": 1}}, i % 2)
        return total, desk.as_manager(f"/cancellations/{asked['id']}/approve", {})["credit"]

    with ThreadPoolExecutor(8) as pool:
        totals, credits = zip(*pool.map(order_and_cancel, range(24)))
    shown = desk.as_customer(f"/quotes/{quote}")
    assert (shown["lines"][0]["ordered"], shown["ordered_total"]) == (24, sum(totals) - sum(credits))
    assert sum(each["credited"] for each in desk.as_customer(f"/orders?quote_id={quote}")["items"]) == sum(credits)


def hold_a_body_while_the_token_is_replaced(desk):
    for replacer in desk.servers:
        manager = desk.server.add_account("manager")
        path = f"/accounts/{manager.id}/token"
        held = desk.server.connect()
        held.request("POST", path, headers=headers_for(manager.token) | {"content-length": "2"})
        time.sleep(0.2)
        new_token = replacer.call(ADMIN, path, {})["token"]
        held.send(b"{}")
        assert held.getresponse().status == 401
        assert [desk.server.send(token, "/margin-floor")[0] for token in (new_token, manager.token)] == [200, 401]


def replace_a_busy_token(desk):
    # These writes queue for one quote, so at every moment several of them hold the token.
    manager = desk.server.add_account("manager")
    quote = desk.add_quote([line(f"k{i}", 1, quantity=MAX_QUANTITY) for i in range(100)])
    desk.accept(quote, {"k0": MAX_QUANTITY})

    def cancel_until_refused(i):
        for saved in range(300):
            body = {"lines": {"k0": 1}}
            status, reply = desk.servers[i % 2].send(manager.token, f"/quotes/{quote}/cancellations", body)
            if status == 401:
                return saved
            assert status == 201, reply
        raise SystemExit("the token was never replaced")

    with ThreadPoolExecutor(8) as pool:
        writers = pool.map(cancel_until_refused, range(8))
        time.sleep(0.3)
        desk.as_manager(f"/accounts/{manager.id}/token", {})
        when_replaced = desk.ordered_total(quote)
        assert MAX_QUANTITY - sum(writers) == when_replaced == desk.ordered_total(quote)


run(race_for_alternatives, race_to_cancel, hold_a_body_while_the_token_is_replaced, replace_a_busy_token)
