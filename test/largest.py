#!/usr/bin/env python3
"""Takes the largest quotes that the limits allow, and a long run of orders, through the built server."""
from desk import MAX_LINES, MAX_PRICE, MAX_QUANTITY, line, run
from harness import ADMIN


def largest_lines(revision):
    def key(kind, i):
        return f"{kind}-{revision}-{i}-".ljust(64, "x")

    return [
        line(
            key("line", i),
            MAX_PRICE,
            description="\N{TRACTOR}" * 200,
            quantity=MAX_QUANTITY,
            unit_cost=MAX_PRICE,
            breaks=[{"from": 99_000 + n, "unit_price": MAX_PRICE} for n in range(20)],
            group=key("group", i),
            requires=key("line", i - 1) if i else None,
        )
        for i in range(MAX_LINES)
    ]


def order_the_largest_quote(desk):
    """Orders all of ten full revisions. Returns the quote's id, and the units of each line."""
    quote, ordered = desk.add_quote(largest_lines(1)), {}
    for revision in range(1, 11):
        wanted = {each["key"]: MAX_QUANTITY for each in largest_lines(revision)}
        accepted = desk.accept(quote, wanted, revision)
        assert desk.as_manager(f"/acceptances/{accepted['id']}/approve", {})["status"] == "ordered"
        ordered |= wanted

        body = {"replaces": revision, "lines": largest_lines(revision + 1)}
        status, reply = desk.server.send(ADMIN, f"/quotes/{quote}/revisions", body)
        assert (status, reply.get("code")) == ((201, None) if revision < 10 else (409, "too_many_lines")), reply

    assert desk.ordered_total(quote) == 5_000 * MAX_QUANTITY * MAX_PRICE
    assert len(desk.as_customer(f"/quotes/{quote}/revisions/1")["lines"]) == MAX_LINES
    return quote, ordered


def ask_and_approve(desk, quote, lines):
    asked = desk.as_customer(f"/quotes/{quote}/cancellations", {"lines": lines})
    return desk.as_manager(f"/cancellations/{asked['id']}/approve", {})


def assert_all_is_cancelled(desk, quote, ordered, cancellation):
    assert cancellation["credit"] == 5_000 * MAX_QUANTITY * MAX_PRICE
    assert [each["key"] for each in cancellation["lines"]] == sorted(ordered)
    orders = desk.as_customer(f"/orders?quote_id={quote}")["items"]
    assert [each["credited"] for each in orders] == [MAX_LINES * MAX_QUANTITY * MAX_PRICE] * 10
    assert desk.pipeline_entry(quote)["highest"] == MAX_LINES * MAX_QUANTITY * MAX_PRICE
    assert desk.as_customer(f"/quotes/{quote}/close", {})["is_closed"]


def cancel_the_largest_quote_as_customer(desk):
    quote, ordered = order_the_largest_quote(desk)
    assert_all_is_cancelled(desk, quote, ordered, ask_and_approve(desk, quote, ordered))


def cancel_the_largest_quote_as_seller(desk):
    quote, ordered = order_the_largest_quote(desk)
    made = desk.as_manager(f"/quotes/{quote}/cancellations", {"lines": ordered})
    assert_all_is_cancelled(desk, quote, ordered, made)


def order_a_unit_at_a_time(desk):
    # The database adds up a quote's orders at each change, so this shows if a long history is slow.
    quote = desk.add_quote([line(f"k{i}", 100, quantity=100) for i in range(10)])
    for i in range(1_000):
        desk.accept(quote, {f"k{i % 10}": 1})
    assert desk.ordered_total(quote) == 100_000
    assert len(ask_and_approve(desk, quote, {f"k{i}": 99 for i in range(10)})["lines"]) == 990
    assert desk.ordered_total(quote) == 1_000
    assert desk.pipeline_entry(quote)["highest"] == 99_000
    assert desk.as_customer(f"/quotes/{quote}/close", {})["is_closed"]


def sum_past_64_bits(desk):
    for _ in range(20):
        desk.add_quote([line(f"k{i}", MAX_PRICE, quantity=MAX_QUANTITY) for i in range(MAX_LINES)])
    assert desk.pipeline()["highest"] == 10**19


run(cancel_the_largest_quote_as_customer, cancel_the_largest_quote_as_seller, order_a_unit_at_a_time, sum_past_64_bits)
