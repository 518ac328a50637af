#!/usr/bin/env python3
"""Sends the built server odd dates and keys."""
from desk import line, run


def expire_at_the_ends_of_time(desk):
    for moment, status in [("9999-12-31T23:59:59Z", 201), ("0000-01-01T00:00:00Z", 409)]:
        quote = desk.add_quote([line("a", 1)], expires_at=moment)
        body = {"revision": 1, "lines": {"a": 1}}
        assert desk.server.send(desk.customer.token, f"/quotes/{quote}/acceptances", body)[0] == status


def cancel_odd_keys(desk):
    quote = desk.add_quote([line("a", 1)])
    for key in ["", "\0", "\N{TRACTOR}" * 1000, "a'"]:
        status, reply = desk.server.send(desk.customer.token, f"/quotes/{quote}/cancellations", {"lines": {key: 1}})
        assert (status, reply.get("code")) == (409, "over_ordered"), (key, reply)


run(expire_at_the_ends_of_time, cancel_odd_keys)
