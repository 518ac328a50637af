"""Runs checks on two copies of the server, each check with accounts and quotes of its own."""
import time

from harness import ADMIN, start_copies

MAX_PRICE, MAX_QUANTITY, MAX_LINES = 10**10, 100_000, 500


def line(key, unit_price, **more):
    return dict(key=key, description="A line", quantity=1, unit_price=unit_price, unit_cost=0) | more


class Desk:
    """A new salesperson and their customer. Their pipeline has no other check's quotes."""

    def __init__(self, servers):
        self.servers, self.server = servers, servers[0]
        self.salesperson = self.server.add_account("salesperson")
        self.customer = self.server.add_account("customer")

    def as_customer(self, path, body=None):
        return self.server.call(self.customer.token, path, body)

    def as_manager(self, path, body=None):
        return self.server.call(ADMIN, path, body)

    def add_quote(self, lines, **more):
        body = {"title": "Site works", "customer_id": self.customer.id, "lines": lines} | more
        return self.server.call(self.salesperson.token, "/quotes", body)["id"]

    def accept(self, quote, lines, revision=1):
        return self.as_customer(f"/quotes/{quote}/acceptances", {"revision": revision, "lines": lines})

    def ordered_total(self, quote):
        return self.as_customer(f"/quotes/{quote}")["ordered_total"]

    def pipeline(self):
        return self.server.call(self.salesperson.token, "/pipeline")

    def pipeline_entry(self, quote):
        return next(each for each in self.pipeline()["items"] if each["id"] == quote)


def run(*checks):
    with start_copies(2) as servers:
        for check in checks:
            started = time.monotonic()
            check(Desk(servers))
            print(f"{check.__name__}: {time.monotonic() - started:.1f} s", flush=True)
