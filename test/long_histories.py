#!/usr/bin/env python3
"""Times cancelling from quotes with long histories, among 20,000 small ones, through the built server."""
import histories
from harness import ADMIN, start_copies

people = histories.add_people()
histories.add_small_quotes(people, 20_000)
quotes = histories.add_long_quotes(people)
histories.analyze()

# Postgres plans a statement differently from the sixth time that a connection sends it.
with start_copies(1) as [server]:
    for (quote, within), total in zip(quotes, [1_997_600, 997_600, 4_997_600]):
        histories.cancel_one_unit(server, people, quote, within, times=12)
        assert server.call(ADMIN, f"/quotes/{quote}")["ordered_total"] == total

    histories.cancel_one_unit(server, people, *quotes[0], times=12)  # By now this copy has been busy.
