#!/usr/bin/env python3
"""Has the built server work out the pipeline's values for quotes that need a long search."""
import random

from desk import line, run


def report_a_tangled_quote(desk):
    rng = random.Random(1)
    mains = [line(f"m{i}", rng.randrange(100), group=f"g{i // 2}") for i in range(100)]
    extras = [
        line(f"a{i}", rng.randrange(100), group=f"h{i // 4}", requires=f"m{rng.randrange(100)}")
        for i in range(400)
    ]
    desk.add_quote([line("plain", 1)])
    assert desk.pipeline()["is_exact"]
    quote = desk.add_quote(mains + extras)
    assert not desk.pipeline_entry(quote)["is_exact"] and not desk.pipeline()["is_exact"]
    desk.accept(quote, {"m0": 1})


def report_a_large_catalog(desk):
    # Each of 49 kinds of accessory comes in a version for each of 10 machines.
    machines = [line(f"m{i}", 1000 + i, group="machine") for i in range(10)]
    extras = [line(f"a{n}-{i}", i, group=f"kind{n}", requires=f"m{i}") for n in range(49) for i in range(10)]
    entry = desk.pipeline_entry(desk.add_quote(machines + extras))
    assert (entry["lowest"], entry["highest"], entry["is_exact"]) == (1000, 1009 + 49 * 9, True), entry


def report_a_lopsided_ring(desk):
    lines = [
        line("t2", 100, group="T"),
        line("x1", 100, group="X"),
        line("t1", 10, group="T", requires="x1"),
        line("m1", 30, group="M", requires="t2"),
        line("m2", 100, group="M"),
        line("m3", 100, group="M"),
        line("b0", 20, group="B", requires="m2"),
        *(line(f"b{i}", 100, group="B") for i in range(1, 493)),
        line("x2", 40, group="X", requires="b1"),
    ]
    entry = desk.pipeline_entry(desk.add_quote(lines))
    assert (entry["lowest"], entry["highest"], entry["is_exact"]) == (230, 400, True), entry


run(report_a_tangled_quote, report_a_large_catalog, report_a_lopsided_ring)
