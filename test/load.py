#!/usr/bin/env python3
"""Tries the built program with a flood of readings."""
from harness import answering, helper, plan_of, run_tests, running, sensors


def a_million_readings_through_a_chain_of_fifty():
    names = ["a"] + [f"h{at}" for at in range(50)]
    chain = [helper(name, source, answering("$((n + 1))")) for source, name in zip(names, names[1:])]
    with running(plan_of(sensors("a"), chain), rows_file="rows") as program:
        program.send("\n".join(f"a={number}" for number in range(1, 1_000_001)))
        program.finish()
        rows = program.remaining_rows()
    for row in rows:
        assert row.values() == list(range(row.set, row.set + 51)), row
    assert rows[-1].set == 1_000_000


run_tests(a_million_readings_through_a_chain_of_fifty)
