#!/usr/bin/env python3
"""Tries the built program with long silences and large groups."""
from harness import group, plan_of, run_tests, running, sensors


def report(program, names, number):
    """Gives these sensors one number. Waiting for the row gives every line a date of its own."""
    return program.row_after(*(f"{name}={number}" for name in names))


def memory_holds_still_while_instruments_are_silent():
    busy = [f"b{n}" for n in range(20)]
    groups = [group("g", busy + ["quiet"]), group("k", busy + ["quiet", "mute"])]
    with running(plan_of(sensors(*busy, "quiet", "mute"), groups=groups)) as program:
        report(program, busy + ["quiet"], -1)
        sizes = []
        for count in (1000, 10_000):
            for number in range(count):
                row = report(program, busy, number)
            sizes.append(program.memory_kib("VmRSS"))

        # Keeping these 400,000 readings would take over 15 MiB.
        assert sizes[1] - sizes[0] < 2048, sizes
        assert row.values("g.b0", "g.quiet", "k.b0") == [-1, -1, "mute: no reading yet"], row
        assert program.row_after("quiet=5").values("g.b0") == [9999]


def large_groups_are_brought_to_one_instant():
    names = [f"s{n}" for n in range(20_000)]
    groups = [group("all", names)] + [group(f"p{n}", [names[n], names[-1]]) for n in range(2000)]
    values = [f"{each['name']}.{member['name']}" for each in groups for member in each["sensors"]]
    with running(plan_of(sensors(*names), groups=groups)) as program:
        for number in range(5):
            report(program, names, number)
        assert set(report(program, names[:-1], 9).values(*values)) == {4}


run_tests(memory_holds_still_while_instruments_are_silent, large_groups_are_brought_to_one_instant)
