#!/usr/bin/env python3
"""Tries the built program with backups."""
from harness import answering, helper, plan_of, run_tests, running, sensors


def with_backups(row):
    """Each of the row's values, and the backup that it's from, if any."""
    return list(zip(row.values(), (cell.get("from") for cell in row.cells.values())))


def a_backup_takes_over_from_a_silent_sensor_and_hands_back():
    s_and_b = sensors("s", stale_after_ms=3000, backup="b") + sensors("b")
    with running(plan_of(s_and_b, [helper("x", "s", answering("$((n * 2))"))])) as program:
        assert with_backups(program.row_after("s=6 b=7")) == [(6, None), (7, None), (12, None)]
        assert with_backups(program.next_row()) == [(7, "b"), (7, None), (14, None)]
        assert with_backups(program.row_after("s=5")) == [(5, None), (7, None), (10, None)]


def many_sensors_fall_back_at_once():
    count = 50_000
    backed_up = [dict(name=f"s{n}", backup=f"b{n // 2}") for n in range(count)]
    backups = sensors(*(f"b{n}" for n in range(count // 2)))
    with running(plan_of(backed_up + backups)) as program:
        row = program.row_after(*(f"b{n}={n}" for n in range(count // 2)))
        assert with_backups(row)[:count] == [(n // 2, f"b{n // 2}") for n in range(count)]
        row = program.row_after(*(f"s{n}=-1" for n in range(count)))
        assert with_backups(row)[:count] == [(-1, None)] * count


run_tests(a_backup_takes_over_from_a_silent_sensor_and_hands_back, many_sensors_fall_back_at_once)
