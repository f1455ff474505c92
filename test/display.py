#!/usr/bin/env python3
"""Tries what the built program shows when a row has waited for a helper or for the display."""
import os
import time

from harness import answering, helper, plan_of, run_tests, running, sensors


def no_reading_is_shown_past_its_limit():
    slow = helper("x", "a", answering(after="sleep 0.8"))
    with running(plan_of(sensors("a", stale_after_ms=200), [slow])) as program:
        program.play([f"a={number}" for number in range(40)], gap=0.05)
        program.finish()
        rows = program.remaining_rows()
    assert rows and all(row.values() == ["a: the reading is too old"] * 2 for row in rows), rows


def a_stalled_display_gets_the_newest_row_and_its_true_age():
    long_name = "x" * (2 << 20)  # More than a pipe holds.
    wide = helper("x", "a", answering(after="echo $n > asked"), outputs=[long_name])
    with running(plan_of(sensors("a"), [wide])) as program:
        for number in range(1, 11):
            program.send(f"a={number}")
            while not os.path.exists("asked") or open("asked").read() != f"{number}\n":
                time.sleep(0.01)
        time.sleep(1)
        program.stdin.close()
        first, last = program.remaining_rows()
    assert first.values() == [1, 1] and last.values() == [10, 10]
    assert last.age_ms >= 1000


run_tests(no_reading_is_shown_past_its_limit, a_stalled_display_gets_the_newest_row_and_its_true_age)
