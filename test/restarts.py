#!/usr/bin/env python3
"""Tries the built program while many helpers restart. It needs strace."""
from harness import group, helper, plan_of, play_with_stall, run_tests, sensors


def restarts_mix_no_moments_in_a_group():
    """A real start stops its whole thread, which a simulated one doesn't. strace slows each."""
    crashes = [helper(f"c{n}", "h", "exit 1", timeout_ms=1000) for n in range(200)]
    plan = plan_of(sensors("h", "w"), crashes, [group("g", ["h", "w"])])
    lines = [f"h={n}" + (f" w={n}" if n % 5 == 0 else "") for n in range(51)]
    rows = play_with_stall(plan, lines, "log", which=1, length_ms=850)
    for row in rows:
        assert row.values("g.h", "g.w") == [(row.set - 1) // 5 * 5] * 2, row.set
    assert rows[-1].set == 51


run_tests(restarts_mix_no_moments_in_a_group)
