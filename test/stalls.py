#!/usr/bin/env python3
"""Tries the built program on a disk that stalls. It needs strace."""
import random

from harness import answering, group, helper, plan_of, play_with_stall, run_tests, sensors


def grouped(*helpers):
    return plan_of(sensors("h", "w", stale_after_ms=3000), helpers, [group("g", ["h", "w"])])


def doubler(source, work, timeout_ms):
    return helper("z", source, answering("$((n * 2))", after=work), timeout_ms=timeout_ms)


def a_stalled_write_mixes_no_moments():
    lines = [f"h={n * 3}" + (f" w={n * 3}" if n % 10 == 0 else "") for n in range(21)]
    lines[9] += "\njunk"
    for stall in [("log", 1, 850), ("rows", 10, 850)]:
        rows = play_with_stall(grouped(), lines, *stall)
        for row in rows:
            assert row.values("g.h", "g.w") == [(row.set - 1) // 10 * 30] * 2, (stall, row)
            assert row.cells["g.h"]["age_ms"] >= (row.set - 1) % 10 * 100 - 50, (stall, row)
        assert rows[-1].set == 21


def a_stalled_write_blanks_no_helper():
    lines = [f"a={n}" for n in range(1, 36)]
    lines[9] += "\njunk"
    for work, stall in [("sleep 0.05", ("log", 1, 2050)), ("sleep 0.15", ("rows", 4, 2050))]:
        plan = plan_of(sensors("a", stale_after_ms=1000), [doubler("a", work, timeout_ms=1000)])
        rows = play_with_stall(plan, lines, *stall)
        for row in rows:
            assert row.values("a", "z") == [row.set, row.set * 2], (stall, row)
        assert rows[-1].set == 35


def whatever_stalls_every_row_is_as_it_would_have_been():
    """w is only on every fifth line, so it meets the right h only if each line has its own date."""
    draw = random.Random(1)
    lines = [f"h={n}" + (f" w={n}" if n % 5 == 0 else "") + "\njunk" for n in range(21)]
    for file in ["log", "rows"]:
        for logged_bytes in [0, 100, 3_000_000]:  # The last is more than the log may fall behind.
            which = f"{draw.randint(1, 4)}{draw.choice(['', '+3'])}"
            stall = (file, which, draw.randint(600, 1100))
            with open("noise", "wb") as noise:  # `cat` makes few writes, and strace slows each.
                noise.write(bytes(logged_bytes))
            work = f"sleep {draw.choice([0.02, 0.05, 0.12])}; cat noise >&2"
            rows = play_with_stall(grouped(doubler("h", work, timeout_ms=550)), lines, *stall)
            for row in rows:
                h = row.set - 1
                expected = [h, h * 2, h // 5 * 5, h // 5 * 5]
                assert row.values("h", "z", "g.h", "g.w") == expected, (stall, work, row)
                assert row.cells["w"]["age_ms"] >= h % 5 * 100 - 50, (stall, work, row)
            assert rows[-1].set == 21


run_tests(
    a_stalled_write_mixes_no_moments,
    a_stalled_write_blanks_no_helper,
    whatever_stalls_every_row_is_as_it_would_have_been,
)
