#!/usr/bin/env python3
"""Tries the built program, $PROGRAM, on a disk that stalls, in an empty folder. It needs strace."""
import fcntl
import json
import os
import random
import signal
import subprocess
import termios
import time

signal.alarm(240)  # A row that never comes fails the test instead of hanging it.


def under_strace(command, file, which, length_ms):
    """Holds up a write to the file, as a disk would. "2+3" is the second, and every third after."""
    delay = f"inject=write:delay_enter={length_ms}ms:when={which}"
    watch = ["-f", "--seccomp-bpf", "-e", "trace=write", "-P", os.path.abspath(file)]
    return ["strace", "-o", "trace", *watch, "-e", delay, *command]


def send(program, line):
    program.stdin.write(f"{line}\n".encode())


def wait_until_running(program):
    send(program, "")
    while any(fcntl.ioctl(program.stdin, termios.FIONREAD, bytes(4))):
        time.sleep(0.01)


def play(plan, lines, stall):
    """Sends a line every 100 ms. Returns each row's set and values."""
    with open("plan.json", "w") as file:
        json.dump(plan, file)
    with open("rows", "w") as rows, open("log", "w") as log:
        command = under_strace([os.environ["PROGRAM"], "plan.json"], *stall)
        streams = dict(stdin=subprocess.PIPE, stdout=rows, stderr=log)
        program = subprocess.Popen(command, bufsize=0, **streams)
    with program:
        wait_until_running(program)
        for line in lines:
            send(program, line)
            time.sleep(0.1)
    assert program.returncode == 0, program.returncode
    assert "DELAYED" in open("trace").read(), f"nothing stalled: {stall}"
    return [(row["set"], row["values"]) for row in map(json.loads, open("rows"))]


def numbers(values, *names):
    return [values[name].get("value", values[name]) for name in names]


GROUPED = {
    "sensors": [{"name": name, "stale_after_ms": 3000} for name in "hw"],
    "groups": [{"name": "g", "sensors": [{"name": "h"}, {"name": "w"}]}],
    "helpers": [],
}


def a_stalled_write_mixes_no_moments():
    lines = [f"h={n * 3}" + (f" w={n * 3}" if n % 10 == 0 else "") for n in range(21)]
    lines[9] += "\njunk"
    for stall in [("log", 1, 850), ("rows", 10, 850)]:
        rows = play(GROUPED, lines, stall)
        for number, values in rows:
            assert numbers(values, "g.h", "g.w") == [(number - 1) // 10 * 30] * 2, (stall, values)
            assert values["g.h"]["age_ms"] >= (number - 1) % 10 * 100 - 50, (stall, values)
        assert rows[-1][0] == 21


def doubler(source, work):
    run = f"while read t n; do {work}; echo $t $((n * 2)); done"
    return dict(name="z", run=run, inputs=[source], outputs=["z"])


def a_stalled_write_blanks_no_helper():
    lines = [f"a={n}" for n in range(1, 36)]
    lines[9] += "\njunk"
    for work, stall in [("sleep 0.05", ("log", 1, 2050)), ("sleep 0.15", ("rows", 4, 2050))]:
        plan = {"sensors": [{"name": "a", "stale_after_ms": 1000}], "helpers": [doubler("a", work)]}
        rows = play(plan, lines, stall)
        for number, values in rows:
            assert numbers(values, "a", "z") == [number, number * 2], (stall, values)
        assert rows[-1][0] == 35


def whatever_stalls_every_row_is_as_it_would_have_been():
    """w is only on every fifth line, so it meets the right h only if each line has its own time."""
    draw = random.Random(1)
    lines = [f"h={n}" + (f" w={n}" if n % 5 == 0 else "") + "\njunk" for n in range(21)]
    for file in ["log", "rows"]:
        for logged_bytes in [0, 100, 3_000_000]:  # The last is more than the log may fall behind.
            which = f"{draw.randint(1, 4)}{draw.choice(['', '+3'])}"
            stall = (file, which, draw.randint(600, 1100))
            with open("noise", "wb") as noise:  # `cat` makes few writes, and strace slows each.
                noise.write(bytes(logged_bytes))
            work = f"sleep {draw.choice([0.02, 0.05, 0.12])}; cat noise >&2"
            rows = play(GROUPED | {"helpers": [doubler("h", work) | dict(timeout_ms=550)]}, lines, stall)
            for number, values in rows:
                h = number - 1
                expected = [h, h * 2, h // 5 * 5, h // 5 * 5]
                assert numbers(values, "h", "z", "g.h", "g.w") == expected, (stall, work, values)
                assert values["w"]["age_ms"] >= h % 5 * 100 - 50, (stall, work, values)
            assert rows[-1][0] == 21


def restarts_mix_no_moments_either():
    """A real start stops its whole thread, which a simulated one doesn't. strace slows each."""
    crashes = [dict(name=f"c{n}", run="exit 1", inputs=["h"], outputs=[f"c{n}"]) for n in range(200)]
    lines = [f"h={n}" + (f" w={n}" if n % 5 == 0 else "") for n in range(51)]
    plan = GROUPED | {"sensors": [{"name": "h"}, {"name": "w"}], "helpers": crashes}
    rows = play(plan, lines, ("log", 1, 850))
    for number, values in rows:
        assert numbers(values, "g.h", "g.w") == [(number - 1) // 5 * 5] * 2, number
    assert rows[-1][0] == 51


for test in [
    a_stalled_write_mixes_no_moments,
    a_stalled_write_blanks_no_helper,
    whatever_stalls_every_row_is_as_it_would_have_been,
    restarts_mix_no_moments_either,
]:
    started = time.monotonic()
    test()
    print(f"{test.__name__}: {time.monotonic() - started:.1f} s", flush=True)
