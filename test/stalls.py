#!/usr/bin/env python3
"""Tries the built program, $PROGRAM, on a disk that stalls, in an empty folder. It needs strace."""
import fcntl
import json
import os
import signal
import subprocess
import termios
import time

signal.alarm(240)  # A row that never comes fails the test instead of hanging it.


def under_strace(command, file, write_number, length_ms):
    """Holds up one write to the file, as a disk would."""
    delay = f"inject=write:delay_enter={length_ms}ms:when={write_number}"
    watch = ["-f", "--seccomp-bpf", "-e", "trace=write", "-P", os.path.abspath(file)]
    return ["strace", "-o", "trace", *watch, "-e", delay, *command]


def send(program, line):
    program.stdin.write(f"{line}\n".encode())


def wait_until_running(program):
    send(program, "")
    while any(fcntl.ioctl(program.stdin, termios.FIONREAD, bytes(4))):
        time.sleep(0.01)


def play(plan, lines, stall):
    """Sends a line every 100 ms. Returns each row's set and values."""
    with open("plan.json", "w") as file:
        json.dump(plan, file)
    with open("rows", "w") as rows, open("log", "w") as log:
        command = under_strace([os.environ["PROGRAM"], "plan.json"], *stall)
        streams = dict(stdin=subprocess.PIPE, stdout=rows, stderr=log)
        program = subprocess.Popen(command, bufsize=0, **streams)
    with program:
        wait_until_running(program)
        for line in lines:
            send(program, line)
            time.sleep(0.1)
    assert program.returncode == 0, program.returncode
    assert "DELAYED" in open("trace").read(), f"nothing stalled: {stall}"
    return [(row["set"], row["values"]) for row in map(json.loads, open("rows"))]


def numbers(values, *names):
    return [values[name].get("value", values[name]) for name in names]


GROUPED = {
    "sensors": [{"name": name, "stale_after_ms": 3000} for name in "hw"],
    "groups": [{"name": "g", "sensors": [{"name": "h"}, {"name": "w"}]}],
    "helpers": [],
}


def a_stalled_write_mixes_no_moments():
    lines = [f"h={n * 3}" + (f" w={n * 3}" if n % 10 == 0 else "") for n in range(21)]
    lines[9] += "\njunk"
    for stall in [("log", 1, 850), ("rows", 10, 850)]:
        rows = play(GROUPED, lines, stall)
        for number, values in rows:
            assert numbers(values, "g.h", "g.w") == [(number - 1) // 10 * 30] * 2, (stall, values)
            assert values["g.h"]["age_ms"] >= (number - 1) % 10 * 100 - 50, (stall, values)
        assert rows[-1][0] == 21


def doubler(source, seconds):
    run = f"while read t n; do sleep {seconds}; echo $t $((n * 2)); done"
    return dict(name="z", run=run, inputs=[source], outputs=["z"])


def a_stalled_write_blanks_no_helper():
    lines = [f"a={n}" for n in range(1, 36)]
    lines[9] += "\njunk"
    for seconds, stall in [(0.05, ("log", 1, 2050)), (0.15, ("rows", 4, 2050))]:
        plan = {"sensors": [{"name": "a", "stale_after_ms": 1000}], "helpers": [doubler("a", seconds)]}
        rows = play(plan, lines, stall)
        for number, values in rows:
            assert numbers(values, "a", "z") == [number, number * 2], (stall, values)
        assert rows[-1][0] == 35


for test in [
    a_stalled_write_mixes_no_moments,
    a_stalled_write_blanks_no_helper,
]:
    started = time.monotonic()
    test()
    print(f"{test.__name__}: {time.monotonic() - started:.1f} s", flush=True)
