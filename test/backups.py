#!/usr/bin/env python3
"""Tries the built program, $PROGRAM, with backups, in an empty folder."""
import contextlib
import json
import os
import signal
import subprocess

signal.alarm(240)  # A row that never comes fails the test instead of hanging it.


@contextlib.contextmanager
def running(sensors, helpers):
    with open("plan.json", "w") as plan:
        json.dump({"sensors": sensors, "helpers": helpers}, plan)
    streams = dict(stdin=subprocess.PIPE, stdout=subprocess.PIPE)
    program = subprocess.Popen([os.environ["PROGRAM"], "plan.json"], text=True, **streams)
    try:
        yield program
    finally:
        program.kill()
        program.wait()


def next_row(program):
    cells = json.loads(program.stdout.readline())["values"].values()
    return [(cell.get("value"), cell.get("from")) for cell in cells]


def row_after(program, *readings):
    print(*readings, file=program.stdin, flush=True)
    return next_row(program)


def a_backup_takes_over_from_a_silent_sensor_and_hands_back():
    sensors = [{"name": "s", "stale_after_ms": 3000, "backup": "b"}, {"name": "b"}]
    run = "while read t n; do echo $t $((n * 2)); done"
    helper = dict(name="x", run=run, inputs=["s"], outputs=["x"], timeout_ms=60_000)
    with running(sensors, [helper]) as program:
        assert row_after(program, "s=6 b=7") == [(6, None), (7, None), (12, None)]
        assert next_row(program) == [(7, "b"), (7, None), (14, None)]
        assert row_after(program, "s=5") == [(5, None), (7, None), (10, None)]


def many_sensors_fall_back_at_once():
    count = 50_000
    sensors = [{"name": f"s{n}", "backup": f"b{n // 2}"} for n in range(count)]
    sensors += [{"name": f"b{n}"} for n in range(count // 2)]
    with running(sensors, []) as program:
        row = row_after(program, *(f"b{n}={n}" for n in range(count // 2)))
        assert row[:count] == [(n // 2, f"b{n // 2}") for n in range(count)]
        row = row_after(program, *(f"s{n}=-1" for n in range(count)))
        assert row[:count] == [(-1, None)] * count


a_backup_takes_over_from_a_silent_sensor_and_hands_back()
many_sensors_fall_back_at_once()
