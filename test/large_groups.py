#!/usr/bin/env python3
"""Tries the built program, $PROGRAM, with long silences and large groups, in an empty folder."""
import contextlib
import json
import os
import signal
import subprocess

signal.alarm(240)  # A row that never comes fails the test instead of hanging it.


def named(sensors):
    return [{"name": name} for name in sensors]


@contextlib.contextmanager
def running(sensors, groups):
    listed = [{"name": name, "sensors": named(members)} for name, members in groups.items()]
    with open("plan.json", "w") as plan:
        json.dump({"sensors": named(sensors), "groups": listed, "helpers": []}, plan)
    streams = dict(stdin=subprocess.PIPE, stdout=subprocess.PIPE)
    program = subprocess.Popen([os.environ["PROGRAM"], "plan.json"], text=True, **streams)
    try:
        yield program
    finally:
        program.kill()
        program.wait()


def row_after(program, sensors, number):
    """Waiting for each row gives every line a time of its own."""
    print(*(f"{name}={number}" for name in sensors), file=program.stdin, flush=True)
    return program.stdout.readline()


def numbers(row, names):
    values = json.loads(row)["values"]
    return [values[name].get("value") for name in names]


def resident_kib(program):
    with open(f"/proc/{program.pid}/status") as status:
        return next(int(line.split()[1]) for line in status if line.startswith("VmRSS:"))


def memory_holds_still_while_instruments_are_silent():
    busy = [f"b{n}" for n in range(20)]
    groups = {"g": busy + ["quiet"], "k": busy + ["quiet", "mute"]}
    with running(busy + ["quiet", "mute"], groups) as program:
        row_after(program, busy + ["quiet"], -1)
        sizes = []
        for count in (1000, 10_000):
            for number in range(count):
                row = row_after(program, busy, number)
            sizes.append(resident_kib(program))

        # Keeping these 400,000 readings would take over 15 MiB.
        assert sizes[1] - sizes[0] < 2048, sizes
        assert numbers(row, ["g.b0", "g.quiet", "k.b0"]) == [-1, -1, None], row
        assert numbers(row_after(program, ["quiet"], 5), ["g.b0"]) == [9999]


def large_groups_are_brought_to_one_instant():
    sensors = [f"s{n}" for n in range(20_000)]
    groups = {"all": sensors} | {f"p{n}": [sensors[n], sensors[-1]] for n in range(2000)}
    names = [f"{group}.{sensor}" for group, members in groups.items() for sensor in members]
    with running(sensors, groups) as program:
        for number in range(5):
            row_after(program, sensors, number)
        assert set(numbers(row_after(program, sensors[:-1], 9), names)) == {4}


memory_holds_still_while_instruments_are_silent()
large_groups_are_brought_to_one_instant()
