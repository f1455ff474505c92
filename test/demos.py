#!/usr/bin/env python3
"""Runs the README's examples through the built program."""
import json
import os
import shutil
import subprocess

from harness import run_tests, running

shutil.copytree(os.path.join(os.path.dirname(__file__), "..", "demo"), "demo")


def rows_from(readings_command, plan_file):
    """Pipes a shell command's output into the program."""
    with open(plan_file) as plan, running(json.load(plan), rows_file="rows") as program:
        subprocess.run(readings_command, shell=True, stdout=program.stdin, check=True)
        program.finish()
        return program.remaining_rows()


def the_first_example_doubles_a_speed():
    [row] = rows_from("echo speed=7", "demo/double.json")
    assert row.set == 1 and row.values("speed", "twice") == [7, 14], row


def the_tacks_calculations_are_listed():
    outline = subprocess.check_output([os.environ["PROGRAM"], "--check", "demo/plan.json"], text=True)
    assert "leeway: heel boat_speed -> leeway" in outline.splitlines(), outline


def the_wind_holds_steady_through_a_tack():
    rows = rows_from("python3 demo/tack.py", "demo/plan.json")
    sets = [row.set for row in rows]
    assert sets == sorted(sets) and sets[-1] == 50 and len(set(sets)) < 50, sets

    # The wind is steady, so any mixing of moments during the tack would show here.
    directions = [row.cells["wind_direction"] for row in rows]
    assert {cell["value"] for cell in directions if "value" in cell} == {225}, directions
    assert rows[-1].values("target_speed") == [7.1], rows[-1]


def a_group_holds_a_slow_wind_steady():
    # A busy machine reads lines late, which bends the tack. So src/demo.tests checks each row, at
    # exact times, and this checks the last, which is for an instant on the new course.
    last = rows_from("python3 demo/tack.py --slow-wind", "demo/grouped.json")[-1]
    assert last.set == 55 and abs(last.cells["wind_direction"]["value"] - 225) <= 1, last


run_tests(
    the_first_example_doubles_a_speed,
    the_tacks_calculations_are_listed,
    the_wind_holds_steady_through_a_tack,
    a_group_holds_a_slow_wind_steady,
)
