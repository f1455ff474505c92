#!/usr/bin/env python3
"""Tries the built program with real helpers that are killed, frozen, broken or hard to stop."""
import os
import signal
import subprocess
import time

from harness import PROMPTLY, answering, helper, plan_of, run_tests, running, sensors

# Answers once, and then it and its child ignore both SIGTERM and the end of their input.
STUBBORN = "trap '' TERM; setsid sleep 200 & echo $! > orphan.pid; read t n; echo $t 0; sleep 200"


def plan_with(*helpers):
    return plan_of(sensors("a"), helpers)


def adder(name, source, amount, **fields):
    return helper(name, source, answering(f"$((n + {amount}))"), **fields)


def pid_of(name):
    with open(f"{name}.pid") as file:
        return int(file.read())


def wait_until_gone(pid):
    deadline = time.monotonic() + PROMPTLY
    while os.path.exists(f"/proc/{pid}"):
        assert time.monotonic() < deadline, f"process {pid} is still running"
        time.sleep(0.02)


def a_killed_helper_comes_back():
    with running(plan_with(adder("x", "a", 10), adder("y", "x", 100), adder("z", "a", 5))) as program:
        program.send("a=1")
        program.expect_row(1, 11, 111, 6)
        os.kill(pid_of("x"), signal.SIGKILL)
        program.expect_row(1, "x: was killed by signal 9", "x: was killed by signal 9", 6)
        program.expect_row(1, 11, 111, 6)


def a_frozen_helper_is_replaced():
    x = adder("x", "a", 10, timeout_ms=2000, hung_after_ms=2000)
    with running(plan_with(x, adder("z", "a", 5))) as program:
        program.send("a=1")
        program.expect_row(1, 11, 6)
        frozen = pid_of("x")
        os.kill(frozen, signal.SIGSTOP)
        program.send("a=2")
        program.expect_row(2, "x: didn't answer in time", 7)
        program.send("a=3")
        program.expect_row(3, "x: didn't answer in time", 8)
        program.expect_row(3, "x: hung", 8)
        program.expect_row(3, 13, 8)
        wait_until_gone(frozen)


def a_broken_helper_spoils_nothing_else():
    for run, reason in [
        ("./missing 2> /dev/null", "exited with code 127"),
        ("yes flood", "printed a line that wasn't asked for"),
        ("cat /dev/zero", "printed a line that wasn't asked for"),
        ("read t n; printf '%s 1' $t", "exited with code 0"),
    ]:
        with running(plan_with(helper("x", "a", run), adder("z", "a", 5))) as program:
            program.send("a=1")
            program.expect_row(1, f"x: {reason}", 6)


def a_helper_that_answers_error_keeps_running_whatever_its_reason():
    answers = ["1 error", r"2 error  no\twind \377", "3 6"]
    run = "".join(f"read question; printf '{answer}\\n'; " for answer in answers) + "read question"
    with running(plan_with(helper("x", "a", run)), log=subprocess.PIPE) as program:
        for number, x in [(1, "x: gave no answer"), (2, "x: no wind \ufffd"), (3, 6)]:
            program.send(f"a={number}")
            program.expect_row(number, x)
        program.finish()
        assert program.remaining_rows() == [] and program.stderr.read() == ""


def nothing_outlives_the_coordinator():
    for ending in [None, signal.SIGTERM, signal.SIGINT, signal.SIGHUP, signal.SIGKILL]:
        with running(plan_with(helper("x", "a", STUBBORN))) as program:
            program.send("a=1")
            program.expect_row(1, 0)
            program.finish(ending)
            wait_until_gone(pid_of("x"))
            wait_until_gone(pid_of("orphan"))


def nothing_outlives_a_display_that_goes_away():
    with running(plan_with(helper("x", "a", STUBBORN))) as program:
        program.send("a=1")
        program.expect_row(1, 0)
        program.stdout.close()
        program.send("a=1")
        program.expect_exit(141)
        wait_until_gone(pid_of("x"))
        wait_until_gone(pid_of("orphan"))


def a_helper_that_dies_takes_its_children_along():
    with running(plan_with(helper("x", "a", STUBBORN))) as program:
        program.send("a=1")
        program.expect_row(1, 0)
        orphan = pid_of("orphan")
        os.kill(pid_of("x"), signal.SIGKILL)
        program.expect_row(1, "x: was killed by signal 9")
        wait_until_gone(orphan)


run_tests(
    a_killed_helper_comes_back,
    a_frozen_helper_is_replaced,
    a_broken_helper_spoils_nothing_else,
    a_helper_that_answers_error_keeps_running_whatever_its_reason,
    nothing_outlives_the_coordinator,
    nothing_outlives_a_display_that_goes_away,
    a_helper_that_dies_takes_its_children_along,
)
