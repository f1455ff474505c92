#!/usr/bin/env python3
"""Tries the built program with a log that keeps up, is flooded, isn't read or has gone."""
import contextlib
import os
import select
import signal
import socket
import subprocess
import time

from harness import PROMPTLY, answering, helper, plan_of, run_tests, running, sensors

CHATTY = helper("z", "b", answering(after="sleep 0.05; echo word >&2"), timeout_ms=10_000)


def expect_z_in_every_row(helpers, line_count, log):
    """Sends `a=N b=N` every 50 ms, and expects memory to stay small too. Returns the last row."""
    with running(plan_of(sensors("a", "b"), helpers), log=log, rows_file="rows") as program:
        program.play([f"a={n} b={n}" for n in range(1, line_count + 1)], gap=0.05)
        peak_kib = program.memory_kib("VmHWM")
        assert peak_kib < 50_000, peak_kib
        program.finish()
        rows = program.remaining_rows()
    for row in rows:
        assert row.values("z") == [row.set], row
    assert rows[-1].set == line_count, rows[-1]
    return rows[-1]


@contextlib.contextmanager
def pipe(has_reader):
    reading, writing = os.pipe()
    with open(reading) as reader, open(writing, "w") as writer:
        if not has_reader:
            reader.close()
        yield writer


def a_log_that_nobody_reads_holds_up_no_row():
    noisy = helper("x", "a", "timeout 1 yes >&2; exit 3")  # This fills the log's pipe.
    plan = plan_of(sensors("a"), [noisy, helper("z", "a", answering("$((n + 5))"))])
    with running(plan, log=subprocess.PIPE) as program:
        for number in range(3):
            program.send("damaged\n" * number + f"a={number}")
            assert select.select([program.stdout], [], [], PROMPTLY)[0], "no row came"
            program.expect_row(number, "x: exited with code 3", number + 5)
        program.finish()


def the_last_messages_are_logged_even_if_the_display_fails():
    plan = plan_of(sensors("a"), [helper("x", "a", "read t n; exit 3")])
    with running(plan, log=subprocess.PIPE) as program:
        program.stdout.close()
        program.send("a=1")
        program.expect_exit(141)
        assert program.stderr.read() == "samemoment: x: exited with code 3\n"


def a_helper_that_fills_the_log_blocks_no_other():
    outburst = "if [ $n -ge 20 ]; then head -c 100000 /dev/zero >&2; exit 1; fi"
    noisy = helper("x", "a", answering(after=outburst), timeout_ms=1000)
    with pipe(has_reader=True) as log:
        last = expect_z_in_every_row([noisy, CHATTY], 120, log)
    assert last.cells["x"] == {"unavailable": "x: exited with code 1"}, last


def a_log_whose_reader_has_gone_kills_no_helper():
    counted = CHATTY | dict(run="echo started >> starts; " + CHATTY["run"])
    with pipe(has_reader=False) as log:
        expect_z_in_every_row([counted], 30, log)
    assert open("starts").read() == "started\n"


def a_helpers_last_words_are_logged():
    dying = helper("x", "a", "read t n; echo first >&2; echo second >&2; exit 1")
    with open("log", "w") as log:
        last = expect_z_in_every_row([dying, helper("z", "b", answering(after="sleep 0.05"))], 1, log)
    assert last.cells["x"] == {"unavailable": "x: exited with code 1"}, last
    assert open("log").read() == "first\nsecond\nsamemoment: x: exited with code 1\n"


def no_noise_on_any_kind_of_log_costs_a_value():
    noises = [
        answering(after="head -c 3000000 /dev/zero >&2"),
        f"yes >&2 & {answering()}",
        f"exec 2>&-; {answering()}",
    ]
    stalled_socket, _peer = socket.socketpair()
    lone_socket = socket.socketpair()[0]
    _master, stalled_terminal = os.openpty()
    with pipe(has_reader=True) as stalled, pipe(has_reader=False) as lone, open("/dev/full", "w") as full:
        for log in [lone, stalled, lone_socket, stalled_socket, stalled_terminal, full, subprocess.DEVNULL]:
            for noise in noises:
                last = expect_z_in_every_row([helper("x", "a", noise), CHATTY], 6, log)
                assert last.values("x") == [6], (log, noise, last)


def a_log_that_keeps_up_gets_every_byte_to_the_very_end():
    words = bytes(range(256)) * 12_000  # More than the backlog holds, and no text.
    with open("words", "wb") as file:
        file.write(words)
    say = "cat words >&2"
    talker = f"trap '{say}; exit' TERM; read t n; {say}; echo $t $n; read t; {say}; sleep 200 & wait"
    plan = plan_of(sensors("a"), [helper("x", "a", talker)])
    for ending, count in [(None, 3), (signal.SIGTERM, 2)]:
        with open("log", "w") as log, running(plan, log=log) as program:
            program.send("a=1")
            program.expect_row(1, 1)
            if ending:
                time.sleep(0.2)  # The shell misses a signal that comes just before its `read`.
            program.finish(ending)
        assert open("log", "rb").read() == words * count, os.path.getsize("log")


def a_file_keeps_up_with_many_helpers_at_once():
    noise = answering(after="head -c 1000000 /dev/zero >&2")
    crowd = [helper(f"x{at}", "a", noise) for at in range(30)]
    with open("log", "w") as log:
        expect_z_in_every_row(crowd + [helper("z", "b", answering())], 1, log)
    assert os.path.getsize("log") == 30_000_000, os.path.getsize("log")


run_tests(
    a_log_that_nobody_reads_holds_up_no_row,
    the_last_messages_are_logged_even_if_the_display_fails,
    a_helper_that_fills_the_log_blocks_no_other,
    a_log_whose_reader_has_gone_kills_no_helper,
    a_helpers_last_words_are_logged,
    no_noise_on_any_kind_of_log_costs_a_value,
    a_log_that_keeps_up_gets_every_byte_to_the_very_end,
    a_file_keeps_up_with_many_helpers_at_once,
)
