#!/usr/bin/env python3
"""Tries the built program, $PROGRAM, with real helpers, pipes and signals, in an empty folder."""
import contextlib
import json
import os
import select
import signal
import socket
import subprocess
import time

signal.alarm(240)  # A row that never comes fails the test instead of hanging it.
signal.signal(signal.SIGINT, signal.SIG_DFL)  # A background job starts with it ignored.
signal.signal(signal.SIGHUP, signal.SIG_DFL)  # So does one under nohup.
PROMPTLY = 30  # Seconds for a process to go, which is long before a `sleep 200` would end by itself.
PATIENT = 60_000  # A timeout that a busy machine won't reach.

# Answers once, and then it and its child ignore both SIGTERM and the end of their input.
STUBBORN = "trap '' TERM; setsid sleep 200 & echo $! > orphan.pid; read t n; echo $t 0; sleep 200"


def helper(name, inputs, run, **limits):
    """A helper with one output of its own name. It leaves its process id in NAME.pid."""
    run = f"echo $$ > {name}.pid; {run}"
    return dict(name=name, inputs=inputs.split(), outputs=[name], run=run, timeout_ms=PATIENT) | limits


def adder(name, inputs, amount):
    return helper(name, inputs, f'while read t n rest; do echo "$t $((n + {amount}))"; done')


@contextlib.contextmanager
def running(*helpers, log=None, **limit):
    with open("plan.json", "w") as plan:
        json.dump({"sensors": [{"name": "a"} | limit], "helpers": helpers}, plan)
    command = [os.environ["PROGRAM"], "plan.json"]
    streams = dict(stdin=subprocess.PIPE, stdout=subprocess.PIPE, stderr=log)
    program = subprocess.Popen(command, text=True, **streams)
    try:
        yield program
    finally:
        program.kill()
        program.wait()


def feed(program, *numbers):
    program.stdin.write("".join(f"a={number}\n" for number in numbers))
    program.stdin.flush()


def values(line):
    cells = json.loads(line)["values"].values()
    return [cell.get("value", cell.get("unavailable")) for cell in cells]


def expect_row(program, *expected):
    found = values(program.stdout.readline())
    assert found == list(expected), found


def pid_of(name):
    with open(f"{name}.pid") as file:
        return int(file.read())


def wait_until_gone(pid):
    deadline = time.monotonic() + PROMPTLY
    while os.path.exists(f"/proc/{pid}"):
        assert time.monotonic() < deadline, f"process {pid} is still running"
        time.sleep(0.02)


def a_killed_helper_comes_back():
    with running(adder("x", "a", 10), adder("y", "x", 100), adder("z", "a", 5)) as program:
        feed(program, 1)
        expect_row(program, 1, 11, 111, 6)
        os.kill(pid_of("x"), signal.SIGKILL)
        expect_row(program, 1, "x: was killed by signal 9", "x: was killed by signal 9", 6)
        expect_row(program, 1, 11, 111, 6)


def a_frozen_helper_is_replaced():
    limits = dict(timeout_ms=2000, hung_after_ms=2000)
    with running(adder("x", "a", 10) | limits, adder("z", "a", 5)) as program:
        feed(program, 1)
        expect_row(program, 1, 11, 6)
        frozen = pid_of("x")
        os.kill(frozen, signal.SIGSTOP)
        feed(program, 2)
        expect_row(program, 2, "x: didn't answer in time", 7)
        feed(program, 3)
        expect_row(program, 3, "x: didn't answer in time", 8)
        expect_row(program, 3, "x: hung", 8)
        expect_row(program, 3, 13, 8)
        wait_until_gone(frozen)


def a_broken_helper_spoils_nothing_else():
    for run, reason in [
        ("./missing 2> /dev/null", "exited with code 127"),
        ("yes flood", "printed a line that wasn't asked for"),
        ("cat /dev/zero", "printed a line that wasn't asked for"),
        ("read t n; printf '%s 1' $t", "exited with code 0"),
    ]:
        with running(helper("x", "a", run), adder("z", "a", 5)) as program:
            feed(program, 1)
            expect_row(program, 1, f"x: {reason}", 6)


def nothing_outlives_the_coordinator():
    for ending in [None, signal.SIGTERM, signal.SIGINT, signal.SIGHUP, signal.SIGKILL]:
        with running(helper("x", "a", STUBBORN)) as program:
            feed(program, 1)
            expect_row(program, 1, 0)
            if ending:
                program.send_signal(ending)
            else:
                program.stdin.close()
            assert program.wait(PROMPTLY) == -(ending or 0), program.returncode
            wait_until_gone(pid_of("x"))
            wait_until_gone(pid_of("orphan"))


def nothing_outlives_a_display_that_goes_away():
    with running(helper("x", "a", STUBBORN)) as program:
        feed(program, 1)
        expect_row(program, 1, 0)
        program.stdout.close()
        feed(program, 1)
        assert program.wait(PROMPTLY) == 141, program.returncode
        wait_until_gone(pid_of("x"))
        wait_until_gone(pid_of("orphan"))


def a_helper_that_dies_takes_its_children_along():
    with running(helper("x", "a", STUBBORN)) as program:
        feed(program, 1)
        expect_row(program, 1, 0)
        orphan = pid_of("orphan")
        os.kill(pid_of("x"), signal.SIGKILL)
        expect_row(program, 1, "x: was killed by signal 9")
        wait_until_gone(orphan)


def no_reading_is_shown_past_its_limit():
    slow = helper("x", "a", 'while read t n; do sleep 0.8; echo "$t $n"; done')
    with running(slow, stale_after_ms=200) as program:
        for number in range(40):
            feed(program, number)
            time.sleep(0.05)
        program.stdin.close()
        rows = program.stdout.readlines()
        assert rows and all(values(row) == ["a: the reading is too old"] * 2 for row in rows), rows


def a_stalled_display_gets_the_newest_row_and_its_true_age():
    log_and_echo = 'while read t n; do echo $n > asked; echo "$t $n"; done'
    wide = helper("x", "a", log_and_echo) | dict(outputs=["x" * (2 << 20)])  # More than a pipe holds.
    with running(wide) as program:
        for number in range(1, 11):
            feed(program, number)
            while not os.path.exists("asked") or open("asked").read() != f"{number}\n":
                time.sleep(0.01)
        time.sleep(1)
        program.stdin.close()
        first, last = program.stdout.readlines()
        assert values(first) == [1, 1] and values(last) == [10, 10]
        assert json.loads(last)["age_ms"] >= 1000


def a_log_that_nobody_reads_holds_up_no_row():
    noisy = helper("x", "a", "timeout 1 yes >&2; exit 3")  # This fills the log's pipe.
    with running(noisy, adder("z", "a", 5), log=subprocess.PIPE) as program:
        for number in range(3):
            program.stdin.write("damaged\n" * number)
            feed(program, number)
            assert select.select([program.stdout], [], [], PROMPTLY)[0], "no row came"
            expect_row(program, number, "x: exited with code 3", number + 5)
        program.stdin.close()
        assert program.wait(PROMPTLY) == 0, program.returncode


def the_last_messages_are_logged_even_if_the_display_fails():
    with running(helper("x", "a", "read t n; exit 3"), log=subprocess.PIPE) as program:
        program.stdout.close()
        feed(program, 1)
        assert program.wait(PROMPTLY) == 141, program.returncode
        assert program.stderr.read() == "samemoment: x: exited with code 3\n"


def echo(name, source, before_answer=":"):
    return helper(name, source, f'while read t n; do {before_answer}; echo "$t $n"; done')


def race(helpers, line_count, log):
    """Feeds `a=N b=N` every 50 ms. Every row has to have `z`. Returns the last row's values."""
    with open("plan.json", "w") as plan, open("rows", "w") as rows:
        json.dump({"sensors": [{"name": "a"}, {"name": "b"}], "helpers": helpers}, plan)
        plan.flush()
        command = [os.environ["PROGRAM"], "plan.json"]
        program = subprocess.Popen(command, stdin=subprocess.PIPE, stdout=rows, stderr=log, bufsize=0)
    try:
        for number in range(1, line_count + 1):
            program.stdin.write(f"a={number} b={number}\n".encode())
            time.sleep(0.05)
        peak_kb = int(open(f"/proc/{program.pid}/status").read().split("VmHWM:")[1].split()[0])
        assert peak_kb < 50_000, peak_kb
        program.stdin.close()
        assert program.wait(PROMPTLY) == 0, program.returncode
    finally:
        program.kill()
        program.wait()
    rows = [json.loads(line) for line in open("rows")]
    for row in rows:
        assert row["values"]["z"].get("value") == row["set"], row
    assert rows[-1]["set"] == line_count, rows[-1]
    return rows[-1]["values"]


CHATTY = echo("z", "b", "sleep 0.05; echo word >&2") | dict(timeout_ms=10_000)


@contextlib.contextmanager
def pipe(has_reader):
    reading, writing = os.pipe()
    with open(reading) as reader, open(writing, "w") as writer:
        if not has_reader:
            reader.close()
        yield writer


def a_helper_that_fills_the_log_blocks_no_other():
    noisy = echo("x", "a", "if [ $n -ge 20 ]; then head -c 100000 /dev/zero >&2; exit 1; fi")
    with pipe(has_reader=True) as log:
        last = race([noisy | dict(timeout_ms=1000), CHATTY], 120, log)
    assert last["x"] == {"unavailable": "x: exited with code 1"}, last


def a_log_whose_reader_has_gone_kills_no_helper():
    with pipe(has_reader=False) as log:
        race([CHATTY | dict(run="echo started >> starts; " + CHATTY["run"])], 30, log)
    assert open("starts").read() == "started\n"


def a_helpers_last_words_are_logged():
    dying = echo("x", "a", "echo first >&2; echo second >&2; exit 1")
    with open("log", "w") as log:
        last = race([dying, echo("z", "b", "sleep 0.05")], 1, log)
    assert last["x"] == {"unavailable": "x: exited with code 1"}, last
    assert open("log").read() == "first\nsecond\nsamemoment: x: exited with code 1\n"


def no_noise_on_any_kind_of_log_costs_a_value():
    noises = [
        echo("x", "a", "head -c 3000000 /dev/zero >&2"),
        helper("x", "a", 'yes >&2 & while read t n; do echo "$t $n"; done'),
        helper("x", "a", 'exec 2>&-; while read t n; do echo "$t $n"; done'),
    ]
    stalled_socket, _peer = socket.socketpair()
    lone_socket = socket.socketpair()[0]
    _master, stalled_terminal = os.openpty()
    with pipe(has_reader=True) as stalled, pipe(has_reader=False) as lone, open("/dev/full", "w") as full:
        for log in [lone, stalled, lone_socket, stalled_socket, stalled_terminal, full, subprocess.DEVNULL]:
            for noisy in noises:
                last = race([noisy, CHATTY], 6, log)
                assert last["x"].get("value") == 6, (log, noisy, last)


def a_log_that_keeps_up_gets_every_byte_to_the_very_end():
    words = bytes(range(256)) * 12_000  # More than the backlog holds, and no text.
    with open("words", "wb") as file:
        file.write(words)
    say = "cat words >&2"
    talker = f"trap '{say}; exit' TERM; read t n; {say}; echo $t $n; read t; {say}; sleep 200 & wait"
    for ending, count in [(None, 3), (signal.SIGTERM, 2)]:
        with open("log", "w") as log, running(helper("x", "a", talker), log=log) as program:
            feed(program, 1)
            expect_row(program, 1, 1)
            if ending:
                time.sleep(0.2)  # The shell misses a signal that comes just before its `read`.
                program.send_signal(ending)
            else:
                program.stdin.close()
            assert program.wait(PROMPTLY) == -(ending or 0), program.returncode
        assert open("log", "rb").read() == words * count, os.path.getsize("log")


def a_file_keeps_up_with_many_helpers_at_once():
    crowd = [echo(f"x{at}", "a", "head -c 1000000 /dev/zero >&2") for at in range(30)]
    with open("log", "w") as log:
        race(crowd + [echo("z", "b")], 1, log)
    assert os.path.getsize("log") == 30_000_000, os.path.getsize("log")


def a_million_readings_through_a_chain_of_fifty():
    names = ["a"] + [f"h{at}" for at in range(50)]
    with open("plan.json", "w") as plan:
        chain = [adder(name, before, 1) for before, name in zip(names, names[1:])]
        json.dump({"sensors": [{"name": "a"}], "helpers": chain}, plan)
    readings = "".join(f"a={number}\n" for number in range(1, 1_000_001))
    command = [os.environ["PROGRAM"], "plan.json"]
    output = subprocess.run(command, input=readings, stdout=subprocess.PIPE, text=True, check=True)
    for line in output.stdout.splitlines():
        number = json.loads(line)["set"]
        assert values(line) == list(range(number, number + 51)), line
    assert number == 1_000_000


for test in [
    a_killed_helper_comes_back,
    a_frozen_helper_is_replaced,
    a_broken_helper_spoils_nothing_else,
    nothing_outlives_the_coordinator,
    nothing_outlives_a_display_that_goes_away,
    a_helper_that_dies_takes_its_children_along,
    no_reading_is_shown_past_its_limit,
    a_stalled_display_gets_the_newest_row_and_its_true_age,
    a_log_that_nobody_reads_holds_up_no_row,
    the_last_messages_are_logged_even_if_the_display_fails,
    a_helper_that_fills_the_log_blocks_no_other,
    a_log_whose_reader_has_gone_kills_no_helper,
    a_helpers_last_words_are_logged,
    no_noise_on_any_kind_of_log_costs_a_value,
    a_log_that_keeps_up_gets_every_byte_to_the_very_end,
    a_file_keeps_up_with_many_helpers_at_once,
    a_million_readings_through_a_chain_of_fifty,
]:
    started = time.monotonic()
    test()
    print(f"{test.__name__}: {time.monotonic() - started:.1f} s", flush=True)
