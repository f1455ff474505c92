"""What the scripts share: writing a plan, running the built program, $PROGRAM, and reading its rows.

`stet test --scripts` runs the scripts side by side, each in an empty folder of its own.
"""
import contextlib
import fcntl
import json
import os
import signal
import subprocess
import termios
import time

PROMPTLY = 30  # Seconds for a process to go, which is long before a `sleep 200` would end by itself.
PATIENT = 60_000  # A timeout that a busy machine won't reach.


def run_tests(*tests):
    signal.alarm(240)  # A row that never comes fails the script instead of hanging it.
    signal.signal(signal.SIGINT, signal.SIG_DFL)  # A background job starts with it ignored.
    signal.signal(signal.SIGHUP, signal.SIG_DFL)  # So does one under nohup.
    for test in tests:
        started = time.monotonic()
        test()
        print(f"{test.__name__}: {time.monotonic() - started:.1f} s", flush=True)


def plan_of(sensors, helpers=(), groups=()):
    return dict(sensors=sensors, groups=groups, helpers=helpers)


def sensors(*names, **fields):
    return [dict(name=name, **fields) for name in names]


def group(name, members):
    return dict(name=name, sensors=sensors(*members))


def helper(name, source, run, **fields):
    """A helper with one input, and one output of its own name. Its process id goes in NAME.pid."""
    run = f"echo $$ > {name}.pid; {run}"
    return dict(name=name, inputs=[source], outputs=[name], run=run, timeout_ms=PATIENT) | fields


def answering(answer="$n", after=":"):
    """A helper's command. For each question, whose input is $n, it runs `after` and then answers."""
    return f'while read t n; do {after}; echo "$t {answer}"; done'


class Row:
    def __init__(self, line):
        row = json.loads(line)
        self.line, self.set, self.age_ms, self.cells = line, row["set"], row["age_ms"], row["values"]

    def __repr__(self):
        return self.line

    def values(self, *names):
        """The values with these names, or else all of them. Each is a number or a reason."""
        cells = [self.cells[name] for name in names or self.cells]
        return [cell["value"] if "value" in cell else cell["unavailable"] for cell in cells]


class Program(subprocess.Popen):
    def send(self, line):
        self.stdin.write(f"{line}\n")
        self.stdin.flush()

    def play(self, lines, gap):
        """Waits until the program is reading, and then sends a line every `gap` seconds."""
        self.send("")
        while any(fcntl.ioctl(self.stdin, termios.FIONREAD, bytes(4))):
            time.sleep(0.01)
        for line in lines:
            self.send(line)
            time.sleep(gap)

    def next_row(self):
        return Row(self.stdout.readline())

    def row_after(self, *readings):
        self.send(" ".join(readings))
        return self.next_row()

    def expect_row(self, *values):
        row = self.next_row()
        assert row.values() == list(values), row

    def remaining_rows(self):
        return [Row(line) for line in self.stdout]

    def finish(self, by_signal=None):
        """Ends the readings, or else sends the signal, and expects the program to end by that."""
        if by_signal:
            self.send_signal(by_signal)
        else:
            self.stdin.close()
        self.expect_exit(-(by_signal or 0))

    def expect_exit(self, code):
        assert self.wait(PROMPTLY) == code, self.returncode

    def memory_kib(self, field):
        with open(f"/proc/{self.pid}/status") as status:
            return next(int(line.split()[1]) for line in status if line.startswith(f"{field}:"))


@contextlib.contextmanager
def running(plan, log=None, rows_file=None, under=()):
    """Starts the program, under a command such as strace if one is given.

    Its rows go to a pipe, or to `rows_file`, which is read in the same way once it has finished.
    """
    with open("plan.json", "w") as file:
        json.dump(plan, file)
    command = [*under, os.environ["PROGRAM"], "plan.json"]
    with contextlib.ExitStack() as files:
        rows = files.enter_context(open(rows_file, "w")) if rows_file else subprocess.PIPE
        program = Program(command, stdin=subprocess.PIPE, stdout=rows, stderr=log, encoding="utf-8")
        if rows_file:
            program.stdout = files.enter_context(open(rows_file, encoding="utf-8"))
        try:
            yield program
        finally:
            program.kill()
            program.wait()


def play_with_stall(plan, lines, file, which, length_ms):
    """Sends a line every 100 ms, and returns the rows. This needs strace.

    Writes to `file`, which is "rows" or "log", are held up as a disk would hold them. `which` picks
    the writes: "2+3" is the second, and every third after.
    """
    watch = ["-f", "--seccomp-bpf", "-e", "trace=write", "-P", os.path.abspath(file)]
    delay = f"inject=write:delay_enter={length_ms}ms:when={which}"
    strace = ["strace", "-o", "trace", *watch, "-e", delay]
    with open("log", "w") as log, running(plan, log, rows_file="rows", under=strace) as program:
        program.play(lines, gap=0.1)
        program.finish()
        assert "DELAYED" in open("trace").read(), f"write {which} to {file} never stalled"
        return program.remaining_rows()
