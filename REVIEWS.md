# Reviews

## 2027-01-08, at 9e62d04 (backups)
One minor bug. No wrong number, mixed moment, missing `from`, panic or leftover helper was seen.

### Bug: at a changeover, a failing helper blanks values that don't depend on it
```json
{"sensors": [{"name": "s", "stale_after_ms": 500, "backup": "b"},
             {"name": "b"}, {"name": "h"}, {"name": "a"}],
 "helpers": [
   {"name": "x", "inputs": ["s", "h"], "outputs": ["x"],
    "run": "while read t n r; do sleep 0.08; echo $t $((n*2)); done"},
   {"name": "bad", "inputs": ["a"], "outputs": ["bad"], "hung_after_ms": 500,
    "run": "read t n; echo $t 1; sleep 3"}]}
```
Each line is given after the millisecond at which it's sent, and the input stays open.
1. With `--pace 700ms`, send 0 `s=6 b=7 h=1 a=1`, 450 `h=2` and 480 `a=2`. The row at 784 has `s` and
   `x` as `s: the reading is too old`, beside a good `b`. The backup isn't shown until 1533.
2. With no pace, and a `timeout_ms` of 350 for `bad`, send the same first line, 100 `a=2` and 200
   `h=2`. The row at 534 has the same two blanks, and the backup is shown at 615.

Every row should have numbers for `s` and `x`, as it does in both runs if `bad` answers at once.
Neither depends on `bad`. SPEC.md and rule 3 of NOTES.md say that a failure costs no other value, and
README.md says that no failing helper blanks a sensor at the changeover. It's minor because README.md
also allows one blank row for a slow helper (question 1), but here it takes the failure to cause one.

### For the owner to decide
README.md or NOTES.md allows each of these, and each was seen.
1. **A changeover blanks a row even if no helper fails.** With lines at 10 Hz and a helper that takes
   150 ms, `s` and its results were too old for one row, beside a fresh backup. That helper needn't
   read `s`. With `--pace 1s` the blank stayed for a second. With `--pace`, the last row of all may be
   such a blank. Should that row be skipped?
2. **A group doesn't use backups** (the open question in NOTES.md). While `s` is 8 from `b`, `g.s` and
   its results are blank. So in a grouped plan, weed still blanks the true wind.
3. **A backup with no limit stands in at any age.** After 0 `b=1` and 3000 `s=7`, `s` is too old at
   500 ms, and gives way to a number that's 3500 ms old. Its results have that age, but no `from`.
4. **A helper that's slower than a limit blanks that sensor in every row, despite a good backup,** as
   with 500 ms against 300. A helper that takes as long to answer `error` also blanks the sensor,
   even if it doesn't read it.
5. **The display isn't told of a stale backup during a timeout.** `s` was from `b`, with a limit of
   500 ms, and another helper hung at 400. The next row, which withdrew the number, came at 1402.
6. **Restarts can blank a group.** With 300 helpers that keep exiting, lines every 20 ms, limits of
   400 ms and a `delay_ms` of 200, 14 rows of 251 lost the group. With 100 such helpers, none did.

Two gaps that the owner has already settled are still there. A reading that sat in the pipe for 2 s
is shown as 1 ms old, and a limit that's tighter than advised blanks a row after a failure.

### What was tried
All with the built program and real processes.
- The ticket's six cases, bad backups, misspelled and repeated keys, odd limits, and a plan that's cut
  short, linked or piped. Odd numbers and angles, CR LF, and split, damaged and overlong lines.
- Helpers that exit, hang, stop themselves, flood either stream, ignore SIGTERM or leave children,
  each beside a good helper and a changeover. Killing the coordinator, and running out of descriptors.
- Full, closed and stalled output and logs, on files, pipes, sockets and terminals, and the program
  piped into itself. A log on a stalled disk wasn't tried.
- 180 random runs of 12 s, with a backup, a group, failing helpers and several paces. Their
  22,035 rows were checked for numbers, ages, `from` and blanks, and had only single blank rows at
  changeovers, 29 in all.
- 3 million lines (0.2 s), and 100,000 sensors on one backup through one helper (1.6 s). Memory and
  descriptors held still for a minute, with 50 crashing helpers and a silent sensor in a group.

### What's called proved
In a scratch copy, `stet prove` still passed after each of these slips, so they're only tested:
- `number_at` adds 1 to each of a group's numbers, which then needn't lie between its readings.
- `latest_of` dates a group's reading later than it was read, by its `delay_ms`.
- `Group.value_names` gives the names in reverse, so that a sensor's number has another's name.

## 2027-01-08, at 4adfb08 (a second look)
Two bugs, both when a write to the log's file or the rows' file stalls. The stalls were made with
strace, not a real disk. This holds up the first write to `log` for 850 ms:

    strace -f -o /dev/null -P "$PWD/log" -e inject=write:delay_enter=850ms:when=1 \
      tmp/main plan.json 2> log

### Bug 1: after a stalled write, a group mixes two moments and is shown as fresh
```json
{"sensors": [{"name": "h", "stale_after_ms": 3000}, {"name": "w", "stale_after_ms": 3000}],
 "groups": [{"name": "g", "sensors": [{"name": "h"}, {"name": "w"}]}], "helpers": []}
```
Send `h=0`, `h=3`, `h=6` and so on, every 100 ms for 2 s. The lines at 0, 1000 and 2000 also give `w`
the same number, as in `h=30 w=30`. Then do either of these:
1. Send `junk` just after the line at 900, so that it's logged, and stall that write as above.
2. Write the rows with `> rows`, and stall the tenth write to that file for 850 ms.

The rows at 1750, 1800 and 1900 have `g.h` as 51 and `g.w` as 30, with no warning. In the first, both
are 1 ms old. Both should be 30, which came on one line, as they are if the same stall hits a `cat`
between the program and the file. A new heading has met an old wind, 21 degrees out, which is what
SPEC.md sets out to prevent. NOTES.md does say that lines which are read together have one time, but
these came on time, and it was the program that stopped reading. README.md and rule 7 say only that
rows may wait for the log's disk, and say nothing of the rows' own.

### Bug 2: a stalled write blanks a working helper's values, and blames the helper
```json
{"sensors": [{"name": "a", "stale_after_ms": 1000}],
 "helpers": [{"name": "z", "inputs": ["a"], "outputs": ["z"],
   "run": "while read t n; do sleep 0.05; echo $t $n; done"}]}
```
Send `a=1` to `a=35`, one every 100 ms.
1. Send `junk` just after `a=10`, and stall the log's first write for 2050 ms. The next two rows have
   `z: didn't answer in time`. With two helpers, one of which logged a line in place of the `junk`, a
   stall of 2 s blamed both, after a row in which every sensor was too old.
2. With `sleep 0.15` and `> rows`, stall the fourth write to that file for 2050 ms. The next four rows
   have `z: didn't answer in time`.

Rows may pause, but each should have a number for `z`, which never takes near its timeout of 1 s. They
all do with no stall, or with a stalled `cat` in between. Rule 7 says that nothing that happens to the
log costs a value, and SPEC.md marks a helper's values unavailable when it fails.

### For the owner to decide
Each of these was seen, and an owner might fairly accept it.
1. **A line is dated by its newline.** With `a=1 ` at 0, and `b=2` and the newline at 3000, `a` is
   shown as 1 ms old, despite a limit of 500 ms. Unlike the settled gap, it had been read at 0.
2. **One `nan` from a quick sensor can blank a group until the slow one next reports.** With `h` at
   10 Hz and `w` at 1 Hz, one `h=nan` just before a `w` cost a second of the group's values.
3. **A group with no limits draws a line across any silence.** After 0 `h=0`, 2500 `w=1` and 5000
   `h=90`, `g.h` is about 45. Only its age of 5 s gives that away.
4. **`--pace` delays the news that a number is stale.** With a pace of 2 s and a limit of 500 ms, the
   row that withdrew it came at 2001.
5. **A helper may be sent an exponent,** which README.md doesn't mention. `a=0.0000001` is asked as
   `1e-7`, which a helper that uses `bc` can't read.
6. **If standard input is a datagram socket, an empty datagram ends the readings,** with exit code 0.

### What was tried
All with the built program and real processes. Nothing else was wrong.
- Starting with signals ignored or blocked, as under nohup, or with a standard stream closed. Seven
  signals to the whole process group. Replacing the program, and removing its plan and working folder,
  before a helper's restart. The helpers' environment and descriptors.
- Helpers that run `kill 0`, prompt on the terminal, close their streams, are pipelines, have no
  inputs, clean up under a wrapping shell, or give reasons with control characters.
- Input from a nonblocking pipe, a terminal that hangs up and a connection that's reset. Streams that
  share a file or a socket. An endless flood of readings, and 20,000 split lines beside a flooded log.
  Very large and very small limits and paces.
- Groups against known ramps, through north, with delays up to 10 s and a sensor in two groups. All
  were within 0.06 degrees.
- 120 random plans of eight helpers, some failing, with 22,757 rows checked and no repeat among 107,498
  questions. No number was wrong. In 40 of them, a helper could answer in time but slower than the
  sensors' limit, and some rows were too old, as NOTES.md allows. The other 80 lost no unrelated value.
- A chain of 3000 helpers (16 s with their starts), and a group of 200 sensors at 2000 lines a second.
