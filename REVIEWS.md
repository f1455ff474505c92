# Reviews

## 2027-01-08, at 9e62d04 (backups)
One minor bug. No wrong number, mixed moment, missing `from`, panic or leftover helper was seen.

### Bug: at a changeover, a failing helper blanks values that don't depend on it
```json
{"sensors": [{"name": "s", "stale_after_ms": 500, "backup": "b"},
             {"name": "b"}, {"name": "h"}, {"name": "a"}],
 "helpers": [
   {"name": "x", "inputs": ["s", "h"], "outputs": ["x"],
    "run": "while read t n r; do sleep 0.08; echo $t $((n*2)); done"},
   {"name": "bad", "inputs": ["a"], "outputs": ["bad"], "hung_after_ms": 500,
    "run": "read t n; echo $t 1; sleep 3"}]}
```
Each line is given after the millisecond at which it's sent, and the input stays open.
1. With `--pace 700ms`, send 0 `s=6 b=7 h=1 a=1`, 450 `h=2` and 480 `a=2`. The row at 784 has `s` and
   `x` as `s: the reading is too old`, beside a good `b`. The backup isn't shown until 1533.
2. With no pace, and a `timeout_ms` of 350 for `bad`, send the same first line, 100 `a=2` and 200
   `h=2`. The row at 534 has the same two blanks, and the backup is shown at 615.

Every row should have numbers for `s` and `x`, as it does in both runs if `bad` answers at once.
Neither depends on `bad`. SPEC.md and rule 3 of NOTES.md say that a failure costs no other value, and
README.md says that no failing helper blanks a sensor at the changeover. It's minor because README.md
also allows one blank row for a slow helper (question 1), but here it takes the failure to cause one.

### For the owner to decide
README.md or NOTES.md allows each of these, and each was seen.
1. **A changeover blanks a row even if no helper fails.** With lines at 10 Hz and a helper that takes
   150 ms, `s` and its results were too old for one row, beside a fresh backup. That helper needn't
   read `s`. With `--pace 1s` the blank stayed for a second. With `--pace`, the last row of all may be
   such a blank. Should that row be skipped?
2. **A group doesn't use backups** (the open question in NOTES.md). While `s` is 8 from `b`, `g.s` and
   its results are blank. So in a grouped plan, weed still blanks the true wind.
3. **A backup with no limit stands in at any age.** After 0 `b=1` and 3000 `s=7`, `s` is too old at
   500 ms, and gives way to a number that's 3500 ms old. Its results have that age, but no `from`.
4. **A helper that's slower than a limit blanks that sensor in every row, despite a good backup,** as
   with 500 ms against 300. A helper that takes as long to answer `error` also blanks the sensor,
   even if it doesn't read it.
5. **The display isn't told of a stale backup during a timeout.** `s` was from `b`, with a limit of
   500 ms, and another helper hung at 400. The next row, which withdrew the number, came at 1402.
6. **Restarts can blank a group.** With 300 helpers that keep exiting, lines every 20 ms, limits of
   400 ms and a `delay_ms` of 200, 14 rows of 251 lost the group. With 100 such helpers, none did.

Two gaps that the owner has already settled are still there. A reading that sat in the pipe for 2 s
is shown as 1 ms old, and a limit that's tighter than advised blanks a row after a failure.

### What was tried
All with the built program and real processes.
- The ticket's six cases, bad backups, misspelled and repeated keys, odd limits, and a plan that's cut
  short, linked or piped. Odd numbers and angles, CR LF, and split, damaged and overlong lines.
- Helpers that exit, hang, stop themselves, flood either stream, ignore SIGTERM or leave children,
  each beside a good helper and a changeover. Killing the coordinator, and running out of descriptors.
- Full, closed and stalled output and logs, on files, pipes, sockets and terminals, and the program
  piped into itself. A log on a stalled disk wasn't tried.
- 180 random runs of 12 s, with a backup, a group, failing helpers and several paces. Their
  22,035 rows were checked for numbers, ages, `from` and blanks, and had only single blank rows at
  changeovers, 29 in all.
- 3 million lines (0.2 s), and 100,000 sensors on one backup through one helper (1.6 s). Memory and
  descriptors held still for a minute, with 50 crashing helpers and a silent sensor in a group.

### What's called proved
In a scratch copy, `stet prove` still passed after each of these slips, so they're only tested:
- `number_at` adds 1 to each of a group's numbers, which then needn't lie between its readings.
- `latest_of` dates a group's reading later than it was read, by its `delay_ms`.
- `Group.value_names` gives the names in reverse, so that a sensor's number has another's name.
