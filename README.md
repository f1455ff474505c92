# samemoment
Runs a yacht's chained calculations as separate helper programs. It reads sensor readings, freezes
them in numbered sets, passes each set through the helpers in dependency order, and writes one row
of JSON per set. It asks only the helpers whose inputs changed, and skips to the newest set when
they fall behind. It's for Linux.

    stet build                                       # writes tmp/main
    tmp/main --check demo/plan.json                  # prints the order of the calculations
    python3 demo/tack.py | tmp/main demo/plan.json   # five seconds of a yacht tacking

In the demo the heading swings by 90 degrees, and `wind_direction` stays at 225 in every row.

## The plan
```json
{
  "sensors": [{"name": "speed", "stale_after_ms": 2000}],
  "helpers": [
    {
      "name": "double",
      "run": "while read ticket n; do echo $ticket $((n * 2)); done",
      "inputs": ["speed"],
      "outputs": ["twice"]
    }
  ]
}
```
Helpers may come in any order, and an input is a sensor or another helper's output. `run` is a line
for /bin/sh, which starts in the working folder, so use only plans that you trust.

| Optional field | Default | Meaning |
|-|-|-|
| a sensor's `stale_after_ms` | never | A reading this old when its row is written is unavailable, as is all that comes from it |
| a helper's `timeout_ms` | 1000 | How long a row waits for its answer |
| a helper's `hung_after_ms` | 10000 | How much longer it may take before it's killed |

The wait for helpers counts toward a reading's age. So set `stale_after_ms` above the time between
readings plus the time that a row may take, or a working sensor will be shown as too old.

## Readings and rows
Each line of standard input, such as `heading=181.5 speed=7`, is one moment and makes the next set.
A sensor that the line leaves out keeps its last reading. With the plan above in plan.json:

    $ echo speed=7 | tmp/main plan.json
    {"set":1,"age_ms":2,"time":"2027-01-07T17:48:47.602592Z","values":{"speed":{"value":7,"age_ms":2},"twice":{"value":14,"age_ms":2}}}

- A row's `age_ms` is the time since its line of readings arrived. A value's is the time since the
  oldest reading behind it did. Both are as of `time`, when the row was written.
- A missing value names where the trouble began: `{"unavailable":"double: exited with code 1"}`.
- A gap in `set` means that sets were skipped. A set is given again if a reading goes stale, or a
  helper fails or recovers.
- Rows that are already in a pipe can't be taken back. So give a slow display `--pace 200ms`, which
  writes only the newest row each time, and have one that may stall compare `time` with its clock.

It exits with 0 after the last readings' row, 1 if its input or output fails, and 2 for a bad plan.

## Writing a helper
A helper keeps running, and answers each line with one line, which it has to flush. Its answer
should depend only on its inputs. It may log to standard error. demo/helpers.py has three.

    12 27.3 17.4 7      the question: a ticket, and the inputs in the plan's order
    12 45 12            the answer: that ticket, and the outputs in the plan's order
    12 error no wind    or no answer for these inputs, and why

A helper that exits, hangs or prints any other line is restarted after a second. From a failure or a
timeout until it next answers in time, rows go out without waiting for it.

## What's proved, and what's tested
Proved, for the code that decides:
- Each calculated number in a row is its helper's recorded answer to exactly the input values in
  that set, and is dated no later than any of them. An answer is recorded only against the question
  whose ticket it was matched to.
- A running helper is never given the same inputs twice in a row.
- A calculated value has no number if one of its inputs has none, or its helper is down. It's marked
  unavailable only if one of its inputs is, or its own helper has failed or given no usable answer.
- Rows are never made for an earlier set than the last, and only the newest set is ever begun.
- Each helper reads only sensors and helpers that come before it in the order.

Only tested: matching names to values, parsing lines and tickets, freezing and dating the readings,
timeouts and restarts, that rows keep coming, that questions and rows go out just as they were made,
the JSON and its ages, and all that touches processes, pipes and signals, including that no helper
outlives the coordinator. src/voyage.tests compares random runs with a plain model, src/main.tests
simulates faults, and test/ uses real processes.
