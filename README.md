# samemoment
Runs a yacht's chained calculations as separate helper programs. It reads sensor readings, freezes
them in numbered sets, passes each set through the helpers in dependency order, and writes one row
of JSON per set. It asks only the helpers whose inputs changed, and skips to the newest set when
they fall behind. It's for Linux.

    stet build                                       # writes tmp/main
    tmp/main --check demo/plan.json                  # prints the order of the calculations
    python3 demo/tack.py | tmp/main demo/plan.json   # five seconds of a yacht tacking
    python3 demo/tack.py --slow-wind | tmp/main demo/grouped.json

In the demo the heading swings by 90 degrees, and `wind_direction` stays at 225 in every row. In the
second, the wind comes only once a second, and a group keeps it within a degree of that from set 3.

## The plan
```json
{
  "sensors": [{"name": "speed", "stale_after_ms": 2000}],
  "helpers": [
    {
      "name": "double",
      "run": "while read ticket n; do echo $ticket $((n * 2)); done",
      "inputs": ["speed"],
      "outputs": ["twice"]
    }
  ]
}
```
Helpers may come in any order, and an input is a sensor, a group's value or another helper's output.
`run` is a line for /bin/sh, which starts in the working folder, so use only plans that you trust.

| Optional field | Default | Meaning |
|-|-|-|
| a sensor's `stale_after_ms` | never | A reading this old when its row is written is unavailable, as is all that comes from it |
| a sensor's `backup` | none | Another sensor, whose reading stands in when this one's is unavailable |
| a helper's `timeout_ms` | 1000 | How long a row waits for its answer |
| a helper's `hung_after_ms` | 10000 | How much longer it may take before it's killed |

The wait for helpers counts toward a reading's age. So set `stale_after_ms` above the time between
readings plus the time that a row may take, or a working sensor will be shown as too old. A
tighter limit may also blank values just after a helper fails.

## Backups
When weed stops the paddle wheel, the GPS has a speed that will do. A sensor may name another as its
backup:
```json
"sensors": [
  {"name": "boat_speed", "stale_after_ms": 2000, "backup": "gps_speed"},
  {"name": "gps_speed", "stale_after_ms": 3000}]
```
If the sensor is unavailable when a set is frozen, for any reason, and its backup isn't, the backup's
reading stands in for it in that set, with the backup's age and limit. Helpers are given that number,
and the row says where it came from. No other value has `from`, not even those helpers' outputs.

    "boat_speed":{"value":6.5,"age_ms":40,"from":"gps_speed"}

- If both are unavailable, the sensor has its own reason. As soon as it has a good reading again,
  that's used. A change of instrument gives a row, even if the number is the same.
- A set keeps the instrument that it was frozen with. If that reading goes stale while the row waits
  for a helper, the row says so in that instrument's name, as in `gps_speed: the reading is too old`.
  So with slow helpers, there may be one such row before the backup takes over.
- The backup is an ordinary sensor, with its own value in rows, and may back up several others. A
  plan is refused if a backup isn't a sensor, is the sensor itself, or has a backup of its own.
  `--check` lists them, as in `boat_speed: backup gps_speed`.
- A group uses only its sensors' own readings. So `wind.boat_speed` doesn't fall back on the GPS.

## Groups
When instruments report on separate lines, a new heading meets an old wind. A group brings two or
more sensors to one instant. Put it beside `sensors` and `helpers`:
```json
"groups": [{"name": "wind", "sensors": [
  {"name": "heading", "angle": "compass"},
  {"name": "apparent_angle", "angle": "signed", "delay_ms": 300},
  {"name": "boat_speed"}]}]
```
It gives one new value per sensor, such as `wind.heading`. Rows list these between the sensors, which
stay live, and the helpers' outputs. A sensor may be in several groups.

| Optional field | Default | Meaning |
|-|-|-|
| `angle` | not an angle | Degrees that go the short way round. A `compass` value is at least 0 and under 360, and a `signed` one is over -180 and at most 180 |
| `delay_ms` | 0 | How long before it's read that a reading was measured, as a whole number up to 10000 |

- The instant is the earliest time at which one of the sensors' latest readings was measured. Each
  value is that sensor's reading at that time, or is on the straight line between its nearest
  readings on either side. Nothing is guessed forward, so a group lags as its slowest sensor does.
- The values are available together or not at all. They have the reason of the group's first
  sensor whose own reading is unavailable. If it's an earlier reading that's missing, isn't a number
  or is too old, the reason begins with the group's name.
- A plan is refused if a helper depends on a group's value and also on another group's, or on the
  live value of one of that group's sensors, even through other helpers. A sensor whose backup is in
  the group counts as one of them, since it may have that backup's live value.

**Choosing limits.** Every reading that a group uses is behind all of its values, and its age runs
from when it was read. Those readings are older than the latest, so a sensor in a group needs a
longer `stale_after_ms`. Set it above the sum of:
1. the time between its own readings,
2. the longest time between readings plus `delay_ms` of any sensor in the group, and
3. the time that a row may take.

With the group above, a compass at 10 Hz, a wind at 1 Hz and rows that take 250 ms, that's over
100 + 1300 + 250 for `heading`, and over 1000 + 1300 + 250 for `apparent_angle`.

## Readings and rows
Each line of standard input, such as `heading=181.5 speed=7`, is one moment and makes the next set.
A sensor that the line leaves out keeps its last reading. With the plan above in plan.json:

    $ echo speed=7 | tmp/main plan.json
    {"set":1,"age_ms":2,"time":"2027-01-07T17:48:47.602592Z","values":{"speed":{"value":7,"age_ms":2},"twice":{"value":14,"age_ms":2}}}

- A row's `age_ms` is the time since its line of readings arrived. A value's is the time since the
  oldest reading behind it did. Both are as of `time`, when the row was written. A line
  arrives when it's read, so any time that it spent in the pipe before that isn't counted.
- A missing value names where the trouble began: `{"unavailable":"double: exited with code 1"}`. A
  reason of over 200 characters is cut there, and ends in `...`.
- A gap in `set` means that sets were skipped. A set is given again if a reading goes stale, or a
  helper fails or recovers.
- Rows that are already in a pipe can't be taken back, and nor can one whose write is waiting. So
  give a slow display `--pace 200ms`, which writes only the newest row each time, and have one that
  may stall compare `time` with its clock.

It exits with 0 after the last readings' row, 1 if its input or output fails, and 2 for a bad plan.

## Writing a helper
A helper keeps running, and answers each line with one line, which it has to flush. Its answer
should depend only on its inputs. demo/helpers.py has three.

    12 27.3 17.4 7      the question: a ticket, and the inputs in the plan's order
    12 45 12            the answer: that ticket, and the outputs in the plan's order
    12 error no wind    or no answer for these inputs, and why

A helper that exits, hangs or prints any other line is restarted after a second. From a failure or a
timeout until it next answers in time, rows go out without waiting for it. If a reading goes stale
over its trouble, the newest set is done in place of that one, and without that helper.

A helper may log to standard error, which never blocks or kills it. Its bytes go to the program's
own standard error unchanged. If that falls 1 MiB behind, further lines are dropped and counted. On
a disk that may stall, log through a pipe, as in `2> >(cat > log)`, since rows wait for a file.

## What's proved, and what's tested
The proofs cover the code that decides, from a line of readings to the row that's handed to the
display. They take the clock and the helpers' lines as given, and are about calls that return.
src/evidence.stet defines when a row is true, and `Coordinator.advance` has the main claims.

| Proved | Only tested |
|-|-|
| **Sets.** A line gives each sensor that it names its last reading on that line, dated then, and leaves the others alone. A damaged line changes nothing. A frozen set has each sensor's latest reading, date and expiry, or the reason that it has none, unless a backup stands in. Nothing changes a set while it's worked on. | Splitting the input into lines, ignoring a byte-order mark, reading a number's text, and passing in the right time |
| **Backups.** A set has a backup's reading in a sensor's place just when the sensor's own is unavailable and the backup's isn't. It has the backup's number, date and expiry. That value is marked with the backup's name in the set and in its row, and no other value is. In an accepted plan, each backup is a sensor with no backup of its own. | Writing the mark as `from`, that a change of instrument is written as a row, that no failing helper blanks a sensor at the changeover, accepting good backups, and the words of a refusal and of `--check` |
| **Groups.** A set's group values are all there, with one date and one expiry, or all have one reason: the first unavailable sensor's, or else one in the group's name. Each number is worked out for the group's one instant, from the nearest kept readings of its own sensor on either side. None is dated later than any of those, and they expire when the first of those reaches its limit. Only a sensor's own readings are kept for it. A number that isn't an angle lies between the two floats that it's worked out from. | Which point on the line it is, angles, and turning a number's text into a float and back. That the readings which are needed are kept, that memory stays small, and that a group has values whenever it can |
| **One moment.** Each number in a row is one of that set's values, or its helper's recorded answer to numbers of which the same is true. An answer is recorded only from a line with the open question's ticket, against that question's inputs. | That a line is credited to the process that printed it |
| **Questions.** Each carries its helper's own inputs, in order and all from one set, and is queued once, for that helper. The event loop sends a helper only questions that were queued for it. A helper isn't given the same inputs twice in a row between restarts. | Their text, that each is sent just once, and that a restart starts a new process |
| **Failures.** No number depends on a helper that's down when the row is made. A missing value names a sensor, a group or a helper that it depends on, and which has that problem, or has had it since the last row. One helper's line or failure changes nothing that's recorded of another. If a helper has timed out, failed or recovered, a set with a stale value that the newest renews gets no row, unless that helper was already set aside. | Noticing an exit, killing and restarting, asking a helper again after its trouble, telling that a reading is renewed, and that in the end no order of failures, restarts and recoveries blanks another value |
| **Keeping up.** A row is held up only while a healthy helper has an open question, and a helper stops being healthy when its answer is overdue. Otherwise the last row is for the newest set, whichever helpers are down. Only the newest set is ever begun, and rows never go back. A set that's been begun is skipped only after a pause for restarts or by setting one more helper aside, which is asked nothing until that work has a row. A start puts off time limits by just the time between two readings of the clock. The display's task is offered every row that's made, and no other. | That the event loop wakes on time, so that rows do keep coming, that no timeout is waited out twice between two rows, that those readings of the clock span just the start, and what the display's task writes, with or without `--pace` |
| **Ages.** No number is dated later than any reading behind it, and ages round up. A number becomes unavailable when a reading behind it reaches its limit, and no sooner. That's applied to each value as the row is turned into JSON. | That a date is exactly the oldest reading's, the JSON's text, and that the clock is read as the row is written |
| **Plans.** Each input and each value in a row comes from a sensor, a group's value or an output of that name. Each helper reads only sensors, groups and earlier helpers. No accepted plan has a helper that depends on a group's value and also on another group's, on one of its sensors' live values, or on a sensor that has one of those as its backup, however indirectly. | Refusing other bad plans, reading a group's angles and delays, and that no helper, group or value is left out |
| | **Processes,** pipes and signals, including that no helper outlives the coordinator |
| **The log.** Bytes that are handed to the backlog are added unchanged if it holds under 1 MiB, and are otherwise counted as lost. | That they're read and written, and that a log which is flooded, stalled or gone costs no value or row |

src/voyage.tests runs random plans, limits, backups and failures against a plain model. At every step
it checks the rows' JSON, and that nothing is held up or overdue. src/history.tests checks groups
against a model that keeps every reading. src/main.tests runs the whole program on a simulated
machine with faults, and test/ uses real processes. Indexes and arithmetic that the compiler can't
show to be safe are checked at run time, and would end the program. So is the length of each reason,
once it's been cut, and that each of a group's numbers is finite.
