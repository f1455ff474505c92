# samemoment
Runs a yacht's chained calculations as separate helper programs. It reads sensor readings, freezes
them in numbered sets, passes each set through the helpers in dependency order, and writes one row
of JSON per set. It asks only the helpers whose inputs changed, and skips to the newest set when
they fall behind. It's for Linux.

    stet build                                       # writes tmp/main
    tmp/main --check demo/plan.json                  # prints the order of the calculations
    python3 demo/tack.py | tmp/main demo/plan.json   # five seconds of a yacht tacking
    python3 demo/tack.py --slow-wind | tmp/main demo/grouped.json

In the demo the heading swings by 90 degrees, and `wind_direction` stays at 225 in every row. In the
second, the wind comes only once a second, and a group keeps it within a degree of that from set 3.

## The plan
```json
{
  "sensors": [{"name": "speed", "stale_after_ms": 2000}],
  "helpers": [
    {
      "name": "double",
      "run": "while read ticket n; do echo $ticket $((n * 2)); done",
      "inputs": ["speed"],
      "outputs": ["twice"]
    }
  ]
}
```
Helpers may come in any order, and an input is a sensor, a group's value or another helper's output.
`run` is a line for /bin/sh, which starts in the working folder, so use only plans that you trust.

| Optional field | Default | Meaning |
|-|-|-|
| a sensor's `stale_after_ms` | never | A reading this old when its row is written is unavailable, as is all that comes from it |
| a sensor's `backup` | none | Another sensor, whose reading stands in when this one's is unavailable |
| a helper's `timeout_ms` | 1000 | How long a row waits for its answer |
| a helper's `hung_after_ms` | 10000 | How much longer it may take before it's killed |

The wait for helpers counts toward a reading's age. So set `stale_after_ms` above the time between
readings plus the time that a row may take, or a working sensor will be shown as too old. A
tighter limit may also blank values just after a helper fails.

## Backups
When weed stops the paddle wheel, the GPS has a speed that will do. A sensor may name another as its
backup:
```json
"sensors": [
  {"name": "boat_speed", "stale_after_ms": 2000, "backup": "gps_speed"},
  {"name": "gps_speed", "stale_after_ms": 3000}]
```
If the sensor is unavailable when a set is frozen, for any reason, and its backup isn't, the backup's
reading stands in for it in that set, with the backup's age and limit. Helpers are given that number,
and the row says where it came from. No other value has `from`, not even those helpers' outputs.

    "boat_speed":{"value":6.5,"age_ms":40,"from":"gps_speed"}

- If both are unavailable, the sensor has its own reason. As soon as it has a good reading again,
  that's used. A change of instrument gives a row, even if the number is the same.
- A set keeps the instrument that it was frozen with. If the sensor's own reading goes stale while
  the row waits, and its backup has taken over, that row is left out and the next has the backup's
  number. To keep rows coming, that next one is written even if another sensor goes stale meanwhile,
  and so is the last of all. A row that's written with a stale reading names its instrument, as in
  `gps_speed: the reading is too old`.
- The backup is an ordinary sensor, with its own value in rows, and may back up several others. A
  plan is refused if a backup isn't a sensor, is the sensor itself, or has a backup of its own.
  `--check` lists them, as in `boat_speed: backup gps_speed`.
- A group uses only its sensors' own readings. So `wind.boat_speed` doesn't fall back on the GPS.

## Groups
When instruments report on separate lines, a new heading meets an old wind. A group brings two or
more sensors to one instant. Put it beside `sensors` and `helpers`:
```json
"groups": [{"name": "wind", "sensors": [
  {"name": "heading", "angle": "compass"},
  {"name": "apparent_angle", "angle": "signed", "delay_ms": 300},
  {"name": "boat_speed"}]}]
```
It gives one new value per sensor, such as `wind.heading`. Rows list these between the sensors, which
stay live, and the helpers' outputs. A sensor may be in several groups.

| Optional field | Default | Meaning |
|-|-|-|
| `angle` | not an angle | Degrees that go the short way round. A `compass` value is at least 0 and under 360, and a `signed` one is over -180 and at most 180 |
| `delay_ms` | 0 | How long before it's read that a reading was measured, as a whole number up to 10000 |

- The instant is the earliest time at which one of the sensors' latest readings was measured. Each
  value is that sensor's reading at that time, or is on the straight line between its nearest
  readings on either side. Nothing is guessed forward, so a group lags as its slowest sensor does.
- The values are available together or not at all. They have the reason of the group's first
  sensor whose own reading is unavailable. If it's an earlier reading that's missing, isn't a number
  or is too old, the reason begins with the group's name.
- A plan is refused if a helper depends on a group's value and also on another group's, or on the
  live value of one of that group's sensors, even through other helpers. A sensor whose backup is in
  the group counts as one of them, since it may have that backup's live value.

**Choosing limits.** Every reading that a group uses is behind all of its values, and its age runs
from when it was read. Those readings are older than the latest, so a sensor in a group needs a
longer `stale_after_ms`. Set it above the sum of:
1. the time between its own readings,
2. the longest time between readings plus `delay_ms` of any sensor in the group, and
3. the time that a row may take.

With the group above, a compass at 10 Hz, a wind at 1 Hz and rows that take 250 ms, that's over
100 + 1300 + 250 for `heading`, and over 1000 + 1300 + 250 for `apparent_angle`.

## Readings and rows
Each line of standard input, such as `heading=181.5 speed=7`, is one moment and makes the next set.
A sensor that the line leaves out keeps its last reading. With the plan above in plan.json:

    $ echo speed=7 | tmp/main plan.json
    {"set":1,"age_ms":2,"time":"2027-01-07T17:48:47.602592Z","values":{"speed":{"value":7,"age_ms":2},"twice":{"value":14,"age_ms":2}}}

- A row's `age_ms` is the time since its line of readings arrived. A value's is the time since the
  oldest reading behind it did. Both are as of `time`, when the row was written. A line arrives
  when the first byte of its first word is read, though it makes its set only once its newline has
  come. Any time that it spent in the pipe before that byte was read isn't counted.
- So the program can't know when a line came if it was suspended, as by Ctrl-Z, or if one slow start
  of a helper kept it from reading. It reads on during a start, but only until 64 KiB is waiting, and
  restarts don't add up. Lines that had to wait get one late date, and look newer than they are. A
  group takes them for one moment, so it may pair a new heading with an old wind, with no warning. It
  also sees a gap before them, and has no values until it has readings within its limits again.
- A missing value names where the trouble began: `{"unavailable":"double: exited with code 1"}`. A
  reason of over 200 characters is cut there, and ends in `...`.
- A gap in `set` means that sets were skipped. A set is given again if a reading goes stale, or a
  helper fails or recovers.
- Rows that are already in a pipe can't be taken back, and nor can one whose write is waiting. So
  give a slow display `--pace 200ms`, which writes only the newest row each time, and have one that
  may stall compare `time` with its clock.
- The rows and the log may go to files on a disk that stalls. Rows may pause, but lines are still
  read and dated, and no helper is blamed.

It exits with 0 after the last readings' row, 1 if its input or output fails, and 2 for a bad plan.

## Writing a helper
A helper keeps running, and answers each line with one line, which it has to flush. Its answer
should depend only on its inputs. demo/helpers.py has three.

    12 27.3 17.4 7      the question: a ticket, and the inputs in the plan's order
    12 45 12            the answer: that ticket, and the outputs in the plan's order
    12 error no wind    or no answer for these inputs, and why

A helper that exits, hangs or prints any other line is restarted after a second. From a failure or a
timeout until it next answers in time, rows go out without waiting for it. If a reading goes stale
over its trouble, the newest set is done in place of that one, and without that helper.

A helper may log to standard error, which never blocks or kills it. Its bytes go to the program's
own standard error unchanged. If that falls 1 MiB behind, further lines are dropped and counted.

## What's proved, and what's tested
The proofs cover the code that decides, from a line of readings to the row that's handed to the
display. src/evidence.stet defines when a row is true, and `Coordinator.advance` has the main claims.

For every rule below, the work around that code is only tested:
- reading the plan's JSON, splitting the input into lines and dating them, and reading and spelling numbers
- reading the clock at the right time, and waking on time, so that rows do keep coming
- the text of questions, rows and messages, and when a row gets its turn, with or without `--pace`
- that a stalled write, to the rows or the log, changes no number or date and costs no value
- processes, pipes and signals: crediting a line to the helper that printed it, noticing an exit,
  killing and restarting, and that no helper outlives the coordinator

A value's *date* is the time that its age runs from. A helper is *healthy* unless it has failed or
timed out since it last answered in time.

| Rule | Proved | Only tested |
|-|-|-|
| **Sets** | A line updates and dates just the sensors that it names, and a damaged line changes nothing. A set has each sensor's latest reading, date and limit, or the reason that it has none, unless a backup stands in. Nothing changes a set while it's worked on. | |
| **One moment** | Each number in a row comes from that row's set, directly or through helpers' answers. An answer counts only for the question whose ticket it has. | |
| **Questions** | A helper is sent only its own inputs, in order and all from one set. It isn't asked about the same inputs twice in a row, unless it's restarted. | That each question is sent just once |
| **Failures** | No number depends on a helper that's down when the row is made. A missing value names a sensor, group or helper that it depends on, and which has that problem or has had it since the last row. One helper's failure changes no other's answer or health. | That a helper is asked again after its trouble. That the time lost to failures blanks no other value, even as a backup takes over |
| **Keeping up** | A row waits only while a healthy helper owes an answer, and only until that helper's timeout. With nothing to wait for, the latest row is for the newest set. Only the newest set is ever begun, and rows never go back. Every row that's made is handed to the display. | That no timeout is waited out twice between two rows |
| **Skipping** | Work starts over on a newer set only if a value has gone stale and the newer set has it fresh. Each such skip either follows a restart or sets one more helper aside, which means that it isn't asked until the next row. A set like that is always skipped if a helper has newly failed or recovered since the last row, unless that helper is already set aside. | Telling that the newest set has a stale value fresh |
| **Restarts** | The time that's measured for starting a process is added to every helper's time limits, and only a reported pause is. | That the only pauses are a start, with taking in the lines that came during it, and one wait for a stalled log. That restarts put off no line's date by more than one start |
| **Ages** | No number is dated later than any reading behind it. It's unavailable in a row that's written once one of those has reached its limit, and it goes stale no sooner. Ages round up. | That the age in a row is exactly the oldest reading's |
| **Backups** | A backup stands in just when, as the set is frozen, the sensor's own reading is unavailable and the backup's isn't. The value has the backup's number, date and limit. It's marked with the backup's name, and no other value is. In an accepted plan, each backup is a sensor with no backup of its own. | Writing the mark as `from`, and that a change of instrument is written as a row |
| **Changeovers** | The display passes over the row for the newest set that it knows of only where a backup has taken over. A row whose sensor has gone stale, and whose backup has taken over, is passed over unless the one before was too. No three in succession are passed over, and the last of all always goes out. | That the display is told of the newest set, and that the backup's row follows |
| **Groups** | A group's values are all there, with one date, or all have one reason: the first unavailable sensor's, or else one in the group's name. Each is worked out for the group's one instant, from the nearest readings on either side that the group has kept of its sensor. The rule for ages holds for those kept readings. | That the group keeps the readings that it needs, with their true numbers and dates, and so has values whenever it can. That each value lies between its two readings, at the right point, and has the right sensor's name. Angles, and that memory stays small |
| **Plans** | Each input and each value in a row is the one with that name, and each helper comes after those whose outputs it reads. No accepted plan lets a helper mix a group's value with another group's, or with the live value of one of its sensors, even through other helpers or as a backup. | Accepting good plans, refusing other bad ones, and that no helper, group or value is left out |
| **The log** | Messages are queued unchanged while under 1 MiB is waiting, and are otherwise counted as lost. | That they're read and written, and that a log which is flooded, stalled or gone costs no value or row |

The proofs don't rule out a crash. Indexes and arithmetic that the compiler can't show to be safe are
checked at run time, as are the length of each reason and that each number is finite. A failed check
would end the program.

src/voyage.tests runs random plans, limits, backups and failures against a plain model. At every step
it checks the rows' JSON, and that nothing is held up or overdue. src/history.tests checks groups
against a model that keeps every reading. src/main.tests runs the whole program on a simulated
machine with faults. test/ uses real processes, and needs strace to stall a write.
