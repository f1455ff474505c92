# samemoment
samemoment runs a racing yacht's chained calculations, and never combines numbers from different
moments. It's for Linux. To try it, run this from the top of a checkout:

    stet build
    echo speed=7 | tmp/main demo/double.json

That plan has one sensor, and one calculation that doubles it. You get a row like this:

    {"set":1,"age_ms":2,"time":"2027-01-08T04:05:28.423082Z","values":{"speed":{"value":7,"age_ms":2},"twice":{"value":14,"age_ms":2}}}

On a yacht, the calculations are true wind, leeway and target speed. Each is a separate program,
called a *helper*, which uses sensor readings or other helpers' answers. During a turn, a new heading
with an old wind gives nonsense. So samemoment freezes the readings in numbered *sets*, passes each
set through the helpers in dependency order, and writes it as one *row* of JSON for the crew's
display. It asks only the helpers whose inputs changed, and skips to the newest set when they fall
behind.

The other demos are five seconds of a yacht tacking:

    tmp/main --check demo/plan.json     # prints the order of the calculations
    python3 demo/tack.py | tmp/main demo/plan.json
    python3 demo/tack.py --slow-wind | tmp/main demo/grouped.json

The heading swings by 90 degrees, and `wind_direction` stays at 225 in every row. With `--slow-wind`,
the wind comes only once a second, and a group keeps it within a degree of that from set 3.

## The plan
A plan lists the sensors and the helpers. This is demo/double.json:
```json
{
  "sensors": [{"name": "speed", "stale_after_ms": 2000}],
  "helpers": [
    {
      "name": "double",
      "run": "while read ticket n; do echo $ticket $((n * 2)); done",
      "inputs": ["speed"],
      "outputs": ["twice"]
    }
  ]
}
```
Helpers may come in any order, and an input is a sensor, a group's value or another helper's output.
`run` is a line for /bin/sh, which starts in the working folder, so use only plans that you trust.

| Optional field | Default | Meaning |
|-|-|-|
| a sensor's `stale_after_ms` | never | A reading this old when its row is written is unavailable, as is all that comes from it |
| a sensor's `backup` | none | Another sensor, whose reading stands in when this one's is unavailable |
| a helper's `timeout_ms` | 1000 | How long a row waits for its answer |
| a helper's `hung_after_ms` | 10000 | How much longer it may take before it's killed |

The wait for helpers counts toward a reading's age, even if they're healthy. So set `stale_after_ms`
above the time between readings plus the time that a row may take, or a working sensor will be shown
as too old. A tighter limit may also blank values just after a helper fails.

## Readings and rows
Each line of standard input, such as `heading=181.5 speed=7`, is one moment, and makes the next set
once its newline has come. A sensor that the line leaves out keeps its last reading.

- A line's *date* is the time at which the first byte of its first word is read. A row's `age_ms` runs
  from its line's date, and a value's from that of the oldest reading behind it. Both are as of
  `time`, when the row was written.
- A missing value names where the trouble began: `{"unavailable":"double: exited with code 1"}`. A
  reason of over 200 characters is cut there, and ends in `...`.
- A gap in `set` means that sets were skipped. A set is given again if a reading goes stale, or a
  helper fails or recovers.
- Rows that are already in a pipe can't be taken back, and nor can one whose write is waiting. So
  give a slow display `--pace 200ms`, which leaves that long between rows and writes only the newest
  each time. A display that may stall should compare `time` with its clock.

The program exits with 0 after the last readings' row, 1 if its input or output fails, and 2 for a
bad plan or option.

## Writing a helper
A helper keeps running, and answers each line with one line, which it has to flush. Its answer
should depend only on its inputs. demo/helpers.py has three.

    12 27.3 17.4 7      the question: a ticket, and the inputs in the plan's order
    12 45 12            the answer: that ticket, and the outputs in the plan's order
    12 error no wind    or no answer for these inputs, and why

A helper that exits, hangs or prints any other line is restarted after a second. From a failure or a
timeout until it next answers in time, rows go out without waiting for it. If a reading goes stale
over its trouble, the newest set is done in place of that one, and without that helper.

A helper may log to standard error, which never blocks or kills it. Its bytes go to the program's
own standard error unchanged. If that falls 1 MiB behind, further lines are dropped and counted.

## Backups
When weed stops the paddle wheel, the GPS has a speed that will do. A sensor may name another as its
backup:
```json
"sensors": [
  {"name": "boat_speed", "stale_after_ms": 2000, "backup": "gps_speed"},
  {"name": "gps_speed", "stale_after_ms": 3000}]
```
If the sensor is unavailable when a set is frozen, for any reason, and its backup isn't, the backup's
reading stands in for it in that set, with the backup's age and limit. Helpers are given that number,
and the row says where it came from. No other value has `from`, not even those helpers' outputs.

    "boat_speed":{"value":6.5,"age_ms":40,"from":"gps_speed"}

- If both are unavailable, the sensor has its own reason. As soon as it has a good reading again,
  that's used. A change of instrument gives a row, even if the number is the same.
- A set keeps the instrument that it was frozen with. If the sensor's own reading goes stale while
  the row waits, and its backup has taken over, that row is left out and the next has the backup's
  number. To keep rows coming, that next one is written even if another sensor goes stale meanwhile,
  and so is the last of all. A row that's written with a stale reading names its instrument, as in
  `gps_speed: the reading is too old`.
- The backup is an ordinary sensor, with its own value in rows, and may back up several others. A
  plan is refused if a backup isn't a sensor, is the sensor itself, or has a backup of its own.
  `--check` lists them, as in `boat_speed: backup gps_speed`.
- A group uses only its sensors' own readings. So `wind.boat_speed` doesn't fall back on the GPS.

## Groups
When instruments report on separate lines, a new heading meets an old wind. A group brings two or
more sensors to one instant. Put it beside `sensors` and `helpers`:
```json
"groups": [{"name": "wind", "sensors": [
  {"name": "heading", "angle": "compass"},
  {"name": "apparent_angle", "angle": "signed", "delay_ms": 300},
  {"name": "boat_speed"}]}]
```
It gives one new value per sensor, such as `wind.heading`. Rows list these between the sensors, which
stay live, and the helpers' outputs. A sensor may be in several groups.

| Optional field | Default | Meaning |
|-|-|-|
| `angle` | not an angle | Degrees that go the short way round. A `compass` value is at least 0 and under 360, and a `signed` one is over -180 and at most 180 |
| `delay_ms` | 0 | How long before it's read that a reading was measured, as a whole number up to 10000 |

- The instant is the earliest time at which one of the sensors' latest readings was measured. Each
  value is that sensor's reading at that time, or is on the straight line between its nearest
  readings on either side. Nothing is guessed forward, so a group lags as its slowest sensor does.
- The values are available together or not at all. They have the reason of the group's first
  sensor whose own reading is unavailable. If it's an earlier reading that's missing, isn't a number
  or is too old, the reason begins with the group's name.
- A plan is refused if a helper depends on a group's value and also on another group's, or on the
  live value of one of that group's sensors, even through other helpers. A sensor whose backup is in
  the group counts as one of them, since it may have that backup's live value.

**Choosing limits.** Every reading that a group uses is behind all of its values, and its age runs
from when it was read. Those readings are older than the latest, so a sensor in a group needs a
longer `stale_after_ms`. Set it above the sum of:
1. the time between its own readings,
2. the longest time between readings plus `delay_ms` of any sensor in the group, and
3. the time that a row may take.

With the group above, a compass at 10 Hz, a wind at 1 Hz and rows that take 250 ms, that's over
100 + 1300 + 250 for `heading`, and over 1000 + 1300 + 250 for `apparent_angle`.

## Limits to know about
- **A helper may be sent an exponent.** The reading `0.0000001` is sent as `1e-7`, which `bc` can't
  read.
- **Nothing is too old unless the plan says so.** A backup with no `stale_after_ms` stands in at any
  age, and a group whose sensors have none draws a line across any silence. Only the age shows it.
- **The news that a number is stale can be late.** It takes a new row, so both `--pace` and the wait
  for a helper delay it. With a limit of 500 ms and `--pace 2s`, a number may stay on show for 2 s.
- **One `nan` can blank a group** until its slowest sensor next reports.
- **A log that's both flooded and slow can blank a helper with little time to spare.** When 1 MiB of
  log is waiting, the program waits up to 50 ms for it, and waits of under 50 ms count toward a
  helper's timeout. A helper that takes 200 ms of its 225 was blank in 27 rows of 33, while another
  flooded a log whose writes took 40 ms. Short of that, the rows and the log may go to files on a
  disk that stalls. Rows may pause, but lines are still read and dated, and no helper is blamed.
- **Time that a line spends in the pipe isn't counted in its age.** So the program can't know when a
  line came if it was suspended, as by Ctrl-Z, or if one slow start of a helper kept it from reading.
  It reads on during a start, but only until 64 KiB is waiting, and restarts don't add up. Lines that
  had to wait get one late date, and look newer than they are. A group takes them for one moment, so
  it may pair a new heading with an old wind, with no warning. It also sees a gap before them, and
  has no values until it has readings within its limits again.

## What's proved, and what's only tested
The proofs cover the program's decisions, from a line of readings to the row that's ready to be
written. Below, a helper is *healthy* unless it has failed or timed out since it last answered in time.

**A row is from one moment.** It's proved that each number in a row comes from that row's set,
directly or through helpers' answers, and that nothing changes a set while it's worked on. A set has
each sensor's latest reading, or the reason that it has none, unless a backup stands in. A line
updates just the sensors that it names, and a damaged line changes nothing.

**A helper isn't asked needlessly.** It's proved that a helper is sent only its own inputs, in order
and all from one set, and that its answer counts only for the question with that ticket. It isn't
asked about the same inputs twice running, unless it's restarted. That each question goes down the
pipe just once is only tested.

**A failure blanks only what depends on it.** It's proved that no number depends on a helper that's
down when the row is made. A missing value names a sensor, group or helper that it depends on, and
which has that problem or has had it since the last row. One helper's failure changes no other's
answer or health. It's only tested that a helper is asked again after its trouble, and that the time
lost to failures blanks no other value, even as a backup takes over.

**Rows keep up.** It's proved that a row waits only for a healthy helper's answer, and only until that
helper's timeout. With nothing to wait for, the latest row is for the newest readings. Work only ever
begins on the newest set, rows never go back, and each one that's made is put up for writing. That no
timeout is waited out twice between two rows is only tested.

**Work is dropped only for fresher readings.** It's proved that work starts over only if a value has
gone stale and a newer set has it fresh. Each time, that either follows time lost to a restart or to
the log, or leaves one more troubled helper unasked until the next row. Work on such a set always
starts over if a helper has newly failed or recovered since the last row, unless that helper is
already being left unasked. Telling that the newer set has the value fresh is only tested.

**A restart doesn't count against other helpers.** It's proved that the time measured for starting a
helper is added to every helper's timeout, and that nothing but time reported as lost is. It's only
tested that this is just a start, with taking in the lines that came during it, or one wait for a
stalled log. That restarts put off no line's date by more than one start is also only tested.

**No number looks newer than it is.** It's proved that a number is dated no later than any reading
behind it, and that ages round up. It's unavailable in a row that's written once one of those
readings has reached its limit, and it goes stale no sooner. That its age is exactly the oldest
reading's is only tested.

**A backup stands in only when it's needed.** It's proved that it does so just when, as the set is
frozen, the sensor's own reading is unavailable and the backup's isn't. The value has the backup's
number, date and limit. It's marked with the backup's name, and no other value is. Writing that mark
as `from`, and giving a row for a change of instrument, are only tested.

**A row that a backup has overtaken is left out.** It's proved that a row whose sensor has gone stale,
and whose backup has taken over, is left out, unless the one before was too. The row for the newest
readings is left out for no other reason. No three rows in succession are, and the last of all never
is. It's only tested that this choice is made with the newest readings in hand, and that the backup's
row follows.

**A group's values are for one instant.** It's proved that they're all there, with one date, or all
have one reason: the first unavailable sensor's, or else one in the group's name. Each is worked out
for that instant from the nearest readings on either side that the group has kept, and the rule for
ages holds for those readings. It's only tested that the group keeps the readings that it needs, with
their true numbers and dates, and so has values whenever it can. The arithmetic is only tested too:
that each value is at the right point between its two readings, even for an angle. So are its having
the right sensor's name, and that memory stays small.

**An accepted plan is wired as it's written.** It's proved that each input and each value in a row is
the one with that name, that each helper comes after those whose outputs it reads, and that each
backup is a sensor with no backup of its own. No helper can mix a group's value with another group's,
or with the live value of one of its sensors, even through other helpers or as a backup. It's only
tested that good plans are accepted, that other bad ones are refused, and that no helper, group or
value goes missing.

**The log counts what it loses.** It's proved that messages are queued unchanged while under 1 MiB is
waiting, and are otherwise counted as lost. It's only tested that they're read and written, and that
a log which is flooded, stalled or gone costs no value or row. One that's both flooded and slow can
cost a value, as the limits above say.

For all of these rules, the work around the decisions is only tested:
- reading the plan's JSON, splitting the input into lines and dating them, and reading and spelling
  numbers
- reading the clock at the right time, and waking on time, so that rows do keep coming
- the text of questions, rows and messages, and when a row gets its turn, with or without `--pace`
- that a stalled write, to the rows or the log, changes no number or date, and costs no value beyond
  that limit
- processes, pipes and signals: crediting a line to the helper that printed it, noticing an exit,
  killing and restarting, and that no helper outlives the program

The proofs don't rule out a crash. Indexes and arithmetic that the compiler can't show to be safe are
checked at run time, as are the length of each reason and that each number is finite. A failed check
would end the program.

## Working on it
    stet prove --thorough
    stet test --thorough --scripts

- NOTES.md has the rules that must always hold, and the finer ones that this page leaves out.
- src/evidence.stet defines when a row is true, and `Coordinator.advance` has the main claims.
- src/voyage.tests runs random plans, limits, backups and failures against a plain model. At every
  step it checks the rows' JSON, and that nothing is held up or overdue. src/history.tests checks
  groups against a model that keeps every reading.
- src/main.tests and src/scenes/ run the whole program on a simulated machine with faults, with a
  file for each subject.
- The scripts in test/ use real processes, by way of test/harness.py. They need Python, and strace to
  stall a write.
