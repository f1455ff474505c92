# Notes

## Open questions about the spec
None.

## Rules that must always hold
1. Every number in a row comes from the readings as they stood at that row's own set.
2. A running helper isn't asked the question that it was just asked.
3. When helpers fail, in any order, the values that depend on them say so, and no other value is
   lost, even in a group or as a backup takes over. But a limit that's tighter than README.md advises
   may blank values just after a failure. Rows keep coming: between two rows, no helper's timeout is
   waited out twice.
4. Helpers that fall behind skip to the newest readings, and the display never goes back in time.
5. No number is dated later than a reading behind it was read, or is in a row whose write begins
   once that reading is past its limit. Every reading that a group uses is behind all of its values.
6. No helper is left running after the coordinator has gone.
7. A stalled write, to the log or the rows, never changes a number or makes it look newer, though rows
   may pause for either file. Nothing that happens to the log costs a row. Neither the log nor a
   stalled write counts against a helper or costs a value, with one limit: waits of under 50 ms for a
   full log count toward a helper's timeout. So a log that's both flooded and slow can blank a helper
   with little time to spare.
8. All of a group's values in a row are for one instant, and are available together or not at all.
   Each lies between real readings of its sensor on either side of it. Nothing is guessed forward.
9. No accepted plan lets a helper mix a group's instant with another group's, or with its sensors'
   live values, directly or through other helpers. That includes a live value that may stand in for
   another sensor, as its backup.
10. Memory doesn't grow while an instrument is silent.
11. A backup stands in only in a set where the sensor's own reading is unavailable, and the row
    always says when it does.
12. A backup's number is never shown past the backup's limit, or as newer than it is.

## Other rules that a user would notice
- A restarted helper is asked afresh. One that answers `error` isn't restarted, or asked again until
  its inputs change.
- Rows and values both have ages.
- A reading goes stale only where the plan gives a limit, which applies when the row is written. So
  a healthy helper that's slower than that limit does blank the sensor.
- Rows may pause for a failing helper's timeout. There are no partial rows.
- A whole line of readings is dated when the first byte of its first word is read. Blanks before
  that, and a byte-order mark, don't count. The line makes its set only once its newline has come.
- An answer is dated when its newline is read, so it's late if it sat out a long SIGSTOP of the
  coordinator.
- One set is worked on at a time, with independent helpers in parallel. So a slow but healthy helper
  sets the pace of every row, and a shorter `timeout_ms` trades its values for quicker rows.
- A row is skipped for the newest set's if a sensor's or a group's value in it has gone stale, the
  newest has it fresh, and a helper has failed, recovered or answered late since the last row. Such
  helpers are set aside: they aren't asked until the next row, which shows their last trouble.
  Another skip takes another such helper. A row that went stale because of the time spent on
  restarts is skipped too.
- A row that goes stale while it waits for the display is passed over if a newer set has that value
  fresh, since a failing helper may be holding up the next. That's only done after a written row.
- A row is passed over if a sensor's own reading in it has gone stale and its backup has taken over,
  whatever the row waited for. After that, the next is too only if its reading was already stale by
  then. At least one row in three is written, and the last row of all always is.
- An `error` answer that comes in time is a healthy helper's, however slow it is.
- Numbers are 64-bit floats in their shortest spelling, so `045.0` is 45 and isn't a change from it.
- A reading that isn't a number, such as `wind=nan`, makes that sensor unavailable.
- Sensors that the plan doesn't name are ignored, and a line with only those makes no set. If a line
  names a sensor twice, the last one counts.
- A line of readings is skipped whole, and logged, if it has a word with no `=`, is over 1 MiB, or
  is the last and has no newline. A helper's line has the same limit.
- One byte-order mark at the very start of the readings is ignored.
- There's no row before the first readings.
- An answer with the right ticket but the wrong count of numbers, or with `nan`, makes all of that
  helper's outputs unavailable for those inputs. The helper keeps running.
- A reason of over 200 code points is shown as its first 200 and `...`. They're counted after its
  words are joined by single spaces, and bytes that aren't UTF-8 are replaced.
- A helper that exits loses its last answer, even if its inputs haven't changed.
- A late answer is still shown if the inputs are the same when it comes.
- Restarts wait for the row in hand, and don't happen after the readings have ended, even if they
  were already due. A helper that keeps failing in the same way is logged once.
- The time that the coordinator spends starting processes, and taking in the readings that came
  meanwhile, counts toward no helper's timeout. However many helpers restart together, a line's date
  is no later for it than one start takes.
- If standard error isn't being read, 1 MiB of messages wait, and the rest are dropped and counted.
  Once the helpers have gone, they get one more second. What helpers log takes the same way, byte for
  byte, and each of their lines counts as a message. So a helper's standard error is always a pipe.
- When 1 MiB is waiting, the log gets up to 50 ms to take it, so that a burst loses nothing. Lines
  are still dated meanwhile, but answers aren't heard. A log that needs longer has stalled: that wait
  counts toward no helper's timeout, though shorter ones do, and the log isn't waited for again.
- At the end of the readings, open questions are waited for. Then the helpers' input is closed, and
  any that remain get SIGTERM after a second and SIGKILL after another. SIGINT, SIGTERM and SIGHUP
  go straight to the SIGTERM.
- For a group, a reading was measured at its line's date, less its `delay_ms`. The group's instant is
  the earliest time at which one of its sensors' latest readings was measured.
- Of a sensor's readings with the same time, the last counts. Lines that begin in the same read
  have the same time. Otherwise every line counts for a group, even if its set was skipped.
- A sensor measured at just the instant gives that reading. Any other gives the point on the
  straight line between its nearest readings on either side, and equal readings give exactly that
  number.
- Angles go the short way round, and upward for exactly half a turn, as from 76.1 to 256.1. A
  group's angle is put in its range even when it's a single reading. The sensor's own value is left
  as it is.
- A group's values have the reason of its first sensor whose own reading is unavailable when the set
  is frozen. Otherwise the reason begins with the group's name, even if a reading goes stale while a
  row waits.
- A plan is refused if a group has under two sensors, an unknown or repeated one, a bad `angle` or
  `delay_ms`, the name of a sensor, a helper or another group, or a value whose name is taken. It
  may have the name of a helper's output.
- A sensor that's unavailable when a set is frozen, for any reason, has its backup's reading in that
  set if that's available, with the backup's age and limit. Otherwise it has its own reason.
- The instrument is chosen only when the set is frozen. If its reading goes stale while the row
  waits, and the row is written, the value is unavailable in that instrument's name, with no `from`.
- A backup doesn't stand in within a group. So `wind.boat_speed` goes blank with the paddle wheel,
  even while `boat_speed` has its backup's number.
- A change of instrument gives a row, even if the number is the same.
- A plan is refused if a backup isn't a sensor, is the sensor itself, or has a backup of its own. A
  `backup` of null means none.
