# Notes

## Open questions about the spec
None.

## Rules that must always hold
1. Every number in a row comes from the readings as they stood at that row's own set.
2. A running helper isn't asked the question that it was just asked.
3. When helpers fail, in any order, the values that depend on them say so, and no other value is
   lost, even in a group or as a backup takes over. But a limit that's tighter than README.md advises
   may blank values just after a failure. Rows keep coming: between two rows, no helper's timeout is
   waited out twice.
4. Helpers that fall behind skip to the newest readings, and the display never goes back in time.
5. No number is dated later than a reading behind it, or is in a row whose write begins once that
   reading is past its limit. A backup's reading keeps the backup's date and limit, and every reading
   that a group uses is behind all of its values.
6. No helper is left running after the coordinator has gone.
7. A stalled write, to the log or the rows, never changes a number or makes it look newer, though rows
   may pause for either file. Nothing that happens to the log costs a row. Neither the log nor a
   stalled write counts against a helper or costs a value, with one limit: waits of under 50 ms for a
   full log count toward a helper's timeout. So a log that's both flooded and slow can blank a helper
   with little time to spare.
8. All of a group's values in a row are for one instant, and are available together or not at all.
   Each lies between real readings of its sensor on either side of it. Nothing is guessed forward.
9. No accepted plan lets a helper mix a group's instant with another group's, or with its sensors'
   live values, directly or through other helpers. That includes a live value that may stand in for
   another sensor, as its backup.
10. Memory doesn't grow while an instrument is silent.
11. A backup stands in only in a set where the sensor's own reading is unavailable, and the row
    always says when it does.

## Other rules that a user would notice
### Readings
- Numbers are 64-bit floats in their shortest spelling, so `045.0` is 45 and isn't a change from it.
  A reading that isn't a number, such as `wind=nan`, makes that sensor unavailable.
- Sensors that the plan doesn't name are ignored, and a line with only those makes no set. If a line
  names a sensor twice, the last one counts.
- A line is skipped whole, and logged, if it has a word with no `=`, is over 1 MiB, or is the last
  and has no newline. A helper's line has the same limit.
- One byte-order mark at the very start is ignored. Neither it nor blanks give a line its date.

### Rows
- There's no row before the first readings, and there are no partial rows.
- One set is worked on at a time, with independent helpers in parallel. So a slow but healthy helper
  holds up every row, and a shorter `timeout_ms` trades its values for quicker rows.
- A row in which a reading has gone stale is left out, for a fresher one, in three cases:
  1. The newest set has that sensor's or group's value fresh, and either restarts made it stale, or a
     helper has failed, recovered or answered late since the last row. Such helpers are set aside:
     they aren't asked until the next row, which shows their last trouble. Another skip for trouble
     takes another such helper.
  2. It went stale while it waited for the display, a newer set has that value fresh, and the row
     before was written.
  3. The reading is a sensor's own, and its backup has taken over, whatever the row waited for. If
     the row before was left out for that too, this reading must have been stale by then.

  Of the rows that reach their turn for the display, at least one in three is written, and the last
  of all always is.
- A reason's 200 characters are code points, counted after its words are joined by single spaces and
  bytes that aren't UTF-8 are replaced.
- A value that's unavailable has no `from`.

### Helpers
- One that answers `error` in time is healthy, however slow it is. It isn't restarted, or asked again
  until its inputs change.
- An answer with the right ticket but the wrong count of numbers, or with `nan`, makes all of that
  helper's outputs unavailable for those inputs. The helper keeps running.
- An answer is timed by when its newline is read, so it's late if it sat out a long SIGSTOP of the
  coordinator. A late answer is still shown if the inputs are the same when it comes.
- A helper that exits loses its last answer, even if its inputs haven't changed, and is asked afresh
  once it's restarted. One that keeps failing in the same way is logged once.
- Restarts wait for the row in hand, and don't happen after the readings have ended, even if they
  were already due.
- At the end of the readings, open questions are waited for. Then the helpers' input is closed, and
  any that remain get SIGTERM after a second and SIGKILL after another. SIGINT, SIGTERM and SIGHUP
  go straight to the SIGTERM.

### The log
- The program's messages share the log's 1 MiB with the helpers' lines, so a helper's standard error
  is always a pipe. Each line that's dropped counts as one message. Once the helpers have gone, what's
  waiting gets one more second.
- During a wait for a full log, lines are still dated but answers aren't heard. A log that needs more
  than 50 ms has stalled: that wait counts toward no helper's timeout, and it isn't waited for again.

### Groups
- Of a sensor's readings with the same date, the last counts. Lines that begin in the same read have
  the same date. Otherwise every line counts for a group, even if its set was skipped.
- Between equal readings, the value is exactly that number.
- Exactly half a turn goes upward, as from 76.1 to 256.1. A group's angle is put in its range even
  when it's a single reading, but the sensor's own value isn't.
- A group has a sensor's reason only if that sensor is unavailable as the set is frozen. If a reading
  goes stale while the row waits, the reason begins with the group's name.

### Plans
- A plan is refused if a group has under two sensors, an unknown or repeated one, a bad `angle` or
  `delay_ms`, the name of a sensor, a helper or another group, or a value whose name is taken. It
  may have the name of a helper's output.
- A `backup` of null means none.
