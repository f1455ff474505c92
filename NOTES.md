# Notes

## Open questions about the spec
- **Is a helper that failed asked again, if its inputs haven't changed?** The spec says that a
  helper whose inputs haven't changed isn't asked again. Read strictly, one crash would blank a
  value until its inputs moved. So the rule is kept for each running copy of a helper, and a copy
  that has just been restarted is asked afresh. A helper that answers `error` isn't restarted, or
  asked again until its inputs change.
- **"The age of each": each row, or each value?** Both are given.
- **How old may a sensor's reading be?** The spec gives no limit, so there's none unless the plan
  sets `stale_after_ms` for that sensor. On a real boat, set it for every instrument.
- **At which moment does that limit apply?** When the row is written, so no number is written
  past it. The price is that with a limit of 200 ms and any helper that takes 800 ms, that sensor
  and its results are unavailable in every row. Applying it only when a set is frozen would show
  those numbers, with ages above the limit.
- **May the other values pause while a helper fails?** They wait out its timeout once, since until
  then it may only be slow. Meanwhile the display hears of no stale reading or other failure, and
  keeps the row before, whose `time` and ages say how old it is. A row that waits for `--pace` may go
  stale in that pause too. The alternative is to write partial rows, with some values pending.
- **When was a reading taken?** The feed doesn't say, so it's dated when it's read. If the feed is
  buffered or the coordinator is paused, an old reading looks new: one that sat in the pipe through
  a 2 s SIGSTOP was shown as 1 ms old, despite a limit of 500 ms. An answer that sits out such a
  pause counts as late. The alternative for readings is to have each line carry its own time.

## Rules that must always hold
1. Every number in a row comes from that row's own readings. A new heading never meets an old wind.
2. A helper isn't asked the question that it was just asked.
3. When a helper fails, the values that depend on it say so, and no other value is lost.
4. Helpers that fall behind skip to the newest readings, and the display never goes back in time.
5. No number is dated later than a reading behind it was read, or is in a row whose write begins
   once that reading is past its limit.
6. No helper is left running after the coordinator has gone.

## Other rules that a user would notice
- One set is worked on at a time, with independent helpers in parallel. So a slow but healthy helper
  sets the pace of every row, and a shorter `timeout_ms` trades its values for quicker rows.
- If a helper has failed, and a row's reading has gone stale though its sensor has a fresh one, that
  row is skipped for the newest set's. The next is skipped too only if more helpers have failed.
- Numbers are 64-bit floats in their shortest spelling, so `045.0` is 45 and isn't a change from it.
- A reading that isn't a number, such as `wind=nan`, makes that sensor unavailable.
- Sensors that the plan doesn't name are ignored, and a line with only those makes no set. If a line
  names a sensor twice, the last one counts.
- A line of readings is skipped whole, and logged, if it has a word with no `=`, is over 1 MiB, or
  is the last and has no newline. A helper's line has the same limit.
- There's no row before the first readings.
- An answer with the right ticket but the wrong count of numbers, or with `nan`, makes all of that
  helper's outputs unavailable for those inputs. The helper keeps running.
- A helper that exits loses its last answer, even if its inputs haven't changed.
- A late answer is still shown if the inputs are the same when it comes.
- Restarts happen between sets, and not after the readings have ended. A helper that keeps failing
  in the same way is logged once.
- The time that the coordinator spends starting processes counts toward no helper's timeout.
- If standard error isn't being read, 1 MiB of messages wait, and the rest are dropped and counted.
  At the end they get one more second. Helpers share that stream, so one that logs there then blocks.
- At the end of the readings, open questions are waited for. Then the helpers' input is closed, and
  any that remain get SIGTERM after a second and SIGKILL after another. SIGINT, SIGTERM and SIGHUP
  go straight to the SIGTERM.
