# Notes

## Open questions about the spec
- **Is a helper that failed asked again, if its inputs haven't changed?** The spec says that a
  helper whose inputs haven't changed isn't asked again. Read strictly, one crash would blank a value
  until its inputs moved. So the rule is kept for each running copy of a helper, and a copy that has
  just been restarted is asked afresh. A helper that answers `error` isn't restarted or asked again.
- **"The age of each": each row, or each value?** Both are given.
- **How old may a sensor's reading be?** The spec gives no limit, so there's none unless the plan
  sets `stale_after_ms` for that sensor. On a real boat, set it for every instrument.

## Rules that must always hold
1. Every number in a row comes from that row's own readings. A new heading never meets an old wind.
2. A helper isn't asked the question that it was just asked.
3. When a helper fails, the values that depend on it say so, and no other value is lost.
4. The display never works through a backlog, and never goes back to an earlier set of readings.
5. No number looks fresher than it is.
6. No helper is left running after the coordinator has gone.
