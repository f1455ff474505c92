import ./examples { at, describe, draft, with_backups }
import ./plan { Plan }
import ./readings { Readings }

// Sensors s and t have the backup b, and u has none. Their limits are 500, 800 and 300 ms.
type Bridge { plan: Plan, readings: Readings, outbox: Outbox }

fn Bridge.new() -> Bridge {
  var written = with_backups(draft("s t u b", []), [("s", "b"), ("t", "b")])
  written.sensors[0].stale_after = 500ms
  written.sensors[1].stale_after = 800ms
  written.sensors[2].stale_after = 300ms
  plan = Plan.new(written) catch mistake { panic("{mistake}") }
  Bridge {
    readings: Readings.new(plan.sensors, plan.backups, plan.groups),
    outbox: Outbox.new(plan.backups),
    plan,
  }
}

fn Bridge.sense(edit self, line: Str, now: Duration) {
  @readings.record(line, at(now))
  @outbox.note_newest(@readings.freeze(at(now)))
}

// The row for a set that's frozen at this time.
fn Bridge.freeze(self, now: Duration) -> Row {
  set = @readings.freeze(at(now)) else panic("there are readings")
  Row.of(@plan, set, []) else panic("there are no helpers")
}

// The values that the display is given at this time, if any.
fn Bridge.written(edit self, now: Duration) -> Text? {
  :row(row, time) = (try @outbox.next_at(at(now))) else return none
  shown = row.cells.map(cell => describe(cell.value.as_of(time)))
  shown.map(text => text.cut(':').0).join(" ")
}

fn Bridge.written_at_once(edit self, row: Row, now: Duration) -> Text? {
  @outbox.show(row, at(now))
  @written(now)
}

test "both of the rows that one changeover overtakes are left out" {
  var bridge = Bridge.new()
  bridge.sense("s=1 t=2 b=7", 0s)
  expect bridge.written_at_once(bridge.freeze(400ms), 550ms) is none
  expect bridge.written_at_once(bridge.freeze(480ms), 560ms) is none
  expect bridge.written_at_once(bridge.freeze(560ms), 800ms) == "7 t u 7"
}

test "two rows in succession aren't left out for different changeovers" {
  var bridge = Bridge.new()
  bridge.sense("s=1 t=2 b=7", 0s)
  expect bridge.written_at_once(bridge.freeze(400ms), 600ms) is none
  expect bridge.written_at_once(bridge.freeze(600ms), 800ms) == "7 t u 7"
}

test "a row is left out for a backup even if the one before was for another reason" {
  var bridge = Bridge.new()
  bridge.sense("s=1 t=2 u=3 b=7", 0s)
  bridge.outbox.show(bridge.freeze(0s), at(100ms))
  bridge.sense("u=4", 350ms)
  expect bridge.written(400ms) is none
  expect bridge.written_at_once(bridge.freeze(350ms), 550ms) is none
  expect bridge.written_at_once(bridge.freeze(550ms), 600ms) == "7 2 4 7"
}

test "a row that was overtaken by a backup stays out if the sensor comes back before its turn" {
  var bridge = Bridge.new()
  bridge.sense("s=1 b=7", 0s)
  bridge.outbox.show(bridge.freeze(450ms), at(530ms))
  bridge.sense("s=2", 600ms)
  expect bridge.written(780ms) is none
}

test "no row is left out for a backup that has no good reading" {
  var bridge = Bridge.new()
  bridge.sense(each("s=1", "s=1 b=nan"), 0s)
  expect bridge.written_at_once(bridge.freeze(400ms), 600ms) == "s t u b"
}

test "a row that was left out is written after all if it's the last" {
  var bridge = Bridge.new()
  bridge.sense("s=1 t=2 b=7", 0s)
  expect bridge.written_at_once(bridge.freeze(400ms), 600ms) is none
  expect bridge.written(601ms) is none
  bridge.outbox.close()
  expect bridge.written(602ms) == "s 2 u 7" and bridge.outbox.next_at(at(603ms)) == :closed
}
