import ./examples { at, calculation, describe, diamond, draft }

const left = 0
const right = 1
const join = 2

// Advances, and lists what the coordinator wants done, followed by any row.
fn Coordinator.step(edit self, now: Duration) -> Text {
  row = @advance(at(now))
  var lines = @take_actions().map(action => match action {
    :start(helper) => "start {@name(helper)}"
    :stop(helper) => "stop {@name(helper)}"
    :report(cause) => "log {cause}"
    :ask(helper, question) =>
      "ask {@name(helper)} {question.inputs.map(input => input.text).join(" ")}"
  })

  if row is some(shown) {
    lines.push("row {shown.set}: {shown.cells.map(cell => describe(cell.value)).join(", ")}")
  }

  lines.join("; ")
}

fn Coordinator.name(self, helper: Size) -> Str { @plan.steps[helper].calculation.name }

fn Coordinator.sense(edit self, line: Str, now: Duration = 0s) -> Text {
  @record(line, at(now))
  @step(now)
}

fn Coordinator.answer(edit self, helper: Size, outputs: Str, now: Duration = 0s) -> Text {
  :asked(question) = @helpers[helper].state else panic("{@name(helper)} wasn't asked")
  @hear(helper, "{question.ticket} {outputs}", at(now))
  @step(now)
}

// A coordinator that has given its first row.
fn under_way() -> Coordinator {
  var boat = Coordinator.new(diamond())
  expect boat.step(0s) == "start left; start right; start join"
  expect boat.sense("a=1 b=2") == "ask left 1; ask right 2"
  expect boat.answer(right, "20") == ""
  expect boat.answer(left, "10 11") == "ask join 11 20 1"
  expect boat.answer(join, "30") == "row 1: 1, 2, 10, 11, 20, 30"
  boat
}

test "only the helpers whose inputs changed are asked" {
  var boat = under_way()
  expect boat.step(1h) == ""
  expect boat.sense("a=1.0") == "row 2: 1, 2, 10, 11, 20, 30"
  expect boat.sense("b=3") == "ask right 3"
  expect boat.answer(right, "20") == "row 3: 1, 3, 10, 11, 20, 30"
}

test "readings that come during a set don't touch it, and only the newest are worked on next" {
  var boat = under_way()
  expect boat.sense("b=3") == "ask right 3"
  expect boat.sense("a=4") == "" and boat.sense("a=5") == ""
  expect boat.answer(right, "21") == "ask join 11 21 1"
  expect boat.answer(join, "31") == "ask left 5; row 2: 1, 3, 10, 11, 21, 31"
  expect boat.answer(left, "50 51") == "ask join 51 21 5"
  expect boat.answer(join, "32") == "row 4: 5, 3, 50, 51, 21, 32"
}

test "a silent helper holds up one row, and its late answer isn't used for newer readings" {
  var boat = under_way()
  expect boat.sense("b=3") == "ask right 3" and boat.next_deadline(at(0s)) == at(1s)
  late = "right: didn't answer in time"
  expect boat.step(1s) == "row 2: 1, 3, 10, 11, {late}, {late}"
  expect boat.sense("b=4", 2s) == "row 3: 1, 4, 10, 11, {late}, {late}"
  expect boat.answer(right, "21", 3s) == "ask right 4"
  expect boat.answer(right, "22", 3s) == "ask join 11 22 1"
  expect boat.answer(join, "32", 3s) == "row 3: 1, 4, 10, 11, 22, 32"
}

test "a hung helper is stopped and started again" {
  var boat = under_way()
  _ = boat.sense("b=3")
  expect boat.step(11s)
    == "log right: hung; stop right; row 2: 1, 3, 10, 11, right: hung, right: hung"
  expect boat.next_deadline(at(11s)) == at(12s)
  expect boat.step(12s) == "start right; ask right 3"
  expect boat.answer(right, "20", 12s) == "row 2: 1, 3, 10, 11, 20, 30"
}

test "a helper that keeps crashing is logged once, and isn't restarted after the last readings" {
  var boat = under_way()
  boat.give_up_on(join, :ended("crashed"), at(0s))
  expect boat.step(0s) == "log join: crashed; stop join; row 1: 1, 2, 10, 11, 20, join: crashed"
  expect boat.step(1s) == "start join; ask join 11 20 1"
  boat.end_readings()
  expect not boat.is_finished()
  boat.give_up_on(join, :ended("crashed"), at(1s))
  expect boat.step(1h) == "stop join" and boat.is_finished()
}

test "a stray line stops the helper, and its last answer is no longer trusted" {
  var boat = under_way()
  boat.hear(join, "1 99", at(0s))
  cause = "join: printed a line that wasn't asked for"
  expect boat.step(0s) == "log {cause}; stop join; row 1: 1, 2, 10, 11, 20, {cause}"
}

test "a helper that stays down costs one stale row, and doesn't stop a slow helper's rows" {
  var written = draft("a b", [calculation("left", "b", "x"), calculation("right", "b", "y")])
  written.sensors[0].stale_after = 200ms
  var boat = Coordinator.new(Plan.new(written))
  boat.give_up_on(left, :ended("crashed"), at(0s))
  _ = boat.sense("a=1 b=1")
  for set in 1..10 {
    _ = boat.sense("a=1 b={set + 1}", 800ms * set)
    expect boat.answer(right, "20", 800ms * set).contains("row {set}:") == (set > 1)
  }
}

test "a helper that recovers late in a set is left out of the next row, and then asked again" {
  var written = draft("a b", [calculation("left", "a", "x"), calculation("right", "b", "y")])
  written.sensors[1].stale_after = 500ms
  var boat = Coordinator.new(Plan.new(written))
  _ = boat.sense("a=1 b=1")
  _ = boat.answer(right, "10")
  _ = boat.sense("a=2 b=1", 1s)
  expect boat.answer(left, "10", 1s) == "ask left 2"
  expect boat.sense("a=3 b=3", 1010ms) == "ask right 3"

  // Both take 300 ms, which is within the limit only if they work at the same time.
  expect boat.answer(left, "20", 1300ms) == "ask left 3"
  expect boat.answer(right, "30", 1310ms) == "" and boat.sense("a=4 b=4", 1590ms) == ""
  expect boat.answer(left, "30", 1600ms) == "ask right 4"
  expect boat.answer(right, "40", 1900ms)
    == "ask left 4; row 4: 4, 4, left: didn't answer in time, 40"
  expect boat.answer(left, "40", 2s) == "row 4: 4, 4, 40, 40"
}
