import ./examples { at, calculation, numbers }

// A helper with the default limits, which was asked about 5 at time 0.
fn asked_helper() -> Helper {
  var helper = Helper.new(calculation("double", "a", "x"))
  expect helper.ask(numbers("5"), at(0s))?.ticket == 1
  helper
}

test "a helper has one question at a time, and is asked again only when its inputs change" {
  var helper = asked_helper()
  expect helper.ask(numbers("6"), at(0s)) is none
  expect helper.hear(each("1 10", "1 error no wind", "1 nan"), at(0s))
  expect helper.ask(numbers("5.0"), at(1h)) is none
  expect helper.ask(numbers("6"), at(1h))?.ticket == 2
}

test "an answer that's printed twice isn't taken for the next one" {
  var helper = asked_helper()
  expect helper.hear("1 10", at(0s)) and not helper.hear("1 10", at(0s))
  _ = helper.ask(numbers("6"), at(0s))
  expect not helper.hear("1 10", at(0s))
}

test "a silent helper is late after its timeout, and hung some time after that" {
  var helper = asked_helper()
  helper.note_if_late(at(999ms))
  expect helper.trouble is none and helper.next_deadline() == at(1s)
  helper.note_if_late(at(1s))
  expect helper.trouble == :late and helper.next_deadline() == at(11s)
  expect not helper.is_hung(at(10999ms)) and helper.is_hung(at(11s))
}

test "a late answer is kept, but only a prompt one ends the trouble" {
  var helper = asked_helper()
  expect helper.hear("1 10", at(2s))
  expect helper.state == :answered(numbers("5"), :numbers(numbers("10")))
  expect helper.trouble == :late
  _ = helper.ask(numbers("6"), at(2s))
  expect helper.hear("2 12", at(2100ms)) and helper.trouble is none
}

test "a helper that went down is restarted after a delay, and asked afresh" {
  var helper = asked_helper()
  expect helper.hear("1 10", at(0s))
  helper.go_down(:ended("crashed"), at(5s))
  expect helper.ask(numbers("6"), at(5s)) is none and helper.next_deadline() == at(6s)
  expect not helper.restart_if_due(at(5999ms)) and helper.restart_if_due(at(6s))
  expect helper.ask(numbers("5"), at(6s))?.ticket == 2 and helper.trouble == :ended("crashed")
}
