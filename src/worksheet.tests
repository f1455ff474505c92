import ./examples { at, dated, diamond, numbers }

fn idle_helpers() -> List<Helper> { diamond().steps.map(step => Helper.new(step.calculation)) }

fn Helper.told(edit self, inputs: Str, answer: Str) {
  question = @ask(numbers(inputs), at(0s)) else panic("the helper is free")
  expect @hear("{question.ticket} {answer}", at(0s))
}

// Helpers that have all answered for a=1 and b=2.
fn settled_helpers() -> List<Helper> {
  var helpers = idle_helpers()
  helpers[0].told("1", "10 11")
  helpers[1].told("2", "20")
  helpers[2].told("11 20 1", "30")
  helpers
}

// A set in which a arrived at 1s, and b at 2s.
fn set_of(a: Str, b: Str) -> ReadingSet {
  values: List<Value> = [
    :known(numbers(a)[0], dated(1s), none),
    :known(numbers(b)[0], dated(2s), none),
  ]
  ReadingSet { number: 2, date: at(2s), values }
}

fn shown(set: ReadingSet, helpers: [Helper]) -> List<Text> {
  work_out(diamond(), set, helpers).map(outcome => match outcome {
    :numbers(outputs, _) => outputs.map(number => number.text).join(" ")
    :unavailable(cause) => "{cause}"
    :pending => "pending"
  })
}

test "an answer is used only for the inputs that it was worked out from" {
  expect shown(set_of("1", "2"), idle_helpers()) == ["pending", "pending", "pending"]
  expect shown(set_of("1", "2"), settled_helpers()) == ["10 11", "20", "30"]
  expect shown(set_of("1", "3"), settled_helpers()) == ["10 11", "pending", "pending"]
}

test "a change goes no further than an answer that it leaves the same" {
  var helpers = settled_helpers()
  helpers[1].told("3", "20")
  expect shown(set_of("1", "3"), helpers) == ["10 11", "20", "30"]
}

test "a failure reaches just the values that depend on it" {
  var helpers = settled_helpers()
  helpers[1].told("3", "error no wind")
  expect shown(set_of("1", "3"), helpers) == ["10 11", "right: no wind", "right: no wind"]

  helpers = settled_helpers()
  helpers[0].go_down(:hung, at(0s))
  expect shown(set_of("1", "2"), helpers) == ["left: hung", "20", "left: hung"]
}

test "a result is as old as the oldest reading behind it" {
  expect work_out(diamond(), set_of("1", "2"), settled_helpers()) == [
    :numbers(numbers("10 11"), dated(1s)),
    :numbers(numbers("20"), dated(2s)),
    :numbers(numbers("30"), dated(1s)),
  ]
}
