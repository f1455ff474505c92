import ./examples { at, describe }

fn instruments() -> Readings {
  Readings.new(
    [Sensor { name: "heading" }, Sensor { name: "wind", stale_after: 2s }],
    [none, none],
    [],
  )
}

fn Readings.shown(self, now: Duration) -> Text {
  set = @freeze(at(now)) else return "no set"
  "{set.number}: {set.values.map(value => describe(value)).join(", ")}"
}

test "each line of readings makes a new set, and a sensor keeps its last reading" {
  var readings = instruments()
  expect readings.shown(0s) == "no set"
  readings.record("heading=090.0", at(0s))
  expect readings.shown(0s) == "1: 90, wind: no reading yet"
  readings.record(" wind=11\twind=12 depth=3 ", at(1s))
  expect readings.shown(1s) == "2: 90, 12"
}

test "a line with none of the plan's sensors makes no set" {
  var readings = instruments()
  readings.record(each("", "  ", "depth=3"), at(0s))
  expect readings.shown(0s) == "no set"
}

test "a damaged line changes nothing" {
  var readings = instruments()
  readings.record("heading=90 wind=12", at(0s))
  expect readings.record("heading=180 wi", at(1s)) fails DamagedLine {}
  expect readings.shown(1s) == "1: 90, 12"
}

test "a reading that isn't a number doesn't leave the old one beside a new heading" {
  var readings = instruments()
  readings.record("heading=90 wind=12", at(0s))
  readings.record("heading=180 wind={each("nan", "", "1=2")}", at(1s))
  expect readings.shown(1s) == "2: 180, wind: the reading isn't a number"
}

test "a reading goes stale at its sensor's limit, if it has one" {
  var readings = instruments()
  readings.record("heading=90 wind=12", at(1s))
  expect readings.next_expiry(at(1s)) == at(3s) and readings.next_expiry(at(3s)) is none
  expect readings.shown(2999ms) == "1: 90, 12"
  expect readings.shown(each(3s, 1000h)) == "1: 90, wind: the reading is too old"
  readings.record("wind=12", at(4s))
  expect readings.shown(4s) == "2: 90, 12"
}
