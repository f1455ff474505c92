import ./examples { at, dated, diamond, numbers }
import ./values { Cause, Dating, Expiry }

fn row_with(last: Outcome) -> Row? {
  values: List<Value> = [
    :known(numbers("1")[0], dated(1s), none),
    :known(numbers("2.5")[0], dated(2s), none),
  ]
  Row.of(diamond(), ReadingSet { number: 7, date: at(2s), values }, [
    :numbers(numbers("10 11"), dated(1s)),
    :numbers(numbers("-20"), dated(2s)),
    last,
  ])
}

test "there's no row while a value is pending" { expect row_with(:pending) is none }

test "a row has each value with its age, rounded up, or the reason that it's missing" {
  cause = Cause { origin: "join", problem: :refused(`no "polar"`) }
  row = row_with(:unavailable(cause)) else panic("nothing is pending")
  expect row.line(at(2s + 30100us), Moment.epoch() + 1500ms)
    == `{"set":7,"age_ms":31,"time":"1970-01-01T00:00:01.500Z","values":{`
      + `"a":{"value":1,"age_ms":1031},"b":{"value":2.5,"age_ms":31},`
      + `"w":{"value":10,"age_ms":1031},"x":{"value":11,"age_ms":1031},`
      + `"y":{"value":-20,"age_ms":31},"z":{"unavailable":"join: no \"polar\""}}}`
      + "\n"
}

test "a value is blanked from the moment that a reading behind it is as old as its limit" {
  dating = Dating { date: at(1s), expiry: Expiry { time: at(3s), origin: "a" } }
  row = row_with(:numbers(numbers("30"), dating)) else panic("nothing is pending")
  expect row.line(at(3s - 1us), Moment.epoch()).contains(`"z":{"value":30,"age_ms":2000}`)
  expect row.line(at(each(3s, 1000h)), Moment.epoch())
    .contains(`"z":{"unavailable":"a: the reading is too old"}`)
}

test "a backup's reading says where it's from, until it's as old as the backup's limit" {
  dating = Dating { date: at(1s), expiry: Expiry { time: at(3s), origin: "gps" } }
  cell = Cell { name: "speed", value: :known(numbers("6.5")[0], dating, "gps") }
  row = Row { set: 1, date: at(1s), cells: [cell] }
  expect row.line(at(1040ms), Moment.epoch())
    .contains(`"speed":{"value":6.5,"age_ms":40,"from":"gps"}`)
  expect row.line(at(3s), Moment.epoch())
    .contains(`"speed":{"unavailable":"gps: the reading is too old"}`)
}
