import ./examples { at, describe, draft, group, h_and_w }
import ./group_model { Diary, Report, expected_at, group_of }
import ./plan { Draft, Plan, TimeLimit }
import ./readings { Readings }

fn readings_for(members: Str) -> Readings {
  var written = draft("h w", [])
  written.groups.push(group("g", members))
  readings_of(written)
}

fn readings_of(written: Draft) -> Readings {
  plan = Plan.new(written) catch mistake { panic("{mistake}") }
  Readings.new(plan.sensors, plan.backups, plan.groups)
}

// Takes in a line at that millisecond, and gives the group's values with their age, or their
// reason.
fn Readings.after(edit self, ms: Int, line: Str) -> Text {
  now = at(1ms * ms)
  @record(line, now) catch _ { panic("the line is whole") }
  set = @freeze(now) else panic("there are readings")
  match (set.values[2], set.values[3]) {
    (:known(h, dating, _), :known(w, other, _)) if dating == other =>
      "{h.text} {w.text}, {(now - dating.date).ms()} ms old"
    else => {
      expect set.values[2] == set.values[3]
      describe(set.values[2])
    }
  }
}

test "a group is brought to the time of its slowest sensor's latest reading" {
  var readings = readings_for(h_and_w)
  expect readings.after(0, "h=10") == "w: no reading yet"
  expect readings.after(100, "w=5") == "g: no reading yet from before its instant"
  expect readings.after(400, "h=50") == "20 5, 400 ms old"
  expect readings.after(500, "w=9") == "50 8, 400 ms old"
  expect readings.after(600, "h=70") == "60 9, 200 ms old"
  expect readings.after(700, "h=80") == "60 9, 300 ms old"
}

test "each member goes by its own kind of angle, even for a single reading" {
  var readings = readings_for(`{"name": "h", "angle": "signed"}, {"name": "w"}`)
  expect readings.after(0, "h=530 w=350") == "170 350, 0 ms old"
  _ = readings.after(100, "w=350")
  expect readings.after(400, "h=-150") == "180 350, 400 ms old"
  expect readings.after(500, "w=30") == "-150 110, 400 ms old"
}

test "a delayed reading meets the others as they were when it was measured" {
  var readings = readings_for(h_and_w.replace(`"w"`, `"w", "delay_ms": 300`))
  _ = readings.after(0, "h=0")
  _ = readings.after(200, "h=20")
  expect readings.after(400, "h=60 w=7") == "10 7, 400 ms old"
  expect readings.after(600, "w=8") == "40 8, 400 ms old"
}

test "no line is drawn to a reading that isn't a number, or across one" {
  var readings = readings_for(h_and_w)
  expect readings.after(0, "h=10 w=1") == "10 1, 0 ms old"
  expect readings.after(100, "h=nan") == "h: the reading isn't a number"
  expect readings.after(150, "w=1") == "h: the reading isn't a number"
  expect readings.after(200, "h=30") == "g: the reading isn't a number"
  expect readings.after(300, "w=1") == "30 1, 150 ms old"
}

test "the reason is the first unavailable sensor's, in the group's own order" {
  var readings = readings_for(`{"name": "w"}, {"name": "h"}`)
  expect readings.after(0, "h=nan") == "w: no reading yet"
}

test "of the readings with the same time, the last counts" {
  var readings = readings_for(h_and_w)
  _ = readings.after(0, "h=nan w=1")
  _ = readings.after(0, "h=10")
  _ = readings.after(100, "w=1")
  expect readings.after(400, "h=90") == "30 1, 400 ms old"
  expect readings.after(400, "h=50") == "20 1, 400 ms old"
}

// h reports its tick for 1000 s. The others report once, early on, unless s never does.
fn after_long_silence(does_s_report: Bool) -> Readings {
  var written = draft("h w s", [])
  written.groups.push(group("g", `{"name": "h"}, {"name": "w", "delay_ms": 300}, {"name": "s"}`))
  var readings = readings_of(written)
  for tick in 0..10_000 {
    readings.record("h={tick}", at(100ms * tick))
    if tick == 10 and does_s_report { readings.record("s=1", at(1050ms)) }
    if tick == 20 { readings.record("w=1", at(2050ms)) }
  }

  readings
}

test "little is kept while instruments are silent" {
  readings = after_long_silence(each(true, false))

  // There are two for each silent instrument, and the rest cover the delay.
  expect readings.histories[0].tracks.all(track => track.samples.size <= 8)
}

test "silent instruments that come back one at a time meet the right readings" {
  var readings = after_long_silence(true)
  for (line, h) in [("s=1", "17.5"), ("w=1", "9997")] {
    readings.record(line, at(1000s))
    expect readings.freeze(at(1000s)).map(set => describe(set.values[3])) == h
  }
}

// Times are in ticks of 100 ms.
data Line { gap: Ticks, numbers: [u8?; 3] }
data Setting { delay: Ticks, limit: Limit? }
type Ticks = Int where 0 <= it <= 4
type Limit = Int where 1 <= it <= 30

fn expect_as_modeled(readings: Readings, diaries: [Diary], now: Duration) {
  set = readings.freeze(at(now)) else return
  expected = expected_at(diaries, now)
  for member in 0..3 {
    value = set.values[3 + member]
    match expected {
      :blamed(origin) => expect value is :unavailable(cause) and cause.origin == origin
      :numbers(numbers, oldest, expiry) => {
        expect value is :known(number, dating, _)
          and number.float().is_near(numbers[member], 1e-9)
          and dating.date == at(oldest)
          and dating.expiry?.time == expiry.map(time => at(time))
        expect readings.next_expiry(at(now)) == expiry.map(time => at(time))
      }
    }
  }
}

test "a group agrees with a model that forgets nothing" (
  settings: [Setting; 3],
  lines: [Line; 40],
) {
  var written = draft("a b c", []), diaries = List<Diary>()
  for position, edit sensor in written.sensors {
    limit = settings[position].limit.map(ticks => 100ms * ticks)
    sensor.stale_after = limit.map(length => TimeLimit(length))
    diaries.push(Diary { sensor: sensor.name, delay: 100ms * settings[position].delay, limit })
  }

  written.groups.push(group_of(diaries))
  var readings = readings_of(written), now = 0s
  for line in lines {
    now += 100ms * line.gap
    expect_as_modeled(readings, diaries, now)

    var text = ""
    for position, edit diary in diaries {
      n = line.numbers[position] else continue
      is_garbled = n % 16 == 13
      text.add(" {diary.sensor}={if is_garbled { "nan" } else { "{n}" }}")
      diary.reports.push(Report { date: now, number: if is_garbled { none } else { n } })
    }

    readings.record(text, at(now))
    expect_as_modeled(readings, diaries, now)
  }
}
