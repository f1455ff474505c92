import ./examples { at, describe, draft, group, h_and_w }
import ./plan { Plan }
import ./readings { Readings }

fn readings_for(members: Str) -> Readings {
  var written = draft("h w", [])
  written.groups.push(group("g", members))
  plan = Plan.new(written) catch mistake { panic("{mistake}") }
  Readings.new(plan.sensors, plan.groups)
}

// Takes in a line at that millisecond, and gives the group's values with their age, or their
// reason.
fn Readings.after(edit self, ms: Int, line: Str) -> Text {
  now = at(1ms * ms)
  @record(line, now) catch _ { panic("the line is whole") }
  set = @freeze(now) else panic("there are readings")
  match (set.values[2], set.values[3]) {
    (:known(h, dating), :known(w, other)) if dating == other =>
      "{h.text} {w.text}, {(now - dating.read_at).ms()} ms old"
    else => {
      expect set.values[2] == set.values[3]
      describe(set.values[2])
    }
  }
}

test "a group is brought to the time of its slowest sensor's latest reading" {
  var readings = readings_for(h_and_w)
  expect readings.after(0, "h=10") == "w: no reading yet"
  expect readings.after(100, "w=5") == "g: no reading yet from before its instant"
  expect readings.after(400, "h=50") == "20 5, 400 ms old"
  expect readings.after(500, "w=9") == "50 8, 400 ms old"
  expect readings.after(600, "h=70") == "60 9, 200 ms old"
  expect readings.after(700, "h=80") == "60 9, 300 ms old"
}

test "each member goes by its own kind of angle, even for a single reading" {
  var readings = readings_for(`{"name": "h", "angle": "signed"}, {"name": "w"}`)
  expect readings.after(0, "h=530 w=350") == "170 350, 0 ms old"
  _ = readings.after(100, "w=350")
  expect readings.after(400, "h=-150") == "180 350, 400 ms old"
  expect readings.after(500, "w=30") == "-150 110, 400 ms old"
}

test "a delayed reading meets the others as they were when it was measured" {
  var readings = readings_for(h_and_w.replace(`"w"`, `"w", "delay_ms": 300`))
  _ = readings.after(0, "h=0")
  _ = readings.after(200, "h=20")
  expect readings.after(400, "h=60 w=7") == "10 7, 400 ms old"
  expect readings.after(600, "w=8") == "40 8, 400 ms old"
}

test "no line is drawn to a reading that isn't a number, or across one" {
  var readings = readings_for(h_and_w)
  expect readings.after(0, "h=10 w=1") == "10 1, 0 ms old"
  expect readings.after(100, "h=nan") == "h: the reading isn't a number"
  expect readings.after(150, "w=1") == "h: the reading isn't a number"
  expect readings.after(200, "h=30") == "g: the reading isn't a number"
  expect readings.after(300, "w=1") == "30 1, 150 ms old"
}

test "the reason is the first unavailable sensor's, in the group's own order" {
  var readings = readings_for(`{"name": "w"}, {"name": "h"}`)
  expect readings.after(0, "h=nan") == "w: no reading yet"
}

test "of the readings with the same time, the last counts" {
  var readings = readings_for(h_and_w)
  _ = readings.after(0, "h=nan w=1")
  _ = readings.after(0, "h=10")
  _ = readings.after(100, "w=1")
  expect readings.after(400, "h=90") == "30 1, 400 ms old"
  expect readings.after(400, "h=50") == "20 1, 400 ms old"
}
