// Runs demo/grouped.json at exact times, with the sums of demo/tack.py and demo/helpers.py.
import json
import ./coordinator { Coordinator }
import ./examples { at }
import ./plan { Draft, Plan }

const grouped_plan: [u8] = embed "../demo/grouped.json"

// The boat's line of readings, and the wind's.
fn lines_at(tick: Int) -> (Text, Text) {
  wind_angle = F64(45 - 3 * (tick - 10).clamp(0, 30))
  speed = 5.0 + 2.0 * wind_angle.abs() / 45.0
  heel = -20.0 * wind_angle / 45.0
  drift = (10.0 * heel / (speed * speed)).to_radians()
  ahead = 12.0 * wind_angle.to_radians().cos() + speed * drift.cos()
  abeam = 12.0 * wind_angle.to_radians().sin() + speed * drift.sin()
  (
    "heading={225.0 - wind_angle} boat_speed={speed} heel={heel}",
    "apparent_angle={abeam.atan2(ahead).to_degrees()} apparent_speed={ahead.hypot(abeam)}",
  )
}

fn calculate(helper: Str, inputs: [F64]) -> List<F64> {
  match (helper, inputs) {
    ("leeway", [heel, speed]) => [10.0 * heel / (speed * speed)]
    ("true_wind", [apparent_angle, apparent_speed, speed, leeway, heading]) => {
      ahead = apparent_speed * apparent_angle.to_radians().cos() - speed * leeway.to_radians().cos()
      abeam = apparent_speed * apparent_angle.to_radians().sin() - speed * leeway.to_radians().sin()
      angle = abeam.atan2(ahead).to_degrees()
      [angle, ahead.hypot(abeam), (heading + angle).floor_mod(360.0)]
    }
    else => [7.0]  // The target speed has no bearing on the wind.
  }
}

// Takes in a line, has the helpers answer at once, and returns the wind direction in its row.
fn direction_after(edit boat: Coordinator, line: Str, now: MonotonicTime) -> F64? {
  boat.record(line, now)
  for _ in 0..=boat.plan.steps.size {
    if boat.advance(now) is some(row) {
      written = json.parse(row.line(now, Moment.epoch()))
      return written.at("values").at("wind_direction").at("value").opt_float()
    }

    for action in boat.take_actions() {
      :ask(helper, question) = action else continue
      inputs = question.inputs.map(input => input.float())
      outputs = calculate(boat.plan.steps[helper].calculation.name, inputs)
      boat.hear(helper, "{question.ticket} {outputs.map(x => x.to_fixed(1)).join(" ")}", now)
    }
  }

  panic("every line gets a row")
}

test "the wind's direction holds steady through a tack, though the wind comes only once a second" {
  var boat = Coordinator.new(Plan.new(json.decode_strict<Draft>(grouped_plan)))
  var directions = List<F64?>()
  for tick in 0..50 {
    (line, wind) = lines_at(tick)
    directions.push(direction_after(edit boat, line, at(100ms * tick)))
    if tick % 10 == 0 {
      directions.push(direction_after(edit boat, wind, at(100ms * tick + 10ms)))
    }
  }

  for direction in directions[2..] {
    expect direction is some(degrees) and degrees.is_near(225.0, 1.0)
  }
}
