// The sensors' latest readings, and the numbered sets that are frozen from them.
import ./plan { Sensor }
import ./values { Cause, Dating, Expiry, Number, Problem, Value }

// The readings as they stood after the `number`th line of them, which came at `arrived_at`. There's
// a value for each of the plan's sensors.
pub data ReadingSet { number: Int, arrived_at: MonotonicTime, values: List<Value> }

// A line has a word that isn't NAME=VALUE.
pub data DamagedLine {}

// `number` is none if the sensor sent something else, such as "nan".
data Reading { number: Number?, arrived_at: MonotonicTime }
data Instrument { sensor: Sensor, latest: Reading? = none }

pub type Readings {
  instruments: List<Instrument>,
  positions: Map<List<u8>, Size>,
  pub readonly line_count: Int = 0,
  last_line_at: MonotonicTime? = none,
}

pub fn Readings.new(sensors: [Sensor]) -> Readings {
  var positions = Map<List<u8>, Size>()
  for at, sensor in sensors { positions[sensor.name.bytes] = at }
  Readings { instruments: sensors.map(sensor => Instrument { sensor }), positions }
}

// Takes in a line such as "heading=181.5 speed=7.2". A line is one moment, so it's taken whole or
// not at all. The feed may carry sensors that the plan doesn't use, and those are passed over.
pub fn Readings.record(edit self, line: [u8], now: MonotonicTime) {
  claim if fails { identical(self, old self) }

  var updates = List<(Size, Number?)>()
  for word in line.words() {
    (name, some(text)) = word.cut('=') else fail DamagedLine {}
    if @positions.get(name) is some(at) { updates.push((at, Number.parse(text))) }
  }

  if updates.is_empty() { return }
  for (at, number) in updates {
    @instruments[at].latest = Reading { number, arrived_at: now }
  }

  @line_count += 1
  @last_line_at = now
}

// Returns none until the first readings have come.
pub fn Readings.freeze(self, now: MonotonicTime) -> ReadingSet? {
  arrived_at = try @last_line_at
  values = @instruments.map(instrument => instrument.value(now))
  ReadingSet { number: @line_count, arrived_at, values }
}

// The next time that a reading will go stale, if no newer one comes.
pub fn Readings.next_expiry(self, now: MonotonicTime) -> MonotonicTime? {
  @instruments.filter_map(instrument => instrument.expiry()).filter(time => time > now).min()
}

fn Instrument.expiry(self) -> MonotonicTime? {
  (try @latest).arrived_at + (try @sensor.stale_after)
}

fn Instrument.value(self, now: MonotonicTime) -> Value {
  reading = @latest else return @unavailable(:no_reading)
  number = reading.number else return @unavailable(:not_a_number)
  expiry = @expiry().map(time => Expiry { time, sensor: @sensor.name })
  Value.known(number, Dating { read_at: reading.arrived_at, expiry }).as_of(now)
}

fn Instrument.unavailable(self, problem: Problem) -> Value {
  :unavailable(Cause { origin: @sensor.name, problem })
}
