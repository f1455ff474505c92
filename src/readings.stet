// The sensors' latest readings, and the numbered sets that are frozen from them.
import ./backups { Backup, are_backups_of, fall_back }
import ./groups { Group }
import ./history { History }
import ./plan { Sensor, have_distinct_names }
import ./values { Cause, Dating, Expiry, Number, Problem, Value }

// The readings as they stood after the `number`th line of them, which has this date. There's a
// value for each of the plan's sensors, and then for each member of each group.
pub data ReadingSet { number: Int, date: MonotonicTime, values: List<Value> }

// Whether it has a fresh number in place of an earlier one that went stale after `since`.
pub fn ReadingSet.renews(self, earlier: [Value], since: MonotonicTime, now: MonotonicTime) -> Bool {
  any at, value in earlier {
    value.as_of(since) is :known(_, _, _)
      and value.as_of(now) is :unavailable(_)
      and @values.get(at)?.as_of(now) is some(:known(_, _, _))
  }
}

// A line has a word that isn't NAME=VALUE.
pub data DamagedLine {}

// `number` is none if the sensor sent something else, such as "nan".
pub data Reading { number: Number?, date: MonotonicTime }
pub data Instrument { sensor: Sensor, latest: Reading? = none }

pub type Readings {
  instruments: List<Instrument>,
  positions: Map<List<u8>, Size>,
  backups: List<Backup?>,
  histories: List<History>,
  pub readonly line_count: Int = 0,
  last_date: MonotonicTime? = none,
}
  claim if @last_date is none { @line_count == 0 } else { @line_count > 0 }
  // Each name leads to its own sensor's instrument.
  claim every name, at in @positions {
    at < @instruments.size and @instruments[at].sensor.name.bytes == name
  }
  claim every at, instrument in @instruments { @positions.get(instrument.sensor.name.bytes) == at }
  claim are_backups_of(@backups, @instruments.map(instrument => instrument.sensor))
  claim every history in @histories {
    every member in history.group.members { member.sensor < @instruments.size }
  }

pub fn Readings.new(sensors: [Sensor], backups: [Backup?], groups: [Group]) -> Readings {
  proved require have_distinct_names(sensors), every group in groups { group.is_among(sensors) }
  proved require are_backups_of(backups, sensors)
  claim result.are_for(sensors, groups) and result.line_count == 0 and result.last_date is none
  claim every instrument in result.instruments { instrument.latest is none }

  var positions = Map<List<u8>, Size>()
  for at, sensor in sensors { positions[sensor.name.bytes] = at }
  instruments = sensors.map(sensor => Instrument { sensor })
  Readings { instruments, positions, backups, histories: groups.map(group => History.new(group)) }
}

// Takes in a line such as "heading=181.5 speed=7.2". A line is one moment, so it's taken whole or
// not at all. The feed may carry sensors that the plan doesn't use, and those are ignored.
pub fn Readings.record(edit self, line: [u8], date: MonotonicTime) {
  claim fails == any word in line.word_list() { not word.has('=') }
  claim if fails { identical(self, old self) } else { @have_taken_in(line, date, old self) }
  claim every at, history in old @histories { @histories[at].has_kept(old @instruments, history) }

  var updates = List<(Size, Number?)>()
  spec words = line.word_list()
  spec var seen = 0
  for word in line.words() {
    invariant 0 <= seen <= words.size and _rest.remaining() == words[seen..]
    invariant every at, instrument in @instruments {
      last_update(updates, at) == last_said(words[..seen], instrument.sensor.name)
    }

    spec seen += 1
    (name, some(text)) = word.cut('=') else fail DamagedLine {}
    if @positions.get(name) is some(at) { updates.push((at, Number.parse(text))) }
  }

  if updates.is_empty() { return }
  if @last_date != date {
    for edit history in @histories { history.keep(@instruments, date) }
  }

  spec before = @instruments
  for done, (at, number) in updates {
    invariant every position, instrument in @instruments {
      instrument.is_updated(last_update(updates[..done], position), date, before[position])
    }

    @instruments[at].latest = Reading { number, date }
  }

  @line_count += 1
  @last_date = date
}

// Returns none until the first readings have come.
pub fn Readings.freeze(self, now: MonotonicTime) -> ReadingSet? {
  claim (result is none) == (@last_date is none)
  claim if result is some(set) { @are_frozen_in(set, now) }

  // Each group's values follow the sensors' and those of the groups before it.
  claim if result is some(set) {
    set.values[@instruments.size..]
      == @histories.flat_map(history => history.values(@instruments, now))
  }

  date = try @last_date
  var values = @sensor_values(now)
  values.append(@histories.flat_map(history => history.values(@instruments, now)))
  ReadingSet { number: @line_count, date, values }
}

fn Readings.sensor_values(self, now: MonotonicTime) -> List<Value> {
  claim result.size == @instruments.size
  claim every at, instrument in @instruments { @shows(result[at], instrument, now) }

  // What's marked as a backup's hides no good reading, and is no fresher than that backup's own.
  claim every at, instrument in @instruments {
    if result[at] is :known(number, dating, some(name)) {
      not instrument.is_available(now)
        and @backup_of(instrument) is some(backup)
        and backup.sensor.name == name
        and backup.vouches_for(number, dating)
    }
  }

  var values = @instruments.map(instrument => instrument.value(now))
  fall_back(edit values, @backups, now)
  values
}

// The next time that a sensor's or a group's value will go stale, if no newer reading comes.
pub fn Readings.next_expiry(self, now: MonotonicTime) -> MonotonicTime? {
  claim if result is some(time) { time > now }
  claim every instrument in @instruments {
    if instrument.latest is some(reading)
        and instrument.sensor.stale_after is some(limit)
        and reading.date + limit > now {
      result is some(time) and time <= reading.date + limit
    }
  }

  claim every history in @histories {
    if history.expiry(@instruments, now) is some(expiry) and expiry > now {
      result is some(time) and time <= expiry
    }
  }

  var expiries = @instruments.filter_map(instrument => instrument.expiry())
  for history in @histories {
    if history.expiry(@instruments, now) is some(time) { expiries.push(time) }
  }

  expiries.filter(time => time > now).min()
}

fn Instrument.expiry(self) -> MonotonicTime? { (try @latest).date + (try @sensor.stale_after) }

// The sensor's own reading, whether or not it has a backup.
pub fn Instrument.value(self, now: MonotonicTime) -> Value {
  reading = @latest else return @unavailable(:no_reading)
  number = reading.number else return @unavailable(:not_a_number)
  expiry = @expiry().map(time => Expiry { time, origin: @sensor.name })
  Value.known(number, Dating { date: reading.date, expiry }, none).as_of(now)
}

fn Instrument.unavailable(self, problem: Problem) -> Value {
  :unavailable(Cause { origin: @sensor.name, problem })
}

pub spec fn Readings.are_for(self, sensors: [Sensor], groups: [Group]) -> Bool {
  @instruments.size == sensors.size
    and (every at, instrument in @instruments { instrument.sensor == sensors[at] })
    and @histories.size == groups.size
    and every at, history in @histories { history.group == groups[at] }
}

// Each sensor that the line names has that reading and date, and the others keep theirs, with
// their dates. If it names any, it makes the next set.
pub spec fn Readings.have_taken_in(
  self,
  line: [u8],
  date: MonotonicTime,
  before: Readings,
) -> Bool {
  words = line.word_list()
  is_news = any instrument in before.instruments {
    last_said(words, instrument.sensor.name) is not none
  }

  @instruments.size == before.instruments.size
    and (every at, earlier in before.instruments {
      @instruments[at].is_updated(last_said(words, earlier.sensor.name), date, earlier)
    })
    and @line_count == before.line_count + Int(is_news)
    and @last_date == if is_news { date } else { before.last_date }
}

spec data Said { number: Number? }

spec fn Instrument.is_updated(self, said: Said?, date: MonotonicTime, before: Instrument) -> Bool {
  @sensor == before.sensor
    and if said is some(news) {
      @latest is some(reading) and reading.number == news.number and reading.date == date
    } else {
      @latest == before.latest
    }
}

// What the last of these words that names the sensor says of it.
spec fn last_said(words: [List<u8>], name: Str) -> Said? {
  word = try words.last()
  if word.cut('=') is (key, some(text)) and key == name.bytes {
    return Said { number: Number.parse(text) }
  }

  last_said(words[..words.size - 1], name)
}

spec fn last_update(updates: [(Size, Number?)], position: Int) -> Said? {
  (at, number) = try updates.last()
  if at == position { Said { number } } else { last_update(updates[..updates.size - 1], position) }
}

// The set has the last line's number and date, and each sensor's value.
pub spec fn Readings.are_frozen_in(self, set: ReadingSet, now: MonotonicTime) -> Bool {
  set.number == @line_count
    and @last_date == set.date
    and set.values.size == @instruments.size + @histories.sum(history => history.group.members.size)
    and every at, instrument in @instruments { @shows(set.values[at], instrument, now) }
}

// It's the sensor's latest reading. But just where that's unavailable and its backup's isn't, it's
// the backup's, under the backup's name.
spec fn Readings.shows(self, value: Value, instrument: Instrument, now: MonotonicTime) -> Bool {
  if not instrument.is_available(now)
      and @backup_of(instrument) is some(backup)
      and backup.is_available(now) {
    backup.is_shown_by(value, instrument.sensor.backup, now)
  } else {
    instrument.is_shown_by(value, none, now)
  }
}

// This goes by the name in the plan, and not by the position that was found for it.
spec fn Readings.backup_of(self, instrument: Instrument) -> Instrument? {
  @instruments.get(try @positions.get((try instrument.sensor.backup).bytes))
}

spec fn Instrument.is_available(self, now: MonotonicTime) -> Bool {
  @latest is some(reading)
    and reading.number is not none
    and if @sensor.stale_after is some(limit) { now < reading.date + limit }
}

// It's this instrument's latest number, is dated no later, and goes stale by this one's limit.
spec fn Instrument.vouches_for(self, number: Number, dating: Dating) -> Bool {
  @latest is some(reading)
    and reading.number == number
    and dating.date <= reading.date
    and if @sensor.stale_after is some(limit) {
      dating.expiry is some(expiry) and expiry.time <= reading.date + limit
    }
}

// A number has to be marked as coming from `backup`.
spec fn Instrument.is_shown_by(self, value: Value, backup: Text?, now: MonotonicTime) -> Bool {
  reading = @latest else return @is_blamed_by(value, :no_reading)
  if reading.number is none { return @is_blamed_by(value, :not_a_number) }
  if @sensor.stale_after is some(limit) and now >= reading.date + limit {
    return @is_blamed_by(value, :stale)
  }

  value is :known(number, dating, from)
    and reading.number == number
    and from == backup
    and dating.date == reading.date
    and if @sensor.stale_after is some(limit) {
      dating.expiry is some(expiry)
        and expiry.time == reading.date + limit
        and expiry.origin == @sensor.name
    } else {
      dating.expiry is none
    }
}

spec fn Instrument.is_blamed_by(self, value: Value, problem: Problem) -> Bool {
  value is :unavailable(cause) and cause.origin == @sensor.name and cause.problem == problem
}
