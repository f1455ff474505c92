// Brings a group's sensors to one instant, from their latest readings and the earlier ones that it
// has kept.
import ./groups { Group, Member }
import ./interpolation { interpolate }
import ./readings { Instrument }
import ./track { Sample, Span, Track }
import ./values { Cause, Dating, Expiry, Number, Problem, Value }

// There's a track for each member. The methods are given all of the plan's instruments.
pub type History { pub readonly group: Group, tracks: List<Track> }
  claim @tracks.size == @group.members.size

pub fn History.new(group: Group) -> History {
  History { group, tracks: group.members.map(_ => Track.new()) }
}

// Keeps the latest readings, before a line that's read at a later time replaces any. Until then,
// another with the same time may still take their place. Forgets those that no instant can need.
pub fn History.keep(edit self, instruments: [Instrument], now: MonotonicTime) {
  // A later instant is the time of one of these readings, or else of one that has yet to be read.
  var instants = List<MonotonicTime>(), horizon = now
  for at, member in @group.members {
    horizon = min(horizon, now - member.delay)
    sample = latest_of(member, instruments) else continue
    instants.push(sample.measured_at)
    @tracks[at].add(sample)
  }

  instants.sort()
  for edit track in @tracks { track.forget(instants, horizon) }
}

// Each member's value at the group's instant, or else the same reason for them all.
pub fn History.values(self, instruments: [Instrument], now: MonotonicTime) -> List<Value> {
  alignment = @align(instruments, now) catch cause {
    return @group.members.map(_ => Value.unavailable(cause))
  }

  List.filled_by(@group.members.size, at => {
    number = number_at(alignment.instant, alignment.spans[at], @group.members[at])
    Value.known(number, alignment.dating).as_of(now)
  })
}

// When those values go stale, if there are any and no newer reading comes.
pub fn History.expiry(self, instruments: [Instrument], now: MonotonicTime) -> MonotonicTime? {
  alignment = @align(instruments, now) catch _ { return none }
  alignment.dating.expiry?.time
}

// The group's instant, each member's readings on either side of it, and the dating of them all.
data Alignment { instant: MonotonicTime, spans: List<Span>, dating: Dating }

// Fails with the reason that the group has no values.
fn History.align(self, instruments: [Instrument], now: MonotonicTime) -> Alignment {
  var latest = List<Sample>()
  for member in @group.members {
    if instruments[member.sensor].value(now) is :unavailable(cause) { fail cause }
    latest.push(latest_of(member, instruments) else panic("an available sensor has a reading"))
  }

  instant = latest.map(sample => sample.measured_at).min() else panic("a group has sensors")
  var spans = List<Span>(), dating = Dating { read_at: now }
  for at, member in @group.members {
    span = @tracks[at].span_at(instant, latest[at]) else fail @cause(:no_earlier_reading)
    if span.before.number is none or span.after.number is none { fail @cause(:not_a_number) }

    // The reading before is the older of the two, so it's also the first to go stale.
    read_at = span.before.read_at
    limit = instruments[member.sensor].sensor.stale_after
    expiry = limit.map(length => Expiry { time: read_at + length, origin: @group.name })
    dating.include(Dating { read_at, expiry })
    spans.push(span)
  }

  Alignment { instant, spans, dating }
}

fn History.cause(self, problem: Problem) -> Cause { Cause { origin: @group.name, problem } }

fn latest_of(member: Member, instruments: [Instrument]) -> Sample? {
  reading = try instruments[member.sensor].latest
  read_at = reading.arrived_at
  Sample { number: reading.number, read_at, measured_at: read_at - member.delay }
}

fn number_at(instant: MonotonicTime, span: Span, member: Member) -> Number {
  (some(from), some(to)) = (span.before.number, span.after.number) else panic("align checks them")
  Number.of(interpolate(from.float(), to.float(), span.share_at(instant), member.angle))
}
