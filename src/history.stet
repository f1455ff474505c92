// Brings a group's sensors to one instant, from their latest readings and the earlier ones that it
// has kept.
import ./groups { Group, Member }
import ./interpolation { interpolate }
import ./readings { Instrument }
import ./track { Sample, Span, Track }
import ./values { Cause, Dating, Expiry, Number, Problem, Value }

// There's a track for each member. The methods are given all of the plan's instruments.
pub type History { pub readonly group: Group, tracks: List<Track> }
  claim @tracks.size == @group.members.size

pub fn History.new(group: Group) -> History {
  claim result.group == group and every track in result.tracks { track.samples.is_empty() }

  History { group, tracks: group.members.map(_ => Track.new()) }
}

// Keeps the latest readings, before a line with this later date replaces any. Until then, another
// line with their own date may still take their place. Forgets those that no instant can need.
pub fn History.keep(edit self, instruments: [Instrument], date: MonotonicTime) {
  claim @has_kept(instruments, old self)

  // A later instant is the time of one of these readings, or else of one that has yet to be read.
  var instants = List<MonotonicTime>(), horizon = date
  for at, member in @group.members {
    horizon = min(horizon, date - member.delay)
    sample = latest_of(member, instruments) else continue
    instants.push(sample.measured_at)
    @tracks[at].add(sample)
  }

  instants.sort()
  for edit track in @tracks { track.forget(instants, horizon) }
}

// Each member's value at the group's instant, or else the same reason for them all.
pub fn History.values(self, instruments: [Instrument], now: MonotonicTime) -> List<Value> {
  proved require every member in @group.members { member.sensor < instruments.size }
  claim result.size == @group.members.size

  // They're all there, with one date, one expiry and no backup, or they all have one reason.
  claim every value in result {
    if result[0] is :known(_, dating, _) {
      value is :known(_, own, none) and own == dating
    } else {
      value == result[0]
    }
  }

  // That's the reason of the first sensor that's unavailable, or else it's in the group's name.
  claim every at, member in @group.members {
    if instruments[member.sensor].value(now) is :unavailable(cause)
        and every earlier in @group.members[..at] {
          instruments[earlier.sensor].value(now) is :known(_, _, _)
        } {
      result[0] == :unavailable(cause)
    }
  }

  claim if every member in @group.members {
    instruments[member.sensor].value(now) is :known(_, _, _)
  } {
    every value in result {
      if value is :unavailable(cause) { cause.origin == @group.name }
    }
  }

  // Each number is for the same instant, from its own sensor's readings on either side of that.
  claim if result.first() is some(:known(_, dating, _)) {
    any instant: MonotonicTime, spans: List<Span> {
      @is_instant(instant, instruments)
        and @are_spans_at(spans, instant, instruments)
        and @are_behind(spans, dating, instruments)
        and every at, member in @group.members {
          result[at] is :known(number, _, _) and number == number_at(instant, spans[at], member)
        }
    }
  }

  alignment = @align(instruments, now) catch cause {
    return @group.members.map(_ => Value.unavailable(cause))
  }

  List.filled_by(@group.members.size, at => {
    number = number_at(alignment.instant, alignment.spans[at], @group.members[at])
    Value.known(number, alignment.dating, none).as_of(now)
  })
}

// When those values go stale, if there are any and no newer reading comes.
pub fn History.expiry(self, instruments: [Instrument], now: MonotonicTime) -> MonotonicTime? {
  proved require every member in @group.members { member.sensor < instruments.size }
  claim if @values(instruments, now).first() is some(:known(_, dating, _)) {
    result == dating.expiry?.time
  }

  alignment = @align(instruments, now) catch _ { return none }
  alignment.dating.expiry?.time
}

// The group's instant, each member's readings on either side of it, and the dating of them all.
data Alignment { instant: MonotonicTime, spans: List<Span>, dating: Dating }

// Fails with the reason that the group has no values.
fn History.align(self, instruments: [Instrument], now: MonotonicTime) -> Alignment {
  for member in @group.members {
    if instruments[member.sensor].value(now) is :unavailable(cause) { fail cause }
  }

  instant = @instant(instruments)
  spans = @spans_at(instant, instruments)
  Alignment { instant, spans, dating: @dating_of(spans, instruments, now) }
}

fn History.instant(self, instruments: [Instrument]) -> MonotonicTime {
  claim @is_instant(result, instruments)

  times = @group.members.map(member => reported(member, instruments).measured_at)
  times.min() else panic("a group has sensors")
}

fn History.spans_at(self, instant: MonotonicTime, instruments: [Instrument]) -> List<Span> {
  proved require @is_instant(instant, instruments)
  claim if fails Cause(cause) { cause.origin == @group.name }
  claim if succeeds { @are_spans_at(result, instant, instruments) }

  var spans = List<Span>()
  for at, member in @group.members {
    latest = reported(member, instruments)
    span = @tracks[at].span_at(instant, latest) else fail @cause(:no_earlier_reading)
    if span.before.number is none or span.after.number is none { fail @cause(:not_a_number) }
    spans.push(span)
  }

  spans
}

fn History.dating_of(self, spans: [Span], instruments: [Instrument], now: MonotonicTime) -> Dating {
  claim @are_behind(spans, result, instruments)
  claim if result.expiry is some(expiry) { expiry.origin == @group.name }

  var dating = Dating { date: now }
  for at, member in @group.members {
    limit = instruments[member.sensor].sensor.stale_after
    for date in [spans[at].before.date, spans[at].after.date] {
      expiry = limit.map(length => Expiry { time: date + length, origin: @group.name })
      dating.include(Dating { date, expiry })
    }
  }

  dating
}

fn History.cause(self, problem: Problem) -> Cause { Cause { origin: @group.name, problem } }

fn latest_of(member: Member, instruments: [Instrument]) -> Sample? {
  reading = try instruments[member.sensor].latest
  Sample { number: reading.number, date: reading.date, measured_at: reading.date - member.delay }
}

// The latest reading of a sensor that's known to have one.
fn reported(member: Member, instruments: [Instrument]) -> Sample {
  latest_of(member, instruments) else panic("an available sensor has a reading")
}

fn number_at(instant: MonotonicTime, span: Span, member: Member) -> Number {
  (some(from), some(to)) = (span.before.number, span.after.number) else panic("align checks them")
  Number.of(interpolate(from.float(), to.float(), span.share_at(instant), member.angle))
}

// Only a real reading has been added to a track, and only to its own sensor's.
pub spec fn History.has_kept(self, instruments: [Instrument], before: History) -> Bool {
  @group == before.group and every at, member in @group.members {
    every sample in @tracks[at].samples {
      before.tracks[at].samples.has(sample)
        or (member.sensor < instruments.size and latest_of(member, instruments) == sample)
    }
  }
}

// It's the earliest time at which one of the members' latest readings was measured.
spec fn History.is_instant(self, instant: MonotonicTime, instruments: [Instrument]) -> Bool {
  (every member in @group.members {
    last_measured(member, instruments) is some(time) and time >= instant
  }) and any member in @group.members { last_measured(member, instruments) == instant }
}

spec fn last_measured(member: Member, instruments: [Instrument]) -> MonotonicTime? {
  (try (try instruments.get(member.sensor)).latest).date - member.delay
}

// Each member has its own readings on either side of the instant.
spec fn History.are_spans_at(
  self,
  spans: [Span],
  instant: MonotonicTime,
  instruments: [Instrument],
) -> Bool {
  spans.size == @group.members.size and every at, member in @group.members {
    member.sensor < instruments.size
      and latest_of(member, instruments) is some(latest)
      and @tracks[at].is_spanned_by(spans[at], instant, latest)
  }
}

// The dating is no fresher than any of these readings, and goes stale only when one of them does.
spec fn History.are_behind(self, spans: [Span], dating: Dating, instruments: [Instrument]) -> Bool {
  (every at, member in @group.members {
    spans.get(at) is some(span)
      and instruments.get(member.sensor) is some(instrument)
      and is_behind(span.before, dating, instrument)
      and is_behind(span.after, dating, instrument)
  })
    and if dating.expiry is some(expiry) {
      any at, member in @group.members {
        spans.get(at) is some(span)
          and instruments.get(member.sensor)?.sensor.stale_after is some(limit)
          and (expiry.time == span.before.date + limit or expiry.time == span.after.date + limit)
      }
    }
}

// The value is no newer than this reading, and goes stale no later.
spec fn is_behind(sample: Sample, dating: Dating, instrument: Instrument) -> Bool {
  dating.date <= sample.date
    and if instrument.sensor.stale_after is some(limit) {
      dating.expiry is some(expiry) and expiry.time <= sample.date + limit
    }
}
