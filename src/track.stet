// The earlier readings that a group has kept of one of its sensors.
import ./values { Number }

// A reading as a group sees it. `number` is none if the sensor sent something else.
pub data Sample { number: Number?, date: MonotonicTime, measured_at: MonotonicTime }

// The nearest readings on either side of an instant. One that's measured at just that time is both.
pub data Span { before: Sample, after: Sample }

// The oldest sample comes first.
pub type Track { pub readonly samples: Deque<Sample> }
  claim are_in_order(@samples)

pub fn Track.new() -> Track {
  claim result.samples.is_empty()

  Track { samples: Deque<Sample>() }
}

// Does nothing if it already has the sample.
pub fn Track.add(edit self, sample: Sample) {
  claim every kept in @samples { kept == sample or (old @samples).has(kept) }
  claim every earlier in old @samples { @samples.has(earlier) }

  if @samples.last() is some(last) and last.measured_at >= sample.measured_at { return }
  @samples.push_back(sample)
}

// Keeps only the samples that may be nearest to one of these sorted instants, or to any from the
// horizon on. That's at most two for each of the instants, and one more up to the horizon.
pub fn Track.forget(edit self, instants: [MonotonicTime], horizon: MonotonicTime) {
  proved require instants.is_sorted()
  claim every kept in @samples { (old @samples).has(kept) }
  claim every instant: MonotonicTime {
    if instant >= horizon or instants.has(instant) {
      every sample in old @samples { stands_in_for(@samples, sample, instant) }
    }
  }

  var at = 0
  while at + 1 < @samples.size and @samples[at + 1].measured_at <= horizon {
    invariant every instant: MonotonicTime {
      if instant >= horizon or instants.has(instant) {
        every sample in old @samples { stands_in_for(@samples, sample, instant) }
      }
    }

    // A sample is needed for the instants between its two neighbors.
    count = instants.partition_point(instant => instant < @samples[at + 1].measured_at)
    is_needed = count > 0 and (at == 0 or instants[count - 1] > @samples[at - 1].measured_at)
    if is_needed {
      at += 1
    } else {
      spec before = @samples
      @samples.remove(at)
      prove every k in 0..@samples.size {
        @samples[k] == before[if k < at { k } else { k + 1 }]
      }
    }
  }
}

// `latest` is the sensor's latest reading, which may not have been added yet, and which is no
// earlier than the instant. Returns none if every reading is later.
pub fn Track.span_at(self, instant: MonotonicTime, latest: Sample) -> Span? {
  proved require instant <= latest.measured_at
  claim (result is none)
    == (latest.measured_at > instant and every sample in @samples { sample.measured_at > instant })
  claim if result is some(span) { @is_spanned_by(span, instant, latest) }

  if latest.measured_at == instant { return Span { before: latest, after: latest } }

  var before: Sample? = none
  for sample in @samples {
    if sample.measured_at == instant { return Span { before: sample, after: sample } }
    if sample.measured_at > instant { return Span { before: try before, after: sample } }
    before = sample
  }

  Span { before: try before, after: latest }
}

// How far the instant is along the span, from 0 to 1.
pub fn Span.share_at(self, instant: MonotonicTime) -> F64 {
  claim if @surrounds(instant) { 0.0 <= result <= 1.0 }

  length = @after.measured_at - @before.measured_at
  if length == 0s { return 0.0 }
  F64((instant - @before.measured_at).micros()) / F64(length.micros())
}

// The span's ends are real readings on either side of the instant, with no other between them.
pub spec fn Track.is_spanned_by(self, span: Span, instant: MonotonicTime, latest: Sample) -> Bool {
  (span.before == latest or @samples.has(span.before))
    and (span.after == latest or @samples.has(span.after))
    and span.surrounds(instant)
    and every sample in @samples {
      not (span.before.measured_at < sample.measured_at < span.after.measured_at)
    }
}

// Nothing is guessed forward, and a reading that's measured at just the instant stands alone.
spec fn Span.surrounds(self, instant: MonotonicTime) -> Bool {
  (@before == @after and @before.measured_at == instant)
    or @before.measured_at < instant < @after.measured_at
}

spec fn are_in_order(samples: Deque<Sample>) -> Bool {
  every at in 0..samples.size {
    every earlier in 0..at { samples[earlier].measured_at < samples[at].measured_at }
  }
}

// They include the sample, or one on the same side of the instant that's nearer to it.
spec fn stands_in_for(samples: Deque<Sample>, sample: Sample, instant: MonotonicTime) -> Bool {
  any kept in samples {
    kept == sample
      or sample.measured_at < kept.measured_at <= instant
      or instant <= kept.measured_at < sample.measured_at
  }
}
