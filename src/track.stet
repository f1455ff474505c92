// The earlier readings that a group has kept of one of its sensors.
import ./values { Number }

// A reading as a group sees it. `number` is none if the sensor sent something else.
pub data Sample { number: Number?, read_at: MonotonicTime, measured_at: MonotonicTime }

// The nearest readings on either side of an instant. One that's measured at just that time is both.
pub data Span { before: Sample, after: Sample }

// The oldest comes first.
pub type Track { samples: Deque<Sample> }

pub fn Track.new() -> Track { Track { samples: Deque<Sample>() } }

// Does nothing if it already has the sample.
pub fn Track.add(edit self, sample: Sample) {
  if @samples.last() is some(last) and last.measured_at >= sample.measured_at { return }
  @samples.push_back(sample)
}

// Keeps only the samples that may be nearest to one of these sorted instants, or to any from the
// horizon on. That's at most two for each of the instants, and one more up to the horizon.
pub fn Track.forget(edit self, instants: [MonotonicTime], horizon: MonotonicTime) {
  var at = 0
  while at + 1 < @samples.size and @samples[at + 1].measured_at <= horizon {
    // A sample is needed for the instants between its two neighbors.
    count = instants.partition_point(instant => instant < @samples[at + 1].measured_at)
    is_needed = count > 0 and (at == 0 or instants[count - 1] > @samples[at - 1].measured_at)
    if is_needed { at += 1 } else { @samples.remove(at) }
  }
}

// `latest` is the sensor's latest reading, which may not have been added yet, and which is no
// earlier than the instant. Returns none if every reading is later.
pub fn Track.span_at(self, instant: MonotonicTime, latest: Sample) -> Span? {
  if latest.measured_at == instant { return Span { before: latest, after: latest } }

  var before: Sample? = none
  for sample in @samples {
    if sample.measured_at == instant { return Span { before: sample, after: sample } }
    if sample.measured_at > instant { return Span { before: try before, after: sample } }
    before = sample
  }

  Span { before: try before, after: latest }
}

// How far the instant is along the span, from 0 to 1.
pub fn Span.share_at(self, instant: MonotonicTime) -> F64 {
  length = @after.measured_at - @before.measured_at
  if length == 0s { return 0.0 }
  F64((instant - @before.measured_at).micros()) / F64(length.micros())
}
