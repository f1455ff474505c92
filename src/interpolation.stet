// The point between two readings, on a straight line or round a circle of degrees.
import json { Json }

// A compass angle is at least 0 and under 360. A signed one is over -180 and at most 180.
pub type Angle = compass | signed

pub Angle is Json

// The number that's `share` of the way from one finite reading to another.
pub fn interpolate(from: F64, to: F64, share: F64, angle: Angle?) -> F64 {
  claim if angle is none and from.is_finite() and to.is_finite() and 0.0 <= share <= 1.0 {
    min(from, to) <= result <= max(from, to)
  }

  kind = angle else return point_between(from, to, share)
  start = kind.wrap(from)
  end = kind.wrap(to)

  // As floats, 76.1 and 256.1 are a hair over half a turn apart, which would choose the wrong way.
  are_decimals = from.round_to(9) == from and to.round_to(9) == to
  turn = if are_decimals { (end - start).round_to(9) } else { end - start }

  // Go the short way round, and upward for exactly half a turn.
  lap = if turn > 180.0 { -360.0 } else if turn <= -180.0 { 360.0 } else { 0.0 }
  kind.wrap(point_between(start, end + lap, share))
}

fn point_between(from: F64, to: F64, share: F64) -> F64 {
  // The first way rounds less, but the rise from -1e308 to 1e308 is too much for a float.
  rise = to - from
  point = if rise.is_finite() { from + rise * share } else { from * (1.0 - share) + to * share }

  // Rounding mustn't carry it past either reading.
  point.clamp(min(from, to), max(from, to))
}

// The same direction, in this kind's range. One that's already there is left exactly as it is.
fn Angle.wrap(self, degrees: F64) -> F64 {
  if self == :signed and -180.0 < degrees <= 180.0 { return degrees }
  bearing = degrees.floor_mod(360.0)
  if self == :signed and bearing > 180.0 { bearing - 360.0 } else { bearing }
}
