fn quarter_way(from: F64, to: F64, angle: Angle?) -> F64 { interpolate(from, to, 0.25, angle) }

test "an angle goes the short way round, and a plain number goes straight" {
  expect quarter_way(350.0, 30.0, :compass) == 0.0
  expect quarter_way(10.0, 310.0, :compass) == 355.0
  expect quarter_way(0.0, 180.0, :compass) == 45.0
  expect quarter_way(180.0, 0.0, :compass) == 225.0
  expect quarter_way(370.0, 370.0, :compass) == 10.0
  expect quarter_way(-1e-20, -1e-20, :compass) == 0.0
  expect quarter_way(170.0, -150.0, :signed) == 180.0
  expect quarter_way(-170.0, 130.0, :signed) == 175.0
  expect quarter_way(-0.1, -0.1, :signed) == -0.1
  expect quarter_way(-180.0, -180.0, :signed) == 180.0
  expect quarter_way(350.0, 30.0, none) == 270.0
}

test "the largest readings don't overflow" {
  expect quarter_way(1e308, -1e308, none).is_near(5e307, 1e293)
}

test "exactly half a turn goes upward, and any more goes the other way" {
  for tenths in -3600..=3600 {
    from = F64(tenths) / 10.0
    for to in [F64(tenths + 1800) / 10.0, F64(tenths - 1800) / 10.0] {
      for kind in Angle.all {
        expect apart(quarter_way(from, to, kind), from + 45.0) < 1e-9
      }
    }
  }

  expect quarter_way(0.0, each(180.000001, 180.0.nextafter(360.0)), :compass).is_near(315.0, 1e-6)
}

// The degrees between two directions.
fn apart(a: F64, b: F64) -> F64 {
  turn = (a.floor_mod(360.0) - b.floor_mod(360.0)).abs()
  min(turn, 360.0 - turn)
}

type Percent = Int where 0 <= it <= 100

test "a point is between its readings, and equal ones give that number" (
  from: F64,
  to: F64,
  percent: Percent,
) {
  if not from.is_finite() or not to.is_finite() { return }
  share = F64(percent) / 100.0
  expect min(from, to) <= interpolate(from, to, share, none) <= max(from, to)
  expect interpolate(from, from, share, none) == from
  expect interpolate(from, to, 0.0, none) == from
}

test "an angle is in its range, and that share of the short way round" (
  from: F64,
  to: F64,
  percent: Percent,
  kind: Angle,
) {
  if not from.is_finite() or not to.is_finite() { return }
  share = F64(percent) / 100.0
  point = interpolate(from, to, share, kind)
  expect if kind == :compass { 0.0 <= point < 360.0 } else { -180.0 < point <= 180.0 }
  expect apart(from, point).is_near(apart(from, to) * share, 1e-9)
  expect apart(point, to).is_near(apart(from, to) * (1.0 - share), 1e-9)
}
