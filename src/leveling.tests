import ./helpers { readings_through }

// The minute at which a climb to 1220° ends, if single readings put that at minute `seeming`.
fn edge(points: [(Int, Int)], seeming: Size) -> Size {
  var readings = readings_through(points)
  for at in 0..readings.size { readings[at].temperature += ripple * (at % 2 * 2 - 1) }
  target: Degrees = 1220
  fitted_edge(readings, seeming, 5, now => target - now)
}

test "a climb ends where it levels off, to within a minute" {
  expect edge([(0, 1200), (80, 1220), (140, 1220)], 61) is 79..=81
  expect edge([(0, 1200), (68, 1217), (140, 1217)], 61) is 67..=69
  expect edge([(0, 1100), (2, 1217), (60, 1217)], 3) == 2
}

test "a climb that never levels off ends at its target, or at its top" {
  expect edge([(0, 1200), (160, 1240)], 61) is 79..=81
  expect edge([(0, 1200), (72, 1218), (144, 1200)], 61) is 70..=74
  expect edge([(0, 1200), (68, 1217), (69, 1240)], 61) == 69
}

test "a stall outside the tolerance isn't the end of a climb" {
  expect edge([(0, 1200), (14, 1214), (74, 1214), (80, 1220), (140, 1220)], 15) is 78..=81
}

test "a fit doesn't end a climb before any reading is within tolerance" {
  readings = readings_through([(0, 1214), (6, 1214), (7, 1212)])
  target: Degrees = 1220
  expect fitted_edge(readings, 7, 5, now => target - now) == 7
}

// Whether a kiln has leveled off, if it stays for as long as its ramp takes over these degrees.
fn has_leveled_off(degrees: F64, readings: Size) -> Bool {
  fit = Fit {
    size: 11 + readings,
    knee: 10,
    level: 3.0,
    pace: 0.01,
    ramp_seconds: 600.0,
    level_seconds: degrees * 100.0,
  }

  fit.has_plateau()
}

test "a pause has to be worth two degrees of the ramp, or more if few readings show it" {
  expect has_leveled_off(2.1, 30) and not has_leveled_off(1.9, 30)
  expect has_leveled_off(4.1, 3) and not has_leveled_off(3.9, 3)
}

fn squared_error(points: [Point], knee: Size, level: F64, pace: F64) -> F64 {
  points.sum(
    point => (level + pace * max(points[knee].time - point.time, 0.0) - point.left).powi(2)
  )
}

// The textbook regression of the points on their time before this knee.
fn least_error(points: [Point], knee: Size) -> F64 {
  pairs = points.map(point => (max(points[knee].time - point.time, 0.0), point.left))
  mean_x = pairs.sum(((x, _)) => x) / F64(pairs.size)
  mean_y = pairs.sum(((_, y)) => y) / F64(pairs.size)
  spread = pairs.sum(((x, _)) => (x - mean_x).powi(2))
  together = pairs.sum(((x, y)) => (x - mean_x) * (y - mean_y))
  pace = if together > 0.0 { together / spread } else { 0.0 }
  squared_error(points, knee, mean_y - pace * mean_x, pace)
}

test "no other knee fits better than the one that the running sums find" (steps: List<(u8, u8)>) {
  var points = List.filled(1, Point { time: 0.0, left: 7.0 })
  for at, (seconds, left) in steps {
    points.push(Point { time: points[at].time + F64(seconds) + 1.0, left: F64(left) / 32.0 })
  }

  fit = best_fit(points)
  error = squared_error(points, fit.knee, fit.level, fit.pace)
  for knee in 0..points.size { expect error <= least_error(points, knee) + 1e-6 }
}
