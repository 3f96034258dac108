import ./helpers { readings_through }

// The minute at which a climb to 1220° ends, if single readings put that at minute `seeming`.
fn edge(points: [(Int, Int)], seeming: Size) -> Size {
  var readings = readings_through(points)
  for at in 0..readings.size { readings[at].temperature += ripple * (at % 2 * 2 - 1) }
  target: Degrees = 1220
  fitted_edge(readings, seeming, 5, now => target - now)
}

test "a climb ends where it levels off, to within a minute" {
  expect edge([(0, 1200), (80, 1220), (140, 1220)], 61) is 79..=81
  expect edge([(0, 1200), (68, 1217), (140, 1217)], 61) is 67..=69
  expect edge([(0, 1100), (2, 1217), (60, 1217)], 3) == 2
}

test "one that never levels off ends at its target, or at its top" {
  expect edge([(0, 1200), (160, 1240)], 61) is 79..=81
  expect edge([(0, 1200), (72, 1218), (144, 1200)], 61) is 70..=74
  expect edge([(0, 1200), (68, 1217), (69, 1240)], 61) == 69
}

test "a stall outside the tolerance isn't the end of a climb" {
  expect edge([(0, 1200), (14, 1214), (74, 1214), (80, 1220), (140, 1220)], 15) is 78..=81
}
