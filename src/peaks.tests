// Whole firings, whose log has lost the readings across a peak.
import ./firing { Firing }
import ./helpers { Point, fired, mug, said, step, with_lost }
import ./rating { rate }

// The kiln climbs at 30° an hour from minute 360, and its program holds 1220° for 15 minutes.
fn peaked(points: List<Point>) -> Firing {
  start: List<Point> = [(0, 20), (360, 1100)]
  fired(
    [step("climb", 180, 1100), step("top", 30, 1220, 15), step("cool", 30, 1100)],
    start + points,
  )
}

test "two readings below the target don't pass a skipped hold" {
  skipped = peaked([(600, 1220), (840, 1100), (930, 800)])
  expect rate(skipped, mug(30, 250)) == :underfired
  expect said(with_lost(skipped, 593, 607, each("0", "")), mug(30, 250))
    == "uncertain; top hold: held 0:00 of the 0:13:30 it needs, and perhaps the rest between readings"
}

test "two at the target still confirm one" {
  served = peaked([(600, 1220), (615, 1220), (855, 1100), (945, 800)])
  expect rate(with_lost(served, 600, 615, each("0", "")), mug(30, 250)) == :in_range
}

test "so do two below it, if the kiln is seen to be level beside them" {
  served = peaked([(594, 1217), (624, 1217), (858, 1100), (948, 800)])
  expect rate(with_lost(served, 604, 610, "0"), mug(30, 250)) == :in_range
}
