// Whole firings, whose log has lost the readings across a peak.
import ./firing { Firing }
import ./helpers {
  Logger, Point, degrees, fired, judged_by, mug, needing, said, step, thinned, with_lost,
}
import ./rating { rate }
import ./schedule { Segment }
import ./tolerances { Tolerances }

// The kiln climbs at 30° an hour from minute 360, and its program holds 1220° for 15 minutes.
fn peaked(points: List<Point>) -> Firing {
  start: List<Point> = [(0, 20), (360, 1100)]
  fired(
    [step("climb", 180, 1100), step("top", 30, 1220, 15), step("cool", 30, 1100)],
    start + points,
  )
}

test "two readings below a peak's target don't pass a skipped hold" {
  skipped = peaked([(600, 1220), (840, 1100), (930, 800)])
  expect rate(skipped, mug(30, 250)) == :underfired
  expect said(with_lost(skipped, 593, 607, each("0", "")), mug(30, 250))
    == "uncertain; top hold: held 0:00 of the 0:13:30 it needs, and perhaps the rest between readings"
}

test "two readings at a peak's target confirm its hold" {
  served = peaked([(600, 1220), (615, 1220), (855, 1100), (945, 800)])
  expect rate(with_lost(served, 600, 615, each("0", "")), mug(30, 250)) == :in_range
}

test "two readings below a peak's target confirm its hold, if the kiln is seen level beside them" {
  served = peaked([(594, 1217), (624, 1217), (858, 1100), (948, 800)])
  expect rate(with_lost(served, 604, 610, "0"), mug(30, 250)) == :in_range
}

test "in a log that's seldom read, two readings confirm a peak's hold only if they're at its target" {
  skipped = thinned(peaked([(600, 1220), (840, 1100), (930, 800)]), 10, first: 5)
  expect skipped.peak == 1217.5
  expect said(judged_by(skipped, Tolerances { timing: 40 }), mug(30, 250))
    == "uncertain; top hold: held 0:00 of the 0:09 it needs, and perhaps the rest between readings"

  served = thinned(peaked([(600, 1220), (615, 1220), (855, 1100), (945, 800)]), 15)
  expect said(served, mug(30, 250)) == "in range"
}

type Pace = Int where 15 <= it <= 120
type HoldMinutes = Int where 10 <= it <= 30

// The kiln climbs to its target and cools at once. Every loss of up to a gap across that is tried.
test "no loss across a peak passes a skipped hold, if the readings at its ends are below the target" (
  paces: (Pace, Pace),
  minutes: HoldMinutes,
  is_switched_off: Bool,
  logger: Logger,
  is_false: Bool,
) {
  // Ripple alone can make up most of a shorter hold, beside the slowest of these ramps.
  planned = if logger is :rippling(_) { minutes + 10 } else { minutes }
  var segments: List<Segment> = [
    step("climb", none, 780),
    step("top", degrees(paces.0), 800, planned),
  ]
  if not is_switched_off { segments.push(step("cool", degrees(paces.1), 780)) }
  top = 100 + 1200 / paces.0
  cooled = top + 1200 / paces.1
  steady = fired(segments, [(0, 20), (100, 780), (top, 800), (cooled, 780), (cooled + 40, 500)])
  whole = logger.each_minute().of(steady)

  for start in top - 14..top {
    for end in top + 1..=start + 15 by 2 {
      if max(whole.log.readings[start].temperature, whole.log.readings[end].temperature) >= 800 {
        continue
      }

      expect rate(with_lost(whole, start, end, if is_false { "0" } else { "" }), needing(["top"]))
        != :in_range
    }
  }
}
