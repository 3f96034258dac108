// Whole firings, whose log has lost readings at a hold.
import ./firing { Firing }
import ./helpers { Point, fired, needing, said, step, with_gap, with_lost }
import ./rating { rate }
import ./units { Speed }

// The kiln keeps a ten-minute hold two degrees low, from minute 360, and reaches its top at `top`.
fn held_low(speed: Speed, top: Int) -> Firing {
  points: List<Point> = [
    (0, 20),
    (360, 1098),
    (370, 1098),
    (top, 1220),
    (top + 15, 1220),
    (top + 135, 800),
  ]
  fired([step("climb", 180, 1100, 10), step("top", speed, 1220, 15)], points)
}

test "a served hold isn't missed for want of its readings" {
  whole = each(held_low(60, 490), held_low(150, 418))
  expect rate(whole, needing(["climb"])) == :in_range
  expect rate(with_lost(whole, 358, 370, each("0", "")), needing(["climb"])) == :uncertain
}

fn burned(points: List<Point>) -> Firing {
  fired([step("burn", 60, 920, 120), step("top", 100, 1220, 15)], points)
}

test "nor if the logger was off for all of it" {
  whole = burned([(0, 20), (900, 918), (1020, 918), (1200, 1220), (1215, 1220), (1335, 800)])
  expect said(with_gap(whole, 870, 1020), needing(["burn"]))
    == "uncertain; burn hold: held 0:00 of the 1:48 it needs, and perhaps the rest between readings"
}

test "or for its start, until the kiln had dipped" {
  segments = [step("dry", 80, 100, 120), step("climb", 200, 1100), step("top", 60, 1220, 15)]
  var points: List<Point> = [(0, 20), (60, 100), (135, 100), (180, 60), (210, 100), (260, 100)]
  points.extend([(560, 1100), (680, 1220), (695, 1220), (815, 800)])
  expect rate(with_gap(fired(segments, points), 50, 180), needing(["dry"])) == :uncertain
}

test "a hold that couldn't have fitted in the lost time is still missed" {
  skipped = burned([(0, 20), (900, 920), (1080, 1220), (1095, 1220), (1215, 800)])
  expect rate(with_gap(skipped, 870, 900), needing(["burn"])) == :underfired
}
