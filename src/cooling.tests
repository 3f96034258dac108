// Whole firings, with a hold that the kiln cools to.
import ./firing { Firing }
import ./helpers { Point, Ripple, degrees, fired, in_whole_degrees, needing, said, step, with_blip }
import ./rating { rate }
import ./schedule { Segment }

// The kiln keeps a glaze firing's plan until its top hold ends, at minute 495.
fn after_top(segments: List<Segment>, points: List<Point>) -> Firing {
  plan: List<Segment> = [step("climb", 180, 1100), step("top", 60, 1220, 15)]
  start: List<Point> = [(0, 20), (360, 1100), (480, 1220), (495, 1220)]
  fired(plan + segments, start + points)
}

fn cooled(points: List<Point>) -> Firing { after_top([step("cool", 60, 1100, 30)], points) }

// The kiln falls past 1100°, goes back to its ramp, and comes down that.
const power_cut: List<Point> = [(555, 1160), (575, 1090), (605, 1160), (665, 1100)]

test "a power cut on a cooling ramp doesn't pass a skipped hold" {
  expect rate(cooled(power_cut + [(755, 800)]), needing(["cool"])) == :uncertain
}

test "nor does one low reading" {
  firing = with_blip(cooled([(615, 1100), (705, 800)]), 525, -190)
  expect rate(firing, needing(["cool"])) == :uncertain
}

test "a hold that's served after the cut is in range" {
  expect said(cooled(power_cut + [(695, 1100), (785, 800)]), needing(["cool"])) == "in range"
}
