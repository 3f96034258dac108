// Whole firings, in which the kiln spends a hold's time far above its target.
import ./firing { Firing }
import ./helpers { Point, fired, needing, preheated, said, step, thick_mug }
import ./units { Degrees }

// The kiln climbs straight through its preheat to 250°, loses power and falls back.
fn cut_while_climbing() -> Firing {
  preheated([(110, 250), (170, 100), (503, 1100), (623, 1220), (638, 1220), (758, 800)])
}

fn preheated_at(level: Degrees) -> Firing {
  preheated([(65, level), (120, level), (443, 1100), (563, 1220), (578, 1220), (698, 800)])
}

test "a power cut early in a climb doesn't confirm the hold before it" {
  expect said(cut_while_climbing(), thick_mug()).starts_with("uncertain; dry hold: ")
}

test "an overshoot confirms a hold only as far as 30° above it" {
  expect said(preheated_at(130), thick_mug()) == "in range"
  expect said(preheated_at(131), thick_mug()).starts_with("uncertain; dry hold: ")
}

test "a cooling ramp that stalls far above its hold doesn't confirm it" {
  segments = [step("top", 180, 1220), step("drop", none, 1050, 20)]
  stalled: List<Point> = [(0, 20), (400, 1220), (425, 1100), (465, 1104)]
  expect said(fired(segments, stalled), needing(["drop"])).starts_with("uncertain; drop hold: ")
}

test "nor does a kiln that reaches such a hold and heats up again" {
  segments = [step("top", 180, 1220), step("drop", none, 1050, 20)]
  reheated: List<Point> = [(0, 20), (400, 1220), (430, 1050), (435, 1130), (460, 1130), (540, 700)]
  expect said(fired(segments, reheated), needing(["drop"])).starts_with("uncertain; drop hold: ")
}
