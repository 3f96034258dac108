// Whole firings, in which the kiln spends a hold's time far above its target.
import ./firing { Firing }
import ./helpers {
  Point, Ripple, degrees, fired, glazed, judged_by, logged, mug, needing, preheated, said, step,
  thick_mug,
}
import ./rating { rate }
import ./schedule { Segment }
import ./tolerances { Tolerances }
import ./units { Degrees }

// The kiln climbs straight through its preheat to 250°, loses power and falls back.
fn cut_while_climbing() -> Firing {
  preheated([(110, 250), (170, 100), (503, 1100), (623, 1220), (638, 1220), (758, 800)])
}

fn preheated_at(level: Degrees) -> Firing {
  preheated([(65, level), (120, level), (443, 1100), (563, 1220), (578, 1220), (698, 800)])
}

test "a power cut early in a climb doesn't confirm the hold before it" {
  expect said(cut_while_climbing(), thick_mug())
    == "uncertain; dry hold: held 0:22 of the 0:54 it needs, "
      + "and perhaps the rest while the kiln was too far above the target"
}

test "a power cut early in a climb confirms the hold before it, if the limit on an overshoot is that high" {
  expect rate(judged_by(cut_while_climbing(), Tolerances { max_overshoot: 150 }), thick_mug())
    == :in_range
  expect rate(judged_by(cut_while_climbing(), Tolerances { max_overshoot: 10 }), thick_mug())
    == :uncertain
}

test "a reading within tolerance is never too far above" {
  strict = Tolerances { max_overshoot: 0 }
  expect rate(judged_by(preheated_at(105), strict), thick_mug()) == :in_range
  expect rate(judged_by(preheated_at(106), strict), thick_mug()) == :uncertain
}

test "an overshoot confirms a hold only as far as 30° above it" {
  expect said(preheated_at(130), thick_mug()) == "in range"
  expect said(preheated_at(131), thick_mug()).starts_with("uncertain; dry hold: ")
}

test "a cooling ramp that stalls far above its hold doesn't confirm it" {
  segments = [step("top", 180, 1220), step("drop", none, 1050, 20)]
  stalled: List<Point> = [(0, 20), (400, 1220), (425, 1100), (465, 1104)]
  expect said(fired(segments, stalled), needing(["drop"])).starts_with("uncertain; drop hold: ")
}

test "a kiln that cools to a hold and heats up again doesn't confirm it" {
  segments = [step("top", 180, 1220), step("drop", none, 1050, 20)]
  reheated: List<Point> = [(0, 20), (400, 1220), (430, 1050), (435, 1130), (460, 1130), (540, 700)]
  expect said(fired(segments, reheated), needing(["drop"])).starts_with("uncertain; drop hold: ")
}

test "a hold that's too short even with its time far above is still missed" {
  firing = preheated([(62, 140), (90, 140), (410, 1100), (530, 1220), (545, 1220), (665, 800)])
  expect said(firing, thick_mug()).starts_with("underfired; dry hold: ")
}

test "time far above a last hold still tells whether the program ended on time" {
  var points: List<Point> = [
    (0, 20),
    (400, 1220),
    (401, 1260),
    (413, 1260),
    (414, 1220),
    (440, 1220),
  ]
  whole = fired([step("top", 180, 1220, 15)], points)
  expect logged(whole, 0, 415).unknowns == []
  expect logged(whole, 0, 429).unknowns == [:ends_near_peak]
}

test "a hold that overshoots far and then dips has both doubts in one reason" {
  var points: List<Point> = [(480, 1220), (482, 1220), (483, 1260), (488, 1260), (489, 1220)]
  points.extend([(490, 1200), (510, 1220), (512, 1220), (632, 800)])
  expect said(glazed(15, points), mug(30, 250))
    == "uncertain; top hold: held 0:04 of the 0:13:30 it needs, and perhaps the rest "
      + "while the kiln was too far above the target or while the kiln was climbing back"
}

type Height = Int where 0 <= it <= 150
type Minutes = Int where 0 <= it <= 40

// The kiln comes to an hour's hold from either side, keeps it for a while, and spends the rest of
// the hour above it. The program then ends, cools or climbs.
test "a hold that's served above its target is in range just if that's by 30° or less" (
  height: Height,
  on_target: Minutes,
  is_from_above: Bool,
  climbs_next: Bool?,
  ripple: Ripple?,
) {
  origin: Degrees = if is_from_above { 1000 } else { 600 }
  next: Degrees = if climbs_next == true { 1200 } else { 400 }
  var segments: List<Segment> = [step("lead", none, origin), step("soak", 200, 800, 60)]
  if climbs_next is not none { segments.push(step("next", 200, next)) }

  level = degrees(800 + height)
  var points: List<Point> = [(0, 20), (60, origin), (120, 800), (120 + on_target, 800)]
  points.extend([(122 + on_target, level), (178, level), (180, 800), (185, 800), (305, next)])
  points.push((400, 20))
  steady = fired(segments, points)
  rating = rate(if ripple is some(kind) { kind.over(steady) } else { steady }, needing(["soak"]))

  // Ripple moves a reading by up to a degree. After a cooling ramp, only level time counts above
  // the tolerance, and ripple can blur a small step there into a longer move.
  is_blurred = is_from_above and height is 4..=7
  if ripple is not none and (is_blurred or height is 30 | 31) {
    expect rating is :in_range | :uncertain
  } else {
    expect rating == if height <= 30 { :in_range } else { :uncertain }
  }
}
