// Whole firings, in which the kiln climbs back to a hold from a dip.
import ./firing { Firing }
import ./helpers {
  Logger, Point, degrees, fired, glazed, logged, mug, needing, said, step, with_blip,
}
import ./rating { rate }
import ./units { Degrees }

// A tired kiln loses power at 1216°, and creeps back to 1220° at 15° an hour.
fn crept_back(points: List<Point>) -> Firing {
  start: List<Point> = [(460, 1200), (524, 1216), (534, 1180), (554, 1200), (634, 1220)]
  glazed(15, start + points)
}

test "a slow climb back from a power cut is no hold" {
  expect said(crept_back([(754, 800)]), mug(30, 999))
    == "uncertain; top hold: held 0:00 of the 0:13:30 it needs, "
      + "and perhaps the rest while the kiln was climbing back"
  expect said(crept_back([(649, 1220), (769, 800)]), mug(30, 999)) == "in range"
}

test "the rest of a slow climb is no hold, after one stray high reading" {
  firing = with_blip(glazed(15, [(460, 1200), (540, 1220), (660, 800)]), 470, 22.5)
  expect firing.peak == 1225
  expect said(firing, mug(30, 999)).starts_with("uncertain; top hold: ")
}

test "a climb back doesn't confirm a second hold, whose time begins on the way" {
  segments = [step("top", 180, 1220, 5), step("more", none, 1220, 15)]
  points: List<Point> = [(0, 20), (400, 1220), (402, 1220), (403, 1210), (463, 1220), (583, 800)]
  expect said(fired(segments, points), needing(["more"])).starts_with("uncertain; more hold: ")
}

test "a hold keeps its time before a dip, and goes on once the kiln is back or levels off" {
  dipped: List<Point> = [(480, 1220), (485, 1220), (505, 1130)]
  back: List<Point> = [(595, 1220), (605, 1220), (725, 800)]
  stalled: List<Point> = [(592, 1217), (612, 1217), (732, 800)]
  expect said(glazed(15, dipped + each(back, stalled)), mug(30, 999)) == "in range"
}

// The kiln touches 1220°, falls to `bottom` and takes 20 minutes over the last 5° of the way back.
test "a dip has to be more than a degree below the tolerance" {
  bottom: Degrees = each(1213.9, 1214)
  firing = glazed(15, [(480, 1220), (481, bottom), (485, 1215), (505, 1220), (625, 800)])
  expect rate(firing, mug(30, 999)) == if bottom < 1214 { :uncertain } else { :in_range }
}

test "a climb back doesn't change whether a log ends near its peak" {
  expect logged(crept_back([]), 0, 629).unknowns == []
  expect crept_back([(649, 1220)]).unknowns == [:ends_near_peak]
}

// Two holds of half an hour. The first dips twice, and each climb back is in tolerance for 10
// minutes.
fn held_twice(minutes_after: Int) -> Firing {
  segments = [step("top", 180, 1220, 30), step("more", none, 1220, 30)]
  var points: List<Point> = [
    (0, 20),
    (400, 1220),
    (405, 1220),
    (406, 1200),
    (446, 1220),
    (451, 1220),
  ]
  points.extend([(452, 1200), (492, 1220), (492 + minutes_after, 1220), (660, 800)])
  fired(segments, points)
}

test "a climb back pauses the clock that parts two holds, but may have run it" {
  expect said(held_twice(52), needing(["top", "more"])) == "in range"
  expect said(held_twice(28), needing(["top"])) == "in range"
  expect said(held_twice(28), needing(["more"])).starts_with("uncertain; more hold: ")
  expect said(held_twice(15), needing(["more"])).starts_with("underfired; more hold: ")
}

test "a climb back may have run the clock for a second hold that's a few degrees hotter" {
  segments = [step("top", 180, 1220, 40), step("more", 60, 1223, 20)]
  points: List<Point> = [
    (0, 20),
    (440, 1220),
    (450, 1223),
    (452, 1208),
    (482, 1223),
    (507, 1223),
    (660, 800),
  ]
  expect said(fired(segments, points), needing(["more"])).starts_with("uncertain; more hold: ")
}

test "a second hold that the log ends in may have run long, by the clock that didn't pause" {
  expect logged(held_twice(52), 0, 540).unknowns == [:ends_near_peak]
}

type Depth = Int where 8 <= it <= 60
type MinutesEachDegree = Int where 1 <= it <= 10
type UpToThree = Int where 0 <= it <= 3

// The kiln keeps a hold of 20 minutes for three at most, dips, and climbs back steadily to the
// target or just below it. Then it stays for longer than three degrees took, or not at all.
test "however slow a climb back, only the time after it confirms a hold" (
  before: UpToThree,
  depth: Depth,
  drawn_pace: MinutesEachDegree,
  short_by: UpToThree,
  stays: Bool,
  climbs_next: Bool,
  logger: Logger,
) {
  // README.md's rule for ripple covers ramps of 15° an hour or more.
  pace = if logger is :rippling(_) { min(drawn_pace, 4) } else { drawn_pace }
  var segments = List.filled(1, step("soak", 180, 800, 20))
  if climbs_next { segments.push(step("top", 180, 980)) }

  fell = 120 + before + 3
  back = fell + (depth - short_by) * pace
  left = back + if stays { 40 } else { 0 }
  level = degrees(800 - short_by)
  var points: List<Point> = [
    (0, 440),
    (120, 800),
    (120 + before, 800),
    (fell, degrees(800 - depth)),
  ]
  points.extend([(back, level), (left, level)])
  if climbs_next { points.push((left + 60, 980)) }
  points.push((left + 120, 500))

  firing = logger.of(fired(segments, points))
  expect (rate(firing, needing(["soak"])) == :in_range) == stays
}
