// Whole firings, with a hold that the kiln cools to.
import ./firing { Firing }
import ./helpers {
  Logger, Point, degrees, fired, in_whole_degrees, judged_by, mug, needing, offset_by, said, step,
  wave, with_blip, with_hold,
}
import ./rating { rate }
import ./schedule { Segment }
import ./soaks { Sequel }
import ./tolerances { Tolerances }
import ./units { Degrees }

// The kiln keeps a glaze firing's plan until its top hold ends, at minute 495.
fn after_top(segments: List<Segment>, points: List<Point>) -> Firing {
  plan: List<Segment> = [step("climb", 180, 1100), step("top", 60, 1220, 15)]
  start: List<Point> = [(0, 20), (360, 1100), (480, 1220), (495, 1220)]
  fired(plan + segments, start + points)
}

fn cooled(points: List<Point>) -> Firing { after_top([step("cool", 60, 1100, 30)], points) }

// The kiln falls past 1100°, goes back to its ramp, and comes down that.
const power_cut: List<Point> = [(555, 1160), (575, 1090), (605, 1160), (665, 1100)]

test "a power cut on a cooling ramp doesn't pass a skipped hold" {
  expect rate(cooled(power_cut + [(755, 800)]), needing(["cool"])) == :uncertain
}

test "one low reading on a cooling ramp doesn't pass a skipped hold" {
  firing = with_blip(cooled([(615, 1100), (705, 800)]), 525, -190)
  expect rate(firing, needing(["cool"])) == :uncertain
}

test "a hold that's served after a power cut on its cooling ramp is in range" {
  expect said(cooled(power_cut + [(695, 1100), (785, 800)]), needing(["cool"])) == "in range"
}

test "a slow climb back to a cooling ramp, from a cut within tolerance, doesn't pass a skipped hold" {
  points: List<Point> = [(598, 1117), (601, 1097), (641, 1107), (648, 1100), (738, 800)]
  expect said(cooled(points), needing(["cool"]))
    == "uncertain; cool hold: held 0:00 of the 0:27 it needs, "
      + "and perhaps the rest while the kiln wasn't level"
}

test "an overshoot in the middle of a cooling hold counts, unless it goes far above the target" {
  crest: Degrees = each(1130, 1131)
  points: List<Point> = [
    (615, 1100),
    (625, 1100),
    (632, crest),
    (640, 1100),
    (645, 1100),
    (735, 800),
  ]
  expect rate(cooled(points), needing(["cool"]))
    == if crest <= 1130 { :in_range } else { :uncertain }
}

test "a power cut that bottoms out for a while doesn't begin an overshoot in a cooling hold" {
  points: List<Point> = [
    (595, 1120),
    (600, 1090),
    (605, 1090),
    (615, 1120),
    (635, 1100),
    (645, 1100),
    (735, 800),
  ]
  expect rate(cooled(points), needing(["cool"])) == :uncertain
}

test "a small rebound counts toward a cooling hold, as the controller settles" {
  points: List<Point> = [
    (615, 1100),
    (617, 1097),
    (623, 1103),
    (628, 1100),
    (645, 1100),
    (735, 800),
  ]
  expect said(cooled(points), needing(["cool"])) == "in range"
}

// The kiln drops to this level by minute 540, and keeps it until `until`.
fn dropped_to(level: Degrees, until: Int = 570) -> Firing {
  after_top([step("drop", none, 1050, 30)], [(540, level), (until, level), (660, 750)])
}

test "a cooling hold that's kept a little above its target is in range" {
  firing = dropped_to(each(1056, 1075, 1080))
  expect said(firing, needing(["drop"])) == "in range"
  expect firing.outcomes[3].deviations == [] and firing.outcomes[4].first.time == 540 * 60
  expect said(cooled([(607, 1108), (637, 1108), (727, 800)]), needing(["cool"])) == "in range"
}

test "a cooling hold that's kept far above its target, or kept high and cut short, is missed" {
  expect rate(dropped_to(each(1080.1, 1090)), needing(["drop"])) == :underfired
  expect rate(dropped_to(1056, until: 550), needing(["drop"])) == :underfired
}

test "how high a cooling hold may be kept is the firing's own setting" {
  pot = with_hold(mug(30, 250), "drop")
  expect rate(judged_by(dropped_to(1090), Tolerances { max_overshoot: 40 }), pot) == :in_range
  expect rate(judged_by(dropped_to(1090), Tolerances { max_overshoot: 39 }), pot) == :underfired
  expect rate(judged_by(dropped_to(1056), Tolerances { max_overshoot: 5 }), pot) == :underfired
}

test "two levels above a cooling hold add up, without the fall between them" {
  until = each(632, 631)
  firing = cooled([(595, 1120), (610, 1120), (620, 1110), (until, 1110), (735, 800)])
  expect rate(firing, needing(["cool"])) == if until == 632 { :in_range } else { :uncertain }
}

test "a level above a cooling hold may waver, or be over halfway up the next climb" {
  offsets = List.filled_by(661, minute => if 540 < minute < 570 { wave[minute / 2 % 4] } else { 0 })
  expect rate(offset_by(dropped_to(1060), offsets), needing(["drop"])) == :in_range

  segments = [step("cool", 60, 1100, 30), step("grow", 60, 1140, 20)]
  points: List<Point> = [(590, 1125), (620, 1125), (635, 1140), (655, 1140), (755, 800)]
  expect rate(after_top(segments, points), needing(["cool", "grow"])) == :in_range
}

test "a program that ends with a cooling hold that's kept high has been carried out" {
  firing = after_top([step("soak", 60, 1190, 30)], [(517, 1198), (547, 1198), (557, 1160)])
  expect said(firing, needing(["soak"])) == "in range"
}

test "a brief stall on the way down doesn't pass a skipped hold" {
  stalled = cooled([(587, 1128), (592, 1128), (620, 1100), (710, 800)])
  expect rate(stalled, needing(["cool"])) != :in_range
  expect rate(cooled([(615, 1100), (705, 800)]), needing(["cool"])) == :underfired
}

// Moving the corners of a level leg can leave it with just one reading, which has no pace.
test "a sparse log in whole degrees gets a verdict, if a level in its cooling hold shrinks to nothing" {
  segments = [step("top", none, 1220), step("cool", 60, 1217, 15), step("grow", 300, 1227, 60)]
  var points: List<Point> = [(0, 20), (350, 1186), (360, 1213), (370, 1220), (410, 1220)]
  points.extend([(420, 1218), (430, 1217), (440, 1218), (450, 1217), (460, 1213), (470, 1213)])
  points.extend([(480, 1227), (500, 1227), (510, 1232)])
  expect said(in_whole_degrees(fired(segments, points, 10)), needing(["cool"]))
    == "uncertain; grow hold: the log ends near its peak, and the kiln may have gone on firing"
}

// README.md's rule for ripple covers ramps of 15° an hour or more, read each minute.
type Speed = Int where 15 <= it <= 300

// Ripple in whole degrees can join a level stretch to the end of a slow ramp, as one slower fall.
fn may_blur(logger: Logger, speed: Int) -> Bool { logger is :rippling(:whole(_)) and speed < 24 }

// Goes from the last point to this temperature at about that speed, and stays for some minutes.
fn go(edit points: List<Point>, level: Int, speed: Int, minutes: Int = 0) {
  (minute, temperature) = points.last() else (495, 1220)
  arrived = minute + ((degrees(level) - temperature).abs().units * 60).ceil_div(speed * 100)
  points.extend([(arrived, degrees(level)), (arrived + minutes, degrees(level))])
}

type Height = Int where 1 <= it <= 60
type Depth = Int where 0 <= it <= 150
type Brief = Int where 1 <= it <= 5

// A cut and a stray reading each go this far below the target.
type Mishap = stall(Brief) | cut(Depth, climb_back: Speed) | stray(Depth)

// README.md's limits for a mishap that's near the tolerance, where `height` is above the target.
fn Mishap.is_beyond_limits(self, height: Int, speed: Int, logger: Logger) -> Bool {
  is_exact = logger == :tenths(1)
  seen = if is_exact { height } else { height - 2 }
  if seen > 6 { return false }

  // Ripple hides the pace of a slow ramp's last few degrees.
  if logger is :rippling(_) and speed < 30 { return true }

  // A small or slow rebound is a controller that's settling, unless the log shows a dip before it.
  :cut(depth, climb_back) = self else return false
  is_slow = (min(depth, 6) + height) * 60 > climb_back * 5
  (seen <= 3 or is_slow) and (depth <= 6 or not is_exact)
}

// The mishap comes `height` degrees above the target. The kiln then comes down the rest of its
// ramp, and serves the first of two holds there, or neither.
test "coming down a cooling ramp is never a hold, whatever happened earlier on it" (
  speed: Speed,
  height: Height,
  mishap: Mishap,
  is_served: Bool,
  has_second_hold: Bool,
  logger: Logger,
) {
  if mishap.is_beyond_limits(height, speed, logger) { return }
  var holds = List.filled(1, step("cool", degrees(speed), 1100, 20))
  if has_second_hold { holds.push(step("more", none, 1100, 30)) }

  var points = List<Point>()
  go(edit points, 1100 + height, speed, if mishap is :stall(minutes) { minutes } else { 0 })
  struck = points[0].0
  if mishap is :cut(depth, climb_back) {
    go(edit points, 1100 - depth, 300)
    go(edit points, 1100 + height, climb_back)
  }

  // Ripple can add minutes to a hold, so the kiln then leaves the second none of its time.
  served = if has_second_hold and logger is :rippling(_) { 20 } else { 30 }
  go(edit points, 1100, speed, if is_served { served } else { 0 })
  go(edit points, 800, 200)
  steady = after_top(holds, points)
  firing = logger.of(
    if mishap is :stray(depth) {
      with_blip(steady, struck, degrees(-height - depth))
    } else {
      steady
    }
  )

  // The clock leaves the first of two holds no time to spare, and runs as a dip begins or while the
  // kiln is level far above. So a logger that blurs a few minutes can leave that one in doubt.
  if is_served and ((has_second_hold and logger != :tenths(1)) or may_blur(logger, speed)) {
    expect rate(firing, needing(["cool"])) is :in_range | :uncertain
  } else {
    expect (rate(firing, needing(["cool"])) == :in_range) == is_served
  }

  if has_second_hold { expect rate(firing, needing(["more"])) != :in_range }
}

type Above = Int where 6 <= it <= 29
type Share = all | third

// The kiln levels off above the target of a half-hour hold, and has all of its time there with ten
// minutes to spare, or a third of it.
test "time that's level above a cooling ramp's target is its hold, and no other time is" (
  speed: Speed,
  is_full: Bool,
  height: Above,
  share: Share,
  sequel: Sequel,
  logger: Logger,
) {
  var segments = List.filled(1, step("cool", if is_full { none } else { degrees(speed) }, 1100, 30))
  var points = List<Point>()
  go(edit points, 1100 + height, speed, if share == :all { 40 } else { 10 })
  if sequel != :off {
    next = if sequel == :climb { 1200 } else { 1000 }
    segments.push(step("next", degrees(speed), degrees(next), 20))
    go(edit points, next, speed, 30)
  }

  go(edit points, 800, 200)
  firing = logger.of(after_top(segments, points))

  // Ripple can end any overshoot early if a climb follows, whichever ramp led to it.
  if share == :all and ((sequel == :climb and firing.log.ripples) or may_blur(logger, speed)) {
    expect rate(firing, needing(["cool"])) is :in_range | :uncertain
  } else {
    expect (rate(firing, needing(["cool"])) == :in_range) == (share == :all)
  }

  if sequel != :off { expect rate(firing, needing(["next"])) == :in_range }
}
