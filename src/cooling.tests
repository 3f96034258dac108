// Whole firings, with a hold that the kiln cools to.
import ./firing { Firing }
import ./helpers { Point, Ripple, degrees, fired, in_whole_degrees, needing, said, step, with_blip }
import ./kiln_log { KilnLog }
import ./rating { rate }
import ./schedule { Segment }

// The kiln keeps a glaze firing's plan until its top hold ends, at minute 495.
fn after_top(segments: List<Segment>, points: List<Point>) -> Firing {
  plan: List<Segment> = [step("climb", 180, 1100), step("top", 60, 1220, 15)]
  start: List<Point> = [(0, 20), (360, 1100), (480, 1220), (495, 1220)]
  fired(plan + segments, start + points)
}

fn cooled(points: List<Point>) -> Firing { after_top([step("cool", 60, 1100, 30)], points) }

// The kiln falls past 1100°, goes back to its ramp, and comes down that.
const power_cut: List<Point> = [(555, 1160), (575, 1090), (605, 1160), (665, 1100)]

test "a power cut on a cooling ramp doesn't pass a skipped hold" {
  expect rate(cooled(power_cut + [(755, 800)]), needing(["cool"])) == :uncertain
}

test "nor does one low reading" {
  firing = with_blip(cooled([(615, 1100), (705, 800)]), 525, -190)
  expect rate(firing, needing(["cool"])) == :uncertain
}

test "a hold that's served after the cut is in range" {
  expect said(cooled(power_cut + [(695, 1100), (785, 800)]), needing(["cool"])) == "in range"
}

// README.md's rule for ripple covers ramps of 15° an hour or more, read each minute.
type Speed = Int where 15 <= it <= 300
type MinutesApart = Int where 1 <= it <= 3
type Logger = tenths(MinutesApart) | whole(MinutesApart) | rippling(Ripple)

fn Logger.of(self, steady: Firing) -> Firing {
  match self {
    :tenths(apart) => thinned(steady, apart)
    :whole(apart) => in_whole_degrees(thinned(steady, apart))
    :rippling(kind) => kind.over(steady)
  }
}

fn thinned(firing: Firing, apart: Int) -> Firing {
  kept = firing.log.readings.filter(reading => reading.time % (apart * 60) == 0)
  Firing.new(firing.schedule, KilnLog.new(kept), firing.rates)
}

// Goes from the last point to this temperature at about that speed, and stays for some minutes.
fn go(edit points: List<Point>, level: Int, speed: Int, minutes: Int = 0) {
  (minute, temperature) = points.last() else (495, 1220)
  arrived = minute + ((degrees(level) - temperature).abs().units * 60).ceil_div(speed * 100)
  points.extend([(arrived, degrees(level)), (arrived + minutes, degrees(level))])
}

type Height = Int where 1 <= it <= 60
type Depth = Int where 0 <= it <= 150
type Brief = Int where 1 <= it <= 5

// A cut and a stray reading each go this far below the target.
type Mishap = stall(Brief) | cut(Depth, climb_back: Speed) | stray(Depth)

// The mishap comes `height` degrees above the target. The kiln then comes down the rest of its
// ramp, and serves the first of two holds there, or neither.
test "coming down a cooling ramp is never a hold, whatever happened earlier on it" (
  speed: Speed,
  height: Height,
  mishap: Mishap,
  is_served: Bool,
  has_second_hold: Bool,
  logger: Logger,
) {
  var holds = List.filled(1, step("cool", degrees(speed), 1100, 20))
  if has_second_hold { holds.push(step("more", none, 1100, 30)) }

  var points = List<Point>()
  go(edit points, 1100 + height, speed, if mishap is :stall(minutes) { minutes } else { 0 })
  struck = points[0].0
  if mishap is :cut(depth, climb_back) {
    go(edit points, 1100 - depth, 300)
    go(edit points, 1100 + height, climb_back)
  }

  go(edit points, 1100, speed, if is_served { 30 } else { 0 })
  go(edit points, 800, 200)
  steady = after_top(holds, points)
  firing = logger.of(
    if mishap is :stray(depth) {
      with_blip(steady, struck, degrees(-height - depth))
    } else {
      steady
    }
  )

  expect (rate(firing, needing(["cool"])) == :in_range) == is_served
  if has_second_hold { expect rate(firing, needing(["more"])) != :in_range }
}
