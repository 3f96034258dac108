// Whole firings, whose log has lost readings at a hold.
import ./firing { Firing }
import ./helpers { Point, degrees, fired, mug, needing, said, step, with_gap, with_hold, with_lost }
import ./piece { Piece }
import ./rating { rate }
import ./soaks { Soak }
import ./units { Speed }

// The kiln keeps a ten-minute hold two degrees low, from minute 360, and reaches its top at `top`.
fn held_low(speed: Speed, top: Int) -> Firing {
  points: List<Point> = [
    (0, 20),
    (360, 1098),
    (370, 1098),
    (top, 1220),
    (top + 15, 1220),
    (top + 135, 800),
  ]
  fired([step("climb", 180, 1100, 10), step("top", speed, 1220, 15)], points)
}

test "a served hold isn't missed for want of its readings" {
  whole = each(held_low(60, 490), held_low(150, 418))
  expect rate(whole, needing(["climb"])) == :in_range
  expect rate(with_lost(whole, 358, 370, each("0", "")), needing(["climb"])) == :uncertain
}

fn burned(points: List<Point>) -> Firing {
  fired([step("burn", 60, 920, 120), step("top", 100, 1220, 15)], points)
}

test "a served hold isn't missed if the logger was off for all of it" {
  whole = burned([(0, 20), (900, 918), (1020, 918), (1200, 1220), (1215, 1220), (1335, 800)])
  expect said(with_gap(whole, 870, 1020), needing(["burn"]))
    == "uncertain; burn hold: held 0:00 of the 1:48 it needs, and perhaps the rest between readings"
}

test "a served hold isn't missed if the logger was off from its start until the kiln had dipped" {
  segments = [step("dry", 80, 100, 120), step("climb", 200, 1100), step("top", 60, 1220, 15)]
  var points: List<Point> = [(0, 20), (60, 100), (135, 100), (180, 60), (210, 100), (260, 100)]
  points.extend([(560, 1100), (680, 1220), (695, 1220), (815, 800)])
  expect rate(with_gap(fired(segments, points), 50, 180), needing(["dry"])) == :uncertain
}

test "a hold that couldn't have fitted in the lost time is still missed" {
  skipped = burned([(0, 20), (900, 920), (1080, 1220), (1095, 1220), (1215, 800)])
  expect rate(with_gap(skipped, 870, 900), needing(["burn"])) == :underfired
}

test "each of two holds is allowed the same lost time, though only one could have fitted in it" {
  segments = [
    step("dry", 120, 140, 60),
    step("burn", 120, 260, 60),
    step("climb", 180, 1100),
    step("top", 60, 1220, 15),
  ]
  var points: List<Point> = [(0, 20), (60, 140), (120, 140), (180, 260), (460, 1100)]
  points.extend([(580, 1220), (595, 1220), (715, 800)])
  (whole, pot) = (fired(segments, points), mug(30, 250))
  expect rate(whole, with_hold(pot, "dry")) == :in_range
  expect rate(whole, with_hold(pot, "burn")) == :underfired

  gapped = with_gap(whole, 50, 180)
  expect rate(gapped, with_hold(pot, each("dry", "burn"))) == :uncertain
  expect rate(gapped, Piece { ..pot, holds: needing(["dry", "burn"]).holds }) == :uncertain
  expect rate(gapped, with_hold(pot, "burn", 3 * 3600)) == :underfired
}

test "a served overshoot isn't missed if false readings hide its return" {
  points: List<Point> = [(0, 20), (360, 1100), (367, 1108), (370, 1100), (490, 1220), (610, 800)]
  whole = fired([step("climb", 180, 1100, 10), step("top", 60, 1220)], points)
  expect rate(whole, needing(["climb"])) == :in_range
  expect rate(with_lost(whole, 367, 376, "0"), needing(["climb"])) == :uncertain
}

type Pace = Int where 20 <= it <= 300
type Minutes = Int where 5 <= it <= 90
type Level = Int where -4 <= it <= 20

// A soak that the kiln reaches from 150° away, in a program with these paces.
data Paced { soak: Soak, paces: (Pace, Pace), minutes: Minutes }

fn Paced.start(self) -> Int { 200 + 9000.ceil_div(@paces.0) }

// The kiln keeps the program's paces, and goes through these points from the soak's start.
fn Paced.fired(self, stay: List<Point>) -> Firing {
  (origin, next) = @soak.ends(150)
  hold = step("soak", degrees(@paces.0), 800, @minutes)
  segments = @soak.program([hold], 150, degrees(@paces.1))

  // Its first and last steps are as long as the ramps take, wherever the soak is kept.
  (first, last) = (stay[0], stay[stay.size - 1])
  set_off = @start() - ((origin - first.1).abs().units * 60).ceil_div(@paces.0 * 100)
  ended = @start() + last.0 + ((next - last.1).abs().units * 60).ceil_div(@paces.1 * 100)
  var points: List<Point> = [(0, 20), (set_off, origin)]
  points.extend(stay.map(((minute, temperature)) => (@start() + minute, temperature)))
  points.extend([(ended, next), (ended + 100, 20)])
  fired(segments, points)
}

// The loss begins before the soak, and ends anywhere in it or after it. The kiln may dip halfway.
test "losing a served hold's start, or all of it, never makes it missed" (
  paced: Paced,
  level: Level,
  dips: Bool,
  before: u8,
  is_false: Bool,
) {
  (held, half) = (degrees(800 + level), paced.minutes / 2)
  dip: List<Point> = [(half, held), (half + 10, 770), (half + 30, held)]
  end = paced.minutes + if dips { 30 } else { 0 }
  whole = paced.fired([(0, held)] + (if dips { dip } else { [] }) + [(end, held)])
  if rate(whole, needing(["soak"])) != :in_range { return }

  // A kiln that climbs into an overshoot began its hold as it passed the target.
  coasting = if paced.soak.is_from_above { 0 } else { (max(level, 0) * 60).ceil_div(paced.paces.0) }
  for after in [1, 4, half, half + 10, half + 20, end - 2, end, end + 1, end + 3, end + 20] {
    firing = with_lost(
      whole,
      paced.start() - coasting - 1 - before % 60,
      paced.start() + after,
      if is_false { "0" } else { "" },
    )
    expect rate(firing, needing(["soak"])) != :underfired
  }
}

test "a skipped hold is still missed if less than half of its time is lost, anywhere" (
  paced: Paced,
  before: u8,
  is_false: Bool,
) {
  if paced.minutes < 10 { return }
  start = paced.start() + 10 - before % 100
  firing = with_lost(
    paced.fired([(0, 800)]),
    start,
    start + min(paced.minutes / 2, 15),
    if is_false { "0" } else { "" },
  )
  expect rate(firing, needing(["soak"])) == :underfired
}
