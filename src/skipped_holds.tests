// Whole firings, in which the kiln skips a hold, and a ramp mustn't pass for it.
import ./firing { Firing }
import ./helpers {
  Point, Ripple, degrees, fired, from_1200, glazed, in_whole_degrees, mug, needing, preheated_by,
  said, step, thick_mug, tired,
}
import ./rating { check_hold }
import ./soaks { ClimbSpeed, HoldMinutes, MinutesApart, OnTarget, Sequel, Soak, TiredSpeed }
import ./verdict { judge }

test "a slow climb that never paused is no preheat" {
  expect said(preheated_by([]), thick_mug())
    == "underfired; dry hold: held 0:00 of the 0:54 it needs"
}

test "a hold at the peak doesn't stand in for one that was skipped just below it" {
  segments = [step("soak", 180, 1200, 40), step("top", 120, 1220, 30)]
  firing = fired(segments, [(0, 20), (400, 1200), (410, 1220), (440, 1220), (560, 800)])
  expect said(firing, needing(["soak", "top"]))
    == "underfired; soak hold: held 0:00 of the 0:36 it needs"
}

test "a kiln that's switched off at the peak has no hold, however slowly it cools" {
  missed = "underfired; top hold: held 0:00 of the 0:13:30 it needs"
  expect said(glazed(15, [(480, 1220), (600, 800)]), mug(30, 200)) == missed
  expect said(glazed(15, [(480, 1220), (540, 1200), (660, 800)]), mug(30, 200)) == missed
}

test "a kiln that's switched off as it reaches a hold below the peak has no hold" {
  segments = [step("soak", 180, 800, 15), step("top", 60, 900)]
  firing = fired(segments, [(0, 500), (100, 800), (160, 780), (260, 500)])
  expect said(firing, needing(["soak"])).starts_with("underfired; soak hold: ")
}

test "slow cooling after switch-off is no hold, even in whole degrees" {
  firing = in_whole_degrees(glazed(15, [(480, 1220), (560, 1200), (680, 800)]))
  expect said(firing, mug(30, 200)).starts_with("underfired; top hold: ")
}

// The kiln reaches 1220° and at once falls at 8° an hour, and then quickly from `knee` on.
fn cooled_slowly_to(knee: Int) -> Firing {
  sped_up = 480 + (1220 - knee) * 60 / 8
  glazed(15, [(480, 1220), (sped_up, degrees(knee)), (sped_up + 120, 800)])
}

test "a quick fall doesn't make a hold of the slow cooling before it" {
  expect said(cooled_slowly_to(each(1210, 1200)), mug(30, 200))
    == "underfired; top hold: held 0:00 of the 0:13:30 it needs"
}

test "a quick fall that cuts the steps of slow cooling short makes no hold in whole degrees" {
  points: List<Point> = [(0, 440), (120, 800), (152, 792), (264, 680), (324, 20)]
  firing = in_whole_degrees(fired([step("soak", 180, 800, 15)], points, 3))
  expect said(firing, needing(["soak"])).starts_with("underfired; soak hold: ")
}

test "slow cooling that ends within tolerance looks like a sagging hold, which is a limit" {
  expect said(cooled_slowly_to(1216), mug(30, 200)) == "in range"
}

type MinutesEachDegree = Int where 2 <= it <= 20
type PastTolerance = Int where 8 <= it <= 20

test "a slow start that keeps its pace out of tolerance is no hold, whatever follows it" (
  pace: MinutesEachDegree,
  slow_degrees: PastTolerance,
  speed: ClimbSpeed,
  sequel: Sequel,
  minutes_apart: MinutesApart,
  is_whole: Bool,
) {
  way = if sequel == :climb { 1 } else { -1 }
  var segments = List.filled(1, step("soak", 180, 800, 15))
  if sequel != :off { segments.push(step("next", 120, degrees(800 + way * 120))) }

  sped_up = 120 + slow_degrees * pace
  ended = sped_up + (120 - slow_degrees) * 60 / speed
  points: List<Point> = [
    (0, 440),
    (120, 800),
    (sped_up, degrees(800 + way * slow_degrees)),
    (ended, degrees(800 + way * 120)),
    (ended + 60, 20),
  ]
  exact = fired(segments, points, minutes_apart)
  firing = if is_whole { in_whole_degrees(exact) } else { exact }
  expect judge(firing, needing(["soak"])).rating is :underfired | :uncertain
}

type AnySpeed = Int where 10 <= it <= 300

test "passing through the target at the ramps' own pace is never a hold" (
  soak: Soak,
  minutes_apart: MinutesApart,
  speeds: (AnySpeed, AnySpeed),
  planned: HoldMinutes,
) {
  firing =
    soak.fired([step("soak", 120, 800, planned)], speeds, stay: 0, minutes_apart: minutes_apart)
  expect said(firing, needing(["soak"])).starts_with("underfired; soak hold: ")
}

// The readings that round to the target itself do count, and they last six minutes at most here.
test "whole degrees neither make a hold of a slow ramp, nor unmake one that was level" (
  soak: Soak,
  minutes_apart: MinutesApart,
  speeds: (AnySpeed, AnySpeed),
  planned: HoldMinutes,
  level: OnTarget,
) {
  holds = [step("soak", 120, 800, planned)]
  skipped = in_whole_degrees(soak.fired(holds, speeds, stay: 0, minutes_apart: minutes_apart))
  expect judge(skipped, needing(["soak"])).rating != :in_range

  served = in_whole_degrees(soak.fired(holds, speeds, planned, level, level, minutes_apart))
  expect judge(served, needing(["soak"])).rating != :underfired
}

test "a hold that's skipped after a slow climb is plainly missed, if the log doesn't ripple" {
  expect said(from_1200(tired), mug(30, 200))
    == "underfired; top hold: held 0:00 of the 0:13:30 it needs"
}

test "a power cut late in the climb doesn't make a hold of the climb before it" {
  segments = [step("soak", 180, 1100, 30), step("top", 60, 1220)]
  points: List<Point> = [(0, 20), (360, 1100), (460, 1200), (490, 1090), (620, 1220), (750, 700)]
  firing = fired(segments, points)
  expect said(firing, needing(["soak"])) == "underfired; soak hold: held 0:00 of the 0:27 it needs"
  expect firing.outcomes[2].deviations == [:slow]
}

test "a second hold at the same temperature doesn't make a hold of the climb after it" {
  segments = [
    step("soak", 180, 800, 30),
    step("more", 180, each(800, 803), 30),
    step("top", 60, 900),
  ]
  firing = fired(segments, [(0, 20), (260, 800), (360, 900), (420, 500)])
  expect said(firing, needing(["soak"])) == "underfired; soak hold: held 0:00 of the 0:27 it needs"
}

test "a skipped hold doesn't pass if ripple lifts the climb out of tolerance just as its time is up" {
  segments = [step("soak", 180, 800, 20), step("more", none, 795, 20), step("top", 60, 870)]
  firing = fired(segments, [(0, 500), (100, 800), (380, 870), (440, 500)], 2)
  expect said(Ripple.random(0).over(firing), needing(["soak"]))
    .starts_with("uncertain; soak hold: ")
}

test "a skipped hold doesn't pass if a rippling climb falls back before it's clear of the hold" {
  segments = [step("soak", 180, 805, 20), step("top", 60, 867)]
  points: List<Point> = [(0, 500), (100, 800), (168, 817), (198, 803), (454, 867), (514, 500)]
  expect said(Ripple.wave(2).over(fired(segments, points, 2)), needing(["soak"]))
    .starts_with("uncertain; soak hold: ")
}

type Fall = Int where 0 <= it <= 700

// The kiln climbs straight through 800°, and goes on for long enough after its holds' time that the
// readings show it. Then it falls by any amount, and climbs to the top.
test "a climb that outlasts a skipped hold never confirms it, whatever comes next" (
  planned: HoldMinutes,
  second: OnTarget?,
  speed: TiredSpeed,
  fall: Fall,
  minutes_apart: MinutesApart,
  ripple: Ripple?,
) {
  var holds = List.filled(1, step("soak", 180, 800, planned))
  if second is some(target) { holds.push(step("more", none, target, 20)) }

  climbed = (planned + 30) * speed / 60 + 5
  (cut, top) = (100 + climbed * 60 / speed, degrees(850 + climbed))
  arrived = cut + 30 + (fall + 50) * 60 / speed
  points: List<Point> = [
    (0, 500),
    (100, 800),
    (cut, degrees(800 + climbed)),
    (cut + 30, degrees(800 + climbed - fall)),
    (arrived, top),
    (arrived + 60, 500),
  ]
  steady = fired(holds + [step("top", 60, top)], points, minutes_apart)
  firing = if ripple is some(kind) { kind.over(steady) } else { steady }

  // A fall that comes to rest on the second target may really serve that hold.
  for outcome in firing.outcomes.filter(stage => stage.first.time < cut * 60) {
    expect check_hold(firing, needing(["soak", "more"]), outcome)?.result != :served
  }
}
