// Whole firings, in which the kiln serves a hold, on target or above it.
import ./helpers {
  Point, degrees, fired, glazed, mug, needing, preheated, preheated_by, said, step, thick_mug,
}
import ./report { report }
import ./soaks { ClimbSpeed, HoldMinutes, MinutesApart, OnTarget, Overshoot, Percent, Soak }
import ./verdict { judge }

test "a preheat that runs hot until the climb is served" {
  firing = preheated_by([(65, 115), (120, 108)])
  expect said(firing, thick_mug()) == "in range"

  (dry, climb) = (firing.outcomes[1], firing.outcomes[2])
  expect (dry.first.time, dry.last.time) == (3600, 7200) and dry.deviations == [:overshot]
  expect climb.deviations == []
  expect report(firing, []).contains("recorded heat 71.48\n")
}

test "a preheat that runs hot and is cut short gets the time that it had" {
  firing = preheated([(65, 115), (80, 108), (413, 1100), (533, 1220), (548, 1220), (668, 800)])
  expect said(firing, thick_mug()) == "underfired; dry hold: held 0:20 of the 0:54 it needs"
}

// The kiln coasts for up to half of the hold, and keeps any part of what it gained.
test "a preheat that stops rising gets the time that it had, and no more" (
  held: HoldMinutes,
  crest: Overshoot,
  kept: Percent,
  coasting: Percent,
  speed: ClimbSpeed,
) {
  firing = preheated([
    (60 + max(min(held, 60) * coasting / 200, 1), degrees(100 + crest)),
    (60 + held, degrees(100 + crest * kept / 100)),
    (60 + held + 60_000 / speed, 1100),
  ])
  dry = firing.outcomes[1]
  expect dry.first.time == 3600 and (dry.last.time - (60 + held) * 60).abs() <= 180
}

test "a hold that runs within tolerance of the next target doesn't swallow the next hold" {
  segments = [step("soak", 180, 800, 35), step("top", 60, 810, 30)]
  points: List<Point> = [
    (0, 500),
    (101, 800),
    (102, 805),
    (136, 805),
    (142, 810),
    (172, 810),
    (262, 500),
  ]
  expect said(fired(segments, points, 4), needing(["soak", "top"])) == "in range"
}

test "a hold that sags just out of tolerance as it ends is still served" {
  expect said(glazed(120, [(480, 1220), (600, 1214.6), (720, 800)], 5), mug(30, 200)) == "in range"
}

test "a hold that was served on target never underfires a piece" (
  soak: Soak,
  minutes_apart: MinutesApart,
  speeds: (ClimbSpeed, ClimbSpeed),
  held: HoldMinutes,
  held_again: HoldMinutes?,
  first: OnTarget,
  last: OnTarget,
) {
  var holds = List.filled(1, step("soak", 120, 800, held))
  if held_again is some(minutes) { holds.push(step("more", none, 800, minutes)) }
  firing = soak.fired(holds, speeds, held + (held_again else 0), first, last, minutes_apart)
  for hold in holds {
    expect judge(firing, needing([hold.name])).rating != :underfired
  }
}

type Climb = Int where 10 <= it <= 300

// The kiln coasts for up to half of the hold, and then falls back, stays or creeps on. The next
// target may be lower than it coasted to, and the kiln may never set off for it.
test "a hold that was served above its target never underfires a piece" (
  held: HoldMinutes,
  crest: Overshoot,
  coasting: Percent,
  ending: Overshoot,
  climb: Climb,
  speed: ClimbSpeed,
  gives_out: Bool,
  minutes_apart: MinutesApart,
) {
  next = degrees(800 + climb)

  // With no climb left after it, a creep would be the log of a slow ramp, at its own pace.
  may_creep = not gives_out and ending + 5 < climb
  last = min(ending, if may_creep { crest + held / 20 } else { crest })
  var points: List<Point> = [
    (0, 500),
    (101, 800),
    (101 + max(held * coasting / 200, 1), degrees(800 + crest)),
    (101 + held, degrees(800 + last)),
  ]
  arrived = 101 + held + (climb - last).abs() * 60 / speed + 1
  if not gives_out { points.extend([(arrived, next), (arrived + 30, next)]) }
  points.push((arrived + 120, 500))

  segments = [step("soak", 180, 800, held), step("top", degrees(speed), next, 30)]
  firing = fired(segments, points, minutes_apart)
  top = judge(firing, needing(["top"])).rating
  expect gives_out or top != :underfired

  // This log is also that of a kiln that skipped the soak, and went straight to the top hold.
  if gives_out and top == :in_range { return }
  expect judge(firing, needing(["soak"])).rating != :underfired
}

test "an overshoot that's over within a served hold is the hold's, however late it comes" (
  held: HoldMinutes,
  crest: Overshoot,
  lateness: Percent,
) {
  began = 100 + (held - 10) * lateness / 100
  points: List<Point> = [
    (0, 500),
    (100, 800),
    (began, 800),
    (began + 5, degrees(800 + crest)),
    (began + 10, 800),
    (100 + held, 800),
    (200 + held, 900),
    (300 + held, 500),
  ]
  firing = fired([step("soak", 180, 800, held), step("top", 60, 900)], points)
  expect said(firing, needing(["soak"])) == "in range"
}

test "a hold that creeps by tenths of a degree is still level, even beside slow ramps" {
  firing = glazed(60, [(711, 1217), (774, 1218.5), (1074, 1118)], 2)
  expect said(firing, needing(["top"])) == "in range"
}
