// Whole firings, whose readings ripple around a hold.
import ./helpers {
  Phase, Point, Ripple, degrees, fired, from_1200, model_ripples, mug, needing, offset_by,
  preheated_by, said, step, thick_mug, tired, wave,
}
import ./kiln_log { Reading }
import ./report { report }
import ./soaks {
  ClimbSpeed, HoldMinutes, MinutesApart, OnTarget, Overshoot, Percent, Soak, TiredSpeed,
}
import ./units { Degrees }
import ./verdict { judge }

test "ripple on a slow climb is no hold, and stays in the peak and the heat" {
  firing = offset_by(from_1200(tired), wave)
  expect said(firing, mug(30, 200)).starts_with("uncertain; top hold: ")
  expect firing.outcomes[2].deviations is [:not_seen] | [:maybe_short]
  expect report(firing, []).contains("Peak 1221°, recorded heat 105.69\n")
}

test "ripple doesn't make up the rest of a hold that was cut short" {
  firing = offset_by(from_1200([(520, 1220), (525, 1220), (645, 800)]), wave)
  expect said(firing, mug(30, 200)).starts_with("uncertain; top hold: ")
  expect firing.outcomes[2].deviations == [:maybe_short]
}

test "ripple on slow cooling after switch-off is no hold" {
  firing = offset_by(from_1200([(480, 1220), (560, 1200), (680, 800)]), wave)
  expect said(firing, mug(30, 200)).starts_with("uncertain; top hold: ")
  expect firing.outcomes[2].deviations is [:not_seen] | [:maybe_short]
}

test "a hold that was served stays in range under ripple" {
  after_slow_climb = offset_by(from_1200([(540, 1220), (555, 1220), (675, 800)]), wave)
  expect said(after_slow_climb, mug(30, 200)) == "in range"

  on_time = offset_by(from_1200([(480, 1220), (495, 1220), (615, 800)]), wave)
  expect said(on_time, mug(30, 200)) == "in range" and on_time.outcomes[2].deviations == []

  just_below = offset_by(from_1200([(477, 1217), (537, 1217), (657, 800)], 60), wave)
  expect said(just_below, mug(30, 200)) == "in range"
}

test "ripple doesn't flatten a gentle peak into a hold" {
  firing = from_1200([(580, 1220), (700, 1200), (820, 800)])
  expect said(offset_by(firing, wave), needing(["top"])).starts_with("uncertain; top hold: ")
}

test "ripple doesn't flatten a slow climb from a skipped hold to one just above it" {
  segments = [step("soak", 180, 800, 15), step("top", 60, 807, 30)]
  firing =
    offset_by(fired(segments, [(0, 50), (250, 800), (278, 807), (308, 807), (400, 500)]), wave)
  expect said(firing, needing(["soak"])).starts_with("uncertain; soak hold: ")
  expect said(firing, needing(["top"])) == "in range"
}

test "a rippling log still shows that a hold was missed, if the ramps left no time for it" {
  expect said(offset_by(from_1200([(480, 1220), (600, 800)]), wave), mug(30, 200))
    .starts_with("underfired; top hold: ")
  expect said(offset_by(from_1200(tired, 60), wave), mug(30, 200))
    .starts_with("underfired; top hold: ")
  expect said(offset_by(preheated_by([]), wave), thick_mug()).starts_with("underfired; dry hold: ")
}

test "under ripple, a hold keeps its overshoot, and a sag that it recovers from" {
  expect said(offset_by(preheated_by([(65, 115), (120, 108)]), wave), thick_mug()) == "in range"

  segments = [step("soak", 180, 800, 20), step("top", 120, 900)]
  brief = fired(segments, [(0, 500), (100, 800), (104, 810), (120, 810), (165, 900), (265, 500)])
  expect said(offset_by(brief, wave), needing(["soak"])) == "in range"

  sagged = from_1200([(480, 1220), (485, 1216), (510, 1220), (540, 1220), (660, 800)], 60)
  expect said(offset_by(sagged, wave), mug(30, 200)) == "in range"
}

test "ripple never confirms a hold that was skipped, or that got a third of its time or less" (
  soak: Soak,
  minutes_apart: MinutesApart,
  speeds: (TiredSpeed, TiredSpeed),
  planned: HoldMinutes,
  share: Percent,
  ripple: Ripple,
) {
  holds = [step("soak", 120, 800, planned)]
  firing = ripple.over(
    soak.fired(holds, speeds, stay: planned * share / 300, minutes_apart: minutes_apart)
  )
  expect judge(firing, needing(["soak"])).rating is :underfired | :uncertain
  expect firing.outcomes[2].deviations.any(found => found is :not_seen | :cut_short | :maybe_short)
}

type WellOnTarget = Degrees where 797 <= it <= 803

test "ripple never unconfirms a hold that was read each minute, and had ten to spare" (
  soak: Soak,
  speeds: (TiredSpeed, TiredSpeed),
  planned: HoldMinutes,
  level: WellOnTarget,
  ripple: Ripple,
) {
  holds = [step("soak", 120, 800, planned)]
  firing = soak.fired(holds, speeds, planned + 10, level, level)
  expect said(ripple.over(firing), needing(["soak"])) == "in range"
}

test "under a wave, each end of a hold is fitted to within two minutes" (
  soak: Soak,
  speeds: (TiredSpeed, TiredSpeed),
  held: HoldMinutes,
  phase: Phase,
) {
  steady = soak.fired([step("soak", 120, 800, held)], speeds, held)
  hold = Ripple.wave(phase).over(steady).outcomes[2]
  began = 60 + 6000 / speeds.0
  expect (hold.first.time - began * 60).abs() <= 120
  expect (hold.last.time - (began + held) * 60).abs() <= 120
}

test "ripple at the very edge of the tolerance is no proof of a dip" {
  firing = from_1200([(475, 1215), (535, 1215), (655, 800)], 60)
  expect said(firing, mug(30, 200)) == "in range"
  expect said(offset_by(firing, [1, -1, -1]), mug(30, 200)).starts_with("uncertain; top hold: ")
}

test "ripple at the edge of the tolerance is no proof of a dip in a short log, which barely shows it" {
  soak = Soak { is_from_above: false, sequel: :off }
  firing = soak.fired([step("soak", 120, 800, 20)], (286, 62), 20, 795, 795, minutes_apart: 3)
  expect said(Ripple.whole(19).over(firing), needing(["soak"]))
    .starts_with("uncertain; soak hold: ")
}

test "under ripple, a kiln that stalls two degrees outside the tolerance has still missed its hold" {
  firing = offset_by(from_1200([(473, 1213), (593, 1213), (713, 800)]), wave)
  expect said(firing, mug(30, 200)).starts_with("underfired; top hold: ")
}

test "ripple may hide the pause at the top of an overshoot" {
  segments = [step("soak", 180, 800, 20), step("top", 30, 900)]
  points: List<Point> = [(0, 700), (100, 800), (110, 812), (120, 812), (296, 900), (356, 500)]
  firing = Ripple.wave(each(0, 1, 2, 3)).over(fired(segments, points))
  expect judge(firing, needing(["soak"])).rating is :in_range | :uncertain
}

// A short log's ripple can round to the whole-degree log of a steady kiln that stalled just outside
// the tolerance.
fn looks_like_a_stall(steady: [Reading], logged: [Reading]) -> Bool {
  is_put_off_target = any at in 0..logged.size {
    (steady[at].temperature - 800).abs() <= 5 and (logged[at].temperature - 800).abs() > 5
  }

  logged.size < 100 and is_put_off_target and not model_ripples(logged)
}

test "a short log whose ripple rounds to a stall is judged as one, which is the rule's limit" {
  soak = Soak { is_from_above: false, sequel: :off }
  steady = soak.fired([step("soak", 120, 800, 20)], (157, 207), 20, 795, 795, minutes_apart: 5)
  firing = Ripple.whole(462).over(steady)
  expect looks_like_a_stall(steady.log.readings, firing.log.readings)
  expect judge(firing, needing(["soak"])).rating == :underfired
}

test "under ripple, a hold that was served on target never underfires a piece" (
  soak: Soak,
  minutes_apart: MinutesApart,
  speeds: (ClimbSpeed, ClimbSpeed),
  held: HoldMinutes,
  first: OnTarget,
  last: OnTarget,
  ripple: Ripple,
) {
  steady = soak.fired([step("soak", 120, 800, held)], speeds, held, first, last, minutes_apart)
  firing = ripple.over(steady)
  expect firing.log.ripples == model_ripples(firing.log.readings)

  if ripple is :whole(_) and looks_like_a_stall(steady.log.readings, firing.log.readings) { return }
  expect judge(firing, needing(["soak"])).rating != :underfired
}

// The kiln coasts for up to half of the hold, and keeps any part of what it gained.
test "under ripple, a hold that was served above its target never underfires a piece" (
  held: HoldMinutes,
  crest: Overshoot,
  kept: Percent,
  coasting: Percent,
  speed: TiredSpeed,
  minutes_apart: MinutesApart,
  ripple: Ripple,
) {
  arrived = 100 + held + 6000 / speed
  points: List<Point> = [
    (0, 700),
    (100, 800),
    (100 + max(held * coasting / 200, 1), degrees(800 + crest)),
    (100 + held, degrees(800 + crest * kept / 100)),
    (arrived, 900),
    (arrived + 60, 500),
  ]
  firing = fired([step("soak", 60, 800, held), step("top", 60, 900)], points, minutes_apart)
  expect judge(ripple.over(firing), needing(["soak"])).rating != :underfired
}
