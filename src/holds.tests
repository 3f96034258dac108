// Whole firings, judged by what the kiln did at its holds.
import random
import ./firing { Firing }
import ./helpers {
  Phase, Point, Ripple, degrees, fired, glazed, in_whole_degrees, model_ripples, mug, needing,
  offset_by, preheated, said, step, thick_mug, wave, with_blip, with_gap,
}
import ./kiln_log { KilnLog, Reading }
import ./rating { check_hold }
import ./report { report }
import ./soaks { Sequel, Soak }
import ./units { Degrees }
import ./verdict { judge }

// The rest of a preheated firing, from the end of its climb.
const finish: List<Point> = [(453, 1100), (573, 1220), (588, 1220), (708, 800)]

fn preheated_by(points: List<Point>) -> Firing { preheated(points + finish) }

test "a preheat that runs hot until the climb is served" {
  firing = preheated_by([(65, 115), (120, 108)])
  expect said(firing, thick_mug()) == "in range"

  (dry, climb) = (firing.outcomes[1], firing.outcomes[2])
  expect (dry.first.time, dry.last.time) == (3600, 7200) and dry.deviations == [:overshot]
  expect climb.deviations == []
  expect report(firing, []).contains("recorded heat 71.48\n")
}

test "a slow climb that never paused is no preheat" {
  expect said(preheated_by([]), thick_mug())
    == "underfired; dry hold: held 0:00 of the 0:54 it needs"
}

test "a preheat that runs hot and is cut short gets the time that it had" {
  firing = preheated([(65, 115), (80, 108), (413, 1100), (533, 1220), (548, 1220), (668, 800)])
  expect said(firing, thick_mug()) == "underfired; dry hold: held 0:20 of the 0:54 it needs"
}

type HoldMinutes = Int where 20 <= it <= 120
type Overshoot = Int where 0 <= it <= 30
type ClimbSpeed = Int where 60 <= it <= 300
type Percent = Int where 0 <= it <= 100

// The kiln coasts for up to half of the hold, and keeps any part of what it gained.
test "a preheat that stops rising gets the time that it had, and no more" (
  held: HoldMinutes,
  crest: Overshoot,
  kept: Percent,
  coasting: Percent,
  speed: ClimbSpeed,
) {
  firing = preheated([
    (60 + max(min(held, 60) * coasting / 200, 1), degrees(100 + crest)),
    (60 + held, degrees(100 + crest * kept / 100)),
    (60 + held + 60_000 / speed, 1100),
  ])
  dry = firing.outcomes[1]
  expect dry.first.time == 3600 and (dry.last.time - (60 + held) * 60).abs() <= 180
}

test "a kiln that settles from just below may have served its hold" {
  firing = glazed(60, [(480, 1217), (540, 1220), (660, 800)])
  expect said(firing, mug(30, 200)).starts_with("uncertain; top hold: ")
  expect report(firing, []).contains("recorded heat 112.96\n")
}

test "a kiln whose few readings on target happen to rise may have served its hold" {
  points: List<Point> = [(480, 1219.7), (485, 1219.8), (490, 1220.4), (495, 1209), (615, 800)]
  expect said(glazed(15, points, minutes_apart: 5), mug(30, 200))
    .starts_with("uncertain; top hold: ")
}

test "a kiln that's still creeping up from an overshoot as the climb begins may have served its hold" {
  expect said(preheated_by([(65, each(101, 110)), (120, 115)]), thick_mug())
    .starts_with("uncertain; dry hold: ")
}

test "a kiln that creeps to within tolerance of the next target and gives out may have served its hold" {
  segments = [step("soak", 180, 800, 20), step("top", 60, 810, 30)]
  firing = fired(segments, [(0, 500), (101, 800), (102, 805), (121, 806), (246, 500)], 2)
  expect said(firing, needing(["soak"])).starts_with("uncertain; soak hold: ")
}

test "a kiln that creeps half of the way to the next target may have served its hold" {
  segments = [step("soak", 180, 800, 80), step("top", 60, 810, 30)]
  points: List<Point> = [
    (0, 500),
    (101, 800),
    (102, 802),
    (181, 806),
    (185, 810),
    (216, 810),
    (306, 500),
  ]
  expect said(fired(segments, points, each(2, 5)), needing(["soak"]))
    .starts_with("uncertain; soak hold: ")
}

test "a kiln that coasts half of the way to the next target and creeps on may have served its hold" {
  segments = [step("soak", 180, 800, 60), step("top", 60, 822, 30)]
  firing = fired(segments, [(0, 500), (101, 800), (102, 811), (161, 814), (170, 822), (290, 500)])
  expect said(firing, needing(["soak"])).starts_with("uncertain; soak hold: ")
}

test "a kiln that coasts nearly all of the way to the next target may have served its hold" {
  segments = [step("soak", 180, 800, 28), step("top", 60, 810, 30)]
  firing = fired(segments, [(0, 500), (101, 800), (102, 809), (129, 810), (160, 810), (250, 500)])
  expect said(firing, needing(["soak"])).starts_with("uncertain; soak hold: ")
}

test "a kiln that dips as it settles from just below may have served its hold" {
  firing = glazed(60, [(480, 1216), (520, 1218), (521, 1210), (522, 1218), (540, 1220), (660, 800)])
  expect said(firing, mug(30, 200)).starts_with("uncertain; top hold: ")
}

test "a hold that runs within tolerance of the next target doesn't swallow the next hold" {
  segments = [step("soak", 180, 800, 35), step("top", 60, 810, 30)]
  points: List<Point> = [
    (0, 500),
    (101, 800),
    (102, 805),
    (136, 805),
    (142, 810),
    (172, 810),
    (262, 500),
  ]
  expect said(fired(segments, points, 4), needing(["soak", "top"])) == "in range"
}

test "a gap may hide the rest of an overshoot, unless the climb kept its pace through it" {
  expect said(with_gap(preheated_by([(65, 115), (120, 108)]), 65, 240), thick_mug())
    .starts_with("uncertain; dry hold: ")
  expect said(with_gap(preheated_by([]), 65, 240), thick_mug())
    .starts_with("underfired; dry hold: ")
}

test "a creep that makes the whole climb is taken for a slow ramp, which is the rule's limit" {
  segments = [step("soak", 180, 800, 60), step("top", 60, 810, 30)]
  points: List<Point> = [
    (0, 500),
    (101, 800),
    (124, 806),
    (161, 809),
    (163, 810),
    (193, 810),
    (283, 500),
  ]
  expect said(fired(segments, points), needing(["soak"])).starts_with("underfired; soak hold: ")
}

test "lingering for much less than a hold needs doesn't excuse it" {
  expect said(glazed(60, [(480, 1217), (520, 1220), (640, 800)]), mug(30, 200))
    .starts_with("underfired; top hold: ")
  expect said(preheated_by([(65, 110), (100, 115)]), thick_mug())
    .starts_with("underfired; dry hold: ")
  expect said(preheated_by([(110, 230), (120, 230)]), thick_mug())
    .starts_with("underfired; dry hold: ")
}

test "above its target, a kiln lingers just if it keeps under half of the climb's pace" {
  segments = [step("soak", 180, 800, 20), step("top", 60, 900)]
  slower = fired(segments, [(0, 500), (100, 800), (120, 809), (211, 900), (300, 500)], 2)
  expect said(slower, needing(["soak"])).starts_with("uncertain; soak hold: ")

  faster = fired(segments, [(0, 500), (100, 800), (120, 811), (209, 900), (300, 500)], 2)
  expect said(faster, needing(["soak"])).starts_with("underfired; soak hold: ")
}

test "a hold at the peak doesn't stand in for one that was skipped just below it" {
  segments = [step("soak", 180, 1200, 40), step("top", 120, 1220, 30)]
  firing = fired(segments, [(0, 20), (400, 1200), (410, 1220), (440, 1220), (560, 800)])
  expect said(firing, needing(["soak", "top"]))
    == "underfired; soak hold: held 0:00 of the 0:36 it needs"
}

test "a kiln that's switched off at the peak has no hold, however slowly it cools" {
  missed = "underfired; top hold: held 0:00 of the 0:13:30 it needs"
  expect said(glazed(15, [(480, 1220), (600, 800)]), mug(30, 200)) == missed
  expect said(glazed(15, [(480, 1220), (540, 1200), (660, 800)]), mug(30, 200)) == missed
}

test "a kiln that's switched off as it reaches a hold below the peak has no hold" {
  segments = [step("soak", 180, 800, 15), step("top", 60, 900)]
  firing = fired(segments, [(0, 500), (100, 800), (160, 780), (260, 500)])
  expect said(firing, needing(["soak"])).starts_with("underfired; soak hold: ")
}

test "slow cooling after switch-off is no hold, even in whole degrees" {
  firing = in_whole_degrees(glazed(15, [(480, 1220), (560, 1200), (680, 800)]))
  expect said(firing, mug(30, 200)).starts_with("underfired; top hold: ")
}

// The kiln reaches 1220° and at once falls at 8° an hour, and then quickly from `knee` on.
fn cooled_slowly_to(knee: Int) -> Firing {
  sped_up = 480 + (1220 - knee) * 60 / 8
  glazed(15, [(480, 1220), (sped_up, degrees(knee)), (sped_up + 120, 800)])
}

test "a quick fall doesn't make a hold of the slow cooling before it" {
  expect said(cooled_slowly_to(each(1210, 1200)), mug(30, 200))
    == "underfired; top hold: held 0:00 of the 0:13:30 it needs"
}

test "a quick fall that cuts the steps of slow cooling short makes no hold in whole degrees" {
  points: List<Point> = [(0, 440), (120, 800), (152, 792), (264, 680), (324, 20)]
  firing = in_whole_degrees(fired([step("soak", 180, 800, 15)], points, 3))
  expect said(firing, needing(["soak"])).starts_with("underfired; soak hold: ")
}

test "slow cooling that ends within tolerance looks like a sagging hold, which is a limit" {
  expect said(cooled_slowly_to(1216), mug(30, 200)) == "in range"
}

test "a hold that sags just out of tolerance as it ends is still served" {
  expect said(glazed(120, [(480, 1220), (600, 1214.6), (720, 800)], 5), mug(30, 200)) == "in range"
}

type MinutesApart = Int where 1 <= it <= 5
type MinutesEachDegree = Int where 2 <= it <= 20
type PastTolerance = Int where 8 <= it <= 20

test "a slow start that keeps its pace out of tolerance is no hold, whatever follows it" (
  pace: MinutesEachDegree,
  slow_degrees: PastTolerance,
  speed: ClimbSpeed,
  sequel: Sequel,
  minutes_apart: MinutesApart,
  is_whole: Bool,
) {
  way = if sequel == :climb { 1 } else { -1 }
  var segments = List.filled(1, step("soak", 180, 800, 15))
  if sequel != :off { segments.push(step("next", 120, degrees(800 + way * 120))) }

  sped_up = 120 + slow_degrees * pace
  ended = sped_up + (120 - slow_degrees) * 60 / speed
  points: List<Point> = [
    (0, 440),
    (120, 800),
    (sped_up, degrees(800 + way * slow_degrees)),
    (ended, degrees(800 + way * 120)),
    (ended + 60, 20),
  ]
  exact = fired(segments, points, minutes_apart)
  firing = if is_whole { in_whole_degrees(exact) } else { exact }
  expect judge(firing, needing(["soak"])).rating is :underfired | :uncertain
}

type OnTarget = Degrees where 795 <= it <= 805

test "a hold that was served on target never underfires a piece" (
  soak: Soak,
  minutes_apart: MinutesApart,
  speeds: (ClimbSpeed, ClimbSpeed),
  held: HoldMinutes,
  held_again: HoldMinutes?,
  first: OnTarget,
  last: OnTarget,
) {
  var holds = List.filled(1, step("soak", 120, 800, held))
  if held_again is some(minutes) { holds.push(step("more", none, 800, minutes)) }
  firing = soak.fired(holds, speeds, held + (held_again else 0), first, last, minutes_apart)
  for hold in holds {
    expect judge(firing, needing([hold.name])).rating != :underfired
  }
}

type Climb = Int where 10 <= it <= 300

// The kiln coasts for up to half of the hold, and then falls back, stays or creeps on. The next
// target may be lower than it coasted to, and the kiln may never set off for it.
test "a hold that was served above its target never underfires a piece" (
  held: HoldMinutes,
  crest: Overshoot,
  coasting: Percent,
  ending: Overshoot,
  climb: Climb,
  speed: ClimbSpeed,
  gives_out: Bool,
  minutes_apart: MinutesApart,
) {
  next = degrees(800 + climb)

  // With no climb left after it, a creep would be the log of a slow ramp, at its own pace.
  may_creep = not gives_out and ending + 5 < climb
  last = min(ending, if may_creep { crest + held / 20 } else { crest })
  var points: List<Point> = [
    (0, 500),
    (101, 800),
    (101 + max(held * coasting / 200, 1), degrees(800 + crest)),
    (101 + held, degrees(800 + last)),
  ]
  arrived = 101 + held + (climb - last).abs() * 60 / speed + 1
  if not gives_out { points.extend([(arrived, next), (arrived + 30, next)]) }
  points.push((arrived + 120, 500))

  segments = [step("soak", 180, 800, held), step("top", degrees(speed), next, 30)]
  firing = fired(segments, points, minutes_apart)
  top = judge(firing, needing(["top"])).rating
  expect gives_out or top != :underfired

  // This log is also that of a kiln that skipped the soak, and went straight to the top hold.
  if gives_out and top == :in_range { return }
  expect judge(firing, needing(["soak"])).rating != :underfired
}

type AnySpeed = Int where 10 <= it <= 300

test "passing through the target at the ramps' own pace is never a hold" (
  soak: Soak,
  minutes_apart: MinutesApart,
  speeds: (AnySpeed, AnySpeed),
  planned: HoldMinutes,
) {
  firing =
    soak.fired([step("soak", 120, 800, planned)], speeds, stay: 0, minutes_apart: minutes_apart)
  expect said(firing, needing(["soak"])).starts_with("underfired; soak hold: ")
}

// The readings that round to the target itself do count, and they last six minutes at most here.
test "whole degrees neither make a hold of a slow ramp, nor unmake one that was level" (
  soak: Soak,
  minutes_apart: MinutesApart,
  speeds: (AnySpeed, AnySpeed),
  planned: HoldMinutes,
  level: OnTarget,
) {
  holds = [step("soak", 120, 800, planned)]
  skipped = in_whole_degrees(soak.fired(holds, speeds, stay: 0, minutes_apart: minutes_apart))
  expect judge(skipped, needing(["soak"])).rating != :in_range

  served = in_whole_degrees(soak.fired(holds, speeds, planned, level, level, minutes_apart))
  expect judge(served, needing(["soak"])).rating != :underfired
}

test "falling past the target of a cooling ramp is a dip, which pauses the hold's clock" {
  segments = [step("top", 180, 900), step("soak", 120, 800, 30)]
  points: List<Point> = [
    (0, 600),
    (100, 900),
    (150, 800),
    (151, 780),
    (169, 780),
    (170, 800),
    (180, 800),
    (210, 500),
  ]
  firing = fired(segments, points)
  expect firing.outcomes[2].deviations == [:cut_short, :dipped]
  expect said(firing, needing(["soak"])) == "underfired; soak hold: held 0:10 of the 0:27 it needs"
}

// A glaze firing that keeps to its plan as far as 1200°.
fn from_1200(points: List<Point>, hold_minutes: Int = 15) -> Firing {
  start: List<Point> = [(460, 1200)]
  glazed(hold_minutes, start + points)
}

// The kiln climbs its last 20° at 15° an hour, and shuts off at the peak.
const tired: List<Point> = [(540, 1220), (660, 800)]

test "ripple on a slow climb is no hold, and stays in the peak and the heat" {
  firing = offset_by(from_1200(tired), wave)
  expect said(firing, mug(30, 200)).starts_with("uncertain; top hold: ")
  expect firing.outcomes[2].deviations is [:not_seen] | [:maybe_short]
  expect report(firing, []).contains("Peak 1221°, recorded heat 105.69\n")
}

test "a hold that's skipped after a slow climb is plainly missed, if the log doesn't ripple" {
  expect said(from_1200(tired), mug(30, 200))
    == "underfired; top hold: held 0:00 of the 0:13:30 it needs"
}

test "ripple doesn't make up the rest of a hold that was cut short" {
  firing = offset_by(from_1200([(520, 1220), (525, 1220), (645, 800)]), wave)
  expect said(firing, mug(30, 200)).starts_with("uncertain; top hold: ")
  expect firing.outcomes[2].deviations == [:maybe_short]
}

test "ripple on slow cooling after switch-off is no hold" {
  firing = offset_by(from_1200([(480, 1220), (560, 1200), (680, 800)]), wave)
  expect said(firing, mug(30, 200)).starts_with("uncertain; top hold: ")
  expect firing.outcomes[2].deviations is [:not_seen] | [:maybe_short]
}

test "a hold that was served stays in range under ripple" {
  after_slow_climb = offset_by(from_1200([(540, 1220), (555, 1220), (675, 800)]), wave)
  expect said(after_slow_climb, mug(30, 200)) == "in range"

  on_time = offset_by(from_1200([(480, 1220), (495, 1220), (615, 800)]), wave)
  expect said(on_time, mug(30, 200)) == "in range" and on_time.outcomes[2].deviations == []

  just_below = offset_by(from_1200([(477, 1217), (537, 1217), (657, 800)], 60), wave)
  expect said(just_below, mug(30, 200)) == "in range"
}

test "ripple doesn't flatten a gentle peak into a hold" {
  firing = from_1200([(580, 1220), (700, 1200), (820, 800)])
  expect said(offset_by(firing, wave), needing(["top"])).starts_with("uncertain; top hold: ")
}

test "ripple doesn't flatten a slow climb from a skipped hold to one just above it" {
  segments = [step("soak", 180, 800, 15), step("top", 60, 807, 30)]
  firing =
    offset_by(fired(segments, [(0, 50), (250, 800), (278, 807), (308, 807), (400, 500)]), wave)
  expect said(firing, needing(["soak"])).starts_with("uncertain; soak hold: ")
  expect said(firing, needing(["top"])) == "in range"
}

test "a rippling log still shows that a hold was missed, if the ramps left no time for it" {
  expect said(offset_by(from_1200([(480, 1220), (600, 800)]), wave), mug(30, 200))
    .starts_with("underfired; top hold: ")
  expect said(offset_by(from_1200(tired, 60), wave), mug(30, 200))
    .starts_with("underfired; top hold: ")
  expect said(offset_by(preheated_by([]), wave), thick_mug()).starts_with("underfired; dry hold: ")
}

test "under ripple, a hold keeps its overshoot, and a sag that it recovers from" {
  expect said(offset_by(preheated_by([(65, 115), (120, 108)]), wave), thick_mug()) == "in range"

  segments = [step("soak", 180, 800, 20), step("top", 120, 900)]
  brief = fired(segments, [(0, 500), (100, 800), (104, 810), (120, 810), (165, 900), (265, 500)])
  expect said(offset_by(brief, wave), needing(["soak"])) == "in range"

  sagged = from_1200([(480, 1220), (485, 1216), (510, 1220), (540, 1220), (660, 800)], 60)
  expect said(offset_by(sagged, wave), mug(30, 200)) == "in range"
}

// As slow as the tired kiln, or faster.
type TiredSpeed = Int where 15 <= it <= 300

test "ripple never confirms a hold that was skipped, or that got a third of its time or less" (
  soak: Soak,
  minutes_apart: MinutesApart,
  speeds: (TiredSpeed, TiredSpeed),
  planned: HoldMinutes,
  share: Percent,
  ripple: Ripple,
) {
  holds = [step("soak", 120, 800, planned)]
  firing = ripple.over(
    soak.fired(holds, speeds, stay: planned * share / 300, minutes_apart: minutes_apart)
  )
  expect judge(firing, needing(["soak"])).rating is :underfired | :uncertain
  expect firing.outcomes[2].deviations.any(found => found is :not_seen | :cut_short | :maybe_short)
}

type WellOnTarget = Degrees where 797 <= it <= 803

test "ripple never unconfirms a hold that was read each minute, and had ten to spare" (
  soak: Soak,
  speeds: (TiredSpeed, TiredSpeed),
  planned: HoldMinutes,
  level: WellOnTarget,
  ripple: Ripple,
) {
  holds = [step("soak", 120, 800, planned)]
  firing = soak.fired(holds, speeds, planned + 10, level, level)
  expect said(ripple.over(firing), needing(["soak"])) == "in range"
}

test "under a wave, each end of a hold is fitted to within two minutes" (
  soak: Soak,
  speeds: (TiredSpeed, TiredSpeed),
  held: HoldMinutes,
  phase: Phase,
) {
  steady = soak.fired([step("soak", 120, 800, held)], speeds, held)
  hold = Ripple.wave(phase).over(steady).outcomes[2]
  began = 60 + 6000 / speeds.0
  expect (hold.first.time - began * 60).abs() <= 120
  expect (hold.last.time - (began + held) * 60).abs() <= 120
}

test "ripple at the very edge of the tolerance is no proof of a dip" {
  firing = from_1200([(475, 1215), (535, 1215), (655, 800)], 60)
  expect said(firing, mug(30, 200)) == "in range"
  expect said(offset_by(firing, [1, -1, -1]), mug(30, 200)).starts_with("uncertain; top hold: ")
}

test "ripple at the edge of the tolerance is no proof of a dip in a short log, which barely shows it" {
  soak = Soak { is_from_above: false, sequel: :off }
  firing = soak.fired([step("soak", 120, 800, 20)], (286, 62), 20, 795, 795, minutes_apart: 3)
  expect said(Ripple.whole(19).over(firing), needing(["soak"]))
    .starts_with("uncertain; soak hold: ")
}

test "under ripple, a kiln that stalls two degrees outside the tolerance has still missed its hold" {
  firing = offset_by(from_1200([(473, 1213), (593, 1213), (713, 800)]), wave)
  expect said(firing, mug(30, 200)).starts_with("underfired; top hold: ")
}

test "ripple may hide the pause at the top of an overshoot" {
  segments = [step("soak", 180, 800, 20), step("top", 30, 900)]
  points: List<Point> = [(0, 700), (100, 800), (110, 812), (120, 812), (296, 900), (356, 500)]
  firing = Ripple.wave(each(0, 1, 2, 3)).over(fired(segments, points))
  expect judge(firing, needing(["soak"])).rating is :in_range | :uncertain
}

// A short log's ripple can round to the whole-degree log of a steady kiln that stalled just outside
// the tolerance.
fn looks_like_a_stall(steady: [Reading], logged: [Reading]) -> Bool {
  is_put_off_target = any at in 0..logged.size {
    (steady[at].temperature - 800).abs() <= 5 and (logged[at].temperature - 800).abs() > 5
  }

  logged.size < 100 and is_put_off_target and not model_ripples(logged)
}

test "a short log whose ripple rounds to a stall is judged as one, which is the rule's limit" {
  soak = Soak { is_from_above: false, sequel: :off }
  steady = soak.fired([step("soak", 120, 800, 20)], (157, 207), 20, 795, 795, minutes_apart: 5)
  firing = Ripple.whole(462).over(steady)
  expect looks_like_a_stall(steady.log.readings, firing.log.readings)
  expect judge(firing, needing(["soak"])).rating == :underfired
}

test "under ripple, a hold that was served on target never underfires a piece" (
  soak: Soak,
  minutes_apart: MinutesApart,
  speeds: (ClimbSpeed, ClimbSpeed),
  held: HoldMinutes,
  first: OnTarget,
  last: OnTarget,
  ripple: Ripple,
) {
  steady = soak.fired([step("soak", 120, 800, held)], speeds, held, first, last, minutes_apart)
  firing = ripple.over(steady)
  expect firing.log.ripples == model_ripples(firing.log.readings)

  if ripple is :whole(_) and looks_like_a_stall(steady.log.readings, firing.log.readings) { return }
  expect judge(firing, needing(["soak"])).rating != :underfired
}

// The kiln coasts for up to half of the hold, and keeps any part of what it gained.
test "under ripple, a hold that was served above its target never underfires a piece" (
  held: HoldMinutes,
  crest: Overshoot,
  kept: Percent,
  coasting: Percent,
  speed: TiredSpeed,
  minutes_apart: MinutesApart,
  ripple: Ripple,
) {
  arrived = 100 + held + 6000 / speed
  points: List<Point> = [
    (0, 700),
    (100, 800),
    (100 + max(held * coasting / 200, 1), degrees(800 + crest)),
    (100 + held, degrees(800 + crest * kept / 100)),
    (arrived, 900),
    (arrived + 60, 500),
  ]
  firing = fired([step("soak", 60, 800, held), step("top", 60, 900)], points, minutes_apart)
  expect judge(ripple.over(firing), needing(["soak"])).rating != :underfired
}

test "a power cut late in the climb doesn't make a hold of the climb before it" {
  segments = [step("soak", 180, 1100, 30), step("top", 60, 1220)]
  points: List<Point> = [(0, 20), (360, 1100), (460, 1200), (490, 1090), (620, 1220), (750, 700)]
  firing = fired(segments, points)
  expect said(firing, needing(["soak"])) == "underfired; soak hold: held 0:00 of the 0:27 it needs"
  expect firing.outcomes[2].deviations == [:slow]
}

test "a second hold at the same temperature doesn't make a hold of the climb after it" {
  segments = [
    step("soak", 180, 800, 30),
    step("more", 180, each(800, 803), 30),
    step("top", 60, 900),
  ]
  firing = fired(segments, [(0, 20), (260, 800), (360, 900), (420, 500)])
  expect said(firing, needing(["soak"])) == "underfired; soak hold: held 0:00 of the 0:27 it needs"
}

test "a skipped hold doesn't pass if ripple lifts the climb out of tolerance just as its time is up" {
  segments = [step("soak", 180, 800, 20), step("more", none, 795, 20), step("top", 60, 870)]
  firing = fired(segments, [(0, 500), (100, 800), (380, 870), (440, 500)], 2)
  expect said(Ripple.random(0).over(firing), needing(["soak"]))
    .starts_with("uncertain; soak hold: ")
}

test "a skipped hold doesn't pass if a rippling climb falls back before it's clear of the hold" {
  segments = [step("soak", 180, 805, 20), step("top", 60, 867)]
  points: List<Point> = [(0, 500), (100, 800), (168, 817), (198, 803), (454, 867), (514, 500)]
  expect said(Ripple.wave(2).over(fired(segments, points, 2)), needing(["soak"]))
    .starts_with("uncertain; soak hold: ")
}

test "an overshoot that's over within a served hold is the hold's, however late it comes" (
  held: HoldMinutes,
  crest: Overshoot,
  lateness: Percent,
) {
  began = 100 + (held - 10) * lateness / 100
  points: List<Point> = [
    (0, 500),
    (100, 800),
    (began, 800),
    (began + 5, degrees(800 + crest)),
    (began + 10, 800),
    (100 + held, 800),
    (200 + held, 900),
    (300 + held, 500),
  ]
  firing = fired([step("soak", 180, 800, held), step("top", 60, 900)], points)
  expect said(firing, needing(["soak"])) == "in range"
}

type Fall = Int where 0 <= it <= 700

// The kiln climbs straight through 800°, and goes on for long enough after its holds' time that the
// readings show it. Then it falls by any amount, and climbs to the top.
test "a climb that outlasts a skipped hold never confirms it, whatever comes next" (
  planned: HoldMinutes,
  second: OnTarget?,
  speed: TiredSpeed,
  fall: Fall,
  minutes_apart: MinutesApart,
  ripple: Ripple?,
) {
  var holds = List.filled(1, step("soak", 180, 800, planned))
  if second is some(target) { holds.push(step("more", none, target, 20)) }

  climbed = (planned + 30) * speed / 60 + 5
  (cut, top) = (100 + climbed * 60 / speed, degrees(850 + climbed))
  arrived = cut + 30 + (fall + 50) * 60 / speed
  points: List<Point> = [
    (0, 500),
    (100, 800),
    (cut, degrees(800 + climbed)),
    (cut + 30, degrees(800 + climbed - fall)),
    (arrived, top),
    (arrived + 60, 500),
  ]
  steady = fired(holds + [step("top", 60, top)], points, minutes_apart)
  firing = if ripple is some(kind) { kind.over(steady) } else { steady }

  // A fall that comes to rest on the second target may really serve that hold.
  for outcome in firing.outcomes.filter(stage => stage.first.time < cut * 60) {
    expect check_hold(firing, needing(["soak", "more"]), outcome)?.result != :served
  }
}

test "one reading that's a degree too high makes no hold of a slow climb, or of slow cooling" {
  expect judge(with_blip(from_1200(tired), 521, 1), mug(30, 200)).rating != :in_range

  cooled = from_1200([(480, 1220), (560, 1200), (680, 800)])
  expect judge(with_blip(cooled, 496, 1), mug(30, 200)).rating != :in_range
}

test "a logger that flickers once between two whole degrees makes no hold of a slow climb" {
  firing = with_blip(in_whole_degrees(from_1200(tired)), 515, -1)
  expect judge(firing, mug(30, 200)).rating != :in_range
}

test "two stray readings that make slow cooling look quick don't pass a skipped hold" {
  soak = Soak { is_from_above: false, sequel: :off }
  steady = in_whole_degrees(soak.fired([step("soak", 120, 800, 20)], (17, 16), stay: 0))
  expect judge(with_blip(with_blip(steady, 434, -1), 441, -1), needing(["soak"])).rating
    != :in_range
}

test "a stray reading that's the last within tolerance on a slow climb doesn't pass a skipped hold" {
  soak = Soak { is_from_above: false, sequel: :climb }
  steady = in_whole_degrees(soak.fired([step("soak", 120, 800, 20)], (26, 19), stay: 0))
  expect judge(with_blip(steady, 307, -1), needing(["soak"])).rating != :in_range
}

test "a hold that creeps by tenths of a degree is still level, even beside slow ramps" {
  firing = glazed(60, [(711, 1217), (774, 1218.5), (1074, 1118)], 2)
  expect said(firing, needing(["top"])) == "in range"
}

type SlowSpeed = Int where 15 <= it <= 30

test "however slight or seldom a logger's wavering, it never confirms a skipped hold" (
  soak: Soak,
  speeds: (SlowSpeed, SlowSpeed),
  seed: u32,
  is_whole: Bool,
) {
  steady = soak.fired([step("soak", 120, 800, 20)], speeds, stay: 0)
  var rng = random.new(seed)
  for hundredths in [10, 30, 50, 100] {
    for one_in in [1, 10, 100] {
      offsets = steady.log.readings.map(_ => {
        Degrees.units(
          if rng.below(one_in) == 0 { rng.below(2 * hundredths + 1) - hundredths } else { 0 }
        )
      })

      wavering = offset_by(steady, offsets)
      firing = if is_whole { in_whole_degrees(wavering) } else { wavering }
      expect judge(firing, needing(["soak"])).rating is :underfired | :uncertain
    }
  }
}
