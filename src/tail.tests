// Whole firings, whose logs end while the clay is still maturing.
import ./firing { Firing }
import ./helpers {
  Point, Program, Ripple, carried_out, degrees, fired, glazed, judged_by, logged, mug, needing,
  said, segments_of, step, with_blip, with_gap,
}
import ./maturity { Heat, Maturity, heat_of }
import ./piece { Piece }
import ./rating { rate }
import ./report { report }
import ./tolerances { Tolerances }
import ./units { Degrees }

// After its peak, this program drops to 1110° and cools at 10° an hour.
fn cooled_slowly(points: List<Point>) -> Firing {
  segments = [
    step("climb", 180, 1100),
    step("top", 60, 1220, 15),
    step("drop", none, 1110),
    step("cool", 10, 1000),
  ]
  start: List<Point> = [(0, 20), (360, 1100), (480, 1220), (495, 1220)]
  fired(segments, start + points)
}

fn dies_in_slow_cool() -> Firing { cooled_slowly([(515, 1110), (527, 1108)]) }
fn stops_at_switch_off() -> Firing { glazed(15, [(480, 1220), (495, 1220)]) }

test "the rest of a slow cool leaves a piece uncertain, if it could tip the rating" {
  firing = dies_in_slow_cool()
  expect report(firing, [])
    .contains("heat 67.17\nThe log ends at 1108°, so a heat of 17.58 is allowed for after that.\n")
  expect said(firing, each(mug(75, 999), mug(30, 70)))
    == "uncertain; cool ramp: the log ended too soon, which leaves the heat anywhere from 67.17 to 84.76"
  expect rate(firing, mug(30, 90)) == :in_range
  expect rate(firing, mug(90, 999)) == :underfired
  expect rate(firing, mug(30, 60)) == :overfired
}

test "the cooling after switch-off leaves a piece uncertain, if it could tip the rating" {
  expect report(stops_at_switch_off(), [])
    .contains("heat 58.55\nThe log ends at 1220°, so a heat of 27.15 is allowed for after that.\n")
  expect rate(stops_at_switch_off(), each(mug(75, 100), mug(30, 72))) == :uncertain
  expect rate(stops_at_switch_off(), mug(45, 100)) == :in_range
}

// The heat that's allowed after the log's end, to the nearest hundredth.
fn allowed(firing: Firing) -> Degrees { Degrees.units(Int((firing.tail_heat + 300_000) / 600_000)) }

test "a kiln that cools faster is allowed less heat after the log" {
  firing = judged_by(stops_at_switch_off(), Tolerances { cooling: 210 })
  expect allowed(firing) == 12.93
  expect rate(firing, mug(75, 100)) == :underfired
  expect rate(firing, each(mug(30, 72), mug(45, 100))) == :in_range
}

test "a ramp at full speed that's left goes at the pace of cooling" {
  firing = cooled_slowly([])
  expect allowed(firing) == 43.75
  expect allowed(judged_by(firing, Tolerances { cooling: 200 })) == 31.10
}

// This program holds 1100° for two hours after its peak, where the rate is 0.06. Cooling from there
// gives 1.53.
fn soaked(points: List<Point>) -> Firing {
  start: List<Point> = [(0, 20), (400, 1220), (415, 1220), (440, 1100)]
  fired([step("top", 180, 1220, 15), step("soak", none, 1100, 120)], start + points)
}

test "a hold is allowed the time that it still has to run, which confirms nothing" {
  firing = soaked([(460, 1100)])
  expect allowed(firing) == 7.53
  expect said(firing, needing(["soak"])).starts_with("uncertain; soak hold: held 0:20 ")
  expect allowed(soaked([(450, 1100), (451, 1080), (470, 1080), (471, 1100), (481, 1100)])) == 7.53
}

test "after the log, an overshoot has to cool back to its hold first" {
  expect allowed(soaked([(460, 1100), (461, 1140)])) == 10.17
}

test "a log that has run on into kiln off is allowed only the cooling" {
  expect allowed(soaked([(460, 1100), (470, 1050)])) == 0.41
  expect allowed(soaked([(560, 1100), (561, 1098)])) == 1.46
  expect soaked([(560, 1100), (600, 900)]).tail_heat == 0
}

test "a waver in the last reading doesn't lose the rest of a hold or a ramp" {
  held = soaked([(460, 1100), (461, 1099.8)])
  expect held.tail.ended_in == 3 and allowed(held) == 7.53

  segments = [step("top", 180, 1220, 15), step("drop", none, 1110), step("cool", 10, 1000, 5)]
  points: List<Point> = [(0, 20), (400, 1220), (415, 1220), (435, 1110), (494, 1099.8), (495, 1100)]
  cooling = fired(segments, points)
  expect cooling.tail.ended_in == 3 and allowed(cooling) == 14.24
}

test "a ramp that reached its target isn't run again, unless that was a stray reading" {
  segments = [step("top", 60, 1220), step("dip", 300, 1050), step("again", 300, 1100)]
  points: List<Point> = [(0, 20), (400, 1220), (434, 1050), (435, 1055)]
  expect allowed(fired(segments, points)) == 1.89
  expect allowed(with_blip(dies_in_slow_cool(), 520, -200)) == 17.58
}

test "a missed hold leaves a piece underfired, unless the heat after the log could overfire it" {
  firing = glazed(15, [(480, 1220), (505, 1100)])
  expect rate(firing, each(mug(30, 60), mug(53, 60))) == :underfired
  expect said(firing, mug(30, 53))
    == "uncertain; kiln off: the log ended too soon, which leaves the heat anywhere from 52.44 to 53.98; "
      + "top hold: held 0:00 of the 0:13:30 it needs"
}

test "the heat of a gap adds to the heat after the log, and both stages are named" {
  expect said(with_gap(dies_in_slow_cool(), 300, 350), mug(30, 85))
    .starts_with("uncertain; climb ramp, cool ramp: the log ended too soon, and that and its gaps ")
}

test "a stage that the log cut off is blamed for too little heat only if it strayed" {
  expect said(dies_in_slow_cool(), mug(90, 999))
    == "underfired; top hold: total heat 84.75 is under the 90 it needs"
  expect said(cooled_slowly([(515, 1110), (527, 1050)]), mug(80, 999))
    .starts_with("underfired; cool ramp: ")
}

test "a kiln that stays at a peak with no hold may have gone on firing" {
  expect said(glazed(0, [(480, 1220), (540, 1220)]), mug(30, 999))
    == "uncertain; top ramp: the log ends near its peak, and the kiln may have gone on firing"
  expect said(glazed(0, [(480, 1220)]), mug(30, 999)) == "in range"
}

type MinutesEachDegree = Int where 1 <= it <= 4
type Stay = Int where 0 <= it <= 90
type OffTarget = Int where -3 <= it <= 0

// The program's last ramp goes to its peak. The kiln gets there or levels off just below, and
// stays.
test "a log that ends at a peak with no hold is open-ended just if the kiln has stayed too long" (
  pace: MinutesEachDegree,
  stay: Stay,
  offset: OffTarget,
  is_full: Bool,
  ripple: Ripple?,
) {
  segments = [step("climb", 180, 1100), step("top", if is_full { none } else { 60 }, 1220)]
  (arrived, level) = (360 + (120 + offset) * pace, degrees(1220 + offset))
  steady = fired(segments, [(0, 20), (360, 1100), (arrived, level), (arrived + stay, level)])
  firing = if ripple is some(kind) { kind.over(steady) } else { steady }

  // Ripple can move the arrival by a few minutes.
  if ripple is not none and 5 < stay < 25 { return }
  expect firing.unknowns.has(:ends_near_peak) == (stay > 15)
}

fn percent_of(heat: Heat, percent: Int) -> Maturity { Maturity.units(Int(heat * percent / 6000)) }

type Minute = Int where 0 <= it < 20

// The limits are a little under the whole firing's heat, which ripple moves from the planned one.
test "wherever a log ends, a piece is uncertain or gets the whole log's rating" (
  program: Program,
  first_end: Minute,
  ripple: Ripple?,
) {
  segments = segments_of(program)
  steady = fired(segments, carried_out(segments))
  whole = if ripple is some(kind) { kind.over(steady) } else { steady }
  limit = percent_of(whole.heat, if ripple is none { 99 } else { 95 })
  for end in 160 + first_end..whole.log.intervals.size by 20 {
    firing = logged(whole, 0, end)
    for limits in [mug(limit, 100_000), mug(0, limit)] {
      piece = Piece { ..limits, holds: :listed([]) }
      rating = rate(firing, piece)
      expect rating == :uncertain or rating == rate(whole, piece)
    }
  }
}

// The kiln's own later readings are the model, since it cools at the pace that it's allowed.
test "a kiln that keeps to its program is allowed the heat that it goes on to give" (
  program: Program,
  first_end: Minute,
) {
  segments = segments_of(program)
  whole = fired(segments, carried_out(segments))
  for end in 160 + first_end..whole.log.intervals.size by 20 {
    firing = judged_by(logged(whole, 0, end), Tolerances { cooling: 300 })
    expect (firing.most_heat() - whole.heat).abs() <= heat_of(0.01)
  }
}
