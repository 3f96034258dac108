import ./helpers { log_through, readings_at, readings_through, stoneware }
import ./maturity { heat_of }

const top = Hold { name: "top", target: 1200, seconds: 1200 }

fn minutes_held(points: [(Int, Int)], start: Size, end: Size) -> (Int, Int) {
  span = Span { start, end }
  log = KilnLog.new(readings_at(points))
  time = hold_time(top, HoldEvidence { span, widest: span }, log, Tolerances {})
  (time.at_least / 60, time.at_most / 60)
}

test "a gap adds no recorded heat" {
  log = KilnLog.new(readings_at([(0, 1200), (15, 1200), (31, 1200), (32, 1200)]))
  expect recorded_heat(log.intervals, stoneware(), 900) == heat_of(16)
}

test "the same curve gives the same heat however often it's read" {
  points = [(0, 1000), (10, 1200), (20, 1100)]
  expect recorded_heat(log_through(points).intervals, stoneware(), 900) == heat_of(9.5)
  expect recorded_heat(KilnLog.new(readings_at(points)).intervals, stoneware(), 900) == heat_of(9.5)
}

test "a hold may have begun and ended between readings" {
  expect minutes_held([(0, 1100), (5, 1190), (10, 1200), (20, 1195), (23, 1150)], 2, 3) == (10, 18)
  expect minutes_held([(0, 1190), (1, 1200), (2, 1190)], 1, 1) == (0, 2)
}

test "time in a dip isn't held, and time in a gap only may be" {
  expect minutes_held([(0, 1200), (1, 1194), (11, 1194), (12, 1200), (15, 1230)], 0, 4) == (3, 5)
  expect minutes_held([(0, 1200), (30, 1200)], 0, 1) == (0, 30)
}

test "noise beside a hold may be part of it, but a steady ramp isn't" {
  expect minutes_held([(0, 1190), (1, 1198), (2, 1197), (3, 1199), (8, 1199)], 3, 4) == (5, 8)
  expect minutes_held([(0, 1190), (1, 1197), (2, 1197), (3, 1199), (8, 1199)], 3, 4) == (5, 6)
  expect minutes_held([(0, 1199), (5, 1199), (6, 1197), (7, 1198), (8, 1190)], 0, 1) == (5, 8)
  expect minutes_held([(0, 1199), (5, 1199), (6, 1198), (7, 1197), (8, 1190)], 0, 1) == (5, 6)
}

test "a hold is served, missed or unconfirmed" {
  time = HoldTime { at_least: 60, at_most: 120 }
  expect time.against(60) == :served and time.against(121) == :missed
  expect time.against(each(61, 120)) == :unconfirmed
}

test "steepness finds a burst, and ignores a wait or a flicker" {
  expect steepest(readings_through([(0, 20), (300, 20), (330, 170), (400, 200)])) == 300
  expect steepest(readings_through([(0, 20), (30, 20), (31, 25), (32, 20), (60, 20)])) == 20
  expect steepest(readings_through([(0, 1200), (5, 1150)])) == 600
  expect steepest(readings_at([(0, 20)])) == 0
}
