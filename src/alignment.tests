import ./helpers { glaze_schedule, log_through, readings_at, step }
import ./units { Degrees }

// The minute at which each stage ends.
fn ends(schedule: Schedule, points: [(Int, Int)]) -> List<Int> {
  align(schedule, log_through(points), Tolerances {}).map(span => Int(span.end))
}

// The same for the glaze schedule, given what happened after its first ramp.
fn glaze_ends(points: List<(Int, Int)>) -> List<Int> {
  climb: List<(Int, Int)> = [(0, 0), (100, 1000)]
  ends(glaze_schedule(), climb + points)
}

test "a firing that keeps to the plan is cut at the planned times" {
  expect glaze_ends([(200, 1200), (220, 1200), (260, 800)]) == [100, 200, 220, 260]
}

test "a kiln that lags has longer ramps, and the same hold" {
  expect ends(glaze_schedule(), [(0, 0), (150, 1000), (650, 1200), (670, 1200), (710, 800)])
    == [150, 650, 670, 710]
}

test "touching the peak leaves the hold empty" {
  expect glaze_ends([(700, 1200), (740, 800)]) == [100, 700, 700, 740]
}

test "a kiln that's switched off at the peak and cools slowly isn't holding" {
  expect glaze_ends([(200, 1200), (600, 1100)]) == [100, 200, 200, 600]
}

test "a slight drift before a quick fall is still the hold" {
  expect glaze_ends([(200, 1200), (210, 1200), (220, 1197), (260, 800)]) == [100, 200, 219, 260]
}

test "slow ramps on both sides of the peak don't make a hold" {
  schedule = Schedule.new([step("top", 20, 1200, 10), step("cool", 20, 1100)])
  expect ends(schedule, [(0, 1100), (300, 1200), (600, 1100), (610, 1000)]) == [300, 300, 600, 610]
}

test "a kiln that stalls never starts its hold" {
  expect glaze_ends([(200, 1194), (300, 1194), (340, 800)]) == [100, 300, 300, 340]
}

test "a kiln that levels off within tolerance is holding" {
  expect glaze_ends([(200, 1195), (220, 1195), (260, 800)]) == [100, 200, 220, 260]
}

test "a dip or an overshoot stays in its hold" {
  expect glaze_ends([(200, 1200), (210, each(1150, 1250)), (220, 1200), (260, 800)])
    == [100, 200, 220, 260]
}

test "a preheat that overshoots isn't taken for the next ramp" {
  schedule = Schedule.new([step("dry", 60, 90, 60), step("top", 600, 1000)])
  expect ends(schedule, [(0, 20), (70, 90), (80, 115), (100, 90), (130, 90), (220, 1000)])
    == [70, 130, 220, 220]
}

test "a setback well into the climb isn't the overshoot of a skipped hold" {
  schedule = Schedule.new([step("dry", 60, 90, 60), step("top", 600, 1000)])
  expect ends(schedule, [(0, 20), (70, 90), (105, 300), (200, 300), (270, 1000)])
    == [70, 70, 270, 270]
  expect ends(schedule, [(0, 20), (70, 90), (140, 600), (400, 120), (490, 1000)])
    == [70, 70, 490, 490]
  expect ends(schedule, [(0, 20), (70, 90), (95, 900), (200, 900), (210, 1000)])
    == [70, 70, 210, 210]
}

test "a kiln that has set off from an overshoot doesn't go back to its hold" {
  schedule = Schedule.new([step("dry", 60, 90, 60), step("top", 60, 300)])
  points = [(0, 20), (70, 90), (75, 130), (90, 100), (110, 120), (115, 120), (295, 300)]
  expect ends(schedule, points) == [70, 90, 295, 295]
}

test "a power cut stays in its ramp, even if it falls past the next target" {
  schedule = Schedule.new([step("top", 600, 1200), step("drop", none, 1150)])
  expect ends(schedule, [(0, 0), (119, 1190), (140, 1000), (160, 1200), (165, 1150), (170, 1100)])
    == [160, 165, 170]
}

test "a first peak that falls short doesn't swallow the second" {
  schedule = Schedule.new([step("one", 600, 1000), step("dip", none, 800), step("two", 600, 1200)])
  expect ends(schedule, [(0, 0), (100, 980), (120, 800), (160, 1200), (200, 700)])
    == [100, 120, 160, 200]
}

test "a setback in the lower half of the valley between two peaks stays in the first climb" {
  schedule = Schedule.new([step("one", 600, 1000), step("dip", none, 800), step("two", 600, 1200)])
  points = [(0, 0), (85, 850), (90, 790), (110, 1000), (130, 800), (170, 1200), (200, 700)]
  expect ends(schedule, points) == [110, 130, 170, 200]
}

test "a drop that falls short doesn't swallow the rise after it" {
  schedule =
    Schedule.new([step("top", 600, 1200), step("dip", none, 1000), step("grow", 600, 1100)])
  expect ends(schedule, [(0, 0), (120, 1200), (140, 1020), (150, 1100), (200, 700)])
    == [120, 140, 150, 200]
}

test "two holds at one temperature are told apart by the clock" {
  schedule = Schedule.new([step("top", 600, 1200, 10), step("more", none, 1200, 20)])
  expect ends(schedule, [(0, 0), (120, 1200), (150, 1200), (190, 800)]) == [120, 130, 150, 190]
}

test "the stages after a log's end are empty" {
  expect ends(glaze_schedule(), [(0, 0), (50, 500)]) == [50, 50, 50, 50]
}

type Level = Int where 0 <= it <= 30

test "any log is shared out whole and in order" (plan: List<(Level, Bool)>, levels: List<Level>) {
  var segments = List.filled(1, step("first", none, 20))
  for at, (level, holds) in plan {
    target = Degrees.units(level * 100)
    must_hold = target == segments[at].target  // A segment that does nothing is refused.
    segments.push(step("{at}", none, target, if holds or must_hold { 2 } else { 0 }))
  }

  var points: List<(Int, Int)> = [(0, 0), (1, 0)]
  for level in levels { points.push((points.size, level)) }
  var intervals = List<Int>()
  for span in align(Schedule.new(segments), KilnLog.new(readings_at(points)), Tolerances {}) {
    for interval in span.start..span.end { intervals.push(interval) }
  }

  expect intervals == List.filled_by(points.size - 1, at => Int(at))
}
