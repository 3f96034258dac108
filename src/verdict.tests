import ./helpers { as_planned, glaze_firing, mug, readings_at, step, stoneware }
import ./kiln_log { KilnLog }
import ./maturity { heat_of }
import ./schedule { Schedule }

test "a piece in range has no reasons, though it may have a warning" {
  verdict = judge(glaze_firing(as_planned), Piece { ..mug(50, 70), max_ramp: 120 })
  expect verdict.rating == :in_range and verdict.reasons == []
  expect verdict.warnings == [Finding { reason: :too_steep(600, 120), stages: [0] }]
}

test "a relay that sticks in the hold overfires by heat and by temperature" {
  firing = glaze_firing([(200, 1200), (220, 1250), (225, 1200), (265, 800)])
  expect judge(firing, Piece { ..mug(50, 70), max_temperature: 1210 }).reasons == [
    Finding { reason: :too_much_heat(heat_of(92), 70), stages: [2] },
    Finding { reason: :too_hot(1250, 1210), stages: [2] },
  ]
}

test "a skipped hold is blamed for itself and for the heat that it lost" {
  verdict = judge(glaze_firing([(200, 1200), (240, 800)]), mug(50, 70))
  [heat, hold] = verdict.reasons else panic("there are two reasons")
  expect heat == Finding { reason: :too_little_heat(heat_of(42), 50), stages: [2] }
  expect hold.reason is :hold_not_served(check) and check.needed == 18 * 60 and hold.stages == [2]
}

test "a hold that's only unconfirmed is no reason for a piece that too little heat underfired" {
  firing = glaze_firing([(200, 1200), (217, 1200), (257, 800)])
  expect judge(firing, mug(50, 70)).rating == :uncertain
  expect judge(firing, mug(80, 90)).reasons is [Finding { reason: :too_little_heat(_, _), .. }]
}

test "each kind of doubt names its stage" {
  piece = mug(61, 1000)
  expect judge(glaze_firing(as_planned, gap: (200, 220)), piece).reasons
    is [Finding { reason: :gaps_near_peak(1, _), stages: [2] }]
  expect judge(glaze_firing(as_planned, gap: (100, 125)), piece).reasons
    is [Finding { reason: :heat_in_doubt(_, _, none), stages: [1] }]
  expect judge(glaze_firing([(250, 1200), (267, 1200), (307, 800)]), piece).reasons
    is [Finding { reason: :hold_not_served(_), stages: [2] }]
  expect judge(glaze_firing([(150, 1100)]), piece).reasons
    is [Finding { reason: :ends_near_peak, stages: [1] }]
  expect judge(glaze_firing([(200, 1200), (250, 1320), (300, 800)]), piece).reasons
    is [Finding { reason: :above_table(_), stages: [2] }]
}

// Temperatures on, near and far from one another, and steps on both sides of the longest allowed.
const levels = [20, 1000, 1100, 1194, 1197, 1200, 1203, 1310]
const pauses = [1, 5, 15, 16]

type Level = Int where 0 <= it < 8
type Pause = Int where 0 <= it < 4

test "however odd the firing, a rating is explained" (
  plan: List<(Level, Bool, Bool)>,
  moves: List<(Pause, Level)>,
  cools: Bool,
  least: u8,
  width: u8,
) {
  var segments = List.filled(1, step("first", 600, 1000))
  for at, (level, has_speed, holds) in plan {
    target = Degrees.units(levels[level] * 100)
    minutes = if holds or target == segments[at].target { 10 } else { 0 }
    segments.push(step("{at}", if has_speed { 300 } else { none }, target, minutes))
  }

  var points: List<(Int, Int)> = [(0, 20), (1, 500)], minute = 1
  for (pause, level) in moves {
    minute += pauses[pause]
    points.push((minute, levels[level]))
  }

  if cools { points.push((minute + 1, 20)) }
  firing = Firing.new(Schedule.new(segments), KilnLog.new(readings_at(points)), stoneware())
  one: Maturity = 1
  limits = mug(one * Int(least), one * (Int(least) + width))
  verdict = judge(firing, Piece { ..limits, max_temperature: 1250, max_ramp: 300 })
  expect verdict.reasons.is_empty() == (verdict.rating == :in_range)
  for finding in verdict.reasons + verdict.warnings {
    expect finding.stages.is_sorted()
      and finding.stages.last() is some(last)
      and last < firing.outcomes.size
  }
}
