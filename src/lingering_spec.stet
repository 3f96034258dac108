// The specification of the time beside a hold that has to be allowed it, for the claims on
// `widest_span`. It shares no code with the search that it judges. Temperatures are in hundredths
// of a degree.
import ./kiln_log { KilnLog, Reading }
import ./schedule { Hold, Stage }
import ./span { Span }

// Whether `widest` has all of the hold `at`, and each reading of the stages beside it that the kiln
// lingered as far as.
pub spec fn takes_in_lingering(
  widest: Span,
  at: Int,
  stages: [Stage],
  spans: [Span],
  log: KilnLog,
  tolerance: Int,
) -> Bool {
  (some(:hold(hold)), some(span)) = (stages.get(at), spans.get(at)) else return true
  if stages.get(at - 1) is some(:ramp(ramp)) and ramp.target == hold.target {
    before = spans.get(at - 1) else return false
    if before.end >= log.readings.size { return false }
    approach = log.readings[before.start..before.end + 1].reversed()
    is_left_out = any count in 0..approach.size {
      lingers_to(count, hold, approach, tolerance) and span.start - count < widest.start
    }

    if before.end == span.start and is_left_out { return false }
  }

  next = stages.get(at + 1) else return false
  if next is :off
      or (next is :ramp(ramp) and (ramp.target.units - hold.target.units).abs() > tolerance) {
    after = spans.get(at + 1) else return false
    reached = log.readings.get(after.end) else return false
    end = if is_near(reached, hold, tolerance) { log.readings.size } else { after.end + 1 }
    if span.end > end { return false }
    leaving = log.readings[span.end..end]
    is_left_out = any count in 0..leaving.size {
      lingers_to(count, hold, leaving, tolerance) and span.end + count > widest.end
    }

    if is_left_out { return false }
  }

  widest.start <= span.start and span.end <= widest.end
}

pub spec fn is_near(reading: Reading, hold: Hold, tolerance: Int) -> Bool {
  (reading.temperature.units - hold.target.units).abs() <= tolerance
}

// The kiln is on target `count` readings from a hold's edge, and each step to there is at under
// three quarters of the ramp's pace, however much of its first few degrees off target that's taken
// over.
pub spec fn lingers_to(count: Int, hold: Hold, outward: [Reading], tolerance: Int) -> Bool {
  if not (0 <= count < outward.size and is_near(outward[count], hold, tolerance)) { return false }
  every out in count + 1..outward.size {
    every far in out + 1..outward.size {
      if shows_pace(out, far, hold, outward, tolerance) {
        every step in 1..count + 1 {
          is_slower(outward[step - 1], outward[step], outward[out], outward[far])
        }
      }
    }
  }
}

// The kiln is off target for good at `out`, and moves by no more than the tolerance before `far`.
pub spec fn shows_pace(out: Int, far: Int, hold: Hold, outward: [Reading], tolerance: Int) -> Bool {
  0 < out < far < outward.size
    and is_near(outward[out - 1], hold, tolerance)
    and (every at in out..outward.size { not is_near(outward[at], hold, tolerance) })
    and (every at in out..far { moved(outward[out], outward[at]) <= tolerance })
    and moved(outward[out], outward[far]) > 0
}

pub spec fn is_slower(start: Reading, end: Reading, out: Reading, far: Reading) -> Bool {
  moved(start, end) * apart(out, far) * 4 < moved(out, far) * apart(start, end) * 3
}

pub spec fn moved(one: Reading, other: Reading) -> Int {
  (other.temperature.units - one.temperature.units).abs()
}

pub spec fn apart(one: Reading, other: Reading) -> Int { (other.time - one.time).abs() }
