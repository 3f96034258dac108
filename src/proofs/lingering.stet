// The steps from what `lingered` finds to the rule for lingering.
part of lingering

// Whether all that the kiln lingered to is within this many seconds of the edge.
spec fn lingers_within(seconds: Int, hold: Hold, outward: [Reading], tolerance: Int) -> Bool {
  seconds >= 0 and every count in 0..outward.size {
    if lingers_to(count, hold, outward, tolerance) { apart(outward[0], outward[count]) <= seconds }
  }
}

// Whether each reading is further in time from the first than the one before it.
spec fn leads_away(outward: [Reading]) -> Bool {
  every at in 1..outward.size {
    apart(outward[0], outward[at - 1]) + apart(outward[at - 1], outward[at])
      == apart(outward[0], outward[at])
  }
}

// Whether each of the first `count` steps keeps less than that share of the pace, if there is one.
spec fn lags_to(count: Int, outward: [Reading], known_pace: Pace?, share: Int) -> Bool {
  pace = known_pace else return true
  count < outward.size
    and every step in 1..count + 1 { lags(outward[step - 1], outward[step], pace, share) }
}

spec fn lags(start: Reading, end: Reading, pace: Pace, share: Int) -> Bool {
  moved(start, end) * pace.seconds.abs() * 100
    < pace.degrees.units.abs() * apart(start, end) * share
}

spec fn is_pace_to(far: Int, pace: Pace, outward: [Reading], tolerance: Int) -> Bool {
  0 < far < outward.size
    and pace.degrees.units.abs() == moved(outward[0], outward[far])
    and pace.seconds == apart(outward[0], outward[far])
    and every at in 0..far { moved(outward[0], outward[at]) <= tolerance }
}

proof fn lingering_lags(
  hold: Hold,
  outward: [Reading],
  out: Int,
  known_pace: Pace?,
  tolerance: Int,
) {
  require 0 < out <= outward.size and is_near(outward[out - 1], hold, tolerance)
  require every at in out..outward.size { not is_near(outward[at], hold, tolerance) }
  require if known_pace is some(pace) {
    any far in 1..outward.size - out { is_pace_to(far, pace, outward[out..], tolerance) }
  }

  claim every count in 0..outward.size {
    if lingers_to(count, hold, outward, tolerance) {
      count < out and lags_to(count, outward[..out], known_pace, 75)
    }
  }

  if known_pace is some(pace) {
    prove every far in 1..outward.size - out {
      if is_pace_to(far, pace, outward[out..], tolerance) {
        shows_pace(out, out + far, hold, outward, tolerance)
      }
    }
  }
}
