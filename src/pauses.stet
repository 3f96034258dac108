// The time in a hold's stage that doesn't confirm it, even where the kiln is hot enough.
import ./climbs_back { climbs_back_in }
import ./cooling { Cooling }
import ./edge_spec { marks_climbs_back }
import ./gauge { Gauge }
import ./kiln_log { Interval, KilnLog }
import ./peaks { lone_pair }
import ./schedule { Stage }
import ./span { Span }
import ./tolerances { Tolerances }
import ./units { Seconds }

// Each set has the times of the readings that begin such intervals.
pub data Pauses {
  climbing_back: Set<Seconds> = Set(),  // The kiln had dipped, and wasn't yet back.
  moving: Set<Seconds> = Set(),         // It was on a cooling ramp, or going back up to it.
  lone_pair: Interval? = none,          // It may only have peaked between these two readings.
}

pub fn Pauses.has(self, time: Seconds) -> Bool {
  @climbing_back.has(time)
    or @moving.has(time)
    or (@lone_pair is some(pair) and pair.start.time <= time < pair.end.time)
}

// There are none in a stage that isn't a hold.
pub fn pauses_in(
  at: Size,
  stages: [Stage],
  spans: [Span],
  log: KilnLog,
  tolerances: Tolerances,
) -> Pauses {
  require at < stages.size and at < spans.size and spans[at].end < log.readings.size
  require every earlier in 0..at { spans[earlier].end <= spans[at].start }
  claim marks_climbs_back(
    result.climbing_back,
    stages[at],
    spans[at],
    log,
    tolerances.temperature.units,
  )

  :hold(hold) = stages[at] else return Pauses {}

  // Holds that follow one another are judged together.
  ramp = stages[..at].find_last_where(stage => stage is :ramp(_))
    else panic("every program begins with a ramp")
  next = at
    + (stages[at..].find_where(stage => stage is not :hold(_)) else panic("the last stage is off"))
  stay = Span { start: spans[ramp].end, end: spans[next].start }
  is_peak = stages[ramp].climb() is not none and stages[next].climb() is none
  cooling = Cooling.last_in(stages[..at])
  Pauses {
    climbing_back: climbs_back_in(at, stages, spans, log, tolerances),
    moving: cooling?.moving_in(stay.of(log.readings), Gauge.new(log, tolerances)) else Set(),
    lone_pair: if is_peak { lone_pair(hold.target, stay, log) } else { none },
  }
}
