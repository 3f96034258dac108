// How one stage went, set beside its plan.
import ./kiln_log { KilnLog, Reading }
import ./losses { Loss }
import ./maturity { Heat, MaturityTable }
import ./measures { clocked_seconds, hold_time, recorded_heat }
import ./pauses { Pauses }
import ./schedule { Hold, Ramp, Stage }
import ./span { Span }
import ./tolerances { Tolerances }
import ./units { Offset, Seconds, Temperature }

pub table Deviation | words: Str {
  not_seen          | "not seen"
  has_gap           | "has a gap"
  fell_short        | "fell short"
  overshot          | "overshot"
  slow              | "slow"
  fast              | "fast"
  cut_short         | "cut short"
  maybe_short       | "may be short"
  ran_long          | "ran long"
  dipped            | "dipped"
}

pub data Plan { seconds: Seconds, heat: Heat }

pub data Outcome {
  stage: Stage,
  span: Span,
  widest: Span,        // With the time that the kiln lingered beside it, if it's a hold.
  cut_off: Bool,       // Whether it may have begun before the log, or ended after it.
  pauses: Pauses,      // The time that doesn't confirm it, if it's a hold.
  losses: List<Loss>,  // The lost readings that may have hidden it, if it's a hold.
  first: Reading,
  last: Reading,
  heat: Heat,                   // Only what was recorded.
  plan: Plan?,                  // none if the schedule leaves the stage's length to the kiln.
  deviations: List<Deviation>,  // Empty if it went as planned.
}

// `is_before_hold` is whether the log shows a hold right after this stage.
pub fn Outcome.new(
  stage: Stage,
  span: Span,
  widest: Span,
  cut_off: Bool,
  pauses: Pauses,
  losses: [Loss],
  log: KilnLog,
  rates: MaturityTable,
  tolerances: Tolerances,
  offset: Offset,
  is_before_hold: Bool = false,
) -> Outcome {
  claim result.stage == stage and result.span == span and result.widest == widest
  claim result.cut_off == cut_off and result.pauses == pauses
  claim result.heat
    == recorded_heat(log.intervals[span.start..span.end], rates, tolerances.max_gap, offset)

  first = log.readings[span.start]
  Outcome {
    stage,
    span,
    widest,
    cut_off,
    pauses,
    losses,
    first,
    last: log.readings[span.end],
    heat: recorded_heat(log.intervals[span.start..span.end], rates, tolerances.max_gap, offset),
    plan: plan_for(stage, first.temperature, rates, offset),
    deviations: deviations_in(
      stage, span, widest, cut_off, pauses, losses, is_before_hold, log, tolerances,
    ),
  }
}

fn plan_for(stage: Stage, start: Temperature, rates: MaturityTable, offset: Offset) -> Plan? {
  match stage {
    :ramp(ramp) => {
      seconds = try planned_seconds(ramp, start)
      origin = ramp.origin else start
      Plan { seconds, heat: rates.heat_between(origin + offset, ramp.target + offset, seconds) }
    }
    :hold(Hold { target, seconds, .. }) => {
      Plan { seconds, heat: rates.heat_between(target + offset, target + offset, seconds) }
    }
    :off => none
  }
}

fn planned_seconds(ramp: Ramp, start: Temperature) -> Seconds? {
  speed = try ramp.speed

  // A kiln that starts above its first target has no way to go.
  distance = max(ramp.distance_left(ramp.origin else start), 0)
  distance.units * 3600 / speed.units
}

fn deviations_in(
  stage: Stage,
  span: Span,
  widest: Span,
  cut_off: Bool,
  pauses: Pauses,
  losses: [Loss],
  is_before_hold: Bool,
  log: KilnLog,
  tolerances: Tolerances,
) -> List<Deviation> {
  if span.start == span.end { return [:not_seen] }
  var found: List<Deviation> = match stage {
    :ramp(ramp) => ramp_deviations(ramp, span.of(log.readings), is_before_hold, tolerances)
    :hold(hold) => hold_deviations(hold, span, widest, cut_off, pauses, losses, log, tolerances)
    :off => []
  }

  intervals = log.intervals[span.start..span.end]
  if intervals.any(interval => interval.is_gap(tolerances.max_gap)) { found.push(:has_gap) }
  found
}

fn ramp_deviations(
  ramp: Ramp,
  readings: [Reading],
  is_before_hold: Bool,
  tolerances: Tolerances,
) -> List<Deviation> {
  var found = List<Deviation>()
  distances = readings.map(reading => ramp.distance_left(reading.temperature))

  // A cooling ramp has done its job if its hold was kept a little high.
  is_held_high = is_before_hold
    and not ramp.is_rising()
    and distances[distances.size - 1] <= tolerances.max_overshoot
  is_reached = is_held_high or distances.any(left => left <= tolerances.temperature)
  if not is_reached { found.push(:fell_short) }
  if distances.any(left => left < -tolerances.temperature) { found.push(:overshot) }

  if planned_seconds(ramp, readings[0].temperature) is some(planned) {
    taken = readings[readings.size - 1].time - readings[0].time
    if taken > tolerances.longest(planned) { found.push(:slow) }
    if is_reached and taken < tolerances.shortest(planned) { found.push(:fast) }
  }

  found
}

fn hold_deviations(
  hold: Hold,
  span: Span,
  widest: Span,
  cut_off: Bool,
  pauses: Pauses,
  losses: [Loss],
  log: KilnLog,
  tolerances: Tolerances,
) -> List<Deviation> {
  var found = List<Deviation>()
  time = hold_time(hold, span, widest, cut_off, pauses, losses, log, tolerances)
  match time.against(tolerances.shortest(hold.seconds)) {
    :served => if clocked_seconds(hold, span, log, tolerances) > tolerances.longest(hold.seconds) {
      found.push(:ran_long)
    }
    :missed => found.push(:cut_short)
    :unconfirmed => found.push(:maybe_short)
  }

  errors = log.readings[span.start..span.end + 1].map(reading => reading.temperature - hold.target)
  if errors.any(error => error > tolerances.temperature) { found.push(:overshot) }
  if errors.any(error => error < -tolerances.temperature) { found.push(:dipped) }
  found
}
