// How one stage went, set beside its plan.
import ./held { Held, held_in, is_held_in }
import ./kiln_log { KilnLog, Reading }
import ./maturity { Heat, MaturityTable }
import ./measures { clocked_seconds, recorded_heat }
import ./schedule { Hold, Ramp, Stage }
import ./span { Span }
import ./tolerances { Tolerances }
import ./units { Offset, Seconds, Temperature }

pub table Deviation | words: Str {
  not_seen          | "not seen"
  has_gap           | "has a gap"
  fell_short        | "fell short"
  overshot          | "overshot"
  slow              | "slow"
  fast              | "fast"
  cut_short         | "cut short"
  maybe_short       | "may be short"
  ran_long          | "ran long"
  dipped            | "dipped"
}

pub data Plan { seconds: Seconds, heat: Heat }

pub data Outcome {
  stage: Stage,
  span: Span,
  held: Held?,  // none if it isn't a hold.
  first: Reading,
  last: Reading,
  heat: Heat,                   // Only what was recorded.
  plan: Plan?,                  // none if the schedule leaves the stage's length to the kiln.
  deviations: List<Deviation>,  // Empty if it went as planned.
}

// The stage `at`, on a shelf with this offset.
pub fn Outcome.new(
  at: Size,
  stages: [Stage],
  spans: [Span],
  log: KilnLog,
  rates: MaturityTable,
  tolerances: Tolerances,
  offset: Offset,
) -> Outcome {
  require at < stages.size and at < spans.size and spans[at].end < log.readings.size
  require every earlier in 0..at { spans[earlier].end <= spans[at].start }
  claim result.stage == stages[at] and result.span == spans[at]
  claim is_held_in(result.held, at, stages, spans, log, tolerances)
  claim result.heat == recorded_heat(
    log.intervals[spans[at].start..spans[at].end],
    rates,
    tolerances.max_gap,
    offset,
  )

  (stage, span) = (stages[at], spans[at])
  held = held_in(at, stages, spans, log, tolerances)
  deviations = deviations_in(at, stages, spans, held, log, tolerances)
  first = log.readings[span.start]
  Outcome {
    stage,
    span,
    held,
    first,
    last: log.readings[span.end],
    heat: recorded_heat(log.intervals[span.start..span.end], rates, tolerances.max_gap, offset),
    plan: plan_for(stage, first.temperature, rates, offset),
    deviations,
  }
}

fn plan_for(stage: Stage, start: Temperature, rates: MaturityTable, offset: Offset) -> Plan? {
  match stage {
    :ramp(ramp) => {
      seconds = try planned_seconds(ramp, start)
      origin = ramp.origin else start
      Plan { seconds, heat: rates.heat_between(origin + offset, ramp.target + offset, seconds) }
    }
    :hold(Hold { target, seconds, .. }) => {
      Plan { seconds, heat: rates.heat_between(target + offset, target + offset, seconds) }
    }
    :off => none
  }
}

fn planned_seconds(ramp: Ramp, start: Temperature) -> Seconds? {
  speed = try ramp.speed

  // A kiln that starts above its first target has no way to go.
  distance = max(ramp.distance_left(ramp.origin else start), 0)
  distance.units * 3600 / speed.units
}

fn deviations_in(
  at: Size,
  stages: [Stage],
  spans: [Span],
  held: Held?,
  log: KilnLog,
  tolerances: Tolerances,
) -> List<Deviation> {
  span = spans[at]
  if span.is_empty() { return [:not_seen] }
  var found: List<Deviation> = if stages[at] is :ramp(ramp) {
    ramp_deviations(ramp, span.of(log.readings), shown_stage(at + 1, stages, spans), tolerances)
  } else {
    held.map(hold => hold_deviations(hold, log, tolerances)) else []
  }

  intervals = log.intervals[span.start..span.end]
  if intervals.any(interval => interval.is_gap(tolerances.max_gap)) { found.push(:has_gap) }
  found
}

// Returns none if the log doesn't show that stage.
fn shown_stage(at: Size, stages: [Stage], spans: [Span]) -> Stage? {
  if (try spans.get(at)).is_empty() { none } else { stages[at] }
}

// `next` is the stage after the ramp, if the log shows it.
fn ramp_deviations(
  ramp: Ramp,
  readings: [Reading],
  next: Stage?,
  tolerances: Tolerances,
) -> List<Deviation> {
  var found = List<Deviation>()
  distances = readings.map(reading => ramp.distance_left(reading.temperature))

  // A cooling ramp has done its job if its hold was kept a little high.
  is_held_high = next is some(:hold(_))
    and not ramp.is_rising()
    and distances[distances.size - 1] <= tolerances.max_overshoot
  is_reached = is_held_high or distances.any(left => left <= tolerances.temperature)
  if not is_reached { found.push(:fell_short) }
  if distances.any(left => left < -tolerances.temperature) { found.push(:overshot) }

  if planned_seconds(ramp, readings[0].temperature) is some(planned) {
    taken = readings[readings.size - 1].time - readings[0].time
    if taken > tolerances.longest(planned) { found.push(:slow) }
    if is_reached and taken < tolerances.shortest(planned) { found.push(:fast) }
  }

  found
}

fn hold_deviations(held: Held, log: KilnLog, tolerances: Tolerances) -> List<Deviation> {
  (hold, span) = (held.hold, held.evidence.span)
  var found = List<Deviation>()
  match held.time.against(tolerances.shortest(hold.seconds)) {
    :served => if clocked_seconds(hold, span, log, tolerances) > tolerances.longest(hold.seconds) {
      found.push(:ran_long)
    }
    :missed => found.push(:cut_short)
    :unconfirmed => found.push(:maybe_short)
  }

  errors = log.readings[span.start..span.end + 1].map(reading => reading.temperature - hold.target)
  if errors.any(error => error > tolerances.temperature) { found.push(:overshot) }
  if errors.any(error => error < -tolerances.temperature) { found.push(:dipped) }
  found
}
