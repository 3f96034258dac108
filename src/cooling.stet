// A kiln that cools to a hold comes down through every temperature that could be an overshoot. So
// above that target, it's holding only while it's level.
import ./gauge { Gauge }
import ./kiln_log { Reading, highest_temperature }
import ./legs { Leg, legs_of }
import ./ripple { ripple, sure_rise }
import ./schedule { Ramp, Stage }
import ./settling { settling_seconds }
import ./span { Span }
import ./straight { hours_in, pace_of }
import ./units { Degrees, Seconds, as_float }

// A level leg drifts by less than this many degrees an hour, and by less than this many in all.
const level_pace = 8.0
const level_drift = 5.0

// A level may go on past the end of its ramp, if that's only where it happened to read lowest.
const look_ahead_seconds = 1200

// A ramp that cools.
pub data Cooling { ramp: Ramp }

// The last ramp among these stages, if it cools.
pub fn Cooling.last_in(stages: [Stage]) -> Cooling? {
  :ramp(ramp) = try stages.last_where(stage => stage is :ramp(_)) else return none
  if ramp.is_rising() { none } else { Cooling { ramp } }
}

// `readings` begin with this ramp, which would otherwise end at `edge`. This finds where the kiln
// leveled off before that, above the tolerance but near enough to be holding.
pub fn Cooling.level_above(
  self,
  readings: [Reading],
  edge: Size,
  later: [Stage],
  gauge: Gauge,
) -> Size? {
  require edge < readings.size
  claim if result is some(at) {
    at <= edge and readings[at].temperature <= @ramp.target + gauge.max_overshoot
  }

  fall = readings[
    ..readings.partition_point(reading => reading.time <= readings[edge].time + look_ahead_seconds)
  ]

  // A level that's on target for where the kiln came from, or for its next climb, belongs there.
  (target, near) = (@ramp.target, gauge.tolerance)
  climb = later.first_where(stage => stage is not :hold(_))?.climb()
  elsewhere = min(fall[0].temperature, climb?.target else fall[0].temperature) - near
  for Leg { span, is_level } in legs_of(fall, gauge.ripples, leg => @is_level(leg)) {
    leg = span.of(fall)
    if not is_level or not (target + near < highest_temperature(leg) < elsewhere) { continue }
    if leg.find_where(reading => reading.temperature <= target + gauge.max_overshoot) is some(at) {
      return if span.start + at <= edge { span.start + at } else { none }
    }
  }

  none
}

// `stay` is the readings of the holds after this ramp. This finds the times at which the kiln was
// on its way down the ramp to the target, or back up to the ramp.
pub fn Cooling.moving_in(self, stay: [Reading], gauge: Gauge) -> Set<Seconds> {
  (target, near) = (@ramp.target, gauge.tolerance)
  blur: Degrees = if gauge.ripples { ripple } else { 0 }
  var moving = List<Seconds>(), rest: Rest? = none

  // Whether it has been off target, and has neither leveled off nor come down to the target since.
  var is_away = false
  for Leg { span, is_level } in legs_of(stay, gauge.ripples, leg => @is_level(leg)) {
    leg = span.of(stay)
    (first, last) = (leg[0].temperature, leg[leg.size - 1].temperature)
    if is_level {
      if rest is some(earlier) and earlier.is_resumed_at(leg[0]) { moving.truncate(earlier.marked) }
      rest = if (last - target).abs() <= near {
        Rest { since: leg[0].time, last: leg[leg.size - 1], marked: moving.size }
      } else {
        none
      }

      is_away = false
      continue
    }

    if last < target - near or last > target + gauge.max_overshoot { rest = none }
    is_away = is_away or (first - target).abs() > near or @is_last_fall(span, stay)
    goes_above = last > target + near + blur
    for at in 1..leg.size {
      is_above = max(leg[at - 1].temperature, leg[at].temperature) > target
      if goes_above or (is_away and is_above) { moving.push(leg[at - 1].time) }
    }

    if last <= target + blur < first { is_away = false }
  }

  Set.of(moving)
}

// The last time that the kiln was level on target. `marked` times had been found by then.
data Rest { since: Seconds, last: Reading, marked: Size }

// Whether the time since was an overshoot, which pauses no clock: the kiln is back at the same
// level, and had kept that for at least half as long as it was away.
fn Rest.is_resumed_at(self, back: Reading) -> Bool {
  (back.temperature - @last.temperature).abs() <= ripple * 2
    and (@last.time - @since) * 2 >= back.time - @last.time
}

fn Cooling.is_level(self, leg: [Reading]) -> Bool {
  pace = pace_of(leg).abs()
  leg[leg.size - 1].time - leg[0].time >= settling_seconds
    and pace < level_pace
    and pace * hours_in(leg) < level_drift
    and not (@programmed_pace() is some(own) and pace * 3.0 >= own)
}

// Whether the kiln comes down this leg at half of the programmed pace or more, and never gets as
// hot again. A controller that has rebounded a few degrees past its target is only settling.
fn Cooling.is_last_fall(self, span: Span, stay: [Reading]) -> Bool {
  top = stay[span.start].temperature
  is_settling = top <= max(stay[span.end].temperature, @ramp.target) + sure_rise
    and span.start >= 2
    and stay[span.start - 2].temperature < stay[span.start - 1].temperature
  not is_settling
    and not span.is_empty()
    and @programmed_pace() is some(own)
    and -pace_of(span.of(stay)) * 2.0 >= own
    and stay[span.end..].all(reading => reading.temperature < top - ripple)
}

fn Cooling.programmed_pace(self) -> F64? { @ramp.speed.map(speed => as_float(speed)) }
