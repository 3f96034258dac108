// A kiln that cools to a hold comes down through every temperature that could be an overshoot. So
// above that target, it's holding only while it's level.
import ./alignment { Span, settling_seconds }
import ./kiln_log { Reading }
import ./ripple { ripple, sure_rise }
import ./schedule { Ramp, Stage }
import ./straight { pace_of, straight_spans }
import ./tolerances { Tolerances }
import ./units { Seconds }

// A level leg drifts by less than this many degrees an hour, and by less than this many in all.
const level_pace = 8.0
const level_drift = 5.0

// A cooling ramp, and how its log is judged.
pub type Cooling { ramp: Ramp, ripples: Bool, tolerances: Tolerances }

// The last ramp among these stages, if it cools.
pub fn Cooling.last_in(stages: [Stage], ripples: Bool, tolerances: Tolerances) -> Cooling? {
  :ramp(ramp) = try stages.last_where(stage => stage is :ramp(_)) else return none
  if ramp.is_rising() { none } else { Cooling { ramp, ripples, tolerances } }
}

// `stay` is the readings of the holds after this ramp. This finds the times at which the kiln was
// on its way down the ramp to the target, or back up to the ramp.
pub fn Cooling.moving_in(self, stay: [Reading]) -> Set<Seconds> {
  (target, near) = (@ramp.target, @tolerances.temperature)
  var moving = List<Seconds>(), rest: Rest? = none

  // Whether it has been off target, and has neither leveled off nor come down to the target since.
  var is_away = false
  for Leg { span, is_level } in @legs(stay) {
    leg = span.of(stay)
    (first, last) = (leg[0].temperature, leg[leg.size - 1].temperature)
    if is_level {
      if rest is some(earlier) and earlier.is_resumed_at(leg[0]) { moving.truncate(earlier.marked) }
      rest = if (last - target).abs() <= near {
        Rest { since: leg[0].time, last: leg[leg.size - 1], marked: moving.size }
      } else {
        none
      }

      is_away = false
      continue
    }

    if last < target - near or last > target + @tolerances.max_overshoot { rest = none }
    is_away = is_away or (first - target).abs() > near or @is_last_fall(span, stay)
    goes_above = last > target + near + if @ripples { ripple } else { 0 }
    for at in 1..leg.size {
      is_above = max(leg[at - 1].temperature, leg[at].temperature) > target
      if goes_above or (is_away and is_above) { moving.push(leg[at - 1].time) }
    }

    if last <= target < first { is_away = false }
  }

  Set.of(moving)
}

// The last time that the kiln was level on target. `marked` times had been found by then.
data Rest { since: Seconds, last: Reading, marked: Size }

// Whether the time since was an overshoot, which pauses no clock: the kiln is back at the same
// level, and had kept that for at least half as long as it was away.
fn Rest.is_resumed_at(self, back: Reading) -> Bool {
  (back.temperature - @last.temperature).abs() <= ripple * 2
    and (@last.time - @since) * 2 >= back.time - @last.time
}

// A stretch of the log at one pace, which is level or isn't.
data Leg { span: Span, is_level: Bool }

// The log is cut roughly first, so that a waver doesn't break up a level leg.
fn Cooling.legs(self, readings: [Reading]) -> List<Leg> {
  whole = Span { start: 0, end: readings.size - 1 }
  var legs = straight_spans(whole, readings, sure_rise)
    .flat_map(rough => @refined(rough, readings))
    .map(span => Leg { span, is_level: @is_level(span.of(readings)) })
  if not @ripples { return legs }

  for at in 2..legs.size {
    if is_crest(legs[at - 2..at + 1], readings) { legs[at - 1].is_level = false }
  }

  move_corners(edit legs, readings)
  legs
}

// A smooth log is then cut more finely, to show a pause on a slow ramp. A level leg stays whole if
// no piece is a third of it, since the kiln is then wavering.
fn Cooling.refined(self, rough: Span, readings: [Reading]) -> List<Span> {
  if @ripples { return [rough] }
  pieces = straight_spans(rough, readings, ripple)
  wavers = pieces.all(piece => (piece.end - piece.start) * 3 < rough.end - rough.start)
  if wavers and @is_level(rough.of(readings)) { [rough] } else { pieces }
}

// Ripple flattens the turn from a slow climb to a slow fall. This is whether the middle one of
// three legs is no longer than such a turn's top five degrees.
fn is_crest(legs: [Leg], readings: [Reading]) -> Bool {
  if legs[0].is_level or legs[2].is_level { return false }
  (rise, fall) = (pace_of(legs[0].span.of(readings)), -pace_of(legs[2].span.of(readings)))
  rise > 0.0
    and fall > 0.0
    and hours_in(legs[1].span.of(readings)) < level_drift / rise + level_drift / fall
}

fn hours_in(leg: [Reading]) -> F64 { F64(leg[leg.size - 1].time - leg[0].time) / 3600.0 }

// Ripple can put a corner several minutes off. So each end of a level leg is moved to the outermost
// reading that's no more than half a degree past the leg's median.
fn move_corners(edit legs: [Leg], readings: [Reading]) {
  for at in 1..legs.size {
    (before, after) = (legs[at - 1].span, legs[at].span)
    if legs[at - 1].is_level == legs[at].is_level { continue }
    level = if legs[at].is_level { after } else { before }
    middle = (level.start + level.end) / 2
    corner = if legs[at].is_level {
      middle - last_at_level(level.of(readings), readings[before.start..middle + 1].reversed())
    } else {
      middle + last_at_level(level.of(readings), readings[middle..after.end + 1])
    }

    legs[at - 1].span.end = corner
    legs[at].span.start = corner
  }
}

// `outward` readings lead from the middle of a level leg to the far end of the one beside it, which
// keeps at least an interval.
fn last_at_level(level: [Reading], outward: [Reading]) -> Size {
  median = level.map(reading => reading.temperature).sorted()[level.size / 2]
  falls = outward[outward.size - 1].temperature < median
  outward[..outward.size - 1].find_last_where(reading => {
    past = if falls { median - reading.temperature } else { reading.temperature - median }
    past * 2 <= ripple
  }) else 0
}

fn Cooling.is_level(self, leg: [Reading]) -> Bool {
  pace = pace_of(leg).abs()
  leg[leg.size - 1].time - leg[0].time >= settling_seconds
    and pace < level_pace
    and pace * hours_in(leg) < level_drift
    and not @is_own_pace(pace)
}

// Whether the kiln comes down this leg at the ramp's own pace, and never gets as hot again. A
// controller that has rebounded a few degrees past its target is only settling.
fn Cooling.is_last_fall(self, span: Span, stay: [Reading]) -> Bool {
  top = stay[span.start].temperature
  is_settling = top <= @ramp.target + sure_rise
    and span.start >= 2
    and stay[span.start - 2].temperature < stay[span.start - 1].temperature
  not is_settling
    and @is_own_pace(-pace_of(span.of(stay)))
    and stay[span.end..].all(reading => reading.temperature < top - ripple)
}

// Whether this is half of the programmed pace, or more.
fn Cooling.is_own_pace(self, pace: F64) -> Bool {
  @ramp.speed is some(speed) and pace * 2.0 >= F64(speed.units) / 100.0
}
