// Finds where the kiln sets off from a target. `readings` begin where its stay there does, and a
// result is an index into them.
part proofs/departures

import ./arrivals { arrival }
import ./climbs_back { climbs_back_to }
import ./dips { first_overdue, first_setback, last_return }
import ./edge_spec { Exit, could_leave_at, ends_hold, is_staying, short_of, speeds_up, stays_below }
import ./gauge { Gauge }
import ./kiln_log { Reading, in_order }
import ./leveling { fitted_edge, reach }
import ./overshoots { overshoot_end }
import ./ripple { ripple, sure_rise }
import ./schedule { Ramp, Stage }
import ./settling { gets_no_nearer, settling_time }
import ./span { Span }
import ./stay { Stay }
import ./units { Degrees, Margin, Temperature }

// Finds the last reading at which the kiln was still keeping its target. An overshoot doesn't end
// the stay, and nor does a dip that it came back from.
pub fn departure(stay: Stay, later: [Stage], readings: [Reading], gauge: Gauge) -> Size {
  require readings.size > 0 and later.size > 0
  claim result < readings.size
  claim if in_order(readings) {
    ends_hold(stay.target.units, later[0], readings, result, gauge.tolerance.units)
  }

  (target, tolerance) = (stay.target, gauge.tolerance)
  match later[0] {
    :off => last_before_cooling(target, readings, gauge)
    :ramp(next) if next.distance_left(target) > tolerance => {
      resumed = last_return(target, stay.planned, later, readings, tolerance)
      next_end = arrival_since(resumed, target, next, later[1..], readings, gauge)
      reached = readings[next_end].temperature
      if progress(next, target, reached) <= tolerance {
        if next.distance_left(reached) <= tolerance {
          // It's on both targets.
          return last_on_time(stay, later, readings, gauge)
        }

        // The ramp never got going.
        return last_before_cooling(target, readings, gauge)
      }

      prove if next.is_rising() and in_order(readings) {
        every at in 0..next_end { short_of(next, readings[at]) > 0 }
      }

      both = readings[..next_end + 1]
      end = if next.is_rising() {
        last_before_climb(stay, both, gauge)
      } else {
        last_before_cooling(target, both, gauge)
      }

      spec way: Way = if next.is_rising() { :up } else { :down }
      proof stays_in_whole(way.exit(target, tolerance), readings, next_end + 1, end)
      end
    }
    :ramp(_) | :hold(_) => last_on_time(stay, later, readings, gauge)
  }
}

// The arrival of a ramp from `origin`. It's after the reading `since`, if the ramp got going then.
fn arrival_since(
  since: Size,
  origin: Temperature,
  ramp: Ramp,
  later: [Stage],
  readings: [Reading],
  gauge: Gauge,
) -> Size {
  arrived = since + arrival(ramp, later, readings[since..], gauge)
  got_going = progress(ramp, origin, readings[arrived].temperature) > gauge.tolerance
  if got_going { arrived } else { arrival(ramp, later, readings, gauge) }
}

// When the next stage is at much the same temperature, only the clock can tell the two apart.
fn last_on_time(stay: Stay, later: [Stage], readings: [Reading], gauge: Gauge) -> Size {
  spec exit = Way.down.exit(stay.target, gauge.tolerance)

  claim result == 0 or result < readings.size
  claim if in_order(readings) { is_staying(exit, readings, result) }

  // However early the kiln sets off for somewhere else, that ends them all.
  (target, tolerance) = (stay.target, gauge.tolerance)
  away = 1
    + (later[1..].find_where(stage => {
      stage is :off or (stage is :ramp(ramp) and ramp.distance_left(target) > tolerance)
    }) else panic("the last stage is off"))

  more = later[..away].sum(stage => if stage is :hold(hold) { hold.seconds } else { 0 })
  together = Stay { ..stay, planned: stay.planned + more }
  kept = readings[..departure(together, later[away..], readings, gauge) + 1]
  var paused = climbs_back_to(target, Span { start: 0, end: kept.size }, readings, gauge)
  if stay.cooling is some(ramp) { paused.add_all(ramp.moving_in(kept, gauge)) }
  overdue = first_overdue(target, stay.planned, kept, tolerance, paused) else kept.size
  end = last_before_cooling(target, readings[..overdue], gauge)
  proof stays_in_whole(exit, readings, overdue, end)
  end
}

// How far along a ramp from `origin` this temperature is.
fn progress(ramp: Ramp, origin: Temperature, temperature: Temperature) -> Degrees {
  ramp.distance_left(origin) - ramp.distance_left(temperature)
}

// The way that a kiln leaves a target.
type Way = up | down

fn Way.gone(self, target: Temperature, temperature: Temperature) -> Degrees {
  if self == :up { temperature - target } else { target - temperature }
}

spec fn Way.exit(self, target: Temperature, tolerance: Margin) -> Exit {
  Exit { target: target.units, way: if self == :up { 1 } else { -1 }, tolerance: tolerance.units }
}

// `readings` cover the stay and the climb after it.
fn last_before_climb(stay: Stay, readings: [Reading], gauge: Gauge) -> Size {
  spec exit = Way.up.exit(stay.target, gauge.tolerance)

  require readings.size > 0
  claim result < readings.size
  claim if in_order(readings) { is_staying(exit, readings, result) }

  setback = first_setback(stay.target, stay.planned, readings, gauge.tolerance) else readings.size
  left = last_at_target(stay.target, readings[..setback], gauge, :up)
  proof stays_in_whole(exit, readings, setback, left)
  overshoot_end(stay, readings, left, gauge.tolerance)
}

fn last_before_cooling(target: Temperature, readings: [Reading], gauge: Gauge) -> Size {
  last_at_target(target, readings, gauge, :down)
}

// The mirror of `arrival`: the last reading that's hot enough, and isn't already on its way from
// the target. If there's none, this is 0, and the stay is empty.
fn last_at_target(target: Temperature, readings: [Reading], gauge: Gauge, way: Way) -> Size {
  spec exit = way.exit(target, gauge.tolerance)

  claim result == 0 or result < readings.size
  claim if in_order(readings) { is_staying(exit, readings, result) }
  claim if way == :down { stays_below(target.units, readings, result) }

  last_near = readings.find_last_where(
    reading => way.gone(target, reading.temperature) <= gauge.tolerance
  ) else return 0
  set_off = traced_back(target, readings, last_near + 1, gauge.tolerance, way)
  settling = settling_time(readings, last_near, :ahead, gauge.ripples)
  for at, reading in reverse readings[..last_near + 1] {
    gone = way.gone(target, reading.temperature)
    if reading.temperature < target - gauge.tolerance or gone > gauge.tolerance { continue }
    if gone <= 0 or gets_no_nearer(readings, at, :behind, settling, now => way.gone(target, now)) {
      return at
    }

    // A drift before the kiln set off is a ripple in the hold.
    if set_off is some(time) and reading.time <= time {
      prove every later in last_near + 2..readings.size {
        if could_leave_at(time, exit, readings, last_near + 1, later) {
          could_leave_at(reading.time, exit, readings, last_near + 1, later)
        }
      }

      prove any far in last_near + 2..readings.size {
        speeds_up(exit, readings, at, last_near + 1, far)
      }

      return at
    }
  }

  0
}

// When a kiln that's moving away must have left its target, going by its pace over the first few
// degrees from `out`. That's the slowest pace to any of them, or a quick fall would make a hold of
// the slow one before it. This is none if it doesn't move far enough to tell.
fn traced_back(
  target: Temperature,
  readings: [Reading],
  out: Size,
  tolerance: Margin,
  way: Way,
) -> Int? {
  spec exit = way.exit(target, tolerance)

  claim if result is some(time) {
    any far in out + 1..readings.size {
      exit.gone(readings[far]) > exit.gone(readings[out]) + exit.tolerance
        and every at in out + 1..far + 1 { could_leave_at(time, exit, readings, out, at) }
    }
  }

  first = try readings.get(out)
  distance = way.gone(target, first.temperature)
  var earliest: Int = first.time, furthest: Degrees = 0
  for at in out + 1..readings.size {
    invariant any seen in out..at { exit.gone(readings[seen]) == distance.units + furthest.units }
    invariant every seen in out + 1..at { could_leave_at(earliest, exit, readings, out, seen) }

    moved = way.gone(target, readings[at].temperature) - distance

    // Less than a degree may be just the end of a hold's sag.
    if moved <= furthest or moved < min(tolerance, 1) { continue }

    furthest = moved
    seconds = ((readings[at].time - first.time) * distance.units).ceil_div(moved.units)
    earliest = min(earliest, first.time - seconds)
    prove every seen in out + 1..at + 1 { could_leave_at(earliest, exit, readings, out, seen) }
    if moved > tolerance { return earliest }
  }

  none
}

// The mirror of `fitted_arrival`, which follows the log back from where the kiln is plainly on its
// way. It's never later than `left`, since what follows may be another hold at the same
// temperature.
pub fn fitted_departure(
  target: Temperature,
  next: Stage,
  readings: [Reading],
  left: Size,
  gauge: Gauge,
) -> Size {
  require left < readings.size
  claim result <= left
  claim gauge.ripples or result == left

  if not gauge.ripples { return left }
  (last, tolerance) = (readings[left].temperature, gauge.tolerance)
  clear = readings[left..].find_where(reading => {
    has_arrived = next is :ramp(ramp)
      and ramp.distance_left(target) > tolerance
      and ramp.distance_left(reading.temperature) <= 0
    has_arrived or (reading.temperature - last).abs() > reach
  }) else (readings.size - 1 - left)

  away = summit(readings[left..left + clear + 1]) else clear

  // A climb may set off from an overshoot. The kiln was then level above the tolerance, and its
  // rise to there is no part of the fit.
  risen = readings[..left].find_where(reading => reading.temperature >= last - ripple) else left
  is_above =
    readings[left..left + max(away, 1)].all(reading => reading.temperature > target + tolerance)
  since = if is_above { risen } else { 0 }
  inward = readings[since..left + away + 1].reversed()
  edge = if inward[0].temperature > last {
    fitted_edge(inward, away, max(tolerance, last - target + ripple * 2), now => now - target)
  } else {
    fitted_edge(inward, away, tolerance, now => target - now)
  }

  min(left, left + away - edge)
}

// If the kiln surely rose from the first reading and then fell back to it, finds where it turned.
fn summit(readings: [Reading]) -> Size? {
  claim if result is some(at) { at < readings.size }

  foot = readings[0].temperature
  out = try readings.find_where(reading => reading.temperature > foot + sure_rise)
  back = try readings[out..].find_where(reading => reading.temperature <= foot)
  readings[..out + back].find_max_by(reading => reading.temperature)
}
