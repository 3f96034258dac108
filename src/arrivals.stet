// Finds where a ramp ends. `readings` begin where its stage does, and a result is an index into
// them.
import ./edge_spec { ends_ramp, ends_rippling_ramp, is_under_way, short_of }
import ./gauge { Gauge }
import ./kiln_log { Reading, in_order }
import ./leveling { fitted_edge }
import ./schedule { Ramp, Stage }
import ./settling { gets_no_nearer, settling_seconds, settling_time }
import ./units { Degrees }

// Finds where the kiln reached the ramp's target, or leveled off within tolerance of it. If it did
// neither, this is the last reading that came nearest.
pub fn arrival(ramp: Ramp, later: [Stage], readings: [Reading], gauge: Gauge) -> Size {
  require readings.size > 0
  claim result < readings.size
  claim if in_order(readings) { ends_ramp(ramp, readings, result, gauge.tolerance.units) }

  turn = turning_distance(ramp, later)
  settling = readings
      .find_where(reading => ramp.distance_left(reading.temperature) <= gauge.tolerance)
      .map(first_near => settling_time(readings, first_near, :behind, gauge.ripples))
    else settling_seconds
  var nearest: Size = 0
  for at, reading in readings {
    invariant nearest <= at and nearest < readings.size
    invariant every earlier in 0..at {
      is_under_way(ramp, readings, earlier, gauge.tolerance.units)
    }

    invariant every earlier in 0..at {
      short_of(ramp, readings[earlier]) >= short_of(ramp, readings[nearest])
    }

    left = ramp.distance_left(reading.temperature)
    if left <= 0 { return at }
    if left <= gauge.tolerance
        and gets_no_nearer(readings, at, :ahead, settling, other => ramp.distance_left(other)) {
      return at
    }

    least_left = ramp.distance_left(readings[nearest].temperature)
    if left <= least_left { nearest = at }
    has_turned = left - least_left > gauge.tolerance
    if has_turned and turn is some(back) and least_left * 2 < back <= left + gauge.tolerance {
      break
    }
  }

  nearest
}

// If the program turns back after this ramp and later passes its target again, returns how far it
// turns back. A kiln that got over half of that way and then went back has moved on, so the later
// pass isn't this ramp's. With no later pass, such a fall is only a setback, such as a power cut.
fn turning_distance(ramp: Ramp, later: [Stage]) -> Degrees? {
  :ramp(next) = try later.first_where(stage => stage is :ramp(_)) else return none
  if next.is_rising() == ramp.is_rising() { return none }

  // Every kiln cools in the end, so it always passes a falling ramp's target again.
  passes_again = not ramp.is_rising()
    or later.any(stage => stage is :ramp(other) and other.target >= ramp.target)
  if passes_again { ramp.distance_left(next.target) } else { none }
}

// Where the program's last ramp arrived. Its stage also takes any pause there, and so may end
// later.
pub fn last_arrival(ramp: Ramp, readings: [Reading], gauge: Gauge) -> Reading {
  readings[fitted_arrival(ramp, readings, arrival(ramp, [], readings, gauge), gauge)]
}

// Ripple may be all that put the kiln at its target at `arrived`, or kept it from getting nearer.
pub fn fitted_arrival(ramp: Ramp, readings: [Reading], arrived: Size, gauge: Gauge) -> Size {
  require arrived < readings.size
  claim result < readings.size
  claim gauge.ripples or result == arrived
  claim if ends_ramp(ramp, readings, arrived, gauge.tolerance.units) {
    ends_rippling_ramp(ramp, readings, result, gauge.tolerance.units)
  }

  if not gauge.ripples or ramp.distance_left(readings[arrived].temperature) > gauge.tolerance {
    return arrived
  }

  fitted_edge(readings, arrived, gauge.tolerance, now => ramp.distance_left(now))
}
