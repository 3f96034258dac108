// Finds where each planned stage is in the log. It follows the temperature and not the clock, so a
// kiln that lags just has longer ramps.
import ./arrivals { arrival, fitted_arrival }
import ./cooling { Cooling }
import ./departures { departure, fitted_departure }
import ./edge_spec {
  ends_above, ends_hold, ends_ramp, ends_rippling_hold, ends_rippling_ramp, falls, is_well_cut,
}
import ./gauge { Gauge }
import ./kiln_log { KilnLog, Reading, in_order }
import ./schedule { Schedule, Stage }
import ./span { Span }
import ./stay { Stay }
import ./tolerances { Tolerances }

// Returns each stage's span. It's empty for a stage that the log doesn't show.
pub fn align(schedule: Schedule, log: KilnLog, tolerances: Tolerances) -> List<Span> {
  claim result.size == schedule.stages.size
  claim result[0].start == 0 and result[result.size - 1].end == log.intervals.size
  claim every at in 1..result.size { result[at].start == result[at - 1].end }
  claim every interval in 0..log.intervals.size { result.count(span => span.has(interval)) == 1 }
  claim every at, span in result { is_well_cut(schedule.stages, at, span, log, tolerances) }

  gauge = Gauge.new(log, tolerances)
  var spans = List<Span>(), start: Size = 0
  for at in 0..schedule.stages.size {
    invariant every interval in 0..log.intervals.size {
      spans.count(span => span.has(interval)) == if interval < start { 1 } else { 0 }
    }

    // Each stage is cut once, and no later one moves its edges.
    invariant every done, span in spans {
      is_well_cut(schedule.stages, done, span, log, tolerances)
    }

    later = schedule.stages[at + 1..]
    readings = log.readings[start..]
    cooling = Cooling.last_in(schedule.stages[..at + 1])
    end = start + stage_end(schedule.stages[at], later, cooling, readings, gauge)
    spans.push(Span { start, end })
    start = end
  }

  spans
}

// `readings` begin where the stage does, and the result is an index into them.
// `cooling` is the stage's own ramp or the last before it, if that cools.
fn stage_end(
  stage: Stage,
  later: [Stage],
  cooling: Cooling?,
  readings: [Reading],
  gauge: Gauge,
) -> Size {
  require readings.size > 0
  proved require in_order(readings)
  proved require if stage is :ramp(ramp) and cooling is some(own) {
    own.ramp == ramp and falls(ramp)
  }

  claim result < readings.size
  claim if later.is_empty() { result == readings.size - 1 }
  claim if stage is :ramp(ramp) and later.first() is some(:hold(_)) {
    (cooling is some(own)
        and ends_above(
          own.ramp, readings, result, gauge.tolerance.units, gauge.max_overshoot.units,
        ))
      or if gauge.ripples {
        ends_rippling_ramp(ramp, readings, result, gauge.tolerance.units)
      } else {
        ends_ramp(ramp, readings, result, gauge.tolerance.units)
      }
  }

  claim if stage is :hold(hold) and later.first() is some(next) {
    if gauge.ripples {
      ends_rippling_hold(hold.target.units, next, readings, result, gauge.tolerance.units)
    } else {
      ends_hold(hold.target.units, next, readings, result, gauge.tolerance.units)
    }
  }

  next = later.first() else return readings.size - 1
  match stage {
    :ramp(ramp) => {
      arrived = arrival(ramp, later, readings, gauge)
      if next is :hold(_) {
        edge = fitted_arrival(ramp, readings, arrived, gauge)
        return cooling?.level_above(readings, edge, later, gauge) else edge
      }

      // With no hold to take it, an overshoot or a pause at the target is the ramp's.
      arrived + departure(Stay { target: ramp.target }, later, readings[arrived..], gauge)
    }
    :hold(hold) => {
      stay = Stay { target: hold.target, planned: hold.seconds, cooling }
      left = departure(stay, later, readings, gauge)
      fitted_departure(hold.target, next, readings, left, gauge)
    }
    :off => readings.size - 1
  }
}
