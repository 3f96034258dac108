// After a dip, a hold is confirmed again only from where the kiln is back, as at the end of a ramp.
part proofs/climbs_back

import ./dips { dip_depth }
import ./edge_spec {
  follows_dip, is_dip, is_past_dips, marks_climbs_back, may_be_back, may_be_short,
}
import ./gauge { Gauge }
import ./kiln_log { KilnLog, Reading, in_order }
import ./leveling { fitted_edge }
import ./schedule { Stage }
import ./settling { gets_no_nearer, settling_degrees, settling_seconds, settling_time }
import ./span { Span }
import ./tolerances { Tolerances }
import ./units { Seconds, Temperature }

// The times of the readings at which the kiln had dipped below a hold and wasn't yet back, as far
// as the end of that stage, `at`. It's empty for a stage that isn't a hold.
pub fn climbs_back_in(
  at: Size,
  stages: [Stage],
  spans: [Span],
  log: KilnLog,
  tolerances: Tolerances,
) -> Set<Seconds> {
  require at < stages.size and at < spans.size and spans[at].end < log.readings.size
  require every earlier in 0..at { spans[earlier].end <= spans[at].start }
  claim marks_climbs_back(result, stages[at], spans[at], log, tolerances.temperature.units)

  :hold(hold) = stages[at] else return Set()

  // The dip may have come in an earlier stage, at much the same temperature.
  climb = stages[..at].find_last_where(stage => stage.climb() is not none)
    else panic("every program begins with a climb")
  searched = Span { start: spans[climb].end, end: spans[at].end }
  climbs_back_to(hold.target, searched, log.readings, Gauge.new(log, tolerances))
}

// The same for any stay at `target`.
pub fn climbs_back_to(
  target: Temperature,
  stay: Span,
  readings: [Reading],
  gauge: Gauge,
) -> Set<Seconds> {
  require stay.end <= readings.size
  claim if in_order(readings) {
    marks_stay(result, target, stay.start, stay.end, readings, gauge)
  }

  var found = Set<Seconds>(), back: Size = 0
  spec var dipped = 0  // The bottom of the dip that it's back from at `back`.
  spec var settled = 0  // A reading by then at which it may be back, unless it dips again there.
  var bottom: Size? = none  // The dip's coolest reading, until the kiln is within tolerance again.
  for at in stay.start..stay.end {
    invariant if in_order(readings) {
      marks_stay(found, target, stay.start, at, readings, gauge)
        and every later in at..readings.size { not found.has(readings[later].time) }
    }

    invariant if bottom is some(dip) { dip < at and stays_short(target, readings, dip, at, gauge) }

    invariant if at < back {
      dipped < at and stays_short(target, readings, dipped, back, gauge)
    }

    invariant if bottom is none and in_order(readings) {
      every dip in stay.start..at {
        if is_dip(target.units, readings[dip], gauge.tolerance.units) {
          dip < settled <= max(back, at - 1)
            and (may_be_back(target.units, readings, settled, gauge.ripples, gauge.tolerance.units)
              or (settled >= at
                and (settled == readings.size
                  or is_dip(target.units, readings[settled], gauge.tolerance.units))))
        }
      }
    }

    Reading { time, temperature } = readings[at]
    if target - temperature > gauge.tolerance + dip_depth {
      if temperature <= readings[bottom else at].temperature { bottom = at }
    } else if target - temperature <= gauge.tolerance and bottom is some(start) {
      back = start + comeback(target, readings[start..], at - start, gauge)
      spec dipped = start
      spec settled = if gauge.ripples { at } else { back }
      bottom = none
    }

    if bottom is not none or at < back { found.add(time) }
  }

  found
}

// Finds where a kiln that's climbing back to a hold reaches it, or levels off within tolerance.
// `readings` begin at the bottom of its dip, and are within tolerance again at `first_near`. If it
// does neither, this is where it next dips, or where they end.
fn comeback(target: Temperature, readings: [Reading], first_near: Size, gauge: Gauge) -> Size {
  require first_near < readings.size
  claim result <= readings.size
  claim every at in first_near..result { may_be_short(target.units, readings[at], gauge.ripples) }
  claim if in_order(readings) and not gauge.ripples {
    result >= first_near
      and (result == readings.size
        or is_dip(target.units, readings[result], gauge.tolerance.units)
        or may_be_back(target.units, readings, result, gauge.ripples, gauge.tolerance.units))
  }

  next_dip = first_near
    + (readings[first_near..].find_where(
      reading => target - reading.temperature > gauge.tolerance + dip_depth
    ) else (readings.size - first_near))
  settling = if gauge.ripples {
    settling_seconds
  } else {
    comeback_settling_time(readings[..first_near + 1])
  }

  for at in first_near..next_dip {
    left = target - readings[at].temperature
    if left <= 0
        or (left <= gauge.tolerance
          and gets_no_nearer(readings, at, :ahead, settling, now => target - now)) {
      if not gauge.ripples { return at }
      return fitted_edge(readings[..next_dip], at, gauge.tolerance, now => target - now)
    }
  }

  next_dip
}

// A shallow dip has too few degrees outside the tolerance to time three, so it goes by their pace.
fn comeback_settling_time(climb: [Reading]) -> Int {
  claim result >= settling_seconds

  (bottom, near) = (climb[0], climb[climb.size - 1])
  depth = near.temperature - bottom.temperature
  if depth >= settling_degrees + 1 { return settling_time(climb, climb.size - 1, :behind, false) }
  max(settling_seconds, (near.time - bottom.time) * settling_degrees.units / depth.units)
}
