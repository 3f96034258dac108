// After a dip, a hold is confirmed again only from where the kiln is back, as at the end of a ramp.
part proofs/climbs_back

import ./alignment { comeback }
import ./edge_spec {
  follows_dip, is_dip, is_past_dips, marks_climbs_back, may_be_back, may_be_short,
}
import ./kiln_log { KilnLog, Reading, in_order }
import ./ripple { ripple }
import ./schedule { Stage }
import ./span { Span }
import ./units { Margin, Seconds, Temperature }

// The times of the readings at which the kiln had dipped below a hold and wasn't yet back, as far
// as the end of that stage, `at`. It's empty for a stage that isn't a hold.
pub fn climbs_back_in(
  at: Size,
  stages: [Stage],
  spans: [Span],
  log: KilnLog,
  tolerance: Margin,
) -> Set<Seconds> {
  require at < stages.size and at < spans.size and spans[at].end < log.readings.size
  require every earlier in 0..at { spans[earlier].end <= spans[at].start }
  claim marks_climbs_back(result, stages[at], spans[at], log, tolerance.units)

  :hold(hold) = stages[at] else return Set()

  // The dip may have come in an earlier stage, at much the same temperature.
  climb = stages[..at].find_last_where(stage => stage.climb() is not none)
    else panic("every program begins with a climb")
  searched = Span { start: spans[climb].end, end: spans[at].end }
  climbs_back_to(hold.target, searched, log.readings, log.ripples, tolerance)
}

// The same for any stay at `target`.
pub fn climbs_back_to(
  target: Temperature,
  stay: Span,
  readings: [Reading],
  ripples: Bool,
  tolerance: Margin,
) -> Set<Seconds> {
  require stay.end <= readings.size
  claim if in_order(readings) {
    marks_stay(result, target, stay.start, stay.end, readings, ripples, tolerance)
  }

  var found = Set<Seconds>(), back: Size = 0
  spec var dipped = 0  // The bottom of the dip that it's back from at `back`.
  spec var settled = 0  // A reading by then at which it may be back, unless it dips again there.
  var bottom: Size? = none  // The dip's coolest reading, until the kiln is within tolerance again.
  for at in stay.start..stay.end {
    invariant if in_order(readings) {
      marks_stay(found, target, stay.start, at, readings, ripples, tolerance)
        and every later in at..readings.size { not found.has(readings[later].time) }
    }

    invariant if bottom is some(dip) {
      dip < at and stays_short(target, readings, dip, at, ripples, tolerance)
    }

    invariant if at < back {
      dipped < at and stays_short(target, readings, dipped, back, ripples, tolerance)
    }

    invariant if bottom is none and in_order(readings) {
      every dip in stay.start..at {
        if is_dip(target.units, readings[dip], tolerance.units) {
          dip < settled <= max(back, at - 1)
            and (may_be_back(target.units, readings, settled, ripples, tolerance.units)
              or (settled >= at
                and (settled == readings.size
                  or is_dip(target.units, readings[settled], tolerance.units))))
        }
      }
    }

    Reading { time, temperature } = readings[at]
    if target - temperature > tolerance + ripple {
      if temperature <= readings[bottom else at].temperature { bottom = at }
    } else if target - temperature <= tolerance and bottom is some(start) {
      back = start + comeback(target, readings[start..], at - start, ripples, tolerance)
      spec dipped = start
      spec settled = if ripples { at } else { back }
      bottom = none
    }

    if bottom is not none or at < back { found.add(time) }
  }

  found
}
