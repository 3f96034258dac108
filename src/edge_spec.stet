// The specification of where a hold may begin and end, for the claims on `align`. It shares no code
// with the search that it judges. `readings` begin where the stage does, `edge` is the one that
// ends it, and temperatures are in hundredths of a degree.
import ./kiln_log { KilnLog, Reading }
import ./schedule { Ramp, Stage }
import ./span { Span }
import ./units { Seconds }
import ./tolerances

// Whether the stage `at` ends where it should, if that's the edge of a hold.
pub spec fn is_well_cut(
  stages: [Stage],
  at: Int,
  span: Span,
  log: KilnLog,
  tolerances: tolerances.Tolerances,
) -> Bool {
  if span.end >= log.readings.size { return false }
  (tolerance, overshoot) = (tolerances.temperature, tolerances.max_overshoot)
  (readings, edge) = (log.readings[span.start..], span.end - span.start)
  match (stages.get(at), stages.get(at + 1)) {
    (some(:ramp(ramp)), some(:hold(_))) => ends_above(
      ramp, readings, edge, tolerance.units, overshoot.units,
    )
      or if log.ripples {
        ends_rippling_ramp(ramp, readings, edge, tolerance.units)
      } else {
        ends_ramp(ramp, readings, edge, tolerance.units)
      }
    (some(:hold(hold)), some(next)) => if log.ripples {
      ends_rippling_hold(hold.target.units, next, readings, edge, tolerance.units)
    } else {
      ends_hold(hold.target.units, next, readings, edge, tolerance.units)
    }
    else => true
  }
}

pub spec fn falls(ramp: Ramp) -> Bool { ramp.origin is some(origin) and origin >= ramp.target }

// Negative once the kiln has passed the target.
pub spec fn short_of(ramp: Ramp, reading: Reading) -> Int {
  below = ramp.target.units - reading.temperature.units
  if falls(ramp) { -below } else { below }
}

// A ramp keeps its last degrees, and takes none of the hold after it.
pub spec fn ends_ramp(ramp: Ramp, readings: [Reading], edge: Int, tolerance: Int) -> Bool {
  if not (0 <= edge < readings.size) { return false }
  short = short_of(ramp, readings[edge])
  is_over = short <= 0
    or (short <= tolerance and levels_off(ramp, readings, edge))
    or gives_out(ramp, readings, edge, tolerance)
  is_over and every at in 0..edge { is_under_way(ramp, readings, at, tolerance) }
}

// The kiln is no nearer at the next reading, nor at any in the next three minutes.
pub spec fn levels_off(ramp: Ramp, readings: [Reading], edge: Int) -> Bool {
  last = readings.get(edge) else return false
  every at in edge + 1..readings.size {
    is_soon = at == edge + 1 or readings[at].time - last.time <= 180
    if is_soon { short_of(ramp, readings[at]) >= short_of(ramp, last) }
  }
}

// The kiln is never nearer, before or after, unless it has gone back by more than the tolerance
// since.
pub spec fn gives_out(ramp: Ramp, readings: [Reading], edge: Int, tolerance: Int) -> Bool {
  last = readings.get(edge) else return false
  every at in 0..readings.size {
    short_of(ramp, readings[at]) >= short_of(ramp, last) or any back in edge..at {
      short_of(ramp, readings[back]) > short_of(ramp, last) + tolerance
    }
  }
}

// The kiln is short of the target, and if it's within tolerance, it still gets nearer.
pub spec fn is_under_way(ramp: Ramp, readings: [Reading], at: Int, tolerance: Int) -> Bool {
  reading = readings.get(at) else return false
  short = short_of(ramp, reading)
  short > tolerance
    or (short > 0 and any later in at..readings.size { short_of(ramp, readings[later]) < short })
}

// Under ripple, the hold doesn't begin before the kiln has come within tolerance or given out, nor
// after it's more than a degree past the target.
pub spec fn ends_rippling_ramp(ramp: Ramp, readings: [Reading], edge: Int, tolerance: Int) -> Bool {
  if not (0 <= edge < readings.size) { return false }
  came_near = any at in 0..edge + 1 { short_of(ramp, readings[at]) <= tolerance }
  (came_near or gives_out(ramp, readings, edge, tolerance))
    and every at in 0..edge { short_of(ramp, readings[at]) >= -100 }
}

// A cooling ramp may end sooner than those allow, at a reading that's no more than `overshoot`
// above its target.
pub spec fn ends_above(
  ramp: Ramp,
  readings: [Reading],
  edge: Int,
  tolerance: Int,
  overshoot: Int,
) -> Bool {
  last = readings.get(edge) else return false
  falls(ramp) and short_of(ramp, last) <= overshoot and any latest in edge..readings.size {
    ends_ramp(ramp, readings, latest, tolerance)
      or ends_rippling_ramp(ramp, readings, latest, tolerance)
  }
}

// A hold takes none of the cooling after it, nor of a climb that gets clear of its target.
pub spec fn ends_hold(
  target: Int,
  next: Stage,
  readings: [Reading],
  edge: Int,
  tolerance: Int,
) -> Bool {
  if next is :ramp(climb) and not falls(climb) and climb.target.units > target + tolerance {
    is_stuck = any top in 0..readings.size {
      readings[top].temperature.units <= target + tolerance
        and ends_ramp(climb, readings, top, tolerance)
    }

    is_before_top = every at in 0..min(edge, readings.size) { short_of(climb, readings[at]) > 0 }
    if is_before_top and is_staying(Exit { target, way: 1, tolerance }, readings, edge) {
      return true
    }

    if not is_stuck { return false }
  }

  // The program's last hold doesn't end while the kiln is yet to be at or above its target.
  if next is :off and not stays_below(target, readings, edge) { return false }
  is_staying(Exit { target, way: -1, tolerance }, readings, edge)
}

pub spec fn stays_below(target: Int, readings: [Reading], edge: Int) -> Bool {
  every at, reading in readings { at <= edge or reading.temperature.units < target }
}

// Under ripple, a hold ends no later than it could in a smooth log.
pub spec fn ends_rippling_hold(
  target: Int,
  next: Stage,
  readings: [Reading],
  edge: Int,
  tolerance: Int,
) -> Bool {
  any latest in edge..readings.size { ends_hold(target, next, readings, latest, tolerance) }
}

// The way out of a hold, which is 1 for up and -1 for down.
pub spec data Exit { target: Int, way: Int, tolerance: Int }

pub spec fn Exit.gone(self, reading: Reading) -> Int {
  if @way > 0 { reading.temperature.units - @target } else { @target - reading.temperature.units }
}

// The hold is empty, or it ends at a reading that's hot enough, and isn't already on its way out.
pub spec fn is_staying(exit: Exit, readings: [Reading], edge: Int) -> Bool {
  if edge == 0 { return true }
  last = readings.get(edge) else return false
  last.temperature.units >= exit.target - exit.tolerance
    and (exit.gone(last) <= 0
      or was_level(exit, readings, edge)
      or any out in edge + 1..readings.size {
        any far in out + 1..readings.size { speeds_up(exit, readings, edge, out, far) }
      })
}

// The kiln is no further out than at the reading before, nor at any in the last three minutes.
pub spec fn was_level(exit: Exit, readings: [Reading], edge: Int) -> Bool {
  last = readings.get(edge) else return false
  every at in 0..edge {
    is_recent = at == edge - 1 or last.time - readings[at].time <= 180
    if is_recent { exit.gone(readings[at]) >= exit.gone(last) }
  }
}

// The kiln is first out of tolerance at `out`, and as far again at `far`. It goes so quickly
// between them that it could still have been at the target itself at `edge`.
pub spec fn speeds_up(exit: Exit, readings: [Reading], edge: Int, out: Int, far: Int) -> Bool {
  0 <= edge < out < far < readings.size
    and exit.gone(readings[out - 1]) <= exit.tolerance < exit.gone(readings[out])
    and exit.gone(readings[far]) > exit.gone(readings[out]) + exit.tolerance
    and every at in out + 1..far + 1 {
      could_leave_at(readings[edge].time, exit, readings, out, at)
    }
}

// Whether the pace from `out` to `at` would cover the way from the target to `out` since `time`.
// A pace is only taken over a degree or more, and to a reading that's the furthest yet.
pub spec fn could_leave_at(time: Int, exit: Exit, readings: [Reading], out: Int, at: Int) -> Bool {
  if not (0 <= out < at < readings.size) { return false }
  (first, last) = (readings[out], readings[at])
  moved = exit.gone(last) - exit.gone(first)
  moved < min(exit.tolerance, 100)
    or (any earlier in out..at { exit.gone(readings[earlier]) >= exit.gone(last) })
    or (last.time - first.time) * exit.gone(first) <= (first.time - time) * moved
}

// Whether `times` has just the readings of a hold at which the kiln was climbing back.
pub spec fn marks_climbs_back(
  times: Set<Seconds>,
  stage: Stage,
  span: Span,
  log: KilnLog,
  tolerance: Int,
) -> Bool {
  :hold(hold) = stage else return true
  span.end < log.readings.size and every at in span.start..span.end {
    if times.has(log.readings[at].time) {
      follows_dip(hold.target.units, log.readings, at, log.ripples, tolerance)
    } else {
      is_past_dips(hold.target.units, log.readings, span.start, at, log.ripples, tolerance)
    }
  }
}

// The kiln has dipped, and hasn't reached its target since, or under ripple been a degree past it.
pub spec fn follows_dip(
  target: Int,
  readings: [Reading],
  at: Int,
  ripples: Bool,
  tolerance: Int,
) -> Bool {
  at < readings.size and any dip in 0..at + 1 {
    is_dip(target, readings[dip], tolerance)
      and every since in dip..at + 1 { may_be_short(target, readings[since], ripples) }
  }
}

pub spec fn may_be_short(target: Int, reading: Reading, ripples: Bool) -> Bool {
  reading.temperature.units < target or (ripples and reading.temperature.units <= target + 100)
}

// The kiln may be back from every dip since `start`.
pub spec fn is_past_dips(
  target: Int,
  readings: [Reading],
  start: Int,
  at: Int,
  ripples: Bool,
  tolerance: Int,
) -> Bool {
  0 <= start and at < readings.size and every dip in start..at + 1 {
    not is_dip(target, readings[dip], tolerance)
      or any since in dip..at + 1 { may_be_back(target, readings, since, ripples, tolerance) }
  }
}

pub spec fn is_dip(target: Int, reading: Reading, tolerance: Int) -> Bool {
  reading.temperature.units < target - tolerance - 100
}

// The kiln is at its target, or within tolerance and no hotter at the next reading, nor at any in
// the next three minutes. Under ripple, it need only be within tolerance.
pub spec fn may_be_back(
  target: Int,
  readings: [Reading],
  edge: Int,
  ripples: Bool,
  tolerance: Int,
) -> Bool {
  last = readings.get(edge) else return false
  short = target - last.temperature.units
  short <= 0
    or (short <= tolerance
      and (ripples or every at in edge + 1..readings.size {
        is_soon = at == edge + 1 or readings[at].time - last.time <= 180
        if is_soon { readings[at].temperature <= last.temperature }
      }))
}
