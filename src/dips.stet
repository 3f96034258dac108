// Tells a fall that wasn't planned, such as a power cut, from one that was. `readings` begin where
// a stay at `target` does, and `later` are the stages after it.
import ./kiln_log { Reading, highest_temperature }
import ./ripple { sure_rise }
import ./schedule { Hold, Stage }
import ./units { Degrees, Margin, Seconds, Temperature }

// The kiln has dipped if it reads more than this below the tolerance, in any log.
pub const dip_depth: Degrees = 1

// The first reading at which a stay has had more than `planned`. A dip pauses its clock, and so
// does each reading whose time is in `paused`.
pub fn first_overdue(
  target: Temperature,
  planned: Int,
  readings: [Reading],
  tolerance: Margin,
  paused: Set<Seconds> = Set(),
) -> Size? {
  claim if result is some(at) { 0 < at < readings.size }

  var clock = 0
  for at in 1..readings.size {
    (start, end) = (readings[at - 1], readings[at])
    if max(start.temperature, end.temperature) < target - tolerance - dip_depth { continue }
    if paused.has(start.time) { continue }
    clock += end.time - start.time
    if clock > planned { return at }
  }

  none
}

// A dip may fall as far as a later ramp would. So this finds where the kiln last came back from one
// while it still owed the stay some time, and is 0 if it never did.
pub fn last_return(
  target: Temperature,
  planned: Int,
  later: [Stage],
  readings: [Reading],
  tolerance: Margin,
) -> Size {
  claim result == 0 or result < readings.size

  // Times are whole seconds, so this is where it has had all that was planned.
  served = first_overdue(target, planned - 1, readings, tolerance) else readings.size
  floor = target - tolerance

  // It takes two readings, since one could be a spike.
  for at in reverse 1..min(served + 1, latest_end(target, later, readings, tolerance)) {
    is_back = min(readings[at].temperature, readings[at + 1].temperature) >= floor
    if is_back and readings[at - 1].temperature < floor { return at }
  }

  0
}

// A stay has to leave room for the stages after it, and be over before the kiln reaches the first
// of their targets that's higher.
fn latest_end(target: Temperature, later: [Stage], readings: [Reading], tolerance: Margin) -> Size {
  require readings.size > 0
  claim result < readings.size

  for_all = latest_start(later, readings, tolerance)
  higher =
    later.find_where(stage => (stage.target() else target) > target + tolerance) else return for_all
  climb = later[higher].climb() else panic("only a climb gets any higher")
  reached = readings.find_where(reading => reading.temperature >= climb.target - tolerance)
    else return for_all
  min(for_all, latest_start(later[..higher + 1], readings[..reached + 1], tolerance))
}

// The last reading after which the log still shows each of these ramps reaching its target, as far
// as their last climb, and each hold among them that it shows at all.
fn latest_start(stages: [Stage], readings: [Reading], tolerance: Margin) -> Size {
  require readings.size > 0
  claim result < readings.size

  var start: Size = readings.size - 1
  last_climb = stages.find_last_where(stage => stage.climb() is not none) else return start
  for stage in reverse stages[..last_climb + 1] {
    if stage is :hold(hold) {
      start = last_kept(hold, readings[..start + 1], tolerance) else start
    }

    :ramp(ramp) = stage else continue
    start = readings[..start + 1].find_last_where(reading => {
      ramp.distance_left(reading.temperature) <= tolerance
    }) else return 0
  }

  start
}

// The last reading from which the kiln stayed on target for three quarters of this hold.
fn last_kept(hold: Hold, readings: [Reading], tolerance: Margin) -> Size? {
  claim if result is some(at) { at < readings.size }

  var until: Int? = none
  for at, reading in reverse readings {
    is_on_target = (reading.temperature - hold.target).abs() <= tolerance
    until = if is_on_target { until else reading.time } else { none }
    if until is some(time) and (time - reading.time) * 4 >= hold.seconds * 3 { return at }
  }

  none
}

// `readings` cover a stay and the climb after it. A kiln that's still rising once the stay's time
// is up isn't overshooting. This finds where it falls back to `target`, as it may in a power cut.
pub fn first_setback(
  target: Temperature,
  planned: Int,
  readings: [Reading],
  tolerance: Margin,
) -> Size? {
  claim if result is some(at) { at < readings.size }

  overdue = try first_overdue(target, planned, readings, tolerance)
  crest = max(highest_temperature(readings[..overdue]), target + tolerance + sure_rise)
  climbing = try readings.find_where(reading => reading.temperature > crest)
  climbing
    + try readings[climbing..].find_where(reading => reading.temperature <= target + tolerance)
}
