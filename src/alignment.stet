// Finds where each planned stage is in the log. It follows the temperature and not the clock, so a
// kiln that lags just has longer ramps.
part proofs/alignment

import ./climbs_back { climbs_back_to }
import ./cooling { Cooling }
import ./dips { first_overdue, first_setback, last_return }
import ./edge_spec {
  Exit, could_leave_at, ends_above, ends_hold, ends_ramp, ends_rippling_hold, ends_rippling_ramp,
  falls, is_dip, is_staying, is_under_way, is_well_cut, may_be_back, may_be_short, short_of,
  speeds_up, stays_below,
}
import ./kiln_log { KilnLog, Reading, in_order }
import ./leveling { fitted_edge, reach }
import ./ripple { ripple, sure_rise }
import ./schedule { Ramp, Schedule, Stage }
import ./span { Span }
import ./tolerances { Tolerances }
import ./units { Degrees, Margin, Temperature }

// The kiln has leveled off if it gets no nearer to its target in this long.
pub const settling_seconds = 180

// Returns each stage's span. It's empty for a stage that the log doesn't show.
pub fn align(schedule: Schedule, log: KilnLog, tolerances: Tolerances) -> List<Span> {
  claim result.size == schedule.stages.size
  claim result[0].start == 0 and result[result.size - 1].end == log.intervals.size
  claim every at in 1..result.size { result[at].start == result[at - 1].end }
  claim every interval in 0..log.intervals.size { result.count(span => span.has(interval)) == 1 }
  claim every at, span in result { is_well_cut(schedule.stages, at, span, log, tolerances) }

  tolerance = tolerances.temperature
  var spans = List<Span>(), start: Size = 0
  for at in 0..schedule.stages.size {
    invariant every interval in 0..log.intervals.size {
      spans.count(span => span.has(interval)) == if interval < start { 1 } else { 0 }
    }

    // Each stage is cut once, and no later one moves its edges.
    invariant every done, span in spans {
      is_well_cut(schedule.stages, done, span, log, tolerances)
    }

    later = schedule.stages[at + 1..]
    readings = log.readings[start..]
    cooling = Cooling.last_in(schedule.stages[..at + 1], log.ripples, tolerances)
    end = start + stage_end(schedule.stages[at], later, cooling, readings, log.ripples, tolerance)
    spans.push(Span { start, end })
    start = end
  }

  spans
}

// Here and below, `readings` begin where the stage does, and a result is an index into them.
// `cooling` is the stage's own ramp or the last before it, if that cools.
fn stage_end(
  stage: Stage,
  later: [Stage],
  cooling: Cooling?,
  readings: [Reading],
  ripples: Bool,
  tolerance: Margin,
) -> Size {
  require readings.size > 0
  proved require in_order(readings)
  proved require if stage is :ramp(ramp) and cooling is some(own) {
    own.ramp == ramp and falls(ramp)
  }

  claim result < readings.size
  claim if later.is_empty() { result == readings.size - 1 }
  claim if stage is :ramp(ramp) and later.first() is some(:hold(_)) {
    (cooling is some(own)
        and ends_above(
          own.ramp, readings, result, tolerance.units, own.tolerances.max_overshoot.units,
        ))
      or if ripples {
        ends_rippling_ramp(ramp, readings, result, tolerance.units)
      } else {
        ends_ramp(ramp, readings, result, tolerance.units)
      }
  }

  claim if stage is :hold(hold) and later.first() is some(next) {
    if ripples {
      ends_rippling_hold(hold.target.units, next, readings, result, tolerance.units)
    } else {
      ends_hold(hold.target.units, next, readings, result, tolerance.units)
    }
  }

  next = later.first() else return readings.size - 1
  match stage {
    :ramp(ramp) => {
      arrived = arrival(ramp, later, readings, ripples, tolerance)
      if next is :hold(_) {
        edge = if ripples { fitted_arrival(ramp, readings, arrived, tolerance) } else { arrived }
        return cooling?.level_above(readings, edge, later) else edge
      }

      // With no hold to take it, an overshoot or a pause at the target is the ramp's.
      arrived + departure(ramp.target, 0, later, none, readings[arrived..], ripples, tolerance)
    }
    :hold(hold) => {
      left = departure(hold.target, hold.seconds, later, cooling, readings, ripples, tolerance)
      if ripples {
        fitted_departure(hold.target, next, readings, left, tolerance)
      } else {
        left
      }
    }
    :off => readings.size - 1
  }
}

// Where the program's last ramp arrived. Its stage also takes any pause there, and so may end
// later.
pub fn last_arrival(ramp: Ramp, readings: [Reading], ripples: Bool, tolerance: Margin) -> Reading {
  arrived = arrival(ramp, [], readings, ripples, tolerance)
  readings[if ripples { fitted_arrival(ramp, readings, arrived, tolerance) } else { arrived }]
}

// Ripple may be all that put the kiln at its target at `arrived`, or kept it from getting nearer.
fn fitted_arrival(ramp: Ramp, readings: [Reading], arrived: Size, tolerance: Margin) -> Size {
  require arrived < readings.size
  claim result < readings.size
  claim if ends_ramp(ramp, readings, arrived, tolerance.units) {
    ends_rippling_ramp(ramp, readings, result, tolerance.units)
  }

  if ramp.distance_left(readings[arrived].temperature) > tolerance { return arrived }
  fitted_edge(readings, arrived, tolerance, now => ramp.distance_left(now))
}

// The mirror of that, which follows the log back from where the kiln is plainly on its way. It's
// never later than `left`, since what follows may be another hold at the same temperature.
fn fitted_departure(
  target: Temperature,
  next: Stage,
  readings: [Reading],
  left: Size,
  tolerance: Margin,
) -> Size {
  require left < readings.size
  claim result <= left

  last = readings[left].temperature
  clear = readings[left..].find_where(reading => {
    has_arrived = next is :ramp(ramp)
      and ramp.distance_left(target) > tolerance
      and ramp.distance_left(reading.temperature) <= 0
    has_arrived or (reading.temperature - last).abs() > reach
  }) else (readings.size - 1 - left)

  away = summit(readings[left..left + clear + 1]) else clear

  // A climb may set off from an overshoot. The kiln was then level above the tolerance, and its
  // rise to there is no part of the fit.
  risen = readings[..left].find_where(reading => reading.temperature >= last - ripple) else left
  is_above =
    readings[left..left + max(away, 1)].all(reading => reading.temperature > target + tolerance)
  since = if is_above { risen } else { 0 }
  inward = readings[since..left + away + 1].reversed()
  edge = if inward[0].temperature > last {
    fitted_edge(inward, away, max(tolerance, last - target + ripple * 2), now => now - target)
  } else {
    fitted_edge(inward, away, tolerance, now => target - now)
  }

  min(left, left + away - edge)
}

// If the kiln surely rose from the first reading and then fell back to it, finds where it turned.
fn summit(readings: [Reading]) -> Size? {
  claim if result is some(at) { at < readings.size }

  foot = readings[0].temperature
  out = try readings.find_where(reading => reading.temperature > foot + sure_rise)
  back = try readings[out..].find_where(reading => reading.temperature <= foot)
  readings[..out + back].find_max_by(reading => reading.temperature)
}

// Finds where the kiln reached the ramp's target, or leveled off within tolerance of it. If it did
// neither, this is the last reading that came nearest.
fn arrival(
  ramp: Ramp,
  later: [Stage],
  readings: [Reading],
  ripples: Bool,
  tolerance: Margin,
) -> Size {
  require readings.size > 0
  claim result < readings.size
  claim if in_order(readings) { ends_ramp(ramp, readings, result, tolerance.units) }

  turn = turning_distance(ramp, later)
  settling = readings
      .find_where(reading => ramp.distance_left(reading.temperature) <= tolerance)
      .map(first_near => settling_time(readings, first_near, :behind, ripples))
    else settling_seconds
  var nearest: Size = 0
  for at, reading in readings {
    invariant nearest <= at and nearest < readings.size
    invariant every earlier in 0..at { is_under_way(ramp, readings, earlier, tolerance.units) }
    invariant every earlier in 0..at {
      short_of(ramp, readings[earlier]) >= short_of(ramp, readings[nearest])
    }

    left = ramp.distance_left(reading.temperature)
    if left <= 0 { return at }
    if left <= tolerance
        and is_level(readings, at, :ahead, settling, other => ramp.distance_left(other)) {
      return at
    }

    least_left = ramp.distance_left(readings[nearest].temperature)
    if left <= least_left { nearest = at }
    has_turned = left - least_left > tolerance
    if has_turned and turn is some(back) and least_left * 2 < back <= left + tolerance { break }
  }

  nearest
}

// The same for a kiln that's climbing back to a hold. `readings` begin at the bottom of its dip,
// and are within tolerance again at `first_near`. If it neither reaches the target nor levels off,
// this is where it next dips, or where they end.
pub fn comeback(
  target: Temperature,
  readings: [Reading],
  first_near: Size,
  ripples: Bool,
  tolerance: Margin,
) -> Size {
  require first_near < readings.size
  claim result <= readings.size
  claim every at in first_near..result { may_be_short(target.units, readings[at], ripples) }
  claim if in_order(readings) and not ripples {
    result >= first_near
      and (result == readings.size
        or is_dip(target.units, readings[result], tolerance.units)
        or may_be_back(target.units, readings, result, ripples, tolerance.units))
  }

  next_dip = first_near
    + (readings[first_near..].find_where(
      reading => target - reading.temperature > tolerance + ripple
    ) else (readings.size - first_near))
  settling = if ripples {
    settling_seconds
  } else {
    comeback_settling_time(readings[..first_near + 1])
  }

  for at in first_near..next_dip {
    left = target - readings[at].temperature
    if left <= 0
        or (left <= tolerance and is_level(readings, at, :ahead, settling, now => target - now)) {
      if not ripples { return at }
      return fitted_edge(readings[..next_dip], at, tolerance, now => target - now)
    }
  }

  next_dip
}

// A shallow dip has too few degrees outside the tolerance to time three, so it goes by their pace.
fn comeback_settling_time(climb: [Reading]) -> Int {
  claim result >= settling_seconds

  (bottom, near) = (climb[0], climb[climb.size - 1])
  depth = near.temperature - bottom.temperature
  if depth >= 4 { return settling_time(climb, climb.size - 1, :behind, false) }
  max(settling_seconds, (near.time - bottom.time) * 300 / depth.units)
}

// If the program turns back after this ramp and later passes its target again, returns how far it
// turns back. A kiln that got over half of that way and then went back has moved on, so the later
// pass isn't this ramp's. With no later pass, such a fall is only a setback, such as a power cut.
fn turning_distance(ramp: Ramp, later: [Stage]) -> Degrees? {
  :ramp(next) = try later.first_where(stage => stage is :ramp(_)) else return none
  if next.is_rising() == ramp.is_rising() { return none }

  // Every kiln cools in the end, so it always passes a falling ramp's target again.
  passes_again = not ramp.is_rising()
    or later.any(stage => stage is :ramp(other) and other.target >= ramp.target)
  if passes_again { ramp.distance_left(next.target) } else { none }
}

// Finds the last reading at which the kiln was still keeping `target`. An overshoot doesn't end the
// stay, and nor does a dip that it came back from.
fn departure(
  target: Temperature,
  planned: Int,
  later: [Stage],
  cooling: Cooling?,
  readings: [Reading],
  ripples: Bool,
  tolerance: Margin,
) -> Size {
  require readings.size > 0 and later.size > 0
  claim result < readings.size
  claim if in_order(readings) {
    ends_hold(target.units, later[0], readings, result, tolerance.units)
  }

  match later[0] {
    :off => last_before_cooling(target, readings, ripples, tolerance)
    :ramp(next) if next.distance_left(target) > tolerance => {
      resumed = last_return(target, planned, later, readings, tolerance)
      next_end = arrival_since(resumed, target, next, later[1..], readings, ripples, tolerance)
      reached = readings[next_end].temperature
      if progress(next, target, reached) <= tolerance {
        if next.distance_left(reached) <= tolerance {
          // It's on both targets.
          return last_on_time(target, planned, later, cooling, readings, ripples, tolerance)
        }

        // The ramp never got going.
        return last_before_cooling(target, readings, ripples, tolerance)
      }

      prove if next.is_rising() and in_order(readings) {
        every at in 0..next_end { short_of(next, readings[at]) > 0 }
      }

      both = readings[..next_end + 1]
      way: Way = if next.is_rising() { :up } else { :down }
      setback = if way == :up { first_setback(target, planned, both, tolerance) } else { none }
      stay = both[..setback else both.size]
      left = last_at_target(target, stay, ripples, tolerance, way)
      proof stays_in_whole(way.exit(target, tolerance), both, stay.size, left)
      foot = if cooling is none { target } else { max(target, readings[0].temperature) }
      end = if way == :up {
        overshoot_end(target, foot, planned, both, left, tolerance)
      } else {
        left
      }

      proof stays_in_whole(way.exit(target, tolerance), readings, next_end + 1, end)
      end
    }
    :ramp(_) | :hold(_) =>
      last_on_time(target, planned, later, cooling, readings, ripples, tolerance)
  }
}

// The arrival of a ramp from `origin`. It's after the reading `since`, if the ramp got going then.
fn arrival_since(
  since: Size,
  origin: Temperature,
  ramp: Ramp,
  later: [Stage],
  readings: [Reading],
  ripples: Bool,
  tolerance: Margin,
) -> Size {
  arrived = since + arrival(ramp, later, readings[since..], ripples, tolerance)
  got_going = progress(ramp, origin, readings[arrived].temperature) > tolerance
  if got_going { arrived } else { arrival(ramp, later, readings, ripples, tolerance) }
}

// When the next stage is at much the same temperature, only the clock can tell the two apart.
fn last_on_time(
  target: Temperature,
  planned: Int,
  later: [Stage],
  cooling: Cooling?,
  readings: [Reading],
  ripples: Bool,
  tolerance: Margin,
) -> Size {
  claim result == 0 or result < readings.size
  claim if in_order(readings) {
    is_staying(Way.down.exit(target, tolerance), readings, result)
  }

  // However early the kiln sets off for somewhere else, that ends them all.
  away = 1
    + (later[1..].find_where(stage => {
      stage is :off or (stage is :ramp(ramp) and ramp.distance_left(target) > tolerance)
    }) else panic("the last stage is off"))

  in_all = planned + later[..away].sum(stage => if stage is :hold(hold) { hold.seconds } else { 0 })
  stay =
    readings[..departure(target, in_all, later[away..], cooling, readings, ripples, tolerance) + 1]
  var paused =
    climbs_back_to(target, Span { start: 0, end: stay.size }, readings, ripples, tolerance)
  if cooling is some(ramp) { paused.add_all(ramp.moving_in(stay)) }
  overdue = first_overdue(target, planned, stay, tolerance, paused) else stay.size
  end = last_before_cooling(target, readings[..overdue], ripples, tolerance)
  proof stays_in_whole(Way.down.exit(target, tolerance), readings, overdue, end)
  end
}

// `readings` cover a stay and the climb after it, and the kiln rose from `target` for good at
// `left`. That was an overshoot if it stopped rising in the first half of the stay, and the climb
// then begins where it set off again. Otherwise this returns `left`. The climb is
// measured from `foot`, which is above the target if the kiln cooled no further than that.
fn overshoot_end(
  target: Temperature,
  foot: Temperature,
  planned: Int,
  readings: [Reading],
  left: Size,
  tolerance: Margin,
) -> Size {
  spec up = Way.up.exit(target, tolerance)

  require left < readings.size
  claim result < readings.size
  claim if in_order(readings) { result == left or is_staying(up, readings, result) }

  began = readings[0].time
  if readings[left].time - began >= planned { return left }

  // A pause that's nearer the climb's end than its start is the climb's.
  ceiling = (foot + readings[readings.size - 1].temperature).div(2, :down)
  var end = left, halfway = left
  var crest = readings[left].temperature  // The hottest up to `halfway`.
  var hottest = crest, coolest_since = crest
  for at in left + 1..readings.size {
    Reading { time, temperature } = readings[at]
    while (readings[halfway + 1].time - began) * 2 <= min(time - began, planned) {
      halfway += 1
      crest = max(crest, readings[halfway].temperature)
    }

    // From here on, a fall is a setback in the climb, such as a power cut.
    if time - began > planned and temperature > crest + tolerance { break }

    coolest_since = if temperature > hottest {
      temperature
    } else {
      min(coolest_since, temperature)
    }

    hottest = max(hottest, temperature)
    is_overshoot = target + tolerance < temperature <= min(crest, ceiling)
    has_set_off = temperature > coolest_since + tolerance
    if is_overshoot
        and not has_set_off
        and is_level(readings, at, :behind, settling_seconds, now => now - target) {
      end = at
    }
  }

  end
}

// How far along a ramp from `origin` this temperature is.
fn progress(ramp: Ramp, origin: Temperature, temperature: Temperature) -> Degrees {
  ramp.distance_left(origin) - ramp.distance_left(temperature)
}

// The way that a kiln leaves a target.
type Way = up | down

fn Way.gone(self, target: Temperature, temperature: Temperature) -> Degrees {
  if self == :up { temperature - target } else { target - temperature }
}

spec fn Way.exit(self, target: Temperature, tolerance: Margin) -> Exit {
  Exit { target: target.units, way: if self == :up { 1 } else { -1 }, tolerance: tolerance.units }
}

fn last_before_cooling(
  target: Temperature,
  readings: [Reading],
  ripples: Bool,
  tolerance: Margin,
) -> Size {
  last_at_target(target, readings, ripples, tolerance, :down)
}

// The mirror of `arrival`: the last reading that's hot enough, and isn't already on its way from
// the target. If there's none, this is 0, and the stay is empty.
fn last_at_target(
  target: Temperature,
  readings: [Reading],
  ripples: Bool,
  tolerance: Margin,
  way: Way,
) -> Size {
  spec exit = way.exit(target, tolerance)

  claim result == 0 or result < readings.size
  claim if in_order(readings) { is_staying(exit, readings, result) }
  claim if way == :down { stays_below(target.units, readings, result) }

  last_near = readings.find_last_where(
    reading => way.gone(target, reading.temperature) <= tolerance
  ) else return 0
  set_off = traced_back(target, readings, last_near + 1, tolerance, way)
  settling = settling_time(readings, last_near, :ahead, ripples)
  for at, reading in reverse readings[..last_near + 1] {
    gone = way.gone(target, reading.temperature)
    if reading.temperature < target - tolerance or gone > tolerance { continue }
    if gone <= 0 or is_level(readings, at, :behind, settling, now => way.gone(target, now)) {
      return at
    }

    // A drift before the kiln set off is a ripple in the hold.
    if set_off is some(time) and reading.time <= time {
      prove every later in last_near + 2..readings.size {
        if could_leave_at(time, exit, readings, last_near + 1, later) {
          could_leave_at(reading.time, exit, readings, last_near + 1, later)
        }
      }

      prove any far in last_near + 2..readings.size {
        speeds_up(exit, readings, at, last_near + 1, far)
      }

      return at
    }
  }

  0
}

// When a kiln that's moving away must have left its target, going by its pace over the first few
// degrees from `out`. That's the slowest pace to any of them, or a quick fall would make a hold of
// the slow one before it. This is none if it doesn't move far enough to tell.
fn traced_back(
  target: Temperature,
  readings: [Reading],
  out: Size,
  tolerance: Margin,
  way: Way,
) -> Int? {
  spec exit = way.exit(target, tolerance)

  claim if result is some(time) {
    any far in out + 1..readings.size {
      exit.gone(readings[far]) > exit.gone(readings[out]) + exit.tolerance
        and every at in out + 1..far + 1 { could_leave_at(time, exit, readings, out, at) }
    }
  }

  first = try readings.get(out)
  distance = way.gone(target, first.temperature)
  var earliest: Int = first.time, furthest: Degrees = 0
  for at in out + 1..readings.size {
    invariant any seen in out..at { exit.gone(readings[seen]) == distance.units + furthest.units }
    invariant every seen in out + 1..at { could_leave_at(earliest, exit, readings, out, seen) }

    moved = way.gone(target, readings[at].temperature) - distance

    // Less than a degree may be just the end of a hold's sag.
    if moved <= furthest or moved < min(tolerance, 1) { continue }

    furthest = moved
    seconds = ((readings[at].time - first.time) * distance.units).ceil_div(moved.units)
    earliest = min(earliest, first.time - seconds)
    prove every seen in out + 1..at + 1 { could_leave_at(earliest, exit, readings, out, seen) }
    if moved > tolerance { return earliest }
  }

  none
}

table Side | step: Int {
  ahead    | 1
  behind   | -1
}

// Rounding, or a stray reading, can make a slow ramp seem to stand still. So the kiln has leveled
// off only if it stays for as long as the ramp on that side of `edge` takes over three degrees.
fn settling_time(readings: [Reading], edge: Size, side: Side, ripples: Bool) -> Int {
  if ripples { return settling_seconds }  // The fit allows for the ramp's pace.

  // The edge may be a stray itself, so this goes by the middle one of it and its neighbors.
  around = readings[max(edge - 1, 0)..min(edge + 2, readings.size)].map(one => one.temperature)
  base = if around.size == 3 { around.sorted()[1] } else { readings[edge].temperature }

  var passed_at = List<Int>(), next_degree: Degrees = 1, at: Int = edge
  while next_degree <= 4 and readings.get(at) is some(reading) {
    // It takes two readings to pass a degree, since one could be a stray.
    pair = [reading, readings.get(at + side.step) else reading]
    if pair.all(one => (one.temperature - base).abs() >= next_degree) {
      passed_at.push(reading.time)
      next_degree += 1
    } else {
      at += side.step
    }
  }

  var total = 0, longest = 0
  for degree in 1..passed_at.size {
    seconds = (passed_at[degree] - passed_at[degree - 1]).abs()
    total += seconds
    longest = max(longest, seconds)
  }

  // One stall doesn't set the time.
  max(settling_seconds, min(total, (total - longest) * 3))
}

// Whether the kiln is no nearer its target at the next reading on that side, nor at any other in
// three minutes, nor a whole degree nearer in the settling time. This keeps the last few degrees of
// a slow ramp from passing for a hold.
fn is_level(
  readings: [Reading],
  at: Size,
  side: Side,
  settling: Int,
  distance: fn(Temperature) -> Degrees,
) -> Bool {
  require at < readings.size
  claim result or any other in 0..readings.size {
    (other - at) * side.step > 0
      and distance(readings[other].temperature) < distance(readings[at].temperature)
  }

  claim if result and in_order(readings) {
    every other in 0..readings.size {
      steps = (other - at) * side.step
      seconds = (readings[other].time - readings[at].time).abs()
      if steps == 1 or (steps > 0 and seconds <= min(settling, settling_seconds)) {
        distance(readings[other].temperature) >= distance(readings[at].temperature)
      }
    }
  }

  var other = at + side.step
  while readings.get(other) is some(reading) {
    invariant (other - at) * side.step > 0 and -1 <= other <= readings.size
    invariant every seen in min(at, other) + 1..max(at, other) {
      if seen == at + side.step
          or (readings[seen].time - readings[at].time).abs() <= settling_seconds {
        distance(readings[seen].temperature) >= distance(readings[at].temperature)
      }
    }

    is_next = other == at + side.step
    seconds = (reading.time - readings[at].time).abs()
    if not is_next and seconds > settling { break }

    gained = distance(readings[at].temperature) - distance(reading.temperature)
    if gained >= 1 or (gained > 0 and (is_next or seconds <= settling_seconds)) { return false }
    other += side.step
  }

  true
}
