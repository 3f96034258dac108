// A log can't always tell a ramp's slow end from a hold. So where the kiln lingered beside a hold,
// moving well below that ramp's own pace, the time may be the hold's. It never confirms one.
part proofs/lingering

import ./dips { first_overdue }
import ./kiln_log { KilnLog, Reading, highest_temperature, in_order }
import ./lingering_spec { apart, is_near, lingers_to, moved, shows_pace, takes_in_lingering }
import ./measures { clocked_seconds, is_on_target }
import ./ripple { ripple }
import ./schedule { Hold, Stage }
import ./span { Span }
import ./tolerances { Percent, Tolerances }
import ./units { Degrees }

// The kiln lingers if it keeps less than this much of the ramp's pace. Above tolerance it has to
// slow down more, since many climbs start gently.
const on_target_share: Percent = 75
const overshoot_share: Percent = 50

// The most of the log that stage `at` may have taken. For all but a hold, that's just its span.
pub fn widest_span(
  at: Size,
  stages: [Stage],
  spans: [Span],
  log: KilnLog,
  tolerances: Tolerances,
) -> Span {
  claim takes_in_lingering(result, at, stages, spans, log, tolerances.temperature.units)

  (span, readings) = (spans[at], log.readings[..])
  :hold(hold) = stages[at] else return span

  // The stages first..next are all at much the same temperature, and only the clock parts them. So
  // if one of them began early, the rest did too.
  first = first_alike(hold, stages[..at], tolerances)
  after = stages[at..].find_where(stage => is_elsewhere(stage, hold, tolerances))
  next = at + (after else panic("the last stage has no target"))

  var began = readings[earliest_turn(hold, at, stages, spans, readings, tolerances)].time
  for earlier in first..at {
    invariant began <= readings[span.start].time
    invariant if earlier == at and first < at and stages[at - 1] is :ramp(_) {
      lingers_within(
        readings[span.start].time - began,
        hold,
        readings[spans[at - 1].start..spans[at - 1].end + 1].reversed(),
        tolerances.temperature.units,
      )
    }

    if stages[earlier] is not :ramp(_) { continue }
    approach = readings[spans[earlier].start..spans[earlier].end + 1].reversed()
    began -= lingered_on_target(hold, approach, tolerances)
  }

  // If the next ramp never got away from the target, it was the cooling that did.
  is_stuck = is_on_target(readings[spans[next].end], hold, tolerances)
  leaving = readings[span.end..if is_stuck { readings.size } else { spans[next].end + 1 }]
  unserved = max(hold.seconds - clocked_seconds(hold, span, log, tolerances), 0)
  on_target = lingered_on_target(hold, leaving, tolerances)
  above = lingered_above(hold, span.end, unserved, stages[next..], spans[next..], log, tolerances)
  stayed = max(if next == at + 1 { on_target } else { min(on_target, unserved) }, above)
  ended = readings[span.end].time + stayed

  Span {
    start: readings.partition_point(reading => reading.time < began),
    end: readings.partition_point(reading => reading.time <= ended) - 1,
  }
}

// A climb back from a dip pauses the clock that parts holds at one temperature. But it may have
// been an earlier hold's, and this finds the reading at which the hold `at` would then have begun.
pub fn earliest_turn(
  hold: Hold,
  at: Size,
  stages: [Stage],
  spans: [Span],
  readings: [Reading],
  tolerances: Tolerances,
) -> Size {
  claim result <= spans[at].start

  first = first_alike(hold, stages[..at], tolerances)
  target = stages[first].target() else panic("only the last stage is off")
  var due = 0
  for earlier in first + 1..at {
    taken = readings[spans[earlier].end].time - readings[spans[earlier].start].time
    due += if stages[earlier] is :hold(other) { other.seconds } else { taken }
  }

  before = readings[spans[first].end..spans[at].start + 1]
  overdue = first_overdue(target, due, before, tolerances.temperature) else return spans[at].start
  floor = target - tolerances.temperature
  spans[first].end
    + (before[..overdue].find_last_where(reading => reading.temperature >= floor) else 0)
}

// The stages before a hold are all at much its temperature from this one on.
fn first_alike(hold: Hold, before: [Stage], tolerances: Tolerances) -> Size {
  (before.find_last_where(stage => is_elsewhere(stage, hold, tolerances)) else -1) + 1
}

fn is_elsewhere(stage: Stage, hold: Hold, tolerances: Tolerances) -> Bool {
  target = stage.target() else return true
  (target - hold.target).abs() > tolerances.temperature
}

// Here and below, `outward` readings start at a hold's edge and lead away from it, whether forward
// or back in time, and a result is the seconds from that edge.
fn lingered_on_target(hold: Hold, outward: [Reading], tolerances: Tolerances) -> Int {
  claim result >= 0
  claim if leads_away(outward) {
    lingers_within(result, hold, outward, tolerances.temperature.units)
  }

  last = outward.find_last_where(reading => is_on_target(reading, hold, tolerances)) else return 0
  pace = first_pace(outward[last + 1..], tolerances)
  proof lingering_lags(hold, outward, last + 1, pace, tolerances.temperature.units)
  lingered(outward[..last + 1], pace, on_target_share, tolerances)
}

// An overshoot that was still rising when the climb began can last until the hold's time is up.
// The hold ends at the reading `edge`, and `stages` and `spans` begin with what leads away from it.
fn lingered_above(
  hold: Hold,
  edge: Size,
  unserved: Int,
  stages: [Stage],
  spans: [Span],
  log: KilnLog,
  tolerances: Tolerances,
) -> Int {
  readings = log.readings[..]
  :ramp(climb) = stages[0] else return 0
  if not climb.is_rising() { return 0 }

  // What was taken for the whole climb may have been the overshoot. But if the kiln went on to do
  // all that was planned at the climb's target, only the time to spare can be this hold's.
  top = readings[spans[0].end]
  var latest = readings[edge].time + unserved
  if climb.distance_left(top.temperature) <= tolerances.temperature {
    (taken, planned) = if stages[1] is :hold(next) {
      (readings[spans[1].end].time - top.time, next.seconds)
    } else {
      (0, 0)
    }

    if taken >= tolerances.shortest(planned) {
      latest = min(latest, top.time + max(taken - planned, 0))
    }
  }

  // This takes in the interval in which the time runs out, since that may be a gap.
  last = readings.find_where(reading => reading.time >= latest) else (readings.size - 1)
  outward = readings[edge..last + 1]
  if highest_temperature(outward) <= hold.target + tolerances.temperature { return 0 }

  pace = climbing_pace(readings[spans[0].start..spans[0].end + 1], latest, tolerances)
  longest = latest - readings[edge].time
  if log.ripples and pace is some(known) and may_hide_pause(outward, known) { return longest }
  min(lingered(outward, pace, overshoot_share, tolerances), longest)
}

// Whether the kiln would have lingered through the last third of these readings, but for ripple.
fn may_hide_pause(outward: [Reading], pace: Pace) -> Bool {
  (first, last) = (outward[0], outward[outward.size - 1])
  since = outward.last_where(reading => {
    seconds_between(first, reading) * 3 <= seconds_between(first, last) * 2
  }) else panic("the first reading is early enough")

  least_rise = last.temperature - since.temperature - ripple * 2
  pace.hundredths_for(least_rise) < seconds_between(since, last) * overshoot_share
}

// `degrees` is negative if the kiln is cooler further from the hold.
data Pace { degrees: Degrees, seconds: Int } where degrees != 0

// How many hundredths of a second a change takes at this pace, which is negative if it goes back.
fn Pace.hundredths_for(self, change: Degrees) -> i128 {
  i128(change.units) * @seconds * 100 / @degrees.units
}

fn pace_between(near: Reading, far: Reading) -> Pace? {
  if near.temperature == far.temperature { return none }
  Pace { degrees: far.temperature - near.temperature, seconds: seconds_between(near, far) }
}

// The pace over the first few degrees, since a kiln's pace changes with its temperature.
fn first_pace(outward: [Reading], tolerances: Tolerances) -> Pace? {
  claim if result is some(pace) {
    any far in 1..outward.size { is_pace_to(far, pace, outward, tolerances.temperature.units) }
  }

  if outward.size < 2 { return none }
  beyond = outward.find_where(reading => {
    (reading.temperature - outward[0].temperature).abs() > tolerances.temperature
  })

  pace_between(outward[0], outward[max((beyond else outward.size) - 1, 1)])
    else pace_between(outward[0], outward[try beyond])
}

// A climb's pace over the first half of the way that's left at the time `due`, which is clear of
// both an overshoot and a slow finish. If little or nothing is left, its last tenth is used. This
// is never less than the whole climb's pace, and is none if it never got going.
fn climbing_pace(climb: [Reading], due: Int, tolerances: Tolerances) -> Pace? {
  (foot, top) = (climb[0], climb[climb.size - 1])
  if top.temperature - foot.temperature <= tolerances.temperature { return none }

  since = min(due, foot.time + (top.time - foot.time) * 9 / 10)
  rest = climb[(climb.find_last_where(reading => reading.time <= since) else 0)..]
  halfway = (rest[0].temperature + top.temperature).div(2, :up)
  far = try rest.first_where(reading => reading.temperature >= halfway)
  whole = try pace_between(foot, top)
  part = pace_between(rest[0], far) else whole
  if part.degrees.units * whole.seconds > whole.degrees.units * part.seconds { part } else { whole }
}

// Finds the end of the stretch in which the kiln fell furthest behind that share of the pace. It
// must be a third or more of the time from the edge, so that a stutter in a ramp doesn't count. If
// the log shows no pace, nothing rules out any of these readings.
fn lingered(outward: [Reading], known_pace: Pace?, share: Percent, tolerances: Tolerances) -> Int {
  require outward.size > 0
  claim result >= 0
  claim if leads_away(outward) {
    every count in 0..outward.size {
      if lags_to(count, outward, known_pace, share) { apart(outward[0], outward[count]) <= result }
    }
  }

  pace = known_pace else return seconds_between(outward[0], outward[outward.size - 1])
  var found = 0, stretch = 0, lag: i128 = 0, worst: i128 = 0
  for at in 1..outward.size {
    invariant 0 <= found <= apart(outward[0], outward[at - 1])
      or (found >= 0 and not leads_away(outward))
    invariant if leads_away(outward) and lags_to(at - 1, outward, known_pace, share) {
      lag == worst and lag >= 0 and stretch == apart(outward[0], outward[at - 1])
    }

    invariant if leads_away(outward) {
      every count in 0..at {
        if lags_to(count, outward, known_pace, share) { apart(outward[0], outward[count]) <= found }
      }
    }

    seconds = seconds_between(outward[at - 1], outward[at])
    from_edge = seconds_between(outward[0], outward[at])
    at_pace = pace.hundredths_for(outward[at].temperature - outward[at - 1].temperature)

    // The kiln may have stood still for whatever part of a gap the pace doesn't explain.
    if seconds > tolerances.max_gap {
      still = seconds - at_pace / 100
      if still > 0 and (stretch + still) * 3 >= from_edge - seconds + still { found = from_edge }
    }

    lost = seconds * share - at_pace

    // This step keeps the search short.
    prove if lags(outward[at - 1], outward[at], pace, share) { lost > 0 }
    lag = max(lag + lost, 0)
    stretch = if lag == 0 { 0 } else { stretch + seconds }
    if lost > 0 and lag > worst and stretch * 3 >= from_edge {
      worst = lag
      found = from_edge
    }
  }

  found
}

fn seconds_between(one: Reading, other: Reading) -> Int { (other.time - one.time).abs() }
