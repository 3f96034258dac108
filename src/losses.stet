// Where readings were lost, the kiln may have come to a hold and served it unseen, whichever stage
// that time was given to.
import ./kiln_log { Interval, KilnLog, Reading }
import ./schedule { Hold, Ramp, Stage }
import ./span { Span }
import ./tolerances { Tolerances }
import ./units { Degrees, Seconds }

// What the kiln was doing at either end of a loss is judged over this long.
const side_seconds = 600

// The kiln stands still for as long as it moves by no more than this.
const still_drift: Degrees = 0.2

// Two good readings with others lost between them. They leave a hold `spare` seconds, once the kiln
// has had the time to get to it and away from it.
pub data Loss { interval: Interval, spare: Seconds }

// The losses that have time to spare for the stage `at`, if it's a hold.
pub fn losses_for(
  at: Size,
  stages: [Stage],
  spans: [Span],
  log: KilnLog,
  tolerances: Tolerances,
) -> List<Loss> {
  :hold(hold) = stages[at] else return []
  readings = log.readings[..]
  (began, ended) = (readings[spans[at].start], readings[spans[at].end])

  // Once the kiln has plainly left, it isn't taken to have gone back.
  ceiling =
    max(ended.temperature, hold.target) + max(tolerances.temperature, tolerances.max_overshoot)
  gone = readings[spans[at].end..].first_where(
    reading => not (ended.temperature - tolerances.temperature <= reading.temperature <= ceiling)
  ) else readings[readings.size - 1]

  var losses = List<Loss>()
  good = log.good_intervals[..]
  for index, interval in good {
    Interval { start, end } = interval
    if start.time >= gone.time { break }
    if not has_lost_readings(good, index, tolerances.max_gap) { continue }

    // A loss that's all inside another hold is that one's.
    from = spans.partition_point(span => readings[span.end].time <= start.time)
    is_inside = end.time <= readings[spans[from].end].time
    if from != at and stages[from] is :hold(_) and is_inside { continue }

    sides = Sides {
      before: between(readings, start.time - side_seconds, start.time),
      after: between(readings, end.time, end.time + side_seconds),
    }

    is_explained = stages[from] is :ramp(ramp) and sides.keep_pace_of(ramp, is_past_hold: from > at)
    leaving = if end.time < ended.time {
      0
    } else {
      sides.seconds_from_hold(hold, stages[at..], tolerances)
    }

    travel = sides.seconds_to_hold(stages[..at], from, tolerances) + leaving
    var spare = if is_explained { 0 } else { interval.seconds() - travel }

    // What's left of a hold beside the loss may be too short to have been found.
    if end.time < began.time {
      spare += seconds_kept(hold, sides.before.reversed(), tolerances)
        + seconds_kept(hold, sides.after, tolerances)
    }

    if spare > 0 { losses.push(Loss { interval, spare }) }
  }

  losses
}

// Whether an interval is a gap, or is over half as long again as one beside it.
fn has_lost_readings(good: [Interval], at: Size, max_gap: Seconds) -> Bool {
  beside = good[max(at - 1, 0)..min(at + 2, good.size)]
  good[at].is_gap(max_gap) or beside.any(other => other.seconds() * 3 < good[at].seconds() * 2)
}

// The fewest readings that cover this time, or as much of it as was logged.
fn between(readings: [Reading], start: Int, end: Int) -> [Reading] {
  first = max(readings.partition_point(reading => reading.time <= start) - 1, 0)
  readings[first..min(readings.partition_point(reading => reading.time < end) + 1, readings.size)]
}

// The readings that lead up to a loss, and those that follow it.
data Sides { before: [Reading], after: [Reading] }

fn Sides.start(self) -> Reading { @before[@before.size - 1] }
fn Sides.end(self) -> Reading { @after[0] }

// Whether the kiln's progress along this ramp accounts for the loss, to within a minute. Before the
// hold, it does if the kiln couldn't have gone faster. After it, the kiln may have coasted into an
// overshoot at any pace, so it has to be going on at this very one.
fn Sides.keep_pace_of(self, ramp: Ramp, is_past_hold: Bool) -> Bool {
  left = ramp.distance_left(@end().temperature)
  way = ramp.distance_left(@start().temperature) - left
  if left < 0 or way <= 0 { return false }
  lost = @end().time - @start().time
  if not is_past_hold { return @seconds_along(ramp, way) + 60 > lost }
  shown_seconds(way, @after, rises: ramp.is_rising()) is some(seconds)
    and (seconds - lost).abs() < 60
}

// The least time from the loss's start, in the stage `from`, to the hold that follows `stages`.
fn Sides.seconds_to_hold(self, stages: [Stage], from: Size, tolerances: Tolerances) -> Int {
  last = stages.find_last_where(stage => stage is :ramp(_))
    else panic("every program begins with a ramp")
  var seconds = 0, origin = @start().temperature
  for stage in stages[min(from, last)..] {
    :ramp(ramp) = stage else continue

    // A cooling ramp's hold may be kept high, but the kiln did get as far as the loss's end.
    high = min(ramp.distance_left(@end().temperature), tolerances.max_overshoot)
    near = if ramp.is_rising() { tolerances.temperature } else { max(tolerances.temperature, high) }
    seconds += @seconds_along(ramp, ramp.distance_left(origin) - near)
    origin = ramp.target
  }

  seconds
}

// The least time from a hold, with which `stages` begin, to the loss's end.
fn Sides.seconds_from_hold(self, hold: Hold, stages: [Stage], tolerances: Tolerances) -> Int {
  above = @end().temperature - hold.target
  way = if above > 0 { above - tolerances.max_overshoot } else { -above - tolerances.temperature }
  if way <= 0 { return 0 }
  next = stages.first_where(stage => stage is not :hold(_))
  least([
    if next is some(:ramp(ramp)) { planned_seconds(way, ramp) } else { none },
    shown_seconds(way, @after, rises: above > 0),
  ])
}

// The least time over this much of a ramp. The kiln may have left its hold at a new pace.
fn Sides.seconds_along(self, ramp: Ramp, way: Degrees) -> Int {
  if way <= 0 { return 0 }
  least([
    planned_seconds(way, ramp),
    shown_seconds(way, @before, rises: ramp.is_rising()),
    shown_seconds(way, @after, rises: ramp.is_rising()),
  ])
}

// If no pace is known, nothing rules out any.
fn least(times: [Int?]) -> Int { times.filter_map(seconds => seconds).min() else 0 }

fn planned_seconds(way: Degrees, ramp: Ramp) -> Int? { way.units * 3600 / (try ramp.speed).units }

// The time over this way at the pace of these readings, if they go in that direction.
fn shown_seconds(way: Degrees, readings: [Reading], rises: Bool) -> Int? {
  (first, last) = (readings[0], readings[readings.size - 1])
  moved = if rises {
    last.temperature - first.temperature
  } else {
    first.temperature - last.temperature
  }

  if moved > 0 { way.units * (last.time - first.time) / moved.units } else { none }
}

// How long the kiln stands still at the first of these readings, if that keeps to the hold.
fn seconds_kept(hold: Hold, outward: [Reading], tolerances: Tolerances) -> Int {
  above = outward[0].temperature - hold.target
  if not (-tolerances.temperature
      <= above
      <= max(tolerances.max_overshoot, tolerances.temperature)) {
    return 0
  }

  moved = outward.find_where(
    reading => (reading.temperature - outward[0].temperature).abs() > still_drift
  ) else outward.size
  (outward[moved - 1].time - outward[0].time).abs()
}
