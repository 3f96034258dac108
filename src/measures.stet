// What can be measured over a stretch of the log: its heat, its time at a hold and its steepness.
part proofs/measures

import ./kiln_log { Interval, KilnLog, Reading }
import ./losses { Loss }
import ./maturity { Heat, MaturityTable }
import ./pauses { Pauses }
import ./ripple { ripple }
import ./schedule { Hold }
import ./span { Span }
import ./tolerances { Tolerances }
import ./units { Degrees, Margin, Offset, Seconds }

// Steepness is measured over at least this long, so that a relay's cycling doesn't count.
const steepness_seconds = 900

// The heat that the readings vouch for, on a shelf with this offset. A gap adds nothing to it.
pub fn recorded_heat(
  intervals: [Interval],
  rates: MaturityTable,
  max_gap: Seconds,
  offset: Offset = 0,
) -> Heat {
  claim result == intervals.sum(interval => heat_shown_in(interval, rates, max_gap, offset))

  var total: Heat = 0
  for interval in intervals { total += recorded_heat_in(interval, rates, max_gap, offset) }
  total
}

// An interval's length times the mean rate on the shelf, unless it's a gap.
pub spec fn heat_shown_in(
  interval: Interval,
  rates: MaturityTable,
  max_gap: Int,
  offset: Offset,
) -> Int {
  (a, b) =
    (interval.start.temperature.units + offset.units, interval.end.temperature.units + offset.units)
  length = interval.end.time - interval.start.time
  if length > max_gap { 0 } else { rates.mean_for(min(a, b), max(a, b)) * length }
}

fn recorded_heat_in(
  interval: Interval,
  rates: MaturityTable,
  max_gap: Seconds,
  offset: Offset,
) -> Heat {
  claim result == heat_shown_in(interval, rates, max_gap, offset)

  if interval.is_gap(max_gap) { 0 } else { rates.heat_in(interval, offset) }
}

// A hold begins and ends somewhere between readings, so its length in seconds is a range.
pub data HoldTime { at_least: Int, at_most: Int }
pub type HoldResult = served | missed | unconfirmed

// Whether a stage may have begun before the log did, or ended after it. The log then doesn't show
// the kiln coming to it, or doesn't show it leaving.
pub fn is_cut_off(span: Span, readings: [Reading], tolerance: Margin) -> Bool {
  first = readings[span.start].temperature
  readings[..span.start].all(reading => (reading.temperature - first).abs() <= tolerance)
    or is_cut_off_at_end(span, readings, tolerance)
}

pub fn is_cut_off_at_end(span: Span, readings: [Reading], tolerance: Margin) -> Bool {
  last = readings[span.end].temperature
  readings[span.end..].all(reading => (reading.temperature - last).abs() <= tolerance)
}

// What the log shows of a hold.
pub data HoldEvidence {
  span: Span,                  // Its stage.
  widest: Span,                // With the time that the kiln lingered beside it.
  cut_off: Bool = false,       // Whether it may have begun before the log, or ended after it.
  pauses: Pauses = Pauses {},  // The time that doesn't confirm it.
  losses: List<Loss> = [],     // The lost readings that may have hidden it.
}

// A hold that's cut off by an end of the log may have run as planned.
pub fn hold_time(
  hold: Hold,
  evidence: HoldEvidence,
  log: KilnLog,
  tolerances: Tolerances,
) -> HoldTime {
  claim bounds_hold(result, hold, evidence, log, tolerances)

  HoldEvidence { span, widest, cut_off, pauses, losses } = evidence
  blurred = with_blurred_ends(span, hold, log, tolerances)
  (start, end) = (min(widest.start, blurred.start), max(widest.end, blurred.end))
  with_neighbors = log.intervals[max(start - 1, 0)..min(end + 1, log.intervals.size)]
  logged = possible_seconds(hold, with_neighbors, log.ripples, tolerances)

  // A line over false readings cuts the corner at a hold's end, which mustn't rule the hold out.
  (first, last) = (log.readings[start].time, log.readings[end].time)
  (since, until) = log.good_intervals_around(first, last)
  beside =
    max(logged, possible_seconds(hold, log.good_intervals[since..until], log.ripples, tolerances))

  // A loss adds its spare time, unless all of it has just been counted.
  most = beside + losses.sum(loss => {
    is_counted = loss.interval.end.time >= first
      and loss.interval.start.time <= last
      and may_be_held(loss.interval, hold.target - tolerances.temperature, tolerances)
    if is_counted { 0 } else { Int(loss.spare) }
  })

  proof bounds_all_within(hold, span, pauses, start, end, log, tolerances)
  proof wider_is_no_shorter(
    hold,
    log.good_intervals,
    log.ripples,
    (since, until),
    (0, log.good_intervals.size),
    tolerances,
  )
  HoldTime {
    at_least: confirmed_seconds(hold, span, pauses, log, tolerances),
    at_most: if cut_off { max(most, hold.seconds) } else { most },
  }
}

fn possible_seconds(
  hold: Hold,
  intervals: [Interval],
  ripples: Bool,
  tolerances: Tolerances,
) -> Int {
  claim result == seconds_possible(hold, intervals, ripples, tolerances)

  floor = lowest_reading(hold, intervals, ripples, tolerances)
  intervals.sum(interval => if may_be_held(interval, floor, tolerances) {
    interval.seconds()
  } else {
    0
  })
}

fn may_be_held(interval: Interval, floor: Degrees, tolerances: Tolerances) -> Bool {
  interval.is_gap(tolerances.max_gap) or interval.hottest() >= floor
}

fn confirmed_seconds(
  hold: Hold,
  span: Span,
  pauses: Pauses,
  log: KilnLog,
  tolerances: Tolerances,
) -> Int {
  claim result == seconds_held(hold, log.intervals[span.start..span.end], pauses, tolerances)

  log.intervals[span.start..span.end].sum(interval => {
    is_held = is_hot_enough(interval, hold, tolerances)
      and not is_far_above(interval, hold, tolerances)
      and not pauses.has(interval.start.time)
    if is_held { interval.seconds() } else { 0 }
  })
}

// The time that a controller would count toward a hold, whether or not it confirms it.
pub fn clocked_seconds(hold: Hold, span: Span, log: KilnLog, tolerances: Tolerances) -> Int {
  log.intervals[span.start..span.end].sum(interval => {
    if is_hot_enough(interval, hold, tolerances) { interval.seconds() } else { 0 }
  })
}

pub fn is_hot_enough(interval: Interval, hold: Hold, tolerances: Tolerances) -> Bool {
  not interval.is_gap(tolerances.max_gap)
    and interval.coolest() >= hold.target - tolerances.temperature
}

pub fn is_far_above(interval: Interval, hold: Hold, tolerances: Tolerances) -> Bool {
  interval.hottest() > hold.target + max(tolerances.max_overshoot, tolerances.temperature)
}

// The coolest that the kiln may read while it's on target. Ripple takes that below the tolerance,
// unless no two readings in a row are even that hot.
fn lowest_reading(
  hold: Hold,
  intervals: [Interval],
  ripples: Bool,
  tolerances: Tolerances,
) -> Degrees {
  floor = hold.target - tolerances.temperature
  may_be_ripple = ripples and intervals.any(interval => interval.coolest() >= floor - ripple)
  if may_be_ripple { floor - ripple } else { floor }
}

// If the readings before a hold wobble within tolerance, it may have begun at any of them. In a
// rippling log, that's all those within a ripple of the tolerance. The same goes for its end.
fn with_blurred_ends(span: Span, hold: Hold, log: KilnLog, tolerances: Tolerances) -> Span {
  claim result.start <= span.start and span.end <= result.end
  claim every first in 0..result.start { not is_blurred(hold, first, span.start, log, tolerances) }
  claim every last in result.end + 1..log.readings.size {
    not is_blurred(hold, span.end + 1, last + 1, log, tolerances)
  }

  readings = log.readings[..]
  near: Degrees = if log.ripples { tolerances.temperature + ripple } else { tolerances.temperature }
  var start = span.start, end = span.end
  while start > 0 and is_within(near, readings[start - 1], hold) { start -= 1 }
  while end + 1 < readings.size and is_within(near, readings[end + 1], hold) { end += 1 }
  Span {
    start: if log.ripples or wobbles(readings[start..span.start + 1]) { start } else { span.start },
    end: if log.ripples or wobbles(readings[span.end..end + 1]) { end } else { span.end },
  }
}

fn is_within(margin: Degrees, reading: Reading, hold: Hold) -> Bool {
  (reading.temperature - hold.target).abs() <= margin
}

pub fn is_on_target(reading: Reading, hold: Hold, tolerances: Tolerances) -> Bool {
  is_within(tolerances.temperature, reading, hold)
}

fn wobbles(readings: [Reading]) -> Bool {
  temperatures = readings.map(reading => reading.temperature.units)
  not temperatures.is_sorted() and not temperatures.reversed().is_sorted()
}

// Whether `time` runs from just what the evidence confirms to no less than the hold may have had,
// and no more than the whole log has room for.
pub spec fn bounds_hold(
  time: HoldTime,
  hold: Hold,
  evidence: HoldEvidence,
  log: KilnLog,
  tolerances: Tolerances,
) -> Bool {
  HoldEvidence { span, widest, cut_off, pauses, losses } = evidence
  logged = time.at_most - spare_seconds(losses)
  span.end <= log.intervals.size
    and time.at_least == seconds_held(hold, log.intervals[span.start..span.end], pauses, tolerances)
    and time.at_least <= time.at_most
    and (logged <= seconds_possible(hold, log.intervals, log.ripples, tolerances)
      or logged <= seconds_possible(hold, log.good_intervals, log.ripples, tolerances)
      or (cut_off and time.at_most == hold.seconds))
    and (not cut_off or time.at_most >= hold.seconds)
    and is_under(time.at_most + 1, hold, span, widest, log, tolerances)
}

// Whether a reading is within tolerance of the hold, or overshoots it by no more than is allowed.
pub spec fn keeps_to(hold: Hold, reading: Reading, tolerances: Tolerances) -> Bool {
  above = reading.temperature.units - hold.target.units
  above.abs() <= tolerances.temperature.units or 0 <= above <= tolerances.max_overshoot.units
}

// The time between readings that both keep to the hold, with no gap between them, unless it's among
// the hold's pauses.
pub spec fn seconds_held(
  hold: Hold,
  intervals: [Interval],
  pauses: Pauses,
  tolerances: Tolerances,
) -> Int {
  intervals.sum(interval => {
    length = interval.end.time - interval.start.time
    is_kept = keeps_to(hold, interval.start, tolerances)
      and keeps_to(hold, interval.end, tolerances)
      and not pauses.has(interval.start.time)
    if is_kept and length <= tolerances.max_gap { length } else { 0 }
  })
}

// Whether the hold got less than `needed`, at whichever readings it may have begun and ended.
pub spec fn is_under(
  needed: Int,
  hold: Hold,
  span: Span,
  widest: Span,
  log: KilnLog,
  tolerances: Tolerances,
) -> Bool {
  every first in 0..span.start + 1 {
    every last in span.end..log.readings.size {
      may_begin = first >= min(span.start, widest.start)
        or is_blurred(hold, first, span.start, log, tolerances)
      may_end = last <= max(span.end, widest.end)
        or is_blurred(hold, span.end + 1, last + 1, log, tolerances)
      if may_begin and may_end { seconds_around(hold, first, last, log, tolerances) < needed }
    }
  }
}

// Whether the log ripples, and the readings start..end are all within a degree of the tolerance.
pub spec fn is_blurred(
  hold: Hold,
  start: Int,
  end: Int,
  log: KilnLog,
  tolerances: Tolerances,
) -> Bool {
  log.ripples and every at in start..end {
    log.readings.get(at) is some(reading)
      and (reading.temperature.units - hold.target.units).abs()
        <= tolerances.temperature.units + 100
  }
}

pub spec fn spare_seconds(losses: [Loss]) -> Int { losses.sum(loss => Int(loss.spare)) }

// The most that a hold can have had, if these are its first and last readings.
pub spec fn seconds_around(
  hold: Hold,
  first: Int,
  last: Int,
  log: KilnLog,
  tolerances: Tolerances,
) -> Int {
  (start, end) = (max(first - 1, 0), min(last + 1, log.intervals.size))
  if start > end { return 0 }
  seconds_possible(hold, log.intervals[start..end], log.ripples, tolerances)
}

// All of the time but that between two readings that are both too cool, with no gap between them.
pub spec fn seconds_possible(
  hold: Hold,
  intervals: [Interval],
  ripples: Bool,
  tolerances: Tolerances,
) -> Int {
  floor = hold.target.units - tolerances.temperature.units
  may_be_ripple = ripples and any interval in intervals {
    min(interval.start.temperature.units, interval.end.temperature.units) >= floor - 100
  }

  seconds_touching(if may_be_ripple { floor - 100 } else { floor }, intervals, tolerances.max_gap)
}

pub spec fn seconds_touching(floor: Int, intervals: [Interval], max_gap: Int) -> Int {
  intervals.sum(interval => {
    length = interval.end.time - interval.start.time
    is_cool = interval.start.temperature.units < floor and interval.end.temperature.units < floor
    if is_cool and length <= max_gap { 0 } else { length }
  })
}

pub fn HoldTime.against(self, needed: Seconds) -> HoldResult {
  if @at_least >= needed { :served } else if @at_most < needed { :missed } else { :unconfirmed }
}

// The fastest rise or fall, in degrees an hour, over any quarter of an hour of these readings, or
// over all of them if they're shorter than that.
pub fn steepest(readings: [Reading]) -> Degrees {
  var fastest: Degrees = 0, start = 0
  for end in 1..readings.size {
    while readings[end].time - readings[start + 1].time >= steepness_seconds { start += 1 }
    seconds = readings[end].time - readings[start].time
    if seconds < steepness_seconds and end < readings.size - 1 { continue }
    change = (readings[end].temperature - readings[start].temperature).abs()
    fastest = max(fastest, (change * 3600).div(seconds, :half_even))
  }

  fastest
}
