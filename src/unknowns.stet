// Finds what a firing's log can't show, so that its heat has no upper bound.
import ./arrivals { last_arrival }
import ./gauge { Gauge }
import ./kiln_log { KilnLog }
import ./lingering { earliest_turn }
import ./maturity { MaturityTable }
import ./measures { clocked_seconds }
import ./outcome { Outcome }
import ./schedule { Hold, Ramp }
import ./span { Span }
import ./tolerances { Tolerances }
import ./units { Degrees, ShelfTemperature, Temperature }

// Something that puts no upper bound on the heat. A gap has its index in the log's intervals.
pub type Unknown =
  | gap_near_peak(interval: Size)
  | starts_near_peak
  | ends_near_peak
  | above_table(top: Temperature)

// Those that every shelf shares. `logged_peak` is the highest reading.
pub fn unknowns_in(
  outcomes: [Outcome],
  log: KilnLog,
  logged_peak: Temperature,
  planned_peak: Temperature,
  tolerances: Tolerances,
) -> List<Unknown> {
  floor = min(logged_peak, lowest_peak(outcomes, planned_peak, tolerances)) - tolerances.near_peak
  gaps_reaching(floor, log, tolerances) + open_ends(floor, planned_peak, outcomes, log, tolerances)
}

// This is empty unless the shelf got hotter than the table goes.
pub fn above_table(shelf_peak: ShelfTemperature, rates: MaturityTable) -> List<Unknown> {
  top = rates.top().temperature
  if shelf_peak > top { [:above_table(top)] } else { [] }
}

// If a climb to the planned peak seems to have stopped short, a gap may have hidden the rest of it.
// So the place where it stopped counts as a peak too.
fn lowest_peak(outcomes: [Outcome], planned: Temperature, tolerances: Tolerances) -> Temperature {
  claim result <= planned

  var lowest = planned
  for outcome in outcomes {
    if outcome.stage is :ramp(ramp) and ramp.target == planned {
      lowest = min(lowest, outcome.last.temperature)
    }
  }

  min(lowest, doubtful_valley(outcomes, planned, tolerances) else lowest)
}

// A program may come near its peak, cool and climb again. If any of those climbs seems to have
// stopped short, a gap may have hidden a whole one, and the next been taken for it. Such a gap
// reaches the valley between them, so this returns the lowest, which counts as a peak too.
fn doubtful_valley(
  outcomes: [Outcome],
  planned: Temperature,
  tolerances: Tolerances,
) -> Temperature? {
  near_peak = planned - tolerances.near_peak
  top = outcomes.find_where(
    outcome => outcome.stage.target() is some(target) and target >= near_peak
  ) else panic("the peak is some stage's target")
  is_in_doubt = outcomes[top..].any(outcome => {
    Ramp { target, .. } = outcome.stage.climb() else return false
    reached = outcome.last.temperature
    reached < target - tolerances.temperature or reached < near_peak <= target
  })

  if not is_in_doubt { return none }
  outcomes[top + 1..].filter_map(outcome => outcome.stage.climb()?.origin).min()
}

fn gaps_reaching(floor: Degrees, log: KilnLog, tolerances: Tolerances) -> List<Unknown> {
  claim (result.size > 0) == log.intervals.any(
    interval => interval.is_gap(tolerances.max_gap) and interval.hottest() >= floor
  )
  claim every unknown in result {
    unknown is :gap_near_peak(at)
      and log.intervals.get(at) is some(gap)
      and gap.is_gap(tolerances.max_gap)
  }

  var gaps = List<Unknown>()
  for at, interval in log.intervals {
    if interval.is_gap(tolerances.max_gap) and interval.hottest() >= floor {
      gaps.push(:gap_near_peak(at))
    }
  }

  gaps
}

// The time before a log, or after it, is a gap with only one end. A logger may stop with the
// program, but one that runs on and reads nothing has failed.
fn open_ends(
  floor: Degrees,
  peak: Temperature,
  outcomes: [Outcome],
  log: KilnLog,
  tolerances: Tolerances,
) -> List<Unknown> {
  var found = List<Unknown>()
  if outcomes[0].first.temperature >= floor { found.push(:starts_near_peak) }
  last = outcomes[outcomes.size - 1].last.temperature
  is_whole = log.unread_tail <= tolerances.max_gap
    and is_finished(outcomes[..outcomes.size - 1], last, log, tolerances)
  if (last >= floor and not is_whole)
      or is_stuck_at(peak, outcomes[outcomes.size - 2], log, tolerances) {
    found.push(:ends_near_peak)
  }

  found
}

// Whether the program's final stage is a ramp to its peak, and the kiln is still there at the log's
// end, for longer than a gap after it arrived.
fn is_stuck_at(peak: Temperature, final: Outcome, log: KilnLog, tolerances: Tolerances) -> Bool {
  :ramp(ramp) = final.stage else return false
  last = log.readings[log.readings.size - 1]
  if ramp.target != peak or (last.temperature - peak).abs() > tolerances.temperature {
    return false
  }

  arrived = last_arrival(ramp, log.readings[final.span.start..], Gauge.new(log, tolerances))
  last.time - arrived.time > tolerances.max_gap
}

// Whether the program reached every target, ended its last hold on time, and didn't go on heating.
fn is_finished(
  programmed: [Outcome],
  last: Temperature,
  log: KilnLog,
  tolerances: Tolerances,
) -> Bool {
  if programmed.any(outcome => outcome.deviations.has(:fell_short)) { return false }
  final = programmed[programmed.size - 1]
  if final.deviations.has(:not_seen) { return false }
  if final.stage is :hold(hold) and not ends_on_time(hold, programmed, log, tolerances) {
    return false
  }

  target = final.stage.target() else panic("only the last stage is off")
  last <= target + tolerances.temperature
}

// Whether the program's last hold was neither short nor long, however early its turn may have come.
fn ends_on_time(hold: Hold, programmed: [Outcome], log: KilnLog, tolerances: Tolerances) -> Bool {
  (stages, spans) =
    (programmed.map(outcome => outcome.stage), programmed.map(outcome => outcome.span))
  at = programmed.size - 1
  start = earliest_turn(hold, at, stages, spans, log.readings, tolerances)
  clocked_seconds(hold, spans[at], log, tolerances) >= tolerances.shortest(hold.seconds)
    and clocked_seconds(hold, Span { ..spans[at], start }, log, tolerances)
      <= tolerances.longest(hold.seconds)
}
