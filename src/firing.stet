// A whole firing: how each stage went, the heat that was recorded, and what the log can't show.
// All of its heat is that of one shelf. Its stages go by the log as it is.
import ./alignment { align }
import ./held { is_held_in }
import ./kiln_log { Interval, KilnLog, highest_temperature }
import ./maturity { Heat, HeatBounds, MaturityTable }
import ./measures { HoldTime, heat_shown_in, recorded_heat }
import ./outcome { Outcome }
import ./schedule { Schedule }
import ./shelf { Shelf, at_thermocouple }
import ./tail { Tail, tail_of }
import ./tolerances { Tolerances }
import ./units { Offset, ShelfTemperature, Temperature, max_offset }
import ./unknowns { Unknown, above_table, unknowns_in }
import ./witness { Fit }

pub type Firing {
  pub readonly schedule: Schedule,
  pub readonly log: Frozen<KilnLog>,  // Shared by the firing's shelves.
  pub readonly rates: MaturityTable,
  pub readonly tolerances: Tolerances,
  pub readonly shelf: Shelf,
  pub readonly outcomes: List<Outcome>,  // One for each of the schedule's stages.
  pub readonly heat: Heat,               // Only what was recorded.
  pub readonly gap_heat: Heat,           // The most that the gaps add, if there are no unknowns.
  pub readonly tail: Tail,               // What's allowed after the log's end.
  pub readonly tail_heat: Heat,          // The total of that.
  pub readonly peak: Temperature,        // The highest reading.
  pub readonly unknowns: List<Unknown>,
}
  claim @heat == @log.intervals.sum(
    interval => heat_shown_in(interval, @rates, @tolerances.max_gap, @shelf.offset)
  )
  claim @outcomes.map(outcome => outcome.stage) == @schedule.stages
  claim @outcomes.map(outcome => outcome.span) == align(@schedule, @log, @tolerances)
  claim every at, outcome in @outcomes {
    is_held_in(
      outcome.held,
      at,
      @schedule.stages,
      @outcomes.map(other => other.span),
      @log,
      @tolerances,
    )
  }
  claim @tail_heat == @tail.shares.sum() and @tail_heat >= 0
  claim @tail.shares.size == @outcomes.size and @tail.ended_in < @outcomes.size
  claim @gap_heat >= 0
  claim @gap_heat
    == @log.intervals.sum(interval => most_hidden_in(interval, @rates, @tolerances, @shelf.offset))
  claim @heat == @outcomes.sum(outcome => outcome.heat)
  claim every reading in @log.readings { reading.temperature <= @peak }
  claim any reading in @log.readings { reading.temperature == @peak }
  claim if has_gap_near(@log.intervals, min(@peak, @schedule.peak), @tolerances) {
    @unknowns.size > 0
  }
  claim if @peak + @shelf.offset > @rates.top().temperature { @unknowns.size > 0 }
  claim every unknown in @unknowns {
    match unknown {
      :gap_near_peak(at) => @log.intervals.get(at) is some(gap) and gap.is_gap(@tolerances.max_gap)
      :above_table(top) => top == @rates.top().temperature and top < @peak + @shelf.offset
      :starts_near_peak | :ends_near_peak => true
    }
  }
  claim every at in 0..@log.intervals.size {
    any outcome in @outcomes { outcome.span.has(at) }
  }
  claim every outcome in @outcomes { outcome.span.end <= @log.intervals.size }

// Whether there is a long gap with either end near this temperature, or above it.
pub spec fn has_gap_near(intervals: [Interval], peak: Temperature, tolerances: Tolerances) -> Bool {
  floor = peak.units - tolerances.near_peak.units
  any gap in intervals {
    gap.end.time - gap.start.time > tolerances.max_gap
      and (gap.start.temperature.units >= floor or gap.end.temperature.units >= floor)
  }
}

// The heat of spending all of a gap at its hotter end, which no cooler temperature exceeds.
pub spec fn most_hidden_in(
  gap: Interval,
  rates: MaturityTable,
  tolerances: Tolerances,
  offset: Offset,
) -> Int {
  length = gap.end.time - gap.start.time
  if length <= tolerances.max_gap { return 0 }
  rates.rate_for(max(gap.start.temperature.units, gap.end.temperature.units) + offset.units)
    * length
}

// Whether the two differ in nothing but their shelf.
pub spec fn is_same_firing(a: Firing, b: Firing) -> Bool {
  identical(a.schedule, b.schedule)
    and identical(a.log, b.log)
    and identical(a.rates, b.rates)
    and a.tolerances == b.tolerances
}

// The firing at the thermocouple. A line over false readings that's longer than a gap is only a
// guess, so it's left as a gap if a rating could depend on it.
pub fn Firing.new(
  take schedule: Schedule,
  take log: KilnLog,
  take rates: MaturityTable,
  tolerances: Tolerances = Tolerances {},
) -> Firing {
  claim identical(result.schedule, old schedule)
  claim identical(result.rates, old rates) and result.tolerances == tolerances
  claim result.shelf == at_thermocouple
  claim identical(result.log, old log)
    or ((old log).has_lines()
      and (old log).good_intervals.any(interval => interval.is_gap(tolerances.max_gap))
      and identical(result.log, (old log).redrawn(tolerances.max_gap)))

  // No line hides a gap near the peak, so the shelves that share this log have it too.
  claim if has_gap_near(
    (old log).good_intervals,
    min(result.peak, result.schedule.peak),
    tolerances,
  ) {
    has_gap_near(result.log.intervals, min(result.peak, result.schedule.peak), tolerances)
      and result.unknowns.size > 0
  }

  drawn = firing_on(at_thermocouple, schedule, Frozen.of(log), rates, tolerances)
  may_hide_gap = drawn.log.has_lines()
    and drawn.log.good_intervals.any(interval => interval.is_gap(tolerances.max_gap))
  if not may_hide_gap { return drawn }
  with_gaps = firing_on(
    at_thermocouple,
    drawn.schedule,
    Frozen.of(drawn.log.redrawn(tolerances.max_gap)),
    drawn.rates,
    tolerances,
  )
  if are_rated_alike(drawn, with_gaps) { drawn } else { with_gaps }
}

// Whether nothing that a rating rests on differs between the two, on any shelf that there could be.
fn are_rated_alike(drawn: Firing, with_gaps: Firing) -> Bool {
  with_gaps.unknowns.is_empty()
    and drawn.unknowns.is_empty()
    and drawn.peak == with_gaps.peak
    and drawn.tail == with_gaps.tail
    and hold_times(drawn) == hold_times(with_gaps)
    and most_gap_heat(drawn) == most_gap_heat(with_gaps)
}

fn hold_times(firing: Firing) -> List<HoldTime> {
  firing.outcomes.filter_map(outcome => outcome.held?.time)
}

fn most_gap_heat(firing: Firing) -> Heat {
  most_heat_in_gaps(firing.log.intervals, firing.rates, firing.tolerances, max_offset)
}

// The same firing, as this shelf had it.
pub fn Firing.on(self, shelf: Shelf) -> Firing {
  claim is_same_firing(result, self) and result.shelf == shelf

  firing_on(shelf, @schedule, @log, @rates, @tolerances)
}

fn firing_on(
  shelf: Shelf,
  take schedule: Schedule,
  take log: Frozen<KilnLog>,
  take rates: MaturityTable,
  tolerances: Tolerances,
) -> Firing {
  claim identical(result.schedule, old schedule) and identical(result.log, old log)
  claim identical(result.rates, old rates) and result.tolerances == tolerances
  claim result.shelf == shelf

  outcomes = outcomes_of(schedule, log, rates, tolerances, shelf.offset)
  heat = recorded_heat(log.intervals, rates, tolerances.max_gap, shelf.offset)
  gap_heat = most_heat_in_gaps(log.intervals, rates, tolerances, shelf.offset)
  tail = tail_of(outcomes, log, rates, tolerances, shelf.offset)
  tail_heat = tail.shares.sum()
  peak = highest_temperature(log.readings)
  unknowns = unknowns_in(outcomes, log, peak, schedule.peak, tolerances)
    + above_table(peak + shelf.offset, rates)

  Firing {
    schedule,
    log,
    rates,
    tolerances,
    shelf,
    outcomes,
    heat,
    gap_heat,
    tail,
    tail_heat,
    peak,
    unknowns,
  }
}

pub fn Firing.shelf_peak(self) -> ShelfTemperature { @peak + @shelf.offset }

// The most heat that the shelf can have had, if there are no unknowns.
pub fn Firing.most_heat(self) -> Heat { @heat + @gap_heat + @tail_heat }

pub fn Firing.heat_bounds(self) -> HeatBounds {
  HeatBounds { least: @heat, most: if @unknowns.is_empty() { @most_heat() } else { none } }
}

// The bounds that a shelf with this offset would have, without lining the log up again.
pub fn Firing.heat_bounds_at(self, offset: Offset) -> HeatBounds {
  least = recorded_heat(@log.intervals, @rates, @tolerances.max_gap, offset)
  if @peak + offset > @rates.top().temperature
      or @unknowns.any(unknown => unknown is not :above_table(_)) {
    return HeatBounds { least, most: none }
  }

  in_gaps = most_heat_in_gaps(@log.intervals, @rates, @tolerances, offset)
  tail = tail_of(@outcomes, @log, @rates, @tolerances, offset)
  HeatBounds { least, most: least + in_gaps + tail.shares.sum() }
}

// Returns none if the shelf has no witness.
pub fn Firing.witness_fit(self) -> Fit? {
  witness = try @shelf.witness
  witness.against(@heat_bounds())
}

pub fn Firing.intervals_of(self, outcome: Outcome) -> [Interval] {
  @log.intervals[outcome.span.start..outcome.span.end]
}

pub fn Firing.stage_with_most_heat(self) -> Size {
  @outcomes.find_max_by(outcome => outcome.heat) else panic("there are stages")
}

// The indexes of the stages that pass a test, in schedule order.
pub fn Firing.stages_where(self, passes: fn(Size, Outcome) -> Bool) -> List<Size> {
  claim every at, outcome in @outcomes {
    if passes(at, outcome) { result.has(at) }
  }

  var found = List<Size>()
  for at, outcome in @outcomes {
    if passes(at, outcome) { found.push(at) }
  }

  found
}

fn outcomes_of(
  schedule: Schedule,
  log: KilnLog,
  rates: MaturityTable,
  tolerances: Tolerances,
  offset: Offset,
) -> List<Outcome> {
  claim result.map(outcome => outcome.stage) == schedule.stages
  claim result.map(outcome => outcome.span) == align(schedule, log, tolerances)
  claim result.sum(outcome => outcome.heat)
    == log.intervals.sum(interval => heat_shown_in(interval, rates, tolerances.max_gap, offset))
  claim every at, outcome in result {
    is_held_in(outcome.held, at, schedule.stages, result.map(other => other.span), log, tolerances)
  }

  spans = align(schedule, log, tolerances)
  var outcomes = List<Outcome>()
  for at in 0..spans.size {
    invariant outcomes.sum(outcome => outcome.heat)
      == log.intervals[..if at == 0 { 0 } else { spans[at - 1].end }].sum(
        interval => heat_shown_in(interval, rates, tolerances.max_gap, offset)
      )
    invariant every done, outcome in outcomes {
      is_held_in(outcome.held, done, schedule.stages, spans, log, tolerances)
    }

    outcomes.push(Outcome.new(at, schedule.stages, spans, log, rates, tolerances, offset))
  }

  outcomes
}

// Away from the peak, the kiln is taken to have been no hotter than a gap's hotter end.
pub fn most_heat_in_gaps(
  intervals: [Interval],
  rates: MaturityTable,
  tolerances: Tolerances,
  offset: Offset,
) -> Heat {
  claim result >= 0
  claim result == intervals.sum(interval => most_hidden_in(interval, rates, tolerances, offset))
  claim every interval in intervals {
    most_hidden_in(interval, rates, tolerances, offset) <= result
  }

  var total: Heat = 0
  for interval in intervals {
    if not interval.is_gap(tolerances.max_gap) { continue }
    hottest = interval.hottest() + offset
    total += rates.heat_between(hottest, hottest, interval.seconds())
  }

  total
}
