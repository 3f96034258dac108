// Rates a piece. The rules that a potter relies on are the claims on `rate`.
import ./cones { Chart }
import ./firing { Firing, has_gap_near }
import ./held { Held }
import ./measures {
  HoldEvidence, HoldResult, HoldTime, clocked_seconds, is_far_above, is_hot_enough, is_under,
  seconds_held, seconds_possible, spare_seconds,
}
import ./outcome { Outcome }
import ./piece { Piece }
import ./schedule { Hold }
import ./units { Seconds }

pub table Rating | words: Str {
  underfired     | "underfired"
  in_range       | "in range"
  overfired      | "overfired"
  uncertain      | "uncertain"
}

// The piece lists a hold that isn't in the schedule. It's most likely misspelled.
pub data NoSuchHold { piece: Text, hold: Text }

pub NoSuchHold is Shown {
  fn text(self) -> Text {
    "{@piece} needs the hold \"{@hold}\", which isn't in the schedule"
  }
}

// `firing` has to be that of the piece's shelf. `verdict.judge` looks it up.
pub fn rate(firing: Firing, piece: Piece) -> Rating fails NoSuchHold {
  spec peak = min(firing.peak, firing.schedule.peak)
  spec most = firing.heat + firing.gap_heat + firing.tail_heat
  spec is_overfired = record_proves_overfiring(firing, piece) and not has_cooler_witness(firing)
  spec is_trusted =
    firing.unknowns.is_empty() and not has_cooler_witness(firing) and not has_hotter_witness(firing)

  claim fails
    == (piece.holds is :listed(needs)
      and needs.any(need => not firing.schedule.has_hold(need.name)))
  claim if succeeds { (result == :overfired) == is_overfired }

  claim if succeeds and has_gap_near(firing.log.intervals, peak, firing.tolerances) {
    result == if is_overfired { :overfired } else { :uncertain }
  }

  claim if succeeds and result == :in_range { got_every_hold(firing, piece) }

  // Nobody is told that a piece is fine, or that it needs another firing, on a guess about a gap
  // or about what came after the log.
  claim if succeeds and result == :in_range {
    is_enough(firing.heat, piece) and not is_too_much(most, piece)
  }

  claim if succeeds and result == :underfired {
    not is_enough(most, piece) or not got_every_hold(firing, piece)
  }

  // Nor is it sent for another firing if the heat that's allowed may have overfired it.
  claim if succeeds and result == :underfired { not is_too_much(most, piece) }

  // A hold that may have been served never underfires a piece.
  claim if succeeds and result == :underfired {
    not is_enough(most, piece) or rules_out_a_hold(firing, piece)
  }

  // A witness that doesn't fit casts as much doubt as heat with no known bound.
  claim if succeeds and not is_trusted { result is :overfired | :uncertain }

  // A kiln that was plainly too cool for a hold gets a plain answer.
  claim if succeeds and is_trusted and has_no_time_for_a_hold(firing, piece) {
    result is :overfired | :underfired or is_too_much(most, piece)
  }

  // A good firing gets a plain answer, if it's fully recorded or no heat that's allowed could tip
  // it.
  claim if succeeds and is_trusted and (most == firing.heat or not is_too_much(most, piece)) {
    if got_every_hold(firing, piece) and is_enough(firing.heat, piece) {
      result == :in_range or record_proves_overfiring(firing, piece)
    }
  }

  if piece.unplanned_hold(firing.schedule) is some(hold) {
    fail NoSuchHold { piece: piece.name, hold }
  }

  // The shelf had less heat than the record says, so the record can't prove overfiring.
  if firing.witness_fit() == :too_cool { return :uncertain }

  heat = rate_heat(firing, piece)
  if heat == :overfired or is_too_hot(firing, piece) { return :overfired }
  if not firing.unknowns.is_empty() or firing.witness_fit() == :too_hot { return :uncertain }

  // Overfiring outranks a missed hold, so this could tip even a piece that missed one.
  if firing.most_heat() > piece.max_heat() { return :uncertain }
  if heat == :underfired or has_hold_that_is(:missed, firing, piece) { return :underfired }
  if has_hold_that_is(:unconfirmed, firing, piece) { return :uncertain }
  heat
}

// A piece rated by cones is in range only if every cone that its shelf's line allows is in its
// range, and any witness fits. `first` and `last` are the ends of that range in the chart.
pub proof fn in_range_by_every_cone(
  firing: Firing,
  piece: Piece,
  chart: Chart,
  first: Size,
  last: Size,
) {
  spec line = chart.felled_by(firing.heat_bounds())

  require piece.limits is :cones(range)
    and chart.cones.get(first) == range.first
    and chart.cones.get(last + 1) == range.next

  claim if rate(firing, piece) returns :in_range {
    (every count: Int {
      if line.allows(count) { first <= count - 1 <= last }
    }) and (firing.shelf.witness is none or firing.witness_fit() == :fits)
  }
}

pub spec fn is_enough(heat: Int, piece: Piece) -> Bool {
  match piece.limits {
    :heat(range) => heat >= range.min.units * 60
    :cones(range) => heat >= range.first.heat
  }
}

pub spec fn is_too_much(heat: Int, piece: Piece) -> Bool {
  match piece.limits {
    :heat(range) => heat > range.max.units * 60
    :cones(range) => heat >= range.next.heat
  }
}

pub spec fn record_proves_overfiring(firing: Firing, piece: Piece) -> Bool {
  is_too_much(firing.heat, piece)
    or (piece.max_temperature is some(limit)
      and any reading in firing.log.readings { reading.temperature + firing.shelf.offset > limit })
}

// Whether the recorded heat would have felled a cone that was left standing.
pub spec fn has_cooler_witness(firing: Firing) -> Bool {
  firing.shelf.witness is some(witness)
    and witness.standing is some(cone)
    and firing.heat >= cone.heat
}

// Whether a cone fell that all of the allowed heat couldn't have felled.
pub spec fn has_hotter_witness(firing: Firing) -> Bool {
  firing.shelf.witness is some(witness)
    and firing.unknowns.is_empty()
    and firing.heat + firing.gap_heat + firing.tail_heat < witness.fell.heat
}

// Only the intervals of a hold's own stage count toward it, and never those of a ramp.
pub spec fn got_every_hold(firing: Firing, piece: Piece) -> Bool {
  every outcome in firing.outcomes {
    if outcome.stage is :hold(hold) {
      outcome.held is some(held)
        and seconds_held(
          hold,
          firing.log.intervals[outcome.span.start..outcome.span.end],
          held.evidence.pauses,
          firing.tolerances,
        ) >= piece.seconds_needed(hold, firing.schedule, firing.tolerances)
    }
  }
}

// Whether an end of the log cuts off this hold, and the piece needs no more of it than was planned.
pub spec fn may_be_unlogged(firing: Firing, piece: Piece, held: Held) -> Bool {
  held.evidence.cut_off
    and piece.seconds_needed(held.hold, firing.schedule, firing.tolerances) <= held.hold.seconds
}

pub spec fn rules_out_a_hold(firing: Firing, piece: Piece) -> Bool {
  any outcome in firing.outcomes {
    outcome.held is some(held)
      and not may_be_unlogged(firing, piece, held)
      and is_under(
        piece.seconds_needed(held.hold, firing.schedule, firing.tolerances),
        held.hold,
        outcome.span,
        held.evidence.widest,
        firing.log,
        firing.tolerances,
      )
  }
}

// Whether even the whole log has too little time at the temperature of a hold that's needed,
// with or without its false readings, and with all the spare time where readings were lost.
pub spec fn has_no_time_for_a_hold(firing: Firing, piece: Piece) -> Bool {
  any outcome in firing.outcomes {
    outcome.held is some(held)
      and not may_be_unlogged(firing, piece, held)
      and seconds_possible(held.hold, firing.log.intervals, firing.log.ripples, firing.tolerances)
          + spare_seconds(held.evidence.losses)
        < piece.seconds_needed(held.hold, firing.schedule, firing.tolerances)
      and seconds_possible(
        held.hold, firing.log.good_intervals, firing.log.ripples, firing.tolerances,
      ) + spare_seconds(held.evidence.losses)
        < piece.seconds_needed(held.hold, firing.schedule, firing.tolerances)
  }
}

// The rating by heat alone. It's uncertain if the heat in the gaps, or after the log, could tip it.
pub fn rate_heat(firing: Firing, piece: Piece) -> Rating {
  (least, most) = (firing.heat, firing.most_heat())
  if least > piece.max_heat() { return :overfired }
  if most < piece.min_heat() { return :underfired }
  if least < piece.min_heat() or most > piece.max_heat() { return :uncertain }
  :in_range
}

fn is_too_hot(firing: Firing, piece: Piece) -> Bool {
  piece.max_temperature is some(limit) and firing.shelf_peak() > limit
}

pub fn has_hold_that_is(wanted: HoldResult, firing: Firing, piece: Piece) -> Bool {
  firing.outcomes.any(outcome => check_hold(firing, piece, outcome)?.result == wanted)
}

// Where a hold may have had the time that the log doesn't confirm.
pub table Doubt    | words: Str {
  between_readings | "between readings"
  outside_log      | "outside the log"
  far_above        | "while the kiln was too far above the target"
  climbing_back    | "while the kiln was climbing back"
  moving           | "while the kiln wasn't level"
}

// `doubts` is empty unless the hold is unconfirmed.
pub data HoldCheck { time: HoldTime, needed: Seconds, result: HoldResult, doubts: List<Doubt> }

// Returns none for a stage that isn't a hold.
pub fn check_hold(firing: Firing, piece: Piece, outcome: Outcome) -> HoldCheck? {
  Held { hold, evidence, time } = try outcome.held
  needed = piece.seconds_needed(hold, firing.schedule, firing.tolerances)
  result = time.against(needed)
  doubts: List<Doubt> = if result == :unconfirmed {
    doubts_about(hold, needed, evidence, firing)
  } else {
    []
  }

  HoldCheck { time, needed, result, doubts }
}

fn doubts_about(
  hold: Hold,
  needed: Seconds,
  evidence: HoldEvidence,
  firing: Firing,
) -> List<Doubt> {
  var found = List<Doubt>()
  if clocked_seconds(hold, evidence.span, firing.log, firing.tolerances) < needed
      or evidence.pauses.lone_pair is not none {
    found.push(if evidence.cut_off { :outside_log } else { :between_readings })
  }

  intervals = firing.log.intervals[evidence.widest.start..evidence.widest.end]
  if intervals.any(interval => is_far_above(interval, hold, firing.tolerances)) {
    found.push(:far_above)
  }

  hot_times = intervals
    .filter(interval => is_hot_enough(interval, hold, firing.tolerances))
    .map(interval => interval.start.time)
  if hot_times.any(time => evidence.pauses.climbing_back.has(time)) { found.push(:climbing_back) }
  if hot_times.any(time => evidence.pauses.moving.has(time)) { found.push(:moving) }
  found
}
