// Gathers what the log shows of a hold, and works out its time once, for every piece.
import ./edge_spec { marks_climbs_back }
import ./kiln_log { KilnLog }
import ./lingering { widest_span }
import ./lingering_spec { takes_in_lingering }
import ./losses { losses_for }
import ./measures { HoldEvidence, HoldTime, bounds_hold, hold_time, is_cut_off }
import ./pauses { pauses_in }
import ./schedule { Hold, Stage }
import ./span { Span }
import ./tolerances { Tolerances }

pub data Held { hold: Hold, evidence: HoldEvidence, time: HoldTime }

// Returns none if the stage `at` isn't a hold.
pub fn held_in(
  at: Size,
  stages: [Stage],
  spans: [Span],
  log: KilnLog,
  tolerances: Tolerances,
) -> Held? {
  require at < stages.size and at < spans.size and spans[at].end < log.readings.size
  require every earlier in 0..at { spans[earlier].end <= spans[at].start }
  claim is_held_in(result, at, stages, spans, log, tolerances)

  :hold(hold) = stages[at] else return none
  evidence = HoldEvidence {
    span: spans[at],
    widest: widest_span(at, stages, spans, log, tolerances),
    cut_off: is_cut_off(spans[at], log.readings, tolerances.temperature),
    pauses: pauses_in(at, stages, spans, log, tolerances),
    losses: losses_for(at, stages, spans, log, tolerances),
  }

  Held { hold, evidence, time: hold_time(hold, evidence, log, tolerances) }
}

// Whether there's something `found` just if the stage `at` is a hold, with evidence that meets its
// specifications, and the time that follows from it.
pub spec fn is_held_in(
  found: Held?,
  at: Int,
  stages: [Stage],
  spans: [Span],
  log: KilnLog,
  tolerances: Tolerances,
) -> Bool {
  (some(:hold(hold)), some(span)) = (stages.get(at), spans.get(at)) else return found is none
  held = found else return false
  (evidence, tolerance) = (held.evidence, tolerances.temperature)
  held.hold == hold
    and evidence.span == span
    and takes_in_lingering(evidence.widest, at, stages, spans, log, tolerance.units)
    and evidence.cut_off == is_cut_off(span, log.readings, tolerance)
    and marks_climbs_back(evidence.pauses.climbing_back, :hold(hold), span, log, tolerance.units)
    and bounds_hold(held.time, hold, evidence, log, tolerances)
}
