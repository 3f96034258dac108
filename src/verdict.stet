// A piece's rating, with the reasons for it and the stages responsible.
import ./blame
import ./firing { Firing, most_heat_in_gaps }
import ./kiln_log { Interval }
import ./maturity { Heat, Maturity, heat_of }
import ./measures { HoldResult, steepest }
import ./piece { Piece }
import ./rating { HoldCheck, NoSuchHold, Rating, check_hold, rate, rate_heat }
import ./units { Degrees, Speed, Temperature }

pub type Reason =
  | too_much_heat(recorded: Heat, limit: Maturity)
  | too_hot(peak: Temperature, limit: Temperature)
  | too_little_heat(at_most: Heat, limit: Maturity)
  | hold_not_served(HoldCheck)
  | heat_in_doubt(least: Heat, most: Heat)
  | gaps_near_peak(count: Size, longest: Interval)
  | starts_near_peak
  | ends_near_peak
  | above_table(top: Temperature)
  | too_steep(speed: Degrees, limit: Speed)

// `stages` are indexes into the firing's outcomes, in schedule order.
pub data Finding { reason: Reason, stages: List<Size> } where stages.size > 0

// `reasons` explain the rating. `warnings` are about ramps, and don't change it.
pub data Verdict { piece: Text, rating: Rating, reasons: List<Finding>, warnings: List<Finding> }
  where reasons.is_empty() == (rating == :in_range)

pub fn judge(firing: Firing, piece: Piece) -> Verdict fails NoSuchHold {
  claim if succeeds {
    result.rating == rate(firing, piece) and result.piece == piece.name
  }

  rating = rate(firing, piece)
  reasons: List<Finding> = match rating {
    :in_range => []
    :overfired => why_overfired(firing, piece)
    :underfired => why_underfired(firing, piece)
    :uncertain if firing.unknowns.is_empty() => close_calls(firing, piece)
    :uncertain => what_is_unknown(firing)
  }

  Verdict { piece: piece.name, rating, reasons, warnings: steep_ramps(firing, piece) }
}

fn why_overfired(firing: Firing, piece: Piece) -> List<Finding> {
  var found = List<Finding>()
  if rate_heat(firing, piece) == :overfired {
    stages = blame.for_excess(firing, firing.heat - heat_of(piece.max_heat))
    found.push(Finding { reason: :too_much_heat(firing.heat, piece.max_heat), stages })
  }

  if piece.max_temperature is some(limit) and firing.peak > limit {
    stages = stages_above(firing, limit)
    found.push(Finding { reason: :too_hot(firing.peak, limit), stages })
  }

  found
}

fn why_underfired(firing: Firing, piece: Piece) -> List<Finding> {
  var found = List<Finding>()
  if rate_heat(firing, piece) == :underfired {
    stages = blame.for_shortfall(firing, heat_of(piece.min_heat) - firing.most_heat())
    found.push(Finding { reason: :too_little_heat(firing.most_heat(), piece.min_heat), stages })
  }

  found + holds_that_are(:missed, firing, piece)
}

// The limits that lie between what the log proves and what it allows.
fn close_calls(firing: Firing, piece: Piece) -> List<Finding> {
  var found = List<Finding>()
  if rate_heat(firing, piece) == :uncertain {
    stages = firing.stages_where((_, outcome) => {
      most_heat_in_gaps(firing.intervals_of(outcome), firing.rates, firing.tolerances) > 0
    })

    found.push(Finding { reason: :heat_in_doubt(firing.heat, firing.most_heat()), stages })
  }

  found + holds_that_are(:unconfirmed, firing, piece)
}

fn holds_that_are(wanted: HoldResult, firing: Firing, piece: Piece) -> List<Finding> {
  var found = List<Finding>()
  for at, outcome in firing.outcomes {
    if check_hold(firing, piece, outcome) is some(check) and check.result == wanted {
      found.push(Finding { reason: :hold_not_served(check), stages: [at] })
    }
  }

  found
}

fn what_is_unknown(firing: Firing) -> List<Finding> {
  var found = List<Finding>(), gaps = List<Size>()
  for unknown in firing.unknowns {
    match unknown {
      :gap_near_peak(interval) => gaps.push(interval)
      :starts_near_peak => found.push(Finding { reason: :starts_near_peak, stages: [0] })
      :ends_near_peak => {
        stages = stages_with(firing, [firing.log.intervals.size - 1])
        found.push(Finding { reason: :ends_near_peak, stages })
      }
      :above_table(top) => {
        found.push(Finding { reason: :above_table(top), stages: stages_above(firing, top) })
      }
    }
  }

  // A sparse log may be all gaps, so they make one finding.
  if gaps.max_by(at => firing.log.intervals[at].seconds()) is some(longest) {
    reason = Reason.gaps_near_peak(gaps.size, firing.log.intervals[longest])
    found.push(Finding { reason, stages: stages_with(firing, gaps) })
  }

  found
}

fn steep_ramps(firing: Firing, piece: Piece) -> List<Finding> {
  limit = piece.max_ramp else return []
  var found = List<Finding>()
  for at, outcome in firing.outcomes {
    if outcome.stage is not :ramp(_) { continue }
    speed = steepest(firing.log.readings[outcome.span.start..outcome.span.end + 1])
    if speed > limit {
      found.push(Finding { reason: :too_steep(speed, limit), stages: [at] })
    }
  }

  found
}

fn stages_above(firing: Firing, limit: Temperature) -> List<Size> {
  firing.stages_where((_, outcome) => {
    firing.intervals_of(outcome).any(interval => interval.hottest() > limit)
  })
}

fn stages_with(firing: Firing, intervals: [Size]) -> List<Size> {
  firing.stages_where((_, outcome) => {
    intervals.any(at => outcome.span.start <= at < outcome.span.end)
  })
}
