// A piece's rating, with the reasons for it and the stages responsible.
import ./blame
import ./cones { Cone, ConeRange }
import ./firing { Firing, most_heat_in_gaps, most_hidden_in }
import ./kiln_log { Interval }
import ./maturity { Heat, Maturity }
import ./measures { HoldResult, steepest }
import ./outcome { Outcome }
import ./piece { Piece }
import ./rating { HoldCheck, NoSuchHold, Rating, check_hold, has_hold_that_is, rate, rate_heat }
import ./shelves { NoSuchShelf, Shelves, no_shelves }
import ./units { Degrees, ShelfTemperature, Speed, Temperature }

pub type Reason =
  | too_much_heat(recorded: Heat, limit: Maturity)
  | cone_fell(recorded: Heat, cone: Cone)
  | too_hot(peak: ShelfTemperature, limit: Temperature)
  | too_little_heat(at_most: Heat, limit: Maturity)
  | cone_stood(at_most: Heat, cone: Cone)
  | hold_not_served(HoldCheck)
  | heat_in_doubt(least: Heat, most: Heat, cones: ConeRange?)
  | ended_early(least: Heat, most: Heat, has_gaps: Bool, cones: ConeRange?)
  | gaps_near_peak(count: Size, longest: Interval)
  | starts_near_peak
  | ends_near_peak
  | above_table(top: Temperature)
  | shelf_above_table(top: Temperature)
  | witness_too_cool(Cone)
  | witness_too_hot(Cone)
  | too_steep(speed: Degrees, limit: Speed)

// `stages` are indexes into the firing's outcomes, in schedule order.
pub data Finding { reason: Reason, stages: List<Size> } where stages.size > 0

fn Finding.new(take reason: Reason, take stages: List<Size>) -> Finding {
  proved require stages.size > 0

  Finding { reason, stages }
}

// `reasons` explain the rating. `warnings` are about ramps, and don't change it.
pub data Verdict { piece: Text, rating: Rating, reasons: List<Finding>, warnings: List<Finding> }
  where reasons.is_empty() == (rating == :in_range)

pub fn judge(firing: Firing, piece: Piece, shelves: Shelves = no_shelves) -> Verdict
    fails NoSuchHold | NoSuchShelf {
  claim if succeeds { result.piece == piece.name }
  claim if succeeds and piece.shelf is none { result.rating == rate(firing, piece) }
  claim if succeeds and piece.shelf is some(named) {
    shelves.find(named) is some(found) and result.rating == rate(found, piece)
  }

  name = piece.shelf else return verdict_on(firing, piece)
  on_shelf = shelves.find(name) else fail NoSuchShelf { piece: piece.name, shelf: name }
  verdict_on(on_shelf, piece)
}

fn verdict_on(firing: Firing, piece: Piece) -> Verdict fails NoSuchHold {
  claim if succeeds {
    result.rating == rate(firing, piece) and result.piece == piece.name
  }

  rating = rate(firing, piece)
  reasons = reasons_for(rating, firing, piece)
  Verdict { piece: piece.name, rating, reasons, warnings: steep_ramps(firing, piece) }
}

fn reasons_for(rating: Rating, firing: Firing, piece: Piece) -> List<Finding> {
  claim if rate(firing, piece) returns given {
    rating != given or result.is_empty() == (rating == :in_range)
  }

  match rating {
    :in_range => []
    :overfired => why_overfired(firing, piece)
    :underfired => why_underfired(firing, piece)
    :uncertain if firing.unknowns.is_empty() => misfit(firing) + close_calls(firing, piece)
    :uncertain => misfit(firing) + what_is_unknown(firing)
  }
}

fn why_overfired(firing: Firing, piece: Piece) -> List<Finding> {
  var found = List<Finding>()
  if rate_heat(firing, piece) == :overfired {
    stages = blame.for_excess(firing, firing.heat - piece.max_heat())
    reason: Reason = match piece.limits {
      :heat(range) => :too_much_heat(firing.heat, range.max)
      :cones(range) => :cone_fell(firing.heat, range.next)
    }

    found.push(Finding.new(reason, stages))
  }

  if piece.max_temperature is some(limit) and firing.shelf_peak() > limit {
    stages = stages_above(firing, limit)
    found.push(Finding.new(:too_hot(firing.shelf_peak(), limit), stages))
  }

  found
}

fn why_underfired(firing: Firing, piece: Piece) -> List<Finding> {
  var found = List<Finding>()
  if rate_heat(firing, piece) == :underfired {
    stages = blame.for_shortfall(firing, piece.min_heat() - firing.most_heat())
    reason: Reason = match piece.limits {
      :heat(range) => :too_little_heat(firing.most_heat(), range.min)
      :cones(range) => :cone_stood(firing.most_heat(), range.first)
    }

    found.push(Finding.new(reason, stages))
  }

  found + holds_that_are(:missed, firing, piece)
}

// This is empty unless the shelf has a witness that doesn't fit.
fn misfit(firing: Firing) -> List<Finding> {
  witness = firing.shelf.witness else return []
  reason: Reason = match witness.against(firing.heat_bounds()) {
    :fits => return []
    :too_cool => :witness_too_cool(witness.fell)
    :too_hot => :witness_too_hot(witness.fell)
  }

  [Finding.new(reason, [firing.stage_with_most_heat()])]
}

// The limits that lie between what the log proves and what it allows.
fn close_calls(firing: Firing, piece: Piece) -> List<Finding> {
  var found = List<Finding>()
  if rate_heat(firing, piece) == :uncertain { found.push(unrecorded_heat(firing, piece.cones())) }
  found + holds_that_are(:unconfirmed, firing, piece) + holds_that_are(:missed, firing, piece)
}

fn unrecorded_heat(firing: Firing, cones: ConeRange?) -> Finding {
  proved require firing.gap_heat > 0 or firing.tail_heat > 0

  (least, most) = (firing.heat, firing.most_heat())
  with_gaps = stages_hiding_heat(firing)
  if firing.tail_heat == 0 {
    return Finding.new(:heat_in_doubt(least, most, cones), with_gaps)
  }

  stages = firing.stages_where((at, _) => at == firing.tail.ended_in or with_gaps.has(at))
  Finding.new(:ended_early(least, most, firing.gap_heat > 0, cones), stages)
}

fn holds_that_are(wanted: HoldResult, firing: Firing, piece: Piece) -> List<Finding> {
  claim if has_hold_that_is(wanted, firing, piece) { result.size > 0 }

  var found = List<Finding>()
  for at, outcome in firing.outcomes {
    invariant (found.size > 0) == any done in 0..at {
      check_hold(firing, piece, firing.outcomes[done])?.result == wanted
    }

    if check_hold(firing, piece, outcome) is some(check) and check.result == wanted {
      found.push(Finding.new(:hold_not_served(check), [at]))
    }
  }

  found
}

fn what_is_unknown(firing: Firing) -> List<Finding> {
  claim if firing.unknowns.size > 0 { result.size > 0 }

  var found = List<Finding>(), gaps = List<Size>()
  for done, unknown in firing.unknowns {
    invariant found.size + gaps.size == done

    match unknown {
      :gap_near_peak(interval) => gaps.push(interval)
      :starts_near_peak => found.push(Finding.new(:starts_near_peak, [0]))
      :ends_near_peak => {
        stages = stages_with(firing, [firing.log.intervals.size - 1])
        found.push(Finding.new(:ends_near_peak, stages))
      }
      :above_table(top) => {
        reason: Reason = if firing.shelf.offset == 0 {
          :above_table(top)
        } else {
          :shelf_above_table(top)
        }

        found.push(Finding.new(reason, stages_above(firing, top)))
      }
    }
  }

  // A sparse log may be all gaps, so they make one finding.
  if gaps.max_by(at => firing.log.intervals[at].seconds()) is some(longest) {
    reason = Reason.gaps_near_peak(gaps.size, firing.log.intervals[longest])
    found.push(Finding.new(reason, stages_with(firing, gaps)))
  }

  found
}

fn steep_ramps(firing: Firing, piece: Piece) -> List<Finding> {
  limit = piece.max_ramp else return []
  var found = List<Finding>()
  for at, outcome in firing.outcomes {
    if outcome.stage is not :ramp(_) { continue }
    speed = steepest(firing.log.readings[outcome.span.start..outcome.span.end + 1])
    if speed > limit { found.push(Finding.new(:too_steep(speed, limit), [at])) }
  }

  found
}

fn stages_above(firing: Firing, limit: Temperature) -> List<Size> {
  claim if firing.shelf_peak() > limit { result.size > 0 }

  firing.stages_where((_, outcome) => {
    firing.intervals_of(outcome).any(interval => interval.hottest() + firing.shelf.offset > limit)
  })
}

fn stages_hiding_heat(firing: Firing) -> List<Size> {
  claim if firing.gap_heat > 0 { result.size > 0 }

  // This step keeps the search short.
  prove if firing.gap_heat > 0 {
    any at, gap in firing.log.intervals {
      most_hidden_in(gap, firing.rates, firing.tolerances, firing.shelf.offset) > 0
        and any stage in 0..firing.outcomes.size { firing.outcomes[stage].span.has(at) }
    }
  }

  firing.stages_where((_, outcome) => heat_hidden_in(firing, outcome) > 0)
}

fn heat_hidden_in(firing: Firing, outcome: Outcome) -> Heat {
  claim every at, gap in firing.log.intervals {
    if outcome.span.has(at) {
      most_hidden_in(gap, firing.rates, firing.tolerances, firing.shelf.offset) <= result
    }
  }

  most_heat_in_gaps(
    firing.intervals_of(outcome),
    firing.rates,
    firing.tolerances,
    firing.shelf.offset,
  )
}

fn stages_with(firing: Firing, intervals: [Size]) -> List<Size> {
  claim if intervals.any(at => at < firing.log.intervals.size) { result.size > 0 }

  firing.stages_where((_, outcome) => {
    intervals.any(at => outcome.span.start <= at < outcome.span.end)
  })
}
