// A kind of piece in the load, and the limits that it has to be fired within.
import ./cones { ConeRange }
import ./maturity { Heat, Maturity, heat_of }
import ./schedule { Hold, Schedule }
import ./tolerances { Tolerances }
import ./units { Seconds, Speed, Temperature }

pub data Piece {
  name: Text,
  limits: Limits,
  max_temperature: Temperature? = none,
  max_ramp: Speed? = none,
  holds: Holds = :at_peak,
  shelf: Text? = none,  // none is at the thermocouple.
}

pub type Limits = heat(HeatRange) | cones(ConeRange)
pub data HeatRange { min: Maturity, max: Maturity } where min <= max

// The least heat that's enough.
pub fn Piece.min_heat(self) -> Heat {
  match @limits {
    :heat(range) => heat_of(range.min)
    :cones(range) => range.first.heat
  }
}

// The most heat that isn't too much. A cone falls at exactly its heat, so this is just under it.
pub fn Piece.max_heat(self) -> Heat {
  match @limits {
    :heat(range) => heat_of(range.max)
    :cones(range) => range.next.heat - 1
  }
}

pub fn Piece.cones(self) -> ConeRange? {
  if @limits is :cones(range) { range } else { none }
}

// The holds that a piece can't do without.
pub type Holds = at_peak | listed(List<HoldNeed>)

// The hold of the segment with this name, for `seconds`, or for as long as planned if that's none.
pub data HoldNeed { name: Text, seconds: Seconds? = none }

// How much of this hold the piece needs, which is 0 if it doesn't need it.
pub fn Piece.seconds_needed(
  self,
  hold: Hold,
  schedule: Schedule,
  tolerances: Tolerances,
) -> Seconds {
  spec on_time = tolerances.shortest(hold.seconds)

  claim if @holds is :at_peak and hold.target == schedule.peak { result == on_time }
  claim if @holds is :listed(needs) {
    every need in needs {
      if need.name == hold.name { result >= (need.seconds else on_time) }
    }
  }

  // No piece is held to more than it asked for.
  claim if @holds is :at_peak and hold.target != schedule.peak { result == 0 }
  claim if @holds is :listed(needs) and result > 0 {
    any need in needs {
      need.name == hold.name and result == (need.seconds else on_time)
    }
  }

  as_planned = tolerances.shortest(hold.seconds)
  match @holds {
    :at_peak => if hold.target == schedule.peak { as_planned } else { 0 }
    :listed(needs) => {
      var longest: Seconds = 0
      for need in needs {
        if need.name == hold.name { longest = max(longest, need.seconds else as_planned) }
      }

      longest
    }
  }
}

// The name of a hold that the piece lists and the schedule doesn't have.
pub fn Piece.unplanned_hold(self, schedule: Schedule) -> Text? {
  :listed(needs) = @holds else return none
  needs.first_where(need => not schedule.has_hold(need.name))?.name
}
