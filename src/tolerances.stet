// How strictly a firing is judged. The defaults suit degrees Celsius.
import ./units { Margin, Seconds, Speed }

pub type Percent = Int where 0 <= it < 100

pub data Tolerances {
  temperature: Margin = 5,  // A reading this close to a target is on target.
  timing: Percent = 10,  // A stage this close to its planned length is on time.
  max_gap: Seconds = 900,  // A longer time between two readings is a gap.
  near_peak: Margin = 100,  // A gap that comes this close to the peak could hide anything.
  max_overshoot: Margin = 30,  // Time further above a hold's target doesn't confirm it.
  cooling: Speed = 100,  // After the log ends, the pace of cooling and of any ramp at full speed.
}

// The least time that passes for the planned one.
pub fn Tolerances.shortest(self, planned: Seconds) -> Seconds {
  claim result * 100 >= planned * (100 - @timing)
  claim (result - 1) * 100 < planned * (100 - @timing)

  planned - planned * @timing / 100
}

pub fn Tolerances.longest(self, planned: Seconds) -> Int { planned + planned * @timing / 100 }
