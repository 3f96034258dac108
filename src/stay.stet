// A time that the kiln is meant to spend at a target: one hold, several in a row, or the pause
// after a ramp that has none.
import ./cooling { Cooling }
import ./kiln_log { Reading }
import ./units { Temperature }

pub data Stay {
  target: Temperature,
  planned: Int = 0,          // In seconds.
  cooling: Cooling? = none,  // The ramp that leads to it, if it's a hold after a cooling ramp.
}

// The level that it's kept at, given its first reading. A cooling kiln may stop short of the
// target.
pub fn Stay.level(self, first: Reading) -> Temperature {
  if @cooling is none { @target } else { max(@target, first.temperature) }
}
