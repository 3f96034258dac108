// Tells a real temperature from the number that a logger writes when it has lost its thermocouple.
import ./units { Temperature, as_float }

// A reading outside these is false. One that's exactly at a limit is good.
pub data ReadingLimits { min: Temperature? = none, max: Temperature? = none }
  where are_in_order(min, max)

pub fn are_in_order(lowest: Temperature?, highest: Temperature?) -> Bool {
  (some(low), some(high)) = (lowest, highest) else return true
  low <= high
}

// `logged` is a float because it isn't rounded yet, and may be far too large for any temperature.
pub fn ReadingLimits.rule_out(self, logged: F64) -> Bool {
  (@min is some(lowest) and logged < as_float(lowest))
    or (@max is some(highest) and logged > as_float(highest))
}

test "a reading at a limit is good, and one just past it is false" (limit: Temperature) {
  limits = ReadingLimits { min: limit, max: limit }
  for hundredths in -1..=1 {
    logged = "{limit + Temperature.units(hundredths)}".to_float() else panic("it's a number")
    expect limits.rule_out(logged) == (hundredths != 0)
  }
}

test "a limit that isn't given rules nothing out" {
  expect not ReadingLimits { min: 1 }.rule_out(9999)
  expect not ReadingLimits { max: 1400 }.rule_out(-999)
}
