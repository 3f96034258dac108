// What the searches for a stage's edges go by.
import ./kiln_log { KilnLog }
import ./tolerances { Tolerances }
import ./units { Margin }

pub data Gauge {
  ripples: Bool,          // Whether the log's readings waver, so that no single one can be trusted.
  tolerance: Margin,      // This close to a target is on target.
  max_overshoot: Margin,  // This far above a hold's target may still be that hold.
}

pub fn Gauge.new(log: KilnLog, tolerances: Tolerances) -> Gauge {
  Gauge {
    ripples: log.ripples,
    tolerance: tolerances.temperature,
    max_overshoot: tolerances.max_overshoot,
  }
}
