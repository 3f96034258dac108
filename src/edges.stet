// Where a hold may begin and end, as the claims on `align` put it. This shares no code with the
// search that it judges. `readings` begin where the stage does, `edge` is the one that ends it, and
// temperatures are in hundredths of a degree.
import ./kiln_log { Reading }
import ./schedule { Ramp }

// Negative once the kiln has passed the target.
pub spec fn short_of(ramp: Ramp, reading: Reading) -> Int {
  below = ramp.target.units - reading.temperature.units
  if ramp.origin is some(origin) and origin >= ramp.target { -below } else { below }
}

// A ramp keeps its last degrees, and takes none of the hold after it.
pub spec fn ends_ramp(ramp: Ramp, readings: [Reading], edge: Int, tolerance: Int) -> Bool {
  if not (0 <= edge < readings.size) { return false }
  short = short_of(ramp, readings[edge])
  is_over = short <= 0
    or (short <= tolerance and levels_off(ramp, readings, edge))
    or gives_out(ramp, readings, edge, tolerance)
  is_over and every at in 0..edge { is_under_way(ramp, readings, at, tolerance) }
}

// The kiln is no nearer at the next reading, nor at any in the next three minutes.
pub spec fn levels_off(ramp: Ramp, readings: [Reading], edge: Int) -> Bool {
  last = readings.get(edge) else return false
  every at in edge + 1..readings.size {
    is_soon = at == edge + 1 or readings[at].time - last.time <= 180
    if is_soon { short_of(ramp, readings[at]) >= short_of(ramp, last) }
  }
}

// The kiln never gets nearer, unless it has first gone back by more than the tolerance.
pub spec fn gives_out(ramp: Ramp, readings: [Reading], edge: Int, tolerance: Int) -> Bool {
  last = readings.get(edge) else return false
  every at in edge + 1..readings.size {
    short_of(ramp, readings[at]) >= short_of(ramp, last) or any back in edge..at {
      short_of(ramp, readings[back]) > short_of(ramp, last) + tolerance
    }
  }
}

// The kiln is short of the target, and if it's within tolerance, it still gets nearer.
pub spec fn is_under_way(ramp: Ramp, readings: [Reading], at: Int, tolerance: Int) -> Bool {
  reading = readings.get(at) else return false
  short = short_of(ramp, reading)
  short > tolerance
    or (short > 0 and any later in at..readings.size { short_of(ramp, readings[later]) < short })
}
