// Tells a logger that wavers from one that's steady.
import ./kiln_log { Reading }
import ./units { Degrees }

// How far a wavering logger's reading is taken to be from the kiln's temperature.
pub const ripple: Degrees = 1

// A smooth log bends about twice for each hold, and a rippling one every few readings.
const rippling_bends = 12

// Whether the readings keep bending one way and then the other, by more than rounding explains. A
// slow wave may only show in every second reading, or every fourth, and so on.
pub fn has_ripple(readings: [Reading]) -> Bool {
  is_whole = readings.all(reading => reading.temperature.units % 100 == 0)
  rounding: Degrees = if is_whole { 0.5 } else { 0.1 }
  var stride = 1
  while stride * rippling_bends < readings.size {
    if count_bends(readings, stride, rounding) >= rippling_bends { return true }
    stride *= 2
  }

  false
}

// A bend is a reading that's off the line between its neighbors, on the other side from the last.
fn count_bends(readings: [Reading], stride: Int, rounding: Degrees) -> Int {
  var count = 0, side = 0, at = stride
  while at + stride < readings.size {
    (before, here, after) = (readings[at - stride], readings[at], readings[at + stride])
    seconds = after.time - before.time
    off_line = (here.temperature - before.temperature).units * seconds
      - (after.temperature - before.temperature).units * (here.time - before.time)
    if off_line.abs() > rounding.units * seconds and off_line.sign() != side {
      side = off_line.sign()
      count += 1
    }

    at += stride
  }

  count
}
