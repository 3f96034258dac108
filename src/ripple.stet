// Tells a logger that wavers from one that's steady.
import ./kiln_log { Reading }
import ./units { Degrees }

// How far a wavering logger's reading is taken to be from the kiln's temperature.
pub const ripple: Degrees = 1

// Ripple and rounding can't put more than this between two readings of one temperature.
pub const sure_rise: Degrees = ripple * 2 + 1

// A smooth log bends about twice for each hold, and a rippling one every few readings. So it takes
// a dozen bends to show ripple, or as few as eight in a short log.
fn bends_needed(readings: Size) -> Int { Int(readings / 12).clamp(8, 12) }

// Whether the readings keep bending one way and then the other, by more than rounding explains. A
// slow wave may only show in every second reading, or every fourth, and so on. It has to be over
// half a degree, since a real climb has gentle bends of its own.
// Only the `logged` readings show how the logger rounds, since a line over false ones has fractions
// of a degree even if the logger has none.
pub fn has_ripple(readings: [Reading], logged: [Reading]) -> Bool {
  is_whole = logged.all(is_in_whole_degrees)
  needed = bends_needed(readings.size)
  var stride = 1
  while stride * needed < readings.size {
    if count_bends(readings, stride, is_whole) >= needed { return true }
    stride *= 2
  }

  false
}

// A bend is a reading that's off the line between its neighbors, on the other side from the last.
fn count_bends(readings: [Reading], stride: Int, is_whole: Bool) -> Int {
  usual: Degrees = if is_whole or stride > 1 { 0.5 } else { 0.1 }
  var count = 0, side = 0, at = stride
  while at + stride < readings.size {
    (before, here, after) = (readings[at - stride], readings[at], readings[at + stride])

    // A line between whole degrees doesn't share its neighbors' rounding, so the two can add up.
    is_drawn = is_whole and not [before, here, after].all(is_in_whole_degrees)
    rounding = if is_drawn { usual * 2 } else { usual }
    seconds = after.time - before.time
    off_line = (here.temperature - before.temperature).units * seconds
      - (after.temperature - before.temperature).units * (here.time - before.time)
    if off_line.abs() > rounding.units * seconds and off_line.sign() != side {
      side = off_line.sign()
      count += 1
    }

    at += stride
  }

  count
}

pub fn is_in_whole_degrees(reading: Reading) -> Bool { reading.temperature.units % 100 == 0 }
