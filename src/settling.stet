// Tells a kiln that has leveled off from one that is still on the last degrees of a slow ramp.
import ./kiln_log { Reading, in_order }
import ./units { Degrees, Temperature }

// The kiln has leveled off if it gets no nearer to its target in this long.
pub const settling_seconds = 180

// On a slow ramp, it also has to stay for as long as the ramp takes over this many degrees.
pub const settling_degrees: Degrees = 3

pub table Side | step: Int {
  ahead        | 1
  behind       | -1
}

// Rounding, or a stray reading, can make a slow ramp seem to stand still. So the kiln has leveled
// off only if it stays for as long as the ramp on that side of `edge` takes over three degrees.
pub fn settling_time(readings: [Reading], edge: Size, side: Side, ripples: Bool) -> Int {
  if ripples { return settling_seconds }  // The fit allows for the ramp's pace.

  // The edge may be a stray itself, so this goes by the middle one of it and its neighbors.
  around = readings[max(edge - 1, 0)..min(edge + 2, readings.size)].map(one => one.temperature)
  base = if around.size == 3 { around.sorted()[1] } else { readings[edge].temperature }

  // The first degree that's passed only starts the clock.
  var passed_at = List<Int>(), next_degree: Degrees = 1, at: Int = edge
  while next_degree <= settling_degrees + 1 and readings.get(at) is some(reading) {
    // It takes two readings to pass a degree, since one could be a stray.
    pair = [reading, readings.get(at + side.step) else reading]
    if pair.all(one => (one.temperature - base).abs() >= next_degree) {
      passed_at.push(reading.time)
      next_degree += 1
    } else {
      at += side.step
    }
  }

  var total = 0, longest = 0
  for degree in 1..passed_at.size {
    seconds = (passed_at[degree] - passed_at[degree - 1]).abs()
    total += seconds
    longest = max(longest, seconds)
  }

  // One stall doesn't set the time.
  max(settling_seconds, min(total, (total - longest) * 3))
}

// Whether the kiln is no nearer its target at the next reading on that side, nor at any other in
// three minutes, nor a whole degree nearer in the settling time. This keeps the last few degrees of
// a slow ramp from passing for a hold.
pub fn gets_no_nearer(
  readings: [Reading],
  at: Size,
  side: Side,
  settling: Int,
  distance: fn(Temperature) -> Degrees,
) -> Bool {
  require at < readings.size
  claim result or any other in 0..readings.size {
    (other - at) * side.step > 0
      and distance(readings[other].temperature) < distance(readings[at].temperature)
  }

  claim if result and in_order(readings) {
    every other in 0..readings.size {
      steps = (other - at) * side.step
      seconds = (readings[other].time - readings[at].time).abs()
      if steps == 1 or (steps > 0 and seconds <= min(settling, settling_seconds)) {
        distance(readings[other].temperature) >= distance(readings[at].temperature)
      }
    }
  }

  var other = at + side.step
  while readings.get(other) is some(reading) {
    invariant (other - at) * side.step > 0 and -1 <= other <= readings.size
    invariant every seen in min(at, other) + 1..max(at, other) {
      if seen == at + side.step
          or (readings[seen].time - readings[at].time).abs() <= settling_seconds {
        distance(readings[seen].temperature) >= distance(readings[at].temperature)
      }
    }

    is_next = other == at + side.step
    seconds = (reading.time - readings[at].time).abs()
    if not is_next and seconds > settling { break }

    gained = distance(readings[at].temperature) - distance(reading.temperature)
    if gained >= 1 or (gained > 0 and (is_next or seconds <= settling_seconds)) { return false }
    other += side.step
  }

  true
}
