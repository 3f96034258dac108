// Tells a stay's overshoot from the start of the climb after it.
import ./edge_spec { Exit, is_staying }
import ./kiln_log { Reading, in_order }
import ./settling { gets_no_nearer, settling_seconds }
import ./stay { Stay }
import ./units { Margin }

// `readings` cover a stay and the climb after it, and the kiln rose from its target for good at
// `left`. That was an overshoot if it stopped rising in the first half of the stay, and the climb
// then begins where it set off again. Otherwise this returns `left`.
pub fn overshoot_end(stay: Stay, readings: [Reading], left: Size, tolerance: Margin) -> Size {
  spec up = Exit { target: stay.target.units, way: 1, tolerance: tolerance.units }

  require left < readings.size
  claim result < readings.size
  claim if in_order(readings) { result == left or is_staying(up, readings, result) }

  (target, planned, began) = (stay.target, stay.planned, readings[0].time)
  if readings[left].time - began >= planned { return left }

  // A pause that's nearer the climb's end than its start is the climb's.
  ceiling = (stay.level(readings[0]) + readings[readings.size - 1].temperature).div(2, :down)
  var end = left, halfway = left
  var crest = readings[left].temperature  // The hottest up to `halfway`.
  var hottest = crest, coolest_since = crest
  for at in left + 1..readings.size {
    Reading { time, temperature } = readings[at]
    while (readings[halfway + 1].time - began) * 2 <= min(time - began, planned) {
      halfway += 1
      crest = max(crest, readings[halfway].temperature)
    }

    // From here on, a fall is a setback in the climb, such as a power cut.
    if time - began > planned and temperature > crest + tolerance { break }

    coolest_since = if temperature > hottest {
      temperature
    } else {
      min(coolest_since, temperature)
    }

    hottest = max(hottest, temperature)
    is_overshoot = target + tolerance < temperature <= min(crest, ceiling)
    has_set_off = temperature > coolest_since + tolerance
    if is_overshoot
        and not has_set_off
        and gets_no_nearer(readings, at, :behind, settling_seconds, now => now - target) {
      end = at
    }
  }

  end
}
