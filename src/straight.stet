// Fits straight lines to a stretch of the log.
import ./kiln_log { Reading }
import ./span { Span }
import ./units { Degrees, as_float }

// The legs that make up `whole`, in order. No reading is over `slack` from the straight line
// between the ends of its leg.
pub fn straight_spans(whole: Span, readings: [Reading], slack: Degrees) -> List<Span> {
  var legs = List<Span>(), start = whole.start
  while start < whole.end {
    end = start + first_corner(readings[start..whole.end + 1], slack)
    legs.push(Span { start, end })
    start = end
  }

  legs
}

// This looks twice as far each time, so that a log of many short legs doesn't take long.
fn first_corner(readings: [Reading], slack: Degrees) -> Size {
  var end: Size = 1
  while end < readings.size - 1 and corner(readings[..end + 1], slack) is none {
    end = min(end * 2, readings.size - 1)
  }

  while corner(readings[..end + 1], slack) is some(at) { end = at }
  end
}

// The reading that's furthest from the line between the first and the last, if it's over `slack`.
fn corner(readings: [Reading], slack: Degrees) -> Size? {
  (first, last) = (readings[0], readings[readings.size - 1])
  seconds = last.time - first.time
  var found: Size? = none, furthest = slack.units * seconds
  for at, reading in readings {
    off_line = (reading.temperature - first.temperature).units * seconds
      - (last.temperature - first.temperature).units * (reading.time - first.time)
    if off_line.abs() > furthest {
      furthest = off_line.abs()
      found = at
    }
  }

  found
}

// The degrees an hour by which the best straight line through these readings rises.
pub fn pace_of(leg: [Reading]) -> F64 {
  require leg.size >= 2

  middle = leg.sum(reading => F64(reading.time - leg[0].time)) / F64(leg.size)
  var products = 0.0, squares = 0.0
  for reading in leg {
    seconds = F64(reading.time - leg[0].time) - middle
    products += as_float(reading.temperature - leg[0].temperature, times: seconds)
    squares += seconds * seconds
  }

  products / squares * 3600.0
}

pub fn hours_in(leg: [Reading]) -> F64 { F64(leg[leg.size - 1].time - leg[0].time) / 3600.0 }
