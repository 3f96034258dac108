// Cuts a stretch of the log into legs, along each of which the kiln kept one pace, whatever the
// logger's rounding or ripple.
import ./kiln_log { Reading }
import ./ripple { is_in_whole_degrees, ripple, sure_rise }
import ./span { Span }
import ./straight { hours_in, pace_of, straight_spans }
import ./units { Degrees, as_float }

pub data Leg { span: Span, is_level: Bool }

// A reading this far off a leg's line is still on it, under ripple that rounding doesn't add to.
const ripple_slack: Degrees = 2.5

// The same for the finer cut of a smooth log.
const fine_slack: Degrees = 1

// Ripple can flatten this many degrees at the top of a turn.
const crest_degrees = 5.0

pub fn legs_of(readings: [Reading], ripples: Bool, is_level: fn([Reading]) -> Bool) -> List<Leg> {
  // The log is cut roughly first, so that a waver doesn't break up a level leg.
  is_whole = readings.all(is_in_whole_degrees)
  slack: Degrees = if ripples and not is_whole { ripple_slack } else { sure_rise }
  var legs = straight_spans(Span { start: 0, end: readings.size - 1 }, readings, slack)
    .flat_map(rough => if ripples { [rough] } else { refined(rough, readings, is_level) })
    .map(span => Leg { span, is_level: is_level(span.of(readings)) })
  for at in 2..legs.size {
    if ripples and is_crest(legs[at - 2..at + 1], readings) { legs[at - 1].is_level = false }
  }

  if not ripples and not is_whole { return legs }

  move_corners(edit legs, readings)
  for at in 0..legs.size {
    if is_step(legs, at, readings) { legs[at].is_level = false }
  }

  legs
}

// Rounding holds a reading still for about as long as a ramp takes over a degree. This is whether a
// level leg is shorter than two degrees of each ramp beside it.
fn is_step(legs: [Leg], at: Size, readings: [Reading]) -> Bool {
  paces = legs[max(at - 1, 0)..min(at + 2, legs.size)].filter_map(leg => leg.ramp_pace(readings))
  hours = hours_in(legs[at].span.of(readings))
  not paces.is_empty() and paces.all(pace => pace.abs() * hours < 2.0)
}

// This is none for a leg that's level, or that moves by no more than ripple can.
fn Leg.ramp_pace(self, readings: [Reading]) -> F64? {
  moved = readings[@span.end].temperature - readings[@span.start].temperature
  if @is_level or moved.abs() <= ripple * 2 { none } else { pace_of(@span.of(readings)) }
}

// A smooth log is then cut more finely, to show a pause on a slow ramp. A level leg stays whole if
// no piece is half of it, since the kiln is then wavering.
fn refined(rough: Span, readings: [Reading], is_level: fn([Reading]) -> Bool) -> List<Span> {
  pieces = straight_spans(rough, readings, fine_slack)
  wavers = pieces.all(piece => (piece.end - piece.start) * 2 < rough.end - rough.start)
  if wavers and is_level(rough.of(readings)) { [rough] } else { pieces }
}

// Whether the middle one of three legs may be just the turn from a climb to a fall.
fn is_crest(legs: [Leg], readings: [Reading]) -> Bool {
  (some(before), some(after)) =
    (legs[0].ramp_pace(readings), legs[2].ramp_pace(readings)) else return false
  before > 0.0 > after
    and hours_in(legs[1].span.of(readings)) < crest_degrees / before - crest_degrees / after
}

// Rounding or ripple can put the corner of a level leg several minutes off, beside a slow one.
fn move_corners(edit legs: [Leg], readings: [Reading]) {
  for at in 1..legs.size {
    (before, after) = (legs[at - 1].span, legs[at].span)
    if legs[at - 1].is_level == legs[at].is_level { continue }
    (first, second) = (before.of(readings), after.of(readings))
    corner = if legs[at].is_level {
      before.end - corner_shift(second.reversed(), first.reversed())
    } else {
      before.end + corner_shift(first, second)
    }

    legs[at - 1].span.end = corner
    legs[at].span.start = corner
  }
}

// How many readings a level leg gains from the one that leads away from it, or loses if negative.
// It ends at the last that's no more than half a degree past its median. It may drift further than
// that, by a minute of the other leg's pace.
fn corner_shift(level: [Reading], away: [Reading]) -> Int {
  median = level.map(reading => reading.temperature).sorted()[level.size / 2]
  way = if away[away.size - 1].temperature < median { -1.0 } else { 1.0 }
  past =
    (level + away[1..away.size - 1]).map(reading => as_float(reading.temperature - median) * way)
  drift = pace_of(away).abs() / 60.0
  end = max(
    past.find_last_where(degrees => degrees <= 0.5) else panic("the median is a reading"),
    past[..level.size].find_last_where(degrees => degrees <= drift) else 0,
  )
  end - (level.size - 1)
}
