// A kiln that climbs to its target and cools at once passes every temperature below that twice. So
// two readings there don't show a hold by themselves.
import ./kiln_log { Interval, KilnLog, Reading }
import ./leveling { reach }
import ./ripple { is_in_whole_degrees, sure_rise }
import ./span { Span }
import ./units { Degrees, Temperature }

// `stay` is the holds between a climb to `target` and the cooling. This finds two good readings
// below the target that have over a third of that time between them, unless the rest shows a level
// too.
pub fn lone_pair(target: Temperature, stay: Span, log: KilnLog) -> Interval? {
  (began, ended) = (log.readings[stay.start].time, log.readings[stay.end].time)
  good = log.good_intervals[..]
  pair = try good.max_by(interval => overlap(interval, began, ended))
  between = overlap(pair, began, ended)
  rest = ended - began - between
  if pair.hottest() >= target or between * 2 <= rest { return none }

  // Rounding or ripple can make about this much of each ramp look level.
  blur: Degrees = if log.ripples {
    sure_rise
  } else if good.all(interval => is_in_whole_degrees(interval.start)) {
    1.25
  } else {
    0.1
  }

  climb = log.readings[..stay.start + 1].reversed()
  if rest <= seconds_over(blur, climb) + seconds_over(blur, log.readings[stay.end..]) {
    pair
  } else {
    none
  }
}

fn overlap(interval: Interval, start: Int, end: Int) -> Int {
  min(interval.end.time, end) - max(interval.start.time, start)
}

// The time that this many degrees take, at the pace at which these readings lead away from the
// first.
fn seconds_over(degrees: Degrees, outward: [Reading]) -> Int {
  near = outward[0]
  far = outward.first_where(reading => (reading.temperature - near.temperature).abs() >= reach)
    else return 0
  (far.time - near.time).abs() * degrees.units / (far.temperature - near.temperature).abs().units
}
