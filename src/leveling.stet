// Where readings ripple, no one of them shows that a ramp has ended. So a hold's edge is put where
// a straight ramp and a level stretch, fitted to the readings around it, meet.
import ./kiln_log { Reading }
import ./ripple { ripple }
import ./units { Degrees, Temperature, as_float }

// Only this much of a ramp is fitted, since a kiln's pace changes with its temperature.
pub const reach: Degrees = 7

// Once the kiln has been level for this long, what it does later doesn't move the edge.
const settled_seconds = 1200

// `inward` readings lead from a ramp into a hold, whether forward or back in time, and `distance`
// is how far one is short of the target. Taken singly, they put the edge at `seeming`. This returns
// where the fit reaches the target or levels off within `near` of it, or else where it ends.
pub fn fitted_edge(
  inward: [Reading],
  seeming: Size,
  near: Degrees,
  distance: fn(Temperature) -> Degrees,
) -> Size {
  require seeming < inward.size
  claim result < inward.size

  // However poor the fit, it never gives the hold more of the ramp than is near the target, and
  // never gives the ramp a reading that's surely past it.
  claim result >= seeming or distance(inward[result].temperature) <= near
  claim every at in seeming..result { distance(inward[at].temperature) >= -1 }

  stay = inward[seeming..seeming + stay_size(inward[seeming..], distance)]
  if stay.is_empty() { return seeming }

  // The fit looks a little further each time, so that it finds the first leveling off.
  var ahead = settled_seconds
  loop {
    ahead += ahead / 4
    seen = stay.partition_point(reading => (reading.time - stay[0].time).abs() <= ahead)
    end = seeming + seen
    points = last_stretch(inward[..end], seeming, distance)
    fit = fit_before_turn(points)
    is_near = fit.level <= as_float(near)
    if seen < stay.size and not (is_near and fit.is_settled(points[points.size - 1])) { continue }

    start = end - points.size
    goal = if is_near and fit.has_plateau() { max(fit.level, 0.0) } else { 0.0 }
    for at, point in points[..fit.size] {
      if distance(inward[start + at].temperature) <= near and fit.has_reached(goal, point) {
        return start + at
      }
    }

    // The kiln neither leveled off nor reached its target, unless the next reading jumps past it.
    is_past = end < inward.size and distance(inward[end].temperature) < -ripple
    if is_past { return end }

    last = start + fit.size - 1
    return if distance(inward[last].temperature) <= near { last } else { max(last, seeming) }
  }
}

// How many readings come before the kiln is surely past its target, or well on its way back.
fn stay_size(readings: [Reading], distance: fn(Temperature) -> Degrees) -> Size {
  require readings.size > 0
  claim result <= readings.size
  claim every at in 0..result { distance(readings[at].temperature) >= -1 }

  var least = distance(readings[0].temperature)
  for at, reading in readings {
    left = distance(reading.temperature)
    if left < -ripple or left > least + reach { return at }
    least = min(least, left)
  }

  readings.size
}

// A fit only chooses a reading, so it can use floats. `left` is the degrees short of the target.
data Point { time: F64, left: F64 }

// The readings from where the kiln came within reach of the nearest that it got since `seeming`.
// One more stands for the ramp, which may be too fast to have any within reach.
fn last_stretch(
  inward: [Reading],
  seeming: Size,
  distance: fn(Temperature) -> Degrees,
) -> List<Point> {
  nearest = seeming
    + (inward[seeming..].find_min_by(reading => distance(reading.temperature))
      else panic("the stay has a reading"))
  limit = distance(inward[nearest].temperature) + reach
  start = inward[..nearest].find_last_where(reading => distance(reading.temperature) > limit) else 0
  inward[start..].map(reading => {
    Point {
      time: F64((reading.time - inward[start].time).abs()),
      left: as_float(min(distance(reading.temperature), limit)),
    }
  })
}

// A fit to `size` points. It comes nearer at `pace`, in degrees a second, and stays at `level` from
// the point `knee` on. The ramp lasts `ramp_seconds`, and the level stretch `level_seconds`.
data Fit { size: Size, knee: Size, level: F64, pace: F64, ramp_seconds: F64, level_seconds: F64 }
  where knee < size

// Whether the ramp is more than ripple.
fn Fit.has_ramp(self) -> Bool { @pace * @ramp_seconds > as_float(ripple) }

// Whether the level stretch is more than ripple: the ramp would have gone on for two degrees in
// that time, or for more if the stretch has under six readings to show it.
fn Fit.has_plateau(self) -> Bool {
  forgone = @pace * @level_seconds / as_float(ripple)
  not @has_ramp() or (forgone >= 2.0 and forgone * F64(@size - 1 - @knee) >= 12.0)
}

// Whether the kiln has got no nearer for long enough, by the `last` point that was looked at.
fn Fit.is_settled(self, last: Point) -> Bool {
  seconds = last.time - @ramp_seconds
  not @has_ramp() or (seconds >= F64(settled_seconds) and @pace * seconds / as_float(ripple) >= 2.0)
}

// The fit is itself a little off, so it's given just over a minute's grace, or a degree at most.
fn Fit.has_reached(self, goal: F64, point: Point) -> Bool {
  if not @has_ramp() { return true }
  left = @level + @pace * max(@ramp_seconds - point.time, 0.0)
  left <= goal + min(@pace * 61.0, as_float(ripple))
}

// If the kiln turns back, the way back would drag the level down, and make a hold of a gentle peak.
// So it's fitted from the other end and left out. Each round's fit improves the other.
fn fit_before_turn(points: [Point]) -> Fit {
  claim result.size <= points.size

  var fit = best_fit(points)
  for _ in 0..3 {
    back = best_fit(points[fit.knee..].reversed())
    fit = best_fit(if back.has_ramp() { points[..points.size - back.knee] } else { points })
  }

  fit
}

// Tries every point as the knee, and keeps the one with the least squared error. `sum`, `squares`
// and `products` add up each point's seconds before that knee: alone, squared, and times the
// point's height above the mean.
fn best_fit(points: [Point]) -> Fit {
  require points.size > 0
  claim result.size == points.size

  count = F64(points.size)
  mean = points.sum(point => point.left) / count
  var knee: Size = 0, level = mean, pace = 0.0, explained = 0.0
  var sum = 0.0, squares = 0.0, products = 0.0, above_mean = 0.0
  for at in 1..points.size {
    step = (points[at].time - points[at - 1].time).abs()
    above_mean += points[at - 1].left - mean
    products += step * above_mean
    squares += step * (2.0 * sum + F64(at) * step)
    sum += F64(at) * step
    slope = products / (squares - sum * sum / count)
    if slope > 0.0 and slope * products > explained {
      knee = at
      level = mean - slope * sum / count
      pace = slope
      explained = slope * products
    }
  }

  Fit {
    size: points.size,
    knee,
    level,
    pace,
    ramp_seconds: (points[knee].time - points[0].time).abs(),
    level_seconds: (points[points.size - 1].time - points[knee].time).abs(),
  }
}
