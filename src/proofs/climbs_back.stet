// What the search for climbs back knows as it goes.
part of climbs_back

spec fn marks_stay(
  times: Set<Seconds>,
  target: Temperature,
  start: Int,
  end: Int,
  readings: [Reading],
  gauge: Gauge,
) -> Bool {
  0 <= start and end <= readings.size and every at in start..end {
    if times.has(readings[at].time) {
      follows_dip(target.units, readings, at, gauge.ripples, gauge.tolerance.units)
    } else {
      is_past_dips(target.units, readings, start, at, gauge.ripples, gauge.tolerance.units)
    }
  }
}

// The kiln dips at `dip`, and may be short of its target from there to `end`.
spec fn stays_short(
  target: Temperature,
  readings: [Reading],
  dip: Int,
  end: Int,
  gauge: Gauge,
) -> Bool {
  0 <= dip < end <= readings.size
    and is_dip(target.units, readings[dip], gauge.tolerance.units)
    and every at in dip..end { may_be_short(target.units, readings[at], gauge.ripples) }
}
