// Lemmas about the area under the rate.
part of maturity

proof fn no_area_above(rates: MaturityTable, above: Int, count: Int, low: Int, high: Int) {
  require 0 <= above <= count <= rates.rows.size
  require every at in above..count { rates.rows[at].temperature.units >= high }
  claim range_list(0, count).sum(at => rates.twice_area_from(at, low, high))
    == range_list(0, above).sum(at => rates.twice_area_from(at, low, high))

  if count > above { no_area_above(rates, above, count - 1, low, high) }
}

// How much of low..high is below the row `at`.
spec fn width_below(rates: MaturityTable, at: Int, low: Int, high: Int) -> Int {
  max(min(rates.rows.get(at)?.temperature.units else high, high), low) - low
}

proof fn area_is_bounded(rates: MaturityTable, count: Int, low: Int, high: Int) {
  require low < high and 0 <= count <= rates.rows.size
  claim 2 * rates.rate_for(low) * width_below(rates, count, low, high)
    <= range_list(0, count).sum(at => rates.twice_area_from(at, low, high))
    <= 2 * rates.rate_for(high) * width_below(rates, count, low, high)

  if count > 0 {
    area_is_bounded(rates, count - 1, low, high)
    strip_is_bounded(rates, count - 1, low, high)
  }
}

proof fn strip_is_bounded(rates: MaturityTable, at: Int, low: Int, high: Int) {
  spec start = low + width_below(rates, at, low, high)
  spec end = low + width_below(rates, at + 1, low, high)

  require low < high and 0 <= at < rates.rows.size

  claim 2 * rates.rate_for(low) * (end - start)
    <= rates.twice_area_from(at, low, high)
    <= 2 * rates.rate_for(high) * (end - start)

  hotter_is_never_slower(rates, low, start)
  hotter_is_never_slower(rates, start, end)
  hotter_is_never_slower(rates, end, high)
  prove rates.twice_area_from(at, low, high)
    == (rates.rate_for(start) + rates.rate_for(end)) * (end - start)
}

proof fn mean_is_bounded(rates: MaturityTable, low: Int, high: Int) {
  require low <= high
  claim 0 <= rates.rate_for(low) <= rates.mean_for(low, high) <= rates.rate_for(high)

  if low < high { area_is_bounded(rates, rates.rows.size, low, high) }
}

spec fn twice_area(rates: MaturityTable, count: Int, low: Int, high: Int) -> Int {
  range_list(0, count).sum(at => rates.twice_area_from(at, low, high))
}

// The rate at the row `at` if that's within low..high, and otherwise 0.
spec fn rate_within(rates: MaturityTable, at: Int, low: Int, high: Int) -> Int {
  row = rates.rows.get(at) else return 0
  if low < row.temperature.units <= high { rates.rate_for(row.temperature.units) } else { 0 }
}

proof fn rise_loses_no_area(rates: MaturityTable, low: Int, high: Int, rise: Int) {
  require low < high and rise >= 0
  claim twice_area(rates, rates.rows.size, low, high)
    <= twice_area(rates, rates.rows.size, low + rise, high + rise)

  if rise > 0 {
    rise_loses_no_area(rates, low, high, rise - 1)
    step_moves_area_up(rates, rates.rows.size, low + rise - 1, high + rise - 1)
  }
}

// When low..high rises by a hundredth, what's lost below a row is made up above it.
proof fn step_moves_area_up(rates: MaturityTable, count: Int, low: Int, high: Int) {
  require low < high and 0 <= count <= rates.rows.size
  claim twice_area(rates, count, low, high)
    <= twice_area(rates, count, low + 1, high + 1) + 2 * rate_within(rates, count, low, high)

  if count > 0 {
    step_moves_area_up(rates, count - 1, low, high)
    step_in_strip(rates, count - 1, low, high)
  }
}

proof fn step_in_strip(rates: MaturityTable, at: Int, low: Int, high: Int) {
  spec start = max(rates.rows[at].temperature.units, low)
  spec end = min(rates.rows.get(at + 1)?.temperature.units else high, high)

  require low < high and 0 <= at < rates.rows.size

  claim rates.twice_area_from(at, low, high) + 2 * rate_within(rates, at, low, high)
    <= rates.twice_area_from(at, low + 1, high + 1) + 2 * rate_within(rates, at + 1, low, high)

  hotter_is_never_slower(rates, start, start + 1)
  hotter_is_never_slower(rates, end, end + 1)
  if start > end { return }
  hotter_is_never_slower(rates, start, end)

  // An end of the strip moves unless it's at a row.
  next_start = if rates.rows[at].temperature.units > low { start } else { start + 1 }
  next_end = if rates.rows.get(at + 1) is some(row) and row.temperature.units <= high {
    end
  } else {
    end + 1
  }

  if next_start > next_end { return }
  before = rates.rate_for(start) + rates.rate_for(end)
  after = rates.rate_for(next_start) + rates.rate_for(next_end)

  // The strip's rates don't fall, so it only loses area by getting narrower.
  prove rates.twice_area_from(at, low, high) == before * (end - start)
  prove rates.twice_area_from(at, low + 1, high + 1) == after * (next_end - next_start)
  prove before * (next_end - next_start) <= after * (next_end - next_start)
}
