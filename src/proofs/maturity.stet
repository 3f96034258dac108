// Lemmas about the area under the rate.
part of maturity

proof fn no_area_above(rates: MaturityTable, above: Int, count: Int, low: Int, high: Int) {
  require 0 <= above <= count <= rates.rows.size
  require every at in above..count { rates.rows[at].temperature.units >= high }
  claim range_list(0, count).sum(at => rates.twice_area_from(at, low, high))
    == range_list(0, above).sum(at => rates.twice_area_from(at, low, high))

  if count > above { no_area_above(rates, above, count - 1, low, high) }
}

// How much of low..high is below the row `at`.
spec fn width_below(rates: MaturityTable, at: Int, low: Int, high: Int) -> Int {
  max(min(rates.rows.get(at)?.temperature.units else high, high), low) - low
}

proof fn area_is_bounded(rates: MaturityTable, count: Int, low: Int, high: Int) {
  require low < high and 0 <= count <= rates.rows.size
  claim 2 * rates.rate_for(low) * width_below(rates, count, low, high)
    <= range_list(0, count).sum(at => rates.twice_area_from(at, low, high))
    <= 2 * rates.rate_for(high) * width_below(rates, count, low, high)

  if count > 0 {
    area_is_bounded(rates, count - 1, low, high)
    strip_is_bounded(rates, count - 1, low, high)
  }
}

proof fn strip_is_bounded(rates: MaturityTable, at: Int, low: Int, high: Int) {
  spec start = low + width_below(rates, at, low, high)
  spec end = low + width_below(rates, at + 1, low, high)

  require low < high and 0 <= at < rates.rows.size

  claim 2 * rates.rate_for(low) * (end - start)
    <= rates.twice_area_from(at, low, high)
    <= 2 * rates.rate_for(high) * (end - start)

  hotter_is_never_slower(rates, low, start)
  hotter_is_never_slower(rates, start, end)
  hotter_is_never_slower(rates, end, high)
  prove rates.twice_area_from(at, low, high)
    == (rates.rate_for(start) + rates.rate_for(end)) * (end - start)
}

proof fn mean_is_bounded(rates: MaturityTable, low: Int, high: Int) {
  require low <= high
  claim 0 <= rates.rate_for(low) <= rates.mean_for(low, high) <= rates.rate_for(high)

  if low < high { area_is_bounded(rates, rates.rows.size, low, high) }
}
