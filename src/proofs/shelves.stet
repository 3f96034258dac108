// No interval gives a hotter shelf less heat.
part of shelves

proof fn no_less_heat_over(
  intervals: [Interval],
  rates: MaturityTable,
  tolerances: Tolerances,
  cooler: Offset,
  hotter: Offset,
) {
  require cooler <= hotter
  claim intervals.sum(interval => heat_shown_in(interval, rates, tolerances.max_gap, cooler))
    <= intervals.sum(interval => heat_shown_in(interval, rates, tolerances.max_gap, hotter))
  claim intervals.sum(interval => most_hidden_in(interval, rates, tolerances, cooler))
    <= intervals.sum(interval => most_hidden_in(interval, rates, tolerances, hotter))

  last = intervals.last() else return
  (low, high) = (last.coolest().units + cooler.units, last.hottest().units + cooler.units)
  rise = hotter.units - cooler.units
  no_less_heat_over(intervals[..intervals.size - 1], rates, tolerances, cooler, hotter)
  hotter_has_no_lower_mean(rates, low, high, rise)
  hotter_is_never_slower(rates, high, high + rise)
}
