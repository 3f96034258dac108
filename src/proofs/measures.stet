// A longer stretch of the log never leaves less time for a hold.
part of measures

// Each stretch is the start and end of some of the log's intervals.
proof fn wider_is_no_shorter(
  hold: Hold,
  log: KilnLog,
  inner: (Int, Int),
  outer: (Int, Int),
  tolerances: Tolerances,
) {
  require 0 <= outer.0 <= inner.0 <= inner.1 <= outer.1 <= log.intervals.size
  claim seconds_possible(hold, log.intervals[inner.0..inner.1], log.ripples, tolerances)
    <= seconds_possible(hold, log.intervals[outer.0..outer.1], log.ripples, tolerances)

  floor = hold.target.units - tolerances.temperature.units
  touches_no_less(floor, floor, log.intervals, inner, outer, tolerances.max_gap)
  touches_no_less(floor, floor - 100, log.intervals, inner, outer, tolerances.max_gap)
}

proof fn touches_no_less(
  floor: Int,
  lower: Int,
  intervals: [Interval],
  inner: (Int, Int),
  outer: (Int, Int),
  max_gap: Int,
) {
  require lower <= floor and 0 <= outer.0 <= inner.0 <= inner.1 <= outer.1 <= intervals.size
  claim seconds_touching(floor, intervals[inner.0..inner.1], max_gap)
    <= seconds_touching(lower, intervals[inner.0..inner.1], max_gap)
    <= seconds_touching(lower, intervals[outer.0..outer.1], max_gap)
}
