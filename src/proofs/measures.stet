// A longer stretch of the log never leaves less time for a hold.
part of measures

proof fn bounds_all_within(
  hold: Hold,
  span: Span,
  pauses: Pauses,
  start: Int,
  end: Int,
  log: KilnLog,
  tolerances: Tolerances,
) {
  spec most = seconds_around(hold, start, end, log, tolerances)
  spec outer = around(start, end, log)

  require 0 <= start <= span.start and span.end <= end

  claim if span.end <= log.intervals.size {
    seconds_held(hold, log.intervals[span.start..span.end], pauses, tolerances)
      <= most
      <= seconds_possible(hold, log.intervals, log.ripples, tolerances)
  } by {
    wider_is_no_shorter(hold, log.intervals, log.ripples, (span.start, span.end), outer, tolerances)
    wider_is_no_shorter(
      hold,
      log.intervals,
      log.ripples,
      outer,
      (0, log.intervals.size),
      tolerances,
    )
  }

  claim every first in start..span.start + 1 {
    every last in span.end..min(end, log.intervals.size) + 1 {
      seconds_around(hold, first, last, log, tolerances) <= most
    }
  } by {
    wider_is_no_shorter(
      hold,
      log.intervals,
      log.ripples,
      around(first, last, log),
      outer,
      tolerances,
    )
  }
}

// The stretch between two readings, and one more interval on each side.
spec fn around(first: Int, last: Int, log: KilnLog) -> (Int, Int) {
  (max(first - 1, 0), min(last + 1, log.intervals.size))
}

// Each stretch is the start and end of some of the intervals.
proof fn wider_is_no_shorter(
  hold: Hold,
  intervals: [Interval],
  ripples: Bool,
  inner: (Int, Int),
  outer: (Int, Int),
  tolerances: Tolerances,
) {
  require 0 <= outer.0 <= inner.0 <= inner.1 <= outer.1 <= intervals.size
  claim seconds_possible(hold, intervals[inner.0..inner.1], ripples, tolerances)
    <= seconds_possible(hold, intervals[outer.0..outer.1], ripples, tolerances)
}
