// Drawing lines loses no good reading, adds none off the lines, and leaves each gap empty.
part of kiln_log

spec fn has_ends(readings: [Reading], lines: [Interval]) -> Bool {
  every line in lines { readings.has(line.start) and readings.has(line.end) }
}

spec fn stays_on(readings: [Reading], lines: [Interval]) -> Bool {
  every reading in readings {
    any line in lines { is_on_line(reading, line.start, line.end) }
  }
}

spec fn keeps_gaps(readings: [Reading], lines: [Interval], max_gap: Seconds?) -> Bool {
  every line in lines {
    if max_gap is some(longest) and line.is_gap(longest) {
      any at in 1..readings.size { readings[at - 1] == line.start and readings[at] == line.end }
    }
  }
}

proof fn gaps_are_intervals(log: KilnLog, lines: [Interval], max_gap: Seconds?) {
  require keeps_gaps(log.readings, lines, max_gap)
  claim every gap in lines {
    if max_gap is some(longest) and gap.is_gap(longest) { log.intervals.has(gap) }
  }
}
