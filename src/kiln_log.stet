// What the kiln did: its readings, and the intervals between them.
part proofs/kiln_log

import ./ripple { has_ripple }
import ./units { Seconds, Temperature }

pub data Reading { time: Seconds, temperature: Temperature }

// A row of the log that isn't blank. A false reading has no temperature here, so the number that
// the logger wrote for it can't matter.
pub data Entry { time: Seconds, temperature: Temperature? }

// The time from one reading to the next.
pub data Interval { start: Reading, end: Reading } where start.time < end.time

pub fn Interval.seconds(self) -> Seconds { @end.time - @start.time }
pub fn Interval.coolest(self) -> Temperature { min(@start.temperature, @end.temperature) }
pub fn Interval.hottest(self) -> Temperature { max(@start.temperature, @end.temperature) }

// A gap is an interval that's too long for its ends to tell what happened between them.
pub fn Interval.is_gap(self, max_gap: Seconds) -> Bool {
  claim result == (@end.time - @start.time > max_gap)

  @seconds() > max_gap
}

// The reading on the straight line between its ends, to the nearest hundredth of a degree.
fn Interval.reading_at(self, time: Seconds) -> Reading {
  require @start.time < time < @end.time
  claim result.time == time and is_on_line(result, @start, @end)

  weighted = @start.temperature * (@end.time - time) + @end.temperature * (time - @start.time)
  Reading { time, temperature: weighted.div(@seconds(), :half_even) }
}

// Whether a reading is within half a hundredth of the line between two others, and never hotter or
// cooler than both.
pub spec fn is_on_line(reading: Reading, start: Reading, end: Reading) -> Bool {
  (low, high, here) = (start.temperature.units, end.temperature.units, reading.temperature.units)
  length = end.time - start.time
  start.time <= reading.time <= end.time
    and min(low, high) <= here <= max(low, high)
    and ((here - low) * length - (high - low) * (reading.time - start.time)).abs() * 2 <= length
}

// `readings` and `intervals` take in the lines that are drawn over false readings. `good_intervals`
// join just the good readings, as if the false rows were blank. With no lines, the two lists of
// intervals share their memory.
pub type KilnLog {
  pub readonly readings: List<Reading>,
  pub readonly intervals: Frozen<List<Interval>>,
  pub readonly good_intervals: Frozen<List<Interval>>,
  pub readonly ripples: Bool,
  pub readonly unread_tail: Seconds,  // How long the logger ran on after its last reading.
  pub readonly false_count: Size = 0,
  pub readonly has_cut_row: Bool = false,  // Whether its file's last row was left out as cut off.
  false_times: List<Seconds> = [],  // Those of the false readings with good ones on both sides.
}
  claim @readings.size >= 2 and @intervals.size == @readings.size - 1
  claim every at, interval in @intervals {
    interval.start == @readings[at] and interval.end == @readings[at + 1]
  }
  claim in_order(@readings)
  claim @good_intervals.size > 0 and are_joined(@good_intervals)
  claim @has_lines() or @good_intervals == @intervals

// Whether any false reading has good ones on both sides, for a line to be drawn between.
pub fn KilnLog.has_lines(self) -> Bool { not @false_times.is_empty() }

spec fn are_joined(intervals: [Interval]) -> Bool {
  every at in 1..intervals.size { intervals[at - 1].end == intervals[at].start }
}

pub spec fn in_order(readings: [Reading]) -> Bool {
  every later in 0..readings.size {
    every earlier in 0..later { readings[earlier].time < readings[later].time }
  }
}

// `reading` counts from 0.
pub type LogError = too_short | out_of_order(reading: Size)

// Readings that are out of order are refused and not sorted: they mean that the clock was changed,
// or that two firings were mixed. `last_missed` is the time of the last reading that was missed.
pub fn KilnLog.new(readings: [Reading], last_missed: Seconds = 0) -> KilnLog fails LogError {
  claim succeeds
    == (readings.size >= 2
      and every at in 1..readings.size { readings[at - 1].time < readings[at].time })
  claim if succeeds { result.readings == readings }
  claim if succeeds { result.false_count == 0 and not result.has_lines() }
  claim if succeeds {
    result.unread_tail >= last_missed - readings[readings.size - 1].time
  }

  if readings.size < 2 { fail :too_short }
  var intervals = List<Interval>()
  for at in 1..readings.size {
    if readings[at].time <= readings[at - 1].time { fail :out_of_order(at) }
    intervals.push(Interval { start: readings[at - 1], end: readings[at] })
  }

  unread_tail = max(last_missed - readings[readings.size - 1].time, 0)
  joined = Frozen.of(intervals)
  ripples = has_ripple(readings, logged: readings)
  KilnLog { readings, intervals: joined, good_intervals: joined, ripples, unread_tail }
}

// The rows of a log's file that have no entry.
pub data LeftOut {
  early_false_count: Size = 0,  // False readings from before the log's clock started.
  last_missed: Seconds = 0,     // The time of the last row that's blank or cut off.
  has_cut_row: Bool = false,
}

// Puts each false reading on the line between the nearest good ones. One that has no good reading
// before it, or none after it, was missed. An error's `reading` counts the entries.
pub fn KilnLog.mended(take entries: List<Entry>, left_out: LeftOut = LeftOut {}) -> KilnLog
    fails LogError {
  spec real = good_readings(old entries)

  claim if succeeds {
    result.false_count
      == left_out.early_false_count + (old entries).count(entry => entry.temperature is none)
  }

  claim if succeeds {
    every reading in real { result.readings.has(reading) }
  }

  claim if succeeds {
    every reading in result.readings {
      any at in 1..real.size { is_on_line(reading, real[at - 1], real[at]) }
    }
  }

  claim if succeeds and result.false_count == 0 { not result.has_lines() }
  claim if succeeds and not result.has_lines() { result.readings == real }
  claim if succeeds {
    result.good_intervals.size == real.size - 1 and every at, interval in result.good_intervals {
      interval.start == real[at] and interval.end == real[at + 1]
    }
  }

  first = entries.find_where(entry => entry.temperature is not none) else fail :too_short
  last = entries.find_last_where(entry => entry.temperature is not none) else fail :too_short
  for at in first + 1..last + 1 {
    if entries[at].time <= entries[at - 1].time { fail :out_of_order(at) }
  }

  good =
    entries.filter_map(entry => Reading { time: entry.time, temperature: try entry.temperature })
  false_times =
    entries[first..last].filter(entry => entry.temperature is none).map(entry => entry.time)
  ran_until = entries[last..].map(entry => entry.time).max() else panic("last is an entry")
  LeftOut { early_false_count, last_missed, has_cut_row } = left_out
  false_count = early_false_count + entries.size - good.size

  // A long log's entries are freed here, so that its intervals can reuse the memory.
  _ = take entries
  log = KilnLog { ..KilnLog.new(good, max(last_missed, ran_until)), false_count, has_cut_row }
  if false_times.is_empty() { return log }
  prove log.false_count > 0
  KilnLog { ..log, false_times }.redrawn(max_gap: none)
}

pub spec fn good_readings(entries: [Entry]) -> [Reading] {
  entries.filter_map(entry => Reading { time: entry.time, temperature: try entry.temperature })
}

// The same log, with no line drawn between good readings that are over `max_gap` apart.
pub fn KilnLog.redrawn(self, max_gap: Seconds?) -> KilnLog {
  claim result.false_count == @false_count and result.has_lines() == @has_lines()
  claim result.good_intervals == @good_intervals
  claim if @has_lines() {
    has_ends(result.readings, @good_intervals) and stays_on(result.readings, @good_intervals)
  }

  claim every gap in @good_intervals {
    if max_gap is some(longest) and gap.is_gap(longest) { result.intervals.has(gap) }
  }

  if not @has_lines() { return self }
  drawn = KilnLog.new(draw_lines(@good_intervals, @false_times, max_gap)) catch _ {
    panic("the lines and their times are in order")
  }

  proof gaps_are_intervals(drawn, @good_intervals, max_gap)
  good = [@good_intervals[0].start] + @good_intervals.map(interval => interval.end)
  ripples = has_ripple(drawn.readings, logged: good)
  KilnLog { ..self, readings: drawn.readings, intervals: drawn.intervals, ripples }
}

// Where the good intervals that reach into this time, or touch it, start and end.
pub fn KilnLog.good_intervals_around(self, start: Seconds, end: Seconds) -> (Int, Int) {
  claim 0 <= result.0 <= result.1 <= @good_intervals.size

  first = @good_intervals.partition_point(interval => interval.end.time < start)
  (first, first + @good_intervals[first..].partition_point(interval => interval.start.time <= end))
}

// The ends of these intervals, and a reading at each of the times, which lie inside them in order.
fn draw_lines(lines: [Interval], times: [Seconds], max_gap: Seconds?) -> List<Reading> {
  proved require lines.size > 0 and are_joined(lines)
  claim has_ends(result, lines) and stays_on(result, lines)
  claim keeps_gaps(result, lines, max_gap)

  var readings: List<Reading> = [lines[0].start], next = 0
  for done, line in lines {
    invariant readings.size > 0
      and readings[readings.size - 1]
        == if done == 0 { lines[0].start } else { lines[done - 1].end }
    invariant stays_on(readings, lines)

    is_gap = max_gap is some(longest) and line.is_gap(longest)
    while next < times.size and times[next] < line.end.time {
      invariant readings.size > 0 and readings.has(line.start)
      invariant if is_gap { readings[readings.size - 1] == line.start }
      invariant stays_on(readings, lines)

      if not is_gap { readings.push(line.reading_at(times[next])) }
      next += 1
    }

    readings.push(line.end)
  }

  readings
}

pub fn highest_temperature(readings: [Reading]) -> Temperature {
  require readings.size > 0
  claim every reading in readings { reading.temperature <= result }
  claim any reading in readings { reading.temperature == result }

  hottest = readings.max_by(reading => reading.temperature.units) else panic("there are readings")
  hottest.temperature
}
