// What the kiln did: its readings, and the intervals between them.
import ./ripple { has_ripple, ripples_as_rounded }
import ./units { Seconds, Temperature }

pub data Reading { time: Seconds, temperature: Temperature }

// A row of the log that isn't blank. A false reading has no temperature here, so the number that
// the logger wrote for it can't matter.
pub data Entry { time: Seconds, temperature: Temperature? }

// The time from one reading to the next.
pub data Interval { start: Reading, end: Reading } where start.time < end.time

pub fn Interval.seconds(self) -> Seconds { @end.time - @start.time }
pub fn Interval.coolest(self) -> Temperature { min(@start.temperature, @end.temperature) }
pub fn Interval.hottest(self) -> Temperature { max(@start.temperature, @end.temperature) }

// A gap is an interval that's too long for its ends to tell what happened between them.
pub fn Interval.is_gap(self, max_gap: Seconds) -> Bool {
  claim result == (@end.time - @start.time > max_gap)

  @seconds() > max_gap
}

// The reading on the straight line between its ends, to the nearest hundredth of a degree.
fn Interval.reading_at(self, time: Seconds) -> Reading {
  require @start.time < time < @end.time

  weighted = @start.temperature * (@end.time - time) + @end.temperature * (time - @start.time)
  Reading { time, temperature: weighted.div(@seconds(), :half_even) }
}

pub type KilnLog {
  pub readonly readings: List<Reading>,
  pub readonly intervals: List<Interval>,
  pub readonly ripples: Bool,
  pub readonly unread_tail: Seconds,  // How long the logger ran on after its last reading.
  pub readonly false_count: Size = 0,

  // The times of the false readings that have good ones on both sides. If there are any, `unmended`
  // has the intervals that the log would have with those rows blank.
  false_times: List<Seconds> = [],
  pub readonly unmended: List<Interval> = [],
}
  claim @readings.size >= 2 and @intervals.size == @readings.size - 1
  claim every at, interval in @intervals {
    interval.start == @readings[at] and interval.end == @readings[at + 1]
  }
  claim in_order(@readings)

pub spec fn in_order(readings: [Reading]) -> Bool {
  every later in 0..readings.size {
    every earlier in 0..later { readings[earlier].time < readings[later].time }
  }
}

// `reading` counts from 0.
pub type LogError = too_short | out_of_order(reading: Size)

// Readings that are out of order are refused and not sorted: they mean that the clock was changed,
// or that two firings were mixed. `last_missed` is the time of the last reading that was missed.
pub fn KilnLog.new(readings: [Reading], last_missed: Seconds = 0) -> KilnLog fails LogError {
  claim succeeds
    == (readings.size >= 2
      and every at in 1..readings.size { readings[at - 1].time < readings[at].time })
  claim if succeeds { result.readings == readings }
  claim if succeeds {
    result.unread_tail >= last_missed - readings[readings.size - 1].time
  }

  if readings.size < 2 { fail :too_short }
  var intervals = List<Interval>()
  for at in 1..readings.size {
    if readings[at].time <= readings[at - 1].time { fail :out_of_order(at) }
    intervals.push(Interval { start: readings[at - 1], end: readings[at] })
  }

  unread_tail = max(last_missed - readings[readings.size - 1].time, 0)
  KilnLog { readings, intervals, ripples: has_ripple(readings), unread_tail }
}

// Puts each false reading on the line between the nearest good ones. One that has no good reading
// before it, or none after it, was missed. An error's `reading` counts the entries.
pub fn KilnLog.mended(entries: [Entry], last_missed: Seconds = 0) -> KilnLog fails LogError {
  first = entries.find_where(entry => entry.temperature is not none) else fail :too_short
  last = entries.find_last_where(entry => entry.temperature is not none) else fail :too_short
  var good = List<Reading>(), false_times = List<Seconds>()
  for at in first..last + 1 {
    Entry { time, temperature } = entries[at]
    if at > first and time <= entries[at - 1].time { fail :out_of_order(at) }
    if temperature is some(real) {
      good.push(Reading { time, temperature: real })
    } else {
      false_times.push(time)
    }
  }

  ran_until = entries[last..].map(entry => entry.time).max() else panic("last is an entry")
  log = KilnLog {
    ..KilnLog.new(good, max(last_missed, ran_until)),
    false_count: entries.size - good.size,
  }

  if false_times.is_empty() { return log }
  KilnLog { ..log, false_times, unmended: log.intervals }.redrawn(max_gap: none)
}

// The same log, with no line drawn between good readings that are over `max_gap` apart.
pub fn KilnLog.redrawn(self, max_gap: Seconds?) -> KilnLog {
  if @unmended.is_empty() { return self }
  drawn = KilnLog.new(draw_lines(@unmended, @false_times, max_gap)) catch _ {
    panic("the lines and their times are in order")
  }

  good = [@unmended[0].start] + @unmended.map(interval => interval.end)
  ripples = ripples_as_rounded(drawn.readings, good)
  KilnLog { ..self, readings: drawn.readings, intervals: drawn.intervals, ripples }
}

// The unmended intervals that reach into this time, or touch either end of it.
pub fn KilnLog.unmended_around(self, start: Seconds, end: Seconds) -> [Interval] {
  later = @unmended[@unmended.partition_point(interval => interval.end.time < start)..]
  later[..later.partition_point(interval => interval.start.time <= end)]
}

// The ends of these intervals, and a reading at each of the times, which lie inside them in order.
fn draw_lines(lines: [Interval], times: [Seconds], max_gap: Seconds?) -> List<Reading> {
  var readings: List<Reading> = [lines[0].start], next = 0
  for line in lines {
    is_gap = max_gap is some(longest) and line.is_gap(longest)
    while next < times.size and times[next] < line.end.time {
      if not is_gap { readings.push(line.reading_at(times[next])) }
      next += 1
    }

    readings.push(line.end)
  }

  readings
}

pub fn highest_temperature(readings: [Reading]) -> Temperature {
  require readings.size > 0
  claim every reading in readings { reading.temperature <= result }
  claim any reading in readings { reading.temperature == result }

  hottest = readings.max_by(reading => reading.temperature.units) else panic("there are readings")
  hottest.temperature
}
