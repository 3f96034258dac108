fn at(time: Seconds, temperature: Temperature) -> Reading { Reading { time, temperature } }

test "a log has an interval between each two readings" {
  log = KilnLog.new([at(0, 20), at(60, 25.5), at(1000, 22)])
  expect log.intervals.map(interval => Int(interval.seconds())) == [60, 940]
  expect log.intervals[1].coolest() == 22 and log.intervals[1].hottest() == 25.5
  expect highest_temperature(log.readings) == 25.5
}

test "a log needs two readings, and time has to advance" {
  expect KilnLog.new([]) fails :too_short
  expect KilnLog.new([at(0, 20)]) fails :too_short
  expect KilnLog.new([at(0, 20), at(60, 21), at(each(59, 60), 22)]) fails :out_of_order(2)
}

fn entry(time: Seconds, temperature: Temperature? = none) -> Entry { Entry { time, temperature } }

test "a false reading goes on the line between the good ones, by its time" {
  log = KilnLog.mended([
    entry(0, 20),
    entry(10),
    entry(40),
    entry(60, 21),
    entry(90),
    entry(120, 0),
  ])
  expect log.readings
    == [at(0, 20), at(10, 20.17), at(40, 20.67), at(60, 21), at(90, 10.5), at(120, 0)]
  expect log.false_count == 3
}

test "a false reading at either end is counted, and was missed" {
  log = KilnLog.mended([entry(0), entry(60, 20), entry(120, 21), entry(300), entry(90)])
  expect log.readings == [at(60, 20), at(120, 21)]
  expect log.false_count == 3 and log.unread_tail == 180
}

test "a mended log needs two good readings, and time has to advance between them" {
  expect KilnLog.mended([]) fails :too_short
  expect KilnLog.mended([entry(0), entry(60, each(none, some(20))), entry(120)]) fails :too_short
  expect KilnLog.mended([entry(0), entry(5, 20), entry(5), entry(9, 21)]) fails :out_of_order(2)
  expect KilnLog.mended([entry(0), entry(5, 20), entry(9), entry(9, 21)]) fails :out_of_order(3)
}

test "a line may be as long and as steep as a log allows" {
  log = KilnLog.mended([entry(0, -460), entry(500_000_000_000), entry(1_000_000_000_000, 5000)])
  expect log.readings[1].temperature == 2270
}

// Each step is the seconds since the row before, less one, and a temperature unless it's false.
test "mending matches a search for each row's good neighbors" (steps: List<(u8, Temperature?)>) {
  var entries = List<Entry>()
  for (seconds, temperature) in steps {
    entries.push(entry((entries.last()?.time else 0) + seconds + 1, temperature))
  }

  good = entries.filter_map(row => row.temperature.map(real => at(row.time, real)))
  if good.size < 2 {
    expect KilnLog.mended(entries) fails :too_short
    return
  }

  log = KilnLog.mended(entries)
  times = entries.map(row => row.time)
  expect log.readings.map(reading => reading.time)
    == times.filter(time => good[0].time <= time <= good[good.size - 1].time)
  expect log.false_count == steps.count(((_, temperature)) => temperature is none)
  expect log.unread_tail == times[times.size - 1] - good[good.size - 1].time
  for reading in log.readings {
    if good.has(reading) { continue }
    before = good.last_where(other => other.time < reading.time) else panic("it's inside")
    after = good.first_where(other => other.time > reading.time) else panic("it's inside")
    share = F64(reading.time - before.time) / F64(after.time - before.time)
    rise = F64((after.temperature - before.temperature).units) * share
    expect (F64((reading.temperature - before.temperature).units) - rise).abs() < 0.500001
  }
}
