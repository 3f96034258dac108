fn at(time: Seconds, temperature: Temperature) -> Reading { Reading { time, temperature } }

test "a log has an interval between each two readings" {
  log = KilnLog.new([at(0, 20), at(60, 25.5), at(1000, 22)])
  expect log.intervals.map(interval => Int(interval.seconds())) == [60, 940]
  expect log.intervals[1].coolest() == 22 and log.intervals[1].hottest() == 25.5
  expect highest_temperature(log.readings) == 25.5
}

test "a log needs two readings, and time has to advance" {
  expect KilnLog.new([]) fails :too_short
  expect KilnLog.new([at(0, 20)]) fails :too_short
  expect KilnLog.new([at(0, 20), at(60, 21), at(each(59, 60), 22)]) fails :out_of_order(2)
}
