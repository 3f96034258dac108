import ./helpers { readings_at, readings_through }

fn ends(readings: [Reading], slack: Degrees) -> List<Int> {
  straight_spans(Span { start: 0, end: readings.size - 1 }, readings, slack)
    .map(leg => Int(leg.end))
}

test "legs meet at the corners that are over the slack" {
  readings = readings_through([(0, 1200), (50, 1150), (54, 1150), (104, 1100), (134, 1100)])
  expect ends(readings, 1) == [50, 54, 104, 134]
  expect ends(readings, 4).size == 2
}

test "any readings are shared out whole, and stay near their leg's line" (
  levels: List<u8>,
  slack: u8,
) {
  readings =
    readings_at(List.filled_by(levels.size + 1, at => (Int(at), Int(levels.get(at) else 0))))
  var start = 0
  for end in ends(readings, Degrees.units(Int(slack) * 10)) {
    rise = (readings[end].temperature - readings[start].temperature).units
    for at in start..end {
      risen = (readings[at].temperature - readings[start].temperature).units
      expect (risen * (end - start) - rise * (at - start)).abs() <= Int(slack) * 10 * (end - start)
    }

    expect end > start
    start = end
  }

  expect start == levels.size
}

test "a leg's pace is that of its best line, and not just of its ends" {
  expect pace_of(readings_through([(0, 1200), (30, 1170)])).round() == -60.0
  expect pace_of(readings_at([(0, 1101), (1, 1100), (2, 1100), (3, 1100), (4, 1099)])).round()
    == -24.0
}

// This is just half of a ramp of 28° an hour, where the last bit decides whether it's that ramp.
test "a fall of 0.7° in three minutes is exactly 14° an hour" {
  leg = [Reading { time: 0, temperature: 1100.7 }, Reading { time: 180, temperature: 1100 }]
  expect pace_of(leg) == -14.0
}
