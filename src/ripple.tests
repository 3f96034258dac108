import ./helpers { readings_through }

fn rounded(readings: [Reading], hundredths: Int) -> List<Reading> {
  require hundredths >= 1

  readings.map(reading => {
    Reading { ..reading, temperature: reading.temperature.div(hundredths, :half_up) * hundredths }
  })
}

type Minutes = Int where 1 <= it <= 400

test "straight ramps and holds don't ripple, however they're rounded" (
  up: Minutes,
  held: Minutes,
  down: Minutes,
) {
  readings = readings_through([(0, 1100), (up, 1220), (up + held, 1220), (up + held + down, 1100)])
  expect [1, 10, 100].all(hundredths => not has_ripple(rounded(readings, hundredths)))
}

test "a zigzag on a climb is ripple, even if the readings never fall" {
  readings = List.filled_by(40, at => {
    Reading { time: at * 300, temperature: Degrees.units(at * 500 + at % 2 * 100) }
  })

  expect has_ripple(readings)
}

test "so is a wave that takes hundreds of readings" {
  readings = List.filled_by(7200, at => {
    Reading { time: at, temperature: Degrees.units(120_000 + (at % 400 - 200).abs()) }
  })

  expect has_ripple(rounded(readings, 10))
}
