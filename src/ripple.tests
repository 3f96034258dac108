import ./helpers { model_ripples, readings_through }

fn rounded(readings: [Reading], hundredths: Int) -> List<Reading> {
  require hundredths >= 1

  readings.map(reading => {
    Reading { ..reading, temperature: reading.temperature.div(hundredths, :half_up) * hundredths }
  })
}

type Minutes = Int where 1 <= it <= 400

test "straight ramps and holds don't ripple, however they're rounded" (
  up: Minutes,
  held: Minutes,
  down: Minutes,
) {
  readings = readings_through([(0, 1100), (up, 1220), (up + held, 1220), (up + held + down, 1100)])
  expect [1, 10, 100].all(hundredths => not has_ripple(rounded(readings, hundredths)))
}

test "a zigzag on a climb is ripple, even if the readings never fall" {
  readings = List.filled_by(40, at => {
    Reading { time: at * 300, temperature: Degrees.units(at * 500 + at % 2 * 100) }
  })

  expect has_ripple(readings)
}

test "so is a wave that takes hundreds of readings" {
  readings = List.filled_by(7200, at => {
    Reading { time: at, temperature: Degrees.units(120_000 + (at % 400 - 200).abs()) }
  })

  expect has_ripple(rounded(readings, 10))
}

type Teeth = Int where 0 <= it <= 8
type Width = Int where 1 <= it <= 8
type Height = Int where 0 <= it < 6

// In hundredths of a degree, on both sides of what rounding explains.
const heights = [10, 11, 50, 51, 100, 200]

test "a few teeth in a level log are ripple just when the model says so" (
  teeth: Teeth,
  width: Width,
  height: Height,
  size: Minutes,
  is_uneven: Bool,
) {
  readings = List.filled_by(size, at => {
    is_raised = at / width % 2 == 1 and at / width < teeth * 2
    Reading {
      time: at * 60 + if is_uneven { at % 3 * 20 } else { 0 },
      temperature: Degrees.units(80_000 + if is_raised { heights[height] } else { 0 }),
    }
  })

  expect has_ripple(readings) == model_ripples(readings)
}
