import ./helpers { model_ripples, readings_through }
import ./kiln_log { Entry, KilnLog }

fn ripples(readings: [Reading]) -> Bool { has_ripple(readings, logged: readings) }

fn rounded(readings: [Reading], hundredths: Int) -> List<Reading> {
  require hundredths >= 1

  readings.map(reading => {
    Reading { ..reading, temperature: reading.temperature.div(hundredths, :half_up) * hundredths }
  })
}

type Minutes = Int where 1 <= it <= 400

test "straight ramps and holds don't ripple, however they're rounded" (
  up: Minutes,
  held: Minutes,
  down: Minutes,
) {
  readings = readings_through([(0, 1100), (up, 1220), (up + held, 1220), (up + held + down, 1100)])
  expect [1, 10, 100].all(hundredths => not ripples(rounded(readings, hundredths)))
}

test "a zigzag on a climb is ripple, even if the readings never fall" {
  readings = List.filled_by(40, at => {
    Reading { time: at * 300, temperature: Degrees.units(at * 500 + at % 2 * 100) }
  })

  expect ripples(readings)
}

test "a wave that takes hundreds of readings is ripple" {
  readings = List.filled_by(7200, at => {
    Reading { time: at, temperature: Degrees.units(120_000 + (at % 400 - 200).abs()) }
  })

  expect ripples(rounded(readings, 10))
}

type Teeth = Int where 0 <= it <= 8
type Width = Int where 1 <= it <= 8
type Height = Int where 0 <= it < 6

// In hundredths of a degree, on both sides of what rounding explains.
const heights = [10, 11, 50, 51, 100, 200]

test "a few teeth in a level log are ripple just when the model says so" (
  teeth: Teeth,
  width: Width,
  height: Height,
  size: Minutes,
  is_uneven: Bool,
) {
  readings = List.filled_by(size, at => {
    is_raised = at / width % 2 == 1 and at / width < teeth * 2
    Reading {
      time: at * 60 + if is_uneven { at % 3 * 20 } else { 0 },
      temperature: Degrees.units(80_000 + if is_raised { heights[height] } else { 0 }),
    }
  })

  expect ripples(readings) == model_ripples(readings)
}

// Each fault is where a run of false readings starts, and how long it is.
fn mended(readings: [Reading], faults: [(u16, Width)]) -> KilnLog {
  var entries =
    readings.map(reading => Entry { time: reading.time, temperature: reading.temperature })
  for (start, width) in faults {
    first = Int(start) % (entries.size - 2) + 1
    for at in first..min(first + width, entries.size - 1) { entries[at].temperature = none }
  }

  KilnLog.mended(entries)
}

test "lines over false readings don't make straight ramps ripple" (
  up: Minutes,
  held: Minutes,
  down: Minutes,
  faults: List<(u16, Width)>,
) {
  readings = readings_through([(0, 1100), (up, 1220), (up + held, 1220), (up + held + down, 1100)])
  for hundredths in [1, 10, 100] {
    expect not mended(rounded(readings, hundredths), faults).ripples
  }
}

test "many lines over false readings don't make straight ramps ripple in whole degrees" {
  readings = readings_through([(0, 1100), (387, 1220), (388, 1220), (733, 1100)])
  faults: List<(u16, Width)> = [
    (43313, 2),
    (57014, 8),
    (38880, 6),
    (36396, 4),
    (25406, 2),
    (15751, 7),
    (23387, 3),
    (64209, 2),
    (53592, 2),
    (42373, 1),
  ]
  expect not mended(rounded(readings, 100), faults).ripples
}

test "lines over false readings don't hide real ripple" {
  readings = List.filled_by(300, at => {
    Reading { time: at * 60, temperature: Degrees.units(at * 100 + at % 2 * 200) }
  })

  apart = each(3, 7, 50)
  expect mended(readings, List.filled_by(298 / apart, at => (u16(at * apart), Width(1)))).ripples
}
