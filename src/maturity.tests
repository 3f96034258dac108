import ./helpers { stoneware }
import ./units { Degrees }

test "a steady temperature gives its rate for each minute" {
  expect stoneware().heat_between(1200, 1200, 600) == heat_of(10)
  expect stoneware().heat_between(1150, 1150, 600) == heat_of(6)
  expect stoneware().heat_between(1200, 1200, 1) * 600 == heat_of(10)
}

test "a climb or a fall follows the rows that it passes" {
  expect stoneware().heat_between(1000, 1200, 6000) == heat_of(35)
  expect stoneware().heat_between(1200, 800, 2400) == heat_of(7)
}

test "there's no heat below the table, and the top rate above it" {
  short = MaturityTable.new([Row { temperature: 100, rate: 2 }, Row { temperature: 200, rate: 4 }])
  expect short.heat_between(99.99, 99.99, 60) == 0 and short.heat_between(0, 100, 60) == 0
  expect short.heat_between(100, 100, 60) == heat_of(2)
  expect short.heat_between(0, 400, 240) == heat_of(11)
  expect short.heat_between(300, 400, 60) == heat_of(4)
}

test "the largest numbers fit" {
  widest = MaturityTable.new([
    Row { temperature: -460, rate: 0 },
    Row { temperature: 5000, rate: 1_000_000_000 },
  ])
  expect widest.heat_between(-460, 5000, 960_000_000_000) == heat_of(500_000_000) * 16_000_000_000
}

test "a table has to climb" {
  first = Row { temperature: 100, rate: 2 }
  expect MaturityTable.new([first]) fails :too_short
  expect MaturityTable.new([first, first]) fails :out_of_order(1)
  expect MaturityTable.new([first, Row { temperature: 200, rate: 1 }]) fails :rate_falls(1)
}

// The stoneware table, as a formula.
fn model_rate(degrees: F64) -> F64 {
  (degrees - 1000.0).clamp(0.0, 100.0) * 0.002
    + (degrees - 1100.0).clamp(0.0, 100.0) * 0.008
    + (degrees - 1200.0).clamp(0.0, 100.0) * 0.04
}

type Glowing = Int where 900 <= it <= 1400

test "heat agrees with adding up a thousand moments" (a: Glowing, b: Glowing) {
  var model = 0.0
  for moment in 0..1000 {
    model += model_rate(F64(a) + F64(b - a) * (F64(moment) + 0.5) / 1000.0)
  }

  heat = stoneware().heat_between(Degrees.units(a * 100), Degrees.units(b * 100), 1000)
  expect (F64(Int(heat)) / 1e6 - model).abs() < 0.01
}
