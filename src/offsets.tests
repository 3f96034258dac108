// Whole firings, as shelves that are hotter or cooler than the thermocouple had them.
import ./firing { Firing }
import ./helpers {
  DrawnFiring, at_offset, cone_mug, fired, full_firing, is_about, logged, mug, said, skipped_firing,
  step, with_gap,
}
import ./maturity { MaturityTable, Row }
import ./piece { Piece }
import ./plan_files { read_maturity }
import ./rating { rate }
import ./shelf { at_thermocouple }
import ./units { Offset }

test "a shelf's temperature decides its heat" {
  expect is_about(at_offset(full_firing(), 10).heat, 89.75)
  expect is_about(at_offset(full_firing(), -15).heat, 51.28)
  expect is_about(at_offset(full_firing(), -30).heat, 36.71)
}

test "a shelf's temperature decides a piece's rating, by cones or by heat and temperature" {
  piece = each(cone_mug("6"), Piece { ..mug(45, 100), max_temperature: 1225 })
  expect rate(at_offset(full_firing(), 10), piece) == :overfired
  expect rate(at_offset(full_firing(), -15), piece) == :in_range
  expect rate(at_offset(full_firing(), -30), piece) == :underfired
}

test "the hold isn't blamed if only a cool shelf left a piece short of heat" {
  floor = at_offset(full_firing(), -30)
  expect said(floor, cone_mug("6"))
    == "underfired; top ramp: total heat 36.70 is under the 47.30 that cone 6 needs"
  expect said(floor, cone_mug("8")).starts_with("underfired; top hold: total heat 36.70 ")
  expect said(at_offset(skipped_firing(), -15), Piece { ..cone_mug("6"), holds: :listed([]) })
    .starts_with("underfired; top hold: ")
}

test "a top temperature is the shelf's" {
  piece = Piece { ..mug(0, 100), max_temperature: 1225 }
  expect said(at_offset(full_firing(), 10), piece)
    == "overfired; top ramp, top hold, kiln off: 1230° is over its limit of 1225°"
  expect said(at_offset(full_firing(), -15), Piece { ..piece, max_temperature: 1205 }) == "in range"
}

test "a hot shelf is no substitute for the hold" {
  top = at_offset(skipped_firing(), 10)
  expect is_about(top.heat, 70.62)
  expect said(top, cone_mug("7")) == "underfired; top hold: held 0:00 of the 0:13:30 it needs"
  expect rate(top, Piece { ..cone_mug("7"), holds: :listed([]) }) == :in_range
}

test "a shelf is allowed its own heat after the log" {
  low = at_offset(logged(full_firing(), 0, 495), -15)
  expect is_about(low.heat, 42.06) and is_about(low.most_heat(), 61.42)
  expect rate(low, cone_mug("6")) == :uncertain
  expect rate(low, cone_mug("5 to 6")) == :in_range
  expect rate(low, cone_mug("7")) == :underfired
}

test "a hot shelf is still cooling when the kiln is below the table" {
  expect full_firing().tail_heat == 0 and is_about(at_offset(full_firing(), 200).tail_heat, 0.12)
}

test "a gap near the peak is one for every shelf" {
  firing = with_gap(full_firing(), 450, 470)
  expect rate(at_offset(firing, 10), cone_mug("6")) == :overfired
  expect rate(at_offset(firing, each(-15, -200)), cone_mug("6")) == :uncertain
}

test "only a shelf that passes the table's last row has no bound on its heat" {
  expect at_offset(full_firing(), 100).unknowns == []
  expect at_offset(full_firing(), 101).unknowns == [:above_table(1320)]

  hot = fired([step("top", 180, 1330)], [(0, 20), (440, 1330), (600, 800)])
  expect hot.unknowns == [:above_table(1320)] and at_offset(hot, -10).unknowns == []
}

test "a shelf may be hotter or colder than any reading can be" {
  extreme = fired([step("top", none, 5000)], [(0, -460), (10, -460), (20, 5000), (30, 5000)])
  rates = read_maturity("temperature,rate\n-460,1\n5000,1")
  firing = Firing.new(extreme.schedule, extreme.log, rates)
  expect at_offset(firing, 200).shelf_peak() == 5200 and is_about(at_offset(firing, 200).heat, 30)
  expect is_about(at_offset(firing, -200).heat, 19.63)
}

// Clay on a shelf that's 10° hotter is like clay at the thermocouple that matures 10° sooner.
test "a shelf has the firing of a table that's moved by its offset" (
  drawn: DrawnFiring,
  offset: Offset,
) {
  rows: List<Row> = [
    Row { temperature: 900, rate: 0.01 },
    Row { temperature: 1100, rate: 0.07 },
    Row { temperature: 1200, rate: 0.64 },
    Row { temperature: 1270, rate: 2.9 },
  ]
  moved = rows.map(row => Row { ..row, temperature: row.temperature - offset })
  whole = drawn.firing()
  shelf = at_offset(Firing.new(whole.schedule, whole.log, MaturityTable.new(rows)), offset)
  model = Firing.new(whole.schedule, whole.log, MaturityTable.new(moved))
  expect shelf.outcomes == model.outcomes and shelf.tail == model.tail
  expect shelf.gap_heat == model.gap_heat and shelf.heat_bounds() == model.heat_bounds()
  expect shelf.on(at_thermocouple).heat_bounds_at(offset) == model.heat_bounds()
  expect shelf.heat_bounds_at(0) == shelf.on(at_thermocouple).heat_bounds()
}

test "a hotter offset never gives less heat" (drawn: DrawnFiring, offset: Offset, rise: u8) {
  hotter = Offset.of(offset + Offset.units(Int(rise))) else return
  (low, high) = (at_offset(drawn.firing(), offset), at_offset(drawn.firing(), hotter))
  expect low.heat <= high.heat and low.gap_heat <= high.gap_heat and low.tail_heat <= high.tail_heat
}
