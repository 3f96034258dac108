import ./helpers {
  as_planned, glaze_firing, log_through, mug, said, skipped_firing, step, stoneware, with_gap,
  with_hold,
}
import ./maturity { Maturity }
import ./schedule { Schedule }

test "the limits on heat and temperature are inclusive" {
  firing = glaze_firing(as_planned)
  expect rate(firing, mug(62, 62)) == :in_range
  expect rate(firing, mug(62.000001, 70)) == :underfired
  expect rate(firing, mug(50, 61.999999)) == :overfired
  expect rate(firing, Piece { ..mug(50, 70), max_temperature: 1200 }) == :in_range
  expect rate(firing, Piece { ..mug(50, 70), max_temperature: 1199.99 }) == :overfired
}

test "reaching the peak is no substitute for the hold, even with enough heat" {
  firing = glaze_firing([(700, 1200), (740, 800)])
  expect rate(firing, mug(50, 1000)) == :underfired
  expect rate(firing, Piece { ..mug(50, 1000), holds: :listed([]) }) == :in_range
  expect rate(firing, mug(50, 70)) == :overfired
}

test "a piece may say how long a hold it needs" {
  firing = glaze_firing(as_planned)
  expect rate(firing, with_hold(mug(0, 1000), "top", 20 * 60)) == :in_range
  expect rate(firing, with_hold(mug(0, 1000), "top", 21 * 60)) == :uncertain
  expect rate(firing, with_hold(mug(0, 1000), "top", 23 * 60)) == :underfired
  expect rate(firing, with_hold(mug(0, 1000), each("tpo", "climb"))) fails NoSuchHold {
    piece: "mug",
    ..,
  }
}

test "a skipped hold below the peak underfires just the pieces that list it" {
  schedule = Schedule.new([step("burnout", 600, 900, 30), step("top", 600, 1200)])
  firing = Firing.new(schedule, log_through([(0, 0), (120, 1200), (160, 800)]), stoneware())
  expect rate(firing, with_hold(mug(0, 1000), "burnout")) == :underfired
  expect rate(firing, mug(0, 1000)) == :in_range
}

test "a gap near the peak leaves only proved overfiring certain" {
  firing = glaze_firing(as_planned, gap: (200, 220))
  expect rate(firing, each(mug(50, 70), mug(900, 1000), mug(0, 42))) == :uncertain
  expect rate(firing, mug(0, 41.999999)) == :overfired
  expect rate(firing, Piece { ..mug(50, 70), max_temperature: 1190 }) == :overfired
}

test "a gap away from the peak matters only if its heat could tip the rating" {
  // 60.75 is recorded, and the gap may add 2.5.
  firing = glaze_firing(as_planned, gap: (100, 125))
  expect rate(firing, mug(60.75, 63.25)) == :in_range
  expect rate(firing, each(mug(61, 70), mug(50, 63), mug(63.25, 70))) == :uncertain
  expect rate(firing, mug(63.26, 70)) == :underfired
}

test "a missed hold leaves a piece underfired, unless a gap's heat could overfire it" {
  firing = with_gap(skipped_firing(), 320, 360)
  expect rate(firing, mug(30, 60)) == :underfired
  expect said(firing, mug(30, 57))
    == "uncertain; climb ramp: gaps leave the heat anywhere from 55.67 to 58.08; "
      + "top hold: held 0:00 of the 0:13:30 it needs"
}

type Minutes = Int where 0 <= it <= 40

test "ratings agree with the spec, worked out by hand" (
  lag: Minutes,
  held: Minutes,
  loses_peak: Bool,
  low: Minutes,
  width: Minutes,
) {
  top = 200 + lag
  gap = if loses_peak { (top, top + held + 40) } else { (0, 0) }
  firing = glaze_firing([(top, 1200), (top + held, 1200), (top + held + 40, 800)], gap)

  // In thousandths. The heat is always a multiple of 50, so the odd 25 keeps the limits clear of
  // the rounding of the readings.
  recorded = (100 + lag) * 350 + if loses_peak { 0 } else { held * 1000 + 7000 }
  (least, most) = (low * 2000 + 25, (low + width) * 2000 + 25)
  rating = rate(firing, mug(Maturity.units(least * 1000), Maturity.units(most * 1000)))

  // The hold needs 18 minutes, and may have been a minute longer at each end than the log shows.
  if recorded > most {
    expect rating == :overfired
  } else if loses_peak {
    expect rating == :uncertain
  } else if recorded < least or held + 2 < 18 {
    expect rating == :underfired
  } else {
    expect rating == if held < 18 { :uncertain } else { :in_range }
  }
}
