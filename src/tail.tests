// Whole firings, whose logs end while the clay is still maturing.
import ./firing { Firing }
import ./helpers {
  Point, Program, Ripple, carried_out, fired, glazed, logged, mug, said, segments_of, step,
}
import ./maturity { Heat, Maturity }
import ./piece { Piece }
import ./rating { rate }

// After its peak, this program drops to 1110° and cools at 10° an hour.
fn cooled_slowly(points: List<Point>) -> Firing {
  segments = [
    step("climb", 180, 1100),
    step("top", 60, 1220, 15),
    step("drop", none, 1110),
    step("cool", 10, 1000),
  ]
  start: List<Point> = [(0, 20), (360, 1100), (480, 1220), (495, 1220)]
  fired(segments, start + points)
}

fn dies_in_slow_cool() -> Firing { cooled_slowly([(515, 1110), (527, 1108)]) }
fn stops_at_switch_off() -> Firing { glazed(15, [(480, 1220), (495, 1220)]) }

test "the rest of a slow cool leaves a piece uncertain, if it could tip the rating" {
  firing = dies_in_slow_cool()
  expect said(firing, each(mug(75, 999), mug(30, 70))).starts_with("uncertain; cool ramp: ")
  expect rate(firing, mug(30, 90)) == :in_range
  expect rate(firing, mug(90, 999)) == :underfired
  expect rate(firing, mug(30, 60)) == :overfired
}

test "so does the cooling after switch-off" {
  expect rate(stops_at_switch_off(), each(mug(75, 100), mug(30, 72))) == :uncertain
  expect rate(stops_at_switch_off(), mug(45, 100)) == :in_range
}

fn percent_of(heat: Heat, percent: Int) -> Maturity { Maturity.units(Int(heat * percent / 6000)) }

type Minute = Int where 0 <= it < 20

// The limits are a little under the whole firing's heat, which ripple moves from the planned one.
test "wherever a log ends, a piece is uncertain or gets the whole log's rating" (
  program: Program,
  first_end: Minute,
  ripple: Ripple?,
) {
  segments = segments_of(program)
  steady = fired(segments, carried_out(segments))
  whole = if ripple is some(kind) { kind.over(steady) } else { steady }
  limit = percent_of(whole.heat, if ripple is none { 99 } else { 95 })
  for end in 160 + first_end..whole.log.intervals.size by 20 {
    firing = logged(whole, 0, end)
    for limits in [mug(limit, 100_000), mug(0, limit)] {
      piece = Piece { ..limits, holds: :listed([]) }
      rating = rate(firing, piece)
      expect rating == :uncertain or rating == rate(whole, piece)
    }
  }
}
