// Whole firings, in which the kiln dips during a hold and comes back to finish it.
import ./helpers { Point, Program, degrees, fired, needing, ramp_to, said, segments_of, stay, step }
import ./rating { rate }

test "a dip doesn't end a hold, even if it falls to the next target" {
  segments = [step("top", 180, 1220, 15), step("drop", none, 1050, 20)]
  points: List<Point> = [
    (0, 20),
    (400, 1220),
    (405, 1220),
    (432, 1040),
    (492, 1220),
    (502, 1220),
    (580, 700),
  ]
  firing = fired(segments, points)
  expect said(firing, needing(["top"])) == "in range"
  expect said(firing, needing(["drop"])) == "underfired; drop hold: held 0:00 of the 0:18 it needs"
}

test "a dip pauses the clock that tells two holds apart" {
  segments = [step("top", 180, 1220, 30), step("more", none, 1220, 30)]
  points: List<Point> = [
    (0, 20),
    (400, 1220),
    (405, 1220),
    (415, 1180),
    (435, 1220),
    (460, 1220),
    (580, 700),
  ]
  firing = fired(segments, points)
  expect said(firing, needing(["top"])) == "in range"
  expect said(firing, needing(["more"])).starts_with("underfired; more hold: ")
}

test "a dip doesn't end the climb after its hold, if it falls as far as the valley after that" {
  segments = [
    step("soak", 300, 950, 30),
    step("one", 300, 1050),
    step("dip", 300, 600),
    step("two", 300, 1050, 30),
  ]
  var points: List<Point> = [(0, 20), (186, 950), (196, 950), (266, 600), (336, 950), (356, 950)]
  points.extend([(376, 1050), (466, 600), (556, 1050), (586, 1050), (736, 300)])
  expect rate(fired(segments, points), needing(["soak", "two"])) == :in_range
}

test "a later climb isn't a skipped hold's return from a dip" {
  segments = [step("soak", 300, 950, 30), step("dip", 300, 600), step("top", 300, 1050, 30)]
  points: List<Point> = [
    (0, 20),
    (186, 950),
    (256, 600),
    (346, 1050),
    (420, 680),
    (494, 1050),
    (524, 1050),
    (674, 300),
  ]
  expect rate(fired(segments, points), needing(["soak"])) == :underfired
  expect rate(fired(segments, points), needing(["top"])) == :in_range
}

test "a second peak that dips isn't the first one's return, if the kiln kept the hold between them" {
  segments = [step("one", 300, 1220, 30), step("dip", 300, 1100, 30), step("two", 300, 1220, 30)]
  var points: List<Point> = [(0, 20), (240, 1220), (264, 1100), (294, 1100), (318, 1220)]
  points.extend([(338, 1220), (382, 1000), (426, 1220), (436, 1220), (540, 700)])
  expect rate(fired(segments, points), needing(["dip", "two"])) == :in_range
}

test "a spike isn't a skipped hold's return from a dip" {
  segments = [step("top", 180, 1220, 15), step("drop", none, 1050, 20)]
  points: List<Point> = [
    (0, 20),
    (400, 1220),
    (430, 1050),
    (450, 1050),
    (480, 900),
    (481, 1220),
    (482, 890),
    (580, 700),
  ]
  expect fired(segments, points).outcomes[3].first.time == 430 * 60
}

test "falling past the target of a cooling ramp is a dip, which pauses the hold's clock" {
  segments = [step("top", 180, 900), step("soak", 120, 800, 30)]
  points: List<Point> = [
    (0, 600),
    (100, 900),
    (150, 800),
    (151, 780),
    (169, 780),
    (170, 800),
    (180, 800),
    (210, 500),
  ]
  firing = fired(segments, points)
  expect firing.outcomes[2].deviations == [:cut_short, :dipped]
  expect said(firing, needing(["soak"])) == "underfired; soak hold: held 0:10 of the 0:27 it needs"
}

type Depth = Int where 10 <= it <= 500
type Minute = Int where 1 <= it <= 25

test "however deep a dip, each hold is rated by the time that it got" (
  program: Program,
  depth: Depth,
  dips_after: Minute,
  serves_the_rest: Bool,
) {
  segments = segments_of(program)
  holds = segments.filter(segment => segment.hold > 0)
  for dipping in holds {
    // A hold that's skipped at the same temperature could just as well be the one that dipped.
    served = holds.filter(hold => serves_the_rest or hold.target == dipping.target)
    var points: List<Point> = [(0, 20)]
    for segment in segments {
      ramp_to(edit points, segment.target)
      if segment == dipping {
        stay(edit points, dips_after)
        ramp_to(edit points, segment.target - degrees(depth))
        ramp_to(edit points, segment.target)
        stay(edit points, 30 - dips_after)
      } else if served.has(segment) {
        stay(edit points, segment.hold / 60)
      }
    }

    ramp_to(edit points, 300)
    firing = fired(segments, points)
    for hold in holds {
      expect (rate(firing, needing([hold.name])) == :in_range) == served.has(hold)
    }
  }
}
