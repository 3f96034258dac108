// Whole firings, in which the kiln dips during a hold and comes back to finish it.
import ./helpers { Point, Program, degrees, fired, needing, ramp_to, said, segments_of, stay, step }
import ./rating { rate }

test "a dip doesn't end a hold, even if it falls to the next target" {
  segments = [step("top", 180, 1220, 15), step("drop", none, 1050, 20)]
  points: List<Point> = [
    (0, 20),
    (400, 1220),
    (405, 1220),
    (432, 1040),
    (492, 1220),
    (502, 1220),
    (580, 700),
  ]
  firing = fired(segments, points)
  expect said(firing, needing(["top"])) == "in range"
  expect said(firing, needing(["drop"])) == "underfired; drop hold: held 0:00 of the 0:18 it needs"
}

test "a dip pauses the clock that tells two holds apart" {
  segments = [step("top", 180, 1220, 30), step("more", none, 1220, 30)]
  points: List<Point> = [
    (0, 20),
    (400, 1220),
    (405, 1220),
    (415, 1180),
    (435, 1220),
    (460, 1220),
    (580, 700),
  ]
  firing = fired(segments, points)
  expect said(firing, needing(["top"])) == "in range"
  expect said(firing, needing(["more"])).starts_with("underfired; more hold: ")
}

type Depth = Int where 10 <= it <= 500
type Minute = Int where 1 <= it <= 25

test "however deep a dip, each hold is rated by the time that it got" (
  program: Program,
  depth: Depth,
  dips_after: Minute,
  serves_the_rest: Bool,
) {
  segments = segments_of(program)
  holds = segments.filter(segment => segment.hold > 0)
  for dipping in holds {
    var points: List<Point> = [(0, 20)]
    for segment in segments {
      ramp_to(edit points, segment.target)
      if segment == dipping {
        stay(edit points, dips_after)
        ramp_to(edit points, segment.target - degrees(depth))
        ramp_to(edit points, segment.target)
        stay(edit points, 30 - dips_after)
      } else if serves_the_rest {
        stay(edit points, segment.hold / 60)
      }
    }

    ramp_to(edit points, 300)
    firing = fired(segments, points)
    for hold in holds {
      is_served = hold == dipping or serves_the_rest
      expect rate(firing, needing([hold.name])) == if is_served { :in_range } else { :underfired }
    }
  }
}
