// Whole firings, in which the kiln dips during a hold and comes back to finish it.
import ./helpers { Point, fired, needing, said, step }

test "a dip doesn't end a hold, even if it falls to the next target" {
  segments = [step("top", 180, 1220, 15), step("drop", none, 1050, 20)]
  points: List<Point> = [
    (0, 20),
    (400, 1220),
    (405, 1220),
    (432, 1040),
    (492, 1220),
    (502, 1220),
    (580, 700),
  ]
  firing = fired(segments, points)
  expect said(firing, needing(["top"])) == "in range"
  expect said(firing, needing(["drop"])) == "underfired; drop hold: held 0:00 of the 0:18 it needs"
}

test "a dip pauses the clock that tells two holds apart" {
  segments = [step("top", 180, 1220, 30), step("more", none, 1220, 30)]
  points: List<Point> = [
    (0, 20),
    (400, 1220),
    (405, 1220),
    (415, 1180),
    (435, 1220),
    (460, 1220),
    (580, 700),
  ]
  firing = fired(segments, points)
  expect said(firing, needing(["top"])) == "in range"
  expect said(firing, needing(["more"])).starts_with("underfired; more hold: ")
}
