// Whole firings, in which the kiln lingers beside a hold, so that it may have served it.
import ./helpers {
  Point, fired, glazed, mug, needing, preheated_by, said, step, thick_mug, with_gap,
}
import ./report { report }

test "a kiln that settles from just below may have served its hold" {
  firing = glazed(60, [(480, 1217), (540, 1220), (660, 800)])
  expect said(firing, mug(30, 200)).starts_with("uncertain; top hold: ")
  expect report(firing, []).contains("recorded heat 112.96\n")
}

test "a kiln whose few readings on target happen to rise may have served its hold" {
  points: List<Point> = [(480, 1219.7), (485, 1219.8), (490, 1220.4), (495, 1209), (615, 800)]
  expect said(glazed(15, points, minutes_apart: 5), mug(30, 200))
    .starts_with("uncertain; top hold: ")
}

test "a kiln that's still creeping up from an overshoot as the climb begins may have served its hold" {
  expect said(preheated_by([(65, each(101, 110)), (120, 115)]), thick_mug())
    .starts_with("uncertain; dry hold: ")
}

test "a kiln that creeps to within tolerance of the next target and gives out may have served its hold" {
  segments = [step("soak", 180, 800, 20), step("top", 60, 810, 30)]
  firing = fired(segments, [(0, 500), (101, 800), (102, 805), (121, 806), (246, 500)], 2)
  expect said(firing, needing(["soak"])).starts_with("uncertain; soak hold: ")
}

test "a kiln that creeps half of the way to the next target may have served its hold" {
  segments = [step("soak", 180, 800, 80), step("top", 60, 810, 30)]
  points: List<Point> = [
    (0, 500),
    (101, 800),
    (102, 802),
    (181, 806),
    (185, 810),
    (216, 810),
    (306, 500),
  ]
  expect said(fired(segments, points, each(2, 5)), needing(["soak"]))
    .starts_with("uncertain; soak hold: ")
}

test "a kiln that coasts half of the way to the next target and creeps on may have served its hold" {
  segments = [step("soak", 180, 800, 60), step("top", 60, 822, 30)]
  firing = fired(segments, [(0, 500), (101, 800), (102, 811), (161, 814), (170, 822), (290, 500)])
  expect said(firing, needing(["soak"])).starts_with("uncertain; soak hold: ")
}

test "a kiln that coasts nearly all of the way to the next target may have served its hold" {
  segments = [step("soak", 180, 800, 28), step("top", 60, 810, 30)]
  firing = fired(segments, [(0, 500), (101, 800), (102, 809), (129, 810), (160, 810), (250, 500)])
  expect said(firing, needing(["soak"])).starts_with("uncertain; soak hold: ")
}

test "a kiln that dips as it settles from just below may have served its hold" {
  firing = glazed(60, [(480, 1216), (520, 1218), (521, 1210), (522, 1218), (540, 1220), (660, 800)])
  expect said(firing, mug(30, 200)).starts_with("uncertain; top hold: ")
}

test "a gap may hide the rest of an overshoot, unless the climb kept its pace through it" {
  expect said(with_gap(preheated_by([(65, 115), (120, 108)]), 65, 240), thick_mug())
    .starts_with("uncertain; dry hold: ")
  expect said(with_gap(preheated_by([]), 65, 240), thick_mug())
    .starts_with("underfired; dry hold: ")
}

test "a creep that makes the whole climb is taken for a slow ramp, which is the rule's limit" {
  segments = [step("soak", 180, 800, 60), step("top", 60, 810, 30)]
  points: List<Point> = [
    (0, 500),
    (101, 800),
    (124, 806),
    (161, 809),
    (163, 810),
    (193, 810),
    (283, 500),
  ]
  expect said(fired(segments, points), needing(["soak"])).starts_with("underfired; soak hold: ")
}

test "lingering for much less than a hold needs doesn't excuse it" {
  expect said(glazed(60, [(480, 1217), (520, 1220), (640, 800)]), mug(30, 200))
    .starts_with("underfired; top hold: ")
  expect said(preheated_by([(65, 110), (100, 115)]), thick_mug())
    .starts_with("underfired; dry hold: ")
  expect said(preheated_by([(110, 230), (120, 230)]), thick_mug())
    .starts_with("underfired; dry hold: ")
}

test "above its target, a kiln lingers just if it keeps under half of the climb's pace" {
  segments = [step("soak", 180, 800, 20), step("top", 60, 900)]
  slower = fired(segments, [(0, 500), (100, 800), (120, 809), (211, 900), (300, 500)], 2)
  expect said(slower, needing(["soak"])).starts_with("uncertain; soak hold: ")

  faster = fired(segments, [(0, 500), (100, 800), (120, 811), (209, 900), (300, 500)], 2)
  expect said(faster, needing(["soak"])).starts_with("underfired; soak hold: ")
}
