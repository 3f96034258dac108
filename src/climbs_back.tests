// Whole firings, in which the kiln climbs back to a hold from a dip.
import ./firing { Firing }
import ./helpers { Point, fired, glazed, mug, needing, said, step, with_blip }

// A tired kiln loses power at 1216°, and creeps back to 1220° at 15° an hour.
fn crept_back(points: List<Point>) -> Firing {
  start: List<Point> = [(460, 1200), (524, 1216), (534, 1180), (554, 1200), (634, 1220)]
  glazed(15, start + points)
}

test "a slow climb back from a power cut is no hold" {
  expect said(crept_back([(754, 800)]), mug(30, 999)).starts_with("uncertain; top hold: ")
  expect said(crept_back([(649, 1220), (769, 800)]), mug(30, 999)) == "in range"
}

test "nor is the rest of a slow climb, after one stray high reading" {
  firing = with_blip(glazed(15, [(460, 1200), (540, 1220), (660, 800)]), 470, 22.5)
  expect firing.peak == 1225
  expect said(firing, mug(30, 999)).starts_with("uncertain; top hold: ")
}

test "nor does a climb back confirm a second hold, whose time begins on the way" {
  segments = [step("top", 180, 1220, 5), step("more", none, 1220, 15)]
  points: List<Point> = [(0, 20), (400, 1220), (402, 1220), (403, 1210), (463, 1220), (583, 800)]
  expect said(fired(segments, points), needing(["more"])).starts_with("uncertain; more hold: ")
}

test "a hold keeps its time before a dip, and goes on once the kiln is back or levels off" {
  dipped: List<Point> = [(480, 1220), (485, 1220), (505, 1130)]
  back: List<Point> = [(595, 1220), (605, 1220), (725, 800)]
  stalled: List<Point> = [(592, 1217), (612, 1217), (732, 800)]
  expect said(glazed(15, dipped + each(back, stalled)), mug(30, 999)) == "in range"
}
