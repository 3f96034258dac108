// Whole firings, whose log starts late, stops early or has a long gap near the peak.
import ./firing { Firing }
import ./helpers {
  Point, Program, carried_out, fired, logged, mug, needing, said, segments_of, step, with_gap,
  with_hold, with_lost,
}
import ./rating { rate }

// After its peak, this program cools to 950° and climbs again.
fn reheated() -> Firing {
  segments = [step("top", 180, 1220, 15), step("dip", none, 950), step("grow", 180, 1180, 120)]
  points: List<Point> = [
    (0, 20),
    (400, 1220),
    (415, 1220),
    (460, 950),
    (537, 1180),
    (657, 1180),
    (780, 700),
  ]
  fired(segments, points)
}

test "a gap that hides the peak is near it, though a lower climb follows" {
  expect said(reheated(), mug(90, 110)) == "in range"
  expect said(with_gap(reheated(), 300, 455), mug(90, 110))
    == "uncertain; top ramp: the log has a gap near the peak, from 5:00 to 7:35"
}

test "a gap that hides a lower climb after the peak is near the peak" {
  expect said(reheated(), mug(30, 60)).starts_with("overfired; grow hold: ")
  expect said(with_gap(reheated(), 465, 720), mug(30, 60))
    == "uncertain; kiln off: the log has a gap near the peak, from 7:45 to 12:00"
}

test "a gap that hides an earlier top is near the peak, even if that top only just is" {
  segments = [step("soak", 300, 1120, 30), step("dip", 300, 950), step("top", 300, 1220)]
  whole = fired(segments, carried_out(segments))
  expect rate(with_gap(whole, 200, each(251, 270)), mug(0, 100)) == :uncertain
}

test "a gap in the valley between two climbs isn't near the peak, if the log shows both" {
  expect said(with_gap(reheated(), 450, 480), mug(90, 110)) == "in range"
}

// Each stretch from one tenth of the log to a later one, as its first and last minutes.
fn stretches(whole: Firing) -> List<(Int, Int)> {
  minutes = whole.log.intervals.size
  var found = List<(Int, Int)>()
  for end in 1..=10 {
    for start in 0..end { found.push((minutes * start / 10, minutes * end / 10)) }
  }

  found
}

// The claims judge a gap by its two ends. This judges it by what the kiln really did.
test "a long gap in which the kiln came near its peak leaves a piece uncertain" (program: Program) {
  segments = segments_of(program)
  whole = fired(segments, carried_out(segments))
  for (start, end) in stretches(whole) {
    if whole.log.readings[start..end].any(lost => lost.temperature >= whole.peak - 100) {
      expect rate(with_gap(whole, start, end), mug(0, 100_000)) == :uncertain

      // A log of one reading is refused.
      if end - start == whole.log.intervals.size { continue }
      expect rate(with_lost(whole, start, end + 1, ""), mug(0, 100_000)) == :uncertain
    }
  }
}

// Its holds last from minute 16 to 46, from 270 to 285 and from 319 to 339. It ends at 489.
fn dried_and_dropped() -> Firing {
  segments = [step("dry", 300, 100, 30), step("top", 300, 1220, 15), step("drop", 300, 1050, 20)]
  fired(segments, carried_out(segments))
}

test "a hold may have been served before the log began" {
  firing = logged(dried_and_dropped(), each(36, 100), 489)
  expect said(firing, needing(["dry"])).starts_with("uncertain; dry hold: ")
  expect said(firing, needing(["top", "drop"])) == "in range"
}

test "a hold may have been served after the log ended" {
  firing = logged(dried_and_dropped(), 0, each(310, 326))
  expect said(firing, needing(["drop"])).starts_with("uncertain; drop hold: ")
  expect said(firing, needing(["dry", "top"])) == "in range"
}

test "a hold that the log's end cuts off is allowed the time that was planned, and no more" {
  firing = logged(dried_and_dropped(), 0, 326)
  expect said(firing, with_hold(mug(0, 100), "drop", 20 * 60))
    == "uncertain; drop hold: held 0:07 of the 0:20 it needs, and perhaps the rest outside the log"
  expect said(firing, with_hold(mug(0, 100), "drop", 21 * 60))
    == "underfired; drop hold: held 0:07 of the 0:21 it needs"
}

test "a hot start or end doesn't excuse a hold that the log shows was skipped" {
  segments = [step("burn", 300, 600, 30), step("top", 300, 1220), step("anneal", 300, 500, 30)]
  whole = fired(segments, [(0, 20), (240, 1220), (424, 300)])
  expect rate(logged(whole, 0, 300), needing(["burn"])) == :underfired
  expect rate(logged(whole, 200, 424), needing(["anneal"])) == :underfired
  expect rate(logged(whole, 114, 386), needing([each("burn", "anneal")])) == :underfired
}

test "whatever part of the log is lost, a served hold never underfires a piece" (program: Program) {
  segments = segments_of(program)
  whole = fired(segments, carried_out(segments))
  held = segments.filter(segment => segment.hold > 0)
  piece = needing(held.map(segment => segment.name[..]))
  expect rate(whole, piece) == :in_range
  for (start, end) in stretches(whole) {
    expect rate(with_gap(whole, start, end), piece) != :underfired
    expect rate(logged(whole, start, end), piece) != :underfired
  }
}

test "readings that are missed from the peak to the log's end are a gap, if they last long enough" {
  whole = fired([step("top", 300, 1220, 15)], [(0, 20), (240, 1220), (600, 1220)])
  expect said(with_lost(whole, 254, 601, ""), mug(0, 100))
    == "uncertain; top hold: the log ends near its peak, and the kiln may have gone on firing"
  expect rate(with_lost(logged(whole, 0, 270), 254, 271, ""), mug(0, 100)) == :uncertain
  expect rate(with_lost(logged(whole, 0, 269), 254, 270, ""), mug(0, 100)) == :in_range
}

test "readings that are missed at the log's end don't matter once the kiln has cooled" {
  expect rate(with_lost(dried_and_dropped(), 350, 490, ""), mug(0, 100)) == :in_range
}
