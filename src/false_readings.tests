// Whole firings, in which the logger wrote false readings.
import ./firing { Firing }
import ./helpers {
  DrawnFiring, Fault, Point, Program, at_offset, carried_out, fired, full_firing, is_about,
  judged_by, logged, mug, needing, no_limits, preheated, real, said, segments_of, skipped_firing,
  thick_mug, with_faults, with_lost,
}
import ./piece { Piece }
import ./plan_files { read_shelves }
import ./rating { rate }
import ./reading_limits { ReadingLimits }
import ./report { report }
import ./schedule { Segment }
import ./sheet { BadInput }
import ./tolerances { Tolerances }
import ./units { Offset }
import ./verdict { judge }

fn glazed_mug() -> Piece { Piece { ..mug(45, 100), max_temperature: 1250 } }
fn report_on(firing: Firing) -> Text { report(firing, [judge(firing, glazed_mug())]) }

// The report of the full firing, but for its count.
fn full_report(false_count: Int) -> Text {
  peak = "Peak 1220°, recorded heat 71.48\n"
  report_on(full_firing()).replace(peak, "{peak}False readings: {false_count}\n")
}

test "a spike is false only if it's past a limit that was given" {
  faults: List<Fault> = [(120, "2047")]
  mended = with_faults(full_firing(), faults, each(real, ReadingLimits { max: 1400 }))
  expect report_on(mended) == full_report(1)
  expect report_on(mended).ends_with("\nFalse readings: 1\n\nmug: in range\n")

  kept = report_on(with_faults(full_firing(), faults, each(no_limits, ReadingLimits { min: 1 })))
  expect kept.contains("mug: overfired") and not kept.contains("False")
}

test "a false reading in a hold doesn't break it" {
  firing = with_faults(full_firing(), [(485, "0")])
  expect report_on(firing).contains("top hold     8:00  0:15  0:15     1220°  15.00  ok\n")
  expect said(firing, glazed_mug()) == "in range"
  expect rate(with_faults(full_firing(), [(485, "0")], no_limits), glazed_mug()) == :uncertain
}

test "the limits on readings apply before a shelf's offset" {
  firing = with_faults(full_firing(), [(485, "0")], ReadingLimits { min: 1, max: 1220 })
  shelves = read_shelves("name,offset\nlow,-15\ntop,10", firing, none)
  expect report(firing, [], shelves: shelves).ends_with("""
    Peak 1220°, recorded heat 71.48
    False readings: 1

    Shelf low: peak 1205°, recorded heat 51.28
    Shelf top: peak 1230°, recorded heat 89.75


    """)
}

test "a run of false readings may have numbers that are otherwise refused" {
  faults: List<Fault> = [(450, "0"), (451, "9999"), (452, "-999")]
  expect report_on(with_faults(full_firing(), faults)) == full_report(3)
  expect with_faults(full_firing(), faults, no_limits) fails BadInput { line: 453, .. }
  expect with_faults(full_firing(), [(450, "0"), (451, "ERR"), (452, "-999")]) fails BadInput {
    line: 453,
    ..,
  }
}

test "false readings on both sides of the peak don't make a hold of it" {
  faults: List<Fault> = [(470, "0"), (490, "0")]
  firing = with_faults(skipped_firing(), faults)
  expect report_on(firing).contains("recorded heat 56.48\nFalse readings: 2\n")
  expect said(firing, glazed_mug()) == "underfired; top hold: held 0:00 of the 0:13:30 it needs"
  expect is_about(with_faults(skipped_firing(), faults, no_limits).heat, 54)
}

test "a reading at a limit is good" {
  at_limit = with_faults(full_firing(), [(485, "1260")], ReadingLimits { max: 1260 })
  expect at_limit.log.false_count == 0 and rate(at_limit, glazed_mug()) == :overfired
  expect report_on(with_faults(full_firing(), [(485, "1260")], ReadingLimits { max: 1259 }))
    == full_report(1)
  expect report_on(with_faults(full_firing(), [], ReadingLimits { min: 20, max: 1220 }))
    == report_on(full_firing())
}

test "false readings at the ends are blank rows, and blank rows aren't false" {
  text =
    report_on(with_faults(full_firing(), [(0, "0"), (1, "0"), (180, ""), (614, "0"), (615, "0")]))
  expect text.contains("climb ramp   0:02  ")
    and text.contains("kiln off     8:15  1:58     -      807°")
  expect text.ends_with("\nFalse readings: 4\n\nmug: in range\n")
}

test "one good reading is too few" {
  expect with_faults(full_firing(), [], ReadingLimits { max: 20 }) fails BadInput {
    message: "a log needs at least two good readings",
    ..,
  }
}

test "the count of false readings comes before the line about the log's end" {
  expect report_on(with_faults(logged(full_firing(), 0, 495), [(120, "0")]))
    .contains("\nFalse readings: 1\nThe log ends at 1220°")
}

const codes: List<Text> = ["0", "0.99", "1400.01", "2047", "9999", "-999", "1e300"]

test "which false number was written never changes the report" (
  drawn: DrawnFiring,
  picks: List<(u16, u8)>,
) {
  whole = drawn.firing()

  // The first and last readings stay good, since a log needs two.
  inside = whole.log.readings[1..whole.log.intervals.size]
  if inside.is_empty() { return }
  faults = picks.map(((at, code)) => {
    (Int(inside[Int(at) % inside.size].time / 60), codes[Int(code) % codes.size])
  })

  zeros = faults.map(((minute, _)) => (minute, codes[0]))
  expect report_on(with_faults(whole, faults)) == report_on(with_faults(whole, zeros))
}

test "limits that make no reading false don't change the report" (drawn: DrawnFiring) {
  whole = drawn.firing()
  coolest = whole.log.readings.map(reading => reading.temperature).min()
  limits = ReadingLimits { min: coolest, max: whole.peak }
  expect report_on(with_faults(whole, [], limits)) == report_on(whole)
}

test "false readings are a gap near the peak, once the good ones are over a gap apart" {
  expect report_on(with_lost(full_firing(), 480, 495)) == full_report(14)

  long = with_lost(full_firing(), 479, 495)
  expect said(long, glazed_mug())
    == "uncertain; top ramp: the log has a gap near the peak, from 7:59 to 8:15"
  expect report_on(long).replace("False readings: 15\n", "")
    == report_on(with_lost(full_firing(), 479, 495, cell: ""))
  expect rate(long, mug(0, 40)) == :overfired
}

test "how long false readings take to be a gap is the firing's own setting" {
  lenient = judged_by(full_firing(), Tolerances { max_gap: 1200 })
  expect report_on(with_lost(lenient, 460, 480)) == full_report(19)
  strict = judged_by(with_lost(full_firing(), 480, 495), Tolerances { max_gap: 600 })
  expect rate(strict, glazed_mug()) == :uncertain
}

test "a long line overfires nothing, even away from the peak" {
  expect rate(full_firing(), mug(0, 71)) == :overfired
  expect said(with_lost(full_firing(), 300, 370), mug(0, 71)).starts_with("uncertain; climb ramp")
}

test "a long line is a gap on a hot shelf, though the thermocouple was too cool for any heat" {
  expect at_offset(with_lost(full_firing(), 250, 290), 200).gap_heat > 0
}

test "a long line neither confirms a cool hold nor rules it out" {
  whole = preheated([(120, 100), (453, 1100), (573, 1220), (588, 1220), (708, 800)])
  expect rate(whole, thick_mug()) == :in_range
  (start, end) = each((65, 115), (30, 150))
  expect said(with_lost(whole, start, end), thick_mug()).starts_with("uncertain; dry hold: ")
}

test "a long line is drawn if no rating could depend on it" {
  expect report_on(with_lost(full_firing(), 60, 180)) == full_report(119)
}

test "false readings from the peak to the log's end are a gap, like blank rows" {
  expect said(with_lost(full_firing(), 495, 616), glazed_mug())
    .ends_with("the log ends near its peak, and the kiln may have gone on firing")
}

test "a long run of false readings gets the ratings of blank rows, on any shelf" (
  program: Program,
  start: u16,
  length: u8,
  offset: Offset,
) {
  segments = segments_of(program)
  whole = fired(segments, carried_out(segments))
  first = Int(start) % (whole.log.intervals.size - 16)
  last = min(first + 16 + length, whole.log.intervals.size)
  (mended, blank) = (with_lost(whole, first, last), with_lost(whole, first, last, cell: ""))
  expect at_offset(mended, offset).heat_bounds() == at_offset(blank, offset).heat_bounds()
  for segment in segments.filter(segment => segment.hold > 0) {
    expect rate(mended, needing([segment.name])) == rate(blank, needing([segment.name]))
  }

  if whole.log.readings[first..last].any(lost => lost.temperature >= whole.peak - 100) {
    expect rate(mended, mug(0, 100_000)) == :uncertain
  }
}

test "a line that cuts the corner off a served hold doesn't underfire a piece" {
  expect said(with_lost(full_firing(), 487, 502), glazed_mug())
    == "uncertain; top hold: held 0:07 of the 0:13:30 it needs, and perhaps the rest between readings"
}

type Apart = Int where 2 <= it <= 15

test "no short line near a served hold underfires a piece" (
  program: Program,
  pick: u8,
  apart: Apart,
) {
  segments = segments_of(program).map(segment => Segment { ..segment, hold: 900 })
  whole = fired(segments, carried_out(segments))
  holds = whole.outcomes.filter(outcome => outcome.stage is :hold(_))
  span = holds[Int(pick) % holds.size].span
  piece = needing(segments.map(segment => segment.name[..]))
  for start in span.start - apart..=span.end by 3 {
    expect rate(with_lost(whole, start, start + apart), piece) != :underfired
  }
}

// The kiln is within tolerance from minute 475 to 481, and the hold was due at 480.
test "a skipped hold stays missed, unless a line at its place is long enough to hide it" {
  (start, apart) = (each(460..490), each(2, 6, 10, 15))
  may_hide_it = apart == 15 and (475 <= start <= 480 or 480 <= start + apart <= 481)
  expect rate(with_lost(skipped_firing(), start, start + apart), glazed_mug())
    == if may_hide_it { :uncertain } else { :underfired }
}
