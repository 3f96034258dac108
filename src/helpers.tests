// Builds small firings for the tests.
import random
import ./cones { Chart }
import ./firing { Firing }
import ./kiln_log { KilnLog, Reading }
import ./log_file { read_log }
import ./maturity { Heat, Maturity, MaturityTable, Row, heat_of }
import ./piece { HeatRange, HoldNeed, Piece }
import ./plan_files { read_cones, read_maturity, read_pieces }
import ./reading_limits { ReadingLimits }
import ./report { report }
import ./schedule { Schedule, Segment }
import ./shelf { Shelf }
import ./shelves { Shelves, no_shelves }
import ./tolerances { Tolerances }
import ./units { Degrees, Offset, Seconds, Speed, Temperature, clock_text }
import ./verdict { judge }

// Each point is a minute and a temperature.
pub fn readings_at(points: [(Int, Int)]) -> List<Reading> {
  points.map(((minute, degrees)) => {
    Reading { time: minute * 60, temperature: Degrees.units(degrees * 100) }
  })
}

// A reading every minute, on straight lines between the points.
pub fn readings_through(points: [(Int, Int)]) -> List<Reading> {
  var readings = readings_at(points[..1])
  for at in 1..points.size {
    ((start, first), (end, last)) = (points[at - 1], points[at])
    for minute in start + 1..=end {
      hundredths = first * 100 + (last - first) * 100 * (minute - start) / (end - start)
      readings.push(Reading { time: minute * 60, temperature: Degrees.units(hundredths) })
    }
  }

  readings
}

pub fn log_through(points: [(Int, Int)]) -> KilnLog { KilnLog.new(readings_through(points)) }

// NOTES.md's rule for a log that ripples. It shares no code with the program's, which it checks.
pub fn model_ripples(readings: [Reading]) -> Bool {
  is_whole = readings.all(reading => reading.temperature.units % 100 == 0)
  needed = min(max(readings.size / 12, 8), 12)
  for power in 0..20 {
    stride = 1 << power
    sample = readings.chunks(stride).map(chunk => chunk[0])
    rounding = if is_whole or stride > 1 { 50 } else { 10 }
    var bends_up = List<Bool>()
    for at in 2..sample.size {
      (a, b, c) = (sample[at - 2], sample[at - 1], sample[at])
      line = a.temperature.units * (c.time - b.time) + c.temperature.units * (b.time - a.time)
      if (b.temperature.units - rounding) * (c.time - a.time) > line { bends_up.push(true) }
      if (b.temperature.units + rounding) * (c.time - a.time) < line { bends_up.push(false) }
    }

    bends_up.dedup()
    if bends_up.size >= needed { return true }
  }

  false
}

pub fn step(name: Str, speed: Speed?, target: Temperature, hold_minutes: Int = 0) -> Segment {
  Segment { name, speed, target, hold: hold_minutes * 60 }
}

// Its stages are climb ramp, top ramp, top hold and kiln off.
pub fn glaze_schedule() -> Schedule {
  Schedule.new([step("climb", 600, 1000), step("top", 120, 1200, 20)])
}

pub fn stoneware() -> MaturityTable {
  MaturityTable.new([
    Row { temperature: 1000, rate: 0 },
    Row { temperature: 1100, rate: 0.2 },
    Row { temperature: 1200, rate: 1 },
    Row { temperature: 1300, rate: 5 },
  ])
}

// A firing of the glaze schedule, whose first ramp goes to plan and ends at minute 100. The log has
// no readings between the two minutes of `gap`.
pub fn glaze_firing(points: [(Int, Int)], gap: (Int, Int) = (0, 0)) -> Firing {
  var whole: List<(Int, Int)> = [(0, 0), (100, 1000)]
  whole.extend(points)
  kept = readings_through(whole).filter(reading => not (gap.0 * 60 < reading.time < gap.1 * 60))
  Firing.new(glaze_schedule(), KilnLog.new(kept), stoneware())
}

// With stoneware, the top ramp gives a heat of 35, the hold 20 and the cooling 7.
pub const as_planned: List<(Int, Int)> = [(200, 1200), (220, 1200), (260, 800)]

pub fn mug(min_heat: Maturity, max_heat: Maturity) -> Piece {
  Piece { name: "mug", limits: :heat(HeatRange { min: min_heat, max: max_heat }) }
}

pub const example_maturity: Str = embed "../example/maturity.csv"

// A minute and a temperature.
pub type Point = (Int, Degrees)

// The log runs straight between the points, and its readings are rounded to a tenth of a degree.
pub fn fired(segments: [Segment], points: [Point], minutes_apart: Int = 1) -> Firing {
  var readings = List.filled(1, Reading { time: 0, temperature: points[0].1 })
  for at in 1..points.size {
    ((start, first), (end, last)) = (points[at - 1], points[at])
    for minute in start + 1..=end {
      if minute % minutes_apart != 0 { continue }
      weighted = first * (end - minute) + last * (minute - start)
      temperature = weighted.div((end - start) * 10, :half_even) * 10
      readings.push(Reading { time: minute * 60, temperature })
    }
  }

  Firing.new(Schedule.new(segments), KilnLog.new(readings), read_maturity(example_maturity))
}

pub fn degrees(whole: Int) -> Degrees { Degrees.units(whole * 100) }

// No heat is too little or too much for it, so only its holds decide its rating.
pub fn needing(names: [Str]) -> Piece {
  Piece { ..mug(0, 100_000), holds: :listed(names.map(name => HoldNeed { name })) }
}

// The piece needs just this hold, for `seconds` or else as planned.
pub fn with_hold(piece: Piece, name: Str, seconds: Seconds? = none) -> Piece {
  Piece { ..piece, holds: :listed([HoldNeed { name, seconds }]) }
}

// What the report says of the piece, on one line.
pub fn said(firing: Firing, piece: Piece, shelves: Shelves = no_shelves) -> Text {
  text = report(firing, [judge(firing, piece, shelves)])
  (text.cut_text("mug: ").1 else panic("the piece is a mug")).trim().replace("\n  ", "; ")
}

// The logger was read at the minute `first`, and then only every so many minutes.
pub fn thinned(whole: Firing, minutes_apart: Int, first: Int = 0) -> Firing {
  kept = whole.log.readings.filter(reading => reading.time % (minutes_apart * 60) == first * 60)
  Firing.new(whole.schedule, KilnLog.new(kept), whole.rates)
}

pub fn with_gap(whole: Firing, start: Int, end: Int) -> Firing {
  kept = whole.log.readings.filter(reading => not (start * 60 < reading.time < end * 60))
  Firing.new(whole.schedule, KilnLog.new(kept), whole.rates)
}

// With these, a 0 is false.
pub const real = ReadingLimits { min: 1, max: 1400 }
pub const no_limits = ReadingLimits {}

// A minute, and what the logger wrote for it.
pub type Fault = (Int, Text)

// The firing's log, as a file.
pub fn log_csv_of(whole: Firing, faults: List<Fault> = []) -> Text {
  cells = Map.of_pairs(faults)
  var text = "time,temperature\n"
  for reading in whole.log.readings {
    cell = cells.get(reading.time / 60) else "{reading.temperature}"
    text.add("{clock_text(reading.time)},{cell}\n")
  }

  text
}

pub fn with_log_csv(whole: Firing, text: Str, limits: ReadingLimits) -> Firing {
  Firing.new(whole.schedule, read_log(text, limits), whole.rates, whole.tolerances)
}

pub fn with_faults(whole: Firing, faults: List<Fault>, limits: ReadingLimits = real) -> Firing {
  with_log_csv(whole, log_csv_of(whole, faults), limits)
}

// The logger wrote `cell` for each minute after `start` and before `end`.
pub fn with_lost(whole: Firing, start: Int, end: Int, cell: Str = "0") -> Firing {
  with_faults(whole, List.filled_by(max(end - start - 1, 0), at => (start + 1 + at, "{cell}")))
}

const levels = [600, 950, 1050, 1180, 1220]

type Level = Int where 0 <= it < 5

// A program to draw. Each step is a target, and whether it's held for half an hour.
pub type Program = [(Level, Bool); 5]

pub fn segments_of(program: Program) -> List<Segment> {
  var segments = List<Segment>()
  for at, (level, is_held) in program {
    target = degrees(levels[level])
    if segments.last()?.target == target { continue }
    segments.push(step("{at}", 300, target, if is_held { 30 } else { 0 }))
  }

  segments
}

// The kiln starts cold, does just what these segments say, and cools.
pub fn carried_out(segments: [Segment]) -> List<Point> {
  var points: List<Point> = [(0, 20)]
  for segment in segments {
    ramp_to(edit points, segment.target)
    stay(edit points, segment.hold / 60)
  }

  ramp_to(edit points, 300)
  points
}

// At 300° an hour, whether up or down.
pub fn ramp_to(edit points: List<Point>, target: Degrees) {
  (minute, temperature) = points[points.size - 1]
  points.push((minute + (target - temperature).abs().units.ceil_div(500), target))
}

pub fn stay(edit points: List<Point>, minutes: Int) {
  (minute, temperature) = points[points.size - 1]
  points.push((minute + minutes, temperature))
}

pub fn preheated(points: List<Point>) -> Firing {
  start: List<Point> = [(0, 20), (60, 100)]
  segments = [step("dry", 80, 100, 60), step("climb", 180, 1100), step("top", 60, 1220, 15)]
  fired(segments, start + points)
}

// The rest of a preheated firing, from the end of its climb.
const finish: List<Point> = [(453, 1100), (573, 1220), (588, 1220), (708, 800)]

pub fn preheated_by(points: List<Point>) -> Firing { preheated(points + finish) }

pub fn thick_mug() -> Piece {
  Piece { ..mug(30, 200), holds: needing(["dry", "top"]).holds }
}

pub fn glazed(hold_minutes: Int, points: List<Point>, minutes_apart: Int = 1) -> Firing {
  start: List<Point> = [(0, 20), (360, 1100)]
  segments = [step("climb", 180, 1100), step("top", 60, 1220, hold_minutes)]
  fired(segments, start + points, minutes_apart)
}

// A glaze firing that keeps to its plan as far as 1200°.
pub fn from_1200(points: List<Point>, hold_minutes: Int = 15) -> Firing {
  start: List<Point> = [(460, 1200)]
  glazed(hold_minutes, start + points)
}

// The kiln climbs its last 20° at 15° an hour, and shuts off at the peak.
pub const tired: List<Point> = [(540, 1220), (660, 800)]

pub fn in_whole_degrees(firing: Firing) -> Firing {
  readings = firing.log.readings.map(reading => {
    Reading { ..reading, temperature: reading.temperature.div(100, :half_up) * 100 }
  })

  Firing.new(firing.schedule, KilnLog.new(readings), firing.rates)
}

// The logger adds each reading's offset to it.
pub fn offset_by(firing: Firing, offsets: [Degrees]) -> Firing {
  var readings = copy firing.log.readings
  for at in 0..readings.size { readings[at].temperature += offsets[at % offsets.size] }
  Firing.new(firing.schedule, KilnLog.new(readings), firing.rates)
}

pub const wave: List<Degrees> = [1, 0, -1, 0]

pub type Phase = Int where 0 <= it < 4

// A degree of ripple: the wave, or random offsets that are logged as they are or in whole degrees.
pub type Ripple = wave(Phase) | random(seed: u32) | whole(seed: u32)

pub fn Ripple.over(self, firing: Firing) -> Firing {
  match self {
    :wave(phase) => offset_by(firing, wave[phase..] + wave[..phase])
    :random(seed) | :whole(seed) => {
      var rng = random.new(seed)
      offsets = firing.log.readings.map(_ => Degrees.units(rng.below(201) - 100))
      rippled = offset_by(firing, offsets)
      if self is :whole(_) { in_whole_degrees(rippled) } else { rippled }
    }
  }
}

pub type FewMinutes = Int where 1 <= it <= 3

// How a firing is logged: to a tenth or in whole degrees, so many minutes apart, or each minute
// with ripple.
pub type Logger = tenths(FewMinutes) | whole(FewMinutes) | rippling(Ripple)

pub fn Logger.of(self, steady: Firing) -> Firing {
  match self {
    :tenths(apart) => thinned(steady, apart)
    :whole(apart) => in_whole_degrees(thinned(steady, apart))
    :rippling(kind) => kind.over(steady)
  }
}

pub fn Logger.each_minute(self) -> Logger {
  match self {
    :tenths(_) => :tenths(1)
    :whole(_) => :whole(1)
    :rippling(_) => self
  }
}

pub fn with_blip(firing: Firing, minute: Int, offset: Degrees) -> Firing {
  offset_by(firing, firing.log.readings.map(reading => if reading.time == minute * 60 {
    offset
  } else {
    0
  }))
}

// The logger only ran from one minute to the other.
pub fn logged(whole: Firing, start: Int, end: Int) -> Firing {
  Firing.new(whole.schedule, KilnLog.new(whole.log.readings[start..end + 1]), whole.rates)
}

pub fn judged_by(firing: Firing, tolerances: Tolerances) -> Firing {
  Firing.new(firing.schedule, firing.log, firing.rates, tolerances)
}

// This program holds 1220° from minute 480 to 495, and the kiln does just that.
pub fn full_firing() -> Firing { glazed(15, [(480, 1220), (495, 1220), (615, 800)]) }
pub fn skipped_firing() -> Firing { glazed(15, [(480, 1220), (600, 800)]) }

pub fn chart() -> Chart {
  rows = "04,1063\n4,1162\n5,1186\n6,1222\n7,1239\n8,1249\n10,1285"
  read_cones("cone,temperature\n{rows}", read_maturity(example_maturity))
}

// Its heat is exactly 60, which is what cone b of `tied_chart` needs.
pub fn tied_firing() -> Firing {
  points: List<Point> = [(0, 10), (340, 1030), (370, 1030), (390, 1000), (490, 850)]
  firing = fired([step("top", 180, 1030, 30)], points)
  Firing.new(firing.schedule, firing.log, read_maturity("temperature,rate\n1000,1\n1300,1"))
}

pub fn tied_chart() -> Chart {
  read_cones("cone,temperature,ramp\na,1030,\nb,1060,\nc,1180,120", tied_firing().rates)
}

// `cone` is as in a file of pieces.
pub fn cone_mug(cone: Str, cones: Chart = chart()) -> Piece {
  read_pieces("name,cone\nmug,{cone}", cones)[0]
}

pub fn at_offset(firing: Firing, offset: Offset) -> Firing {
  firing.on(Shelf { name: "shelf", offset })
}

// To within a hundredth.
pub fn is_about(heat: Heat, expected: Maturity) -> Bool {
  (heat - heat_of(expected)).abs() <= heat_of(0.01)
}

// A program that's carried out, whose log may ripple, lose some readings and end early.
pub data DrawnFiring { program: Program, ripple: Ripple?, gap: (u8, u8), minutes_lost: u8 }

pub fn DrawnFiring.firing(self) -> Firing {
  segments = segments_of(@program)
  steady = fired(segments, carried_out(segments))
  whole = if @ripple is some(kind) { kind.over(steady) } else { steady }
  cut = logged(whole, 0, max(whole.log.intervals.size - @minutes_lost, 1))
  start = Int(@gap.0) * 2
  with_gap(cut, start, min(start + @gap.1, cut.log.intervals.size))
}
