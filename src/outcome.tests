import ./helpers { log_through, readings_at, stoneware }
import ./maturity { heat_of }
import ./measures { HoldEvidence, hold_time }

const climb = Stage.ramp(Ramp { name: "top", origin: 1000, target: 1200, speed: 120 })
const drop = Stage.ramp(Ramp { name: "drop", origin: 1200, target: 1000, speed: none })
const soak = Stage.hold(Hold { name: "top", target: 1200, seconds: 1200 })

// The stage has all of the log, in a program that begins with a climb.
fn outcome_of(stage: Stage, log: KilnLog) -> Outcome {
  end = log.intervals.size
  spans = [Span { start: 0, end: 0 }, Span { start: 0, end }, Span { start: end, end }]
  Outcome.new(1, [climb, stage, Stage.off], spans, log, stoneware(), Tolerances {}, 0)
}

// The stage has all of the log, and a hold is known to have had no other time.
fn deviations_of(stage: Stage, log: KilnLog) -> List<Deviation> {
  span = Span { start: 0, end: log.intervals.size }
  evidence = HoldEvidence { span, widest: span }
  held: Held? = if stage is :hold(hold) {
    Held { hold, evidence, time: hold_time(hold, evidence, log, Tolerances {}) }
  } else {
    none
  }

  deviations_in(0, [stage], [span], held, log, Tolerances {})
}

fn remarks(stage: Stage, points: [(Int, Int)]) -> Text {
  deviations_of(stage, log_through(points)).map(deviation => deviation.words).join(", ")
}

test "a stage's plan has its length and its heat, unless it runs at full speed" {
  log = log_through([(0, 1100), (1, 1100)])
  expect outcome_of(climb, log).plan == Plan { seconds: 6000, heat: heat_of(35) }
  expect outcome_of(soak, log).plan == Plan { seconds: 1200, heat: heat_of(20) }
  expect outcome_of(drop, log).plan is none

  first = Stage.ramp(Ramp { name: "top", origin: none, target: 1200, speed: 120 })
  expect outcome_of(first, log).plan == Plan { seconds: 3000, heat: heat_of(30) }
}

test "a ramp is judged by its time and by where it got to" {
  expect remarks(climb, [(0, 1000), (each(90, 110), each(1195, 1205))]) == ""
  expect remarks(climb, [(0, 1000), (111, 1200)]) == "slow"
  expect remarks(climb, [(0, 1000), (89, 1200)]) == "fast"
  expect remarks(climb, [(0, 1000), (50, 1194)]) == "fell short"
  expect remarks(climb, [(0, 1000), (100, 1206)]) == "overshot"
  expect remarks(drop, [(0, 1200), (each(1, 500), 1000)]) == ""
  expect remarks(drop, [(0, 1200), (20, 1006)]) == "fell short"
}

test "a hold is judged by its time and its steadiness" {
  expect remarks(soak, [(0, 1195), (each(18, 22), 1205)]) == ""
  expect remarks(soak, [(0, 1200), (17, 1200)]) == "cut short"
  expect remarks(soak, [(0, 1200), (23, 1200)]) == "ran long"
  expect remarks(soak, [(0, 1200), (10, 1206), (20, 1200)]) == "overshot"
  expect remarks(soak, [(0, 1200), (10, 1150), (20, 1200)]) == "cut short, dipped"
}

test "a hold that's all gap may be short" {
  log = KilnLog.new(readings_at([(0, 1200), (20, 1200)]))
  expect deviations_of(soak, log) == [:maybe_short, :has_gap]
}
