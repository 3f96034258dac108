// The heat that's allowed after a log's last reading: what's left of the program, and then cooling.
import ./kiln_log { KilnLog }
import ./maturity { Heat, MaturityTable }
import ./measures { clocked_seconds, is_cut_off_at_end }
import ./outcome { Outcome }
import ./tolerances { Tolerances }
import ./units { Offset, ShelfTemperature, Speed }

// The log ended in the stage `ended_in`. `shares` has the heat that each stage had yet to give.
pub data Tail { ended_in: Size, shares: List<Heat> }

pub fn tail_of(
  outcomes: [Outcome],
  log: KilnLog,
  rates: MaturityTable,
  tolerances: Tolerances,
  offset: Offset,
) -> Tail {
  claim result.shares.size == outcomes.size and result.ended_in < outcomes.size
  claim every share in result.shares { share >= 0 }

  ended_in = outcomes.find_where(
    outcome => outcome.span.end == log.intervals.size or may_go_on(outcome, log, tolerances)
  ) else panic("the last stage ends with the log")
  next = if is_ramp_over(outcomes[ended_in], log, tolerances) { ended_in + 1 } else { ended_in }
  var shares = List.filled(next, Heat(0))
  var kiln = Kiln { temperature: log.readings[log.readings.size - 1].temperature + offset, offset }
  for outcome in outcomes[next..] { shares.push(kiln.finish(outcome, rates, tolerances)) }

  Tail { ended_in, shares }
}

// Whether a stage is unfinished, and the log doesn't show the kiln leaving it. A waver in the last
// few readings puts them in a later stage, and mustn't lose the rest of this one.
fn may_go_on(outcome: Outcome, log: KilnLog, tolerances: Tolerances) -> Bool {
  is_cut_off_at_end(outcome.span, log.readings, tolerances.temperature) and match outcome.stage {
    :ramp(ramp) => ramp.distance_left(outcome.last.temperature) > tolerances.temperature
    :hold(hold) =>
      clocked_seconds(hold, outcome.span, log, tolerances) < tolerances.shortest(hold.seconds)
    :off => true
  }
}

// Whether this is a ramp that reached its target, and was still on it at its last reading.
fn is_ramp_over(outcome: Outcome, log: KilnLog, tolerances: Tolerances) -> Bool {
  :ramp(ramp) = outcome.stage else return false
  readings = log.readings[outcome.span.start..outcome.span.end + 1]
  ramp.distance_left(outcome.last.temperature) <= tolerances.temperature
    and readings.any(reading => ramp.distance_left(reading.temperature) <= 0)
}

// A kiln that does just as it's programmed. `temperature` is that of its shelf at `offset`.
type Kiln { temperature: ShelfTemperature, offset: Offset }

// Carries out what's left of a stage, and returns its heat.
fn Kiln.finish(edit self, outcome: Outcome, rates: MaturityTable, tolerances: Tolerances) -> Heat {
  match outcome.stage {
    :ramp(ramp) => {
      if ramp.distance_left(@temperature - @offset) <= 0 { return 0 }
      @go_to(ramp.target + @offset, ramp.speed else tolerances.cooling, rates)
    }
    :hold(hold) => {
      held = outcome.held else panic("every hold is measured")
      left = hold.seconds - held.time.at_least
      if left <= 0 { return 0 }
      target = hold.target + @offset
      overshoot = @cool_to(target, rates, tolerances)
      @temperature = target
      overshoot + rates.heat_between(target, target, left)
    }
    :off => @cool_to(rates.bottom().temperature, rates, tolerances)
  }
}

fn Kiln.cool_to(
  edit self,
  target: ShelfTemperature,
  rates: MaturityTable,
  tolerances: Tolerances,
) -> Heat {
  if @temperature > target { @go_to(target, tolerances.cooling, rates) } else { 0 }
}

fn Kiln.go_to(edit self, target: ShelfTemperature, speed: Speed, rates: MaturityTable) -> Heat {
  origin = replace(edit @temperature, target)
  rates.heat_between(origin, target, ((target - origin).abs().units * 3600).ceil_div(speed.units))
}
