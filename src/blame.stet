// Finds the stages that are responsible for too much heat, or too little. Each result is a list of
// indexes into the firing's outcomes, in schedule order, and is never empty.
import ./firing { Firing }
import ./maturity { Heat }
import ./outcome { Outcome }

// If the stages that strayed don't explain the excess, the one that gave the most heat shares it.
pub fn for_excess(firing: Firing, excess: Heat) -> List<Size> {
  claim result.size > 0

  shares = firing.outcomes.map(outcome => heat_over_plan(outcome))
  blamed = explain(excess, shares, firing.stage_with_most_heat())
  firing.stages_where((at, _) => blamed.has(at))
}

// If the stages that strayed don't explain the shortfall, the last one at the planned peak shares
// it, or the last ramp to that peak if it's only the shelf that was too cool. A climb that gave out
// is always named, even if it was too cool to have heat of its own.
pub fn for_shortfall(firing: Firing, shortfall: Heat) -> List<Size> {
  claim result.size > 0

  spares_hold = is_due_to_shelf(firing, shortfall)
  peak = firing.schedule.stages.find_last_where(
    stage => stage.target() == firing.schedule.peak and not (spares_hold and stage is :hold(_))
  ) else panic("the peak is some ramp's target")
  shares = List.filled_by(firing.outcomes.size, at => heat_under_plan(firing, at))
  blamed = explain(shortfall, shares, peak)
  firing.stages_where((at, outcome) => blamed.has(at) or gave_out(outcome))
}

// Whether there would have been no shortfall at the thermocouple.
fn is_due_to_shelf(firing: Firing, shortfall: Heat) -> Bool {
  if firing.shelf.offset >= 0 { return false }
  most = firing.heat_bounds_at(0).most else return true
  most >= firing.most_heat() + shortfall
}

fn gave_out(outcome: Outcome) -> Bool {
  outcome.stage is :ramp(ramp) and ramp.is_rising() and outcome.deviations.has(:fell_short)
}

// This is 0 for a stage that kept within its tolerances, or that has no plan to compare with.
fn heat_over_plan(outcome: Outcome) -> Heat {
  plan = outcome.plan else return 0
  if outcome.deviations.all(found => found == :has_gap) { 0 } else { outcome.heat - plan.heat }
}

// A stage that the log's end cut off has been allowed the rest of its heat. It hasn't strayed if
// that brings it as near to its plan as the timing has to be.
fn heat_under_plan(firing: Firing, at: Size) -> Heat {
  (outcome, allowed) = (firing.outcomes[at], firing.tail.shares[at])
  under = -heat_over_plan(outcome) - allowed
  is_as_planned = allowed > 0
    and outcome.plan is some(plan)
    and under * 100 <= plan.heat * firing.tolerances.timing
  if is_as_planned { 0 } else { under }
}

// The fewest stages whose shares add up to `amount`, or else all that have a share, and `fallback`.
fn explain(amount: Heat, shares: [Heat], fallback: Size) -> Set<Size> {
  claim result.has(fallback) or any at in 0..shares.size { result.has(at) }

  var blamed = Set<Size>(), left = amount
  for at in List.filled_by(shares.size, index => index).sorted_by(index => -shares[index]) {
    if shares[at] <= 0 { break }
    blamed.add(at)
    left -= shares[at]
    if left <= 0 { return blamed }
  }

  blamed.add(fallback)
  blamed
}
