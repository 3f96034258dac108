// Writes a firing and its verdicts as text for a person to read.
import printf
import unicode
import ./cones { Chart, Cone, ConeRange, Felled }
import ./firing { Firing }
import ./maturity { Heat, Maturity, heat_of }
import ./outcome { Outcome }
import ./rating { HoldCheck }
import ./shelves { Shelves, no_shelves }
import ./units { Degrees, clock_text }
import ./verdict { Finding, Reason, Verdict }
import ./witness { Witness }

pub fn report(
  firing: Firing,
  verdicts: [Verdict],
  chart: Chart? = none,
  shelves: Shelves = no_shelves,
) -> Text {
  var text = stage_table(firing) + "\n" + summary(firing, chart) + "\n"
  for on_shelf in shelves.firings { text.add(shelf_text(on_shelf, chart)) }
  if not shelves.firings.is_empty() { text.add("\n") }

  for verdict in verdicts {
    text.add("{printf.replace_control_chars(verdict.piece)}: {verdict.rating.words}\n")
    for reason in verdict.reasons { text.add("  {finding_text(firing, reason)}\n") }
    for warning in verdict.warnings { text.add("  warning, {finding_text(firing, warning)}\n") }
  }

  text
}

fn stage_table(firing: Firing) -> Text {
  var rows: List<List<Text>> = [["Stage", "Start", "Took", "Plan", "Ended at", "Heat", "Result"]]
  for outcome in firing.outcomes { rows.push(stage_row(outcome)) }
  unicode.format_table(rows, [:left, :right, :right, :right, :right, :right])
}

fn stage_row(outcome: Outcome) -> List<Text> {
  title = outcome.stage.title()
  plan = outcome.plan.map(planned => clock_text(planned.seconds)) else "-"
  remarks = outcome.deviations.map(deviation => deviation.words).join(", ")
  if outcome.deviations.has(:not_seen) { return [title, "-", "-", plan, "-", "-", remarks] }
  [
    title,
    clock_text(outcome.first.time),
    clock_text(outcome.last.time - outcome.first.time),
    plan,
    degrees(outcome.last.temperature),
    heat_text(outcome.heat, :half_up),
    if remarks.is_empty() { "ok" } else { remarks },
  ]
}

fn summary(firing: Firing, chart: Chart?) -> Text {
  var text = "Peak {totals(firing, chart)}\n"
  if firing.log.false_count > 0 { text.add("False readings: {firing.log.false_count}\n") }
  if firing.log.has_cut_row { text.add("The last row looks cut off, and was left out.\n") }
  last = firing.log.readings[firing.log.readings.size - 1].temperature
  if firing.tail_heat > 0 {
    allowed = heat_text(firing.tail_heat, :up)
    text.add("The log ends at {degrees(last)}, so a heat of {allowed} is allowed for after that.\n")
  } else if firing.rates.heat_between(last, last, 1) > 0 {
    text.add("The log ends at {degrees(last)}, so the heat after that isn't counted.\n")
  }

  text
}

fn shelf_text(firing: Firing, chart: Chart?) -> Text {
  line = "Shelf {printf.replace_control_chars(firing.shelf.name)}: peak {totals(firing, chart)}\n"
  witness = firing.shelf.witness else return line
  "{line}  {witness_text(witness, firing)}\n"
}

fn witness_text(witness: Witness, firing: Firing) -> Text {
  fits = if firing.witness_fit() == :fits { "fits" } else { "doesn't fit" }
  text = "witness {cone_name(witness.fell)} {fits}"
  (lowest, highest) =
    witness.fitting_offsets(firing) else return "{text}; no whole-degree offset in range would fit"
  "{text}; offsets from {number(lowest)} to {number(highest)} would fit"
}

fn totals(firing: Firing, chart: Chart?) -> Text {
  text = "{degrees(firing.shelf_peak())}, recorded heat {heat_text(firing.heat, :half_up)}"
  if chart is some(given) { "{text}, {cones_text(firing, given)}" } else { text }
}

fn cones_text(firing: Firing, chart: Chart) -> Text {
  Felled { at_least, at_most } = chart.felled_by(firing.heat_bounds())
  sure = if at_least == 0 { "no cone" } else { "cone {cone_name(chart.cones[at_least - 1])}" }
  most = at_most else return "{sure}, perhaps more"
  if most > at_least { "{sure}, perhaps {cone_name(chart.cones[most - 1])}" } else { sure }
}

fn cone_name(cone: Cone) -> Text { printf.replace_control_chars(cone.name) }

fn finding_text(firing: Firing, finding: Finding) -> Text {
  stages = finding.stages.map(at => firing.outcomes[at].stage.title()).join(", ")
  "{printf.replace_control_chars(stages)}: {reason_text(finding.reason)}"
}

// Heat is rounded away from the limit that it broke, so that the two never look equal.
fn reason_text(reason: Reason) -> Text {
  match reason {
    :too_much_heat(heat, limit) => {
      "total heat {heat_text(heat, :up)} is over its limit of {limit_text(limit)}"
    }
    :too_little_heat(heat, limit) => {
      "total heat {heat_text(heat, :down)} is under the {limit_text(limit)} it needs"
    }
    :cone_fell(heat, cone) => {
      needs = heat_text(cone.heat, :half_up)
      "total heat {heat_text(heat, :up)} fells cone {cone_name(cone)}, which needs {needs}"
    }
    :cone_stood(heat, cone) => {
      needs = heat_text(cone.heat, if cone.heat - heat < heat_of(0.01) { :up } else { :half_up })
      "total heat {heat_text(heat, :down)} is under the {needs} that cone {cone_name(cone)} needs"
    }
    :too_hot(peak, limit) => "{degrees(peak)} is over its limit of {degrees(limit)}"
    :hold_not_served(check) => hold_text(check)
    :heat_in_doubt(least, most, cones) => "gaps leave {range_text(least, most, cones)}"
    :ended_early(least, most, has_gaps, cones) => {
      leaves = if has_gaps { "and that and its gaps leave" } else { "which leaves" }
      "the log ended too soon, {leaves} {range_text(least, most, cones)}"
    }
    :gaps_near_peak(count, longest) => {
      times = "from {clock_text(longest.start.time)} to {clock_text(longest.end.time)}"
      if count == 1 { return "the log has a gap near the peak, {times}" }
      "the log has {count} gaps near the peak, the longest {times}"
    }
    :starts_near_peak => "the log starts near its peak, so it may have missed the firing"
    :ends_near_peak => "the log ends near its peak, and the kiln may have gone on firing"
    :above_table(top) => "the kiln went above {degrees(top)}, where the maturity table ends"
    :shelf_above_table(top) => "its shelf went above {degrees(top)}, where the maturity table ends"
    :witness_too_cool(cone) =>
      "witness cone {cone_name(cone)} is cooler than the log allows on this shelf"
    :witness_too_hot(cone) =>
      "witness cone {cone_name(cone)} is hotter than the log allows on this shelf"
    :too_steep(speed, limit) => "{degrees(speed)} an hour is over its limit of {degrees(limit)}"
  }
}

fn range_text(least: Heat, most: Heat, cones: ConeRange?) -> Text {
  text = "the heat anywhere from {heat_text(least, :down)} to {heat_text(most, :up)}"
  ConeRange { first, next } = cones else return text
  "{text}, and it needs cone {cone_name(first)} to fall but not cone {cone_name(next)}"
}

fn hold_text(check: HoldCheck) -> Text {
  held = "held {clock_text(check.time.at_least)} of the {clock_text(check.needed)} it needs"
  if check.result == :missed { return held }
  "{held}, and perhaps the rest {check.doubts.map(doubt => doubt.words).join(" or ")}"
}

fn number(value: Degrees) -> Text { value.text().without_trailing_zeros() }
fn degrees(value: Degrees) -> Text { "{number(value)}°" }
fn limit_text(limit: Maturity) -> Text { limit.text().without_trailing_zeros() }

fn heat_text(heat: Heat, rounding: Round) -> Text {
  hundredths = heat.div_round(heat_of(0.01), rounding) else panic("the divisor is positive")
  "{hundredths / 100}.{Int(hundredths % 100).zero_pad(2)}"
}
