import ./helpers { as_planned, glaze_firing }
import ./maturity { heat_of }

test "a firing's heat is that of its stages" {
  firing = glaze_firing(as_planned)
  expect firing.outcomes.map(outcome => outcome.heat) == [0, heat_of(35), heat_of(20), heat_of(7)]
  expect firing.heat == heat_of(62) and firing.peak == 1200
  expect firing.unknowns == [] and firing.outcomes.all(outcome => outcome.deviations == [])
}

test "a gap away from the peak has a bounded heat" {
  expect glaze_firing(as_planned, gap: (10, 90)).gap_heat == 0
  expect glaze_firing(as_planned, gap: (100, 125)).gap_heat == heat_of(2.5)
}
