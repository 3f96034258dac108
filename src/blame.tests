// The stages are 0: climb ramp, 1: top ramp, 2: top hold and 3: kiln off.
import ./helpers { as_planned, glaze_firing, glaze_schedule, log_through, stoneware }
import ./maturity { heat_of }

test "an excess goes to the fewest stages that explain it" {
  // The ramp gives 7 more than planned, and the hold 10 more, though the ramp gives more in all.
  firing = glaze_firing([(220, 1200), (250, 1200), (290, 800)])
  expect for_excess(firing, heat_of(9)) == [2]
  expect for_excess(firing, heat_of(11)) == [1, 2]
}

test "a stage that strayed the other way isn't blamed" {
  firing = glaze_firing([(150, 1200), (180, 1200), (220, 800)])
  expect for_shortfall(firing, heat_of(5)) == [1]
  expect for_excess(firing, heat_of(5)) == [2]
}

test "if the firing went to plan, the stage to reprogram is named" {
  expect for_excess(glaze_firing(as_planned), heat_of(5)) == [1]
  expect for_shortfall(glaze_firing(as_planned), heat_of(5)) == [2]
}

test "a climb that gave out is blamed with the stages that never ran" {
  firing = Firing.new(glaze_schedule(), log_through([(0, 0), (60, 600), (200, 100)]), stoneware())
  expect for_shortfall(firing, heat_of(50)) == [0, 1, 2]
}
