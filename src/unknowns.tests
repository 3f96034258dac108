import ./firing { Firing }
import ./helpers {
  as_planned, glaze_firing, glaze_schedule, log_through, readings_at, step, stoneware,
}
import ./schedule { Schedule }

test "a gap matters if it's long and comes near the peak" {
  expect glaze_firing(as_planned, gap: (200, 215)).unknowns == []
  expect glaze_firing(as_planned, gap: (200, 216)).unknowns == [:gap_near_peak(200)]
  expect glaze_firing(as_planned, gap: (100, 149)).unknowns == []
  expect glaze_firing(as_planned, gap: (100, 150)).unknowns == [:gap_near_peak(100)]
}

test "a gap that hides the whole peak is near it" {
  expect glaze_firing(as_planned, gap: (50, 255)).unknowns.has(:gap_near_peak(50))
}

test "a gap that hides a second, higher peak is near the peak" {
  schedule = Schedule.new([step("one", none, 900), step("dip", none, 500), step("two", none, 1200)])
  log = KilnLog.new(readings_at([(0, 20), (10, 900), (20, 500), (600, 450), (610, 300)]))
  expect Firing.new(schedule, log, stoneware()).unknowns == [:gap_near_peak(2)]
}

test "a log that stops while the kiln may still be firing is open-ended" {
  expect glaze_firing([(110, 1020)]).unknowns == [:ends_near_peak]
  expect glaze_firing([(200, 1200)]).unknowns == [:ends_near_peak]
  expect glaze_firing([(200, 1200), (each(210, 240), 1200)]).unknowns == [:ends_near_peak]
  expect glaze_firing([(200, 1200), (220, 1200), (230, 1220)]).unknowns == [:ends_near_peak]
}

test "a log is open-ended if its last hold may be short, or its last climb is unfinished" {
  expect glaze_firing([(200, 1200), (217, 1200)]).unknowns == [:ends_near_peak]

  schedule = Schedule.new([step("top", 600, 1200)])
  expect Firing.new(schedule, log_through([(0, 0), (115, 1150)]), stoneware()).unknowns
    == [:ends_near_peak]
}

test "a log that stops with the program, or once the kiln has cooled, is whole" {
  expect glaze_firing([(200, 1200), (220, 1200)]).unknowns == []
  expect glaze_firing([(150, 1100), (170, 900)]).unknowns == []
}

test "a log that starts near the peak, or after it, is open-ended" {
  log = log_through([(0, each(1150, 700)), (100, 100)])
  expect Firing.new(glaze_schedule(), log, stoneware()).unknowns == [:starts_near_peak]
}

test "the table says nothing of the heat above its last row" {
  expect glaze_firing([(200, 1300), (260, 800)]).unknowns == []
  expect glaze_firing([(200, 1301), (260, 800)]).unknowns == [:above_table(1300)]
}
