fn segment(name: Str, target: Temperature, hold: Seconds = 0) -> Segment {
  Segment { name, speed: none, target, hold }
}

test "segments become ramps and holds, and then the kiln is off" {
  schedule = Schedule.new([
    segment("climb", 1100),
    segment("top", 1222, 600),
    segment("more", 1222, 60),
    segment("drop", 1000),
  ])
  expect schedule.stages.map(stage => stage.title()).join(", ")
    == "climb ramp, top ramp, top hold, more hold, drop ramp, kiln off"
  expect schedule.peak == 1222
  expect schedule.stages[each(0, 1)] is :ramp(up) and up.is_rising()
  expect schedule.stages[4] is :ramp(down) and not down.is_rising()
}

test "a schedule that's empty, ambiguous or has an idle segment is refused" {
  expect Schedule.new([]) fails :empty
  expect Schedule.new([segment("a", 100), segment("a", 200)]) fails :repeated_name(1)
  expect Schedule.new([segment("a", 100), segment("b", 100)]) fails :does_nothing(1)
}
