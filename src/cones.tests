// Whole firings, judged by cones.
import ./firing { Firing }
import ./helpers {
  chart, cone_mug, full_firing, is_about, logged, mug, said, skipped_firing, tied_chart,
  tied_firing, with_gap,
}
import ./maturity { Maturity, heat_of }
import ./plan_files { read_cones }
import ./report { report }

test "a cone needs the heat of the climb to its temperature" {
  needs: List<Maturity> = [0.95, 11.98, 21.02, 47.31, 69.21, 86.52, 191.80]
  for at, cone in chart().cones { expect is_about(cone.heat, needs[at]) }

  expect tied_chart().cones.map(cone => cone.heat) == [heat_of(30), heat_of(60), heat_of(90)]
}

test "a climb isn't rounded to whole seconds" {
  rows = [ChartRow { name: "a", temperature: 1000.01, ramp: 7200 }]
  expect Chart.new(rows, tied_firing().rates).cones[0].heat * 200 == heat_of(1) / 60
}

fn peak_line(firing: Firing, cones: Chart = chart()) -> Text {
  text = report(firing, [], cones)
  text.lines().first_where(line => line.starts_with("Peak")) else panic("a report has one")
}

test "the Peak line ends with the hottest cone that the recorded heat fells" {
  expect peak_line(full_firing()) == "Peak 1220°, recorded heat 71.48, cone 7"
  expect peak_line(tied_firing(), tied_chart()) == "Peak 1030°, recorded heat 60.00, cone b"
}

test "the Peak line adds the hottest cone that the allowed heat could fell, if that's hotter" {
  expect peak_line(logged(full_firing(), 0, 495)).ends_with("58.55, cone 6, perhaps 7")
  expect peak_line(with_gap(full_firing(), 320, 340)).ends_with(", cone 7")
  expect peak_line(with_gap(full_firing(), 450, 470)).ends_with(", cone 6, perhaps more")
}

test "a firing may fell no cone" {
  hot = read_cones("cone,temperature\n7,1239\n10,1285", full_firing().rates)
  expect peak_line(logged(full_firing(), 0, 495), hot).ends_with(", no cone, perhaps 7")
  expect peak_line(logged(full_firing(), 0, 300), hot).ends_with(", no cone, perhaps more")
}

test "a piece needs its first cone to fall, and the one after its last to stand" {
  firing = full_firing()
  expect said(firing, cone_mug(each("7", "5 to 7"))) == "in range"
  expect said(firing, cone_mug("8"))
    == "underfired; top hold: total heat 71.47 is under the 86.52 that cone 8 needs"
  expect said(firing, cone_mug("6"))
    == "overfired; top ramp: total heat 71.48 fells cone 7, which needs 69.21"
  expect said(firing, cone_mug("04"))
    .starts_with("overfired; top ramp: total heat 71.48 fells cone 4,")
}

test "a cone falls at exactly its heat, though a heat limit is still kept there" {
  expect said(tied_firing(), cone_mug("a", tied_chart()))
    == "overfired; top hold: total heat 60.00 fells cone b, which needs 60.00"
  expect said(tied_firing(), each(cone_mug("b", tied_chart()), mug(30, 60))) == "in range"
}

test "a doubt about the heat names the cones" {
  expect said(logged(full_firing(), 0, 495), cone_mug("6"))
    == "uncertain; top hold: the log ended too soon, which leaves the heat anywhere from 58.54 to 85.70, "
      + "and it needs cone 6 to fall but not cone 7"
}

test "a cone that fell is no substitute for the hold" {
  expect said(skipped_firing(), cone_mug("6"))
    == "underfired; top hold: held 0:00 of the 0:13:30 it needs"
}
