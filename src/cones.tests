// Whole firings, judged by cones.
import ./firing { Firing }
import ./helpers { chart, full_firing, logged, tied_chart, tied_firing, with_gap }
import ./maturity { Maturity, heat_of }
import ./plan_files { read_cones }
import ./report { report }

test "a cone needs the heat of the climb to its temperature" {
  needs: List<Maturity> = [0.95, 11.98, 21.02, 47.31, 69.21, 86.52, 191.80]
  for at, cone in chart().cones {
    expect (cone.heat - heat_of(needs[at])).abs() <= heat_of(0.01)
  }

  expect tied_chart().cones.map(cone => cone.heat) == [heat_of(30), heat_of(60), heat_of(90)]
}

test "a climb isn't rounded to whole seconds" {
  rows = [ChartRow { name: "a", temperature: 1000.01, ramp: 7200 }]
  expect Chart.new(rows, tied_firing().rates).cones[0].heat * 200 == heat_of(1) / 60
}

fn peak_line(firing: Firing, cones: Chart = chart()) -> Text {
  text = report(firing, [], cones)
  text.lines().first_where(line => line.starts_with("Peak")) else panic("a report has one")
}

test "the Peak line ends with the hottest cone that the recorded heat fells" {
  expect peak_line(full_firing()) == "Peak 1220°, recorded heat 71.48, cone 7"
  expect peak_line(tied_firing(), tied_chart()) == "Peak 1030°, recorded heat 60.00, cone b"
}

test "it adds the hottest that the allowed heat could fell, if that's hotter" {
  expect peak_line(logged(full_firing(), 0, 495)).ends_with("58.55, cone 6, perhaps 7")
  expect peak_line(with_gap(full_firing(), 320, 340)).ends_with(", cone 7")
  expect peak_line(with_gap(full_firing(), 450, 470)).ends_with(", cone 6, perhaps more")
}

test "a firing may fell no cone" {
  hot = read_cones("cone,temperature\n7,1239\n10,1285", full_firing().rates)
  expect peak_line(logged(full_firing(), 0, 495), hot).ends_with(", no cone, perhaps 7")
  expect peak_line(logged(full_firing(), 0, 300), hot).ends_with(", no cone, perhaps more")
}
