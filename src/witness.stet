// A real cone that was fired on a shelf, set beside the heat that the log gives that shelf.
import ./cones { Chart, Cone }
import ./firing { Firing }
import ./maturity { HeatBounds }
import ./units { Offset }

// The hottest cone that fell, and the chart's next, if it has one.
pub data Witness { fell: Cone, standing: Cone? }

// Returns none if the chart has no such cone.
pub fn Witness.named(name: Str, chart: Chart) -> Witness? {
  at = try chart.find(name)
  Witness { fell: chart.cones[at], standing: chart.cones.get(at + 1) }
}

// `too_cool` is a witness that shows less heat than the log does, and `too_hot` more than it
// allows.
pub type Fit = fits | too_cool | too_hot

pub fn Witness.against(self, heat: HeatBounds) -> Fit {
  if @standing is some(next) and heat.least >= next.heat { return :too_cool }
  if heat.most is some(most) and most < @fell.heat { return :too_hot }
  :fits
}

// A witness fits just if the shelf's line in the report allows that cone.
pub proof fn fits_if_line_allows(name: Text, chart: Chart, heat: HeatBounds) {
  claim if chart.find(name) is some(at) {
    Witness.named(name, chart) is some(witness)
      and (witness.against(heat) == :fits) == chart.felled_by(heat).allows(at + 1)
  }
}

const whole_offsets: List<Offset> = List.filled_by(401, at => Offset.units((at - 200) * 100))

// The lowest and highest whole-degree offsets at which the witness would fit, if there are any. A
// hotter offset never gives less heat, so these can be found by halving.
pub fn Witness.fitting_offsets(self, firing: Firing) -> (Offset, Offset)? {
  start =
    whole_offsets.partition_point(offset => @against(firing.heat_bounds_at(offset)) == :too_hot)
  rest = whole_offsets[start..]
  count = rest.partition_point(offset => @against(firing.heat_bounds_at(offset)) == :fits)
  if count == 0 { none } else { (rest[0], rest[count - 1]) }
}
