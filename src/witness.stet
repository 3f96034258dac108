// A real cone that was fired on a shelf, set beside the heat that the log gives that shelf.
import ./cones { Chart, Cone }
import ./maturity { HeatBounds }

// The hottest cone that fell, and the chart's next, if it has one.
pub data Witness { fell: Cone, standing: Cone? }

// Returns none if the chart has no such cone.
pub fn Witness.named(name: Str, chart: Chart) -> Witness? {
  at = try chart.find(name)
  Witness { fell: chart.cones[at], standing: chart.cones.get(at + 1) }
}

// `too_cool` is a witness that shows less heat than the log does, and `too_hot` more than it
// allows.
pub type Fit = fits | too_cool | too_hot

pub fn Witness.against(self, heat: HeatBounds) -> Fit {
  if @standing is some(next) and heat.least >= next.heat { return :too_cool }
  if heat.most is some(most) and most < @fell.heat { return :too_hot }
  :fits
}
