// A chart of cones, and the heat that fells each one.
import ./maturity { Heat, HeatBounds, MaturityTable }
import ./units { Speed, Temperature }

// A cone as its maker lists it: climbing at `ramp`, it falls at `temperature`.
pub data ChartRow { name: Text, temperature: Temperature, ramp: Speed = 60 }

// It falls once it has this heat.
pub data Cone { name: Text, heat: Heat }

// Coolest first.
pub type Chart { pub readonly cones: List<Cone> } where cones.size > 0
  claim every later in 0..@cones.size {
    every earlier in 0..later { @cones[earlier].heat < @cones[later].heat }
  }

// `row` counts from 0.
pub type ChartError =
  | empty
  | repeated_name(row: Size)
  | above_table(row: Size)
  | needs_no_heat(row: Size)
  | out_of_order(row: Size)

// `rates` has to be the table of the firing that the chart will be used on.
pub fn Chart.new(rows: [ChartRow], rates: MaturityTable) -> Chart fails ChartError {
  if rows.is_empty() { fail :empty }
  var cones = List<Cone>(), names = Set<Text>()
  for at, row in rows {
    if names.has(row.name) { fail :repeated_name(at) }
    if row.temperature > rates.top().temperature { fail :above_table(at) }
    heat = heat_to_fell(row, rates)
    if heat == 0 { fail :needs_no_heat(at) }
    if cones.last() is some(before) and heat <= before.heat { fail :out_of_order(at) }

    cones.push(Cone { name: row.name, heat })
    names.add(row.name)
  }

  Chart { cones }
}

// The climb may not take a whole number of seconds, so its heat is scaled from an hour's.
fn heat_to_fell(row: ChartRow, rates: MaturityTable) -> Heat {
  start = rates.bottom().temperature
  if row.temperature <= start { return 0 }
  scaled = rates.heat_between(start, row.temperature, 3600) * (row.temperature - start).units
  (scaled + row.ramp.units - 1) / row.ramp.units
}

pub fn Chart.find(self, name: Str) -> Size? { @cones.find_where(cone => cone.name == name) }

// The cones that a piece is fired to: `first` has to fall, and `next` has to stay standing.
pub data ConeRange { first: Cone, next: Cone } where first.heat < next.heat

pub type RangeError = no_such_cone(name: Text) | backward | ends_at_last

// From the cone `first` to the cone `last`, which may be the same one.
pub fn Chart.range(self, first: Str, last: Str) -> ConeRange fails RangeError {
  start = @find(first) else fail :no_such_cone(first)
  end = @find(last) else fail :no_such_cone(last)
  if start > end { fail :backward }
  next = @cones.get(end + 1) else fail :ends_at_last
  ConeRange { first: @cones[start], next }
}

// How many of a chart's cones fell, counting from its coolest. `at_most` is none if the heat has no
// known bound.
pub data Felled { at_least: Size, at_most: Size? }

pub fn Chart.felled_by(self, heat: HeatBounds) -> Felled {
  Felled {
    at_least: @count_felled(heat.least),
    at_most: heat.most.map(most => @count_felled(most)),
  }
}

fn Chart.count_felled(self, heat: Heat) -> Size {
  @cones.partition_point(cone => cone.heat <= heat)
}
