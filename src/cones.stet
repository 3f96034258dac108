// A chart of cones, and the heat that fells each one.
import ./maturity { Heat, HeatBounds, MaturityTable }
import ./units { Speed, Temperature }

// A cone as its maker lists it: climbing at `ramp`, it falls at `temperature`.
pub data ChartRow { name: Text, temperature: Temperature, ramp: Speed = 60 }

// It falls once it has this heat.
pub data Cone { name: Text, heat: Heat }

// Coolest first.
pub type Chart { pub readonly cones: List<Cone> } where cones.size > 0
  claim every later in 0..@cones.size {
    every earlier in 0..later { @cones[earlier].heat < @cones[later].heat }
  }

// `row` counts from 0.
pub type ChartError =
  | empty
  | repeated_name(row: Size)
  | above_table(row: Size)
  | needs_no_heat(row: Size)
  | out_of_order(row: Size)

// The table's mean rate over the climb times the climb's length, rounded up.
pub spec fn heat_of_climb(row: ChartRow, rates: MaturityTable) -> Int {
  (start, end) = (rates.bottom().temperature.units, row.temperature.units)
  (rates.mean_for(start, end) * 3600 * max(end - start, 0)).ceil_div(row.ramp.units)
}

spec fn is_refused(rows: [ChartRow], at: Int, rates: MaturityTable) -> Bool {
  row = rows.get(at) else return false
  row.temperature > rates.top().temperature
    or heat_of_climb(row, rates) == 0
    or (rows.get(at - 1) is some(before)
      and heat_of_climb(row, rates) <= heat_of_climb(before, rates))
    or any earlier in 0..at { rows[earlier].name == row.name }
}

// `rates` has to be the table of the firing that the chart will be used on.
pub fn Chart.new(rows: [ChartRow], rates: MaturityTable) -> Chart fails ChartError {
  claim fails == (rows.is_empty() or any at in 0..rows.size { is_refused(rows, at, rates) })
  claim if succeeds {
    result.cones.size == rows.size and every at, cone in result.cones {
      cone.name == rows[at].name and cone.heat == heat_of_climb(rows[at], rates)
    }
  }

  if rows.is_empty() { fail :empty }
  var cones = List<Cone>(), names = Set<Text>()
  for at, row in rows {
    invariant every name: Text {
      names.has(name) == any earlier in 0..at { rows[earlier].name == name }
    }

    if names.has(row.name) { fail :repeated_name(at) }
    if row.temperature > rates.top().temperature { fail :above_table(at) }
    heat = heat_to_fell(row, rates)
    if heat == 0 { fail :needs_no_heat(at) }
    if cones.last() is some(before) and heat <= before.heat { fail :out_of_order(at) }

    cones.push(Cone { name: row.name, heat })
    names.add(row.name)
  }

  Chart { cones }
}

// The climb may not take a whole number of seconds, so its heat is scaled from an hour's.
fn heat_to_fell(row: ChartRow, rates: MaturityTable) -> Heat {
  claim result == heat_of_climb(row, rates)

  start = rates.bottom().temperature
  if row.temperature <= start { return 0 }
  scaled = rates.heat_between(start, row.temperature, 3600) * (row.temperature - start).units
  (scaled + row.ramp.units - 1) / row.ramp.units
}

pub fn Chart.find(self, name: Str) -> Size? { @cones.find_where(cone => cone.name == name) }

// The cones that a piece is fired to: `first` has to fall, and `next` has to stay standing.
pub data ConeRange { first: Cone, next: Cone } where first.heat < next.heat

pub type RangeError = no_such_cone(name: Text) | backward | ends_at_last

// From the cone `first` to the cone `last`, which may be the same one.
pub fn Chart.range(self, first: Str, last: Str) -> ConeRange fails RangeError {
  claim succeeds
    == (@find(first) is some(from) and @find(last) is some(to) and from <= to < @cones.size - 1)
  claim if succeeds {
    result.first.name == first
      and @cones.has(result.first)
      and any at in 1..@cones.size { @cones[at - 1].name == last and @cones[at] == result.next }
  }

  start = @find(first) else fail :no_such_cone(first)
  end = @find(last) else fail :no_such_cone(last)
  if start > end { fail :backward }
  next = @cones.get(end + 1) else fail :ends_at_last
  ConeRange { first: @cones[start], next }
}

// How many of a chart's cones fell, counting from its coolest. `at_most` is none if the heat has no
// known bound.
pub data Felled { at_least: Size, at_most: Size? }

// Whether it may be that just this many fell.
pub spec fn Felled.allows(self, count: Int) -> Bool { @at_least <= count <= (@at_most else count) }

pub fn Chart.felled_by(self, heat: HeatBounds) -> Felled {
  claim result.at_least <= @cones.size
  claim every at, cone in @cones { (at < result.at_least) == (heat.least >= cone.heat) }
  claim (result.at_most is none) == (heat.most is none)
  claim if result.at_most is some(count) and heat.most is some(most) {
    count <= @cones.size and every at, cone in @cones { (at < count) == (most >= cone.heat) }
  }

  Felled {
    at_least: @count_felled(heat.least),
    at_most: heat.most.map(most => @count_felled(most)),
  }
}

fn Chart.count_felled(self, heat: Heat) -> Size {
  @cones.partition_point(cone => cone.heat <= heat)
}
