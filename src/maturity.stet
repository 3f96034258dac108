// How quickly clay matures at each temperature, and the heat that this adds up to over time.
part proofs/maturity

import ./kiln_log { Interval }
import ./units { Offset, Seconds, ShelfTemperature, Temperature }

pub type SixPlaces = Decimal(6)

// The maturity that clay gains in a minute. The limit leaves room for exact totals.
pub type Rate = SixPlaces where 0 <= it <= 1_000_000_000

// An amount of maturity as people write it: a minute at a rate of 1 gives 1.
pub type Maturity = SixPlaces where it >= 0

// The same in millionths of a rate times seconds, so that no interval's share has to be rounded.
pub type Heat = i128

pub fn heat_of(maturity: Maturity) -> Heat { i128(maturity.units) * 60 }

// The heat that was recorded, and the most that there can have been, if that has a known bound.
pub data HeatBounds { least: Heat, most: Heat? }

pub data Row { temperature: Temperature, rate: Rate }

// The rate follows a straight line from each row to the next. Below the first row it's 0, and above
// the last it's only known to be at least the last row's.
pub type MaturityTable { rows: List<Row> } where rows.size >= 2
  claim climbs(@rows)

spec fn climbs(rows: [Row]) -> Bool {
  every later in 0..rows.size {
    every earlier in 0..later {
      rows[earlier].temperature < rows[later].temperature and rows[earlier].rate <= rows[later].rate
    }
  }
}

// The rate in millionths, rounded down, at a temperature in hundredths of a degree.
pub spec fn MaturityTable.rate_for(self, hundredths: Int) -> Int {
  at = @rows.find_last_where(row => row.temperature.units <= hundredths) else return 0
  low = @rows[at]
  high = @rows.get(at + 1) else return low.rate.units
  low.rate.units + (high.rate.units - low.rate.units) * (hundredths - low.temperature.units) / (
    high.temperature.units - low.temperature.units
  )
}

// Twice the area under the rate, from the row `at` to the next, as far as it's within low..high.
spec fn MaturityTable.twice_area_from(self, at: Int, low: Int, high: Int) -> Int {
  start = max(@rows.get(at)?.temperature.units else high, low)
  end = min(@rows.get(at + 1)?.temperature.units else high, high)
  if start < end { (@rate_for(start) + @rate_for(end)) * (end - start) } else { 0 }
}

// The mean of the rate over low..high, rounded down.
pub spec fn MaturityTable.mean_for(self, low: Int, high: Int) -> Int {
  if high <= low { return @rate_for(low) }
  range_list(0, @rows.size).sum(at => @twice_area_from(at, low, high)) / (2 * (high - low))
}

pub proof fn hotter_is_never_slower(rates: MaturityTable, cooler: Int, hotter: Int) {
  require cooler <= hotter
  claim 0 <= rates.rate_for(cooler) <= rates.rate_for(hotter)
}

pub proof fn hotter_has_no_lower_mean(rates: MaturityTable, low: Int, high: Int, rise: Int) {
  require low <= high and rise >= 0
  claim rates.mean_for(low, high) <= rates.mean_for(low + rise, high + rise)

  if low < high { rise_loses_no_area(rates, low, high, rise) }
}

// `row` counts from 0.
pub type TableError = too_short | out_of_order(row: Size) | rate_falls(row: Size)

// A falling rate is refused, since the bounds on unknown heat rely on hotter never being slower.
pub fn MaturityTable.new(rows: [Row]) -> MaturityTable fails TableError {
  claim succeeds == (rows.size >= 2 and climbs(rows))
  claim if succeeds { result.rows == rows }

  if rows.size < 2 { fail :too_short }
  for at in 1..rows.size {
    if rows[at].temperature <= rows[at - 1].temperature { fail :out_of_order(at) }
    if rows[at].rate < rows[at - 1].rate { fail :rate_falls(at) }
  }

  MaturityTable { rows }
}

pub fn MaturityTable.bottom(self) -> Row { @rows[0] }
pub fn MaturityTable.top(self) -> Row { @rows[@rows.size - 1] }

// The heat of an interval, if the temperature moved steadily from one reading to the next.
pub fn MaturityTable.heat_in(self, interval: Interval, offset: Offset) -> Heat {
  Interval { start, end } = interval
  @heat_between(start.temperature + offset, end.temperature + offset, interval.seconds())
}

// The heat of going steadily from one temperature to another, in either direction.
pub fn MaturityTable.heat_between(
  self,
  a: ShelfTemperature,
  b: ShelfTemperature,
  seconds: Seconds,
) -> Heat {
  spec low = min(a.units, b.units)
  spec high = max(a.units, b.units)

  claim result >= 0
  claim result == @mean_for(low, high) * seconds

  // It's never less than staying at the cooler end would give, nor more than at the hotter.
  claim @rate_for(low) * seconds <= result <= @rate_for(high) * seconds by {
    mean_is_bounded(self, low, high)
  }

  rate = if a == b { @rate_at(a) } else { @mean_rate(min(a, b), max(a, b)) }
  i128(rate.units) * seconds
}

fn MaturityTable.rate_at(self, temperature: ShelfTemperature) -> Rate {
  claim result.units == @rate_for(temperature.units)

  above = @rows.partition_point(row => row.temperature <= temperature)
  if above == 0 { return 0 }
  if above == @rows.size { return @top().rate }

  (low, high) = (@rows[above - 1], @rows[above])
  rise = i128((high.rate - low.rate).units) * (temperature - low.temperature).units
  low.rate + Rate.units(Int(rise / (high.temperature - low.temperature).units))
}

// This follows every row between the two. Rates climb so steeply that the mean of just the ends
// would overstate the heat of a sparse log.
fn MaturityTable.mean_rate(self, low: ShelfTemperature, high: ShelfTemperature) -> Rate {
  require low < high
  claim result.units == @mean_for(low.units, high.units)

  if high <= @rows[0].temperature { return 0 }
  var corner = @corner_at(max(low, @rows[0].temperature)), twice_area: i128 = 0
  first = @rows.partition_point(row => row.temperature <= low)
  spec var strip = max(first - 1, 0)  // The row that `corner` is on, or follows.
  for passed, row in @rows[first..] {
    invariant strip == max(first + passed - 1, 0)
    invariant corner.temperature == max(low, @rows[strip].temperature)
    invariant corner.temperature < high and corner.rate.units == @rate_for(corner.temperature.units)
    invariant twice_area
      == range_list(0, strip).sum(at => @twice_area_from(at, low.units, high.units))

    if row.temperature >= high { break }
    next = Corner { temperature: row.temperature, rate: row.rate }
    twice_area += twice_area_between(corner, next)
    corner = next
    spec strip = first + passed
  }

  twice_area += twice_area_between(corner, @corner_at(high))
  prove twice_area
    == range_list(0, strip + 1).sum(at => @twice_area_from(at, low.units, high.units))
  proof no_area_above(self, strip + 1, @rows.size, low.units, high.units)
  Rate.units(Int(twice_area / (2 * (high - low).units)))
}

// A point on the table's curve, which may be past its last row.
data Corner { temperature: ShelfTemperature, rate: Rate }

fn MaturityTable.corner_at(self, temperature: ShelfTemperature) -> Corner {
  Corner { temperature, rate: @rate_at(temperature) }
}

fn twice_area_between(low: Corner, high: Corner) -> i128 {
  i128((low.rate + high.rate).units) * (high.temperature - low.temperature).units
}
