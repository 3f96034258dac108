// How quickly clay matures at each temperature, and the heat that this adds up to over time.
import ./kiln_log { Interval }
import ./units { Seconds, Temperature }

pub type SixPlaces = Decimal(6)

// The maturity that clay gains in a minute. The limit leaves room for exact totals.
pub type Rate = SixPlaces where 0 <= it <= 1_000_000_000

// An amount of maturity as people write it: a minute at a rate of 1 gives 1.
pub type Maturity = SixPlaces where it >= 0

// The same in millionths of a rate times seconds, so that no interval's share has to be rounded.
pub type Heat = i128

pub fn heat_of(maturity: Maturity) -> Heat { i128(maturity.units) * 60 }

pub data Row { temperature: Temperature, rate: Rate }

// The rate follows a straight line from each row to the next. Below the first row it's 0, and above
// the last it's only known to be at least the last row's.
pub type MaturityTable { rows: List<Row> } where rows.size >= 2

// `row` counts from 0.
pub type TableError = too_short | out_of_order(row: Size) | rate_falls(row: Size)

// A falling rate is refused, since the bounds on unknown heat rely on hotter never being slower.
pub fn MaturityTable.new(rows: [Row]) -> MaturityTable fails TableError {
  if rows.size < 2 { fail :too_short }
  for at in 1..rows.size {
    if rows[at].temperature <= rows[at - 1].temperature { fail :out_of_order(at) }
    if rows[at].rate < rows[at - 1].rate { fail :rate_falls(at) }
  }

  MaturityTable { rows }
}

pub fn MaturityTable.top(self) -> Row { @rows[@rows.size - 1] }

// The heat of an interval, if the temperature moved steadily from one reading to the next.
pub fn MaturityTable.heat_in(self, interval: Interval) -> Heat {
  @heat_between(interval.start.temperature, interval.end.temperature, interval.seconds())
}

// The heat of going steadily from one temperature to another, in either direction.
pub fn MaturityTable.heat_between(self, a: Temperature, b: Temperature, seconds: Seconds) -> Heat {
  claim result >= 0

  rate = if a == b { @rate_at(a) } else { @mean_rate(min(a, b), max(a, b)) }
  i128(rate.units) * seconds
}

fn MaturityTable.rate_at(self, temperature: Temperature) -> Rate {
  above = @rows.partition_point(row => row.temperature <= temperature)
  if above == 0 { return 0 }
  if above == @rows.size { return @top().rate }

  (low, high) = (@rows[above - 1], @rows[above])
  rise = i128((high.rate - low.rate).units) * (temperature - low.temperature).units
  low.rate + Rate.units(Int(rise / (high.temperature - low.temperature).units))
}

// This follows every row between the two. Rates climb so steeply that the mean of just the ends
// would overstate the heat of a sparse log.
fn MaturityTable.mean_rate(self, low: Temperature, high: Temperature) -> Rate {
  require low < high

  if high <= @rows[0].temperature { return 0 }
  var corner = @row_at(max(low, @rows[0].temperature)), twice_area: i128 = 0
  for row in @rows[@rows.partition_point(each_row => each_row.temperature <= low)..] {
    if row.temperature >= high { break }
    twice_area += twice_area_between(corner, row)
    corner = row
  }

  twice_area += twice_area_between(corner, @row_at(high))
  Rate.units(Int(twice_area / (2 * (high - low).units)))
}

fn MaturityTable.row_at(self, temperature: Temperature) -> Row {
  Row { temperature, rate: @rate_at(temperature) }
}

fn twice_area_between(low: Row, high: Row) -> i128 {
  i128((low.rate + high.rate).units) * (high.temperature - low.temperature).units
}
