// The quantities of a firing. All are exact, so no limit is met or missed by a float's rounding.

// A temperature, or a difference of two. Any scale will do, if all the inputs share it.
pub type Degrees = Decimal(2)

// From absolute zero to well past any kiln, even in Fahrenheit. This keeps out a logger's error
// codes, such as 9999.
pub type Temperature = Degrees where -460 <= it <= 5000

// How much hotter a shelf is than the kiln's thermocouple.
pub type Offset = Degrees where -200 <= it <= 200

pub const max_offset: Offset = 200

// A temperature plus an offset.
pub type ShelfTemperature = Degrees where -660 <= it <= 5200

// How far from a temperature still counts.
pub type Margin = Degrees where 0 <= it <= 5000

// Degrees an hour, whether up or down.
pub type Speed = Degrees where it > 0

// Wide enough for the time between any two timestamps.
pub type Seconds = Int where 0 <= it <= 1_000_000_000_000

pub const a_temperature = "a number from -460 to 5000"

// Rounds to a hundredth of a degree, since loggers often write more places than they can measure.
pub fn temperature_of(number: F64) -> Temperature? {
  Temperature.of(try Degrees.from_float(number, :half_even))
}

// The nearest float, which is also what its own digits would be read as. A factor is applied while
// the hundredths are still whole, so that the product is rounded only once.
pub fn as_float(degrees: Degrees, times: F64 = 1.0) -> F64 { times * F64(degrees.units) / 100.0 }

pub fn read_temperature(text: Str) -> Temperature? { temperature_of(try text.to_float()) }

pub const an_offset = "a number from -200 to 200"

pub fn read_offset(text: Str) -> Offset? { Offset.of(try read_degrees(text)) }

pub const a_speed = "a number of degrees an hour, above 0"

pub fn read_speed(text: Str) -> Speed? { Speed.of(try read_degrees(text)) }

fn read_degrees(text: Str) -> Degrees? { Degrees.from_float(try text.to_float(), :half_even) }

// Reads H:MM or H:MM:SS. A bare number is refused, since it could be seconds, minutes or hours.
pub fn read_clock(text: Str) -> Seconds? {
  (hours_text, rest) = text.cut(':')
  (minutes_text, seconds_text) = (try rest).cut(':')
  hours = try Seconds.of(try hours_text.parse_digits(10))
  minutes = try read_sixtieths(minutes_text)
  seconds = try read_sixtieths(seconds_text else "00")
  Seconds.of(hours * 3600 + minutes * 60 + seconds)
}

type Sixtieths = Int where 0 <= it < 60

fn read_sixtieths(text: Str) -> Sixtieths? {
  if text.size != 2 { return none }
  Sixtieths.of(try text.parse_digits(10))
}

// Writes H:MM, or H:MM:SS if there are odd seconds.
pub fn clock_text(seconds: Int) -> Text {
  require seconds >= 0

  text = "{seconds / 3600}:{(seconds / 60 % 60).zero_pad(2)}"
  if seconds % 60 == 0 { text } else { "{text}:{(seconds % 60).zero_pad(2)}" }
}

test "a time reads back as it was written" (seconds: Seconds) {
  expect read_clock(clock_text(seconds)) == seconds
}

test "times are hours, minutes and perhaps seconds" {
  expect read_clock("26:05") == 93_900
  expect read_clock("0:01:30") == 90
  expect read_clock(each("", "90", "1:5", "1:60", "-1:00", "1:00:", "1:00:00:00")) is none
  expect read_clock("999999999999:00") is none
}
