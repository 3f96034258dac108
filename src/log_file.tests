import ./helpers { real }
import ./kiln_log { Reading }

fn times(rows: Str) -> List<Int> {
  read_log("time,temperature\n{rows}").readings.map(reading => Int(reading.time))
}

fn refusal(rows: Str, limits: ReadingLimits = ReadingLimits {}) -> Text {
  _ = read_log("time,temperature\n{rows}", limits) catch e { return "{e}" }
  "accepted"
}

test "a log may have other columns, blanks, spaces and many decimal places" {
  log = read_log(
    "\u{feff}Temperature, Time ,relay\r\n20.126, 0:00,on\r\n,0:01,\r\n,,\r\n-3,0:02:30,\r\n"
  )
  expect log.readings
    == [Reading { time: 0, temperature: 20.13 }, Reading { time: 150, temperature: -3 }]
}

test "timestamps count from the first reading, and elapsed times stay as they are" {
  expect times("1:00,20\n1:05,21") == [3600, 3900]
  expect times("2027-01-08 23:59,20\n2027-01-09 00:01:30,21") == [0, 150]
  expect times("2027-10-31T02:59:00+02:00,20\n2027-10-31T02:00:00+01:00,21") == [0, 60]
}

test "a bad log is refused, with its line" {
  expect read_log("") fails BadInput { message: "there's no column named time", .. }
  expect refusal("0:00,20") == "a log needs at least two readings"
  expect refusal("0:00,20\n\n0:00,21") == "line 4: {not_later}"
  expect refusal("2027-01-08 10:00,20\n2027-01-08 09:00,21") == "line 3: {not_later}"
  expect refusal("0:00,20\n2027-01-08 09:00,21")
    == "line 3: time must be written as in the first row"
  expect refusal("0:00,20\n2027-01-08 09:00,") == "line 3: time must be written as in the first row"
  expect refusal("5,20") == "line 2: time must be {a_stamp}, not \"5\""
  expect refusal(",20") == "line 2: time is blank"
  expect refusal("0:00,\"20") == "line 2: a quote isn't closed"

  bad = each("9999", "NaN", "inf", "1e300", "hot")
  expect refusal("0:00,{bad}") == "line 2: temperature must be {a_temperature}, not \"{bad}\""
}

fn limited(rows: Str) -> KilnLog { read_log("time,temperature\n{rows}", real) }

test "any number outside the limits is false, however large or near" {
  code = each("0", "2047", "9999", "-999", "3.4e38", "1e999", "-1e999", "0.999", "1400.004")
  log = limited("0:00,20\n0:01,{code}\n0:02,\n0:04,24")
  expect log.readings.map(reading => reading.temperature.units) == [2000, 2100, 2400]
  expect log.false_count == 1
}

test "false readings at either end are blank rows, so timestamps count from the first good one" {
  rows = "0:00,X\n2027-01-08 09:00,X\n2027-01-08 09:05,20\n2027-01-08 09:06,21\n2027-01-08 09:30,X"
  (log, blank) = (limited(rows.replace("X", "0")), limited(rows.replace("X", "")))
  expect log.readings == blank.readings and log.readings[0].time == 0
  expect log.unread_tail == 1440 and blank.unread_tail == 1440
  expect log.false_count == 3 and blank.false_count == 0
}

test "limits excuse only the numbers outside them" {
  expect refusal("0:00,0\n0:01,20\n0:02,0", real) == "a log needs at least two good readings"
  expect refusal("0:00,0\n0:01,20\n0:01,0\n0:03,21", real) == "line 4: {not_later}"
  expect refusal("0:00,-999", ReadingLimits { max: 1400 }).ends_with("not \"-999\"")

  bad = each("ERR", "NaN", "inf", "-inf")
  expect refusal("0:00,{bad}", real) == "line 2: temperature must be {a_temperature}, not \"{bad}\""
}

fn is_cut(rows: Str) -> Bool {
  read_log("time,temperature\n0:00,20\n{rows}", real).has_cut_row
}

test "a last row is cut off just if it has no line ending, and is under half of a recent reading" {
  expect is_cut("0:01,100\n0:16,49.99")
  expect not is_cut("0:01,100\n0:16,50")
  expect not is_cut("0:01,100\n0:16:01,10")
  expect not is_cut("0:01,100\n0:02,10{each("\n", "\r\n", "\n,", "\n0:03,", "\n0:03,0")}")
  expect not read_log("time,temperature\n0:00,{each(0, -5)}\n0:01,-20").has_cut_row
}

test "a cut-off row is told by the last good reading, and isn't counted as false" {
  log = limited("0:00,20\n0:01,100\n0:02,9999\n0:03,\n0:04,10")
  expect log.has_cut_row and log.false_count == 1
  expect log.readings.size == 2 and log.unread_tail == 180
  expect not is_cut("0:01,100\n0:10,0\n0:17,10")
}

test "a row that's cut off is no reading, and one that's out of order is still refused" {
  expect refusal("0:00,100\n0:01,10") == "a log needs at least two readings"
  expect refusal("0:00,20\n0:02,100\n0:0{each(1, 2)},10") == "line 4: {not_later}"
}
