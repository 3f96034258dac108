// Reads a temperature log from CSV with the columns time and temperature.
import time
import ./kiln_log { KilnLog, Reading }
import ./sheet { BadInput, Sheet }
import ./units { Seconds, a_temperature, read_clock, read_temperature }

type Style = elapsed | local | with_offset
data Stamp { style: Style, seconds: Int }

const a_stamp = "H:MM, H:MM:SS or like 2027-01-08 09:30:00"
const not_later = "time must be at least a second later than in the row before"

pub fn read_log(text: Str) -> KilnLog fails BadInput {
  var rows = Sheet.new(text, ["time", "temperature"])
  var readings = List<Reading>(), lines = List<Size>()
  var first: Stamp? = none, last_missed: Seconds = 0
  while rows.next() {
    stamp = rows.required("time", a_stamp, read_stamp)

    // A blank is a reading that was missed, and the log begins with the first that wasn't.
    logged = rows.optional("temperature", a_temperature, read_temperature)
    if logged is none and readings.is_empty() { continue }
    origin = first else stamp
    first = origin
    if stamp.style != origin.style {
      fail rows.problem("time must be written as in the first row")
    }

    elapsed = if stamp.style == :elapsed { stamp.seconds } else { stamp.seconds - origin.seconds }
    seconds = Seconds.of(elapsed) else fail rows.problem(not_later)
    temperature = logged else {
      last_missed = max(last_missed, seconds)
      continue
    }

    readings.push(Reading { time: seconds, temperature })
    lines.push(rows.line())
  }

  KilnLog.new(readings, last_missed) catch e {
    fail match e {
      :too_short => BadInput { line: none, message: "a log needs at least two readings" }
      :out_of_order(at) => BadInput { line: lines[at], message: not_later }
    }
  }
}

fn read_stamp(text: Str) -> Stamp? {
  if read_clock(text) is some(seconds) { return Stamp { style: :elapsed, seconds } }
  joined = text.replace(" ", "T")
  if time.parse(joined) is some(moment) {
    return Stamp { style: :with_offset, seconds: moment.seconds() }
  }

  // Only differences matter, so any zone will do for a local time. Its seconds are optional.
  moment = try (time.parse("{joined}Z") else time.parse("{joined}:00Z"))
  Stamp { style: :local, seconds: moment.seconds() }
}
