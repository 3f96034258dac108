// Reads a temperature log from CSV with the columns time and temperature.
import time
import ./kiln_log { Entry, KilnLog }
import ./reading_limits { ReadingLimits }
import ./sheet { BadInput, Sheet }
import ./tolerances { Tolerances }
import ./units { Seconds, Temperature, a_temperature, read_clock, temperature_of }

type Style = elapsed | local | with_offset
data Stamp { style: Style, seconds: Int }

// A temperature's cell that isn't blank. `good` is none if the reading is false.
data Logged { good: Temperature? }

const a_stamp = "H:MM, H:MM:SS or like 2027-01-08 09:30:00"
const not_later = "time must be at least a second later than in the row before"

// `max_gap` is only for telling whether the last row was cut off.
pub fn read_log(
  text: Str,
  limits: ReadingLimits = ReadingLimits {},
  max_gap: Seconds = Tolerances {}.max_gap,
) -> KilnLog fails BadInput {
  var rows = Sheet.new(text, ["time", "temperature"])
  var entries = List<Entry>(), lines = List<Size>()
  var first: Stamp? = none, last_missed: Seconds = 0, last_line: Size = 0
  while rows.next() {
    last_line = rows.line()
    stamp = rows.required("time", a_stamp, read_stamp)

    // A blank is a reading that was missed. The log begins with the first good one, so a false
    // one before that is only counted, and its time doesn't matter.
    logged = rows.optional("temperature", a_temperature, cell => read_logged(cell, limits))
    if first is none and logged?.good is none {
      if logged is not none {
        entries.push(Entry { time: 0, temperature: none })
        lines.push(rows.line())
      }

      continue
    }

    origin = first else stamp
    first = origin
    if stamp.style != origin.style {
      fail rows.problem("time must be written as in the first row")
    }

    elapsed = if stamp.style == :elapsed { stamp.seconds } else { stamp.seconds - origin.seconds }
    seconds = Seconds.of(elapsed) else fail rows.problem(not_later)
    Logged { good } = logged else {
      last_missed = max(last_missed, seconds)
      continue
    }

    entries.push(Entry { time: seconds, temperature: good })
    lines.push(rows.line())
  }

  is_unended = not rows.is_last_row_ended() and lines.last() == last_line
  has_cut_row = is_unended and looks_cut(entries, max_gap)
  if has_cut_row and entries.pop() is some(cut) { last_missed = max(last_missed, cut.time) }

  kind = if entries.any(entry => entry.temperature is none) { "good readings" } else { "readings" }
  KilnLog.mended(entries, last_missed, has_cut_row) catch e {
    fail match e {
      :too_short => BadInput { line: none, message: "a log needs at least two {kind}" }
      :out_of_order(at) => BadInput { line: lines[at], message: not_later }
    }
  }
}

// Whether the last entry is a good reading that seems to have lost a digit: the good one before it
// is recent, above zero and over twice as high.
fn looks_cut(entries: [Entry], max_gap: Seconds) -> Bool {
  Entry { time: now, temperature: some(last) } = entries.last() else return false
  Entry { time: then, temperature: some(before) } =
    entries[..entries.size - 1].last_where(entry => entry.temperature is not none) else return false
  0 < now - then <= max_gap and before > 0 and before > last * 2
}

fn read_logged(cell: Str, limits: ReadingLimits) -> Logged? {
  number = cell.parse_float() catch e {
    if e != :too_large { return none }
    if cell.starts_with("-") { -F64.infinity() } else { F64.infinity() }
  }

  Logged { good: if limits.rule_out(number) { none } else { try temperature_of(number) } }
}

fn read_stamp(text: Str) -> Stamp? {
  if read_clock(text) is some(seconds) { return Stamp { style: :elapsed, seconds } }
  joined = text.replace(" ", "T")
  if time.parse(joined) is some(moment) {
    return Stamp { style: :with_offset, seconds: moment.seconds() }
  }

  // Only differences matter, so any zone will do for a local time. Its seconds are optional.
  moment = try (time.parse("{joined}Z") else time.parse("{joined}:00Z"))
  Stamp { style: :local, seconds: moment.seconds() }
}
