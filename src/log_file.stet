// Reads a temperature log from CSV with the columns time and temperature.
import time
import ./kiln_log { Entry, KilnLog, LeftOut }
import ./reading_limits { ReadingLimits }
import ./sheet { BadInput, Sheet }
import ./tolerances { Tolerances }
import ./units { Seconds, Temperature, a_temperature, read_clock, temperature_of }

type Style = elapsed | local | with_offset
data Stamp { style: Style, seconds: Int }

// What a row has for its temperature.
type Cell = blank | false_reading | good(Temperature)

const a_stamp = "H:MM, H:MM:SS or like 2027-01-08 09:30:00"
const not_later = "time must be at least a second later than in the row before"

// `max_gap` is only for telling whether the last row was cut off.
pub fn read_log(
  text: Str,
  limits: ReadingLimits = ReadingLimits {},
  max_gap: Seconds = Tolerances {}.max_gap,
) -> KilnLog fails BadInput {
  var sheet = Sheet.new(text, ["time", "temperature"])
  var rows = Rows {}, last_line: Size = 0
  while sheet.next() {
    last_line = sheet.line()
    rows.add(sheet, limits)
  }

  is_unended = not sheet.is_last_row_ended() and rows.lines.last() == last_line
  if is_unended and looks_cut(rows.entries, max_gap) { rows.leave_out_last() }
  rows.into_log()
}

// The rows that have been read so far.
type Rows {
  origin: Stamp? = none,  // The time of the first good reading, with which the log begins.
  entries: List<Entry> = [],
  lines: List<Size> = [],  // Where each entry is in the file.
  left_out: LeftOut = LeftOut {},
}

// Adds the row that the sheet is at. A blank is a reading that was missed.
fn Rows.add(edit self, sheet: Sheet, limits: ReadingLimits) fails BadInput {
  stamp = sheet.required("time", a_stamp, read_stamp)
  cell = sheet.optional("temperature", a_temperature, text => read_cell(text, limits)) else :blank
  if @origin is none and cell is :good(_) { @origin = stamp }

  // Before the log begins, a false reading is only counted, and no row's time matters.
  origin = @origin else {
    if cell is :false_reading { @left_out.early_false_count += 1 }
    return
  }

  seconds = log_time(stamp, origin, sheet)
  match cell {
    :blank => @miss(seconds)
    :false_reading => @push(Entry { time: seconds, temperature: none }, sheet.line())
    :good(temperature) => @push(Entry { time: seconds, temperature }, sheet.line())
  }
}

fn Rows.push(edit self, entry: Entry, line: Size) {
  @entries.push(entry)
  @lines.push(line)
}

fn Rows.miss(edit self, seconds: Seconds) {
  @left_out.last_missed = max(@left_out.last_missed, seconds)
}

// Treats the last entry as a blank row, because it was cut off.
fn Rows.leave_out_last(edit self) {
  cut = @entries.pop() else panic("only an entry can look cut off")
  @lines.truncate(@entries.size)
  @miss(cut.time)
  @left_out.has_cut_row = true
}

fn Rows.into_log(take self) -> KilnLog fails BadInput {
  Rows { entries, lines, left_out, .. } = take self
  has_false = left_out.early_false_count > 0 or entries.any(entry => entry.temperature is none)
  kind = if has_false { "good readings" } else { "readings" }
  KilnLog.mended(entries, left_out) catch e {
    fail match e {
      :too_short => BadInput { line: none, message: "a log needs at least two {kind}" }
      :out_of_order(at) => BadInput { line: lines[at], message: not_later }
    }
  }
}

// Timestamps count from the origin, and elapsed times stay as they are.
fn log_time(stamp: Stamp, origin: Stamp, sheet: Sheet) -> Seconds fails BadInput {
  if stamp.style != origin.style {
    fail sheet.problem("time must be written as in the first row")
  }

  elapsed = if stamp.style == :elapsed { stamp.seconds } else { stamp.seconds - origin.seconds }
  Seconds.of(elapsed) else fail sheet.problem(not_later)
}

// Whether the last entry is a good reading that seems to have lost a digit: the good one before it
// is recent, above zero and over twice as high.
fn looks_cut(entries: [Entry], max_gap: Seconds) -> Bool {
  Entry { time: now, temperature: some(last) } = entries.last() else return false
  Entry { time: then, temperature: some(before) } =
    entries[..entries.size - 1].last_where(entry => entry.temperature is not none) else return false
  0 < now - then <= max_gap and before > 0 and before > last * 2
}

fn read_cell(text: Str, limits: ReadingLimits) -> Cell? {
  number = text.parse_float() catch e {
    if e != :too_large { return none }
    if text.starts_with("-") { -F64.infinity() } else { F64.infinity() }
  }

  if limits.rule_out(number) { Cell.false_reading } else { Cell.good(try temperature_of(number)) }
}

fn read_stamp(text: Str) -> Stamp? {
  if read_clock(text) is some(seconds) { return Stamp { style: :elapsed, seconds } }
  joined = text.replace(" ", "T")
  if time.parse(joined) is some(moment) {
    return Stamp { style: :with_offset, seconds: moment.seconds() }
  }

  // Only differences matter, so any zone will do for a local time. Its seconds are optional.
  moment = try (time.parse("{joined}Z") else time.parse("{joined}:00Z"))
  Stamp { style: :local, seconds: moment.seconds() }
}
